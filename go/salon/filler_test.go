package salon

import (
	"bytes"
	"errors"
	"fmt"
	"reflect"
	"testing"
	"time"
)

const ana StylistID = 7

var (
	color = []Stage{HandsOn(30), Unattended(40), HandsOn(50)}
	cut   = []Stage{HandsOn(45)}
)

func at(hour, minute int) time.Time { return time.Date(2027, 1, 7, hour, minute, 0, 0, time.UTC) }

func dayWith(bookings ...Booking) Calendar {
	return Calendar{Chairs: 2, Shifts: []Shift{{ana, Span{at(9, 0), at(18, 0)}}}, Bookings: bookings}
}

func requestOf(client ClientID, stages []Stage) Request {
	return Request{
		ID: RequestID(100 + client), Client: client, Stages: stages,
		Stylists: []StylistID{3, ana}, Windows: []Span{{at(14, 0), at(18, 0)}}, Travel: 30,
	}
}

// fillerWith returns a Filler in which a coloring from 14:00 to 16:00 has been canceled.
func fillerWith(t *testing.T, requests ...Request) *Filler {
	filler := New()
	t.Cleanup(filler.Close)
	for _, request := range requests {
		expect(t, filler.AddRequest(request), nil)
	}
	expect(t, filler.AddCancellation(Visit{Client: 9, Stylist: ana, Start: at(14, 0), Stages: color}), nil)
	return filler
}

// hourCanceled returns a Filler in which stylist 1's hour from 14:00 has been canceled, and a
// calendar in which stylists 1, 2 and 3 work all day.
func hourCanceled(t *testing.T, request Request, bookings ...Booking) (*Filler, Calendar) {
	filler := New()
	t.Cleanup(filler.Close)
	expect(t, filler.AddRequest(request), nil)
	expect(t, filler.AddCancellation(Visit{9, 1, at(14, 0), []Stage{HandsOn(60)}}), nil)
	day := Span{at(9, 0), at(18, 0)}
	return filler, Calendar{2, []Shift{{1, day}, {2, day}, {3, day}}, bookings}
}

func expect[T any](t *testing.T, got, want T) {
	t.Helper()
	if !reflect.DeepEqual(got, want) {
		t.Fatalf("got  %+v\nwant %+v", got, want)
	}
}

func expectMessages(t *testing.T, filler *Filler, calendar Calendar, now time.Time, want ...Message) {
	t.Helper()
	got, err := filler.Advance(calendar, DefaultPolicy(), now)
	expect(t, err, nil)
	expect(t, got, append([]Message{}, want...))
}

func expectOutcome(t *testing.T, filler *Filler, reply Reply, calendar Calendar, now time.Time, want Outcome) *Plan {
	t.Helper()
	got, plan, err := filler.Reply(reply, calendar, now)
	expect(t, err, nil)
	expect(t, got, want)
	expect(t, plan != nil, want == Booked)
	return plan
}

func TestAnOfferIsMadeAndTaken(t *testing.T) {
	plan := Plan{Request: requestOf(1, color), Stylist: ana, Start: at(14, 0)}
	filler := fillerWith(t, plan.Request)
	expectMessages(t, filler, dayWith(), at(9, 30), Message{Offer, 1, 1, plan, at(10, 30), false})

	expectOutcome(t, filler, Reply{1, 2, true}, dayWith(), at(10, 0), UnknownQuestion)
	expectOutcome(t, filler, Reply{1, 1, true}, dayWith(), at(13, 30), TooLate)
	expect(t, expectOutcome(t, filler, Reply{1, 1, true}, dayWith(), at(10, 0), Booked), &plan)
	expectOutcome(t, filler, Reply{1, 1, true}, dayWith(Booking{Visit: plan.Visit()}), at(10, 0), AlreadyBooked)
	expectOutcome(t, filler, Reply{1, 1, true}, dayWith(), at(10, 0), Unavailable)
}

func TestAnOfferIsWithdrawn(t *testing.T) {
	plan := Plan{Request: requestOf(1, cut), Stylist: ana, Start: at(14, 0)}
	filler := fillerWith(t, plan.Request)
	expectMessages(t, filler, dayWith(), at(9, 30), Message{Offer, 1, 1, plan, at(10, 30), false})
	expect(t, filler.RemoveRequest(plan.Request.ID), nil)
	expectMessages(t, filler, dayWith(), at(9, 40), Message{OfferWithdrawn, 1, 1, plan, at(10, 30), false})

	expectOutcome(t, filler, Reply{1, 1, true}, dayWith(), at(10, 0), Unavailable)
	expectOutcome(t, filler, Reply{1, 1, false}, dayWith(), at(10, 0), Declined)
}

func TestANeighborIsAskedToMove(t *testing.T) {
	neighbor := Booking{ID: 50, Visit: Visit{5, ana, at(16, 0), color}, Travel: 20, MayAsk: true}
	day := dayWith(neighbor)
	plan := Plan{requestOf(1, []Stage{HandsOn(125)}), ana, at(14, 0), &Move{neighbor, at(16, 5)}}
	day.Shifts[0].End = at(19, 0)

	for _, takesIt := range []bool{true, false} {
		filler := fillerWith(t, plan.Request)
		expectMessages(t, filler, day, at(9, 25), Message{MoveRequest, 5, 1, plan, at(10, 25), false})
		expectOutcome(t, filler, Reply{1, 5, true}, day, at(9, 30), Agreed)
		expectMessages(t, filler, day, at(9, 30), Message{Offer, 1, 2, plan, at(10, 30), false})
		if takesIt {
			expect(t, expectOutcome(t, filler, Reply{2, 1, true}, day, at(10, 0), Booked), &plan)
		} else {
			expectMessages(t, filler, day, at(10, 30), Message{MoveNotNeeded, 5, 1, plan, at(10, 25), false})
		}
	}
}

func TestAPlanHasItsStylistsAndWindowsSorted(t *testing.T) {
	morning, afternoon := Span{at(9, 0), at(12, 0)}, Span{at(13, 0), at(18, 0)}
	request := Request{1, 1, []Stage{HandsOn(60)}, []StylistID{2, 1, 2}, []Span{afternoon, morning, afternoon}, 20}
	filler, day := hourCanceled(t, request)

	plan := Plan{Request: request, Stylist: 1, Start: at(14, 0)}
	plan.Request.Stylists, plan.Request.Windows = []StylistID{1, 2}, []Span{morning, afternoon}
	expectMessages(t, filler, day, at(9, 0), Message{Offer, 1, 1, plan, at(10, 10), false})
	expect(t, expectOutcome(t, filler, Reply{1, 1, true}, day, at(9, 10), Booked), &plan)
}

func sharing(atOnce int, near Minutes) Policy {
	policy := DefaultPolicy()
	policy.AtOnce, policy.Near = atOnce, near
	return policy
}

func TestAnOfferSaysWhetherItIsShared(t *testing.T) {
	expect(t, DefaultPolicy(), sharing(1, 180))

	plan := Plan{Request: requestOf(1, cut), Stylist: ana, Start: at(14, 0)}
	for _, test := range []struct {
		policy   Policy
		isShared bool
	}{
		{sharing(0, 0), false},
		{sharing(1, 1440), false},
		{sharing(2, 269), false},
		{sharing(2, 270), true},
		{sharing(10, 1440), true},
	} {
		messages, err := fillerWith(t, plan.Request).Advance(dayWith(), test.policy, at(9, 30))
		expect(t, err, nil)
		expect(t, messages, []Message{{Offer, 1, 1, plan, at(10, 30), test.isShared}})
	}
}

// night is from 21:00 on the day before.
var night = Span{at(-3, 0), at(8, 0)}

func quietFor(periods ...Span) Policy {
	policy := DefaultPolicy()
	policy.Quiet = periods
	return policy
}

func TestQuietPeriodsPutOffAnExpiry(t *testing.T) {
	expect(t, DefaultPolicy(), quietFor())

	plan := Plan{Request: requestOf(1, cut), Stylist: ana, Start: at(14, 0)}
	filler := fillerWith(t, plan.Request)
	policy := quietFor(Span{at(9, 0), at(9, 15)}, night)
	messages, err := filler.Advance(dayWith(), policy, at(-4, 30))
	expect(t, err, nil)
	expect(t, messages, []Message{{Offer, 1, 1, plan, at(9, 45), false}})
	expect(t, policy.Quiet, []Span{{at(9, 0), at(9, 15)}, night})
}

func TestAQuietPeriodHasToEndAfterItStarts(t *testing.T) {
	filler := fillerWith(t, requestOf(1, cut))
	before, _ := filler.Save()
	for _, bad := range []Span{{night.Start, night.Start}, {night.Start, at(-16, 0)}} {
		for _, policy := range []Policy{quietFor(bad), quietFor(night, bad)} {
			_, err := filler.Advance(dayWith(), policy, at(-4, 30))
			expect(t, errors.Is(err, ErrInvalid), true)
			after, err := filler.Save()
			expect(t, err, nil)
			expect(t, after, before)
		}
	}
}

func TestAnOfferOutlivesARestart(t *testing.T) {
	plan := Plan{Request: requestOf(1, cut), Stylist: ana, Start: at(14, 0)}
	filler := fillerWith(t, plan.Request)
	expectMessages(t, filler, dayWith(), at(9, 30), Message{Offer, 1, 1, plan, at(10, 30), false})
	saved, err := filler.Save()
	expect(t, err, nil)
	filler.Close()

	for _, damaged := range [][]byte{nil, saved[:len(saved)-1], {0xff}} {
		_, err := Restore(damaged)
		expect(t, errors.Is(err, ErrInvalid), true)
	}

	restored, err := Restore(saved)
	expect(t, err, nil)
	defer restored.Close()
	clear(saved)
	expect(t, expectOutcome(t, restored, Reply{1, 1, true}, dayWith(), at(10, 0), Booked), &plan)
}

func TestABadArgumentChangesNothing(t *testing.T) {
	plan := Plan{Request: requestOf(1, cut), Stylist: ana, Start: at(14, 0)}
	filler := fillerWith(t, plan.Request)

	add := func(change func(*Request)) error {
		request := requestOf(1, color)
		change(&request)
		return filler.AddRequest(request)
	}
	advance := func(calendar Calendar, policy Policy, now time.Time) error {
		_, err := filler.Advance(calendar, policy, now)
		return err
	}
	share := func(atOnce int, near Minutes) error {
		return advance(dayWith(), sharing(atOnce, near), at(9, 0))
	}
	_, _, replyErr := filler.Reply(Reply{1, 1, true}, dayWith(Booking{}), at(9, 0))

	for name, err := range map[string]error{
		"no stages":        add(func(r *Request) { r.Stages = nil }),
		"nothing hands-on": add(func(r *Request) { r.Stages = []Stage{Unattended(5)} }),
		"an empty stage":   add(func(r *Request) { r.Stages = []Stage{HandsOn(0)} }),
		"a huge stage":     add(func(r *Request) { r.Stages = []Stage{HandsOn(1 << 62), HandsOn(1 << 62)} }),
		"over a day":       add(func(r *Request) { r.Stages = []Stage{HandsOn(1440), HandsOn(1)} }),
		"no stylist":       add(func(r *Request) { r.Stylists = nil }),
		"no window":        add(func(r *Request) { r.Windows = nil }),
		"a window's order": add(func(r *Request) { r.Windows = []Span{{at(15, 0), at(14, 0)}} }),
		"negative travel":  add(func(r *Request) { r.Travel = -1 }),
		"no start":         filler.AddCancellation(Visit{Stages: cut}),
		"negative chairs":  advance(Calendar{Chairs: -1}, DefaultPolicy(), at(9, 0)),
		"no policy":        advance(dayWith(), Policy{}, at(9, 0)),
		"a policy's order": advance(dayWith(), Policy{Step: 5, MinReply: 9, MaxReply: 8}, at(9, 0)),
		"11 at once":       share(11, 180),
		"-1 at once":       share(-1, 180),
		"negative near":    share(3, -1),
		"near over a day":  share(3, 1441),
		"no time":          advance(dayWith(), DefaultPolicy(), time.Time{}),
		"an empty booking": replyErr,
	} {
		if !errors.Is(err, ErrInvalid) {
			t.Errorf("%s: got %v", name, err)
		}
	}
	expectMessages(t, filler, dayWith(), at(9, 30), Message{Offer, 1, 1, plan, at(10, 30), false})
}

func TestOneOddBookingHasTheWholeCalendarRefused(t *testing.T) {
	hour := []Stage{HandsOn(60)}
	request := Request{1, 1, []Stage{HandsOn(70)}, []StylistID{1}, []Span{{at(9, 0), at(18, 0)}}, 20}
	neighbor := Booking{50, Visit{5, 1, at(15, 0), hour}, 20, true}
	filler, day := hourCanceled(t, request, Booking{40, Visit{4, 1, at(13, 0), hour}, 20, false}, neighbor)
	plan := Plan{request, 1, at(14, 0), &Move{neighbor, at(15, 10)}}
	expectMessages(t, filler, day, at(9, 0), Message{MoveRequest, 5, 1, plan, at(10, 8).Add(45 * time.Second), false})
	before, _ := filler.Save()

	no := Reply{1, 5, false}
	for _, stages := range [][]Stage{{Unattended(30)}, {HandsOn(20), HandsOn(0)}, {HandsOn(20), Unattended(0)}} {
		odd := day
		odd.Bookings = append(odd.Bookings, Booking{60, Visit{6, 1, at(14, 0).AddDate(0, 0, 7), stages}, 20, false})
		_, err := filler.Advance(odd, DefaultPolicy(), at(9, 5))
		expect(t, errors.Is(err, ErrInvalid), true)
		_, _, err = filler.Reply(no, odd, at(9, 5))
		expect(t, errors.Is(err, ErrInvalid), true)
		after, err := filler.Save()
		expect(t, err, nil)
		expect(t, after, before)
	}
	expectOutcome(t, filler, no, day, at(9, 5), Declined)
}

// withIDsLeft returns a Filler with two offers to make, which can only number so many questions.
func withIDsLeft(t *testing.T, left int) *Filler {
	filler := fillerWith(t, requestOf(1, cut), requestOf(2, cut))
	expect(t, filler.AddCancellation(Visit{Client: 8, Stylist: ana, Start: at(17, 0), Stages: cut}), nil)
	saved, err := filler.Save()
	expect(t, err, nil)

	count := fmt.Appendf(nil, `"questions_sent":%d`, 1<<56-left)
	restored, err := Restore(bytes.Replace(saved, []byte(`"questions_sent":0`), count, 1))
	expect(t, err, nil)
	t.Cleanup(restored.Close)
	return restored
}

func TestACallThatStopsPartwayClosesTheFiller(t *testing.T) {
	filler := withIDsLeft(t, 1)
	if _, err := filler.Advance(dayWith(), DefaultPolicy(), at(9, 0)); !errors.Is(err, ErrClosed) {
		t.Fatal("got", err)
	}
	expect(t, filler.RemoveRequest(1), ErrClosed)
}

func TestErrInvalidAlwaysLeavesTheSaveAsItWas(t *testing.T) {
	for left := range 4 {
		for _, calendar := range []Calendar{dayWith(), dayWith(Booking{}), {Chairs: -1}} {
			for _, policy := range []Policy{DefaultPolicy(), {}} {
				for _, now := range []time.Time{at(9, 0), at(16, 0), {}} {
					filler := withIDsLeft(t, left)
					before, _ := filler.Save()
					_, err := filler.Advance(calendar, policy, now)
					if after, _ := filler.Save(); errors.Is(err, ErrInvalid) && !bytes.Equal(before, after) {
						t.Errorf("with %d ids left, at %v, it changed and said %v", left, now, err)
					}
				}
			}
		}
	}
}

func TestAClosedFillerRefusesCalls(t *testing.T) {
	filler := fillerWith(t)
	filler.Close()
	expect(t, filler.RemoveRequest(1), ErrClosed)
}
