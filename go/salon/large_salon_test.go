package salon

import (
	"fmt"
	"math/rand/v2"
	"syscall"
	"testing"
	"time"
)

// Replies wait for Advance, so these tests time it in a large salon. Twelve stylists are booked every
// hour for 8 weeks, and 500 clients would take any of them. Each test picks what's canceled, and
// what those clients want.

const waiting = 500

var (
	everyStylist = []StylistID{0, 1, 2, 3, 4, 5, 6, 7, 8, 9, 10, 11}
	noTexts      = []Message{}
)

// largeSalon has nobody waiting yet. Day 0 is the day of at, and hour 0 starts at 09:00.
func largeSalon(t *testing.T, chairs int, isCanceled func(stylist StylistID, day, hour int) bool) (*Filler, Calendar) {
	filler := New()
	calendar := Calendar{Chairs: chairs}
	var id BookingID
	for _, stylist := range everyStylist {
		for day := range 56 {
			opens := at(9, 0).AddDate(0, 0, day)
			calendar.Shifts = append(calendar.Shifts, Shift{stylist, Span{opens, opens.Add(9 * time.Hour)}})
			for hour := range 9 {
				id++
				stages := []Stage{HandsOn(20), Unattended(15), HandsOn(15)}
				visit := Visit{ClientID(id), stylist, opens.Add(time.Duration(hour) * time.Hour), stages}
				if isCanceled(stylist, day, hour) {
					expect(t, filler.AddCancellation(visit), nil)
				} else {
					calendar.Bookings = append(calendar.Bookings, Booking{id, visit, 20, true})
				}
			}
		}
	}
	return filler, calendar
}

func addWaiting(t *testing.T, filler *Filler, request func(number int) Request) {
	for number := range waiting {
		expect(t, filler.AddRequest(request(number)), nil)
	}
}

func waitingClient(number int) ClientID { return ClientID(10_000 + number) }

func anyTime(number int, travel Minutes, stages ...Stage) Request {
	request := requestOf(waitingClient(number), stages)
	request.Stylists, request.Travel = everyStylist, travel
	request.Windows = []Span{{at(0, 0), at(0, 0).AddDate(0, 0, 56)}}
	return request
}

func firstDayOnly(request Request) Request {
	request.Windows = []Span{{at(9, 0), at(18, 0)}}
	return request
}

// longService takes at least 140 minutes.
func longService(number int) Request {
	return anyTime(number, 30, HandsOn(Minutes(90+number%60)), Unattended(30), HandsOn(20))
}

// shortServices gives every tenth client the longest service, and the rest 20 to 30 minutes.
func shortServices(longest Minutes) func(number int) Request {
	return func(number int) Request {
		if number%10 == 0 {
			return anyTime(number, 45, HandsOn(longest))
		}
		return anyTime(number, 45, HandsOn(Minutes(20+5*(number%3))))
	}
}

// timeAdvance returns the texts of one Advance, and the processor time that it takes. That leaves
// out the time that a busy machine gives to other programs.
func timeAdvance(t *testing.T, filler *Filler, calendar Calendar, policy Policy, now time.Time) ([]Message, time.Duration) {
	t.Helper()
	began := processorTime(t)
	messages, err := filler.Advance(calendar, policy, now)
	took := processorTime(t) - began
	expect(t, err, nil)
	t.Logf("%d texts took %v, with %d-minute steps and moves of up to %d", len(messages), took, policy.Step, policy.MaxMove)
	return messages, took
}

func processorTime(t *testing.T) time.Duration {
	var usage syscall.Rusage
	expect(t, syscall.Getrusage(syscall.RUSAGE_SELF, &usage), nil)
	return time.Duration(usage.Utime.Nano())
}

// The next tests compare one time with another. In the first four, no client fits any of the 60
// gaps, so every search runs to its end.

func withShortGaps(t *testing.T, policy Policy) time.Duration {
	return expectNobodyFits(t, policy, 14, func(stylist StylistID, day, hour int) bool { return day < 5 && hour == 4 })
}

func withNoChairToSpare(t *testing.T, policy Policy) time.Duration {
	return expectNobodyFits(t, policy, 11, func(stylist StylistID, day, hour int) bool { return stylist == 0 && day < 7 && day*9+hour < 60 })
}

// expectNobodyFits returns how long Advance takes to find that no long service fits.
func expectNobodyFits(t *testing.T, policy Policy, chairs int, isCanceled func(stylist StylistID, day, hour int) bool) time.Duration {
	filler, calendar := largeSalon(t, chairs, isCanceled)
	defer filler.Close()
	addWaiting(t, filler, longService)
	messages, took := timeAdvance(t, filler, calendar, policy, at(8, 0))
	expect(t, messages, noTexts)
	return took
}

func TestALargeSalonWhoseGapsAreTooShort(t *testing.T) { withShortGaps(t, DefaultPolicy()) }

func TestALargeSalonWithNoChairToSpare(t *testing.T) { withNoChairToSpare(t, DefaultPolicy()) }

// One-minute steps give five times as many starts to try, and five times as many moves. The time
// may grow with one of those, but not with both.
func TestALargeSalonWithOneMinuteSteps(t *testing.T) {
	policy := DefaultPolicy()
	usual := withNoChairToSpare(t, policy)
	policy.Step = 1
	if took := withNoChairToSpare(t, policy); took > 10*usual {
		t.Fatal("it took", took, "against", usual, "with five-minute steps")
	}
}

// Listing each gap's moves can take five times as long as the rest of the search. Trying each of
// them at every start of every request would take 20 times as long, or more.
func TestMovesThatCannotHelpAreNotTried(t *testing.T) {
	for _, salon := range []func(*testing.T, Policy) time.Duration{withShortGaps, withNoChairToSpare} {
		for _, step := range []Minutes{2, 5} {
			policy := DefaultPolicy()
			policy.Step, policy.MaxMove = step, 0
			withoutMoves := salon(t, policy)
			for _, policy.MaxMove = range []Minutes{15, 30} {
				if took := salon(t, policy); took > 12*withoutMoves {
					t.Errorf("%+v took %v, against %v without moves", policy, took, withoutMoves)
				}
			}
		}
	}
}

// Here 500 clients fit each of 12 gaps. If every booking belongs to one of them, each has only their
// own bookings' moves to try besides.
func TestAWaitingClientsBookingIsNotMovedForEveryRequest(t *testing.T) {
	advance := func(areBooked bool) time.Duration {
		filler, calendar := largeSalon(t, 14, func(stylist StylistID, day, hour int) bool { return day == 0 && hour == 4 })
		defer filler.Close()
		addWaiting(t, filler, func(number int) Request {
			if number == 0 {
				return longService(number) // This brings more bookings within reach.
			}
			return firstDayOnly(anyTime(number, 120, HandsOn(30)))
		})
		if areBooked {
			for index := range calendar.Bookings {
				calendar.Bookings[index].Client = waitingClient(index % waiting)
			}
		}

		// At 13:30 it's too late to get there, and at 08:00 it isn't.
		messages, late := timeAdvance(t, filler, calendar, DefaultPolicy(), at(13, 30))
		expect(t, messages, noTexts)
		messages, early := timeAdvance(t, filler, calendar, DefaultPolicy(), at(8, 0))
		expect(t, len(messages), 12)
		expectQuick(t, DefaultPolicy(), early)
		return late + early
	}

	// One round is too quick to time.
	var usual, took time.Duration
	for range 10 {
		usual, took = usual+advance(false), took+advance(true)
	}
	if took > 3*usual {
		t.Fatal("it took", took, "against", usual, "when no waiting client is booked")
	}
}

func TestALargeSalonWithTenOffersAtOnce(t *testing.T) { offerToEveryone(t, nil) }

// There are ten years of nights, latest first, and the morning is quiet every other minute.
func TestALargeSalonWithManyQuietPeriods(t *testing.T) {
	var quiet []Span
	for day := 3650; day >= 0; day-- {
		quiet = append(quiet, Span{night.Start.AddDate(0, 0, day), night.End.AddDate(0, 0, day)})
	}
	for minute := 240; minute > 0; minute -= 2 {
		quiet = append(quiet, Span{at(8, minute), at(8, minute+1)})
	}

	if usual, took := offerToEveryone(t, nil), offerToEveryone(t, quiet); took > 3*usual {
		t.Fatal("it took", took, "against", usual, "with no quiet periods")
	}
}

// Here all 500 clients fit each of 60 gaps, which are all near, so every client gets an offer. It
// returns the processor time that the offers take.
func offerToEveryone(t *testing.T, quiet []Span) time.Duration {
	filler, calendar := largeSalon(t, 14, func(stylist StylistID, day, hour int) bool { return day == 0 && hour%2 == 0 })
	defer filler.Close()
	addWaiting(t, filler, func(number int) Request {
		return firstDayOnly(anyTime(number, 30, HandsOn(Minutes(40+number%10))))
	})

	policy := sharing(10, 1440)
	policy.Quiet = quiet
	messages, took := timeAdvance(t, filler, calendar, policy, at(8, 0))
	expect(t, len(messages), waiting)
	messages, _ = timeAdvance(t, filler, calendar, policy, at(8, 1))
	expect(t, messages, noTexts)
	return took
}

// The rest hold Advance to the limits that README.md gives.

// expectQuick allows 3 seconds, or 10 on 1-minute steps.
func expectQuick(t *testing.T, policy Policy, took time.Duration) {
	t.Helper()
	limit := 3 * time.Second
	if policy.Step == 1 {
		limit = 10 * time.Second
	}
	if took > limit {
		t.Fatal("that's over", limit)
	}
}

// advanceQuickly returns the texts of one Advance, which has to be within those limits.
func advanceQuickly(t *testing.T, filler *Filler, calendar Calendar, policy Policy, now time.Time) []Message {
	t.Helper()
	messages, took := timeAdvance(t, filler, calendar, policy, now)
	expectQuick(t, policy, took)
	return messages
}

func TestGapsThatNobodyCanGetTo(t *testing.T) {
	policy := DefaultPolicy()
	for _, policy.Step = range []Minutes{5, 1} {
		filler, calendar := largeSalon(t, 12, func(stylist StylistID, day, hour int) bool { return day == 0 && hour == 4 })
		defer filler.Close()
		addWaiting(t, filler, shortServices(180))
		expect(t, advanceQuickly(t, filler, calendar, policy, at(13, 15)), noTexts)
	}
}

func TestOffersThatEachCoverTwoCancellations(t *testing.T) {
	offers := func(policy Policy) []Message {
		filler, calendar := largeSalon(t, 12, func(stylist StylistID, day, hour int) bool {
			return stylist == 0 && 1 <= day && day <= 30 && (hour == 4 || hour == 5)
		})
		defer filler.Close()
		addWaiting(t, filler, shortServices(120))
		messages := advanceQuickly(t, filler, calendar, policy, at(9, 0))
		expect(t, len(messages), 30)
		expect(t, advanceQuickly(t, filler, calendar, policy, at(9, 1)), noTexts)
		return messages
	}

	policy := DefaultPolicy()
	for _, policy.Step = range []Minutes{5, 1} {
		withoutMoves := policy
		withoutMoves.MaxMove = 0
		expect(t, offers(policy), offers(withoutMoves))
	}
}

func TestShortServicesWithNoChairToSpare(t *testing.T) {
	filler, calendar := largeSalon(t, 11, func(stylist StylistID, day, hour int) bool {
		return stylist == 0 && day >= 1 && (day-1)*9+hour < 60
	})
	defer filler.Close()
	addWaiting(t, filler, shortServices(180))
	expect(t, len(advanceQuickly(t, filler, calendar, DefaultPolicy(), at(9, 0))), 53)
}

func pick[T any](rng *rand.Rand, choices ...T) T { return choices[rng.IntN(len(choices))] }

// drawLargeSalon draws whatever could keep a client from a gap: the chairs, the time to travel, the
// other gaps' questions, and their own bookings.
func drawLargeSalon(t *testing.T, rng *rand.Rand) (*Filler, Calendar) {
	filler, calendar := largeSalon(t, pick(rng, 10, 11, 11, 12, 14), func(StylistID, int, int) bool { return false })
	stagger, travel, areWaiting := pick[time.Duration](rng, 0, 1, 5), pick[Minutes](rng, 20, 20, 300), pick(rng, false, true)
	stylists, days := pick[StylistID](rng, 1, 3, 12), pick(rng, 1, 2)
	horizon := at(0, 0).AddDate(0, 0, days*(1+6/int(stylists)))
	rng.Shuffle(len(calendar.Bookings), func(i, j int) {
		calendar.Bookings[i], calendar.Bookings[j] = calendar.Bookings[j], calendar.Bookings[i]
	})

	var kept []Booking
	for index, booking := range calendar.Bookings {
		booking.Start = booking.Start.Add(time.Duration(booking.Stylist) * stagger * time.Minute)
		booking.Travel = travel
		if areWaiting {
			booking.Client = waitingClient(index % waiting)
		}
		if gaps := index - len(kept); gaps < 60 && booking.Stylist < stylists && booking.Start.Before(horizon) {
			expect(t, filler.AddCancellation(booking.Visit), nil)
		} else {
			kept = append(kept, booking)
		}
	}
	calendar.Bookings = kept

	shortest, journey := pick(rng, 10, 30, 70), pick[Minutes](rng, 20, 45, 300)
	addWaiting(t, filler, func(number int) Request {
		request := anyTime(number, journey, HandsOn(Minutes(shortest+rng.IntN(20))))
		switch number % 10 {
		case 0:
			request.Stages[0].Minutes = pick[Minutes](rng, 120, 180, 300)
		case 1:
			request.Stages = append(request.Stages, Unattended(Minutes(10+rng.IntN(30))), HandsOn(10))
		}
		return request
	})
	return filler, calendar
}

func TestAnyLargeSalonGetsItsTextsInSeconds(t *testing.T) {
	for seed := range uint64(24) {
		t.Run(fmt.Sprint(seed), func(t *testing.T) {
			rng := rand.New(rand.NewPCG(seed, 0))
			filler, calendar := drawLargeSalon(t, rng)
			defer filler.Close()
			policy := sharing(pick(rng, 1, 1, 3), 180)
			policy.Step = pick[Minutes](rng, 5, 5, 5, 1)
			now := pick(rng, at(8, 0), at(13, 15))
			advanceQuickly(t, filler, calendar, policy, now)
			expect(t, advanceQuickly(t, filler, calendar, policy, now), noTexts)
		})
	}
}
