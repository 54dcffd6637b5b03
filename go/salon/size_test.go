package salon

import (
	"syscall"
	"testing"
	"time"
)

// These tests make every search run to its end. Twelve stylists are booked every hour for 8 weeks,
// and 500 clients would take any of them at any time, but fit into none of the 60 gaps.

func withShortGaps(t *testing.T, policy Policy) time.Duration {
	return advanceLargeSalon(t, policy, 14, func(stylist StylistID, day, hour int) bool { return day < 5 && hour == 4 })
}

func withNoChairToSpare(t *testing.T, policy Policy) time.Duration {
	return advanceLargeSalon(t, policy, 11, func(stylist StylistID, day, hour int) bool { return stylist == 0 && day < 7 && day*9+hour < 60 })
}

func TestALargeSalonWhoseGapsAreTooShort(t *testing.T) { withShortGaps(t, DefaultPolicy()) }

func TestALargeSalonWithNoChairToSpare(t *testing.T) { withNoChairToSpare(t, DefaultPolicy()) }

// One-minute steps give five times as many starts to try, and five times as many moves. The time
// may grow with one of those, but not with both.
func TestALargeSalonWithOneMinuteSteps(t *testing.T) {
	policy := DefaultPolicy()
	usual := withNoChairToSpare(t, policy)
	policy.Step = 1
	if took := withNoChairToSpare(t, policy); took > 10*usual {
		t.Fatal("it took", took, "against", usual, "with five-minute steps")
	}
}

// Listing each gap's moves can take five times as long as the rest of the search. Trying each of
// them at every start of every request would take 20 times as long, or more.
func TestMovesThatCannotHelpAreNotTried(t *testing.T) {
	for _, salon := range []func(*testing.T, Policy) time.Duration{withShortGaps, withNoChairToSpare} {
		for _, step := range []Minutes{2, 5} {
			policy := DefaultPolicy()
			policy.Step, policy.MaxMove = step, 0
			withoutMoves := salon(t, policy)
			for _, policy.MaxMove = range []Minutes{15, 30} {
				if took := salon(t, policy); took > 12*withoutMoves {
					t.Errorf("%+v took %v, against %v without moves", policy, took, withoutMoves)
				}
			}
		}
	}
}

// Here 500 clients fit each of 12 gaps. If every booking belongs to one of them, each has only their
// own bookings' moves to try besides.
func TestAWaitingClientsBookingIsNotMovedForEveryRequest(t *testing.T) {
	advance := func(areBooked bool) time.Duration {
		filler, calendar := largeSalon(t, 14, func(stylist StylistID, day, hour int) bool { return day == 0 && hour == 4 })
		defer filler.Close()
		// The first client keeps their long service, which brings more bookings within reach.
		for number := 1; number < 500; number++ {
			request := requestOf(ClientID(10_000+number), []Stage{HandsOn(30)})
			request.Stylists, request.Travel = everyStylist, 120
			request.Windows = []Span{{at(9, 0), at(18, 0)}}
			expect(t, filler.AddRequest(request), nil)
		}
		if areBooked {
			for index := range calendar.Bookings {
				calendar.Bookings[index].Client = ClientID(10_000 + index%500)
			}
		}

		// At 13:30 it's too late to get there, and at 08:00 it isn't.
		began := processorTime(t)
		timeAdvance(t, filler, calendar, DefaultPolicy(), at(13, 30))
		expect(t, len(advanceQuickly(t, filler, calendar, DefaultPolicy(), at(8, 0))), 12)
		return processorTime(t) - began
	}

	// One round is too quick to time.
	var usual, took time.Duration
	for range 10 {
		usual, took = usual+advance(false), took+advance(true)
	}
	if took > 3*usual {
		t.Fatal("it took", took, "against", usual, "when no waiting client is booked")
	}
}

func TestALargeSalonWithTenOffersAtOnce(t *testing.T) { offerToEveryone(t, nil) }

// There are ten years of nights, latest first, and the morning is quiet every other minute.
func TestALargeSalonWithManyQuietPeriods(t *testing.T) {
	var quiet []Span
	for day := 3650; day >= 0; day-- {
		quiet = append(quiet, Span{night.Start.AddDate(0, 0, day), night.End.AddDate(0, 0, day)})
	}
	for minute := 240; minute > 0; minute -= 2 {
		quiet = append(quiet, Span{at(8, minute), at(8, minute+1)})
	}

	if usual, took := offerToEveryone(t, nil), offerToEveryone(t, quiet); took > 3*usual {
		t.Fatal("it took", took, "against", usual, "with no quiet periods")
	}
}

// Here all 500 clients fit each of 60 gaps, which are all near, so every client gets an offer. It
// returns the processor time that the offers take.
func offerToEveryone(t *testing.T, quiet []Span) time.Duration {
	filler, calendar := largeSalon(t, 14, func(stylist StylistID, day, hour int) bool { return day == 0 && hour%2 == 0 })
	defer filler.Close()
	for number := range 500 {
		request := requestOf(ClientID(10_000+number), []Stage{HandsOn(Minutes(40 + number%10))})
		request.Stylists, request.Windows = everyStylist, []Span{{at(9, 0), at(18, 0)}}
		expect(t, filler.AddRequest(request), nil)
	}

	policy := sharing(10, 1440)
	policy.Quiet = quiet
	began := processorTime(t)
	messages, err := filler.Advance(calendar, policy, at(8, 0))
	took := processorTime(t) - began
	t.Logf("The offers took %v", took)
	expect(t, err, nil)
	expect(t, len(messages), 500)
	timeAdvance(t, filler, calendar, policy, at(8, 1))
	return took
}

// processorTime leaves out the time that a busy machine gives to other programs.
func processorTime(t *testing.T) time.Duration {
	var usage syscall.Rusage
	expect(t, syscall.Getrusage(syscall.RUSAGE_SELF, &usage), nil)
	return time.Duration(usage.Utime.Nano())
}

// advanceLargeSalon returns the processor time that one Advance takes.
func advanceLargeSalon(t *testing.T, policy Policy, chairs int, isCanceled func(stylist StylistID, day, hour int) bool) time.Duration {
	filler, calendar := largeSalon(t, chairs, isCanceled)
	defer filler.Close()
	return timeAdvance(t, filler, calendar, policy, at(8, 0))
}

var everyStylist = []StylistID{0, 1, 2, 3, 4, 5, 6, 7, 8, 9, 10, 11}

func largeSalon(t *testing.T, chairs int, isCanceled func(stylist StylistID, day, hour int) bool) (*Filler, Calendar) {
	filler := New()
	calendar := Calendar{Chairs: chairs}
	var id BookingID
	for _, stylist := range everyStylist {
		for day := range 56 {
			opens := at(9, 0).AddDate(0, 0, day)
			calendar.Shifts = append(calendar.Shifts, Shift{stylist, Span{opens, opens.Add(9 * time.Hour)}})
			for hour := range 9 {
				id++
				stages := []Stage{HandsOn(20), Unattended(15), HandsOn(15)}
				visit := Visit{ClientID(id), stylist, opens.Add(time.Duration(hour) * time.Hour), stages}
				if isCanceled(stylist, day, hour) {
					expect(t, filler.AddCancellation(visit), nil)
				} else {
					calendar.Bookings = append(calendar.Bookings, Booking{id, visit, 20, true})
				}
			}
		}
	}

	for number := range 500 {
		stages := []Stage{HandsOn(Minutes(90 + number%60)), Unattended(30), HandsOn(20)}
		request := requestOf(ClientID(10_000+number), stages)
		request.Stylists = everyStylist
		request.Windows = []Span{{at(0, 0), at(0, 0).AddDate(0, 0, 56)}}
		expect(t, filler.AddRequest(request), nil)
	}
	return filler, calendar
}

func timeAdvance(t *testing.T, filler *Filler, calendar Calendar, policy Policy, now time.Time) time.Duration {
	began := processorTime(t)
	messages, err := filler.Advance(calendar, policy, now)
	took := processorTime(t) - began
	expect(t, err, nil)
	expect(t, messages, []Message{})
	t.Logf("Advance took %v with %d-minute steps and moves of up to %d", took, policy.Step, policy.MaxMove)
	return took
}
