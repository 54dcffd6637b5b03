package salon

import (
	"fmt"
	"math/rand/v2"
	"testing"
	"time"
)

// These tests use size_test.go's large salon, with waiting clients whose services are short enough
// to fit. Replies wait for Advance, so it may take only a few seconds.

// wantShortServices gives every tenth waiting client the longest service, and the rest 20 to 30 minutes.
func wantShortServices(t *testing.T, filler *Filler, longest Minutes) {
	for number := range 500 {
		minutes := Minutes(20 + 5*(number%3))
		if number%10 == 0 {
			minutes = longest
		}
		expect(t, filler.AddRequest(anyTime(number, HandsOn(minutes))), nil)
	}
}

func anyTime(number int, stages ...Stage) Request {
	request := requestOf(ClientID(10_000+number), stages)
	request.Stylists, request.Travel = everyStylist, 45
	request.Windows = []Span{{at(0, 0), at(0, 0).AddDate(0, 0, 56)}}
	return request
}

// advanceQuickly allows 3 seconds of processor time, or 10 on 1-minute steps.
func advanceQuickly(t *testing.T, filler *Filler, calendar Calendar, policy Policy, now time.Time) []Message {
	t.Helper()
	limit := 3 * time.Second
	if policy.Step == 1 {
		limit = 10 * time.Second
	}

	began := processorTime(t)
	messages, err := filler.Advance(calendar, policy, now)
	took := processorTime(t) - began
	expect(t, err, nil)
	t.Logf("%d texts took %v on %d-minute steps", len(messages), took, policy.Step)
	if took > limit {
		t.Fatal("that's over", limit)
	}
	return messages
}

func TestGapsThatNobodyCanGetTo(t *testing.T) {
	policy := DefaultPolicy()
	for _, policy.Step = range []Minutes{5, 1} {
		filler, calendar := largeSalon(t, 12, func(stylist StylistID, day, hour int) bool { return day == 0 && hour == 4 })
		defer filler.Close()
		wantShortServices(t, filler, 180)
		expect(t, advanceQuickly(t, filler, calendar, policy, at(13, 15)), []Message{})
	}
}

func TestOffersThatEachCoverTwoCancellations(t *testing.T) {
	offers := func(policy Policy) []Message {
		filler, calendar := largeSalon(t, 12, func(stylist StylistID, day, hour int) bool {
			return stylist == 0 && 1 <= day && day <= 30 && (hour == 4 || hour == 5)
		})
		defer filler.Close()
		wantShortServices(t, filler, 120)
		messages := advanceQuickly(t, filler, calendar, policy, at(9, 0))
		expect(t, len(messages), 30)
		expect(t, advanceQuickly(t, filler, calendar, policy, at(9, 1)), []Message{})
		return messages
	}

	policy := DefaultPolicy()
	for _, policy.Step = range []Minutes{5, 1} {
		withoutMoves := policy
		withoutMoves.MaxMove = 0
		expect(t, offers(policy), offers(withoutMoves))
	}
}

func TestShortServicesWithNoChairToSpare(t *testing.T) {
	filler, calendar := largeSalon(t, 11, func(stylist StylistID, day, hour int) bool {
		return stylist == 0 && day >= 1 && (day-1)*9+hour < 60
	})
	defer filler.Close()
	wantShortServices(t, filler, 180)
	expect(t, len(advanceQuickly(t, filler, calendar, DefaultPolicy(), at(9, 0))), 53)
}

func pick[T any](rng *rand.Rand, choices ...T) T { return choices[rng.IntN(len(choices))] }

// drawLargeSalon draws whatever could keep a client from a gap: the chairs, the time to travel, the
// other gaps' questions, and their own bookings.
func drawLargeSalon(t *testing.T, rng *rand.Rand) (*Filler, Calendar) {
	filler, calendar := largeSalon(t, pick(rng, 10, 11, 11, 12, 14), func(StylistID, int, int) bool { return false })
	stagger, travel, areWaiting := pick[time.Duration](rng, 0, 1, 5), pick[Minutes](rng, 20, 20, 300), pick(rng, false, true)
	stylists, days := pick[StylistID](rng, 1, 3, 12), pick(rng, 1, 2)
	horizon := at(0, 0).AddDate(0, 0, days*(1+6/int(stylists)))
	rng.Shuffle(len(calendar.Bookings), func(i, j int) {
		calendar.Bookings[i], calendar.Bookings[j] = calendar.Bookings[j], calendar.Bookings[i]
	})

	var kept []Booking
	for index, booking := range calendar.Bookings {
		booking.Start = booking.Start.Add(time.Duration(booking.Stylist) * stagger * time.Minute)
		booking.Travel = travel
		if areWaiting {
			booking.Client = ClientID(10_000 + index%500)
		}
		if gaps := index - len(kept); gaps < 60 && booking.Stylist < stylists && booking.Start.Before(horizon) {
			expect(t, filler.AddCancellation(booking.Visit), nil)
		} else {
			kept = append(kept, booking)
		}
	}
	calendar.Bookings = kept

	shortest, journey := pick(rng, 10, 30, 70), pick[Minutes](rng, 20, 45, 300)
	for number := range 500 {
		request := anyTime(number, HandsOn(Minutes(shortest+rng.IntN(20))))
		switch number % 10 {
		case 0:
			request.Stages[0].Minutes = pick[Minutes](rng, 120, 180, 300)
		case 1:
			request.Stages = append(request.Stages, Unattended(Minutes(10+rng.IntN(30))), HandsOn(10))
		}
		request.Travel = journey
		expect(t, filler.AddRequest(request), nil)
	}
	return filler, calendar
}

func TestAnyLargeSalonGetsItsTextsInSeconds(t *testing.T) {
	for seed := range uint64(24) {
		t.Run(fmt.Sprint(seed), func(t *testing.T) {
			rng := rand.New(rand.NewPCG(seed, 0))
			filler, calendar := drawLargeSalon(t, rng)
			defer filler.Close()
			policy := sharing(pick(rng, 1, 1, 3), 180)
			policy.Step = pick[Minutes](rng, 5, 5, 5, 1)
			now := pick(rng, at(8, 0), at(13, 15))
			advanceQuickly(t, filler, calendar, policy, now)
			expect(t, advanceQuickly(t, filler, calendar, policy, now), []Message{})
		})
	}
}
