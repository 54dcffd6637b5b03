package main

import (
	"strings"
	"sync"
	"testing"
	"time"

	"salonfiller/salon"
)

const clients = 8

// The same time is offered to each client in turn, and every offer expires.
func TestOnlyOneOfManyLateYesesAtOnceIsBooked(t *testing.T) {
	expectOneBooked(t, 1, at(14, 0).AddDate(0, 0, -1), clients, 2*time.Hour)
}

func TestOnlyOneOfManyYesesToSharedOffersIsBooked(t *testing.T) {
	expectOneBooked(t, clients, at(12, 0), 0, 0)
}

// Half of the offers have expired, and the other half are open.
func TestOnlyOneOfManyLateAndTimelyYesesToSharedOffersIsBooked(t *testing.T) {
	expectOneBooked(t, clients/2, at(12, 0), 1, 30*time.Minute)
}

// expectOneBooked offers a gap from the start, lets the clock tick, and then has everyone say yes.
func expectOneBooked(t *testing.T, atOnce int, start time.Time, ticks int, tick time.Duration) {
	for range 50 {
		now := start
		var offered, booked []salon.ClientID
		s := newSalon(func() time.Time { return now }, func(to salon.ClientID, text string) {
			if strings.Contains(text, "Reply YES") {
				offered = append(offered, to)
			} else if strings.HasPrefix(text, "You're booked") {
				booked = append(booked, to)
			}
		})
		defer s.filler.Close()
		s.policy.AtOnce = atOnce
		expectOK := func(err error) {
			if err != nil {
				t.Error(err)
			}
		}

		for client := range salon.ClientID(clients) {
			expectOK(s.Wait(requestOf(client, cut)))
		}
		expectOK(s.Cancel(s.add(salon.Visit{Client: 99, Stylist: stylist, Start: at(14, 0), Stages: cut}, 20)))
		for range ticks {
			now = now.Add(tick)
			expectOK(s.Tick())
		}
		if len(offered) != clients {
			t.Fatalf("offered to %v", offered)
		}

		// Each says yes twice, while the clock's ticks go on.
		var group sync.WaitGroup
		for index, client := range offered[:clients] {
			reply := salon.Reply{Question: salon.QuestionID(index + 1), From: client, Yes: true}
			group.Go(func() { expectOK(s.Receive(reply)) })
			group.Go(func() { expectOK(s.Receive(reply)) })
			group.Go(func() { expectOK(s.Tick()) })
		}
		group.Wait()

		bookings := s.calendar.Bookings
		if len(booked) != 1 || len(bookings) != 1 || bookings[0].Client != booked[0] {
			t.Fatalf("told %v, and booked %+v", booked, bookings)
		}
	}
}
