package main

import (
	"strings"
	"sync"
	"testing"
	"time"

	"salonfiller/salon"
)

func TestOnlyOneOfManyLateYesesAtOnceIsBooked(t *testing.T) {
	const clients = 8
	for range 50 {
		now := at(14, 0).AddDate(0, 0, -1)
		var offered, booked []salon.ClientID
		s := newSalon(func() time.Time { return now }, func(to salon.ClientID, text string) {
			if strings.HasPrefix(text, "We can fit you in") {
				offered = append(offered, to)
			} else if strings.HasPrefix(text, "You're booked") {
				booked = append(booked, to)
			}
		})
		defer s.filler.Close()
		expectOK := func(err error) {
			if err != nil {
				t.Error(err)
			}
		}

		// The same time is offered to each client in turn, and every offer expires.
		for client := range salon.ClientID(clients) {
			expectOK(s.Wait(requestOf(client, cut)))
		}
		expectOK(s.Cancel(s.add(salon.Visit{Client: 99, Stylist: stylist, Start: at(14, 0), Stages: cut}, 20)))
		for range clients {
			now = now.Add(2 * time.Hour)
			expectOK(s.Tick())
		}
		if len(offered) != clients {
			t.Fatalf("offered to %v", offered)
		}

		// Each says yes twice, while the clock's ticks go on.
		var group sync.WaitGroup
		for index, client := range offered[:clients] {
			reply := salon.Reply{Question: salon.QuestionID(index + 1), From: client, Yes: true}
			group.Go(func() { expectOK(s.Receive(reply)) })
			group.Go(func() { expectOK(s.Receive(reply)) })
			group.Go(func() { expectOK(s.Tick()) })
		}
		group.Wait()

		bookings := s.calendar.Bookings
		if len(booked) != 1 || len(bookings) != 1 || bookings[0].Client != booked[0] {
			t.Fatalf("told %v, and booked %+v", booked, bookings)
		}
	}
}
