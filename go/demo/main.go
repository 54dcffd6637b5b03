// The demo plays one day at a salon, and prints the texts that go back and forth.
package main

import (
	"fmt"
	"log"
	"slices"
	"strings"
	"time"

	"salonfiller/salon"
)

const stylist salon.StylistID = 1

const (
	maya salon.ClientID = iota
	noor
	olga
	priya
	quinn
	rosa
	sam
)

var names = []string{"Maya", "Noor", "Olga", "Priya", "Quinn", "Rosa", "Sam"}

var (
	color      = []salon.Stage{salon.HandsOn(30), salon.Unattended(40), salon.HandsOn(50)}
	highlights = []salon.Stage{salon.HandsOn(50), salon.Unattended(35), salon.HandsOn(45)}
	cut        = []salon.Stage{salon.HandsOn(60)}
	trim       = []salon.Stage{salon.HandsOn(20)}
)

func at(hour, minute int) time.Time { return time.Date(2027, 1, 7, hour, minute, 0, 0, time.UTC) }

// newSalon returns a service for one stylist, who has two chairs and works in the afternoon. It
// offers a near gap to three clients at once.
func newSalon(now func() time.Time, send func(salon.ClientID, string)) *service {
	shift := salon.Shift{Stylist: stylist, Span: salon.Span{Start: at(14, 0), End: at(17, 30)}}
	calendar := salon.Calendar{Chairs: 2, Shifts: []salon.Shift{shift}}
	policy := salon.DefaultPolicy()
	policy.AtOnce = 3
	return &service{calendar: calendar, filler: salon.New(), policy: policy, now: now, send: send}
}

func requestOf(client salon.ClientID, stages []salon.Stage) salon.Request {
	return salon.Request{
		ID: salon.RequestID(client), Client: client, Stages: stages, Travel: 30,
		Stylists: []salon.StylistID{stylist}, Windows: []salon.Span{{Start: at(12, 0), End: at(18, 0)}},
	}
}

func main() {
	now := at(9, 0)
	s := newSalon(func() time.Time { return now }, func(to salon.ClientID, text string) {
		fmt.Printf("%s to %s: %s\n", clock(now), names[to], text)
	})
	defer s.filler.Close()

	coloring := s.add(salon.Visit{Client: maya, Stylist: stylist, Start: at(14, 0), Stages: color}, 20)
	noorsCut := s.add(salon.Visit{Client: noor, Stylist: stylist, Start: at(16, 0), Stages: cut}, 20)
	check(s.Wait(requestOf(olga, trim)))
	check(s.Wait(requestOf(priya, highlights)))
	check(s.Wait(requestOf(quinn, highlights)))
	printCalendar(s.calendar)

	sayYes := func(when time.Time, from salon.ClientID, question salon.QuestionID) {
		now = when
		fmt.Printf("%s from %s: YES %d\n", clock(now), names[from], question)
		check(s.Receive(salon.Reply{Question: question, From: from, Yes: true}))
	}

	fmt.Println("09:00 Maya cancels.")
	check(s.Cancel(coloring))
	sayYes(at(9, 30), noor, 1)
	now = at(10, 30)
	check(s.Tick())
	sayYes(at(10, 50), quinn, 3)
	sayYes(at(11, 0), priya, 2)
	sayYes(at(11, 10), olga, 4)
	printCalendar(s.calendar)

	// This gap is near, so both clients who fit are asked at once.
	now = at(15, 0)
	check(s.Wait(requestOf(rosa, cut)))
	check(s.Wait(requestOf(sam, cut)))
	fmt.Println("15:00 Noor cancels.")
	check(s.Cancel(noorsCut))
	sayYes(at(15, 5), sam, 6)
}

// printCalendar draws 5 minutes to a character, with # for hands-on work and . for waiting.
func printCalendar(calendar salon.Calendar) {
	byStart := func(a, b salon.Booking) int { return a.Start.Compare(b.Start) }
	for _, booking := range slices.SortedFunc(slices.Values(calendar.Bookings), byStart) {
		bar := strings.Repeat(" ", int(booking.Start.Sub(at(14, 0))/(5*time.Minute)))
		for _, stage := range booking.Stages {
			mark := "#"
			if stage.Unattended {
				mark = "."
			}
			bar += strings.Repeat(mark, int(stage.Minutes/5))
		}
		fmt.Printf("| %-5s %s %s\n", names[booking.Client], clock(booking.Start), bar)
	}
}

func check(err error) {
	if err != nil {
		log.Fatal(err)
	}
}
