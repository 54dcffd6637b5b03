package salon_test

import (
	"fmt"
	"log"
	"time"

	"salonfiller/salon"
)

// README.md shows this example.
func Example() {
	at := func(hour int) time.Time { return time.Date(2027, 1, 7, hour, 0, 0, 0, time.UTC) }
	check := func(err error) {
		if err != nil {
			log.Fatal(err)
		}
	}
	afternoon := salon.Span{Start: at(12), End: at(18)}
	calendar := salon.Calendar{Chairs: 2, Shifts: []salon.Shift{{Stylist: 1, Span: afternoon}}}
	color := []salon.Stage{salon.HandsOn(30), salon.Unattended(40), salon.HandsOn(50)}

	filler := salon.New()
	defer filler.Close()
	check(filler.AddRequest(salon.Request{
		ID: 1, Client: 7, Stages: color, Travel: 30,
		Stylists: []salon.StylistID{1}, Windows: []salon.Span{afternoon},
	}))
	check(filler.AddCancellation(salon.Visit{Client: 3, Stylist: 1, Start: at(14), Stages: color}))

	messages, err := filler.Advance(calendar, salon.DefaultPolicy(), at(9))
	check(err)
	offer := messages[0] // Text this to offer.To.

	// Hold the calendar's lock from here until the plan, and its Move if it has one, are in it.
	outcome, plan, err := filler.Reply(salon.Reply{Question: offer.Question, From: 7, Yes: true}, calendar, at(10))
	check(err)
	if outcome == salon.Booked {
		fmt.Println("book client", plan.Request.Client, "at", plan.Start.Format("15:04"))
	}
	// Output: book client 7 at 14:00
}
