package main

import (
	"fmt"
	"log"
	"time"

	"salonfiller/salon"
)

func main() {
	afternoon := salon.Span{Start: at(12), End: at(18)}
	calendar := salon.Calendar{Chairs: 2, Shifts: []salon.Shift{{Stylist: 1, Span: afternoon}}}
	color := []salon.Stage{salon.HandsOn(30), salon.Unattended(40), salon.HandsOn(50)}

	// Client 7 is waiting for a coloring, and client 3 cancels theirs.
	filler := salon.New()
	defer filler.Close()
	check(filler.AddRequest(salon.Request{
		ID: 1, Client: 7, Stages: color, Travel: 30,
		Stylists: []salon.StylistID{1}, Windows: []salon.Span{afternoon},
	}))
	check(filler.AddCancellation(salon.Visit{Client: 3, Stylist: 1, Start: at(14), Stages: color}))

	// At 09:00, the service asks which texts to send.
	messages, err := filler.Advance(calendar, salon.DefaultPolicy(), at(9))
	check(err)
	offer := messages[0]
	fmt.Println("Offer", clock(offer.Plan.Start), "to client", offer.To, "until", clock(offer.Expires))

	// The client says yes at 10:00. A real service locks its calendar from here until the plan, and
	// its Move if it has one, are in it.
	yes := salon.Reply{Question: offer.Question, From: 7, Yes: true}
	outcome, plan, err := filler.Reply(yes, calendar, at(10))
	check(err)
	if outcome == salon.Booked {
		fmt.Println("Book client", plan.Request.Client, "at", clock(plan.Start))
	}
}

func at(hour int) time.Time    { return time.Date(2027, 1, 7, hour, 0, 0, 0, time.UTC) }
func clock(t time.Time) string { return t.Format("15:04") }

func check(err error) {
	if err != nil {
		log.Fatal(err)
	}
}
