package main

import (
	"fmt"
	"slices"
	"sync"
	"time"

	"salonfiller/salon"
)

// service is a small booking service. It keeps the calendar, the texts and the clock, and leaves
// every decision to the library.
type service struct {
	// One lock covers the calendar and the filler, so nothing can be booked between the library's
	// check of a yes and that booking's entry in the calendar.
	mutex    sync.Mutex
	calendar salon.Calendar
	filler   *salon.Filler
	policy   salon.Policy
	lastID   salon.BookingID

	now  func() time.Time
	send func(to salon.ClientID, text string)
}

// change makes one change, and then sends the texts that follow from it.
func (s *service) change(apply func() error) error {
	s.mutex.Lock()
	defer s.mutex.Unlock()
	if err := apply(); err != nil {
		return err
	}
	messages, err := s.filler.Advance(s.calendar, s.policy, s.now())
	for _, message := range messages {
		s.send(message.To, wording(message))
	}
	return err
}

// Tick lets offers expire. A real service calls it every minute.
func (s *service) Tick() error { return s.change(func() error { return nil }) }

// Wait puts a client on the waiting list.
func (s *service) Wait(request salon.Request) error {
	return s.change(func() error { return s.filler.AddRequest(request) })
}

// Cancel takes a booking out of the calendar, and offers its time.
func (s *service) Cancel(id salon.BookingID) error {
	return s.change(func() error {
		index := s.find(id)
		if index < 0 {
			return fmt.Errorf("there's no booking %d", id)
		}
		if err := s.filler.AddCancellation(s.calendar.Bookings[index].Visit); err != nil {
			return err
		}
		s.calendar.Bookings = slices.Delete(s.calendar.Bookings, index, index+1)
		return nil
	})
}

// Receive handles a text from a client.
func (s *service) Receive(reply salon.Reply) error {
	return s.change(func() error {
		outcome, plan, err := s.filler.Reply(reply, s.calendar, s.now())
		if err != nil {
			return err
		}
		if outcome == salon.Booked {
			s.book(*plan)
		} else {
			s.send(reply.From, acknowledgments[outcome])
		}
		return nil
	})
}

func (s *service) book(plan salon.Plan) {
	if move := plan.Move; move != nil {
		moved := &s.calendar.Bookings[s.find(move.Booking.ID)]
		moved.Start = move.Start
		// The filler forgets that it asked once this time has passed, so it could ask again if the desk
		// puts the booking off. Having moved once, this client isn't bothered again.
		moved.MayAsk = false
		s.send(moved.Client, fmt.Sprintf("Thank you. Your booking has moved to %s.", clock(move.Start)))
	}
	s.add(plan.Visit(), plan.Request.Travel)
	s.send(plan.Request.Client, fmt.Sprintf("You're booked for %s.", clock(plan.Start)))
}

func (s *service) add(visit salon.Visit, travel salon.Minutes) salon.BookingID {
	s.lastID++
	booking := salon.Booking{ID: s.lastID, Visit: visit, Travel: travel, MayAsk: true}
	s.calendar.Bookings = append(s.calendar.Bookings, booking)
	return booking.ID
}

func (s *service) find(id salon.BookingID) int {
	return slices.IndexFunc(s.calendar.Bookings, func(booking salon.Booking) bool { return booking.ID == id })
}

var acknowledgments = map[salon.Outcome]string{
	salon.Agreed:          "Thanks! Keep your old time until we confirm the new one.",
	salon.Declined:        "No problem.",
	salon.AlreadyBooked:   "That's already confirmed. Please call us to change it.",
	salon.TooLate:         "Sorry, it's too late for that now.",
	salon.Unavailable:     "Sorry, that's no longer available.",
	salon.UnknownQuestion: "Sorry, we can't match that reply. Please call us.",
}

func wording(message salon.Message) string {
	plan := message.Plan
	howToReply := fmt.Sprintf("Reply YES %d or NO %[1]d by %s.", message.Question, clock(message.Expires))
	switch message.Kind {
	case salon.Offer:
		if message.Shared {
			return fmt.Sprintf("%s has come free, and the first to reply gets it. %s", clock(plan.Start), howToReply)
		}
		return fmt.Sprintf("We can fit you in at %s. %s", clock(plan.Start), howToReply)
	case salon.OfferWithdrawn:
		return fmt.Sprintf("Sorry, we can no longer offer %s.", clock(plan.Start))
	case salon.MoveRequest:
		move := plan.Move
		return fmt.Sprintf("Could you come at %s instead of %s? %s", clock(move.Start), clock(move.Booking.Start), howToReply)
	case salon.MoveNotNeeded:
		return "There's no need to move your booking after all."
	}
	panic("no wording for " + message.Kind)
}

// The demo's salon is open for one day, in UTC.
func clock(t time.Time) string { return t.Format("15:04") }
