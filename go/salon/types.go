package salon

import "time"

// The ids are the booking service's own, apart from QuestionID.
type (
	ClientID   int64
	StylistID  int64
	BookingID  int64
	RequestID  int64
	QuestionID int64
)

// Minutes is a length of time, of at most a day.
type Minutes int64

// Stage is one part of a service. The client keeps a chair in all of them.
type Stage struct {
	Minutes    Minutes
	Unattended bool
}

// HandsOn is a stage in which the stylist works on the client.
func HandsOn(minutes Minutes) Stage { return Stage{Minutes: minutes} }

// Unattended is a stage in which the client waits, as while color develops.
func Unattended(minutes Minutes) Stage { return Stage{Minutes: minutes, Unattended: true} }

// Span is the time from Start up to, but not including, End.
type Span struct{ Start, End time.Time }

// Visit is one client's time in the salon.
type Visit struct {
	Client  ClientID
	Stylist StylistID
	Start   time.Time
	Stages  []Stage
}

// Booking is a confirmed visit.
type Booking struct {
	ID BookingID
	Visit
	Travel Minutes // How long the client takes to get to the salon.
	MayAsk bool    // Whether the client may be asked to come at another time.
}

// Shift is a stretch that a stylist works without a break.
type Shift struct {
	Stylist StylistID
	Span
}

// Calendar is the salon's calendar as it is now, with every booking that isn't over.
type Calendar struct {
	Chairs   int
	Shifts   []Shift
	Bookings []Booking
}

// Request is what a waiting client wants.
type Request struct {
	ID       RequestID
	Client   ClientID
	Stages   []Stage
	Stylists []StylistID // Those who can do the service, and whom the client would accept.
	Windows  []Span      // The whole visit has to be inside one of these.
	Travel   Minutes
}

// Move gives a booking a new start.
type Move struct {
	Booking Booking // The booking as it is before the move.
	Start   time.Time
}

// Plan is a way to fit a waiting client in.
type Plan struct {
	Request Request
	Stylist StylistID
	Start   time.Time
	Move    *Move // Nil unless a neighbor has to move.
}

// Visit returns the visit that the plan would book.
func (p Plan) Visit() Visit {
	return Visit{Client: p.Request.Client, Stylist: p.Stylist, Start: p.Start, Stages: p.Request.Stages}
}

// Policy is the salon's settings. Start from DefaultPolicy.
type Policy struct {
	Step     Minutes // Offers start a multiple of this from the gap's start, and moves are multiples of it.
	MaxMove  Minutes // How far a neighbor may be asked to move, in either direction.
	MinReply Minutes // The least time that anyone gets to reply in.
	MaxReply Minutes // The most time that anyone gets to reply in.
	AtOnce   int     // How many questions a near gap may have open, up to 10. Both 0 and 1 mean one at a time.
	Near     Minutes // A gap is near if it starts within this long, or has begun.
	Quiet    []Span  // The times that don't use up the time to reply. They may overlap, and be in any order.
}

// Message is a text for the booking service to word and send.
type Message struct {
	Kind     MessageKind
	To       ClientID
	Question QuestionID
	Plan     Plan
	Expires  time.Time
	Shared   bool // Whether someone else's yes may take the time first, as in "First to reply gets it."
}

// MessageKind is what a Message says.
type MessageKind string

const (
	// Offer says "We can fit you in. Please reply before this expires."
	Offer MessageKind = "offer"
	// OfferWithdrawn says "Sorry, that time has gone."
	OfferWithdrawn MessageKind = "offer withdrawn"
	// MoveRequest says "Could you come at this time instead? If you can, we'll confirm it before you set out."
	MoveRequest MessageKind = "move request"
	// MoveNotNeeded says "There's no need to move after all."
	MoveNotNeeded MessageKind = "move not needed"
)

// Reply is a client's answer to a Message.
type Reply struct {
	Question QuestionID
	From     ClientID
	Yes      bool
}

// Outcome is what came of a Reply.
type Outcome string

const (
	// Booked comes with a Plan, which has to go into the calendar before the next call.
	Booked Outcome = "booked"
	// Agreed means that a neighbor is willing to move. Their booking stays put until a plan is Booked.
	Agreed Outcome = "agreed"
	// Declined means that the no was noted.
	Declined Outcome = "declined"
	// AlreadyBooked means that the client has the time that they said yes to, and a reply can't change that.
	AlreadyBooked Outcome = "already booked"
	// TooLate means that there's no longer time to get to the salon.
	TooLate Outcome = "too late"
	// Unavailable means that the time has gone, the client is no longer waiting for it, or their
	// booking has changed.
	Unavailable Outcome = "unavailable"
	// UnknownQuestion means that no such question was sent to this client, or its gap is over.
	UnknownQuestion Outcome = "unknown question"
)
