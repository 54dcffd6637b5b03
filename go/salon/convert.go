package salon

// #include <salon.h>
import "C"

import (
	"runtime"
	"time"
	"unsafe"
)

// lender makes the library's view of Go values, and keeps their lists in place until Unpin.
type lender struct{ runtime.Pinner }

func lend[G, T any](l *lender, items []G, convert func(G) T) (*T, C.size_t) {
	if len(items) == 0 {
		return nil, 0
	}
	converted := make([]T, len(items))
	for i, item := range items {
		converted[i] = convert(item)
	}
	l.Pin(&converted[0])
	return &converted[0], C.size_t(len(items))
}

func seconds(t time.Time) C.int64_t { return C.int64_t(t.Unix()) }

func lendSpan(span Span) C.salon_Span {
	return C.salon_Span{start: seconds(span.Start), end: seconds(span.End)}
}

func (l *lender) policy(policy Policy) *C.salon_Policy {
	out := &C.salon_Policy{
		step:      C.int64_t(policy.Step),
		max_move:  C.int64_t(policy.MaxMove),
		min_reply: C.int64_t(policy.MinReply),
		max_reply: C.int64_t(policy.MaxReply),
		at_once:   C.int64_t(policy.AtOnce),
		near:      C.int64_t(policy.Near),
	}
	out.quiet.data, out.quiet.size = lend(l, policy.Quiet, lendSpan)
	return out
}

func lendReply(reply Reply) C.salon_Reply {
	out := C.salon_Reply{question: C.int64_t(reply.Question), from: C.int64_t(reply.From), answer: C.salon_Answer_no}
	if reply.Yes {
		out.answer = C.salon_Answer_yes
	}
	return out
}

func (l *lender) service(stages []Stage) (out C.salon_Service) {
	out.stages.data, out.stages.size = lend(l, stages, func(stage Stage) C.salon_Stage {
		if stage.Unattended {
			return C.salon_Stage{attention: C.salon_Attention_unattended, minutes: C.int64_t(stage.Minutes)}
		}
		return C.salon_Stage{attention: C.salon_Attention_hands_on, minutes: C.int64_t(stage.Minutes)}
	})
	return out
}

func (l *lender) visit(visit Visit) C.salon_Visit {
	return C.salon_Visit{
		client:  C.int64_t(visit.Client),
		stylist: C.int64_t(visit.Stylist),
		start:   seconds(visit.Start),
		service: l.service(visit.Stages),
	}
}

func (l *lender) request(request Request) C.salon_Request {
	out := C.salon_Request{
		id:      C.int64_t(request.ID),
		client:  C.int64_t(request.Client),
		service: l.service(request.Stages),
		travel:  C.int64_t(request.Travel),
	}
	out.stylists.data, out.stylists.size = lend(l, request.Stylists, func(id StylistID) C.int64_t { return C.int64_t(id) })
	out.windows.data, out.windows.size = lend(l, request.Windows, lendSpan)
	return out
}

func (l *lender) calendar(calendar Calendar) *C.salon_Calendar {
	out := &C.salon_Calendar{chairs: C.int64_t(calendar.Chairs)}
	out.shifts.data, out.shifts.size = lend(l, calendar.Shifts, func(shift Shift) C.salon_Shift {
		return C.salon_Shift{stylist: C.int64_t(shift.Stylist), span: lendSpan(shift.Span)}
	})
	out.bookings.data, out.bookings.size = lend(l, calendar.Bookings, func(booking Booking) C.salon_Booking {
		return C.salon_Booking{
			id:      C.int64_t(booking.ID),
			visit:   l.visit(booking.Visit),
			travel:  C.int64_t(booking.Travel),
			may_ask: C.bool(booking.MayAsk),
		}
	})
	return out
}

// The rest of this file copies the library's values into Go's memory.

func readList[T, G any](data *T, size C.size_t, convert func(T) G) []G {
	out := make([]G, size)
	for i, item := range unsafe.Slice(data, size) {
		out[i] = convert(item)
	}
	return out
}

func readTime(seconds C.int64_t) time.Time { return time.Unix(int64(seconds), 0).UTC() }

func readStages(service C.salon_Service) []Stage {
	return readList(service.stages.data, service.stages.size, func(stage C.salon_Stage) Stage {
		return Stage{Minutes: Minutes(stage.minutes), Unattended: stage.attention == C.salon_Attention_unattended}
	})
}

func readBooking(booking C.salon_Booking) Booking {
	return Booking{
		ID: BookingID(booking.id),
		Visit: Visit{
			Client:  ClientID(booking.visit.client),
			Stylist: StylistID(booking.visit.stylist),
			Start:   readTime(booking.visit.start),
			Stages:  readStages(booking.visit.service),
		},
		Travel: Minutes(booking.travel),
		MayAsk: bool(booking.may_ask),
	}
}

func readRequest(request C.salon_Request) Request {
	return Request{
		ID:       RequestID(request.id),
		Client:   ClientID(request.client),
		Stages:   readStages(request.service),
		Stylists: readList(request.stylists.data, request.stylists.size, func(id C.int64_t) StylistID { return StylistID(id) }),
		Windows: readList(request.windows.data, request.windows.size, func(span C.salon_Span) Span {
			return Span{readTime(span.start), readTime(span.end)}
		}),
		Travel: Minutes(request.travel),
	}
}

func readPlan(plan C.salon_Plan) Plan {
	out := Plan{Request: readRequest(plan.request), Stylist: StylistID(plan.stylist), Start: readTime(plan.start)}
	if plan.move.is_some {
		out.Move = &Move{Booking: readBooking(plan.move.value.booking), Start: readTime(plan.move.value.start)}
	}
	return out
}

var messageKinds = [...]MessageKind{
	C.salon_MessageKind_offer:           Offer,
	C.salon_MessageKind_offer_withdrawn: OfferWithdrawn,
	C.salon_MessageKind_move_request:    MoveRequest,
	C.salon_MessageKind_move_not_needed: MoveNotNeeded,
}

func readMessage(message C.salon_Message) Message {
	return Message{
		Kind:     messageKinds[message.kind],
		To:       ClientID(message.to),
		Question: QuestionID(message.question),
		Plan:     readPlan(message.plan),
		Expires:  readTime(message.expires),
		Shared:   bool(message.is_shared),
	}
}

var outcomes = [...]Outcome{
	C.salon_Outcome_booked:           Booked,
	C.salon_Outcome_agreed:           Agreed,
	C.salon_Outcome_declined:         Declined,
	C.salon_Outcome_already_booked:   AlreadyBooked,
	C.salon_Outcome_too_late:         TooLate,
	C.salon_Outcome_unavailable:      Unavailable,
	C.salon_Outcome_unknown_question: UnknownQuestion,
}

func readOutcome(outcome *C.salon_Outcome) (Outcome, *Plan) {
	if outcome.kind != C.salon_Outcome_booked {
		return outcomes[outcome.kind], nil
	}
	plan := readPlan(*(*C.salon_Plan)(unsafe.Pointer(&outcome.anon0)))
	return Booked, &plan
}
