// A salon with one canceled hour, for the tests that follow its texts and replies.

import ./calendar { Booking, Calendar }
import ./plan { Policy, Request }
import ./question { Answer, Message, MessageKind, Reply }
import ./salon { Filler, Outcome }
import ./samples { at, between, booking_of, day_with, request_of, service, visit_of }
import ./visit { ClientId, Span, StylistId, Time }

pub data Salon { filler: Filler, day: Calendar, policy: Policy, sent: List<Message> = [] }

// What the tests compare of a text.
pub data Gist {
  kind: MessageKind,
  to: Int,
  stylist: StylistId,
  start: Time,
  expires: Time,
  is_shared: Bool,
}

pub fn Gist.unshared(self) -> Gist { Gist { ..self, is_shared: false } }
pub fn Gist.withdrawn(self) -> Gist { Gist { ..self, kind: :offer_withdrawn } }

pub fn thursday(hours: Int, minutes: Int = 0) -> Time { at(hours - 24, minutes) }
pub fn friday(hours: Int, minutes: Int = 0) -> Time { at(hours, minutes) }
pub fn night() -> Span { between(thursday(21), friday(8)) }

pub fn wish(client: Int, minutes: Int = 60) -> Request {
  Request { ..request_of(client, service([minutes])), travel: 20 }
}

// An hour with Ana. Its client has the same number as the hour, and may not be asked to move.
pub fn hour_at(hour: Int) -> Booking {
  Booking { ..booking_of(hour, at(hour), service([60])), may_ask: false }
}

// Ana's time from 14:00 has been canceled, and she's booked just before it and just after.
pub fn salon_with_gap(requests: [Request], policy: Policy, hours: Int = 1) -> Salon {
  day = day_with([hour_at(13), hour_at(14 + hours)], chairs: 2)
  var salon = Salon { filler: Filler.new(), day, policy }
  for request in requests { salon.filler.add_request(request) }
  salon.filler.add_cancellation(visit_of(99, at(14), service([60 * hours])))
  salon
}

pub fn Salon.texts(edit self, now: Time) -> List<Gist> {
  messages = @filler.advance(@day, @policy, now)
  @sent.extend(messages)
  messages.map(text => Gist {
    kind: text.kind,
    to: Int(text.to),
    stylist: text.plan.stylist,
    start: text.plan.start,
    expires: text.expires,
    is_shared: text.is_shared,
  })
}

// Replies to the last question that the client was asked.
pub fn Salon.answer(edit self, client: Int, answer: Answer, now: Time) -> Outcome {
  from = ClientId(client)
  text = @sent.last_where(text => text.to == from) else panic("they weren't asked")
  @reply(text, answer, now)
}

// Replies to the text, and puts any plan in the calendar.
pub fn Salon.reply(edit self, text: Message, answer: Answer, now: Time) -> Outcome {
  outcome = @filler.reply(Reply { question: text.question, from: text.to, answer }, @day, now)
  :booked(plan) = outcome else return outcome
  for edit booking in @day.bookings {
    if plan.move is some(move) and booking == move.booking { booking.visit.start = move.start }
  }

  booking = booking_of(Int(text.to), plan.start, plan.request.service, plan.stylist)
  @day.bookings.push(Booking { ..booking, may_ask: false })
  outcome
}

pub fn Salon.cancel(edit self, client: Int) {
  index = @day.bookings.find_where(booking => booking.visit.client == ClientId(client))
    else panic("they aren't booked")
  @filler.add_cancellation(@day.bookings.remove(index).visit)
}

pub fn Salon.restart(edit self) {
  @filler = Filler.restore(@filler.save()) else panic("the save can't be read")
}
