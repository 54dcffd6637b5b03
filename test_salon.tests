// A salon for the tests to play. It does the booking service's part: it keeps the calendar, asks
// for texts, passes replies on, and books what the filler says to.

import ./calendar { BookingId, Calendar }
import ./model { with_plan }
import ./policy { Policy }
import ./question { Answer, Message, MessageKind, QuestionId, Reply }
import ./request { Request }
import ./salon { Filler, Outcome }
import ./samples { ana, at, day_with, hour_at, service, visit_of }
import ./visit { ClientId, StylistId, Time, Visit }

pub data Salon {
  day: Calendar,
  policy: Policy = Policy {},
  filler: Filler = Filler.new(),
  sent: List<Message> = [],
}

pub fn salon_with(
  day: Calendar,
  requests: [Request],
  canceled: [Visit],
  policy: Policy = Policy {},
) -> Salon {
  var salon = Salon { day, policy }
  for request in requests { salon.filler.add_request(request) }
  for visit in canceled { salon.filler.add_cancellation(visit) }
  salon
}

// There are two chairs. Ana is booked for the hour before 14:00, and again `hours` after it.
pub fn day_with_gap(hours: Int = 1) -> Calendar {
  day_with([hour_at(13), hour_at(14 + hours)], chairs: 2)
}

// The time between those two bookings has been canceled.
pub fn salon_with_gap(requests: [Request], policy: Policy = Policy {}, hours: Int = 1) -> Salon {
  salon_with(day_with_gap(hours), requests, [visit_of(99, at(14), service([60 * hours]))], policy)
}

// Asks the filler for its texts. `gists` and `kinds` do the same, and return less of each.
pub fn Salon.texts(edit self, now: Time) -> List<Message> {
  texts = @filler.advance(@day, @policy, now)
  @sent.extend(texts)
  texts
}

pub fn Salon.gists(edit self, now: Time) -> List<Gist> {
  @texts(now).map(text => Gist {
    kind: text.kind,
    to: Int(text.to),
    stylist: text.plan.stylist,
    start: text.plan.start,
    expires: text.expires,
    is_shared: text.is_shared,
  })
}

// Returns the kind of each text, and the number of the client that it's for.
pub fn Salon.kinds(edit self, now: Time) -> List<(MessageKind, Int)> {
  @texts(now).map(text => (text.kind, Int(text.to)))
}

// Passes on a client's reply to the question with this id, and puts any plan in the calendar.
pub fn Salon.reply(edit self, question: Int, client: Int, answer: Answer, now: Time) -> Outcome {
  reply = Reply { question: QuestionId(question), from: ClientId(client), answer }
  outcome = @filler.reply(reply, @day, now)
  if outcome is :booked(plan) { @day = with_plan(@day, plan, BookingId(1000 + question)) }
  outcome
}

// The text's recipient replies to it.
pub fn Salon.reply_to(edit self, text: Message, answer: Answer, now: Time) -> Outcome {
  @reply(Int(text.question), Int(text.to), answer, now)
}

// The client replies to the last text that they were sent.
pub fn Salon.answer(edit self, client: Int, answer: Answer, now: Time) -> Outcome {
  text = @sent.last_where(text => text.to == ClientId(client)) else panic("they weren't asked")
  @reply_to(text, answer, now)
}

pub fn Salon.cancel(edit self, client: Int) {
  index = @day.bookings.find_where(booking => booking.visit.client == ClientId(client))
    else panic("they aren't booked")
  @filler.add_cancellation(@day.bookings.remove(index).visit)
}

pub fn Salon.restart(edit self) { @filler = restored(@filler.save()) }

pub fn restored(saved: [u8]) -> Filler {
  Filler.restore(saved) else panic("the save can't be read")
}

// A text, without its question's id or the details of its plan.
pub data Gist {
  kind: MessageKind,
  to: Int,
  stylist: StylistId,
  start: Time,
  expires: Time,
  is_shared: Bool,
}

pub fn offer(to: Int, expires: Time, start: Time = at(14), stylist: StylistId = ana) -> Gist {
  Gist { kind: :offer, to, stylist, start, expires, is_shared: false }
}

// `start` is that of the waiting client's visit.
pub fn move_request(to: Int, expires: Time, start: Time = at(14)) -> Gist {
  Gist { ..offer(to, expires, start), kind: :move_request }
}

pub fn Gist.shared(self) -> Gist { Gist { ..self, is_shared: true } }

pub fn Gist.withdrawn(self) -> Gist {
  Gist { ..self, kind: if @kind == :offer { :offer_withdrawn } else { :move_not_needed } }
}
