// A question that was texted to a client, and what has come of it.

must only panic explicitly

import ./plan { Plan, Request }
import ./visit { ClientId, Time, Visit }

pub type QuestionId = distinct Int

pub type State =
  // It holds its plan's time while it waits for a reply.
  | open
  // It expired without a reply.
  | lapsed
  // Its plan stopped being possible.
  | withdrawn
  | declined
  // Its plan went into the calendar.
  | confirmed

pub data Question { id: QuestionId, gap: Visit, plan: Plan, expires: Time, state: State = :open }
  where plan.time_left(expires) >= 0, "a question can't outlast the time to travel"

pub fn Question.recipient(self) -> ClientId { @plan.request.client }

pub type Answer = yes | no
pub data Reply { question: QuestionId, from: ClientId, answer: Answer }

// Only the client who was asked can answer.
pub fn Question.is_answered_by(self, reply: Reply) -> Bool {
  @id == reply.question and @recipient() == reply.from
}

pub fn Question.is_in_time(self, now: Time) -> Bool { @state == :open and now < @expires }

// Gaps overlap when a booking that filled one is canceled in turn, and then they count as one.
pub fn Question.is_about(self, gap: Visit) -> Bool {
  @gap.stylist == gap.stylist and @gap.span().overlaps(gap.span())
}

// Returns whether this question is a reason not to offer the gap for this request.
pub fn Question.rules_out(self, request: Request, gap: Visit) -> Bool {
  match @state {
    :open => @plan.request.client == request.client
    :lapsed | :declined => @plan.request == request and @is_about(gap)
    :withdrawn | :confirmed => false
  }
}

pub fn Question.is_history(self, now: Time) -> Bool { @gap.span().end <= now }

pub type MessageKind =
  // "We can fit you in. Please reply before this expires."
  | offer
  // "Sorry, that time has gone."
  | offer_withdrawn

// A text for the booking service to word and send.
pub data Message {
  kind: MessageKind,
  to: ClientId,
  question: QuestionId,
  plan: Plan,
  expires: Time,
}

pub fn Question.message(self, kind: MessageKind) -> Message {
  Message { kind, to: @recipient(), question: @id, plan: @plan, expires: @expires }
}
