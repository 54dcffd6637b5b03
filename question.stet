// A question that was texted to a client, and what has come of it.

must only panic explicitly

import ./calendar { Calendar, Move }
import ./plan { Plan }
import ./room { Hold }
import ./visit { ClientId, Time, Visit }

pub type QuestionId = distinct Int

// An offer goes to the waiting client. If its plan has a move, the neighbor is asked that first.
pub type Topic = offer | move

pub type State =
  // It holds its plan's time while it waits for a reply.
  | open
  // It expired without a reply.
  | lapsed
  // Its plan stopped being possible, or its move wasn't needed.
  | withdrawn
  | declined
  // The neighbor is willing to move, and is waiting to hear whether to.
  | agreed
  // Its plan went into the calendar.
  | confirmed

pub data Question {
  id: QuestionId,
  topic: Topic,
  gap: Visit,
  plan: Plan,
  expires: Time,
  state: State,
  // Whether its client was told that someone else's yes may take the time first.
  is_shared: Bool = false,
  // Whether a yes to another offer has taken the room that this one kept. It can then never be
  // booked, since any room that comes free may have been promised to someone else.
  is_beaten: Bool = false,
}
  where plan.time_left(expires) >= 0, "a question can't outlast the time to travel",
    topic == :offer or plan.move is not none, "only a plan with a move has a neighbor to ask"

// They differ only in what has come of them.
pub spec fn Question.is_same_as(self, other: Question) -> Bool {
  @id == other.id
    and @topic == other.topic
    and @gap == other.gap
    and @plan == other.plan
    and @expires == other.expires
    and @is_shared == other.is_shared
}

// Returns the move that this question asks for, or none if it's an offer.
pub fn Question.asked_move(self) -> Move? {
  if @topic == :move { @plan.move } else { none }
}

pub fn Question.is_consent_to(self, move: Move) -> Bool {
  @state == :agreed and @asked_move() == move
}

pub fn Question.recipient(self) -> ClientId {
  @asked_move()?.booking.visit.client else @plan.request.client
}

// Returns when the recipient would come, if the plan were booked.
pub fn Question.recipient_start(self) -> Time { @asked_move()?.start else @plan.start }

pub type Answer = yes | no
pub data Reply { question: QuestionId, from: ClientId, answer: Answer }

// Only the client who was asked can answer.
pub fn Question.is_answered_by(self, reply: Reply) -> Bool {
  @id == reply.question and @recipient() == reply.from
}

pub fn Question.is_in_time(self, now: Time) -> Bool { @state == :open and now < @expires }

// Returns whether a late yes to the plan may take this question's room.
pub fn Question.gives_way_to(self, late: Plan, calendar: Calendar) -> Bool {
  if @plan.request.client != late.request.client { return @is_shared and @plan.competes_with(late) }

  // The client's own offer keeps its room if they could take both, or the two might use up a chair
  // that was kept for someone else.
  @topic == :move
    or @plan.request.id == late.request.id
    or not calendar.allows(late.visit(), late.move, [Hold { changes: [@plan.change(calendar)] }])
}

// Returns whether this is an open offer that loses its room for good if `taken` is booked now.
pub fn Question.is_beaten_by(self, taken: Question, calendar: Calendar, now: Time) -> Bool {
  if @id == taken.id or @topic != :offer or not @is_in_time(now) { return false }
  if not taken.is_in_time(now) { return @gives_way_to(taken.plan, calendar) }

  // A gap keeps chairs for just one of its plans, and a move stays made if the winner cancels.
  move = taken.plan.move else return false
  @is_shared
    and @gap == taken.gap
    and @plan.change(calendar).arriving.any(visit => visit.overlaps(move.visit()))
}

// Returns whether this question's gap has some of the other's time. Gaps overlap when their visits
// were interleaved, or when a booking that filled one is canceled in turn.
pub fn Question.is_about(self, gap: Visit) -> Bool {
  @gap.stylist == gap.stylist and @gap.span().overlaps(gap.span())
}

// Returns whether this question was sent before the other, and for the very same cancellation.
pub fn Question.precedes(self, other: Question) -> Bool {
  Int(@id) < Int(other.id) and @gap == other.gap
}

pub fn Question.is_passed_up(self) -> Bool { @topic == :offer and @state is :lapsed | :declined }

// A question counts while its gap, or any that overlaps it, is being filled. One to a neighbor is
// kept until their visit has begun too, so that they aren't asked again.
pub fn Question.still_counts(self, gaps: [Visit], now: Time) -> Bool {
  if @asked_move() is some(move) and now < max(move.start, move.booking.visit.start) { return true }

  now < @gap.span().end or gaps.any(gap => @is_about(gap))
}

pub type MessageKind =
  // "We can fit you in. Please reply before this expires."
  | offer
  // "Sorry, that time has gone."
  | offer_withdrawn
  // "Could you come at this time instead? If you can, we'll confirm it before you set out."
  | move_request
  // "There's no need to move after all."
  | move_not_needed

// A text for the booking service to word and send.
pub data Message {
  kind: MessageKind,
  to: ClientId,
  question: QuestionId,
  plan: Plan,
  expires: Time,
  // "The first to reply gets it."
  is_shared: Bool,
}

// It asks a question, and doesn't withdraw one.
pub spec fn Message.asks(self) -> Bool { @kind is :offer | :move_request }

// The text says what the question does, and goes to the client whose answer it needs.
pub spec fn Question.matches(self, text: Message) -> Bool {
  text.question == @id
    and text.plan == @plan
    and text.expires == @expires
    and text.is_shared == @is_shared
    and match @topic {
      :offer => text.kind is :offer | :offer_withdrawn and text.to == @plan.request.client
      :move => text.kind is :move_request | :move_not_needed
        and @plan.move?.booking.visit.client == text.to
    }
}

pub fn Question.opening_message(self) -> Message {
  claim result.asks() and @matches(result)

  @message(if @topic == :offer { :offer } else { :move_request })
}

// Closes the question, and returns the text that says so.
pub fn Question.withdraw(edit self) -> Message {
  claim not result.asks() and (old self).matches(result)
  claim @is_same_as(old self) and @state == :withdrawn

  @state = :withdrawn
  @message(if @topic == :offer { :offer_withdrawn } else { :move_not_needed })
}

fn Question.message(self, kind: MessageKind) -> Message {
  Message {
    kind,
    to: @recipient(),
    question: @id,
    plan: @plan,
    expires: @expires,
    is_shared: @is_shared,
  }
}
