// Offers a salon's canceled time to waiting clients. The booking service reports what happens, and
// calls `advance` to learn which texts to send. It passes in its calendar and the time.
//
// This file has all that Go can call. The steps behind `advance` and `reply` are in filler/.

must only panic explicitly

part filler/closing, filler/filling, filler/holds, filler/neighbors, filler/passed_up
part filler/booking, filler/reply_rules, filler/terms

import json { Json }
import ./calendar { BookingId, Calendar, Move }
import ./plan { Plan }
import ./policy { Policy }
import ./question { Message, Question, QuestionId, Reply, State, Topic }
import ./request { Request, RequestId }
import ./room { Hold, always_has_stylist, is_never_elsewhere }
import ./search { PassedUp, Search }
import ./visit { ClientId, StylistId, Time, Visit }

pub type Filler {
  // The waiting list, with the longest wait first.
  requests: List<Request>,
  // The canceled visits, with the earliest first.
  gaps: List<Visit>,
  questions: List<Question>,
  questions_sent: Size,
  // The passed-up offers whose questions have been forgotten, but whose visits aren't over yet.
  still_passed_up: List<Plan> = [],
}
  // The ids rise, and are within the count. A save that breaks either of these is refused.
  claim every index in 1..@questions.size {
    Int(@questions[index - 1].id) < Int(@questions[index].id)
  }
  claim every question in @questions { 1 <= Int(question.id) <= @questions_sent }
  // So no two questions **share an id.**
  claim every first: Int, second: Int {
    if 0 <= first < second < @questions.size {
      Int(@questions[first].id) < Int(@questions[second].id)
    }
  }
  // A question that's been **sent** changes only in what comes of it, and its id isn't used again,
  // even after it's forgotten.
  claim every method { @keeps_ids_of(old self) }
  // Each visit starts before its gap is over, so an open question is never forgotten.
  claim every question in @questions { question.plan.start < question.gap.span().end }
  // No report changes a question.
  claim every pub method except [advance, reply] { @questions == old @questions }
  // Only a cancellation or `advance` changes the gaps.
  claim every pub method except [advance, add_cancellation] { @gaps == old @gaps }
  // **Consent** only ever comes from a reply.
  claim every method except [reply] {
    every move: Move {
      if @has_consent(move) { (old self).has_consent(move) }
    }
  }
  // An offer that's been **beaten** stays so.
  claim every method {
    every earlier in old @questions {
      every question in @questions {
        if question.id == earlier.id and earlier.is_beaten { question.is_beaten }
      }
    }
  }
  // No report makes it forget what was **passed up.** `advance` and `reply` say when they may.
  claim every pub method except [advance, reply] {
    every plan: Plan, now: Time {
      if (old self).is_passed_up(plan, now) { @is_passed_up(plan, now) }
    }
  }

export fn Filler.new() -> Filler {
  claim every move: Move { not result.has_consent(move) }

  Filler { requests: [], gaps: [], questions: [], questions_sent: 0 }
}

Filler is Json { is_saved = true }

// Returns all that the filler knows, for the service to store beside its calendar.
export fn Filler.save(self) -> Text {
  claim json.try_decode<Filler>(result) == self

  json.encode(self)
}

// Returns none unless `saved` is a whole filler that meets the claims above.
export fn Filler.restore(saved: [u8]) -> Filler? {
  var filler = try json.try_decode<Filler>(try saved.utf8())

  // An older save has each request as it was reported.
  for edit request in filler.requests { request = request.normalized() }
  for edit question in filler.questions {
    question.plan.request = question.plan.request.normalized()
  }

  for edit plan in filler.still_passed_up { plan.request = plan.request.normalized() }
  filler
}

export fn default_policy() -> Policy { Policy {} }

// Puts a request on the waiting list. If its id is there already, it takes that one's place.
// No export has a `take` parameter, since its copy would leak whenever the host's value is refused.
export fn Filler.add_request(edit self, request: Request) {
  claim @requests.has(request.normalized())
  claim every other in @requests { other == request.normalized() or (old @requests).has(other) }
  claim every other in old @requests { other.id == request.id or @requests.has(other) }

  match @requests.find_where(other => other.id == request.id) {
    some(index) => @requests[index] = request.normalized()
    none => @requests.push(request.normalized())
  }
}

export fn Filler.remove_request(edit self, id: RequestId) {
  claim every request: Request {
    @requests.has(request) == (request.id != id and (old @requests).has(request))
  }

  @requests.retain(request => request.id != id)
}

// Reports a canceled visit, whose time is then offered until it has passed.
export fn Filler.add_cancellation(edit self, visit: Visit) {
  claim every gap: Visit { @gaps.has(gap) == (gap == visit or (old @gaps).has(gap)) }
  claim @requests == old @requests

  @gaps.push_unique(visit)
  @gaps.sort_by(gap => gap.start)
}

// Closes the questions that have expired or no longer fit, and asks the next ones. Returns the
// texts to send, in order. Call it after every report, reply or change to the calendar, and every
// minute or so. Only it produces offers, so skip it during hours when clients aren't texted.
export fn Filler.advance(
  edit self,
  calendar: Calendar,
  policy: Policy,
  now: Time,
) -> List<Message> {
  // Each question **can be taken up,** by its client and by the salon.
  claim every message in result { is_well_timed(message, policy, now) }
  claim every message in result { is_suitable(message, old @requests, old @gaps, policy) }
  claim every message in result {
    if message.asks() { @has_room_for(message, calendar, policy, now) }
  }

  // The **texts** that ask something are just those of the questions that it has opened.
  claim every message in result {
    if message.asks() {
      Int(message.question) > old @questions_sent and @awaits_reply_to(message)
    }
  }

  claim every question in @questions {
    Int(question.id) <= old @questions_sent or is_asked_in(result, question)
  }

  // An **open question is kept** until it expires, unless it can't be booked and its client is
  // told.
  claim every question in old @questions {
    if question.state == :open and now < question.expires {
      if (old self).could_book(question, calendar, []) {
        @questions.has(question)
      } else {
        is_withdrawn_in(result, question)
      }
    }
  }

  // A text withdraws only a question that was open or agreed to, and that one then is neither.
  claim every message in result {
    if not message.asks() { (old self).is_pending(message) and not @is_pending(message) }
  }

  // A **neighbor** is asked only if no earlier question that's remembered asked about their
  // booking.
  claim every message in result { @is_first_to_ask(message) }

  // The waiting client hears nothing until they've agreed.
  claim every message in result { (old self).has_consent_for(message) }

  // One who agreed hears back, unless an open question still needs their move.
  claim every question in old @questions {
    if question.topic == :move and question.state == :agreed {
      @still_needs(question) or is_withdrawn_in(result, question)
    }
  }

  // Nobody is asked about a time that was **passed up,** and it's remembered until it's over.
  claim every plan: Plan {
    if (old self).is_passed_up(plan, now) {
      every message in result { not asks_again(message, plan) }
    }
  }

  claim every plan: Plan {
    if (old self).is_passed_up(plan, now) and now < plan.visit().span().end {
      @is_passed_up(plan, now)
    }
  }

  // **Nobody drops off the list** while they have a window left, and no gap goes before it's over.
  claim every request in old @requests {
    @requests.has(request) == any window in request.windows { now < window.end }
  }

  claim every gap in old @gaps { @gaps.has(gap) == (now < gap.span().end) }

  withdrawals = @close_questions(calendar, now)
  openings = @fill_gaps(calendar, policy, now)
  spec filled = self
  releases = @release_neighbors()
  spec released = self
  prove every question in old @questions {
    if question.state == :agreed {
      @still_needs(question) or is_withdrawn_in(releases, question)
    }
  }

  @forget_the_past(now)
  prove every question in filled.questions {
    if question.state == :open { @questions.has(question) }
  }

  prove every message in openings { @awaits_reply_to(message) }
  prove every text: Message {
    if @is_pending(text) { released.is_pending(text) }
  }

  prove every message in withdrawals { not filled.is_pending(message) }
  withdrawals + openings + releases
}

pub type Outcome =
  // The service has to put this plan in its calendar before it calls again.
  | booked(Plan)
  // A neighbor is willing to move. Their booking stays where it is until a plan is booked.
  | agreed
  | declined
  // The client has the time that they said yes to, and a reply can't change that.
  | already_booked
  // There's no longer time to get to the salon.
  | too_late
  // The time has gone, the client is no longer waiting for it, or their booking has changed.
  | unavailable
  // No such question was sent to this client, or its gap is over.
  | unknown_question

// Handles a client's reply. The gap goes on to someone else only with the next `advance`.
export fn Filler.reply(edit self, reply: Reply, calendar: Calendar, now: Time) -> Outcome {
  // filler/reply_rules.stet spells these out.
  spec call = Exchange { before: old self, reply, calendar, now, outcome: result }

  claim call.ignores_strangers(self)
  claim call.books_what_was_offered(self)
  claim call.keeps_others_waiting(self)
  claim call.says_booked_just_if_so()
  claim call.says_agreed_only_of_a_booking()

  claim call.books_safely()
  claim call.gives_way_when_late()
  claim call.honors_a_yes_to_an_offer()
  claim call.honors_a_yes_to_a_move(self)
  claim call.keeps_open_questions(self)
  claim call.beats_no_unshared_question(self)

  claim call.moves_only_with_consent()
  claim call.takes_consent_only_from_a_yes(self)
  claim call.lets_a_no_end_consent(self)
  claim call.keeps_others_consent(self)

  claim call.remembers_a_no(self)
  claim call.passes_up_only_by_a_no(self)
  claim call.keeps_what_was_passed_up(self)

  index =
    @questions.find_where(question => question.is_answered_by(reply)) else return :unknown_question
  question = @questions[index]
  if question.state == :confirmed {
    // The booking may have been canceled or put off since.
    is_booked = calendar.expects(question.recipient(), question.recipient_start())
    return if is_booked { :already_booked } else { :unavailable }
  }

  if reply.answer == :no {
    if question.asked_move() is some(move) { @end_consent(move, :declined) }
    @questions[index].state = :declined
    return :declined
  }

  if question.asked_move() is some(move) and question.state is :open | :lapsed | :agreed {
    if not calendar.bookings.has(move.booking) {
      @questions[index].state = :withdrawn
      return :unavailable
    }

    if question.state == :agreed { return :agreed }
  }

  if question.state is not :open | :lapsed { return :unavailable }
  if question.plan.time_left(now) <= 0 { return :too_late }
  if question.topic == :offer { return @book(index, calendar, now) }

  @questions[index].state = :agreed
  :agreed
}
