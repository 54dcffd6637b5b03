// Offers a salon's canceled time to waiting clients. The booking service reports what happens, and
// calls `advance` to learn which texts to send. It passes in its calendar and the time.

must only panic explicitly

part terms

import json { Json }
import ./calendar { BookingId, Calendar, Move }
import ./plan { Plan, Policy, Request, RequestId }
import ./question { Message, Question, QuestionId, Reply, State }
import ./room { Hold, always_has_stylist, is_never_elsewhere }
import ./search { PassedUp, Search }
import ./visit { ClientId, StylistId, Time, Visit }

pub type Filler {
  // The waiting list, with the longest wait first.
  requests: List<Request>,
  // The canceled visits, with the earliest first.
  gaps: List<Visit>,
  questions: List<Question>,
  questions_sent: Size,
  // The passed-up offers whose questions have been forgotten, but whose visits aren't over yet.
  still_passed_up: List<Plan> = [],
}
  // The ids rise, and are within the count. A save that breaks either of these is refused.
  claim every index in 1..@questions.size {
    Int(@questions[index - 1].id) < Int(@questions[index].id)
  }
  claim every question in @questions { 1 <= Int(question.id) <= @questions_sent }
  // So no two questions **share an id,** and none is used again after its question is forgotten.
  claim every first: Int, second: Int {
    if 0 <= first < second < @questions.size {
      Int(@questions[first].id) < Int(@questions[second].id)
    }
  }
  claim every method { @keeps_ids_of(old self) }
  // Each visit starts before its gap is over, so an open question is never forgotten.
  claim every question in @questions { question.plan.start < question.gap.span().end }
  claim every pub method except [advance, reply] { @questions == old @questions }
  claim every pub method except [advance, add_cancellation] { @gaps == old @gaps }
  // **Consent** only ever comes from a reply.
  claim every method except [reply] {
    every move: Move {
      if @has_consent(move) { (old self).has_consent(move) }
    }
  }
  // An offer that's been **beaten** stays so.
  claim every method {
    every earlier in old @questions {
      every question in @questions {
        if question.id == earlier.id and earlier.is_beaten { question.is_beaten }
      }
    }
  }
  // No report makes it forget what was **passed up.** `advance` and `reply` say when they may.
  claim every pub method except [advance, reply] {
    every plan: Plan, now: Time {
      if (old self).is_passed_up(plan, now) { @is_passed_up(plan, now) }
    }
  }

export fn Filler.new() -> Filler {
  claim every move: Move { not result.has_consent(move) }

  Filler { requests: [], gaps: [], questions: [], questions_sent: 0 }
}

Filler is Json { is_saved = true }

// Returns all that the filler knows, for the service to store beside its calendar.
export fn Filler.save(self) -> Text {
  claim json.try_decode<Filler>(result) == self

  json.encode(self)
}

// Returns none unless `saved` is a whole filler that meets the claims above.
export fn Filler.restore(saved: [u8]) -> Filler? {
  var filler = try json.try_decode<Filler>(try saved.utf8())

  // An older save has each request as it was reported.
  for edit request in filler.requests { request = request.normalized() }
  for edit question in filler.questions {
    question.plan.request = question.plan.request.normalized()
  }

  for edit plan in filler.still_passed_up { plan.request = plan.request.normalized() }
  filler
}

export fn default_policy() -> Policy { Policy {} }

// Puts a request on the waiting list. If its id is there already, it takes that one's place.
// No export has a `take` parameter, since its copy would leak whenever the host's value is refused.
export fn Filler.add_request(edit self, request: Request) {
  claim @requests.has(request.normalized())
  claim every other in @requests { other == request.normalized() or (old @requests).has(other) }
  claim every other in old @requests { other.id == request.id or @requests.has(other) }

  match @requests.find_where(other => other.id == request.id) {
    some(index) => @requests[index] = request.normalized()
    none => @requests.push(request.normalized())
  }
}

export fn Filler.remove_request(edit self, id: RequestId) {
  claim every request: Request {
    @requests.has(request) == (request.id != id and (old @requests).has(request))
  }

  @requests.retain(request => request.id != id)
}

// Reports a canceled visit, whose time is then offered until it has passed.
export fn Filler.add_cancellation(edit self, visit: Visit) {
  claim every gap: Visit { @gaps.has(gap) == (gap == visit or (old @gaps).has(gap)) }
  claim @requests == old @requests

  @gaps.push_unique(visit)
  @gaps.sort_by(gap => gap.start)
}

// Closes the questions that have expired or no longer fit, and asks the next ones. Returns the
// texts to send, in order. Call it after each report or change to the calendar, and every minute or
// so.
export fn Filler.advance(
  edit self,
  calendar: Calendar,
  policy: Policy,
  now: Time,
) -> List<Message> {
  // Each question **can be taken up,** by its client and by the salon.
  claim every message in result { is_well_timed(message, policy, now) }
  claim every message in result { is_suitable(message, old @requests, old @gaps, policy) }
  claim every message in result {
    if message.asks() { @has_room_for(message, calendar, policy, now) }
  }

  // The **texts** that ask something are just those of the questions that it has opened.
  claim every message in result {
    if message.asks() {
      Int(message.question) > old @questions_sent and @awaits_reply_to(message)
    }
  }

  claim every question in @questions {
    Int(question.id) <= old @questions_sent or is_asked_in(result, question)
  }

  // An **open question is kept** until it expires, unless it can't be booked and its client is
  // told.
  claim every question in old @questions {
    if question.state == :open and now < question.expires {
      if (old self).could_book(question, calendar, []) {
        @questions.has(question)
      } else {
        is_withdrawn_in(result, question)
      }
    }
  }

  // A text withdraws only a question that was open or agreed to, and that one then is neither.
  claim every message in result {
    if not message.asks() { (old self).is_pending(message) and not @is_pending(message) }
  }

  // A **neighbor** is asked only if no earlier question that's remembered asked about their
  // booking.
  claim every message in result { @is_first_to_ask(message) }

  // The waiting client hears nothing until they've agreed.
  claim every message in result { (old self).has_consent_for(message) }

  // One who agreed hears back, unless an open question still needs their move.
  claim every question in old @questions {
    if question.topic == :move and question.state == :agreed {
      @still_needs(question) or is_withdrawn_in(result, question)
    }
  }

  // Nobody is asked about a time that was **passed up,** and it's remembered until it's over.
  claim every plan: Plan {
    if (old self).is_passed_up(plan, now) {
      every message in result { not asks_again(message, plan) }
    }
  }

  claim every plan: Plan {
    if (old self).is_passed_up(plan, now) and now < plan.visit().span().end {
      @is_passed_up(plan, now)
    }
  }

  // **Nobody drops off the list** while they have a window left, and no gap goes before it's over.
  claim every request in old @requests {
    @requests.has(request) == any window in request.windows { now < window.end }
  }

  claim every gap in old @gaps { @gaps.has(gap) == (now < gap.span().end) }

  withdrawals = @close_questions(calendar, now)
  openings = @fill_gaps(calendar, policy, now)
  spec filled = self
  releases = @release_neighbors()
  spec released = self
  prove every question in old @questions {
    if question.state == :agreed {
      @still_needs(question) or is_withdrawn_in(releases, question)
    }
  }

  @forget_the_past(now)
  prove every question in filled.questions {
    if question.state == :open { @questions.has(question) }
  }

  prove every message in openings { @awaits_reply_to(message) }
  prove every text: Message {
    if @is_pending(text) { released.is_pending(text) }
  }

  prove every message in withdrawals { not filled.is_pending(message) }
  withdrawals + openings + releases
}

fn Filler.close_questions(edit self, calendar: Calendar, now: Time) -> List<Message> {
  claim every message in result {
    not message.asks() and (old self).is_pending(message) and not @is_pending(message)
  }

  claim every text: Message {
    if @is_pending(text) { (old self).is_pending(text) }
  }

  claim every question in old @questions {
    if question.state == :agreed { @questions.has(question) }
  }

  claim every plan: Plan {
    if (old self).is_passed_up(plan, now) { @is_known_passed_up(plan) }
  }

  claim @has_none_overdue(now)

  claim every question in old @questions {
    if question.state == :open and now < question.expires {
      if (old self).could_book(question, calendar, []) {
        @questions.has(question)
      } else {
        is_withdrawn_in(result, question)
      }
    }
  }

  var messages = List<Message>()
  for index in 0..@questions.size {
    invariant every move: Move { @has_consent(move) == (old self).has_consent(move) }
    invariant every at in 0..index {
      before = (old @questions)[at]
      if before.state == :open and now < before.expires {
        if (old self).could_book(before, calendar, []) {
          @questions[at] == before
        } else {
          is_withdrawn_in(messages, before)
        }
      }
    }

    if @questions[index].state != :open { continue }
    if now >= @questions[index].expires {
      @questions[index].state = :lapsed
    } else if not @is_possible(@questions[index], calendar, []) {
      messages.push(@questions[index].withdraw())
    }
  }

  messages
}

// Returns whether a yes to this question could be acted on.
fn Filler.is_possible(self, question: Question, calendar: Calendar, held: [Hold]) -> Bool {
  claim result == @could_book(question, calendar, held)

  if question.is_beaten { return false }

  plan = question.plan
  if question.topic == :offer and plan.move is some(move) and not @has_consent(move) {
    return false
  }

  @requests.has(plan.request) and calendar.allows(plan.visit(), plan.move, held)
}

fn Filler.has_consent(self, move: Move) -> Bool {
  claim result == any question in @questions {
    question.topic == :move and question.plan.move == move and question.state == :agreed
  }

  @questions.any(question => question.is_consent_to(move))
}

fn Filler.fill_gaps(edit self, calendar: Calendar, policy: Policy, now: Time) -> List<Message> {
  proved require @has_none_overdue(now)
  claim @has_none_overdue(now) and @has_opened(result, old self, calendar, policy, now)
  claim every message in result { (old self).may_send(message, policy, now) }

  var messages = List<Message>()
  for round in Round.all {
    invariant @has_none_overdue(now) and @is_filling(messages, old self, calendar, policy, now)

    for gap in copy @gaps {
      while @is_due(gap, round, policy, now) {
        spec before = self
        message = @fill(gap, calendar, policy, now) else break
        proof opening_another(self, before, old self, messages, message, calendar, policy, now)
        messages.push(message)
      }
    }
  }

  messages
}

// The order in which gaps are served. If the policy shares nothing, they're all in the last round.
type Round = first_shared | extras | unshared

// Returns whether the gap should get another question in this round. Unless they're shared, they go
// one at a time, so that a short service doesn't break up the gap while a long one may still take
// it.
fn Filler.is_due(self, gap: Visit, round: Round, policy: Policy, now: Time) -> Bool {
  claim if result { @takes_another(gap, policy, now) }

  open = @questions.filter(question => question.state == :open and question.is_about(gap))
  match round {
    :first_shared => policy.shares(gap, now) and open.is_empty()
    :extras => policy.shares(gap, now)
      and 0 < open.size < policy.at_once
      and open.all(question => question.is_shared and question.gap == gap)
    :unshared => not policy.shares(gap, now) and open.is_empty()
  }
}

// Asks the next question about a gap.
fn Filler.fill(edit self, gap: Visit, calendar: Calendar, policy: Policy, now: Time) -> Message? {
  proved require @gaps.has(gap), @has_none_overdue(now), @takes_another(gap, policy, now)
  claim @has_none_overdue(now)
  claim if result is some(message) {
    @has_opened_one(message, old self, calendar, policy, now)
  } else {
    self == old self
  }

  plan = try @best_plan(gap, calendar, policy, now)
  must_ask = plan.move is some(move) and not @has_consent(move)
  expires = policy.expiry(plan, must_ask, now) else panic("the search leaves time to reply")

  spec open = @open_questions()
  @questions_sent += 1
  id = QuestionId(@questions_sent)
  question = Question {
    id,
    topic: if must_ask { :move } else { :offer },
    gap,
    plan,
    expires,
    state: :open,
    is_shared: policy.shares(gap, now),
  }

  prove may_join(question, open, calendar, policy, now)
  prove open_before(@questions, id) == open
  @questions.push(question)
  question.opening_message()
}

fn Filler.best_plan(self, gap: Visit, calendar: Calendar, policy: Policy, now: Time) -> Plan? {
  spec kept = held_by(@open_questions().filter(question => question.gap != gap), calendar)

  claim if result is some(plan) {
    calendar.fits(plan.visit(), plan.move, kept)
      and (plan.move is none or not calendar.fits(plan.visit(), none, kept))
  }

  claim if result is some(plan) {
    every question in @questions {
      if question.state == :open and question.gap == gap {
        plan.needs_hands_of(question.plan) and if plan.move is some(move) { @has_consent(move) }
      }
    }
  }

  claim if result is some(plan) {
    every other: Plan {
      if @is_known_passed_up(other) { not plan.repeats(other) }
    }
  }

  claim if result is some(plan) {
    @requests.has(plan.request)
      and plan.is_wanted()
      and plan.fills(gap)
      and is_never_elsewhere(plan.visit(), @gaps)
  }

  claim if result is some(plan) and plan.move is some(move) {
    policy.is_slight(move)
      and is_never_elsewhere(move.visit(), @gaps)
      and (@has_consent(move) or move.booking.may_ask and not @has_asked(move.booking.id))
  }

  open = @open_questions()
  held = holds_of(open.filter(question => question.gap != gap), calendar)
  rivals = open.filter(question => question.gap == gap).map(question => question.plan)
  asked = @asked_bookings()
  agreed = @agreed_moves()
  requests =
    @requests.filter(request => not @questions.any(question => question.rules_out(request, gap)))
  passed_up = @passed_up_for(gap)
  search = Search { gap, canceled: @gaps, held, rivals, asked, agreed, passed_up, policy, now }
  search.best_plan(calendar, requests)
}

fn Filler.open_questions(self) -> List<Question> {
  @questions.filter(question => question.state == :open)
}

fn Filler.asked_bookings(self) -> List<BookingId> {
  claim every id: BookingId {
    if @has_asked(id) { result.has(id) }
  }

  @questions.filter_map(question => question.asked_move()?.booking.id)
}

fn Filler.agreed_moves(self) -> List<Move> {
  claim every move in result { @has_consent(move) }

  @questions
    .filter(question => question.state == :agreed)
    .filter_map(question => question.asked_move())
}

// Returns the times that a visit for this gap has to stay out of. They're the visits with its
// stylist that were passed up, and the passed-up gaps that overlap it.
fn Filler.passed_up_for(self, gap: Visit) -> List<PassedUp> {
  claim every plan: Plan {
    if @is_known_passed_up(plan) and plan.stylist == gap.stylist {
      any passed in result {
        passed.request == plan.request and passed.span == plan.visit().span()
      }
    }
  }

  visits = @passed_up_with(gap.stylist)
    .map(plan => PassedUp { request: plan.request, span: plan.visit().span() })
  gaps = @questions
    .filter(question => question.is_passed_up() and question.is_about(gap))
    .map(question => PassedUp { request: question.plan.request, span: question.gap.span() })
  visits + gaps
}

fn Filler.passed_up_with(self, stylist: StylistId) -> List<Plan> {
  claim every plan: Plan {
    if @is_known_passed_up(plan) and plan.stylist == stylist { result.has(plan) }
  }

  recent = @questions
    .filter(question => question.is_passed_up() and question.plan.stylist == stylist)
    .map(question => question.plan)
  recent + @still_passed_up.filter(plan => plan.stylist == stylist)
}

// Tells each neighbor who agreed to move that there's no need, unless an offer depends on it.
fn Filler.release_neighbors(edit self) -> List<Message> {
  claim every id: QuestionId {
    open_before(@questions, id) == open_before(old @questions, id)
  }

  claim every message in result {
    not message.asks()
      and not @is_pending(message)
      and any question in old @questions { question.state == :agreed and question.matches(message) }
  }

  claim every text: Message {
    if @is_pending(text) { (old self).is_pending(text) }
  }

  claim every question in old @questions {
    if question.state == :agreed { @still_needs(question) or is_withdrawn_in(result, question) }
  }

  claim every plan: Plan {
    if (old self).is_known_passed_up(plan) { @is_known_passed_up(plan) }
  }

  claim every question in old @questions {
    if question.state == :open { @questions.has(question) }
  }

  claim every question in @questions {
    if question.state == :open { (old @questions).has(question) }
  }

  needed =
    @questions.filter(question => question.state == :open).map(question => question.plan.move)
  var messages = List<Message>()
  for index, edit question in @questions {
    invariant every at in 0..index {
      before = (old @questions)[at]
      if before.state == :agreed and not needed.has(before.plan.move) {
        is_withdrawn_in(messages, before)
      } else {
        @questions[at] == before
      }
    }

    if question.state == :agreed and not needed.has(question.plan.move) {
      messages.push(question.withdraw())
    }
  }

  prove every move in needed {
    any question in @questions { question.state == :open and question.plan.move == move }
  }

  messages
}

// Returns the room that a late yes to this plan has to leave for the open questions.
fn Filler.holds_against(self, late: Plan, calendar: Calendar, now: Time) -> List<Hold> {
  claim result == promised(@questions, late, calendar, now)

  holds_of(
    @questions.filter(
      question => question.is_in_time(now) and not question.gives_way_to(late, calendar)
    ),
    calendar,
  )
}

// Returns a hold for each gap that these questions are about.
fn holds_of(questions: [Question], calendar: Calendar) -> List<Hold> {
  claim result == held_by(questions, calendar)

  questions
    .filter(question => not questions.any(other => other.precedes(question)))
    .map(first => Hold {
      changes: questions
        .filter(other => other.gap == first.gap)
        .map(other => other.plan.change(calendar)),
    })
}

fn Filler.forget_the_past(edit self, now: Time) {
  proved require @has_none_overdue(now)
  claim every id: QuestionId {
    open_before(@questions, id) == open_before(old @questions, id)
  }

  claim every plan: Plan {
    if (old self).is_known_passed_up(plan) and now < plan.visit().span().end {
      @is_known_passed_up(plan)
    }
  }

  claim every question in old @questions {
    if now < question.expires { @questions.has(question) }
  }

  claim every question in @questions { (old @questions).has(question) }
  claim every question in old @questions {
    if question.topic == :move and (old self).still_needs(question) { @still_needs(question) }
  }

  @gaps.retain(gap => now < gap.span().end)
  @requests.retain(request => request.windows.any(window => now < window.end))

  // A passed-up visit can outlast its gap, and then only its plan is kept.
  leaving =
    @questions.filter(question => question.is_passed_up() and not question.still_counts(@gaps, now))
  @still_passed_up.append(leaving.map(question => question.plan))
  @still_passed_up.retain(plan => now < plan.visit().span().end)
  proof counting_keeps_the_open(@questions, @gaps, now)
  @questions.retain(question => question.still_counts(@gaps, now))
}

pub type Outcome =
  // The service has to put this plan in its calendar before it calls again.
  | booked(Plan)
  // A neighbor is willing to move. Their booking stays where it is until a plan is booked.
  | agreed
  | declined
  // The client has the time that they said yes to, and a reply can't change that.
  | already_booked
  // There's no longer time to get to the salon.
  | too_late
  // The time has gone, the client is no longer waiting for it, or their booking has changed.
  | unavailable
  // No such question was sent to this client, or its gap is over.
  | unknown_question

// A reply answers the question whose **text** it names, and only if that text went to its sender.
pub proof fn reply_answers_its_text(filler: Filler, reply: Reply, text: Message) {
  claim if filler.answered_by(reply) is some(question) { question.id == reply.question }
  claim every question in filler.questions {
    if question.matches(text) and text.question == reply.question {
      if text.to == reply.from {
        filler.answered_by(reply) == question
      } else {
        filler.answered_by(reply) is none
      }
    }
  }
}

// Handles a client's reply. Call `advance` next, so that the gap goes on to someone else.
export fn Filler.reply(edit self, reply: Reply, calendar: Calendar, now: Time) -> Outcome {
  spec asked = (old self).answered_by(reply)

  claim if asked is none { result == :unknown_question and self == old self }

  // Every other **open question is kept,** though a yes that's booked may beat it.
  claim every question in old @questions {
    if question.state == :open and question.id != reply.question {
      if result is :booked(_)
          and asked is some(taken)
          and question.is_beaten_by(taken, calendar, now) {
        @questions.has(Question { ..question, is_beaten: true })
      } else {
        @questions.has(question)
      }
    }
  }

  // But it never beats another client's question that isn't shared.
  claim every question in old @questions {
    is_anothers = question.id != reply.question and question.plan.request.client != reply.from
    if question.state == :open and is_anothers and not question.is_shared {
      @questions.has(question)
    }
  }

  // **Nobody is displaced,** and everyone can get there.
  claim if result is :booked(plan) {
    calendar.is_unharmed_by(plan.visit(), plan.move) and plan.leaves_travel_time(now)
  }

  // **Consent.** A booking moves only as its client agreed, and only if it hasn't changed since.
  claim if result is :booked(plan) and plan.move is some(move) {
    (old self).has_consent(move)
      and calendar.bookings.has(move.booking)
      and calendar.bookings.count(booking => booking.id == move.booking.id) == 1
  }

  // That consent is their own yes, to a question about that very move, and their no takes it back.
  claim every move: Move {
    if @has_consent(move) and not (old self).has_consent(move) {
      reply.answer == :yes
        and reply.from == move.booking.visit.client
        and asked?.topic == :move
        and asked?.plan.move == move
    }
  }

  claim if reply.answer == :no and asked is some(question) and question.state != :confirmed {
    if question.topic == :move and question.plan.move is some(move) { not @has_consent(move) }
  }

  // No other client's reply ends that consent, short of making the move.
  claim every move: Move {
    if (old self).has_consent(move) and not @has_consent(move) {
      reply.from == move.booking.visit.client or result is :booked(plan) and plan.move == move
    }
  }

  // A client is booked only by their own yes, for what they were offered, and then stops waiting.
  claim if result is :booked(plan) {
    reply.answer == :yes
      and reply.from == plan.request.client
      and asked?.topic == :offer
      and asked?.plan == plan
      and (old @requests).has(plan.request)
      and not @requests.has(plan.request)
  }

  // Nothing else takes anyone off the list.
  claim every request in old @requests {
    @requests.has(request) or result is :booked(plan) and plan.request.id == request.id
  }

  // A **yes is honored** if it's in time, unless something that the offer depends on has changed.
  // A late one also needs time to travel, and has to leave other clients what they were promised.
  claim if asked is some(offer) and offer.topic == :offer and reply.answer == :yes {
    (result is :booked(_))
      == if offer.state == :open and now < offer.expires {
        (old self).could_book(offer, calendar, [])
      } else {
        offer.state is :open | :lapsed
          and offer.plan.leaves_travel_time(now + 1)
          and (old self).could_book(
            offer,
            calendar,
            promised(old @questions, offer.plan, calendar, now),
          )
      }
  }

  // So a late yes never takes the time of someone whose question **isn't shared.**
  claim if result is :booked(plan) and asked is some(offer) and not offer.is_in_time(now) {
    spares_the_unshared(plan, old @questions, now)
  }

  // A neighbor's yes counts, on time or late, if their booking is unchanged and there's still time
  // to travel.
  claim if asked is some(question)
      and question.topic == :move
      and question.plan.move is some(move) {
    if reply.answer == :yes
        and question.state is :open | :lapsed
        and calendar.bookings.has(move.booking)
        and question.plan.leaves_travel_time(now + 1) {
      result == :agreed and @has_consent(move)
    }
  }

  // Nobody is told that they **have a booking** unless it's in the calendar.
  claim (result == :already_booked)
    == (asked is some(question) and question.state == :confirmed and is_kept(question, calendar))
  claim if result == :agreed {
    asked?.plan.move is some(move) and calendar.bookings.has(move.booking)
  }

  // A no **passes up** an offer. Only a yes to an offer of that very plan can undo that.
  claim if reply.answer == :no and asked is some(offer) and offer.topic == :offer {
    offer.state == :confirmed or @is_passed_up(offer.plan, now)
  }

  claim every plan: Plan {
    if (old self).is_passed_up(plan, now) and not @is_passed_up(plan, now) {
      reply.answer == :yes
        and reply.from == plan.request.client
        and asked?.plan == plan
        and result is :booked(_) | :unavailable
    }
  }

  // Nobody passes one up because someone else replied first, or by a yes that came second.
  claim every plan: Plan {
    if @is_passed_up(plan, now) and not (old self).is_passed_up(plan, now) {
      reply.answer == :no and reply.from == plan.request.client and asked?.plan == plan
    }
  }

  index =
    @questions.find_where(question => question.is_answered_by(reply)) else return :unknown_question
  question = @questions[index]
  if question.state == :confirmed {
    // The booking may have been canceled or put off since.
    is_booked = calendar.expects(question.recipient(), question.recipient_start())
    return if is_booked { :already_booked } else { :unavailable }
  }

  if reply.answer == :no {
    if question.asked_move() is some(move) { @end_consent(move, :declined) }
    @questions[index].state = :declined
    return :declined
  }

  if question.asked_move() is some(move) and question.state is :open | :lapsed | :agreed {
    if not calendar.bookings.has(move.booking) {
      @questions[index].state = :withdrawn
      return :unavailable
    }

    if question.state == :agreed { return :agreed }
  }

  if question.state is not :open | :lapsed { return :unavailable }
  if question.plan.time_left(now) <= 0 { return :too_late }
  if question.topic == :offer { return @book(index, calendar, now) }

  @questions[index].state = :agreed
  :agreed
}

fn Filler.book(edit self, index: Size, calendar: Calendar, now: Time) -> Outcome {
  require index < @questions.size, @questions[index].topic == :offer
  spec asked = (old @questions)[index]
  spec is_booked = result == :booked(asked.plan)

  claim is_booked or result == :unavailable
  claim is_booked
    == if asked.is_in_time(now) {
      (old self).could_book(asked, calendar, [])
    } else {
      (old self).could_book(asked, calendar, promised(old @questions, asked.plan, calendar, now))
    }

  claim if is_booked and not asked.is_in_time(now) {
    spares_the_unshared(asked.plan, old @questions, now)
  }

  claim every at, before in old @questions {
    is_beaten = before.is_beaten or is_booked and before.is_beaten_by(asked, calendar, now)
    if at != index and before.state == :open {
      at < @questions.size and @questions[at] == Question { ..before, is_beaten }
    }
  }

  claim every request: Request {
    @requests.has(request)
      == ((old @requests).has(request) and not (is_booked and request.id == asked.plan.request.id))
  }

  claim every move: Move {
    if (old self).has_consent(move) { @has_consent(move) or is_booked and asked.plan.move == move }
  }

  claim every plan: Plan {
    if @is_passed_up(plan, now) { (old self).is_passed_up(plan, now) }
  }

  claim every plan: Plan {
    if (old self).is_passed_up(plan, now) and plan != asked.plan { @is_passed_up(plan, now) }
  }

  // A late yes still fills the gap if it can, but the open questions may come first.
  offer = @questions[index]
  held: List<Hold> = if offer.is_in_time(now) {
    []
  } else {
    @holds_against(offer.plan, calendar, now)
  }

  if not @is_possible(offer, calendar, held) {
    @questions[index].state = :withdrawn
    return :unavailable
  }

  prove if not offer.is_in_time(now) { spares_the_unshared(offer.plan, @questions, now) } by {
    late_yes_spares_the_unshared(@questions, offer.plan, calendar, now)
  }

  @mark_beaten_by(offer, calendar, now)
  @questions[index].state = :confirmed
  if offer.plan.move is some(move) { @end_consent(move, :confirmed) }
  @remove_request(offer.plan.request.id)
  :booked(offer.plan)
}

fn Filler.mark_beaten_by(edit self, taken: Question, calendar: Calendar, now: Time) {
  claim @questions.size == old @questions.size and every index, before in old @questions {
    is_beaten = before.is_beaten or before.is_beaten_by(taken, calendar, now)
    @questions[index] == Question { ..before, is_beaten }
  }

  claim every plan: Plan {
    @is_passed_up(plan, now) == (old self).is_passed_up(plan, now)
  }

  for edit question in @questions {
    if question.is_beaten_by(taken, calendar, now) { question.is_beaten = true }
  }
}

fn Filler.end_consent(edit self, move: Move, state: State) {
  require state != :agreed
  claim not @has_consent(move)

  for edit question in @questions {
    if question.is_consent_to(move) { question.state = state }
  }
}
