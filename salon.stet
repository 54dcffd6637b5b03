// Offers a salon's canceled time to waiting clients. The booking service reports what happens, and
// calls `advance` to learn which texts to send. It passes in its calendar and the time.

must only panic explicitly

import ./calendar { Calendar }
import ./plan { Plan, Policy, Request, RequestId }
import ./question { Message, Question, QuestionId, Reply }
import ./search { Search }
import ./visit { Time, Visit }

pub type Filler {
  // The waiting list, with the longest wait first.
  requests: List<Request> = [],
  // The canceled visits, with the earliest first.
  gaps: List<Visit> = [],
  questions: List<Question> = [],
  questions_sent: Size = 0,
}

export fn Filler.new() -> Filler { Filler {} }

export fn default_policy() -> Policy { Policy {} }

// Puts a request on the waiting list. If its id is there already, it takes that one's place.
export fn Filler.add_request(edit self, take request: Request) {
  match @requests.find_where(other => other.id == request.id) {
    some(index) => @requests[index] = request
    none => @requests.push(request)
  }
}

export fn Filler.remove_request(edit self, id: RequestId) {
  @requests.retain(request => request.id != id)
}

// Reports a canceled visit, whose time is then offered until it has passed.
export fn Filler.add_cancellation(edit self, take visit: Visit) {
  @gaps.push_unique(visit)
  @gaps.sort_by(gap => gap.start)
}

// Closes the questions that have expired or no longer fit, and asks the next ones. Returns the
// texts to send, in order. Call it after each report or change to the calendar, and every minute or
// so.
export fn Filler.advance(
  edit self,
  calendar: Calendar,
  policy: Policy,
  now: Time,
) -> List<Message> {
  claim every message in result { is_well_timed(message, policy, now) }

  var messages = @close_questions(calendar, now)
  for gap in copy @gaps {
    invariant every message in messages { is_well_timed(message, policy, now) }

    if @fill(gap, calendar, policy, now) is some(message) { messages.push(message) }
  }

  @forget_the_past(now)
  messages
}

// A question expires when the policy says, and a yes at its last moment leaves time to travel.
spec fn is_well_timed(message: Message, policy: Policy, now: Time) -> Bool {
  if message.kind == :offer {
    policy.time_to_reply(message.plan.time_left(now)) == message.expires - now
      and message.plan.leaves_travel_time(message.expires)
  }
}

fn Filler.close_questions(edit self, calendar: Calendar, now: Time) -> List<Message> {
  claim every message in result { message.kind == :offer_withdrawn }

  var messages = List<Message>()
  for edit question in @questions {
    if question.state != :open { continue }
    if now >= question.expires {
      question.state = :lapsed
    } else if not is_possible(question.plan, @requests, calendar, []) {
      question.state = :withdrawn
      messages.push(question.message(:offer_withdrawn))
    }
  }

  messages
}

fn is_possible(plan: Plan, requests: [Request], calendar: Calendar, held: [Visit]) -> Bool {
  requests.has(plan.request) and calendar.allows(plan.visit(), plan.move, held)
}

// Asks the next question about a gap. They go one at a time, so that a short service doesn't break
// up the gap while a long one may still take it.
fn Filler.fill(edit self, gap: Visit, calendar: Calendar, policy: Policy, now: Time) -> Message? {
  claim if result is some(message) { is_well_timed(message, policy, now) }

  if @questions.any(question => question.state == :open and question.is_about(gap)) { return none }

  requests =
    @requests.filter(request => not @questions.any(question => question.rules_out(request, gap)))
  held = @held_visits(now, except: none)
  search = Search { gap, canceled: @gaps, held, policy: Policy { ..policy, max_move: 0 }, now }
  plan = try search.best_plan(calendar, requests)
  wait = policy.time_to_reply(plan.time_left(now)) else panic("the search leaves time to reply")

  @questions_sent += 1
  question = Question { id: QuestionId(@questions_sent), gap, plan, expires: now + wait }
  @questions.push(question)
  question.message(:offer)
}

// Returns the visits that open questions have promised, apart from those for one request.
fn Filler.held_visits(self, now: Time, except: RequestId?) -> List<Visit> {
  @questions
    .filter(question => question.is_in_time(now) and question.plan.request.id != except)
    .map(question => question.plan.visit())
}

fn Filler.forget_the_past(edit self, now: Time) {
  @gaps.retain(gap => now < gap.span().end)
  @requests.retain(request => request.windows.any(window => now < window.end))
  @questions.retain(question => not question.is_history(now))
}

pub type Outcome =
  // The service has to put this plan in its calendar before it calls again.
  | booked(Plan)
  | declined
  // The plan is in the calendar already, and a reply can't change that.
  | already_booked
  // There's no longer time to get to the salon.
  | too_late
  // The time has gone, or the client is no longer waiting for it.
  | unavailable
  // No such question was sent to this client, or its gap is over.
  | unknown_question

// Handles a client's reply. Call `advance` next, so that the gap goes on to someone else.
export fn Filler.reply(edit self, reply: Reply, calendar: Calendar, now: Time) -> Outcome {
  spec asked = (old @questions).first_where(question => question.is_answered_by(reply))

  // **Nobody is displaced,** and everyone can get there.
  claim if result is :booked(plan) {
    calendar.is_unharmed_by(plan.visit(), plan.move) and plan.leaves_travel_time(now)
  }

  // A client is booked only by their own yes, for what they were offered, and then stops waiting.
  claim if result is :booked(plan) {
    reply.answer == :yes
      and reply.from == plan.request.client
      and asked?.plan == plan
      and (old @requests).has(plan.request)
      and not @requests.has(plan.request)
  }

  // A yes that's in time is honored, unless the calendar or the request has changed against it.
  claim if asked is some(offer) and reply.answer == :yes and offer.is_in_time(now) {
    (result is :booked(_)) == is_possible(offer.plan, old @requests, calendar, [])
  }

  index =
    @questions.find_where(question => question.is_answered_by(reply)) else return :unknown_question
  if @questions[index].state == :confirmed { return :already_booked }
  if reply.answer == :no {
    @questions[index].state = :declined
    return :declined
  }

  @accept(index, calendar, now)
}

fn Filler.accept(edit self, index: Size, calendar: Calendar, now: Time) -> Outcome {
  require index < @questions.size

  offer = @questions[index]
  if offer.state is not :open | :lapsed { return :unavailable }
  if offer.plan.time_left(now) <= 0 { return :too_late }

  // A late yes still fills the gap if it can, but those who were asked since come first.
  held: List<Visit> = if offer.is_in_time(now) {
    []
  } else {
    @held_visits(now, except: offer.plan.request.id)
  }

  if not is_possible(offer.plan, @requests, calendar, held) {
    @questions[index].state = :withdrawn
    return :unavailable
  }

  @questions[index].state = :confirmed
  @remove_request(offer.plan.request.id)
  :booked(offer.plan)
}
