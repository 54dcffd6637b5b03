// Decides which gaps are due a question, and asks the best one for each.

part of salon

fn Filler.fill_gaps(edit self, calendar: Calendar, policy: Policy, now: Time) -> List<Message> {
  proved require @has_none_overdue(now)
  claim @has_none_overdue(now) and @has_opened(result, old self, calendar, policy, now)
  claim every message in result { (old self).may_send(message, policy, now) }

  var messages = List<Message>()
  for round in Round.all {
    invariant @has_none_overdue(now) and @is_filling(messages, old self, calendar, policy, now)

    for gap in copy @gaps {
      while @is_due(gap, round, policy, now) {
        spec before = self
        message = @fill(gap, calendar, policy, now) else break
        proof opening_another(self, before, old self, messages, message, calendar, policy, now)
        messages.push(message)
      }
    }
  }

  messages
}

// The order in which gaps are served. If the policy shares nothing, they're all in the last round.
type Round = first_shared | extras | unshared

// Returns whether the gap should get another question in this round. Unless they're shared, they go
// one at a time, so that a short service doesn't break up the gap while a long one may still take
// it.
fn Filler.is_due(self, gap: Visit, round: Round, policy: Policy, now: Time) -> Bool {
  claim if result { @takes_another(gap, policy, now) }

  open = @questions.filter(question => question.state == :open and question.is_about(gap))
  match round {
    :first_shared => policy.shares(gap, now) and open.is_empty()
    :extras => policy.shares(gap, now)
      and 0 < open.size < policy.at_once
      and open.all(question => question.is_shared and question.gap == gap)
    :unshared => not policy.shares(gap, now) and open.is_empty()
  }
}

// Asks the next question about a gap.
fn Filler.fill(edit self, gap: Visit, calendar: Calendar, policy: Policy, now: Time) -> Message? {
  proved require @gaps.has(gap), @has_none_overdue(now), @takes_another(gap, policy, now)
  claim @has_none_overdue(now)
  claim if result is some(message) {
    @has_opened_one(message, old self, calendar, policy, now)
  } else {
    self == old self
  }

  plan = try @best_plan(gap, calendar, policy, now)
  topic: Topic = if plan.move is some(move) and not @has_consent(move) { :move } else { :offer }
  expires = policy.expiry(plan, topic, now) else panic("the search leaves time to reply")

  spec open = @open_questions()
  @questions_sent += 1
  id = QuestionId(@questions_sent)
  question = Question {
    id,
    topic,
    gap,
    plan,
    expires,
    state: :open,
    is_shared: policy.shares(gap, now),
  }

  prove may_join(question, open, calendar, policy, now)
  prove open_before(@questions, id) == open
  @questions.push(question)
  question.opening_message()
}

fn Filler.best_plan(self, gap: Visit, calendar: Calendar, policy: Policy, now: Time) -> Plan? {
  spec kept = held_by(@open_questions().filter(question => question.gap != gap), calendar)

  claim if result is some(plan) {
    calendar.fits(plan.visit(), plan.move, kept)
      and (plan.move is none or not calendar.fits(plan.visit(), none, kept))
  }

  claim if result is some(plan) {
    every question in @questions {
      if question.state == :open and question.gap == gap {
        plan.needs_hands_of(question.plan) and if plan.move is some(move) { @has_consent(move) }
      }
    }
  }

  claim if result is some(plan) {
    every other: Plan {
      if @is_known_passed_up(other) { not plan.repeats(other) }
    }
  }

  claim if result is some(plan) {
    @requests.has(plan.request)
      and plan.is_wanted()
      and plan.fills(gap)
      and is_never_elsewhere(plan.visit(), @gaps)
  }

  claim if result is some(plan) and plan.move is some(move) {
    policy.is_slight(move)
      and is_never_elsewhere(move.visit(), @gaps)
      and (@has_consent(move) or move.booking.may_ask and not @has_asked(move.booking.id))
  }

  open = @open_questions()
  held = holds_of(open.filter(question => question.gap != gap), calendar)
  rivals = open.filter(question => question.gap == gap).map(question => question.plan)
  asked = @asked_bookings()
  agreed = @agreed_moves()
  passed_up = @passed_up_for(gap)
  search = Search { gap, canceled: @gaps, held, rivals, asked, agreed, passed_up, policy, now }

  // A client has one offer at a time, and none while a neighbor is being asked to move for them.
  unasked = @requests.filter(
    request => not open.any(question => question.plan.request.client == request.client)
  )
  search.best_plan(calendar, unasked)
}

fn Filler.open_questions(self) -> List<Question> {
  @questions.filter(question => question.state == :open)
}
