// The terms that the filler's claims are worded in, and lemmas about them. None of this runs.

part of salon

// The count hasn't gone back, and each question is either one of the earlier filler's, in which
// only what came of it may have changed, or has an id that it hadn't used.
spec fn Filler.keeps_ids_of(self, earlier: Filler) -> Bool {
  @questions_sent >= earlier.questions_sent and every question in @questions {
    Int(question.id) > earlier.questions_sent
      or any other in earlier.questions { question.is_same_as(other) }
  }
}

spec fn Filler.answered_by(self, reply: Reply) -> Question? {
  @questions.first_where(question => question.is_answered_by(reply))
}

spec fn Filler.awaits_reply_to(self, text: Message) -> Bool {
  any question in @questions { question.state == :open and question.matches(text) }
}

spec fn Filler.is_pending(self, text: Message) -> Bool {
  any question in @questions { question.state is :open | :agreed and question.matches(text) }
}

spec fn is_asked_in(texts: [Message], question: Question) -> Bool {
  any text in texts { text.asks() and question.matches(text) }
}

spec fn is_withdrawn_in(texts: [Message], question: Question) -> Bool {
  any text in texts { not text.asks() and question.matches(text) }
}

// A question expires when the policy says, which is no sooner than if nothing were quiet. A yes at
// its last moment leaves time to travel.
spec fn is_well_timed(message: Message, policy: Policy, now: Time) -> Bool {
  opaque
  topic: Topic = if message.kind == :move_request { :move } else { :offer }
  if message.asks() {
    policy.expiry(message.plan, topic, now) == message.expires
      and policy.time_for_question(message.plan, topic, now) is some(wait)
      and policy.min_reply * 60 <= wait <= policy.max_reply * 60
      and now + wait <= message.expires
      and message.plan.leaves_travel_time(message.expires)
  }
}

// A question is about a visit that a waiting client wants, and that helps to fill a gap. Any move
// is slight, and is asked only of someone who may be asked. Nobody gets a time that they canceled.
spec fn is_suitable(message: Message, requests: [Request], gaps: [Visit], policy: Policy) -> Bool {
  opaque
  plan = message.plan
  if message.asks() {
    requests.has(plan.request)
      and plan.is_wanted()
      and any gap in gaps { plan.fills(gap) }
      and is_never_elsewhere(plan.visit(), gaps)
      and if plan.move is some(move) {
        policy.is_slight(move)
          and is_never_elsewhere(move.visit(), gaps)
          and (message.kind == :offer or move.booking.may_ask)
      }
  }
}

// The text's question could be asked beside the open questions that came before it.
spec fn Filler.has_room_for(
  self,
  text: Message,
  calendar: Calendar,
  policy: Policy,
  now: Time,
) -> Bool {
  any question in @questions {
    question.state == :open
      and question.matches(text)
      and may_join(question, open_before(@questions, question.id), calendar, policy, now)
  }
}

// The question fits the calendar beside those of other gaps, and **needs any move** that it has.
// It's shared just if its gap is near and the policy allows several. It has its gap to itself, or
// is a rival of each one that's there.
spec fn may_join(
  question: Question,
  open: [Question],
  calendar: Calendar,
  policy: Policy,
  now: Time,
) -> Bool {
  opaque
  gap = question.gap
  held = held_by(open.filter(other => other.gap != gap), calendar)
  calendar.fits(question.plan.visit(), question.plan.move, held)
    and (question.plan.move is none or not calendar.fits(question.plan.visit(), none, held))
    and question.plan.fills(gap)
    and question.is_shared == (policy.at_once > 1 and gap.start <= now + policy.near * 60)
    and open.count(other => other.is_about(gap)) < max(policy.at_once, 1)
    and every other in open {
      if other.is_about(gap) { is_rival_of(question, other) }
    }
}

// It's an offer for the same gap as the other, both are shared, and only one of them can be booked.
spec fn is_rival_of(extra: Question, other: Question) -> Bool {
  extra.topic == :offer
    and extra.gap == other.gap
    and extra.is_shared
    and other.is_shared
    and extra.plan.needs_hands_of(other.plan)
}

// No open question is about the gap's time, or they're all its own and shared, and it may have
// more.
spec fn Filler.takes_another(self, gap: Visit, policy: Policy, now: Time) -> Bool {
  @open_questions().count(question => question.is_about(gap)) < max(policy.at_once, 1)
    and every question in @questions {
      if question.state == :open and question.is_about(gap) {
        question.gap == gap and question.is_shared and policy.shares(gap, now)
      }
    }
}

spec fn open_before(questions: [Question], id: QuestionId) -> [Question] {
  questions.filter(question => question.state == :open and Int(question.id) < Int(id))
}

// It isn't beaten, the client is still waiting, the plan fits, and an offer has any consent that it
// needs.
spec fn Filler.could_book(self, question: Question, calendar: Calendar, held: [Hold]) -> Bool {
  plan = question.plan
  not question.is_beaten
    and @requests.has(plan.request)
    and calendar.fits(plan.visit(), plan.move, held)
    and if question.topic == :offer and plan.move is some(move) { @has_consent(move) }
}

// The client who was asked has a booking at the time that they were asked about.
spec fn is_kept(question: Question, calendar: Calendar) -> Bool {
  any booking in calendar.bookings {
    if question.topic == :move and question.plan.move is some(move) {
      booking.visit.client == move.booking.visit.client and booking.visit.start == move.start
    } else {
      booking.visit.client == question.plan.request.client
        and booking.visit.start == question.plan.start
    }
  }
}

// The room that a late yes has to leave for the open questions.
spec fn promised(questions: [Question], late: Plan, calendar: Calendar, now: Time) -> [Hold] {
  held_by(
    questions.filter(
      question => question.state == :open
        and now < question.expires
        and outranks(question, late, calendar)
    ),
    calendar,
  )
}

// Another client's question comes before a late yes, unless it's shared and they compete. The
// client's own does only if it's an offer that they could take as well.
spec fn outranks(question: Question, late: Plan, calendar: Calendar) -> Bool {
  plan = question.plan
  if plan.request.client == late.request.client {
    question.topic == :offer
      and plan.request.id != late.request.id
      and calendar.fits(late.visit(), late.move, [Hold { changes: [plan.change(calendar)] }])
  } else {
    not (question.is_shared and plan.needs_hands_of(late))
  }
}

// The plan competes with no other client's open question, unless that's shared.
spec fn spares_the_unshared(plan: Plan, questions: [Question], now: Time) -> Bool {
  every question in questions {
    if question.is_in_time(now) and question.plan.request.client != plan.request.client {
      question.is_shared or not question.plan.needs_hands_of(plan)
    }
  }
}

// Each gap's first question stands for a hold, which has the changes of all that gap's questions.
spec fn held_by(questions: [Question], calendar: Calendar) -> [Hold] {
  questions
    .filter(first => every other in questions {
      other.gap != first.gap or Int(first.id) <= Int(other.id)
    })
    .map(first => Hold {
      changes: questions
        .filter(other => other.gap == first.gap)
        .map(other => other.plan.change(calendar)),
    })
}

spec fn Filler.has_consent_for(self, text: Message) -> Bool {
  if text.kind == :offer and text.plan.move is some(move) { @has_consent(move) }
}

spec fn Filler.has_asked(self, id: BookingId) -> Bool {
  any question in @questions {
    question.topic == :move and question.plan.move?.booking.id == id
  }
}

spec fn Filler.is_first_to_ask(self, text: Message) -> Bool {
  every question in @questions {
    if text.kind == :move_request
        and question.topic == :move
        and Int(question.id) < Int(text.question) {
      question.plan.move?.booking.id != text.plan.move?.booking.id
    }
  }
}

spec fn Filler.still_needs(self, consent: Question) -> Bool {
  @questions.has(consent) and any question in @questions {
    question.state == :open and question.plan.move == consent.plan.move
  }
}

// The plan was offered, and its client has said no, or let the offer expire.
spec fn Filler.is_passed_up(self, plan: Plan, now: Time) -> Bool {
  @still_passed_up.has(plan) or any question in @questions {
    question.topic == :offer
      and question.plan == plan
      and (question.state is :declined | :lapsed
        or question.state == :open and question.expires <= now)
  }
}

// The same, leaving out the expired offers that haven't been closed yet.
spec fn Filler.is_known_passed_up(self, plan: Plan) -> Bool {
  @still_passed_up.has(plan)
    or any question in @questions { question.is_passed_up() and question.plan == plan }
}

spec fn asks_again(message: Message, plan: Plan) -> Bool {
  message.asks() and message.plan.repeats(plan)
}

spec fn Filler.has_none_overdue(self, now: Time) -> Bool {
  every question in @questions { question.state != :open or now < question.expires }
}

// It's the earlier filler with a new open question for each text, and each of those is sound.
spec fn Filler.has_opened(
  self,
  texts: [Message],
  earlier: Filler,
  calendar: Calendar,
  policy: Policy,
  now: Time,
) -> Bool {
  every question in earlier.questions { @questions.has(question) }
    and every question in @questions {
      earlier.questions.has(question)
        or question.state == :open
          and Int(question.id) > earlier.questions_sent
          and is_asked_in(texts, question)
    }
    and every text in texts {
      text.asks()
        and Int(text.question) > earlier.questions_sent
        and @awaits_reply_to(text)
        and @has_room_for(text, calendar, policy, now)
        and @is_first_to_ask(text)
    }
}

// The text is in good time, suits its client, has any consent that it needs, and wasn't passed up.
spec fn Filler.may_send(self, text: Message, policy: Policy, now: Time) -> Bool {
  is_well_timed(text, policy, now)
    and is_suitable(text, @requests, @gaps, policy)
    and @has_consent_for(text)
    and every plan: Plan {
      if @is_known_passed_up(plan) { not asks_again(text, plan) }
    }
}

// What holds between one question and the next, while the gaps are being filled.
spec fn Filler.is_filling(
  self,
  texts: [Message],
  earlier: Filler,
  calendar: Calendar,
  policy: Policy,
  now: Time,
) -> Bool {
  opaque
  @has_opened(texts, earlier, calendar, policy, now)
    and @has_reports_of(earlier)
    and @questions_sent >= earlier.questions_sent
    and every text in texts { earlier.may_send(text, policy, now) }
}

spec fn Filler.has_reports_of(self, earlier: Filler) -> Bool {
  @requests == earlier.requests
    and @gaps == earlier.gaps
    and @still_passed_up == earlier.still_passed_up
}

// It's the earlier filler with one more open question, which the text asks.
spec fn Filler.has_opened_one(
  self,
  text: Message,
  earlier: Filler,
  calendar: Calendar,
  policy: Policy,
  now: Time,
) -> Bool {
  opaque
  text.asks()
    and @has_reports_of(earlier)
    and Int(text.question) == @questions_sent
    and @questions_sent == earlier.questions_sent + 1
    and earlier.may_send(text, policy, now)
    and @is_first_to_ask(text)
    and @questions.last() is some(question)
    and @questions == earlier.questions + [question]
    and question.state == :open
    and question.matches(text)
    and may_join(question, open_before(earlier.questions, question.id), calendar, policy, now)
}

proof fn opening_another(
  after: Filler,
  before: Filler,
  first: Filler,
  texts: [Message],
  text: Message,
  calendar: Calendar,
  policy: Policy,
  now: Time,
) {
  require before.is_filling(texts, first, calendar, policy, now)
  require after.has_opened_one(text, before, calendar, policy, now)
  claim after.is_filling(texts + [text], first, calendar, policy, now)

  prove every id: QuestionId {
    if Int(id) <= after.questions_sent {
      open_before(after.questions, id) == open_before(before.questions, id)
    }
  }

  prove first.may_send(text, policy, now)
  prove after.has_room_for(text, calendar, policy, now)
  prove every sent in texts { Int(sent.question) <= before.questions_sent }
  prove every sent in texts { after.is_first_to_ask(sent) }
  prove every sent in texts { after.has_room_for(sent, calendar, policy, now) }
  prove after.has_opened(texts + [text], first, calendar, policy, now)
}

proof fn counting_keeps_the_open(questions: [Question], gaps: [Visit], now: Time) {
  require gaps.size <= 1 << 48
  require every question in questions {
    question.state != :open or question.still_counts(gaps, now)
  }

  claim every id: QuestionId {
    open_before(questions.filter(question => question.still_counts(gaps, now)), id)
      == open_before(questions, id)
  }
}

// Grouping the questions by gap **leaves none out,** so what fits beside the holds competes with
// none.
proof fn holds_cover(questions: [Question], question: Question, plan: Plan, calendar: Calendar) {
  require questions.size <= 1 << 48, questions.has(question)
  require calendar.fits(plan.visit(), plan.move, held_by(questions, calendar))
  claim not question.plan.needs_hands_of(plan)

  first =
    questions.filter(other => other.gap == question.gap).min_by(other => Int(other.id)) else return
  prove every other in questions { other.gap != first.gap or Int(first.id) <= Int(other.id) }
  change = question.plan.change(calendar)
  prove any hold in held_by(questions, calendar) { hold.changes.has(change) }
  prove always_has_stylist(plan.visit(), change.arriving)
}

proof fn late_yes_spares_the_unshared(
  questions: [Question],
  late: Plan,
  calendar: Calendar,
  now: Time,
) {
  require questions.size <= 1 << 48
  require calendar.fits(late.visit(), late.move, promised(questions, late, calendar, now))
  claim spares_the_unshared(late, questions, now)

  ahead = questions.filter(
    question => question.state == :open
      and now < question.expires
      and outranks(question, late, calendar)
  )
  prove every question in ahead { not question.plan.needs_hands_of(late) } by {
    holds_cover(ahead, question, late, calendar)
  }
}
