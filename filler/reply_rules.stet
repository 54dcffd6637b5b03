// What `reply` is proved to do, rule by rule. None of this runs.

part of salon

// A reply answers the question whose **text** it names, and only if that text went to its sender.
pub proof fn reply_answers_its_text(filler: Filler, reply: Reply, text: Message) {
  claim if filler.answered_by(reply) is some(question) { question.id == reply.question }
  claim every question in filler.questions {
    if question.matches(text) and text.question == reply.question {
      if text.to == reply.from {
        filler.answered_by(reply) == question
      } else {
        filler.answered_by(reply) is none
      }
    }
  }
}

// One call of `reply`. The rules that need the filler as the call left it take that as `after`.
spec data Exchange { before: Filler, reply: Reply, calendar: Calendar, now: Time, outcome: Outcome }

spec fn Exchange.asked(self) -> Question? { @before.answered_by(@reply) }

spec fn Exchange.ignores_strangers(self, after: Filler) -> Bool {
  if @asked() is none { @outcome == :unknown_question and after == @before }
}

// Every other **open question is kept,** though a yes that's booked may beat it.
spec fn Exchange.keeps_open_questions(self, after: Filler) -> Bool {
  every question in @before.questions {
    if question.state == :open and question.id != @reply.question {
      if @outcome is :booked(_)
          and @asked() is some(taken)
          and question.is_beaten_by(taken, @calendar, @now) {
        after.questions.has(Question { ..question, is_beaten: true })
      } else {
        after.questions.has(question)
      }
    }
  }
}

// But it never beats another client's question that isn't shared.
spec fn Exchange.beats_no_unshared_question(self, after: Filler) -> Bool {
  every question in @before.questions {
    is_anothers = question.id != @reply.question and question.plan.request.client != @reply.from
    if question.state == :open and is_anothers and not question.is_shared {
      after.questions.has(question)
    }
  }
}

// **Nobody is displaced,** and everyone can get there.
spec fn Exchange.books_safely(self) -> Bool {
  if @outcome is :booked(plan) {
    @calendar.is_unharmed_by(plan.visit(), plan.move) and plan.leaves_travel_time(@now)
  }
}

// A booking moves only with its client's **consent,** and only if it hasn't changed since.
spec fn Exchange.moves_only_with_consent(self) -> Bool {
  if @outcome is :booked(plan) and plan.move is some(move) {
    @before.has_consent(move)
      and @calendar.bookings.has(move.booking)
      and @calendar.bookings.count(booking => booking.id == move.booking.id) == 1
  }
}

// That consent is their own yes, to a question about that very move.
spec fn Exchange.takes_consent_only_from_a_yes(self, after: Filler) -> Bool {
  every move: Move {
    if after.has_consent(move) and not @before.has_consent(move) {
      @reply.answer == :yes
        and @reply.from == move.booking.visit.client
        and @asked()?.topic == :move
        and @asked()?.plan.move == move
    }
  }
}

spec fn Exchange.lets_a_no_end_consent(self, after: Filler) -> Bool {
  if @reply.answer == :no and @asked() is some(question) and question.state != :confirmed {
    if question.topic == :move and question.plan.move is some(move) { not after.has_consent(move) }
  }
}

// No other client's reply ends it, short of making the move.
spec fn Exchange.keeps_others_consent(self, after: Filler) -> Bool {
  every move: Move {
    if @before.has_consent(move) and not after.has_consent(move) {
      @reply.from == move.booking.visit.client or @outcome is :booked(plan) and plan.move == move
    }
  }
}

// A client is booked only by their own yes, for what they were offered, and then stops waiting.
spec fn Exchange.books_what_was_offered(self, after: Filler) -> Bool {
  if @outcome is :booked(plan) {
    @reply.answer == :yes
      and @reply.from == plan.request.client
      and @asked()?.topic == :offer
      and @asked()?.plan == plan
      and @before.requests.has(plan.request)
      and not after.requests.has(plan.request)
  }
}

// Nothing else takes anyone off the list.
spec fn Exchange.keeps_others_waiting(self, after: Filler) -> Bool {
  every request in @before.requests {
    after.requests.has(request) or @outcome is :booked(plan) and plan.request.id == request.id
  }
}

// A **yes is honored** if it's in time, unless something that the offer depends on has changed.
// A late one also needs time to travel, and has to leave other clients what they were promised.
spec fn Exchange.honors_a_yes_to_an_offer(self) -> Bool {
  if @asked() is some(offer) and offer.topic == :offer and @reply.answer == :yes {
    (@outcome is :booked(_))
      == if offer.state == :open and @now < offer.expires {
        @before.could_book(offer, @calendar, [])
      } else {
        offer.state is :open | :lapsed
          and offer.plan.leaves_travel_time(@now + 1)
          and @before.could_book(
            offer,
            @calendar,
            promised(@before.questions, offer.plan, @calendar, @now),
          )
      }
  }
}

// So a late yes never takes the time of someone whose question **isn't shared.**
spec fn Exchange.gives_way_when_late(self) -> Bool {
  if @outcome is :booked(plan) and @asked() is some(offer) and not offer.is_in_time(@now) {
    spares_the_unshared(plan, @before.questions, @now)
  }
}

// A neighbor's yes counts, on time or late, if their booking is unchanged and there's still time to
// travel.
spec fn Exchange.honors_a_yes_to_a_move(self, after: Filler) -> Bool {
  if @asked() is some(question) and question.topic == :move and question.plan.move is some(move) {
    if @reply.answer == :yes
        and question.state is :open | :lapsed
        and @calendar.bookings.has(move.booking)
        and question.plan.leaves_travel_time(@now + 1) {
      @outcome == :agreed and after.has_consent(move)
    }
  }
}

// Nobody is told that they **have a booking** unless it's in the calendar.
spec fn Exchange.says_booked_just_if_so(self) -> Bool {
  (@outcome == :already_booked)
    == (@asked() is some(question)
      and question.state == :confirmed
      and is_kept(question, @calendar))
}

spec fn Exchange.says_agreed_only_of_a_booking(self) -> Bool {
  if @outcome == :agreed {
    @asked()?.plan.move is some(move) and @calendar.bookings.has(move.booking)
  }
}

// A no **passes up** an offer.
spec fn Exchange.remembers_a_no(self, after: Filler) -> Bool {
  if @reply.answer == :no and @asked() is some(offer) and offer.topic == :offer {
    offer.state == :confirmed or after.is_passed_up(offer.plan, @now)
  }
}

// Only a yes to an offer of that very plan can undo that.
spec fn Exchange.keeps_what_was_passed_up(self, after: Filler) -> Bool {
  every plan: Plan {
    if @before.is_passed_up(plan, @now) and not after.is_passed_up(plan, @now) {
      @reply.answer == :yes
        and @reply.from == plan.request.client
        and @asked()?.plan == plan
        and @outcome is :booked(_) | :unavailable
    }
  }
}

// Nobody passes one up because someone else replied first, or by a yes that came second.
spec fn Exchange.passes_up_only_by_a_no(self, after: Filler) -> Bool {
  every plan: Plan {
    if after.is_passed_up(plan, @now) and not @before.is_passed_up(plan, @now) {
      @reply.answer == :no and @reply.from == plan.request.client and @asked()?.plan == plan
    }
  }
}
