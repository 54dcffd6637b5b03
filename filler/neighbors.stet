// Who has been asked to move, who has agreed, and when their consent ends.

part of salon

fn Filler.has_consent(self, move: Move) -> Bool {
  claim result == any question in @questions {
    question.topic == :move and question.plan.move == move and question.state == :agreed
  }

  @questions.any(question => question.is_consent_to(move))
}

fn Filler.asked_bookings(self) -> List<BookingId> {
  claim every id: BookingId {
    if @has_asked(id) { result.has(id) }
  }

  @questions.filter_map(question => question.asked_move()?.booking.id)
}

fn Filler.agreed_moves(self) -> List<Move> {
  claim every move in result { @has_consent(move) }

  @questions
    .filter(question => question.state == :agreed)
    .filter_map(question => question.asked_move())
}

// Tells each neighbor who agreed to move that there's no need, unless an offer depends on it.
fn Filler.release_neighbors(edit self) -> List<Message> {
  claim every id: QuestionId {
    open_before(@questions, id) == open_before(old @questions, id)
  }

  claim every message in result {
    not message.asks()
      and not @is_pending(message)
      and any question in old @questions { question.state == :agreed and question.matches(message) }
  }

  claim every text: Message {
    if @is_pending(text) { (old self).is_pending(text) }
  }

  claim every question in old @questions {
    if question.state == :agreed { @still_needs(question) or is_withdrawn_in(result, question) }
  }

  claim every plan: Plan {
    if (old self).is_known_passed_up(plan) { @is_known_passed_up(plan) }
  }

  claim every question in old @questions {
    if question.state == :open { @questions.has(question) }
  }

  claim every question in @questions {
    if question.state == :open { (old @questions).has(question) }
  }

  needed = @open_questions().map(question => question.plan.move)
  var messages = List<Message>()
  for index, edit question in @questions {
    invariant every at in 0..index {
      before = (old @questions)[at]
      if before.state == :agreed and not needed.has(before.plan.move) {
        is_withdrawn_in(messages, before)
      } else {
        @questions[at] == before
      }
    }

    if question.state == :agreed and not needed.has(question.plan.move) {
      messages.push(question.withdraw())
    }
  }

  prove every move in needed {
    any question in @questions { question.state == :open and question.plan.move == move }
  }

  messages
}

fn Filler.end_consent(edit self, move: Move, state: State) {
  require state != :agreed
  claim not @has_consent(move)

  for edit question in @questions {
    if question.is_consent_to(move) { question.state = state }
  }
}
