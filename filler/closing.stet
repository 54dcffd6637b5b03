// Closes the questions that can no longer be answered, and forgets what no longer matters.

part of salon

fn Filler.close_questions(edit self, calendar: Calendar, now: Time) -> List<Message> {
  claim every message in result {
    not message.asks() and (old self).is_pending(message) and not @is_pending(message)
  }

  claim every text: Message {
    if @is_pending(text) { (old self).is_pending(text) }
  }

  claim every question in old @questions {
    if question.state == :agreed { @questions.has(question) }
  }

  claim every plan: Plan {
    if (old self).is_passed_up(plan, now) { @is_known_passed_up(plan) }
  }

  claim @has_none_overdue(now)

  claim every question in old @questions {
    if question.state == :open and now < question.expires {
      if (old self).could_book(question, calendar, []) {
        @questions.has(question)
      } else {
        is_withdrawn_in(result, question)
      }
    }
  }

  var messages = List<Message>()
  for index in 0..@questions.size {
    invariant every move: Move { @has_consent(move) == (old self).has_consent(move) }
    invariant every at in 0..index {
      before = (old @questions)[at]
      if before.state == :open and now < before.expires {
        if (old self).could_book(before, calendar, []) {
          @questions[at] == before
        } else {
          is_withdrawn_in(messages, before)
        }
      }
    }

    if @questions[index].state != :open { continue }
    if now >= @questions[index].expires {
      @questions[index].state = :lapsed
    } else if not @is_possible(@questions[index], calendar, []) {
      messages.push(@questions[index].withdraw())
    }
  }

  messages
}

// Returns whether a yes to this question could be acted on.
fn Filler.is_possible(self, question: Question, calendar: Calendar, held: [Hold]) -> Bool {
  claim result == @could_book(question, calendar, held)

  if question.is_beaten { return false }

  plan = question.plan
  if question.topic == :offer and plan.move is some(move) and not @has_consent(move) {
    return false
  }

  @requests.has(plan.request) and calendar.allows(plan.visit(), plan.move, held)
}

fn Filler.forget_the_past(edit self, now: Time) {
  proved require @has_none_overdue(now)
  claim every id: QuestionId {
    open_before(@questions, id) == open_before(old @questions, id)
  }

  claim every plan: Plan {
    if (old self).is_known_passed_up(plan) and now < plan.visit().span().end {
      @is_known_passed_up(plan)
    }
  }

  claim every question in old @questions {
    if now < question.expires { @questions.has(question) }
  }

  claim every question in @questions { (old @questions).has(question) }
  claim every question in old @questions {
    if question.topic == :move and (old self).still_needs(question) { @still_needs(question) }
  }

  @gaps.retain(gap => now < gap.span().end)
  @requests.retain(request => request.windows.any(window => now < window.end))
  @keep_passed_up_visits(now)
  proof counting_keeps_the_open(@questions, @gaps, now)
  @questions.retain(question => question.still_counts(@gaps, now))
}
