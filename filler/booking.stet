// Books a yes to an offer.

part of salon

fn Filler.book(edit self, index: Size, calendar: Calendar, now: Time) -> Outcome {
  require index < @questions.size, @questions[index].topic == :offer
  spec asked = (old @questions)[index]
  spec is_booked = result == :booked(asked.plan)

  claim is_booked or result == :unavailable
  claim is_booked
    == if asked.is_in_time(now) {
      (old self).could_book(asked, calendar, [])
    } else {
      (old self).could_book(asked, calendar, promised(old @questions, asked.plan, calendar, now))
    }

  claim if is_booked and not asked.is_in_time(now) {
    spares_the_unshared(asked.plan, old @questions, now)
  }

  claim every at, before in old @questions {
    is_beaten = before.is_beaten or is_booked and before.is_beaten_by(asked, calendar, now)
    if at != index and before.state == :open {
      at < @questions.size and @questions[at] == Question { ..before, is_beaten }
    }
  }

  claim every request: Request {
    @requests.has(request)
      == ((old @requests).has(request) and not (is_booked and request.id == asked.plan.request.id))
  }

  claim every move: Move {
    if (old self).has_consent(move) { @has_consent(move) or is_booked and asked.plan.move == move }
  }

  claim every plan: Plan {
    if @is_passed_up(plan, now) { (old self).is_passed_up(plan, now) }
  }

  claim every plan: Plan {
    if (old self).is_passed_up(plan, now) and plan != asked.plan { @is_passed_up(plan, now) }
  }

  // A late yes still fills the gap if it can, but the open questions may come first.
  offer = @questions[index]
  held: List<Hold> = if offer.is_in_time(now) {
    []
  } else {
    @holds_against(offer.plan, calendar, now)
  }

  if not @is_possible(offer, calendar, held) {
    @questions[index].state = :withdrawn
    return :unavailable
  }

  prove if not offer.is_in_time(now) { spares_the_unshared(offer.plan, @questions, now) } by {
    late_yes_spares_the_unshared(@questions, offer.plan, calendar, now)
  }

  @mark_beaten_by(offer, calendar, now)
  @questions[index].state = :confirmed
  if offer.plan.move is some(move) { @end_consent(move, :confirmed) }
  @remove_request(offer.plan.request.id)
  :booked(offer.plan)
}

fn Filler.mark_beaten_by(edit self, taken: Question, calendar: Calendar, now: Time) {
  claim @questions.size == old @questions.size and every index, before in old @questions {
    is_beaten = before.is_beaten or before.is_beaten_by(taken, calendar, now)
    @questions[index] == Question { ..before, is_beaten }
  }

  claim every plan: Plan {
    @is_passed_up(plan, now) == (old self).is_passed_up(plan, now)
  }

  for edit question in @questions {
    if question.is_beaten_by(taken, calendar, now) { question.is_beaten = true }
  }
}
