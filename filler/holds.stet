// The room that open questions keep, from other gaps' plans and from a late yes.

part of salon

// Returns the room that a late yes to this plan has to leave for the open questions.
fn Filler.holds_against(self, late: Plan, calendar: Calendar, now: Time) -> List<Hold> {
  claim result == promised(@questions, late, calendar, now)

  holds_of(
    @questions.filter(
      question => question.is_in_time(now) and not question.gives_way_to(late, calendar)
    ),
    calendar,
  )
}

// Returns a hold for each gap that these questions are about.
fn holds_of(questions: [Question], calendar: Calendar) -> List<Hold> {
  claim result == held_by(questions, calendar)

  questions
    .filter(question => not questions.any(other => other.precedes(question)))
    .map(first => Hold {
      changes: questions
        .filter(other => other.gap == first.gap)
        .map(other => other.plan.change(calendar)),
    })
}
