// What clients have passed up.

part of salon

// Returns the times that a visit for this gap has to stay out of. They're the visits with its
// stylist that were passed up, and the passed-up gaps that overlap it.
fn Filler.passed_up_for(self, gap: Visit) -> List<PassedUp> {
  claim every plan: Plan {
    if @is_known_passed_up(plan) and plan.stylist == gap.stylist {
      any passed in result {
        passed.request == plan.request and passed.span == plan.visit().span()
      }
    }
  }

  visits = @passed_up_with(gap.stylist)
    .map(plan => PassedUp { request: plan.request, span: plan.visit().span() })
  gaps = @questions
    .filter(question => question.is_passed_up() and question.is_about(gap))
    .map(question => PassedUp { request: question.plan.request, span: question.gap.span() })
  visits + gaps
}

fn Filler.passed_up_with(self, stylist: StylistId) -> List<Plan> {
  claim every plan: Plan {
    if @is_known_passed_up(plan) and plan.stylist == stylist { result.has(plan) }
  }

  recent = @questions
    .filter(question => question.is_passed_up() and question.plan.stylist == stylist)
    .map(question => question.plan)
  recent + @still_passed_up.filter(plan => plan.stylist == stylist)
}
