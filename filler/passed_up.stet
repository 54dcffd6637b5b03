// Remembers what clients have passed up, so that they aren't offered it again.
//
// An offer that's declined or has lapsed is passed up. For its request, that rules out two times:
// - its visit, whenever a gap with that stylist is filled, until the visit would have ended.
// - its gap, whenever that gap or one that overlaps it is filled.
//
// The closed question is the record of both, and it's kept until those gaps are over. A visit can
// outlast them, so `keep_passed_up_visits` then puts its plan in `still_passed_up`. `passed_up_for`
// reads both records, and the search keeps out of the times that it returns.

part of salon

// Returns the times that a visit for this gap has to stay out of, each for one request.
fn Filler.passed_up_for(self, gap: Visit) -> List<PassedUp> {
  claim every plan: Plan {
    if @is_known_passed_up(plan) and plan.stylist == gap.stylist {
      any passed in result {
        passed.request == plan.request and passed.span == plan.visit().span()
      }
    }
  }

  visits = @plans_passed_up_with(gap.stylist)
    .map(plan => PassedUp { request: plan.request, span: plan.visit().span() })
  gaps = @questions
    .filter(question => question.is_passed_up() and question.is_about(gap))
    .map(question => PassedUp { request: question.plan.request, span: question.gap.span() })
  visits + gaps
}

fn Filler.plans_passed_up_with(self, stylist: StylistId) -> List<Plan> {
  claim every plan: Plan {
    if @is_known_passed_up(plan) and plan.stylist == stylist { result.has(plan) }
  }

  recent = @questions
    .filter(question => question.is_passed_up() and question.plan.stylist == stylist)
    .map(question => question.plan)
  recent + @still_passed_up.filter(plan => plan.stylist == stylist)
}

// Keeps the plans of the passed-up offers that are about to be forgotten, and drops any whose visit
// would be over.
fn Filler.keep_passed_up_visits(edit self, now: Time) {
  claim @questions == old @questions and @gaps == old @gaps and @requests == old @requests

  // Each visit that isn't over is left in one of the two records.
  claim every plan: Plan {
    if (old self).is_known_passed_up(plan) and now < plan.visit().span().end {
      @still_passed_up.has(plan) or any question in @questions {
        question.is_passed_up() and question.plan == plan and question.still_counts(@gaps, now)
      }
    }
  }

  leaving =
    @questions.filter(question => question.is_passed_up() and not question.still_counts(@gaps, now))
  @still_passed_up.append(leaving.map(question => question.plan))
  @still_passed_up.retain(plan => now < plan.visit().span().end)
}
