// Finds the waiting client who best fills a gap.

must only panic explicitly

import ./calendar { Calendar }
import ./plan { Plan, Policy, Request }
import ./room { has_room }
import ./visit { Span, Time, Visit, steps_around }

pub data Search {
  // The visit that was canceled.
  gap: Visit,
  // Every visit that was canceled, since nobody is offered a time that they gave up.
  canceled: [Visit],
  // The visits that are on offer to someone.
  held: [Visit],
  policy: Policy,
  now: Time,
}

// A plan, and the seconds of the gap that it has the stylist working for.
type Candidate { plan: Plan, work: Size }

// Returns the plan that puts the most work into the gap. In a tie, the earlier request wins.
pub fn Search.best_plan(self, calendar: Calendar, requests: [Request]) -> Plan? {
  suited = requests.filter(request => request.stylists.has(@gap.stylist))
  longest = try suited.map(request => request.service.seconds()).max()

  // Any visit that touches the gap is inside this.
  reach = Span { start: @gap.start - longest, end: @gap.span().end + longest }
  nearby = calendar.during(reach)
  others = nearby.visits_after(none) + @held

  candidates = suited.filter_map(request => @best_for(request, nearby, others))
  best = try candidates.min_by(candidate => -candidate.work)
  best.plan
}

// Returns the start that puts the most work into the gap. In a tie it's the earliest, which leaves
// the rest of the gap in one piece.
fn Search.best_for(self, request: Request, nearby: Calendar, others: [Visit]) -> Candidate? {
  var plan = Plan { request, stylist: @gap.stylist, start: @gap.start, move: none }
  var best: Candidate? = none
  for start in steps_around(
    @gap.start,
    request.service.seconds(),
    @gap.service.seconds(),
    @policy.step,
  ) {
    plan.start = start
    visit = plan.visit()
    work = visit.work_during(@gap.span())
    if work <= (best?.work else 0) or not @suits(request, visit) or not nearby.is_in_shift(visit) {
      continue
    }

    if @policy.time_to_reply(plan.time_left(@now)) is none { continue }
    if has_room(visit, others, nearby.chairs) { best = Candidate { plan, work } }
  }

  best
}

fn Search.suits(self, request: Request, visit: Visit) -> Bool {
  request.is_free_for(visit)
    and not @canceled.any(gap => gap.client == request.client and gap.span().overlaps(visit.span()))
}
