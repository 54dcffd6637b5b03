// What's proved of one expiry beside another. None of this runs.

part of policy

// Asked later, the same question never gets longer to reply in.
pub proof fn later_is_never_longer(
  policy: Policy,
  plan: Plan,
  is_to_neighbor: Bool,
  earlier: Time,
  later: Time,
) {
  require earlier <= later
  claim if policy.time_for_question(plan, is_to_neighbor, later) is some(short) {
    policy.time_for_question(plan, is_to_neighbor, earlier) is some(long) and short <= long
  }
}

// Of two questions of a kind that are sent together, the one that someone has to set out for sooner
// never expires later. If that's by a minute or more it expires sooner, unless it already gets the
// longest time to reply, the other gets the shortest, or neither can be put off any further.
pub proof fn nearer_expires_sooner(
  policy: Policy,
  near: Plan,
  far: Plan,
  is_to_neighbor: Bool,
  now: Time,
) {
  require near.time_left(now) <= far.time_left(now)
  claim if policy.expiry(near, is_to_neighbor, now) is some(first) {
    policy.expiry(far, is_to_neighbor, now) is some(second)
      and first <= second
      and if near.time_left(now) + 60 <= far.time_left(now) {
        first < second
          or policy.time_for_question(near, is_to_neighbor, now) == policy.max_reply * 60
          or policy.time_for_question(far, is_to_neighbor, now) == policy.min_reply * 60
          or policy.reaches_limit(near, is_to_neighbor, now)
            and policy.reaches_limit(far, is_to_neighbor, now)
      }
  }

  sooner = policy.expiry(near, is_to_neighbor, now) else return
  later = policy.expiry(far, is_to_neighbor, now) else return
  count_never_falls(policy.quiet, now, later, sooner - 1)
}

// Some time is quiet, and the question's time to reply is at least half of the rest.
spec fn Policy.reaches_limit(self, plan: Plan, is_to_neighbor: Bool, now: Time) -> Bool {
  not @quiet.is_empty()
    and @time_for_question(plan, is_to_neighbor, now) is some(wait)
    and wait >= @half_of_time(plan, is_to_neighbor, now)
}

// The same as one client sees it, from just the two starts that they could be offered.
pub proof fn earlier_start_expires_sooner(policy: Policy, near: Plan, far: Plan, now: Time) {
  require near.request == far.request, near.move is none, far.move is none
  require near.start + 60 <= far.start
  claim if policy.expiry(near, false, now) is some(first) {
    policy.expiry(far, false, now) is some(second)
      and first <= second
      and if first == second {
        policy.time_for_question(far, false, now) is some(wait)
            and policy.time_for_question(near, false, now) == wait
            and (wait == policy.min_reply * 60 or wait == policy.max_reply * 60)
          or policy.reaches_limit(near, false, now) and policy.reaches_limit(far, false, now)
      }
  }

  nearer_expires_sooner(policy, near, far, false, now)
}

// Quiet periods never cost anyone time to reply, or decide whether there's time to ask them.
pub proof fn quiet_costs_no_time(policy: Policy, plan: Plan, is_to_neighbor: Bool, now: Time) {
  claim match (Policy { ..policy, quiet: [] }).expiry(plan, is_to_neighbor, now) {
    some(usual) => policy.expiry(plan, is_to_neighbor, now) is some(expires) and expires >= usual
    none => policy.expiry(plan, is_to_neighbor, now) is none
  }
}

// A question that's put off leaves at least half of the time that isn't quiet, so that others can
// be asked if its client stays silent.
pub proof fn putting_off_leaves_half(policy: Policy, plan: Plan, is_to_neighbor: Bool, now: Time) {
  claim if policy.expiry(plan, is_to_neighbor, now) is some(expires) {
    (Policy { ..policy, quiet: [] }).expiry(plan, is_to_neighbor, now) == expires
      or counted(policy.quiet, now, expires) <= policy.half_of_time(plan, is_to_neighbor, now)
  }
}
