// What's proved of one expiry beside another. None of this runs.

part of policy

// Asked later, the same question never gets longer to reply in.
pub proof fn later_is_never_longer(
  policy: Policy,
  plan: Plan,
  topic: Topic,
  earlier: Time,
  later: Time,
) {
  require earlier <= later
  claim if policy.time_for_question(plan, topic, later) is some(short) {
    policy.time_for_question(plan, topic, earlier) is some(long) and short <= long
  }
}

// Of two questions of a kind that are sent together, the one that someone has to set out for sooner
// never expires later. If that's by a minute or more it expires sooner, unless it already gets the
// longest time to reply, the other gets the shortest, or neither can be put off any further.
pub proof fn nearer_expires_sooner(policy: Policy, near: Plan, far: Plan, topic: Topic, now: Time) {
  require near.time_left(now) <= far.time_left(now)
  claim if policy.expiry(near, topic, now) is some(first) {
    policy.expiry(far, topic, now) is some(second)
      and first <= second
      and if near.time_left(now) + 60 <= far.time_left(now) {
        first < second
          or policy.time_for_question(near, topic, now) == policy.max_reply * 60
          or policy.time_for_question(far, topic, now) == policy.min_reply * 60
          or policy.reaches_limit(near, topic, now) and policy.reaches_limit(far, topic, now)
      }
  }

  sooner = policy.expiry(near, topic, now) else return
  later = policy.expiry(far, topic, now) else return
  count_never_falls(policy.quiet, now, later, sooner - 1)
}

// Some time is quiet, and the question's time to reply is at least half of the rest.
spec fn Policy.reaches_limit(self, plan: Plan, topic: Topic, now: Time) -> Bool {
  not @quiet.is_empty()
    and @time_for_question(plan, topic, now) is some(wait)
    and wait >= @half_of_time(plan, topic, now)
}

// The same as one client sees it, from just the two starts that they could be offered.
pub proof fn earlier_start_expires_sooner(policy: Policy, near: Plan, far: Plan, now: Time) {
  require near.request == far.request, near.move is none, far.move is none
  require near.start + 60 <= far.start
  claim if policy.expiry(near, :offer, now) is some(first) {
    policy.expiry(far, :offer, now) is some(second)
      and first <= second
      and if first == second {
        policy.time_for_question(far, :offer, now) is some(wait)
            and policy.time_for_question(near, :offer, now) == wait
            and (wait == policy.min_reply * 60 or wait == policy.max_reply * 60)
          or policy.reaches_limit(near, :offer, now) and policy.reaches_limit(far, :offer, now)
      }
  }

  nearer_expires_sooner(policy, near, far, :offer, now)
}

// Quiet periods never cost anyone time to reply, or decide whether there's time to ask them.
pub proof fn quiet_costs_no_time(policy: Policy, plan: Plan, topic: Topic, now: Time) {
  claim match (Policy { ..policy, quiet: [] }).expiry(plan, topic, now) {
    some(usual) => policy.expiry(plan, topic, now) is some(expires) and expires >= usual
    none => policy.expiry(plan, topic, now) is none
  }
}

// A question that's put off leaves at least half of the time that isn't quiet, so that others can
// be asked if its client stays silent.
pub proof fn putting_off_leaves_half(policy: Policy, plan: Plan, topic: Topic, now: Time) {
  claim if policy.expiry(plan, topic, now) is some(expires) {
    (Policy { ..policy, quiet: [] }).expiry(plan, topic, now) == expires
      or counted(policy.quiet, now, expires) <= policy.half_of_time(plan, topic, now)
  }
}
