// Works out how long a question gives to reply in, and when it expires.

part of policy

// Each person gets a quarter of the time that's left, so that others can be asked after them.
const reply_share = 4

// Returns how many of the seconds that are left someone gets to reply in, or none if there are too
// few.
pub fn Policy.time_to_reply(self, time_left: Int) -> Int? {
  claim (result is none) == (time_left < @min_reply * 60)
  claim if result is some(wait) {
    wait <= time_left and @min_reply * 60 <= wait <= @max_reply * 60
  }

  // It's a quarter of what's left, to the second, unless a limit stops that.
  claim if result is some(wait) {
    (4 * wait <= time_left or wait == @min_reply * 60)
      and (time_left < 4 * (wait + 1) or wait == @max_reply * 60)
  }

  if time_left < @min_reply * minute { return none }
  (time_left / reply_share).clamp(@min_reply * minute, @max_reply * minute)
}

// Returns how many seconds the next question about a plan gives to reply in, not counting quiet
// time.
pub fn Policy.time_for_question(self, plan: Plan, topic: Topic, now: Time) -> Int? {
  claim (result is not none)
    == plan.leaves_travel_time(now + @min_reply * if topic == :move { 120 } else { 60 })

  // A neighbor's yes at the last moment still leaves the client the shortest time to reply.
  claim if topic == :move and result is some(wait) {
    plan.leaves_travel_time(now + wait + @min_reply * 60)
  }

  @time_to_reply(@time_to_spare(plan, topic, now))
}

// Returns the fewest seconds that have to be left for a question to be sent.
pub fn Policy.notice(self, topic: Topic) -> Int {
  claim every plan: Plan, now: Time {
    (@time_for_question(plan, topic, now) is not none) == (plan.time_left(now) >= result)
  }

  @min_reply * minute + @kept_back(topic)
}

// Returns the seconds that a question can't use. One to a neighbor keeps back the shortest time to
// reply, for the offer that follows their yes.
fn Policy.kept_back(self, topic: Topic) -> Int {
  match topic {
    :offer => 0
    :move => @min_reply * minute
  }
}

// Returns the most seconds that a question could stay open for.
fn Policy.time_to_spare(self, plan: Plan, topic: Topic, now: Time) -> Int {
  plan.time_left(now) - @kept_back(topic)
}

// Half of the seconds that aren't quiet, until someone has to set out. For a neighbor, they stop
// the shortest time to reply before that.
spec fn Policy.half_of_time(self, plan: Plan, topic: Topic, now: Time) -> Int {
  last = now + plan.time_left(now) - if topic == :move { @min_reply * 60 } else { 0 }
  counted(@quiet, now, last) / 2
}

// Returns when the next question about a plan expires. Quiet time puts that off, but only until
// half of the other time has passed, so that a silent client doesn't cost the gap.
pub fn Policy.expiry(self, plan: Plan, topic: Topic, now: Time) -> Time? {
  spec for_the_offer = if topic == :move { @min_reply * 60 } else { 0 }

  claim (result is none) == (@time_for_question(plan, topic, now) is none)

  // It's the first moment, from the usual one on, by which the time to reply or that half has
  // passed.
  claim if result is some(expires) and @time_for_question(plan, topic, now) is some(wait) {
    due = min(wait, @half_of_time(plan, topic, now))
    expires >= now + wait
      and counted(@quiet, now, expires) >= due
      and (expires == now + wait or counted(@quiet, now, expires - 1) < due)
      and if @quiet.is_empty() { expires == now + wait }
  }

  // A yes at the last moment leaves time to travel, and a neighbor's leaves time for the offer too.
  claim if result is some(expires) { plan.leaves_travel_time(expires + for_the_offer) }

  wait = try @time_for_question(plan, topic, now)
  clock = ReplyClock(@quiet, now, now + @time_to_spare(plan, topic, now))
  max(now + wait, clock.put_off(min(wait, clock.seconds / 2)))
}
