// A way to fit a waiting client in, and how long there is to agree on it.

must only panic explicitly

import ./calendar { Calendar, Move }
import ./quiet { count_never_falls, count_seconds, counted, put_off }
import ./room { Change }
import ./visit { ClientId, Minutes, PositiveMinutes, Service, Span, StylistId, Time, Visit, minute }

pub type RequestId = distinct Int

// What a waiting client wants.
pub data Request {
  id: RequestId,
  client: ClientId,
  service: Service,
  // The stylists who can do the service, and whom the client would accept.
  stylists: List<StylistId>,
  // The whole visit has to be inside one of these.
  windows: List<Span>,
  // How long the client takes to get to the salon.
  travel: Minutes,
} where not stylists.is_empty() and not windows.is_empty(), "a request needs a stylist and a window"

// They differ at most in the order of their stylists and windows, and in repeats among those.
pub spec fn Request.is_same_as(self, other: Request) -> Bool {
  @id == other.id
    and @client == other.client
    and @service == other.service
    and @travel == other.travel
    and every stylist: StylistId { @stylists.has(stylist) == other.stylists.has(stylist) }
    and every window: Span { @windows.has(window) == other.windows.has(window) }
}

// Returns the request with its stylists and windows sorted, and no repeats. The filler keeps every
// request in this form, so that `==` tells whether one has changed.
pub fn Request.normalized(take self) -> Request {
  claim result.is_same_as(old self)
  claim result.stylists.strictly_sorted(is_lower) and result.windows.strictly_sorted(is_earlier)

  var stylists = @stylists.sorted_by(stylist => Int(stylist))
  var windows = @windows.sorted_by(window => (window.start, window.end))
  stylists.dedup()
  windows.dedup()
  Request { ..self, stylists, windows }
}

spec fn is_lower(stylist: StylistId, other: StylistId) -> Bool { Int(stylist) < Int(other) }

spec fn is_earlier(window: Span, other: Span) -> Bool {
  (window.start, window.end) < (other.start, other.end)
}

// Order and repeats make no difference to what's kept of a request, and any other change does.
pub proof fn only_order_is_ignored(request: Request, other: Request) {
  claim (request.normalized() == other.normalized()) == request.is_same_as(other)

  if not request.is_same_as(other) { return }
  same_members_sorted(request.normalized().stylists, other.normalized().stylists, is_lower)
  same_members_sorted(request.normalized().windows, other.normalized().windows, is_earlier)
}

// Returns whether the visit is at a time that the client can make.
pub fn Request.is_free_for(self, visit: Visit) -> Bool {
  @windows.any(window => window.contains(visit.span()))
}

// Returns the seconds until the client has to set out, for a visit at `start`.
pub fn Request.time_left(self, start: Time, now: Time) -> Int { start - @travel * minute - now }

pub data Plan { request: Request, stylist: StylistId, start: Time, move: Move? }

pub fn Plan.visit(self) -> Visit {
  claim result.client == @request.client and result.service == @request.service
  claim result.stylist == @stylist and result.start == @start

  Visit { client: @request.client, stylist: @stylist, start: @start, service: @request.service }
}

// Returns what booking the plan would change in the calendar.
pub fn Plan.change(self, calendar: Calendar) -> Change {
  claim match @move {
    none => result.arriving == [@visit()] and result.leaving is none
    some(move) => result.arriving == [@visit(), Visit { ..move.booking.visit, start: move.start }]
      and if calendar.bookings.has(move.booking) {
        result.leaving == move.booking.visit
      } else {
        result.leaving is none
      }
  }

  move = @move else return Change { arriving: [@visit()], leaving: none }
  leaving: Visit? = if calendar.bookings.has(move.booking) { move.booking.visit } else { none }
  Change { arriving: [@visit(), move.visit()], leaving }
}

// Returns whether the two waiting clients would need the same stylist's hands at the same moment.
pub fn Plan.competes_with(self, other: Plan) -> Bool {
  claim result == @needs_hands_of(other)

  @visit().competes_with(other.visit())
}

pub spec fn Plan.needs_hands_of(self, other: Plan) -> Bool {
  @stylist == other.stylist and any time: Int {
    @visit().is_hands_on_at(time) and other.visit().is_hands_on_at(time)
  }
}

// The two plans are for the same request, and have some of the same time with the same stylist.
pub spec fn Plan.repeats(self, other: Plan) -> Bool {
  @request == other.request and @stylist == other.stylist and any time: Int {
    @visit().is_seated_at(time) and other.visit().is_seated_at(time)
  }
}

// The client would accept the stylist, and can make the whole visit.
pub spec fn Plan.is_wanted(self) -> Bool {
  @request.stylists.has(@stylist) and any window in @request.windows { @visit().is_inside(window) }
}

// It gives the stylist who lost the gap some hands-on work in it.
pub spec fn Plan.fills(self, gap: Visit) -> Bool {
  @stylist == gap.stylist
    and any time: Int { gap.is_seated_at(time) and @visit().is_hands_on_at(time) }
}

// Someone who's told at `time` can still get to the salon. A neighbor hasn't yet had to set out,
// either for the old time or for the new one.
pub spec fn Plan.leaves_travel_time(self, time: Int) -> Bool {
  time + @request.travel * 60 <= @start
    and if @move is some(move) {
      time + move.booking.travel * 60 <= min(move.start, move.booking.visit.start)
    }
}

// Returns the seconds until the first person that the plan involves has to set out. It's negative
// if that's past.
pub fn Plan.time_left(self, now: Time) -> Int {
  claim every wait: Int { @leaves_travel_time(now + wait) == (wait <= result) }

  for_client = @request.time_left(@start, now)
  move = @move else return for_client
  min(for_client, move.time_left(now))
}

pub type AtOnce = Int where 0 <= it <= 10

// The salon's settings.
pub data Policy {
  // Offers start a multiple of this from the gap's start, and neighbors move by multiples of it.
  step: PositiveMinutes = 5,
  // How far a neighbor may be asked to move, in either direction.
  max_move: Minutes = 15,
  min_reply: PositiveMinutes = 5,
  max_reply: PositiveMinutes = 120,
  // How many questions a near gap may have open. Both 0 and 1 mean one at a time.
  at_once: AtOnce = 1,
  // A gap is near if it starts within this long, or has begun.
  near: Minutes = 180,
  // The times that don't use up the time to reply. They may overlap, and be in any order.
  quiet: List<Span> = [],
} where min_reply <= max_reply, "the shortest time to reply is over the longest"

// Returns whether a question that's sent about the gap now is shared.
pub fn Policy.shares(self, gap: Visit, now: Time) -> Bool {
  @at_once >= 2 and gap.start - now <= @near * minute
}

pub spec fn Policy.is_slight(self, move: Move) -> Bool {
  distance = move.start - move.booking.visit.start
  distance != 0 and -@max_move * 60 <= distance <= @max_move * 60
}

// Each person gets a quarter of the time that's left, so that others can be asked after them.
const reply_share = 4

// Returns how many of the seconds that are left someone gets to reply in, or none if there are too
// few.
pub fn Policy.time_to_reply(self, time_left: Int) -> Int? {
  claim (result is none) == (time_left < @min_reply * 60)
  claim if result is some(wait) {
    wait <= time_left and @min_reply * 60 <= wait <= @max_reply * 60
  }

  // It's a quarter of what's left, to the second, unless a limit stops that.
  claim if result is some(wait) {
    (4 * wait <= time_left or wait == @min_reply * 60)
      and (time_left < 4 * (wait + 1) or wait == @max_reply * 60)
  }

  if time_left < @min_reply * minute { return none }
  (time_left / reply_share).clamp(@min_reply * minute, @max_reply * minute)
}

// Returns how many seconds the next question about a plan gives to reply in, not counting quiet
// time.
pub fn Policy.time_for_question(self, plan: Plan, is_to_neighbor: Bool, now: Time) -> Int? {
  claim (result is not none)
    == plan.leaves_travel_time(now + @min_reply * if is_to_neighbor { 120 } else { 60 })

  // A neighbor's yes at the last moment still leaves the client the shortest time to reply.
  claim if is_to_neighbor and result is some(wait) {
    plan.leaves_travel_time(now + wait + @min_reply * 60)
  }

  @time_to_reply(@time_to_spare(plan, is_to_neighbor, now))
}

// Returns the fewest seconds that have to be left for a question to be sent.
pub fn Policy.notice(self, is_to_neighbor: Bool) -> Int {
  claim every plan: Plan, now: Time {
    (@time_for_question(plan, is_to_neighbor, now) is not none) == (plan.time_left(now) >= result)
  }

  @min_reply * minute * if is_to_neighbor { 2 } else { 1 }
}

// Returns the most seconds that a question could stay open for. If it's to a neighbor, this keeps
// back enough for the offer that follows their yes.
fn Policy.time_to_spare(self, plan: Plan, is_to_neighbor: Bool, now: Time) -> Int {
  plan.time_left(now) - if is_to_neighbor { @min_reply * minute } else { 0 }
}

// Half of the seconds that aren't quiet, until someone has to set out. For a neighbor, they stop
// the shortest time to reply before that.
spec fn Policy.half_of_time(self, plan: Plan, is_to_neighbor: Bool, now: Time) -> Int {
  last = now + plan.time_left(now) - if is_to_neighbor { @min_reply * 60 } else { 0 }
  counted(@quiet, now, last) / 2
}

// Returns when the next question about a plan expires. Quiet time puts that off, but only until
// half of the other time has passed, so that a silent client doesn't cost the gap.
pub fn Policy.expiry(self, plan: Plan, is_to_neighbor: Bool, now: Time) -> Time? {
  spec kept_back = if is_to_neighbor { @min_reply * 60 } else { 0 }

  claim (result is none) == (@time_for_question(plan, is_to_neighbor, now) is none)

  // It's the first moment, from the usual one on, by which the time to reply or that half has
  // passed.
  claim if result is some(expires) and @time_for_question(plan, is_to_neighbor, now) is some(wait) {
    due = min(wait, @half_of_time(plan, is_to_neighbor, now))
    expires >= now + wait
      and counted(@quiet, now, expires) >= due
      and (expires == now + wait or counted(@quiet, now, expires - 1) < due)
      and if @quiet.is_empty() { expires == now + wait }
  }

  // A yes at the last moment leaves time to travel, and a neighbor's leaves time for the offer too.
  claim if result is some(expires) { plan.leaves_travel_time(expires + kept_back) }

  wait = try @time_for_question(plan, is_to_neighbor, now)
  latest = now + @time_to_spare(plan, is_to_neighbor, now)
  half = count_seconds(@quiet, now, latest) / 2
  if half == 0 { return now + wait }
  max(now + wait, put_off(@quiet, now, min(wait, half), latest))
}

// Asked later, the same question never gets longer to reply in.
pub proof fn later_is_never_longer(
  policy: Policy,
  plan: Plan,
  is_to_neighbor: Bool,
  earlier: Time,
  later: Time,
) {
  require earlier <= later
  claim if policy.time_for_question(plan, is_to_neighbor, later) is some(short) {
    policy.time_for_question(plan, is_to_neighbor, earlier) is some(long) and short <= long
  }
}

// Of two questions of a kind that are sent together, the one that someone has to set out for sooner
// never expires later. If that's by a minute or more it expires sooner, unless it already gets the
// longest time to reply, the other gets the shortest, or neither can be put off any further.
pub proof fn nearer_expires_sooner(
  policy: Policy,
  near: Plan,
  far: Plan,
  is_to_neighbor: Bool,
  now: Time,
) {
  require near.time_left(now) <= far.time_left(now)
  claim if policy.expiry(near, is_to_neighbor, now) is some(first) {
    policy.expiry(far, is_to_neighbor, now) is some(second)
      and first <= second
      and if near.time_left(now) + 60 <= far.time_left(now) {
        first < second
          or policy.time_for_question(near, is_to_neighbor, now) == policy.max_reply * 60
          or policy.time_for_question(far, is_to_neighbor, now) == policy.min_reply * 60
          or policy.reaches_limit(near, is_to_neighbor, now)
            and policy.reaches_limit(far, is_to_neighbor, now)
      }
  }

  sooner = policy.expiry(near, is_to_neighbor, now) else return
  later = policy.expiry(far, is_to_neighbor, now) else return
  count_never_falls(policy.quiet, now, later, sooner - 1)
}

// Some time is quiet, and the question's time to reply is at least half of the rest.
spec fn Policy.reaches_limit(self, plan: Plan, is_to_neighbor: Bool, now: Time) -> Bool {
  not @quiet.is_empty()
    and @time_for_question(plan, is_to_neighbor, now) is some(wait)
    and wait >= @half_of_time(plan, is_to_neighbor, now)
}

// The same as one client sees it, from just the two starts that they could be offered.
pub proof fn earlier_start_expires_sooner(policy: Policy, near: Plan, far: Plan, now: Time) {
  require near.request == far.request, near.move is none, far.move is none
  require near.start + 60 <= far.start
  claim if policy.expiry(near, false, now) is some(first) {
    policy.expiry(far, false, now) is some(second)
      and first <= second
      and if first == second {
        policy.time_for_question(far, false, now) is some(wait)
            and policy.time_for_question(near, false, now) == wait
            and (wait == policy.min_reply * 60 or wait == policy.max_reply * 60)
          or policy.reaches_limit(near, false, now) and policy.reaches_limit(far, false, now)
      }
  }

  nearer_expires_sooner(policy, near, far, false, now)
}

// Quiet periods never cost anyone time to reply, or decide whether there's time to ask them.
pub proof fn quiet_costs_no_time(policy: Policy, plan: Plan, is_to_neighbor: Bool, now: Time) {
  claim match (Policy { ..policy, quiet: [] }).expiry(plan, is_to_neighbor, now) {
    some(usual) => policy.expiry(plan, is_to_neighbor, now) is some(expires) and expires >= usual
    none => policy.expiry(plan, is_to_neighbor, now) is none
  }
}

// A question that's put off leaves at least half of the time that isn't quiet, so that others can
// be asked if its client stays silent.
pub proof fn putting_off_leaves_half(policy: Policy, plan: Plan, is_to_neighbor: Bool, now: Time) {
  claim if policy.expiry(plan, is_to_neighbor, now) is some(expires) {
    (Policy { ..policy, quiet: [] }).expiry(plan, is_to_neighbor, now) == expires
      or counted(policy.quiet, now, expires) <= policy.half_of_time(plan, is_to_neighbor, now)
  }
}
