// Finds the waiting client who best fills a gap, moving one neighbor if that's what it takes.

must only panic explicitly

import ./calendar { Booking, BookingId, Calendar, Move, part_decides_move, part_decides_visit }
import ./obstacles { Obstacles, Surroundings, obstacles_decide }
import ./plan { Plan, Policy, Request }
import ./room {
  Hold, Stretch, are_promised_by, crowded_stretches, fits_among, is_crowding_of, is_never_elsewhere,
  promised_during,
}
import ./visit { DaySeconds, Span, Time, Visit, minute, steps_around }

// A time that was passed up. No visit that overlaps it is offered for this request.
pub data PassedUp { request: Request, span: Span }

pub data Search {
  // The visit that was canceled.
  gap: Visit,
  // Every visit that was canceled, since nobody is offered a time that they gave up.
  canceled: [Visit],
  // What the other gaps' open questions would change.
  held: [Hold],
  // The plans of this gap's open questions. If there are any, the search is for an extra offer.
  rivals: [Plan] = [],
  // The bookings whose clients have been asked to move. They aren't asked again.
  asked: [BookingId] = [],
  // The moves that their clients have said yes to.
  agreed: [Move] = [],
  // The times with the gap's stylist that were passed up.
  passed_up: [PassedUp] = [],
  policy: Policy,
  now: Time,
}

// One move, or none, and what it costs.
type Layout {
  move: Move? = none,
  must_ask: Bool = false,
  // It's 0 for no move, 1 for one that's agreed, and otherwise the seconds that it moves by.
  bother: Int = 0,
  // The seconds of the stylist's work that the move takes out of the gap. It may be negative.
  work_lost: i32 = 0,
}

// A booking that could be in someone's way, with a layout for each move that it could make.
type Neighbor { id: BookingId, span: Span, layouts: List<Layout> }

// What's worked out once for a gap, and used for every request.
type Setting {
  // Any visit that touches the gap is inside this.
  reach: Span,
  // The stylist's part of the calendar, near the gap.
  own: Calendar,
  promised: List<Visit>,
  crowded: List<Stretch>,
  neighbors: List<Neighbor>,
  // The most seconds of work that a rival adds to the gap.
  rival_work: i32,
}

// Returns whether a plan that adds this much work is worth a question. An extra offer adds three
// quarters as much as any rival, so a trim can't beat a coloring.
fn Setting.is_enough(self, work: Int) -> Bool {
  work > 0 and work >= (3 * Int(@rival_work)).ceil_div(4)
}

// A plan, and the seconds of work that it adds to the gap.
type Candidate { plan: Plan, work: Size, must_ask: Bool, bother: Int }

// Returns the plan that puts the most work into the gap. In a tie, it's one that can be offered
// without asking a neighbor, and then the one for the earlier request.
pub fn Search.best_plan(self, calendar: Calendar, requests: [Request]) -> Plan? {
  claim if result is some(plan) { @is_fresh(plan) and @competes(plan) }
  claim if result is some(plan) { calendar.fits(plan.visit(), plan.move, @held) }
  claim if result is some(plan) { requests.has(plan.request) and @suits(plan) }
  claim if result is some(plan) and plan.move is some(move) {
    @may_use(move) and not calendar.fits(plan.visit(), none, @held)
  }

  suited = requests.filter(request => @is_worth_trying(request))
  longest = try suited.map(request => request.service.seconds()).max()

  reach = @reach(longest)
  nearby = calendar.during(reach)
  plan = try @best_among(suited, calendar, nearby, reach)
  prove plan.fills(@gap)

  // So the bookings that the search didn't look at can't be in its way.
  prove plan.visit().is_inside(reach)
  proof part_decides_visit(nearby, calendar, reach, plan.visit(), plan.move, @held)
  proof part_decides_visit(nearby, calendar, reach, plan.visit(), none, @held)
  plan
}

// Returns false if the request isn't for the gap's stylist. It also does if the client couldn't get
// there before the gap ends, or has passed all of it up. Those two only save time, since `best_for`
// would refuse each start.
fn Search.is_worth_trying(self, request: Request) -> Bool {
  gap = @gap.span()
  request.stylists.has(@gap.stylist)
    and @now + request.travel * minute < gap.end
    and not @passed_up.any(passed => passed.span.contains(gap) and passed.request == request)
}

// Returns the time that a visit of this length is inside, if it touches the gap.
fn Search.reach(self, seconds: DaySeconds) -> Span {
  Span { start: @gap.start - seconds, end: @gap.span().end + seconds }
}

// Returns the best plan for these requests, going by the nearby bookings alone.
fn Search.best_among(
  self,
  suited: [Request],
  calendar: Calendar,
  nearby: Calendar,
  reach: Span,
) -> Plan? {
  proved require nearby.is_part_of(calendar, reach)
  proved require every request in suited { @is_within_reach(request, reach) }
  claim if result is some(plan) {
    any request in suited { @is_for(request, calendar, nearby, plan) }
  }

  setting = @setting(suited, calendar, nearby, reach)
  candidates = suited.filter_map(request => @best_for(request, setting, calendar, nearby))
  best = try candidates.min_by(candidate => (-candidate.work, candidate.must_ask))
  best.plan
}

// The plan is with the gap's stylist, at a time that wasn't passed up.
pub spec fn Search.is_fresh(self, plan: Plan) -> Bool {
  plan.stylist == @gap.stylist and every passed in @passed_up {
    passed.request != plan.request or not passed.span.overlaps(plan.visit().span())
  }
}

// The plan couldn't be booked along with any of the rivals.
pub spec fn Search.competes(self, plan: Plan) -> Bool {
  opaque
  every rival in @rivals { plan.needs_hands_of(rival) }
}

// The visit helps to fill the gap, at a time that the client wants and hasn't given up.
pub spec fn Search.suits(self, plan: Plan) -> Bool {
  opaque
  plan.is_wanted() and is_never_elsewhere(plan.visit(), @canceled) and plan.fills(@gap)
}

// The move is slight, and its client has agreed to it or may be asked.
pub spec fn Search.may_use(self, move: Move) -> Bool {
  opaque
  @policy.is_slight(move)
    and is_never_elsewhere(move.visit(), @canceled)
    and (@agreed.has(move)
      or @rivals.is_empty() and move.booking.may_ask and not @asked.has(move.booking.id))
}

fn Search.setting(
  self,
  suited: [Request],
  calendar: Calendar,
  nearby: Calendar,
  reach: Span,
) -> Setting {
  proved require nearby.is_part_of(calendar, reach)
  claim result.reach == reach and @is_setting_of(result, calendar, nearby)

  crowded = crowded_stretches(nearby.visits_after(none), @held, nearby.chairs, reach)
  neighbors = nearby.bookings
    .filter(booking => @may_hinder(booking.visit, suited, crowded))
    .map(booking => @neighbor(booking, calendar))
  prove every booking in nearby.bookings {
    if calendar.has_exactly(booking) { nearby.has_exactly(booking) }
  } by {
    prove nearby.bookings.count(other => other.id == booking.id)
      <= calendar.bookings.count(other => other.id == booking.id)
  }

  Setting {
    reach,
    own: nearby.of_stylist(@gap.stylist),
    promised: promised_during(@held, reach),
    crowded,
    neighbors,
    rival_work: @rivals.map(rival => @work_added_by(rival)).max() else 0,
  }
}

// Returns whether the booked visit could keep anyone from the stylist's hands or from a chair, or
// be in its own client's way.
fn Search.may_hinder(self, booked: Visit, suited: [Request], crowded: [Stretch]) -> Bool {
  span = booked.span()
  booked.stylist == @gap.stylist
    or crowded.any(stretch => stretch.free <= 0 and stretch.span.overlaps(span))
    or suited.any(
      request => request.client == booked.client
        and @reach(request.service.seconds()).overlaps(span)
    )
}

fn Search.neighbor(self, booking: Booking, calendar: Calendar) -> Neighbor {
  claim every layout in result.layouts {
    layout.move is some(move)
      and move.booking == booking
      and @may_use(move)
      and calendar.fits_move(move, @held)
  }

  layouts = @moves_of(booking, calendar).map(move => {
    must_ask = not @agreed.has(move)
    Layout {
      move,
      must_ask,
      bother: if must_ask { (move.start - move.booking.visit.start).abs() } else { 1 },
      work_lost: @work_lost_by(move),
    }
  })

  Neighbor { id: booking.id, span: booking.visit.span(), layouts }
}

spec fn Search.is_setting_of(self, setting: Setting, calendar: Calendar, nearby: Calendar) -> Bool {
  every shift in setting.own.shifts { nearby.shifts.has(shift) }
    and is_crowding_of(
      setting.crowded,
      nearby.booked_after(none),
      @held,
      nearby.chairs,
      setting.reach,
    )
    and are_promised_by(setting.promised, @held, setting.reach)
    and every neighbor in setting.neighbors {
      every layout in neighbor.layouts { @is_sound(layout, calendar, nearby) }
    }
}

// The layout moves a nearby booking, in a way that may be used and has room.
spec fn Search.is_sound(self, layout: Layout, calendar: Calendar, nearby: Calendar) -> Bool {
  opaque
  layout.move is some(move)
    and nearby.has_exactly(move.booking)
    and @may_use(move)
    and calendar.fits_move(move, @held)
}

// The request is for the gap's stylist, and any of its visits that touch the gap are inside
// `reach`.
spec fn Search.is_within_reach(self, request: Request, reach: Span) -> Bool {
  request.stylists.has(@gap.stylist) and reach.contains(@reach(request.service.seconds()))
}

// Returns the slight moves that this booking has room and time for, and has agreed to or may be
// asked for.
fn Search.moves_of(self, booking: Booking, calendar: Calendar) -> List<Move> {
  claim every move in result { move.booking == booking and @may_use(move) }
  claim every move in result { calendar.fits_move(move, @held) }

  may_ask = @rivals.is_empty() and booking.may_ask and not @asked.has(booking.id)
  limit = @policy.max_move * minute
  moves = steps_around(booking.visit.start, limit, limit, @policy.step)
    .filter(start => start != booking.visit.start)
    .map(start => Move { booking, start })
    .filter(move => (may_ask or @agreed.has(move)) and not @was_given_up(move.visit()))
    .filter(move => move.time_left(@now) >= @policy.notice(not @agreed.has(move)))
  if moves.is_empty() or not calendar.has_exactly(booking) { return [] }

  reach = Span { start: booking.visit.start - limit, end: booking.visit.span().end + limit }
  around = calendar.during(reach)
  allowed = moves.filter(move => around.allows_move(move, @held))
  prove every move in allowed { calendar.fits_move(move, @held) } by {
    part_decides_move(around, calendar, reach, move, @held)
  }

  allowed
}

// Returns the plan for this request that bothers a neighbor least, and then puts the most work into
// the gap. In a tie it's the earliest, which leaves the rest of the gap in one piece.
fn Search.best_for(
  self,
  request: Request,
  setting: Setting,
  calendar: Calendar,
  nearby: Calendar,
) -> Candidate? {
  proved require @is_within_reach(request, setting.reach), @is_setting_of(setting, calendar, nearby)
  claim if result is some(found) { @is_for(request, calendar, nearby, found.plan) }

  bookings = nearby.bookings.filter(
    booking => booking.visit.client == request.client or booking.visit.stylist == @gap.stylist
  )
  around = Surroundings { bookings, promised: setting.promised, crowded: setting.crowded }
  starts = steps_around(@gap.start, request.service.seconds(), @gap.service.seconds(), @policy.step)
  unwanted = @passed_up.filter(passed => passed.request == request).map(passed => passed.span)
  var best: Candidate? = none
  var visit = Visit { ..@gap, client: request.client, service: request.service }
  for start in starts {
    invariant if best is some(found) { @is_for(request, calendar, nearby, found.plan) }

    time_left = request.time_left(start, @now)
    if time_left < @policy.notice(false) { continue }

    visit.start = start
    own_work = @work_in_gap(visit)
    is_wanted = own_work > 0 and request.is_free_for(visit) and not @was_given_up(visit)
    if not is_wanted or not setting.own.is_in_shift(visit) { continue }

    span = visit.span()
    if unwanted.any(other => other.overlaps(span)) { continue }

    if not @rivals.all(
      rival => rival.stylist == visit.stylist and visit.is_hands_on_with(rival.visit())
    ) {
      continue
    }

    obstacles = around.obstacles_to(visit) else continue
    layout = if obstacles.leave_room(visit, none) {
      Layout {}
    } else {
      // No move beats a plan that needs none.
      if best?.bother == 0 { continue }
      @best_move(visit, obstacles, time_left, setting) else continue
    }

    work = own_work - layout.work_lost
    if not setting.is_enough(work) { continue }
    if best is some(found) and (layout.bother, -work) >= (found.bother, -found.work) { continue }

    proof obstacles_decide(around, obstacles, visit, none, nearby, @held)
    proof obstacles_decide(around, obstacles, visit, layout.move, nearby, @held)
    plan = Plan { request, stylist: @gap.stylist, start, move: layout.move }
    best = Candidate { plan, work, must_ask: layout.must_ask, bother: layout.bother }
  }

  best
}

// Returns the move that makes room for the visit with the least bother, and then the least work
// lost. It has to leave enough work in the gap, and the client enough of their `time_left`.
fn Search.best_move(
  self,
  visit: Visit,
  obstacles: Obstacles,
  time_left: Int,
  setting: Setting,
) -> Layout? {
  claim if result is some(layout) {
    obstacles.leave_room(visit, layout.move)
      and any neighbor in setting.neighbors { neighbor.layouts.has(layout) }
  }

  if not obstacles.may_yield_to_a_move(@policy.max_move * minute) { return none }

  own_work = @work_in_gap(visit)
  var best: Layout? = none
  for neighbor in setting.neighbors {
    if not obstacles.may_yield_to(neighbor.id, neighbor.span) { continue }
    for layout in neighbor.layouts {
      if best is some(found)
          and (layout.bother, layout.work_lost) >= (found.bother, found.work_lost) {
        continue
      }

      is_useful = setting.is_enough(own_work - layout.work_lost)
        and time_left >= @policy.notice(layout.must_ask)
      if is_useful and obstacles.leave_room(visit, layout.move) { best = layout }
    }
  }

  best
}

spec fn Search.is_for(
  self,
  request: Request,
  calendar: Calendar,
  nearby: Calendar,
  plan: Plan,
) -> Bool {
  plan.request == request
    and @is_fresh(plan)
    and @competes(plan)
    and @suits(plan)
    and nearby.has_shift_for(plan.visit())
    and fits_among(plan.visit(), nearby.booked_after(plan.move), @held, nearby.chairs)
    and (plan.move is none
      or not fits_among(plan.visit(), nearby.booked_after(none), @held, nearby.chairs))
    and if plan.move is some(move) { @may_use(move) and calendar.fits_move(move, @held) }
}

fn Search.work_in_gap(self, visit: Visit) -> DaySeconds {
  if visit.stylist == @gap.stylist { visit.work_during(@gap.span()) } else { 0 }
}

fn Search.work_lost_by(self, move: Move) -> i32 {
  i32(@work_in_gap(move.booking.visit) - @work_in_gap(move.visit()))
}

fn Search.work_added_by(self, plan: Plan) -> i32 {
  move = plan.move else return i32(@work_in_gap(plan.visit()))
  i32(@work_in_gap(plan.visit()) - @work_lost_by(move))
}

fn Search.was_given_up(self, visit: Visit) -> Bool {
  claim result == not is_never_elsewhere(visit, @canceled)

  @canceled.any(gap => gap.client == visit.client and gap.overlaps(visit))
}
