// Finds the waiting client who best fills a gap, moving one neighbor if that's what it takes.

must only panic explicitly

import ./calendar { Booking, BookingId, Calendar, Move, part_decides_move, part_decides_visit }
import ./plan { Plan, Policy, Request }
import ./room { Hold, filling_times, fits_among, has_room, is_never_elsewhere }
import ./visit { DaySeconds, Span, Time, Visit, minute, steps_around }

// A time that was passed up. No visit that overlaps it is offered for this request.
pub data PassedUp { request: Request, span: Span }

pub data Search {
  // The visit that was canceled.
  gap: Visit,
  // Every visit that was canceled, since nobody is offered a time that they gave up.
  canceled: [Visit],
  // What the open questions would change.
  held: [Hold],
  // The bookings whose clients have been asked to move. They aren't asked again.
  asked: [BookingId] = [],
  // The moves that their clients have said yes to.
  agreed: [Move] = [],
  // The times with the gap's stylist that were passed up.
  passed_up: [PassedUp] = [],
  policy: Policy,
  now: Time,
}

// How the calendar would look after one move, or after none.
type Layout {
  move: Move?,
  must_ask: Bool,
  // It's 0 for no move, 1 for one that's agreed, and otherwise the seconds that it moves by.
  bother: Int,
  // The seconds of the stylist's work that the move takes out of the gap. It may be negative.
  work_lost: i32,
  visits: List<Visit>,
}

// Returns whether the layout moves each of these bookings, and frees a chair at each of these
// times. It's a quick way to skip most layouts, and `has_room` has the last word.
fn Layout.clears(self, in_the_way: [BookingId], full_at: [Int]) -> Bool {
  move = @move else return in_the_way.is_empty() and full_at.is_empty()
  if in_the_way.any(id => id != move.booking.id) { return false }

  before = move.booking.visit.span()
  after = Span { start: move.start, end: move.start + move.booking.visit.service.seconds() }
  full_at.all(time => before.has(time) and not after.has(time))
}

// What's worked out once for a gap, and used for every request.
type Setting {
  // The stylist's part of the calendar, near the gap.
  own: Calendar,
  // When someone takes the last chair.
  full_at: List<Int>,
  layouts: List<Layout>,
}

// A plan, and the seconds of work that it adds to the gap.
type Candidate { plan: Plan, work: Size, must_ask: Bool, bother: Int }

// Returns the plan that puts the most work into the gap. In a tie, it's one that can be offered
// without asking a neighbor, and then the one for the earlier request.
pub fn Search.best_plan(self, calendar: Calendar, requests: [Request]) -> Plan? {
  claim if result is some(plan) { @is_fresh(plan) }
  claim if result is some(plan) { calendar.fits(plan.visit(), plan.move, @held) }
  claim if result is some(plan) { requests.has(plan.request) and @suits(plan) }
  claim if result is some(plan) and plan.move is some(move) { @may_use(move) }

  suited = requests.filter(request => request.stylists.has(@gap.stylist))
  longest = try suited.map(request => request.service.seconds()).max()

  // Any visit that touches the gap is inside this.
  reach = Span { start: @gap.start - longest, end: @gap.span().end + longest }
  nearby = calendar.during(reach)
  setting = @setting(calendar, nearby)

  candidates = suited.filter_map(request => @best_for(request, setting))
  best = try candidates.min_by(candidate => (-candidate.work, candidate.must_ask))
  prove any request in suited { @is_for(request, setting, best.plan) }
  prove @is_for(best.plan.request, setting, best.plan)
  prove best.plan.request.service.seconds() <= longest
  prove best.plan.fills(@gap)

  // So the bookings that the search didn't look at can't be in its way.
  prove best.plan.visit().is_inside(reach)
  proof part_decides_visit(nearby, calendar, reach, best.plan.visit(), best.plan.move, @held)
  best.plan
}

// The plan is with the gap's stylist, at a time that wasn't passed up.
pub spec fn Search.is_fresh(self, plan: Plan) -> Bool {
  plan.stylist == @gap.stylist and every passed in @passed_up {
    passed.request != plan.request or not passed.span.overlaps(plan.visit().span())
  }
}

// The visit helps to fill the gap, at a time that the client wants and hasn't given up.
pub spec fn Search.suits(self, plan: Plan) -> Bool {
  opaque
  plan.is_wanted() and is_never_elsewhere(plan.visit(), @canceled) and plan.fills(@gap)
}

// The move is slight, and its client has agreed to it or may be asked.
pub spec fn Search.may_use(self, move: Move) -> Bool {
  opaque
  @policy.is_slight(move)
    and is_never_elsewhere(move.visit(), @canceled)
    and (@agreed.has(move) or move.booking.may_ask and not @asked.has(move.booking.id))
}

fn Search.setting(self, calendar: Calendar, nearby: Calendar) -> Setting {
  claim every layout in result.layouts {
    if layout.move is some(move) { @may_use(move) }
  }

  claim every layout in result.layouts {
    layout.visits == nearby.booked_after(layout.move)
      and if layout.move is some(move) { calendar.fits_move(move, @held) }
  }

  claim result.own.chairs == nearby.chairs
  claim every shift in result.own.shifts { nearby.shifts.has(shift) }

  visits = nearby.visits_after(none)
  full_at = filling_times(visits, @held, nearby.chairs)

  // Another stylist's client can only help by freeing a chair.
  neighbors = nearby.bookings.filter(
    booking => booking.visit.stylist == @gap.stylist
      or full_at.any(time => booking.visit.span().has(time))
  )

  var layouts: List<Layout> = [
    Layout { move: none, must_ask: false, bother: 0, work_lost: 0, visits },
  ]
  for move in neighbors.flat_map(booking => @moves_of(booking, calendar)) {
    must_ask = not @agreed.has(move)
    layouts.push(Layout {
      move,
      must_ask,
      bother: if must_ask { (move.start - move.booking.visit.start).abs() } else { 1 },
      work_lost: i32(@work_in_gap(move.booking.visit) - @work_in_gap(move.visit())),
      visits: nearby.visits_after(move),
    })
  }

  Setting { own: nearby.of_stylist(@gap.stylist), full_at, layouts }
}

// Returns the slight moves that this booking has room for, and has agreed to or may be asked for.
fn Search.moves_of(self, booking: Booking, calendar: Calendar) -> List<Move> {
  claim every move in result { @may_use(move) }
  claim every move in result { calendar.fits_move(move, @held) }

  may_ask = booking.may_ask and not @asked.has(booking.id)
  limit = @policy.max_move * minute
  moves = steps_around(booking.visit.start, limit, limit, @policy.step)
    .filter(start => start != booking.visit.start)
    .map(start => Move { booking, start })
    .filter(move => (may_ask or @agreed.has(move)) and not @was_given_up(move.visit()))
  if moves.is_empty() or not calendar.has_exactly(booking) { return [] }

  reach = Span { start: booking.visit.start - limit, end: booking.visit.span().end + limit }
  around = calendar.during(reach)
  allowed = moves.filter(move => around.allows_move(move, @held))
  prove every move in allowed { calendar.fits_move(move, @held) } by {
    part_decides_move(around, calendar, reach, move, @held)
  }

  allowed
}

// Returns the plan for this request that bothers a neighbor least, and then puts the most work into
// the gap. In a tie it's the earliest, which leaves the rest of the gap in one piece.
fn Search.best_for(self, request: Request, setting: Setting) -> Candidate? {
  proved require request.stylists.has(@gap.stylist)
  claim if result is some(found) { @is_for(request, setting, found.plan) }

  starts = steps_around(@gap.start, request.service.seconds(), @gap.service.seconds(), @policy.step)
  unwanted = @passed_up.filter(passed => passed.request == request).map(passed => passed.span)
  var best: Candidate? = none
  var visit = Visit { ..@gap, client: request.client, service: request.service }
  for start in starts {
    invariant if best is some(found) { @is_for(request, setting, found.plan) }

    visit.start = start
    own_work = @work_in_gap(visit)
    is_wanted = own_work > 0 and request.is_free_for(visit) and not @was_given_up(visit)
    if not is_wanted or not setting.own.is_in_shift(visit) { continue }

    span = visit.span()
    if unwanted.any(other => other.overlaps(span)) { continue }

    full_at = setting.full_at.filter(time => span.has(time))
    in_the_way = setting.own.bookings.filter_map(
      booking => if visit.is_hands_on_with(booking.visit) { booking.id } else { none }
    )

    if not @one_move_could_clear(in_the_way, full_at) { continue }

    for layout in setting.layouts {
      invariant if best is some(found) { @is_for(request, setting, found.plan) }

      if not layout.clears(in_the_way, full_at) { continue }

      // A move is no help if it takes as much work out of the gap as it lets in.
      work = own_work - layout.work_lost
      if work <= 0 { continue }
      if best is some(found) and (layout.bother, -work) >= (found.bother, -found.work) { continue }
      if not has_room(visit, layout.visits, @held, setting.own.chairs) { continue }

      plan = Plan { request, stylist: @gap.stylist, start, move: layout.move }
      if @policy.time_for_question(plan, layout.must_ask, @now) is none { continue }
      best = Candidate { plan, work, must_ask: layout.must_ask, bother: layout.bother }
    }
  }

  best
}

// Returns false if no layout could clear all of this, which saves trying each. A move takes just
// one booking out of the way, and frees a chair only for as long as it moves by.
fn Search.one_move_could_clear(self, in_the_way: [BookingId], full_at: [Int]) -> Bool {
  if in_the_way.size > 1 { return false }
  first = full_at.min() else return true
  full_at.all(time => i128(time) - i128(first) < i128(@policy.max_move * minute))
}

spec fn Search.is_for(self, request: Request, setting: Setting, plan: Plan) -> Bool {
  plan.request == request
    and @is_fresh(plan)
    and @suits(plan)
    and setting.own.has_shift_for(plan.visit())
    and any layout in setting.layouts {
      layout.move == plan.move
        and fits_among(plan.visit(), layout.visits, @held, setting.own.chairs)
    }
}

fn Search.work_in_gap(self, visit: Visit) -> DaySeconds {
  if visit.stylist == @gap.stylist { visit.work_during(@gap.span()) } else { 0 }
}

fn Search.was_given_up(self, visit: Visit) -> Bool {
  claim result == not is_never_elsewhere(visit, @canceled)

  @canceled.any(gap => gap.client == visit.client and gap.overlaps(visit))
}
