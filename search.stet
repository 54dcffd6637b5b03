// Finds the waiting client who best fills a gap, moving one neighbor if that's what it takes.

must only panic explicitly

import ./calendar { Booking, BookingId, Calendar, Move, part_decides_move, part_decides_visit }
import ./plan { Plan, Policy, Request }
import ./room { Hold, filling_times, fits_among, has_room, is_never_elsewhere }
import ./visit { DaySeconds, Span, Time, Visit, minute, steps_around }

// A time that was passed up. No visit that overlaps it is offered for this request.
pub data PassedUp { request: Request, span: Span }

pub data Search {
  // The visit that was canceled.
  gap: Visit,
  // Every visit that was canceled, since nobody is offered a time that they gave up.
  canceled: [Visit],
  // What the other gaps' open questions would change.
  held: [Hold],
  // The plans of this gap's open questions. If there are any, the search is for an extra offer.
  rivals: [Plan] = [],
  // The bookings whose clients have been asked to move. They aren't asked again.
  asked: [BookingId] = [],
  // The moves that their clients have said yes to.
  agreed: [Move] = [],
  // The times with the gap's stylist that were passed up.
  passed_up: [PassedUp] = [],
  policy: Policy,
  now: Time,
}

// How the calendar would look after one move, or after none.
type Layout {
  move: Move?,
  must_ask: Bool,
  // It's 0 for no move, 1 for one that's agreed, and otherwise the seconds that it moves by.
  bother: Int,
  // The seconds of the stylist's work that the move takes out of the gap. It may be negative.
  work_lost: i32,
  visits: List<Visit>,
}

// Returns whether the layout moves each of these bookings, and frees a chair at each of these
// times. It's a quick way to skip most layouts, and `has_room` has the last word.
fn Layout.clears(self, in_the_way: [BookingId], full_at: [Int]) -> Bool {
  move = @move else return in_the_way.is_empty() and full_at.is_empty()
  if in_the_way.any(id => id != move.booking.id) { return false }

  before = move.booking.visit.span()
  after = Span { start: move.start, end: move.start + move.booking.visit.service.seconds() }
  full_at.all(time => before.has(time) and not after.has(time))
}

// What's worked out once for a gap, and used for every request.
type Setting {
  // The stylist's part of the calendar, near the gap.
  own: Calendar,
  // When someone takes the last chair.
  full_at: List<Int>,
  layouts: List<Layout>,
  // The nearby bookings that no layout moves, since each can only be in its own client's way.
  bystanders: List<Booking>,
  // The most seconds of work that a rival adds to the gap.
  rival_work: i32,
}

// A plan, and the seconds of work that it adds to the gap.
type Candidate { plan: Plan, work: Size, must_ask: Bool, bother: Int }

// Returns the plan that puts the most work into the gap. In a tie, it's one that can be offered
// without asking a neighbor, and then the one for the earlier request.
pub fn Search.best_plan(self, calendar: Calendar, requests: [Request]) -> Plan? {
  claim if result is some(plan) { @is_fresh(plan) and @competes(plan) }
  claim if result is some(plan) { calendar.fits(plan.visit(), plan.move, @held) }
  claim if result is some(plan) { requests.has(plan.request) and @suits(plan) }
  claim if result is some(plan) and plan.move is some(move) {
    @may_use(move) and not calendar.fits(plan.visit(), none, @held)
  }

  suited = requests.filter(request => request.stylists.has(@gap.stylist))
  longest = try suited.map(request => request.service.seconds()).max()

  // Any visit that touches the gap is inside this.
  reach = Span { start: @gap.start - longest, end: @gap.span().end + longest }
  nearby = calendar.during(reach)
  plan = try @best_among(suited, calendar, nearby)
  prove plan.fills(@gap)

  // So the bookings that the search didn't look at can't be in its way.
  prove plan.visit().is_inside(reach)
  proof part_decides_visit(nearby, calendar, reach, plan.visit(), plan.move, @held)
  proof part_decides_visit(nearby, calendar, reach, plan.visit(), none, @held)
  plan
}

// Returns the best plan for these requests, going by the nearby bookings alone.
fn Search.best_among(self, suited: [Request], calendar: Calendar, nearby: Calendar) -> Plan? {
  proved require every request in suited { request.stylists.has(@gap.stylist) }
  claim if result is some(plan) {
    any request in suited { @is_for(request, calendar, nearby, plan) }
  }

  setting = @setting(calendar, nearby)
  candidates = suited.filter_map(request => @best_for(request, setting, calendar, nearby))
  best = try candidates.min_by(candidate => (-candidate.work, candidate.must_ask))
  best.plan
}

// The plan is with the gap's stylist, at a time that wasn't passed up.
pub spec fn Search.is_fresh(self, plan: Plan) -> Bool {
  plan.stylist == @gap.stylist and every passed in @passed_up {
    passed.request != plan.request or not passed.span.overlaps(plan.visit().span())
  }
}

// The plan couldn't be booked along with any of the rivals.
pub spec fn Search.competes(self, plan: Plan) -> Bool {
  opaque
  every rival in @rivals { plan.needs_hands_of(rival) }
}

// The visit helps to fill the gap, at a time that the client wants and hasn't given up.
pub spec fn Search.suits(self, plan: Plan) -> Bool {
  opaque
  plan.is_wanted() and is_never_elsewhere(plan.visit(), @canceled) and plan.fills(@gap)
}

// The move is slight, and its client has agreed to it or may be asked.
pub spec fn Search.may_use(self, move: Move) -> Bool {
  opaque
  @policy.is_slight(move)
    and is_never_elsewhere(move.visit(), @canceled)
    and (@agreed.has(move)
      or @rivals.is_empty() and move.booking.may_ask and not @asked.has(move.booking.id))
}

fn Search.setting(self, calendar: Calendar, nearby: Calendar) -> Setting {
  claim @is_setting_of(result, calendar, nearby)

  visits = nearby.visits_after(none)
  full_at = filling_times(visits, @held, nearby.chairs)

  // These are the bookings that could keep anyone from the stylist's hands or from a chair.
  var neighbors = List<Booking>(), bystanders = List<Booking>()
  for booking in nearby.bookings {
    if booking.visit.stylist == @gap.stylist
        or full_at.any(time => booking.visit.span().has(time)) {
      neighbors.push(booking)
    } else {
      bystanders.push(booking)
    }
  }

  var layouts: List<Layout> = [
    Layout { move: none, must_ask: false, bother: 0, work_lost: 0, visits },
  ]
  layouts.append(@layouts_moving(neighbors, calendar, nearby))
  rival_work = @rivals.map(rival => @work_added_by(rival)).max() else 0
  Setting { own: nearby.of_stylist(@gap.stylist), full_at, layouts, bystanders, rival_work }
}

// Returns a layout for each move that one of these bookings could make.
fn Search.layouts_moving(
  self,
  bookings: [Booking],
  calendar: Calendar,
  nearby: Calendar,
) -> List<Layout> {
  claim every layout in result { @is_sound(layout, calendar, nearby) }

  bookings.flat_map(booking => @moves_of(booking, calendar)).map(move => {
    must_ask = not @agreed.has(move)
    Layout {
      move,
      must_ask,
      bother: if must_ask { (move.start - move.booking.visit.start).abs() } else { 1 },
      work_lost: @work_lost_by(move),
      visits: nearby.visits_after(move),
    }
  })
}

spec fn Search.is_setting_of(self, setting: Setting, calendar: Calendar, nearby: Calendar) -> Bool {
  every layout in setting.layouts { @is_sound(layout, calendar, nearby) }
    and setting.own.chairs == nearby.chairs
    and every shift in setting.own.shifts { nearby.shifts.has(shift) }
}

// The layout shows the nearby bookings after its move, which may be used and has room.
spec fn Search.is_sound(self, layout: Layout, calendar: Calendar, nearby: Calendar) -> Bool {
  layout.visits == nearby.booked_after(layout.move)
    and if layout.move is some(move) { @may_use(move) and calendar.fits_move(move, @held) }
}

// Returns the slight moves that this booking has room for, and has agreed to or may be asked for.
fn Search.moves_of(self, booking: Booking, calendar: Calendar) -> List<Move> {
  claim every move in result { @may_use(move) }
  claim every move in result { calendar.fits_move(move, @held) }

  may_ask = @rivals.is_empty() and booking.may_ask and not @asked.has(booking.id)
  limit = @policy.max_move * minute
  moves = steps_around(booking.visit.start, limit, limit, @policy.step)
    .filter(start => start != booking.visit.start)
    .map(start => Move { booking, start })
    .filter(move => (may_ask or @agreed.has(move)) and not @was_given_up(move.visit()))
  if moves.is_empty() or not calendar.has_exactly(booking) { return [] }

  reach = Span { start: booking.visit.start - limit, end: booking.visit.span().end + limit }
  around = calendar.during(reach)
  allowed = moves.filter(move => around.allows_move(move, @held))
  prove every move in allowed { calendar.fits_move(move, @held) } by {
    part_decides_move(around, calendar, reach, move, @held)
  }

  allowed
}

// Returns the plan for this request that bothers a neighbor least, and then puts the most work into
// the gap. In a tie it's the earliest, which leaves the rest of the gap in one piece.
fn Search.best_for(
  self,
  request: Request,
  setting: Setting,
  calendar: Calendar,
  nearby: Calendar,
) -> Candidate? {
  proved require request.stylists.has(@gap.stylist), @is_setting_of(setting, calendar, nearby)
  claim if result is some(found) { @is_for(request, calendar, nearby, found.plan) }

  // The client's own bookings may have to move, whichever stylist they're with.
  booked = setting.bystanders.filter(booking => booking.visit.client == request.client)
  personal = @layouts_moving(booked, calendar, nearby)
  usable: [[Layout]; 2] = [setting.layouts, personal]

  starts = steps_around(@gap.start, request.service.seconds(), @gap.service.seconds(), @policy.step)
  unwanted = @passed_up.filter(passed => passed.request == request).map(passed => passed.span)
  var best: Candidate? = none
  var visit = Visit { ..@gap, client: request.client, service: request.service }
  for start in starts {
    invariant if best is some(found) { @is_for(request, calendar, nearby, found.plan) }

    visit.start = start
    own_work = @work_in_gap(visit)
    is_wanted = own_work > 0 and request.is_free_for(visit) and not @was_given_up(visit)
    if not is_wanted or not setting.own.is_in_shift(visit) { continue }

    span = visit.span()
    if unwanted.any(other => other.overlaps(span)) { continue }

    if not @rivals.all(
      rival => rival.stylist == visit.stylist and visit.is_hands_on_with(rival.visit())
    ) {
      continue
    }

    full_at = setting.full_at.filter(time => span.has(time))
    in_the_way = setting.own.bookings.filter_map(
      booking => if visit.is_hands_on_with(booking.visit) { booking.id } else { none }
    )

    if not @one_move_could_clear(in_the_way, full_at) { continue }

    for layouts in usable {
      invariant if best is some(found) { @is_for(request, calendar, nearby, found.plan) }

      for layout in layouts {
        invariant if best is some(found) { @is_for(request, calendar, nearby, found.plan) }

        if not layout.clears(in_the_way, full_at) { continue }

        // A move is no help if it takes as much work out of the gap as it lets in.
        work = own_work - layout.work_lost
        if work <= 0 { continue }

        // An extra offer adds three quarters as much as any rival, so a trim can't beat a coloring.
        if 4 * work < 3 * Int(setting.rival_work) { continue }
        if best is some(found) and (layout.bother, -work) >= (found.bother, -found.work) {
          continue
        }

        if not has_room(visit, layout.visits, @held, setting.own.chairs) { continue }
        if layout.move is not none and nearby.allows(visit, none, @held) { continue }

        plan = Plan { request, stylist: @gap.stylist, start, move: layout.move }
        if @policy.time_for_question(plan, layout.must_ask, @now) is none { continue }
        best = Candidate { plan, work, must_ask: layout.must_ask, bother: layout.bother }
      }
    }
  }

  best
}

// Returns false if no layout could clear all of this, which saves trying each. A move takes just
// one booking out of the way, and frees a chair only for as long as it moves by.
fn Search.one_move_could_clear(self, in_the_way: [BookingId], full_at: [Int]) -> Bool {
  if in_the_way.size > 1 { return false }
  first = full_at.min() else return true
  full_at.all(time => i128(time) - i128(first) < i128(@policy.max_move * minute))
}

spec fn Search.is_for(
  self,
  request: Request,
  calendar: Calendar,
  nearby: Calendar,
  plan: Plan,
) -> Bool {
  plan.request == request
    and @is_fresh(plan)
    and @competes(plan)
    and @suits(plan)
    and nearby.has_shift_for(plan.visit())
    and fits_among(plan.visit(), nearby.booked_after(plan.move), @held, nearby.chairs)
    and (plan.move is none
      or not fits_among(plan.visit(), nearby.booked_after(none), @held, nearby.chairs))
    and if plan.move is some(move) { @may_use(move) and calendar.fits_move(move, @held) }
}

fn Search.work_in_gap(self, visit: Visit) -> DaySeconds {
  if visit.stylist == @gap.stylist { visit.work_during(@gap.span()) } else { 0 }
}

fn Search.work_lost_by(self, move: Move) -> i32 {
  i32(@work_in_gap(move.booking.visit) - @work_in_gap(move.visit()))
}

fn Search.work_added_by(self, plan: Plan) -> i32 {
  move = plan.move else return i32(@work_in_gap(plan.visit()))
  i32(@work_in_gap(plan.visit()) - @work_lost_by(move))
}

fn Search.was_given_up(self, visit: Visit) -> Bool {
  claim result == not is_never_elsewhere(visit, @canceled)

  @canceled.any(gap => gap.client == visit.client and gap.overlaps(visit))
}
