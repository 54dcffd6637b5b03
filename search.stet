// Finds the waiting client who best fills a gap, moving one neighbor if that's what it takes.

must only panic explicitly

import ./calendar {
  Booking, BookingId, Calendar, Move, Shift, part_decides_move, part_decides_visit,
}
import ./obstacles { Obstacles, Surroundings, obstacles_decide }
import ./plan { Plan }
import ./policy { Policy }
import ./question { Topic }
import ./request { Request }
import ./room {
  Hold, Stretch, are_promised_by, crowded_stretches, fits_among, is_crowding_of, is_never_elsewhere,
  promised_during,
}
import ./visit { DaySeconds, Span, Time, Visit, minute, steps_around }

// A time that was passed up. No visit that overlaps it is offered for this request.
pub data PassedUp { request: Request, span: Span }

pub data Search {
  // The visit that was canceled.
  gap: Visit,
  // Every visit that was canceled, since nobody is offered a time that they gave up.
  canceled: [Visit],
  // What the other gaps' open questions would change.
  held: [Hold],
  // The plans of this gap's open questions. If there are any, the search is for an extra offer.
  rivals: [Plan] = [],
  // The bookings whose clients have been asked to move. They aren't asked again.
  asked: [BookingId] = [],
  // The moves that their clients have said yes to.
  agreed: [Move] = [],
  // The times with the gap's stylist that were passed up.
  passed_up: [PassedUp] = [],
  policy: Policy,
  now: Time,
}

// What a plan asks of a neighbor.
type Bother =
  | no_move
  | agreed_move
  // They'd have to be asked to move by this many seconds.
  | new_move(Int)

// Returns what the plan's next question would be about.
fn Bother.topic(self) -> Topic {
  if self is :new_move(_) { :move } else { :offer }
}

fn Bother.is_less_than(self, other: Bother) -> Bool {
  match self {
    :no_move => other != :no_move
    :agreed_move => other is :new_move(_)
    :new_move(seconds) => other is :new_move(further) and seconds < further
  }
}

// A move that has room at its new time, and that may be used.
type PossibleMove {
  move: Move,
  bother: Bother,
  // The seconds of the stylist's work that it takes out of the gap. It may be negative.
  work_lost: i32,
}

// A booking that could be in someone's way.
type Neighbor { id: BookingId, span: Span, moves: List<PossibleMove> }

// What's worked out once for a gap, and used for every request.
type Setting {
  // Any visit that touches the gap is inside this.
  reach: Span,
  // The shifts of the gap's stylist, near the gap.
  shifts: List<Shift>,
  promised: List<Visit>,
  crowded: List<Stretch>,
  neighbors: List<Neighbor>,
  // The rivals' visits.
  rivals: List<Visit>,
  // The most seconds of work that a rival adds to the gap.
  rival_work: i32,
}

// Returns whether a plan that adds this much work is worth a question. An extra offer adds three
// quarters as much as any rival, so a trim can't beat a coloring.
fn Setting.is_enough(self, work: Int) -> Bool {
  work > 0 and work >= (3 * Int(@rival_work)).ceil_div(4)
}

// A start at which a request has room, and the seconds of work that it would add to the gap.
type Fit { start: Time, move: Move?, bother: Bother, work: Size }

// Of two fits for one request, the better bothers a neighbor less, or else adds more work.
fn would_beat(bother: Bother, work: Int, best: Fit?) -> Bool {
  found = best else return true
  if bother == found.bother { work > found.work } else { bother.is_less_than(found.bother) }
}

// Returns the plan that puts the most work into the gap. In a tie, it's one that can be offered
// without asking a neighbor, and then the one for the earlier request.
pub fn Search.best_plan(self, calendar: Calendar, requests: [Request]) -> Plan? {
  claim if result is some(plan) { @is_fresh(plan) and @competes(plan) }
  claim if result is some(plan) { calendar.fits(plan.visit(), plan.move, @held) }
  claim if result is some(plan) { requests.has(plan.request) and @suits(plan) }
  claim if result is some(plan) and plan.move is some(move) {
    @may_use(move) and not calendar.fits(plan.visit(), none, @held)
  }

  suited = requests.filter(request => @is_worth_trying(request))
  longest = try suited.map(request => request.service.seconds()).max()

  reach = @reach(longest)
  nearby = calendar.during(reach)
  plan = try @best_among(suited, calendar, nearby, reach)
  prove plan.fills(@gap)

  // So the bookings that the search didn't look at can't be in its way.
  prove plan.visit().is_inside(reach)
  proof part_decides_visit(nearby, calendar, reach, plan.visit(), plan.move, @held)
  proof part_decides_visit(nearby, calendar, reach, plan.visit(), none, @held)
  plan
}

// Returns false if the request isn't for the gap's stylist. It also does if the client couldn't get
// there before the gap ends, or has passed all of it up. Those two only save time, since `best_fit`
// would refuse each start.
fn Search.is_worth_trying(self, request: Request) -> Bool {
  gap = @gap.span()
  request.stylists.has(@gap.stylist)
    and @now + request.travel * minute < gap.end
    and not @passed_up.any(passed => passed.span.contains(gap) and passed.request == request)
}

// Returns the time that a visit of this length is inside, if it touches the gap.
fn Search.reach(self, seconds: DaySeconds) -> Span {
  Span { start: @gap.start - seconds, end: @gap.span().end + seconds }
}

// Returns the best plan for these requests, going by the nearby bookings alone.
fn Search.best_among(
  self,
  suited: [Request],
  calendar: Calendar,
  nearby: Calendar,
  reach: Span,
) -> Plan? {
  proved require nearby.is_part_of(calendar, reach)
  proved require every request in suited { @is_within_reach(request, reach) }
  claim if result is some(plan) {
    any request in suited { @is_for(request, calendar, nearby, plan) }
  }

  setting = @setting(suited, calendar, nearby, reach)
  fits = suited.filter_map(
    request => @best_fit(request, setting, calendar, nearby).map(fit => (request, fit))
  )
  (request, fit) = try fits.min_by(((_, fit)) => (-fit.work, fit.bother.topic() == :move))
  @plan_for(request, fit)
}

fn Search.plan_for(self, request: Request, fit: Fit) -> Plan {
  Plan { request, stylist: @gap.stylist, start: fit.start, move: fit.move }
}

// The plan is with the gap's stylist, at a time that wasn't passed up.
pub spec fn Search.is_fresh(self, plan: Plan) -> Bool {
  plan.stylist == @gap.stylist and every passed in @passed_up {
    passed.request != plan.request or not passed.span.overlaps(plan.visit().span())
  }
}

// The plan couldn't be booked along with any of the rivals.
pub spec fn Search.competes(self, plan: Plan) -> Bool {
  opaque
  every rival in @rivals { plan.needs_hands_of(rival) }
}

// The visit helps to fill the gap, at a time that the client wants and hasn't given up.
pub spec fn Search.suits(self, plan: Plan) -> Bool {
  opaque
  plan.is_wanted() and is_never_elsewhere(plan.visit(), @canceled) and plan.fills(@gap)
}

// The move is slight, and its client has agreed to it or may be asked.
pub spec fn Search.may_use(self, move: Move) -> Bool {
  opaque
  @policy.is_slight(move)
    and is_never_elsewhere(move.visit(), @canceled)
    and (@agreed.has(move)
      or @rivals.is_empty() and move.booking.may_ask and not @asked.has(move.booking.id))
}

fn Search.setting(
  self,
  suited: [Request],
  calendar: Calendar,
  nearby: Calendar,
  reach: Span,
) -> Setting {
  proved require nearby.is_part_of(calendar, reach)
  claim result.reach == reach and @is_setting_of(result, calendar, nearby)

  crowded = crowded_stretches(nearby.visits_after(none), @held, nearby.chairs, reach)
  neighbors = nearby.bookings
    .filter(booking => @may_hinder(booking.visit, suited, crowded))
    .map(booking => @neighbor(booking, calendar))
  prove every booking in nearby.bookings {
    if calendar.has_exactly(booking) { nearby.has_exactly(booking) }
  } by {
    prove nearby.bookings.count(other => other.id == booking.id)
      <= calendar.bookings.count(other => other.id == booking.id)
  }

  Setting {
    reach,
    shifts: nearby.shifts.filter(shift => shift.stylist == @gap.stylist),
    promised: promised_during(@held, reach),
    crowded,
    neighbors,
    rivals: @rivals.map(rival => rival.visit()),
    rival_work: @rivals.map(rival => @work_added_by(rival)).max() else 0,
  }
}

// Returns whether the booked visit could keep anyone from the stylist's hands or from a chair, or
// be in its own client's way.
fn Search.may_hinder(self, booked: Visit, suited: [Request], crowded: [Stretch]) -> Bool {
  span = booked.span()
  booked.stylist == @gap.stylist
    or crowded.any(stretch => stretch.free <= 0 and stretch.span.overlaps(span))
    or suited.any(
      request => request.client == booked.client
        and @reach(request.service.seconds()).overlaps(span)
    )
}

fn Search.neighbor(self, booking: Booking, calendar: Calendar) -> Neighbor {
  claim every possible in result.moves {
    possible.move.booking == booking
      and @may_use(possible.move)
      and calendar.fits_move(possible.move, @held)
  }

  moves = @moves_of(booking, calendar)
    .map(move => PossibleMove { move, bother: @bother_of(move), work_lost: @work_lost_by(move) })
  Neighbor { id: booking.id, span: booking.visit.span(), moves }
}

fn Search.bother_of(self, move: Move) -> Bother {
  if @agreed.has(move) { return :agreed_move }
  :new_move((move.start - move.booking.visit.start).abs())
}

spec fn Search.is_setting_of(self, setting: Setting, calendar: Calendar, nearby: Calendar) -> Bool {
  every shift in setting.shifts { nearby.shifts.has(shift) }
    and is_crowding_of(
      setting.crowded,
      nearby.booked_after(none),
      @held,
      nearby.chairs,
      setting.reach,
    )
    and every rival in @rivals { setting.rivals.has(rival.visit()) }
    and are_promised_by(setting.promised, @held, setting.reach)
    and every neighbor in setting.neighbors {
      every possible in neighbor.moves { @is_sound(possible.move, calendar, nearby) }
    }
}

// The move is of a nearby booking, may be used, and has room.
spec fn Search.is_sound(self, move: Move, calendar: Calendar, nearby: Calendar) -> Bool {
  opaque
  nearby.has_exactly(move.booking) and @may_use(move) and calendar.fits_move(move, @held)
}

// The request is for the gap's stylist, and any of its visits that touch the gap are inside
// `reach`.
spec fn Search.is_within_reach(self, request: Request, reach: Span) -> Bool {
  request.stylists.has(@gap.stylist) and reach.contains(@reach(request.service.seconds()))
}

// Returns the slight moves that this booking has room and time for, and has agreed to or may be
// asked for.
fn Search.moves_of(self, booking: Booking, calendar: Calendar) -> List<Move> {
  claim every move in result { move.booking == booking and @may_use(move) }
  claim every move in result { calendar.fits_move(move, @held) }

  may_ask = @rivals.is_empty() and booking.may_ask and not @asked.has(booking.id)
  limit = @policy.max_move * minute
  moves = steps_around(booking.visit.start, limit, limit, @policy.step)
    .filter(start => start != booking.visit.start)
    .map(start => Move { booking, start })
    .filter(move => (may_ask or @agreed.has(move)) and not @was_given_up(move.visit()))
    .filter(move => move.time_left(@now) >= @policy.notice(@bother_of(move).topic()))
  if moves.is_empty() or not calendar.has_exactly(booking) { return [] }

  reach = Span { start: booking.visit.start - limit, end: booking.visit.span().end + limit }
  around = calendar.during(reach)
  allowed = moves.filter(move => around.allows_move(move, @held))
  prove every move in allowed { move.visit().is_inside(reach) }
  prove every move in allowed { calendar.fits_move(move, @held) } by {
    part_decides_move(around, calendar, reach, move, @held)
  }

  allowed
}

// Returns the best fit for this request. In a tie it's the earliest, which leaves the rest of the
// gap in one piece.
fn Search.best_fit(
  self,
  request: Request,
  setting: Setting,
  calendar: Calendar,
  nearby: Calendar,
) -> Fit? {
  proved require @is_within_reach(request, setting.reach), @is_setting_of(setting, calendar, nearby)
  claim if result is some(fit) { @is_for(request, calendar, nearby, @plan_for(request, fit)) }

  bookings = nearby.bookings.filter(
    booking => booking.visit.client == request.client or booking.visit.stylist == @gap.stylist
  )
  around = Surroundings { bookings, promised: setting.promised, crowded: setting.crowded }
  starts = steps_around(@gap.start, request.service.seconds(), @gap.service.seconds(), @policy.step)
  passed_up = @passed_up.filter(passed => passed.request == request).map(passed => passed.span)
  var best: Fit? = none
  var visit = Visit { ..@gap, client: request.client, service: request.service }
  for start in starts {
    invariant if best is some(fit) { @is_for(request, calendar, nearby, @plan_for(request, fit)) }

    visit.start = start
    if not @suits_client(visit, request, passed_up) or not @suits_gap(visit, setting) { continue }

    // No move beats a fit that needs none, so once there's one, it saves time to try no moves.
    tries_moves = best?.bother != :no_move
    obstacles = around.obstacles_to(visit) else continue
    fit = @fit_around(obstacles, visit, request, setting, tries_moves) else continue
    proof obstacles_decide(around, obstacles, visit, none, nearby, @held)
    proof obstacles_decide(around, obstacles, visit, fit.move, nearby, @held)
    if would_beat(fit.bother, fit.work, best) { best = fit }
  }

  best
}

// Returns whether the client has time to reply and to travel, is free, and has neither passed up
// nor canceled any of the visit's time.
fn Search.suits_client(self, visit: Visit, request: Request, passed_up: [Span]) -> Bool {
  request.time_left(visit.start, @now) >= @policy.notice(:offer)
    and request.is_free_for(visit)
    and not passed_up.any(span => span.overlaps(visit.span()))
    and not @was_given_up(visit)
}

// Returns whether the visit has work in the gap, is inside a shift, and competes with every rival.
fn Search.suits_gap(self, visit: Visit, setting: Setting) -> Bool {
  @work_in_gap(visit) > 0
    and setting.shifts.any(shift => shift.covers(visit))
    and setting.rivals.all(rival => visit.competes_with(rival))
}

// Returns how the visit can have room and add enough work, with no move if it needs none.
fn Search.fit_around(
  self,
  obstacles: Obstacles,
  visit: Visit,
  request: Request,
  setting: Setting,
  tries_moves: Bool,
) -> Fit? {
  claim if result is some(fit) {
    fit.start == visit.start
      and obstacles.leave_room(visit, fit.move)
      and if fit.move is some(move) {
        not obstacles.leave_room(visit, none) and setting.has_move(move)
      }
  }

  if not obstacles.leave_room(visit, none) {
    return if tries_moves { @fit_with_move(obstacles, visit, request, setting) } else { none }
  }

  work = @work_in_gap(visit)
  if not setting.is_enough(work) { return none }
  Fit { start: visit.start, move: none, bother: :no_move, work }
}

// Returns the best fit that a move makes room for. The move has to leave enough work in the gap,
// and the client time to wait for any neighbor's reply.
fn Search.fit_with_move(
  self,
  obstacles: Obstacles,
  visit: Visit,
  request: Request,
  setting: Setting,
) -> Fit? {
  claim if result is some(fit) {
    fit.start == visit.start
      and obstacles.leave_room(visit, fit.move)
      and fit.move is some(move)
      and setting.has_move(move)
  }

  if not obstacles.may_yield_to_a_move(@policy.max_move * minute) { return none }

  own_work = @work_in_gap(visit)
  time_left = request.time_left(visit.start, @now)
  var best: Fit? = none
  for neighbor in setting.neighbors {
    if not obstacles.may_yield_to(neighbor.id, neighbor.span) { continue }
    for possible in neighbor.moves {
      PossibleMove { move, bother, work_lost } = possible
      work = own_work - work_lost
      if not would_beat(bother, work, best) { continue }

      is_useful = setting.is_enough(work) and time_left >= @policy.notice(bother.topic())
      if is_useful and obstacles.leave_room(visit, move) {
        best = Fit { start: visit.start, move, bother, work }
      }
    }
  }

  best
}

spec fn Setting.has_move(self, move: Move) -> Bool {
  any neighbor in @neighbors {
    any possible in neighbor.moves { possible.move == move }
  }
}

spec fn Search.is_for(
  self,
  request: Request,
  calendar: Calendar,
  nearby: Calendar,
  plan: Plan,
) -> Bool {
  plan.request == request
    and @is_fresh(plan)
    and @competes(plan)
    and @suits(plan)
    and nearby.has_shift_for(plan.visit())
    and fits_among(plan.visit(), nearby.booked_after(plan.move), @held, nearby.chairs)
    and (plan.move is none
      or not fits_among(plan.visit(), nearby.booked_after(none), @held, nearby.chairs))
    and if plan.move is some(move) { @may_use(move) and calendar.fits_move(move, @held) }
}

fn Search.work_in_gap(self, visit: Visit) -> DaySeconds {
  if visit.stylist == @gap.stylist { visit.work_during(@gap.span()) } else { 0 }
}

fn Search.work_lost_by(self, move: Move) -> i32 {
  i32(@work_in_gap(move.booking.visit) - @work_in_gap(move.visit()))
}

fn Search.work_added_by(self, plan: Plan) -> i32 {
  move = plan.move else return i32(@work_in_gap(plan.visit()))
  i32(@work_in_gap(plan.visit()) - @work_lost_by(move))
}

fn Search.was_given_up(self, visit: Visit) -> Bool {
  claim result == not is_never_elsewhere(visit, @canceled)

  @canceled.any(gap => gap.client == visit.client and gap.overlaps(visit))
}
