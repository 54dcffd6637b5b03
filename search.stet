// Finds the waiting client who best fills a gap, moving one neighbor if that's what it takes.

must only panic explicitly

import ./calendar { Booking, BookingId, Calendar, Move }
import ./plan { Plan, Policy, Request }
import ./room { has_room }
import ./visit { DaySeconds, Span, Time, Visit, minute, steps_around }

pub data Search {
  // The visit that was canceled.
  gap: Visit,
  // Every visit that was canceled, since nobody is offered a time that they gave up.
  canceled: [Visit],
  // The visits that are on offer to someone.
  held: [Visit],
  // The bookings whose clients have been asked to move. They aren't asked again.
  asked: [BookingId] = [],
  // The moves that their clients have said yes to.
  agreed: [Move] = [],
  policy: Policy,
  now: Time,
}

// How the calendar would look after one move, or after none.
type Layout {
  move: Move?,
  must_ask: Bool,
  // It's 0 for no move, 1 for one that's agreed, and otherwise the seconds that it moves by.
  bother: Int,
  // The seconds of the stylist's work that the move takes out of the gap. It may be negative.
  work_lost: i32,
  visits: List<Visit>,
}

// A plan, and the seconds of work that it adds to the gap.
type Candidate { plan: Plan, work: Size, must_ask: Bool, bother: Int }

// Returns the plan that puts the most work into the gap. In a tie, it's one that can be offered
// without asking a neighbor, and then the one for the earlier request.
pub fn Search.best_plan(self, calendar: Calendar, requests: [Request]) -> Plan? {
  suited = requests.filter(request => request.stylists.has(@gap.stylist))
  longest = try suited.map(request => request.service.seconds()).max()

  // Any visit that touches the gap is inside this.
  reach = Span { start: @gap.start - longest, end: @gap.span().end + longest }
  nearby = calendar.during(reach)
  layouts = @layouts(calendar, nearby)

  candidates = suited.filter_map(request => @best_for(request, nearby, layouts))
  best = try candidates.min_by(candidate => (-candidate.work, candidate.must_ask))
  best.plan
}

// Returns each layout of the nearby bookings that's possible, with the least bother first.
fn Search.layouts(self, calendar: Calendar, nearby: Calendar) -> List<Layout> {
  visits = nearby.visits_after(none) + @held
  var layouts: List<Layout> = [
    Layout { move: none, must_ask: false, bother: 0, work_lost: 0, visits },
  ]
  for move in nearby.bookings.flat_map(booking => @moves_of(booking, calendar)) {
    must_ask = not @agreed.has(move)
    layouts.push(Layout {
      move,
      must_ask,
      bother: if must_ask { (move.start - move.booking.visit.start).abs() } else { 1 },
      work_lost: i32(@work_in_gap(move.booking.visit) - @work_in_gap(move.visit())),
      visits: nearby.visits_after(move) + @held,
    })
  }

  layouts.sort_by(layout => layout.bother)
  layouts
}

// Returns the slight moves that this booking has room for, and has agreed to or may be asked for.
fn Search.moves_of(self, booking: Booking, calendar: Calendar) -> List<Move> {
  may_ask = booking.may_ask and not @asked.has(booking.id)
  limit = @policy.max_move * minute
  moves = steps_around(booking.visit.start, limit, limit, @policy.step)
    .filter(start => start != booking.visit.start)
    .map(start => Move { booking, start })
    .filter(move => (may_ask or @agreed.has(move)) and not @was_given_up(move.visit()))
  if moves.is_empty() or not calendar.has_exactly(booking) { return [] }

  around = calendar.during(Span {
    start: booking.visit.start - limit,
    end: booking.visit.span().end + limit,
  })

  moves.filter(move => around.allows_move(move, @held))
}

// Returns the plan for this request that bothers a neighbor least, and then puts the most work into
// the gap. In a tie it's the earliest, which leaves the rest of the gap in one piece.
fn Search.best_for(self, request: Request, nearby: Calendar, layouts: [Layout]) -> Candidate? {
  var best: Candidate? = none
  var visit = Visit { ..@gap, client: request.client, service: request.service }
  for start in steps_around(
    @gap.start,
    request.service.seconds(),
    @gap.service.seconds(),
    @policy.step,
  ) {
    visit.start = start
    own_work = @work_in_gap(visit)
    is_wanted = own_work > 0 and request.is_free_for(visit) and not @was_given_up(visit)
    if not is_wanted or not nearby.is_in_shift(visit) { continue }

    for layout in layouts {
      // A move is no help if it takes as much work out of the gap as it lets in.
      work = own_work - layout.work_lost
      if work <= 0 { continue }
      if best is some(found) and (layout.bother, -work) >= (found.bother, -found.work) { continue }
      if not has_room(visit, layout.visits, nearby.chairs) { continue }

      plan = Plan { request, stylist: @gap.stylist, start, move: layout.move }
      if @policy.time_for_question(plan, layout.must_ask, @now) is none { continue }
      best = Candidate { plan, work, must_ask: layout.must_ask, bother: layout.bother }
    }
  }

  best
}

fn Search.work_in_gap(self, visit: Visit) -> DaySeconds {
  if visit.stylist == @gap.stylist { visit.work_during(@gap.span()) } else { 0 }
}

fn Search.was_given_up(self, visit: Visit) -> Bool {
  @canceled.any(gap => gap.client == visit.client and gap.span().overlaps(visit.span()))
}
