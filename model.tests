// A slow, plain version of the salon's rules, and random days to try it on. It calls none of the
// library's logic.

import random
import ./calendar { Booking, BookingId, Calendar, Shift }
import ./plan { Plan }
import ./policy { Policy }
import ./request { Request }
import ./samples { ana, at, bea, between, booking_of, day_with, request_of, service }
import ./visit { Attention, Service, Span, Stage, StylistId, Time, Visit }

pub fn span_of(visit: Visit) -> Span {
  between(visit.start, visit.start + visit.service.stages.sum(stage => stage.minutes) * 60)
}

// Returns the times of the visit's hands-on stages.
pub fn work_of(visit: Visit) -> List<Span> {
  var work = List<Span>(), start: Int = visit.start
  for stage in visit.service.stages {
    if stage.attention == :hands_on { work.push(between(start, start + stage.minutes * 60)) }
    start += stage.minutes * 60
  }

  work
}

pub fn seconds_shared(span: Span, other: Span) -> Int {
  max(0, min(span.end, other.end) - max(span.start, other.start))
}

fn is_inside(visit: Visit, span: Span) -> Bool {
  span.start <= visit.start and span_of(visit).end <= span.end
}

// Returns whether the visits have the same stylist and some time in common, hands-on or not.
pub fn shares_time(visit: Visit, other: Visit) -> Bool {
  visit.stylist == other.stylist and seconds_shared(span_of(visit), span_of(other)) > 0
}

// Returns whether the visits have the same client and some time in common.
pub fn shares_client(visit: Visit, other: Visit) -> Bool {
  visit.client == other.client and seconds_shared(span_of(visit), span_of(other)) > 0
}

pub fn is_wanted(visit: Visit, request: Request) -> Bool {
  request.stylists.has(visit.stylist) and request.windows.any(window => is_inside(visit, window))
}

fn most_at_once(spans: [Span]) -> Int {
  starts = spans.map(span => span.start).sorted()
  ends = spans.map(span => span.end).sorted()
  var ended = 0, most = 0
  for index, start in starts {
    while ends[ended] <= start { ended += 1 }
    most = max(most, index + 1 - ended)
  }

  most
}

// Returns whether Ana and Bea could really get through these visits, with the day's shifts and
// chairs.
pub fn is_workable(visits: [Visit], day: Calendar) -> Bool {
  if most_at_once(visits.map(span_of)) > day.chairs { return false }

  var work: List<List<Span>> = [[], []]
  for visit in visits { work[Int(visit.stylist) - 1].append(work_of(visit)) }
  if work.any(spans => most_at_once(spans) > 1) { return false }

  for index, visit in visits {
    is_in_shift =
      day.shifts.any(shift => shift.stylist == visit.stylist and is_inside(visit, shift.span))
    if not is_in_shift or visits[..index].any(other => shares_client(visit, other)) { return false }
  }

  true
}

// Returns whether the visit is clear of the others, which needn't be workable themselves.
pub fn is_clear_of(visit: Visit, others: [Visit], chairs: Int) -> Bool {
  span = span_of(visit)
  near = others.filter(other => seconds_shared(span_of(other), span) > 0)
  seated =
    near.map(other => between(max(other.start, span.start), min(span_of(other).end, span.end)))
  busy = near.filter(other => other.stylist == visit.stylist).flat_map(work_of)
  most_at_once(seated) < chairs
    and not work_of(visit).any(work => busy.any(other => seconds_shared(work, other) > 0))
    and not near.any(other => other.client == visit.client)
}

// Returns the client's visit, and then the moved neighbor's.
pub fn visits_of(plan: Plan) -> List<Visit> {
  visit = Visit {
    client: plan.request.client,
    stylist: plan.stylist,
    start: plan.start,
    service: plan.request.service,
  }

  move = plan.move else return [visit]
  [visit, Visit { ..move.booking.visit, start: move.start }]
}

// Does what the booking service does with a plan.
pub fn with_plan(take day: Calendar, plan: Plan, id: BookingId = BookingId(-1)) -> Calendar {
  for edit booking in day.bookings {
    if plan.move is some(move) and booking.id == move.booking.id {
      booking.visit.start = move.start
    }
  }

  day.bookings.push(Booking {
    id,
    visit: visits_of(plan)[0],
    travel: plan.request.travel,
    may_ask: true,
  })

  day
}

// Returns whether the two waiting clients would need the same stylist's hands at the same moment.
pub fn compete(plan: Plan, other: Plan) -> Bool {
  busy = work_of(visits_of(other)[0])
  plan.stylist == other.stylist
    and work_of(visits_of(plan)[0]).any(work => busy.any(span => seconds_shared(work, span) > 0))
}

// Returns the visits that the salon would have, for each choice of which open plans get booked. Two
// that compete can't both be.
pub fn outcomes(bookings: [Booking], open: [Plan]) -> List<List<Visit>> {
  var choices: List<List<Plan>> = [[]]
  for plan in open {
    possible = choices.filter(chosen => not chosen.any(other => compete(plan, other)))
    choices.append(possible.map(chosen => chosen + [plan]))
  }

  choices.map(chosen => {
    staying = bookings.filter(booking => not chosen.any(plan => plan.move?.booking == booking))
    staying.map(booking => booking.visit) + chosen.flat_map(plan => visits_of(plan))
  })
}

// Returns when the seconds to reply have all been used up, by looking at each second in turn.
pub fn runs_out(quiet: [Span], now: Int, wait: Int) -> Int {
  var time = now, used = 0
  while used < wait {
    if not quiet.any(period => period.start <= time < period.end) { used += 1 }
    time += 1
  }

  time
}

pub fn seconds_not_quiet(quiet: [Span], start: Int, end: Int) -> Int {
  var seconds = 0
  for time in start..end {
    if not quiet.any(period => period.start <= time < period.end) { seconds += 1 }
  }

  seconds
}

pub type DayKind =
  // Every time is a multiple of five minutes, so visits often just touch, and plans often tie.
  | tidy
  // Times are any minute, or a second off it, and the stylists take breaks.
  | ragged

// Returns a ragged time in the `minutes` after `hour`.
fn ragged_time(edit rng: random.Rng, hour: Int, minutes: Int) -> Time {
  at(hour, rng.below(minutes)) + [0, 0, 0, -1, 1][rng.below(5)]
}

pub fn random_service(edit rng: random.Rng, kind: DayKind) -> Service {
  stage_count = [1, 1, 1, 2, 3, 3, 5][rng.below(7)]
  var minutes = List<Int>()
  for _ in 0..stage_count {
    minutes.push(if kind == :tidy { 10 + 5 * rng.below(8) } else { 1 + rng.below(45) })
  }

  var stages = service(minutes).stages

  // It may then begin with a wait, or have two stages of a kind in a row.
  if kind == :ragged and rng.below(4) == 0 {
    attention = if rng.below(2) == 0 { Attention.hands_on } else { :unattended }
    stages.insert(0, Stage { attention, minutes: 1 + rng.below(20) })
  }

  Service { stages }
}

fn random_travel(edit rng: random.Rng, kind: DayKind) -> Int {
  if kind == :tidy { 15 * rng.below(5) } else { rng.below(61) }
}

pub fn random_booking(edit rng: random.Rng, kind: DayKind, client: Int) -> Booking {
  booking = booking_of(
    client,
    if kind == :tidy { at(9, 5 * rng.below(105)) } else { ragged_time(edit rng, 9, 525) },
    random_service(edit rng, kind),
    [ana, bea][rng.below(2)],
  )
  Booking { ..booking, travel: random_travel(edit rng, kind), may_ask: rng.below(5) > 0 }
}

// The shifts are out of order, and one may end just as the next begins.
fn broken_shifts(edit rng: random.Rng, stylist: StylistId) -> List<Shift> {
  lunch = ragged_time(edit rng, 11, 120)
  tea = ragged_time(edit rng, 15, 90)
  spans = [
    between(lunch + [0, 1, 20 * 60, 47 * 60][rng.below(4)], tea),
    between(ragged_time(edit rng, 9, 30), lunch),
    between(tea + 60 * rng.below(15), ragged_time(edit rng, 17, 60)),
  ]

  spans.map(span => Shift { stylist, span })
}

// Its clients have numbers below 100.
pub fn random_day(edit rng: random.Rng, kind: DayKind) -> Calendar {
  var day = day_with([], chairs: 1 + rng.below(3))
  if kind == :ragged {
    day.shifts = broken_shifts(edit rng, ana) + broken_shifts(edit rng, bea)
  }

  for client in 0..20 + rng.below(80) {
    day.bookings.push(random_booking(edit rng, kind, client))
    if not is_workable(day.bookings.map(booking => booking.visit), day) { _ = day.bookings.pop() }
  }

  day
}

// Its stylists and windows are in order.
pub fn random_request(edit rng: random.Rng, kind: DayKind, client: Int) -> Request {
  var request = request_of(client, random_service(edit rng, kind))
  request.travel = random_travel(edit rng, kind)
  if rng.below(4) == 0 {
    request.stylists = [bea]
  } else if rng.below(3) > 0 {
    request.stylists.push(bea)
  }

  if rng.below(3) == 0 {
    request.windows = match kind {
      :tidy => [between(at(9), at(11 + rng.below(3))), between(at(14 + rng.below(3)), at(18))]
      :ragged => {
        afternoon = between(ragged_time(edit rng, 13, 180), ragged_time(edit rng, 17, 60))
        [between(at(9), ragged_time(edit rng, 11, 180)), afternoon]
      }
    }
  }

  request
}

// Returns the same request, with its stylists and windows shuffled, and some of them repeated.
pub fn jumbled(take request: Request, seed: Int) -> Request {
  var rng = random.new(u64(seed))
  var stylists = request.stylists + request.stylists.first_items(rng.below(3))
  var windows = request.windows + request.windows.last_items(rng.below(3))
  rng.shuffle(edit stylists)
  rng.shuffle(edit windows)
  Request { ..request, stylists, windows }
}

// They're in no order, and one often starts just as another ends.
pub fn random_quiet(edit rng: random.Rng, kind: DayKind, now: Time) -> List<Span> {
  unit = if kind == :tidy { 300 } else { 1 }
  var quiet = List<Span>()
  for _ in 0..rng.below(5) {
    drawn = now - 3600 + unit * rng.below(4 * 3600 / unit)
    start = if rng.below(3) == 0 { quiet.last()?.end else drawn } else { drawn }
    quiet.push(between(start, start + unit * (1 + rng.below(5400 / unit))))
  }

  rng.shuffle(edit quiet)
  quiet
}

pub fn random_policy(edit rng: random.Rng) -> Policy {
  min_reply = [1, 2, 5, 13, 30][rng.below(5)]
  Policy {
    step: [1, 3, 5, 7, 10, 15][rng.below(6)],
    max_move: [0, 4, 15, 22, 30][rng.below(5)],
    min_reply,
    max_reply: min_reply + [0, 1, 20, 115, 1000][rng.below(5)],
  }
}
