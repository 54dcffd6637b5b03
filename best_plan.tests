// Compares the search with one that tries every client, start and move.

import random
import ./calendar { BookingId, Calendar, Move }
import ./model {
  DayKind, compete, is_wanted, is_workable, outcomes, random_booking, random_day, random_policy,
  random_request, random_service, seconds_shared, shares_time, span_of, visits_of, with_plan,
  work_of,
}
import ./plan { Plan }
import ./policy { Policy }
import ./question { Message, Reply }
import ./request { Request, RequestId }
import ./salon { Filler }
import ./samples { at, between, request_of, service }
import ./search { Search }
import ./test_salon { restored }
import ./visit { Time, Visit }

type Case {
  day: Calendar,
  gap: Visit,
  policy: Policy,
  now: Time,
  // The visits and gaps that the client may be offered no part of.
  passed_up: List<Visit> = [],
  // The plans of the questions that are open already, for other gaps and for this one.
  open: List<Plan> = [],
  rivals: List<Plan> = [],
  // The bookings that have been asked to move, and the moves whose clients have said yes.
  asked: List<BookingId> = [],
  agreed: List<Move> = [],
}

fn Case.work_in_gap(self, visit: Visit) -> Int {
  if visit.stylist != @gap.stylist { return 0 }
  work_of(visit).sum(span => seconds_shared(span, span_of(@gap)))
}

fn Case.gain_from(self, plan: Plan) -> Int {
  arriving = visits_of(plan).sum(visit => @work_in_gap(visit))
  move = plan.move else return arriving
  arriving - @work_in_gap(move.booking.visit)
}

fn Case.every_move(self) -> List<Move?> {
  var moves: List<Move?> = [none]
  for move in @agreed {
    if not @open.any(plan => plan.move == move) { moves.push(move) }
  }

  if not @rivals.is_empty() { return moves }
  for booking in @day.bookings {
    if @asked.has(booking.id) or @open.any(plan => plan.move?.booking == booking) { continue }
    for minutes in -@policy.max_move..=@policy.max_move {
      if booking.may_ask and minutes != 0 and minutes % @policy.step == 0 {
        moves.push(Move { booking, start: booking.visit.start + minutes * 60 })
      }
    }
  }

  moves
}

// Returns how far the plan moves a neighbor and how much work it adds, or none if it isn't allowed.
// A move that's agreed counts as one second.
fn Case.judge(self, plan: Plan) -> (Int, Int)? {
  visit = Visit {
    client: plan.request.client,
    stylist: plan.stylist,
    start: plan.start,
    service: plan.request.service,
  }

  var distance = 0, questions = 1
  var sets_out = plan.start - plan.request.travel * 60
  if @work_in_gap(visit) == 0 or not is_wanted(visit, plan.request) { return none }
  if @passed_up.any(other => shares_time(visit, other)) { return none }

  if plan.move is some(move) {
    before = move.booking.visit
    after = Visit { ..before, start: move.start }
    distance = if @agreed.has(move) { 1 } else { (after.start - before.start).abs() }
    if not @agreed.has(move) { questions = 2 }
    sets_out = min(sets_out, min(before.start, after.start) - move.booking.travel * 60)
  }

  gain = @gain_from(plan)
  if gain <= 0 or @now + questions * @policy.min_reply * 60 > sets_out { return none }
  if @rivals.any(rival => not compete(plan, rival) or F64(gain) < 0.75 * F64(@gain_from(rival))) {
    return none
  }

  if not @fits(plan) or plan.move is not none and @fits(Plan { ..plan, move: none }) { return none }
  (distance, gain)
}

fn Case.fits(self, plan: Plan) -> Bool {
  staying = @day.bookings.filter(booking => booking != plan.move?.booking)
  outcomes(staying, @open).all(visits => is_workable(visits + visits_of(plan), @day))
}

// Returns the request's best plan, as its distance, its gain negated, and its start.
fn Case.best_for(self, request: Request) -> (Int, Int, Int)? {
  var ranks = List<(Int, Int, Int)>()
  moves = @every_move()
  for start in at(8) + @gap.start % 60..at(18) by 60 {
    if (start - @gap.start) % (@policy.step * 60) != 0 { continue }
    visit = Visit { client: request.client, stylist: @gap.stylist, start, service: request.service }
    if @work_in_gap(visit) == 0 { continue }
    for move in moves {
      if @judge(Plan { request, stylist: @gap.stylist, start, move }) is some((distance, gain)) {
        ranks.push((distance, -gain, start))
      }
    }
  }

  ranks.min()
}

// Returns the request that should get the gap, and how its best plan ranks.
fn Case.winner(self, requests: [Request]) -> (RequestId, (Int, Int, Int))? {
  ranked = requests.filter_map(request => @best_for(request).map(rank => (request.id, rank)))
  ranked.min_by(((_, rank)) => (rank.1, rank.0 > 1))
}

// Returns the search's plan, having checked that it's the best, or that there's none to find.
fn Case.checked_search(self, requests: [Request]) -> Plan? {
  expected = @winner(requests)
  search = Search { gap: @gap, canceled: [@gap], held: [], policy: @policy, now: @now }
  plan = search.best_plan(@day, requests) else {
    expect expected is none
    return none
  }

  (distance, gain) = @judge(plan) else panic("the plan isn't allowed")
  expect expected == (plan.request.id, (distance, -gain, Int(plan.start)))
  expect @every_move().has(plan.move)
  plan
}

test "the search finds the best of all plans" {
  set_time_limit(120s)
  kind = each(DayKind.all)
  var found = 0, moved = 0
  for seed in 0..1000 {
    var rng = random.new(u64(seed))
    var day = random_day(edit rng, kind)
    gap = day.bookings.remove(rng.below(day.bookings.size)).visit
    requests = [100, 101, 102].map(client => random_request(edit rng, kind, client))
    policy = match kind {
      :tidy => Policy { step: [5, 5, 10, 15][rng.below(4)], max_move: 5 * rng.below(6) }
      :ragged => random_policy(edit rng)
    }

    notice = if kind == :tidy { 300 * rng.below(40) } else { rng.below(12_000) }
    case = Case { day, gap, policy, now: gap.start - notice }
    plan = case.checked_search(requests) else continue
    found += 1
    if plan.move is not none { moved += 1 }
  }

  // The random days have to keep reaching both kinds of plan.
  expect found - moved >= 50 and moved >= 20
}

test "the search finds the best of all plans for clients who have bookings nearby" {
  set_time_limit(120s)
  kind = each(DayKind.all)
  var with_another = 0, with_the_same = 0
  for seed in 0..1000 {
    var rng = random.new(u64(seed))
    var day = random_day(edit rng, kind)
    gap = day.bookings.remove(rng.below(day.bookings.size)).visit
    day.chairs += rng.below(2)

    // Their bookings are the nearest to one end of the gap, and they can come little outside it.
    span = span_of(gap)
    nearest = day.bookings.sorted_by(
      other => min(
        (other.visit.start - span.end).abs(),
        (span_of(other.visit).end - span.start).abs(),
      )
    )

    requests = nearest.first_items(3).map(booking => {
      request = request_of(
        Int(booking.visit.client),
        [gap.service, random_service(edit rng, kind)][rng.below(2)],
      )
      window = between(span.start - 300 * rng.below(2), span.end + 300 * rng.below(2))
      Request { ..request, stylists: [gap.stylist], windows: [window] }
    })

    policy = if kind == :tidy { Policy {} } else { random_policy(edit rng) }
    case = Case { day, gap, policy, now: at(7) }
    _ = case.checked_search(requests)
    for request in requests {
      moved = case.checked_search([request])?.move?.booking.visit else continue
      if moved.client != request.client { continue }
      if moved.stylist == gap.stylist { with_the_same += 1 } else { with_another += 1 }
    }
  }

  // The random days have to keep moving a client's own booking, with either stylist.
  expect with_another >= 20 and with_the_same >= 10
}

test "a gap gets the best plan that fits whatever comes of the open questions" {
  set_time_limit(120s)
  kind = each(DayKind.all)
  var beside_a_move = 0
  for seed in 0..800 {
    var rng = random.new(u64(seed))
    var day = random_day(edit rng, kind)
    var waiting: List<Request> = [random_request(edit rng, kind, 100)]
    var filler = Filler.new(), open = List<Plan>(), gaps = List<Visit>()

    // The cancellations are close together, so that their plans compete for the chairs.
    around = at(10 + rng.below(7))
    for booking in day.bookings.sorted_by(other => (other.visit.start - around).abs()) {
      if gaps.size == 3 { break }
      if rng.below(2) == 0 or gaps.any(gap => shares_time(gap, booking.visit)) { continue }
      day.bookings.retain(other => other != booking)
      gaps.push(booking.visit)
      filler.add_cancellation(booking.visit)
      waiting.push(request_to_overrun(booking.visit, 100 + waiting.size, 5 + 5 * rng.below(4)))
    }

    for request in waiting { filler.add_request(request) }
    texts = filler.advance(day, Policy {}, at(7))
    for gap in gaps.sorted_by(gap => gap.start) {
      case = Case { day, gap, policy: Policy {}, now: at(7), open }
      expected = case.winner(waiting) else continue
      plan = texts.get(open.size)?.plan else panic("a client fits, and nobody was asked")
      (distance, gain) = case.judge(plan) else panic("the plan isn't allowed")
      expect expected == (plan.request.id, (distance, -gain, Int(plan.start)))

      if open.any(other => is_beside_move(plan, other)) { beside_a_move += 1 }
      waiting.retain(request => request != plan.request)
      open.push(plan)
    }

    expect texts.size == open.size
  }

  // The random days have to keep reaching this.
  expect beside_a_move >= 10
}

// Returns a request for all of the gap and some minutes after it, which tends to take a move.
fn request_to_overrun(gap: Visit, client: Int, minutes: Int) -> Request {
  end = span_of(gap).end + minutes * 60
  request = request_of(client, service([(end - gap.start) / 60]))
  Request { ..request, stylists: [gap.stylist], windows: [between(gap.start, end)] }
}

// Returns whether the plan's client would be in the salon with a neighbor whom `other` moves.
fn is_beside_move(plan: Plan, other: Plan) -> Bool {
  move = other.move else return false
  seconds_shared(span_of(plan.visit()), span_of(move.booking.visit)) > 0
}

// A day with one waiting client, who passes up every offer.
type FussyDay {
  day: Calendar,
  request: Request,
  filler: Filler = Filler.new(),
  now: Time = at(7),
  gaps: List<Visit> = [],
  offered_gaps: List<Visit> = [],
  passed_up: List<Visit> = [],
  // How many questions were about a gap whose best time had been passed up.
  second_bests: Int = 0,
  // How many were about a gap that overlaps one which had been passed up.
  overlaps: Int = 0,
}

fn FussyDay.cancel(edit self, edit rng: random.Rng) {
  booking = rng.choice(@day.bookings.filter(other => @now <= other.visit.start)) else return
  @day.bookings.retain(other => other != booking)
  @gaps.push(booking.visit)
  @filler.add_cancellation(booking.visit)
}

// The desk books a visit in or around the latest gap, if there's room, and that's canceled in turn.
fn FussyDay.cancel_again(edit self, edit rng: random.Rng, kind: DayKind) {
  gap = @gaps.last() else return
  drawn = random_booking(edit rng, kind, 200 + @gaps.size).visit
  visit = Visit { ..drawn, stylist: gap.stylist, start: gap.start + 300 * (rng.below(13) - 4) }
  if not is_workable(@day.bookings.map(booking => booking.visit) + [visit], @day) { return }
  @gaps.push(visit)
  @filler.add_cancellation(visit)
}

// Returns the earliest gap that the client still fits. A visit has to be wholly outside the ones
// that they passed up, and outside each gap that they were offered and that overlaps this one.
fn FussyDay.next_case(self) -> Case? {
  @gaps
    .sorted_by(gap => gap.start)
    .map(gap => {
      passed_up = @passed_up + @offered_gaps.filter(offered => shares_time(gap, offered))
      Case { day: @day, gap, policy: Policy {}, now: @now, passed_up }
    })
    .first_where(case => case.best_for(@request) is not none)
}

// Checks the next question, and says no to it or lets it expire. Returns false if there's none.
fn FussyDay.pass_up_next(edit self, says_no: Bool) -> Bool {
  @filler = restored(@filler.save())
  texts = @filler.advance(@day, Policy {}, @now)
  case = @next_case() else {
    expect texts == []
    return false
  }

  [text] = texts else panic("the client fits, so there should be one text")
  (distance, gain) = case.judge(text.plan) else panic("the plan isn't allowed")
  best = case.best_for(@request)
  expect best == (distance, -gain, Int(text.plan.start))
  if best != (Case { ..case, passed_up: [] }).best_for(@request) { @second_bests += 1 }
  if @offered_gaps.any(offered => shares_time(case.gap, offered)) { @overlaps += 1 }

  if text.plan.move is some(move) {
    for edit booking in @day.bookings {
      if booking == move.booking { booking.may_ask = false }
    }
  } else {
    @offered_gaps.push(case.gap)
    @passed_up.push(text.plan.visit())
  }

  if says_no {
    reply = Reply { question: text.question, from: text.to, answer: :no }
    expect @filler.reply(reply, @day, @now) == :declined
  } else {
    @now = text.expires
  }

  true
}

test "a client who passes up every offer gets the best of the times that remain in each gap" {
  set_time_limit(120s)
  kind = each(DayKind.all)
  cancels_again = each(false, true)
  var second_bests = 0, overlaps = 0
  for seed in 0..150 {
    var rng = random.new(u64(seed))
    var fussy = FussyDay {
      day: random_day(edit rng, kind),
      request: random_request(edit rng, kind, 100),
    }

    fussy.filler.add_request(fussy.request)
    while fussy.now < at(18) {
      if cancels_again { fussy.cancel_again(edit rng, kind) }
      for _ in 0..rng.below(4) {
        fussy.cancel(edit rng)
        if cancels_again { fussy.cancel_again(edit rng, kind) }
      }

      while fussy.pass_up_next(says_no: rng.below(3) > 0) {}
      fussy.now += 60 * rng.below(150)
    }

    second_bests += fussy.second_bests
    overlaps += fussy.overlaps
  }

  // The random days have to keep reaching gaps where passing up makes a difference.
  expect second_bests >= 30
  if cancels_again { expect overlaps >= 50 }
}

data Asked { gap: Visit, text: Message }

// A day whose clock stands still, with a few cancellations that don't overlap.
type SharedDay {
  day: Calendar,
  policy: Policy,
  now: Time,
  filler: Filler = Filler.new(),
  gaps: List<Visit> = [],
  waiting: List<Request> = [],
  open: List<Asked> = [],
  asked: List<BookingId> = [],
  agreed: List<Move> = [],
  // The questions that lost to a yes, and haven't been withdrawn yet.
  beaten: List<Message> = [],
  // How many offers were extras, and how many of those had a move, or shared the salon with another
  // gap's extra.
  extras: Int = 0,
  extra_moves: Int = 0,
  crowded: Int = 0,
}

fn SharedDay.is_shared(self, gap: Visit) -> Bool {
  @policy.at_once > 1 and gap.start <= @now + @policy.near * 60
}

fn SharedDay.plans_for(self, gap: Visit) -> List<Plan> {
  @open.filter(asked => asked.gap == gap).map(asked => asked.text.plan)
}

// Checks that the next text is the gap's best question. Returns false if it has none.
fn SharedDay.expect_next(edit self, gap: Visit, edit texts: List<Message>) -> Bool {
  open = @open.filter(asked => asked.gap != gap).map(asked => asked.text.plan)
  rivals = @plans_for(gap)
  case = Case {
    day: @day,
    gap,
    policy: @policy,
    now: @now,
    open,
    rivals,
    asked: @asked,
    agreed: @agreed,
  }

  unasked = @waiting.filter(request => not @open.any(asked => asked.text.plan.request == request))
  expected = case.winner(unasked) else return false
  if texts.is_empty() { panic("a client fits, and nobody was asked") }

  text = texts.remove(0)
  (distance, gain) = case.judge(text.plan) else panic("the plan isn't allowed")
  expect expected == (text.plan.request.id, (distance, -gain, Int(text.plan.start)))
  expect case.every_move().has(text.plan.move) and text.is_shared == @is_shared(gap)
  expect text.kind == if distance > 1 { :move_request } else { :offer }

  if not rivals.is_empty() {
    @extras += 1
    if text.plan.move is not none { @extra_moves += 1 }
    span = span_of(text.plan.visit())
    is_crowded = @gaps.any(
      other => other != gap
        and @plans_for(other).count(plan => seconds_shared(span, span_of(plan.visit())) > 0) > 1
    )
    if is_crowded { @crowded += 1 }
  }

  if text.plan.move is some(move) { @asked.push(move.booking.id) }
  @open.push(Asked { gap, text })
  true
}

// Checks every text of one `advance`.
fn SharedDay.advance(edit self) {
  var texts = @filler.advance(@day, @policy, @now)
  for beaten in replace(edit @beaten, []) {
    text = texts.remove(0)
    expect text.question == beaten.question and text.kind is :offer_withdrawn | :move_not_needed
  }

  near = @gaps.filter(gap => @is_shared(gap))
  for gap in near {
    if @plans_for(gap).is_empty() { _ = @expect_next(gap, edit texts) }
  }

  for gap in near {
    while 0 < @plans_for(gap).size < @policy.at_once and @expect_next(gap, edit texts) {}
  }

  for gap in @gaps.filter(gap => not near.has(gap)) {
    if @plans_for(gap).is_empty() { _ = @expect_next(gap, edit texts) }
  }

  unneeded = @agreed.filter(move => not @open.any(asked => asked.text.plan.move == move))
  expect texts.size == unneeded.size
  expect texts.all(
    text => text.kind == :move_not_needed and unneeded.any(move => move == text.plan.move)
  )
  @agreed.retain(move => not unneeded.has(move))
}

// Answers an open question. A client who says no leaves the list.
fn SharedDay.answer(edit self, index: Int, is_yes: Bool) {
  Asked { gap, text } = @open.remove(index)
  plan = text.plan
  reply = Reply { question: text.question, from: text.to, answer: if is_yes { :yes } else { :no } }
  outcome = @filler.reply(reply, @day, @now)
  expect outcome
    == if not is_yes { :declined } else if text.kind == :offer { :booked(plan) } else { :agreed }
  if outcome == :agreed and plan.move is some(move) { @agreed.push(move) }
  if text.kind == :move_request { return }

  @waiting.retain(request => request != plan.request)
  @filler.remove_request(plan.request.id)
  if not is_yes { return }

  // It beats its own gap's questions, and leaves every other gap's open.
  @beaten = @open.filter(asked => asked.gap == gap).map(asked => asked.text)
  @open.retain(asked => asked.gap != gap)
  @agreed.retain(move => move != plan.move)
  @day = with_plan(@day, plan, BookingId(Int(text.to)))
  expect is_workable(@day.bookings.map(booking => booking.visit), @day)
}

fn shared_day(edit rng: random.Rng, kind: DayKind) -> SharedDay {
  around = at(12 + rng.below(5))
  policy = Policy { at_once: [2, 3, 3, 4, 10][rng.below(5)], near: [120, 180, 1440][rng.below(3)] }
  var shared = SharedDay {
    day: random_day(edit rng, kind),
    policy,
    now: around - 3600 * (1 + rng.below(2)),
  }

  for booking in shared.day.bookings.sorted_by(other => (other.visit.start - around).abs()) {
    if shared.gaps.size == 3 { break }
    gap = booking.visit
    if rng.below(3) == 0 or shared.gaps.any(other => shares_time(other, gap)) { continue }
    shared.day.bookings.retain(other => other != booking)
    shared.gaps.push(gap)
    shared.filler.add_cancellation(gap)

    // Two tend to need a move, one wants less than the gap, and one wants anything at all.
    overrun = 5 + 5 * rng.below(3)
    for minutes in [
      overrun,
      overrun - 5 * rng.below(2),
      -rng.below(gap.service.seconds() / 120 + 1),
    ] {
      shared.waiting.push(request_to_overrun(gap, 100 + shared.waiting.size, minutes))
    }

    shared.waiting.push(random_request(edit rng, kind, 100 + shared.waiting.size))
  }

  shared.gaps.sort_by(gap => gap.start)
  rng.shuffle(edit shared.waiting)
  for request in shared.waiting { shared.filler.add_request(request) }
  shared
}

test "near gaps get the best first questions and extras, in turn, as the replies come in" {
  set_time_limit(120s)
  kind = each(DayKind.all)
  var extras = 0, extra_moves = 0, crowded = 0
  for seed in 0..200 {
    var rng = random.new(u64(seed))
    var shared = shared_day(edit rng, kind)
    shared.advance()
    while not shared.open.is_empty() {
      index = rng.below(shared.open.size)
      is_offer = shared.open[index].text.kind == :offer
      shared.answer(index, is_yes: rng.below(4) < if is_offer { 1 } else { 3 })
      shared.advance()
    }

    extras += shared.extras
    extra_moves += shared.extra_moves
    crowded += shared.crowded
  }

  // The random days have to keep reaching each of these.
  expect extras >= 200 and extra_moves >= 20 and crowded >= 10
}
