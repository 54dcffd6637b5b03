// Plays random days against the library, with cancellations, walk-ins, restarts, requests that
// change or go, and replies that come late, twice or from the wrong person. It watches the rules
// from outside, as the clients would.

import random
import ./calendar { BookingId, Calendar, Move }
import ./model {
  DayKind, compete, is_clear_of, is_wanted, is_workable, jumbled, outcomes, random_booking,
  random_day, random_policy, random_quiet, random_request, runs_out, seconds_not_quiet,
  seconds_shared, shares_client, shares_time, span_of, visits_of, with_plan,
}
import ./plan { Plan }
import ./policy { Policy }
import ./question { Message, MessageKind, QuestionId, Reply }
import ./request { Request, RequestId }
import ./salon { Filler }
import ./samples { at }
import ./test_salon { restored }
import ./visit { ClientId, Time, Visit }

type Tally {
  on_time: Int = 0,
  late: Int = 0,
  late_refused: Int = 0,
  moved: Int = 0,
  // Yeses to an offer whose request had changed or gone.
  unwanted: Int = 0,
  // Bookings for a client who's still waiting for something else.
  still_waiting: Int = 0,
  // Yeses that beat someone else's shared question, in time and late.
  first: Int = 0,
  late_first: Int = 0,
  // Unshared questions that stayed open while a shared offer was booked.
  kept: Int = 0,
  // Questions that quiet time put off, and those of each kind that the limit cut short.
  put_off: Int = 0,
  limited_offers: Int = 0,
  limited_moves: Int = 0,
}

type World {
  rng: random.Rng,
  kind: DayKind,
  day: Calendar,
  // Whether the salon draws its own policy, and changes it now and then.
  changes_policy: Bool,
  // Whether it offers near gaps to several clients at once, and changes those settings too.
  shares: Bool = false,
  // Whether it has quiet periods, and changes them now and then.
  has_quiet: Bool = false,
  // Whether the service goes for many steps without asking for texts.
  texts_seldom: Bool = false,
  policy: Policy = Policy {},
  filler: Filler = Filler.new(),
  now: Time = at(7),
  // The last number that a client or a request was given.
  last_number: Int = 100,
  waiting: List<Request> = [],
  canceled: List<Visit> = [],
  // Every offer and request to move.
  sent: List<Message> = [],
  // The questions that are still open, as far as their recipients know.
  open: List<QuestionId> = [],
  declined: List<QuestionId> = [],
  // The questions that were withdrawn, or whose yes was booked or found unavailable.
  settled: List<QuestionId> = [],
  // The questions whose yes was booked, including a neighbor's.
  taken: List<QuestionId> = [],
  // The offers that a yes has made impossible for good.
  beaten: List<QuestionId> = [],
  // The questions that were sent before the desk last booked someone, and may have lost room to it.
  before_desk: List<QuestionId> = [],
  // The questions that expired, unless a late yes has since found their time unavailable.
  ignored: List<QuestionId> = [],
  // The moves that neighbors have said yes to, and are waiting to hear about.
  willing: List<Move> = [],
}

fn is_sound(day: Calendar) -> Bool { is_workable(day.bookings.map(booking => booking.visit), day) }

fn World.step(edit self, edit tally: Tally) {
  if @changes_policy and (@sent.is_empty() or @rng.below(40) == 0) {
    @policy = Policy {
      ..random_policy(edit @rng),
      at_once: @policy.at_once,
      near: @policy.near,
      quiet: @policy.quiet,
    }
  }

  if @has_quiet and @rng.below(20) == 0 { @policy.quiet = random_quiet(edit @rng, @kind, @now) }

  if @shares and (@sent.is_empty() or @rng.below(15) == 0) {
    @policy.at_once = [0, 1, 2, 3, 3, 3, 10][@rng.below(7)]
    @policy.near = [0, 60, 180, 180, 1440][@rng.below(5)]
  }

  // Extra offers take a longer waiting list.
  if @shares and @waiting.size < 6 { @add_request() }

  // The service reports requests again, and lists them in any order.
  for request in @waiting {
    @filler.add_request(jumbled(request, @now + Int(request.id)))
  }

  match @rng.below(14) {
    0 => @cancel()
    1 | 2 => @add_request()
    3 => @book_at_desk()
    4 | 5 => @wait()
    6 => @filler = restored(@filler.save())
    7 => {
      @change_request()
      @reply(edit tally)
    }
    else => @reply(edit tally)
  }

  // A reply may get in before the service calls `advance`.
  if @rng.below(6) == 0 { @reply(edit tally) }
  if not @texts_seldom or @rng.below(6) == 0 { @advance(edit tally) }
}

// The clock often stops just as a question expires, or a second before.
fn World.wait(edit self) {
  later = @now + if @kind == :tidy { 60 * @rng.below(40) } else { @rng.below(40 * 60) }
  deadline = @open_texts().map(text => text.expires).min() else later
  @now = if @rng.below(3) == 0 { max(@now, min(later, deadline - @rng.below(2))) } else { later }
  for sent in @sent {
    if @open.has(sent.question) and @now >= sent.expires { @ignored.push_unique(sent.question) }
  }
}

fn World.open_texts(self) -> List<Message> {
  @sent.filter(sent => @open.has(sent.question) and @now < sent.expires)
}

fn World.cancel(edit self) {
  if @day.bookings.is_empty() { return }
  visit = @day.bookings.remove(@rng.below(@day.bookings.size)).visit
  @canceled.push(visit)
  @filler.add_cancellation(visit)
}

// Its client may be waiting for something else too, be booked already, or have canceled.
fn World.add_request(edit self) {
  @last_number += 1
  var request = random_request(edit @rng, @kind, @last_number)
  known: List<ClientId> = match @rng.below(6) {
    0 | 1 => @waiting.last_items(2).map(other => other.client)
    2 => @day.bookings.map(booking => booking.visit.client) + @canceled.map(visit => visit.client)
    else => []
  }

  if @rng.choice(known) is some(client) { request.client = client }
  @waiting.push(request)
  @filler.add_request(jumbled(request, @last_number))
}

// Removes or changes a request, which is often one that has an open question.
fn World.change_request(edit self) {
  in_question = @open_texts().map(text => text.plan.request)
  request = @rng.choice(in_question + @waiting.last_items(1)) else return
  @waiting.retain(other => other.id != request.id)
  if @rng.below(3) == 0 {
    @filler.remove_request(request.id)
    return
  }

  drawn = random_request(edit @rng, @kind, @last_number)
  changed = match @rng.below(4) {
    0 => Request { ..request, service: drawn.service }
    1 => Request { ..request, travel: drawn.travel }
    2 => Request { ..request, stylists: drawn.stylists, windows: drawn.windows }
    else => Request { ..request, client: drawn.client }
  }

  @waiting.push(changed)
  @filler.add_request(jumbled(changed, @last_number))
}

// The desk doesn't know what's on offer.
fn World.book_at_desk(edit self) {
  @last_number += 1
  @day.bookings.push(random_booking(edit @rng, @kind, @last_number))
  if is_sound(@day) { @before_desk = @open } else { _ = @day.bookings.pop() }
}

fn World.advance(edit self, edit tally: Tally) {
  texts = if @has_quiet {
    @advance_with_twin(edit tally)
  } else {
    @filler.advance(@day, @policy, @now)
  }

  for message in texts {
    match message.kind {
      :offer | :move_request => @receive(message)
      :offer_withdrawn | :move_not_needed => @receive_withdrawal(message)
    }
  }

  expect @filler.advance(@day, @policy, @now).is_empty()

  for text in @open_texts() { expect @could_book(text, []) }

  // No neighbor is left wondering past the time when they'd set out.
  for move in @willing {
    expect @now + move.booking.travel * 60 < min(move.start, move.booking.visit.start)
  }
}

// Returns the texts, having checked that a twin with no quiet periods would send the very same
// ones, with no later expiry.
fn World.advance_with_twin(edit self, edit tally: Tally) -> List<Message> {
  var twin = copy @filler
  usual = twin.advance(@day, Policy { ..@policy, quiet: [] }, @now)
  texts = @filler.advance(@day, @policy, @now)
  expect texts.size == usual.size
  for index, text in texts {
    expires = usual[index].expires
    expect text.expires >= expires and Message { ..text, expires } == usual[index]
    if text.expires > expires { tally.put_off += 1 }
    if text.expires < runs_out(@policy.quiet, @now, expires - @now) {
      if text.kind == :offer { tally.limited_offers += 1 } else { tally.limited_moves += 1 }
    }
  }

  texts
}

fn World.receive_withdrawal(edit self, message: Message) {
  kind = if message.kind == :offer_withdrawn { MessageKind.offer } else { :move_request }
  opening = Message { ..message, kind }
  expect @sent.has(opening) and not @settled.has(message.question)
  if @open_texts().has(opening) {
    expect not @could_book(opening, [])
  } else {
    expect kind == :move_request and @willing.any(move => move == message.plan.move)
    expect not @open_texts().any(text => text.plan.move == message.plan.move)
  }

  @open.retain(id => id != message.question)
  @settled.push(message.question)
  if kind == :move_request { @willing.retain(move => move != message.plan.move) }
}

// Returns whether the text's plan is still wanted and free, and an offer still has its consent.
fn World.could_book(self, text: Message, others: [Plan]) -> Bool {
  plan = text.plan
  if text.kind == :offer and plan.move is some(move) and not @willing.has(move) { return false }
  not @beaten.has(text.question) and @waiting.has(plan.request) and fits(plan, @day, others)
}

fn World.receive(edit self, message: Message) {
  plan = message.plan
  expect not @sent.any(sent => sent.question == message.question)
  expect @waiting.has(plan.request)
  expect not visits_of(plan).any(visit => @canceled.any(gap => shares_client(visit, gap)))
  expect is_wanted(plan.visit(), plan.request) and is_sound(with_plan(@day, plan))
  expect not @passed_up(plan.request).any(visit => shares_time(visit, plan.visit()))
  @expect_well_timed(message)

  expect not @open_texts().any(text => text.plan.request.client == plan.request.client)
  expect @canceled.any(
    gap => shares_time(gap, plan.visit())
      and message.is_shared == (@policy.at_once > 1 and gap.start <= @now + @policy.near * 60)
  )

  // Only a shared offer competes with open questions, and only with a few that are shared too.
  rivals = @open_texts().filter(text => compete(text.plan, plan))
  if not rivals.is_empty() {
    expect message.kind == :offer and message.is_shared and rivals.size < @policy.at_once
    expect rivals.all(text => text.is_shared)
  }

  // It takes nothing from any other open question, so all of those could still say yes.
  others = @open_texts().filter(text => not rivals.has(text)).map(text => text.plan)
  expect fits(plan, @day, others)
  var if_all_agree = copy @day
  for other in others { if_all_agree = with_plan(if_all_agree, other) }
  if is_sound(if_all_agree) { expect is_sound(with_plan(if_all_agree, plan)) }

  if plan.move is some(move) {
    distance = (move.start - move.booking.visit.start).abs()
    expect 0 < distance <= @policy.max_move * 60 and distance % (@policy.step * 60) == 0

    unaided = Plan { ..plan, move: none }
    expect not fits(unaided, @day, others)

    // Someone else's booking with another stylist moves only if a chair is all that's missing.
    moved = move.booking.visit
    if moved.client != plan.request.client and moved.stylist != plan.stylist {
      expect fits(unaided, Calendar { ..@day, chairs: @day.chairs + 1 }, others)
    }
  }

  if message.kind == :offer {
    expect message.to == plan.request.client
    if plan.move is some(move) { expect @willing.has(move) }
  } else {
    move = plan.move else panic("there's no move to ask for")
    expect message.to == move.booking.visit.client and move.booking.may_ask
    expect not @sent.any(
      sent => sent.kind == :move_request and sent.plan.move?.booking.id == move.booking.id
    )
  }

  @sent.push(message)
  @open.push(message.question)
}

// The recipient gets a quarter of the time that's left, within the policy's limits. Quiet time
// doesn't use it up, but it's put off only until half of the other time has passed.
fn World.expect_well_timed(self, message: Message) {
  shortest = @policy.min_reply * 60
  left = @last_moment(message) - @now
  expect left >= shortest
  wait = max(shortest, min(left / 4, @policy.max_reply * 60))
  half = seconds_not_quiet(@policy.quiet, @now, @last_moment(message)) / 2
  limit = runs_out(@policy.quiet, @now, half)
  expect message.expires == max(@now + wait, min(runs_out(@policy.quiet, @now, wait), limit))
}

// A neighbor's reply has to leave the waiting client the shortest time for theirs.
fn World.last_moment(self, text: Message) -> Int {
  sets_out(text.plan) - if text.kind == :offer { 0 } else { @policy.min_reply * 60 }
}

// Returns when the first person that the plan involves has to leave for the salon.
fn sets_out(plan: Plan) -> Int {
  client = plan.start - plan.request.travel * 60
  move = plan.move else return client
  min(client, min(move.start, move.booking.visit.start) - move.booking.travel * 60)
}

// Returns whether the plan could go into the calendar, whichever of the others are booked.
fn fits(plan: Plan, day: Calendar, others: [Plan]) -> Bool {
  if plan.move is some(move) and not day.bookings.has(move.booking) { return false }

  staying = day.bookings.filter(booking => booking != plan.move?.booking)
  for outcome in outcomes(staying, others) {
    var taken = copy outcome
    for visit in visits_of(plan) {
      if not is_clear_of(visit, taken, day.chairs) { return false }
      taken.push(visit)
    }
  }

  true
}

fn World.passed_up(self, request: Request) -> List<Visit> {
  @sent
    .filter(sent => sent.kind == :offer and sent.plan.request == request)
    .filter(sent => @declined.has(sent.question) or @ignored.has(sent.question))
    .map(sent => sent.plan.visit())
}

fn World.reply(edit self, edit tally: Tally) {
  // Late replies to shared questions would be rare otherwise.
  is_late = @shares and @rng.below(2) == 0
  texts = @sent.filter(sent => not is_late or @ignored.has(sent.question))
  recent = texts.last_items([1, 2, 8][@rng.below(3)])
  if recent.is_empty() { return }
  message = recent[@rng.below(recent.size)]
  is_yes = @rng.below(4) > 0
  reply = Reply {
    question: message.question,
    from: message.to,
    answer: if is_yes { :yes } else { :no },
  }

  expect @filler.reply(Reply { ..reply, from: ClientId(-1) }, @day, @now) == :unknown_question

  is_in_time = @open.has(message.question) and @now < message.expires
  @open.retain(id => id != message.question)
  if not is_yes and message.kind == :move_request {
    @willing.retain(move => move != message.plan.move)
  }

  outcome = @filler.reply(reply, @day, @now)
  if is_yes {
    expect (outcome is :booked(_) | :agreed) == @should_honor(message, is_in_time)
  }

  if is_yes and is_in_time and not @waiting.has(message.plan.request) { tally.unwanted += 1 }

  match outcome {
    :booked(plan) => {
      expect is_yes and message.kind == :offer and plan == message.plan
      others = @open_texts()
        .filter(text => text.plan.request.client != message.to and @could_book(text, []))
      @note_beaten(plan, is_in_time)
      @book(plan)

      // It's the only one booked for its time, and takes nothing from a question that isn't shared.
      beaten = others.filter(text => compete(text.plan, plan))
      expect beaten.all(text => text.is_shared and not @could_book(text, []))
      unshared = others.filter(text => not text.is_shared and not @before_desk.has(text.question))
      expect unshared.all(text => @could_book(text, []))
      if message.is_shared { tally.kept += unshared.size }
      if not beaten.is_empty() {
        if is_in_time { tally.first += 1 } else { tally.late_first += 1 }
      }

      @settled.push(message.question)
      @taken.push(message.question)
      if @waiting.any(other => other.client == message.to) { tally.still_waiting += 1 }
      if is_in_time { tally.on_time += 1 } else { tally.late += 1 }
      if plan.move is not none { tally.moved += 1 }
    }
    :agreed => {
      expect is_yes and message.kind == :move_request
      @willing.push_unique(message.plan.move else panic("there's no move to agree to"))
    }
    :unavailable => {
      expect if @taken.has(message.question) { not @has_time_in(message) } else { is_yes }
      if message.kind == :move_request and not @settled.has(message.question) {
        @willing.retain(move => move != message.plan.move)
      }

      @settled.push(message.question)
      @ignored.retain(id => id != message.question)
      if @now >= message.expires { tally.late_refused += 1 }
    }
    :declined => {
      expect not is_yes
      @declined.push(message.question)
    }
    :already_booked => expect @taken.has(message.question) and @has_time_in(message)
    :too_late | :unknown_question => expect not is_in_time
  }
}

// Returns whether the text's recipient is booked at the time that it asked them about.
fn World.has_time_in(self, text: Message) -> Bool {
  start = visits_of(text.plan)[if text.kind == :offer { 0 } else { 1 }].start
  @day.bookings.any(booking => booking.visit.client == text.to and booking.visit.start == start)
}

// A late yes gives way to the open questions about other clients, unless they're shared and compete
// with it, and to their own offer if they could take both.
fn World.should_honor(self, text: Message, is_in_time: Bool) -> Bool {
  if @declined.has(text.question) or @settled.has(text.question) { return false }
  if text.kind == :move_request and text.plan.move is some(move) {
    return @day.bookings.has(move.booking) and (@now < sets_out(text.plan) or @willing.has(move))
  }

  rivals = @open_texts().filter(open => @outranks(open, text.plan)).map(open => open.plan)
  @now < sets_out(text.plan) and @could_book(text, if is_in_time { [] } else { rivals })
}

fn World.outranks(self, open: Message, late: Plan) -> Bool {
  if open.plan.request.client != late.request.client {
    return not (open.is_shared and compete(open.plan, late))
  }

  open.kind == :offer and open.plan.request.id != late.request.id and fits(late, @day, [open.plan])
}

// A late yes beats the offers that give way to it. One in time beats its rivals for good only if it
// moves a neighbor into some of their time.
fn World.note_beaten(edit self, plan: Plan, is_in_time: Bool) {
  moved = visits_of(plan)[1..].map(span_of)
  for text in @open_texts().filter(text => text.kind == :offer) {
    is_beaten = if is_in_time {
      spans = visits_of(text.plan).map(span_of)
      compete(text.plan, plan)
        and moved.any(span => spans.any(other => seconds_shared(span, other) > 0))
    } else {
      not @outranks(text, plan)
    }

    if is_beaten { @beaten.push(text.question) }
  }
}

fn World.book(edit self, plan: Plan) {
  expect @now + plan.request.travel * 60 <= plan.start
  expect @waiting.has(plan.request)
  @waiting.retain(request => request != plan.request)
  if plan.move is some(move) {
    expect @willing.has(move) and @day.bookings.has(move.booking)
    @willing.retain(other => other != move)
    for sent in @sent {
      if sent.kind == :move_request and sent.plan.move == move {
        @settled.push(sent.question)
        @taken.push(sent.question)
      }
    }
  }

  @last_number += 1
  @day = with_plan(@day, plan, BookingId(@last_number))
  expect is_sound(@day)
}

test "the rules hold all day" {
  set_time_limit(120s)
  kind = each(DayKind.all)
  changes_policy = each(false, true)
  var tally = Tally {}
  for seed in 0..40 {
    var rng = random.new(u64(seed))
    day = random_day(edit rng, kind)
    var world = World { rng, kind, day, changes_policy }
    while world.now < at(18) { world.step(edit tally) }
  }

  // The random days have to keep reaching each of these.
  expect tally.on_time >= 100
    and tally.late >= 10
    and tally.late_refused >= 100
    and tally.moved >= 10
    and tally.unwanted >= 10
    and tally.still_waiting >= 30
}

test "the rules hold all day when near gaps are shared" {
  set_time_limit(120s)
  kind = each(DayKind.all)
  var tally = Tally {}
  for seed in 0..40 {
    var rng = random.new(u64(seed))
    day = random_day(edit rng, kind)
    var world = World { rng, kind, day, changes_policy: seed % 2 == 0, shares: true }
    while world.now < at(18) { world.step(edit tally) }
  }

  // The random days have to keep reaching each of these.
  expect tally.first >= 30 and tally.late_first >= 10 and tally.kept >= 10 and tally.moved >= 10
}

test "the rules hold all day when some of it is quiet" {
  set_time_limit(120s)
  kind = each(DayKind.all)
  shares = each(false, true)
  var tally = Tally {}
  for seed in 0..30 {
    var rng = random.new(u64(seed))
    day = random_day(edit rng, kind)
    var world = World { rng, kind, day, changes_policy: seed % 2 == 0, shares, has_quiet: true }
    while world.now < at(18) { world.step(edit tally) }
  }

  // The random days have to keep reaching each of these.
  expect tally.put_off >= 100 and tally.limited_offers >= 50 and tally.limited_moves >= 5
  expect tally.on_time >= 100 and tally.late >= 1
}

test "the rules hold all day when the service seldom asks for texts" {
  set_time_limit(120s)
  kind = each(DayKind.all)
  var tally = Tally {}
  for seed in 0..80 {
    var rng = random.new(u64(seed))
    day = random_day(edit rng, kind)
    var world = World { rng, kind, day, changes_policy: false, shares: true, texts_seldom: true }
    while world.now < at(18) { world.step(edit tally) }
  }

  // The random days have to keep reaching each of these.
  expect tally.late >= 100 and tally.late_first >= 5 and tally.kept >= 20
}
