// An offer that isn't shared keeps its room, while replies and cancellations come in and the
// service asks for no texts.

import random
import ./calendar { Booking }
import ./model { is_clear_of }
import ./policy { Policy }
import ./question { Message }
import ./request { Request }
import ./samples {
  ana, at, bea, booking_of, cleo, day_before, day_with_cleo, exact_wish, night, service, visit_of,
  wish,
}
import ./test_salon { Salon }

const a = 1
const b = 2
const c = 3
const d = 4
const n = 5

fn quiet_overnight(bookings: [Booking]) -> Salon {
  Salon { day: day_with_cleo(bookings), policy: Policy { quiet: [night()] } }
}

// The request joins the list, and the first minutes that it wants are canceled.
fn Salon.open_gap_for(edit self, request: Request, minutes: Int = 60) {
  start = request.windows[0].start
  @filler.add_cancellation(visit_of(99, start, service([minutes]), request.stylists[0]))
  @filler.add_request(request)
}

// A's late yes has left no chair for the move in their open offer, and then D has canceled.
fn after_a_late_yes() -> Salon {
  fixed = Booking { ..booking_of(d, at(14, 35), service([30]), cleo), may_ask: false }
  var salon = quiet_overnight([booking_of(n, at(14), service([60])), fixed])
  salon.open_gap_for(exact_wish(1, a, bea, at(15), 60))
  expect salon.kinds(day_before(17)) == [(:offer, a)] and salon.kinds(day_before(19)) == []

  salon.open_gap_for(exact_wish(2, a, ana, at(13), 75))
  expect salon.kinds(day_before(20)) == [(:move_request, n)]
  expect salon.answer(n, :yes, day_before(20, 10)) == :agreed
  expect salon.kinds(day_before(20, 10)) == [(:offer, a)]

  salon.open_gap_for(exact_wish(3, c, cleo, at(15, 5), 60))
  expect salon.kinds(day_before(20, 30)) == [(:offer, c)]
  expect salon.sent.filter(text => text.kind == :offer).map(text => text.expires)
    == [day_before(19), at(9, 10), at(9, 30)]

  expect salon.reply_to(salon.sent[0], :yes, day_before(21, 30)) is :booked(_)
  salon.cancel(d)
  salon
}

test "an offer that gave way to its client's late yes can't be taken when room comes free" {
  var salon = after_a_late_yes()
  expect salon.answer(a, :yes, day_before(22, 30)) == :unavailable
  expect salon.answer(c, :yes, at(7, 30)) is :booked(_)
  expect salon.kinds(at(8)) == [(:move_not_needed, n)]
}

test "an offer that gave way to a late yes is withdrawn with the next texts, even after a restart" {
  var salon = after_a_late_yes()
  salon.restart()
  expect salon.kinds(at(8)) == [(:offer_withdrawn, a), (:move_not_needed, n)]
  expect salon.answer(a, :yes, at(8, 10)) == :unavailable
  expect salon.answer(c, :yes, at(9)) is :booked(_)
}

test "an offer that gave way to a late yes can't be taken once it has expired, either" {
  var salon = after_a_late_yes()
  expect salon.answer(a, :yes, at(10)) == :unavailable
}

test "a shared offer that a late yes beat doesn't come back when the winner cancels" {
  var salon = quiet_overnight([])
  salon.policy = Policy { ..salon.policy, at_once: 2, near: 1440 }
  salon.open_gap_for(exact_wish(1, a, ana, at(14), 60))
  expect salon.kinds(day_before(17)) == [(:offer, a)]
  salon.filler.add_request(wish(b))
  expect salon.kinds(day_before(20)) == [(:offer, b)]

  expect salon.answer(a, :yes, day_before(22)) is :booked(_)
  salon.cancel(a)
  expect salon.answer(b, :yes, day_before(23)) == :unavailable

  // B has passed nothing up.
  expect salon.kinds(at(8)) == [(:offer, b)]
}

test "an offer for a request that a late yes booked doesn't come back with the request" {
  var salon = quiet_overnight([])
  salon.filler.add_request(wish(a))
  for hour in [11, 14] {
    salon.filler.add_cancellation(visit_of(99, at(hour), service([60])))
  }

  expect salon.kinds(day_before(17)) == [(:offer, a)]
    and salon.kinds(day_before(20)) == [(:offer, a)]

  expect salon.reply_to(salon.sent[0], :yes, day_before(22)) is :booked(_)
  salon.filler.add_request(wish(a))
  expect salon.answer(a, :yes, day_before(23)) == :unavailable
}

test "a winner's move and the shared offer that it beat don't take a chair between them" {
  // N waits from 14:10 to 15:00. A needs Ana until 14:10, and B needs a chair until 15:20.
  var salon = quiet_overnight([booking_of(n, at(14), service([10, 50, 10]))])
  salon.policy = Policy { ..salon.policy, at_once: 2, near: 18 * 60 }
  salon.open_gap_for(exact_wish(1, a, ana, at(13), 70))
  expect salon.kinds(day_before(20)) == [(:move_request, n)]
  expect salon.answer(n, :yes, day_before(20)) == :agreed
  salon.filler.add_request(Request {
    ..exact_wish(2, b, ana, at(13), 140),
    service: service([60, 80]),
  })

  salon.open_gap_for(exact_wish(3, c, cleo, at(15, 10), 60))
  expect salon.gists(day_before(20)).map(text => (text.to, text.is_shared))
    == [(a, true), (b, true), (c, false)]

  // N now stays until 15:20, whether A comes or not.
  expect salon.answer(a, :yes, day_before(22)) is :booked(_)
  salon.cancel(a)
  expect salon.answer(b, :yes, day_before(23)) == :unavailable
  expect salon.answer(c, :yes, at(7)) is :booked(_)
}

test "a shared offer can still be taken if the winner was in time, moved nobody, and has canceled" {
  var salon = quiet_overnight([])
  salon.policy = Policy { ..salon.policy, at_once: 2, near: 1440 }
  salon.open_gap_for(exact_wish(1, a, ana, at(14), 60))
  salon.filler.add_request(wish(b))
  expect salon.kinds(day_before(20)) == [(:offer, a), (:offer, b)]

  expect salon.answer(a, :yes, day_before(22)) is :booked(_)
  salon.cancel(a)
  expect salon.answer(b, :yes, day_before(23)) is :booked(_)
}

fn Salon.book_if_free(edit self, booking: Booking) {
  if is_clear_of(booking.visit, @day.bookings.map(other => other.visit), @day.chairs) {
    @day.bookings.push(booking)
  }
}

// Each stylist loses a short visit around 14:00, so their plans compete for the chairs. Neighbors
// agree to move, and no offer gets a reply, so the earlier ones may have expired.
fn random_evening(edit rng: random.Rng) -> Salon {
  var salon = quiet_overnight([])
  var requests = List<Request>()
  for index, stylist in [ana, bea, cleo] {
    stages = [service([20]), service([30]), service([10, 10, 10])][rng.below(3)]
    leaves = at(14, 5 * rng.below(3))
    arrives = leaves - stages.seconds()

    // The request needs that neighbor's first 10 minutes, or else it starts as they would leave.
    needs_move = rng.below(3) == 0
    if needs_move or rng.below(2) == 0 {
      salon.book_if_free(booking_of(10 + index, arrives, stages, stylist))
    }

    minutes = 20 + 10 * rng.below(2)
    start = if needs_move { arrives - (minutes - 10) * 60 } else { leaves }
    requests.push(exact_wish(index, [a, a, c][index], stylist, start, minutes))
  }

  var now = day_before(17)
  for request in requests {
    salon.policy = Policy { ..salon.policy, at_once: [1, 1, 2][rng.below(3)], near: 1440 }
    salon.open_gap_for(request, request.service.seconds() / 60 - 10)
    for text in salon.texts(now) {
      if text.kind == :move_request { _ = salon.reply_to(text, :yes, now) }
    }

    if salon.policy.at_once > 1 { salon.filler.add_request(rival_of(request, edit rng)) }
    _ = salon.texts(now)
    if rng.below(4) > 0 { now = day_before(20) }
  }

  salon
}

// Another client needs the stylist for just the gap, and then keeps their chair for a while.
fn rival_of(request: Request, edit rng: random.Rng) -> Request {
  number = 20 + Int(request.id)
  stages = service([request.service.seconds() / 60 - 10, 10 + 10 * rng.below(4)])
  start = request.windows[0].start
  wanted = exact_wish(number, number, request.stylists[0], start, stages.seconds() / 60)
  Request { ..wanted, service: stages }
}

fn Salon.would_book(take self, offer: Message) -> Bool {
  @reply_to(offer, :yes, at(0)) is :booked(_)
}

// Tries every run of yeses and cancellations that's at most `steps` long. Returns how many times
// another client's yes left an offer its room.
fn Salon.try_every_night(self, steps: Int) -> Int {
  if steps == 0 { return 0 }

  offers = @sent.filter(text => text.kind == :offer)
  promised =
    offers.filter(offer => not offer.is_shared and at(0) < offer.expires and @would_book(offer))
  var kept = 0
  for offer in offers {
    var next = copy self
    if next.reply_to(offer, :yes, at(0)) is not :booked(_) { continue }
    others = promised.filter(other => other.to != offer.to)
    expect others.all(other => next.would_book(other))
    kept += others.size + next.try_every_night(steps - 1)
  }

  for index in 0..@day.bookings.size {
    var next = copy self
    next.filler.add_cancellation(next.day.bookings.remove(index).visit)
    kept += next.try_every_night(steps - 1)
  }

  kept
}

test "no run of yeses and cancellations takes the room of an offer that isn't shared" {
  set_time_limit(120s)
  var kept = 0
  for seed in 0..4000 {
    var rng = random.new(u64(seed))
    kept += random_evening(edit rng).try_every_night(4)
  }

  // The random evenings have to keep reaching this.
  expect kept >= 10_000
}
