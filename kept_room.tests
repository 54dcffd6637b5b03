// An offer that isn't shared keeps its room, while replies and cancellations come in and the
// service asks for no texts. The visits are on Friday, which is the day of `at`.

import ./calendar { Booking, Shift }
import ./one_gap { Salon, friday, night, thursday, wish }
import ./plan { Policy, Request, RequestId }
import ./question { Message, MessageKind }
import ./salon { Filler }
import ./samples { ana, at, bea, between, booking_of, cleo, day_with, service, visit_of }
import ./visit { StylistId, Time }

const a = 1
const b = 2
const c = 3
const d = 4
const n = 5

fn salon_with(bookings: [Booking], chairs: Size = 2) -> Salon {
  var day = day_with(bookings, chairs)
  day.shifts.push(Shift { stylist: cleo, span: between(at(9), at(18)) })
  Salon { filler: Filler.new(), day, policy: Policy { quiet: [night()] } }
}

// Its window is just the time that it wants.
fn exact_wish(id: Int, client: Int, stylist: StylistId, start: Time, minutes: Int) -> Request {
  windows = [between(start, start + minutes * 60)]
  Request { ..wish(client, minutes), id: RequestId(id), stylists: [stylist], windows }
}

// The request joins the list, and the first minutes that it wants are canceled.
fn Salon.open_gap_for(edit self, request: Request, minutes: Int = 60) {
  start = request.windows[0].start
  @filler.add_cancellation(visit_of(99, start, service([minutes]), request.stylists[0]))
  @filler.add_request(request)
}

fn Salon.kinds(edit self, now: Time) -> List<(MessageKind, Int)> {
  @texts(now).map(text => (text.kind, text.to))
}

// A's late yes has left no chair for the move in their open offer, and then D has canceled.
fn after_a_late_yes() -> Salon {
  fixed = Booking { ..booking_of(d, at(14, 35), service([30]), cleo), may_ask: false }
  var salon = salon_with([booking_of(n, at(14), service([60])), fixed])
  salon.open_gap_for(exact_wish(1, a, bea, at(15), 60))
  expect salon.kinds(thursday(17)) == [(:offer, a)] and salon.kinds(thursday(19)) == []

  salon.open_gap_for(exact_wish(2, a, ana, at(13), 75))
  expect salon.kinds(thursday(20)) == [(:move_request, n)]
  expect salon.answer(n, :yes, thursday(20, 10)) == :agreed
  expect salon.kinds(thursday(20, 10)) == [(:offer, a)]

  salon.open_gap_for(exact_wish(3, c, cleo, at(15, 5), 60))
  expect salon.kinds(thursday(20, 30)) == [(:offer, c)]
  expect salon.sent.filter(text => text.kind == :offer).map(text => text.expires)
    == [thursday(19), friday(9, 10), friday(9, 30)]

  expect salon.reply(salon.sent[0], :yes, thursday(21, 30)) is :booked(_)
  salon.cancel(d)
  salon
}

test "an offer that gave way to its client's late yes can't be taken when room comes free" {
  var salon = after_a_late_yes()
  expect salon.answer(a, :yes, thursday(22, 30)) == :unavailable
  expect salon.answer(c, :yes, friday(7, 30)) is :booked(_)
  expect salon.kinds(friday(8)) == [(:move_not_needed, n)]
}

test "an offer that gave way to a late yes is withdrawn with the next texts, even after a restart" {
  var salon = after_a_late_yes()
  salon.restart()
  expect salon.kinds(friday(8)) == [(:offer_withdrawn, a), (:move_not_needed, n)]
  expect salon.answer(a, :yes, friday(8, 10)) == :unavailable
  expect salon.answer(c, :yes, friday(9)) is :booked(_)
}

test "an offer that gave way to a late yes can't be taken once it has expired, either" {
  var salon = after_a_late_yes()
  expect salon.answer(a, :yes, friday(10)) == :unavailable
}

test "a shared offer that a late yes beat doesn't come back when the winner cancels" {
  var salon = salon_with([])
  salon.policy = Policy { ..salon.policy, at_once: 2, near: 1440 }
  salon.open_gap_for(exact_wish(1, a, ana, at(14), 60))
  expect salon.kinds(thursday(17)) == [(:offer, a)]
  salon.filler.add_request(wish(b))
  expect salon.kinds(thursday(20)) == [(:offer, b)]

  expect salon.answer(a, :yes, thursday(22)) is :booked(_)
  salon.cancel(a)
  expect salon.answer(b, :yes, thursday(23)) == :unavailable

  // B has passed nothing up.
  expect salon.kinds(friday(8)) == [(:offer, b)]
}

test "an offer for a request that a late yes booked doesn't come back with the request" {
  var salon = salon_with([])
  salon.filler.add_request(wish(a))
  for hour in [11, 14] {
    salon.filler.add_cancellation(visit_of(99, at(hour), service([60])))
  }

  expect salon.kinds(thursday(17)) == [(:offer, a)] and salon.kinds(thursday(20)) == [(:offer, a)]

  expect salon.reply(salon.sent[0], :yes, thursday(22)) is :booked(_)
  salon.filler.add_request(wish(a))
  expect salon.answer(a, :yes, thursday(23)) == :unavailable
}

test "a winner's move and the shared offer that it beat don't take a chair between them" {
  // N waits from 14:10 to 15:00. A needs Ana until 14:10, and B needs a chair until 15:20.
  var salon = salon_with([booking_of(n, at(14), service([10, 50, 10]))])
  salon.policy = Policy { ..salon.policy, at_once: 2, near: 18 * 60 }
  salon.open_gap_for(exact_wish(1, a, ana, at(13), 70))
  expect salon.kinds(thursday(20)) == [(:move_request, n)]
  expect salon.answer(n, :yes, thursday(20)) == :agreed
  salon.filler.add_request(Request {
    ..exact_wish(2, b, ana, at(13), 140),
    service: service([60, 80]),
  })

  salon.open_gap_for(exact_wish(3, c, cleo, at(15, 10), 60))
  expect salon.texts(thursday(20)).map(text => (text.to, text.is_shared))
    == [(a, true), (b, true), (c, false)]

  // N now stays until 15:20, whether A comes or not.
  expect salon.answer(a, :yes, thursday(22)) is :booked(_)
  salon.cancel(a)
  expect salon.answer(b, :yes, thursday(23)) == :unavailable
  expect salon.answer(c, :yes, friday(7)) is :booked(_)
}

test "a shared offer can still be taken if the winner was in time, moved nobody, and has canceled" {
  var salon = salon_with([])
  salon.policy = Policy { ..salon.policy, at_once: 2, near: 1440 }
  salon.open_gap_for(exact_wish(1, a, ana, at(14), 60))
  salon.filler.add_request(wish(b))
  expect salon.kinds(thursday(20)) == [(:offer, a), (:offer, b)]

  expect salon.answer(a, :yes, thursday(22)) is :booked(_)
  salon.cancel(a)
  expect salon.answer(b, :yes, thursday(23)) is :booked(_)
}
