// Stopping the clock overnight. The gap is on Friday, which is the day of `at`.

import ./calendar { Booking }
import ./one_gap { Gist, Salon, friday, hour_at, night, salon_with_gap, thursday, wish }
import ./plan { Policy, Request }
import ./salon { Filler }
import ./samples { ana, between, day_with }
import ./visit { Minutes, Time, Visit }

// The waiting clients, in the order that they joined the list.
const a = 1
const b = 2

fn two_waiting(minutes: Int = 60) -> Salon {
  salon_with_gap([wish(a, minutes), wish(b, minutes)], Policy { quiet: [night()] })
}

fn offer(to: Int, expires: Time, start: Time = friday(14)) -> Gist {
  Gist { kind: :offer, to, stylist: ana, start, expires, is_shared: false }
}

test "an evening's offer is still open in the morning" {
  var salon = two_waiting()
  expect salon.texts(thursday(20, 30)) == [offer(a, friday(9, 30))]
  expect salon.texts(friday(8)) == []

  var keen = copy salon
  expect keen.answer(a, :yes, friday(9, 29)) is :booked(_)

  expect salon.texts(friday(9, 30)) == [offer(b, friday(10, 32) + 30)]
  expect salon.answer(a, :yes, friday(9, 31)) == :unavailable
}

test "an offer is put off only if it has time left when the quiet starts" {
  (now, expires) = each(
    (thursday(18), thursday(20)),
    (thursday(19), thursday(21)),
    (thursday(19, 1), friday(8, 1)),
  )
  var salon = two_waiting()
  expect salon.texts(now) == [offer(a, expires)]
}

test "the clock of an offer that's sent in the night starts when the quiet ends" {
  (now, expires) =
    each((thursday(23), friday(10)), (friday(7), friday(9, 40)), (friday(8), friday(9, 25)))
  var salon = two_waiting()
  expect salon.texts(now) == [offer(a, expires)]
}

test "a reply is handled in the night" {
  var salon = two_waiting()
  expect salon.texts(thursday(23)) == [offer(a, friday(10))]
  expect salon.answer(a, :yes, friday(2)) is :booked(_)
}

test "quiet periods may overlap or touch, and come in any order" {
  var salon = two_waiting()
  salon.policy.quiet = [
    between(friday(9), friday(9, 15)),
    between(friday(8), friday(8, 30)),
    between(thursday(23), friday(8)),
    between(thursday(21), friday(3)),
    between(thursday(12), thursday(13)),
  ]

  expect salon.texts(thursday(20, 30)) == [offer(a, friday(10, 15))]
}

fn move_request(to: Int, expires: Time, start: Time = friday(14)) -> Gist {
  Gist { ..offer(to, expires, start), kind: :move_request }
}

test "a request to move is put off too" {
  var salon = two_waiting(minutes: 70)
  salon.day.bookings[1].may_ask = true
  expect salon.texts(thursday(20)) == [move_request(15, friday(9))]
  expect salon.texts(friday(8)) == []
  expect salon.answer(15, :yes, friday(8, 40)) == :agreed
  expect salon.texts(friday(8, 40)) == [offer(a, friday(9, 55))]
  expect salon.sent.map(text => text.plan.move?.start) == [friday(15, 10), friday(15, 10)]
}

test "shared offers are put off too" {
  var salon = two_waiting()
  salon.policy = Policy { ..salon.policy, at_once: 2, near: 1440 }
  offers = [a, b].map(to => Gist { ..offer(to, friday(9, 30)), is_shared: true })
  expect salon.texts(thursday(20, 30)) == offers
  expect salon.answer(b, :yes, thursday(23)) is :booked(_)
  expect salon.texts(friday(8)) == [offers[0].withdrawn()]
}

test "an offer stays put off after a restart with no quiet periods" {
  var salon = two_waiting()
  expect salon.texts(thursday(20, 30)) == [offer(a, friday(9, 30))]
  salon.restart()
  salon.policy.quiet = []
  expect salon.texts(friday(9, 29)) == []
  expect salon.texts(friday(9, 30)) == [offer(b, friday(10, 32) + 30)]
}

test "a new quiet period doesn't put off an offer that's been sent" {
  var salon = two_waiting()
  salon.policy.quiet = []
  expect salon.texts(thursday(20, 30)) == [offer(a, thursday(22, 30))]
  salon.policy.quiet = [night()]
  expect salon.texts(thursday(20, 45)) == []
  expect salon.texts(friday(8)) == [offer(b, friday(9, 25))]
}

// The canceled hour is the day's first, and the client at 10:00 may be asked to move.
fn first_thing(minutes: Int = 60, travel: Minutes = 20) -> Salon {
  day = day_with([Booking { ..hour_at(10), may_ask: true }], chairs: 2)
  var salon = Salon { filler: Filler.new(), day, policy: Policy { quiet: [night()] } }
  for client in [a, b] {
    salon.filler.add_request(Request { ..wish(client, minutes), travel })
  }

  salon.filler.add_cancellation(hour_at(9).visit)
  salon
}

test "a client who's silent overnight leaves time to offer the day's first hour to the next" {
  var salon = first_thing()
  expect salon.texts(thursday(20, 30)) == [offer(a, friday(8, 5), friday(9))]
  expect salon.texts(friday(8)) == []
  expect salon.texts(friday(8, 5)) == [offer(b, friday(8, 13) + 45, friday(9))]
}

test "an offer is put off by no more than half of the time that isn't quiet" {
  var salon = Salon { ..first_thing(), filler: Filler.new(), day: day_with([], chairs: 2) }
  for client in [a, b] { salon.filler.add_request(wish(client)) }
  salon.filler.add_cancellation(Visit { ..hour_at(10).visit, start: friday(10, 20) })
  expect salon.texts(thursday(20, 59)) == [offer(a, friday(8, 59) + 30, friday(10, 20))]
  expect salon.texts(friday(9)) == [offer(b, friday(9, 15), friday(10, 20))]
}

test "half of the time may have passed just as the quiet starts" {
  var salon = first_thing()
  salon.policy.max_reply = 41
  (now, expires) =
    each((thursday(20, 20) + 1, thursday(21, 1) + 1), (thursday(20, 20) + 2, friday(8) + 1))
  expect salon.texts(now) == [offer(a, expires, friday(9))]
}

test "the limit never makes an offer expire sooner than it would with no quiet periods" {
  var salon = first_thing()
  expect salon.texts(thursday(19, 30)) == [offer(a, thursday(21, 30), friday(9))]

  var distant = first_thing(travel: 90)
  expect distant.texts(thursday(20, 30)) == [offer(a, thursday(22, 30), friday(9))]
  expect distant.answer(a, :yes, friday(7)) is :booked(_)
}

test "an offer isn't put off past the time to set out, even if it's still quiet then" {
  var salon = first_thing()
  salon.policy.quiet[0].end = each(friday(8, 40), friday(12))
  hour = each(20, 21)
  expect salon.texts(thursday(hour, 30)) == [offer(a, thursday(hour + 2, 30), friday(9))]
  expect salon.answer(a, :yes, friday(8, 40) - 1) is :booked(_)
}

test "a request to move isn't put off so far that there'd be no time for the offer" {
  var salon = first_thing(70)
  (travel, sets_out, expires) =
    each((20, friday(8, 40), friday(8, 2) + 30), (150, friday(7, 30), thursday(22, 30)))
  salon.day.bookings[0].travel = travel
  expect salon.texts(thursday(20, 30)) == [move_request(10, expires, friday(9))]
  expect salon.answer(10, :yes, expires - 1) == :agreed
  expect salon.texts(expires - 1).map(text => (text.kind, text.to)) == [(:offer, a)]
  expect salon.answer(a, :yes, sets_out - 2) is :booked(_)
}

test "shared offers have the same limit" {
  var salon = first_thing()
  salon.policy = Policy { ..salon.policy, at_once: 2, near: 1440 }
  expect salon.texts(thursday(20, 30))
    == [a, b].map(to => Gist { ..offer(to, friday(8, 5), friday(9)), is_shared: true })
}

test "two offers that the limit cuts short may expire together" {
  var salon = first_thing(travel: 70)
  salon.policy = Policy { ..salon.policy, at_once: 2, near: 1440 }
  salon.policy.quiet.push(between(thursday(16), thursday(19)))
  salon.filler.add_request(Request { ..wish(b), travel: 90 })
  expect salon.texts(thursday(16)).map(text => text.expires) == [thursday(20), thursday(20)]
}
