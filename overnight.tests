// Stopping the clock for the night before the gap.

import ./calendar { Booking }
import ./policy { Policy }
import ./request { Request }
import ./samples { at, between, day_before, day_with, hour_at, night, service, wish }
import ./test_salon { Salon, move_request, offer, salon_with, salon_with_gap }
import ./visit { Minutes, Visit }

// The waiting clients, in the order that they joined the list.
const a = 1
const b = 2

fn two_waiting(minutes: Int = 60) -> Salon {
  requests = [a, b].map(client => wish(client, service([minutes])))
  salon_with_gap(requests, Policy { quiet: [night()] })
}

test "an evening's offer is still open in the morning" {
  var salon = two_waiting()
  expect salon.gists(day_before(20, 30)) == [offer(a, at(9, 30))]
  expect salon.gists(at(8)) == []

  var keen = copy salon
  expect keen.answer(a, :yes, at(9, 29)) is :booked(_)

  expect salon.gists(at(9, 30)) == [offer(b, at(10, 32) + 30)]
  expect salon.answer(a, :yes, at(9, 31)) == :unavailable
}

test "an offer is put off only if it has time left when the quiet starts" {
  (now, expires) = each(
    (day_before(18), day_before(20)),
    (day_before(19), day_before(21)),
    (day_before(19, 1), at(8, 1)),
  )
  var salon = two_waiting()
  expect salon.gists(now) == [offer(a, expires)]
}

test "the clock of an offer that's sent in the night starts when the quiet ends" {
  (now, expires) = each((day_before(23), at(10)), (at(7), at(9, 40)), (at(8), at(9, 25)))
  var salon = two_waiting()
  expect salon.gists(now) == [offer(a, expires)]
}

test "a reply is handled in the night" {
  var salon = two_waiting()
  expect salon.gists(day_before(23)) == [offer(a, at(10))]
  expect salon.answer(a, :yes, at(2)) is :booked(_)
}

test "quiet periods may overlap or touch, and come in any order" {
  var salon = two_waiting()
  salon.policy.quiet = [
    between(at(9), at(9, 15)),
    between(at(8), at(8, 30)),
    between(day_before(23), at(8)),
    between(day_before(21), at(3)),
    between(day_before(12), day_before(13)),
  ]

  expect salon.gists(day_before(20, 30)) == [offer(a, at(10, 15))]
}

test "a request to move is put off too" {
  var salon = two_waiting(minutes: 70)
  salon.day.bookings[1].may_ask = true
  expect salon.gists(day_before(20)) == [move_request(15, at(9))]
  expect salon.gists(at(8)) == []
  expect salon.answer(15, :yes, at(8, 40)) == :agreed
  expect salon.gists(at(8, 40)) == [offer(a, at(9, 55))]
  expect salon.sent.map(text => text.plan.move?.start) == [at(15, 10), at(15, 10)]
}

test "shared offers are put off too" {
  var salon = two_waiting()
  salon.policy = Policy { ..salon.policy, at_once: 2, near: 1440 }
  offers = [a, b].map(to => offer(to, at(9, 30)).shared())
  expect salon.gists(day_before(20, 30)) == offers
  expect salon.answer(b, :yes, day_before(23)) is :booked(_)
  expect salon.gists(at(8)) == [offers[0].withdrawn()]
}

test "an offer stays put off after a restart with no quiet periods" {
  var salon = two_waiting()
  expect salon.gists(day_before(20, 30)) == [offer(a, at(9, 30))]
  salon.restart()
  salon.policy.quiet = []
  expect salon.gists(at(9, 29)) == []
  expect salon.gists(at(9, 30)) == [offer(b, at(10, 32) + 30)]
}

test "a new quiet period doesn't put off an offer that's been sent" {
  var salon = two_waiting()
  salon.policy.quiet = []
  expect salon.gists(day_before(20, 30)) == [offer(a, day_before(22, 30))]
  salon.policy.quiet = [night()]
  expect salon.gists(day_before(20, 45)) == []
  expect salon.gists(at(8)) == [offer(b, at(9, 25))]
}

// The canceled hour is the day's first, and the client at 10:00 may be asked to move.
fn first_thing(minutes: Int = 60, travel: Minutes = 20) -> Salon {
  day = day_with([Booking { ..hour_at(10), may_ask: true }], chairs: 2)
  requests = [a, b].map(client => Request { ..wish(client, service([minutes])), travel })
  salon_with(day, requests, [hour_at(9).visit], Policy { quiet: [night()] })
}

test "a client who's silent overnight leaves time to offer the day's first hour to the next" {
  var salon = first_thing()
  expect salon.gists(day_before(20, 30)) == [offer(a, at(8, 5), at(9))]
  expect salon.gists(at(8)) == []
  expect salon.gists(at(8, 5)) == [offer(b, at(8, 13) + 45, at(9))]
}

test "an offer is put off by no more than half of the time that isn't quiet" {
  gap = Visit { ..hour_at(10).visit, start: at(10, 20) }
  var salon =
    salon_with(day_with([], chairs: 2), [wish(a), wish(b)], [gap], Policy { quiet: [night()] })
  expect salon.gists(day_before(20, 59)) == [offer(a, at(8, 59) + 30, at(10, 20))]
  expect salon.gists(at(9)) == [offer(b, at(9, 15), at(10, 20))]
}

test "half of the time may have passed just as the quiet starts" {
  var salon = first_thing()
  salon.policy.max_reply = 41
  (now, expires) =
    each((day_before(20, 20) + 1, day_before(21, 1) + 1), (day_before(20, 20) + 2, at(8) + 1))
  expect salon.gists(now) == [offer(a, expires, at(9))]
}

test "the limit never makes an offer expire sooner than it would with no quiet periods" {
  var salon = first_thing()
  expect salon.gists(day_before(19, 30)) == [offer(a, day_before(21, 30), at(9))]

  var distant = first_thing(travel: 90)
  expect distant.gists(day_before(20, 30)) == [offer(a, day_before(22, 30), at(9))]
  expect distant.answer(a, :yes, at(7)) is :booked(_)
}

test "an offer isn't put off past the time to set out, even if it's still quiet then" {
  var salon = first_thing()
  salon.policy.quiet[0].end = each(at(8, 40), at(12))
  hour = each(20, 21)
  expect salon.gists(day_before(hour, 30)) == [offer(a, day_before(hour + 2, 30), at(9))]
  expect salon.answer(a, :yes, at(8, 40) - 1) is :booked(_)
}

test "a request to move isn't put off so far that there'd be no time for the offer" {
  var salon = first_thing(70)
  (travel, sets_out, expires) =
    each((20, at(8, 40), at(8, 2) + 30), (150, at(7, 30), day_before(22, 30)))
  salon.day.bookings[0].travel = travel
  expect salon.gists(day_before(20, 30)) == [move_request(10, expires, at(9))]
  expect salon.answer(10, :yes, expires - 1) == :agreed
  expect salon.kinds(expires - 1) == [(:offer, a)]
  expect salon.answer(a, :yes, sets_out - 2) is :booked(_)
}

test "shared offers have the same limit" {
  var salon = first_thing()
  salon.policy = Policy { ..salon.policy, at_once: 2, near: 1440 }
  expect salon.gists(day_before(20, 30)) == [a, b].map(to => offer(to, at(8, 5), at(9)).shared())
}

test "two offers that the limit cuts short may expire together" {
  var salon = first_thing(travel: 70)
  salon.policy = Policy { ..salon.policy, at_once: 2, near: 1440 }
  salon.policy.quiet.push(between(day_before(16), day_before(19)))
  salon.filler.add_request(Request { ..wish(b), travel: 90 })
  expect salon.gists(day_before(16)).map(text => text.expires) == [day_before(20), day_before(20)]
}
