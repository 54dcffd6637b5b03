// Offering a near gap to several clients at once.

import ./policy { Policy }
import ./request { Request }
import ./samples {
  ana, at, bea, between, booking_of, day_with_cleo, hour_at, service, visit_of, wish,
}
import ./test_salon {
  Gist, Salon, day_with_gap, move_request, offer, restored, salon_with, salon_with_gap,
}
import ./visit { StylistId, Time }

// The waiting clients, in the order that they joined the list.
const a = 1
const b = 2
const c = 3
const d = 4
const e = 5

fn shared_offers(clients: [Int], expires: Time) -> List<Gist> {
  clients.map(to => offer(to, expires).shared())
}

fn three_at_once(requests: [Request], hours: Int = 1) -> Salon {
  salon_with_gap(requests, Policy { at_once: 3 }, hours)
}

fn five_waiting() -> Salon { three_at_once([a, b, c, d, e].map(client => wish(client))) }

test "a lone offer is shared if its gap starts within the policy's minutes, or has begun" {
  var salon = three_at_once([wish(a, service([20]))])
  salon.policy = Policy { at_once: each(2, 10), near: each(0, 1, 180) }
  edge = at(14) - salon.policy.near * 60
  now = each(edge - 1, edge, at(14, 10))
  expect salon.gists(now).map(text => text.is_shared) == [now >= edge]
}

test "with 0 or 1 at once, one client gets an offer, and it isn't shared" {
  var salon = five_waiting()
  salon.policy = each(Policy {}, Policy { at_once: 0, near: 0 }, Policy { at_once: 0 })
  expect salon.gists(at(12)) == [offer(a, at(12, 25))]
}

test "neither the policy nor a restart changes whether a question is shared" {
  var salon = three_at_once([wish(a)])
  (before, after) = each((1, 3), (3, 1))
  salon.policy.at_once = before
  first = Gist { ..offer(a, at(12, 25)), is_shared: before == 3 }
  expect salon.gists(at(12)) == [first]

  salon.policy.at_once = after
  salon.restart()
  salon.day.bookings.push(hour_at(14))
  expect salon.gists(at(12, 5)) == [first.withdrawn()]
}

// `five_waiting()` after its first offer at 12:00, as saved before questions could be shared.
const before_sharing: [u8] = embed "golden/before_sharing.json"

test "a question in an older save isn't shared" {
  var salon = Salon {
    day: day_with_gap(),
    policy: Policy { at_once: 3 },
    filler: restored(before_sharing),
  }

  expect salon.gists(at(12, 5)) == []
  salon.day.bookings.push(hour_at(14))
  expect salon.gists(at(12, 5)) == [offer(a, at(12, 25)).withdrawn()]
}

test "a no brings in the next client, the first yes wins, and the others keep their places" {
  var salon = five_waiting()
  expect salon.gists(at(12)) == shared_offers([a, b, c], at(12, 25))
  salon.restart()
  expect salon.answer(b, :no, at(12, 5)) == :declined
  expect salon.gists(at(12, 5)) == [offer(d, at(12, 28) + 45).shared()]

  expect salon.answer(c, :yes, at(12, 10)) is :booked(_)
  expect salon.answer(a, :yes, at(12, 10)) == :unavailable
  expect salon.gists(at(12, 10)) == [offer(d, at(12, 28) + 45).shared().withdrawn()]

  salon.cancel(c)
  expect salon.gists(at(12, 20)) == shared_offers([a, d, e], at(12, 40))
}

test "the runner-up passes the offer up only if it expires before it's withdrawn" {
  requests = [a, b].map(client => wish(client).between(at(9), at(18)))
  var salon = salon_with(day_with_cleo([]), requests, [hour_at(14).visit], Policy { at_once: 2 })
  expect salon.gists(at(12)) == shared_offers([a, b], at(12, 25))
  expect salon.answer(a, :yes, at(12, 10)) is :booked(_)

  var sooner = copy salon
  expect sooner.gists(at(12, 24)) == [offer(b, at(12, 25)).shared().withdrawn()]
  sooner.cancel(a)
  expect sooner.gists(at(12, 30)) == shared_offers([b], at(12, 47) + 30)

  expect salon.gists(at(12, 25)) == []
  salon.cancel(a)
  expect salon.gists(at(12, 30)) == []
}

test "a gap that has become near gets no extras until its unshared offer is closed" {
  var salon = five_waiting()
  expect salon.gists(at(10, 59)) == [offer(a, at(11, 39) + 15)]
  expect salon.gists(at(11)) == []
  expect salon.answer(a, :no, at(11, 10)) == :declined
  expect salon.gists(at(11, 10)) == shared_offers([b, c, d], at(11, 47) + 30)

  var later = five_waiting()
  expect later.gists(at(11)) == shared_offers([a, b, c], at(11, 40))
}

test "an extra offer adds three quarters as much work as the best open question" {
  var salon = three_at_once([
    wish(a, service([60])),
    wish(b, service([40])),
    wish(c, service([45])),
    wish(d, service([30])),
  ])
  expect salon.gists(at(12)) == shared_offers([a, c], at(12, 25))
  expect salon.answer(a, :no, at(12, 5)) == :declined
  expect salon.gists(at(12, 5)) == [offer(b, at(12, 28) + 45).shared()]
}

fn Request.between(self, start: Time, end: Time) -> Request {
  Request { ..self, windows: [between(start, end)] }
}

// The gap is two hours long. B can only make its second hour, and C can't come before 14:30.
fn staggered() -> Salon {
  three_at_once(
    [wish(a), wish(b).between(at(15), at(16)), wish(c).between(at(14, 30), at(16))],
    hours: 2,
  )
}

test "an extra offer competes with every open question of its gap" {
  var salon = staggered()
  expect salon.gists(at(12))
    == [offer(a, at(12, 25)).shared(), offer(c, at(12, 32) + 30, at(14, 30)).shared()]
  expect salon.answer(a, :no, at(12, 5)) == :declined
  expect salon.gists(at(12, 5)) == [offer(b, at(12, 43) + 45, at(15)).shared()]
}

test "a visit that fits into another's pause doesn't compete with it" {
  coloring = wish(a, service([10, 40, 10]))
  var salon = three_at_once([coloring, wish(b, service([20])).between(at(14, 10), at(14, 50))])
  expect salon.gists(at(12)) == [offer(a, at(12, 25)).shared()]
}

test "lowering the number withdraws nothing, and raising it brings more offers" {
  var salon = five_waiting()
  expect salon.gists(at(12)) == shared_offers([a, b, c], at(12, 25))
  salon.policy.at_once = 2
  expect salon.answer(a, :no, at(12, 5)) == :declined
  expect salon.gists(at(12, 5)) == []
  salon.policy = Policy { at_once: 3, near: 60 }
  expect salon.gists(at(12, 5)) == []
  salon.policy = Policy { at_once: 10 }
  expect salon.gists(at(12, 5)) == shared_offers([d, e], at(12, 28) + 45)
}

// Bea's 14:00 is canceled too, and all five accept either stylist.
fn two_stylists() -> Salon {
  var salon =
    three_at_once([a, b, c, d, e].map(client => Request { ..wish(client), stylists: [ana, bea] }))
  salon.filler.add_cancellation(visit_of(98, at(14), service([60]), bea))
  salon
}

test "each near gap gets its first offer before any gets extras, and keeps one chair" {
  var salon = two_stylists()
  texts = [(a, ana), (b, bea), (c, ana), (d, ana), (e, bea)].map(
    ((to, stylist)) => offer(to, at(12, 25), at(14), stylist).shared()
  )
  expect salon.gists(at(12)) == texts
  expect salon.answer(e, :yes, at(12, 5)) is :booked(_)
  expect salon.gists(at(12, 5)) == [texts[1].withdrawn()]
  expect salon.answer(d, :yes, at(12, 6)) is :booked(_)
}

test "the last chair is offered for one gap only" {
  var salon = two_stylists()
  salon.day.chairs = 1
  expect salon.gists(at(12)) == shared_offers([a, b, c], at(12, 25))
}

test "if the desk leaves one chair for two gaps' offers, the first yes gets it" {
  var salon = two_stylists()
  salon.policy.at_once = each(1, 2)
  expect salon.gists(at(12)).size == 2 * salon.policy.at_once
  salon.day.bookings.push(booking_of(50, at(14), service([60]), StylistId(3)))
  expect salon.gists(at(12, 5)) == []

  (first, second) = each((a, b), (b, a))
  expect salon.answer(first, :yes, at(12, 10)) is :booked(_)
  expect salon.answer(second, :yes, at(12, 10)) == :unavailable
}

test "a gap that isn't near comes after the extras" {
  var salon = five_waiting()
  salon.filler.add_cancellation(hour_at(17).visit)
  expect salon.gists(at(12))
    == shared_offers([a, b, c], at(12, 25)) + [offer(d, at(13, 10), at(17))]
}

test "overlapping cancellations take turns" {
  var salon = three_at_once([wish(a), wish(b).between(at(15), at(16))], hours: 2)
  salon.filler.add_cancellation(visit_of(98, at(14, 30), service([90])))
  expect salon.gists(at(12)) == [offer(a, at(12, 25)).shared()]

  // C could compete with A, and would have the same time in either gap.
  salon.policy.at_once = 2
  for client in [c, d] {
    salon.filler.add_request(wish(client).between(at(14, 30), at(16)))
  }

  expect salon.gists(at(12)) == [offer(c, at(12, 32) + 30, at(14, 30)).shared()]
}

const neighbor = 15

// A and B fit only if the neighbor at 15:00 comes 10 minutes later.
fn with_neighbor(minutes_for_c: Int) -> Salon {
  var salon = three_at_once([
    wish(a, service([70])),
    wish(b, service([70])),
    wish(c, service([minutes_for_c])),
  ])
  salon.day.bookings[1].may_ask = true
  salon
}

// The neighbor has agreed, and A, B and C have offers.
fn after_the_neighbors_yes() -> Salon {
  var salon = with_neighbor(45)
  expect salon.gists(at(12))
    == [move_request(neighbor, at(12, 23) + 45).shared(), offer(c, at(12, 25)).shared()]
  expect salon.answer(neighbor, :yes, at(12, 5)) == :agreed
  expect salon.gists(at(12, 5)) == shared_offers([a, b], at(12, 28) + 45)
  expect salon.sent.map(text => text.plan.move?.start) == [at(15, 10), none, at(15, 10), at(15, 10)]
  salon
}

test "an agreed move serves several offers, and is made with the one that's taken" {
  var salon = after_the_neighbors_yes()
  expect salon.answer(b, :yes, at(12, 10)) is :booked(plan) and plan.move?.start == at(15, 10)
  expect salon.gists(at(12, 10))
    == [offer(c, at(12, 25)).shared().withdrawn(), offer(a, at(12, 28) + 45).shared().withdrawn()]
}

test "nothing moves if the offer that's taken has no move" {
  var salon = after_the_neighbors_yes()
  expect salon.answer(c, :yes, at(12, 10)) is :booked(plan) and plan.move is none
  release = move_request(neighbor, at(12, 23) + 45).shared().withdrawn()
  expect salon.gists(at(12, 10))
    == shared_offers([a, b], at(12, 28) + 45).map(text => text.withdrawn()) + [release]
}

test "an extra offer doesn't take along an agreed move that it has no need of" {
  requests = [wish(a, service([30, 20, 20])), wish(b, service([20]))]
  gap = visit_of(99, at(14), service([45]))
  var salon = salon_with(day_with_gap(), requests, [gap], Policy { at_once: 2 })
  salon.day.bookings[1].visit.start = at(15, 10)
  salon.day.bookings.push(booking_of(50, at(14, 45), service([20])))

  ask = move_request(50, at(12, 23) + 45).shared()
  expect salon.gists(at(12)) == [ask]
  expect salon.answer(50, :yes, at(12, 1)) == :agreed
  expect salon.gists(at(12, 1)) == [offer(a, at(12, 25) + 45).shared()]
  expect salon.answer(a, :no, at(12, 5)) == :declined
  expect salon.gists(at(12, 5)) == [offer(b, at(12, 28) + 45).shared(), ask.withdrawn()]
  expect salon.sent.map(text => text.plan.move?.start) == [at(14, 30), at(14, 30), none, at(14, 30)]
}

test "a neighbor's no withdraws just the offers that need their move" {
  var salon = after_the_neighbors_yes()
  expect salon.answer(neighbor, :no, at(12, 10)) == :declined
  expect salon.answer(a, :yes, at(12, 10)) == :unavailable
  expect salon.gists(at(12, 10)) == [offer(b, at(12, 28) + 45).shared().withdrawn()]
  expect salon.answer(c, :yes, at(12, 10)) is :booked(_)
}

test "a neighbor who agrees just after someone else is booked is released" {
  var salon = with_neighbor(45)
  expect salon.gists(at(12)).size == 2
  expect salon.answer(c, :yes, at(12, 5)) is :booked(_)
  expect salon.answer(neighbor, :yes, at(12, 5)) == :agreed
  expect salon.gists(at(12, 5)).map(text => text.kind) == [:move_not_needed]
}

test "a neighbor isn't asked while the gap has an open question" {
  var salon = with_neighbor(60)
  expect salon.gists(at(12)) == [offer(c, at(12, 25)).shared()]
  expect salon.answer(c, :no, at(12, 5)) == :declined
  expect salon.gists(at(12, 5)) == [move_request(neighbor, at(12, 27) + 30).shared()]
}

test "a late yes wins over the shared offers that it competes with" {
  var salon = five_waiting()
  expect salon.gists(at(12)) == shared_offers([a, b, c], at(12, 25))
  expect salon.gists(at(12, 25)) == shared_offers([d, e], at(12, 43) + 45)
  salon.restart()
  if each(true, false) { salon.policy.at_once = 1 }
  expect salon.answer(a, :yes, at(12, 30)) is :booked(_)
  expect salon.answer(b, :yes, at(12, 30)) == :unavailable
  expect salon.gists(at(12, 30))
    == shared_offers([d, e], at(12, 43) + 45).map(text => text.withdrawn())
}

test "a late yes gives way to an offer that isn't shared" {
  var salon = five_waiting()
  expect salon.gists(at(12)) == shared_offers([a, b, c], at(12, 25))
  salon.policy.at_once = 1
  expect salon.gists(at(12, 5)) == []
  expect salon.gists(at(12, 25)) == [offer(d, at(12, 43) + 45)]
  expect salon.answer(a, :yes, at(12, 30)) == :unavailable
}

test "a late yes to an offer that wasn't shared wins over a shared request to move" {
  var salon = with_neighbor(60)
  expect salon.gists(at(10, 59)) == [offer(c, at(11, 39) + 15)]
  expect salon.gists(at(12)) == [move_request(neighbor, at(12, 23) + 45).shared()]
  expect salon.answer(c, :yes, at(12, 5)) is :booked(plan) and plan.move is none
  expect salon.gists(at(12, 5)).map(text => text.kind) == [:move_not_needed]
}

test "a late yes withdraws only the shared offers that it competes with" {
  var salon = staggered()
  expect salon.gists(at(12)).map(text => text.to) == [a, c]
  expect salon.gists(at(12, 25)).map(text => text.to) == [b]
  expect salon.answer(a, :yes, at(12, 30)) is :booked(_)

  // C has passed nothing up, and can still compete with B.
  expect salon.gists(at(12, 30)) == [
    offer(c, at(12, 32) + 30, at(14, 30)).shared().withdrawn(),
    offer(c, at(13, 2) + 30, at(15)).shared(),
  ]
  expect salon.answer(b, :yes, at(12, 30)) is :booked(_)
}

test "a late yes needs a chair beside another gap's shared offers, which keep only one" {
  var salon =
    three_at_once([wish(a)] + [b, c, d].map(client => Request { ..wish(client), stylists: [bea] }))
  salon.day.chairs = each(1, 2)
  expect salon.gists(at(12)) == [offer(a, at(12, 25)).shared()]
  salon.filler.add_cancellation(visit_of(98, at(14), service([60]), bea))
  expect salon.gists(at(12, 25)).map(text => text.to) == [b, c, d]
  expect (salon.answer(a, :yes, at(12, 30)) is :booked(_)) == (salon.day.chairs == 2)
  expect salon.gists(at(12, 30)) == []
}
