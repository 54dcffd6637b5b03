import ./calendar { Booking }
import ./samples {
  at, bea, between, booking_of, color, cut, day_with, request_of, service, trim, visit_of,
}
import ./visit { ClientId }

// Client 9 has canceled a coloring from 14:00 to 16:00.
fn best(bookings: [Booking], requests: [Request], now: Time = at(9), chairs: Size = 3) -> Plan? {
  gap = visit_of(9, at(14), color())
  search = Search { gap, canceled: [gap], held: [], policy: Policy {}, now }
  search.best_plan(day_with(bookings, chairs), requests)
}

test "the most work wins, and then the longest wait" {
  requests = [request_of(1, trim()), request_of(2, cut()), request_of(3, cut())]
  expect best([], requests)?.visit() == visit_of(2, at(14), cut())
}

test "a trim goes into the pause of the coloring that took the gap" {
  bookings = [booking_of(1, at(14), color())]
  requests = [request_of(2, cut()), request_of(3, trim())]
  expect best(bookings, requests)?.visit() == visit_of(3, at(14, 30), trim())
  expect best(bookings, requests, chairs: 1) is none
}

test "a coloring goes around a booked trim" {
  expect best([booking_of(1, at(14, 40), trim())], [request_of(2, color())])?.start == at(14)
}

test "a visit may run on into time that was already free" {
  bookings = [booking_of(1, at(15, 30), cut())]
  expect best(bookings, [request_of(2, service([120]))])?.start == at(13, 30)
}

test "the client's stylists and windows are respected" {
  request = request_of(1, cut())
  expect best([], [Request { ..request, stylists: [bea] }]) is none
  expect best([], [Request { ..request, windows: [between(at(16), at(18))] }]) is none

  windows = [between(at(14), at(14, 44)), between(at(15), at(15, 45))]
  expect best([], [Request { ..request, windows }])?.start == at(15)
}

test "there has to be time to reply and then to travel" {
  requests = [request_of(1, cut())]
  expect best([], requests, now: at(13, 25))?.start == at(14)
  expect best([], requests, now: at(13, 25) + 1)?.start == at(14, 5)
  expect best([], requests, now: at(15, 25)) is none
}

expect best([], [request_of(9, cut())]) is none
expect best([], []) is none

// The stylist is free from 14:00 until the neighbor's cut, and the client can't come before then.
fn best_beside(neighbor: Booking, minutes: Int, now: Time = at(9)) -> Plan? {
  request = Request { ..request_of(1, service([minutes])), windows: [between(at(14), at(18))] }
  best([neighbor], [request], now)
}

test "a neighbor moves as little as will do, and only slightly" {
  booking = booking_of(2, at(16), cut())
  expect best_beside(booking, 120) is some(plan) and plan.move is none
  expect best_beside(booking, 126)?.move == Move { booking, start: at(16, 10) }
  expect best_beside(booking, 135)?.move == Move { booking, start: at(16, 15) }
  expect best_beside(booking, 136) is none
  expect best_beside(Booking { ..booking, may_ask: false }, 125) is none
}

test "a neighbor may come earlier, but only one is asked" {
  before = booking_of(2, at(13, 15), cut())
  after = Booking { ..booking_of(3, at(16), cut()), may_ask: false }
  expect best([before, after], [request_of(1, service([130]))])?.move
    == Move { booking: before, start: at(13, 5) }
  expect best([before, booking_of(3, at(16), cut())], [request_of(1, service([140]))]) is none
}

test "another stylist's client may move to free the chair" {
  booking = booking_of(2, at(15, 50), cut(), bea)
  request = Request { ..request_of(1, color()), windows: [between(at(14), at(18))] }
  expect best([booking], [request], chairs: 1)?.move == Move { booking, start: at(16) }
}

test "a neighbor isn't moved past closing time, or onto another booking" {
  request = Request { ..request_of(1, service([125])), windows: [between(at(14), at(18))] }
  expect best([booking_of(2, at(16), service([110]))], [request]) is not none
  expect best([booking_of(2, at(16), service([120]))], [request]) is none
  expect best([booking_of(2, at(16), trim()), booking_of(3, at(16, 20), trim())], [request]) is none
}

test "there has to be time for the neighbor's reply as well" {
  booking = booking_of(2, at(16), cut())
  expect best_beside(booking, 135, now: at(13, 20)) is not none
  expect best_beside(booking, 135, now: at(13, 20) + 1) is none
  expect best_beside(Booking { ..booking, travel: 180 }, 135, now: at(13)) is none
}

test "of two clients who fill the gap, the one who needs no move wins" {
  windows = [between(at(14), at(18))]
  requests = [Request { ..request_of(1, service([130])), windows }, request_of(2, service([120]))]
  expect best([booking_of(3, at(16), cut())], requests)?.request.client == ClientId(2)
}

test "a client who rebooked isn't asked to move back into the time that they gave up" {
  // The trim fits the pause only if the coloring comes 10 minutes earlier.
  long_color = service([10, 20, 150])
  request = Request { ..request_of(1, trim()), windows: [between(at(14), at(14, 20))] }
  expect best([booking_of(2, at(14), long_color)], [request])?.move?.start == at(13, 50)
  expect best([booking_of(9, at(14), long_color)], [request]) is none
}

test "a neighbor isn't asked to leave the gap just so that someone else can take their part of it" {
  expect best([booking_of(1, at(14), service([120]))], [request_of(2, cut())]) is none
}
