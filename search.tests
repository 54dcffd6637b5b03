import ./calendar { Booking }
import ./samples {
  at, bea, between, booking_of, color, cut, day_with, request_of, service, trim, visit_of,
}
import ./visit { ClientId }

// Client 9 has canceled a coloring from 14:00 to 16:00.
fn best(bookings: [Booking], requests: [Request], now: Time = at(9), chairs: Size = 3) -> Plan? {
  gap = visit_of(9, at(14), color())
  search = Search { gap, canceled: [gap], held: [], policy: Policy {}, now }
  search.best_plan(day_with(bookings, chairs), requests)
}

test "the most work wins, and then the longest wait" {
  requests = [request_of(1, trim()), request_of(2, cut()), request_of(3, cut())]
  expect best([], requests)?.visit() == visit_of(2, at(14), cut())
}

test "a trim goes into the pause of the coloring that took the gap" {
  bookings = [booking_of(1, at(14), color())]
  requests = [request_of(2, cut()), request_of(3, trim())]
  expect best(bookings, requests)?.visit() == visit_of(3, at(14, 30), trim())
  expect best(bookings, requests, chairs: 1) is none
}

test "a coloring goes around a booked trim" {
  expect best([booking_of(1, at(14, 40), trim())], [request_of(2, color())])?.start == at(14)
}

test "a visit may run on into time that was already free" {
  bookings = [booking_of(1, at(15, 30), cut())]
  expect best(bookings, [request_of(2, service([120]))])?.start == at(13, 30)
}

test "the client's stylists and windows are respected" {
  request = request_of(1, cut())
  expect best([], [Request { ..request, stylists: [bea] }]) is none
  expect best([], [Request { ..request, windows: [between(at(16), at(18))] }]) is none

  windows = [between(at(14), at(14, 44)), between(at(15), at(15, 45))]
  expect best([], [Request { ..request, windows }])?.start == at(15)
}

test "there has to be time to reply and then to travel" {
  requests = [request_of(1, cut())]
  expect best([], requests, now: at(13, 25))?.start == at(14)
  expect best([], requests, now: at(13, 25) + 1)?.start == at(14, 5)
  expect best([], requests, now: at(15, 25)) is none
}

expect best([], [request_of(9, cut())]) is none
expect best([], []) is none
