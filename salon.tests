import ./calendar { Booking }
import ./question { MessageKind }
import ./samples { at, bea, booking_of, color, cut, day_with, request_of, trim, visit_of }

// Client 9 has canceled a coloring from 14:00 to 16:00.
fn filler_with(requests: [Request]) -> Filler {
  var filler = Filler.new()
  for request in requests { filler.add_request(request) }
  filler.add_cancellation(visit_of(9, at(14), color()))
  filler
}

// Returns the kind of each text, and the number of the client that it's for.
fn Filler.texts(edit self, now: Time, bookings: [Booking] = []) -> List<(MessageKind, Int)> {
  @advance(day_with(bookings), Policy {}, now).map(message => (message.kind, Int(message.to)))
}

test "a gap is offered to one client at a time, and once to each" {
  var filler = filler_with([request_of(1, trim()), request_of(2, cut())])
  [offer] = filler.advance(day_with([]), Policy {}, at(9, 30)) else panic("one offer")
  expect offer.plan.visit() == visit_of(2, at(14), cut()) and offer.expires == at(10, 30)

  expect filler.texts(at(10, 30) - 1) == []
  expect filler.texts(at(10, 30)) == [(:offer, 1)]
  expect filler.texts(at(12)) == []
}

test "reporting something twice changes nothing" {
  var filler = filler_with([request_of(1, cut()), request_of(2, cut())])
  filler.add_request(request_of(1, cut()))
  expect filler.texts(at(9)) == [(:offer, 1)]

  before = copy filler
  filler.add_request(request_of(1, cut()))
  filler.add_cancellation(visit_of(9, at(14), color()))
  expect filler.texts(at(9)) == [] and filler == before
}

test "an offer is withdrawn when the desk books its time" {
  var filler = filler_with([request_of(1, cut())])
  expect filler.texts(at(9)) == [(:offer, 1)]
  expect filler.texts(at(9), [booking_of(5, at(14), color())]) == [(:offer_withdrawn, 1)]
  expect filler.texts(at(9), [booking_of(5, at(14), cut())]) == [(:offer, 1)]
}

test "an offer is withdrawn when its client stops waiting, or wants something else" {
  var filler = filler_with([request_of(1, cut()), request_of(2, cut())])
  expect filler.texts(at(9)) == [(:offer, 1)]
  filler.remove_request(RequestId(1))
  expect filler.texts(at(9)) == [(:offer_withdrawn, 1), (:offer, 2)]
  filler.add_request(request_of(2, trim()))
  expect filler.texts(at(9)) == [(:offer_withdrawn, 2), (:offer, 2)]
}

test "a client has one offer at a time, for the earliest gap first" {
  var filler = filler_with([request_of(1, cut())])
  filler.add_cancellation(visit_of(8, at(11), cut()))
  expect filler.advance(day_with([]), Policy {}, at(9)).map(offer => offer.plan.start) == [at(11)]
}

test "the last chair isn't offered twice" {
  var filler =
    filler_with([request_of(1, color()), Request { ..request_of(2, cut()), stylists: [bea] }])
  filler.add_cancellation(visit_of(8, at(14, 30), cut(), bea))

  var roomy = copy filler
  expect roomy.advance(day_with([], chairs: 2), Policy {}, at(9)).size == 2
  expect filler.advance(day_with([], chairs: 1), Policy {}, at(9)).size == 1
}

test "nothing is kept once its time has passed" {
  var filler = filler_with([request_of(1, cut())])
  expect filler.texts(at(9)) == [(:offer, 1)]
  expect filler.texts(at(24)) == []
  expect filler == Filler { questions_sent: 1 }
}
