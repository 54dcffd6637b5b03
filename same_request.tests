// A request that's reported again, with its stylists or windows in another order.

import ./request { Request }
import ./samples { ana, at, bea, between, cleo, day_with, service, visit_of, wish }
import ./test_salon { Salon, restored, salon_with_gap }
import ./visit { StylistId, Time }

const a = 1

fn listing(stylists: [StylistId], client: Int = a) -> Request {
  Request { ..wish(client), stylists, windows: [between(at(9), at(12)), between(at(13), at(18))] }
}

fn Salon.offers(edit self, now: Time) -> List<(Int, Time)> {
  texts = @texts(now)
  expect texts.all(text => text.kind == :offer)
  texts.map(text => (Int(text.to), text.plan.start))
}

fn after_an_offer() -> Salon {
  var salon = salon_with_gap([listing([ana, bea])])
  expect salon.offers(at(9)) == [(a, at(14))]
  salon
}

fn after_a_no() -> Salon {
  var salon = after_an_offer()
  expect salon.answer(a, :no, at(9, 5)) == :declined
  salon
}

test "a no still counts when the stylists come in another order, even if the request was removed" {
  var salon = after_a_no()
  request = listing([bea, ana])
  if each(false, true) { salon.filler.remove_request(request.id) }
  salon.filler.add_request(request)
  expect salon.texts(at(9, 10)) == []
}

test "a no still counts after a restart, with a stylist repeated and the windows swapped" {
  var salon = after_a_no()
  salon.restart()
  request = listing([ana, bea, ana])
  salon.filler.add_request(Request { ..request, windows: request.windows.reversed() })
  expect salon.texts(at(9, 10)) == []
}

test "a request with another stylist or another window starts afresh" {
  var salon = after_a_no()
  var request = listing([ana, bea])
  request.windows.push(between(at(14), at(15)))
  salon.filler.add_request(each(listing([ana, cleo]), listing([ana]), request))
  expect salon.offers(at(9, 10)) == [(a, at(14))]
}

test "an offer stays open when the stylists come in another order" {
  var salon = after_an_offer()
  salon.filler.add_request(listing([bea, ana]))
  expect salon.texts(at(9, 10)) == []
  expect salon.answer(a, :yes, at(9, 15)) is :booked(_)
}

// This was saved at 14:10, when a request kept the order that it came in. Each of three clients
// lists Bea, Ana and Bea, with the later window first. Client 1 said no to 14:00-15:00, whose gap
// is over. Client 2 has said no to 16:00, and client 3 has an open offer of it.
const unsorted_requests: [u8] = embed "golden/unsorted_requests.json"

test "order makes no difference to the requests in an older save" {
  var salon = Salon { day: day_with([], chairs: 2), filler: restored(unsorted_requests) }
  stylists: List<StylistId> = each([ana, bea], [bea, ana, bea])
  if each(false, true) {
    for client in [2, 3] { salon.filler.add_request(listing(stylists, client)) }
  }

  expect salon.texts(at(14, 10)) == []
  salon.filler.remove_request(wish(3).id)
  expect salon.kinds(at(14, 10)) == [(:offer_withdrawn, 3)]

  salon.filler.remove_request(wish(2).id)
  salon.filler.add_request(listing(stylists))
  salon.filler.add_cancellation(visit_of(98, at(14, 45), service([60])))
  expect salon.offers(at(14, 10)) == [(a, at(15))]
}
