// A waiting client whose own booking is in the way of the visit that they want.

import ./calendar { Booking, Move }
import ./plan { Plan }
import ./question { Message }
import ./request { Request }
import ./samples { ana, at, bea, booking_of, cleo, day_with_cleo, exact_wish, service, visit_of }
import ./test_salon { Salon, salon_with }
import ./visit { ClientId, Time }

const priya = 1
const quinn = 2

// The client wants just 14:00 to 14:30, with Ana.
fn half_hour(client: Int) -> Request { exact_wish(client, client, ana, at(14), 30) }

// That half hour was canceled, and Priya is waiting for it. There are two chairs.
fn priya_waiting(bookings: [Booking]) -> Salon {
  salon_with(day_with_cleo(bookings), [half_hour(priya)], [visit_of(9, at(14), service([30]))])
}

fn with_bea(client: Int, start: Time = at(14, 20)) -> Booking {
  booking_of(client, start, service([30]), bea)
}

fn Salon.only_text(edit self, now: Time) -> Message {
  [text] = @texts(now) else panic("there should be one text")
  text
}

test "a client is asked to move their own booking, whether or not chairs are short" {
  bystander = Booking { ..booking_of(5, at(14, 30), service([10]), cleo), may_ask: false }
  var salon = priya_waiting([with_bea(priya)])
  if each(false, true) { salon.day.bookings.push(bystander) }
  move = Move { booking: with_bea(priya), start: at(14, 30) }
  plan = Plan { request: half_hour(priya), stylist: ana, start: at(14), move }

  ask = salon.only_text(at(9))
  expect (ask.kind, ask.to, ask.plan) == (:move_request, ClientId(priya), plan)
  expect ask.expires == at(10, 8) + 45
  expect salon.reply_to(ask, :yes, at(9, 10)) == :agreed

  offer = salon.only_text(at(9, 10))
  expect (offer.kind, offer.to, offer.plan) == (:offer, ClientId(priya), plan)
  expect offer.expires == at(10, 17) + 30
  expect salon.reply_to(offer, :yes, at(9, 20)) == :booked(plan)
}

test "a client who won't move their own booking hears no more" {
  var salon = priya_waiting([with_bea(priya)])
  ask = salon.only_text(at(9))
  if each(true, false) { expect salon.reply_to(ask, :no, at(9, 10)) == :declined }
  expect salon.texts(at(9, 10)) == [] and salon.texts(at(11)) == []
}

test "a client who agrees to move and then refuses the offer is told that there's no need" {
  var salon = priya_waiting([with_bea(priya)])
  ask = salon.only_text(at(9))
  expect salon.reply_to(ask, :yes, at(9, 10)) == :agreed
  offer = salon.only_text(at(9, 10))
  expect salon.reply_to(offer, :no, at(9, 20)) == :declined
  expect salon.texts(at(9, 20)) == [Message { ..ask, kind: :move_not_needed }]
  expect salon.reply_to(each(ask, offer), :yes, at(9, 30)) == :unavailable
}

test "a client who takes back their yes to the move can't book the offer" {
  var salon = priya_waiting([with_bea(priya)])
  ask = salon.only_text(at(9))
  expect salon.reply_to(ask, :yes, at(9, 10)) == :agreed
  offer = salon.only_text(at(9, 10))
  expect salon.reply_to(ask, :no, at(9, 20)) == :declined
  expect salon.reply_to(offer, :yes, at(9, 20)) == :unavailable
}

test "a client's own booking isn't moved if it may not be asked, or would have to go too far" {
  booking = each(Booking { ..with_bea(priya), may_ask: false }, with_bea(priya, at(14, 10)))
  var salon = priya_waiting([booking])
  expect salon.texts(at(9)) == []
}

test "someone else's booking with another stylist stays put, even if they're waiting too" {
  var salon = priya_waiting([with_bea(quinn)])
  if each(false, true) { salon.filler.add_request(half_hour(quinn)) }
  offer = salon.only_text(at(9))
  expect offer.kind == :offer and offer.expires == at(10, 10)
  expect offer.plan == Plan { request: half_hour(priya), stylist: ana, start: at(14), move: none }
}

test "a client who needs no move goes before one whose own booking is in the way" {
  var salon = priya_waiting([with_bea(priya)])
  salon.filler.add_request(half_hour(quinn))
  offer = salon.only_text(at(9))
  expect (offer.kind, offer.to) == (:offer, ClientId(quinn))
  expect salon.reply_to(offer, :no, at(9, 10)) == :declined
  ask = salon.only_text(at(9, 10))
  expect (ask.kind, ask.to) == (:move_request, ClientId(priya))
}

test "a client's yes to moving their own booking serves the next client only if it frees a chair" {
  var salon = priya_waiting([with_bea(priya)])
  salon.day.chairs = each(1, 2)
  ask = salon.only_text(at(9))
  expect salon.reply_to(ask, :yes, at(9, 10)) == :agreed
  offer = salon.only_text(at(9, 10))
  expect salon.reply_to(offer, :no, at(9, 20)) == :declined

  salon.filler.add_request(half_hour(quinn))
  move = ask.plan.move
  expect salon.texts(at(9, 20)).map(text => (text.kind, Int(text.to), text.plan.move))
    == if salon.day.chairs == 1 {
      [(:offer, quinn, move)]
    } else {
      [(:offer, quinn, none), (:move_not_needed, priya, move)]
    }
}

test "a late yes and its client's open offer don't take someone else's chair between them" {
  day = day_with_cleo([booking_of(5, at(14, 20), service([10]))], chairs: each(2, 3))
  var salon = Salon { day }
  salon.filler.add_request(exact_wish(11, priya, bea, at(14, 30), 10))
  salon.filler.add_cancellation(visit_of(8, at(14, 30), service([10]), bea))
  expired = salon.only_text(at(9))

  // Priya's other request moves a neighbor to 14:30, when Quinn is offered a chair too.
  salon.filler.add_request(half_hour(priya))
  salon.filler.add_cancellation(visit_of(9, at(14), service([20])))
  expect salon.reply_to(salon.only_text(at(11)), :yes, at(11)) == :agreed
  own = salon.only_text(at(11))
  salon.filler.add_request(exact_wish(quinn, quinn, cleo, at(14, 30), 10))
  salon.filler.add_cancellation(visit_of(7, at(14, 30), service([10]), cleo))
  quinns = salon.only_text(at(11))

  late = salon.reply_to(expired, :yes, at(11))
  expect salon.reply_to(own, :yes, at(11)) is :booked(_)
  expect salon.day.bookings[0].visit.start == at(14, 30)
  expect salon.reply_to(quinns, :yes, at(11)) is :booked(_)
  expect (late is :booked(_)) == (salon.day.chairs == 3)
}
