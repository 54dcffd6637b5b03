// A waiting client whose own booking is in the way of the visit that they want.

import ./calendar { Booking, Calendar, Move, Shift }
import ./plan { Plan, Policy, Request, RequestId }
import ./question { Answer, Message, Reply }
import ./salon { Filler, Outcome }
import ./samples {
  ana, at, bea, between, booking_of, cleo, day_with, request_of, service, visit_of,
}
import ./visit { ClientId, Time }

const priya = 1
const quinn = 2

type Salon { filler: Filler, day: Calendar }

// The client wants just 14:00 to 14:30, with Ana.
fn wish(client: Int) -> Request {
  Request {
    ..request_of(client, service([30])),
    windows: [between(at(14), at(14, 30))],
    travel: 20,
  }
}

// That half hour was canceled, and Priya is waiting for it. There are two chairs.
fn salon_with(bookings: [Booking]) -> Salon {
  var salon = Salon { filler: Filler.new(), day: day_with(bookings, chairs: 2) }
  salon.day.shifts.push(Shift { stylist: cleo, span: between(at(9), at(18)) })
  salon.filler.add_request(wish(priya))
  salon.filler.add_cancellation(visit_of(9, at(14), service([30])))
  salon
}

fn with_bea(client: Int, start: Time = at(14, 20)) -> Booking {
  booking_of(client, start, service([30]), bea)
}

fn Salon.texts(edit self, now: Time) -> List<Message> { @filler.advance(@day, Policy {}, now) }

fn Salon.only_text(edit self, now: Time) -> Message {
  [text] = @texts(now) else panic("there should be one text")
  text
}

fn Salon.answer(edit self, text: Message, answer: Answer, now: Time) -> Outcome {
  @filler.reply(Reply { question: text.question, from: text.to, answer }, @day, now)
}

test "a client is asked to move their own booking, whether or not chairs are short" {
  bystander = Booking { ..booking_of(5, at(14, 30), service([10]), cleo), may_ask: false }
  var salon = salon_with([with_bea(priya)])
  if each(false, true) { salon.day.bookings.push(bystander) }
  move = Move { booking: with_bea(priya), start: at(14, 30) }
  plan = Plan { request: wish(priya), stylist: ana, start: at(14), move }

  ask = salon.only_text(at(9))
  expect (ask.kind, ask.to, ask.plan) == (:move_request, ClientId(priya), plan)
  expect ask.expires == at(10, 8) + 45
  expect salon.answer(ask, :yes, at(9, 10)) == :agreed

  offer = salon.only_text(at(9, 10))
  expect (offer.kind, offer.to, offer.plan) == (:offer, ClientId(priya), plan)
  expect offer.expires == at(10, 17) + 30
  expect salon.answer(offer, :yes, at(9, 20)) == :booked(plan)
}

test "a client who won't move their own booking hears no more" {
  var salon = salon_with([with_bea(priya)])
  ask = salon.only_text(at(9))
  if each(true, false) { expect salon.answer(ask, :no, at(9, 10)) == :declined }
  expect salon.texts(at(9, 10)) == [] and salon.texts(at(11)) == []
}

test "a client who agrees to move and then refuses the offer is told that there's no need" {
  var salon = salon_with([with_bea(priya)])
  ask = salon.only_text(at(9))
  expect salon.answer(ask, :yes, at(9, 10)) == :agreed
  offer = salon.only_text(at(9, 10))
  expect salon.answer(offer, :no, at(9, 20)) == :declined
  expect salon.texts(at(9, 20)) == [Message { ..ask, kind: :move_not_needed }]
  expect salon.answer(each(ask, offer), :yes, at(9, 30)) == :unavailable
}

test "a client who takes back their yes to the move can't book the offer" {
  var salon = salon_with([with_bea(priya)])
  ask = salon.only_text(at(9))
  expect salon.answer(ask, :yes, at(9, 10)) == :agreed
  offer = salon.only_text(at(9, 10))
  expect salon.answer(ask, :no, at(9, 20)) == :declined
  expect salon.answer(offer, :yes, at(9, 20)) == :unavailable
}

test "a client's own booking isn't moved if it may not be asked, or would have to go too far" {
  booking = each(Booking { ..with_bea(priya), may_ask: false }, with_bea(priya, at(14, 10)))
  var salon = salon_with([booking])
  expect salon.texts(at(9)) == []
}

test "someone else's booking with another stylist stays put, even if they're waiting too" {
  var salon = salon_with([with_bea(quinn)])
  if each(false, true) { salon.filler.add_request(wish(quinn)) }
  offer = salon.only_text(at(9))
  expect offer.kind == :offer and offer.expires == at(10, 10)
  expect offer.plan == Plan { request: wish(priya), stylist: ana, start: at(14), move: none }
}

test "a client who needs no move goes before one whose own booking is in the way" {
  var salon = salon_with([with_bea(priya)])
  salon.filler.add_request(wish(quinn))
  offer = salon.only_text(at(9))
  expect (offer.kind, offer.to) == (:offer, ClientId(quinn))
  expect salon.answer(offer, :no, at(9, 10)) == :declined
  ask = salon.only_text(at(9, 10))
  expect (ask.kind, ask.to) == (:move_request, ClientId(priya))
}

test "a client's yes to moving their own booking serves the next client only if it frees a chair" {
  var salon = salon_with([with_bea(priya)])
  salon.day.chairs = each(1, 2)
  ask = salon.only_text(at(9))
  expect salon.answer(ask, :yes, at(9, 10)) == :agreed
  offer = salon.only_text(at(9, 10))
  expect salon.answer(offer, :no, at(9, 20)) == :declined

  salon.filler.add_request(wish(quinn))
  move = ask.plan.move
  expect salon.texts(at(9, 20)).map(text => (text.kind, Int(text.to), text.plan.move))
    == if salon.day.chairs == 1 {
      [(:offer, quinn, move)]
    } else {
      [(:offer, quinn, none), (:move_not_needed, priya, move)]
    }
}

test "a late yes and its client's open offer don't take someone else's chair between them" {
  var salon = Salon {
    ..salon_with([booking_of(5, at(14, 20), service([10]))]),
    filler: Filler.new(),
  }

  salon.day.chairs = each(2, 3)
  afterward = Request {
    ..wish(priya),
    service: service([10]),
    windows: [between(at(14, 30), at(14, 40))],
  }

  salon.filler.add_request(Request { ..afterward, id: RequestId(11), stylists: [bea] })
  salon.filler.add_cancellation(visit_of(8, at(14, 30), service([10]), bea))
  expired = salon.only_text(at(9))

  // Priya's other request moves a neighbor to 14:30, when Quinn is offered a chair too.
  salon.filler.add_request(wish(priya))
  salon.filler.add_cancellation(visit_of(9, at(14), service([20])))
  expect salon.answer(salon.only_text(at(11)), :yes, at(11)) == :agreed
  own = salon.only_text(at(11))
  salon.filler.add_request(Request {
    ..wish(quinn),
    service: afterward.service,
    windows: afterward.windows,
    stylists: [cleo],
  })

  salon.filler.add_cancellation(visit_of(7, at(14, 30), service([10]), cleo))
  quinns = salon.only_text(at(11))

  late = salon.answer(expired, :yes, at(11))
  if late is :booked(plan) {
    salon.day.bookings.push(booking_of(priya, plan.start, plan.request.service, bea))
  }

  expect salon.answer(own, :yes, at(11)) is :booked(_)
  salon.day.bookings[0].visit.start = at(14, 30)
  salon.day.bookings.push(Booking {
    ..booking_of(11, at(14), service([30])),
    visit: own.plan.visit(),
  })

  expect salon.answer(quinns, :yes, at(11)) is :booked(_)
  expect (late is :booked(_)) == (salon.day.chairs == 3)
}
