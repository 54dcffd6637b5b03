// What a client is offered after they've said no to an offer, or let it expire.

import ./calendar { Booking, Calendar, Move }
import ./plan { Policy, Request }
import ./question { Answer, Message, Reply }
import ./salon { Filler, Outcome }
import ./samples { ana, at, bea, booking_of, color, day_with, request_of, service, visit_of }
import ./visit { Service, Time, Visit }

const priya = 1
const quinn = 2
const rosa = 3

type Salon { filler: Filler, day: Calendar, sent: List<Message> = [] }

fn wish(client: Int, service: Service) -> Request {
  Request { ..request_of(client, service), travel: 20 }
}

// An hour with Ana. Its client has the same number as the hour, and may not be asked to move.
fn hour_at(hour: Int) -> Booking {
  Booking { ..booking_of(hour, at(hour), service([60])), may_ask: false }
}

// Ana is booked at 13:00 and 16:00. It's 9:00, and Priya has just been offered 14:00.
fn salon_with(requests: [Request], canceled: [Visit]) -> Salon {
  var salon = Salon { filler: Filler.new(), day: day_with([hour_at(13), hour_at(16)], chairs: 2) }
  for request in requests { salon.filler.add_request(request) }
  for visit in canceled { salon.filler.add_cancellation(visit) }
  salon.expect_offer(at(9), visit_of(priya, at(14), requests[0].service))
  expect salon.last_text().expires == at(10, 10)
  salon
}

fn two_hours_canceled(requests: [Request]) -> Salon {
  salon_with(requests, [hour_at(14).visit, hour_at(15).visit])
}

// Priya's offer runs from 14:00 to 16:00, though its gap ends at 14:30.
fn half_an_hour_canceled() -> Salon {
  salon_with([wish(priya, service([120]))], [visit_of(14, at(14), service([30]))])
}

fn Salon.texts(edit self, now: Time) -> List<Message> {
  messages = @filler.advance(@day, Policy {}, now)
  @sent.extend(messages)
  messages
}

fn Salon.expect_offer(edit self, now: Time, visit: Visit) {
  expect @texts(now).map(text => (text.kind, text.to, text.plan.visit()))
    == [(:offer, visit.client, visit)]
}

fn Salon.last_text(self) -> Message { @sent.last() else panic("nothing was sent") }

fn Salon.answer(edit self, answer: Answer, now: Time) -> Outcome {
  text = @last_text()
  @filler.reply(Reply { question: text.question, from: text.to, answer }, @day, now)
}

fn Salon.restart(edit self) {
  @filler = Filler.restore(@filler.save()) else panic("the save can't be read")
}

test "a no isn't followed by the same offer for the next gap, even after a restart" {
  var salon = two_hours_canceled([wish(priya, color())])
  expect salon.answer(:no, at(9, 10)) == :declined
  expect salon.texts(at(9, 10)) == []
  salon.restart()
  expect salon.texts(at(9, 20)) == []
}

test "an offer that expires isn't made again, and a late yes still books it" {
  var salon = two_hours_canceled([wish(priya, color())])
  expect salon.texts(at(10, 10)) == []
  expect salon.answer(:yes, at(10, 30)) is :booked(plan) and plan.start == at(14)
}

test "three clients who say no get one text each" {
  var salon = two_hours_canceled([priya, quinn, rosa].map(client => wish(client, color())))
  expect salon.answer(:no, at(9, 10)) == :declined
  salon.expect_offer(at(9, 10), visit_of(quinn, at(14), color()))
  expect salon.answer(:no, at(9, 20)) == :declined
  salon.expect_offer(at(9, 20), visit_of(rosa, at(14), color()))
  expect salon.answer(:no, at(9, 30)) == :declined
  expect salon.texts(at(9, 30)) == [] and salon.sent.size == 3
}

test "a visit that starts as the passed-up one ends is offered" {
  var salon = two_hours_canceled([wish(priya, service([60]))])
  expect salon.answer(:no, at(9, 10)) == :declined
  salon.expect_offer(at(9, 10), visit_of(priya, at(15), service([60])))
  expect salon.last_text().expires == at(10, 32) + 30
}

test "a visit that overlaps part of the passed-up one isn't offered" {
  var salon = two_hours_canceled([wish(priya, service([90]))])
  expect salon.answer(:no, at(9, 10)) == :declined
  expect salon.texts(at(9, 10)) == []
}

test "no neighbor is asked to move for a time that was passed up" {
  var salon = two_hours_canceled([wish(priya, color())])
  salon.day.bookings[1].may_ask = true
  expect salon.answer(:no, at(9, 10)) == :declined
  expect salon.texts(at(9, 10)) == []
}

test "a neighbor is asked to move for a time that remains" {
  var salon = two_hours_canceled([wish(priya, service([65]))])
  salon.day.bookings[1].may_ask = true
  expect salon.answer(:no, at(9, 10)) == :declined

  expect salon.texts(at(9, 10)).map(text => (text.kind, Int(text.to))) == [(:move_request, 16)]
  plan = salon.last_text().plan
  expect plan.move == Move { booking: salon.day.bookings[1], start: at(16, 10) }
  expect plan.visit() == visit_of(priya, at(15, 5), service([65]))
}

test "another stylist may be offered at the very time that was passed up" {
  var salon = two_hours_canceled([Request { ..wish(priya, color()), stylists: [ana, bea] }])
  expect salon.answer(:no, at(9, 10)) == :declined
  expect salon.texts(at(9, 10)) == []

  salon.filler.add_cancellation(visit_of(9, at(14), color(), bea))
  salon.expect_offer(at(9, 20), visit_of(priya, at(14), color(), bea))
  expect salon.last_text().expires == at(10, 25)
}

test "a visit stays passed up after its gap is over" {
  var salon = half_an_hour_canceled()
  if each(true, false) { expect salon.answer(:no, at(9, 10)) == :declined }
  expect salon.texts(at(9, 10)) == [] and salon.texts(at(14, 31)) == []
  if each(true, false) { salon.restart() }
  if each(true, false) { expect salon.answer(:yes, at(14, 32)) == :unknown_question }

  salon.filler.add_cancellation(salon.day.bookings.remove(1).visit)
  salon.expect_offer(at(14, 35), visit_of(priya, at(16), service([120])))
}

// `half_an_hour_canceled()` after Priya's no, as the first release saved it.
const first_format: [u8] = embed "golden/first_format.json"

test "a no in an older save counts" {
  var salon = half_an_hour_canceled()
  salon.filler = Filler.restore(first_format) else panic("the save can't be read")
  expect salon.texts(at(14, 31)) == []
  salon.filler.add_cancellation(salon.day.bookings.remove(1).visit)
  salon.expect_offer(at(14, 35), visit_of(priya, at(16), service([120])))
}

test "once its gap is over, a no rules out only the visit that was passed up" {
  var salon = half_an_hour_canceled()
  expect salon.answer(:no, at(9, 10)) == :declined

  // The desk gives the 16:00 client a longer visit, from 14:15, and they don't turn up.
  salon.day.bookings[1].visit = visit_of(16, at(14, 15), service([165]))
  expect salon.texts(at(14, 31)) == []
  salon.filler.add_cancellation(salon.day.bookings.remove(1).visit)
  salon.expect_offer(at(14, 35), visit_of(priya, at(16), service([120])))
}

test "a changed request, or the client's other one, may be offered the time that was passed up" {
  request = wish(priya, color())
  var salon = two_hours_canceled([request])
  expect salon.answer(:no, at(9, 10)) == :declined
  expect salon.texts(at(9, 10)) == []

  other = Request { ..wish(9, color()), client: request.client }
  salon.filler.add_request(each(Request { ..request, travel: 25 }, other))
  salon.expect_offer(at(9, 20), visit_of(priya, at(14), color()))
}

test "a client whose late yes found the time taken may be offered it again" {
  var salon = two_hours_canceled([wish(priya, color())])
  expect salon.texts(at(10, 10)) == []
  salon.day.bookings.push(booking_of(9, at(14), color()))
  expect salon.answer(:yes, at(10, 30)) == :unavailable

  salon.filler.add_cancellation(salon.day.bookings.remove(2).visit)
  salon.expect_offer(at(11), visit_of(priya, at(14), color()))
}
