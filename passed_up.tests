// What a client is offered after they've said no to an offer, or let it expire.

import ./calendar { Move }
import ./question { Message }
import ./request { Request }
import ./samples { ana, at, bea, booking_of, color, day_with, hour_at, service, visit_of, wish }
import ./test_salon { Salon, day_with_gap, restored, salon_with }
import ./visit { Time, Visit }

const priya = 1
const quinn = 2
const rosa = 3

// Ana is booked at 13:00 and 16:00. It's 9:00, and Priya has just been offered 14:00.
fn after_an_offer(requests: [Request], canceled: [Visit]) -> Salon {
  var salon = salon_with(day_with_gap(hours: 2), requests, canceled)
  salon.expect_offer(at(9), visit_of(priya, at(14), requests[0].service))
  expect salon.last_text().expires == at(10, 10)
  salon
}

fn two_hours_canceled(requests: [Request]) -> Salon {
  after_an_offer(requests, [hour_at(14).visit, hour_at(15).visit])
}

// Priya's offer runs from 14:00 to 16:00, though its gap ends at 14:30.
fn half_an_hour_canceled() -> Salon {
  after_an_offer([wish(priya, service([120]))], [visit_of(14, at(14), service([30]))])
}

fn Salon.expect_offer(edit self, now: Time, visit: Visit) {
  expect @texts(now).map(text => (text.kind, text.to, text.plan.visit()))
    == [(:offer, visit.client, visit)]
}

fn Salon.last_text(self) -> Message { @sent.last() else panic("nothing was sent") }

test "a no isn't followed by the same offer for the next gap, even after a restart" {
  var salon = two_hours_canceled([wish(priya, color())])
  expect salon.answer(priya, :no, at(9, 10)) == :declined
  expect salon.texts(at(9, 10)) == []
  salon.restart()
  expect salon.texts(at(9, 20)) == []
}

test "an offer that expires isn't made again, and a late yes still books it" {
  var salon = two_hours_canceled([wish(priya, color())])
  expect salon.texts(at(10, 10)) == []
  expect salon.answer(priya, :yes, at(10, 30)) is :booked(plan) and plan.start == at(14)
}

test "three clients who say no get one text each" {
  var salon = two_hours_canceled([priya, quinn, rosa].map(client => wish(client, color())))
  expect salon.answer(priya, :no, at(9, 10)) == :declined
  salon.expect_offer(at(9, 10), visit_of(quinn, at(14), color()))
  expect salon.answer(quinn, :no, at(9, 20)) == :declined
  salon.expect_offer(at(9, 20), visit_of(rosa, at(14), color()))
  expect salon.answer(rosa, :no, at(9, 30)) == :declined
  expect salon.texts(at(9, 30)) == [] and salon.sent.size == 3
}

test "a visit that starts as the passed-up one ends is offered" {
  var salon = two_hours_canceled([wish(priya, service([60]))])
  expect salon.answer(priya, :no, at(9, 10)) == :declined
  salon.expect_offer(at(9, 10), visit_of(priya, at(15), service([60])))
  expect salon.last_text().expires == at(10, 32) + 30
}

test "a visit that overlaps part of the passed-up one isn't offered" {
  var salon = two_hours_canceled([wish(priya, service([90]))])
  expect salon.answer(priya, :no, at(9, 10)) == :declined
  expect salon.texts(at(9, 10)) == []
}

test "no neighbor is asked to move for a time that was passed up" {
  var salon = two_hours_canceled([wish(priya, color())])
  salon.day.bookings[1].may_ask = true
  expect salon.answer(priya, :no, at(9, 10)) == :declined
  expect salon.texts(at(9, 10)) == []
}

test "a neighbor is asked to move for a time that remains" {
  var salon = two_hours_canceled([wish(priya, service([65]))])
  salon.day.bookings[1].may_ask = true
  expect salon.answer(priya, :no, at(9, 10)) == :declined

  expect salon.kinds(at(9, 10)) == [(:move_request, 16)]
  plan = salon.last_text().plan
  expect plan.move == Move { booking: salon.day.bookings[1], start: at(16, 10) }
  expect plan.visit() == visit_of(priya, at(15, 5), service([65]))
}

test "another stylist may be offered at the very time that was passed up" {
  var salon = two_hours_canceled([Request { ..wish(priya, color()), stylists: [ana, bea] }])
  expect salon.answer(priya, :no, at(9, 10)) == :declined
  expect salon.texts(at(9, 10)) == []

  salon.filler.add_cancellation(visit_of(9, at(14), color(), bea))
  salon.expect_offer(at(9, 20), visit_of(priya, at(14), color(), bea))
  expect salon.last_text().expires == at(10, 25)
}

test "a visit stays passed up after its gap is over" {
  var salon = half_an_hour_canceled()
  if each(true, false) { expect salon.answer(priya, :no, at(9, 10)) == :declined }
  expect salon.texts(at(9, 10)) == [] and salon.texts(at(14, 31)) == []
  if each(true, false) { salon.restart() }
  if each(true, false) {
    expect salon.answer(priya, :yes, at(14, 32)) == :unknown_question
  }

  salon.filler.add_cancellation(salon.day.bookings.remove(1).visit)
  salon.expect_offer(at(14, 35), visit_of(priya, at(16), service([120])))
}

// `half_an_hour_canceled()` after Priya's no, as the first release saved it.
const first_format: [u8] = embed "golden/first_format.json"

test "a no in an older save counts" {
  var salon = Salon { day: day_with_gap(hours: 2), filler: restored(first_format) }
  expect salon.texts(at(14, 31)) == []
  salon.filler.add_cancellation(salon.day.bookings.remove(1).visit)
  salon.expect_offer(at(14, 35), visit_of(priya, at(16), service([120])))
}

test "once its gap is over, a no rules out only the visit that was passed up" {
  var salon = half_an_hour_canceled()
  expect salon.answer(priya, :no, at(9, 10)) == :declined

  // The desk gives the 16:00 client a longer visit, from 14:15, and they don't turn up.
  salon.day.bookings[1].visit = visit_of(16, at(14, 15), service([165]))
  expect salon.texts(at(14, 31)) == []
  salon.filler.add_cancellation(salon.day.bookings.remove(1).visit)
  salon.expect_offer(at(14, 35), visit_of(priya, at(16), service([120])))
}

test "a changed request, or the client's other one, may be offered the time that was passed up" {
  request = wish(priya, color())
  var salon = two_hours_canceled([request])
  expect salon.answer(priya, :no, at(9, 10)) == :declined
  expect salon.texts(at(9, 10)) == []

  other = Request { ..wish(9, color()), client: request.client }
  salon.filler.add_request(each(Request { ..request, travel: 25 }, other))
  salon.expect_offer(at(9, 20), visit_of(priya, at(14), color()))
}

test "a client whose late yes found the time taken may be offered it again" {
  var salon = two_hours_canceled([wish(priya, color())])
  expect salon.texts(at(10, 10)) == []
  salon.day.bookings.push(booking_of(9, at(14), color()))
  expect salon.answer(priya, :yes, at(10, 30)) == :unavailable

  salon.filler.add_cancellation(salon.day.bookings.remove(2).visit)
  salon.expect_offer(at(11), visit_of(priya, at(14), color()))
}

// Nobody is booked, and each client wants half an hour with Ana.
fn empty_salon(clients: [Int], canceled: [Visit]) -> Salon {
  salon_with(day_with([], chairs: 2), clients.map(client => wish(client, service([30]))), canceled)
}

// Two colorings were canceled, at 11:00-12:30 and 11:30-15:10. Priya has just been offered 11:00.
fn interleaved_colorings(clients: [Int]) -> Salon {
  first = visit_of(8, at(11), service([30, 30, 30]))
  second = visit_of(9, at(11, 30), service([30, 30, 160]))
  var salon = empty_salon(clients, [second, first])
  salon.expect_half_hour(at(9), priya, at(11))
  expect salon.last_text().expires == at(9, 25)
  salon
}

fn Salon.expect_half_hour(edit self, now: Time, client: Int, start: Time) {
  @expect_offer(now, visit_of(client, start, service([30])))
}

test "a no to one cancellation leaves the rest of one that overlaps it" {
  var salon = interleaved_colorings([priya])
  expect salon.answer(priya, :no, at(9, 10)) == :declined
  salon.expect_half_hour(at(9, 10), priya, at(12, 30))
  expect salon.last_text().expires == at(9, 55)

  expect salon.answer(priya, :no, at(9, 20)) == :declined
  expect salon.texts(at(9, 20)) == []
  salon.restart()
  expect salon.texts(at(9, 30)) == []
}

test "an expired offer leaves an overlapping cancellation, until a late yes books the first" {
  var salon = interleaved_colorings([priya])
  first = salon.last_text()
  salon.restart()
  salon.expect_half_hour(at(9, 25), priya, at(12, 30))
  second = salon.last_text()
  expect second.expires == at(10, 6) + 15

  expect salon.reply_to(first, :yes, at(9, 30)) == :booked(first.plan)
  expect salon.texts(at(9, 30)) == [Message { ..second, kind: :offer_withdrawn }]
}

// `interleaved_colorings([priya])` after her no, as saved when overlapping gaps counted as one.
const overlapping_gaps: [u8] = embed "golden/overlapping_gaps.json"

test "a no in an older save leaves the rest of an overlapping cancellation" {
  var salon = Salon { day: day_with([], chairs: 2), filler: restored(overlapping_gaps) }
  salon.expect_half_hour(at(9, 10), priya, at(12, 30))
}

test "overlapping cancellations go to one client at a time, the earlier first" {
  var salon = interleaved_colorings([priya, quinn])
  expect salon.answer(priya, :no, at(9, 10)) == :declined
  salon.expect_half_hour(at(9, 10), quinn, at(11))
  expect salon.answer(quinn, :no, at(9, 20)) == :declined
  salon.expect_half_hour(at(9, 20), priya, at(12, 30))
  expect salon.answer(priya, :no, at(9, 30)) == :declined
  salon.expect_half_hour(at(9, 30), quinn, at(12, 30))
  expect salon.answer(quinn, :no, at(9, 40)) == :declined
  expect salon.texts(at(9, 40)) == []
}

// A visit at 14:00 was canceled, and Priya has said no to its first half hour.
fn after_a_no(minutes: Int) -> Salon {
  var salon = empty_salon([priya], [visit_of(8, at(14), service([minutes]))])
  salon.expect_half_hour(at(9), priya, at(14))
  expect salon.answer(priya, :no, at(9, 10)) == :declined
  expect salon.texts(at(9, 10)) == []
  salon
}

test "a longer booking that took the gap, and is canceled in turn, is offered from the gap's end" {
  var salon = after_a_no(30)
  salon.day.bookings.push(booking_of(9, at(14), service([120])))
  expect salon.texts(at(10)) == []
  salon.filler.add_cancellation(salon.day.bookings.remove(0).visit)
  salon.expect_half_hour(at(11), priya, at(14, 30))
  expect salon.last_text().expires == at(11, 47) + 30
}

test "a later cancellation within the gap that was passed up brings no text" {
  var salon = after_a_no(120)
  (start, minutes) = each((at(14), 120), (at(14, 30), 60))
  salon.filler.add_cancellation(visit_of(9, start, service([minutes])))
  expect salon.texts(at(11)) == []
}

test "a later cancellation that outlasts the gap is offered from the gap's end" {
  var salon = after_a_no(120)
  salon.filler.add_cancellation(visit_of(9, at(15), service([75])))
  salon.expect_half_hour(at(11), priya, at(16))
  expect salon.last_text().expires == at(12, 10)
}

test "a visit for a cancellation that only touches the gap may still run into it" {
  var salon = after_a_no(120)
  salon.filler.add_cancellation(visit_of(9, at(16), service([15])))
  salon.expect_half_hour(at(11), priya, at(15, 45))
}
