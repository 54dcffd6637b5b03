import ./calendar { Booking }
import ./question { Answer, MessageKind }
import ./visit { ClientId }
import ./samples {
  at, bea, between, booking_of, color, cut, day_with, request_of, service, trim, visit_of,
}

// Client 9 has canceled a coloring from 14:00 to 16:00.
fn filler_with(requests: [Request]) -> Filler {
  var filler = Filler.new()
  for request in requests { filler.add_request(request) }
  filler.add_cancellation(visit_of(9, at(14), color()))
  filler
}

// Returns the kind of each text, and the number of the client that it's for.
fn Filler.texts(edit self, now: Time, bookings: [Booking] = []) -> List<(MessageKind, Int)> {
  @advance(day_with(bookings), Policy {}, now).map(message => (message.kind, Int(message.to)))
}

fn Filler.answer(
  edit self,
  question: Int,
  client: Int,
  answer: Answer,
  now: Time,
  bookings: [Booking] = [],
) -> Outcome {
  @reply(
    Reply { question: QuestionId(question), from: ClientId(client), answer },
    day_with(bookings),
    now,
  )
}

test "a gap is offered to one client at a time, and once to each" {
  var filler = filler_with([request_of(1, trim()), request_of(2, cut())])
  [offer] = filler.advance(day_with([]), Policy {}, at(9, 30)) else panic("one offer")
  expect offer.plan.visit() == visit_of(2, at(14), cut()) and offer.expires == at(10, 30)

  expect filler.texts(at(10, 30) - 1) == []
  expect filler.texts(at(10, 30)) == [(:offer, 1)]
  expect filler.texts(at(12)) == []
}

test "of the offers that are sent together, those of nearer gaps expire sooner" {
  var filler = filler_with([1, 2, 3].map(client => request_of(client, cut())))
  filler.add_cancellation(visit_of(7, at(17), cut()))
  filler.add_cancellation(visit_of(8, at(10, 30), cut()))
  offers = filler.advance(day_with([]), Policy { max_reply: 90 }, at(9, 30))
  expect offers.map(offer => (offer.plan.start, offer.expires))
    == [(at(10, 30), at(9, 37) + 30), (at(14), at(10, 30)), (at(17), at(11))]
}

test "an offer of a later gap expires first, if its client has to set out sooner" {
  var filler = filler_with([request_of(1, cut()), Request { ..request_of(2, trim()), travel: 240 }])
  filler.add_cancellation(visit_of(8, at(17), cut()))
  offers = filler.advance(day_with([]), Policy {}, at(9))
  expect offers.map(offer => (offer.plan.start, offer.expires))
    == [(at(14), at(10, 7) + 30), (at(17), at(10))]
}

test "reporting something twice changes nothing" {
  var filler = filler_with([request_of(1, cut()), request_of(2, cut())])
  filler.add_request(request_of(1, cut()))
  expect filler.texts(at(9)) == [(:offer, 1)]

  before = copy filler
  filler.add_request(request_of(1, cut()))
  filler.add_cancellation(visit_of(9, at(14), color()))
  expect filler.texts(at(9)) == [] and filler == before
}

test "an offer is withdrawn when the desk books its time" {
  var filler = filler_with([request_of(1, cut())])
  expect filler.texts(at(9)) == [(:offer, 1)]
  expect filler.texts(at(9), [booking_of(5, at(14), color())]) == [(:offer_withdrawn, 1)]
  expect filler.texts(at(9), [booking_of(5, at(14), cut())]) == [(:offer, 1)]
}

test "an offer is withdrawn when its client stops waiting, or wants something else" {
  var filler = filler_with([request_of(1, cut()), request_of(2, cut())])
  expect filler.texts(at(9)) == [(:offer, 1)]
  filler.remove_request(RequestId(1))
  expect filler.texts(at(9)) == [(:offer_withdrawn, 1), (:offer, 2)]
  filler.add_request(request_of(2, trim()))
  expect filler.texts(at(9)) == [(:offer_withdrawn, 2), (:offer, 2)]
}

test "a client has one offer at a time, for the earliest gap first" {
  var filler = filler_with([request_of(1, cut())])
  filler.add_cancellation(visit_of(8, at(11), cut()))
  expect filler.advance(day_with([]), Policy {}, at(9)).map(offer => offer.plan.start) == [at(11)]
}

test "an open offer isn't withdrawn to make way for a nearer gap" {
  var filler = filler_with([request_of(1, cut())])
  expect filler.texts(at(9)) == [(:offer, 1)]
  filler.add_cancellation(visit_of(8, at(11), cut()))
  expect filler.texts(at(9, 10)) == []
  expect filler.answer(1, 1, :no, at(9, 20)) == :declined
  expect filler.advance(day_with([]), Policy {}, at(9, 20)).map(offer => offer.plan.start)
    == [at(11)]
}

test "two cancellations that overlap are offered to one client at a time" {
  var filler = filler_with([request_of(1, trim()), request_of(2, trim())])
  filler.add_cancellation(visit_of(8, at(15, 30), cut()))
  expect filler.texts(at(9)) == [(:offer, 1)]
}

test "the last chair isn't offered twice" {
  var filler =
    filler_with([request_of(1, color()), Request { ..request_of(2, cut()), stylists: [bea] }])
  filler.add_cancellation(visit_of(8, at(14, 30), cut(), bea))

  var roomy = copy filler
  expect roomy.advance(day_with([], chairs: 2), Policy {}, at(9)).size == 2
  expect filler.advance(day_with([], chairs: 1), Policy {}, at(9)).size == 1
}

test "nothing is kept once its time has passed" {
  var filler = filler_with([request_of(1, cut())])
  expect filler.texts(at(9)) == [(:offer, 1)]
  expect filler.texts(at(24)) == []
  expect filler == Filler { ..Filler.new(), questions_sent: 1 }
}

test "a coloring takes the gap, and then a trim takes its pause" {
  var filler = filler_with([request_of(1, trim()), request_of(2, color())])
  expect filler.texts(at(9)) == [(:offer, 2)]
  expect filler.answer(1, 2, :yes, at(9)) is :booked(plan) and plan.start == at(14)

  bookings = [booking_of(2, at(14), color())]
  expect filler.texts(at(9), bookings) == [(:offer, 1)]
  expect filler.answer(2, 1, :yes, at(9), bookings) is :booked(plan) and plan.start == at(14, 30)
  expect filler.requests.is_empty()
}

test "a no passes the gap on, and the client keeps waiting for another" {
  var filler = filler_with([request_of(1, cut()), request_of(2, cut())])
  expect filler.texts(at(9)) == [(:offer, 1)]
  expect filler.answer(1, 1, :no, at(9)) == :declined
  expect filler.texts(at(9)) == [(:offer, 2)]
  expect filler.answer(1, 1, :yes, at(9)) == :unavailable

  filler.add_cancellation(visit_of(8, at(17), cut()))
  expect filler.texts(at(9)) == [(:offer, 1)]
}

test "only the client who was asked can reply, and only once" {
  var filler = filler_with([request_of(1, cut())])
  expect filler.texts(at(9)) == [(:offer, 1)]
  expect filler.answer(1, 2, :yes, at(9)) == :unknown_question
  expect filler.answer(2, 1, :yes, at(9)) == :unknown_question
  expect filler.answer(1, 1, :yes, at(9)) is :booked(_)

  bookings = [booking_of(1, at(14), cut())]
  expect filler.answer(1, 1, each(:yes, :no), at(9), bookings) == :already_booked
}

test "a client who has canceled the visit that they took isn't told that it's booked" {
  var filler = filler_with([request_of(1, color()), request_of(2, color())])
  expect filler.texts(at(9)) == [(:offer, 1)]
  expect filler.answer(1, 1, :yes, at(9)) is :booked(_)
  filler.add_cancellation(visit_of(1, at(14), color()))
  expect filler.texts(at(10)) == [(:offer, 2)]
  expect filler.answer(2, 2, :yes, at(10)) is :booked(_)

  bookings = [booking_of(2, at(14), color())]
  expect filler.answer(1, 1, each(:yes, :no), at(11), bookings) == :unavailable
}

test "a yes doesn't displace what the desk booked a moment before" {
  var filler = filler_with([request_of(1, cut())])
  expect filler.texts(at(9)) == [(:offer, 1)]
  expect filler.answer(1, 1, :yes, at(9), [booking_of(5, at(14, 40), trim())]) == :unavailable
}

test "a late yes doesn't displace the next client, whether they're booked or still deciding" {
  var filler = filler_with([request_of(1, cut()), request_of(2, cut())])
  expect filler.texts(at(9)) == [(:offer, 1)]
  expect filler.texts(at(11)) == [(:offer, 2)]

  var deciding = copy filler
  expect deciding.answer(1, 1, :yes, at(11)) == :unavailable
  expect deciding.answer(2, 2, :no, at(11)) == :declined
  expect deciding.texts(at(11)) == [(:offer, 1)]

  expect filler.answer(2, 2, :yes, at(11)) is :booked(_)
  expect filler.answer(1, 1, :yes, at(11), [booking_of(2, at(14), cut())]) == :unavailable
}

test "a late yes takes time that nobody else wants, while there's time to travel" {
  var filler = filler_with([request_of(1, cut())])
  expect filler.texts(at(9)) == [(:offer, 1)]
  if each(true, false) { expect filler.texts(at(12)) == [] }

  var slower = copy filler
  expect slower.answer(1, 1, :yes, at(13, 30)) == :too_late
  expect filler.answer(1, 1, :yes, at(13, 30) - 1) is :booked(_)
}

test "a late yes for one gap withdraws the client's offer of another" {
  var filler = filler_with([request_of(1, cut())])
  filler.add_cancellation(visit_of(8, at(17), cut()))
  expect filler.texts(at(9)) == [(:offer, 1)]
  expect filler.texts(at(11)) == [(:offer, 1)]
  expect filler.answer(1, 1, :yes, at(11)) is :booked(_)
  expect filler.texts(at(11), [booking_of(1, at(14), cut())]) == [(:offer_withdrawn, 1)]
  expect filler.answer(2, 1, :yes, at(11)) == :unavailable
}

test "a late yes doesn't give way to the same client's offer for another request" {
  second = Request { ..request_of(2, trim()), client: ClientId(1) }
  var filler = filler_with([request_of(1, cut()), second])
  expect filler.texts(at(9)) == [(:offer, 1)]
  expect filler.texts(at(11)) == [(:offer, 1)]
  expect filler.answer(1, 1, :yes, at(11)) is :booked(plan) and plan.request.service == cut()

  bookings = [booking_of(1, at(14), cut())]
  var hasty = copy filler
  expect hasty.answer(2, 1, :yes, at(11), bookings) == :unavailable
  expect filler.texts(at(11), bookings) == [(:offer_withdrawn, 1), (:offer, 1)]
}

// The gap is 10 minutes too short for this, unless the neighbor at 16:00 moves.
fn long_request(client: Int) -> Request {
  Request { ..request_of(client, service([130])), windows: [between(at(14), at(18))] }
}

fn neighbor() -> Booking { booking_of(5, at(16), cut()) }

// Returns a filler whose first question the neighbor said yes to, and whose second is an offer.
fn filler_with_consent(requests: [Request]) -> Filler {
  var filler = filler_with(requests)
  expect filler.texts(at(9), [neighbor()]) == [(:move_request, 5)]
  expect filler.answer(1, 5, :yes, at(9), [neighbor()]) == :agreed
  expect filler.texts(at(9), [neighbor()]) == [(:offer, 1)]
  filler
}

test "a neighbor moves once both they and the waiting client have said yes" {
  var filler = filler_with_consent([long_request(1)])
  expect filler.answer(1, 5, :yes, at(9), [neighbor()]) == :agreed
  expect filler.answer(2, 1, :yes, at(9), [neighbor()]) is :booked(plan)
    and plan.move == Move { booking: neighbor(), start: at(16, 10) }

  bookings = [booking_of(1, at(14), service([130])), booking_of(5, at(16, 10), cut())]
  expect filler.texts(at(9), bookings) == []
  expect filler.answer(1, 5, :no, at(9), bookings) == :already_booked
}

test "the waiting client can't agree for the neighbor" {
  var filler = filler_with([long_request(1)])
  expect filler.texts(at(9), [neighbor()]) == [(:move_request, 5)]
  expect filler.answer(1, 1, :yes, at(9), [neighbor()]) == :unknown_question
  expect filler.texts(at(9), [neighbor()]) == []
}

test "a neighbor who says no, or nothing, isn't asked again" {
  var filler = filler_with([long_request(1), long_request(2), request_of(3, cut())])
  expect filler.texts(at(9), [neighbor()]) == [(:move_request, 5)]
  if each(true, false) {
    expect filler.answer(1, 5, :no, at(9), [neighbor()]) == :declined
  }

  expect filler.texts(at(11), [neighbor()]) == [(:offer, 3)]
}

test "a neighbor who said no isn't asked for another gap, once the first is over" {
  bookings = [Booking { ..booking_of(5, at(16, 30), cut()), travel: 0 }]
  var filler = filler_with([Request { ..long_request(1), service: service([160]) }])
  was_asked = each(true, false)
  if was_asked {
    expect filler.texts(at(9), bookings) == [(:move_request, 5)]
    expect filler.answer(1, 5, :no, at(9), bookings) == :declined
  }

  expect filler.texts(at(16), bookings) == []
  filler.add_cancellation(visit_of(8, at(17, 15), cut()))
  filler.add_request(request_of(2, service([55])))
  expect filler.texts(at(16), bookings) == if was_asked { [] } else { [(:move_request, 5)] }
}

test "a booking that the desk has put off may be asked again, once the first time has passed" {
  var filler = filler_with([long_request(1)])
  expect filler.texts(at(9), [neighbor()]) == [(:move_request, 5)]
  expect filler.answer(1, 5, :no, at(9), [neighbor()]) == :declined
  filler.remove_request(RequestId(1))

  put_off = [booking_of(5, at(17, 30), trim())]
  now = each(at(16, 9), at(16, 10))
  expect filler.texts(now, put_off) == []
  filler.add_cancellation(visit_of(8, at(17), service([30])))
  filler.add_request(Request { ..request_of(2, service([35])), windows: [between(at(17), at(18))] })
  expect filler.texts(now, put_off) == if now < at(16, 10) { [] } else { [(:move_request, 5)] }
}

test "a neighbor is released once no open question needs their move, and isn't asked again" {
  var filler = filler_with_consent([long_request(1)])
  filler.add_request(request_of(2, service([120])))
  expect filler.answer(2, 1, :no, at(9), [neighbor()]) == :declined
  expect filler.texts(at(9), [neighbor()]) == [(:offer, 2), (:move_not_needed, 5)]

  filler.add_request(long_request(3))
  expect filler.answer(3, 2, :no, at(9), [neighbor()]) == :declined
  expect filler.texts(at(9), [neighbor()]) == []
}

test "a second neighbor isn't asked while the first one's yes will do" {
  bookings = [booking_of(4, at(13, 15), cut()), neighbor()]
  var filler = filler_with_consent([long_request(1)])
  filler.add_request(request_of(2, service([125])))
  expect filler.answer(2, 1, :no, at(9), bookings) == :declined
  expect filler.texts(at(9), bookings) == [(:offer, 2)]
}

test "a neighbor can take their yes back" {
  var filler = filler_with_consent([long_request(1)])
  expect filler.answer(1, 5, :no, at(9), [neighbor()]) == :declined
  if each(true, false) {
    expect filler.texts(at(9), [neighbor()]) == [(:offer_withdrawn, 1)]
  }

  expect filler.answer(2, 1, :yes, at(9), [neighbor()]) == :unavailable
}

test "a yes doesn't cover a booking that has changed since" {
  var filler = filler_with_consent([long_request(1)])
  changed = [booking_of(5, at(16), color())]
  expect filler.answer(2, 1, :yes, at(9), changed) == :unavailable
  expect filler.texts(at(9), changed) == [(:move_not_needed, 5)]
}

test "a neighbor whose booking the desk has put off isn't told that it stays where it was" {
  var filler = filler_with([long_request(1)])
  expect filler.texts(at(9), [neighbor()]) == [(:move_request, 5)]
  now = each(at(9), at(11))
  expect filler.texts(now, [neighbor()]) == []

  bookings = [booking_of(5, at(17), cut()), booking_of(6, at(15, 30), cut())]
  expect filler.answer(1, 5, :yes, now, bookings) == :unavailable
  expect filler.texts(now, bookings) == []
}

test "a neighbor's yes serves the next client too, and they're told if nobody takes it" {
  var filler = filler_with_consent([long_request(1), long_request(2)])
  expect filler.answer(2, 1, :no, at(9), [neighbor()]) == :declined
  expect filler.texts(at(9), [neighbor()]) == [(:offer, 2)]
  expect filler.texts(at(11), [neighbor()]) == [(:move_not_needed, 5)]
  expect filler.answer(3, 2, :yes, at(11), [neighbor()]) == :unavailable
}

// Client 2 wants Bea from 16:00, beside the neighbor, and so needs the second of two chairs.
fn Filler.add_gap_with_bea(edit self) {
  windows = [between(at(16), at(16, 45))]
  @add_request(Request { ..request_of(2, cut()), stylists: [bea], windows })
  @add_cancellation(visit_of(8, at(16), cut(), bea))
}

test "a neighbor who's asked to move doesn't keep a second chair from another gap" {
  var filler = filler_with([long_request(1)])
  filler.add_gap_with_bea()
  texts = filler.advance(day_with([neighbor()], chairs: 2), Policy {}, at(9))
  expect texts.map(text => (text.kind, Int(text.to))) == [(:move_request, 5), (:offer, 2)]
}

test "a neighbor who's asked to move doesn't keep a second chair from a late yes" {
  day = day_with([neighbor()], chairs: 2)
  var filler = filler_with([])
  filler.add_gap_with_bea()
  [offer] = filler.advance(day, Policy {}, at(9)) else panic("one offer")

  filler.add_request(long_request(1))
  expect filler.advance(day, Policy {}, at(11)).map(text => text.kind) == [:move_request]
  reply = Reply { question: offer.question, from: offer.to, answer: :yes }
  expect filler.reply(reply, day, at(11)) == :booked(offer.plan)
}

test "a neighbor is told if the client stops waiting" {
  var filler = filler_with([long_request(1)])
  expect filler.texts(at(9), [neighbor()]) == [(:move_request, 5)]
  filler.remove_request(RequestId(1))
  expect filler.texts(at(9), [neighbor()]) == [(:move_not_needed, 5)]
  expect filler.answer(1, 5, :yes, at(9), [neighbor()]) == :unavailable
}

test "a neighbor's yes at the last moment still leaves time for the offer" {
  var filler = filler_with([long_request(1)])
  expect filler.texts(at(13, 20), [neighbor()]) == [(:move_request, 5)]
  expect filler.answer(1, 5, :yes, at(13, 25) - 1, [neighbor()]) == :agreed
  expect filler.texts(at(13, 25) - 1, [neighbor()]) == [(:offer, 1)]
}

test "a neighbor's late yes is used if it still helps" {
  var filler = filler_with([long_request(1)])
  expect filler.texts(at(9), [neighbor()]) == [(:move_request, 5)]
  expect filler.texts(at(12), [neighbor()]) == []
  expect filler.answer(1, 5, :yes, at(12), [neighbor()]) == :agreed
  expect filler.texts(at(12), [neighbor()]) == [(:offer, 1)]
}

test "a no to each of two overlapping gaps still counts, once the first is over" {
  var filler = Filler.new()
  filler.add_request(Request { ..request_of(1, trim()), travel: 0 })
  filler.add_cancellation(visit_of(8, at(14), cut()))
  filler.add_cancellation(visit_of(9, at(14), color()))
  expect filler.texts(at(13)) == [(:offer, 1)]
  expect filler.answer(1, 1, :no, at(13)) == :declined
  expect filler.advance(day_with([]), Policy {}, at(13)).map(text => text.plan.start)
    == [at(14, 45)]
  expect filler.answer(2, 1, :no, at(13)) == :declined
  expect filler.texts(at(14, 45)) == [] and filler.texts(at(14, 46)) == []
}

test "a restored filler carries on with its offers and consents" {
  var filler =
    Filler.restore(filler_with_consent([long_request(1)]).save()) else panic("unreadable")
  expect filler.texts(at(9), [neighbor()]) == []
  expect filler.answer(2, 1, :yes, at(9), [neighbor()]) is :booked(_)
}

test "a damaged save is refused, and not read as an empty filler" {
  saved = filler_with_consent([long_request(1)]).save()
  for size in 0..saved.size { expect Filler.restore(saved[..size]) is none }
  expect Filler.restore("\{}") is none
  expect Filler.restore(saved.replace(`"travel":30`, `"travel":300`)) is none
}

test "a save is refused if its questions share an id, or a new one could" {
  saved = filler_with_consent([long_request(1)]).save()
  expect Filler.restore(saved) is not none
  (right, wrong) = each(
    (`"id":2,"topic"`, `"id":1,"topic"`),
    (`"id":2,"topic"`, `"id":3,"topic"`),
    (`"id":1,"topic"`, `"id":0,"topic"`),
    (`"questions_sent":2`, `"questions_sent":1`),
    (`"questions_sent":2`, `"questions_sent":0`),
    (`"questions_sent":2`, `"questions_sent":-1`),
  )

  expect Filler.restore(saved.replace(right, wrong)) is none
}

test "a forgotten question's id isn't used again, even after a restart" {
  var filler = filler_with([request_of(1, cut())])
  expect filler.texts(at(9)) == [(:offer, 1)]
  expect filler.texts(at(16)) == [] and filler.questions == []

  filler = Filler.restore(filler.save()) else panic("unreadable")
  filler.add_cancellation(visit_of(8, at(17), cut()))
  expect filler.texts(at(16)) == [(:offer, 1)]
  expect filler.answer(1, 1, :yes, at(16)) == :unknown_question
  expect filler.answer(2, 1, :yes, at(16)) is :booked(_)
}

test "a save is refused if an offer's visit would start after its gap" {
  var filler = filler_with([request_of(1, cut())])
  expect filler.texts(at(9)) == [(:offer, 1)]
  start = each(at(16) - 1, at(16))
  saved = filler.save().replace("{at(14)}\},\"expires\"", "{start}\},\"expires\"")
  expect (Filler.restore(saved) is none) == (start == at(16))
}
