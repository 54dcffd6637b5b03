import ./calendar { Booking, Shift }
import ./samples {
  ana, at, bea, between, booking_of, cleo, color, cut, day_with, day_with_cleo, hour_at, request_of,
  service, trim, visit_of, wish,
}
import ./test_salon { Salon, move_request, offer, salon_with }
import ./visit { ClientId, Service, Span }

// Client 9 has canceled a coloring from 14:00 to 16:00.
fn coloring_canceled(requests: [Request], bookings: [Booking] = []) -> Salon {
  salon_with(day_with(bookings), requests, [visit_of(9, at(14), color())])
}

// Ana's hour from 14:00 has been canceled. There are two chairs, and three stylists.
fn hour_canceled(request: Request, bookings: [Booking] = []) -> Salon {
  salon_with(day_with_cleo(bookings), [request], [hour_at(14).visit])
}

// Client 1 wants Ana, and is free all the working day unless `windows` says otherwise.
fn wanting(wanted: Service, windows: [Span] = [between(at(9), at(18))]) -> Request {
  Request { ..wish(1, wanted), windows }
}

test "a gap is offered to one client at a time, and once to each" {
  var salon = coloring_canceled([request_of(1, trim()), request_of(2, cut())])
  [text] = salon.texts(at(9, 30)) else panic("one offer")
  expect text.plan.visit() == visit_of(2, at(14), cut()) and text.expires == at(10, 30)

  expect salon.kinds(at(10, 30) - 1) == []
  expect salon.kinds(at(10, 30)) == [(:offer, 1)]
  expect salon.kinds(at(12)) == []
}

test "of the offers that are sent together, those of nearer gaps expire sooner" {
  var salon = coloring_canceled([1, 2, 3].map(client => request_of(client, cut())))
  salon.filler.add_cancellation(visit_of(7, at(17), cut()))
  salon.filler.add_cancellation(visit_of(8, at(10, 30), cut()))
  salon.policy.max_reply = 90
  offers = salon.texts(at(9, 30))
  expect offers.map(text => (text.plan.start, text.expires))
    == [(at(10, 30), at(9, 37) + 30), (at(14), at(10, 30)), (at(17), at(11))]
}

test "an offer of a later gap expires first, if its client has to set out sooner" {
  var salon =
    coloring_canceled([request_of(1, cut()), Request { ..request_of(2, trim()), travel: 240 }])
  salon.filler.add_cancellation(visit_of(8, at(17), cut()))
  offers = salon.texts(at(9))
  expect offers.map(text => (text.plan.start, text.expires))
    == [(at(14), at(10, 7) + 30), (at(17), at(10))]
}

test "reporting something twice changes nothing" {
  var salon = coloring_canceled([request_of(1, cut()), request_of(2, cut())])
  salon.filler.add_request(request_of(1, cut()))
  expect salon.kinds(at(9)) == [(:offer, 1)]

  before = copy salon.filler
  salon.filler.add_request(request_of(1, cut()))
  salon.filler.add_cancellation(visit_of(9, at(14), color()))
  expect salon.kinds(at(9)) == [] and salon.filler == before
}

test "an offer is withdrawn when the desk books its time" {
  var salon = coloring_canceled([request_of(1, cut())])
  expect salon.kinds(at(9)) == [(:offer, 1)]
  salon.day.bookings = [booking_of(5, at(14), color())]
  expect salon.kinds(at(9)) == [(:offer_withdrawn, 1)]
  salon.day.bookings = [booking_of(5, at(14), cut())]
  expect salon.kinds(at(9)) == [(:offer, 1)]
}

test "an offer is withdrawn when its client stops waiting, or wants something else" {
  var salon = coloring_canceled([request_of(1, cut()), request_of(2, cut())])
  expect salon.kinds(at(9)) == [(:offer, 1)]
  salon.filler.remove_request(RequestId(1))
  expect salon.kinds(at(9)) == [(:offer_withdrawn, 1), (:offer, 2)]
  salon.filler.add_request(request_of(2, trim()))
  expect salon.kinds(at(9)) == [(:offer_withdrawn, 2), (:offer, 2)]
}

test "a client has one offer at a time, for the earliest gap first" {
  var salon = coloring_canceled([request_of(1, cut())])
  salon.filler.add_cancellation(visit_of(8, at(11), cut()))
  expect salon.texts(at(9)).map(text => text.plan.start) == [at(11)]
}

test "an open offer isn't withdrawn to make way for a nearer gap" {
  var salon = coloring_canceled([request_of(1, cut())])
  expect salon.kinds(at(9)) == [(:offer, 1)]
  salon.filler.add_cancellation(visit_of(8, at(11), cut()))
  expect salon.kinds(at(9, 10)) == []
  expect salon.reply(1, 1, :no, at(9, 20)) == :declined
  expect salon.texts(at(9, 20)).map(text => text.plan.start) == [at(11)]
}

test "two cancellations that overlap are offered to one client at a time" {
  var salon = coloring_canceled([request_of(1, trim()), request_of(2, trim())])
  salon.filler.add_cancellation(visit_of(8, at(15, 30), cut()))
  expect salon.kinds(at(9)) == [(:offer, 1)]
}

test "the last chair isn't offered twice" {
  var salon =
    coloring_canceled([request_of(1, color()), Request { ..request_of(2, cut()), stylists: [bea] }])
  salon.filler.add_cancellation(visit_of(8, at(14, 30), cut(), bea))
  salon.day.chairs = each(1, 2)
  expect salon.texts(at(9)).size == salon.day.chairs
}

test "windows that touch aren't joined" {
  halves = [between(at(14), at(14, 30)), between(at(14, 30), at(15))]
  var salon = hour_canceled(wanting(service([60]), halves))
  expect salon.gists(at(9)) == []
  salon.filler.add_request(wanting(service([60]), [between(at(14), at(15))]))
  expect salon.gists(at(9)) == [offer(1, at(10, 10))]
}

fn Salon.set_shifts_of_ana(edit self, spans: [Span]) {
  @day.shifts.retain(shift => shift.stylist != ana)
  @day.shifts.append(spans.map(span => Shift { stylist: ana, span }))
}

test "color can't develop over a break, or across two shifts that touch" {
  var salon =
    salon_with(day_with_cleo([]), [wanting(color())], [visit_of(9, at(14), service([120]))])
  salon.set_shifts_of_ana([
    between(at(14), at(14, 30)),
    between(each(at(15, 10), at(14, 30)), at(16)),
  ])
  expect salon.gists(at(9)) == []
  salon.set_shifts_of_ana([between(at(14), at(16))])
  expect salon.gists(at(9)) == [offer(1, at(10, 10))]
}

test "a time that's far ahead makes it forget an open offer, and its gap" {
  var salon = hour_canceled(wanting(service([60])))
  expect salon.gists(at(9)) == [offer(1, at(10, 10))]
  expect salon.gists(at(9 + 365 * 24)) == []
  expect salon.answer(1, :yes, at(9, 10)) == :unknown_question
  expect salon.gists(at(9, 10)) == []
}

test "nothing is kept once its time has passed" {
  var salon = coloring_canceled([request_of(1, cut())])
  expect salon.kinds(at(9)) == [(:offer, 1)]
  expect salon.kinds(at(24)) == []
  expect salon.filler == Filler { ..Filler.new(), questions_sent: 1 }
}

test "a coloring takes the gap, and then a trim takes its pause" {
  var salon = coloring_canceled([request_of(1, trim()), request_of(2, color())])
  expect salon.kinds(at(9)) == [(:offer, 2)]
  expect salon.reply(1, 2, :yes, at(9)) is :booked(plan) and plan.start == at(14)

  expect salon.kinds(at(9)) == [(:offer, 1)]
  expect salon.reply(2, 1, :yes, at(9)) is :booked(plan) and plan.start == at(14, 30)
  expect salon.filler.requests.is_empty()
}

test "a no passes the gap on, and the client keeps waiting for another" {
  var salon = coloring_canceled([request_of(1, cut()), request_of(2, cut())])
  expect salon.kinds(at(9)) == [(:offer, 1)]
  expect salon.reply(1, 1, :no, at(9)) == :declined
  expect salon.kinds(at(9)) == [(:offer, 2)]
  expect salon.reply(1, 1, :yes, at(9)) == :unavailable

  salon.filler.add_cancellation(visit_of(8, at(17), cut()))
  expect salon.kinds(at(9)) == [(:offer, 1)]
}

test "only the client who was asked can reply, and only once" {
  var salon = coloring_canceled([request_of(1, cut())])
  expect salon.kinds(at(9)) == [(:offer, 1)]
  expect salon.reply(1, 2, :yes, at(9)) == :unknown_question
  expect salon.reply(2, 1, :yes, at(9)) == :unknown_question
  expect salon.reply(1, 1, :yes, at(9)) is :booked(_)

  expect salon.reply(1, 1, each(:yes, :no), at(9)) == :already_booked
}

test "a client who has canceled the visit that they took isn't told that it's booked" {
  var salon = coloring_canceled([request_of(1, color()), request_of(2, color())])
  expect salon.kinds(at(9)) == [(:offer, 1)]
  expect salon.reply(1, 1, :yes, at(9)) is :booked(_)
  salon.cancel(1)
  expect salon.kinds(at(10)) == [(:offer, 2)]
  expect salon.reply(2, 2, :yes, at(10)) is :booked(_)

  expect salon.reply(1, 1, each(:yes, :no), at(11)) == :unavailable
}

test "a yes doesn't displace what the desk booked a moment before" {
  var salon = coloring_canceled([request_of(1, cut())])
  expect salon.kinds(at(9)) == [(:offer, 1)]
  salon.day.bookings.push(booking_of(5, at(14, 40), trim()))
  expect salon.reply(1, 1, :yes, at(9)) == :unavailable
}

test "a late yes doesn't displace the next client, whether they're booked or still deciding" {
  var salon = coloring_canceled([request_of(1, cut()), request_of(2, cut())])
  expect salon.kinds(at(9)) == [(:offer, 1)]
  expect salon.kinds(at(11)) == [(:offer, 2)]

  var deciding = copy salon
  expect deciding.reply(1, 1, :yes, at(11)) == :unavailable
  expect deciding.reply(2, 2, :no, at(11)) == :declined
  expect deciding.kinds(at(11)) == [(:offer, 1)]

  expect salon.reply(2, 2, :yes, at(11)) is :booked(_)
  expect salon.reply(1, 1, :yes, at(11)) == :unavailable
}

test "a late yes takes time that nobody else wants, while there's time to travel" {
  var salon = coloring_canceled([request_of(1, cut())])
  expect salon.kinds(at(9)) == [(:offer, 1)]
  if each(true, false) { expect salon.kinds(at(12)) == [] }

  var slower = copy salon
  expect slower.reply(1, 1, :yes, at(13, 30)) == :too_late
  expect salon.reply(1, 1, :yes, at(13, 30) - 1) is :booked(_)
}

test "a late yes for one gap withdraws the client's offer of another" {
  var salon = coloring_canceled([request_of(1, cut())])
  salon.filler.add_cancellation(visit_of(8, at(17), cut()))
  expect salon.kinds(at(9)) == [(:offer, 1)]
  expect salon.kinds(at(11)) == [(:offer, 1)]
  expect salon.reply(1, 1, :yes, at(11)) is :booked(_)
  expect salon.kinds(at(11)) == [(:offer_withdrawn, 1)]
  expect salon.reply(2, 1, :yes, at(11)) == :unavailable
}

test "a late yes doesn't give way to the same client's offer for another request" {
  second = Request { ..request_of(2, trim()), client: ClientId(1) }
  var salon = coloring_canceled([request_of(1, cut()), second])
  expect salon.kinds(at(9)) == [(:offer, 1)]
  expect salon.kinds(at(11)) == [(:offer, 1)]
  expect salon.reply(1, 1, :yes, at(11)) is :booked(plan) and plan.request.service == cut()

  var hasty = copy salon
  expect hasty.reply(2, 1, :yes, at(11)) == :unavailable
  expect salon.kinds(at(11)) == [(:offer_withdrawn, 1), (:offer, 1)]
}

// The gap is 10 minutes too short for this, unless the neighbor at 16:00 moves.
fn long_request(client: Int) -> Request {
  Request { ..request_of(client, service([130])), windows: [between(at(14), at(18))] }
}

fn neighbor() -> Booking { booking_of(5, at(16), cut()) }

// The neighbor has said yes to the first question, and the second is an offer.
fn after_consent(requests: [Request]) -> Salon {
  var salon = coloring_canceled(requests, [neighbor()])
  expect salon.kinds(at(9)) == [(:move_request, 5)]
  expect salon.reply(1, 5, :yes, at(9)) == :agreed
  expect salon.kinds(at(9)) == [(:offer, 1)]
  salon
}

test "a neighbor moves once both they and the waiting client have said yes" {
  var salon = after_consent([long_request(1)])
  expect salon.reply(1, 5, :yes, at(9)) == :agreed
  expect salon.reply(2, 1, :yes, at(9)) is :booked(plan)
    and plan.move == Move { booking: neighbor(), start: at(16, 10) }

  expect salon.kinds(at(9)) == []
  expect salon.reply(1, 5, :no, at(9)) == :already_booked
}

test "the waiting client can't agree for the neighbor" {
  var salon = coloring_canceled([long_request(1)], [neighbor()])
  expect salon.kinds(at(9)) == [(:move_request, 5)]
  expect salon.reply(1, 1, :yes, at(9)) == :unknown_question
  expect salon.kinds(at(9)) == []
}

test "a neighbor who says no, or nothing, isn't asked again" {
  var salon =
    coloring_canceled([long_request(1), long_request(2), request_of(3, cut())], [neighbor()])
  expect salon.kinds(at(9)) == [(:move_request, 5)]
  if each(true, false) { expect salon.reply(1, 5, :no, at(9)) == :declined }

  expect salon.kinds(at(11)) == [(:offer, 3)]
}

test "a neighbor who said no isn't asked for another gap, once the first is over" {
  bookings = [Booking { ..booking_of(5, at(16, 30), cut()), travel: 0 }]
  var salon = coloring_canceled([Request { ..long_request(1), service: service([160]) }], bookings)
  was_asked = each(true, false)
  if was_asked {
    expect salon.kinds(at(9)) == [(:move_request, 5)]
    expect salon.reply(1, 5, :no, at(9)) == :declined
  }

  expect salon.kinds(at(16)) == []
  salon.filler.add_cancellation(visit_of(8, at(17, 15), cut()))
  salon.filler.add_request(request_of(2, service([55])))
  expect salon.kinds(at(16)) == if was_asked { [] } else { [(:move_request, 5)] }
}

test "a booking that the desk has put off may be asked again, once the first time has passed" {
  var salon = coloring_canceled([long_request(1)], [neighbor()])
  expect salon.kinds(at(9)) == [(:move_request, 5)]
  expect salon.reply(1, 5, :no, at(9)) == :declined
  salon.filler.remove_request(RequestId(1))

  salon.day.bookings = [booking_of(5, at(17, 30), trim())]
  now = each(at(16, 9), at(16, 10))
  expect salon.kinds(now) == []
  salon.filler.add_cancellation(visit_of(8, at(17), service([30])))
  salon.filler.add_request(Request {
    ..request_of(2, service([35])),
    windows: [between(at(17), at(18))],
  })

  expect salon.kinds(now) == if now < at(16, 10) { [] } else { [(:move_request, 5)] }
}

test "a neighbor is released once no open question needs their move, and isn't asked again" {
  var salon = after_consent([long_request(1)])
  salon.filler.add_request(request_of(2, service([120])))
  expect salon.reply(2, 1, :no, at(9)) == :declined
  expect salon.kinds(at(9)) == [(:offer, 2), (:move_not_needed, 5)]

  salon.filler.add_request(long_request(3))
  expect salon.reply(3, 2, :no, at(9)) == :declined
  expect salon.kinds(at(9)) == []
}

test "a second neighbor isn't asked while the first one's yes will do" {
  var salon = after_consent([long_request(1)])
  salon.day.bookings = [booking_of(4, at(13, 15), cut()), neighbor()]
  salon.filler.add_request(request_of(2, service([125])))
  expect salon.reply(2, 1, :no, at(9)) == :declined
  expect salon.kinds(at(9)) == [(:offer, 2)]
}

test "a neighbor can take their yes back" {
  var salon = after_consent([long_request(1)])
  expect salon.reply(1, 5, :no, at(9)) == :declined
  if each(true, false) { expect salon.kinds(at(9)) == [(:offer_withdrawn, 1)] }

  expect salon.reply(2, 1, :yes, at(9)) == :unavailable
}

test "a yes doesn't cover a booking that has changed since" {
  var salon = after_consent([long_request(1)])
  salon.day.bookings = [booking_of(5, at(16), color())]
  expect salon.reply(2, 1, :yes, at(9)) == :unavailable
  expect salon.kinds(at(9)) == [(:move_not_needed, 5)]
}

test "a neighbor whose booking the desk has put off isn't told that it stays where it was" {
  var salon = coloring_canceled([long_request(1)], [neighbor()])
  expect salon.kinds(at(9)) == [(:move_request, 5)]
  now = each(at(9), at(11))
  expect salon.kinds(now) == []

  salon.day.bookings = [booking_of(5, at(17), cut()), booking_of(6, at(15, 30), cut())]
  expect salon.reply(1, 5, :yes, now) == :unavailable
  expect salon.kinds(now) == []
}

test "a neighbor's yes serves the next client too, and they're told if nobody takes it" {
  var salon = after_consent([long_request(1), long_request(2)])
  expect salon.reply(2, 1, :no, at(9)) == :declined
  expect salon.kinds(at(9)) == [(:offer, 2)]
  expect salon.kinds(at(11)) == [(:move_not_needed, 5)]
  expect salon.reply(3, 2, :yes, at(11)) == :unavailable
}

// Client 2 wants Bea from 16:00, beside the neighbor, and so needs the second of two chairs.
fn Salon.add_gap_with_bea(edit self) {
  @day.chairs = 2
  windows = [between(at(16), at(16, 45))]
  @filler.add_request(Request { ..request_of(2, cut()), stylists: [bea], windows })
  @filler.add_cancellation(visit_of(8, at(16), cut(), bea))
}

test "a neighbor who's asked to move doesn't keep a second chair from another gap" {
  var salon = coloring_canceled([long_request(1)], [neighbor()])
  salon.add_gap_with_bea()
  expect salon.kinds(at(9)) == [(:move_request, 5), (:offer, 2)]
}

test "a neighbor who's asked to move doesn't keep a second chair from a late yes" {
  var salon = coloring_canceled([], [neighbor()])
  salon.add_gap_with_bea()
  [text] = salon.texts(at(9)) else panic("one offer")

  salon.filler.add_request(long_request(1))
  expect salon.kinds(at(11)) == [(:move_request, 5)]
  expect salon.reply_to(text, :yes, at(11)) == :booked(text.plan)
}

test "a neighbor is told if the client stops waiting" {
  var salon = coloring_canceled([long_request(1)], [neighbor()])
  expect salon.kinds(at(9)) == [(:move_request, 5)]
  salon.filler.remove_request(RequestId(1))
  expect salon.kinds(at(9)) == [(:move_not_needed, 5)]
  expect salon.reply(1, 5, :yes, at(9)) == :unavailable
}

test "a neighbor's yes at the last moment still leaves time for the offer" {
  var salon = coloring_canceled([long_request(1)], [neighbor()])
  expect salon.kinds(at(13, 20)) == [(:move_request, 5)]
  expect salon.reply(1, 5, :yes, at(13, 25) - 1) == :agreed
  expect salon.kinds(at(13, 25) - 1) == [(:offer, 1)]
}

test "a neighbor's late yes is used if it still helps" {
  var salon = coloring_canceled([long_request(1)], [neighbor()])
  expect salon.kinds(at(9)) == [(:move_request, 5)]
  expect salon.kinds(at(12)) == []
  expect salon.reply(1, 5, :yes, at(12)) == :agreed
  expect salon.kinds(at(12)) == [(:offer, 1)]
}

test "a client for whom a neighbor is being asked isn't offered a nearer gap meanwhile" {
  var salon =
    hour_canceled(wanting(service([70])), [hour_at(13), booking_of(5, at(15), service([60]))])
  expect salon.gists(at(9)) == [move_request(5, at(10, 8) + 45)]
  expect salon.sent[0].plan.move?.start == at(15, 10)

  salon.filler.add_cancellation(visit_of(8, at(11), service([70])))
  expect salon.gists(at(9, 5)) == []
  expect salon.answer(5, :no, at(9, 10)) == :declined
  expect salon.gists(at(9, 10)) == [offer(1, at(9, 32) + 30, at(11))]
}

test "an offer keeps its move when room comes free after it's sent" {
  moving = booking_of(5, at(14, 50), service([30]), bea)
  fixed = Booking { ..booking_of(4, at(14, 30), service([60]), cleo), may_ask: false }
  var salon = hour_canceled(wanting(service([60]), [between(at(14), at(15))]), [moving, fixed])
  move = Move { booking: moving, start: at(15) }
  expect salon.kinds(at(9)) == [(:move_request, 5)]
  expect salon.answer(5, :yes, at(9, 10)) == :agreed
  expect salon.kinds(at(9, 10)) == [(:offer, 1)]
  expect salon.sent.all(text => text.plan.start == at(14) and text.plan.move == move)

  salon.cancel(4)
  expect salon.kinds(at(9, 15)) == []
  expect salon.answer(1, :yes, at(9, 20)) is :booked(plan) and plan.move == move
}

test "a no to each of two overlapping gaps still counts, once the first is over" {
  var salon = Salon { day: day_with([]) }
  salon.filler.add_request(Request { ..request_of(1, trim()), travel: 0 })
  salon.filler.add_cancellation(visit_of(8, at(14), cut()))
  salon.filler.add_cancellation(visit_of(9, at(14), color()))
  expect salon.kinds(at(13)) == [(:offer, 1)]
  expect salon.reply(1, 1, :no, at(13)) == :declined
  expect salon.texts(at(13)).map(text => text.plan.start) == [at(14, 45)]
  expect salon.reply(2, 1, :no, at(13)) == :declined
  expect salon.kinds(at(14, 45)) == [] and salon.kinds(at(14, 46)) == []
}

test "a restored filler carries on with its offers and consents" {
  var salon = after_consent([long_request(1)])
  salon.restart()
  expect salon.kinds(at(9)) == []
  expect salon.reply(2, 1, :yes, at(9)) is :booked(_)
}

test "a damaged save is refused, and not read as an empty filler" {
  saved = after_consent([long_request(1)]).filler.save()
  for size in 0..saved.size { expect Filler.restore(saved[..size]) is none }
  expect Filler.restore("\{}") is none
  expect Filler.restore(saved.replace(`"travel":30`, `"travel":300`)) is none
}

test "a save is refused if its questions share an id, or a new one could" {
  saved = after_consent([long_request(1)]).filler.save()
  expect Filler.restore(saved) is not none
  (right, wrong) = each(
    (`"id":2,"topic"`, `"id":1,"topic"`),
    (`"id":2,"topic"`, `"id":3,"topic"`),
    (`"id":1,"topic"`, `"id":0,"topic"`),
    (`"questions_sent":2`, `"questions_sent":1`),
    (`"questions_sent":2`, `"questions_sent":0`),
    (`"questions_sent":2`, `"questions_sent":-1`),
  )

  expect Filler.restore(saved.replace(right, wrong)) is none
}

test "a forgotten question's id isn't used again, even after a restart" {
  var salon = coloring_canceled([request_of(1, cut())])
  expect salon.kinds(at(9)) == [(:offer, 1)]
  expect salon.kinds(at(16)) == [] and salon.filler.questions == []

  salon.restart()
  salon.filler.add_cancellation(visit_of(8, at(17), cut()))
  expect salon.kinds(at(16)) == [(:offer, 1)]
  expect salon.reply(1, 1, :yes, at(16)) == :unknown_question
  expect salon.reply(2, 1, :yes, at(16)) is :booked(_)
}

test "a save is refused if an offer's visit would start after its gap" {
  var salon = coloring_canceled([request_of(1, cut())])
  expect salon.kinds(at(9)) == [(:offer, 1)]
  start = each(at(16) - 1, at(16))
  saved = salon.filler.save().replace("{at(14)}\},\"expires\"", "{start}\},\"expires\"")
  expect (Filler.restore(saved) is none) == (start == at(16))
}
