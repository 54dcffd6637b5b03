// Offering a near gap to several clients at once.

import ./calendar { Booking, Calendar }
import ./plan { Policy, Request }
import ./question { Answer, Message, MessageKind, Reply }
import ./salon { Filler, Outcome }
import ./samples { ana, at, booking_of, day_with, request_of, service, visit_of }
import ./visit { ClientId, StylistId, Time, Visit }

// The waiting clients, in the order that they joined the list.
const a = 1
const b = 2
const c = 3
const d = 4
const e = 5

type Salon {
  filler: Filler,
  day: Calendar,
  policy: Policy = Policy { at_once: 3 },
  sent: List<Message> = [],
}

// What the tests compare of a text.
data Gist {
  kind: MessageKind,
  to: Int,
  stylist: StylistId,
  start: Time,
  expires: Time,
  is_shared: Bool,
}

fn offer(to: Int, expires: Time, start: Time = at(14), stylist: StylistId = ana) -> Gist {
  Gist { kind: :offer, to, stylist, start, expires, is_shared: true }
}

fn Gist.unshared(self) -> Gist { Gist { ..self, is_shared: false } }
fn Gist.withdrawn(self) -> Gist { Gist { ..self, kind: :offer_withdrawn } }

fn wish(client: Int, minutes: Int = 60) -> Request {
  Request { ..request_of(client, service([minutes])), travel: 20 }
}

// An hour with Ana. Its client has the same number as the hour, and may not be asked to move.
fn hour_at(hour: Int) -> Booking {
  Booking { ..booking_of(hour, at(hour), service([60])), may_ask: false }
}

// Ana's time from 14:00 has been canceled, and she's booked just before it and just after.
fn salon_with(requests: [Request], hours: Int = 1) -> Salon {
  day = day_with([hour_at(13), hour_at(14 + hours)], chairs: 2)
  var salon = Salon { filler: Filler.new(), day }
  for request in requests { salon.filler.add_request(request) }
  salon.filler.add_cancellation(visit_of(99, at(14), service([60 * hours])))
  salon
}

fn five_waiting() -> Salon { salon_with([a, b, c, d, e].map(client => wish(client))) }

fn Salon.texts(edit self, now: Time) -> List<Gist> {
  messages = @filler.advance(@day, @policy, now)
  @sent.extend(messages)
  messages.map(text => Gist {
    kind: text.kind,
    to: Int(text.to),
    stylist: text.plan.stylist,
    start: text.plan.start,
    expires: text.expires,
    is_shared: text.is_shared,
  })
}

fn Salon.restart(edit self) {
  @filler = Filler.restore(@filler.save()) else panic("the save can't be read")
}

test "a lone offer is shared if its gap starts within the policy's minutes, or has begun" {
  var salon = salon_with([wish(a, 20)])
  salon.policy = Policy { at_once: each(2, 10), near: each(0, 1, 180) }
  edge = at(14) - salon.policy.near * 60
  now = each(edge - 1, edge, at(14, 10))
  expect salon.texts(now).map(text => text.is_shared) == [now >= edge]
}

test "with 0 or 1 at once, one client gets an offer, and it isn't shared" {
  var salon = five_waiting()
  salon.policy = each(Policy {}, Policy { at_once: 0, near: 0 }, Policy { at_once: 0 })
  expect salon.texts(at(12)) == [offer(a, at(12, 25)).unshared()]
}

test "neither the policy nor a restart changes whether a question is shared" {
  var salon = salon_with([wish(a)])
  (before, after) = each((1, 3), (3, 1))
  salon.policy.at_once = before
  first = Gist { ..offer(a, at(12, 25)), is_shared: before == 3 }
  expect salon.texts(at(12)) == [first]

  salon.policy.at_once = after
  salon.restart()
  salon.day.bookings.push(hour_at(14))
  expect salon.texts(at(12, 5)) == [first.withdrawn()]
}

// `five_waiting()` after its first offer at 12:00, as saved before questions could be shared.
const before_sharing: [u8] = embed "golden/before_sharing.json"

test "a question in an older save isn't shared" {
  var salon = salon_with([])
  salon.filler = Filler.restore(before_sharing) else panic("the save can't be read")
  expect salon.texts(at(12, 5)) == []
  salon.day.bookings.push(hour_at(14))
  expect salon.texts(at(12, 5)) == [offer(a, at(12, 25)).unshared().withdrawn()]
}
