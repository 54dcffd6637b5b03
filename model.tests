// A slow, plain version of the salon's rules, and random days to try it on. It calls none of the
// library's logic. Every time in it is a multiple of five minutes, which it calls a slot.

import random
import ./calendar { Booking, Calendar }
import ./plan { Request }
import ./samples { ana, at, bea, between, booking_of, day_with, request_of, service }
import ./visit { Service, Span, Visit }

pub const slot = 300

// Returns the start of each slot that the visit takes, and whether it's hands-on.
pub fn slots_of(visit: Visit) -> List<(Int, Bool)> {
  var slots = List<(Int, Bool)>()
  for stage in visit.service.stages {
    for _ in 0..stage.minutes / 5 {
      slots.push((visit.start + slots.size * slot, stage.attention == :hands_on))
    }
  }

  slots
}

pub fn end_of(visit: Visit) -> Int {
  visit.start + visit.service.stages.sum(stage => stage.minutes) * 60
}

pub fn is_inside(visit: Visit, span: Span) -> Bool {
  span.start <= visit.start and end_of(visit) <= span.end
}

// Returns whether the visits have the same stylist and a slot in common, hands-on or not.
pub fn shares_time(visit: Visit, other: Visit) -> Bool {
  visit.stylist == other.stylist
    and slots_of(visit).any(((time, _)) => other.start <= time < end_of(other))
}

pub fn is_wanted(visit: Visit, request: Request) -> Bool {
  request.stylists.has(visit.stylist) and request.windows.any(window => is_inside(visit, window))
}

// Returns whether Ana and Bea could really get through these visits between 9:00 and 18:00.
pub fn is_workable(visits: [Visit], chairs: Int) -> Bool {
  var seated = [0; 108], hands = [[false; 108]; 2]
  for index, visit in visits {
    if not is_inside(visit, between(at(9), at(18))) { return false }
    if visits[..index].any(
      other => other.client == visit.client
        and other.start < end_of(visit)
        and visit.start < end_of(other)
    ) {
      return false
    }

    for (time, is_hands_on) in slots_of(visit) {
      place = (time - at(9)) / slot
      seated[place] += 1
      if seated[place] > chairs { return false }
      if is_hands_on and replace(edit hands[Int(visit.stylist) - 1][place], true) { return false }
    }
  }

  true
}

pub fn random_service(edit rng: random.Rng) -> Service {
  stage_count = [1, 1, 1, 2, 3, 3, 5][rng.below(7)]
  var minutes = List<Int>()
  for _ in 0..stage_count { minutes.push(10 + 5 * rng.below(8)) }
  service(minutes)
}

pub fn random_booking(edit rng: random.Rng, client: Int) -> Booking {
  booking = booking_of(
    client,
    at(9, 5 * rng.below(105)),
    random_service(edit rng),
    [ana, bea][rng.below(2)],
  )
  Booking { ..booking, travel: 15 * rng.below(5), may_ask: rng.below(5) > 0 }
}

// Its clients have numbers below 100.
pub fn random_day(edit rng: random.Rng) -> Calendar {
  var day = day_with([], chairs: 1 + rng.below(3))
  for client in 0..20 + rng.below(80) {
    day.bookings.push(random_booking(edit rng, client))
    if not is_workable(day.bookings.map(booking => booking.visit), day.chairs) {
      _ = day.bookings.pop()
    }
  }

  day
}

pub fn random_request(edit rng: random.Rng, client: Int) -> Request {
  var request = request_of(client, random_service(edit rng))
  request.travel = 15 * rng.below(5)
  if rng.below(4) == 0 {
    request.stylists = [bea]
  } else if rng.below(3) > 0 {
    request.stylists.push(bea)
  }

  if rng.below(3) == 0 {
    request.windows = [
      between(at(9), at(11 + rng.below(3))),
      between(at(14 + rng.below(3)), at(18)),
    ]
  }

  request
}
