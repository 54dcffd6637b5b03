// Decides whether the salon has room for one more visit, beside those that it has already.

must only panic explicitly

import ./visit { Span, StylistId, Time, Visit }

// How many clients the stylist is working on.
spec fn hands_needed(visits: [Visit], stylist: StylistId, time: Int) -> Int {
  visits.count(visit => visit.stylist == stylist and visit.is_hands_on_at(time))
}

spec fn chairs_needed(visits: [Visit], time: Int) -> Int {
  visits.count(visit => visit.is_seated_at(time))
}

pub spec fn always_has_stylist(visit: Visit, others: [Visit]) -> Bool {
  every time: Int {
    if visit.is_hands_on_at(time) { hands_needed(others, visit.stylist, time) == 0 }
  }
}

pub spec fn always_has_chair(visit: Visit, others: [Visit], chairs: Int) -> Bool {
  every time: Int {
    if visit.is_seated_at(time) { chairs_needed(others, time) < chairs }
  }
}

pub spec fn is_never_elsewhere(visit: Visit, others: [Visit]) -> Bool {
  every other in others {
    other.client != visit.client or not other.is_seated_with(visit)
  }
}

// The visit would have its stylist's hands and a chair whenever it needs them, and its client
// wouldn't be in two places at once.
pub spec fn fits_among(visit: Visit, others: [Visit], chairs: Int) -> Bool {
  opaque
  always_has_stylist(visit, others)
    and always_has_chair(visit, others, chairs)
    and is_never_elsewhere(visit, others)
}

// In `after`, no stylist has two hands-on stages at once, and everyone has a chair. Where the salon
// had already overbooked itself, it's no worse than it was.
pub spec fn is_no_worse(before: [Visit], after: [Visit], chairs: Int) -> Bool {
  every time: Int {
    chairs_needed(after, time) <= max(chairs_needed(before, time), chairs)
      and every stylist: StylistId {
        hands_needed(after, stylist, time) <= max(hands_needed(before, stylist, time), 1)
      }
  }
}

pub fn has_room(visit: Visit, others: [Visit], chairs: Size) -> Bool {
  claim result == fits_among(visit, others, chairs)

  is_stylist_free(visit, others)
    and is_chair_free(visit, others, chairs)
    and is_client_free(visit, others)
}

fn is_stylist_free(visit: Visit, others: [Visit]) -> Bool {
  claim result == always_has_stylist(visit, others)

  not others.any(other => other.stylist == visit.stylist and visit.is_hands_on_with(other))
}

fn is_client_free(visit: Visit, others: [Visit]) -> Bool {
  claim result == is_never_elsewhere(visit, others)

  not others.any(other => other.client == visit.client and other.overlaps(visit))
}

// The salon only gets fuller when someone arrives, so those are the only times to look at.
fn is_chair_free(visit: Visit, others: [Visit], chairs: Size) -> Bool {
  claim result == always_has_chair(visit, others, chairs)

  span = visit.span()
  if count_seated(others, visit.start) >= chairs { return false }
  for other in others {
    if span.has(other.start) and count_seated(others, other.start) >= chairs { return false }
  }

  prove every time in span.start..span.end { chairs_needed(others, time) < chairs } by {
    peaks_at_an_arrival(others, chairs, span.start, time)
  }

  true
}

// Returns the times at which someone's arrival leaves no chair free.
pub fn filling_times(visits: [Visit], chairs: Size) -> List<Time> {
  Set.of(visits.map(visit => visit.start))
    .keys()
    .filter(time => count_seated(visits, time) >= chairs)
}

fn count_seated(visits: [Visit], time: Int) -> Int {
  claim result == chairs_needed(visits, time)

  visits.count(visit => visit.span().has(time))
}

proof fn peaks_at_an_arrival(visits: [Visit], chairs: Int, from: Int, time: Int) {
  require from <= time, chairs_needed(visits, from) < chairs
  require every visit in visits {
    if from <= visit.start <= time { chairs_needed(visits, visit.start) < chairs }
  }

  claim chairs_needed(visits, time) < chairs
  decreases time - from

  if time > from and not visits.any(visit => visit.start == time) {
    peaks_at_an_arrival(visits, chairs, from, time - 1)

    // Nobody arrives at this second, so whoever is seated now was seated at the one before.
    prove chairs_needed(visits, time) <= chairs_needed(visits, time - 1)
  }
}

pub proof fn adding_does_no_harm(visit: Visit, booked: [Visit], held: [Visit], chairs: Int) {
  require always_has_stylist(visit, booked + held), always_has_chair(visit, booked + held, chairs)
  claim is_no_worse(booked, booked + [visit], chairs)
}

pub spec fn overlapping(visits: [Visit], span: Span) -> [Visit] {
  visits.filter(visit => visit.span().overlaps(span))
}

pub proof fn distant_visits_take_no_room(
  visit: Visit,
  span: Span,
  booked: [Visit],
  rest: [Visit],
  chairs: Int,
) {
  require visit.is_inside(span), fits_among(visit, overlapping(booked, span) + rest, chairs)
  claim fits_among(visit, booked + rest, chairs)

  near = overlapping(booked, span)
  prove every time in span.start..span.end {
    chairs_needed(booked, time) == chairs_needed(near, time)
  }
}
