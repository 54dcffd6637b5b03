// Decides whether the salon has room for one more visit, beside those that it has already.

must only panic explicitly

import ./visit { Span, StylistId, Visit }

// What an open question would change in the calendar.
pub data Change {
  // The waiting client's visit, and any neighbor's at its new time.
  arriving: List<Visit>,
  // That neighbor's visit at its old time.
  leaving: Visit?,
} where arriving.size <= 2

// The changes of one gap's open questions, of which at most one will be made. Room is kept for each
// of them, and for things staying as they are.
pub data Hold { changes: List<Change> }

// How many clients the stylist is working on.
spec fn hands_needed(visits: [Visit], stylist: StylistId, time: Int) -> Int {
  visits.count(visit => visit.stylist == stylist and visit.is_hands_on_at(time))
}

spec fn chairs_needed(visits: [Visit], time: Int) -> Int {
  visits.count(visit => visit.is_seated_at(time))
}

// Only the chairs that the change would add are kept, since a neighbor never comes at both times.
spec fn Change.chairs_added(self, time: Int) -> Int {
  freed = if @leaving is some(visit) and visit.is_seated_at(time) { 1 } else { 0 }
  max(0, chairs_needed(@arriving, time) - freed)
}

spec fn Hold.chairs_kept(self, time: Int) -> Int {
  claim result >= 0

  @changes.map(change => change.chairs_added(time)).max() else 0
}

spec fn chairs_taken(booked: [Visit], held: [Hold], time: Int) -> Int {
  chairs_needed(booked, time) + held.sum(hold => hold.chairs_kept(time))
}

pub spec fn always_has_stylist(visit: Visit, others: [Visit]) -> Bool {
  every time: Int {
    if visit.is_hands_on_at(time) { hands_needed(others, visit.stylist, time) == 0 }
  }
}

pub spec fn always_has_chair(visit: Visit, booked: [Visit], held: [Hold], chairs: Int) -> Bool {
  every time: Int {
    if visit.is_seated_at(time) { chairs_taken(booked, held, time) < chairs }
  }
}

pub spec fn is_never_elsewhere(visit: Visit, others: [Visit]) -> Bool {
  every other in others {
    other.client != visit.client or not other.is_seated_with(visit)
  }
}

// The visit would have its stylist's hands and a chair whenever it needs them, and its client
// wouldn't be in two places at once.
pub spec fn fits_among(visit: Visit, booked: [Visit], held: [Hold], chairs: Int) -> Bool {
  opaque
  always_has_chair(visit, booked, held, chairs)
    and always_has_stylist(visit, booked)
    and is_never_elsewhere(visit, booked)
    and every hold in held {
      every change in hold.changes {
        always_has_stylist(visit, change.arriving) and is_never_elsewhere(visit, change.arriving)
      }
    }
}

// In `after`, no stylist has two hands-on stages at once, and everyone has a chair. Where the salon
// had already overbooked itself, it's no worse than it was.
pub spec fn is_no_worse(before: [Visit], after: [Visit], chairs: Int) -> Bool {
  every time: Int {
    chairs_needed(after, time) <= max(chairs_needed(before, time), chairs)
      and every stylist: StylistId {
        hands_needed(after, stylist, time) <= max(hands_needed(before, stylist, time), 1)
      }
  }
}

pub fn has_room(visit: Visit, booked: [Visit], held: [Hold], chairs: Size) -> Bool {
  claim result == fits_among(visit, booked, held, chairs)

  is_stylist_free(visit, booked)
    and is_client_free(visit, booked)
    and held.all(
      hold => hold.changes.all(
        change => is_stylist_free(visit, change.arriving) and is_client_free(visit, change.arriving)
      )
    )
    and is_chair_free(visit, booked, held, chairs)
}

fn is_stylist_free(visit: Visit, others: [Visit]) -> Bool {
  claim result == always_has_stylist(visit, others)

  not others.any(other => other.stylist == visit.stylist and visit.is_hands_on_with(other))
}

fn is_client_free(visit: Visit, others: [Visit]) -> Bool {
  claim result == is_never_elsewhere(visit, others)

  not others.any(other => other.client == visit.client and other.overlaps(visit))
}

fn is_chair_free(visit: Visit, booked: [Visit], held: [Hold], chairs: Size) -> Bool {
  claim result == always_has_chair(visit, booked, held, chairs)

  span = visit.span()
  if count_taken(booked, held, visit.start) >= chairs { return false }

  // A gap's offers tend to start together, so each time is counted only once.
  var counted: List<Int> = [visit.start]
  rises = rising_times(booked, held)
  for index, time in rises {
    invariant every done in counted { chairs_taken(booked, held, done) < chairs }
    invariant every done in rises[..index] {
      not span.has(done) or chairs_taken(booked, held, done) < chairs
    }

    if not span.has(time) or counted.has(time) { continue }
    if count_taken(booked, held, time) >= chairs { return false }
    counted.push(time)
  }

  prove every time in span.start..span.end { chairs_taken(booked, held, time) < chairs } by {
    peaks_at_a_rise(booked, held, chairs, span.start, time)
  }

  true
}

// Returns the times at which the last free chair may be taken or kept for someone.
pub fn filling_times(booked: [Visit], held: [Hold], chairs: Size) -> List<Int> {
  Set.of(rising_times(booked, held))
    .keys()
    .filter(time => count_taken(booked, held, time) >= chairs)
}

// Returns the only times at which the salon can get fuller.
fn rising_times(booked: [Visit], held: [Hold]) -> List<Int> {
  claim every time: Int {
    if may_rise_at(booked, held, time) { result.has(time) }
  }

  var times = booked.map(visit => Int(visit.start))
  for hold in held { hold.add_rising_times(edit times) }
  times
}

fn Hold.add_rising_times(self, edit times: List<Int>) {
  claim every time: Int {
    if (old times).has(time) or @may_rise_at(time) { times.has(time) }
  }

  for change in @changes {
    for visit in change.arriving { times.push(visit.start) }
    if change.leaving is some(visit) { times.push(visit.span().end) }
  }
}

// Someone arrives, or a neighbor's old time ends, and with it the chair that their move would free.
spec fn may_rise_at(booked: [Visit], held: [Hold], time: Int) -> Bool {
  any visit in booked { visit.start == time } or any hold in held { hold.may_rise_at(time) }
}

spec fn Hold.may_rise_at(self, time: Int) -> Bool {
  any change in @changes {
    any visit in change.arriving { visit.start == time }
      or change.leaving is some(visit) and visit.span().end == time
  }
}

fn count_taken(booked: [Visit], held: [Hold], time: Int) -> Int {
  claim result == chairs_taken(booked, held, time)

  count_seated(booked, time) + held.sum(hold => hold.count_kept(time))
}

fn Hold.count_kept(self, time: Int) -> u8 {
  claim result == @chairs_kept(time)

  var most: u8 = 0
  for change in @changes { most = max(most, change.count_added(time)) }
  most
}

fn Change.count_added(self, time: Int) -> u8 {
  claim result == @chairs_added(time)

  seated = count_seated(@arriving, time)
  if seated > 0 and @leaving is some(visit) and visit.span().has(time) {
    u8(seated - 1)
  } else {
    u8(seated)
  }
}

fn count_seated(visits: [Visit], time: Int) -> Int {
  claim result == chairs_needed(visits, time)

  visits.count(visit => visit.span().has(time))
}

proof fn peaks_at_a_rise(booked: [Visit], held: [Hold], chairs: Int, from: Int, time: Int) {
  require from <= time, chairs_taken(booked, held, from) < chairs
  require every rise in from..=time {
    if may_rise_at(booked, held, rise) { chairs_taken(booked, held, rise) < chairs }
  }

  claim chairs_taken(booked, held, time) < chairs
  decreases time - from

  if time > from and not may_rise_at(booked, held, time) {
    peaks_at_a_rise(booked, held, chairs, from, time - 1)

    // Nobody arrives at this second, so whoever is seated now was seated at the one before.
    prove chairs_needed(booked, time) <= chairs_needed(booked, time - 1)
    prove every hold in held { hold.chairs_kept(time) <= hold.chairs_kept(time - 1) }
  }
}

pub proof fn adding_does_no_harm(visit: Visit, booked: [Visit], held: [Hold], chairs: Int) {
  require fits_among(visit, booked, held, chairs)
  claim is_no_worse(booked, booked + [visit], chairs)
}

pub spec fn overlapping(visits: [Visit], span: Span) -> [Visit] {
  visits.filter(visit => visit.span().overlaps(span))
}

pub proof fn distant_visits_take_no_room(
  visit: Visit,
  span: Span,
  booked: [Visit],
  rest: [Visit],
  held: [Hold],
  chairs: Int,
) {
  require visit.is_inside(span)
  claim fits_among(visit, overlapping(booked, span) + rest, held, chairs)
    == fits_among(visit, booked + rest, held, chairs)

  near = overlapping(booked, span)
  prove every time in span.start..span.end {
    chairs_needed(booked, time) == chairs_needed(near, time)
  }
}
