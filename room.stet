// Decides whether the salon has room for one more visit, beside those that it has already.

must only panic explicitly

import ./visit { Span, StylistId, Visit }

// What an open question would change in the calendar.
pub data Change {
  // The waiting client's visit, and any neighbor's at its new time.
  arriving: List<Visit>,
  // That neighbor's visit at its old time.
  leaving: Visit?,
} where arriving.size <= 2

// The changes of one gap's open questions, of which at most one will be made. Room is kept for each
// of them, and for things staying as they are.
pub data Hold { changes: List<Change> }

// How many clients the stylist is working on.
spec fn hands_needed(visits: [Visit], stylist: StylistId, time: Int) -> Int {
  visits.count(visit => visit.stylist == stylist and visit.is_hands_on_at(time))
}

pub spec fn chairs_needed(visits: [Visit], time: Int) -> Int {
  visits.count(visit => visit.is_seated_at(time))
}

// Only the chairs that the change would add are kept, since a neighbor never comes at both times.
spec fn Change.chairs_added(self, time: Int) -> Int {
  freed = if @leaving is some(visit) and visit.is_seated_at(time) { 1 } else { 0 }
  max(0, chairs_needed(@arriving, time) - freed)
}

spec fn Hold.chairs_kept(self, time: Int) -> Int {
  claim result >= 0

  @changes.map(change => change.chairs_added(time)).max() else 0
}

pub spec fn chairs_taken(booked: [Visit], held: [Hold], time: Int) -> Int {
  chairs_needed(booked, time) + held.sum(hold => hold.chairs_kept(time))
}

pub spec fn always_has_stylist(visit: Visit, others: [Visit]) -> Bool {
  every time: Int {
    if visit.is_hands_on_at(time) { hands_needed(others, visit.stylist, time) == 0 }
  }
}

pub spec fn always_has_chair(visit: Visit, booked: [Visit], held: [Hold], chairs: Int) -> Bool {
  every time: Int {
    if visit.is_seated_at(time) { chairs_taken(booked, held, time) < chairs }
  }
}

pub spec fn is_never_elsewhere(visit: Visit, others: [Visit]) -> Bool {
  every other in others {
    other.client != visit.client or not other.is_seated_with(visit)
  }
}

// The visit would have its stylist's hands and a chair whenever it needs them, and its client
// wouldn't be in two places at once.
pub spec fn fits_among(visit: Visit, booked: [Visit], held: [Hold], chairs: Int) -> Bool {
  opaque
  always_has_chair(visit, booked, held, chairs)
    and always_has_stylist(visit, booked)
    and is_never_elsewhere(visit, booked)
    and every hold in held {
      every change in hold.changes {
        always_has_stylist(visit, change.arriving) and is_never_elsewhere(visit, change.arriving)
      }
    }
}

// In `after`, no stylist has two hands-on stages at once, and everyone has a chair. Where the salon
// had already overbooked itself, it's no worse than it was.
pub spec fn is_no_worse(before: [Visit], after: [Visit], chairs: Int) -> Bool {
  every time: Int {
    chairs_needed(after, time) <= max(chairs_needed(before, time), chairs)
      and every stylist: StylistId {
        hands_needed(after, stylist, time) <= max(hands_needed(before, stylist, time), 1)
      }
  }
}

pub fn has_room(visit: Visit, booked: [Visit], held: [Hold], chairs: Size) -> Bool {
  claim result == fits_among(visit, booked, held, chairs)

  is_stylist_free(visit, booked)
    and is_client_free(visit, booked)
    and held.all(
      hold => hold.changes.all(
        change => is_stylist_free(visit, change.arriving) and is_client_free(visit, change.arriving)
      )
    )
    and is_chair_free(visit, booked, held, chairs)
}

fn is_stylist_free(visit: Visit, others: [Visit]) -> Bool {
  claim result == always_has_stylist(visit, others)

  not others.any(other => visit.competes_with(other))
}

fn is_client_free(visit: Visit, others: [Visit]) -> Bool {
  claim result == is_never_elsewhere(visit, others)

  not others.any(other => other.client == visit.client and other.overlaps(visit))
}

fn is_chair_free(visit: Visit, booked: [Visit], held: [Hold], chairs: Size) -> Bool {
  claim result == always_has_chair(visit, booked, held, chairs)

  span = visit.span()
  if count_taken(booked, held, visit.start) >= chairs { return false }

  // A gap's offers tend to start together, so each time is counted only once.
  var counted: List<Int> = [visit.start]
  rises = rising_times(booked, held)
  for index, time in rises {
    invariant every done in counted { chairs_taken(booked, held, done) < chairs }
    invariant every done in rises[..index] {
      not span.has(done) or chairs_taken(booked, held, done) < chairs
    }

    if not span.has(time) or counted.has(time) { continue }
    if count_taken(booked, held, time) >= chairs { return false }
    counted.push(time)
  }

  prove every time in span.start..span.end { chairs_taken(booked, held, time) < chairs } by {
    peaks_at_a_rise(booked, held, chairs, span.start, time)
  }

  true
}

// A time in which nobody comes or goes, and how many chairs are neither taken nor kept. That's
// negative if the salon has overbooked itself.
pub data Stretch { span: Span, free: Int }

// The stretches have the right counts, and cover each time in `reach` with at most one chair free.
pub spec fn is_crowding_of(
  crowded: [Stretch],
  booked: [Visit],
  held: [Hold],
  chairs: Int,
  reach: Span,
) -> Bool {
  every stretch in crowded {
    every time in stretch.span.start..stretch.span.end {
      stretch.free == chairs - chairs_taken(booked, held, time)
    }
  }
    and every time in reach.start..reach.end {
      chairs - chairs_taken(booked, held, time) > 1
        or any stretch in crowded { stretch.span.has(time) }
    }
}

// Returns the stretches of `reach` with at most one chair free, in order. At any other time there's
// a chair to spare, whichever booking is moved.
pub fn crowded_stretches(
  booked: [Visit],
  held: [Hold],
  chairs: Size,
  reach: Span,
) -> List<Stretch> {
  claim is_crowding_of(result, booked, held, chairs, reach)

  stays = booked.map(visit => visit.span())
    + held.flat_map(hold => hold.changes.flat_map(change => change.spans()))
  var crowded = List<Stretch>(), start = reach.start
  while start < reach.end {
    decreases reach.end - start
    invariant reach.start <= start
    invariant every stretch in crowded {
      every time in stretch.span.start..stretch.span.end {
        stretch.free == chairs - chairs_taken(booked, held, time)
      }
    }

    invariant every time in reach.start..start {
      chairs - chairs_taken(booked, held, time) > 1
        or any stretch in crowded { stretch.span.has(time) }
    }

    span = until_any_change(stays, Span { start, end: reach.end })
    prove every time in span.start..span.end {
      chairs_taken(booked, held, time) == chairs_taken(booked, held, start)
    } by {
      prove every stay in stays { stay.has(time) == stay.has(start) }
      prove every visit in booked { visit.is_seated_at(time) == visit.is_seated_at(start) }
      prove every hold in held {
        every change in hold.changes {
          every stay in change.spans() { stays.has(stay) }
        }
      }

      same_visits_same_chairs(booked, held, time, start)
    }

    free = chairs - count_taken(booked, held, start)
    if free <= 1 { crowded.push(Stretch { span, free }) }
    start = span.end
  }

  crowded
}

fn Change.spans(self) -> List<Span> {
  claim every visit in @arriving { result.has(visit.span()) }
  claim if @leaving is some(visit) { result.has(visit.span()) }

  var spans = @arriving.map(visit => visit.span())
  if @leaving is some(visit) { spans.push(visit.span()) }
  spans
}

// Returns the first part of `rest` in which none of the stays starts or ends.
fn until_any_change(stays: [Span], rest: Span) -> Span {
  claim result.start == rest.start
  claim every stay in stays { stay.contains(result) or not stay.overlaps(result) }

  var end = rest.end
  for stay in stays {
    if stay.start > rest.start { end = min(end, stay.start) }
    if stay.end > rest.start { end = min(end, stay.end) }
  }

  Span { ..rest, end }
}

// Each visit is one that the holds would add, and none of those that overlap `reach` is left out.
pub spec fn are_promised_by(visits: [Visit], held: [Hold], reach: Span) -> Bool {
  every visit in visits {
    any hold in held {
      any change in hold.changes { change.arriving.has(visit) }
    }
  }
    and every hold in held {
      every change in hold.changes {
        every visit in change.arriving { visits.has(visit) or not visit.span().overlaps(reach) }
      }
    }
}

pub fn promised_during(held: [Hold], reach: Span) -> List<Visit> {
  claim are_promised_by(result, held, reach)

  held.flat_map(
    hold => hold.changes.flat_map(
      change => change.arriving.filter(visit => visit.span().overlaps(reach))
    )
  )
}

// Returns the only times at which the salon can get fuller.
fn rising_times(booked: [Visit], held: [Hold]) -> List<Int> {
  claim every time: Int {
    if may_rise_at(booked, held, time) { result.has(time) }
  }

  var times = booked.map(visit => Int(visit.start))
  for hold in held { hold.add_rising_times(edit times) }
  times
}

fn Hold.add_rising_times(self, edit times: List<Int>) {
  claim every time: Int {
    if (old times).has(time) or @may_rise_at(time) { times.has(time) }
  }

  for change in @changes {
    for visit in change.arriving { times.push(visit.start) }
    if change.leaving is some(visit) { times.push(visit.span().end) }
  }
}

// Someone arrives, or a neighbor's old time ends, and with it the chair that their move would free.
spec fn may_rise_at(booked: [Visit], held: [Hold], time: Int) -> Bool {
  any visit in booked { visit.start == time } or any hold in held { hold.may_rise_at(time) }
}

spec fn Hold.may_rise_at(self, time: Int) -> Bool {
  any change in @changes {
    any visit in change.arriving { visit.start == time }
      or change.leaving is some(visit) and visit.span().end == time
  }
}

fn count_taken(booked: [Visit], held: [Hold], time: Int) -> Int {
  claim result == chairs_taken(booked, held, time)

  count_seated(booked, time) + held.sum(hold => hold.count_kept(time))
}

fn Hold.count_kept(self, time: Int) -> u8 {
  claim result == @chairs_kept(time)

  var most: u8 = 0
  for change in @changes { most = max(most, change.count_added(time)) }
  most
}

fn Change.count_added(self, time: Int) -> u8 {
  claim result == @chairs_added(time)

  seated = count_seated(@arriving, time)
  if seated > 0 and @leaving is some(visit) and visit.span().has(time) {
    u8(seated - 1)
  } else {
    u8(seated)
  }
}

fn count_seated(visits: [Visit], time: Int) -> Int {
  claim result == chairs_needed(visits, time)

  visits.count(visit => visit.span().has(time))
}

proof fn same_visits_same_chairs(booked: [Visit], held: [Hold], time: Int, other: Int) {
  require every visit in booked { visit.is_seated_at(time) == visit.is_seated_at(other) }
  require every hold in held {
    every change in hold.changes {
      every visit in change.arriving { visit.is_seated_at(time) == visit.is_seated_at(other) }
        and if change.leaving is some(visit) {
          visit.is_seated_at(time) == visit.is_seated_at(other)
        }
    }
  }

  claim chairs_taken(booked, held, time) == chairs_taken(booked, held, other)

  prove every hold in held {
    every change in hold.changes { change.chairs_added(time) == change.chairs_added(other) }
  }
}

proof fn peaks_at_a_rise(booked: [Visit], held: [Hold], chairs: Int, from: Int, time: Int) {
  require from <= time, chairs_taken(booked, held, from) < chairs
  require every rise in from..=time {
    if may_rise_at(booked, held, rise) { chairs_taken(booked, held, rise) < chairs }
  }

  claim chairs_taken(booked, held, time) < chairs
  decreases time - from

  if time > from and not may_rise_at(booked, held, time) {
    peaks_at_a_rise(booked, held, chairs, from, time - 1)

    // Nobody arrives at this second, so whoever is seated now was seated at the one before.
    prove chairs_needed(booked, time) <= chairs_needed(booked, time - 1)
    prove every hold in held { hold.chairs_kept(time) <= hold.chairs_kept(time - 1) }
  }
}

pub proof fn adding_does_no_harm(visit: Visit, booked: [Visit], held: [Hold], chairs: Int) {
  require fits_among(visit, booked, held, chairs)
  claim is_no_worse(booked, booked + [visit], chairs)
}

pub spec fn overlapping(visits: [Visit], span: Span) -> [Visit] {
  visits.filter(visit => visit.span().overlaps(span))
}

pub proof fn distant_visits_take_no_room(
  visit: Visit,
  span: Span,
  booked: [Visit],
  rest: [Visit],
  held: [Hold],
  chairs: Int,
) {
  require visit.is_inside(span)
  claim fits_among(visit, overlapping(booked, span) + rest, held, chairs)
    == fits_among(visit, booked + rest, held, chairs)
}
