// Finds what keeps a visit out of the calendar. It's then quick to tell whether a move would let it
// in, which the search asks millions of times.

must only panic explicitly

import ./calendar { Booking, BookingId, Calendar, Move }
import ./room {
  Hold, Stretch, always_has_chair, always_has_stylist, are_promised_by, chairs_needed, chairs_taken,
  fits_among, is_crowding_of, is_never_elsewhere,
}
import ./visit { Span, Visit }

// What could be in the way of one client's visits with one stylist.
pub data Surroundings {
  // The client's bookings, and the stylist's.
  bookings: [Booking],
  // The visits that open questions would add.
  promised: [Visit],
  crowded: [Stretch],
}

pub type Obstacles {
  // The bookings that the visit clashes with.
  in_the_way: List<BookingId>,
  // The parts of the visit in which at most one chair is free.
  crowded: List<Stretch>,
  // From the first moment at which no chair is free to the last.
  full: Span?,
}

// Returns none if the visit clashes with a promised one, since no move would help then.
pub fn Surroundings.obstacles_to(self, visit: Visit) -> Obstacles? {
  if @promised.any(other => visit.clashes_with(other)) { return none }

  in_the_way = @bookings.filter_map(booking => if visit.clashes_with(booking.visit) {
    booking.id
  } else {
    none
  })

  whole = visit.span()
  crowded = @crowded.filter_map(stretch => stretch.span.shared_with(whole)
    .map(span => Stretch { ..stretch, span }))
  Obstacles { in_the_way, crowded, full: full_span(crowded) }
}

fn full_span(crowded: [Stretch]) -> Span? {
  first = try crowded.first_where(stretch => stretch.free <= 0)
  last = try crowded.last_where(stretch => stretch.free <= 0)
  Span { start: first.span.start, end: max(first.span.end, last.span.end) }
}

// Returns whether the visit has room once the move is made.
pub fn Obstacles.leave_room(self, visit: Visit, move: Move?) -> Bool {
  made = move else return @in_the_way.is_empty() and @crowded.all(stretch => stretch.free > 0)
  before = made.booking.visit.span()
  after = Span { start: made.start, end: made.start + made.booking.visit.service.seconds() }
  @in_the_way.all(id => id == made.booking.id)
    and @crowded.all(stretch => has_chair(stretch, before, after))
    and not visit.clashes_with(made.visit())
}

// Returns whether a chair is free throughout the stretch, once someone moves from one time to
// another.
fn has_chair(stretch: Stretch, before: Span, after: Span) -> Bool {
  claim result == every time in stretch.span.start..stretch.span.end {
    is_free_at(stretch, before, after, time)
  }

  // If any time has no chair, then so does an end of the stretch, or of the part that `after` has.
  spec span = stretch.span
  prove if every time in span.start..span.end { is_free_at(stretch, before, after, time) } {
    is_free_at(stretch, before, after, span.start)
      and is_free_at(stretch, before, after, span.end - 1)
      and if after.overlaps(span) {
        is_free_at(stretch, before, after, max(span.start, after.start))
          and is_free_at(stretch, before, after, min(span.end, after.end) - 1)
      }
  }

  match stretch.free {
    0 => before.contains(stretch.span) and not after.overlaps(stretch.span)
    1 => after.shared_with(stretch.span).map(span => before.contains(span)) else true
    else => stretch.free > 1
  }
}

spec fn is_free_at(stretch: Stretch, before: Span, after: Span, time: Int) -> Bool {
  stretch.free + Int(before.start <= time < before.end) - Int(after.start <= time < after.end) > 0
}

// Returns false if no move of up to this many seconds could leave room, which saves trying each. A
// move takes one booking out of the way, and frees a chair only for as long as it moves by.
pub fn Obstacles.may_yield_to_a_move(self, seconds: Int) -> Bool {
  // A Span's ends may be any Ints, so it takes an i128 to be sure that its length can't overflow.
  @in_the_way.size <= 1
    and (@full.map(full => i128(full.end) - i128(full.start) <= i128(seconds)) else true)
}

// The same for the moves of one booking, which has this id and time.
pub fn Obstacles.may_yield_to(self, id: BookingId, span: Span) -> Bool {
  @in_the_way.all(other => other == id) and (@full.map(full => span.contains(full)) else true)
}

// They have all that matters to this visit, of the calendar and of what's held.
pub spec fn Surroundings.are_those_of(
  self,
  visit: Visit,
  calendar: Calendar,
  held: [Hold],
) -> Bool {
  opaque
  @bookings == calendar.bookings.filter(
    booking => booking.visit.client == visit.client or booking.visit.stylist == visit.stylist
  )
    and is_crowding_of(@crowded, calendar.booked_after(none), held, calendar.chairs, visit.span())
    and are_promised_by(@promised, held, visit.span())
}

// A visit's obstacles leave room just when `has_room` would find it.
pub proof fn obstacles_decide(
  around: Surroundings,
  obstacles: Obstacles,
  visit: Visit,
  move: Move?,
  calendar: Calendar,
  held: [Hold],
) {
  require around.are_those_of(visit, calendar, held), around.obstacles_to(visit) == obstacles
  require if move is some(made) { calendar.has_exactly(made.booking) }
  claim obstacles.leave_room(visit, move)
    == fits_among(visit, calendar.booked_after(move), held, calendar.chairs)

  prove every hold in held {
    every change in hold.changes {
      every other in change.arriving { not visit.clashes_with(other) }
    }
  }

  prove every hold in held {
    every change in hold.changes {
      always_has_stylist(visit, change.arriving) and is_never_elsewhere(visit, change.arriving)
    }
  }

  clashes_decide(obstacles.in_the_way, visit, move, calendar)
  crowding_decides(obstacles.crowded, visit, move, calendar, held)
}

// The visit has its stylist and its client to itself just if the move leaves nothing to clash with.
proof fn clashes_decide(in_the_way: [BookingId], visit: Visit, move: Move?, calendar: Calendar) {
  require every id: BookingId {
    in_the_way.has(id)
      == any booking in calendar.bookings { booking.id == id and visit.clashes_with(booking.visit) }
  }

  spec booked = calendar.booked_after(move)

  claim (always_has_stylist(visit, booked) and is_never_elsewhere(visit, booked)) == match move {
    none => in_the_way.is_empty()
    some(made) =>
      in_the_way.all(id => id == made.booking.id) and not visit.clashes_with(made.visit())
  }

  prove (always_has_stylist(visit, booked) and is_never_elsewhere(visit, booked))
    == every other in booked { not visit.clashes_with(other) }
  prove every booking in calendar.bookings {
    if visit.clashes_with(booking.visit) { in_the_way.has(booking.id) }
  }
}

// The visit always has a chair just if it has one in each of its crowded stretches.
proof fn crowding_decides(
  crowded: [Stretch],
  visit: Visit,
  move: Move?,
  calendar: Calendar,
  held: [Hold],
) {
  require is_crowding_of(crowded, calendar.booked_after(none), held, calendar.chairs, visit.span())
  require every stretch in crowded { visit.span().contains(stretch.span) }
  require if move is some(made) { calendar.has_exactly(made.booking) }
  claim always_has_chair(visit, calendar.booked_after(move), held, calendar.chairs) == match move {
    none => crowded.all(stretch => stretch.free > 0)
    some(made) =>
      crowded.all(stretch => has_chair(stretch, made.booking.visit.span(), made.visit().span()))
  }

  made = move else return
  prove every time: Int {
    chairs_taken(calendar.booked_after(move), held, time)
      == chairs_taken(calendar.booked_after(none), held, time)
        - Int(made.booking.visit.is_seated_at(time))
        + Int(made.visit().is_seated_at(time))
  } by {
    one_booking_one_chair(calendar, made, time)
  }
}

proof fn one_booking_one_chair(calendar: Calendar, move: Move, time: Int) {
  require calendar.has_exactly(move.booking)
  claim chairs_needed(calendar.booked_after(none), time)
    == chairs_needed(calendar.staying_put(move), time) + Int(move.booking.visit.is_seated_at(time))
}
