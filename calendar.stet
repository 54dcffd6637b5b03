// The booking service's calendar, and which changes to it are safe.

must only panic explicitly

import ./room {
  Hold, adding_does_no_harm, distant_visits_take_no_room, fits_among, has_room, is_no_worse,
  overlapping,
}
import ./visit { ClientId, Minutes, Span, StylistId, Time, Visit, minute }

pub type BookingId = distinct Int

pub data Booking {
  id: BookingId,
  visit: Visit,
  // How long the client takes to get to the salon.
  travel: Minutes,
  // Whether the client may be asked to come at another time.
  may_ask: Bool,
}

// A stretch that a stylist works without a break.
pub data Shift { stylist: StylistId, span: Span }

pub fn Shift.covers(self, visit: Visit) -> Bool {
  @stylist == visit.stylist and @span.contains(visit.span())
}

pub data Calendar { chairs: Size, shifts: List<Shift>, bookings: List<Booking> }

// A new start for a booking. It holds the whole booking, so that it stops applying if that changes.
pub data Move { booking: Booking, start: Time }

pub fn Move.visit(self) -> Visit { Visit { ..@booking.visit, start: @start } }

// Returns the seconds until its client has to set out, for whichever of the two times is earlier.
pub fn Move.time_left(self, now: Time) -> Int {
  min(@start, @booking.visit.start) - @booking.travel * minute - now
}

// Returns whether the visit can be booked, once the move is made. `held` has the changes that
// aren't in the calendar but have been promised to someone.
pub fn Calendar.allows(self, visit: Visit, move: Move?, held: [Hold]) -> Bool {
  claim result == @fits(visit, move, held)
  claim if result { @is_unharmed_by(visit, move) }
  claim if result and move is some(made) { @bookings.has(made.booking) }

  if move is some(made) and not @allows_move(made, held) { return false }
  if not @is_in_shift(visit) or not has_room(visit, @visits_after(move), held, @chairs) {
    return false
  }

  proof adding_does_no_harm(visit, @visits_after(move), held, @chairs)
  true
}

// Returns whether the booking is still as the move found it, and has room at its new time.
pub fn Calendar.allows_move(self, move: Move, held: [Hold]) -> Bool {
  claim result == @fits_move(move, held)
  claim if result {
    is_no_worse(@visits_after(none), @visits_after(move), @chairs)
  }

  if not @has_exactly(move.booking) or not @is_in_shift(move.visit()) { return false }
  if not has_room(move.visit(), @visits_except(move.booking.id), held, @chairs) { return false }

  spec staying = @visits_except(move.booking.id)
  proof adding_does_no_harm(move.visit(), staying, held, @chairs)
  prove is_no_worse(@visits_after(none), staying, @chairs)
  true
}

// Returns whether the booking's id names this booking, and no other.
pub fn Calendar.has_exactly(self, booking: Booking) -> Bool {
  @bookings.has(booking) and @bookings.count(other => other.id == booking.id) == 1
}

// Returns whether the client has a booking that starts at this time.
pub fn Calendar.expects(self, client: ClientId, start: Time) -> Bool {
  @bookings.any(booking => booking.visit.client == client and booking.visit.start == start)
}

pub fn Calendar.is_in_shift(self, visit: Visit) -> Bool {
  claim result == @has_shift_for(visit)

  @shifts.any(shift => shift.covers(visit))
}

// Returns the part of the calendar that matters to a visit inside `span`.
pub fn Calendar.during(self, span: Span) -> Calendar {
  claim result.is_part_of(self, span)

  Calendar {
    chairs: @chairs,
    shifts: @shifts.filter(shift => shift.span.overlaps(span)),
    bookings: @bookings.filter(booking => booking.visit.span().overlaps(span)),
  }
}

pub fn Calendar.visits_after(self, move: Move?) -> List<Visit> {
  made = move else return @bookings.map(booking => booking.visit)
  @visits_except(made.booking.id) + [made.visit()]
}

fn Calendar.visits_except(self, id: BookingId) -> List<Visit> {
  @bookings.filter(booking => booking.id != id).map(booking => booking.visit)
}

// The visit is inside a shift, and has room beside the bookings and what is held, once the move
// is made. The move has to fit too.
pub spec fn Calendar.fits(self, visit: Visit, move: Move?, held: [Hold]) -> Bool {
  opaque
  @has_shift_for(visit)
    and fits_among(visit, @booked_after(move), held, @chairs)
    and if move is some(made) { @fits_move(made, held) }
}

pub spec fn Calendar.fits_move(self, move: Move, held: [Hold]) -> Bool {
  moved = Visit { ..move.booking.visit, start: move.start }
  @bookings.has(move.booking)
    and @bookings.count(booking => booking.id == move.booking.id) == 1
    and @has_shift_for(moved)
    and fits_among(moved, @staying_put(move), held, @chairs)
}

pub spec fn Calendar.has_shift_for(self, visit: Visit) -> Bool {
  any shift in @shifts {
    shift.stylist == visit.stylist and visit.is_inside(shift.span)
  }
}

pub spec fn Calendar.booked_after(self, move: Move?) -> [Visit] {
  made = move else return @bookings.map(booking => booking.visit)
  @staying_put(made) + [Visit { ..made.booking.visit, start: made.start }]
}

pub spec fn Calendar.staying_put(self, move: Move) -> [Visit] {
  @bookings.filter(booking => booking.id != move.booking.id).map(booking => booking.visit)
}

// Making the move and then adding the visit takes nobody's stylist or chair.
pub spec fn Calendar.is_unharmed_by(self, visit: Visit, move: Move?) -> Bool {
  is_no_worse(@booked_after(none), @booked_after(move) + [visit], @chairs)
}

// It has some of the shifts of `whole`, and just those of its bookings that overlap the span.
pub spec fn Calendar.is_part_of(self, whole: Calendar, span: Span) -> Bool {
  @chairs == whole.chairs
    and @bookings == whole.bookings.filter(booking => booking.visit.span().overlaps(span))
    and every shift in @shifts { whole.shifts.has(shift) }
}

pub proof fn part_decides_visit(
  part: Calendar,
  whole: Calendar,
  span: Span,
  visit: Visit,
  move: Move?,
  held: [Hold],
) {
  require part.is_part_of(whole, span), visit.is_inside(span)
  claim fits_among(visit, part.booked_after(move), held, whole.chairs)
    == fits_among(visit, whole.booked_after(move), held, whole.chairs)

  match move {
    none => {
      prove part.booked_after(none) == overlapping(whole.booked_after(none), span)

      // The bookings that the part leaves out are all outside the span.
      distant_visits_take_no_room(visit, span, whole.booked_after(none), [], held, whole.chairs)
    }
    some(made) => {
      moved = [made.visit()]
      part_keeps_who_stays(whole.bookings, span, made)
      distant_visits_take_no_room(visit, span, whole.staying_put(made), moved, held, whole.chairs)
    }
  }
}

pub proof fn part_decides_move(
  part: Calendar,
  whole: Calendar,
  span: Span,
  move: Move,
  held: [Hold],
) {
  require part.is_part_of(whole, span), move.visit().is_inside(span)
  require part.fits_move(move, held), whole.has_exactly(move.booking)
  claim whole.fits_move(move, held)

  part_keeps_who_stays(whole.bookings, span, move)
  distant_visits_take_no_room(move.visit(), span, whole.staying_put(move), [], held, whole.chairs)
}

proof fn part_keeps_who_stays(bookings: [Booking], span: Span, move: Move) {
  claim bookings
      .filter(booking => booking.visit.span().overlaps(span))
      .filter(booking => booking.id != move.booking.id)
      .map(booking => booking.visit)
    == overlapping(
      bookings.filter(booking => booking.id != move.booking.id).map(booking => booking.visit),
      span,
    )
}
