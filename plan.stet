// A way to fit a waiting client in, and how long there is before someone has to set out.

must only panic explicitly

import ./calendar { Calendar, Move }
import ./request { Request }
import ./room { Change }
import ./visit { StylistId, Time, Visit }

pub data Plan { request: Request, stylist: StylistId, start: Time, move: Move? }

pub fn Plan.visit(self) -> Visit {
  claim result.client == @request.client and result.service == @request.service
  claim result.stylist == @stylist and result.start == @start

  Visit { client: @request.client, stylist: @stylist, start: @start, service: @request.service }
}

// Returns what booking the plan would change in the calendar.
pub fn Plan.change(self, calendar: Calendar) -> Change {
  claim match @move {
    none => result.arriving == [@visit()] and result.leaving is none
    some(move) => result.arriving == [@visit(), Visit { ..move.booking.visit, start: move.start }]
      and if calendar.bookings.has(move.booking) {
        result.leaving == move.booking.visit
      } else {
        result.leaving is none
      }
  }

  move = @move else return Change { arriving: [@visit()], leaving: none }
  leaving: Visit? = if calendar.bookings.has(move.booking) { move.booking.visit } else { none }
  Change { arriving: [@visit(), move.visit()], leaving }
}

// Returns whether the two waiting clients would need the same stylist's hands at the same moment.
pub fn Plan.competes_with(self, other: Plan) -> Bool {
  claim result == @needs_hands_of(other)

  @visit().competes_with(other.visit())
}

pub spec fn Plan.needs_hands_of(self, other: Plan) -> Bool {
  @stylist == other.stylist and any time: Int {
    @visit().is_hands_on_at(time) and other.visit().is_hands_on_at(time)
  }
}

// The two plans are for the same request, and have some of the same time with the same stylist.
pub spec fn Plan.repeats(self, other: Plan) -> Bool {
  @request == other.request and @stylist == other.stylist and any time: Int {
    @visit().is_seated_at(time) and other.visit().is_seated_at(time)
  }
}

// The client would accept the stylist, and can make the whole visit.
pub spec fn Plan.is_wanted(self) -> Bool {
  @request.stylists.has(@stylist) and any window in @request.windows { @visit().is_inside(window) }
}

// It gives the stylist who lost the gap some hands-on work in it.
pub spec fn Plan.fills(self, gap: Visit) -> Bool {
  @stylist == gap.stylist
    and any time: Int { gap.is_seated_at(time) and @visit().is_hands_on_at(time) }
}

// Someone who's told at `time` can still get to the salon. A neighbor hasn't yet had to set out,
// either for the old time or for the new one.
pub spec fn Plan.leaves_travel_time(self, time: Int) -> Bool {
  time + @request.travel * 60 <= @start
    and if @move is some(move) {
      time + move.booking.travel * 60 <= min(move.start, move.booking.visit.start)
    }
}

// Returns the seconds until the first person that the plan involves has to set out. It's negative
// if that's past.
pub fn Plan.time_left(self, now: Time) -> Int {
  claim every wait: Int { @leaves_travel_time(now + wait) == (wait <= result) }

  for_client = @request.time_left(@start, now)
  move = @move else return for_client
  min(for_client, move.time_left(now))
}
