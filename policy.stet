// The salon's settings. expiry.stet has the times to reply that follow from them.

must only panic explicitly

part expiry, expiry_rules

import ./calendar { Move }
import ./plan { Plan }
import ./question { Topic }
import ./quiet { ReplyClock, count_never_falls, counted }
import ./visit { Minutes, PositiveMinutes, Span, Time, Visit, minute }

pub type AtOnce = Int where 0 <= it <= 10

pub data Policy {
  // Offers start a multiple of this from the gap's start, and neighbors move by multiples of it.
  step: PositiveMinutes = 5,
  // How far a neighbor may be asked to move, in either direction.
  max_move: Minutes = 15,
  min_reply: PositiveMinutes = 5,
  max_reply: PositiveMinutes = 120,
  // How many questions a near gap may have open. Both 0 and 1 mean one at a time.
  at_once: AtOnce = 1,
  // A gap is near if it starts within this long, or has begun.
  near: Minutes = 180,
  // The times that don't use up the time to reply. They may overlap, and be in any order.
  quiet: List<Span> = [],
} where min_reply <= max_reply, "the shortest time to reply is over the longest"

// Returns whether a question that's sent about the gap now is shared.
pub fn Policy.shares(self, gap: Visit, now: Time) -> Bool {
  @at_once >= 2 and gap.start - now <= @near * minute
}

pub spec fn Policy.is_slight(self, move: Move) -> Bool {
  distance = move.start - move.booking.visit.start
  distance != 0 and -@max_move * 60 <= distance <= @max_move * 60
}
