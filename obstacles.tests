import random
import ./model { DayKind, is_clear_of, random_booking, random_day, span_of }
import ./room { crowded_stretches }

test "no move that makes room is skipped, even if the salon has overbooked itself" {
  kind = each(DayKind.all)
  var helpful = 0
  for seed in 0..1000 {
    var rng = random.new(u64(seed))
    var day = random_day(edit rng, kind)
    day.chairs -= rng.below(2)
    for client in 100..100 + rng.below(3) {
      day.bookings.push(random_booking(edit rng, kind, client))
    }

    visit = random_booking(edit rng, kind, 0).visit
    crowded = crowded_stretches(day.visits_after(none), [], day.chairs, span_of(visit))
    around = Surroundings { bookings: day.bookings, promised: [], crowded }
    obstacles = around.obstacles_to(visit) else panic("nothing is promised")
    for booking in day.bookings {
      distance = 300 * (1 + rng.below(6))
      move = Move { booking, start: booking.visit.start + [distance, -distance][rng.below(2)] }
      is_found = obstacles.may_yield_to_a_move(distance)
        and obstacles.may_yield_to(booking.id, span_of(booking.visit))
        and obstacles.leave_room(visit, move)
      expect is_found == is_clear_of(visit, day.visits_after(move), day.chairs)
      if is_found and not obstacles.leave_room(visit, none) { helpful += 1 }
    }
  }

  // The random days have to keep reaching this.
  expect helpful >= 10
}
