import ./samples { ana, at, booking_of, cut, request_of }
import ./visit { minute }

fn plan_at_two(move: Move?) -> Plan {
  Plan { request: request_of(1, cut()), stylist: ana, start: at(14), move }
}

test "the time that's left stops when the client has to set out" {
  expect plan_at_two(none).time_left(at(13)) == 30 * minute
  expect plan_at_two(none).time_left(at(13, 40)) == -10 * minute
}

test "a neighbor has to know before setting out, whichever way they move" {
  booking = booking_of(2, at(13, 30), cut())
  expect plan_at_two(Move { booking, start: at(13, 15) }).time_left(at(12)) == 55 * minute
  expect plan_at_two(Move { booking, start: at(13, 45) }).time_left(at(12)) == 70 * minute
}
