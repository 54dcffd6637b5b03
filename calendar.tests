import ./room { Change }
import ./samples { at, booking_of, color, cut, day_with, trim, visit_of }

fn offer_of(visit: Visit) -> Hold {
  Hold { changes: [Change { arriving: [visit], leaving: none }] }
}

test "a visit has to be inside its stylist's shift" {
  day = day_with([])
  expect day.allows(visit_of(1, at(9), cut()), none, [])
  expect day.allows(visit_of(1, at(17, 15), cut()), none, [])
  expect not day.allows(visit_of(1, at(8, 59), cut()), none, [])
  expect not day.allows(visit_of(1, at(17, 16), cut()), none, [])
  expect not day.allows(visit_of(1, at(12), cut(), StylistId(3)), none, [])
}

test "time that's held for someone else isn't free" {
  expect not day_with([])
    .allows(visit_of(1, at(14), cut()), none, [offer_of(visit_of(2, at(14), trim()))])
}

test "a move can make room" {
  neighbor = booking_of(1, at(14, 30), color())
  day = day_with([neighbor])
  visit = visit_of(2, at(14), cut())
  expect not day.allows(visit, none, [])
  expect not day.allows(visit, Move { booking: neighbor, start: at(14, 40) }, [])
  expect day.allows(visit, Move { booking: neighbor, start: at(14, 45) }, [])
}

test "a move needs room of its own" {
  neighbor = booking_of(1, at(17), cut())
  expect day_with([neighbor]).allows_move(Move { booking: neighbor, start: at(17, 15) }, [])
  expect not day_with([neighbor]).allows_move(Move { booking: neighbor, start: at(17, 20) }, [])

  earlier = Move { booking: neighbor, start: at(16, 45) }
  expect not day_with([neighbor, booking_of(2, at(16, 30), trim())]).allows_move(earlier, [])
  expect not day_with([neighbor]).allows_move(earlier, [offer_of(visit_of(2, at(16, 30), trim()))])
}

test "a move doesn't apply to a booking that has changed, has gone or shares its id" {
  neighbor = booking_of(1, at(14), cut())
  move = Move { booking: neighbor, start: at(14, 15) }
  expect not day_with([booking_of(1, at(14), trim())]).allows_move(move, [])
  expect not day_with([]).allows_move(move, [])
  expect not day_with([neighbor, booking_of(1, at(10), cut())]).allows_move(move, [])
}
