import ./samples { at, bea, color, cut, service, trim, visit_of }

test "a trim fits into a pause, but only with a second chair" {
  others = [visit_of(1, at(14), color())]
  expect has_room(visit_of(2, at(14, 35), trim()), others, [], 2)
  expect not has_room(visit_of(2, at(14, 35), trim()), others, [], 1)
  expect not has_room(visit_of(2, at(14, 25), trim()), others, [], 2)
}

test "stylists share the chairs, and not their hands" {
  others = [visit_of(1, at(14), cut(), bea)]
  expect has_room(visit_of(2, at(14), cut()), others, [], 2)
  expect not has_room(visit_of(2, at(14), cut()), others, [], 1)
}

test "a chair passes straight from one client to the next" {
  others = [visit_of(1, at(14), cut(), bea), visit_of(2, at(14, 45), cut(), bea)]
  expect has_room(visit_of(3, at(14), color()), others, [], 2)
  expect has_room(visit_of(3, at(15, 30), color()), others, [], 1)
}

test "someone who arrives during the pause can't have the waiting client's chair" {
  expect not has_room(visit_of(1, at(14), color()), [visit_of(2, at(14, 40), trim(), bea)], [], 1)
}

test "a client isn't in two places at once" {
  others = [visit_of(1, at(14), cut(), bea)]
  expect not has_room(visit_of(1, at(14, 30), trim()), others, [], 5)
  expect has_room(visit_of(1, at(14, 45), trim()), others, [], 5)
}

expect not has_room(visit_of(1, at(14), trim()), [], [], 0)

test "a move that's in question keeps the most chairs that either answer would need" {
  neighbor = visit_of(1, at(14), cut())
  arriving = [visit_of(2, at(13, 50), trim()), visit_of(1, at(14, 10), cut())]
  held = [Hold { changes: [Change { arriving, leaving: neighbor }] }]
  expect has_room(visit_of(3, at(13, 30), color(), bea), [neighbor], held, 2)
  expect not has_room(visit_of(3, at(13, 35), trim(), bea), [neighbor], held, 1)
  expect not has_room(visit_of(3, at(14, 50), trim(), bea), [neighbor], held, 1)
  expect has_room(visit_of(3, at(14, 55), trim(), bea), [neighbor], held, 1)
}

test "at any moment, a gap's questions keep as many chairs as the neediest of them" {
  first = Change { arriving: [visit_of(1, at(14), cut())], leaving: none }
  second = Change { arriving: [visit_of(2, at(14, 30), cut())], leaving: none }
  held = [Hold { changes: each([first, second], [second, first]) }]
  expect has_room(visit_of(3, at(14), color(), bea), [], held, 2)
  expect not has_room(visit_of(3, each(at(13, 45), at(15)), trim(), bea), [], held, 1)
  expect not has_room(visit_of(3, each(at(13, 45), at(15)), trim()), [], held, 2)

  // The questions of two gaps could both be booked.
  apart = [Hold { changes: [first] }, Hold { changes: [second] }]
  expect not has_room(visit_of(3, at(14), color(), bea), [], apart, 2)
}

test "a question that needs two chairs keeps both, beside one that needs one" {
  plain = Change { arriving: [visit_of(1, at(14), cut())], leaving: none }
  neighbor = visit_of(2, at(13, 30), service([30]))
  arriving = [visit_of(3, at(14), cut()), visit_of(2, at(13, 45), service([30]))]
  moving = Change { arriving, leaving: neighbor }
  held = [Hold { changes: each([plain, moving], [moving, plain]) }]
  expect not has_room(visit_of(4, at(14, 10), trim(), bea), [neighbor], held, 2)
  expect has_room(visit_of(4, at(14, 10), trim(), bea), [neighbor], held, 3)
  expect has_room(visit_of(4, at(14, 15), trim(), bea), [neighbor], held, 2)
}
