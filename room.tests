import ./samples { at, bea, color, cut, trim, visit_of }

test "a trim fits into a pause, but only with a second chair" {
  others = [visit_of(1, at(14), color())]
  expect has_room(visit_of(2, at(14, 35), trim()), others, [], 2)
  expect not has_room(visit_of(2, at(14, 35), trim()), others, [], 1)
  expect not has_room(visit_of(2, at(14, 25), trim()), others, [], 2)
}

test "stylists share the chairs, and not their hands" {
  others = [visit_of(1, at(14), cut(), bea)]
  expect has_room(visit_of(2, at(14), cut()), others, [], 2)
  expect not has_room(visit_of(2, at(14), cut()), others, [], 1)
}

test "a chair passes straight from one client to the next" {
  others = [visit_of(1, at(14), cut(), bea), visit_of(2, at(14, 45), cut(), bea)]
  expect has_room(visit_of(3, at(14), color()), others, [], 2)
  expect has_room(visit_of(3, at(15, 30), color()), others, [], 1)
}

test "someone who arrives during the pause can't have the waiting client's chair" {
  expect not has_room(visit_of(1, at(14), color()), [visit_of(2, at(14, 40), trim(), bea)], [], 1)
}

test "a client isn't in two places at once" {
  others = [visit_of(1, at(14), cut(), bea)]
  expect not has_room(visit_of(1, at(14, 30), trim()), others, [], 5)
  expect has_room(visit_of(1, at(14, 45), trim()), others, [], 5)
}

expect not has_room(visit_of(1, at(14), trim()), [], [], 0)

test "a move that's in question keeps the most chairs that either answer would need" {
  neighbor = visit_of(1, at(14), cut())
  arriving = [visit_of(2, at(13, 50), trim()), visit_of(1, at(14, 10), cut())]
  held = [Hold { arriving, leaving: neighbor }]
  expect has_room(visit_of(3, at(13, 30), color(), bea), [neighbor], held, 2)
  expect not has_room(visit_of(3, at(13, 35), trim(), bea), [neighbor], held, 1)
  expect not has_room(visit_of(3, at(14, 50), trim(), bea), [neighbor], held, 1)
  expect has_room(visit_of(3, at(14, 55), trim(), bea), [neighbor], held, 1)
}
