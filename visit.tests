import ./samples { at, between, color, cut, service, trim, visit_of }

expect visit_of(1, at(14), color()).span() == between(at(14), at(16))

test "a trim is clear of a coloring only before it, after it, or while it develops" {
  coloring = visit_of(1, at(14), color())
  for minutes in 0..240 {
    other = visit_of(2, at(13, minutes), trim())
    is_clear =
      other.start <= at(13, 40) or at(14, 30) <= other.start <= at(14, 50) or other.start >= at(16)
    expect coloring.is_hands_on_with(other) == not is_clear
    expect other.is_hands_on_with(coloring) == not is_clear
  }
}

test "a cut is too long for the pause" {
  expect visit_of(1, at(14), color()).is_hands_on_with(visit_of(2, at(14, 30), cut()))
}

test "two colorings can take turns" {
  first = visit_of(1, at(14), service([30, 30, 30]))
  expect not first.is_hands_on_with(visit_of(2, at(14, 30), service([30, 30, 30])))
  expect first.is_hands_on_with(visit_of(2, at(14, 30), service([30, 29, 30])))
}
