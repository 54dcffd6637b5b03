test "the time to reply shrinks as the gap approaches" {
  for (left, wait) in [(2000, 120), (480, 120), (240, 60), (60, 15), (20, 5), (5, 5)] {
    expect Policy {}.time_to_reply(left * minute) == wait * minute
  }

  expect Policy {}.time_to_reply(5 * minute - 1) is none
  expect Policy {}.time_to_reply(-1) is none
}
