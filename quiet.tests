import random
import ./model { runs_out, seconds_not_quiet }
import ./samples { between }

test "time that runs out just as a period starts isn't put off" {
  expect put_off([between(110, 200)], 100, 10, 1000) == 110
  expect put_off([between(110, 200)], 100, 11, 1000) == 201
  expect put_off([between(205, 300), between(105, 200)], 100, 10, 1000) == 205
}

test "a period includes its start but not its end" {
  expect put_off([between(100, 101)], 100, 10, 1000) == 111
  expect put_off([between(50, 100)], 100, 10, 1000) == 110
}

test "a period may reach as far as a number can" {
  expect put_off([between(Int.min_value(), 200)], 100, 10, 1000) == 210
  expect put_off([between(each(Int.min_value(), 109), Int.max_value())], 100, 10, 1000) == 1000
  expect put_off([between(Int.max_value() - 1, Int.max_value())], 100, 10, 1000) == 110
  expect count_seconds([between(Int.min_value(), 200), between(900, Int.max_value())], 100, 1000)
    == 700
}

// The numbers are small, so that periods often touch, repeat and lie inside each other.
test "it agrees with a clock that's watched second by second" {
  var rng = random.new(1)
  for _ in 0..20_000 {
    quiet = List.filled_by(rng.below(7), _ => {
      start = rng.below(40)
      between(start, start + 1 + rng.below(12))
    })

    now = rng.below(20)
    wait = 1 + rng.below(15)
    latest = now + wait + rng.below(30)
    expect put_off(quiet, now, wait, latest) == min(runs_out(quiet, now, wait), latest)
    expect count_seconds(quiet, now, latest) == seconds_not_quiet(quiet, now, latest)
  }
}
