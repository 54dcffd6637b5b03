import random
import ./model { runs_out, seconds_not_quiet }
import ./samples { between }

fn clock_with(quiet: [Span]) -> ReplyClock { ReplyClock(quiet, 100, 1000) }

test "time that runs out just as a period starts isn't put off" {
  expect clock_with([between(110, 200)]).put_off(10) == 110
  expect clock_with([between(110, 200)]).put_off(11) == 201
  expect clock_with([between(205, 300), between(105, 200)]).put_off(10) == 205
}

test "a period includes its start but not its end" {
  expect clock_with([between(100, 101)]).put_off(10) == 111
  expect clock_with([between(50, 100)]).put_off(10) == 110
}

test "no time at all runs out at once, even if it's quiet" {
  expect clock_with([between(50, 200)]).put_off(0) == 100
}

test "a period may reach as far as a number can" {
  expect clock_with([between(Int.min_value(), 200)]).put_off(10) == 210
  expect clock_with([between(Int.min_value(), Int.max_value())]).seconds == 0
  expect clock_with([between(109, Int.max_value())]).seconds == 9
  expect clock_with([between(Int.max_value() - 1, Int.max_value())]).put_off(10) == 110
  expect clock_with([between(Int.min_value(), 200), between(900, Int.max_value())]).seconds == 700
}

// The numbers are small, so that periods often touch, repeat and lie inside each other.
test "it agrees with a clock that's watched second by second" {
  var rng = random.new(1)
  for _ in 0..20_000 {
    quiet = List.filled_by(rng.below(7), _ => {
      start = rng.below(40)
      between(start, start + 1 + rng.below(12))
    })

    now = rng.below(20)
    wait = 1 + rng.below(15)
    latest = now + wait + rng.below(30)
    clock = ReplyClock(quiet, now, latest)
    expect clock.seconds == seconds_not_quiet(quiet, now, latest)
    expect (wait <= clock.seconds) == (runs_out(quiet, now, wait) <= latest)
    for part in 0..=clock.seconds { expect clock.put_off(part) == runs_out(quiet, now, part) }
  }
}
