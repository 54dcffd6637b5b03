// The clock that a reply is timed by, which stops during the quiet periods.

must only panic explicitly

import ./visit { Span, Time }

spec fn is_quiet_at(quiet: [Span], time: Int) -> Bool {
  any period in quiet { period.start <= time < period.end }
}

// How many of the seconds from `start` up to `end` aren't quiet.
pub spec fn counted(quiet: [Span], start: Int, end: Int) -> Int {
  decreases end - start
  claim 0 <= result <= max(end - start, 0)

  if end <= start { return 0 }
  counted(quiet, start, end - 1) + if is_quiet_at(quiet, end - 1) { 0 } else { 1 }
}

// The time is the first by which `wait` seconds have been counted, or `latest` if that's sooner.
spec fn is_put_off_to(quiet: [Span], now: Int, wait: Int, latest: Int, time: Int) -> Bool {
  time <= latest
    and counted(quiet, now, time - 1) < wait
    and (counted(quiet, now, time) == wait or time == latest)
}

// Returns when `wait` seconds from `now` run out, not counting quiet time, or `latest` if that's
// sooner. The periods may overlap, and be in any order.
pub fn put_off(quiet: [Span], now: Time, wait: Int, latest: Time) -> Time {
  require 0 < wait <= latest - now
  claim is_put_off_to(quiet, now, wait, latest, result)
  claim now + wait <= result <= latest
  claim if quiet.is_empty() { result == now + wait }

  ahead = periods_between(quiet, now, latest)
  var clock: Int = now, left = wait
  for index, period in ahead {
    invariant now <= clock < latest and 0 < left <= wait
    invariant counted(quiet, now, clock) == wait - left
    invariant every at in 0..index { ahead[at].end <= clock }

    if period.start >= clock + left { break }
    if period.end <= clock { continue }

    stops = max(period.start, clock)
    proof clock_runs(quiet, now, clock, stops)
    proof clock_stops(quiet, now, stops, min(period.end, latest))
    if period.end >= latest { return latest }
    left -= stops - clock
    clock = period.end
  }

  proof clock_runs(quiet, now, clock, min(clock + left, latest))
  min(clock + left, latest)
}

// Returns how many of the seconds from `now` up to `latest` aren't quiet.
pub fn count_seconds(quiet: [Span], now: Time, latest: Time) -> Int {
  require now < latest
  claim result == counted(quiet, now, latest)

  ahead = periods_between(quiet, now, latest)
  var clock: Int = now, seconds = 0
  for index, period in ahead {
    invariant now <= clock < latest and 0 <= seconds <= clock - now
    invariant seconds == counted(quiet, now, clock)
    invariant every at in 0..index { ahead[at].end <= clock }

    if period.end <= clock { continue }

    stops = max(period.start, clock)
    proof clock_runs(quiet, now, clock, stops)
    proof clock_stops(quiet, now, stops, min(period.end, latest))
    seconds += stops - clock
    if period.end >= latest { return seconds }
    clock = period.end
  }

  proof clock_runs(quiet, now, clock, latest)
  seconds + latest - clock
}

// Returns the periods that have some of this time, with the earliest first.
fn periods_between(quiet: [Span], start: Time, end: Time) -> List<Span> {
  quiet
    .filter(period => start < period.end and period.start < end)
    .sorted_by(period => period.start)
}

pub proof fn count_never_falls(quiet: [Span], now: Int, earlier: Int, later: Int) {
  decreases later - earlier
  claim if earlier <= later { counted(quiet, now, earlier) <= counted(quiet, now, later) }

  if earlier < later { count_never_falls(quiet, now, earlier, later - 1) }
}

proof fn clock_runs(quiet: [Span], now: Int, start: Int, end: Int) {
  require now <= start <= end, every time in start..end { not is_quiet_at(quiet, time) }
  decreases end - start
  claim counted(quiet, now, end) == counted(quiet, now, start) + end - start

  if start < end { clock_runs(quiet, now, start, end - 1) }
}

proof fn clock_stops(quiet: [Span], now: Int, start: Int, end: Int) {
  require now <= start <= end, every time in start..end { is_quiet_at(quiet, time) }
  decreases end - start
  claim counted(quiet, now, end) == counted(quiet, now, start)

  if start < end { clock_stops(quiet, now, start, end - 1) }
}
