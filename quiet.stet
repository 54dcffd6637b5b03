// The clock that a reply is timed by, which stops during the quiet periods.

must only panic explicitly

import ./visit { Span, Time }

spec fn is_quiet_at(quiet: [Span], time: Int) -> Bool {
  any period in quiet { period.start <= time < period.end }
}

// How many of the seconds from `start` up to `end` aren't quiet.
pub spec fn counted(quiet: [Span], start: Int, end: Int) -> Int {
  decreases end - start
  claim 0 <= result <= max(end - start, 0)

  if end <= start { return 0 }
  counted(quiet, start, end - 1) + if is_quiet_at(quiet, end - 1) { 0 } else { 1 }
}

// It's the first time, from `now` on, by which `wait` seconds have been counted.
spec fn is_put_off_to(quiet: [Span], now: Int, wait: Int, time: Int) -> Bool {
  counted(quiet, now, time) == wait
    and if wait == 0 { time == now } else { counted(quiet, now, time - 1) < wait }
}

// How the clock runs between two times.
pub type ReplyClock {
  now: Time,
  // Each time that it starts, with the earliest first.
  runs: List<Run>,
  // How many seconds it counts in all.
  pub readonly seconds: Size,
}

// The clock starts at this time, having counted `before` seconds.
data Run { start: Time, before: Size }

// Runs the clock from `now` up to `end`. The periods may overlap, and be in any order.
pub fn ReplyClock.new(quiet: [Span], now: Time, end: Time) -> ReplyClock {
  require now < end
  claim result.seconds == counted(quiet, now, end)
  claim every wait in 0..=result.seconds {
    is_put_off_to(quiet, now, wait, result.put_off(wait))
      and now + wait <= result.put_off(wait) <= end
  }

  claim every wait in 0..=result.seconds {
    if quiet.is_empty() { result.put_off(wait) == now + wait }
  }

  ahead = periods_between(quiet, now, end)
  var clock = ReplyClock { now, runs: [], seconds: 0 }, time = now
  for index, period in ahead {
    invariant every at in 0..index { min(ahead[at].end, end) <= time }
    invariant clock.follows(quiet, time)

    stops = max(period.start, time)
    resumes = max(min(period.end, end), time)
    proof clock_runs(quiet, now, time, stops)
    proof clock_stops(quiet, now, stops, resumes)
    clock.run(time, stops)
    time = resumes
  }

  proof clock_runs(quiet, now, time, end)
  clock.run(time, end)
  clock
}

// The clock has counted just the seconds up to `time` that aren't quiet.
spec fn ReplyClock.follows(self, quiet: [Span], time: Int) -> Bool {
  @seconds == counted(quiet, @now, time) and every wait in 0..=@seconds {
    is_put_off_to(quiet, @now, wait, @put_off(wait)) and @now + wait <= @put_off(wait) <= time
  }
}

// Lets the clock count all of this time.
fn ReplyClock.run(edit self, start: Time, end: Time) {
  require start <= end, @seconds <= start
  claim @now == old @now and @seconds == old @seconds + end - start
  claim every wait in 0..=@seconds {
    @put_off(wait)
      == if wait <= old @seconds { (old self).put_off(wait) } else { start + wait - old @seconds }
  }

  @runs.push(Run { start, before: @seconds })
  @seconds += end - start
}

// Returns the first moment by which the clock has counted `wait` seconds.
pub fn ReplyClock.put_off(self, wait: Size) -> Int {
  require wait <= @seconds

  run = @runs.last_where(run => run.before < wait) else return @now
  run.start + wait - run.before
}

// Returns the periods that have some of this time, with the earliest first.
fn periods_between(quiet: [Span], start: Time, end: Time) -> List<Span> {
  quiet
    .filter(period => start < period.end and period.start < end)
    .sorted_by(period => period.start)
}

pub proof fn count_never_falls(quiet: [Span], now: Int, earlier: Int, later: Int) {
  decreases later - earlier
  claim if earlier <= later { counted(quiet, now, earlier) <= counted(quiet, now, later) }

  if earlier < later { count_never_falls(quiet, now, earlier, later - 1) }
}

proof fn clock_runs(quiet: [Span], now: Int, start: Int, end: Int) {
  require now <= start <= end, every time in start..end { not is_quiet_at(quiet, time) }
  decreases end - start
  claim every time in start..=end {
    counted(quiet, now, time) == counted(quiet, now, start) + time - start
  }

  if start < end { clock_runs(quiet, now, start, end - 1) }
}

proof fn clock_stops(quiet: [Span], now: Int, start: Int, end: Int) {
  require now <= start <= end, every time in start..end { is_quiet_at(quiet, time) }
  decreases end - start
  claim counted(quiet, now, end) == counted(quiet, now, start)

  if start < end { clock_stops(quiet, now, start, end - 1) }
}
