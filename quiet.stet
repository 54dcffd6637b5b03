// The clock that a reply is timed by, which stops during the quiet periods.

must only panic explicitly

import ./visit { Span, Time }

// Returns when `wait` seconds from `now` run out, not counting quiet time, or `latest` if that's
// sooner. The periods may overlap, and be in any order.
pub fn put_off(quiet: [Span], now: Time, wait: Int, latest: Time) -> Time {
  require 0 < wait <= latest - now

  ahead = quiet.filter(period => now < period.end and period.start < latest)
  var clock: Int = now, left = wait
  for period in ahead.sorted_by(period => period.start) {
    if period.start >= clock + left { break }
    if period.end >= latest { return latest }
    if period.end <= clock { continue }
    left -= max(period.start, clock) - clock
    clock = period.end
  }

  min(clock + left, latest)
}
