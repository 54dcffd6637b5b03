// One client's time in the salon, and when it needs the stylist's hands.

must only panic explicitly

pub const minute = 60
const minutes_per_day = 24 * 60

// Seconds since the start of 1970 (UTC), up to the end of the year 9999.
pub type Time = Int where 0 <= it <= 253_402_300_799
pub type Minutes = Int where 0 <= it <= minutes_per_day
pub type PositiveMinutes = Int where 1 <= it <= minutes_per_day
pub type DaySeconds = Int where 0 <= it <= minutes_per_day * minute

pub type ClientId = distinct Int
pub type StylistId = distinct Int

// The times from `start` up to, but not including, `end`.
pub data Span { start: Int, end: Int } where start < end

pub fn Span.has(self, time: Int) -> Bool { @start <= time < @end }
pub fn Span.overlaps(self, other: Span) -> Bool { @start < other.end and other.start < @end }
pub fn Span.contains(self, other: Span) -> Bool { @start <= other.start and other.end <= @end }

// Returns the time that's in both.
pub fn Span.shared_with(self, other: Span) -> Span? {
  if not @overlaps(other) { return none }
  Span { start: max(@start, other.start), end: min(@end, other.end) }
}

pub type Attention = hands_on | unattended
pub data Stage { attention: Attention, minutes: PositiveMinutes }

// A service's stages follow each other with no break, since color can't be left on for longer.
pub data Service { stages: List<Stage> }
  where stages.size <= minutes_per_day and stages.sum(stage => stage.minutes) <= minutes_per_day,
    "a service can't take more than a day",
    stages.any(stage => stage.attention == :hands_on), "a service needs a hands-on stage"

pub fn Service.seconds(self) -> DaySeconds { @stages.sum(stage => stage.minutes) * minute }

pub data Visit { client: ClientId, stylist: StylistId, start: Time, service: Service }

// When the stage with this index begins, which is also when the one before it ends.
spec fn Visit.stage_start(self, index: Int) -> Int {
  @start + @service.stages.first_items(max(index, 0)).sum(stage => stage.minutes) * minute
}

pub spec fn Visit.is_seated_at(self, time: Int) -> Bool {
  @start <= time < @stage_start(@service.stages.size)
}

pub spec fn Visit.is_seated_with(self, other: Visit) -> Bool {
  any time: Int { @is_seated_at(time) and other.is_seated_at(time) }
}

pub spec fn Visit.is_inside(self, span: Span) -> Bool {
  span.start <= @start and @stage_start(@service.stages.size) <= span.end
}

pub spec fn Visit.is_hands_on_at(self, time: Int) -> Bool {
  claim if result { @is_seated_at(time) }

  any index in 0..@service.stages.size {
    @service.stages[index].attention == :hands_on
      and @stage_start(index) <= time < @stage_start(index + 1)
  }
}

pub fn Visit.span(self) -> Span {
  claim every time: Int { @is_seated_at(time) == result.has(time) }

  Span { start: @start, end: @start + @service.seconds() }
}

pub fn Visit.overlaps(self, other: Visit) -> Bool {
  claim result == @is_seated_with(other)

  @span().overlaps(other.span())
}

// Returns whether the stylist works on this client at any time in `span`.
fn Visit.is_hands_on_during(self, span: Span) -> Bool {
  claim result == any time: Int { span.start <= time < span.end and @is_hands_on_at(time) }

  var start: Int = @start
  for index, stage in @service.stages {
    invariant start == @stage_start(index)

    end = start + stage.minutes * minute
    if stage.attention == :hands_on and span.overlaps(Span { start, end }) {
      prove @is_hands_on_at(max(start, span.start))
      return true
    }

    start = end
  }

  false
}

// Returns whether the two visits are ever both in a hands-on stage.
pub fn Visit.is_hands_on_with(self, other: Visit) -> Bool {
  claim result == any time: Int { @is_hands_on_at(time) and other.is_hands_on_at(time) }

  var start: Int = @start
  for index, stage in @service.stages {
    invariant start == @stage_start(index)

    end = start + stage.minutes * minute
    if stage.attention == :hands_on and other.is_hands_on_during(Span { start, end }) {
      return true
    }

    start = end
  }

  false
}

// Returns whether the two would need one stylist's hands at once.
pub fn Visit.competes_with(self, other: Visit) -> Bool {
  @stylist == other.stylist and @is_hands_on_with(other)
}

// Returns whether the two compete, or would put one client in two places.
pub fn Visit.clashes_with(self, other: Visit) -> Bool {
  @competes_with(other) or @client == other.client and @overlaps(other)
}

// Returns how many seconds of `span` the stylist spends working on this client.
pub fn Visit.work_during(self, span: Span) -> DaySeconds {
  claim (result > 0) == any time: Int { span.start <= time < span.end and @is_hands_on_at(time) }

  var start: Int = @start, work: Size = 0
  for index, stage in @service.stages {
    invariant start == @stage_start(index) and work <= start - @start
    invariant if work > 0 {
      any time: Int { span.start <= time < span.end and @is_hands_on_at(time) }
    }

    end = start + stage.minutes * minute
    if stage.attention == :hands_on and span.overlaps(Span { start, end }) {
      prove @is_hands_on_at(max(start, span.start))
      work += min(end, span.end) - max(start, span.start)
    }

    start = end
  }

  work
}

// Returns the times that are a whole number of steps from `anchor`, from `before` seconds ahead of
// it to `after` seconds past it.
pub fn steps_around(
  anchor: Time,
  before: DaySeconds,
  after: DaySeconds,
  step: PositiveMinutes,
) -> List<Time> {
  claim every time in result { anchor - before <= time <= anchor + after }

  seconds = step * minute
  var times = List<Time>()
  for count in -(before / seconds)..=after / seconds {
    if Time.of(anchor + count * seconds) is some(time) { times.push(time) }
  }

  times
}
