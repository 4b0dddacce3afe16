// The clock of one phase: when it warns, when its closing seconds begin and when its time is up.
// Each phase gets a new one.
import ./refusal { Refusal }

pub const warning_time = 20s
pub const hurry_time = 30s  // This is how long slow players have once a phase is hurried.
const closing_time = 20s    // This is how long promises may only grow, or half of a shorter phase.

// These come in order, and an alarm ends each. Only a hurried phase has overtime, which is when its
// end has passed and it waits for those who were cut off.
pub type Stage = before_warning | before_end | overtime

// What the room has to act on when an alarm rings.
pub type Alarm = warning | limit_reached

pub type Timer {
  pub readonly phase_time: Duration,
  pub readonly limit: MonotonicTime,  // The phase never outlasts this, and nothing moves it.
  pub readonly end: MonotonicTime,    // when slow players' time is up
  pub readonly stage: Stage,
  pub readonly hurriers: List<Int> = [],  // the seats that have typed `hurry`
}
  // However it's hurried, a phase is never made longer.
  claim @end <= @limit

  // Overtime comes only to a phase that was hurried.
  claim if @stage == :overtime { @end < @limit }

pub fn Timer.new(now: MonotonicTime, phase_time: Duration) -> Timer {
  claim result.limit == now + phase_time and result.end == result.limit
  claim result.hurriers.is_empty() and result.stage != :overtime
  claim result.phase_time == phase_time

  Timer {
    phase_time,
    limit: now + phase_time,
    end: now + phase_time,
    stage: if phase_time > warning_time { :before_warning } else { :before_end },
  }
}

pub fn Timer.is_hurried(self) -> Bool { @end < @limit }

pub fn Timer.is_in_overtime(self) -> Bool { @stage == :overtime }

// Whether promises may only grow.
pub fn Timer.is_closing(self, now: MonotonicTime) -> Bool {
  @end - now <= min(closing_time, @phase_time / 2)
}

fn Timer.end_of(self, stage: Stage) -> MonotonicTime {
  match stage {
    :before_warning => @end - warning_time
    :before_end => @end
    :overtime => @limit
  }
}

// Lists the next alarm and all those after it.
pub fn Timer.alarm_times(self) -> List<MonotonicTime> {
  var times = List<MonotonicTime>()
  for stage in Stage.all {
    if Int(stage) >= Int(@stage) { times.push_unique(@end_of(stage)) }
  }

  times
}

// Ends this stage if it's due. Overtime begins with no Alarm, since it changes only who is awaited.
pub fn Timer.ring_if_due(edit self, now: MonotonicTime) -> Alarm? {
  if now < @end_of(@stage) { return none }
  if @stage == :before_warning {
    @stage = :before_end
    return :warning
  }

  if now >= @limit { return :limit_reached }
  @stage = :overtime
  none
}

// `grace_end` is the end of a player's own minute, if the phase still needs their move.
pub fn Timer.time_left(self, grace_end: MonotonicTime?, now: MonotonicTime) -> Duration {
  // Nobody is told of time that the phase can't have.
  claim result == 0s or (result > 0s and now + result <= @limit)

  // Nobody is told of less than slow players have, and only their own minute can make it more.
  claim result >= @end - now
  claim if result > max(@end - now, 0s) { grace_end is some(own) and result <= own - now }
  claim if grace_end is some(own) { result >= min(own, @limit) - now }

  end = if grace_end is some(own) and own > @end { min(own, @limit) } else { @end }
  max(end - now, 0s)
}

// Returns how many of the connected seats have typed `hurry`.
pub fn Timer.hurry_count(self, connected: [Int]) -> Int {
  connected.count(seat => @hurriers.has(seat))
}

pub fn Timer.hurry(edit self, seat: Int, connected: [Int], now: MonotonicTime) fails Refusal {
  claim succeeds == (old self).allows_hurry(now)
  claim if fails { identical(self, old self) }
  claim if succeeds { is_hurry_by(seat, connected, old self, self, now) }

  if @is_hurried() { fail Refusal.already_hurried }
  if @end - now <= hurry_time { fail Refusal.late_hurry }
  @hurriers.push_unique(seat)
  if 2 * @hurry_count(connected) >= connected.size { @end = now + hurry_time }
}

// The rest are terms for claims.

pub spec fn Timer.allows_hurry(self, now: MonotonicTime) -> Bool {
  @end == @limit and @limit - now > 30s
}

// All that an accepted `hurry` does. It leaves 30 seconds if half of the connected seats have now
// typed it, and otherwise it's only recorded.
pub spec fn is_hurry_by(
  seat: Int,
  connected: [Int],
  before: Timer,
  after: Timer,
  now: MonotonicTime,
) -> Bool {
  hurriers = if before.hurriers.has(seat) { before.hurriers } else { before.hurriers + [seat] }
  is_half = 2 * connected.count(other => hurriers.has(other)) >= connected.size
  after.hurriers == hurriers
    and after.end == (if is_half { now + 30s } else { before.end })
    and after.phase_time == before.phase_time
    and after.limit == before.limit
    and after.stage == before.stage
}
