// The clock of one phase. Each phase gets a new one.
import ./refusal { Refusal }

pub const warning_time = 20s
pub const hurry_time = 30s  // This is how long slow players have once a phase is hurried.

// The stage moves on when the room's alarm rings. Only a hurried phase has overtime, which is when
// its end has passed and it waits for those who were cut off.
pub type Stage = before_warning | before_end | overtime

pub type Timer {
  pub readonly limit: MonotonicTime,  // The phase never outlasts this, and nothing moves it.
  pub readonly end: MonotonicTime,    // when slow players' time is up
  pub stage: Stage,
  pub readonly hurriers: List<Int> = [],  // the seats that have typed `hurry`
}

pub fn Timer.new(now: MonotonicTime, phase_time: Duration) -> Timer {
  Timer {
    limit: now + phase_time,
    end: now + phase_time,
    stage: if phase_time > warning_time { :before_warning } else { :before_end },
  }
}

pub fn Timer.is_hurried(self) -> Bool { @end < @limit }

pub fn Timer.alarm_time(self) -> MonotonicTime {
  match @stage {
    :before_warning => @end - warning_time
    :before_end => @end
    :overtime => @limit
  }
}

// Records a seat's `hurry`, and returns how many of the connected seats have typed it.
pub fn Timer.hurry(edit self, seat: Int, connected: [Int], now: MonotonicTime) -> Int
    fails Refusal {
  if @is_hurried() { fail Refusal.already_hurried }
  if @end - now <= hurry_time { fail Refusal.late_hurry }
  @hurriers.push_unique(seat)
  count = connected.count(other => @hurriers.has(other))
  if 2 * count >= connected.size { @end = now + hurry_time }
  count
}
