// The clock of one phase. Each phase gets a new one.
import ./refusal { Refusal }

pub const warning_time = 20s
pub const hurry_time = 30s  // This is how long slow players have once a phase is hurried.

// The stage moves on when the room's alarm rings.
pub type Stage = before_warning | before_end

pub type Timer {
  pub readonly end: MonotonicTime,  // when time is up
  pub stage: Stage,
  pub readonly hurriers: List<Int> = [],  // the seats that have typed `hurry`
}

pub fn Timer.new(now: MonotonicTime, phase_time: Duration) -> Timer {
  Timer {
    end: now + phase_time,
    stage: if phase_time > warning_time { :before_warning } else { :before_end },
  }
}

pub fn Timer.alarm_time(self) -> MonotonicTime {
  match @stage {
    :before_warning => @end - warning_time
    :before_end => @end
  }
}

// Records a seat's `hurry`, and returns how many of the connected seats have typed it.
pub fn Timer.hurry(edit self, seat: Int, connected: [Int], now: MonotonicTime) -> Int
    fails Refusal {
  if @end - now <= hurry_time { fail Refusal.late_hurry }
  @hurriers.push_unique(seat)
  connected.count(other => @hurriers.has(other))
}
