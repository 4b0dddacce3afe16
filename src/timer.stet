// The clock of one phase. Each phase gets a new one.

pub const warning_time = 20s

// The stage moves on when the room's alarm rings.
pub type Stage = before_warning | before_end

pub type Timer {
  pub readonly end: MonotonicTime,  // when time is up
  pub stage: Stage,
}

pub fn Timer.new(now: MonotonicTime, phase_time: Duration) -> Timer {
  Timer {
    end: now + phase_time,
    stage: if phase_time > warning_time { :before_warning } else { :before_end },
  }
}

pub fn Timer.alarm_time(self) -> MonotonicTime {
  match @stage {
    :before_warning => @end - warning_time
    :before_end => @end
  }
}
