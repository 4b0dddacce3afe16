// Moves a room's game on from phase to phase, when time is up or nobody is awaited.
part of room

// Lists the times at which the room has something to do, unless a request comes first.
pub fn Room.alarm_times(self) -> List<MonotonicTime> {
  // The hall reads these ahead of time, so none may wait for an earlier one to ring.
  claim if @timer is some(running) {
    result.has(running.limit) and (running.stage == :overtime or result.has(running.end))
  }

  running = @timer else return []
  @members.filter_map(member => member.grace_end) + running.alarm_times()
}

pub fn Room.ring_alarm_if_due(edit self, now: MonotonicTime) {
  // Only the phase's own time limit ends it while someone's minute is running.
  claim if (old self).time_limit() is some(limit) and now < limit {
    every seat, member in old @members {
      if member.grace_end is some(end) and now < end { waits_for(old self, self, seat) }
    }
  }

  // Until slow players' time is up, a phase waits for each of them who is connected.
  claim if (old self).end_time() is some(end) and now < end and (old @timer)?.stage != :overtime {
    every seat, member in old @members {
      if member.client is not none and (old self).needs_move_from(seat) {
        @game == old @game and @end_time() == end
      }
    }
  }

  for edit member in @members {
    if member.grace_end is some(end) and now >= end { member.grace_end = none }
  }

  if edit @timer is some(running) and running.ring_if_due(now) is some(alarm) {
    match alarm {
      :warning => for seat in @secretly_awaited_seats() { @tell(seat, narration.warning) }
      :limit_reached => {
        @tell_everyone(narration.time_is_up)
        @advance()
      }
    }
  }

  @advance_while_nobody_is_awaited()
}

fn Room.advance_while_nobody_is_awaited(edit self) {
  claim if @game is not none { @members == old @members }
  claim every seat, member in old @members {
    if member.grace_end is not none and (old self).needs_move_from(seat) {
      identical(self, old self)
    }
  }

  claim every seat, member in old @members {
    if member.client is not none
        and (old self).needs_move_from(seat)
        and (old @timer)?.stage != :overtime {
      identical(self, old self)
    }
  }

  while @game is not none and not @is_deserted() and @secretly_awaited_seats().is_empty() {
    // This is said even if everyone has moved, or it would show whether the slow had drawn.
    if @is_in_overtime() { @tell_everyone(narration.time_is_up) }
    @advance()
  }
}

// This shows who has drawn, so it may decide only when a phase ends and who is warned.
fn Room.secretly_awaited_seats(self) -> List<Int> {
  current = @game else return []
  current.secretly_awaited_seats(@can_hold_up())
}

// Whether each member could keep the phase going by not moving. In overtime, only those whose
// minute is running can. This is public, since it doesn't depend on who has moved.
fn Room.can_hold_up(self) -> List<Bool> {
  @members.map(member => {
    if @is_in_overtime() { member.grace_end is not none } else { member.is_connected_or_in_grace() }
  })
}

fn Room.is_in_overtime(self) -> Bool { @timer is some(running) and running.is_in_overtime() }

fn Room.advance(edit self) {
  claim if @game is not none { @members == old @members }

  var current = copy (@game else panic("only a game has phases"))
  current.advance()
  @announce_phase(current)
  if current.truth() is some(truth) {
    @game = none
    @timer = none
    @recap = narration.recap(current.board, truth).join("\n")
    @free_empty_seats()
    @tell_everyone(@lobby())
  } else {
    @game = current
    @timer = Timer(Clock.monotonic(), @phase_time)
  }
}

fn Room.announce_phase(edit self, current: Game) {
  claim identical(self, Room { ..old self, letters: @letters })

  // Until the game is over, each is told the board's news, and no secrets but their own.
  claim if current.board.phase != :over {
    every seat, member in @members {
      if member.client is some(client) {
        @told(client)
          == (old self).told(client)
            + narration.news(current.board)
            + [scene_for(current.board, seat, current.secrets_of(seat))]
      }
    }
  }

  news = narration.news(current.board)
  for count, line in news {
    invariant every client: ClientId {
      if has_client(@members, client) { @told(client) == (old self).told(client) + news[..count] }
    }

    @tell_everyone(line)
  }

  if current.truth() is some(truth) {
    @tell_everyone(narration.revelation(current.board, truth).join("\n"))
  }

  spec before = self
  for seat in 0..@members.size {
    invariant every other, member in @members {
      if member.client is some(client) {
        if other < seat {
          @told(client)
            == before.told(client) + [scene_for(current.board, other, current.secrets_of(other))]
        } else {
          @told(client) == before.told(client)
        }
      }
    }

    @tell(seat, scene_for(current.board, seat, current.secrets_of(seat)))
  }
}

fn scene_for(board: Board, seat: Int, secrets: Secrets) -> Text {
  narration.scene(board, seat, secrets).join("\n")
}
