// Answers what a player in a room asks for.
part of room

pub fn Room.run(edit self, client: ClientId, request: RoomCommand) fails Refusal {
  // While someone's minute is running, only their own move ends a phase that needs it.
  claim if old @game is not none {
    every seat, member in old @members {
      if member.grace_end is not none and not (member.client == client and is_a_move(request)) {
        waits_for(old self, self, seat)
      }
    }
  }

  @answer(client, request, Clock.monotonic())
  @advance_while_nobody_is_awaited()
}

// Does all that a request does within its phase. secrecy.stet proves that this leaks nothing, so
// put any new command here.
fn Room.answer(edit self, client: ClientId, request: RoomCommand, now: MonotonicTime)
    fails Refusal {
  claim if fails { identical(self, old self) }

  // No request changes which people are in the room, and only the start of a game changes a key.
  claim if request is not :start or old @game is not none { @members == old @members }
  claim @members.size == (old @members).size
  claim every seat, member in @members {
    member == Member { ..(old @members)[seat], key: member.key }
  }

  // Only `bots` changes the bots, and it's accepted just when it's between games and they fit.
  claim @bot_count == if succeeds and request is :bots(count) { count } else { old @bot_count }
  claim if request is :bots(count) {
    succeeds == (old @game is none and @members.size + count <= 8)
  }

  // No request buys time.
  claim if old @game is not none and request is not :hurry { @timer == old @timer }
  claim if old @game is not none { @time_limit() == (old self).time_limit() }

  // Nothing but a player's own move means that the phase no longer needs one from them.
  claim if old @game is some(before) {
    @game?.board.phase == before.board.phase and every seat, member in old @members {
      if before.needs_move_from(seat) and not (member.client == client and is_a_move(request)) {
        @needs_move_from(seat)
      }
    }
  }

  // A `hurry` is recorded as the sender's, and changes nothing in the game.
  claim if request is :hurry {
    @game == old @game and succeeds == (old @timer is some(before) and before.allows_hurry(now))
  }

  claim if succeeds and request is :hurry {
    old @timer is some(before) and @timer is some(after) and every seat, member in @members {
      if member.client == client {
        timer.is_hurry_by(seat, @connected_seats(), before, after, now)
      }
    }
  }

  // No spot loses a promise when it's too late for the others to cover it.
  claim if (old self).is_in_closing_seconds(now) and old @game is some(before) {
    @game is some(after) and keeps_every_promise(before.board, after.board)
  }

  // Nobody moves or speaks as someone else.
  claim if succeeds and request is :play(move) {
    old @game is some(before) and @game is some(after) and every seat, member in @members {
      if member.client == client {
        is_played(before, after, seat, move, (old self).is_in_closing_seconds(now))
      }
    }
  }

  claim if succeeds and request is :say(text) {
    every speaker in @members {
      if speaker.client == client {
        every hearer: ClientId {
          @told(hearer)
            == (old self).told(hearer)
              + line_if(has_client(@members, hearer), speech.message(speaker.name, text))
        }
      }
    }
  }

  seat = @seat_of(client)
  match request {
    :say(text) => {
      if @game?.board.phase == :drawing { fail Refusal.silence }
      @tell_everyone(speech.message(@members[seat].name, text))
    }
    :look => @tell(seat, @describe(seat, now))
    :history => @tell(seat, @history())
    :bots(count) => @set_bots(seat, count)
    :start => @start()
    :hurry => @hurry(seat, now)
    :play(move) => @play(seat, move, now)
    :trust(names) => @play(seat, :trust(@seats_named(names)), now)
    :trust_all_but(names) => {
      doubted = @seats_named(names)
      seats = List.filled_by(@apprentice_count(), other => other)
      @play(seat, :trust(seats.filter(other => not doubted.has(other))), now)
    }
  }
}

fn Room.set_bots(edit self, seat: Int, count: BotCount) {
  if @game is not none { fail Refusal.game_going_on }
  if @members.size + count > max_players { fail Refusal.too_many_bots }
  @bot_count = count
  @tell_everyone(narration.bots_set(@members[seat].name, count, @lobby()))
}

fn Room.start(edit self) {
  claim if old @game is not none { fails Refusal(reason) and reason == :game_going_on }

  if @game is not none { fail Refusal.game_going_on }
  started = Game(@member_names(), bot.names(@bot_count))
  prove every seat, member in @members { started.board.names[seat] == member.name }
  for seat in 0..@members.size {
    key = SeatKey()
    @members[seat].key = key
    @tell(seat, narration.how_to_rejoin(@name, key))
    @tell(seat, narration.role(started.secrets_of(seat)))
  }

  @tell_everyone(narration.time_limit(@phase_time))
  @announce_phase(started)
  @recap = none
  @game = started
  @timer = Timer(Clock.monotonic(), @phase_time)
}

fn Room.hurry(edit self, seat: Int, now: MonotonicTime) {
  require 0 <= seat < @members.size
  claim identical(self, Room { ..old self, timer: @timer, letters: @letters })
  claim if fails { identical(self, old self) }
  claim succeeds == (old @timer is some(before) and before.allows_hurry(now))
  claim if fails Refusal(reason) and old @timer is some(before) {
    reason == if before.end < before.limit { :already_hurried } else { :late_hurry }
  }

  claim if succeeds and old @timer is some(before) {
    @timer is some(after) and timer.is_hurry_by(seat, @connected_seats(), before, after, now)
  }

  // The whole room hears the same.
  claim if succeeds and @timer is some(after) {
    news = narration.hurry_news(@members[seat].name, after, @connected_seats(), @grace_ends())
    every client: ClientId {
      @told(client) == (old self).told(client) + line_if(has_client(@members, client), news)
    }
  }

  connected = @connected_seats()
  edit running = @timer else fail Refusal.no_game
  running.hurry(seat, connected, now)
  @tell_everyone(narration.hurry_news(@members[seat].name, running, connected, @grace_ends()))
}

fn Room.play(edit self, seat: Int, move: Move, now: MonotonicTime) {
  require 0 <= seat < @members.size
  claim if fails { identical(self, old self) }
  claim identical(self, Room { ..old self, game: @game, letters: @letters })
  claim succeeds == ((old self).refusal_for(seat, move, now) is none)
  claim if fails Refusal(reason) { (old self).refusal_for(seat, move, now) == reason }
  claim if succeeds {
    old @game is some(before)
      and @game is some(after)
      and is_played(before, after, seat, move, (old self).is_in_closing_seconds(now))
  }

  // The room hears of a public move.
  claim if succeeds and old @game is some(before) and @game is some(after) {
    news = narration.move_made(before.board, after.board, seat, move)
    every client: ClientId {
      if news is some(line) and not game.is_repeat(before.board, seat, move) {
        @told(client) == (old self).told(client) + line_if(has_client(@members, client), line)
      }
    }
  }

  // Only the sender hears of a repeated promise or a drawing.
  claim if succeeds and old @game is some(before) and game.is_repeat(before.board, seat, move) {
    reply = narration.repeated_promise(before.board, seat)
    every client: ClientId {
      @told(client) == (old self).told(client) + line_if(@members[seat].client == client, reply)
    }
  }

  claim if succeeds and move is :draw(_) | :draw_all and @game is some(after) {
    reply = narration.own_drawing(after.board, after.secrets_of(seat))
    every client: ClientId {
      @told(client) == (old self).told(client) + line_if(@members[seat].client == client, reply)
    }
  }

  current = @current_game()
  is_repeat = move is :promise(arc) and current.board.repeats_promise(seat, arc)
  var played = copy current
  played.play(seat, move, @is_closing(now))
  if is_repeat {
    @tell(seat, narration.repeated_promise(played.board, seat))
  } else if narration.move_made(current.board, played.board, seat, move) is some(news) {
    @tell_everyone(news)
  } else {
    @tell(seat, narration.own_drawing(played.board, played.secrets_of(seat)))
  }

  @game = played
}

fn Room.is_closing(self, now: MonotonicTime) -> Bool {
  claim result == @is_in_closing_seconds(now)

  @timer is some(running) and running.is_closing(now)
}

fn Room.seats_named(self, names: [Text]) -> List<Int> {
  names.map(name => @current_game().board.names.find(name) else fail Refusal.no_such_player)
}

// The answer to `look` and `rejoin`.
fn Room.describe(self, seat: Int, now: MonotonicTime) -> Text {
  // It names only those who are publicly awaited, or it would show who has drawn.
  claim never uses Game.secretly_awaited_seats

  current = @game else return @lobby()
  publicly_awaited = current.board.publicly_awaited_seats(@can_hold_up())
  secrets = current.secrets_of(seat)
  countdown = @countdown(seat, game.secretly_awaits(current.board, seat, secrets.hand), now)
  narration.status(current.board, seat, secrets, publicly_awaited, countdown).join("\n")
}

// Nobody else's minute counts, or the time would show whether they had drawn.
fn Room.countdown(self, seat: Int, is_own_move_due: Bool, now: MonotonicTime) -> Countdown {
  running = @timer else panic("a game has a timer")
  left = running.time_left(if is_own_move_due { @members[seat].grace_end } else { none }, now)
  Countdown { seconds: left.seconds(), is_hurried: running.is_hurried() }
}

fn Room.history(self) -> Text {
  @recap else narration.history(@current_game().board).join("\n")
}

fn Room.current_game(self) -> read Game { @game else fail Refusal.no_game }
