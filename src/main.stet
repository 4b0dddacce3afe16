// The Gap in the Chalk: a hidden-traitor game that's played over TCP, a line at a time.

import cli
import net
import tasks
import server/listener
import ./game { Game }
import ./hall { Shared }
import ./room { Room }
import ./talk

// Only these read a player's secrets, so that a new path can't go around the checks on them.
claim never uses Game.secrets_of except [Room.start, Room.play, Room.describe, Room.announce_phase]

// Who has yet to draw decides only when the phase ends, and who is told to hurry.
claim never uses Game.secretly_awaited_seats except [
  Room.advance_while_nobody_is_awaited,
  Room.ring_alarm_if_due,
]

type PhaseTime = Duration where it > 0s

data Options is cli.Cli {
  listen: net.Address,         // where players connect
  phase_time: PhaseTime = 3m,  // how long each phase waits for everyone to move
}

// The exit code is 2 for a bad option, and 1 for any other failure.
fn main() {
  Options { listen: address, phase_time } = cli.read<Options>("chalk")
  with Shared = hall.new(phase_time) {
    has_listened = listener.serve(
      address.host,
      address.port,
      talk.options,
      port => Console.line("listening on {address.line_with_port(port)}"),
      connection => talk.handle_connection(edit connection),
      talk.send_goodbye,
      background: hall.ring_alarms,
    )
    if not has_listened { tasks.quit(1) }
  }
}
