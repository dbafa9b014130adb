// ikat --listen HOST:PORT [--turn-time DURATION] [--seed NUMBER]
//
// Serves Tie, Dye and Shift to players with a line-by-line client, such as nc or telnet.

import cli
import net
import tasks
import server/listener
import ./game { Game }
import ./hall { Shared }
import ./room { Room }
import ./seat_key { SeatKey }
import ./talk

// A warp is only read, or played on, inside the calls that room/secrecy.stet proves keep it secret.
claim never uses Game.warp_of except [Room.act, Room.leave, Room.rejoin, Room.time_out]
claim never uses Game.play except [Room.act, Room.time_out]

// Likewise, a key is only put into words inside those calls.
claim never uses SeatKey.reminder except [Room.act, Room.join]

type TurnTime = Duration where it >= 1s, "has to be at least 1s"

data Options is cli.Cli {
  listen: net.Address,       // where players connect
  turn_time: TurnTime = 5m,  // how long a game waits for a player at each step
  seed: Int?,                // deals the same motifs on every run
}

// The exit code is 2 for a bad option, and 1 for any other failure.
fn main() {
  Options { listen: address, turn_time, seed } = cli.read<Options>("ikat")
  with Shared = hall.new(turn_time, seed else Random.below(Int.max_value())) {
    has_listened = listener.serve(
      address.host,
      address.port,
      talk.options,
      port => Console.line("listening on {address.line_with_port(port)}"),
      connection => talk.handle_connection(edit connection),
      talk.send_goodbye,
      background: hall.keep_time,
    )
    if not has_listened { tasks.quit(1) }
  }
}
