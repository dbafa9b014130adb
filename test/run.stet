// Plays a full game at each of many full tables, all at once, on the built server and real sockets.
// Tests of behavior, races and failures go in src/main.tests.
//
// This runs in an empty folder, with the program's path in PROGRAM and a free port in PORT.
import exec
import net
import settings
import tasks

const table_count = 80
const baths: [Str] = ["red", "blue", "red", "blue", "yellow"]

fn main() {
  program = Env.get("PROGRAM") else panic("PROGRAM isn't set")
  port = settings.port("PORT") else panic("PORT isn't set")
  command = exec.any_program(program, ["--listen", "127.0.0.1:{port}"])
  :started(server) = exec.start(command, exec.Start { output: :pipe, error: :inherit })
    else panic("the server didn't start")
  if Exec.stream(server, :output)?.next() is none { panic("the server didn't start") }

  _ = tasks.map_index(table_count, number => play_at("table{number}", port))
  if exec.stop(server, :term, 10s) is not :exited(0) { panic("the server didn't stop cleanly") }
}

fn play_at(table_name: Str, port: net.Port) {
  var players = List<net.Conn>()
  for seat in 0..5 {
    player = net.connect("127.0.0.1", port)
    send(player, "join p{seat} {table_name}")
    _ = read_until(player, "p{seat} sits down")
    players.push(player)
  }

  send(players[0], "start")
  for dyer, dye in baths {
    for seat, player in players {
      _ = read_until(player, "> Bind in secret")

      // Each player keeps a stripe of their own width white.
      if dyer == 0 { send(player, "tie a-f 3-{3 + seat}") }
      send(player, "ready")
    }

    _ = read_until(players[dyer], "> Your turn")
    send(players[dyer], "dye {dye}")
  }

  for player in players {
    _ = read_until(player, "> The cords are off")
    send(player, "slide f right 2\nready")
  }

  for player in players {
    results = read_until(player, "Scores: ")
    for width in 1..=5 {
      strand = "  a --|{".".repeat(4 * width)}{"#".repeat(4 * (12 - width))}|--"
      if results.count(strand) != 1 { panic("a cloth is missing at {table_name}") }
    }
  }
}

fn send(player: net.Conn, line: Str) { player.add("{line}\n".bytes) }

// The server sends nothing after a prompt until the game moves on, so no later prompt is lost.
fn read_until(player: net.Conn, marker: Str) -> Text {
  var text = ""
  while not text.contains(marker) {
    text.add((player.next() else panic("the server never sent {marker}")).utf8_lossy())
  }

  text
}
