// Plays a full game at each of many full tables, all at once, on the built server and real sockets.
// Then it has everyone walk away from as many tables, until they've all lost their seats. Last, it
// cuts off more players than the server keeps seats for, and has them all try to come back.
// Tests of behavior, races and failures go in src/scenes/.
//
// This runs in an empty folder, with the program's path in PROGRAM and a free port in PORT.
import exec
import net
import settings
import sockets { Sockets }
import tasks

const table_count = 80
const baths: [Str] = ["red", "blue", "red", "blue", "yellow"]

const addresses: [net.Host] = [
  "127.0.0.1", "127.0.0.2", "127.0.0.3", "127.0.0.4", "127.0.0.5", "127.0.0.6", "127.0.0.7",
  "127.0.0.8", "127.0.0.9", "127.0.0.10", "127.0.0.11",
]

fn main() {
  port = settings.port("PORT") else panic("PORT isn't set")
  with_server(port, "5m", () => {
    _ = tasks.map_index(table_count, number => play_at("table{number}", port))
  })

  with_server(port, "1s", () => {
    _ = tasks.map_index(table_count, number => walk_away_from("table{number}", port))
  })

  with_server(port, "5m", () => {
    if seats_kept(201, address_count: 11, port) != 1000 {
      panic("1,000 of the 1,005 seats should be kept")
    }

    if seats_kept(201, address_count: 1, port) != 100 {
      panic("100 seats should be kept for one address")
    }
  })
}

// Cuts off everyone at this many tables, and counts those who can come back. They then quit.
fn seats_kept(tables: Int, address_count: Int, port: net.Port) -> Int {
  keys = tasks.map_index(tables, max_tasks: 20, number => {
    drop_from("table{number}", addresses[number % address_count], port)
  })

  tasks
    .map(keys.join([]), max_tasks: 20, key => is_welcomed_back(key, port))
    .count(is_back => is_back)
}

fn with_server<E>(port: net.Port, turn_time: Str, run: fn() fails E) {
  program = Env.get("PROGRAM") else panic("PROGRAM isn't set")
  command = exec.any_program(program, ["--listen", "127.0.0.1:{port}", "--turn-time", turn_time])
  :started(server) = exec.start(command, exec.Start { output: :pipe, error: :inherit })
    else panic("the server didn't start")
  if Exec.stream(server, :output)?.next() is none { panic("the server didn't start") }

  run()
  if exec.stop(server, :term, 10s) is not :exited(0) { panic("the server didn't stop cleanly") }
}

fn sit_down(
  name: Str,
  table_name: Str,
  port: net.Port,
  address: net.Host = "127.0.0.1",
) -> net.Conn {
  :ok(player) = Sockets.open(:ipv4) else panic("there's no socket")
  if Sockets.bind(player, address, 0) is not :done { panic("{address} can't be used") }
  if Sockets.connect(player, "127.0.0.1", port) is not :connected { panic("the server is gone") }
  send(player, "join {name} {table_name}")
  _ = read_until(player, "{name} sits down")
  player
}

fn fill_table(table_name: Str, port: net.Port, address: net.Host = "127.0.0.1") -> List<net.Conn> {
  var players = List<net.Conn>()
  for position in 0..5 {
    players.push(sit_down("p{position}", table_name, port, address))
  }

  players
}

fn play_at(table_name: Str, port: net.Port) {
  players = fill_table(table_name, port)
  send(players[0], "start")
  for dyer, dye in baths {
    for position, player in players {
      _ = read_until(player, "> Bind in secret")

      // Each player keeps a stripe of their own width white.
      if dyer == 0 { send(player, "tie a-f 3-{3 + position}") }
      send(player, "ready")
    }

    _ = read_until(players[dyer], "> Your turn")
    send(players[dyer], "dye {dye}")
  }

  for player in players {
    _ = read_until(player, "> The cords are off")
    send(player, "slide f right 2\nready")
  }

  for player in players {
    results = read_until(player, "Scores: ")
    for width in 1..=5 {
      strand = "  a --|{".".repeat(4 * width)}{"#".repeat(4 * (12 - width))}|--"
      if results.count(strand) != 1 { panic("a cloth is missing at {table_name}") }

      send(player, "look p{width - 1}")
      row = "  a       #  # |{" . ".repeat(width)}{" # ".repeat(12 - width)}| #  #"
      if not read_until(player, "\n  f ").contains(row) {
        panic("a chart is wrong at {table_name}")
      }
    }
  }
}

fn walk_away_from(table_name: Str, port: net.Port) {
  var players = fill_table(table_name, port)
  _ = tasks.sleep(2.1s)
  visitor = sit_down("visitor", table_name, port)
  expect_last_line(players.remove(0), "a visitor needed your seat.\n")

  send(visitor, "start")
  players.push(visitor)
  for player in players {
    expect_last_line(player, "you ran out of time twice in a row.\n")
  }

  _ = sit_down("p1", table_name, port)
}

// Starts a game of five, and drops every connection. Returns their keys.
fn drop_from(table_name: Str, address: net.Host, port: net.Port) -> List<Text> {
  players = fill_table(table_name, port, address)
  send(players[0], "start")
  keys = players.map(player => {
    (_, game) = read_until(player, "> Bind in secret").cut_text("starts the game")
    key_and_rest = game?.cut_text("type: rejoin ").1 else panic("no key was sent")
    "{key_and_rest.cut('\n').0}"
  })

  // The server closes its own side once it has dealt with the drop.
  for player in players {
    _ = Net.shutdown(player)
    while player.next() is not none {}
  }

  keys
}

fn is_welcomed_back(key: Str, port: net.Port) -> Bool {
  player = net.connect("127.0.0.1", port)
  send(player, "rejoin {key}\nquit")
  read_until(player, "Goodbye.").contains("Welcome back")
}

fn expect_last_line(player: net.Conn, ending: Str) {
  _ = read_until(player, ending)
  if player.next() is not none { panic("the server sent more after {ending}") }
}

fn send(player: net.Conn, line: Str) { player.add("{line}\n".bytes) }

// The server sends nothing after a prompt until the game moves on, so no later prompt is lost.
fn read_until(player: net.Conn, marker: Str) -> Text {
  var text = ""
  while not text.contains(marker) {
    text.add((player.next() else panic("the server never sent {marker}")).utf8_lossy())
  }

  text
}
