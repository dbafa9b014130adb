// The limits on seats that are kept for away players: 100 for an address, and 1,000 in all.
import fake_net
import net
import server/scenarios { close, wait }
import ../helpers { key_in }
import ../main { with_server }
import ./client { dial, hang_up, read_until, receive, rejoin, send }
import ./messages { cut_off }
import ./script { heard_by, on_time, play, six_baths, start_game, three_players, two_players }

// Starts a game of two, and drops both connections. Returns their keys.
fn abandon_game(table_name: Str) -> List<Text> {
  var players = List<net.Conn>(), keys = List<Text>()
  for name in two_players {
    player = dial("join {name} {table_name}")
    keys.push(key_in(read_until(player, "type: rejoin ")))
    players.push(player)
  }

  players[0].add("start\n".bytes)
  for player in players { hang_up(player) }
  keys
}

// If the key opens a seat, this gives it up.
fn opens_seat(key: Str) -> Bool {
  read_until(dial("rejoin {key}\nquit"), "Goodbye.").contains("Welcome back")
}

test "one address has 100 seats kept at most, and other players can still come back"
    with scenarios {
  with_server(turn_time: "1m", () => {
    key = start_game(two_players).key_of("bob")
    fake_net.at("10.0.1.1")
    games = List.filled_by(500, number => abandon_game("table{number}"))
    close("bob")
    expect receive("ann") == cut_off("bob")
    expect rejoin("bob", key).starts_with("Welcome back, bob.")
    for number, keys in games {
      for each_key in keys { expect opens_seat(each_key) == (number < 50) }
    }
  })
}

test "a seat counts against its address until it's no longer kept" with scenarios {
  with_server(turn_time: "1m", () => {
    key = start_game(three_players).key_of("cy")
    play("{on_time(three_players, six_baths)}; cy ready")
    close("cy")
    expect heard_by("ann", "ann ready; bob ready").contains("The cloths are woven.")

    // With Cy's, that makes 100.
    games = List.filled_by(50, number => abandon_game("table{number}"))
    expect not opens_seat(games[49][1])

    expect send("ann", "start").starts_with("cy has left.")
    expect abandon_game("attic").map(each_key => opens_seat(each_key)) == [true, false]
    expect opens_seat(games[49][0]) and not opens_seat(key)
  })
}

test "once ten addresses have 100 seats kept each, an eleventh has none" with scenarios {
  with_server(turn_time: "1m", () => {
    games = List.filled_by(501, number => {
      fake_net.at("10.0.1.{number / 50}")
      abandon_game("table{number}")
    })

    for number, keys in games {
      for key in keys { expect opens_seat(key) == (number < 500) }
    }
  })
}

// With few addresses, steps often meet the same one.
type Office = north | south | east
type Count = Int where 0 <= it <= 70

type Outage =
  | games_are_abandoned(Office, Count)
  | players_return_and_drop_again(Office, Count)
  | players_return_and_quit(Count)
  | seats_run_out

type Outages = List<Outage> where it.size <= 8

fn Office.address(self) -> Text { "10.0.1.{Int(self)}" }

fn note_drop(key: Str, office: Office, edit kept: List<(Text, Office)>, edit lost: List<Text>) {
  if kept.count(((_, each)) => each == office) < 100 {
    kept.push((key, office))
  } else {
    lost.push(key)
  }
}

test "a seat is kept just when the address that dropped it has fewer than 100" (outages: Outages)
    with scenarios {
  with_server(turn_time: "1m", () => {
    var kept = List<(Text, Office)>(), lost = List<Text>()
    for step, outage in outages {
      match outage {
        :games_are_abandoned(office, count) => for number in 0..count {
          fake_net.at(office.address())
          for key in abandon_game("t{step}x{number}") {
            note_drop(key, office, edit kept, edit lost)
          }
        }
        :players_return_and_drop_again(office, count) => for _ in 0..min(count, kept.size) {
          (key, _) = kept.remove(0)
          fake_net.at(office.address())
          player = dial("rejoin {key}")
          _ = read_until(player, "Welcome back")
          hang_up(player)
          note_drop(key, office, edit kept, edit lost)
        }
        :players_return_and_quit(count) => for _ in 0..min(count, kept.size) {
          expect opens_seat(kept.remove(0).0)
        }
        :seats_run_out => {
          wait(62s)
          lost += kept.map(((key, _)) => key)
          kept = []
        }
      }
    }

    for key in lost { expect not opens_seat(key) }
    for (key, _) in kept { expect opens_seat(key) }
  })
}
