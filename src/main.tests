// Starting and stopping the whole server, and its options. The tests of each rule are in scenes/.
import server/scenarios { checkpoint, close, run_command, send_sigterm, start, wait }
import ./helpers { key_in, without_own_key }
import ./scenes/client { receive, send }
import ./scenes/script { start_game, two_players }

// Runs the real main on a simulated network and clock, so a wait takes no time and a race can be
// repeated. With no turn time, the server uses its default of five minutes.
pub fn with_server(turn_time: Str? = none, scenario: fn()) {
  var settings: List<Str> = ["--listen", "127.0.0.1:8090", "--seed", "1"]
  if turn_time is some(time) { settings += ["--turn-time", time] }
  scenarios.run(main, settings: settings, scenario)
}

test "a turn time has to be at least a second" with scenarios {
  with_server(turn_time: "1s", () => {
    expect start_game(two_players).heard_by("ann").contains("You have 1s for each step.")

    refused = run_command("--listen 127.0.0.1:8091 --turn-time 999ms")
    expect refused.exit_code == 2 and refused.stderr.contains("has to be at least 1s")
  })
}

test "the exit code is 2 with no address, and 1 if the port is in use" with scenarios {
  with_server(() => {
    expect run_command("").exit_code == 2
    expect run_command("--listen 127.0.0.1:{scenarios.port}").exit_code == 1
  })
}

test "a shutdown tells the players, and doesn't wait for them" with scenarios {
  with_server(() => {
    _ = send("ann", "join ann")
    since = checkpoint()
    send_sigterm()
    expect receive("ann") == "! The server is shutting down.\n"
    expect since.exit_codes() == [0]
  })
}

// Starts a game at a new table, and returns the motifs on offer with their prized colors.
fn offer_at(table_name: Str) -> Text {
  game = start_game(["{table_name}1", "{table_name}2"], table_name: table_name)
  game.heard_by("{table_name}1").split_text("\n\n").get(1) else panic("the game didn't start")
}

test "a seed deals the same motifs after a dyer has run out of time" with scenarios {
  with_server(() => {
    _ = offer_at("attic")
    offer = offer_at("loft")
    expect offer.starts_with("Motifs on offer")

    send_sigterm()
    start([])
    _ = offer_at("shed")
    _ = send("shed1", "ready")
    wait(11m)
    expect receive("shed2").contains("shed1 has run out of time.\nshed1 chooses ")
    expect offer_at("barn") == offer
  })
}

test "a seed deals the motifs that it always has, but never the same key" with scenarios {
  with_server(() => {
    first = start_game(two_players).heard_by("ann")
    send_sigterm()
    close("ann")
    close("bob")
    start([])
    second = start_game(two_players).heard_by("ann")
    expect key_in(first) != key_in(second)
    expect without_own_key(first) == without_own_key(second)
    expect first.contains("""
      chevron 3     eye 5         hourglass 5   hook 5        arrow 6
        red 6         yellow 10     orange 10     purple 10     blue 12
      """)
  })
}
