// Tests of the whole server, through its connections.
import fake_net
import net
import tasks
import server/scenarios { checkpoint, close, send_sigterm, start, wait }
import ./helpers { key_in, without_own_key }
import ./scenes/client { come_and_go, dial, hang_up, read_until, receive, rejoin, send }
import ./scenes/messages {
  cut_off, invitation, no_chart, no_such_key, not_at_table, still_secret, your_turn,
}
import ./scenes/script {
  block_bob, four_baths, heard_by, on_time, play, sit_down, six_baths, start_game, steps_of,
  three_players, two_players,
}

// Runs the real main on a simulated network and clock, so a wait takes no time and a race can be
// repeated. With no turn time, the server uses its default of five minutes.
pub fn with_server(turn_time: Str? = none, scenario: fn()) {
  var settings: List<Str> = ["--listen", "127.0.0.1:8090", "--seed", "1"]
  if turn_time is some(time) { settings += ["--turn-time", time] }
  scenarios.run(main, settings: settings, scenario)
}

test "a shutdown tells the players, and doesn't wait for them" with scenarios {
  with_server(() => {
    _ = send("ann", "join ann")
    since = checkpoint()
    send_sigterm()
    expect receive("ann") == "! The server is shutting down.\n"
    expect since.exit_codes() == [0]
  })
}

// Starts a game at a new table, and returns the motifs on offer with their prized colors.
fn offer_at(table_name: Str) -> Text {
  game = start_game(["{table_name}1", "{table_name}2"], table_name: table_name)
  game.heard_by("{table_name}1").split_text("\n\n").get(1) else panic("the game didn't start")
}

test "a seed deals the same motifs after a dyer has run out of time" with scenarios {
  with_server(() => {
    _ = offer_at("attic")
    offer = offer_at("loft")
    expect offer.starts_with("Motifs on offer")

    send_sigterm()
    start([])
    _ = offer_at("shed")
    _ = send("shed1", "ready")
    wait(11m)
    expect receive("shed2").contains("shed1 has run out of time.\nshed1 chooses ")
    expect offer_at("barn") == offer
  })
}

test "a player who stops reading delays nobody, and loses their seat" with scenarios {
  with_server(() => {
    block_bob()
    expect heard_by("ann", "ann start; ann ready").ends_with("Waiting for bob.\n")
    wait(1m)
    expect receive("ann") == "bob is cut off. Their seat is kept for 300s.\n"
    wait(5m)
    expect receive("ann").ends_with("bob has left. At table main: ann.\n{your_turn}")
    heard = heard_by("ann", "{on_time(["ann"], four_baths)}; ann ready")
    expect heard.contains("Scores: ann 0.")
  })
}

test "a player who falls too far behind is told so, and loses their seat" with scenarios {
  with_server(() => {
    table_name = "t".repeat(16)
    _ = send("bob", "join bob {table_name}")

    // Bob reads nothing while a crowd comes and goes, too fast for his connection to time out.
    _ = tasks.map_index(4, lane => {
      come_and_go("join visitor{lane} {table_name}\nquit", "Goodbye.", 45s)
    })

    expect receive("bob").ends_with("! You fell too far behind. Goodbye.\n")
    expect send("cy", "join cy {table_name}").contains("At table {table_name}: cy.")
  })
}

test "a seed deals the motifs that it always has, but never the same key" with scenarios {
  with_server(() => {
    first = start_game(two_players).heard_by("ann")
    send_sigterm()
    close("ann")
    close("bob")
    start([])
    second = start_game(two_players).heard_by("ann")
    expect key_in(first) != key_in(second)
    expect without_own_key(first) == without_own_key(second)
    expect first.contains("""
      chevron 3     eye 5         hourglass 5   hook 5        arrow 6
        red 6         yellow 10     orange 10     purple 10     blue 12
      """)
  })
}

// Ann makes a white chevron, and Bob a red one. All that's left is for Ann to be ready.
const chevron_game = """
  ann tie a-c 5-6; ann ready; bob ready; ann dye red
  bob tie d-f 9-10; ann ready; bob ready; bob dye yellow
  ann ready; bob ready; ann dye red
  ann ready; bob ready; bob dye yellow
  ann slide b right 1; bob slide e right 1; bob ready
  """

test "during a game, a player's own chart shows their threads as they stand" with scenarios {
  with_server(() => {
    start_game(two_players, "ann tie a-c 5-6")
    expect send("ann", "look ann") == """
      ann's threads score 0:
                1  2 | 3  4  5  6  7  8  9 10 11 12 13 14 |15 16
        a       .  . | .  . [.][.] .  .  .  .  .  .  .  . | .  .
        b       .  . | .  . [.][.] .  .  .  .  .  .  .  . | .  .
        c       .  . | .  . [.][.] .  .  .  .  .  .  .  . | .  .
        d       .  . | .  .  .  .  .  .  .  .  .  .  .  . | .  .
        e       .  . | .  .  .  .  .  .  .  .  .  .  .  . | .  .
        f       .  . | .  .  .  .  .  .  .  .  .  .  .  . | .  .

      """
    expect receive("bob") == ""

    play("{on_time(two_players, four_baths)}; ann slide b right 1")
    chart = send("ann", "look ann")
    expect chart.starts_with("ann's threads score 3:\n")
    expect chart.ends_with("\n   3 for the white chevron at a-c 5-7\n")
  })
}

test "another player's chart is refused at every step of a game" with scenarios {
  with_server(() => {
    start_game(two_players)
    for step in steps_of(chevron_game) {
      play("{step}; ann look; bob look")
      for (reader, weaver) in [("ann", "bob"), ("bob", "ann")] {
        expect send(reader, "look {weaver}") == still_secret
        expect receive(weaver) == ""
      }
    }

    expect send("ann", "look cy") == not_at_table
  })
}

test "nobody has a chart before their first game" with scenarios {
  with_server(() => {
    sit_down(two_players)
    for name in two_players { expect send("ann", "look {name}") == no_chart }
  })
}

test "a chart is only for a seated player, and a name at their own table" with scenarios {
  with_server(() => {
    start_game(two_players, "{chevron_game}; ann ready")
    expect send("dee", "look bob").ends_with("\n! Sit down first. Type: join NAME\n")
    expect send("dee", "join dee loft").starts_with("dee sits down.")
    for name in ["bob", "nobody"] { expect send("dee", "look {name}") == not_at_table }
    for name in ["dee", "you"] { expect send("ann", "look {name}") == not_at_table }
    for line in ["look ann bob", "look b!"] {
      expect send("ann", line)
        == "! Type: look, or look NAME. A name is 1 to 16 letters or digits.\n"
    }

    expect receive("bob") == ""
  })
}

const bobs_chart = """
  bob's threads score 6:
            1  2 | 3  4  5  6  7  8  9 10 11 12 13 14 |15 16
    a       O  O | O  O  O  O  O  O  O  O  O  O  O  O | O  O
    b       O  O | O  O  O  O  O  O  O  O  O  O  O  O | O  O
    c       O  O | O  O  O  O  O  O  O  O  O  O  O  O | O  O
    d       O  O | O  O  O  O  O  O  R  R  O  O  O  O | O  O
    e          O | O  O  O  O  O  O  O  R  R  O  O  O | O  O  O
    f       O  O | O  O  O  O  O  O  R  R  O  O  O  O | O  O
     6 for the red chevron at d-f 9-11, in the prized color

  """

test "after a game, everyone is shown the same charts, and nobody else hears" with scenarios {
  with_server(() => {
    start_game(two_players, "{chevron_game}; ann ready")
    expect send("ann", "look BOB") == bobs_chart
    expect receive("bob") == ""

    chart = send("ann", "look ann")
    expect send("bob", "look ann") == chart
    expect chart.starts_with("ann's threads score 3:\n")
    expect chart.contains("\n  b          O | O  O  O  .  .  O  O  O  O  O  O  O | O  O  O\n")
    expect chart.ends_with("\n   3 for the white chevron at a-c 5-7\n")
    expect send("ann", "look") == "At table main: bob, ann.\n{invitation}"
  })
}

test "a newcomer may see a chart, but has none, even with a name that did" with scenarios {
  with_server(() => {
    start_game(two_players, "{chevron_game}; ann ready; cy join cy")
    expect send("cy", "look bob") == bobs_chart
    expect send("ann", "look cy") == no_chart

    if each(true, false) { _ = send("bob", "quit") } else { close("bob") }
    expect receive("ann").starts_with("bob has left.")
    expect send("ann", "look bob") == not_at_table

    play("namesake join bob; ann look")
    for name in ["ann", "namesake"] { expect send(name, "look bob") == no_chart }
  })
}

test "a chart outlasts being away, a refused start and coming back" with scenarios {
  with_server(() => {
    key = start_game(two_players, chevron_game).key_of("bob")
    close("bob")
    expect receive("ann").starts_with("bob is cut off.")
    expect send("ann", "look bob") == still_secret

    expect send("ann", "ready").contains("The cloths are woven.")
    expect send("ann", "look bob") == bobs_chart
    expect send("ann", "start") == "! A game needs at least two players who aren't away.\n"
    expect send("ann", "look bob") == bobs_chart
    expect rejoin("bob", key).starts_with("Welcome back, bob.")
    expect send("bob", "look bob") == bobs_chart
  })
}

// The chart of six level threads of one color.
fn plain_chart(name: Str, symbol: Str) -> Text {
  row = "       _  _ | _  _  _  _  _  _  _  _  _  _  _  _ | _  _".replace("_", symbol)
  threads = "abcdef".char_list().map(letter => "  {letter}{row}\n")
  "{name}'s threads score 0:\n{bobs_chart.lines()[1]}\n{threads.join("")}"
}

test "the next game's threads take the place of the last game's" with scenarios {
  with_server(() => {
    start_game(two_players, "{chevron_game}; ann ready; ann start")
    expect send("ann", "look ann") == plain_chart("ann", ".")
    expect send("ann", "look bob") == still_secret

    baths = on_time(two_players, ["blue", "yellow", "blue", "yellow"])
    play("{baths}; ann ready; bob ready")
    expect send("ann", "look bob") == plain_chart("bob", "G")
  })
}

test "a player who looks just as the next game starts never sees its ties" with scenarios {
  with_server(() => {
    start_game(two_players, "{chevron_game}; ann ready")
    steps = [("ann", "look bob"), ("bob", "start\ntie a 1")]
    heard = simulate(only: [], () => tasks.map(steps, ((name, line)) => send(name, line)))
    told = heard[0] + receive("ann")
    expect told.starts_with(bobs_chart) != told.ends_with(still_secret)
    expect not told.contains("[.]")
  })
}

// How many bytes Ann reads every 10 ms, and for how long someone comes and goes.
const floods = [(1250, 3s), (100, 10s)]

test "a stranger who keeps coming and going can't put a player out of her seat" with scenarios {
  (pace, time) = each(floods)
  with_server(turn_time: "1m", () => {
    ann = dial("join ann")
    key = key_in(read_until(ann, "Waiting for another player."))
    _ = tasks.all(
      () => read_until(ann, "\nAt table main: ann.\n", pace),
      () => {
        come_and_go("join eve\nquit", "Goodbye.", time)
        ann.add("look\n".bytes)
      },
    )

    expect send("visitor", "join ann").contains("! Someone at that table has that name.")
    expect rejoin("visitor", key).starts_with("Welcome back, ann.")
  })
}

test "an opponent who keeps dropping and coming back cuts off nobody" with scenarios {
  (pace, time) = each(floods)
  with_server(turn_time: "1m", () => {
    ann = dial("join ann")
    _ = read_until(ann, "ann sits down.")
    bobs_key = key_in(send("bob", "join bob"))
    mals_key = key_in(send("mal", "join mal\nstart"))
    ann.add("tie a-c 5-6\n".bytes)
    _ = read_until(ann, "Cords: (1) a-c 5-6")
    for name in ["bob", "mal"] { close(name) }

    _ = tasks.all(
      () => read_until(ann, "Cords: (1) a-c 5-6", pace),
      () => {
        come_and_go("rejoin {mals_key}", "Welcome back, mal.", time)
        ann.add("look\n".bytes)
      },
      () => {
        _ = tasks.sleep(1.5s)
        _ = read_until(dial("rejoin {bobs_key}"), "Welcome back, bob.")
      },
    )

    wait(5s)
    expect rejoin("mal", mals_key).starts_with("Welcome back, mal.")
  })
}

// Someone who keeps leaving and coming back: by their key while it works, or else by joining.
data Rover { quits: Bool, waits_for_answer: Bool, has_own_address: Bool, pause_ms: Pause }
type Pause = Int where 0 <= it <= 300
type Crowd = List<Rover> where 1 <= it.size <= 6

// The longest names make the most news.
fn long_name(name: Str) -> Text { name.pad_end(16).replace(" ", "x") }

fn Rover.join_line(number: Int) -> Text { "join {long_name("p{number}")} {long_name("t")}" }

fn Rover.roam(self, number: Int, first_key: Text?, time: Duration) {
  if @has_own_address { fake_net.at("10.0.1.{number}") }
  var key = copy first_key
  until = Clock.monotonic() + time
  while Clock.monotonic() < until {
    line = if key is some(known) { "rejoin {known}" } else { Rover.join_line(number) }
    connection = dial(if @quits { "{line}\nquit" } else { line })
    _ = Net.shutdown(connection)
    if @waits_for_answer {
      var heard = ""
      while connection.next() is some(bytes) { heard.add(bytes.utf8_lossy()) }
      if heard.contains(no_such_key) { key = none }
      if heard.contains("type: rejoin ") { key = key_in(heard) }
    }

    _ = Net.close(connection)
    _ = tasks.sleep((5 + @pause_ms) * 1ms)
  }
}

test "whoever comes and goes, a player who reads 10 kB/s keeps up, and others can come back" (
  crowd: Crowd,
  is_playing: Bool,
) with scenarios {
  with_server(() => {
    ann = dial("join {long_name("ann")} {long_name("t")}")
    _ = read_until(ann, "sits down.")
    bobs_key = key_in(send("bob", "join {long_name("bob")} {long_name("t")}"))
    var keys = List<Text>()
    if is_playing {
      keys = List.filled_by(3, number => key_in(send("p{number}", Rover.join_line(number))))
      _ = send("bob", "start")
    }

    (answered_at, asked_at, _) = tasks.all(
      () => {
        _ = read_until(ann, not_at_table, pace: 100)
        Clock.monotonic()
      },
      () => {
        _ = tasks.map_index(crowd.size, at => crowd[at].roam(at, keys.get(at), 10s))
        ann.add("look nobody\n".bytes)
        Clock.monotonic()
      },
      () => {
        _ = tasks.sleep(5s)
        read_until(dial("rejoin {bobs_key}"), "Welcome back")
      },
    )

    expect answered_at - asked_at < 1s
  })
}

fn time_to_visit(table_name: Str) -> Duration {
  began = Clock.monotonic()
  _ = read_until(dial("join eve {table_name}\nquit"), "Goodbye.")
  Clock.monotonic() - began
}

test "only an arrival after a table's twentieth in five seconds has to wait" with scenarios {
  with_server(() => {
    ann = dial("join ann")
    _ = read_until(ann, "sits down.")
    for _ in 0..19 { expect time_to_visit("main") < 50ms }
    expect 250ms <= time_to_visit("main") < 300ms
    expect time_to_visit("loft") < 50ms
    wait(5s)
    expect time_to_visit("main") < 50ms
  })
}

// Starts a game of two, and drops both connections. Returns their keys.
fn abandon_game(table_name: Str) -> List<Text> {
  var players = List<net.Conn>(), keys = List<Text>()
  for name in two_players {
    player = dial("join {name} {table_name}")
    keys.push(key_in(read_until(player, "type: rejoin ")))
    players.push(player)
  }

  players[0].add("start\n".bytes)
  for player in players { hang_up(player) }
  keys
}

// If the key opens a seat, this gives it up.
fn opens_seat(key: Str) -> Bool {
  read_until(dial("rejoin {key}\nquit"), "Goodbye.").contains("Welcome back")
}

test "one address has 100 seats kept at most, and other players can still come back"
    with scenarios {
  with_server(turn_time: "1m", () => {
    key = start_game(two_players).key_of("bob")
    fake_net.at("10.0.1.1")
    games = List.filled_by(500, number => abandon_game("table{number}"))
    close("bob")
    expect receive("ann") == cut_off("bob")
    expect rejoin("bob", key).starts_with("Welcome back, bob.")
    for number, keys in games {
      for each_key in keys { expect opens_seat(each_key) == (number < 50) }
    }
  })
}

test "a seat counts against its address until it's no longer kept" with scenarios {
  with_server(turn_time: "1m", () => {
    key = start_game(three_players).key_of("cy")
    play("{on_time(three_players, six_baths)}; cy ready")
    close("cy")
    expect heard_by("ann", "ann ready; bob ready").contains("The cloths are woven.")

    // With Cy's, that makes 100.
    games = List.filled_by(50, number => abandon_game("table{number}"))
    expect not opens_seat(games[49][1])

    expect send("ann", "start").starts_with("cy has left.")
    expect abandon_game("attic").map(each_key => opens_seat(each_key)) == [true, false]
    expect opens_seat(games[49][0]) and not opens_seat(key)
  })
}

test "once ten addresses have 100 seats kept each, an eleventh has none" with scenarios {
  with_server(turn_time: "1m", () => {
    games = List.filled_by(501, number => {
      fake_net.at("10.0.1.{number / 50}")
      abandon_game("table{number}")
    })

    for number, keys in games {
      for key in keys { expect opens_seat(key) == (number < 500) }
    }
  })
}

// With few addresses, steps often meet the same one.
type Office = north | south | east
type Count = Int where 0 <= it <= 70

type Outage =
  | games_are_abandoned(Office, Count)
  | players_return_and_drop_again(Office, Count)
  | players_return_and_quit(Count)
  | seats_run_out

type Outages = List<Outage> where it.size <= 8

fn Office.address(self) -> Text { "10.0.1.{Int(self)}" }

test "a seat is kept just when the address that dropped it has fewer than 100" (outages: Outages)
    with scenarios {
  with_server(turn_time: "1m", () => {
    var kept = List<(Text, Office)>(), lost = List<Text>()
    for step, outage in outages {
      match outage {
        :games_are_abandoned(office, count) => for number in 0..count {
          fake_net.at(office.address())
          for key in abandon_game("t{step}x{number}") {
            note_drop(key, office, edit kept, edit lost)
          }
        }
        :players_return_and_drop_again(office, count) => for _ in 0..min(count, kept.size) {
          (key, _) = kept.remove(0)
          fake_net.at(office.address())
          player = dial("rejoin {key}")
          _ = read_until(player, "Welcome back")
          hang_up(player)
          note_drop(key, office, edit kept, edit lost)
        }
        :players_return_and_quit(count) => for _ in 0..min(count, kept.size) {
          expect opens_seat(kept.remove(0).0)
        }
        :seats_run_out => {
          wait(62s)
          lost += kept.map(((key, _)) => key)
          kept = []
        }
      }
    }

    for key in lost { expect not opens_seat(key) }
    for (key, _) in kept { expect opens_seat(key) }
  })
}

fn note_drop(key: Str, office: Office, edit kept: List<(Text, Office)>, edit lost: List<Text>) {
  if kept.count(((_, each)) => each == office) < 100 {
    kept.push((key, office))
  } else {
    lost.push(key)
  }
}
