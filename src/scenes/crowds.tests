// A rush of arrivals is slowed down, so only a player who stops reading falls too far behind.
import fake_net
import tasks
import server/scenarios { close, wait }
import ../helpers { key_in }
import ../main { with_server }
import ./client { dial, read_until, receive, rejoin, send }
import ./messages { no_such_key, not_at_table, taken_over, your_turn }
import ./script { block_bob, four_baths, heard_by, on_time }

// Sends the lines on one new connection after another, as fast as each gets its answer.
pub fn come_and_go(lines: Str, answer: Str, time: Duration) {
  until = Clock.monotonic() + time
  while Clock.monotonic() < until {
    connection = dial(lines)
    var heard = List<u8>()
    while not heard.contains(answer) { expect Net.read(connection, edit heard, 4096) is :ok(_) }
  }
}

fn time_to_visit(table_name: Str) -> Duration {
  began = Clock.monotonic()
  _ = read_until(dial("join eve {table_name}\nquit"), "Goodbye.")
  Clock.monotonic() - began
}

test "only an arrival after a table's twentieth in five seconds has to wait" with scenarios {
  with_server(() => {
    ann = dial("join ann")
    _ = read_until(ann, "sits down.")
    for _ in 0..19 { expect time_to_visit("main") < 50ms }
    expect 250ms <= time_to_visit("main") < 300ms
    expect time_to_visit("loft") < 50ms
    wait(5s)
    expect time_to_visit("main") < 50ms
  })
}

test "an arrival who is waiting is let go at once if their seat is taken over" with scenarios {
  with_server(() => {
    began = Clock.monotonic()
    ann = dial("join ann")
    key = key_in(read_until(ann, "type: rejoin "))
    for _ in 0..19 { _ = time_to_visit("main") }
    expect Clock.monotonic() - began < 1s

    second = dial("rejoin {key}")
    _ = tasks.sleep(50ms)
    asked = Clock.monotonic()
    third = dial("rejoin {key}")
    expect read_until(second, taken_over).ends_with(
      "Welcome back, ann.\nAt table main: ann.\nWaiting for another player.\n{taken_over}"
    )
    expect second.next() is none
    expect Clock.monotonic() - asked < 50ms

    _ = read_until(third, "Welcome back, ann.")
    expect 250ms <= Clock.monotonic() - asked < 300ms
  })
}

test "a player who stops reading delays nobody, and loses their seat" with scenarios {
  with_server(() => {
    block_bob()
    expect heard_by("ann", "ann start; ann ready").ends_with("Waiting for bob.\n")
    wait(1m)
    expect receive("ann") == "bob is cut off. Their seat is kept for 300s.\n"
    wait(5m)
    expect receive("ann").ends_with("bob has left. At table main: ann.\n{your_turn}")
    heard = heard_by("ann", "{on_time(["ann"], four_baths)}; ann ready")
    expect heard.contains("Scores: ann 0.")
  })
}

test "a player who falls too far behind is told so, and loses their seat" with scenarios {
  with_server(() => {
    table_name = "t".repeat(16)
    _ = send("bob", "join bob {table_name}")

    // Bob reads nothing while a crowd comes and goes, too fast for his connection to time out.
    _ = tasks.map_index(4, lane => {
      come_and_go("join visitor{lane} {table_name}\nquit", "Goodbye.", 45s)
    })

    expect receive("bob").ends_with("! You fell too far behind. Goodbye.\n")
    expect send("cy", "join cy {table_name}").contains("At table {table_name}: cy.")
  })
}

// How many bytes Ann reads every 10 ms, and for how long someone comes and goes.
const floods = [(1250, 3s), (100, 10s)]

test "a stranger who keeps coming and going can't put a player out of her seat" with scenarios {
  (pace, time) = each(floods)
  with_server(turn_time: "1m", () => {
    ann = dial("join ann")
    key = key_in(read_until(ann, "Waiting for another player."))
    _ = tasks.all(
      () => read_until(ann, "\nAt table main: ann.\n", pace),
      () => {
        come_and_go("join eve\nquit", "Goodbye.", time)
        ann.add("look\n".bytes)
      },
    )

    expect send("visitor", "join ann").contains("! Someone at that table has that name.")
    expect rejoin("visitor", key).starts_with("Welcome back, ann.")
  })
}

test "an opponent who keeps dropping and coming back cuts off nobody" with scenarios {
  (pace, time) = each(floods)
  with_server(turn_time: "1m", () => {
    ann = dial("join ann")
    _ = read_until(ann, "ann sits down.")
    bobs_key = key_in(send("bob", "join bob"))
    mals_key = key_in(send("mal", "join mal\nstart"))
    ann.add("tie a-c 5-6\n".bytes)
    _ = read_until(ann, "Cords: (1) a-c 5-6")
    for name in ["bob", "mal"] { close(name) }

    _ = tasks.all(
      () => read_until(ann, "Cords: (1) a-c 5-6", pace),
      () => {
        come_and_go("rejoin {mals_key}", "Welcome back, mal.", time)
        ann.add("look\n".bytes)
      },
      () => {
        _ = tasks.sleep(1.5s)
        _ = read_until(dial("rejoin {bobs_key}"), "Welcome back, bob.")
      },
    )

    wait(5s)
    expect rejoin("mal", mals_key).starts_with("Welcome back, mal.")
  })
}

// Someone who keeps leaving and coming back: by their key while it works, or else by joining.
data Rover { quits: Bool, waits_for_answer: Bool, has_own_address: Bool, pause_ms: Pause }
type Pause = Int where 0 <= it <= 300
type Crowd = List<Rover> where 1 <= it.size <= 6

// The longest names make the most news.
fn long_name(name: Str) -> Text { name.pad_end(16).replace(" ", "x") }

fn Rover.join_line(number: Int) -> Text { "join {long_name("p{number}")} {long_name("t")}" }

fn Rover.roam(self, number: Int, first_key: Text?, time: Duration) {
  if @has_own_address { fake_net.at("10.0.1.{number}") }
  var key = copy first_key
  until = Clock.monotonic() + time
  while Clock.monotonic() < until {
    line = if key is some(known) { "rejoin {known}" } else { Rover.join_line(number) }
    connection = dial(if @quits { "{line}\nquit" } else { line })
    _ = Net.shutdown(connection)
    if @waits_for_answer {
      var heard = ""
      while connection.next() is some(bytes) { heard.add(bytes.utf8_lossy()) }
      if heard.contains(no_such_key) { key = none }
      if heard.contains("type: rejoin ") { key = key_in(heard) }
    }

    _ = Net.close(connection)
    _ = tasks.sleep((5 + @pause_ms) * 1ms)
  }
}

test "whoever comes and goes, a player who reads 10 kB/s keeps up, and others can come back" (
  crowd: Crowd,
  is_playing: Bool,
) with scenarios {
  with_server(() => {
    ann = dial("join {long_name("ann")} {long_name("t")}")
    _ = read_until(ann, "sits down.")
    bobs_key = key_in(send("bob", "join {long_name("bob")} {long_name("t")}"))
    var keys = List<Text>()
    if is_playing {
      keys = List.filled_by(3, number => key_in(send("p{number}", Rover.join_line(number))))
      _ = send("bob", "start")
    }

    (answered_at, asked_at, _) = tasks.all(
      () => {
        _ = read_until(ann, not_at_table, pace: 100)
        Clock.monotonic()
      },
      () => {
        _ = tasks.map_index(crowd.size, at => crowd[at].roam(at, keys.get(at), 10s))
        ann.add("look nobody\n".bytes)
        Clock.monotonic()
      },
      () => {
        _ = tasks.sleep(5s)
        read_until(dial("rejoin {bobs_key}"), "Welcome back")
      },
    )

    expect answered_at - asked_at < 1s
  })
}
