// Running out of time: the clock moves for a late player, warns them, and next time takes their
// seat.
import server/scenarios { close, wait, write_bytes }
import ../main { with_server }
import ./client { last_words, receive, send }
import ./messages { lost_to_clock, warning, your_turn }
import ./script {
  block_bob, four_baths, heard_by, on_time, play, sit_down, six_baths, start_game, three_players,
  two_players,
}

test "a late player keeps their ties, and a late dyer's bath is drawn" with scenarios {
  with_server(() => {
    start_game(two_players, "bob tie a 1")
    wait(4m)
    play("ann ready; bob tie a 2")  // Moves within a step don't buy more time.
    wait(50s)
    expect receive("ann") == ""
    wait(15s)
    late = "bob has run out of time.\nbob is ready.\n"
    expect receive("ann") == "{late}{your_turn}"
    expect receive("bob") == "{late}Waiting for ann to choose the bath.\n{warning}"

    wait(4m)
    expect receive("bob") == ""
    wait(1m)
    heard = receive("bob")
    expect heard.starts_with("ann has run out of time.\nann chooses ")
    expect heard.contains("  a      [.][.]|") and not heard.contains(warning)
    expect receive("ann").ends_with(warning)
  })
}

test "nothing that's typed during a step, and nobody's leaving, puts off its end" with scenarios {
  with_server(() => {
    start_game(three_players, "bob ready")
    wait(4m)
    play("ann start; ann look; ann dye red; ann knit; bob ready; dee join dee; cy quit")
    wait(65s)
    expect receive("bob").starts_with("ann has run out of time.")
  })
}

test "every table is kept to time, in its second game too" with scenarios {
  with_server(turn_time: "1m", () => {
    tables = ["attic", "loft", "shed"]
    players: [Str] = ["attic1", "attic2", "loft1", "loft2", "shed1", "shed2"]
    for name in tables { sit_down(["{name}1", "{name}2"], table_name: name) }
    for _ in 0..2 {
      for name in tables { _ = send("{name}1", "start") }
      wait(55s)
      for name in tables { expect not receive("{name}2").contains("out of time") }
      wait(10s)
      for name in tables { expect receive("{name}2").count("has run out of time.") == 2 }
      play(on_time(players, four_baths))
      wait(1m)
      for name in tables { expect receive("{name}2").contains("The cloths are woven.") }
      wait(3m)
    }
  })
}

test "a game ends even if nobody moves, and then the table is free" with scenarios {
  with_server(() => {
    start_game(two_players)
    wait(5m + 5s)
    for name in two_players { expect receive(name).ends_with(warning) }

    wait(5m)
    expect last_words("ann") == lost_to_clock
    expect receive("bob").ends_with(your_turn)
    wait(5m)
    expect last_words("bob") == lost_to_clock

    expect send("cy", "join cy").contains("At table main: cy.")
    wait(1h)
    expect receive("cy") == ""
  })
}

// Bob is late twice, and types these lines during the second tying. Returns what Ann is sent from
// then on, up to the next bath.
fn heard_as_bob_goes(lines: [Str]) -> Text {
  start_game(two_players, "ann ready")
  wait(5m)
  expect receive("bob").ends_with(warning)
  expect not heard_by("ann", "ann dye red; ann ready").contains(warning)

  // The second tying began a little over a second ago.
  _ = write_bytes("bob", lines.map(line => "{line}\n").join(""), 1s)
  wait(5m - 5s)
  expect receive("ann") == ""
  wait(5s)
  expect last_words("bob") == lost_to_clock
  receive("ann")
}

test "a player who is late twice in a row loses their seat, and the game goes on" with scenarios {
  with_server(() => {
    heard = heard_as_bob_goes([])
    expect heard.starts_with("bob has run out of time.\nbob has left. At table main: ann.\n")
    expect heard.ends_with("> Your turn to choose the bath: dye yellow or blue\n")
    expect send("ann", "look").contains("Baths: red (ann) (ann) (ann)\n")

    ending = heard_by("ann", "ann dye blue; {on_time(["ann"], ["red", "blue"])}; ann ready")
    expect ending.count("'s cloth") == 1 and ending.contains("Scores: ann 0. ann wins!")
  })
}

test "secret moves, other commands and refusals don't save a seat" with scenarios {
  with_server(() => {
    heard = heard_as_bob_goes([])
    _ = send("ann", "quit")
    expect heard_as_bob_goes(["tie a-c 5-6", "untie 1", "look", "dye blue", "start"]) == heard
  })
}

test "a player who is never late twice in a row in one game keeps their seat" with scenarios {
  with_server(() => {
    start_game(two_players, "ann ready")
    wait(5m + 6s)
    expect receive("bob").ends_with(warning)

    play("ann dye red; ann ready; bob ready")
    wait(5m)
    heard = receive("bob")
    expect heard.starts_with("bob has run out of time.\nbob chooses ") and heard.ends_with(warning)

    // Whichever dye was drawn, red is open.
    play("ann ready; bob ready; ann dye red; ann ready")
    wait(5m)
    expect receive("bob").ends_with(warning)

    play("bob dye blue; ann ready")
    wait(5m)
    ending = receive("bob")
    expect ending.contains("Scores: ann 0, bob 0.") and not ending.contains(warning)

    play("ann start; ann ready")
    wait(5m)
    expect receive("bob").ends_with(warning)
    expect not receive("ann").contains("has left")
  })
}

test "a dyer who loses their seat has no bath drawn, and the next has the full time"
    with scenarios {
  with_server(() => {
    start_game(three_players, "bob ready; cy ready")
    wait(10m)
    expect last_words("ann").ends_with(warning + lost_to_clock)
    expect receive("bob").ends_with(your_turn)
    expect send("bob", "look").contains("Baths: (bob) (cy) (bob) (cy) (bob) (cy)\n")

    wait(4m + 50s)
    expect receive("bob") == ""
    wait(10s)
    expect receive("bob").starts_with("bob has run out of time.\nbob chooses ")
  })
}

test "a player who loses their seat at the last step isn't woven, wherever they sit"
    with scenarios {
  // Ann chooses the first bath, so if she stays she goes to the end of the line.
  (goer, stayer, line) = each(("ann", "bob", "bob, cy, ann"), ("bob", "ann", "cy, ann, bob"))
  with_server(() => {
    start_game(three_players, on_time(three_players, six_baths[..5]))
    play("{stayer} ready; cy ready")
    wait(5m)
    play("cy dye blue; cy ready")
    wait(5m)
    meanwhile = if goer == "bob" {
      "ann has run out of time.\nann is ready.\nWaiting for bob.\n"
    } else {
      ""
    }

    expect last_words(goer).ends_with("Waiting for ann, bob.\n{meanwhile}{lost_to_clock}")
    ending = receive(stayer)
    expect ending.count("'s cloth") == 2 and ending.contains("Scores: {stayer} 0, cy 0.")
    expect not ending.contains(warning)

    expect send("newcomer", "join {goer}").contains("At table main: {line}.")
    close(goer)
    expect receive("newcomer") == ""
    expect send("newcomer", "start").starts_with("{goer} starts the game.")
  })
}

test "a name is free at once, even if its old connection is stuck and ends later" with scenarios {
  with_server(turn_time: "5s", () => {
    block_bob()
    _ = send("ann", "start\nready")
    wait(6s)
    _ = send("ann", "dye red\nready")
    wait(6s)
    expect receive("ann").starts_with("bob has run out of time.\nbob has left.")
    play("ann dye blue; {on_time(["ann"], ["red", "blue"])}; ann ready")
    expect send("newcomer", "join bob").contains("At table main: ann, bob.")

    if each(false, true) {
      expect send("bob", "start\nquit").ends_with(lost_to_clock)
      close("bob")
    }

    wait(2m)
    expect receive("newcomer") == ""
    expect send("newcomer", "look").starts_with("At table main: ann, bob.")
  })
}
