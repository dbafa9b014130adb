// Being cut off during a game, and coming back in time or not.
import tasks
import server/scenarios { close, wait, write_bytes }
import ../helpers { key_in }
import ../main { with_server }
import ./client { last_words, receive, rejoin, send, wait_until }
import ./messages { cut_off, invitation, lost_to_clock, no_such_key, warning, your_turn }
import ./script {
  all_say, five_players, four_baths, heard_by, on_time, play, six_baths, start_game, three_players,
  two_players,
}

test "a player who is cut off comes back to their ties, and has been in the bath" with scenarios {
  with_server(turn_time: "1m", () => {
    key = start_game(two_players).key_of("bob")
    play("bob tie a-c 5-6; bob ready; ann look")
    close("bob")
    expect receive("ann") == cut_off("bob")
    expect not heard_by("ann", "ann ready; ann dye red").contains(key)

    view = rejoin("bob", key.upper_ascii())
    expect view == "Welcome back, bob.\n{send("bob", "look")}"
    expect view.contains("Cords: (1) a-c 5-6") and view.contains("for bath 2 of 4.\n> Bind")
    expect view.count("R  R | R  R [.][.] R  R  R  R  R  R  R  R | R  R") == 3
    expect view.count("R  R | R  R  R  R  R  R  R  R  R  R  R  R | R  R") == 3
    expect receive("ann") == "bob is back.\n"
  })
}

test "a player who is disconnected for an unfinished line may come back" with scenarios {
  with_server(turn_time: "1h", () => {
    key = start_game(two_players).key_of("bob")
    _ = write_bytes("bob", "rea", 1s)
    wait(11m)
    expect receive("ann") == "bob is cut off. Their seat is kept for 3600s.\n"
    expect rejoin("bob2", key).starts_with("Welcome back, bob.")
  })
}

test "an away player can be late, and leaves if they aren't back in time" with scenarios {
  with_server(turn_time: "1m", () => {
    game = start_game(three_players)
    key = game.key_of("bob")
    play("ann ready; cy ready")
    wait_until(game.started + 40s)
    close("bob")
    wait_until(game.started + 62s)
    expect receive("ann").starts_with("{cut_off("bob")}bob has run out of time.\nbob is ready.\n")

    wait_until(game.started + 70s)
    play("ann dye red; ann ready; cy ready")
    wait_until(game.started + 98s)
    expect receive("cy") == ""
    wait_until(game.started + 102s)
    left = "bob has left. At table main: ann, cy.\n"
    expect receive("ann") == "{left}Waiting for cy to choose the bath.\n"
    expect receive("cy") == "{left}> Your turn to choose the bath: dye yellow or blue\n"
    expect rejoin("bob", key) == no_such_key

    wait_until(game.started + 158s)
    expect receive("cy") == ""
    wait_until(game.started + 162s)
    expect receive("cy").starts_with("cy has run out of time.")
  })
}

test "a game goes on while everyone is away, and the table is free if nobody returns"
    with scenarios {
  with_server(turn_time: "1m", () => {
    game = start_game(two_players)
    key = game.key_of("bob")
    wait_until(game.started + 10s)
    close("ann")
    wait_until(game.started + 20s)
    close("bob")
    wait_until(game.started + 30s)
    expect send("cy", "join cy").contains("! That table is in the middle of a game.")

    if each(true, false) {
      wait_until(game.started + 40s)
      expect rejoin("bob", key).starts_with("Welcome back, bob.")
      _ = send("bob", "ready")
      wait_until(game.started + 68s)
      expect receive("bob")
        == "ann has run out of time.\nann is ready.\nWaiting for ann to choose the bath.\n"
      wait_until(game.started + 72s)
      expect receive("bob").ends_with(your_turn)
    } else {
      wait_until(game.started + 85s)
      expect send("cy", "join cy").starts_with("cy sits down. At table main: cy.")
    }
  })
}

test "each drop gets a full turn time" with scenarios {
  with_server(turn_time: "1m", () => {
    game = start_game(two_players)
    key = game.key_of("bob")
    close("bob")
    wait_until(game.started + 40s)
    _ = rejoin("bob", key)
    _ = send("bob", "ready")
    close("bob")
    wait_until(game.started + 98s)
    heard = receive("ann")
    expect heard.count(cut_off("bob")) == 2 and not heard.contains("has left")
    wait_until(game.started + 103s)
    expect receive("ann").starts_with("bob has left.")
  })
}

test "coming back repeats a warning, but doesn't break the row or add time" with scenarios {
  with_server(turn_time: "1m", () => {
    game = start_game(five_players)
    key = game.key_of("eve")
    wait_until(game.started + 50s)
    close("eve")
    wait_until(game.started + 62s)
    for name in five_players[..4] { expect receive(name).ends_with(warning) }

    wait_until(game.started + 70s)
    play("ann dye red; {all_say(five_players[..4], "ready")}")
    wait_until(game.started + 90s)
    expect rejoin("eve", key) == "Welcome back, eve.\n{send("eve", "look")}{warning}"
    wait_until(game.started + 128s)
    expect receive("eve") == ""
    wait_until(game.started + 132s)
    expect last_words("eve") == lost_to_clock
    expect rejoin("eve", key) == no_such_key
  })
}

test "a warning isn't repeated once it's been taken back" with scenarios {
  with_server(() => {
    key = start_game(two_players).key_of("bob")
    play("ann ready")
    wait(5m + 6s)
    expect rejoin("bob2", key).ends_with(warning)
    play("ann dye red; bob2 ready")
    expect not rejoin("bob3", key).contains(warning)
  })
}

test "a warning from the last game isn't repeated to a namesake" with scenarios {
  with_server(() => {
    start_game(two_players, "ann ready")
    wait(5m)
    expect send("bob", "quit").contains(warning)
    play("{on_time(["ann"], four_baths)}; ann ready")
    expect rejoin("bob3", key_in(send("bob2", "join bob"))).ends_with(invitation)
  })
}

test "results are repeated only between games, and only to a seat that was woven" with scenarios {
  with_server(() => {
    key = start_game(two_players).key_of("ann")
    play("{on_time(two_players, four_baths)}; ann ready; bob ready")
    _ = send("bob", "quit")
    namesake_key = key_in(send("namesake", "join bob"))
    view = "At table main: ann, bob.\n{invitation}"
    expect rejoin("bob2", namesake_key) == "Welcome back, bob.\n{view}"
    for name in ["ann2", "ann3"] {
      expect rejoin(name, key).ends_with("Scores: ann 0, bob 0. ann and bob share the win!\n{view}")
    }

    _ = send("bob2", "start")
    expect rejoin("ann4", key) == "Welcome back, ann.\n{send("ann4", "look")}"
    play("bob2 quit; {on_time(["ann4"], four_baths)}; ann4 ready")
    heard = rejoin("ann5", key)
    expect heard.count("Scores: ") == 1 and heard.contains("Scores: ann 0. ann wins!")
  })
}

// Bob is ready at the shifting and drops, and ten seconds later the game ends. The scenario is
// given his key, and the results that Ann was sent.
fn with_bob_away_at_the_end(scenario: fn(Str, Str)) {
  with_server(turn_time: "1m", () => {
    key = start_game(three_players).key_of("bob")
    play("{on_time(three_players, six_baths)}; bob ready")
    close("bob")
    wait(10s)
    ending = heard_by("ann", "ann ready; cy ready").cut_text("cy is ready.\n").1 else ""
    expect ending.count("'s cloth") == 3
    scenario(key, ending.strip_suffix(invitation) else panic("two players are here"))
  })
}

test "a player who missed the end is sent the results, and a drop then gives up the seat"
    with scenarios {
  with_bob_away_at_the_end((key, results) => {
    wait(20s)
    expect rejoin("bob", key)
      == "Welcome back, bob.\n{results}At table main: bob, cy, ann.\n{invitation}"

    close("bob")
    expect receive("ann") == "bob is back.\n{invitation}bob has left. At table main: cy, ann.\n"
    expect rejoin("bob", key) == no_such_key
  })
}

test "an away player keeps their seat and name after the game, for the rest of their time"
    with scenarios {
  with_bob_away_at_the_end((key, _) => {
    expect send("newcomer", "join bob").contains("! Someone at that table has that name.")
    wait(45s)
    expect receive("ann") == ""
    wait(5s)
    expect receive("ann") == "bob has left. At table main: cy, ann.\n"
    expect send("newcomer", "rejoin {key}") == no_such_key
    expect send("newcomer", "join bob").starts_with("bob sits down.")
  })
}

test "those who are away leave when a game starts" with scenarios {
  with_bob_away_at_the_end((key, _) => {
    heard = send("cy", "start")
    expect heard.starts_with("bob has left. At table main: cy, ann.\ncy starts the game.")
    expect heard.contains("Baths: (cy) (ann) (cy) (ann)\n")
    expect rejoin("bob", key) == no_such_key
  })
}

test "a game needs two players who aren't away" with scenarios {
  with_bob_away_at_the_end((key, _) => {
    play("ann quit; cy help")
    expect send("cy", "start") == "! A game needs at least two players who aren't away.\n"
    expect send("cy", "look") == "At table main: bob, cy.\nWaiting for another player.\n"

    expect rejoin("bob", key).ends_with("At table main: bob, cy.\n{invitation}")
    expect receive("cy") == "bob is back.\n{invitation}"
    expect send("cy", "start").starts_with("cy starts the game.")
  })
}

test "a player who comes back just as a game starts is either in it or refused" with scenarios {
  with_bob_away_at_the_end((key, _) => {
    lines: [Text] = ["start", "rejoin {key}"]
    heard = simulate(only: [], () => tasks.map_index(2, i => send(["cy", "bob"][i], lines[i])))
    is_back = heard[1].contains("Welcome back, bob.")
    expect heard[1].ends_with(no_such_key) != is_back
    expect send("ann", "look").contains("(bob)") == is_back
  })
}
