// Who is sent a seat's key, what it opens, and when it ends.
import tasks
import server/scenarios { close, wait, write_bytes }
import ../helpers { key_in }
import ../main { with_server }
import ./client { last_words, receive, rejoin, send }
import ./messages { invitation, no_such_key, reminder, taken_over }
import ./script {
  block_bob, five_players, four_baths, heard_by, on_time, play, sit_down, start_game, two_players,
}

test "a player alone is sent their key, on sitting down and as each game starts" with scenarios {
  with_server(() => {
    moves = "{on_time(two_players, four_baths)}; ann ready; bob ready"
    heard = start_game(two_players, "{moves}; ann start; {moves}").heard
    for name, text in heard {
      key = key_in(text)
      expect key.size >= 16 and key.bytes.all(byte => byte.is_letter() or byte.is_digit())
      expect text.count("The cloths are woven.") == 2
      expect text.count(reminder(key)) == 3 and text.count("type: rejoin ") == 3
      expect heard.all((other, other_text) => other == name or not other_text.contains(key))
    }
  })
}

test "a player who connects again is told how to come back" with scenarios {
  with_server(() => {
    start_game(two_players)
    close("bob")
    expect receive("bob").contains("rejoin KEY")
    for name in ["bob", "robert"] {
      refusal = send("bob", "join {name}")
      expect refusal.starts_with("! ") and refusal.contains("rejoin with your key")
    }
  })
}

test "a key takes over a seat that's still connected, and the others hear nothing" with scenarios {
  with_server(turn_time: "1m", () => {
    key = start_game(two_players).key_of("bob")
    play(on_time(two_players, four_baths))
    _ = send("bob", "slide b right 1")
    view = send("bob", "look")
    expect view.contains("Slides left: 2.")

    for (former, next) in [("bob", "bob2"), ("bob2", "bob3")] {
      expect rejoin(next, key) == "Welcome back, bob.\n{view}"
      reply = write_bytes(former, each("", "slide b left 1\nready\n", "quit\n"), 1s)
      expect reply.is_closed() and reply.bytes() == taken_over.bytes
      close(former)
      expect send(next, "look") == view
      expect receive("ann") == ""
    }

    expect heard_by("ann", "bob3 ready; ann ready").contains("Scores: ann 0, bob 0.")
  })
}

test "of connections that use one key at once, one is left with the seat" with scenarios {
  with_server(() => {
    key = start_game(two_players).key_of("bob")
    heard = simulate(only: [], () => tasks.map_index(4, i => send("p{i}", "rejoin {key}")))

    // Reading from a connection that's known to be closed would open a new one.
    endings = List.filled_by(4, i => {
      if heard[i].ends_with(taken_over) { heard[i] } else { heard[i] + receive("p{i}") }
    })

    expect endings.all(text => text.contains("Welcome back, bob."))
    expect endings.count(text => text.ends_with(taken_over)) == 3
    expect last_words("bob") == taken_over
    expect receive("ann") == ""
  })
}

test "a connection that's stuck when its seat is taken over can end without harm" with scenarios {
  with_server(() => {
    key = block_bob()
    _ = send("ann", "start")
    expect rejoin("bob2", key).starts_with("Welcome back, bob.")
    if each(false, true) { expect send("bob", "ready\nquit").ends_with(taken_over) }
    wait(2m)
    expect receive("ann") == ""
    expect send("bob2", "ready").starts_with("bob is ready.")
  })
}

test "a key opens its own seat at a full table, and coming back breaks a silence" with scenarios {
  with_server(turn_time: "1m", () => {
    _ = send("namesake", "join ann loft")
    key = key_in(sit_down(five_players).get("ann") else panic("she sat down"))
    wait(2m)
    expect rejoin("ann2", key.upper_ascii())
      == "Welcome back, ann.\nAt table main: ann, bob, cy, dee, eve.\n{invitation}"
    expect send("fay", "join fay").contains("At table main: ann, cy, dee, eve, fay.")
    expect receive("namesake") == ""
  })
}

test "every key that opens no seat is refused alike, and the visitor may try again" with scenarios {
  with_server(() => {
    key = start_game(two_players).key_of("ann")
    near_miss = "{key[..key.size - 1]}{if key.ends_with("0") { "1" } else { "0" }}"
    for wrong in ["", "ann", near_miss, "{key[..16]}", "{key}00", "{key} main", "löft!"] {
      expect rejoin("visitor", wrong) == no_such_key
    }

    for line in ["rejoin {key}", "rejoin {near_miss}", "rejoin"] {
      expect send("bob", line) == "! You already have a seat.\n"
    }

    expect receive("ann") == ""
    expect rejoin("visitor", key).starts_with("Welcome back, ann.")
  })
}

test "a key ends with its seat, and the next seat of that name has a new one" with scenarios {
  with_server(() => {
    key = start_game(two_players).key_of("ann")
    _ = send("ann", "quit")
    expect rejoin("ann2", key) == no_such_key

    play("{on_time(["bob"], four_baths)}; bob ready")
    expect key_in(send("ann2", "join ann")) != key
    expect rejoin("ann3", key) == no_such_key
  })
}
