// What the server takes for a line, and how long it waits for one.
import server/scenarios { wait, write_bytes }
import ../main { with_server }
import ./client { last_words, receive, send, wait_until }
import ./messages { idle_goodbye, not_a_command }

test "a stranger's bad line closes the connection, and a player's doesn't" with scenarios {
  with_server(() => {
    reply = write_bytes("stranger", "EHLO example.com\njoin eve\n", 1s)
    expect reply.is_closed() and not reply.bytes().contains("sits down")

    _ = send("ann", "join ann")
    expect send("ann", "knit") == not_a_command
    expect send("ann", "x".repeat(5000)) == "! That line is too long.\n"
    expect send("ann", "\njoin bob") == "! You already have a seat.\n"
  })
}

test "a visitor who has typed a command, even badly, may then mistype" with scenarios {
  with_server(() => {
    expect not write_bytes("ann", "\n{each("help", "join", "start")}\n", 1s).is_closed()
    expect send("ann", "knit") == not_a_command
    expect send("ann", "quit") == "Goodbye.\n"
  })
}

test "a visitor's line may have 256 bytes, and no more" with scenarios {
  with_server(() => {
    expect send("ann", "join ann".pad_end(256)).contains("ann sits down.")
    reply = write_bytes("bob", "{"join bob".pad_end(257)}\n", 1s)
    expect reply.bytes().ends_with("! That line is too long. Goodbye.\n")
    expect receive("ann") == ""
  })
}

test "no part of a line that's too long is a command, and it has to end" with scenarios {
  with_server(() => {
    _ = send("ann", "join ann")
    padding = " ".repeat(each(257, 258, 5000))
    _ = write_bytes("ann", padding, 1s)
    expect send("ann", "quit\nknit") == "! That line is too long.\n{not_a_command}"

    _ = write_bytes("ann", padding, 1s)
    wait(9m)
    expect receive("ann") == ""
    wait(2m)
    expect last_words("ann") == idle_goodbye
  })
}

test "a silent visitor is sent away, and a seated player may wait" with scenarios {
  with_server(() => {
    _ = send("ann", "join ann")
    expect receive("visitor").starts_with("Welcome")
    wait(15m)
    expect receive("visitor") == idle_goodbye
    expect send("ann", "quit") == "Goodbye.\n"
  })
}

test "a player has ten minutes to finish a line, and hears the news meanwhile" with scenarios {
  with_server(() => {
    _ = send("ann", "join ann")
    _ = write_bytes("ann", "sta", 1s)
    wait(9m)
    _ = send("bob", "join bob")
    expect receive("ann").starts_with("bob sits down.")
    wait(2m)
    expect receive("bob") == "ann has left. At table main: bob.\n"
    expect receive("ann") == idle_goodbye
  })
}

test "the ten minutes for a line count from its latest byte" with scenarios {
  with_server(() => {
    _ = send("ann", "join ann")
    began = Clock.monotonic()
    _ = write_bytes("ann", "lo", 1s)
    wait_until(began + 9m)
    _ = write_bytes("ann", "o", 1s)

    if each(true, false) {
      wait_until(began + 18m)
      expect send("ann", "k") == "At table main: ann.\nWaiting for another player.\n"
    } else {
      wait_until(began + 18m + 50s)
      reply = write_bytes("ann", "", 1s)
      expect reply.bytes().is_empty() and not reply.is_closed()
      wait_until(began + 19m + 9s)
      expect last_words("ann") == idle_goodbye
    }
  })
}

test "help is there before and after sitting down" with scenarios {
  with_server(() => {
    expect send("ann", "help").contains("Bound cells keep their color")
    _ = send("ann", "join ann")
    expect send("ann", "help").contains("Bound cells keep their color")
  })
}
