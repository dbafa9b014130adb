// These tests run the real main on a simulated network and clock, so a wait takes no time and a
// race can be repeated.
import tasks
import server/scenarios { checkpoint, close, send_sigterm, wait, write_bytes }

fn with_server(scenario: fn()) {
  scenarios.run(main, settings: ["--listen", "127.0.0.1:8090"], scenario)
}

// Sends a line on the named connection, which stays open, and returns what arrives.
fn send(connection: Str, line: Str) -> Text {
  write_bytes(connection, "{line}\n", 1s).bytes().utf8_lossy()
}

fn receive(connection: Str) -> Text { write_bytes(connection, "", 1s).bytes().utf8_lossy() }

test "players at a table see each other come and go, and other tables don't" with scenarios {
  with_server(() => {
    expect send("ann", "join ann").contains("ann sits down. At table main: ann.")
    expect send("cy", "join ann loft\r").contains("At table loft: ann.")
    expect send("bob", "join ann").contains("! Someone at that table has that name.")
    expect send("bob", "join bob").contains("At table main: ann, bob.")
    expect receive("ann").contains("bob sits down.")

    close("bob")
    expect receive("ann").contains("bob has left. At table main: ann.")
    expect receive("cy") == ""
    expect send("ann", "quit") == "Goodbye.\n"
    expect send("dee", "join ann").contains("At table main: ann.")
  })
}

test "of six who join at once, five get seats" with scenarios {
  with_server(() => {
    replies = simulate(only: [], () => tasks.map_index(6, i => send("p{i}", "join p{i}")))
    expect replies.count(reply => reply.contains("sits down")) == 5
    expect replies.count(reply => reply.contains("! That table is full.")) == 1
  })
}

test "a stranger's bad line closes the connection, and a player's doesn't" with scenarios {
  with_server(() => {
    reply = write_bytes("stranger", "EHLO example.com\njoin eve\n", 1s)
    expect reply.is_closed() and not reply.bytes().contains("sits down")

    _ = send("ann", "join ann")
    expect send("ann", "knit") == "! That isn't a command.\n"
    expect send("ann", "x".repeat(5000)) == "! That line is too long.\n"
    expect send("ann", "\njoin bob") == "! You already have a seat.\n"
  })
}

test "a silent visitor is sent away, and a seated player may wait" with scenarios {
  with_server(() => {
    _ = send("ann", "join ann")
    expect receive("visitor").starts_with("Welcome")
    wait(15m)
    expect receive("visitor") == "! You've been silent for too long. Goodbye.\n"
    expect send("ann", "quit") == "Goodbye.\n"
  })
}

test "a shutdown tells the players, and doesn't wait for them" with scenarios {
  with_server(() => {
    _ = send("ann", "join ann")
    since = checkpoint()
    send_sigterm()
    expect receive("ann") == "! The server is shutting down.\n"
    expect since.exit_codes() == [0]
  })
}
