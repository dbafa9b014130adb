// A `ready` that comes just after the clock has marked its player ready.
import server/scenarios { wait, write_bytes_until }
import ../main { with_server }
import ./client { last_words, receive, rejoin, send, wait_until }
import ./messages { already_ready, lost_to_clock, ready_missed_step, warning }
import ./script { four_baths, on_time, start_game, two_players }

// Returns the time when she was marked ready.
fn let_ann_run_out_of_time() -> MonotonicTime {
  _ = write_bytes_until("ann", "", 62s, reply => reply.bytes().ends_with(warning))
  Clock.monotonic()
}

// Bob is ready for the last bath, and Ann runs out of time. The scenario is given her key, and the
// time when she was marked ready.
fn with_ann_marked_ready(scenario: fn(Str, MonotonicTime)) {
  with_server(turn_time: "1m", () => {
    game = start_game(two_players, "{on_time(two_players, four_baths[..3])}; bob ready; ann look")
    scenario(game.key_of("ann"), let_ann_run_out_of_time())
  })
}

test "a ready that just missed its step doesn't end the next one" with scenarios {
  with_ann_marked_ready((_, marked) => {
    _ = send("bob", "dye blue")
    expect receive("ann").contains("The cords are off.")
    wait_until(marked + 2s)
    expect send("ann", "ready") == ready_missed_step
    expect receive("bob") == ""
    expect send("ann", "slide b right 1").contains("Slides left: 2.")
    expect send("ann", "ready") == "ann is ready.\nWaiting for bob.\n"
  })
}

test "a ready is judged as usual after five seconds, or after one has been refused" with scenarios {
  with_ann_marked_ready((_, marked) => {
    if each(true, false) {
      _ = send("bob", "dye blue")
      wait_until(marked + 6s)
    } else {
      wait_until(marked + 1s)
      expect send("ann", "ready") == already_ready
      _ = send("bob", "dye blue")
    }

    expect send("ann", "ready").ends_with("ann is ready.\nWaiting for bob.\n")
  })
}

test "a dyer's late ready gets the usual refusal, and her next one counts" with scenarios {
  with_server(turn_time: "1m", () => {
    start_game(two_players, "bob ready")
    marked = let_ann_run_out_of_time()
    expect receive("bob").ends_with("Waiting for ann to choose the bath.\n")
    wait_until(marked + 1s)
    expect send("ann", "ready") == already_ready
    expect receive("bob") == ""

    expect send("ann", "dye red").starts_with("ann chooses red,")
    expect send("ann", "ready") == "ann is ready.\nWaiting for bob.\n"
    expect Clock.monotonic() < marked + 4s
  })
}

test "coming back doesn't let a late ready through, and its refusal leaves the warning"
    with scenarios {
  with_ann_marked_ready((key, _) => {
    _ = send("bob", "dye blue")
    _ = rejoin("ann2", key)
    expect send("ann2", "ready") == ready_missed_step
    wait(62s)
    expect last_words("ann2").ends_with(lost_to_clock)
  })
}
