// How soon the clock acts, and that a stall of the server makes nobody late.
import tasks
import server/scenarios { main_host, wait, write_bytes, write_bytes_until }
import ../helpers { key_in }
import ../main { with_server }
import ./client { dial, hang_up, read_until, receive, send }
import ./messages { warning, your_turn }

test "the clock acts within a second, or holds off for under two after a stall" with scenarios {
  with_server(turn_time: "2s", () => {
    _ = send("ann", "join ann")
    wait(each(0..5) * 200ms)
    bob = dial("join bob\nstart")
    _ = read_until(bob, "> Bind")
    began = Clock.monotonic()
    has_stalled = each(false, true)
    if has_stalled { main_host().pause(4s) }
    _ = read_until(bob, "has run out of time.")
    taken = Clock.monotonic() - began
    expect if has_stalled { 5.5s < taken < 6s } else { 2s <= taken < 3s }
  })
}

test "players who answer as the server stalls aren't late, and one who doesn't is" with scenarios {
  with_server(turn_time: "2s", () => {
    _ = send("ann", "join ann")
    _ = send("bob", "join bob\nstart")
    does_bob_answer = each(true, false)
    main_host().pause(4s)
    woken = Clock.monotonic() + 4s
    _ = write_bytes("ann", "ready\n", 1ms)
    if does_bob_answer { _ = write_bytes("bob", "ready\n", 1ms) }

    heard = write_bytes_until("ann", "", 8s, reply => reply.bytes().contains(your_turn))
      .bytes()
      .utf8_lossy()
    expect heard.ends_with(your_turn) and Clock.monotonic() < woken + 3s
    expect not heard.contains("ann has run out of time.")
    expect heard.contains("bob has run out of time.") == not does_bob_answer
    expect receive("bob").contains(warning) == not does_bob_answer
  })
}

// What Ann has two seconds to do.
type Duty = get_ready | choose_bath | come_back
type Millis = Int where 0 <= it <= 1800
type Stall = Int where 1 <= it <= 9000
type Stalls = List<(Stall, Millis)> where 1 <= it.size <= 3  // each with the time awake after it

test "whenever the server stalls, and for however long, an answer that was in time counts" (
  duty: Duty,
  start_ms: Millis,
  answer_ms: Millis,
  looks: u8,
  stalls: Stalls,
) with scenarios {
  with_server(turn_time: "2s", () => {
    var ann = dial("join ann")
    key = key_in(read_until(ann, "type: rejoin "))
    wait(start_ms * 1ms)
    bob = dial("join bob\nstart\nready")
    _ = read_until(ann, "Waiting for ann.")
    if duty is :choose_bath {
      ann.add("ready\n".bytes)
      _ = read_until(ann, your_turn)
    }

    if duty is :come_back { hang_up(ann) }
    wait(answer_ms * 1ms)

    (heard, _) = tasks.all(
      () => {
        _ = tasks.sleep(1ms)
        if duty is :come_back { ann = dial("rejoin {key}") }
        answer = if duty is :choose_bath { "dye red" } else { "ready" }
        ann.add("{"look nobody\n".repeat(Int(looks))}{answer}\n".bytes)
        read_until(bob, if duty is :choose_bath { "ann chooses" } else { "Waiting for ann to" })
      },
      () => for (stall, awake) in stalls {
        main_host().pause(stall * 1ms)
        _ = tasks.sleep((stall + awake) * 1ms)
      },
    )

    expect not heard.contains("ann has")
  })
}
