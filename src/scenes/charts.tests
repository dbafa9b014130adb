// Whose threads `look NAME` shows, and when.
import tasks
import server/scenarios { close }
import ../main { with_server }
import ./client { receive, rejoin, send }
import ./messages { invitation, no_chart, not_at_table, still_secret }
import ./script {
  chevron_game, four_baths, on_time, play, sit_down, start_game, steps_of, two_players,
}

const bobs_chart = """
  bob's threads score 6:
            1  2 | 3  4  5  6  7  8  9 10 11 12 13 14 |15 16
    a       O  O | O  O  O  O  O  O  O  O  O  O  O  O | O  O
    b       O  O | O  O  O  O  O  O  O  O  O  O  O  O | O  O
    c       O  O | O  O  O  O  O  O  O  O  O  O  O  O | O  O
    d       O  O | O  O  O  O  O  O  R  R  O  O  O  O | O  O
    e          O | O  O  O  O  O  O  O  R  R  O  O  O | O  O  O
    f       O  O | O  O  O  O  O  O  R  R  O  O  O  O | O  O
     6 for the red chevron at d-f 9-11, in the prized color

  """

// The chart of six level threads of one color.
fn plain_chart(name: Str, symbol: Str) -> Text {
  row = "       _  _ | _  _  _  _  _  _  _  _  _  _  _  _ | _  _".replace("_", symbol)
  threads = "abcdef".char_list().map(letter => "  {letter}{row}\n")
  "{name}'s threads score 0:\n{bobs_chart.lines()[1]}\n{threads.join("")}"
}

test "during a game, a player's own chart shows their threads as they stand" with scenarios {
  with_server(() => {
    start_game(two_players, "ann tie a-c 5-6")
    expect send("ann", "look ann") == """
      ann's threads score 0:
                1  2 | 3  4  5  6  7  8  9 10 11 12 13 14 |15 16
        a       .  . | .  . [.][.] .  .  .  .  .  .  .  . | .  .
        b       .  . | .  . [.][.] .  .  .  .  .  .  .  . | .  .
        c       .  . | .  . [.][.] .  .  .  .  .  .  .  . | .  .
        d       .  . | .  .  .  .  .  .  .  .  .  .  .  . | .  .
        e       .  . | .  .  .  .  .  .  .  .  .  .  .  . | .  .
        f       .  . | .  .  .  .  .  .  .  .  .  .  .  . | .  .

      """
    expect receive("bob") == ""

    play("{on_time(two_players, four_baths)}; ann slide b right 1")
    chart = send("ann", "look ann")
    expect chart.starts_with("ann's threads score 3:\n")
    expect chart.ends_with("\n   3 for the white chevron at a-c 5-7\n")
  })
}

test "another player's chart is refused at every step of a game" with scenarios {
  with_server(() => {
    start_game(two_players)
    for step in steps_of(chevron_game) {
      play("{step}; ann look; bob look")
      for (reader, weaver) in [("ann", "bob"), ("bob", "ann")] {
        expect send(reader, "look {weaver}") == still_secret
        expect receive(weaver) == ""
      }
    }

    expect send("ann", "look cy") == not_at_table
  })
}

test "nobody has a chart before their first game" with scenarios {
  with_server(() => {
    sit_down(two_players)
    for name in two_players { expect send("ann", "look {name}") == no_chart }
  })
}

test "a chart is only for a seated player, and a name at their own table" with scenarios {
  with_server(() => {
    start_game(two_players, "{chevron_game}; ann ready")
    expect send("dee", "look bob").ends_with("\n! Sit down first. Type: join NAME\n")
    expect send("dee", "join dee loft").starts_with("dee sits down.")
    for name in ["bob", "nobody"] { expect send("dee", "look {name}") == not_at_table }
    for name in ["dee", "you"] { expect send("ann", "look {name}") == not_at_table }
    for line in ["look ann bob", "look b!"] {
      expect send("ann", line)
        == "! Type: look, or look NAME. A name is 1 to 16 letters or digits.\n"
    }

    expect receive("bob") == ""
  })
}

test "after a game, everyone is shown the same charts, and nobody else hears" with scenarios {
  with_server(() => {
    start_game(two_players, "{chevron_game}; ann ready")
    expect send("ann", "look BOB") == bobs_chart
    expect receive("bob") == ""

    chart = send("ann", "look ann")
    expect send("bob", "look ann") == chart
    expect chart.starts_with("ann's threads score 3:\n")
    expect chart.contains("\n  b          O | O  O  O  .  .  O  O  O  O  O  O  O | O  O  O\n")
    expect chart.ends_with("\n   3 for the white chevron at a-c 5-7\n")
    expect send("ann", "look") == "At table main: bob, ann.\n{invitation}"
  })
}

test "two motifs are both named, as the threads stand and in the finished chart" with scenarios {
  with_server(() => {
    start_game(two_players, "ann tie a-c 5-6; ann tie d 9-11; ann tie f 9-11; ann tie e 10")
    play(on_time(two_players, ["red", "yellow", "red", "yellow"]))
    expect send("ann", "slide b right 1")
      .ends_with("\nAs it stands you'd score 8: white chevron 3, white hourglass 5.\n")

    play("ann ready; bob ready")
    chart = send("bob", "look ann")
    expect chart.starts_with("ann's threads score 8:\n")
    expect chart.lines().last_items(2)
      == ["   3 for the white chevron at a-c 5-7", "   5 for the white hourglass at d-f 9-11"]
  })
}

test "a newcomer may see a chart, but has none, even with a name that did" with scenarios {
  with_server(() => {
    start_game(two_players, "{chevron_game}; ann ready; cy join cy")
    expect send("cy", "look bob") == bobs_chart
    expect send("ann", "look cy") == no_chart

    if each(true, false) { _ = send("bob", "quit") } else { close("bob") }
    expect receive("ann").starts_with("bob has left.")
    expect send("ann", "look bob") == not_at_table

    play("namesake join bob; ann look")
    for name in ["ann", "namesake"] { expect send(name, "look bob") == no_chart }
  })
}

test "a chart outlasts being away, a refused start and coming back" with scenarios {
  with_server(() => {
    key = start_game(two_players, chevron_game).key_of("bob")
    close("bob")
    expect receive("ann").starts_with("bob is cut off.")
    expect send("ann", "look bob") == still_secret

    expect send("ann", "ready").contains("The cloths are woven.")
    expect send("ann", "look bob") == bobs_chart
    expect send("ann", "start") == "! A game needs at least two players who aren't away.\n"
    expect send("ann", "look bob") == bobs_chart
    expect rejoin("bob", key).starts_with("Welcome back, bob.")
    expect send("bob", "look bob") == bobs_chart
  })
}

test "the next game's threads take the place of the last game's" with scenarios {
  with_server(() => {
    start_game(two_players, "{chevron_game}; ann ready; ann start")
    expect send("ann", "look ann") == plain_chart("ann", ".")
    expect send("ann", "look bob") == still_secret

    baths = on_time(two_players, ["blue", "yellow", "blue", "yellow"])
    play("{baths}; ann ready; bob ready")
    expect send("ann", "look bob") == plain_chart("bob", "G")
  })
}

test "a player who looks just as the next game starts never sees its ties" with scenarios {
  with_server(() => {
    start_game(two_players, "{chevron_game}; ann ready")
    steps = [("ann", "look bob"), ("bob", "start\ntie a 1")]
    heard = simulate(only: [], () => tasks.map(steps, ((name, line)) => send(name, line)))
    told = heard[0] + receive("ann")
    expect told.starts_with(bobs_chart) != told.ends_with(still_secret)
    expect not told.contains("[.]")
  })
}
