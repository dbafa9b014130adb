// Playing a game from `start` to the scores, and whose turn it is.
import tasks
import server/scenarios { wait }
import ../main { with_server }
import ./client { receive, send, wait_until }
import ./messages { your_turn }
import ./script {
  busy_game, chevron_game, heard_by, on_time, play, sit_down, start_game, three_players,
  two_players,
}

test "README.md's first game goes as it says" with scenarios {
  with_server(() => {
    game = start_game(two_players, "{chevron_game}; ann ready")
    for name in two_players {
      expect game.heard_by(name).contains("\nScores: ann 3, bob 6. bob wins!\n")
      expect game.heard_by(name).contains("""
        ann's cloth scores 3:
          a --|OOOOOOOO........OOOOOOOOOOOOOOOOOOOOOOOOOOOOOOOO|--
            --|OOOOOOOOO........OOOOOOOOOOOOOOOOOOOOOOOOOOOOOOO|--
          b --|OOOOOOOOOOO........OOOOOOOOOOOOOOOOOOOOOOOOOOOOO|--
            --|OOOOOOOOOOOO........OOOOOOOOOOOOOOOOOOOOOOOOOOOO|--
          c --|OOOOOOOOO........OOOOOOOOOOOOOOOOOOOOOOOOOOOOOOO|--
            --|OOOOOOO........OOOOOOOOOOOOOOOOOOOOOOOOOOOOOOOOO|--
        """)
    }
  })
}

test "a whole game is played and scored, and the table can play again" with scenarios {
  with_server(() => {
    heard = start_game(two_players, "{busy_game}; bob ready").heard_by("bob")
    expect heard.contains(" 6 for the red chevron at a-c 3-5, in the prized color\n")
    expect heard.contains("10 for the yellow eye at d-f 4-6, in the prized color\n")
    expect heard.contains(" 5 for the black hook at a-c 8-10\n")
    expect heard.contains("Scores: ann 16, bob 5. ann wins!")

    expect send("cy", "join cy").contains("At table main: bob, ann, cy.")
    expect send("cy", "start").contains("Baths: (bob) (ann) (cy) (bob) (ann) (cy)")
  })
}

test "a command at the wrong time is refused, and only its sender hears" with scenarios {
  with_server(() => {
    expect send("ann", "start").ends_with("! Sit down first. Type: join NAME\n")
    _ = send("ann", "join ann")
    expect send("ann", "start") == "! A game needs at least two players.\n"
    expect send("ann", "ready") == "! The game hasn't started.\n"
    expect send("ann", "look") == "At table main: ann.\nWaiting for another player.\n"

    play("bob join bob; ann start")
    expect send("ann", "start") == "! The game has already started.\n"
    expect send("ann", "untie 1") == "! That cord isn't tied.\n"
    expect send("ann", "slide b right") == "! You can only slide threads after the last bath.\n"
    expect send("ann", "dye red") == "! A bath is chosen once everyone has finished tying.\n"
    expect send("cy", "join cy").contains("! That table is in the middle of a game.")
    expect receive("bob") == ""
  })
}

test "players who all start, get ready and choose at once cause one bath" with scenarios {
  with_server(() => {
    sit_down(three_players)
    simulate(only: [], () => {
      for line in ["start", "tie a 1\nready", "dye red\ndye blue"] {
        _ = tasks.map(three_players, name => send(name, line))
      }
    })

    for name in three_players {
      view = send(name, "look")
      expect view.contains("Baths: red (bob) (cy) (ann) (bob) (cy)\n")
      expect view.contains("  a      [.] R | R ")
    }
  })
}

test "when the dyer leaves the next player chooses, and the last one may finish" with scenarios {
  with_server(() => {
    start_game(three_players, "ann ready; bob ready; cy ready")
    _ = send("ann", "quit")
    expect receive("bob").ends_with(your_turn)
    expect receive("cy").ends_with("Waiting for bob to choose the bath.\n")

    _ = send("cy", "quit")
    rounds = "bob dye red; bob ready; bob dye blue; bob ready;".repeat(3)
    expect heard_by("bob", "{rounds} bob look").contains("Scores: bob 0. bob wins!")
  })
}

test "a dyer is asked again when someone leaves, and gets no more time" with scenarios {
  with_server(turn_time: "1m", () => {
    start_game(three_players)
    play("ann ready; bob ready")
    asked = Clock.monotonic()
    play("cy ready; ann look; bob look")
    wait_until(asked + 30s)
    _ = send("cy", "quit")
    left = "cy has left. At table main: ann, bob.\n"
    expect receive("ann") == left + your_turn
    expect receive("bob") == "{left}Waiting for ann to choose the bath.\n"

    wait_until(asked + 58s)
    expect receive("bob") == ""
    wait_until(asked + 61s)
    expect receive("bob").starts_with("ann has run out of time.")
  })
}

test "if the first chooser leaves mid-game, the next in line opens the next game" with scenarios {
  with_server(() => {
    start_game(three_players, "ann ready; bob ready; cy ready")
    play("ann dye red; ann quit")
    play(on_time(["bob", "cy"], ["blue", "red", "blue", "red", "blue"]))
    wait(1h)
    expect receive("bob").contains("The cloths are woven.")
    expect send("bob", "start").contains("Baths: (bob) (cy) (bob) (cy)")
  })
}
