// Sitting down at a table, and leaving it.
import tasks
import server/scenarios { close }
import ../main { with_server }
import ./client { receive, send }
import ./script { start_game, two_players }

test "players at a table see each other come and go, and other tables don't" with scenarios {
  with_server(() => {
    expect send("ann", "join ann").contains("ann sits down. At table main: ann.")
    expect send("cy", "join ann loft\r").contains("At table loft: ann.")
    expect send("bob", "join ann").contains("! Someone at that table has that name.")
    expect send("bob", "join bob").contains("At table main: ann, bob.")
    expect receive("ann").contains("bob sits down.")

    close("bob")
    expect receive("ann").contains("bob has left. At table main: ann.")
    expect receive("cy") == ""
    expect send("ann", "quit") == "Goodbye.\n"
    expect send("dee", "join ann").contains("At table main: ann.")
  })
}

test "nobody may be called you, but a table may" with scenarios {
  with_server(() => {
    refusal = "! You can't be called \"you\", since the others would think it meant them.\n"
    expect send("young", "join you").ends_with(refusal)
    expect send("young", "join YOU loft") == refusal
    expect send("young", "join young you").starts_with("young sits down. At table you: young.")
  })
}

test "of six who join at once, five get seats" with scenarios {
  with_server(() => {
    replies = simulate(only: [], () => tasks.map_index(6, i => send("p{i}", "join p{i}")))
    expect replies.count(reply => reply.contains("sits down")) == 5
    expect replies.count(reply => reply.contains("! That table is full.")) == 1
  })
}

test "a table that everyone has left in mid-game is free again" with scenarios {
  with_server(() => {
    start_game(two_players, "ann quit; bob quit")
    expect send("cy", "join cy").contains("At table main: cy.")
  })
}
