// Between games, a silent player at a full table loses their seat to a visitor.
import tasks
import server/scenarios { wait, write_bytes }
import ../helpers { without_own_key }
import ../main { with_server }
import ./client { last_words, receive, send }
import ./messages { invitation, lost_to_visitor, no_room, reminder }
import ./script { five_players, on_time, play, sit_down, start_game }

test "a full table makes room, by unseating whoever has been silent longest" with scenarios {
  with_server(turn_time: "1m", () => {
    sit_down(five_players)
    wait(85s)
    play("ann look; bob look; eve look")
    expect send("fay", "join fay").ends_with(no_room)

    wait(1m)
    expect send("fay", "join {each("eve", "cy")}")
      == "! Someone at that table has that name. If it's you, rejoin with your key.\n"
    expect send("fay", "join you").starts_with("! You can't")
    expect receive("ann") == ""

    fay_sits = "fay sits down. At table main: ann, bob, dee, eve, fay.\n"
    fay_arrives = "cy has left. At table main: ann, bob, dee, eve.\n{fay_sits}{invitation}"
    expect without_own_key(send("fay", "join fay")) == fay_sits + reminder("KEY") + invitation
    expect receive("ann") == fay_arrives
    expect last_words("cy") == lost_to_visitor

    expect send("gus", "join gus").contains("At table main: ann, bob, eve, fay, gus.")
    expect last_words("dee") == fay_arrives + lost_to_visitor
    expect send("hal", "join hal").ends_with(no_room)
  })
}

test "any line but a blank one breaks a silence" with scenarios {
  too_long = "x".repeat(300)
  line = each("look", "look bob", "help", "ready", "tie", "knit", "join ann", too_long, "", " \r")
  with_server(turn_time: "1m", () => {
    sit_down(five_players)
    wait(2m)
    _ = send("ann", line)
    stayer = if line.is_blank() { "bob" } else { "ann" }
    expect send("fay", "join fay").contains("At table main: {stayer}, cy, dee, eve, fay.")
  })
}

test "nobody is unseated while the table has room, or during a game" with scenarios {
  with_server(turn_time: "1m", () => {
    sit_down(five_players[..4])
    wait(1h)
    expect send("eve", "join eve").contains("At table main: ann, bob, cy, dee, eve.")
    _ = send("eve", "start")
    expect send("fay", "join fay").contains("! That table is in the middle of a game.")
    expect not receive("ann").contains("has left")
  })
}

test "silence starts again when a game ends, whatever was typed during it" with scenarios {
  with_server(turn_time: "1m", () => {
    start_game(five_players)
    play(on_time(five_players, ["red", "blue", "red", "blue", "red"]))
    play("ann ready; cy ready; dee ready; eve ready; bob slide a left")
    wait(1m)
    expect receive("ann").contains("The cloths are woven.")
    wait(105s)
    expect send("fay", "join fay").ends_with(no_room)

    // They're all level, and Ann went to the end of the line for choosing the first bath.
    wait(15s)
    expect send("fay", "join fay").contains("At table main: cy, dee, eve, ann, fay.")
  })
}

test "of visitors who come at once, one sits down for each silent player" with scenarios {
  with_server(turn_time: "1m", () => {
    sit_down(five_players)
    wait(2m)
    play("ann look; cy look; eve look")
    replies = simulate(only: [], () => tasks.map_index(4, i => send("p{i}", "join p{i}")))
    expect replies.count(reply => reply.contains("sits down")) == 2
    expect replies.count(reply => reply.ends_with(no_room)) == 2
    for name in ["bob", "dee"] { expect last_words(name).ends_with(lost_to_visitor) }
  })
}

test "a player who loses their seat partway through a line is told at once" with scenarios {
  with_server(turn_time: "1m", () => {
    sit_down(five_players)
    _ = write_bytes("ann", "x".repeat(each(3, 256, 257, 5000)), 1s)
    wait(2m)
    _ = send("fay", "join fay")
    expect last_words("ann") == lost_to_visitor
  })
}
