# Tie, Dye and Shift

This is a server for a pattern game that two to five people play by typing lines of text. It's based on ikat cloth, whose threads are tied off and dyed before they're woven. You bind your threads in secret, take turns choosing dye baths that everyone must enter, and then slide threads until motifs appear.

      a --|OOOOOOOO........OOOOOOOOOOOOOOOOOOOOOOOOOOOOOOOO|--
        --|OOOOOOOOO........OOOOOOOOOOOOOOOOOOOOOOOOOOOOOOO|--
      b --|OOOOOOOOOOO........OOOOOOOOOOOOOOOOOOOOOOOOOOOOO|--
        --|OOOOOOOOOOOO........OOOOOOOOOOOOOOOOOOOOOOOOOOOO|--
      c --|OOOOOOOOO........OOOOOOOOOOOOOOOOOOOOOOOOOOOOOOO|--
        --|OOOOOOO........OOOOOOOOOOOOOOOOOOOOOOOOOOOOOOOOO|--

That's the top half of the cloth that Ann weaves in the game below. Each thread, here a to c, is drawn as two strands that don't lie quite level, which blurs the edges as in real ikat. `O` is orange, and the dots are a stretch that she bound, so it stayed white. She then slid thread b to the right, which turned the white block into a motif, the chevron.

## A first game

Build the server and start it. With this seed, the first game always has a chevron on offer.

    stet build
    tmp/main --listen 127.0.0.1:7000 --seed 1

Open two more terminals, one for Ann and one for Bob, and connect in each with `nc 127.0.0.1 7000`. Then type these lines, one at a time, from the top down.

| Who | Types | What happens |
|-|-|-|
| Ann | `join ann` | She sits down. |
| Bob | `join bob` | He sits down. |
| Ann | `start` | Both are shown five motifs, and their own white threads. |
| Ann | `tie a-c 5-6` | She binds cells 5 and 6 of threads a to c. |
| Both | `ready` | |
| Ann | `dye red` | All but her bound cells turn red. |
| Bob | `tie d-f 9-10` | He binds a block that's now red. |
| Both | `ready` | |
| Bob | `dye yellow` | All the exposed cells turn orange. |
| Both | `ready` | |
| Ann | `dye red` | Orange already has red in it, so nothing changes. |
| Both | `ready` | |
| Bob | `dye yellow` | That's the last bath, and the cords come off. |
| Ann | `slide b right 1` | Her block becomes a white chevron, worth 3. |
| Bob | `slide e right 1` | His becomes a red one. Red is its prized color, so it's worth 6. |
| Both | `ready` | The cloths are woven. |

Both players are shown both cloths, and then the result:

    Scores: ann 3, bob 6. bob wins!

## Running the server

- `--listen HOST:PORT` says where players connect, and is required.
- `--turn-time 2m` changes how long a game waits at each step. It's five minutes by default, and has to be at least a second.
- `--seed 1` deals the same motifs on every run, in the order that games start.

The exit code is 2 for a bad option, and 1 for any other failure, such as a port that's in use. Games are kept only in memory, so a restart ends them all.

## Playing

Type `join ann` to sit at the main table, or `join ann loft` for a table of your own. The name `you` is refused. Once everyone is seated, anyone types `start`, and five motifs go on offer. `look` shows your game, `help` has the rules and the mixing table, and `quit` leaves.

1. **Tie.** You have six white threads, a to f, of 16 cells each. `tie a-c 5-6` binds a stretch of neighboring threads with one of your five cords, and `untie 1` frees a cord. Then type `ready`.
2. **Dye.** One player types `dye red`, `dye yellow` or `dye blue`, but not the dye that was just used. Bound cells keep their color. The rest mix like paint, and all three dyes make black. If someone leaves meanwhile, the dyer is asked again, but gets no more time. Steps 1 and 2 repeat for at least four baths, until everyone has chosen equally often.
3. **Shift.** The cords come off, and you get three slides, such as `slide b right 1`. The cloth is the middle 12 cells of the loom, and a thread can end up at most two cells from where it began. Then type `ready`.

A motif shows if its figure is in one color that its ground lacks. It counts once, and double in its prized color. Where motifs overlap, the server picks the best set that shares no cell. The highest score wins.

## Looking at a chart

`look bob` shows Bob's threads in the numbered chart, with his score and a line for each motif that counts. Use it to find a motif that the results name, and to see which threads were slid. Nobody else hears that you looked.

During a game, you can only look at your own threads. Once it has ended, anyone at the table can look at anyone who was in it, until the next game starts or that player gives up or loses their seat. Being away makes no difference.

## Coming back

When you sit down, and as each game starts, you alone are sent a line that ends with `rejoin` and your seat's key. Keep it secret. It lasts as long as your seat, and its case doesn't matter.

If you're cut off during a game, your seat is kept for one turn time. Connect again, and type `rejoin KEY`. You're shown your game as it stands, with any warning that still applies, or the results if it has ended. The key also works if the server hasn't noticed that you're gone, and your old connection is then closed.

The game goes on while you're away. Your threads enter each bath, and you can be late. If it ends, your cloth is scored, and your seat is kept until your time is up or another game starts. `start` needs two players who aren't away.

## Running out of time

If the clock marks you ready, the first `ready` that you send in the next five seconds of that game is refused, so that it can't end your next step by accident. If you're tying or shifting again by then, you're told that it came too late, and that typing it again will count for this step. The refusal changes nothing in the game, and your warning stands. Your next `ready` is judged as usual, however soon it comes.

The clock acts within a second of the time running out. If the server stalls, the lines that are waiting when it wakes count before the clock acts, and so does a `rejoin`. The clock may hold off for up to two seconds for that. A stall adds no other time to a step.

## Losing your seat

- **To the clock.** The first time that you run out of time, you're marked ready as you stand, or your bath is drawn by lot, and you're warned. If you also run out of time at the next step that waits for you, you lose your seat and your cloth, just as if you'd quit. Only your own accepted `ready` or `dye` breaks the row, and every game begins with a clean slate.
- **To a visitor.** Between games, someone who joins a full table takes the seat of whoever has been silent longest, if that's at least twice the turn time. Any line that isn't blank, such as `look`, starts your silence again, and so does the end of a game.

Either way you're told why, your connection is closed, and your name is free at once.

You also give up your seat if you `quit`, if you aren't back in time, if you're cut off between games, or if you're cut off while the server can't keep another seat (see Limits).

## Limits

- **Coming and going.** A table answers 20 arrivals in any five seconds at once, counting both `join` and `rejoin`. Each further one gets their seat, but waits a quarter of a second for the answer, and can't leave until then. Nobody is refused for it, and no news is skipped. That keeps such news under 7 kB/s, so it can't cut off a player who reads at 10 kB/s. A player who stops reading is still disconnected.
- **Kept seats.** The server keeps at most 1,000 seats for away players, and at most 100 for any one network address (for IPv6, one /48). A seat counts against the address of the connection that dropped, for as long as it's kept. A drop beyond either limit gives up the seat at once.
- **Connections.** A server that's full turns away every new connection, even that of a player with a key.
- **A late `ready`.** The five seconds run until the server reads the line. A `ready` that's sent within them, but is held up past them by a stall, counts for the next step.
- **Stalls.** If the server wakes to a backlog that takes longer to read than the clock holds off, a player who answered in time can still be late.
- **Unfinished lines.** A player who leaves a line unfinished for ten minutes is disconnected. The ten minutes count from that line's latest byte.

## What's proved and what's only tested

`stet prove --thorough` checks the proofs, and `stet test --thorough --scripts` runs the tests. Apart from secrecy, which holds through any run of events, a rule is proved one move or one change at a time. No proof rules out a panic, which would undo that change. The motifs' pictures and points are taken as src/motif.stet gives them.

| Rule | Proved | Only tested |
|-|-|-|
| Baths | Bound cells keep their color, and all the others change by the one mixing table. No other move changes a color. | The table keeps each move's result. |
| Moves | Apart from a late `ready`, a move is accepted exactly when the rules allow it. It does just what you asked, and a refused one changes nothing in the game. | Commands are read correctly. |
| Turns | Only the dyer chooses a bath, once everyone is ready, and the turn then passes on. | A player who leaves is taken out, and the right player opens the next game. |
| Weaving | Each row is an unbroken run of its thread, as far along as it was slid. | The pictures and text are right. |
| Scores | The motifs that count are on offer, show in the cloth and share no cell. None counts twice, no other choice scores more, and the highest scores win. | Motifs are dealt as described, and the results are announced as they were worked out. |
| Secrecy | Until the weaving, others' ties, unties, slides and keys make no difference to your threads, or to the text that's queued for you. The gaps are listed below. | That text reaches the right connection, and tables are kept apart. |
| Looking | It changes nothing in a game, and queues nothing for anyone else. | `look NAME` shows the player you named, as the results gave them. |
| The clock | Each step gets the full time, nothing that's done during it buys more, and nobody is hurried early. The clock never ties, unties or slides for anyone. | It does act, and soon enough, and it lets waiting lines in first. |
| A late `ready` | Your first one within five seconds of the clock's changes neither the game nor the warnings, and your next is judged as usual. | You're told why, and only your `ready` or a new game ends those seconds early. |
| Lateness | A step that's out of time warns only those who are late, and unseats only those of them who already have a warning. During a game, no command but your own accepted `ready` or `dye` takes back your warning. | Every late player is warned or unseated, and one who is unseated isn't woven. |
| Visitors | A `join` is accepted exactly when the rules allow it. It only unseats whoever has been silent longest at a full table, between games, after twice the turn time. | Every line but a blank one breaks a silence. |
| Being away | A kept seat gets one turn time. A drop or a return changes neither the game nor the line, and `start` removes just those who are away. | The right drops keep a seat, within both limits, and an away player fares like one who types nothing. |
| Keys | `rejoin` opens only a seat that has that key, which then answers to the new connection alone. | Every live key works, keys differ and end with their seats, and you're shown the right things. |
| Old connections | A connection can only act on a table while it holds its seat there. | No two get the same number, and each is told why it's closed. |
| Crowds | Nothing is proved. | A player who reads at 10 kB/s keeps up, and one who stops reading delays nobody. |

The proof of secrecy has four gaps:

- For keys, it leaves out the move that ends a game.
- It covers each thing that the clock does to a player, but not the loops that pick those players. The compiler checks that they ask for nobody's threads or key text.
- Between games, any line keeps your seat from a visitor, so the others may learn that you typed something.
- It says nothing of how long a reply takes, or of when a player who has stopped reading is dropped.

A few things are checked as the server runs: numbers are in range, a game starts with two to five players, whoever acts and each known key has a seat, and the clock never judges by a time in the future. A command that failed one of these checks would end just its own connection.
