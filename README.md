# Tie, Dye and Shift

A pattern game based on ikat cloth, for two to five players. You bind your threads in secret, take turns choosing dye baths that everyone must enter, and then slide threads until motifs appear.

      a --|########....########################~~~~########|--
        --|#########....########################~~~~#######|--
      b --|###....########################~~~~#############|--
        --|####....########################~~~~############|--
      c --|#########....########################~~~~#######|--
        --|#######....########################~~~~#########|--

## Running it

    stet build
    tmp/main --listen 127.0.0.1:7000

Each player connects with a line-by-line client, as in `nc 127.0.0.1 7000`. `--turn-time 2m` changes how long a game waits at each step, which is five minutes by default. `--seed 1` deals the same motifs on every run, in the order that games start. Games are kept only in memory.

## Playing

Type `join ann`, or `join ann loft` for a table of your own. The name `you` is refused. Once everyone is seated, anyone types `start`, and five motifs go on offer. `look` shows your game, `help` has the rules and the mixing table, and `quit` leaves.

1. **Tie.** You have six white threads, a to f, of 16 cells each. `tie a-c 5-6` binds a stretch of neighboring threads with one of your five cords, and `untie 1` frees a cord. Then type `ready`.
2. **Dye.** One player types `dye red`, `dye yellow` or `dye blue`, but not the dye that was just used. Bound cells keep their color. The rest mix like paint, and all three dyes make black. If someone leaves meanwhile, the dyer is asked again, but gets no more time. Steps 1 and 2 repeat for at least four baths, until everyone has chosen equally often.
3. **Shift.** The cords come off, and you get three slides, such as `slide b right 1`. The cloth is the middle 12 cells of the loom, and a thread can end up at most two cells from where it began. Then type `ready`.

A motif shows if its figure is in one color that its ground lacks. It counts once, and double in its prized color. Where motifs overlap, the server picks the best set that shares no cell. The highest score wins.

For a first try, `tie a-c 5-6` before the first bath and `slide b right 1` after the last one make a white chevron.

## Looking at a chart

`look bob` shows Bob's threads in the numbered chart, with his score and a line for each motif that counts. Use it to find a motif that the results name, and to see which threads were slid. Nobody else hears that you looked.

During a game, you can only look at your own threads. Once it has ended, anyone at the table can look at anyone who was in it, until the next game starts or that player gives up or loses their seat. Being away makes no difference.

## Coming back

When you sit down, and as each game starts, you alone are sent a line that ends with `rejoin` and your seat's key. Keep it secret. It lasts as long as your seat, and its case doesn't matter.

If you're cut off during a game, your seat is kept for one turn time. Connect again, and type `rejoin KEY`. You're shown your game as it stands, with any warning that still applies, or the results if it has ended. The key also works if the server hasn't noticed that you're gone, and your old connection is then closed.

The game goes on while you're away. Your threads enter each bath, and you can be late. If it ends, your cloth is scored, and your seat is kept until your time is up or another game starts. `start` needs two players who aren't away.

## Running out of time

If the clock marks you ready, the first `ready` that you send in the next five seconds of that game is refused, so that it can't end your next step by accident. If you're tying or shifting again by then, you're told that it came too late, and that typing it again will count for this step. The refusal changes nothing in the game, and your warning stands. Your next `ready` is judged as usual, however soon it comes.

If the server stalls, the lines that are waiting when it wakes count before the clock acts, and so does a `rejoin`. The clock may hold off for up to two seconds for that. A stall adds no other time to a step.

## Losing your seat

- **To the clock.** The first time that you run out of time, you're marked ready as you stand, or your bath is drawn by lot, and you're warned. If you also run out of time at the next step that waits for you, you lose your seat and your cloth, just as if you'd quit. Only your own accepted `ready` or `dye` breaks the row, and every game begins with a clean slate.
- **To a visitor.** Between games, someone who joins a full table takes the seat of whoever has been silent longest, if that's at least twice the turn time. Any line that isn't blank, such as `look`, starts your silence again, and so does the end of a game.

Either way you're told why, your connection is closed, and your name is free at once.

You also give up your seat if you `quit`, if you aren't back in time, if you're cut off between games, or if you're cut off while the server can't keep another seat (see Limits).

## Limits

- **Coming and going.** A table answers 20 arrivals in any five seconds at once, counting both `join` and `rejoin`. Each further one gets their seat, but waits a quarter of a second for the answer, and can't leave until then. Nobody is refused for it, and no news is skipped. That keeps such news under 7 kB/s, so it can't cut off a player who reads at 10 kB/s. A player who stops reading is still disconnected.
- **Kept seats.** The server keeps at most 1,000 seats for away players, and at most 100 for any one network address (for IPv6, one /48). A seat counts against the address of the connection that dropped, for as long as it's kept. A drop beyond either limit gives up the seat at once.
- **Connections.** A server that's full turns away every new connection, even that of a player with a key.
- **A late `ready`.** The five seconds run until the server reads the line. A `ready` that's sent within them, but is held up past them by a stall, counts for the next step.
- **Stalls.** If the server wakes to a backlog that takes longer to read than the clock holds off, a player who answered in time can still be late.
- **Unfinished lines.** A player who leaves a line unfinished for ten minutes is disconnected. The ten minutes count from that line's latest byte.

## What's proved

These gaps apply to all of the rules below:

- The proofs don't rule out a panic, which would undo that one change to a table.
- Baths, moves, weaving, scores and turns are proved one move at a time. It's only tested that a table keeps each move's result, takes out a player who leaves, and announces the results that were worked out.
- The clock is proved never to act early. It's only tested that it does act, by ending a step or taking back an away player's seat once the time is up, and that it lets waiting lines in first.

The rules:

- **Baths.** Every player's bound cells keep their color, and every exposed cell changes by the one mixing table, which adds that bath's dye and no other. No other move changes a color.
- **Moves.** Apart from a late `ready` (see below), a move is accepted exactly when the rules allow it, and a refused one changes nothing in the game. Tying and untying come before a bath, sliding comes after the last one, and none of them after saying that you're ready. Each does to your threads just what you asked. A table plays it in the seat that has your name. `start` and `look` never change a game that's under way.
- **Weaving.** Each row of a cloth is an unbroken run of its thread, in the order that it was dyed, and as far along as it was slid.
- **Scores.** Every motif that counts is on offer and really shows in your cloth. No cell counts toward two motifs, no motif counts twice, and no other such choice in that cloth scores more. The winners are just those whom nobody outscores. The shapes' pictures and points are taken as src/motif.stet gives them.
- **Turns.** Only the player whose turn it is can choose a bath, and only once everyone is ready. The turn then passes to the next seat, and everyone has to get ready again.
- **Looking.** `look` and `look NAME` change nothing in a game, and the table queues nothing for anyone else. During a game, they can't show you another player's threads (see Secrecy). When a game ends, each seat keeps the threads that its cloth was woven from, and a drop or a return leaves them alone. It's only tested that nothing else changes them, and that `look NAME` shows the player you named, with the colors, score and motifs that the results gave.
- **Secrecy.** Until the cloths are woven, other players' keys, ties, unties and slides make no difference to your threads, or to any text that your table queues for you, refusals included. That holds for every seat, through any run of commands, arrivals, departures, drops, returns, late players' moves, warnings and lost seats (src/room/secrecy.stet). It stops in five places:
  - For keys, it leaves out the move that ends a game. The compiler checks that a key is put into words only by `join` and by a player's command.
  - It ends at the table's queue for each player. Getting that to the right connection is only tested.
  - For the clock, it covers each late player's move, warning or unseating, and each seat that runs out. The loops that pick those players aren't part of it, but the compiler checks that they ask for nobody's threads or key text.
  - Between games, any line keeps a seat from a visitor, so the others may learn that you typed something.
  - It says nothing of how long a reply takes, or of when a player who has stopped reading is dropped. Both can vary with what that player was shown.
- **The clock.** Each step gets the full time when it begins, and no command, departure, drop or return during it buys more. If the dyer leaves while choosing, the next dyer's turn is a new step. Nobody is hurried before the step's time is up, and the clock never ties, unties or slides for anyone.
- **A late `ready`.** The table notes when the clock marks you ready. For five seconds from then, your `ready` changes neither the game nor the warnings. Any `ready` of yours ends that, so the next is judged as usual. That nothing else but a new game ends it, and what you're told, are only tested.
- **Losing a seat to the clock.** A step that's out of time unseats only a player whom it was waiting for, and who has a warning from this game. It gives a warning only to someone who was late, and queues its text for them. Your own accepted `ready` or `dye` takes back your warning, and no other command, departure, drop or return does. That every late player is in fact warned or unseated, and that an unseated player isn't woven, are only tested.
- **Losing a seat to a visitor.** A visitor's `join` is accepted exactly when their name is allowed and free, no game is under way, and there's room or someone has been silent for twice the turn time. Nobody is unseated during a game, while there's room, or before they've been silent that long, and a refused visitor changes nothing at the table. The one who goes has been silent longest, or is nearest the front of those who are level. Sitting down, coming back and the end of a game each start your silence again. It's only tested that every line but a blank one does so too, `look` included.
- **Being away.** When your seat is kept after a drop, it's kept for one turn time. Neither that drop nor your return changes the game, the order of the seats, the keys or anyone else's connection. Seats run out in the order of the drops, and before any step that's also out of time. An accepted `start` removes just those who are away, and leaves at least two. Which drops keep a seat, the limits of 100 and 1,000, and that the game treats an away player like one who types nothing, are only tested.
- **Coming back.** `rejoin` only opens the seat of a player who has that key. That seat then answers to the new connection and no other, and if it was connected, nothing is queued for the other players. That every live key is accepted, that keys differ and end with their seats, and what you're shown, are only tested.
- **After losing a seat, or being replaced in it.** Nothing that a connection does reaches a table, not even its closing, unless it still holds the seat there. The server tells connections apart by number. That no number is used twice, and that the old connection is told why and closed, are only tested.

## What's only tested

Reading commands, all the text and pictures, dealing motifs, seating and who chooses first in the next game, keeping tables apart, and slow or vanished clients. Random crowds come and go while a player reads at 10 kB/s, who has to keep up. Random stalls must never make an answer late. On the wire, a test checks that each of five players, a player at another table and a visitor are sent the same bytes before the weaving, with and without the others' secret moves. Random runs compare who keeps a seat, which keys work, who is warned, whose `ready` is too late, who is asked to dye, who is woven and whose chart is shown with a plain model. They also compare dropping and coming back with staying, and each finished chart with the results. A script plays 80 full tables at once on the built server, and then has everyone walk away from 80 more. It also cuts off more players than either limit allows, and counts those who can come back.

## What's checked as it runs

Numbers that name a thread, a cell or a cord are in range, a game starts with two to five players, whoever acts at a table has a seat there, and so does each key that the server knows. A command that broke one of these would end just its own connection. The clock checks that the time by which it judges a kept seat isn't in the future.
