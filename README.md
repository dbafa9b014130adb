# Tie, Dye and Shift

A pattern game based on ikat cloth, for two to five players. You bind your threads in secret, take turns choosing dye baths that everyone must enter, and then slide threads until motifs appear.

      a --|########....########################~~~~########|--
        --|#########....########################~~~~#######|--
      b --|###....########################~~~~#############|--
        --|####....########################~~~~############|--
      c --|#########....########################~~~~#######|--
        --|#######....########################~~~~#########|--

## Running it

    stet build
    tmp/main --listen 127.0.0.1:7000

Each player connects with a line-by-line client, as in `nc 127.0.0.1 7000`. `--turn-time 2m` changes how long a game waits at each step, which is five minutes by default. `--seed 1` deals the same motifs on every run. Games are kept only in memory.

## Playing

Type `join ann`, or `join ann loft` for a table of your own. Once everyone is seated, anyone types `start`, and five motifs go on offer. `look` shows your game, `help` has the rules and the mixing table, and `quit` leaves.

1. **Tie.** You have six white threads, a to f, of 16 cells each. `tie a-c 5-6` binds a stretch of neighboring threads with one of your five cords, and `untie 1` frees a cord. Then type `ready`.
2. **Dye.** One player types `dye red`, `dye yellow` or `dye blue`, but not the dye that was just used. Bound cells keep their color. The rest mix like paint, and all three dyes make black. Steps 1 and 2 repeat for at least four baths, until everyone has chosen equally often.
3. **Shift.** The cords come off, and you get three slides, such as `slide b right 1`. The cloth is the middle 12 cells of the loom, and a thread can end up at most two cells from where it began. Then type `ready`.

A motif shows if its figure is in one color that its ground lacks. It counts once, and double in its prized color. Where motifs overlap, the server picks the best set that shares no cell. The highest score wins.

For a first try, `tie a-c 5-6` before the first bath and `slide b right 1` after the last one make a white chevron.

## What's proved

- In a bath, every player's bound cells keep their color, and every exposed cell changes by the one mixing table, which adds that bath's dye and no other. No other move changes a color.
- A slide moves one thread by just the distance asked. Each row of a cloth is an unbroken run of its thread, in the order that it was dyed.
- No cell counts toward two motifs, no motif counts twice, and no other such choice among the motifs that were found scores more. Finding them, and what each is worth, is only tested.
- Only the player whose turn it is can choose a bath, and only once everyone is ready. The turn then passes to the next seat. Nobody can tie or untie between saying that they're ready and the bath.
- Tying, untying and sliding change nothing of another player's, and nothing on the public board. The finished pieces are given out only when the game is over.

## What's only tested

Reading commands and passing each to its rule, all the text and pictures, seating, the turn clock, and slow or vanished clients. That includes secrecy on the wire: a test checks that one player is sent the same bytes before the weaving, with and without another's secret moves. A script plays 80 full tables at once on the built server.
