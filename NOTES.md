# Notes

## Open questions about the spec
- **Is there one round of tying, or one before each bath?** With one, every cloth would have just two colors. So players may tie and untie before each bath, as ikat dyers do.
- **What happens at the ends of a thread that slides?** Wrapping around would put its last color before its first. So a thread is longer than the cloth is wide, and slides only as far as its slack allows.
- **Which cells count toward a motif?** All of its rectangle, the ground as well as the figure, since both are needed for it to show.
- **How long are ties secret?** A dyed thread gives its ties away, so nobody sees another player's threads until the cloths are woven.
- **Should a player who has gone quiet lose their seat?** Today they keep it for as long as they're connected. They're dealt into every game, and add 35 minutes to a game of two at the default turn time. Five of them fill a table for good. The others can only move to another table. The alternative is to unseat whoever runs out of time twice in a row.
- **Who may start a game?** Today anyone at the table may, so a stranger can sit down, start and quit before a friend arrives. The friend is shut out until that game ends or everyone leaves it. The alternative is to wait until everyone agrees.
- **Should any names be refused?** Today none is, so a player named `you` makes the others read "you will choose red or blue" when it isn't their turn.

## Rules that must always hold
1. What I've bound keeps its color through a bath.
2. Everyone enters every bath, and all that's exposed changes by the same mixing table.
3. Sliding a thread never reorders its colors.
4. No cell of my cloth counts toward two motifs, and I get the best score that my cloth allows.
5. Nobody sees or changes my ties, threads or slides before the cloths are woven.
6. We choose baths in turn, and only once everyone has finished tying.
7. A player who leaves or goes quiet can't hold up the rest of us for good.

## Other rules that a player would notice
- A name or a table is 1 to 16 ASCII letters or digits, and case doesn't matter. The default table is `main`. There are no passwords, so anyone who knows a table's name may sit there between games.
- Nobody can join a table during its game.
- Baths are chosen in the order that players sat down. After each game, whoever chose its first bath moves to the end. If they've left, nobody moves.
- `ready` and slides can't be taken back. A refused slide costs nothing. A tie takes the first spare cord. Ties may overlap, and stay on until they're untied.
- Nothing that happens during a step extends its time. If the dyer leaves, the next dyer gets the full time.
- When a step runs out of time, late players are marked ready as they stand, and a late dyer's bath is drawn by lot.
- A player who quits or loses their connection forfeits, and can't return to that game. The rest play on with the same number of baths, even if only one is left.
- Players who tie for the highest score share the win.
- A motif can't be turned or mirrored.
- A refusal begins with `!`, and a request to act with `>`.
- Until a visitor has typed a command, a line that isn't one closes the connection. So does a line of over 256 bytes, or ten minutes of silence, before they sit down.
- A seated player may stay silent, but loses their seat if they leave a line unfinished for ten minutes.
- A player who stops reading what they're sent loses their seat.
