# Notes

## Open questions about the spec
- **Is there one round of tying, or one before each bath?** With one, every cloth would have just two colors. So players may tie and untie before each bath, as ikat dyers do.
- **What happens at the ends of a thread that slides?** Wrapping around would put its last color before its first. So a thread is longer than the cloth is wide, and slides only as far as its slack allows.
- **Which cells count toward a motif?** All of its rectangle, the ground as well as the figure, since both are needed for it to show.
- **How long are ties secret?** A dyed thread gives its ties away, so nobody sees another player's threads until the cloths are woven.

## Rules that must always hold
1. What I've bound keeps its color through a bath.
2. Everyone enters every bath, and all that's exposed changes by the same mixing table.
3. Sliding a thread never reorders its colors.
4. No cell of my cloth counts toward two motifs, and I get the best score that my cloth allows.
5. Nobody sees or changes my ties, threads or slides before the cloths are woven.
6. We choose baths in turn, and only once everyone has finished tying.
7. A player who leaves or goes quiet can't hold up the rest of us for good.
8. I lose my seat to the clock only if I was late twice in a row in this game, and was warned after the first time.
9. A visitor never takes my seat during a game, while the table has room, or before I've been silent for twice the turn time.
10. Once someone has lost their seat, nothing that their old connection does affects the table, even if someone new sits down with that name.

## Other rules that a player would notice
- A name or a table is 1 to 16 ASCII letters or digits, and case doesn't matter. The default table is `main`. There are no passwords, so anyone who knows a table's name may sit there between games.
- The name `you` is refused, and the visitor can try again. A table may be called `you`.
- Nobody can join a table during its game.
- A visitor to a full table takes the seat of whoever has been silent longest, or of the one nearer the front if two are level, and sits at the end of the line. A visitor who is refused unseats nobody.
- Silence counts from the latest of sitting down, the player's last line that wasn't blank, and the end of the table's last game. A line that's refused counts, and so does one that's too long, whatever is in it.
- Baths are chosen in the order that players sat down. After each game, whoever chose its first bath moves to the end. If they've left, nobody moves.
- `ready` and slides can't be taken back. A refused slide costs nothing. A tie takes the first spare cord. Ties may overlap, and stay on until they're untied.
- Nothing that happens during a step extends its time. If the dyer leaves, the next dyer gets the full time.
- The first time that a player is late, they're marked ready as they stand, or their bath is drawn by lot. Unless the game is then over, they alone are warned.
- A player who is also late for the next step that waits for them loses their seat. Only their own accepted `ready` or `dye` breaks the row, and every game begins with a clean slate.
- Losing a seat is like quitting, even at the last step, and no bath is drawn for a dyer who goes that way. Where several are late, each is judged by their own record, in the order that they sit. Nobody who loses their seat at that step is woven or scored.
- A player who loses their seat to the clock or to a visitor is sent what was still due, and then a line that begins with `!` and says why. Their connection is closed, and their name is free at once.
- A player who quits or loses their connection forfeits, and can't return to that game. The rest play on with the same number of baths, even if only one is left.
- Players who tie for the highest score share the win.
- A motif can't be turned or mirrored.
- A refusal begins with `!`, and a request to act with `>`.
- Until a visitor has typed a command, a line that isn't one closes the connection. So does a line of over 256 bytes, or ten minutes of silence, before they sit down.
- Between games, a player may stay silent until a visitor needs their seat.
- A player loses their seat if they leave a line unfinished for ten minutes.
- A player who stops reading what they're sent loses their seat.
