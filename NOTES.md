# Notes

## Open questions about the spec
- **What is a dyer told, whose `ready` comes just after the clock marked them ready?** A later step is waiting for them, but typing `ready` again wouldn't count for it. So they get the usual "You've already said that you're ready", and it counts as the one that's refused.
- **What is one network address, on IPv6?** One client often has a great many, so all those in one /48 count as one toward the 100 kept seats.
- **Is there one round of tying, or one before each bath?** With one, every cloth would have just two colors. So players may tie and untie before each bath, as ikat dyers do.
- **What happens at the ends of a thread that slides?** Wrapping around would put its last color before its first. So a thread is longer than the cloth is wide, and slides only as far as its slack allows.
- **Which cells count toward a motif?** All of its rectangle, the ground as well as the figure, since both are needed for it to show.
- **How long are ties secret?** A dyed thread gives its ties away, so nobody sees another player's threads until the cloths are woven.

## Rules that must always hold
1. What I've bound keeps its color through a bath.
2. Everyone enters every bath, and all that's exposed changes by the same mixing table.
3. Sliding a thread never reorders its colors.
4. No cell of my cloth counts toward two motifs, and I get the best score that my cloth allows.
5. Nobody sees or changes my ties, threads or slides before the cloths are woven.
6. We choose baths in turn, and only once everyone has finished tying.
7. A player who leaves or goes quiet can't hold up the rest of us for good.
8. I lose my seat to the clock only if I was late twice in a row in this game, and was warned after the first time, or if I've been away for a whole turn time.
9. A visitor without my key never takes my seat during a game, while the table has room, or before I've been silent for twice the turn time.
10. Once someone has lost their seat, nothing that their old connection does affects the table, even if someone new sits down with that name.
11. Only my key opens my seat, and nobody else is ever sent it.
12. If I'm back in time, I have the very threads, ties, slides and place in line that I'd have had if I had stayed and typed nothing.
13. A seat answers to one connection at most. Once I've come back, nothing that my old connection does affects the table, not even its closing.
14. The chart of a finished cloth has, between its bars, the very colors that were woven, and its score and motifs are those that the results gave.
15. Looking changes nothing in a game, and nobody else is sent anything because of it.
16. If I read at 10 kB/s, nobody else's coming and going can cut me off.
17. No one address can use up the seats that are kept for others.
18. If I answered in time, a stall never makes me late.

## Other rules that a player would notice
- A name or a table is 1 to 16 ASCII letters or digits, and case doesn't matter. The default table is `main`. There are no passwords, so anyone who knows a table's name may sit there between games.
- The name `you` is refused, and the visitor can try again. A table may be called `you`.
- Nobody can join a table during its game, except by coming back to their own seat.
- A visitor to a full table takes the seat of whoever has been silent longest, or of the one nearer the front if two are level, and sits at the end of the line. A visitor who is refused unseats nobody.
- Silence counts from the latest of sitting down, coming back, the player's last line that wasn't blank, and the end of the table's last game. A line that's refused counts, and so does one that's too long, whatever is in it.
- Baths are chosen in the order that players sat down. After each game, whoever chose its first bath moves to the end. If they've left, nobody moves.
- `ready` and slides can't be taken back. A refused slide costs nothing. A tie takes the first spare cord. Ties may overlap, and stay on until they're untied.
- Nothing that happens during a step extends its time. If the dyer leaves, the next dyer gets the full time.
- The first time that a player is late, they're marked ready as they stand, or their bath is drawn by lot. Unless the game is then over, they alone are warned.
- A player who is also late for the next step that waits for them loses their seat. Only their own accepted `ready` or `dye` breaks the row, and every game begins with a clean slate.
- Losing a seat is like quitting, even at the last step, and no bath is drawn for a dyer who goes that way. Where several are late, each is judged by their own record, in the order that they sit. Nobody who loses their seat at that step is woven or scored.
- A player who loses their seat to the clock or to a visitor is sent what was still due, and then a line that begins with `!` and says why. Their connection is closed, and their name is free at once.
- A player who quits, or isn't back in time, forfeits and can't return to that game. The rest play on with the same number of baths, even if only one is left.
- A key is 32 letters and digits, drawn by the system and not from `--seed`. It's sent on sitting down and when each game starts, and lasts exactly as long as the seat.
- A player whose connection ends during a game is away, and their seat is kept for one turn time from each drop. A drop between games gives up the seat at once, and so does one while the server is keeping 1,000 seats, or 100 for that connection's address.
- A game treats an away player like one who types nothing, even if everyone is away. If it ends first, they're scored, and keep their seat and name for the rest of their time.
- Seats run out in the order that their players were cut off, and before any step that's also out of time. The clock takes up to a second to act, so a seat and its key may last that much longer.
- `start` needs two players who aren't away, and the table is only invited to start when it has them. If it's accepted, those who are away leave first, all together.
- A player who comes back is sent a welcome, and then what `look` would show. During a game, a warning that still stands comes last. Between games, the last game's results come after the welcome, if that seat's cloth was in them.
- Coming back doesn't break a row of lateness, or add time to a step. The others hear of it only if the player was away, and between games they're then told whether they can start.
- If a key is used while its seat is connected, the old connection is sent what was still due, and then a line that begins with `!` and says why. It's then closed.
- Whatever follows `rejoin` counts as a key, even nothing. Every key that opens no seat gets the same refusal, and a seated player is always told that they already have a seat.
- Between games, `look NAME` shows anyone at the table that player's threads as they were woven, scored against that game's motifs. The chart belongs to the seat: it lasts until the next game starts or the seat is given up or lost, whether or not its player is away, and never passes to someone new with that name.
- `look NAME` has a different refusal for a name that isn't at this table, for a player with no chart yet, and for threads that are still secret. None of them depends on other tables.
- More than one word after `look`, or a word that couldn't be a name, gets a refusal that gives both forms, whether or not its sender is seated. `look you` is refused as a name that isn't at the table.
- Players who tie for the highest score share the win.
- A motif can't be turned or mirrored.
- A refusal begins with `!`, and a request to act with `>`.
- Until a visitor has typed a command, a line that isn't one closes the connection. So does a line of over 256 bytes, or ten minutes of silence, before they sit down.
- Between games, a player may stay silent until a visitor needs their seat.
- A player is disconnected if they leave a line unfinished for ten minutes, or stop reading what they're sent. That counts as a dropped connection.
