# Notes

## Rules that must always hold
1. What I've bound keeps its color through a bath.
2. Everyone enters every bath, and all that's exposed changes by the same mixing table.
3. Sliding a thread never reorders its colors, so nothing wraps around from one end to the other.
4. No cell of my cloth counts toward two motifs, and I get the best score that my cloth allows. A motif takes up its whole rectangle, the ground as well as the figure.
5. Nobody sees or changes my ties, threads or slides before the cloths are woven. That goes for dyed threads too, since they would give my ties away.
6. We choose baths in turn, and only once everyone has finished tying.
7. A player who leaves or goes quiet can't hold up the rest of us for good.
8. I lose my seat to the clock only if I was late twice in a row in this game, and was warned after the first time, or if I've been away for a whole turn time.
9. A visitor without my key never takes my seat during a game, while the table has room, or before I've been silent for twice the turn time.
10. A seat answers to one connection at most. Once a connection has lost its seat or been replaced in it, nothing that it does affects the table, not even its closing, and not even if someone new sits down with that name.
11. Only my key opens my seat, and nobody else is ever sent it.
12. If I'm back in time, I have the very threads, ties, slides and place in line that I'd have had if I had stayed and typed nothing.
13. The chart of a finished cloth has, between its bars, the very colors that were woven, and its score and motifs are those that the results gave.
14. Looking changes nothing in a game, and nobody else is sent anything because of it.
15. If I read at 10 kB/s, nobody else's coming and going can cut me off.
16. No one address can use up the seats that are kept for others. On IPv6, a whole /48 counts as one address.
17. If I answered in time, a stall never makes me late. README.md gives the one limit to this, which is a backlog that outlasts the clock's hold-off.

## Other rules that a player would notice

### Connections
- A refusal begins with `!`, and a request to act with `>`.
- Until a visitor has typed a command, a line that isn't one closes the connection. So does a line of over 256 bytes, or ten minutes of silence, before they sit down.
- Being disconnected for an unfinished line, or for not reading, counts as being cut off.
- A connection whose seat is lost or taken over is sent what was still due, and then a line that begins with `!` and says why.

### Sitting down
- A name or a table is 1 to 16 ASCII letters or digits, and case doesn't matter. The default table is `main`, and a table may be called `you`.
- There are no passwords, so anyone who knows a table's name may sit there between games. During a game, nobody can, except by coming back to their own seat.
- A newcomer sits at the end of the line. If two players at a full table have been silent equally long, the one nearer the front gives way. A visitor who is refused unseats nobody, and can try again.
- Between games, a player may stay silent until a visitor needs their seat. Sitting down and coming back each start their silence again. So does a line that's refused, and one that's too long, whatever is in it.
- The table is only invited to start when it has two players who aren't away. If `start` is accepted, those who are away leave first, all together.

### Playing
- Baths are chosen in the order of the line. After each game, whoever chose its first bath moves to the end. If they've left, nobody moves.
- Players may tie and untie before each bath. A tie takes the first spare cord. Ties may overlap, and stay on until they're untied.
- `ready` and slides can't be taken back. A refused slide costs nothing.
- A player who gives up or loses their seat forfeits, and can't return to that game. The rest play on with the same number of baths, even if only one is left.
- A motif can't be turned or mirrored.
- Players who tie for the highest score share the win.

### The clock
- Nothing that happens during a step extends its time. If the dyer leaves, the next dyer gets the full time.
- A late player alone is warned, and not if the game is then over.
- Where several are late, each is judged by their own record, in the order that they sit. No bath is drawn for a dyer who loses their seat, and nobody who loses it at the last step is woven or scored.
- If a late `ready` comes while its player is still marked ready, they get the usual "You've already said that you're ready", and it counts as the one that's refused. That goes for a dyer too, since typing it again wouldn't choose the bath.
- Seats run out in the order that their players were cut off, and before any step that's also out of time. The clock takes up to a second to act, so a seat and its key may last that much longer.

### Being away and coming back
- A key is 32 letters and digits, drawn by the system and not from `--seed`.
- Each drop gets a full turn time. A game treats an away player like one who types nothing, even if everyone is away, and their name stays taken.
- The welcome back comes first, then the last game's results if that seat's cloth was in them and no game is on, then what `look` would show, and last any warning that stands.
- The others hear of a return only if the player was away. Between games, they're then told whether they can start.
- Whatever follows `rejoin` counts as a key, even nothing. Every key that opens no seat gets the same refusal, and a seated player is always told that they already have a seat.

### Looking
- A finished chart is scored against its own game's motifs. It belongs to the seat, and never passes to someone new with that name.
- `look NAME` has a different refusal for a name that isn't at this table, such as `you`, for a player with no chart yet, and for threads that are still secret. None of them depends on other tables.
- More than one word after `look`, or a word that couldn't be a name, gets a refusal that gives both forms, whether or not its sender is seated.
