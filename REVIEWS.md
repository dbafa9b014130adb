# Reviews

## 2027-01-07, at 9e9a811
**No bug found.** All of this was tried on the built server, over real sockets.

- **Rules.** 1,500 random games at a table of up to five, with quits, drops and takeovers, against a separately written model. Refusals, turn order, charts, woven colors, scores, motif lines and winners all agreed. Of the 6,625 cloths, 1,246 scored, and 34 had more than one motif.
- **Input.** Reversed, open-ended and huge ranges, tabs, CRLF, NUL, telnet and non-ASCII bytes, names of 16 and 17 letters, lines of 256, 257 and 100,000 bytes, and commands sent together before a half-close. Also the edges of `--turn-time` and `--seed`.
- **Seats.** Everyone late twice, two seats running out together at the last step, being away through the results and the next `start`, six visitors at once at a full table, a takeover from a connection that had stopped reading, and the ten-minute limits in real time.
- **Load.** 40 clients racing through 10,000 connections left no seat or key behind. With 14,500 players running out of time, another table's `look` took 3 ms at worst, and 17 ms beside a flood of input. Memory was 3 MB after 15,000 games on the same two connections.

### For the owner to decide
These follow README.md and NOTES.md, but could hurt a player.

1. **One client can switch off coming back for everyone.** It sits down twice at a new table, starts, and drops both connections, 500 times over. That took 0.3 s, and used all 1,000 kept seats, which last a turn time. Bob, in a game at `main`, was then cut off: he forfeited at once, and his key was refused. Should one address be able to hold them all?
2. **A full server turns away a player who has a key.** With 256 file descriptors, 158 idle players at tables of their own filled it, and the next connection got "The server is full" before it could type anything. Between games, such players may stay for good. Should there be room for `rejoin`, or a limit on sitting alone?
3. **During a game, `look bob` is refused to everyone but Bob,** though its ticket says "anyone at their table". That keeps threads secret, as SPEC.md asks, so I'd leave it. It's the first question in NOTES.md.
4. **A restart ends every game.** Players are told that the server is shutting down, and their keys then open nothing.
5. **The ten minutes for an unfinished line count from its latest byte.** A player who added to one every 50 s was still connected after 10.5 minutes, while those who stopped were dropped on time. NOTES.md could be read either way.

## 2027-01-07, at 1783af4
**One bug found.** This review looked where the last didn't, mostly at what one connection can do to another. All of it was tried on the built server, over real sockets.

### Bug: a stranger can put a player out of their seat, by coming and going quickly
**Input.** On a server with the default options, Ann types `join ann`, and then reads without stopping at 1 MB/s (10,000 bytes every 10 ms). One other client connects, sends `join eve` and `quit` together, waits for "Goodbye.", and does so again, over and over.

**Right answer.** Ann keeps her seat. Rule 9 in NOTES.md says that a visitor without her key never takes it while the table has room, or before she's been silent for twice the turn time. NOTES.md disconnects a player who stops reading, but she never stops.

**What the program did.** In three runs of three, she lost her seat within a second, after 7,000 to 12,000 visits. She was sent `! You fell too far behind. Goodbye.` and disconnected. Her key then opened no seat, and the stranger could sit down as `ann`. Reading at 125 kB/s, she lasted 1.2 s. At 10 MB/s she outlasted 25,000 visits, so the stranger needs a faster link than hers.

**An opponent can do it during a game.** Mallory drops his connection and comes back with his own key, 12,000 times, which takes a second. Ann, reading at 125 kB/s, is cut off with the same line, and can rejoin. If he also uses up the 1,000 kept seats (point 1 above), she forfeits at once: her key is refused, and he plays on alone. That happened in four runs of four.

### Tried, and right
- **Bursts.** Up to 10,000 open connections joining one table, or using one key, all at once, also on a busy or a paused server. A player who read at full speed was never cut off.
- **Endings.** `ready`, `quit` and ties sent just before a close or a reset all counted. A line cut short by a drop, such as `tie a-c 5-1`, wasn't played. In real time, a player who stopped reading was cut off after a minute, and news didn't put off the ten minutes for an unfinished line.
- **Input.** A line sent a byte at a time, lines of 255 to 258 bytes with CR and LF arriving apart, HTTP and TLS openings from a seated player, a byte order mark, no-break spaces, en dashes, and names such as `help` and `get`.
- **Size.** 14,900 tables at once took 223 MB, and a shutdown told every player within 0.6 s. Over 300 games with striped cloths, `look NAME` took 0.5 ms at worst.

### For the owner to decide
These follow README.md and NOTES.md, but could hurt a player.

6. **A `ready` that comes too late counts for the next step.** Ann ran out of time before the last bath, Bob chose it, and her `ready` then arrived. It ended her shifting, with all three slides unused. Should a late player's `ready` be refused for a moment?
7. **If the server stalls, its players are blamed.** With `--turn-time 2s`, it was paused for 7 s, and both players sent `ready` as the pause began. When it woke, both were announced as out of time, and Bob's `ready` was refused and his warning stood. Should lines that have already arrived be read before the clock acts?
