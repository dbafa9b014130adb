# Reviews

## 2027-01-07, at 9e9a811
**No bug found.** All of this was tried on the built server, over real sockets.

- **Rules.** 1,500 random games at a table of up to five, with quits, drops and takeovers, against a separately written model. Refusals, turn order, charts, woven colors, scores, motif lines and winners all agreed. Of the 6,625 cloths, 1,246 scored, and 34 had more than one motif.
- **Input.** Reversed, open-ended and huge ranges, tabs, CRLF, NUL, telnet and non-ASCII bytes, names of 16 and 17 letters, lines of 256, 257 and 100,000 bytes, and commands sent together before a half-close. Also the edges of `--turn-time` and `--seed`.
- **Seats.** Everyone late twice, two seats running out together at the last step, being away through the results and the next `start`, six visitors at once at a full table, a takeover from a connection that had stopped reading, and the ten-minute limits in real time.
- **Load.** 40 clients racing through 10,000 connections left no seat or key behind. With 14,500 players running out of time, another table's `look` took 3 ms at worst, and 17 ms beside a flood of input. Memory was 3 MB after 15,000 games on the same two connections.

### For the owner to decide
These follow README.md and NOTES.md, but could hurt a player.

1. **One client can switch off coming back for everyone.** It sits down twice at a new table, starts, and drops both connections, 500 times over. That took 0.3 s, and used all 1,000 kept seats, which last a turn time. Bob, in a game at `main`, was then cut off: he forfeited at once, and his key was refused. Should one address be able to hold them all?
2. **A full server turns away a player who has a key.** With 256 file descriptors, 158 idle players at tables of their own filled it, and the next connection got "The server is full" before it could type anything. Between games, such players may stay for good. Should there be room for `rejoin`, or a limit on sitting alone?
3. **During a game, `look bob` is refused to everyone but Bob,** though its ticket says "anyone at their table". That keeps threads secret, as SPEC.md asks, so I'd leave it. It's the first question in NOTES.md.
4. **A restart ends every game.** Players are told that the server is shutting down, and their keys then open nothing.
5. **The ten minutes for an unfinished line count from its latest byte.** A player who added to one every 50 s was still connected after 10.5 minutes, while those who stopped were dropped on time. NOTES.md could be read either way.
