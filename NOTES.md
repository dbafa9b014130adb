# Notes

## Open questions about the spec
- **Is there one round of tying, or one before each bath?** With one, every cloth would have just two colors. So players may tie and untie before each bath, as ikat dyers do.
- **What happens at the ends of a thread that slides?** Wrapping around would put its last color before its first. So a thread is longer than the cloth is wide, and slides only as far as its slack allows.
- **Which cells count toward a motif?** All of its rectangle, the ground as well as the figure, since both are needed for it to show.
- **How long are ties secret?** A dyed thread gives its ties away, so nobody sees another player's threads until the cloths are woven.

## Rules that must always hold
1. What I've bound keeps its color through a bath.
2. Everyone enters every bath, and all that's exposed changes by the same mixing table.
3. Sliding a thread never reorders its colors.
4. No cell of my cloth counts toward two motifs, and I get the best score that my cloth allows.
5. Nobody sees or changes my ties, threads or slides before the cloths are woven.
6. We choose baths in turn, and only once everyone has finished tying.
7. A player who leaves or goes quiet can't hold up the rest of us for good.
