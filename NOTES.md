# Notes

## Open questions
- How many is "a few dots"? We take 2 to 8. Eight dots have 28 links, so both edge masks and a
  verdict fit in one 64-bit word. Nine dots have some 700 times as many positions.
- SPEC.md doesn't say what happens when the links run out and nobody has completed the figure. We
  call that a draw.

## Rules that must always hold
1. Renaming the dots never changes a position's key or its verdict.
2. Positions that really differ never share a key.
3. A player loses exactly when they complete the figure in their own color, and each announced loss
   shows that figure.
4. The winner that's reported is the one who wins with perfect play.
5. The computer never gives up a win, or a draw.
6. The players take turns, a link is colored only once, and a refused move changes nothing.

## Other rules
- A figure is complete even if other links, of either color, cross it or join its dots.
- A drawn figure is forbidden wherever it fits, whichever letters were used to draw it. It needn't
  be connected.
- A figure is refused if it lists a link twice, or needs more dots than the board has.
- There's no passing. A player with no safe link has to complete the figure, and a last link that
  completes it is a loss and not a draw.
- If a move completes the figure in several places, one of them is shown.
- When it's lost, the computer still plays a safe link while there is one.
- A link can be typed in either order and either case. In `play`, a bad move is asked for again.
- A key depends only on the colored links, and not on the figure or on how many dots are unused.
  Swapping the two colors isn't a renaming.
- The table is built afresh for each run, and nothing is saved. "Positions in the table" counts
  those that were searched, and not those in the endgame's solved layers.
- Among equally good moves, the computer's choice can depend on what it has searched in that run,
  but never on the number of cores or on timing.
- Quitting, or ending the input, announces no result and exits with 0. A bad option or starting
  move exits with 2, and a failure to read or write with 1.
- Links are in color on a terminal, unless NO_COLOR has a value, or TERM is unset or `dumb`.
