# Notes

## Open questions
- How many is "a few dots"? We take 2 to 8. Eight dots have 28 links, so both edge masks and a
  verdict fit in one 64-bit word. Nine dots have some 700 times as many positions.
- SPEC.md doesn't say what happens when the links run out and nobody has completed the figure. We
  call that a draw.

## Rules that must always hold
1. Renaming the dots never changes a position's key or its verdict.
2. Positions that really differ never share a key.
3. A player loses exactly when they complete the figure in their own color, and each announced loss
   shows that figure.
4. The winner that's reported is the one who wins with perfect play.
5. The computer never gives up a win, or a draw.
6. The players take turns, a link is colored only once, and a refused move changes nothing.
