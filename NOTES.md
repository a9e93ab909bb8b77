# Notes

## Rules that must always hold
1. Renaming the dots never changes a position's key or its verdict, and positions that really differ
   never share a key.
2. The players take turns, and a link is colored only once. A person may color any free link,
   whatever list the computer has.
3. A player loses exactly when they complete the figure in their own color, and each announced loss
   shows that figure.
4. Every verdict is that of perfect play, and a review calls a move a slip exactly when it worsens
   its player's result.
5. The computer and its hints never give up a win or a draw, and never complete the figure while
   another link is safe, whatever list it's given to prefer.
6. The past never affects a choice. With the same dots and figure, the same position always gets the
   same link as a hint, as the computer's own move and as `solve`'s best move. The same `--prefer`
   list always gives it the same link, or none. So after an undo, it's as if those moves had never
   been played.
7. A refused move, a refused undo or a review never changes the game.
8. No link that's given to `--prefer` is dropped from the list without an error.

## Other rules
### The game
- There's no passing. A player with no safe link has to complete the figure, and a last link that
  completes it is a loss and not a draw.
- A figure is complete even if other links, of either color, cross it or join its dots.
- A drawn figure is forbidden wherever it fits, whichever letters were used to draw it. It needn't
  be connected.
- If a move completes the figure in several places, one of them is shown.
- A link can be typed in either order and either case.

### The command line
- A figure is refused if it lists a link twice, or needs more dots than the board has.
- A `--prefer` list is written like a drawn figure, with commas or spaces. It's refused if it's
  empty, or has a word that isn't a link, a link that isn't on the board or a link twice, even with
  `--computer neither`. It may have links that the starting moves color.
- A second `--prefer` is refused before either list is read, even with the same links or with
  `--computer neither`. Any other option that's given twice keeps its last value.
- Quitting, or ending the input, exits with 0, and an unfinished game gets no result. A bad option
  or starting move exits with 2, and a failure to read or write with 1.
- Links are in color on a terminal, unless NO_COLOR has a value, or TERM is unset or `dumb`.

### `solve`
- A key depends only on the colored links, and not on the figure or on how many dots are unused.
  Swapping the two colors isn't a renaming.
- The table is built afresh for each run, and nothing is saved.
- A position's chosen link doesn't depend on whether the figure was named or drawn, on the letters
  that drew it, or on the number of cores or timing.

### `play`
- A bad move is asked for again. The words `hint`, `undo`, `review` and `quit` work in either case,
  and a line can be any length.
- Starting moves are reviewed and taken back like any others.
- `undo N` has one space and then only digits. If anything else follows `undo` and a space, or
  there's no such move, the undo is refused, even after the game has ended.
- When a game ends, even by its starting moves, `play` asks "Undo, review or quit", unless the
  computer plays both colors. Any other answer only asks again.
- On eight dots, no move or hint keeps a player waiting for a second.

### `review`
- It refuses what `solve` does, and then prints no review. It lists links alphabetically.
- A player who is already lost can't slip. If they complete the figure while some free links
  wouldn't have, the review lists those as still safe.
- Reviewing any game on eight dots takes under two seconds.
