# Notes

## Open questions
None.

## Rules that must always hold
1. Renaming the dots never changes a position's key or its verdict.
2. Positions that really differ never share a key.
3. A player loses exactly when they complete the figure in their own color, and each announced loss
   shows that figure.
4. The winner that's reported is the one who wins with perfect play.
5. The computer and its hints never give up a win or a draw, and never complete the figure while
   another link is safe, whatever list it's given to prefer.
6. The players take turns, a link is colored only once, and a refused move changes nothing.
7. Each verdict in a review is that of perfect play, and a move is called a slip exactly when it
   worsens its player's result.
8. After an undo, it's as if those moves had never been played: the same grid, turn, verdicts,
   hints and replies.
9. A review or a refused undo never changes the game.
10. In the same position, the same `--prefer` list gives the computer the same link, or none,
    whatever hints, reviews or undos came before.
11. The list never limits what a person may play.
12. Without `--prefer`, a game goes exactly as it would if the option didn't exist.
13. With the same dots and figure, the same position always gets the same link, as a hint, as the
    computer's own move and as `solve`'s best move.
14. No link that's given to `--prefer` is dropped from the list without an error.

## Other rules
- If the links run out and nobody has completed the figure, it's a draw.
- A figure is complete even if other links, of either color, cross it or join its dots.
- A drawn figure is forbidden wherever it fits, whichever letters were used to draw it. It needn't
  be connected.
- A figure is refused if it lists a link twice, or needs more dots than the board has.
- There's no passing. A player with no safe link has to complete the figure, and a last link that
  completes it is a loss and not a draw.
- If a move completes the figure in several places, one of them is shown.
- A `--prefer` list is written like a drawn figure, with commas or spaces. A link that's passed
  over is considered again on each later turn, and nothing is printed about the list.
- The list is refused if it's empty, or has a word that isn't a link, a link that isn't on the board
  or a link twice, even with `--computer neither`. It may have links that the starting moves color.
- A second `--prefer` is refused before either list is read, even with the same links or with
  `--computer neither`. Any other option that's given twice keeps its last value.
- The list doesn't affect verdicts or reviews, except through the moves that are played.
- A link can be typed in either order and either case. In `play`, a bad move is asked for again.
  The words `hint`, `undo`, `review` and `quit` work in either case, and a line can be any length.
- `review` refuses what `solve` does, and then prints no review. It lists links alphabetically.
- A player who is already lost can't slip. If they complete the figure while some free links
  wouldn't have, the review lists those as still safe.
- Reviewing any game on eight dots takes under two seconds.
- In `play`, starting moves are reviewed and taken back like any others.
- `undo N` has one space and then only digits. If anything else follows `undo` and a space, or
  there's no such move, the undo is refused, even after the game has ended.
- When a game ends, even by its starting moves, `play` asks "Undo, review or quit", unless the
  computer plays both colors. Any other answer only asks again.
- A key depends only on the colored links, and not on the figure or on how many dots are unused.
  Swapping the two colors isn't a renaming.
- The table is built afresh for each run, and nothing is saved. "Positions in the table" counts
  those that were searched, and not those in the endgame's solved layers.
- A position's chosen link doesn't depend on whether the figure was named or drawn, on the letters
  that drew it, or on the number of cores or timing.
- On eight dots, no move or hint keeps a player waiting for a second.
- Quitting, or ending the input, exits with 0, and an unfinished game gets no result. A bad option
  or starting move exits with 2, and a failure to read or write with 1.
- Links are in color on a terminal, unless NO_COLOR has a value, or TERM is unset or `dumb`.
