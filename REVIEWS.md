# Reviews

## 2027-01-09, at 9ac333f

One minor bug. No verdict was wrong, no win or draw was given up, and nothing crashed.

### Bug: on seven and eight dots, `--prefer` changes hints and the computer's own choices
NOTES.md says that the list "doesn't affect hints, verdicts or reviews, or what the computer chooses
for itself, except through the moves that are played". The ticket says that when the list has
nothing for it, the computer chooses "as it does today". In each pair below, the list has just the
links that the computer plays anyway, so the same moves are played, with no undo or earlier hint.
Both commands should print the same.

    printf 'BE\nCE\nDF\n' | avoid play -d 7 -c red                 # Red colors AB, AE, AC, EF
    printf 'BE\nCE\nDF\n' | avoid play -d 7 -c red -p AB,AE,AC     # Red colors AB, AE, AC, FG

    printf 'CG\nhint\n' | avoid play -d 7 -f square -c red           # AB, DE, then "Try BE"
    printf 'CG\nhint\n' | avoid play -d 7 -f square -c red -p AB,DE  # AB, DE, then "Try EF"

The right answers are EF and "Try BE", but with the list it gave FG and "Try EF". Those win too, so
play is still perfect. But a teacher who copies the start of a game into a list can get another game
once the list runs out. It happened in 1 to 3% of random short games on seven and eight dots, and in
7 to 13% of those of the square with hints. It wasn't seen in about 1,700 on five and six dots.

### For the owner to decide
- **A listed link that would slip is passed over, and nothing says so.** With `play -p CD,DE`, type
  AB and then AC. Blue answers CD and then AD, since DE would lose. A teacher may first find that
  out in front of the class. NOTES.md has this as an open question.
- **Where the list has nothing, an undo can change the computer's answer.** With
  `play -d 7 -f square`, type AC, undo and AC. Blue answers CG and then FG. NOTES.md allows it.
- **Part of a list can be lost without a word.** `play -p CD -p BE AB` uses only BE. In
  `play -p CD BE`, without quotes, BE becomes Red's first move.
- **Early verdicts on seven and eight dots rest on layers that are only tested,** as README.md says.
  None that was checked here was wrong.

### What was tried
- A separate solver agreed with `solve`, `solve --every-move`, `play -c both -p` and the rest of a
  `review`, from 11,842 random positions on two to seven dots, and 485 on eight with at least seven
  links colored. The figures were random, with one link to all of them, and some were disconnected.
  That solver was too slow to finish a run of earlier positions on eight dots.
- In 1,838 random games on eight dots, `review` agreed with `solve` at up to three moves each, with
  the dots and the figure renamed. A search for slow reviews found none over 0.3 s.
- 173 sessions on eight dots, with lists, hints and undos, printed the same on one core as on four.
  An added `review` changed no move or hint.
- The printed keys of 1,500 renamed positions on five dots matched just when the positions were alike.
- Bad lists, figures and moves, odd `undo` numbers, CRLF, invalid UTF-8, a 300 MB line, closed input
  and output, a full disk, piping `play` into itself, and color on a terminal all did as documented.
