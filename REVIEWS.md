# Reviews

## 2027-01-09, at 9ac333f

One minor bug. No verdict was wrong, no win or draw was given up, and nothing crashed.

### Bug: on seven and eight dots, `--prefer` changes hints and the computer's own choices
NOTES.md says that the list "doesn't affect hints, verdicts or reviews, or what the computer chooses
for itself, except through the moves that are played". The ticket says that when the list has
nothing for it, the computer chooses "as it does today". In each pair below, the list has just the
links that the computer plays anyway, so the same moves are played, with no undo or earlier hint.
Both commands should print the same.

    printf 'BE\nCE\nDF\n' | avoid play -d 7 -c red                 # Red colors AB, AE, AC, EF
    printf 'BE\nCE\nDF\n' | avoid play -d 7 -c red -p AB,AE,AC     # Red colors AB, AE, AC, FG

    printf 'CG\nhint\n' | avoid play -d 7 -f square -c red           # AB, DE, then "Try BE"
    printf 'CG\nhint\n' | avoid play -d 7 -f square -c red -p AB,DE  # AB, DE, then "Try EF"

The right answers are EF and "Try BE", but with the list it gave FG and "Try EF". Those win too, so
play is still perfect. But a teacher who copies the start of a game into a list can get another game
once the list runs out. It happened in 1 to 3% of random short games on seven and eight dots, and in
7 to 13% of those of the square with hints. It wasn't seen in about 1,700 on five and six dots.

### For the owner to decide
- **A listed link that would slip is passed over, and nothing says so.** With `play -p CD,DE`, type
  AB and then AC. Blue answers CD and then AD, since DE would lose. A teacher may first find that
  out in front of the class. NOTES.md has this as an open question.
- **Where the list has nothing, an undo can change the computer's answer.** With
  `play -d 7 -f square`, type AC, undo and AC. Blue answers CG and then FG. NOTES.md allows it.
- **Part of a list can be lost without a word.** `play -p CD -p BE AB` uses only BE. In
  `play -p CD BE`, without quotes, BE becomes Red's first move.
- **Early verdicts on seven and eight dots rest on layers that are only tested,** as README.md says.
  None that was checked here was wrong.

### What was tried
- A separate solver agreed with `solve`, `solve --every-move`, `play -c both -p` and the rest of a
  `review`, from 11,842 random positions on two to seven dots, and 485 on eight with at least seven
  links colored. The figures were random, with one link to all of them, and some were disconnected.
  That solver was too slow to finish a run of earlier positions on eight dots.
- In 1,838 random games on eight dots, `review` agreed with `solve` at up to three moves each, with
  the dots and the figure renamed. A search for slow reviews found none over 0.3 s.
- 173 sessions on eight dots, with lists, hints and undos, printed the same on one core as on four.
  An added `review` changed no move or hint.
- The printed keys of 1,500 renamed positions on five dots matched just when the positions were alike.
- Bad lists, figures and moves, odd `undo` numbers, CRLF, invalid UTF-8, a 300 MB line, closed input
  and output, a full disk, piping `play` into itself, and color on a terminal all did as documented.

## 2027-01-09, a second review, at 444e187

No new bug. The one above still happens, and there's nothing new for the owner to decide. This
review looked where the first didn't, above all at early positions on eight dots.

### What was tried
- **Every figure on every board,** against separate solvers that use none of the program's code.
  Apart from renamings, that's 12,345 figures on eight dots and 1,245 cases on two to seven, each
  drawn with shuffled letters. Each got `solve` from the empty board and from a random early position,
  `solve --every-move`, a `review` of a random game, and `play -c both`, with a list half the time.
  Every verdict, slip and move that was checked agreed. On eight dots, that's those up to move 13,
  and how each `play` ended. The layers are still only tested, but now for every figure.
- On eight dots, Red wins with 21 figures, Blue with 478, and the rest are drawn. For those 499,
  `solve --every-move` agreed in 1,991 more positions with up to 12 links colored. 32 of those ran
  under valgrind, which has no AVX-512.
- In 800 sessions on six and seven dots, with lists, starting moves, hints, reviews and `undo N`, all
  24,000 replies agreed with a separate solver. The computer always took the first playable link.
- Without `--prefer`, 600 random commands on four to eight dots printed just what the build from
  before the ticket prints (b2adaa3).
- NOTES.md lets a hint change the computer's later choices, but none did in 2,700 random games.
- The slowest review found, of a figure with ten links, took 0.6 s, and about the same on one core.
  README.md's times weren't confirmed: the tetrahedron took 190 ms and not 45, but this machine's
  own speed varied threefold. 600 rounds of hint, review and undo in one session on eight dots
  stayed at 48 MB, and didn't slow down.
- On a terminal: Ctrl-D in mid-line, Ctrl-C, stopping and resuming, arrow keys and non-blocking
  input. Also a folder as input, options in odd forms and places, two dots, and undoing starting
  moves or the computer's first move. None misbehaved.
