# Avoid the Forbidden Shape

Red and Blue take turns coloring links among 2 to 8 dots, which are named A, B, C and so on. Red
starts, and the first to complete the forbidden figure in their own color loses. `avoid` says who
wins with perfect play, plays perfectly against you, and shows where a game went wrong.

## Running it

    stet build -o tmp/avoid

    tmp/avoid solve                             # who wins on six dots, avoiding a triangle?
    tmp/avoid solve --dots 8 --figure square    # choose the dots and the figure
    tmp/avoid solve --figure AB,BC,CA,CD        # or draw your own figure, by its links
    tmp/avoid figures                           # list the figures that have names
    tmp/avoid play                              # you're Red: type a link such as AB
    tmp/avoid play --computer red               # or blue, both or neither
    tmp/avoid play --prefer CD,BE,AF            # give the computer links to try first, in order
    tmp/avoid review AB CD AC AD BC             # go over a game, move by move

`solve` and `play` can both start after some moves:

    $ tmp/avoid solve --every-move AB CD AC
    Avoid the triangle (AB AC BC) on 6 dots.

       A  B  C  D  E  F
    A     r  r  .  .  .
    B  r     .  .  .  .
    C  r  .     b  .  .
    D  .  .  b     .  .
    E  .  .  .  .     .
    F  .  .  .  .  .

    Key: 00000010000022
    Blue to move. With perfect play, Blue wins.
    A best move: AD
    Moves that win: AD AE AF BE BF CE CF
    Moves that lose: BC BD DE DF EF
    Positions in the table: 507

When someone loses, the completed figure's links are named, and put in brackets in the grid.

`review` gives the verdict after each move. A slip is a move that turns its player's win into a draw
or a loss, or their draw into a loss, and it's shown with every move that would have kept the result:

    $ tmp/avoid review --dots 4 AB CD AC BD BC
    Avoid the triangle (AB AC BC) on 4 dots.
    With perfect play, it's a draw.
    1. Red AB: it's a draw.
    2. Blue CD: it's a draw.
    3. Red AC: it's a draw.
    4. Blue BD: Red wins. A slip: AD would have drawn.
    5. Red BC: Blue wins. A slip: AD would have won.

       A  B  C  D
    A    [r][r] .
    B [r]   [r] b
    C [r][r]    b
    D  .  b  b

    Red completed the triangle AB AC BC and loses. Blue wins.
    Slips: Red 1, Blue 1. The last was move 5.

In `play`, you can type these in place of a link. All but `hint` still work when the game has ended.

| Type | To |
|-|-|
| `hint` | See a best move, and the verdict |
| `review` | See the review of the moves that stand |
| `undo` | Take back a person's latest move, and any computer's move after it |
| `undo N` | Take back move N, as the review numbers it, and all later ones |
| `quit` | Stop |

With given dots and a given figure, each position has one chosen link. It's the hint, it's what the
computer colors when it chooses for itself, and it's what `solve` names as "A best move", with or
without `--every-move`. It doesn't depend on the order of the moves, who made them or whether they
were starting moves, nor on any list, hint, review or undo. So a game that you rehearse is the game
that the class meets. A position with its dots renamed needn't get the renamed link.

To have a class meet one line of play, give `play` a list with `--prefer` or `-p`. On each of its
turns, the computer goes down the list from the start, and colors the first link that it can play.
If there's none, it chooses for itself. It silently passes over a link that:
- is already colored,
- would give up a win or a draw, or
- would complete the figure while another link is safe.

So check your line with `avoid review` first. The computer won't make a move that's marked there as a
slip, or with links that were still safe. With `--computer both`, both colors use the one list. It
never limits a person's moves, and hints don't follow it.

Give all of the links in one list, since a second `--prefer` is refused. A list with spaces needs
quotes, as in `-p "CD BE"`. Without them, `-p CD BE` is a list of one link and a starting move.

## How it works
A position is two edge masks. Its key is those masks under a canonical labeling, which
src/labeling.stet finds by refining the dots into classes and breaking ties, in about 90 ns.
src/solver.stet searches the game, and keeps what it learns in a table by key. It tries the moves in
an order that src/ordering.stet works out from the position alone, and the chosen link is the first
that the computer can play.

While more than 15 links are free, it doesn't search to the end. It first solves the endgame
backward from the full board, on all cores, and then searches only the few moves that lead there.

| In src/ | What it does |
|-|-|
| atlas.stet | Lists each pattern of Red's links once, by its canonical labeling, at build time |
| sheet.stet, packing.stet | Hold one bit for each set of links that Blue could have beside a pattern |
| shuffle.stet | Renames the links of a whole sheet, which is how Red's moves are followed |
| endgame.stet | Solves a layer, which is all the patterns with one number of links, from the next |
| opening.stet, book.stet | Search the moves before a layer, and choose which layers to solve and keep |

| On eight dots, with four cores and AVX-512 | Time | Memory |
|-|-|-|
| solving path or claw | 2 ms | 6 MB |
| solving the other named figures, except the tetrahedron | 10 to 20 ms | up to 17 MB |
| solving a drawn game, such as the tetrahedron or AB,BC,CA,CD,DE,EF,FG,BH | 35 to 45 ms | up to 19 MB |
| a whole game of the hexagon or the tetrahedron | 25 to 40 ms | up to 36 MB |
| a whole game with all 28 links in `--prefer`, over 250 random lists and figures | 100 ms typically, 270 ms at most | up to 39 MB |
| reviewing a whole game, over 1,600 random games and figures | 65 ms typically, 270 ms at most | up to 38 MB |

It takes about 2.5 times as long on one core, and likewise with only AVX2. Use `stet build`, since a
development build has no vector code and is far slower. In 3,400 random sessions on eight dots, the
longest wait for a move or a hint was 100 ms.

## How sure it is
src/naming.stet says what a renaming is, and src/perfect.stet what perfect play is. The claims are
beside the code, and the lemmas that they need are in src/proofs/. The proofs are about calls that
return, so they don't rule out a crash or a hang.

**Proved, for every board and figure:**
- Two positions have the same key exactly when one is the other with its dots renamed.
- Renaming the dots never changes who wins with perfect play.
- The list of the figure's places has every copy of it on the board, and nothing else.
- A loss comes with one of those places, and all of its links are in the loser's color.
- Whoever completes one loses on that move, and only your own move can make you lose.
- If nobody loses, the game is drawn exactly when the links run out.
- A move is allowed exactly when the game is on and the link is free. It colors just that link, and
  the turn passes. A refused move changes nothing.
- A word is read as a link exactly when it's that link's two letters, and a link is printed as
  those. Putting links in order for printing neither drops one nor brings in another.
- If a `--prefer` list is accepted, every link in it is on the list that's read.
- The computer chooses a free link, and completes the figure only if every free link would. That goes
  for a link from a `--prefer` list too.
- Taking back move N succeeds exactly when there is one, and leaves the very game that the earlier
  moves make. `undo` alone goes back to just before a person's latest move, and is refused only if
  there's none.
- A review or a refused undo never changes the game.

**Proved on up to six dots,** where the solver searches to the end and uses no layers:
- The solver's verdicts are those of perfect play, and the move that it chooses never gives up a win
  or a draw. That also holds on a larger board, if the solver is only asked about positions with at
  most 15 free links.
- With the same dots and figure, the solver always chooses the same link in the same position,
  however that was reached and whatever it was asked before. That it's still the same when the figure
  is drawn with other letters is only tested.
- A review has each move in order, with the verdict of perfect play. It finds a slip exactly when
  the move gives up a win or a draw, and lists just the moves that would have kept it. If a player
  who was already lost completes the figure, it lists just the links that were still safe.
- The link taken from a `--prefer` list is the first that the computer can play: one that's free,
  keeps any win or draw, and doesn't complete the figure while another link is safe. If there's no
  such link, none is taken. So what's taken depends only on the list and the position.

**On seven and eight dots, those four rules are proved only if the layers were solved correctly.**
The proof covers the table, the searches, finding a position's place in a layer, and which of the
kept layers answers a question. It takes three things on trust:
- The bit that's stored and read for each position is right. So sheet.stet, packing.stet,
  shuffle.stet, the solving in endgame.stet and reusing an old layer's memory are only tested.
- The endgame knows which of Red's patterns contain the figure. That's only tested too.
- Each step in the atlas only renames the dots. The build checks them all, with a proved check.

**Only tested:** those layers, reading the command line and what's typed in a game, and passing the
solver's answers on to be played and printed, which includes showing the completed figure and
wording and counting a review's slips.
- Each layer, back to the one that an opening uses, is compared with playing one round into the
  next. That's done in random games and where Red is running out of moves, for 12 figures on eight
  dots and random ones on six and seven. A random figure can be any that fits the board.
- A plain search checks the last layers, and for two figures the first one on eight dots.
- Every renumbering of a sheet that any figure can need is run, and 20 of its marks are checked.
- In each of the three ways that it keeps layers, the solver agrees with a plain search in every
  position of the triangle, square and claw on seven dots, and in some games on seven and eight from
  16 free links on. So do the moves that `play` and `solve --every-move` print, in a few on seven.
- In random games on up to five dots, the printed verdicts and hints are compared with a plain
  search, and the last grid and the announcement with the referee.
- Reviews are compared with a plain search in random games on up to five dots, and from 15 free
  links on in three games on seven and eight. Random sessions with undos and reviews, on three to
  five dots, are compared with a plain list of the moves that stand, with and without `--prefer`.
- In random sessions on five to seven dots, with lists, starting moves, reviews and undos, each hint
  and each of the computer's own moves is compared with `solve`'s. So is one reply on eight dots, and
  in slow/, every move of six games there.
- Finding each `--prefer` on the command line, keeping the list's order, and using it only for the
  computer's moves are only tested. Its choice is compared with a plain search in random endgames,
  and in two positions with 17 free links.
- slow/ gives two seconds each to two of the slowest reviews found. It gives one second each to those
  six games, and to a hint and a listed move after a long undo.
- slow/ compares the solver with a plain search in every position of the named figures and two wider
  ones on seven dots, and of the triangle, path and claw on eight. It also has the winners that a
  search to the end gave for 14 figures on eight.
- slow/ checks which patterns contain the figure, on seven and eight dots, for every figure of up to
  14 links. Red never gets more.

The gate's tests run without vector instructions, and `stet test --optimized` runs them with. In the
gate, test/optimized.sh only compares six commands' output from builds with and without them.

The gate doesn't run slow/. Build each .stet file there as a program, and run it. Pass each .sh file
the built `avoid`.

**Checked at run time:** if the computer can't find a move that keeps its verdict, or the referee
refuses its move, the program stops with an error.
