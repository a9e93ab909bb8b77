# Avoid the Forbidden Shape

Red and Blue take turns coloring links among 2 to 8 dots, which are named A, B, C and so on. Red
starts, and the first to complete the forbidden figure in their own color loses. `avoid` says who
wins with perfect play, and plays perfectly against you.

## Running it

    stet build -o tmp/avoid

    tmp/avoid solve                             # who wins on six dots, avoiding a triangle?
    tmp/avoid solve --dots 8 --figure square    # choose the dots and the figure
    tmp/avoid solve --figure AB,BC,CA,CD        # or draw your own figure, by its links
    tmp/avoid figures                           # list the figures that have names
    tmp/avoid play                              # you're Red: type a link such as AB, hint or quit
    tmp/avoid play --computer red               # or blue, both or neither

`solve` and `play` can both start after some moves:

    $ tmp/avoid solve --every-move AB CD AC
    Avoid the triangle (AB AC BC) on 6 dots.

       A  B  C  D  E  F
    A     r  r  .  .  .
    B  r     .  .  .  .
    C  r  .     b  .  .
    D  .  .  b     .  .
    E  .  .  .  .     .
    F  .  .  .  .  .

    Key: 00000010000022
    Blue to move. With perfect play, Blue wins.
    A best move: AD
    Moves that win: AD AE AF BE BF CE CF
    Moves that lose: BC BD DE DF EF
    Positions in the table: 507

When someone loses, the completed figure's links are named, and put in brackets in the grid.

## How it works
A position is two edge masks. Its key is those masks under a canonical labeling, which
src/labeling.stet finds by refining the dots into classes and breaking ties, in about 90 ns.
src/solver.stet searches the game, and keeps what it learns in a table by key.

While more than 15 links are free, it doesn't search to the end. It first solves the endgame
backward from the full board, on all cores, and then searches only the few moves that lead there.

| In src/ | What it does |
|-|-|
| atlas.stet | Lists each pattern of Red's links once, by its canonical labeling, at build time |
| sheet.stet, packing.stet | Hold one bit for each set of links that Blue could have beside a pattern |
| shuffle.stet | Renames the links of a whole sheet, which is how Red's moves are followed |
| endgame.stet | Solves a layer, which is all the patterns with one number of links, from the next |
| opening.stet, book.stet | Search the moves before a layer, and choose which layers to solve and keep |

| On eight dots, with four cores and AVX-512 | Time | Memory |
|-|-|-|
| solving path or claw | 2 ms | 6 MB |
| solving the other named figures, except the tetrahedron | 10 to 20 ms | up to 17 MB |
| solving a drawn game, such as the tetrahedron or AB,BC,CA,CD,DE,EF,FG,BH | 35 to 45 ms | up to 19 MB |
| a whole game of the hexagon or the tetrahedron | 25 to 40 ms | up to 36 MB |

It takes about 2.5 times as long on one core, and likewise with only AVX2. Use `stet build`, since a
development build has no vector code and is far slower.

## How sure it is
**Proved,** for the referee in src/game.stet, given its list of the places where the figure fits:
- A loss comes with one of those places, and all of its links are in the loser's color.
- Whoever completes one loses on that move, and only your own move can make you lose.
- If nobody loses, the game is drawn exactly when the links run out.
- A move is allowed exactly when the game is on and the link is free. It colors just that link, and
  the turn passes. A refused move changes nothing.

Finding those places, the small helpers that read a mask, and printing the figure are only tested.

**Only tested:**
- Renaming the dots never changes a key, and positions that really differ never share one. The
  number of keys matches Pólya's theorem for all positions on up to seven dots, and for 2.6 million
  on eight. Random and highly symmetric positions keep their keys when they're renamed.
- The reported winner is right whatever the dots are called, and the computer never gives up a win
  or a draw. It agrees with a plain search in every position of every figure on up to six dots, of
  the named figures and two wider ones on seven, and of the triangle, path and claw on eight. Other
  figures of up to six dots, and one that uses all eight, are compared on the larger boards only in
  random endgames.
- On eight dots, the solved layers agree with the search alone through the second half of random
  games, for 14 figures. Another 14 get the winners that a search to the end gave.

The longest of those runs are in slow/. Build each .stet file there as a program, and run it. Pass
each .sh file the built `avoid`.

**Checked at run time:** if the computer can't find a move that keeps its verdict, or the referee
refuses its move, the program stops with an error.
