# Avoid the Forbidden Shape

`avoid` is a command for math circles that explore this game. Red and Blue take turns coloring links
among 2 to 8 dots, which are named A, B, C and so on. Red starts, and the first to complete a
forbidden figure, such as a triangle, in their own color loses. If the links run out first, it's a
draw. You choose the dots and the figure, and `avoid` says who wins with perfect play, plays
perfectly against you, and shows where a game went wrong.

## Finding out who wins
Build the program once, from this folder:

    stet build -o tmp/avoid

Then give `solve` the moves so far, or none to ask about the empty board. Unless you choose
otherwise, there are six dots and the figure is a triangle. Here Red has colored AB, Blue CD and
Red AC:

    $ tmp/avoid solve --every-move AB CD AC
    Avoid the triangle (AB AC BC) on 6 dots.

       A  B  C  D  E  F
    A     r  r  .  .  .
    B  r     .  .  .  .
    C  r  .     b  .  .
    D  .  .  b     .  .
    E  .  .  .  .     .
    F  .  .  .  .  .

    Key: 00000010000022
    Blue to move. With perfect play, Blue wins.
    A best move: AD
    Moves that win: AD AE AF BE BF CE CF
    Moves that lose: BC BD DE DF EF
    Positions in the table: 507

- **The grid** has a row and a column for each dot. The link AC is where row A meets column C, and
  again where row C meets column A. `r` is a red link, `b` is a blue one, and `.` is still free.
  When someone loses, the completed figure's links are named, and put in brackets, as in `[r]`.
- **The key** is a code for the position. Two positions have the same key exactly when one is the
  other with its dots renamed, so you can compare keys to see whether two games are really the same.
- **The moves** that win, draw or lose do so for the player to move, with perfect play afterward.
  They're listed only with `--every-move`.
- **Positions in the table** is how many positions the program searched and remembered in this run,
  counting each key once. It isn't the size of the game, and it's 0 if nothing had to be searched.
  On seven and eight dots, it leaves out the late positions that are solved in bulk.

You can choose the dots and the figure for `solve`, `play` and `review` alike:

    tmp/avoid solve --dots 8 --figure square    # choose a figure by its name
    tmp/avoid solve --figure AB,BC,CA,CD        # or draw your own, by its links
    tmp/avoid figures                           # list the figures that have names

## Reviewing a game
`review` gives the verdict after each move. A slip is a move that turns its player's win into a draw
or a loss, or their draw into a loss, and it's shown with every move that would have kept the
result:

    $ tmp/avoid review --dots 4 AB CD AC BD BC
    Avoid the triangle (AB AC BC) on 4 dots.
    With perfect play, it's a draw.
    1. Red AB: it's a draw.
    2. Blue CD: it's a draw.
    3. Red AC: it's a draw.
    4. Blue BD: Red wins. A slip: AD would have drawn.
    5. Red BC: Blue wins. A slip: AD would have won.

       A  B  C  D
    A    [r][r] .
    B [r]   [r] b
    C [r][r]    b
    D  .  b  b

    Red completed the triangle AB AC BC and loses. Blue wins.
    Slips: Red 1, Blue 1. The last was move 5.

## Playing a game
On your turn, type a link such as AB. The computer is Blue unless you say otherwise.

    tmp/avoid play                              # you're Red
    tmp/avoid play --computer red               # or blue, both or neither
    tmp/avoid play AB CD                        # start after some moves
    tmp/avoid play --prefer CD,BE,AF            # give the computer links to try first, in order

You can type these in place of a link. All but `hint` still work when the game has ended.

| Type | To |
|-|-|
| `hint` | See a best move, and the verdict |
| `review` | See the review of the moves that stand |
| `undo` | Take back a person's latest move, and any computer's move after it |
| `undo N` | Take back move N, as the review numbers it, and all later ones |
| `quit` | Stop |

## Preparing a lesson
With given dots and a given figure, each position has one chosen link. It's the hint, it's what the
computer colors when it chooses for itself, and it's what `solve` names as "A best move", with or
without `--every-move`. It doesn't depend on the order of the moves, who made them or whether they
were starting moves, nor on any list, hint, review or undo. So a game that you rehearse is the game
that the class meets. A position with its dots renamed needn't get the renamed link.

To have a class meet one line of play, give `play` a list with `--prefer` or `-p`. On each of its
turns, the computer goes down the list from the start, and colors the first link that it can play.
If there's none, it chooses for itself. It silently passes over a link that:
- is already colored,
- would give up a win or a draw, or
- would complete the figure while another link is safe.

So check your line with `avoid review` first. The computer won't make a move that's marked there as
a slip, or with links that were still safe. With `--computer both`, both colors use the one list. It
never limits a person's moves, and hints don't follow it.

Give all of the links in one list, since a second `--prefer` is refused. A list with spaces needs
quotes, as in `-p "CD BE"`. Without them, `-p CD BE` is a list of one link and a starting move.

## How sure it is
What's proved has been checked by machine for every case. What's only tested has been tried on many
cases, mostly against a slower and simpler method. The proofs don't rule out a crash or a hang.

**These are proved for every board and figure:**
- Two positions have the same key exactly when one is the other with its dots renamed, and renaming
  the dots never changes who wins.
- The players take turns, and each move colors one free link. A player loses exactly when they
  complete the figure in their own color, and each loss comes with the links of that figure.
- An undo leaves just the game that the earlier moves make.
- The computer chooses a free link, and completes the figure only if every free link would.

**These are proved on up to six dots:**
- Every verdict is that of perfect play.
- The computer's choices, which are also its hints, never give up a win or a draw.
- With the same dots and figure, the same position always gets the same link. From a `--prefer`
  list, the computer takes the first link that it can play.
- A review finds a slip exactly when a move gives up a win or a draw, and lists just the moves that
  would have kept it.

**On seven and eight dots, early answers rest on a part that's only tested.** While more than 15
links are free, the program first solves the game's late positions in bulk. Those four promises are
then proved only if that part is right. This affects `solve` with more than 15 links free, the whole
of a `play` that starts from such a position or is taken back to one, and every review on those
boards.

**Reading what you type and printing the answers are only tested,** on every board. That includes
passing the computer's choice on to be played, keeping a list's order, drawing the grid and counting
slips. It's also only tested that drawing the figure with other letters gives the same chosen link.

## For programmers
NOTES.md has the rules that must always hold, and the smaller ones that this page leaves out.

### How it works
A position is two edge masks. Its key is those masks under a canonical labeling, which
src/labeling.stet finds by refining the dots into classes and breaking ties, in about 90 ns.
src/solver.stet searches the game, and keeps what it learns in a table by key. It tries the moves in
an order that src/ordering.stet works out from the position alone, and the chosen link is the first
that the computer can play.

While more than 15 links are free, it doesn't search to the end. It first solves the endgame
backward from the full board, on all cores, and then searches only the few moves that lead there.

| In src/ | What it does |
|-|-|
| atlas.stet | Lists each pattern of Red's links once, by its canonical labeling, at build time |
| sheet.stet, packing.stet | Hold one bit for each set of links that Blue could have beside a pattern |
| shuffle.stet | Renames the links of a whole sheet, which is how Red's moves are followed |
| endgame.stet | Solves a layer, which is all the patterns with one number of links, from the next |
| opening.stet, book.stet | Search the moves before a layer, and choose which layers to solve and keep |

### Speed
| On eight dots, with four cores and AVX-512 | Time | Memory |
|-|-|-|
| solving path or claw | 2 ms | 6 MB |
| solving the other named figures, except the tetrahedron | 10 to 20 ms | up to 17 MB |
| solving a drawn game, such as the tetrahedron or AB,BC,CA,CD,DE,EF,FG,BH | 35 to 45 ms | up to 19 MB |
| a whole game of the hexagon or the tetrahedron | 25 to 40 ms | up to 36 MB |
| a whole game with all 28 links in `--prefer`, over 250 random lists and figures | 100 ms typically, 270 ms at most | up to 39 MB |
| reviewing a whole game, over 1,600 random games and figures | 65 ms typically, 270 ms at most | up to 38 MB |

It takes about 2.5 times as long on one core, and likewise with only AVX2. Use `stet build`, since a
development build has no vector code and is far slower. In 3,400 random sessions on eight dots, the
longest wait for a move or a hint was 100 ms.

### Proofs
src/naming.stet says what a renaming is, and src/perfect.stet what perfect play and a good move are.
The claims are beside the code, and their lemmas are in src/proofs/. `stet prove --list-claims`
lists them all, including smaller ones on reading links and lists.

The 15 above is `min_free_links` in src/book.stet. When layers are used, the proof still covers the
table, the searches, finding a position's place in a layer, and which layer answers a question. It
takes three things on trust:
- The bit that's stored and read for each position is right. So sheet.stet, packing.stet,
  shuffle.stet, the solving in endgame.stet and reusing an old layer's memory are only tested.
- The endgame knows which of Red's patterns contain the figure. That's only tested too.
- Each step in the atlas only renames the dots. The build checks them all, with a proved check.

One rule is also checked on every call: if the computer can't find a move that keeps its verdict, or
the referee refuses its move, the program stops with an error.

### Tests
A change has to pass `stet prove --thorough`, and then `stet test --thorough --scripts`.

| Where | What's tested |
|-|-|
| src/NAME.tests | One module. Layers, verdicts and moves are compared with the plain search in src/minimax.tests, and earlier layers with playing one round into the next |
| src/commands/, src/main.tests | What each command prints, in whole transcripts and in random sessions |
| test/ | The built program, and keys and perfect play in every position of smaller games |
| slow/ | The same on larger boards, every figure's patterns, and the time limits on eight dots |

Those commands don't run slow/. Build each .stet file there as a program, and run it. Pass each .sh
file the built `avoid`.

The tests run without vector instructions, unless you use `stet test --optimized`. Otherwise only
test/optimized.sh covers those, by comparing six commands' output from builds with and without them.
