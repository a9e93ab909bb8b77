// Checks every position of every game on six dots, of the named figures on seven, and of a few
// games on eight.
import /src/figure { Named }
import /test/whole_games

fn main() {
  whole_games.check_every_figure(6)
  for named in Named.all { whole_games.check_figure(7, named.name) }
  for figure in ["path", "claw", "triangle"] { whole_games.check_figure(8, figure) }
}
