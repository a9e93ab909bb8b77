// Checks every position of every game on six dots, of the named figures and two wider ones on
// seven, and of a few games on eight.
import /src/figure { Named }
import /test/whole_games

fn main() {
  whole_games.check_every_figure(6)
  for named in Named.all { whole_games.check_figure(7, named.name) }
  for wide in ["AB,BC,CD,DE,EF,FG", "AB,BC,DE,FG"] { whole_games.check_figure(7, wide) }
  for figure in ["path", "claw", "triangle"] { whole_games.check_figure(8, figure) }
}
