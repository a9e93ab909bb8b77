// Checks every position of every game on up to five dots, of the named figures on six, and of a few
// on seven, which is where the layers come in. slow/perfect_play.stet goes further.
import /src/figure { Named }
import ./whole_games

fn main() {
  for dots in 2..=5 { whole_games.check_every_figure(dots) }
  for named in Named.all { whole_games.check_figure(6, named.name) }
  for figure in ["triangle", "square", "claw"] { whole_games.check_figure(7, figure) }
}
