// Checks the book against the search alone, all through random games on eight dots.
import random
import /src/book { min_free_links }
import /src/figure { Figure }
import /src/game { Game, Rules }
import /src/links
import /src/solver { Solver }

fn check(figure_text: Str, edit rng: random.Rng) {
  figure = Figure.parse(figure_text) else panic("not a figure")
  rules = Rules.of(8, figure) else panic("the figure doesn't fit")
  var with_layers = Solver.new(rules, :whole_game), alone = Solver.new(rules)
  _ = with_layers.verdict(Game.new(rules))
  for _ in 0..20 {
    var game = Game.new(rules), moves = links.list(links.among(8))
    rng.shuffle(edit moves)
    for link in moves {
      game.play(link) catch _ { break }

      // With no more free links than this, `alone` uses no layers.
      if rules.free_links(game.position).count_ones() > min_free_links { continue }
      if with_layers.verdict(game) != alone.verdict(game) {
        (red, blue) = (links.names(game.position.red), links.names(game.position.blue))
        panic("{figure_text}: the verdicts differ with red {red} and blue {blue}")
      }
    }
  }
}

fn main() {
  var rng = random.new(1), all = links.list(links.among(8))
  for figure in ["hexagon", "bowtie", "tetrahedron", "AB,BC,CA,CD,DE,EF,FG,BH"] {
    check(figure, edit rng)
  }

  for size in 5..=14 {
    rng.shuffle(edit all)
    check(all[..size].map(link => links.name(link)).join(","), edit rng)
  }
}
