// Helps the scripts check the solver in every position that a game can reach.
//
// A plain search tries every move and lets the referee say how each game ends. It takes only the
// keys from the solver, and keys.stet checks those.
import /src/book { Scope }
import /src/figure { Figure }
import /src/game { Game, Rules }
import /src/labeling { Key }
import /src/links { DotCount, Link }
import /src/position { Position }
import /src/solver { Solver }
import /src/verdicts { Verdict }

// It has a solver for each scope, since they keep their layers in different ways.
type Audit { solvers: List<Solver>, verdicts: Map<Key, Verdict> = Map() }

// Returns the plain search's verdict, having checked the solver here and in all that can follow.
fn Audit.visit(edit self, game: Game) -> Verdict {
  if game.ending is some(:loss(loser, _)) { return :win_for(loser.other()) }
  if game.ending is some(:draw) { return :draw }
  key = labeling.key(game.position)
  if @verdicts.get(key) is some(known) { return known }

  // A solver is asked first, so that it has to search and can't just look up the next positions.
  var answers = List<(Verdict, Link)>()
  for edit solver in @solvers { answers.push((solver.verdict(game), solver.best_move(game))) }

  mover = game.position.mover()
  var best: Verdict = :win_for(mover.other())
  for link in links.list(game.rules.free_links(game.position)) {
    outcome = @visit(after(game, link))
    if outcome == :win_for(mover) or (outcome is :draw and best != :win_for(mover)) {
      best = outcome
    }
  }

  for (reported, chosen) in answers {
    if reported != best {
      panic("{describe(game)}: the verdict is {best}, not {reported}")
    }

    if @visit(after(game, chosen)) != best {
      panic("{describe(game)}: {links.name(chosen)} gives up {best}")
    }
  }

  @verdicts[key] = best
  best
}

fn after(game: Game, link: Link) -> Game {
  var next = copy game
  next.play(link) catch refusal { panic("{describe(game)}: {refusal.reason}") }
  next
}

fn describe(game: Game) -> Text {
  colored = "red {links.names(game.position.red)}, blue {links.names(game.position.blue)}"
  "avoiding {links.names(game.rules.figure.shape)} on {game.rules.dots} dots, {colored}"
}

// Returns how many different positions it checked.
fn audit(dots: DotCount, figure_text: Str) -> Int {
  figure = Figure.parse(figure_text) else panic("not a figure")
  rules = Rules.of(dots, figure) else panic("the figure doesn't fit")
  var checked = Audit { solvers: Scope.all.map(scope => Solver.new(rules, scope)) }
  _ = checked.visit(Game.new(rules))
  checked.verdicts.size
}

pub fn check_figure(dots: DotCount, figure: Str) {
  Console.print("{dots} dots, {figure}: {audit(dots, figure)} positions")
}

// Checks each figure that fits on the board, in one of its places.
pub fn check_every_figure(dots: DotCount) {
  var figures = Set<Key>(), positions = 0
  for shape in 1..=links.among(dots) {
    key = labeling.key(Position { red: u32(shape) })
    if figures.has(key) { continue }
    figures.add(key)
    positions += audit(dots, links.names(u32(shape)))
  }

  Console.print("{dots} dots, {figures.size} figures: {positions} positions")
}
