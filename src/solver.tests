import random
import ./links { DotCount }
import ./minimax { Minimax }
import ./renaming { shuffled_names }
import ./samples { game_after, random_opening, random_rules, replay, rules_for, safe_links }

// Asks what `play` asks, and what `solve --every-move` does if that's the scope.
fn expect_plain_answers(edit solver: Solver, scope: Scope, game: Game, edit plain: Minimax) {
  expected = plain.verdict(game.position)
  expect solver.verdict(game) == expected

  best = solver.best_move(game)
  safe = safe_links(game.rules, game.position, game.position.mover())
  expect plain.verdict(game.position.after(best)) == expected
  expect safe.is_empty() or safe.has(best)
  if scope is :every_move {
    for next in next_games(game) { expect solver.verdict(next) == plain.verdict(next.position) }
  }
}

fn next_games(game: Game) -> List<Game> {
  links.list(game.rules.free_links(game.position)).map(link => {
    var next = copy game
    next.play(link)
    next
  })
}

// The players often slip, but don't lose while they have a safe link.
fn play_at_random(edit game: Game, edit rng: random.Rng) {
  safe = safe_links(game.rules, game.position, game.position.mover())
  game.play(rng.choice(safe) else game.rules.free_links(game.position).trailing_zeros())
}

// Uses one solver for the rest of a game. It's compared with the plain version once no more than
// `plain_limit` links are free. Before that, its answers only fill its table and its book.
fn expect_perfect_play(take game: Game, scope: Scope, plain_limit: Int, edit rng: random.Rng) {
  var solver = Solver.new(game.rules, scope), plain = Minimax { rules: game.rules }
  while game.ending is none {
    if game.rules.free_links(game.position).count_ones() <= plain_limit {
      expect_plain_answers(edit solver, scope, game, edit plain)
    } else {
      _ = solver.best_move(game)
    }

    play_at_random(edit game, edit rng)
  }

  expect solver.verdict(game) == plain.verdict(game.position)
}

test "it agrees with a plain search, and never gives up a win or a draw" (
  dots: DotCount,
  scope: Scope,
  seed: u64,
) {
  set_time_limit(120s)
  var rng = random.new(seed)
  rules = random_rules(dots, edit rng)
  expect_perfect_play(replay(rules, random_opening(rules, 9, edit rng)), scope, max_links, edit rng)
}

// With 16 free links, the first moves are answered from layers.
test "in each scope, it agrees with a plain search from where it starts to use layers" {
  set_time_limit(300s)
  (dots, figure) = each((7, "square"), (7, "bowtie"), (8, "pentagon"), (8, "AB,BC,CA,DE,EF,FD,GH"))
  var rng = random.new(2)
  rules = rules_for(dots, figure)
  game = replay(rules, random_opening(rules, 16, edit rng))
  expect_perfect_play(game, each(Scope.all), max_links, edit rng)
}

test "a whole game's later moves agree with a plain search, when its layers were kept" {
  set_time_limit(300s)
  (dots, figure) = each((7, "hexagon"), (8, "diamond"), (8, "tetrahedron"))
  var rng = random.new(3)
  expect_perfect_play(game_after(dots, figure, ""), :whole_game, 16, edit rng)
}

// No plain search can reach these, but each verdict has to be the best of those after a move.
test "in each scope, the early verdicts follow from a separate solver's later ones" (
  scope: Scope,
  seed: u64,
) {
  set_time_limit(120s)
  var rng = random.new(seed)
  var game = Game.new(random_rules(7, edit rng))
  var solver = Solver.new(game.rules, scope), judge = Solver.new(game.rules, :every_move)
  while game.ending is none and game.position.colored().count_ones() < 8 {
    mover = game.position.mover()
    choices = links.list(game.rules.free_links(game.position))
    outcomes = next_games(game).map(next => judge.verdict(next))
    best = [Verdict.win_for(mover), :draw].first_where(wanted => outcomes.has(wanted))
      else :win_for(mover.other())
    expect solver.verdict(game) == best
    expect choices.find(solver.best_move(game)) is some(at) and outcomes[at] == best
    play_at_random(edit game, edit rng)
  }
}

test "renaming the dots doesn't change a verdict" (dots: DotCount, seed: u64) {
  var rng = random.new(seed)
  rules = random_rules(dots, edit rng)
  moves = random_opening(rules, 11, edit rng)
  names = shuffled_names(dots, edit rng)
  renamed = moves.map(link => links.between(names[links.ends(link).0], names[links.ends(link).1]))

  // With a table each, the second answer doesn't just repeat the first.
  var first = Solver.new(rules), second = Solver.new(rules)
  expect first.verdict(replay(rules, moves)) == second.verdict(replay(rules, renamed))
}

fn opening_verdict(dots: DotCount, figure: Str) -> Verdict {
  var solver = Solver.new(rules_for(dots, figure))
  solver.verdict(game_after(dots, figure, ""))
}

// Six dots and a triangle is the game of Sim, which Mead, Rosa and Huang solved in 1974.
test opening_verdict {
  2, "AB"       => :win_for(:blue)
  3, "triangle" => :draw
  3, "AB,BC"    => :win_for(:blue)
  5, "triangle" => :draw
  6, "triangle" => :win_for(:blue)
}
