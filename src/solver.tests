import random
import ./links { DotCount }
import ./minimax { Minimax }
import ./renaming { shuffled_names }
import ./samples { game_after, random_opening, random_rules, replay, rules_for, safe_links }

// Compares with the plain version at each move of a game, in which the players often slip.
fn expect_perfect_play(take game: Game, edit rng: random.Rng) {
  var solver = Solver.new(game.rules), plain = Minimax { rules: game.rules }
  while game.ending is none {
    expected = plain.verdict(game.position)
    expect solver.verdict(game) == expected

    best = solver.best_move(game)
    safe = safe_links(game.rules, game.position, game.position.mover())
    expect plain.verdict(game.position.after(best)) == expected
    expect safe.is_empty() or safe.has(best)
    game.play(rng.choice(safe) else best)
  }

  expect solver.verdict(game) == plain.verdict(game.position)
}

test "it agrees with a plain search, and never gives up a win or a draw" (
  dots: DotCount,
  seed: u64,
) {
  var rng = random.new(seed)
  rules = random_rules(dots, edit rng)
  game = replay(rules, random_opening(rules, 9, edit rng))

  // An opening that stopped early leaves the plain version too much to search.
  if rules.free_links(game.position).count_ones() <= 9 {
    expect_perfect_play(game, edit rng)
  } else {
    expect Solver.new(rules).verdict(game) == :win_for(game.position.mover().other())
  }
}

test "renaming the dots doesn't change a verdict" (dots: DotCount, seed: u64) {
  var rng = random.new(seed)
  rules = random_rules(dots, edit rng)
  moves = random_opening(rules, 11, edit rng)
  names = shuffled_names(dots, edit rng)
  renamed = moves.map(link => links.between(names[links.ends(link).0], names[links.ends(link).1]))

  // With a table each, the second answer doesn't just repeat the first.
  var first = Solver.new(rules), second = Solver.new(rules)
  expect first.verdict(replay(rules, moves)) == second.verdict(replay(rules, renamed))
}

fn opening_verdict(dots: DotCount, figure: Str) -> Verdict {
  var solver = Solver.new(rules_for(dots, figure))
  solver.verdict(game_after(dots, figure, ""))
}

// Six dots and a triangle is the game of Sim, which Mead, Rosa and Huang solved in 1974.
test opening_verdict {
  2, "AB"       => :win_for(:blue)
  3, "triangle" => :draw
  3, "AB,BC"    => :win_for(:blue)
  5, "triangle" => :draw
  6, "triangle" => :win_for(:blue)
}
