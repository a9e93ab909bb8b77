import random
import ./links { DotCount }
import ./position { Position }
import ./renaming { shuffled_names }
import ./samples { game_after, random_rules, rules_for, safe_links }

// The plain version tries every move, and knows nothing of keys, hazards or goals. Its score is 1
// if Red wins, -1 if Blue does, and 0 for a draw.
type Minimax { rules: Rules, scores: Map<(Links, Links), Int> = Map() }

fn Minimax.score(edit self, red: Links, blue: Links) -> Int {
  if @scores.get((red, blue)) is some(known) { return known }
  if @rules.copies.any(placed => placed & red == placed) { return -1 }
  if @rules.copies.any(placed => placed & blue == placed) { return 1 }

  is_reds_turn = red.count_ones() == blue.count_ones()
  var choices = List<Int>()
  for link in 0..@rules.dots * (@rules.dots - 1) / 2 {
    bit = u32(1) << link
    if (red | blue) & bit != 0 { continue }
    choices.push(if is_reds_turn { @score(red | bit, blue) } else { @score(red, blue | bit) })
  }

  best = (if is_reds_turn { choices.max() } else { choices.min() }) else 0
  @scores[(red, blue)] = best
  best
}

fn Minimax.verdict(edit self, position: Position) -> Verdict {
  score = @score(position.red, position.blue)
  if score == 0 {
    :draw
  } else {
    :win_for(if score > 0 { :red } else { :blue })
  }
}

// Plays safe links at random, until only a few links are free or the mover has no safe one.
fn random_opening(rules: Rules, free_count: Int, edit rng: random.Rng) -> List<Link> {
  var game = Game.new(rules), moves = List<Link>()
  while rules.free_links(game.position).count_ones() > free_count {
    link = rng.choice(safe_links(game, game.position.mover())) else break
    game.play(link)
    moves.push(link)
  }

  moves
}

fn replay(rules: Rules, moves: [Link]) -> Game {
  var game = Game.new(rules)
  for link in moves { game.play(link) }
  game
}

// Compares with the plain version at each move of a game, in which the players often slip.
fn expect_perfect_play(take game: Game, edit rng: random.Rng) {
  var solver = Solver.new(game.rules), plain = Minimax { rules: game.rules }
  while game.ending is none {
    expected = plain.verdict(game.position)
    expect solver.verdict(game) == expected

    best = solver.best_move(game)
    safe = safe_links(game, game.position.mover())
    expect plain.verdict(game.position.after(best)) == expected
    expect safe.is_empty() or safe.has(best)
    game.play(rng.choice(safe) else best)
  }

  expect solver.verdict(game) == plain.verdict(game.position)
}

test "it agrees with a plain search, and never gives up a win or a draw" (
  dots: DotCount,
  seed: u64,
) {
  var rng = random.new(seed)
  rules = random_rules(dots, edit rng)
  game = replay(rules, random_opening(rules, 9, edit rng))

  // An opening that stopped early leaves the plain version too much to search.
  if rules.free_links(game.position).count_ones() <= 9 {
    expect_perfect_play(game, edit rng)
  } else {
    expect Solver.new(rules).verdict(game) == :win_for(game.position.mover().other())
  }
}

test "renaming the dots doesn't change a verdict" (dots: DotCount, seed: u64) {
  var rng = random.new(seed)
  rules = random_rules(dots, edit rng)
  moves = random_opening(rules, 11, edit rng)
  names = shuffled_names(dots, edit rng)
  renamed = moves.map(link => links.between(names[links.ends(link).0], names[links.ends(link).1]))

  // With a table each, the second answer doesn't just repeat the first.
  var first = Solver.new(rules), second = Solver.new(rules)
  expect first.verdict(replay(rules, moves)) == second.verdict(replay(rules, renamed))
}

fn opening_verdict(dots: DotCount, figure: Str) -> Verdict {
  var solver = Solver.new(rules_for(dots, figure))
  solver.verdict(game_after(dots, figure, ""))
}

// Six dots and a triangle is the game of Sim, which Mead, Rosa and Huang solved in 1974.
test opening_verdict {
  2, "AB"       => :win_for(:blue)
  3, "triangle" => :draw
  3, "AB,BC"    => :win_for(:blue)
  5, "triangle" => :draw
  6, "triangle" => :win_for(:blue)
}
