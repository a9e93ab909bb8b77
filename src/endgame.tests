import random
import ./minimax { Minimax }
import ./samples { random_opening, random_rules, replay, rules_for }

// Compares each of the last layers with the plain search, in some random positions.
fn expect_plain_verdicts(rules: Rules, goal: Goal, layer_count: Int, edit rng: random.Rng) {
  endgame = Endgame.new(rules)
  var layer = endgame.last_layer(goal), plain = Minimax { rules }
  for index in 0..layer_count {
    if index > 0 { layer = endgame.layer_before(layer) }
    played = 2 * layer.level - 1
    for _ in 0..20 {
      moves = random_opening(rules, endgame.board.count_ones() - played, edit rng)
      if moves.size < played { continue }
      position = replay(rules, moves).position
      (pattern, blue) = atlas.locate(position)
      expect layer.red_reaches(pattern, blue) == plain.red_reaches(position, goal)
    }
  }
}

test "layers agree with a plain search on smaller boards" (size: u8, goal: Goal, seed: u64) {
  var rng = random.new(seed)
  expect_plain_verdicts(random_rules(5 + size % 3, edit rng), goal, 4, edit rng)
}

test "layers agree with a plain search on eight dots" {
  set_time_limit(120s)
  var rng = random.new(1)
  figure = each("bowtie", "AB,BC,CA,DE,EF,FD,GH")
  expect_plain_verdicts(rules_for(8, figure), each(Goal.all), 4, edit rng)
}
