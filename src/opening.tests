import random
import ./minimax { Minimax }
import ./samples { random_opening, random_rules, replay }
import ./verdicts { Goal }

test "it agrees with a plain search, at any distance from its layer" (
  size: u8,
  goal: Goal,
  seed: u64,
) {
  var rng = random.new(seed)
  rules = random_rules(5 + size % 3, edit rng)
  endgame = Endgame.new(rules)
  var layer = endgame.last_layer(goal)
  for _ in 0..rng.below(3) { layer = endgame.layer_before(layer) }

  var opening = Opening.new(layer), solved = Table.new(), plain = Minimax { rules }
  for free_count in 0..=8 {
    position = replay(rules, random_opening(rules, free_count, edit rng)).position
    if not opening.covers(position) { continue }
    expect opening.red_reaches(position, rules, endgame, edit solved)
      == plain.red_reaches(position, goal)
  }
}
