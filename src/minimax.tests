import ./game { Rules }
import ./links { Links }
import ./position { Position }
import ./solver { Verdict }
import ./verdicts { Goal }

// The plain version tries every move, and knows nothing of keys, hazards or goals. Its score is 1
// if Red wins, -1 if Blue does, and 0 for a draw.
pub data Minimax { rules: Rules, scores: Map<(Links, Links), Int> = Map() }

fn Minimax.score(edit self, red: Links, blue: Links) -> Int {
  if @scores.get((red, blue)) is some(known) { return known }
  if @rules.copies.any(placed => placed & red == placed) { return -1 }
  if @rules.copies.any(placed => placed & blue == placed) { return 1 }

  is_reds_turn = red.count_ones() == blue.count_ones()
  var choices = List<Int>()
  for link in 0..@rules.dots * (@rules.dots - 1) / 2 {
    bit = u32(1) << link
    if (red | blue) & bit != 0 { continue }
    choices.push(if is_reds_turn { @score(red | bit, blue) } else { @score(red, blue | bit) })
  }

  best = (if is_reds_turn { choices.max() } else { choices.min() }) else 0
  @scores[(red, blue)] = best
  best
}

pub fn Minimax.verdict(edit self, position: Position) -> Verdict {
  score = @score(position.red, position.blue)
  if score == 0 {
    :draw
  } else {
    :win_for(if score > 0 { :red } else { :blue })
  }
}

pub fn Minimax.red_reaches(edit self, position: Position, goal: Goal) -> Bool {
  @score(position.red, position.blue) >= if goal is :win { 1 } else { 0 }
}
