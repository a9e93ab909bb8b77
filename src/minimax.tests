import ./game { Game, Rules }
import ./links { Link, Links }
import ./position { Position }
import ./samples { safe_links }
import ./verdicts { Goal, Verdict }

// The plain version tries the moves in order until one works. It knows nothing of keys, counting or
// layers, and asks everything from Red's side.
pub data Minimax { rules: Rules, known: Map<(Links, Links, Goal), Bool> = Map() }

fn Minimax.search(edit self, red: Links, blue: Links, goal: Goal, copies: [Links]) -> Bool {
  if @known.get((red, blue, goal)) is some(is_reached) { return is_reached }

  // Nobody can complete a copy that has both colors.
  open = copies.filter(placed => placed & red == 0 or placed & blue == 0)
  if open.any(placed => placed & red == placed) { return false }
  if open.any(placed => placed & blue == placed) { return true }

  link_count = @rules.dots * (@rules.dots - 1) / 2
  if (red | blue).count_ones() == link_count { return goal is :at_least_a_draw }

  is_reds_turn = red.count_ones() == blue.count_ones()
  var is_reached = not is_reds_turn
  for link in 0..link_count {
    bit = u32(1) << link
    if (red | blue) & bit != 0 { continue }
    (next_red, next_blue) = if is_reds_turn { (red | bit, blue) } else { (red, blue | bit) }
    is_reached = @search(next_red, next_blue, goal, open)
    if is_reached == is_reds_turn { break }
  }

  @known[(red, blue, goal)] = is_reached
  is_reached
}

pub fn Minimax.red_reaches(edit self, position: Position, goal: Goal) -> Bool {
  @search(position.red, position.blue, goal, @rules.copies)
}

pub fn Minimax.verdict(edit self, position: Position) -> Verdict {
  if not @red_reaches(position, :at_least_a_draw) { return :win_for(:blue) }
  if @red_reaches(position, :win) { :win_for(:red) } else { :draw }
}

// The first link on the list that's free, keeps the verdict, and is safe if any link is.
pub fn Minimax.preferred_move(edit self, game: Game, preferred: [Link]) -> Link? {
  safe = safe_links(@rules, game.position, game.position.mover())
  for link in preferred {
    if game.moves.has(link) or not (safe.is_empty() or safe.has(link)) { continue }
    if @verdict(game.position.after(link)) == @verdict(game.position) { return link }
  }

  none
}
