// Decides which layers of the endgame are worth solving, and keeps them for later questions.
import ./endgame { Endgame }
import ./game { Rules }
import ./opening { Opening }
import ./perfect
import ./position { Position }
import ./sheet { Row, blank }
import ./verdicts { Goal, Table }

// What will be asked about, which says what's worth keeping.
pub type Scope = one_position | every_move | whole_game

// A position with fewer free links gets no layers, since a search to the end is quicker. This also
// sets how much is proved without trusting the layers: see `is_late` in solver.stet. With less than
// 15, that wouldn't cover six dots, and the claim on `is_small_board` there would fail.
pub const min_free_links = 15

// These were found by timing, and don't affect any verdict.
const searched_moves = 6  // Searching about this many moves costs as much as one more layer.
const later_layer_gap = 3

// For each of Red's goals, earlier layers come first.
//
// Solving a layer is only tested, so `was_right` tells proofs whether all those so far were right.
pub type Book {
  scope: Scope,
  endgame: Endgame?,
  openings: List<Opening>,
  pub readonly was_right: ProofOnly<Bool> = proof_only(true),
}

pub spec fn Book.is_unused(self) -> Bool { @was_right and @openings.is_empty() }

pub spec fn Book.has_right_layers(self, rules: Rules) -> Bool {
  every kept in @openings {
    @endgame is some(endgame) and opening.is_sound(rules, endgame, kept.layer)
  }
}

spec fn have_right_habits(openings: [Opening], rules: Rules) -> Bool {
  every kept in openings { kept.has_right_habits(rules) }
}

// All that the searches have stored is right.
pub spec fn Book.knows(self, rules: Rules, solved: Table) -> Bool {
  have_right_habits(@openings, rules) and solved.is_true(rules)
}

pub fn Book.new(scope: Scope) -> Book {
  claim result.is_unused()

  Book { scope, endgame: none, openings: [] }
}

// Returns whether the player to move can force the goal, or none if it's better to search.
pub fn Book.reaches(
  edit self,
  rules: Rules,
  position: Position,
  goal: Goal,
  edit solved: Table,
) -> Bool? {
  claim @was_right == (old @was_right and @has_right_layers(rules))
  claim if @was_right and (old self).knows(rules, old solved) and perfect.is_open(rules, position) {
    @knows(rules, solved) and (result is none or result == perfect.can_force(rules, position, goal))
  }

  // A late position needs no layers.
  claim if (old self).is_unused() and rules.free_links(position).count_ones() < min_free_links {
    @is_unused()
  }

  is_reds_turn = position.mover() is :red
  reds_goal = if is_reds_turn { goal } else { goal.for_opponent() }
  found = @openings.find_where(kept => kept.layer.goal == reds_goal and kept.covers(position))
    else @add_opening(rules, position, reds_goal)

  @was_right = proof_only(@was_right and @has_right_layers(rules))
  index = try found
  endgame = @endgame else panic("an opening was made without an endgame")
  @openings[index].red_reaches(position, rules, endgame, edit solved) == is_reds_turn
}

// Returns its index, or none if the position doesn't need one.
fn Book.add_opening(edit self, rules: Rules, position: Position, reds_goal: Goal) -> Int? {
  claim @was_right == old @was_right
  claim if have_right_habits(old @openings, rules) { have_right_habits(@openings, rules) }
  claim if result is some(at) {
    @openings.get(at) is some(added) and added.layer.goal == reds_goal
  }

  claim if rules.free_links(position).count_ones() < min_free_links {
    result is none and identical(self, old self)
  }

  if rules.free_links(position).count_ones() < min_free_links { return none }

  // Sheets double in size with each earlier level, while the opening has ever fewer positions.
  level = max(rules.dots - 2, (position.colored().count_ones() + searched_moves + 1) / 2)
  endgame = @endgame.take() else Endgame.new(rules)

  // A position's two goals are settled one after the other.
  var space = List<Row>()
  if @scope is :one_position and @openings.pop() is some(finished) { space = finished.into_space() }

  // Layers take turns in two buffers, since fresh memory is slow. What isn't touched costs nothing.
  index = @openings.size
  var layer = endgame.last_layer(reds_goal)
  largest = List.filled_by(layer.level - level, n => endgame.layer_size(level + n)).max() else 0
  while layer.level > level {
    invariant if have_right_habits(old @openings, rules) { have_right_habits(@openings, rules) }

    if space.size < largest { space = List.filled(largest, blank) }
    later = replace(edit layer, endgame.layer_before(layer, replace(edit space, [])))
    if @scope is :whole_game and later.level == level + later_layer_gap {
      @openings.push(Opening.new(later))
    } else {
      space = later.into_space()
    }
  }

  @openings.insert(index, Opening.new(layer))
  @endgame = endgame
  index
}
