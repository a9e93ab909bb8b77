// Searches the few moves that lead up to a solved layer of the endgame.
part proofs/opening

import ./atlas { pattern_at, step_at }
import ./endgame { Endgame, Layer, Probe, is_spot }
import ./game { Rules }
import ./labeling
import ./links { Link, Links, has, is_within, max_links, only }
import ./naming
import ./perfect { red_forces }
import ./position { Player, Position }
import ./sheet { Row }
import ./verdicts { Table }

// `habits` has an item for each of Red's patterns, at each level before the layer's.
pub type Opening { pub readonly layer: Layer, habits: List<List<Habits>> }

// Each player's moves, with those that have worked most often first. They're listed on first use.
// If Red's moves lead into the layer, each has a probe, at its first place in the list.
data Habits { red: List<Move> = [], blue: List<Move> = [], probes: List<Probe> = [] }
data Move { link: u8, first_place: u8, successes: u32 = 0 }

pub spec fn Opening.has_right_habits(self, rules: Rules) -> Bool {
  are_right(@habits, rules, @layer)
}

pub fn Opening.new(take layer: Layer) -> Opening {
  claim identical(result.layer, layer), every rules: Rules { result.has_right_habits(rules) }

  habits = List.filled_by(layer.level, level => List.filled(atlas.patterns(level).size, Habits {}))
  Opening { layer, habits }
}

pub fn Opening.into_space(take self) -> List<Row> { (take @layer).into_space() }

pub fn Opening.covers(self, position: Position) -> Bool {
  position.colored().count_ones() < 2 * @layer.level
}

// Returns whether Red can force the layer's goal. Nobody may have completed the figure yet.
pub fn Opening.red_reaches(
  edit self,
  position: Position,
  rules: Rules,
  endgame: Endgame,
  edit solved: Table,
) -> Bool {
  require @covers(position)
  claim identical(@layer, old @layer)
  claim if is_sound(rules, endgame, @layer)
      and (old self).has_right_habits(rules)
      and (old solved).is_true(rules)
      and perfect.is_open(rules, position) {
    result == red_forces(rules, position.red, position.blue, position.mover(), @layer.goal)
      and @has_right_habits(rules)
      and solved.is_true(rules)
  }

  (pattern, blue) = atlas.locate(position)
  spot = Spot { level: position.red.count_ones(), pattern, blue }
  proof if atlas.passed_its_check() and perfect.is_open(rules, position) {
    located_is_same(rules, position, spot, @layer.goal)
  }

  search = Search { rules, endgame, layer: @layer }
  if position.mover() is :red {
    search.red_to_move(spot, edit @habits, edit solved)
  } else {
    search.blue_to_move(spot, edit @habits, edit solved)
  }
}

// A position whose dots are named as in the atlas.
data Spot { level: Int, pattern: Int, blue: Links }

inline fn Spot.red(self) -> Links { atlas.patterns(@level)[@pattern] }

inline fn Spot.key(self) -> labeling.Key { labeling.key(Position { red: @red(), blue: @blue }) }

// Its `to_move` and `try` methods all return whether Red can force the layer's goal.
type Search { rules: read Rules, endgame: read Endgame, layer: read Layer }

inline fn Search.red_to_move(
  self,
  spot: Spot,
  edit habits: [List<Habits>],
  edit solved: Table,
) -> Bool {
  spec is_ready = @is_ready(spot, :red, old habits, old solved)
  claim if is_ready { @is_answer(spot, :red, result) and @knows(habits, solved) }
  claim if is_ready { leaves_earlier(old habits, habits, 2 * spot.level) }

  // One move from the layer, trying the moves is quicker than labeling.
  if spot.level + 1 == @layer.level {
    is_reached = @try_last_moves(spot, edit habits[spot.level][spot.pattern])
    proof changes_one_habit(self, old habits, habits, spot)
    return is_reached
  }

  key = spot.key()
  proof if is_ready { spot_is_position(self, spot, :red) }
  if solved.reaches(key, @layer.goal) is some(known) { return known }
  is_reached = @try_red_moves(spot, edit habits, edit solved)
  solved.record(key, @layer.goal, is_reached)
  is_reached
}

inline fn Search.blue_to_move(
  self,
  spot: Spot,
  edit habits: [List<Habits>],
  edit solved: Table,
) -> Bool {
  spec is_ready = @is_ready(spot, :blue, old habits, old solved)
  claim if is_ready { @is_answer(spot, :blue, result) and @knows(habits, solved) }
  claim if is_ready { leaves_earlier(old habits, habits, 2 * spot.level - 1) }

  if spot.level == @layer.level { return @layer.red_reaches(spot.pattern, spot.blue) }

  (key, blues_goal) = (spot.key(), @layer.goal.for_opponent())
  proof if is_ready { spot_is_position(self, spot, :blue) }
  if solved.reaches(key, blues_goal) is some(known) { return not known }
  is_reached = @try_blue_moves(spot, edit habits, edit solved)
  solved.record(key, blues_goal, not is_reached)
  is_reached
}

// Red needs one move that reaches the goal.
simd fn Search.try_red_moves(
  self,
  spot: Spot,
  edit habits: [List<Habits>],
  edit solved: Table,
) -> Bool {
  spec is_ready = @is_ready(spot, :red, old habits, old solved) and spot.level + 1 < @layer.level
  claim if is_ready { @is_answer(spot, :red, result) and @knows(habits, solved) }
  claim if is_ready { leaves_earlier(old habits, habits, 2 * spot.level) }

  Spot { level, pattern, blue } = spot
  @list_moves(spot, :red, edit habits)
  spec moves = habits[level][pattern].red
  proof if is_ready { can_try_in_turn(self, spot, :red, old habits, moves) }
  for index in 0..habits[level][pattern].red.size {
    invariant if is_ready {
      @has_tried(spot, :red, moves, index, old habits, habits, solved)
    }

    link: Link = habits[level][pattern].red[index].link
    if has(blue, link) { continue }
    if @blue_to_move(@after_red(spot, link), edit habits, edit solved) {
      @promote_at(spot, :red, index, edit habits)
      return true
    }
  }

  false
}

// Blue needs one safe move that stops Red.
simd fn Search.try_blue_moves(
  self,
  spot: Spot,
  edit habits: [List<Habits>],
  edit solved: Table,
) -> Bool {
  spec is_ready = @is_ready(spot, :blue, old habits, old solved) and spot.level < @layer.level
  claim if is_ready { @is_answer(spot, :blue, result) and @knows(habits, solved) }
  claim if is_ready { leaves_earlier(old habits, habits, 2 * spot.level - 1) }

  Spot { level, pattern, blue } = spot
  @list_moves(spot, :blue, edit habits)
  losing = completing(@rules, blue)
  spec moves = habits[level][pattern].blue
  proof if is_ready { can_try_in_turn(self, spot, :blue, old habits, moves) }
  for index in 0..habits[level][pattern].blue.size {
    invariant if is_ready {
      @has_tried(spot, :blue, moves, index, old habits, habits, solved)
    }

    link: Link = habits[level][pattern].blue[index].link
    if has(blue, link) or has(losing, link) { continue }
    if not @red_to_move(@after_blue(spot, link), edit habits, edit solved) {
      @promote_at(spot, :blue, index, edit habits)
      return false
    }
  }

  true
}

// Lists the player's moves, if this is the first time that they're needed for this pattern.
inline fn Search.list_moves(self, spot: Spot, mover: Player, edit habits: [List<Habits>]) {
  spec is_ready = @is_searching(spot, mover) and are_right(old habits, @rules, @layer)
  claim if is_ready { are_right(habits, @rules, @layer) }
  claim if is_ready { @lists_moves(spot, mover, moves_at(habits, spot, mover)) }
  claim leaves_earlier(old habits, habits, colored_at(spot, mover))

  Spot { level, pattern, .. } = spot
  if mover is :red and habits[level][pattern].red.is_empty() {
    habits[level][pattern].red = @red_moves(spot)
  } else if mover is :blue and habits[level][pattern].blue.is_empty() {
    habits[level][pattern].blue = moves_among(links.among(@rules.dots) & ~spot.red())
  }

  proof changes_one_habit(self, old habits, habits, spot)
}

// Red's move leads to another of the atlas's patterns, and so renames Blue's links.
inline fn Search.after_red(self, spot: Spot, link: Link) -> Spot {
  claim result.level == spot.level + 1
  claim if @can_move(spot, :red, link) {
    @is_at(result, :blue) and @is_answer(result, :blue, @works(spot, :red, link))
  }

  Spot { level, pattern, blue } = spot
  step = atlas.step(level, pattern, link)
  next = Spot {
    level: level + 1,
    pattern: step.target(),
    blue: atlas.rename(blue, step.renaming()),
  }

  proof if @can_move(spot, :red, link) {
    needs_a_move(self, spot, :red)
    atlas.renames_set(level, pattern, link, step.renaming(), blue, next.blue)
    red_moves_on(self, spot, link, next)
  }

  next
}

inline fn Search.after_blue(self, spot: Spot, link: Link) -> Spot {
  claim result.level == spot.level
  claim if @can_move(spot, :blue, link) and spot.level < @layer.level {
    @is_at(result, :red) and @is_answer(result, :red, not @works(spot, :blue, link))
  }

  proof if @can_move(spot, :blue, link) { blue_moves_on(self, spot, link) }
  Spot { ..spot, blue: spot.blue | only(link) }
}

// Counts a success for the move, so that it may be tried sooner next time.
inline fn Search.promote_at(
  self,
  spot: Spot,
  mover: Player,
  index: Int,
  edit habits: [List<Habits>],
) {
  claim if are_right(old habits, @rules, @layer) { are_right(habits, @rules, @layer) }
  claim leaves_earlier(old habits, habits, colored_at(spot, mover))

  if mover is :red {
    promote(edit habits[spot.level][spot.pattern].red, index)
  } else {
    promote(edit habits[spot.level][spot.pattern].blue, index)
  }

  proof changes_one_habit(self, old habits, habits, spot)
}

inline fn Search.try_last_moves(self, spot: Spot, edit habits: Habits) -> Bool {
  spec is_ready = @is_at(spot, :red)
    and spot.level + 1 == @layer.level
    and (old habits).is_right(@rules, @layer, spot.level, spot.pattern)
  claim if is_ready {
    @is_answer(spot, :red, result) and habits.is_right(@rules, @layer, spot.level, spot.pattern)
  }

  claim habits.blue == old habits.blue

  if habits.red.is_empty() {
    habits.red = @red_moves(spot)
    habits.probes = @probes_for(spot, habits.red)
  }

  prove if is_ready { habits.is_right(@rules, @layer, spot.level, spot.pattern) }
  index = @find_last_move(spot, habits) else return false
  promote(edit habits.red, index)
  true
}

fn Search.probes_for(self, spot: Spot, moves: [Move]) -> List<Probe> {
  claim result.size == moves.size
  claim every i, move in moves { @is_probe_for(spot, move, result[i]) }

  var probes = List<Probe>()
  probes.reserve(moves.size)
  for _at, move in moves {
    invariant probes.size == _at and every i in 0.._at { @is_probe_for(spot, moves[i], probes[i]) }

    probes.push(@layer.probe(atlas.step(spot.level, spot.pattern, move.link)))
  }

  probes
}

inline fn Search.find_last_move(self, spot: Spot, habits: Habits) -> Int? {
  spec is_ready = @is_at(spot, :red)
    and spot.level + 1 == @layer.level
    and lists_reds(habits.red, @rules, pattern_at(spot.level, spot.pattern))
    and habits.has_probes(@layer, spot.level, spot.pattern)
  claim if is_ready { @is_answer(spot, :red, result is not none) }

  proof if is_ready { needs_a_move(self, spot, :red) }
  for index, move in habits.red {
    invariant if is_ready {
      every i in 0..index { not @works(spot, :red, habits.red[i].link) }
    }

    if has(spot.blue, move.link) { continue }
    is_reached = @layer.red_reaches_by(habits.probes[move.first_place], spot.blue)
    prove if is_ready { is_reached == @works(spot, :red, move.link) } by {
      taken = step_at(spot.level, spot.pattern, move.link)
      next = Spot {
        level: @layer.level,
        pattern: taken.target(),
        blue: atlas.set_after(spot.level, spot.pattern, move.link, spot.blue),
      }

      red_moves_on(self, spot, move.link, next)
      prove @layer.gives(next.pattern, next.blue, is_reached)
    }

    if is_reached { return index }
  }

  none
}

fn Search.red_moves(self, spot: Spot) -> List<Move> {
  spec red = pattern_at(spot.level, spot.pattern)
  claim if @is_at(spot, :red) { lists_reds(result, @rules, red) }
  claim every i, move in result { move.first_place == i }

  var safe: Links = 0
  links.for_each(links.among(@rules.dots) & ~spot.red(), link => {
    invariant if @is_at(spot, :red) {
      every done in 0..max_links {
        has(safe, done) == (done < link and suits_red(@rules, red, done))
      }
    }

    target = atlas.step(spot.level, spot.pattern, link).target()
    proof links.changes_one(safe, link)
    proof if @is_at(spot, :red) { target_is_same(self, spot, link) }
    if @endgame.is_viable(spot.level + 1, target) { safe |= links.only(link) }
  })

  moves_among(safe)
}

// Returns the links that would complete the figure for a player who has these.
inline fn completing(rules: Rules, own: Links) -> Links {
  claim if not rules.has_figure(own) {
    every link in 0..max_links { has(result, link) == rules.has_figure(own | only(link)) }
  }

  proof needs_enough_links(rules, own)
  if own.count_ones() + 1 < rules.figure.shape.count_ones() { return 0 }
  var found: Links = 0
  for _at, placed in rules.copies {
    invariant if not rules.has_figure(own) {
      every link in 0..max_links {
        has(found, link) == any i in 0.._at { is_within(rules.copies[i], own | only(link)) }
      }
    }

    proof finds_last_link(found, placed, own)
    rest = placed & ~own
    found |= if rest & (rest -% 1) == 0 { rest } else { 0 }  // It's the only link left.
  }

  found
}

fn moves_among(choices: Links) -> List<Move> {
  claim every link in 0..max_links { is_listed(result, link) == has(choices, link) }
  claim every i, move in result { move.first_place == i }

  var moves = List<Move>()
  links.for_each(choices, link => {
    invariant every done in 0..max_links {
      is_listed(moves, done) == (done < link and has(choices, done))
    }

    moves.push(Move { link: u8(link), first_place: u8(moves.size) })
  })

  moves
}

inline fn promote(edit moves: [Move], index: Int) {
  claim have_same_moves(old moves, moves)
  claim every link in 0..max_links { is_listed(moves, link) == is_listed(old moves, link) }

  moves[index].successes += 1
  var at = index
  while at > 0 and moves[at].successes >= moves[at - 1].successes {
    moves.swap(at, at - 1)
    at -= 1
  }
}
