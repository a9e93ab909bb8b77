// Searches the few moves that lead up to a solved layer of the endgame.
import ./atlas
import ./endgame { Endgame, Layer, Probe }
import ./game { Rules }
import ./labeling
import ./links { Link, Links }
import ./position { Position }
import ./sheet { Row }
import ./verdicts { Table }

// `habits` has an item for each of Red's patterns, at each level before the layer's.
pub type Opening { pub readonly layer: Layer, habits: List<List<Habits>> }

// Each player's moves, with those that have worked most often first. They're listed on first use.
// If Red's moves lead into the layer, each has a probe, at its first place in the list.
data Habits { red: List<Move> = [], blue: List<Move> = [], probes: List<Probe> = [] }
data Move { link: u8, first_place: u8, successes: u32 = 0 }

pub fn Opening.new(take layer: Layer) -> Opening {
  habits = List.filled_by(layer.level, level => List.filled(atlas.patterns(level).size, Habits {}))
  Opening { layer, habits }
}

pub fn Opening.into_space(take self) -> List<Row> { (take @layer).into_space() }

pub fn Opening.covers(self, position: Position) -> Bool {
  position.colored().count_ones() < 2 * @layer.level
}

// Returns whether Red can force the layer's goal. Nobody may have completed the figure yet.
pub fn Opening.red_reaches(
  edit self,
  position: Position,
  rules: Rules,
  endgame: Endgame,
  edit solved: Table,
) -> Bool {
  require @covers(position)

  (pattern, blue) = atlas.locate(position)
  spot = Spot { level: position.red.count_ones(), pattern, blue }
  search = Search { rules, endgame, layer: @layer }
  if position.mover() is :red {
    search.red_to_move(spot, edit @habits, edit solved)
  } else {
    search.blue_to_move(spot, edit @habits, edit solved)
  }
}

// A position whose dots are named as in the atlas.
data Spot { level: Int, pattern: Int, blue: Links }

inline fn Spot.red(self) -> Links { atlas.patterns(@level)[@pattern] }

inline fn Spot.key(self) -> labeling.Key { labeling.key(Position { red: @red(), blue: @blue }) }

// Its methods all return whether Red can force the layer's goal.
type Search { rules: read Rules, endgame: read Endgame, layer: read Layer }

inline fn Search.red_to_move(
  self,
  spot: Spot,
  edit habits: [List<Habits>],
  edit solved: Table,
) -> Bool {
  // One move from the layer, trying the moves is quicker than labeling.
  if spot.level + 1 == @layer.level {
    return @try_last_moves(spot, edit habits[spot.level][spot.pattern])
  }

  key = spot.key()
  if solved.reaches(key, @layer.goal) is some(known) { return known }
  is_reached = @try_red_moves(spot, edit habits, edit solved)
  solved.record(key, @layer.goal, is_reached)
  is_reached
}

inline fn Search.blue_to_move(
  self,
  spot: Spot,
  edit habits: [List<Habits>],
  edit solved: Table,
) -> Bool {
  if spot.level == @layer.level { return @layer.red_reaches(spot.pattern, spot.blue) }

  (key, blues_goal) = (spot.key(), @layer.goal.for_opponent())
  if solved.reaches(key, blues_goal) is some(known) { return not known }
  is_reached = @try_blue_moves(spot, edit habits, edit solved)
  solved.record(key, blues_goal, not is_reached)
  is_reached
}

simd fn Search.try_red_moves(
  self,
  spot: Spot,
  edit habits: [List<Habits>],
  edit solved: Table,
) -> Bool {
  Spot { level, pattern, blue } = spot
  if habits[level][pattern].red.is_empty() { habits[level][pattern].red = @red_moves(spot) }

  for index in 0..habits[level][pattern].red.size {
    link: Link = habits[level][pattern].red[index].link
    if links.has(blue, link) { continue }
    step = atlas.step(level, pattern, link)
    next = Spot {
      level: level + 1,
      pattern: step.target(),
      blue: atlas.rename(blue, step.renaming()),
    }

    if @blue_to_move(next, edit habits, edit solved) {
      promote(edit habits[level][pattern].red, index)
      return true
    }
  }

  false
}

inline fn Search.try_last_moves(self, spot: Spot, edit habits: Habits) -> Bool {
  if habits.red.is_empty() {
    habits.red = @red_moves(spot)
    habits.probes =
      habits.red.map(move => @layer.probe(atlas.step(spot.level, spot.pattern, move.link)))
  }

  index = habits.red.find_where(
    move => not links.has(spot.blue, move.link)
      and @layer.red_reaches_by(habits.probes[move.first_place], spot.blue)
  ) else return false
  promote(edit habits.red, index)
  true
}

fn Search.red_moves(self, spot: Spot) -> List<Move> {
  var safe: Links = 0
  links.for_each(links.among(@rules.dots) & ~spot.red(), link => {
    target = atlas.step(spot.level, spot.pattern, link).target()
    if @endgame.is_playable(spot.level + 1, target) { safe |= links.only(link) }
  })

  moves_among(safe)
}

simd fn Search.try_blue_moves(
  self,
  spot: Spot,
  edit habits: [List<Habits>],
  edit solved: Table,
) -> Bool {
  Spot { level, pattern, blue } = spot
  if habits[level][pattern].blue.is_empty() {
    habits[level][pattern].blue = moves_among(links.among(@rules.dots) & ~spot.red())
  }

  barred = blue | completing(@rules, blue)
  for index in 0..habits[level][pattern].blue.size {
    link: Link = habits[level][pattern].blue[index].link
    if links.has(barred, link) { continue }
    if not @red_to_move(Spot { ..spot, blue: blue | links.only(link) }, edit habits, edit solved) {
      promote(edit habits[level][pattern].blue, index)
      return false
    }
  }

  true
}

// Returns the links that would complete the figure for a player who has these.
inline fn completing(rules: Rules, own: Links) -> Links {
  if own.count_ones() + 1 < rules.figure.shape.count_ones() { return 0 }
  var found: Links = 0
  for placed in rules.copies {
    rest = placed & ~own
    found |= if rest & (rest -% 1) == 0 { rest } else { 0 }  // It's the only link left.
  }

  found
}

fn moves_among(choices: Links) -> List<Move> {
  var moves = List<Move>()
  links.for_each(choices, link => moves.push(Move { link: u8(link), first_place: u8(moves.size) }))
  moves
}

inline fn promote(edit moves: [Move], index: Int) {
  moves[index].successes += 1
  var at = index
  while at > 0 and moves[at].successes >= moves[at - 1].successes {
    moves.swap(at, at - 1)
    at -= 1
  }
}
