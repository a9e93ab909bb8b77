// Solves every position from the middle of the game on, by working back from the full board.
//
// Red's links are one of the atlas's patterns. Each pattern has a sheet whose items are the other
// links, with a bit for each set of them that Blue could have. So Blue's moves stay within a sheet,
// and each of Red's moves is one renumbering of the next pattern's sheet.
part proofs/endgame

import masks
import parallel
import ./atlas { LinkMap, Step, has_bit, pattern_at }
import ./game { Rules }
import ./links { Link, Links, max_dots, max_links }
import ./naming
import ./packing { Extent }
import ./perfect
import ./position { Position }
import ./sheet { ItemCount, Items, Row, blank, min_items }
import ./shuffle { Destinations }
import ./verdicts { Goal }

// Whether Red can force the goal, having just made a pattern. A sheet marks the sets of Blue's
// links against which Red can.
type Prospect = misses | reaches | depends(start: Size)

// Every position in which Red has `level` links and Blue is to move, by Red's pattern.
pub type Layer {
  pub readonly goal: Goal,
  pub readonly level: Int,
  span: Links,
  prospects: List<Prospect>,
  sheets: List<Row> = [],
  sheet_size: Size = 0,
}

inline fn Layer.sheet_at(self, start: Size) -> [Row] { @sheets[start..start + @sheet_size] }

// Gives up the layer's memory, for another to use.
pub fn Layer.into_space(take self) -> List<Row> { take @sheets }

// The layer has the true answer for each of its positions. This is what's only tested.
pub spec fn Layer.is_right(self, rules: Rules) -> Bool {
  opaque

  2 * @level <= links.among(rules.dots).count_ones() + 1 and every pattern: Int {
    every blue: Links {
      every items: Items {
        if is_spot(rules, @level, pattern, blue, :blue)
            and are_items(blue, @others(pattern), max_links, items)
            and @prospects.get(pattern) is some(prospect)
            and @marks(prospect, items) returns answer {
          answer == perfect.red_forces(rules, pattern_at(@level, pattern), blue, :blue, @goal)
        }
      }
    }
  }
}

// Red has that pattern, it's that player's turn, and nobody has lost yet.
pub spec fn is_spot(
  rules: Rules,
  level: Int,
  pattern: Int,
  blue: Links,
  mover: position.Player,
) -> Bool {
  opaque

  red = pattern_at(level, pattern)
  atlas.is_pattern(level, pattern)
    and red & blue == 0
    and blue >> max_links == 0
    and links.is_within(red | blue, links.among(rules.dots))
    and red.count_ones() == level
    and blue.count_ones() == level - Int(mover is :blue)
    and not rules.has_figure(red)
    and not rules.has_figure(blue)
}

pub spec fn Layer.gives(self, pattern: Int, blue: Links, answer: Bool) -> Bool {
  every rules: Rules {
    if @is_right(rules) and is_spot(rules, @level, pattern, blue, :blue) {
      answer == perfect.red_forces(rules, pattern_at(@level, pattern), blue, :blue, @goal)
    }
  }
}

inline fn Layer.marks(self, prospect: Prospect, blue: Items) -> Bool {
  :depends(start) = prospect else return prospect is :reaches
  packing.is_marked(@sheet_at(start), @span.count_ones() - @level, blue)
}

// Blue's links go by the pattern's names, and mustn't complete the figure.
pub inline fn Layer.red_reaches(self, pattern: Int, blue: Links) -> Bool {
  claim @gives(pattern, blue, result)

  others = @span & ~atlas.patterns(@level)[pattern]
  prove others == @others(pattern)
  @marks(@prospects[pattern], as_items(blue, others))
}

// Asks the same about the position after one of Red's steps, with the renaming worked out once.
// `items` has the item that each link becomes.
pub type Probe { prospect: Prospect, items: LinkMap }

pub simd fn Layer.probe(self, step: Step) -> Probe {
  claim @is_probe(step, result)

  others = @span & ~atlas.patterns(@level)[step.target()]
  var items = step.renaming()
  spec renaming = items
  for link in 0..max_links {
    invariant every at in 0..max_links {
      items[at] == if at < link { item_of(renaming[at] % 28, others) } else { renaming[at] }
    }

    items[link] = u8(item_of(items[link], others))
  }

  Probe { prospect: @prospects[step.target()], items }
}

// Blue's links go by their names before the step.
pub inline fn Layer.red_reaches_by(self, probe: Probe, blue: Links) -> Bool {
  claim every step: Step {
    every renamed: Links {
      if @is_probe(step, probe)
          and naming.is_naming(step.names())
          and naming.maps(step.names(), blue, renamed) {
        @gives(step.target(), renamed, result)
      }
    }
  } by {
    probe_finds_items(self, step, probe, blue, renamed, atlas.rename(blue, probe.items))
  }

  @marks(probe.prospect, atlas.rename(blue, probe.items))
}

// The order in which links become items. Any order gives the same answers. This one was found by a
// search over the whole atlas, for the fewest passes in `shuffle.merge`.
const item_order =
  "GH EH BH AE BE CE DF EF EG DG FG CG BG CD AG DE BD CF BF AD FH AC DH CH AH BC AF AB"

// For each link, those that come before it in that order.
const earlier: [Links; max_links] = list_earlier()

fn list_earlier() -> [Links; max_links] {
  var found = [u32(0); max_links], seen: Links = 0
  for word in item_order.words() {
    link = links.parse(word) else panic("not a link")
    found[link] = seen
    seen |= links.only(link)
  }

  found
}

// A link's item is its number among the links that Red doesn't have.
inline fn item_of(link: Link, others: Links) -> Int { (others & earlier[link]).count_ones() }

inline fn as_items(set: Links, others: Links) -> Items {
  claim if set >> max_links == 0 { are_items(set, others, max_links, result) }

  var items: Items = 0
  links.for_each(set, link => {
    invariant set >> max_links != 0 or are_items(set, others, link, items)

    item = item_of(link, others)
    proof if item < 32 { atlas.sets_one_bit(items, item) }
    items |= u32(1) << item
  })

  items
}

// What's the same for all the layers of one game.
//
// `span` has the links that sheets count as items. A small board has too few, so it's padded with
// links that Blue would lose by coloring. `viable` says which patterns Red can have without losing.
pub type Endgame { board: Links, span: Links, copies: List<Links>, viable: List<List<Bool>> }

pub fn Endgame.new(rules: Rules) -> Endgame {
  board = links.among(rules.dots)
  last_level = board.count_ones().ceil_div(2)
  span = board | ((u32(1) << (last_level - 1 + min_items)) - 1)
  Endgame {
    board,
    span,
    copies: in_item_order(rules.copies),
    viable: find_viable(rules, last_level),
  }
}

// This is only tested too.
pub spec fn Endgame.is_right(self, rules: Rules) -> Bool {
  opaque

  every level, flags in @viable {
    every pattern, is_viable in flags {
      red = pattern_at(level, pattern)
      not links.is_within(red, links.among(rules.dots)) or is_viable != rules.has_figure(red)
    }
  }
}

// Returns whether the pattern fits the board, and doesn't contain the figure.
pub inline fn Endgame.is_viable(self, level: Int, pattern: Int) -> Bool {
  claim every rules: Rules {
    if @is_right(rules) and links.is_within(pattern_at(level, pattern), links.among(rules.dots)) {
      result != rules.has_figure(pattern_at(level, pattern))
    }
  }

  @viable[level][pattern]
}

fn find_viable(rules: Rules, last_level: Int) -> List<List<Bool>> {
  (board, shape) = (links.among(rules.dots), rules.figure.shape)
  var viable = List.filled_by(
    last_level + 1,
    level => atlas.patterns(level).map(pattern => links.is_within(pattern, board)),
  )
  if shape.count_ones() > last_level { return viable }

  viable[shape.count_ones()][atlas.locate(Position { red: shape }).0] = false
  for level in shape.count_ones()..last_level {
    for pattern in 0..viable[level].size {
      if viable[level][pattern] { continue }
      for step in atlas.steps(level, pattern) { viable[level + 1][step.target()] = false }
    }
  }

  viable
}

// After Red's last move, Blue gets all the other links.
pub fn Endgame.last_layer(self, goal: Goal) -> Layer {
  claim result.goal == goal

  level = @viable.size - 1
  prospects = List.filled_by(@viable[level].size, pattern => {
    if not @is_viable(level, pattern) { return Prospect.misses }
    if goal is :at_least_a_draw { return Prospect.reaches }
    blue = @board & ~atlas.patterns(level)[pattern]
    is_drawn = @is_viable(blue.count_ones(), atlas.locate(Position { red: blue }).0)
    if is_drawn { Prospect.misses } else { Prospect.reaches }
  })

  Layer { goal, level, span: @span, prospects }
}

fn Endgame.sheet_size(self, level: Int) -> Size { packing.slot_count(@span.count_ones() - level) }

// Returns how many rows that level's layer takes.
pub fn Endgame.layer_size(self, level: Int) -> Size {
  @viable[level].count(is_viable => is_viable) * @sheet_size(level)
}

const max_batches = 32

// Returns the layer in which Red has one link fewer, for the same goal. Its sheets go in `space`.
pub fn Endgame.layer_before(self, later: Layer, take space: List<Row> = []) -> Layer {
  claim result.goal == later.goal and result.level == later.level - 1

  level = later.level - 1
  sheet_size = @sheet_size(level)
  patterns = List.filled_by(@viable[level].size, n => n).filter(n => @is_viable(level, n))
  space.grow_to(@layer_size(level), blank)

  batches = patterns.size.clamp(1, max_batches)
  firsts = List.filled_by(batches + 1, batch => batch * patterns.size / batches)
  extents = parallel.map_parts(
    edit space[..patterns.size * sheet_size],
    firsts.map(first => first * sheet_size),
    (n, edit sheets) => @solve_batch(patterns[firsts[n]..firsts[n + 1]], later, edit sheets),
  )

  var prospects = List.filled(@viable[level].size, Prospect.misses)
  for i, extent in extents.flatten() {
    prospects[patterns[i]] = match extent {
      :no_sets => :misses
      :all_sets => :reaches
      :some_sets => :depends(i * sheet_size)
    }
  }

  Layer { goal: later.goal, level, span: @span, prospects, sheets: space, sheet_size }
}

fn Endgame.solve_batch(self, patterns: [Int], later: Layer, edit sheets: [Row]) -> List<Extent> {
  level = later.level - 1
  (rows, size) = (sheet.row_count(@span.count_ones() - level), @sheet_size(level))
  var desk = Desk { rows: List.filled(rows, blank), spare: List.filled(rows / 2, blank), parts: [] }
  var extents = List<Extent>()
  for i, pattern in patterns {
    extents.push(@solve(pattern, later, edit desk, edit sheets[i * size..(i + 1) * size]))
  }

  extents
}

// Scratch space, which is reused from one pattern to the next.
data Desk { rows: List<Row>, spare: List<Row>, parts: List<Items> }

simd fn Endgame.solve(
  self,
  pattern: Int,
  later: Layer,
  edit desk: Desk,
  edit packed: [Row],
) -> Extent {
  level = later.level - 1
  red = atlas.patterns(level)[pattern]
  others = @span & ~red

  // First mark the positions after Blue's move. Red is content if Blue has lost by it...
  desk.parts.clear()
  if not @inherits_blues_losses(level, pattern) { @list_blues_losses(red, edit desk.parts) }
  sheet.mark_containing(edit desk.rows, level, desk.parts, edit desk.spare)

  // ...or has left Red a move that reaches the goal.
  var sure_moves: Links = 0
  links.for_each(@board & ~red, link => {
    step = atlas.step(level, pattern, link)
    match later.prospects[step.target()] {
      :misses => {}
      :reaches => sure_moves |= links.only(link)
      :depends(start) => {
        destinations =
          @items_before(step, others, @span & ~atlas.patterns(later.level)[step.target()])
        half = desk.rows.size / 2
        shuffle.merge(
          later.sheet_at(start),
          level,
          destinations,
          item_of(link, others),
          edit desk.rows,
          edit desk.spare[..half],
        )
      }
    }
  })

  if sure_moves != 0 {
    sheet.mark_lacking(edit desk.rows, level, as_items(sure_moves, others))
  }

  packing.pack_shrunk(desk.rows, level, edit packed)
}

// Every sheet marks the sets that contain the figure. So if Red has more safe moves than Blue can
// have taken, each such set gets its mark from the sheet that one of those moves leads to.
inline fn Endgame.inherits_blues_losses(self, level: Int, pattern: Int) -> Bool {
  @span == @board
    and atlas.steps(level, pattern).count(step => @is_viable(level + 1, step.target())) > level
}

// Lists the sets of items that Blue mustn't complete, on getting as many links as Red has.
simd fn Endgame.list_blues_losses(self, red: Links, edit parts: List<Items>) {
  gaps = as_items(every_link & (red | ~@span), every_link)
  links.for_each(@span & ~@board, padding => parts.push(as_items(links.only(padding), every_link)))
  if @copies[0].count_ones() <= red.count_ones() { list_avoiding(@copies, gaps, edit parts) }

  // This is `as_items` for all of them at once. It closes the gap that each red link leaves.
  links.for_each(gaps, gap => {
    below = (u32(1) << (~gaps & (links.only(gap) - 1)).count_ones()) - 1
    for edit part in parts { part = (part & below) | ((part >> 1) & ~below) }
  })
}

// Few sets pass, so it tests 64 at a time.
inline fn list_avoiding(sets: [Items], avoided: Items, edit found: List<Items>) {
  whole = sets.size - sets.size % 64
  for start in 0..whole by 64 {
    block = sets[start..start + 64]
    var passed = masks.bitmask_x64(k => block[k] & avoided == 0)
    while passed != 0 {
      found.push(block[masks.first_set_bit(passed)])
      passed = masks.clear_first_set_bit(passed)
    }
  }

  for set in sets[whole..] {
    if set & avoided == 0 { found.push(set) }
  }
}

// Returns, for each item of the pattern that the step leads to, which item it was before.
inline fn Endgame.items_before(
  self,
  step: Step,
  others: Links,
  later_others: Links,
) -> Destinations {
  renaming = step.renaming()
  var destinations = [u8(0xff); 32]
  links.for_each(others, link => {
    renamed = if links.has(@board, link) { Int(renaming[link]) } else { link }
    item = if links.has(later_others, renamed) { item_of(renamed, later_others) } else { 31 }
    destinations[item] = u8(item_of(link, others))
  })

  destinations[31] = 0xff
  destinations
}

const every_link = links.among(max_dots)

simd fn in_item_order(sets: [Links]) -> List<Items> {
  var ordered = List.filled(sets.size, u32(0))
  for link in 0..max_links {
    item = u32(1) << item_of(link, every_link)
    for i in 0..sets.size {
      ordered[i] |= if links.has(sets[i], link) { item } else { 0 }
    }
  }

  ordered
}
