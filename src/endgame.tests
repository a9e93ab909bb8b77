import random
import ./marks { has_mark, random_rows }
import ./minimax { Minimax }
import ./samples { random_opening, random_rules, replay, rules_for, safe_links }

// Compares each of the last layers with the plain search, in some random positions.
fn expect_plain_verdicts(rules: Rules, goal: Goal, layer_count: Int, edit rng: random.Rng) {
  endgame = Endgame.new(rules)
  var layer = endgame.last_layer(goal), plain = Minimax { rules }
  for index in 0..layer_count {
    if index > 0 { layer = endgame.layer_before(layer) }
    played = 2 * layer.level - 1
    for _ in 0..20 {
      moves = random_opening(rules, endgame.board.count_ones() - played, edit rng)
      if moves.size < played { continue }
      position = replay(rules, moves).position
      (pattern, blue) = atlas.locate(position)
      expect layer.red_reaches(pattern, blue) == plain.red_reaches(position, goal)
    }
  }
}

test "layers agree with a plain search on smaller boards" (size: u8, goal: Goal, seed: u64) {
  var rng = random.new(seed)
  expect_plain_verdicts(random_rules(5 + size % 3, edit rng), goal, 4, edit rng)
}

test "layers agree with a plain search on eight dots" {
  set_time_limit(120s)
  var rng = random.new(1)
  figure = each("bowtie", "AB,BC,CA,DE,EF,FD,GH")
  expect_plain_verdicts(rules_for(8, figure), each(Goal.all), 4, edit rng)
}

fn Layer.lookup(self, position: Position) -> Bool {
  (pattern, blue) = atlas.locate(position)
  @red_reaches(pattern, blue)
}

// Plays out Blue's move and Red's reply, and takes the result of each from the later layer.
fn after_one_round(rules: Rules, position: Position, later: Layer) -> Bool {
  replies = safe_links(rules, position, :red)
  safe_links(rules, position, :blue).all(
    move => replies.any(reply => reply != move and later.lookup(position.after(move).after(reply)))
  )
}

// Random games seldom leave Red short of moves, and the layers treat that specially. So for each
// pattern where it can happen, this has a position in which Blue can take Red's last safe link.
fn cornered_positions(
  rules: Rules,
  endgame: Endgame,
  level: Int,
  edit rng: random.Rng,
) -> List<Position> {
  var positions = List<Position>()
  for pattern, red in atlas.patterns(level) {
    if not endgame.is_viable(level, pattern) { continue }
    var free = links.list(endgame.board & ~red), blue: Links = 0
    rng.shuffle(edit free)
    safe =
      free.filter(link => endgame.is_viable(level + 1, atlas.step(level, pattern, link).target()))
    if safe.size > level { continue }

    wanted = safe + free.filter(link => not safe.has(link))
    for link in wanted[1..level] { blue |= links.only(link) }
    if not rules.copies.any(placed => placed & blue == placed) {
      positions.push(Position { red, blue })
    }
  }

  positions
}

// The early layers are too far from the end for many plain searches, so each is checked against
// the next one. Returns each level with the answers that it gave.
fn expect_layers_follow(rules: Rules, goal: Goal, edit rng: random.Rng) -> Set<(Int, Bool)> {
  endgame = Endgame.new(rules)
  games = List.filled_by(100, _ => random_opening(rules, 0, edit rng))
  var later = endgame.last_layer(goal), space = List<Row>(), answers = Set<(Int, Bool)>()
  while later.level > rules.dots - 2 {
    layer = endgame.layer_before(later, space)
    played = 2 * layer.level - 1
    for moves in games.filter(moves => moves.size >= played) {
      position = replay(rules, moves[..played]).position
      expect layer.lookup(position) == after_one_round(rules, position, later)
      answers.add((layer.level, layer.lookup(position)))
    }

    for position in cornered_positions(rules, endgame, layer.level, edit rng) {
      expect layer.lookup(position) == after_one_round(rules, position, later)
    }

    // As in the book, the next layer is written over an old one.
    space = replace(edit later, layer).into_space()
  }

  answers
}

// The number is the earliest level at which the random games are expected to get both answers.
test "on eight dots, each layer follows from the next, back to the one that an opening uses" {
  set_time_limit(300s)
  (figure, goal, open_level) = each(
    ("square", Goal.win, 6),
    ("hexagon", :at_least_a_draw, 6),
    ("tetrahedron", :at_least_a_draw, 7),
    ("AB,BC,CA,CD,DE,EF,FG,BH", :win, 6),
  )
  var rng = random.new(1)
  answers = expect_layers_follow(rules_for(8, figure), goal, edit rng)
  expect answers.has((open_level, true)) and answers.has((open_level, false))
}

test "the layer that an opening on eight dots uses agrees with a plain search" {
  set_time_limit(300s)
  rules = rules_for(8, each("triangle", "bowtie"))
  endgame = Endgame.new(rules)
  var layer = endgame.last_layer(:win), rng = random.new(1)
  while layer.level > 6 { layer = endgame.layer_before(layer) }

  // Most random positions have the same answer, so it takes a few of each kind.
  positions = List.filled_by(200, _ => replay(rules, random_opening(rules, 17, edit rng)).position)
  for answer in [true, false] {
    chosen = positions.filter(position => layer.lookup(position) == answer)
    for position in chosen[..5] {
      var plain = Minimax { rules }
      expect plain.red_reaches(position, :win) == answer
    }
  }
}

test "for any figure, each layer follows from the next" (size: u8, goal: Goal, seed: u64) {
  set_time_limit(120s)
  var rng = random.new(seed)
  _ = expect_layers_follow(random_rules(6 + size % 2, edit rng), goal, edit rng)
}

test "a pattern is viable exactly when it fits the board and lacks the figure" (
  dots: links.DotCount,
  seed: u64,
) {
  set_time_limit(120s)
  var rng = random.new(seed)
  rules = random_rules(dots, edit rng)
  endgame = Endgame.new(rules)
  for level in 0..endgame.viable.size {
    for _ in 0..20 {
      pattern = rng.below(atlas.patterns(level).size)
      red = atlas.patterns(level)[pattern]
      expect endgame.is_viable(level, pattern)
        == (red <= links.among(dots) and not rules.copies.any(placed => placed & red == placed))
    }
  }
}

test "for random figures on eight dots, each layer follows from the next" {
  set_time_limit(300s)
  seed = each(1..=8)
  var rng = random.new(u64(seed))
  _ = expect_layers_follow(random_rules(8, edit rng), Goal.all[seed % 2], edit rng)
}

// Whatever the figure, these are all the renumberings that solving can ask for. So none of them
// crashes or hangs, and each sends a sample of the marks where the step's renaming says.
test "every step on seven and eight dots renumbers a sheet as it renames the links" {
  set_time_limit(300s)
  dots = each(7, 8)
  endgame = Endgame.new(rules_for(dots, "AB"))
  var rng = random.new(1)
  for level in dots - 2..endgame.viable.size - 2 {
    items = endgame.span.count_ones() - level - 1
    packed = random_rows(packing.slot_count(items), 1, edit rng)
    for pattern, red in atlas.patterns(level) {
      if not links.is_within(red, endgame.board) { continue }
      links.for_each(endgame.board & ~red, link => {
        expect_renumbered(endgame, level, pattern, link, packed, edit rng)
      })
    }
  }
}

fn expect_renumbered(
  endgame: Endgame,
  level: Int,
  pattern: Int,
  link: Link,
  packed: [Row],
  edit rng: random.Rng,
) {
  step = atlas.step(level, pattern, link)
  others = endgame.span & ~atlas.patterns(level)[pattern]
  later_others = endgame.span & ~atlas.patterns(level + 1)[step.target()]
  (items, renaming) = (later_others.count_ones(), step.renaming())
  var rows = List.filled(sheet.row_count(items + 1), blank)
  var spare = List.filled(sheet.row_count(items), sheet.full)
  goals = endgame.items_before(step, others, later_others)
  shuffle.merge(packed, level, goals, item_of(link, others), edit rows, edit spare)

  for _ in 0..20 {
    blue = random_subset(others, level, edit rng)
    renamed = atlas.rename(blue & endgame.board, renaming) | (blue & ~endgame.board)
    expect has_mark(rows, as_items(blue, others))
      == (not links.has(blue, link)
        and packing.is_marked(packed, items, as_items(renamed, later_others)))
  }
}

fn random_subset(choices: Links, size: Int, edit rng: random.Rng) -> Links {
  var set: Links = 0
  while set.count_ones() < size { set |= links.only(rng.below(max_links)) & choices }
  set
}
