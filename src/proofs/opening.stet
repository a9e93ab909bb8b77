// Why the search before a layer is right, whatever order its habits put the moves in.
part of opening

// What the search takes on trust.
pub spec fn is_sound(rules: Rules, endgame: Endgame, layer: Layer) -> Bool {
  atlas.passed_its_check() and endgame.is_right(rules) and layer.is_right(rules)
}

spec fn is_listed(moves: [Move], link: Link) -> Bool {
  any move in moves { move.link == link }
}

spec fn has_move(moves: [Move], link: u8, first_place: u8) -> Bool {
  any move in moves { move.link == link and move.first_place == first_place }
}

spec fn have_same_moves(before: [Move], now: [Move]) -> Bool {
  (every move in before { has_move(now, move.link, move.first_place) })
    and every move in now { has_move(before, move.link, move.first_place) }
}

spec fn is_beside(rules: Rules, red: Links, link: Link) -> Bool {
  has(links.among(rules.dots) & ~red, link)
}

spec fn suits_red(rules: Rules, red: Links, link: Link) -> Bool {
  is_beside(rules, red, link) and not rules.has_figure(red | only(link))
}

spec fn lists_reds(moves: [Move], rules: Rules, red: Links) -> Bool {
  every link in 0..max_links { is_listed(moves, link) == suits_red(rules, red, link) }
}

spec fn lists_blues(moves: [Move], rules: Rules, red: Links) -> Bool {
  every link in 0..max_links { is_listed(moves, link) == is_beside(rules, red, link) }
}

spec fn Search.is_probe_for(self, spot: Spot, move: Move, probe: Probe) -> Bool {
  move.link < max_links and @layer.is_probe(step_at(spot.level, spot.pattern, move.link), probe)
}

spec fn Habits.has_probes(self, layer: Layer, level: Int, pattern: Int) -> Bool {
  every move in @red {
    move.link < max_links
      and move.first_place < @probes.size
      and layer.is_probe(step_at(level, pattern, move.link), @probes[move.first_place])
  }
}

spec fn Habits.is_right(self, rules: Rules, layer: Layer, level: Int, pattern: Int) -> Bool {
  red = pattern_at(level, pattern)
  (@red.is_empty() or lists_reds(@red, rules, red))
    and (@blue.is_empty() or lists_blues(@blue, rules, red))
    and (level + 1 != layer.level or @has_probes(layer, level, pattern))
}

spec fn habits_at(habits: [List<Habits>], level: Int, pattern: Int) -> Habits {
  if 0 <= level < habits.size and 0 <= pattern < habits[level].size {
    habits[level][pattern]
  } else {
    Habits {}
  }
}

spec fn are_right(habits: [List<Habits>], rules: Rules, layer: Layer) -> Bool {
  opaque

  every level: Int {
    every pattern: Int {
      habits_at(habits, level, pattern).is_right(rules, layer, level, pattern)
    }
  }
}

// The lists for positions with fewer colored links are as they were, so callers can go on with
// them.
spec fn leaves_earlier(before: [List<Habits>], now: [List<Habits>], colored: Int) -> Bool {
  opaque

  every level: Int {
    every pattern: Int { keeps_lists(before, now, colored, level, pattern) }
  }
}

spec fn keeps_lists(
  before: [List<Habits>],
  now: [List<Habits>],
  colored: Int,
  level: Int,
  pattern: Int,
) -> Bool {
  opaque

  (earlier, later) = (habits_at(before, level, pattern), habits_at(now, level, pattern))
  (2 * level >= colored or earlier.red == later.red)
    and (2 * level > colored or earlier.blue == later.blue)
}

spec fn Search.is_at(self, spot: Spot, mover: Player) -> Bool {
  is_sound(@rules, @endgame, @layer)
    and is_spot(@rules, spot.level, spot.pattern, spot.blue, mover)
    and spot.level + Int(mover is :red) <= @layer.level
}

spec fn Search.knows(self, habits: [List<Habits>], solved: Table) -> Bool {
  are_right(habits, @rules, @layer) and solved.is_true(@rules)
}

spec fn Search.is_ready(
  self,
  spot: Spot,
  mover: Player,
  habits: [List<Habits>],
  solved: Table,
) -> Bool {
  @is_at(spot, mover) and @knows(habits, solved)
}

spec fn Search.is_answer(self, spot: Spot, mover: Player, answer: Bool) -> Bool {
  answer == red_forces(@rules, pattern_at(spot.level, spot.pattern), spot.blue, mover, @layer.goal)
}

// The move is safe, and gets the mover what they want.
spec fn Search.works(self, spot: Spot, mover: Player, link: Int) -> Bool {
  (red, blue) = (pattern_at(spot.level, spot.pattern), spot.blue)
  if not (0 <= link < max_links) or not is_beside(@rules, red, link) or has(blue, link) {
    return false
  }

  if mover is :red {
    not @rules.has_figure(red | only(link))
      and red_forces(@rules, red | only(link), blue, :blue, @layer.goal)
  } else {
    not @rules.has_figure(blue | only(link))
      and not red_forces(@rules, red, blue | only(link), :red, @layer.goal)
  }
}

// The link is free, and wouldn't complete the figure for that player.
spec fn Search.can_move(self, spot: Spot, mover: Player, link: Link) -> Bool {
  red = pattern_at(spot.level, spot.pattern)
  own = if mover is :red { red } else { spot.blue }
  @is_at(spot, mover)
    and is_beside(@rules, red, link)
    and not has(spot.blue, link)
    and not @rules.has_figure(own | only(link))
}

// How many links are colored.
spec fn colored_at(spot: Spot, mover: Player) -> Int { 2 * spot.level - Int(mover is :blue) }

spec fn moves_at(habits: [List<Habits>], spot: Spot, mover: Player) -> [Move] {
  here = habits_at(habits, spot.level, spot.pattern)
  if mover is :red { here.red } else { here.blue }
}

spec fn Search.lists_moves(self, spot: Spot, mover: Player, moves: [Move]) -> Bool {
  red = pattern_at(spot.level, spot.pattern)
  if mover is :red { lists_reds(moves, @rules, red) } else { lists_blues(moves, @rules, red) }
}

// None of the first `count` moves worked, and searching them left their list as it was.
spec fn Search.has_tried(
  self,
  spot: Spot,
  mover: Player,
  moves: [Move],
  count: Int,
  start: [List<Habits>],
  now: [List<Habits>],
  solved: Table,
) -> Bool {
  @knows(now, solved)
    and leaves_earlier(start, now, colored_at(spot, mover))
    and moves_at(now, spot, mover) == moves
    and every i in 0..count { i >= moves.size or not @works(spot, mover, moves[i].link) }
}

// The moves from here lead to more searching, and not straight into the layer.
spec fn Search.is_searching(self, spot: Spot, mover: Player) -> Bool {
  @is_at(spot, mover) and spot.level + Int(mover is :red) < @layer.level
}

// All that a loop over the moves needs to know, so that it has no steps of its own.
proof fn can_try_in_turn(
  search: Search,
  spot: Spot,
  mover: Player,
  start: [List<Habits>],
  moves: [Move],
) {
  require search.is_searching(spot, mover), search.lists_moves(spot, mover, moves)

  claim search.is_answer(spot, mover, mover is :red)
    == any move in moves { search.works(spot, mover, move.link) }
  claim not search.rules.has_figure(spot.blue)

  // Searching or promoting a move leaves the callers' lists as they were...
  spec colored = colored_at(spot, mover)
  claim every before: [List<Habits>] {
    every now: [List<Habits>] {
      if leaves_earlier(start, before, colored)
          and (leaves_earlier(before, now, colored) or leaves_earlier(before, now, colored + 1)) {
        leaves_earlier(start, now, colored)
      }
    }
  } by {
    still_leaves_earlier(start, before, now, colored)
  }

  // ...and searching one leaves this list too.
  claim every before: [List<Habits>] {
    every now: [List<Habits>] {
      if leaves_earlier(before, now, colored + 1) {
        moves_at(now, spot, mover) == moves_at(before, spot, mover)
      }
    }
  } by {
    prove keeps_lists(before, now, colored + 1, spot.level, spot.pattern)
  }

  needs_a_move(search, spot, mover)
}

proof fn changes_one_habit(
  search: Search,
  before: [List<Habits>],
  now: [List<Habits>],
  spot: Spot,
) {
  require every level: Int {
    every pattern: Int {
      (level == spot.level and pattern == spot.pattern)
        or habits_at(before, level, pattern) == habits_at(now, level, pattern)
    }
  }

  claim leaves_earlier(before, now, 2 * spot.level - 1)
  claim leaves_earlier(before, now, 2 * spot.level)
    or habits_at(before, spot.level, spot.pattern).blue
      != habits_at(now, spot.level, spot.pattern).blue
  claim if are_right(before, search.rules, search.layer) {
    habits_at(before, spot.level, spot.pattern)
        .is_right(search.rules, search.layer, spot.level, spot.pattern)
      and are_right(now, search.rules, search.layer)
        == habits_at(now, spot.level, spot.pattern)
          .is_right(search.rules, search.layer, spot.level, spot.pattern)
  }
}

proof fn still_leaves_earlier(
  start: [List<Habits>],
  before: [List<Habits>],
  now: [List<Habits>],
  colored: Int,
) {
  require leaves_earlier(start, before, colored)
  require leaves_earlier(before, now, colored) or leaves_earlier(before, now, colored + 1)
  claim leaves_earlier(start, now, colored)
}

proof fn beside_is_free(rules: Rules, red: Links, blue: Links, link: Link) {
  spec board = links.among(rules.dots)

  require is_within(red | blue, board)

  claim (red | blue) >> max_links == 0
  claim if is_beside(rules, red, link) {
    not has(red, link)
      and is_within(red | only(link), board)
      and (red | only(link)) >> max_links == 0
      and (has(blue, link) or has(board & ~(red | blue), link))
  } by bits
}

proof fn needs_a_move(search: Search, spot: Spot, mover: Player) {
  require search.is_at(spot, mover), spot.level < search.layer.level
  claim search.is_answer(spot, mover, mover is :red)
    == any link in 0..max_links { search.works(spot, mover, link) }
  claim every link in 0..max_links {
    not is_beside(search.rules, pattern_at(spot.level, spot.pattern), link)
      or atlas.can_step(spot.level, spot.pattern, link)
  } by {
    beside_is_free(search.rules, pattern_at(spot.level, spot.pattern), spot.blue, link)
  }

  claim not search.rules.has_figure(spot.blue)
  claim spot.level < atlas.max_level,
    atlas.is_pattern(spot.level, spot.pattern),
    spot.blue >> max_links == 0

  (red, board) = (pattern_at(spot.level, spot.pattern), links.among(search.rules.dots))
  prove 2 * search.layer.level <= board.count_ones() + 1, board.count_ones() <= max_links
  links.counts_apart(red, spot.blue)
  links.counts_within(board, red | spot.blue)
  free = perfect.left(search.rules, red, spot.blue)
  prove free != 0, free == perfect.left(search.rules, spot.blue, red)
  prove every link in 0..28 {
    has(free, link) == (has(board & ~red, link) and not has(spot.blue, link))
  } by bits
}

proof fn spot_is_position(search: Search, spot: Spot, mover: Player) {
  require search.is_at(spot, mover)

  spec red = pattern_at(spot.level, spot.pattern)
  claim red & spot.blue == 0 and (red | spot.blue) >> max_links == 0
  spec here = Position { red, blue: spot.blue }
  claim here.mover() == mover, perfect.is_open(search.rules, here)

  unfold is_spot(search.rules, spot.level, spot.pattern, spot.blue, mover)
  beside_is_free(search.rules, red, spot.blue, 0)
  links.counts_apart(red, spot.blue)
}

proof fn located_is_same(rules: Rules, start: Position, spot: Spot, goal: verdicts.Goal) {
  require atlas.is_located(start, spot.level, spot.pattern, 0, spot.blue)
  require perfect.is_open(rules, start), start.red.count_ones() == spot.level

  spec red = pattern_at(spot.level, spot.pattern)
  claim is_spot(rules, spot.level, spot.pattern, spot.blue, start.mover())
  claim red_forces(rules, red, spot.blue, start.mover(), goal)
    == red_forces(rules, start.red, start.blue, start.mover(), goal)

  unfold atlas.is_located(start, spot.level, spot.pattern, 0, spot.blue)
  here = Position { red, blue: spot.blue }
  perfect.alike_means_same_verdict(rules, start, here, goal)
  perfect.alike_means_same_verdict(rules, start, here, goal.for_opponent())
  perfect.alike_means_same_figures(rules, start, here)
  links.counts_apart(start.red, start.blue)
}

proof fn red_moves_on(search: Search, spot: Spot, link: Link, next: Spot) {
  spec red = pattern_at(spot.level, spot.pattern)

  require search.is_at(spot, :red), suits_red(search.rules, red, link), not has(spot.blue, link)
  require next.level == spot.level + 1,
    next.pattern == step_at(spot.level, spot.pattern, link).target()
  require next.blue == atlas.set_after(spot.level, spot.pattern, link, spot.blue)

  claim search.is_at(next, :blue), search.is_answer(next, :blue, search.works(spot, :red, link))

  needs_a_move(search, spot, :red)
  spot_is_position(search, spot, :red)
  unfold is_spot(search.rules, spot.level, spot.pattern, spot.blue, :red)
  here = Position { red, blue: spot.blue }
  beside_is_free(search.rules, red, spot.blue, link)
  perfect.turn_passes(search.rules, here, link)
  links.counts_one_more(red, link)
  atlas.step_locates(here.after(link), spot.level, spot.pattern, link)
  located_is_same(search.rules, here.after(link), next, search.layer.goal)
}

proof fn blue_moves_on(search: Search, spot: Spot, link: Link) {
  spec red = pattern_at(spot.level, spot.pattern)

  require search.is_at(spot, :blue), is_beside(search.rules, red, link), not has(spot.blue, link)
  require not search.rules.has_figure(spot.blue | only(link))

  claim is_spot(search.rules, spot.level, spot.pattern, spot.blue | only(link), :red)

  unfold is_spot(search.rules, spot.level, spot.pattern, spot.blue, :blue)
  spot_is_position(search, spot, :blue)
  beside_is_free(search.rules, red, spot.blue, link)
  perfect.turn_passes(search.rules, Position { red, blue: spot.blue }, link)
  links.counts_one_more(spot.blue, link)
}

proof fn target_is_same(search: Search, spot: Spot, link: Link) {
  spec red = pattern_at(spot.level, spot.pattern)
  spec target = pattern_at(spot.level + 1, step_at(spot.level, spot.pattern, link).target())
  spec board = links.among(search.rules.dots)

  require search.is_at(spot, :red), is_beside(search.rules, red, link)

  claim is_within(target, board),
    search.rules.has_figure(target) == search.rules.has_figure(red | only(link))

  needs_a_move(search, spot, :red)
  spot_is_position(search, spot, :red)
  beside_is_free(search.rules, red, spot.blue, link)
  grown = Position { red: red | only(link) }
  atlas.step_locates(grown, spot.level, spot.pattern, link)
  blue = atlas.set_after(spot.level, spot.pattern, link, 0)
  unfold atlas.is_located(
    grown,
    spot.level + 1,
    step_at(spot.level, spot.pattern, link).target(),
    0,
    blue,
  )
  links.both_are_within(target, blue, board)
  prove target | 0 == target
  perfect.alike_means_same_figures(search.rules, grown, Position { red: target | 0, blue })
}

proof fn needs_enough_links(rules: Rules, own: Links) {
  claim every link in 0..max_links {
    if rules.has_figure(own | only(link)) {
      own.count_ones() + 1 >= rules.figure.shape.count_ones()
    }
  } by {
    perfect.figure_has_its_links(rules, own | only(link))
  }
}

proof fn finds_last_link(found: Links, placed: Links, own: Links) {
  spec rest = placed & ~own
  claim every link in 0..28 {
    rest == 0
      or has(found | if rest & (rest -% 1) == 0 { rest } else { 0 }, link)
        == (has(found, link) or is_within(placed, own | only(link)))
  } by bits
}
