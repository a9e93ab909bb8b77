// Why a key is its position with the dots renamed.
part of labeling

pub spec fn names_of(ranks: [u32; max_dots]) -> Names {
  opaque

  claim every dot in 0..max_dots { result[dot] == ranks[dot] & 7 }

  naming.per_dot(ranks, rank => name_of(rank))
}

spec fn name_of(rank: u32) -> Dot { Int(rank & 7) }

spec fn color(position: Position, a: Dot, b: Dot) -> u32 {
  u32(Int(joins(position.red, a, b)) + 0x100 * Int(joins(position.blue, a, b)))
}

spec fn shows(colors: Colors, position: Position) -> Bool {
  every a in 0..8 {
    every b in 0..8 { colors[a][b] == color(position, a, b) }
  }
}

spec fn column(colors: Colors, dot: Dot) -> PerDot {
  opaque

  claim every other in 0..max_dots { result[other] == colors[other][dot] }

  naming.per_dot(colors, row => row[dot])
}

spec fn shifted(own: PerDot, ranks: PerDot, other: Dot) -> u32 {
  own[other] <<% Int(ranks[other] & 7)
}

// Counts the links to the dots before `end`.
spec fn class_counts(own: PerDot, ranks: PerDot, end: Int) -> u32 {
  require 0 <= end <= max_dots

  if end == 0 {
    0
  } else {
    class_counts(own, ranks, end - 1) +% shifted(own, ranks, end - 1)
  }
}

spec fn below(score: u32, limit: u32) -> Int { Int(i32.wrap(score) < i32.wrap(limit)) }

spec fn count_below(scores: PerDot, limit: u32) -> Int {
  opaque

  below(scores[0], limit)
    + below(scores[1], limit)
    + below(scores[2], limit)
    + below(scores[3], limit)
    + below(scores[4], limit)
    + below(scores[5], limit)
    + below(scores[6], limit)
    + below(scores[7], limit)
}

spec fn is_ranking(ranks: PerDot) -> Bool {
  opaque

  every dot in 0..8 {
    ranks[dot] < 8 and ranks[dot] == count_below(ranks, ranks[dot])
  }
}

proof fn counts_keep_order(scores: PerDot, a: Dot, b: Dot) {
  claim 0 <= count_below(scores, scores[a]) < 8
  claim below(scores[a], scores[b])
    == Int(count_below(scores, scores[a]) < count_below(scores, scores[b]))
}

proof fn counts_are_ranking(scores: PerDot, ranks: PerDot) {
  require every dot in 0..8 { ranks[dot] == count_below(scores, scores[dot]) }
  claim is_ranking(ranks)

  prove every a in 0..8 {
    every b in 0..8 { below(ranks[a], ranks[b]) == below(scores[a], scores[b]) }
  } by {
    counts_keep_order(scores, a, b)
  }
}

spec fn first_tie(ranks: PerDot) -> Int { (~ranks_in_use(ranks)).trailing_zeros() - 1 }

proof fn has_a_tie(ranks: PerDot) {
  require is_ranking(ranks), ranks_in_use(ranks) != every_rank
  claim any a in 0..8 {
    any b in 0..8 {
      a != b and ranks[a] == first_tie(ranks) and ranks[b] == first_tie(ranks)
    }
  } by bits
}

spec fn all_differ(ranks: PerDot) -> Bool {
  every a in 0..8 {
    every b in 0..8 { a == b or ranks[a] & 7 != ranks[b] & 7 }
  }
}

proof fn lists_each_rank(ranks: PerDot) {
  claim ranks_in_use(ranks) <= every_rank
  claim every name in 0..8 {
    has_name(ranks_in_use(ranks), name) == any dot in 0..8 { name_of(ranks[dot]) == name }
  } by bits
}

proof fn has_no_ties(ranks: PerDot) {
  require ranks_in_use(ranks) == every_rank
  claim all_differ(ranks)

  lists_each_rank(ranks)

  naming.all_used_is_naming(names_of(ranks))
}

spec fn color_at(counts: u32, name: Dot) -> u32 {
  opaque

  (counts >> name) & either_color
}

proof fn adding_is_exact(counts: u32, added: u32, at: Dot, name: Dot) {
  require color_at(counts, at) == 0, added & ~either_color == 0
  claim color_at(counts +% (added <<% at), name)
    == if name == at { added } else { color_at(counts, name) } by bits
}

proof fn counts_are_neighbors(own: PerDot, ranks: PerDot, end: Int, name: Dot) {
  require all_differ(ranks),
    0 <= end <= max_dots,
    every dot in 0..8 { own[dot] & ~either_color == 0 }
  decreases end

  spec found = color_at(class_counts(own, ranks, end), name)
  claim every dot in 0..end { name_of(ranks[dot]) != name or found == own[dot] }
  claim found == 0 or any dot in 0..end { name_of(ranks[dot]) == name }

  if end > 0 {
    counts_are_neighbors(own, ranks, end - 1, name)
    counts_are_neighbors(own, ranks, end - 1, name_of(ranks[end - 1]))
    adding_is_exact(class_counts(own, ranks, end - 1), own[end - 1], name_of(ranks[end - 1]), name)
  }
}

spec fn with_run(set: Links, neighbors: u32, rank: u32) -> Links {
  opaque

  require rank < 8
  claim set >> max_links != 0 or result >> max_links == 0 by bits

  set | ((neighbors & ((u32(1) << Int(rank)) -% 1)) <<% Int(((rank *% (rank -% 1)) >> 1) & 31))
}

// One color's links from the dots before `end`. That color starts at bit `shift` of `neighbors`.
spec fn runs(neighbors: PerDot, ranks: PerDot, shift: Int, end: Int) -> Links {
  require 0 <= end <= max_dots, 0 <= shift <= 8
  claim result >> max_links == 0

  if end == 0 { return 0 }
  with_run(runs(neighbors, ranks, shift, end - 1), neighbors[end - 1] >> shift, ranks[end - 1] & 7)
}

spec fn has_name(names: u32, name: Dot) -> Bool {
  opaque

  (names >> name) & 1 != 0
}

proof fn reads_both_colors(counts: u32, name: Dot) {
  claim color_at(counts, name)
    == Int(has_name(counts >> 0, name)) + 0x100 * Int(has_name(counts >> 8, name)) by bits
}

proof fn run_joins(set: Links, neighbors: u32, rank: u32) {
  require rank < 8
  claim every high in 0..8 {
    every low in 0..8 {
      low >= high
        or joins(with_run(set, neighbors, rank), low, high)
          == (joins(set, low, high) or (rank == high and has_name(neighbors, low)))
    }
  } by bits
}

proof fn runs_are_apart(
  neighbors: PerDot,
  ranks: PerDot,
  shift: Int,
  end: Int,
  low: Dot,
  high: Dot,
) {
  require low < high, 0 <= end <= max_dots, 0 <= shift <= 8
  decreases end
  claim joins(runs(neighbors, ranks, shift, end), low, high) == any dot in 0..end {
    name_of(ranks[dot]) == high and has_name(neighbors[dot] >> shift, low)
  }

  if end > 0 {
    runs_are_apart(neighbors, ranks, shift, end - 1, low, high)
    run_joins(
      runs(neighbors, ranks, shift, end - 1),
      neighbors[end - 1] >> shift,
      ranks[end - 1] & 7,
    )
  }
}

proof fn renamed_joins(position: Position, colors: Colors, ranks: PerDot, a: Dot, b: Dot) {
  require shows(colors, position), all_differ(ranks), name_of(ranks[a]) < name_of(ranks[b])

  spec stored = renamed(colors, ranks)
  claim joins(red_of(stored), name_of(ranks[a]), name_of(ranks[b])) == joins(position.red, a, b)
  claim joins(blue_of(stored), name_of(ranks[a]), name_of(ranks[b])) == joins(position.blue, a, b)

  counts_are_neighbors(column(colors, b), ranks, max_dots, name_of(ranks[a]))
  runs_are_apart(
    links_by_class(colors, ranks),
    ranks,
    0,
    max_dots,
    name_of(ranks[a]),
    name_of(ranks[b]),
  )
  runs_are_apart(
    links_by_class(colors, ranks),
    ranks,
    8,
    max_dots,
    name_of(ranks[a]),
    name_of(ranks[b]),
  )
  reads_both_colors(links_by_class(colors, ranks)[b], name_of(ranks[a]))
}

proof fn renamed_is_key(position: Position, colors: Colors, ranks: PerDot) {
  require shows(colors, position), ranks_in_use(ranks) == every_rank
  claim is_key_under(names_of(ranks), position, renamed(colors, ranks))

  has_no_ties(ranks)
  (names, stored) = (names_of(ranks), renamed(colors, ranks))
  prove every a in 0..8 {
    every b in 0..8 {
      joins(position.red, a, b) == joins(red_of(stored), names[a], names[b])
        and joins(position.blue, a, b) == joins(blue_of(stored), names[a], names[b])
    }
  } by {
    if names[a] < names[b] { renamed_joins(position, colors, ranks, a, b) }
    if names[b] < names[a] { renamed_joins(position, colors, ranks, b, a) }
  }
}

pub proof fn shared_key_means_alike(first: Position, second: Position, stored: Key) {
  require is_key_of(first, stored), is_key_of(second, stored)
  claim are_alike(first, second)

  prove every there: Names {
    every back: Names {
      if is_key_under(there, first, stored) and is_key_under(back, second, stored) {
        are_alike(first, second)
      }
    }
  } by {
    undo = naming.undoing(back)
    naming.undoing_maps(back, second.red, red_of(stored))
    naming.joined_maps(there, undo, first.red, red_of(stored), second.red)
  }
}
