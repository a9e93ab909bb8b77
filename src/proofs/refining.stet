// Which key the labeling chooses: the smallest that any way of breaking the ties leads to.
part of labeling

import ../naming { total, unchanged }

spec fn is_coloring(colors: Colors) -> Bool {
  every a in 0..max_dots {
    every b in 0..max_dots { colors[a][b] & ~either_color == 0 }
  }
}

spec fn are_twins(colors: Colors, a: Dot, b: Dot) -> Bool {
  opaque

  every dot in 0..max_dots { dot == a or dot == b or colors[dot][a] == colors[dot][b] }
}

// Counts those that are also before `end`.
spec fn earlier_twins(colors: Colors, dot: Dot, end: Int) -> Int {
  require 0 <= end <= max_dots
  claim 0 <= result <= end

  if end == 0 { return 0 }
  earlier_twins(colors, dot, end - 1) + Int(end - 1 < dot and are_twins(colors, end - 1, dot))
}

spec fn first_score(colors: Colors, dot: Dot) -> u32 {
  opaque

  ((class_counts(column(colors, dot), all_tied, max_dots) ^ both_bytes) <<% 3)
    +% u32(earlier_twins(colors, dot, max_dots))
}

spec fn first_scores(colors: Colors) -> PerDot {
  opaque

  claim every dot in 0..max_dots { result[dot] == first_score(colors, dot) }

  naming.per_dot(unchanged(), dot => first_score(colors, dot))
}

spec fn next_score(colors: Colors, ranks: PerDot, dot: Dot) -> u32 {
  opaque

  (ranks[dot] <<% 16) | (class_counts(column(colors, dot), ranks, max_dots) ^ both_bytes)
}

spec fn next_scores(colors: Colors, ranks: PerDot) -> PerDot {
  opaque

  claim every dot in 0..max_dots { result[dot] == next_score(colors, ranks, dot) }

  naming.per_dot(unchanged(), dot => next_score(colors, ranks, dot))
}

// Splitting a class raises some ranks, which can't go on forever.
spec fn is_finer(later: PerDot, ranks: PerDot) -> Bool { total(ranks) < total(later) <= 56 }

spec fn refined(colors: Colors, ranks: PerDot, before: u32) -> PerDot {
  decreases 56 - total(ranks)

  next = ranks_of(next_scores(colors, ranks))
  in_use = ranks_in_use(next)
  if in_use == every_rank or in_use == before or not is_finer(next, ranks) { return next }
  refined(colors, next, in_use)
}

spec fn split_rank(ranks: PerDot, chosen: Dot, dot: Dot) -> u32 {
  ranks[dot] +% if ranks[dot] == ranks[chosen] and dot != chosen { 1 } else { 0 }
}

spec fn put_first(ranks: PerDot, chosen: Dot) -> PerDot {
  opaque

  claim every dot in 0..max_dots { result[dot] == split_rank(ranks, chosen, dot) }

  naming.per_dot(unchanged(), dot => split_rank(ranks, chosen, dot))
}

// Some way of breaking the ties gives that key.
spec fn leads_to(colors: Colors, ranks: PerDot, stored: u64) -> Bool {
  decreases 56 - total(ranks)

  if ranks_in_use(ranks) == every_rank { return stored == renamed(colors, ranks) }
  any chosen in 0..max_dots {
    next = refined(colors, put_first(ranks, chosen), 0)
    ranks[chosen] == first_tie(ranks) and is_finer(next, ranks) and leads_to(colors, next, stored)
  }
}

spec fn is_smallest(colors: Colors, ranks: PerDot, stored: u64) -> Bool {
  leads_to(colors, ranks, stored)
    and every other: u64 { not leads_to(colors, ranks, other) or stored <= other }
}

// The ranks before any tie is broken.
spec fn settled(colors: Colors) -> PerDot {
  opaque

  ranks = ranks_of(first_scores(colors))
  if ranks_in_use(ranks) == every_rank { ranks } else { refined(colors, ranks, 0) }
}

spec fn weight(ranks: PerDot, end: Int) -> Int {
  require 0 <= end <= max_dots
  claim result >= 0

  if end == 0 { 0 } else { weight(ranks, end - 1) + (1 << name_of(ranks[end - 1])) }
}

proof fn weight_fits_a_byte(ranks: PerDot) {
  require is_ranking(ranks)
  claim weight(ranks, 8) <= 0xff

  prove (1 << name_of(ranks[0]))
      + (1 << name_of(ranks[1]))
      + (1 << name_of(ranks[2]))
      + (1 << name_of(ranks[3]))
      + (1 << name_of(ranks[4]))
      + (1 << name_of(ranks[5]))
      + (1 << name_of(ranks[6]))
      + (1 << name_of(ranks[7]))
    <= 0xff by bits
}

proof fn counts_by_weight(own: PerDot, ranks: PerDot, end: Int) {
  require 0 <= end <= max_dots, every dot in 0..8 { own[dot] & ~either_color == 0 }
  decreases end
  claim class_counts(own, ranks, end) <= 0x101 * weight(ranks, end)

  if end > 0 { counts_by_weight(own, ranks, end - 1) }
}

proof fn counts_fit(colors: Colors, ranks: PerDot, dot: Dot) {
  require is_coloring(colors), is_ranking(ranks)
  claim class_counts(column(colors, dot), ranks, max_dots) <= both_bytes

  weight_fits_a_byte(ranks)
  counts_by_weight(column(colors, dot), ranks, max_dots)
}

proof fn rank_leads_score(rank: u32, counts: u32) {
  require rank < 8, counts <= both_bytes
  claim (rank <<% 16) | (counts ^ both_bytes) == 0x1_0000 * rank + both_bytes - counts by bits
}

proof fn no_rank_falls(colors: Colors, ranks: PerDot) {
  require is_coloring(colors), is_ranking(ranks)
  claim every dot in 0..8 { ranks[dot] <= ranks_of(next_scores(colors, ranks))[dot] }

  scores = next_scores(colors, ranks)

  prove every dot in 0..8 { 0 <= scores[dot] - 0x1_0000 * ranks[dot] <= both_bytes } by {
    counts_fit(colors, ranks, dot)
    rank_leads_score(ranks[dot], class_counts(column(colors, dot), ranks, max_dots))
  }
}

proof fn tie_leaves_a_gap(ranks: PerDot) {
  require is_ranking(ranks)
  claim every a in 0..8 {
    every b in 0..8 {
      every dot in 0..8 { a == b or ranks[a] != ranks[b] or ranks[dot] != ranks[a] + 1 }
    }
  } by bits
}

proof fn split_is_ranking(ranks: PerDot, chosen: Dot, split: PerDot) {
  require is_ranking(ranks), every dot in 0..8 { split[dot] == split_rank(ranks, chosen, dot) }
  claim is_ranking(split)

  tie_leaves_a_gap(ranks)

  prove every dot in 0..8 { split[dot] == count_below(split, split[dot]) } by {
    rise = Int(ranks[dot] == ranks[chosen] and dot != chosen)
    prove every other in 0..8 {
      below(split[other], split[dot])
        == below(ranks[other], ranks[dot]) + if other == chosen { rise } else { 0 }
    }
  }
}

proof fn choosing_is_finer(ranks: PerDot, chosen: Dot) {
  require is_ranking(ranks), ranks_in_use(ranks) != every_rank, ranks[chosen] == first_tie(ranks)
  claim is_ranking(put_first(ranks, chosen)), total(ranks) < total(put_first(ranks, chosen))

  split = put_first(ranks, chosen)
  has_a_tie(ranks)
  split_is_ranking(ranks, chosen, split)
}

spec fn differ_only_at(first: u32, second: u32, a: Dot, b: Dot) -> Bool {
  (first ^ second) & ~((either_color << a) | (either_color << b)) == 0
}

proof fn compares_the_other_dots(first: u32, second: u32, a: Dot, b: Dot) {
  require first <= both_bytes, second <= both_bytes
  claim differ_only_at(first, second, a, b) == every dot in 0..8 {
    dot == a or dot == b or color_at(first, dot) == color_at(second, dot)
  } by bits
}

proof fn finds_twins(colors: Colors, a: Dot, b: Dot) {
  require is_coloring(colors)

  spec neighbors = links_by_class(colors, by_name)
  claim differ_only_at(neighbors[a], neighbors[b], a, b) == are_twins(colors, a, b)

  counts_fit(colors, by_name, a)
  compares_the_other_dots(neighbors[a], neighbors[b], a, b)
  prove every dot in 0..8 { color_at(neighbors[a], dot) == colors[dot][a] } by {
    counts_are_neighbors(column(colors, a), by_name, max_dots, dot)
  }

  prove every dot in 0..8 { color_at(neighbors[b], dot) == colors[dot][b] } by {
    counts_are_neighbors(column(colors, b), by_name, max_dots, dot)
  }
}
