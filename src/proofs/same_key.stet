// Why renaming the dots doesn't change a key. Any renaming can be altered so that it keeps twins in
// their order, and then it carries each step of one labeling to the same step of the other.
part of labeling

import ../naming { carries, joined, renames, swapping }

spec fn carries_colors(names: Names, from: Colors, to: Colors) -> Bool {
  is_naming(names) and every a in 0..max_dots {
    every b in 0..max_dots { from[a][b] == to[names[a]][names[b]] }
  }
}

spec fn keeps_twins_in_order(names: Names, colors: Colors) -> Bool {
  every b in 0..max_dots {
    every a in 0..b { not are_twins(colors, a, b) or names[a] < names[b] }
  }
}

proof fn same_counts(names: Names, own: PerDot, ranks: PerDot, new_own: PerDot, new_ranks: PerDot) {
  require is_naming(names), carries(names, own, new_own), carries(names, ranks, new_ranks)
  claim class_counts(own, ranks, 8) == class_counts(new_own, new_ranks, 8)

  parts = naming.per_dot(unchanged(), dot => shifted(own, ranks, dot))
  new_parts = naming.per_dot(unchanged(), dot => shifted(new_own, new_ranks, dot))
  naming.same_total(names, parts, new_parts)
  counts_are_total(own, ranks, parts)
  counts_are_total(new_own, new_ranks, new_parts)
}

proof fn counts_are_total(own: PerDot, ranks: PerDot, parts: PerDot) {
  require every dot in 0..8 { parts[dot] == shifted(own, ranks, dot) }
  claim class_counts(own, ranks, 8) == total(parts) % (1 << 32)
}

proof fn same_ranks(names: Names, scores: PerDot, new_scores: PerDot) {
  require is_naming(names), carries(names, scores, new_scores)
  claim carries(names, ranks_of(scores), ranks_of(new_scores))

  prove every limit: u32 { count_below(scores, limit) == count_below(new_scores, limit) } by {
    naming.same_total(
      names,
      naming.per_dot(scores, score => u32(below(score, limit))),
      naming.per_dot(new_scores, score => u32(below(score, limit))),
    )
  }
}

proof fn same_ranks_in_use(names: Names, ranks: PerDot, new_ranks: PerDot) {
  require is_naming(names), carries(names, ranks, new_ranks)
  claim ranks_in_use(ranks) == ranks_in_use(new_ranks)

  lists_each_rank(ranks)
  lists_each_rank(new_ranks)
  prove every dot in 0..8 { new_ranks[dot] == ranks[naming.undoing(names)[dot]] }
  same_names(ranks_in_use(ranks), ranks_in_use(new_ranks))
}

proof fn same_names(first: u32, second: u32) {
  require first <= every_rank, second <= every_rank
  require every name in 0..8 { has_name(first, name) == has_name(second, name) }
  claim first == second by bits
}

proof fn same_twins(names: Names, from: Colors, to: Colors, a: Dot, b: Dot) {
  require carries_colors(names, from, to)
  claim are_twins(from, a, b) == are_twins(to, names[a], names[b])

  undo = naming.undoing(names)
  prove every dot in 0..8 { to[dot][names[a]] == from[undo[dot]][a] }
}

spec fn twin_marks(colors: Colors, dot: Dot) -> PerDot {
  opaque

  claim every other in 0..8 {
    result[other] == Int(other < dot and are_twins(colors, other, dot))
  }

  claim total(result) == earlier_twins(colors, dot, 8)

  unfold earlier_twins(colors, dot, 8) 9
  naming.per_dot(unchanged(), other => u32(Int(other < dot and are_twins(colors, other, dot))))
}

proof fn same_first_scores(names: Names, from: Colors, to: Colors) {
  require carries_colors(names, from, to), keeps_twins_in_order(names, from)
  claim carries(names, first_scores(from), first_scores(to))

  prove every dot in 0..8 { first_score(from, dot) == first_score(to, names[dot]) } by {
    same_counts(names, column(from, dot), all_tied, column(to, names[dot]), all_tied)
    prove every other in 0..8 {
      twin_marks(from, dot)[other] == twin_marks(to, names[dot])[names[other]]
    } by {
      same_twins(names, from, to, other, dot)
    }

    naming.same_total(names, twin_marks(from, dot), twin_marks(to, names[dot]))
  }
}

proof fn same_refined(
  names: Names,
  from: Colors,
  to: Colors,
  ranks: PerDot,
  new_ranks: PerDot,
  before: u32,
) {
  require carries_colors(names, from, to), carries(names, ranks, new_ranks)
  decreases 56 - total(ranks)
  claim carries(names, refined(from, ranks, before), refined(to, new_ranks, before))

  prove every dot in 0..8 {
    next_score(from, ranks, dot) == next_score(to, new_ranks, names[dot])
  } by {
    same_counts(names, column(from, dot), ranks, column(to, names[dot]), new_ranks)
  }

  same_ranks(names, next_scores(from, ranks), next_scores(to, new_ranks))
  (next, new_next) = (ranks_of(next_scores(from, ranks)), ranks_of(next_scores(to, new_ranks)))
  same_ranks_in_use(names, next, new_next)
  naming.same_total(names, next, new_next)
  if is_finer(next, ranks) {
    same_refined(names, from, to, next, new_next, ranks_in_use(next))
  }
}

proof fn same_renamed(
  names: Names,
  from: Position,
  to: Position,
  ranks: PerDot,
  new_ranks: PerDot,
) {
  require renames(names, from, to), carries(names, ranks, new_ranks)
  require ranks_in_use(ranks) == every_rank, ranks_in_use(new_ranks) == every_rank

  spec stored = renamed(colors_of(from), ranks)
  spec new_stored = renamed(colors_of(to), new_ranks)
  claim stored == new_stored

  renamed_is_key(from, colors_of(from), ranks)
  renamed_is_key(to, colors_of(to), new_ranks)
  prove joined(names, names_of(new_ranks)) == names_of(ranks)
  naming.joined_maps(names, names_of(new_ranks), from.red, to.red, red_of(new_stored))
  naming.has_one_image(names_of(ranks), from.red, red_of(stored), red_of(new_stored))
  naming.has_one_image(names_of(ranks), from.blue, blue_of(stored), blue_of(new_stored))
}

proof fn same_choices(
  names: Names,
  from: Position,
  to: Position,
  ranks: PerDot,
  new_ranks: PerDot,
  stored: u64,
) {
  require renames(names, from, to), carries(names, ranks, new_ranks)
  require leads_to(colors_of(from), ranks, stored)
  decreases 56 - total(ranks)
  claim leads_to(colors_of(to), new_ranks, stored)

  (colors, new_colors) = (colors_of(from), colors_of(to))
  same_ranks_in_use(names, ranks, new_ranks)
  naming.same_total(names, ranks, new_ranks)
  if ranks_in_use(ranks) == every_rank {
    same_renamed(names, from, to, ranks, new_ranks)
    return
  }

  prove every chosen in 0..max_dots {
    finer = refined(colors, put_first(ranks, chosen), 0)
    if ranks[chosen] == first_tie(ranks)
        and is_finer(finer, ranks)
        and leads_to(colors, finer, stored) {
      leads_to(new_colors, new_ranks, stored)
    }
  } by {
    (split, new_split) = (put_first(ranks, chosen), put_first(new_ranks, names[chosen]))
    same_refined(names, colors, new_colors, split, new_split, 0)
    (next, new_next) = (refined(colors, split, 0), refined(new_colors, new_split, 0))
    naming.same_total(names, next, new_next)
    same_choices(names, from, to, next, new_next, stored)
  }
}

proof fn same_settled(names: Names, from: Colors, to: Colors) {
  require carries_colors(names, from, to), keeps_twins_in_order(names, from)
  claim carries(names, settled(from), settled(to))

  same_first_scores(names, from, to)
  same_ranks(names, first_scores(from), first_scores(to))
  (ranks, new_ranks) = (ranks_of(first_scores(from)), ranks_of(first_scores(to)))
  same_ranks_in_use(names, ranks, new_ranks)
  same_refined(names, from, to, ranks, new_ranks, 0)
}

proof fn twins_can_swap(position: Position, a: Dot, b: Dot) {
  require are_twins(colors_of(position), a, b)
  claim renames(swapping(a, b), position, position)

  prove every dot in 0..max_dots {
    dot == a or dot == b or color(position, dot, a) == color(position, dot, b)
  }

  naming.swapping_twins(position.red, a, b)
  naming.swapping_twins(position.blue, a, b)
}

proof fn same_keys_to_choose_from(names: Names, from: Position, to: Position, stored: u64) {
  spec colors = colors_of(from)
  spec is_offered = leads_to(colors_of(to), settled(colors_of(to)), stored)

  require renames(names, from, to), leads_to(colors, settled(colors), stored)
  decreases naming.disorder(names)

  claim is_offered

  prove every b in 0..max_dots {
    every a in 0..b {
      if are_twins(colors, a, b) and names[a] > names[b] { is_offered }
    }
  } by {
    twins_can_swap(from, a, b)
    naming.swapping_sorts(names, a, b)
    same_keys_to_choose_from(joined(swapping(a, b), names), from, to, stored)
  }

  if not is_offered {
    same_settled(names, colors, colors_of(to))
    same_choices(names, from, to, settled(colors), settled(colors_of(to)), stored)
  }
}

proof fn same_smallest(first: Position, second: Position, one: u64, other: u64) {
  require are_alike(first, second)
  require is_smallest(colors_of(first), settled(colors_of(first)), one)
  require is_smallest(colors_of(second), settled(colors_of(second)), other)
  claim one == other

  prove every names: Names {
    if renames(names, first, second) { one == other }
  } by {
    same_keys_to_choose_from(names, first, second, one)
    same_keys_to_choose_from(naming.undoing(names), second, first, other)
  }
}
