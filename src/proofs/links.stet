// What the operations on masks mean for pairs of dots.
part of links

pub proof fn joins_both_ways(set: Links, a: Dot, b: Dot) {
  about joins(set, a, b)
  claim joins(set, a, b) == joins(set, b, a)
  claim a != b or not joins(set, a, b)
}

// A board has just the links between its own dots.
pub proof fn board_joins(dots: DotCount) {
  claim every a in 0..8 {
    every b in 0..8 {
      joins(among(dots), a, b) == (a != b and a < dots and b < dots)
    }
  } by bits
}

// The code and its claims share `is_within`, so this says what it means.
pub proof fn within_means_every_link(part: Links, whole: Links) {
  require part >> max_links == 0
  claim is_within(part, whole)
    == every link in 0..28 { not has(part, link) or has(whole, link) } by bits
}

pub proof fn same_joins(first: Links, second: Links) {
  require first >> max_links == 0, second >> max_links == 0
  require every a in 0..max_dots {
    every b in 0..max_dots { joins(first, a, b) == joins(second, a, b) }
  }

  claim first == second by bits
}

pub proof fn within_joins(part: Links, whole: Links) {
  require is_within(part, whole)
  claim every a in 0..8 {
    every b in 0..8 { not joins(part, a, b) or joins(whole, a, b) }
  } by bits
}

pub proof fn both_join(one: Links, other: Links) {
  claim every a in 0..8 {
    every b in 0..8 {
      joins(one | other, a, b) == (joins(one, a, b) or joins(other, a, b))
        and joins(one & ~other, a, b) == (joins(one, a, b) and not joins(other, a, b))
    }
  } by bits
}

pub proof fn only_joins(from: Dot, to: Dot) {
  require from != to
  claim every a in 0..8 {
    every b in 0..8 {
      joins(only(between(from, to)), a, b) == ((a == from and b == to) or (a == to and b == from))
    }
  } by bits
}

pub proof fn counts_within(part: Links, whole: Links) {
  claim if is_within(part, whole) { part.count_ones() <= whole.count_ones() } by bits
}

pub proof fn changes_one(set: Links, link: Link) {
  claim every other in 0..28 {
    has(set | only(link), other) == (has(set, other) or other == link)
      and has(set & ~only(link), other) == (has(set, other) and other != link)
  } by bits
}

// It's the set's links from some link on.
spec fn is_tail(remaining: Links, set: Links) -> Bool {
  opaque

  remaining == set & ~((remaining & (0 -% remaining)) -% 1)
}

proof fn starts_in_order(set: Links) {
  claim is_tail(set, set) by bits
  claim every link in 0..28 { link >= set.trailing_zeros() or not has(set, link) } by bits
}

proof fn goes_in_order(remaining: Links, set: Links) {
  require remaining != 0, is_tail(remaining, set)

  spec link = remaining.trailing_zeros()
  spec rest = remaining & u32(remaining - 1)
  claim is_tail(rest, set), link < rest.trailing_zeros() by bits
  claim if link < max_links { has(set, link) } else { set >> max_links != 0 } by bits
  claim every other in 0..28 {
    not (link < other < rest.trailing_zeros() and has(set, other))
  } by bits
}

pub proof fn counts_one_more(set: Links, link: Link) {
  require not has(set, link)
  claim (set | only(link)).count_ones() == set.count_ones() + 1 by bits
}

pub proof fn counts_one_fewer(set: Links, link: Link) {
  require has(set, link)
  claim (set & ~only(link)).count_ones() == set.count_ones() - 1 by bits
}

pub proof fn boards_nest(set: Links, smaller: DotCount, larger: DotCount) {
  require smaller <= larger, is_within(set, among(smaller))
  claim is_within(set, among(larger)) by bits
}

pub proof fn both_are_within(one: Links, other: Links, whole: Links) {
  claim is_within(one | other, whole) == (is_within(one, whole) and is_within(other, whole))
}

pub proof fn counts_apart(one: Links, other: Links) {
  require one & other == 0
  claim (one | other).count_ones() == one.count_ones() + other.count_ones() by bits
}
