// Canonical labeling: it renames a position's dots in a way that depends only on how they're
// linked.
//
// The dots are sorted into classes, and a class is split whenever its dots differ in how many red
// or blue links they have into some class. If dots are still tied after that, each in turn is put
// first, and the smallest result wins. No step looks at a dot's name, except to order dots that
// can trade places without changing the position.
//
// Each dot has one lane of a vector, so a step handles all eight at once. A smaller board is just
// one whose other dots have no colored links. Those sort last, so a key fits its own board.
part proofs/labeling, proofs/refining, proofs/same_key

import ./links { Dot, Links, joins, max_dots, max_links }
import ./naming { Names, are_alike, is_naming, maps }
import ./position { Position }

// The two masks of the renamed position, with blue's above red's.
pub type Key = u64 where it >> (2 * max_links) == 0

// A number for each dot.
type PerDot = [u32; max_dots]

// For each pair of dots, 1 if their link is red and 0x100 if it is blue. So a sum of these has a
// byte for each color.
type Colors = [PerDot; max_dots]

const either_color: u32 = 0x101
const both_bytes: u32 = 0xffff

// A dot's rank is the number of dots in earlier classes. So the dots of a class share a rank, and
// once there are no ties, the ranks are the new names.
const all_tied: PerDot = [0, 0, 0, 0, 0, 0, 0, 0]
const by_name: PerDot = [0, 1, 2, 3, 4, 5, 6, 7]

// What `ranks_in_use` returns when there are no ties.
const every_rank: u32 = 0xff

// The link between each pair of dots. A dot is paired with itself by a bit that's never set.
const link_numbers: [PerDot; max_dots] = number_links()

fn number_links() -> [PerDot; max_dots] {
  var numbers = [[u32(max_links); max_dots]; max_dots]
  for link in 0..max_links {
    (low, high) = links.ends(link)
    numbers[low][high] = u32(link)
    numbers[high][low] = u32(link)
  }

  numbers
}

// Two positions have the same key exactly when one is the other with its dots renamed.
pub simd fn key(position: Position) -> Key {
  claim is_key_of(position, result)
  claim is_smallest(colors_of(position), settled(colors_of(position)), result)

  colors = colors_of(position)
  ranks = final_ranks(colors)
  proof renamed_is_key(position, colors, ranks)
  renamed(colors, ranks)
}

pub spec fn red_of(stored: Key) -> Links { u32(stored & 0xfff_ffff) }

pub spec fn blue_of(stored: Key) -> Links { u32(stored >> max_links) }

pub spec fn is_key_under(names: Names, position: Position, stored: Key) -> Bool {
  is_naming(names)
    and maps(names, position.red, red_of(stored))
    and maps(names, position.blue, blue_of(stored))
}

pub spec fn is_key_of(position: Position, stored: Key) -> Bool {
  opaque

  any names: Names { is_key_under(names, position, stored) }
}

// Renaming the dots never changes a key.
pub proof fn alike_means_same_key(first: Position, second: Position) {
  require are_alike(first, second)
  claim if key(first) returns one and key(second) returns other { one == other } by {
    same_smallest(first, second, key(first), key(second))
  }
}

// Positions that really differ never share a key.
pub proof fn same_key_means_alike(first: Position, second: Position) {
  claim if key(first) returns one and key(second) returns other and one == other {
    are_alike(first, second)
  } by {
    shared_key_means_alike(first, second, key(first))
  }
}

// Returns the key, and the name that each dot has in it.
pub simd fn key_and_names(position: Position) -> (Key, [u32; max_dots]) {
  claim is_key_under(names_of(result.1), position, result.0)

  colors = colors_of(position)
  ranks = final_ranks(colors)
  proof renamed_is_key(position, colors, ranks)
  (renamed(colors, ranks), ranks)
}

inline fn final_ranks(colors: Colors) -> PerDot {
  proved require is_coloring(colors)
  claim ranks_in_use(result) == every_rank
  claim is_smallest(colors, settled(colors), renamed(colors, result))

  var ranks = first_ranks(colors)
  if ranks_in_use(ranks) == every_rank or refine(colors, edit ranks) == every_rank { return ranks }
  break_tie(colors, ranks)
}

// Ranks the dots by their numbers of links. It also separates twins, which are dots that have the
// same link to every other dot. Any order of twins gives the same key, and trying them all would
// take 40,320 tries on an empty board.
inline fn first_ranks(colors: Colors) -> PerDot {
  proved require is_coloring(colors)
  claim result == ranks_of(first_scores(colors))

  neighbors = links_by_class(colors, by_name)
  var scores = links_by_class(colors, all_tied)
  for dot in 0..max_dots { scores[dot] = (scores[dot] ^ both_bytes) <<% 3 }

  // The low three bits count a dot's earlier twins.
  spec start = scores
  for other in 0..max_dots {
    invariant every at in 0..8 {
      scores[at] == start[at] +% u32(earlier_twins(colors, at, other))
    }

    for dot in 0..max_dots {
      proof finds_twins(colors, other, dot)
      pair = (either_color << other) | (either_color << dot)
      is_twin = (neighbors[other] ^ neighbors[dot]) & ~pair == 0
      scores[dot] +%= if other < dot and is_twin { 1 } else { 0 }
    }
  }

  prove scores == first_scores(colors)
  ranks_of(scores)
}

// Splits classes until none will split, and returns the ranks that are then in use.
inline fn refine(colors: Colors, edit ranks: PerDot) -> u32 {
  proved require is_coloring(colors) and is_ranking(ranks)
  claim is_ranking(ranks) and result == ranks_in_use(ranks)
  claim ranks == refined(colors, old ranks, 0) and total(ranks) >= total(old ranks)

  var before: u32 = 0
  loop {
    invariant is_ranking(ranks) and total(ranks) >= total(old ranks)
    invariant refined(colors, ranks, before) == refined(colors, old ranks, 0)

    var scores = links_by_class(colors, ranks)
    for dot in 0..max_dots {
      scores[dot] = (ranks[dot] <<% 16) | (scores[dot] ^ both_bytes)
    }

    prove scores == next_scores(colors, ranks)
    proof no_rank_falls(colors, ranks)
    prove is_finer(ranks_of(scores), ranks) or ranks_of(scores) == ranks
    ranks = ranks_of(scores)

    in_use = ranks_in_use(ranks)
    if in_use == every_rank or in_use == before { return in_use }
    before = in_use
  }
}

// Puts each dot of the first tied class ahead of the others, and returns the ranks that give the
// smallest key.
simd fn break_tie(colors: Colors, ranks: PerDot) -> PerDot {
  proved require is_coloring(colors) and is_ranking(ranks) and ranks_in_use(ranks) != every_rank
  claim ranks_in_use(result) == every_rank
  claim is_smallest(colors, ranks, renamed(colors, result))

  // A tie leaves the next rank unused.
  tied_rank = u32((~ranks_in_use(ranks)).trailing_zeros() - 1)
  var smallest = u64.max_value(), best = ranks
  proof has_a_tie(ranks)
  for chosen in 0..max_dots {
    invariant smallest == u64.max_value() or ranks_in_use(best) == every_rank
    invariant every dot in 0..chosen { ranks[dot] != tied_rank or smallest < u64.max_value() }
    invariant smallest == u64.max_value()
      or (smallest == renamed(colors, best) and leads_to(colors, ranks, smallest))
    invariant every dot in 0..chosen {
      every other: u64 {
        if ranks[dot] == tied_rank
            and leads_to(colors, refined(colors, put_first(ranks, dot), 0), other) {
          smallest <= other
        }
      }
    }

    if ranks[chosen] != tied_rank { continue }
    var split = copy ranks
    for dot in 0..max_dots {
      split[dot] +%= if ranks[dot] == tied_rank and by_name[dot] != u32(chosen) { 1 } else { 0 }
    }

    prove split == put_first(ranks, chosen)
    proof choosing_is_finer(ranks, chosen)
    spec next = refined(colors, split, 0)
    if refine(colors, edit split) != every_rank { split = break_tie(colors, split) }
    found = renamed(colors, split)
    prove is_finer(next, ranks) and is_smallest(colors, next, found)
    if found < smallest { (smallest, best) = (found, split) }
  }

  best
}

// The helpers below use wrapping operators and masked shifts, since a guard would stop a loop from
// being vectorized. Nothing wraps: a rank is below 8, a link's number below 32, and a score below
// 2^19.

inline fn colors_of(position: Position) -> Colors {
  claim shows(result, position)

  var colors = [[u32(0); max_dots]; max_dots]
  for other in 0..max_dots {
    for dot in 0..max_dots {
      link = Int(link_numbers[other][dot] & 31)
      colors[other][dot] = ((position.red >> link) & 1) | (((position.blue >> link) & 1) << 8)
    }
  }

  colors
}

// Counts each dot's links into each class, with a byte for each color. A class's count starts at
// the bit that its rank names. A class of n dots has n bits before the next rank, so its count
// always fits.
inline fn links_by_class(colors: Colors, ranks: PerDot) -> PerDot {
  claim every dot in 0..8 {
    result[dot] == class_counts(column(colors, dot), ranks, max_dots)
  }

  var counts = [u32(0); max_dots]
  for other in 0..max_dots {
    invariant every dot in 0..8 {
      counts[dot] == class_counts(column(colors, dot), ranks, other)
    }

    shifts = [ranks[other]; max_dots]
    for dot in 0..max_dots { counts[dot] +%= colors[other][dot] <<% Int(shifts[dot] & 7) }
  }

  counts
}

// The lowest score comes first.
inline fn ranks_of(scores: PerDot) -> PerDot {
  claim every dot in 0..8 { result[dot] == count_below(scores, scores[dot]) }
  claim is_ranking(result) by { counts_are_ranking(scores, result) }

  var ranks = [u32(0); max_dots]
  for other in 0..max_dots {
    for dot in 0..max_dots {
      // AVX2 can only compare signed numbers.
      ranks[dot] +%= if i32.wrap(scores[other]) < i32.wrap(scores[dot]) { 1 } else { 0 }
    }
  }

  ranks
}

// Returns a bit for each rank that some dot has.
inline fn ranks_in_use(ranks: PerDot) -> u32 {
  var in_use: u32 = 0
  for dot in 0..max_dots { in_use |= u32(1) << Int(ranks[dot] & 7) }
  in_use
}

// With no ties, each class is one dot, so a dot's counts are its neighbors under their new names.
// Its links to the earlier ones are a run of bits in the new mask.
inline fn renamed(colors: Colors, ranks: PerDot) -> Key {
  claim red_of(result) == runs(links_by_class(colors, ranks), ranks, 0, max_dots)
  claim blue_of(result) == runs(links_by_class(colors, ranks), ranks, 8, max_dots)

  neighbors = links_by_class(colors, ranks)
  var red: u32 = 0, blue: u32 = 0
  for dot in 0..max_dots {
    invariant red == runs(neighbors, ranks, 0, dot) and blue == runs(neighbors, ranks, 8, dot)

    rank = ranks[dot] & 7
    earlier = (u32(1) << Int(rank)) -% 1
    first_link = Int(((rank *% (rank -% 1)) >> 1) & 31)
    red |= (neighbors[dot] & earlier) <<% first_link
    blue |= ((neighbors[dot] >> 8) & earlier) <<% first_link
  }

  u64(red) | (u64(blue) << max_links)
}
