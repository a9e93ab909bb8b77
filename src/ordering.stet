// Guesses which moves are best, so that the search tries those first. A bad guess only costs time.
// The same order chooses among equally good moves, so it has to depend on the position alone.
import ./links { Link, Links, max_links }
import ./outlook { Outlook }

// A cost for each link, padded to a whole number of vectors.
pub type Costs = [u32; 32]

// These weights were found by trial on eight dots.
const own_hazard_weight: u32 = 2
const opposing_hazard_weight: u32 = 1
const reserve_cost: u32 = 3 << 14

// A move is costly if it brings the mover closer to the figure, or blocks a copy that the opponent
// would have had to avoid. So is a link that only the mover can use, which could be kept for later.
pub simd fn costs(outlook: Outlook) -> Costs {
  reserve = outlook.mover.safe & ~outlook.waiter.safe
  var total = [u32(0); 32]
  add_to_each(edit total, reserve, reserve_cost)
  for hazard in outlook.mover.hazards {
    add_to_each(edit total, hazard, own_hazard_weight *% urgency(hazard))
  }

  for hazard in outlook.waiter.hazards {
    add_to_each(edit total, hazard, opposing_hazard_weight *% urgency(hazard))
  }

  total
}

// Each link that a copy still lacks makes it a quarter as urgent.
inline fn urgency(hazard: Links) -> u32 { u32(1 << 16) >> min(2 * hazard.count_ones(), 16) }

// A total can't wrap, since a figure has at most 40,320 copies, and each adds at most 3 * 2^12.
inline fn add_to_each(edit total: Costs, set: Links, cost: u32) {
  for link in 0..32 {
    total[link] +%= if set & (u32(1) << link) != 0 { cost } else { 0 }
  }
}

// Links of the same cost go by their numbers, so no two are tied.
pub spec fn is_no_later(link: Link, other: Link, by: Costs) -> Bool {
  by[link] < by[other] or (by[link] == by[other] and link <= other)
}

pub fn cheapest(choices: Links, by: Costs) -> Link {
  require choices != 0
  claim links.has(choices, result)
  claim every other in 0..max_links {
    if links.has(choices, other) { is_no_later(result, other, by) }
  }

  var best = choices.trailing_zeros()
  links.for_each(choices, link => {
    invariant 0 <= best < 32 and (choices >> best) & 1 != 0 and best <= link
    invariant every done in 0..max_links {
      if done < link and links.has(choices, done) {
        by[best] < by[done] or (by[best] == by[done] and best <= done)
      }
    }

    if by[link] < by[best] { best = link }
  })

  best
}
