// Settles a position without a search, by counting the moves that each player is sure to get.
part proofs/counting

import ./game { Rules }
import ./links { Link, Links, has, is_within, max_links, only }
import ./outlook { Outlook, Side, safe_means_safe }
import ./perfect { can_force, forces, is_safe, left, movers, waiters }
import ./verdicts { Goal }

// Returns whether the player to move can force the goal, or none if counting doesn't tell.
//
// Each player has a haven: a set of links that they could color all of without losing. The opponent
// can only compete for the shared ones, which are safe for both. By taking those first, the mover
// gets half of them rounded up, and the waiter half rounded down. Each that a player takes is also
// one fewer for the opponent.
pub fn reaches(outlook: Outlook, goal: Goal) -> Bool? {
  claim every rules: Rules {
    if outlook.is_right(rules) and result is some(answer) {
      answer == can_force(rules, outlook.position, goal)
    }
  }

  // It always settles a full board.
  claim if outlook.mover.moves_left == 0 and outlook.waiter.moves_left == 0 { result is not none }

  mover = outlook.mover
  waiter = outlook.waiter
  shared = mover.safe & waiter.safe

  movers_haven = haven(mover, shared)
  prove movers_haven & shared == movers_haven & waiter.safe,
    movers_haven & ~shared == movers_haven & ~waiter.safe
  prove every rules: Rules {
    if outlook.is_right(rules)
        and mover_lasts(movers_haven, waiter.safe, mover.moves_left + waiter.moves_left, goal) {
      can_force(rules, outlook.position, goal)
    }
  } by {
    counts_are_right(rules, outlook, goal, movers_haven)
  }

  movers_share = (movers_haven & shared).count_ones().ceil_div(2)
  mover_at_least = (movers_haven & ~shared).count_ones() + movers_share
  waiter_at_most = waiter.safe.count_ones() - movers_share
  if goal is :at_least_a_draw and mover_at_least >= mover.moves_left { return true }
  if waiter_at_most < mover_at_least and waiter_at_most < waiter.moves_left { return true }

  waiters_haven = haven(waiter, shared)
  prove waiters_haven & shared == waiters_haven & mover.safe,
    waiters_haven & ~shared == waiters_haven & ~mover.safe
  prove every rules: Rules {
    if outlook.is_right(rules)
        and waiter_lasts(waiters_haven, mover.safe, mover.moves_left + waiter.moves_left, goal) {
      not can_force(rules, outlook.position, goal)
    }
  } by {
    counts_are_right(rules, outlook, goal, waiters_haven)
  }

  waiters_share = (waiters_haven & shared).count_ones() / 2
  waiter_at_least = (waiters_haven & ~shared).count_ones() + waiters_share
  mover_at_most = mover.safe.count_ones() - waiters_share
  if goal is :win and waiter_at_least >= waiter.moves_left { return false }

  // If they last equally long, the mover runs out first.
  if mover_at_most <= waiter_at_least and mover_at_most < mover.moves_left { return false }
  none
}

// Leaves out a link of each hazard. A shared link is worth only half a move, so it goes first.
fn haven(side: Side, shared: Links) -> Links {
  claim not side.forbids(result)

  var kept = side.safe
  for _at, hazard in side.hazards {
    invariant is_within(kept, side.safe)
      and every i in 0.._at { not is_within(side.hazards[i], kept) }

    if links.is_within(hazard, kept) {
      choices = if hazard & shared != 0 { hazard & shared } else { hazard }
      spec before = kept
      kept &= ~links.only(choices.trailing_zeros())
      prove every other: Links { not is_within(other, kept) or is_within(other, before) }
    }
  }

  kept
}
