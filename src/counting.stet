// Settles a position without a search, by counting the moves that each player is sure to get.
import ./links { Links }
import ./outlook { Outlook, Side }
import ./verdicts { Goal }

// Returns whether the player to move can force the goal, or none if counting doesn't tell.
//
// Each player has a haven: a set of links that they could color all of without losing. The opponent
// can only compete for the shared ones, which are safe for both. By taking those first, the mover
// gets half of them rounded up, and the waiter half rounded down. Each that a player takes is also
// one fewer for the opponent.
pub fn reaches(outlook: Outlook, goal: Goal) -> Bool? {
  mover = outlook.mover
  waiter = outlook.waiter
  shared = mover.safe & waiter.safe

  movers_haven = haven(mover, shared)
  movers_share = (movers_haven & shared).count_ones().ceil_div(2)
  mover_at_least = (movers_haven & ~shared).count_ones() + movers_share
  waiter_at_most = waiter.safe.count_ones() - movers_share
  if goal is :at_least_a_draw and mover_at_least >= mover.moves_left { return true }
  if waiter_at_most < mover_at_least and waiter_at_most < waiter.moves_left { return true }

  waiters_haven = haven(waiter, shared)
  waiters_share = (waiters_haven & shared).count_ones() / 2
  waiter_at_least = (waiters_haven & ~shared).count_ones() + waiters_share
  mover_at_most = mover.safe.count_ones() - waiters_share
  if goal is :win and waiter_at_least >= waiter.moves_left { return false }

  // If they last equally long, the mover runs out first.
  if mover_at_most <= waiter_at_least and mover_at_most < mover.moves_left { return false }
  none
}

// Leaves out a link of each hazard. A shared link is worth only half a move, so it goes first.
fn haven(side: Side, shared: Links) -> Links {
  var kept = side.safe
  for hazard in side.hazards {
    if links.is_within(hazard, kept) {
      choices = if hazard & shared != 0 { hazard & shared } else { hazard }
      kept &= ~links.only(choices.trailing_zeros())
    }
  }

  kept
}
