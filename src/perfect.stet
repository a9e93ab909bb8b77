// What perfect play is, and what makes a move good, for claims to use. Nothing here is compiled.
part proofs/perfect, proofs/giving_up

import ./game { Game, Rules }
import ./links { Dot, DotCount, Link, Links, has, is_within, joins, max_dots, max_links, only }
import ./naming { Names, are_alike, is_naming, joined, maps, renames, swapping }
import ./position { Player, Position }
import ./verdicts { Goal, Verdict }

pub spec fn left(rules: Rules, own: Links, other: Links) -> Links {
  links.among(rules.dots) & ~(own | other)
}

// The link is free, and wouldn't complete the figure for the player who has `own`.
pub spec fn is_safe(rules: Rules, own: Links, other: Links, link: Link) -> Bool {
  has(left(rules, own, other), link) and not rules.has_figure(own | only(link))
}

// The player to move has `own`, and can force the goal, if nobody has lost yet.
pub spec fn forces(rules: Rules, own: Links, other: Links, goal: Goal) -> Bool {
  decreases left(rules, own, other)

  if left(rules, own, other) == 0 { return goal is :at_least_a_draw }
  any link in 0..max_links {
    is_safe(rules, own, other, link)
      and not forces(rules, other, own | only(link), goal.for_opponent())
  }
}

pub spec fn movers(position: Position) -> Links { position.links_of(position.mover()) }

pub spec fn waiters(position: Position) -> Links { position.links_of(position.mover().other()) }

pub spec fn can_force(rules: Rules, position: Position, goal: Goal) -> Bool {
  forces(rules, movers(position), waiters(position), goal)
}

pub spec fn is_on_board(rules: Rules, position: Position) -> Bool {
  is_within(position.colored(), links.among(rules.dots))
}

pub spec fn red_forces(rules: Rules, red: Links, blue: Links, mover: Player, goal: Goal) -> Bool {
  if mover is :red {
    forces(rules, red, blue, goal)
  } else {
    not forces(rules, blue, red, goal.for_opponent())
  }
}

// Nobody has lost yet.
pub spec fn is_open(rules: Rules, position: Position) -> Bool {
  is_on_board(rules, position)
    and position.is_in_turn()
    and not rules.has_figure(position.red)
    and not rules.has_figure(position.blue)
}

// The result of perfect play, from a position in which the last move may have lost.
pub spec fn verdict_at(rules: Rules, position: Position) -> Verdict {
  mover = position.mover()
  if rules.has_figure(waiters(position)) { return :win_for(mover) }
  if not can_force(rules, position, :at_least_a_draw) { return :win_for(mover.other()) }
  if can_force(rules, position, :win) { :win_for(mover) } else { :draw }
}

pub spec fn is_safe_move(rules: Rules, position: Position, link: Link) -> Bool {
  is_safe(rules, movers(position), waiters(position), link)
}

// The move doesn't lose at once, and after it the opponent can't stop the goal.
pub spec fn keeps(rules: Rules, position: Position, link: Link, goal: Goal) -> Bool {
  is_safe_move(rules, position, link)
    and not forces(rules, waiters(position), movers(position) | only(link), goal.for_opponent())
}

// The player could force a win or a draw, and after this move they can't.
pub spec fn gives_up(rules: Rules, position: Position, link: Link) -> Bool {
  any goal: Goal {
    can_force(rules, position, goal) and not keeps(rules, position, link, goal)
  }
}

// The link is free, and completes the figure only if every free link would.
pub spec fn is_careful(rules: Rules, position: Position, link: Link) -> Bool {
  has(rules.free_links(position), link)
    and (is_safe_move(rules, position, link)
      or every other in 0..max_links { not is_safe_move(rules, position, other) })
}

// The computer may play it, whether it chose the link itself or was asked to prefer it.
pub spec fn is_playable(rules: Rules, position: Position, link: Link) -> Bool {
  is_careful(rules, position, link) and not gives_up(rules, position, link)
}

// Renaming the dots never changes a verdict.
pub proof fn alike_means_same_verdict(rules: Rules, first: Position, second: Position, goal: Goal) {
  require are_alike(first, second), is_on_board(rules, first), is_on_board(rules, second)

  spec is_same = can_force(rules, first, goal) == can_force(rules, second, goal)
  claim is_same and first.mover() == second.mover()

  prove every names: Names {
    if renames(names, first, second) { is_same and first.mover() == second.mover() }
  } by {
    renaming_keeps_verdict(rules, names, first, second, goal)
  }
}
