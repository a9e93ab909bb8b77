// What perfect play is, for claims to use. Nothing here is compiled.
part proofs/perfect

import ./game { Rules }
import ./links { Dot, DotCount, Link, Links, has, is_within, joins, max_dots, max_links, only }
import ./naming { Names, are_alike, is_naming, joined, maps, renames, swapping }
import ./position { Player, Position }
import ./verdicts { Goal }

pub spec fn left(rules: Rules, own: Links, other: Links) -> Links {
  links.among(rules.dots) & ~(own | other)
}

// The link is free, and wouldn't complete the figure for the player who has `own`.
pub spec fn is_safe(rules: Rules, own: Links, other: Links, link: Link) -> Bool {
  has(left(rules, own, other), link) and not rules.has_figure(own | only(link))
}

// The player to move has `own`, and can force the goal, if nobody has lost yet.
pub spec fn forces(rules: Rules, own: Links, other: Links, goal: Goal) -> Bool {
  decreases left(rules, own, other)

  if left(rules, own, other) == 0 { return goal is :at_least_a_draw }
  any link in 0..max_links {
    is_safe(rules, own, other, link)
      and not forces(rules, other, own | only(link), goal.for_opponent())
  }
}

pub spec fn movers(position: Position) -> Links { position.links_of(position.mover()) }

pub spec fn waiters(position: Position) -> Links { position.links_of(position.mover().other()) }

pub spec fn can_force(rules: Rules, position: Position, goal: Goal) -> Bool {
  forces(rules, movers(position), waiters(position), goal)
}

pub spec fn is_on_board(rules: Rules, position: Position) -> Bool {
  is_within(position.colored(), links.among(rules.dots))
}

pub spec fn red_forces(rules: Rules, red: Links, blue: Links, mover: Player, goal: Goal) -> Bool {
  if mover is :red {
    forces(rules, red, blue, goal)
  } else {
    not forces(rules, blue, red, goal.for_opponent())
  }
}

// Nobody has lost yet.
pub spec fn is_open(rules: Rules, position: Position) -> Bool {
  is_on_board(rules, position)
    and position.is_in_turn()
    and not rules.has_figure(position.red)
    and not rules.has_figure(position.blue)
}

// Renaming the dots never changes a verdict.
pub proof fn alike_means_same_verdict(rules: Rules, first: Position, second: Position, goal: Goal) {
  require are_alike(first, second), is_on_board(rules, first), is_on_board(rules, second)

  spec is_same = can_force(rules, first, goal) == can_force(rules, second, goal)
  claim is_same and first.mover() == second.mover()

  prove every names: Names {
    if renames(names, first, second) { is_same and first.mover() == second.mover() }
  } by {
    renaming_keeps_verdict(rules, names, first, second, goal)
  }
}
