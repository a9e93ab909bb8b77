// Why an outlook's safe links and hazards stay right from move to move.
part of outlook

pub proof fn safe_means_safe(rules: Rules, side: Side, own: Links, free: Links, link: Link) {
  require side.describes(rules, own, free), side.moves_left >= 1
  claim links.has(side.safe, link)
    == (links.has(free, link) and not rules.has_figure(own | only(link)))

  prove only(link).count_ones() == 1
}

pub proof fn lists_safe_moves(rules: Rules, view: Outlook) {
  require view.is_right(rules)

  spec position = view.position
  spec free = rules.free_links(position)
  claim every link in 0..max_links {
    links.has(view.mover.safe, link) == is_safe_move(rules, position, link)
  } by {
    if free != 0 {
      safe_means_safe(rules, view.mover, movers(position), free, link)
    }
  }

  claim free == perfect.left(rules, movers(position), waiters(position))

  prove links.is_within(view.mover.safe, free)
}

spec fn is_unsafe_outside(rules: Rules, own: Links, free: Links, safe: Links) -> Bool {
  every added: Links {
    if is_within(added, free) and not is_within(added, safe) { rules.has_figure(own | added) }
  }
}

proof fn last_link_is_unsafe(rules: Rules, own: Links, free: Links, safe: Links, placed: Links) {
  require is_unsafe_outside(rules, own, free, safe), rules.copies.has(placed)
  require (placed & ~own).count_ones() == 1
  claim every added: Links {
    if is_within(added, free) and not is_within(added, safe & ~(placed & ~own)) {
      rules.has_figure(own | added)
    }
  } by {
    prove is_within(placed, own | added) or not is_within(added, safe) by bits
  }
}

proof fn listing_describes(rules: Rules, own: Links, free: Links, side: Side) {
  require not rules.has_figure(own),
    is_within(side.safe, free),
    is_unsafe_outside(rules, own, free, side.safe)

  spec lacking = rules.copies.map(placed => placed & ~own)

  require every missing in lacking {
    missing.count_ones() != 1 or not is_within(missing, side.safe)
  }

  require side.hazards == lacking.filter(missing => is_hazard(missing, side.safe, side.moves_left))

  claim side.describes(rules, own, free)

  prove every missing in lacking { missing != 0 }
  prove every hazard in side.hazards { hazard.count_ones() >= 2 }
  prove every added: Links {
    if is_within(added, side.safe) and added.count_ones() <= side.moves_left {
      rules.has_figure(own | added) == side.forbids(added)
    }
  } by {
    prove every i, placed in rules.copies {
      is_within(placed, own | added) == is_within(lacking[i], added)
    }

    prove every missing in lacking {
      not is_within(missing, added) or side.hazards.has(missing)
    } by {
      links.counts_within(missing, added)
      prove is_hazard(missing, side.safe, side.moves_left)
    }

    prove every hazard in side.hazards { lacking.has(hazard) }
  }
}

spec fn last_link(hazard: Links, move: Links) -> Links {
  rest = hazard & ~move
  if rest & (rest -% 1) == 0 { rest } else { 0 }
}

spec fn last_links(hazards: [Links], move: Links) -> Links {
  hazard = hazards.last() else return 0
  last_links(hazards[..hazards.size - 1], move) | last_link(hazard, move)
}

proof fn meets_a_last_link(hazards: [Links], move: Links, added: Links) {
  decreases hazards.size
  claim (last_links(hazards, move) & added != 0)
    == any hazard in hazards { last_link(hazard, move) & added != 0 }

  if hazards.size > 0 { meets_a_last_link(hazards[..hazards.size - 1], move, added) }
}

spec fn Side.follows_own_move(self, before: Side, move: Links) -> Bool {
  @safe == before.safe & ~(move | last_links(before.hazards, move))
    and @moves_left == before.moves_left - 1
    and @hazards
      == before.hazards
        .filter(hazard => is_hazard(hazard & ~move, @safe, @moves_left))
        .map(hazard => hazard & ~move)
}

spec fn Side.follows_opponents_move(self, before: Side, move: Links) -> Bool {
  @safe == before.safe & ~move
    and @moves_left == before.moves_left
    and @hazards
      == before.hazards.filter(hazard => hazard & move == 0).map(hazard => hazard & ~move)
}

proof fn hazard_after(hazard: Links, link: Link, added: Links) {
  require hazard.count_ones() >= 2

  spec rest = hazard & ~only(link)
  spec is_met = last_link(hazard, only(link)) & added != 0
  claim is_within(rest, added) == is_within(hazard, only(link) | added) by bits
  claim is_met == (is_within(rest, added) and rest.count_ones() < 2) by bits
}

proof fn own_move_describes(
  rules: Rules,
  own: Links,
  free: Links,
  before: Side,
  link: Link,
  now: Side,
) {
  spec move = only(link)

  require before.describes(rules, own, free),
    links.has(before.safe, link),
    now.follows_own_move(before, move)

  claim now.describes(rules, own | move, free & ~move)

  meets_a_last_link(before.hazards, move, now.safe)
  prove last_links(before.hazards, move) & now.safe == 0 and is_within(now.safe, free & ~move)
  prove every hazard in before.hazards {
    not is_within(hazard & ~move, now.safe) or (hazard & ~move).count_ones() >= 2
  } by {
    hazard_after(hazard, link, now.safe)
  }

  prove every hazard in now.hazards { hazard.count_ones() >= 2 }
  prove every added: Links {
    if is_within(added, free & ~move) and added.count_ones() <= now.moves_left {
      rules.has_figure((own | move) | added) == now.forbids(added)
    }
  } by {
    forbids_the_rest(before, link, now, added)
    prove is_within(move | added, free) by bits
    prove own | (move | added) == (own | move) | added
  }
}

proof fn forbids_the_rest(before: Side, link: Link, now: Side, added: Links) {
  spec move = only(link)

  require every hazard in before.hazards { hazard.count_ones() >= 2 }
  require links.has(before.safe, link), now.follows_own_move(before, move), added & move == 0
  require added.count_ones() <= now.moves_left

  claim now.forbids(added) == before.forbids(move | added)

  meets_a_last_link(before.hazards, move, added)
  prove is_within(added, now.safe)
    == (is_within(move | added, before.safe)
      and last_links(before.hazards, move) & added == 0) by bits
  prove every hazard in before.hazards {
    is_within(hazard & ~move, added) == is_within(hazard, move | added)
      and (last_link(hazard, move) & added == 0 or is_within(hazard, move | added))
  }

  prove every hazard in before.hazards {
    if is_within(hazard & ~move, added)
        and is_within(added, now.safe)
        and added.count_ones() <= now.moves_left {
      now.hazards.has(hazard & ~move)
    }
  } by {
    prove is_hazard(hazard & ~move, now.safe, now.moves_left)
  }
}

proof fn opponents_move_describes(
  rules: Rules,
  own: Links,
  free: Links,
  before: Side,
  move: Links,
  now: Side,
) {
  require before.describes(rules, own, free), now.follows_opponents_move(before, move)
  claim now.describes(rules, own, free & ~move)

  prove every hazard in before.hazards { hazard & move != 0 or hazard & ~move == hazard }
  prove every hazard in now.hazards { before.hazards.has(hazard) }
  prove every hazard in before.hazards { hazard & move != 0 or now.hazards.has(hazard) }
  prove every added: Links {
    if is_within(added, free & ~move) {
      is_within(added, free) and now.forbids(added) == before.forbids(added)
    }
  }
}

proof fn following_is_right(rules: Rules, before: Outlook, link: Link, now: Outlook) {
  require before.is_right(rules), links.has(before.mover.safe, link)
  require not links.has(before.position.colored(), link)
    and now.position == before.position.after(link)
  require now.mover.follows_opponents_move(before.waiter, only(link))
  require now.waiter.follows_own_move(before.mover, only(link))
  claim now.is_right(rules)

  (own, other) = (movers(before.position), waiters(before.position))
  free = rules.free_links(before.position)
  prove is_within(before.mover.safe, free)
  perfect.turn_passes(rules, before.position, link)
  safe_means_safe(rules, before.mover, own, free, link)
  own_move_describes(rules, own, free, before.mover, link, now.waiter)
  opponents_move_describes(rules, other, free, before.waiter, only(link), now.mover)
}
