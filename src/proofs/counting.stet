// Why counting is right. A player colors their haven, and starts with the links that the opponent
// could use too. These two lemmas follow that plan a move at a time.
part of counting

// The player can color any `moves` of these links without losing.
spec fn is_haven(rules: Rules, own: Links, kept: Links, moves: Int) -> Bool {
  opaque

  every added: Links {
    if is_within(added, kept) and added.count_ones() <= moves { not rules.has_figure(own | added) }
  }
}

// Any other free link would lose for the player.
spec fn is_limited_to(rules: Rules, own: Links, free: Links, usable: Links) -> Bool {
  every link in 0..max_links {
    not has(free, link) or has(usable, link) or rules.has_figure(own | only(link))
  }
}

spec fn mover_lasts(kept: Links, usable: Links, free_count: Int, goal: Goal) -> Bool {
  share = ((kept & usable).count_ones() + 1) / 2
  (at_least, at_most) = ((kept & ~usable).count_ones() + share, usable.count_ones() - share)
  (goal is :at_least_a_draw and at_least >= (free_count + 1) / 2)
    or (at_most < at_least and at_most < free_count / 2)
}

spec fn waiter_lasts(kept: Links, usable: Links, free_count: Int, goal: Goal) -> Bool {
  share = (kept & usable).count_ones() / 2
  (at_least, at_most) = ((kept & ~usable).count_ones() + share, usable.count_ones() - share)
  (goal is :win and at_least >= free_count / 2)
    or (at_most <= at_least and at_most < (free_count + 1) / 2)
}

proof fn haven_shrinks(rules: Rules, own: Links, kept: Links, moves: Int, link: Link) {
  require is_haven(rules, own, kept, moves)

  spec rest = kept & ~only(link)
  claim is_haven(rules, own, rest, moves)
  claim if has(kept, link) and moves >= 1 {
    not rules.has_figure(own | only(link)) and is_haven(rules, own | only(link), rest, moves - 1)
  }

  prove only(link).count_ones() == 1 and is_within(only(link), kept) == has(kept, link)
  prove every added: Links {
    if has(kept, link) and is_within(added, rest) and added.count_ones() <= moves - 1 {
      not rules.has_figure((own | only(link)) | added)
    }
  } by {
    prove is_within(only(link) | added, kept) by bits
    prove (only(link) | added).count_ones() <= added.count_ones() + 1 by bits
    prove own | (only(link) | added) == (own | only(link)) | added
  }
}

proof fn limit_stays(
  rules: Rules,
  own: Links,
  grown: Links,
  free: Links,
  usable: Links,
  move: Links,
) {
  require is_limited_to(rules, own, free, usable), is_within(own, grown)
  claim every link in 0..max_links {
    not has(free & ~move, link) or has(usable & ~move, link) or rules.has_figure(grown | only(link))
  }
}

proof fn counts_without(kept: Links, usable: Links, link: Link) {
  spec rest = kept & ~only(link)
  spec still_usable = usable & ~only(link)
  claim (rest & still_usable).count_ones()
    == (kept & usable).count_ones() - Int(has(kept, link) and has(usable, link)) by bits
  claim (rest & ~still_usable).count_ones()
    == (kept & ~usable).count_ones() - Int(has(kept, link) and not has(usable, link)) by bits
  claim still_usable.count_ones() == usable.count_ones() - Int(has(usable, link)) by bits
}

spec fn planned_move(kept: Links, usable: Links, free: Links, goal: Goal) -> Link {
  opaque

  require mover_lasts(kept, usable, free.count_ones(), goal), is_within(kept, free)
  require free != 0, free >> max_links == 0
  claim has(kept, result), has(free, result), is_within(kept & ~only(result), free & ~only(result))
  claim waiter_lasts(
    kept & ~only(result),
    usable & ~only(result),
    free.count_ones() - 1,
    goal.for_opponent(),
  )

  prove kept != 0

  link = (if kept & usable != 0 { kept & usable } else { kept }).trailing_zeros()
  prove link < max_links
    and has(kept, link)
    and has(usable, link) == ((kept & usable).count_ones() > 0) by bits
  counts_without(kept, usable, link)
  link
}

proof fn any_move_keeps_count(kept: Links, usable: Links, free: Links, goal: Goal, link: Link) {
  require waiter_lasts(kept, usable, free.count_ones(), goal),
    has(usable, link),
    is_within(kept, free)
  claim mover_lasts(
    kept & ~only(link),
    usable & ~only(link),
    free.count_ones() - 1,
    goal.for_opponent(),
  )
  claim is_within(kept & ~only(link), free & ~only(link))

  counts_without(kept, usable, link)
}

proof fn mover_reaches(
  rules: Rules,
  own: Links,
  other: Links,
  kept: Links,
  usable: Links,
  goal: Goal,
) {
  spec free = left(rules, own, other)
  spec count = free.count_ones()

  require is_within(kept, free), is_haven(rules, own, kept, (count + 1) / 2)
  require count < 2 or is_limited_to(rules, other, free, usable)
  require mover_lasts(kept, usable, count, goal)
  decreases count

  claim forces(rules, own, other, goal)

  if free == 0 { return }
  link = planned_move(kept, usable, free, goal)
  move = only(link)
  perfect.takes_one(rules, own, other, link)
  haven_shrinks(rules, own, kept, (count + 1) / 2, link)

  // The opponent gains no safe link, and is now the one to move.
  if count >= 2 { limit_stays(rules, other, other, free, usable, move) }
  mover_misses(rules, other, own | move, kept & ~move, usable & ~move, goal.for_opponent())
}

// Here the haven is the waiter's.
proof fn mover_misses(
  rules: Rules,
  own: Links,
  other: Links,
  kept: Links,
  usable: Links,
  goal: Goal,
) {
  spec free = left(rules, own, other)
  spec count = free.count_ones()

  require is_within(kept, free), is_haven(rules, other, kept, count / 2)
  require count < 1 or is_limited_to(rules, own, free, usable)
  require waiter_lasts(kept, usable, count, goal)
  decreases count

  claim not forces(rules, own, other, goal)

  links.counts_within(kept & usable, usable)
  prove every link in 0..max_links {
    if is_safe(rules, own, other, link) {
      forces(rules, other, own | only(link), goal.for_opponent())
    }
  } by {
    move = only(link)
    perfect.takes_one(rules, own, other, link)
    any_move_keeps_count(kept, usable, free, goal, link)
    haven_shrinks(rules, other, kept, count / 2, link)
    limit_stays(rules, own, own | move, free, usable, move)
    mover_reaches(rules, other, own | move, kept & ~move, usable & ~move, goal.for_opponent())
  }
}

proof fn counts_are_right(rules: Rules, outlook: Outlook, goal: Goal, kept: Links) {
  require outlook.is_right(rules)

  spec count = outlook.mover.moves_left + outlook.waiter.moves_left
  claim if not outlook.mover.forbids(kept) and mover_lasts(kept, outlook.waiter.safe, count, goal) {
    can_force(rules, outlook.position, goal)
  } by {
    mover_reaches(
      rules,
      movers(outlook.position),
      waiters(outlook.position),
      kept,
      outlook.waiter.safe,
      goal,
    )
  }

  claim if not outlook.waiter.forbids(kept)
      and waiter_lasts(kept, outlook.mover.safe, count, goal) {
    not can_force(rules, outlook.position, goal)
  } by {
    mover_misses(
      rules,
      movers(outlook.position),
      waiters(outlook.position),
      kept,
      outlook.mover.safe,
      goal,
    )
  }

  free = rules.free_links(outlook.position)
  prove free == left(rules, movers(outlook.position), waiters(outlook.position))
  side_gives_bounds(rules, outlook.mover, movers(outlook.position), free, kept)
  side_gives_bounds(rules, outlook.waiter, waiters(outlook.position), free, kept)
}

proof fn side_gives_bounds(rules: Rules, side: Side, own: Links, free: Links, kept: Links) {
  require side.describes(rules, own, free)
  claim side.moves_left < 1 or is_limited_to(rules, own, free, side.safe)
  claim side.forbids(kept)
    or (is_within(kept, free) and is_haven(rules, own, kept, side.moves_left))

  prove every link in 0..max_links {
    side.moves_left < 1
      or not has(free, link)
      or has(side.safe, link)
      or rules.has_figure(own | only(link))
  } by {
    safe_means_safe(rules, side, own, free, link)
  }
}
