// What the search knows as it goes through a position's moves, and that its past doesn't matter.
part of solver

proof fn makes_safe_move(rules: Rules, view: Outlook, link: Link, goal: Goal) {
  require view.is_right(rules), links.has(view.mover.safe, link)
  claim links.has(rules.free_links(view.position), link),
    not links.has(view.position.colored(), link)

  spec next = view.position.after(link)
  claim perfect.is_on_board(rules, next),
    free_count(rules, next) == free_count(rules, view.position) - 1
  claim keeps(rules, view.position, link, goal) == not can_force(rules, next, goal.for_opponent())

  lists_safe_moves(rules, view)
  perfect.turn_passes(rules, view.position, link)
}

spec fn can_keep(rules: Rules, position: Position, goal: Goal) -> Bool {
  any link in 0..max_links { keeps(rules, position, link, goal) }
}

proof fn needs_a_move(rules: Rules, position: Position, goal: Goal) {
  require free_count(rules, position) > 0
  claim can_force(rules, position, goal) == can_keep(rules, position, goal)

  prove rules.free_links(position) == perfect.left(rules, movers(position), waiters(position))
}

spec fn is_key_after(position: Position, link: Link, key: u64) -> Bool {
  opaque

  not links.has(position.colored(), link)
    and key >> 56 == 0
    and labeling.is_key_of(position.after(link), key)
}

spec fn has_key(view: Outlook, keys: [u64; max_links], link: Link) -> Bool {
  not links.has(view.mover.safe, link) or is_key_after(view.position, link, keys[link])
}

// Of the links before `end`, only an untried one could keep the goal.
spec fn is_sorted_out(solver: Solver, view: Outlook, goal: Goal, untried: Links, end: Int) -> Bool {
  every link in 0..max_links {
    if links.has(untried, link) {
      links.has(view.mover.safe, link)
    } else {
      link >= end
        or not solver.has_true_layers()
        or not keeps(solver.rules, view.position, link, goal)
    }
  }
}

// The same position always gets the same link, however it was reached, and whatever the solvers
// have been asked before. Nothing calls this. It's a function since a claim can't edit a solver.
pub fn same_position_gets_same_link(
  edit solver: Solver,
  game: Game,
  edit other_solver: Solver,
  other_game: Game,
) -> Bool {
  claim if identical(game.rules, other_game.rules)
      and game.position == other_game.position
      and solver.has_true_layers()
      and other_solver.has_true_layers() {
    result
  }

  solver.best_move(game) == other_solver.best_move(other_game)
}
