// Why comparing the verdicts before and after a move shows whether it gives something up.
part of perfect

pub proof fn worse_means_given_up(game: Game, link: Link, next: Game) {
  spec rules = game.rules
  spec position = game.position

  require game.ending is none, has(rules.free_links(position), link)
  require identical(next.rules, rules), next.position == position.after(link)

  claim (verdict_at(rules, next.position).worth_to(position.mover())
      < verdict_at(rules, position).worth_to(position.mover()))
    == gives_up(rules, position, link)
  claim (next.ending is some(:loss(_, _))) == not is_safe_move(rules, position, link)

  turn_passes(rules, position, link)
  if can_force(rules, position, :win) {
    win_is_at_least_a_draw(rules, movers(position), waiters(position))
  }

  if can_force(rules, next.position, :win) {
    win_is_at_least_a_draw(rules, movers(next.position), waiters(next.position))
  }
}

// No move can improve its player's verdict, so any change is for the worse.
pub proof fn changed_means_given_up(game: Game, link: Link, next: Game) {
  spec rules = game.rules
  spec position = game.position

  require game.ending is none, has(rules.free_links(position), link)
  require identical(next.rules, rules), next.position == position.after(link)

  claim (verdict_at(rules, next.position) != verdict_at(rules, position))
    == gives_up(rules, position, link)
  claim (next.ending is some(:loss(_, _))) == not is_safe_move(rules, position, link)
  claim if can_force(rules, position, :at_least_a_draw) or can_force(rules, position, :win) {
    any other in 0..max_links { is_safe_move(rules, position, other) }
  }

  worse_means_given_up(game, link, next)
  turn_passes(rules, position, link)
  prove if keeps(rules, position, link, :win) { can_force(rules, position, :win) }
  prove if keeps(rules, position, link, :at_least_a_draw) {
    can_force(rules, position, :at_least_a_draw)
  }
}
