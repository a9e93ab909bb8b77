// Chooses the computer's move from a list of links that it has been asked to prefer.
import ./game { Game }
import ./links { Link }
import ./outlook
import ./perfect { can_force, is_careful, is_playable, keeps }
import ./solver { Solver, is_small_board }
import ./verdicts { Goal }

// Returns the first of the links that the computer can play, if there is one.
pub fn first_playable(preferred: [Link], game: Game, edit solver: Solver) -> Link? {
  require game.ending is none

  // So the answer depends only on the list and the position, and not on what the solver has seen.
  claim if solver.has_true_layers() {
    result == preferred.first_where(link => is_playable(game.rules, game.position, link))
  }

  // No list can make it give up a win or a draw.
  claim every goal: Goal {
    if solver.has_true_layers()
        and result is some(link)
        and can_force(game.rules, game.position, goal) {
      keeps(game.rules, game.position, link, goal)
    }
  }

  // Whatever the layers say, it's a free link from the list, and doesn't lose before it has to.
  claim if result is some(link) {
    preferred.has(link) and is_careful(game.rules, game.position, link)
  }

  claim solver.continues(old solver, is_small_board(game.rules))

  for _done, link in preferred {
    invariant if solver.has_true_layers() {
      every at in 0.._done { not is_playable(game.rules, game.position, preferred[at]) }
    }

    if can_play(game, link, edit solver) { return link }
  }

  none
}

// A listed link is held to the same standard as a move that the computer chooses for itself.
fn can_play(game: Game, link: Link, edit solver: Solver) -> Bool {
  require game.ending is none
  claim if solver.has_true_layers() { result == is_playable(game.rules, game.position, link) }
  claim if result { is_careful(game.rules, game.position, link) }
  claim solver.continues(old solver, is_small_board(game.rules))

  if not links.has(game.rules.free_links(game.position), link) { return false }

  next = game.after(link)
  proof perfect.changed_means_given_up(game, link, next)
  if next.ending is some(:loss(_, _)) { return outlook.safe_moves(game) == 0 }
  solver.verdict(game) == solver.verdict(next)
}
