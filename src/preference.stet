// Chooses the computer's move from a list of links that it has been asked to prefer.
import ./game { Game }
import ./links { Link }
import ./review
import ./solver { Solver }

// Returns the first of the links that the computer can play, if there is one.
pub fn first_playable(preferred: [Link], game: Game, edit solver: Solver) -> Link? {
  require game.ending is none

  for link in preferred {
    if can_play(game, link, edit solver) { return link }
  }

  none
}

// A listed link is held to the same standard as a move that the computer chooses for itself.
fn can_play(game: Game, link: Link, edit solver: Solver) -> Bool {
  require game.ending is none

  if not links.has(game.rules.free_links(game.position), link) { return false }

  next = game.after(link)
  if next.ending is some(:loss(_, _)) { return review.safe_moves(game) == 0 }
  solver.verdict(game) == solver.verdict(next)
}
