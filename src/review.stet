// Goes over a game's moves, to find where a player gave something up.
import ./game { Game }
import ./links { Link, Links }
import ./outlook { Outlook }
import ./position { Player }
import ./solver { Solver, Verdict }

// `start` is the empty board's verdict.
pub data Review { start: Verdict, moves: List<Judged> }

// `verdict` is the one after the move.
pub data Judged { mover: Player, link: Link, verdict: Verdict, remark: Remark? }

pub type Remark =
  // Each of the better moves would have kept that verdict.
  | slip(given_up: Verdict, better: Links)
  | still_safe(Links)  // The player was lost, but didn't have to complete the figure yet.

pub fn Judged.is_slip(self) -> Bool { @remark is some(:slip(_, _)) }

// The solver should be new. It's asked about the moves in order, which is what it's quick at.
pub fn Review.of(game: Game, edit solver: Solver) -> Review {
  var replayed = Game.new(game.rules), moves = List<Judged>()
  start = solver.verdict(replayed)
  for link in game.moves {
    moves.push(judge(replayed, link, edit solver))
    replayed = replayed.after(link)
  }

  Review { start, moves }
}

fn judge(game: Game, link: Link, edit solver: Solver) -> Judged {
  (mover, next) = (game.position.mover(), game.after(link))
  before = solver.verdict(game)
  verdict = solver.verdict(next)
  remark: Remark? = if worth(verdict, mover) < worth(before, mover) {
    :slip(before, moves_giving(game, before, edit solver))
  } else if next.ending is some(:loss(_, _)) {
    safe = safe_moves(game)
    if safe == 0 { none } else { :still_safe(safe) }
  } else {
    none
  }

  Judged { mover, link, verdict, remark }
}

fn worth(verdict: Verdict, player: Player) -> Int {
  match verdict {
    :win_for(winner) => if winner == player { 1 } else { -1 }
    :draw => 0
  }
}

fn moves_giving(game: Game, wanted: Verdict, edit solver: Solver) -> Links {
  var found: Links = 0
  links.for_each(game.rules.free_links(game.position), link => {
    if solver.verdict(game.after(link)) == wanted { found |= links.only(link) }
  })

  found
}

fn safe_moves(game: Game) -> Links { Outlook.of(game.rules, game.position).mover.safe }
