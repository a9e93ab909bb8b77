// Goes over a game's moves, to find where a player gave something up.
import ./game { Game, Rules }
import ./links { Link, Links, max_links }
import ./outlook
import ./perfect { gives_up, is_safe_move, verdict_at }
import ./position { Player, Position, after_moves }
import ./solver { Solver, is_small_board }
import ./verdicts { Verdict }

// `start` is the empty board's verdict.
pub data Review { start: Verdict, moves: List<Judged> }

// `verdict` is the one after the move.
pub data Judged { mover: Player, link: Link, verdict: Verdict, remark: Remark? }

pub type Remark =
  // Each of the better moves would have kept that verdict.
  | slip(given_up: Verdict, better: Links)
  | still_safe(Links)  // The player was lost, but didn't have to complete the figure yet.

pub fn Judged.is_slip(self) -> Bool { @remark is some(:slip(_, _)) }

pub spec fn leads_to(rules: Rules, position: Position, link: Link, verdict: Verdict) -> Bool {
  links.has(rules.free_links(position), link) and verdict_at(rules, position.after(link)) == verdict
}

// All that's said about a move from that position is true.
pub spec fn Judged.is_true(self, rules: Rules, position: Position) -> Bool {
  opaque

  @mover == position.mover()
    and leads_to(rules, position, @link, @verdict)
    and @is_slip() == gives_up(rules, position, @link)
    and match @remark {
      some(:slip(given_up, better)) => given_up == verdict_at(rules, position)
        and every link in 0..max_links {
          links.has(better, link) == leads_to(rules, position, link, given_up)
        }
      some(:still_safe(safe)) => safe != 0
        and not is_safe_move(rules, position, @link)
        and every link in 0..max_links {
          links.has(safe, link) == is_safe_move(rules, position, link)
        }
      none => is_safe_move(rules, position, @link)
        or every link in 0..max_links { not is_safe_move(rules, position, link) }
    }
}

// The solver should be new. It's asked about the moves in order, which is what it's quick at.
pub fn Review.of(game: Game, edit solver: Solver) -> Review {
  claim result.moves.size == game.moves.size
  claim every at, move in result.moves { move.link == game.moves[at] }
  claim if solver.has_true_layers() {
    result.start == verdict_at(game.rules, Position {})
      and every at, move in result.moves { move.is_true(game.rules, after_moves(game.moves[..at])) }
  }

  claim solver.continues(old solver, is_small_board(game.rules))

  var replayed = Game.new(game.rules), moves = List<Judged>()
  start = solver.verdict(replayed)
  for _done, link in game.moves {
    invariant identical(replayed.rules, game.rules) and replayed.moves == game.moves[.._done]
    invariant moves.size == _done and every at, move in moves { move.link == game.moves[at] }
    invariant solver.continues(old solver, is_small_board(game.rules))
    invariant if solver.has_true_layers() {
      start == verdict_at(game.rules, Position {})
        and every at, move in moves { move.is_true(game.rules, after_moves(game.moves[..at])) }
    }

    moves.push(judge(replayed, link, edit solver))
    replayed = replayed.after(link)
  }

  Review { start, moves }
}

fn judge(game: Game, link: Link, edit solver: Solver) -> Judged {
  claim result.link == link
  claim if solver.has_true_layers() { result.is_true(game.rules, game.position) }
  claim solver.continues(old solver, is_small_board(game.rules))

  (mover, next) = (game.position.mover(), game.after(link))
  before = solver.verdict(game)
  verdict = solver.verdict(next)
  proof perfect.worse_means_given_up(game, link, next)
  remark: Remark? = if verdict.worth_to(mover) < before.worth_to(mover) {
    :slip(before, moves_giving(game, before, edit solver))
  } else if next.ending is some(:loss(_, _)) {
    safe = outlook.safe_moves(game)
    if safe == 0 { none } else { :still_safe(safe) }
  } else {
    none
  }

  Judged { mover, link, verdict, remark }
}

fn moves_giving(game: Game, wanted: Verdict, edit solver: Solver) -> Links {
  claim if solver.has_true_layers() {
    every link in 0..max_links {
      links.has(result, link) == leads_to(game.rules, game.position, link, wanted)
    }
  }

  claim solver.continues(old solver, is_small_board(game.rules))

  var found: Links = 0
  links.for_each(game.rules.free_links(game.position), link => {
    invariant if solver.has_true_layers() {
      every done in 0..max_links {
        links.has(found, done)
          == (done < link and leads_to(game.rules, game.position, done, wanted))
      }
    }

    next = game.after(link)
    if solver.verdict(next) == wanted { found |= links.only(link) }
  })

  found
}
