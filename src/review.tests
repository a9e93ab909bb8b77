import random
import ./game { Rules }
import ./links { DotCount }
import ./minimax { Minimax }
import ./samples {
  game_after, links_named, random_game, random_rules, replay, rules_for, safe_links,
}

fn reviewed(game: Game) -> Review {
  var solver = Solver.new(game.rules, :whole_game)
  Review.of(game, edit solver)
}

fn last_remark(dots: DotCount, figure: Str, moves: Str) -> Remark? {
  judged = reviewed(game_after(dots, figure, moves)).moves
  judged[judged.size - 1].remark
}

test last_remark {
  4, "triangle", "AB CD AC AD"    => none
  4, "triangle", "AB CD AC BD"    => :slip(:draw, links_named("AD"))
  4, "triangle", "AB CD AC BD BC" => :slip(:win_for(:red), links_named("AD"))
  4, "AB,BC", "AB CD AC"          => none
  6, "triangle", "AB CD AC AD BC" => :still_safe(links_named("AE AF BD BE BF CE CF DE DF EF"))
}

// A slip turns its player's win into a draw or a loss, or their draw into a loss. A player who is
// already lost is only told of safe links that they passed up. A plain search gives the verdicts.
fn plainly_judged(game: Game, link: Link, edit plain: Minimax) -> Judged {
  (position, mover) = (game.position, game.position.mover())
  before = plain.verdict(position)
  verdict = plain.verdict(position.after(link))
  (win, loss) = (Verdict.win_for(mover), Verdict.win_for(mover.other()))
  var remark: Remark? = none, listed: Links = 0
  if (before == win and verdict != win) or (before == :draw and verdict == loss) {
    for other in links.list(game.rules.free_links(position)) {
      if plain.verdict(position.after(other)) == before { listed |= links.only(other) }
    }

    remark = :slip(before, listed)
  } else if before == loss {
    for safe in safe_links(game.rules, position, mover) { listed |= links.only(safe) }
    if listed != 0 and not links.has(listed, link) { remark = :still_safe(listed) }
  }

  Judged { mover, link, verdict, remark }
}

// Compares the moves from the one at `first` on.
fn expect_plain_review(game: Game, first: Int) {
  var plain = Minimax { rules: game.rules }
  review = reviewed(game)
  expect review.moves.size == game.moves.size
  if first == 0 {
    expect review.start == plain.verdict(Game.new(game.rules).position)
  }

  for at in first..game.moves.size {
    before = replay(game.rules, game.moves[..at])
    expect review.moves[at] == plainly_judged(before, game.moves[at], edit plain)
  }
}

test "a review agrees with a plain search" (size: u8, seed: u64) {
  var rng = random.new(seed)
  expect_plain_review(random_game(random_rules(2 + size % 4, edit rng), edit rng), 0)
}

test "a review's later moves agree with a plain search, when it has used layers" {
  set_time_limit(300s)
  (dots, figure) = each((7, "diamond"), (7, "hexagon"), (8, "bowtie"))
  var rng = random.new(1)
  rules = rules_for(dots, figure)
  game = replay(rules, samples.random_opening(rules, 0, edit rng))
  expect game.moves.size > links.among(dots).count_ones() - 12
  expect_plain_review(game, links.among(dots).count_ones() - 15)
}
