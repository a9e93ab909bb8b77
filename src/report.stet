// What the solve and review commands print.
import ./display { Style }
import ./game { Game }
import ./labeling
import ./links { Links }
import ./position { Player }
import ./review { Judged, Review }
import ./solver { Solver }
import ./verdicts { Verdict }

pub fn solution(game: Game, lists_every_move: Bool, style: Style) -> Text {
  var report = "{display.heading(game.rules)}\n\n{display.board(game, style)}\n"
  report.add("Key: {labeling.key(game.position).hex(14)}\n")
  if game.ending is some(ending) {
    return "{report}{display.announcement(game.rules, ending)}\n"
  }

  var solver = Solver.new(game.rules, if lists_every_move { :every_move } else { :one_position })
  report.add("{turn_line(game, solver.verdict(game))}\n")
  report.add("A best move: {links.name(solver.best_move(game))}\n")
  if lists_every_move { report.add(moves_by_verdict(game, edit solver)) }
  report.add("Positions in the table: {solver.table_size().with_commas()}\n")
  report
}

fn turn_line(game: Game, verdict: Verdict) -> Text {
  "{game.position.mover().title} to move. With perfect play, {display.verdict(verdict)}."
}

fn moves_by_verdict(game: Game, edit solver: Solver) -> Text {
  mover = game.position.mover()
  var winning: Links = 0, drawing: Links = 0, losing: Links = 0
  for link in links.list(game.rules.free_links(game.position)) {
    match solver.verdict(game.after(link)) {
      :win_for(winner) if winner == mover => winning |= links.only(link)
      :win_for(_) => losing |= links.only(link)
      :draw => drawing |= links.only(link)
    }
  }

  move_line("win", winning) + move_line("draw", drawing) + move_line("lose", losing)
}

fn move_line(outcome: Str, moves: Links) -> Text {
  if moves == 0 { "" } else { "Moves that {outcome}: {links.names(moves)}\n" }
}

// It has a solver of its own, since a game's may have layers that only suit its later positions.
pub fn review_of(game: Game, style: Style) -> Text {
  var solver = Solver.new(game.rules, :whole_game)
  Review { start, moves } = Review.of(game, edit solver)
  var report = "{display.heading(game.rules)}\nWith perfect play, {display.verdict(start)}.\n"
  for index, move in moves { report.add("{index + 1}. {judged_line(move)}\n") }

  standing = match game.ending {
    some(ending) => display.announcement(game.rules, ending)
    none => turn_line(game, solver.verdict(game))
  }

  "{report}\n{display.board(game, style)}\n{standing}\n{slips_line(moves)}\n"
}

fn judged_line(move: Judged) -> Text {
  line = "{move.mover.title} {links.name(move.link)}: {display.verdict(move.verdict)}."
  match move.remark {
    none => line
    some(:slip(:draw, better)) => "{line} A slip: {links.names(better)} would have drawn."
    some(:slip(:win_for(_), better)) => "{line} A slip: {links.names(better)} would have won."
    some(:still_safe(safe)) => "{line} Still safe: {links.names(safe)}."
  }
}

fn slips_line(moves: [Judged]) -> Text {
  last = moves.find_last_where(move => move.is_slip()) else return "Nobody slipped."
  counts = Player.all.map(
    player => "{player.title} {moves.count(move => move.is_slip() and move.mover == player)}"
  )
  "Slips: {counts.join(", ")}. The last was move {last + 1}."
}
