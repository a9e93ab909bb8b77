// What the solve command prints.
import ./display { Style }
import ./game { Game }
import ./labeling
import ./links { Links }
import ./solver { Solver }

pub fn solution(game: Game, lists_every_move: Bool, style: Style) -> Text {
  var report = "{display.heading(game.rules)}\n\n{display.board(game, style)}\n"
  report.add("Key: {labeling.key(game.position).hex(14)}\n")
  if game.ending is some(ending) {
    return "{report}{display.announcement(game.rules, ending)}\n"
  }

  var solver = Solver.new(game.rules, if lists_every_move { :every_move } else { :one_position })
  mover = game.position.mover()
  report.add("{mover.title} to move. With perfect play, {display.verdict(solver.verdict(game))}.\n")
  report.add("A best move: {links.name(solver.best_move(game))}\n")
  if lists_every_move { report.add(moves_by_verdict(game, edit solver)) }
  report.add("Positions in the table: {solver.table_size().with_commas()}\n")
  report
}

fn moves_by_verdict(game: Game, edit solver: Solver) -> Text {
  mover = game.position.mover()
  var winning: Links = 0, drawing: Links = 0, losing: Links = 0
  for link in links.list(game.rules.free_links(game.position)) {
    match solver.verdict(game.after(link)) {
      :win_for(winner) if winner == mover => winning |= links.only(link)
      :win_for(_) => losing |= links.only(link)
      :draw => drawing |= links.only(link)
    }
  }

  move_line("win", winning) + move_line("draw", drawing) + move_line("lose", losing)
}

fn move_line(outcome: Str, moves: Links) -> Text {
  if moves == 0 { "" } else { "Moves that {outcome}: {links.names(moves)}\n" }
}
