// What the solve command prints.
import ./display
import ./game { Game }
import ./labeling
import ./links
import ./solver { Solver }

pub fn solution(game: Game) -> Text {
  var report = "{display.heading(game.rules)}\n\n{display.board(game)}\n"
  report.add("Key: {labeling.key(game.position).hex(14)}\n")
  if game.ending is some(ending) {
    return "{report}{display.announcement(game.rules, ending)}\n"
  }

  var solver = Solver.new(game.rules)
  mover = game.position.mover()
  report.add("{mover.title} to move. With perfect play, {display.verdict(solver.verdict(game))}.\n")
  report.add("A best move: {links.name(solver.best_move(game))}\n")
  report.add("Positions in the table: {solver.table_size().with_commas()}\n")
  report
}
