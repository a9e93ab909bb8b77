// Words and pictures for the terminal.
import ./game { Ending, Game, Rules }
import ./links { Dot, Links }
import ./solver { Verdict }

pub fn heading(rules: Rules) -> Text {
  "Avoid the {rules.figure.name} ({links.names(rules.figure.shape)}) on {rules.dots} dots."
}

// Draws a grid with a row and a column for each dot. A completed figure's links are in brackets.
pub fn board(game: Game) -> Text {
  completed = if game.ending is some(:loss(_, placed)) { placed } else { 0 }
  var header = "  ", rows = ""
  for row in 0..game.rules.dots {
    header.add(" {links.dot_name(row)} ")
    var line = "{links.dot_name(row)} "
    for column in 0..game.rules.dots { line.add(cell(game, completed, row, column)) }
    rows.add("{line.trim_end()}\n")
  }

  "{header.trim_end()}\n{rows}"
}

fn cell(game: Game, completed: Links, row: Dot, column: Dot) -> Text {
  if row == column { return "   " }
  link = links.between(row, column)
  if not links.has(game.position.colored(), link) { return " . " }
  letter = if links.has(game.position.red, link) { "r" } else { "b" }
  if links.has(completed, link) { "[{letter}]" } else { " {letter} " }
}

pub fn announcement(rules: Rules, ending: Ending) -> Text {
  match ending {
    :draw => "Every link is colored, and nobody completed the {rules.figure.name}. It's a draw."
    :loss(loser, completed) => {
      figure = "the {rules.figure.name} {links.names(completed)}"
      "{loser.title} completed {figure} and loses. {loser.other().title} wins."
    }
  }
}

pub fn verdict(result: Verdict) -> Text {
  match result {
    :win_for(winner) => "{winner.title} wins"
    :draw => "it's a draw"
  }
}
