// Words and pictures for the terminal.
import ./game { Ending, Game, Rules }
import ./links { Dot, Links }
import ./position { Player }
import ./verdicts { Verdict }

pub type Style = plain | colored

// ANSI codes for bold red and bold blue.
table ink(player: Player) -> Str {
  :red  => "\u{1b}[1;31m"
  :blue => "\u{1b}[1;34m"
}

const reset_ink = "\u{1b}[0m"

pub fn heading(rules: Rules) -> Text {
  "Avoid the {rules.figure.name} ({links.names(rules.figure.shape)}) on {rules.dots} dots."
}

// Draws a grid with a row and a column for each dot. A completed figure's links are in brackets.
pub fn board(game: Game, style: Style) -> Text {
  completed = if game.ending is some(:loss(_, placed)) { placed } else { 0 }
  var header = "  ", rows = ""
  for row in 0..game.rules.dots {
    header.add(" {links.dot_name(row)} ")
    var line = "{links.dot_name(row)} "
    for column in 0..game.rules.dots { line.add(cell(game, completed, row, column, style)) }
    rows.add("{line.trim_end()}\n")
  }

  "{header.trim_end()}\n{rows}"
}

fn cell(game: Game, completed: Links, row: Dot, column: Dot, style: Style) -> Text {
  if row == column { return "   " }
  link = links.between(row, column)
  if not links.has(game.position.colored(), link) { return " . " }
  owner: Player = if links.has(game.position.red, link) { :red } else { :blue }
  letter = if style is :colored {
    "{ink(owner)}{owner.name[..1]}{reset_ink}"
  } else {
    "{owner.name[..1]}"
  }

  if links.has(completed, link) { "[{letter}]" } else { " {letter} " }
}

pub fn announcement(rules: Rules, ending: Ending) -> Text {
  match ending {
    :draw => "Every link is colored, and nobody completed the {rules.figure.name}. It's a draw."
    :loss(loser, completed) => {
      figure = "the {rules.figure.name} {links.names(completed)}"
      "{loser.title} completed {figure} and loses. {loser.other().title} wins."
    }
  }
}

pub fn verdict(result: Verdict) -> Text {
  match result {
    :win_for(winner) => "{winner.title} wins"
    :draw => "it's a draw"
  }
}
