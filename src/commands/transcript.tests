// Helpers that read what the tool printed.
import /src/game { Game }
import /src/links { Link }
import /src/position { Player }
import /src/samples { link_named }
import /src/verdicts { Verdict }

pub fn line_starting(output: Str, start: Str) -> Text {
  output.lines().first_where(line => line.starts_with(start)) else panic("no such line")
}

pub table in_words(verdict: Verdict) -> Str {
  :win_for(:red)  => "With perfect play, Red wins."
  :win_for(:blue) => "With perfect play, Blue wins."
  :draw           => "With perfect play, it's a draw."
}

pub const last_question = "Undo, review or quit: "

pub fn question_in(game: Game) -> Text {
  if game.ending is none { "{game.position.mover().title}'s move: " } else { last_question }
}

// Returns what came before the game's last question. Any input that was left may only repeat it.
pub fn until_last_question(output: Str) -> Text {
  (game, some(rest)) = output.cut_text(last_question) else panic("it didn't ask: {output}")
  expect rest.replace(last_question, "") == "\n"
  game
}

// What a line of `play`'s output says about links.
pub type Event = computer_move(Player, Link) | hint(Link) | took_back(List<Link>)

// The line may begin with a question, since the answer that was typed isn't in the output.
pub fn event_in(line: Str) -> Event? {
  sentence = line.trim_suffix(".")
  for player in Player.all {
    if sentence.cut_text("{player.title} colors ").1 is some(word) {
      return :computer_move(player, link_named(word))
    }
  }

  if sentence.cut_text("Try ").1 is some(rest) { return :hint(link_named(rest.cut('.').0)) }
  taken = try sentence.cut_text("Took back ").1
  :took_back(taken.words().map(word => link_named(word)))
}

pub fn events_in(output: Str) -> List<Event> { output.lines().filter_map(line => event_in(line)) }

pub fn computer_moves_in(output: Str) -> List<Link> {
  events_in(output).filter_map(event => if event is :computer_move(_, link) { link } else { none })
}
