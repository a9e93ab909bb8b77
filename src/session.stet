// A game at the terminal, between people, the computer or both.
import io
import ./display { Style }
import ./game { Game }
import ./links { Link }
import ./position { Player }
import ./preference
import ./report
import ./solver { Solver }

// The colors that the computer plays.
pub type Computer = red | blue | both | neither

table is_computer(computer: Computer, player: Player) -> Bool {
  :red  | :red  => true
  :blue | :blue => true
  :both | _     => true
  _     | _     => false
}

const instructions = "Type a link such as AB, or hint, undo, review or quit."

pub fn play(take game: Game, computer: Computer, preferred: [Link], style: Style) {
  var solver = Solver.new(game.rules, :whole_game), input = io.stdin()
  say(display.heading(game.rules))
  if game.ending is none {
    say("With perfect play, {display.verdict(solver.verdict(game))}.")
    if computer is not :both { say(instructions) }
  }

  loop {
    mover = game.position.mover()
    if game.ending is none and is_computer(computer, mover) {
      link = preference.first_playable(preferred, game, edit solver) else solver.best_move(game)
      game.play(link) catch refusal { panic("the computer's move was refused: {refusal.reason}") }
      say("{mover.title} colors {links.name(link)}.")
      continue
    }

    say("\n{display.board(game, style)}")
    if game.ending is some(ending) { say(display.announcement(game.rules, ending)) }
    if computer is :both { return }
    match ask(edit game, edit solver, edit input, computer, style) {
      :moved => {}
      // Layers that were chosen for a later position would make an earlier one slow to search.
      :took_back => solver = Solver.new(game.rules, :whole_game)
      :left => {
        if game.ending is none { say("The game wasn't finished.") }
        return
      }
    }
  }
}

// What a person can type. An undo has whatever followed the word and a space.
type Request = move(Link) | hint | undo([u8]?) | review | quit | unknown

fn Request.parse(line: [u8]) -> Request {
  typed = line.trim()
  (first_word, rest) = typed.cut(' ')
  if first_word.equals_no_case_ascii("undo") { return :undo(rest) }
  if typed.equals_no_case_ascii("hint") { return :hint }
  if typed.equals_no_case_ascii("review") { return :review }
  if typed.equals_no_case_ascii("quit") { return :quit }
  if links.parse(typed) is some(link) { :move(link) } else { :unknown }
}

table works_after_the_game(request: Request) -> Bool {
  :undo(_) or :review or :quit  => true
  :move(_) or :hint or :unknown => false
}

// How a person's turn ended.
type Turn = moved | took_back | left

// Asks until the person makes a move that's allowed, takes some back, quits or ends the input.
fn ask(
  edit game: Game,
  edit solver: Solver,
  edit input: io.Reader,
  computer: Computer,
  style: Style,
) -> Turn {
  loop {
    line = prompt(question(game), edit input) else return :left
    request = Request.parse(line)
    if game.ending is none or works_after_the_game(request) {
      if carry_out(request, edit game, edit solver, computer, style) is some(turn) { return turn }
    }
  }
}

// Returns none if the input has ended.
fn prompt(text: Str, edit input: io.Reader) -> List<u8>? {
  io.write_stdout(text)
  line = input.read_line()
  if line is none { say("") }
  line
}

// Returns none if the person should be asked again.
fn carry_out(
  request: Request,
  edit game: Game,
  edit solver: Solver,
  computer: Computer,
  style: Style,
) -> Turn? {
  match request {
    :move(link) => {
      game.play(link) catch refusal {
        say("You can't color {links.name(link)}: {refusal.reason}.")
        return none
      }

      return :moved
    }
    :hint => {
      best = links.name(solver.best_move(game))
      say("Try {best}. With perfect play, {display.verdict(solver.verdict(game))}.")
    }
    :undo(digits) => {
      if undo(edit game, computer, digits) is some(taken) {
        say("Took back {taken.map(link => links.name(link)).join(" ")}.")
        return :took_back
      }

      say("There's no such move to take back.")
    }
    :review => io.write_stdout(report.review_of(game, style))
    :quit => return :left
    :unknown => say(instructions)
  }

  none
}

fn question(game: Game) -> Text {
  if game.ending is none {
    "{game.position.mover().title}'s move: "
  } else {
    "Undo, review or quit: "
  }
}

// Who makes the move that comes after this many others.
spec fn maker(earlier_moves: Int) -> Player {
  if earlier_moves % 2 == 0 { :red } else { :blue }
}

// `digits` is what followed the word and a space. Returns the moves that it took back, if any.
fn undo(edit game: Game, computer: Computer, digits: [u8]?) -> List<Link>? {
  claim if result is none { identical(game, old game) }
  claim if result is some(taken) {
    not taken.is_empty() and game.moves + taken == old game.moves
  }

  claim identical(game.rules, old game.rules)

  // By itself, it takes back exactly one move that's a person's, and nothing before that.
  claim if digits is none and result is some(taken) {
    every at in 0..taken.size {
      is_computer(computer, maker(game.moves.size + at)) == (at > 0)
    }
  }

  claim if digits is none and result is none {
    every at in 0..game.moves.size { is_computer(computer, maker(at)) }
  }

  number = match digits {
    some(typed) => try typed.parse_digits(10)
    none => latest_by_a_person(game, computer)
  }

  game.take_back(number)
}

// Returns that move's number, which is below 1 if there hasn't been one.
fn latest_by_a_person(game: Game, computer: Computer) -> Int {
  require computer is not :both

  last_mover = game.position.mover().other()
  if is_computer(computer, last_mover) { game.moves.size - 1 } else { game.moves.size }
}

fn say(line: Str) { io.write_stdout("{line}\n") }
