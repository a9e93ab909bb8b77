// Reads the command line, sets up the game that it describes, and runs the command.
import cli
import io
import system
import terminal
import ./display { Style }
import ./figure { Figure, Named }
import ./game { Game, Rules }
import ./links { Link, max_dots }
import ./report
import ./session { Computer }

// Red and Blue take turns coloring links between dots, which are named A, B, C and so on. Red
// starts. The first to complete the forbidden figure in their own color loses.
data Options {
  dots: Dots = 6,             // how many dots, from 2 to 8
  figure: Text = "triangle",  // a figure's name, or its links, as in AB,BC,CD,DA
  command: Command,
}

type Dots = Int where 2 <= it <= max_dots, "has to be from 2 to 8"

type Command =
  // say who wins, from the start or after some moves such as AB CD
  | solve(moves: List<Text>, Solve)
  // play a game, from the start or after some moves, and type hint, undo, undo N, review or quit
  | play(moves: List<Text>, Play)
  | review(moves: List<Text>)  // go over a game's moves, and show where a player slipped
  | figures                    // list the figures that have names

data Solve {
  every_move: Bool,  // say which moves win, which draw and which lose
}

data Play {
  computer: Computer = :blue,  // which color the computer plays
  // links for the computer to try in order, as in CD,BE,AF; it still plays perfectly
  prefer: List<Text>,
}

Solve is cli.Cli { every_move as "-e --every-move" }
Play is cli.Cli { computer as "-c --computer", prefer as "-p --prefer LINKS" }

Options is cli.Cli {
  dots as "-d --dots N", figure as "-f --figure FIGURE", command as "COMMAND"
}

type BadSetup { message: Text }

fn set_up(options: Options, moves: [Text]) -> Game {
  figure = Figure.parse(options.figure) else fail BadSetup {
    message: "--figure has to be a name that `avoid figures` lists, or different links such as AB,BC,CA",
  }

  rules = Rules.of(options.dots, figure)
    else fail BadSetup { message: "the {figure.name} needs more than {options.dots} dots" }

  var game = Game.new(rules)
  for index, move in moves {
    place = "move {index + 1} ({move})"
    link = links.parse(move)
      else fail BadSetup { message: "{place}: a link is two different dots, such as AB" }
    game.play(link) catch refusal { fail BadSetup { message: "{place}: {refusal.reason}" } }
  }

  game
}

// `lists` has each use of the option. If it weren't a List, std/cli would keep only the last.
fn preferred_links(lists: [Text], dots: Dots) -> List<Link> {
  // No list is left out, or cut short.
  claim if succeeds {
    every list in lists { links.parse_list(list) == result }
  }

  if lists.size > 1 {
    fail BadSetup { message: "--prefer was given more than once: give one list, such as CD,BE,AF" }
  }

  text = lists.first() else return []
  preferred = links.parse_list(text)
    else fail BadSetup { message: "--prefer has to be different links, such as CD,BE,AF" }
  if preferred.first_where(link => not links.has(links.among(dots), link)) is some(stray) {
    fail BadSetup { message: "--prefer has {links.name(stray)}, which isn't on this board" }
  }

  preferred
}

fn figure_list() -> Text {
  Named.all
    .map(named => "{named.name.pad_end(13)}{named.drawing.pad_end(19)}{named.description}\n")
    .join("")
}

fn run() {
  options = cli.parse<Options>("avoid", Env.args().map(word => word[..])) catch stop {
    if stop.reason is not :help { fail stop }

    // std/cli says this of every option that's a List. Only --prefer is, and a repeat is refused.
    help = stop.help.map(line => "{line}\n").join("").replace(" (can be repeated)", "")
    return io.write_stdout(help)
  }

  style: Style = if terminal.palette(:output) is :plain | :no_color { :plain } else { :colored }
  match options.command {
    :solve(moves, solve) =>
      io.write_stdout(report.solution(set_up(options, moves), solve.every_move, style))
    :play(moves, play) => {
      preferred = preferred_links(play.prefer, options.dots)
      session.play(set_up(options, moves), play.computer, preferred, style)
    }
    :review(moves) => io.write_stdout(report.review_of(set_up(options, moves), style))
    :figures => io.write_stdout(figure_list())
  }
}

fn main() -> u8 {
  run() catch failure {
    return match failure {
      cli.Error(bad) => io.report(2, "avoid: {bad} (see --help)")
      BadSetup(bad) => io.report(2, "avoid: {system.unquoted_line(bad.message)}")
      io.Error(reason) => io.report(1, "avoid: {reason}")
    }
  }

  0
}
