// Tests of `avoid play`. Undos, lists and the choice among equally good links have their own files.
import random
import server/scenarios { CommandResult, run_command }
import /src/game { Game, Rules }
import /src/links { Link, Links }
import /src/main { midgame, options_for, with_tool }
import /src/minimax { Minimax }
import /src/samples { link_named, links_named, random_rules, rules_for, shuffled_links, spelled }
import /src/session { Computer }
import ./transcript {
  computer_moves_in, event_in, in_words, last_question, question_in, until_last_question,
}

test "a person can ask for a hint, make mistakes and finish a game" with scenarios {
  expected = """
    Avoid the figure (AB BC) on 3 dots.
    With perfect play, Blue wins.
    Type a link such as AB, or hint, undo, review or quit.

       A  B  C
    A     .  .
    B  .     .
    C  .  .

    Red's move: Try AB. With perfect play, Blue wins.
    Red's move: Type a link such as AB, or hint, undo, review or quit.
    Red's move: You can't color AD: that link isn't on this board.
    Red's move: Blue colors AC.

       A  B  C
    A     r  b
    B  r     .
    C  b  .

    Red's move: You can't color AC: that link is already colored.
    Red's move:\u{20}
       A  B  C
    A    [r] b
    B [r]   [r]
    C  b [r]

    Red completed the figure AB BC and loses. Blue wins.
    Undo, review or quit:\u{20}

    """
  with_tool(() => {
    expect run_command("play -d 3 -f AB,BC", input: "Hint\nwhat?\nAD\n ba \r\nAC\nBC")
      == CommandResult { stdout: expected }
  })
}

test "an odd line gets the instructions, or only the question once the game has ended"
    with scenarios {
  input = "\nHint\nAE\nba\nAA\nhint 1\nquit now\nundo1\n da \r\nBD\nHINT\nAD\nundo  2\nQuit\n"
  expected = """
    Avoid the triangle (AB AC BC) on 4 dots.
    With perfect play, Red wins.
    Type a link such as AB, or hint, undo, review or quit.

       A  B  C  D
    A     r  r  .
    B  r     b  .
    C  r  b     b
    D  .  .  b

    Red's move: Type a link such as AB, or hint, undo, review or quit.
    Red's move: Try AD. With perfect play, Red wins.
    Red's move: You can't color AE: that link isn't on this board.
    Red's move: You can't color AB: that link is already colored.
    Red's move: Type a link such as AB, or hint, undo, review or quit.
    Red's move: Type a link such as AB, or hint, undo, review or quit.
    Red's move: Type a link such as AB, or hint, undo, review or quit.
    Red's move: Type a link such as AB, or hint, undo, review or quit.
    Red's move:\u{20}
       A  B  C  D
    A     r  r  r
    B  r     b  .
    C  r  b     b
    D  r  .  b

    Blue's move:\u{20}
       A  B  C  D
    A     r  r  r
    B  r    [b][b]
    C  r [b]   [b]
    D  r [b][b]

    Blue completed the triangle BC BD CD and loses. Red wins.
    Undo, review or quit: Undo, review or quit: Undo, review or quit: There's no such move to take back.
    Undo, review or quit:\u{20}
    """
  with_tool(() => {
    expect run_command("play -d 4 -c neither AB BC AC CD", input: input)
      == CommandResult { stdout: expected }
  })
}

test "quitting or ending the input announces no result" with scenarios {
  input = each("AB\nquit\nEF\n", "AB\n", "")
  with_tool(() => {
    played = run_command("play", input: input)
    expect played.exit_code == 0 and played.stdout.ends_with("The game wasn't finished.\n")
  })
}

test "the computer plays the colors that it's given" with scenarios {
  with_tool(() => {
    expect run_command("play -d 5 -c both").stdout.ends_with("It's a draw.\n")
    expect run_command("play -d 2 -f AB -c red").stdout
      .ends_with("Red completed the figure AB and loses. Blue wins.\n{last_question}\n")
    expect run_command("play -d 3 -c neither AB", input: "AC\nBC\n").stdout
      .ends_with("It's a draw.\n{last_question}\n")
  })
}

test "in a game, review prints what the command would, and asks again" with scenarios {
  with_tool(() => {
    reviewed = run_command("review -d 5 AB CD AC").stdout
    expect run_command("play -d 5 -c neither AB CD", input: "AC\nReview\nquit\n").stdout
      .ends_with("\nBlue's move: {reviewed}Blue's move: The game wasn't finished.\n")
  })
}

// The person types every link in a random order, so some are refused.
test "the computer wins at Sim, and shows a triangle that the person colored" (seed: u64)
    with scenarios {
  var rng = random.new(seed)
  typed = shuffled_links(6, edit rng).map(link => links.name(link))
  with_tool(() => {
    output = until_last_question(run_command("play", input: typed.join("\n")).stdout)
    last_line = output.lines().last() else panic("nothing was printed")
    ["Red", "completed", "the", "triangle", a, b, c, "and", "loses.", "Blue", "wins."] =
      last_line.words().list() else panic("{last_line}")
    expect links_named("{a} {b} {c}").count_ones() == 3 and Set.of("{a}{b}{c}".bytes).size == 3
    for shown in [a, b, c] {
      row = output.lines().last_where(line => line.starts_with("{shown[..1]} "))
        else panic("no such row")
      expect row[2 + 3 * Int(shown[1] - 'A')..].starts_with("[r]")
      expect not computer_moves_in(output).has(link_named(shown))
    }
  })
}

test "each move that the computer prints keeps a plain search's verdict" with scenarios {
  set_time_limit(120s)
  var rng = random.new(5)
  (start, arguments) = midgame(each("square", "hexagon", "tetrahedron"), edit rng)
  with_tool(() => {
    var game = copy start, plain = Minimax { rules: start.rules }
    output = run_command("play -c both {arguments}").stdout
    for link in computer_moves_in(output) {
      game.play(link)
      expect plain.verdict(game.position) == plain.verdict(start.position)
    }

    expect game.ending is not none
  })
}

// The last grid shows every link's color, and the last line tells how the game really ended.
fn expect_true_ending(output: Str, game: Game) {
  (lines, figure) = (output.lines(), game.rules.figure.name)
  last_line = lines.last() else panic("nothing was printed")
  var shown: Links = 0
  if game.ending is some(:loss(loser, _)) {
    (lost, won) = if loser is :red { ("Red", "Blue") } else { ("Blue", "Red") }
    named = last_line.strip_prefix("{lost} completed the {figure} ")
        ?.strip_suffix(" and loses. {won} wins.")
      else panic("{last_line}")
    shown = links_named(named)
    expect game.rules.copies.has(shown) and links.is_within(shown, game.position.links_of(loser))
  } else {
    expect game.ending == :draw
    expect last_line == "Every link is colored, and nobody completed the {figure}. It's a draw."
  }

  for row, letter in "ABCDEFGH".bytes[..game.rules.dots] {
    cells = lines.last_where(line => line.starts_with("{Char(letter)} ")) else panic("no such row")
    for column in 0..game.rules.dots {
      if column == row { continue }
      link = links.between(row, column)
      is_red = links.has(game.position.red, link)
      mark = if is_red { "r" } else if links.has(game.position.blue, link) { "b" } else { "." }
      expect "{cells} "[2 + 3 * column..].starts_with(
        if links.has(shown, link) { "[{mark}]" } else { " {mark} " }
      )
    }
  }
}

// The people ask for a hint before each try, and try every link in a random order.
fn expect_true_game(rules: Rules, computer: Computer, edit rng: random.Rng) -> Game {
  var game = Game.new(rules), plain = Minimax { rules }
  var tries = shuffled_links(rules.dots, edit rng)
  input = tries.map(link => "hint\n{links.name(link)}\n").join("")
  printed = run_command("play -c {computer} {options_for(rules)}", input: input).stdout
  output = if computer is :both { printed } else { until_last_question(printed) }
  expect output.lines()[1] == in_words(plain.verdict(game.position))

  for line in output.lines() {
    (mover, verdict) = (game.position.mover(), plain.verdict(game.position))
    is_computers_turn = computer is :both or computer.name == mover.name
    var move: Link? = none
    match event_in(line) {
      some(:computer_move(player, link)) => {
        expect is_computers_turn and player == mover
        expect plain.verdict(game.position.after(link)) == verdict
        move = link
      }
      some(:hint(link)) => {
        expect not is_computers_turn
        expect line == "{question_in(game)}Try {links.name(link)}. {in_words(verdict)}"
        expect plain.verdict(game.position.after(link)) == verdict
        move = tries.remove(0)
      }
      else => {}
    }

    if move is some(link) and not links.has(game.position.colored(), link) { game.play(link) }
  }

  expect_true_ending(output, game)
  expect_true_ending(run_command("solve {options_for(rules)} {spelled(game.moves)}").stdout, game)
  game
}

test "all that's printed in a game is true" (size: u8, computer: Computer, seed: u64)
    with scenarios {
  var rng = random.new(seed)
  drawn = links.names(random_rules(2 + size % 4, edit rng).figure.shape)
  with_tool(() => {
    _ = expect_true_game(rules_for(2 + size % 4, drawn), computer, edit rng)
  })
}

// Few random games end in a win for Red, so these make sure that some do.
test "all that's printed is true when Blue completes the figure" with scenarios {
  var rng = random.new(1)
  with_tool(() => {
    games = List.filled_by(10, _ => expect_true_game(rules_for(5, "AB,BC,CD"), :red, edit rng))
    expect games.any(game => game.ending is some(:loss(:blue, _)))
  })
}
