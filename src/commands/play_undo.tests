// Tests of taking moves back in `avoid play`.
import random
import server/scenarios { CommandResult, run_command }
import /src/display
import /src/game { Rules }
import /src/links { Link }
import /src/main { options_for, prefer_option, with_tool }
import /src/minimax { Minimax }
import /src/samples {
  link_named, random_game, random_rules, replay, rules_for, shuffled_links, spelled,
}
import /src/session { Computer }
import ./transcript { event_in, question_in }

test "after an undo, the game goes on as it would from the moves that stand" with scenarios {
  with_tool(() => {
    output =
      run_command("play -d 5 -c neither AB CD", input: "AC\nundo 4\nUNDO 2\nhint\nCD\n").stdout
    expect output.contains("Blue's move: There's no such move to take back.\nBlue's move: Took")
    expect output.cut_text("Took back CD AC.\n").1
      == run_command("play -d 5 -c neither AB", input: "hint\nCD\n").stdout.cut_text("quit.\n").1
  })
}

test "two people can review a finished game, and take it all back" with scenarios {
  input = "undo 4\nundo x\nBD\nBC\nhint\nAD\nREVIEW\nundo\nUndo 1\nundo\n"
  expected = """
    Avoid the triangle (AB AC BC) on 4 dots.
    With perfect play, it's a draw.
    Type a link such as AB, or hint, undo, review or quit.

       A  B  C  D
    A     r  r  .
    B  r     .  .
    C  r  .     b
    D  .  .  b

    Blue's move: There's no such move to take back.
    Blue's move: There's no such move to take back.
    Blue's move:\u{20}
       A  B  C  D
    A     r  r  .
    B  r     .  b
    C  r  .     b
    D  .  b  b

    Red's move:\u{20}
       A  B  C  D
    A    [r][r] .
    B [r]   [r] b
    C [r][r]    b
    D  .  b  b

    Red completed the triangle AB AC BC and loses. Blue wins.
    Undo, review or quit: Undo, review or quit: Undo, review or quit: Avoid the triangle (AB AC BC) on 4 dots.
    With perfect play, it's a draw.
    1. Red AB: it's a draw.
    2. Blue CD: it's a draw.
    3. Red AC: it's a draw.
    4. Blue BD: Red wins. A slip: AD would have drawn.
    5. Red BC: Blue wins. A slip: AD would have won.

       A  B  C  D
    A    [r][r] .
    B [r]   [r] b
    C [r][r]    b
    D  .  b  b

    Red completed the triangle AB AC BC and loses. Blue wins.
    Slips: Red 1, Blue 1. The last was move 5.
    Undo, review or quit: Took back BC.

       A  B  C  D
    A     r  r  .
    B  r     .  b
    C  r  .     b
    D  .  b  b

    Red's move: Took back AB CD AC BD.

       A  B  C  D
    A     .  .  .
    B  .     .  .
    C  .  .     .
    D  .  .  .

    Red's move: There's no such move to take back.
    Red's move:\u{20}
    The game wasn't finished.

    """
  with_tool(() => {
    expect run_command("play -d 4 -c neither AB CD AC", input: input)
      == CommandResult { stdout: expected }
  })
}

test "undo takes back the computer's reply, and on its turn it moves again" with scenarios {
  input = "AC\nundo\nundo 10\nAC\nAD\nquit\n"
  expected = """
    Avoid the triangle (AB AC BC) on 6 dots.
    With perfect play, Red wins.
    Type a link such as AB, or hint, undo, review or quit.

       A  B  C  D  E  F
    A     b  .  .  r  b
    B  b     .  r  b  r
    C  .  .     r  b  b
    D  .  r  r     .  .
    E  r  b  b  .     r
    F  b  r  b  .  r

    Red's move: Blue colors DE.

       A  B  C  D  E  F
    A     b  r  .  r  b
    B  b     .  r  b  r
    C  r  .     r  b  b
    D  .  r  r     b  .
    E  r  b  b  b     r
    F  b  r  b  .  r

    Red's move: Took back AC DE.

       A  B  C  D  E  F
    A     b  .  .  r  b
    B  b     .  r  b  r
    C  .  .     r  b  b
    D  .  r  r     .  .
    E  r  b  b  .     r
    F  b  r  b  .  r

    Red's move: Took back CF.
    Blue colors DE.

       A  B  C  D  E  F
    A     b  .  .  r  b
    B  b     .  r  b  r
    C  .  .     r  b  .
    D  .  r  r     b  .
    E  r  b  b  b     r
    F  b  r  .  .  r

    Red's move: Blue colors CF.

       A  B  C  D  E  F
    A     b  r  .  r  b
    B  b     .  r  b  r
    C  r  .     r  b  b
    D  .  r  r     b  .
    E  r  b  b  b     r
    F  b  r  b  .  r

    Red's move:\u{20}
       A  B  C  D  E  F
    A     b [r][r] r  b
    B  b     .  r  b  r
    C [r] .    [r] b  b
    D [r] r [r]    b  .
    E  r  b  b  b     r
    F  b  r  b  .  r

    Red completed the triangle AC AD CD and loses. Blue wins.
    Undo, review or quit:\u{20}
    """
  with_tool(() => {
    expect run_command("play EF AF AE BE BF AB CD CE BD CF", input: input)
      == CommandResult { stdout: expected }
  })
}

test "undo alone doesn't take back a game that only the computer has moved in" with scenarios {
  input = "undo\nhelp\nAC\nundo\nBC\n"
  expected = """
    Avoid the figure (AB BC) on 3 dots.
    With perfect play, Blue wins.
    Type a link such as AB, or hint, undo, review or quit.

       A  B  C
    A     r  .
    B  r     .
    C  .  .

    Blue's move: There's no such move to take back.
    Blue's move: Type a link such as AB, or hint, undo, review or quit.
    Blue's move: Red colors BC.

       A  B  C
    A    [r] b
    B [r]   [r]
    C  b [r]

    Red completed the figure AB BC and loses. Blue wins.
    Undo, review or quit: Took back AC BC.

       A  B  C
    A     r  .
    B  r     .
    C  .  .

    Blue's move: Red colors AC.

       A  B  C
    A    [r][r]
    B [r]    b
    C [r] b

    Red completed the figure AB AC and loses. Blue wins.
    Undo, review or quit:\u{20}

    """
  with_tool(() => {
    expect run_command("play -d 3 -f AB,BC -c red AB", input: input)
      == CommandResult { stdout: expected }
  })
}

test "a game that its starting moves end can be reopened, unless the computer plays both colors"
    with scenarios {
  ended = """
    Avoid the figure (AB) on 2 dots.

       A  B
    A    [r]
    B [r]

    Red completed the figure AB and loses. Blue wins.

    """
  reopened = """
    Undo, review or quit: There's no such move to take back.
    Undo, review or quit: Undo, review or quit: Took back AB.

       A  B
    A     .
    B  .

    Red's move: The game wasn't finished.

    """
  input = "undo 2\nundo1\nundo \nQUIT\n"
  with_tool(() => {
    expect run_command("play -d 2 -f AB AB", input: input)
      == CommandResult { stdout: ended + reopened }
    expect run_command("play -d 2 -f AB -c both AB", input: input)
      == CommandResult { stdout: ended }
  })
}

// Checks that the output goes on with this text, and moves past it.
fn expect_next(edit rest: Text, expected: Str) {
  expect rest.first_bytes(expected.size) == expected
  rest = Text(rest[expected.size..])
}

// Reads any move of the computer's, and then the grid. The move has to keep a plain search's
// verdict, and to be the list's if that has one.
fn expect_next_turn(
  edit rest: Text,
  edit moves: List<Link>,
  rules: Rules,
  computer: Computer,
  preferred: [Link],
) {
  var game = replay(rules, moves), plain = Minimax { rules }
  if game.ending is none and game.position.mover().name == computer.name {
    some(:computer_move(_, link)) = event_in(rest.cut('\n').0) else panic("no move: {rest}")
    expect_next(edit rest, "{game.position.mover().title} colors {links.name(link)}.\n")
    expect plain.verdict(game.position.after(link)) == plain.verdict(game.position)
    if plain.preferred_move(game, preferred) is some(listed) { expect link == listed }
    game.play(link)
    moves.push(link)
  }

  expect_next(edit rest, "\n{display.board(game, :plain)}\n")
  if game.ending is some(ending) {
    expect_next(edit rest, "{display.announcement(rules, ending)}\n")
  }
}

// The model is just the list of moves that stand.
fn expect_modeled_game(size: u8, side: u8, seed: u64, has_list: Bool) {
  var rng = random.new(seed), typed = List<Text>()
  rules = rules_for(3 + size % 3, links.names(random_rules(3 + size % 3, edit rng).figure.shape))
  computer = [Computer.red, :blue, :neither][side % 3]
  var moves = copy random_game(rules, edit rng).moves
  for _ in 0..30 {
    link = links.name(rng.below(links.among(rules.dots).count_ones()))
    typed.push([link, link, link, "undo", "undo {rng.below(12)}", "review"][rng.below(6)])
  }

  var preferred = shuffled_links(rules.dots, edit rng)
  preferred.truncate(if has_list { 1 + rng.below(preferred.size) } else { 0 })
  arguments = "{prefer_option(preferred)} -c {computer} {options_for(rules)} {spelled(moves)}"
  with_tool(() => {
    output = run_command("play {arguments}", input: typed.join("\n"))
    introduction = if replay(rules, moves).ending is none { "or quit.\n" } else { "dots.\n" }
    var rest = Text(output.stdout.cut_text(introduction).1 else panic("{output.stdout}"))
    expect_next_turn(edit rest, edit moves, rules, computer, preferred)
    for line in typed {
      game = replay(rules, moves)
      expect_next(edit rest, question_in(game))
      if line == "review" {
        expect_next(edit rest, run_command("review {options_for(rules)} {spelled(moves)}").stdout)
      } else if line.starts_with("undo") {
        numbers = List.filled_by(moves.size, index => index + 1)
        chosen = numbers.last_where(number => {
          color = if number % 2 == 1 { "red" } else { "blue" }
          line == "undo {number}" or (line == "undo" and color != computer.name)
        })

        if chosen is some(number) {
          expect_next(edit rest, "Took back {spelled(moves.split_off(number - 1))}.\n")
          expect_next_turn(edit rest, edit moves, rules, computer, preferred)
        } else {
          expect_next(edit rest, "There's no such move to take back.\n")
        }
      } else if game.ending is none and moves.has(link_named(line)) {
        expect_next(edit rest, "You can't color {line}: that link is already colored.\n")
      } else if game.ending is none {
        moves.push(link_named(line))
        expect_next_turn(edit rest, edit moves, rules, computer, preferred)
      }
    }

    last = replay(rules, moves)
    expect_next(edit rest, "{question_in(last)}\n")
    expect rest == if last.ending is none { "The game wasn't finished.\n" } else { "" }
    expect output.exit_code == 0
  })
}

test "a game with undos and reviews follows the moves that stand" (size: u8, side: u8, seed: u64)
    with scenarios {
  expect_modeled_game(size, side, seed, has_list: false)
}

test "with a list, each of the computer's moves depends only on the moves that stand" (
  size: u8,
  side: u8,
  seed: u64,
) with scenarios {
  expect_modeled_game(size, side, seed, has_list: true)
}
