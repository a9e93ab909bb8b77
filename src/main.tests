// These tests run the real main on a simulated machine.
import random
import server/scenarios { CommandResult, run_command }
import ./links { DotCount }
import ./minimax { Minimax }
import ./samples { random_opening, random_rules, replay, rules_for, shuffled_links, spelled }
import ./commands/transcript { computer_moves_in, events_in, last_question, line_starting }

pub fn with_tool(scene: fn()) { scenarios.run(main, autostart: false, scene) }

pub fn options(dots: DotCount, figure: Str) -> Text { "-d {dots} -f '{figure}'" }

// It gives the figure by its links, even if it has a name.
pub fn options_for(rules: Rules) -> Text { options(rules.dots, links.names(rules.figure.shape)) }

// An empty list is given by leaving the option out.
pub fn prefer_option(preferred: [Link]) -> Text {
  if preferred.is_empty() { "" } else { "-p '{spelled(preferred)}'" }
}

test "it lists the named figures" with scenarios {
  with_tool(() => {
    listed = run_command("figures").stdout
    expect line_starting(listed, "square") == "square       AB BC CD DA        a loop of four links"
  })
}

test "it prints the help of the command that was given" with scenarios {
  (arguments, usage) = each(
    ("--help", "avoid [options] COMMAND"),
    ("play -h", "avoid play [options] [MOVES...]"),
    ("review -h", "avoid review [options] [MOVES...]"),
  )
  with_tool(() => {
    helped = run_command(arguments)
    expect helped.exit_code == 0 and helped.stderr == ""
    expect helped.stdout.starts_with("usage: {usage}\n") and helped.stdout.ends_with("--help\n")
  })
}

test "a game that can't be set up is refused" with scenarios {
  command = each("solve", "review")
  (arguments, message) = each(
    ("-d 3 -f square", "the square needs more than 3 dots"),
    (
      "-f circle",
      "--figure has to be a name that `avoid figures` lists, or different links such as AB,BC,CA",
    ),
    ("AB AA", "move 2 (AA): a link is two different dots, such as AB"),
    ("AB ba", "move 2 (ba): that link is already colored"),
    ("AG", "move 1 (AG): that link isn't on this board"),
    ("-f AB AB CD", "move 2 (CD): the game is already over"),
    ("-d 4 AB CD AC BD BC AD", "move 6 (AD): the game is already over"),
  )
  with_tool(() => {
    expect run_command("{command} {arguments}")
      == CommandResult { exit_code: 2, stderr: "avoid: {message}\n" }
  })
}

test "a board has from 2 to 8 dots" with scenarios {
  (command, dots) = (each("solve", "review"), each(1, 9))
  with_tool(() => {
    refused = run_command("{command} --dots {dots}")
    expect refused == CommandResult {
      exit_code: 2,
      stderr: "avoid: --dots: has to be from 2 to 8 (see --help)\n",
    }
  })
}

// Returns a game with 16 free links, so that it needs a layer, and the arguments that set it up.
pub fn midgame(figure: Str, edit rng: random.Rng) -> (Game, Text) {
  rules = rules_for(7, figure)
  moves = random_opening(rules, 16, edit rng)
  (replay(rules, moves), "{options(7, figure)} {spelled(moves)}")
}

test "links are in color on a terminal, unless NO_COLOR is set" with scenarios {
  with_tool(() => {
    expect run_command("solve -d 3 AB AC", has_terminal: true).stdout
      .contains("A     \u{1b}[1;31mr\u{1b}[0m  \u{1b}[1;34mb\u{1b}[0m")
    expect run_command("review -d 3 AB AC", has_terminal: true).stdout
      .contains("A     \u{1b}[1;31mr\u{1b}[0m  \u{1b}[1;34mb\u{1b}[0m")
    expect run_command("NO_COLOR=1 solve -d 3 AB AC", has_terminal: true).stdout
      .contains("A     r  b")
  })
}

// On six dots, the computer often has several equally good moves.
test "reviews and refused undos don't even change the computer's choices" (seed: u64)
    with scenarios {
  var rng = random.new(seed)
  typed = shuffled_links(6, edit rng).map(link => links.name(link))
  with_tool(() => {
    replies = ["\n", "\nreview\nundo 16\n"].map(between => {
      computer_moves_in(run_command("play", input: typed.join(between)).stdout)
    })

    expect not replies[0].is_empty() and replies[0] == replies[1]
  })
}

test "another option that's given twice keeps its last value" with scenarios {
  with_tool(() => {
    expect run_command("play -d 4 -d 5 -f path -f claw -c red -c both -p DE")
      == run_command("play -d 5 -f claw -c both -p DE")
  })
}

// The same moves are typed with no list, so only trying the list could make the hints differ.
test "hints don't follow the list" (seed: u64) with scenarios {
  var rng = random.new(seed)
  preferred = shuffled_links(6, edit rng)
  opening = spelled(random_opening(rules_for(6, "triangle"), 14, edit rng))
  with_tool(() => {
    listed = run_command("play {prefer_option(preferred)} {opening}", input: "hint\n").stdout
    [:computer_move(:blue, reply), ..] = events_in(listed) else panic("no reply: {listed}")
    typed = run_command("play -c neither {opening}", input: "{links.name(reply)}\nhint\n").stdout
    expect line_starting(listed, "Red's move: Try") == line_starting(typed, "Red's move: Try")
  })
}

// All of the moves that would give something up are listed, so the computer tries each in vain.
test "when the list has nothing for it, the computer chooses as it does without one" (seed: u64)
    with scenarios {
  var rng = random.new(seed)
  rules = rules_for(6, "triangle")
  game = replay(rules, random_opening(rules, 6 + rng.below(7), edit rng))
  var plain = Minimax { rules }
  useless = links.list(links.among(6)).filter(link => plain.preferred_move(game, [link]) is none)
  arguments = "-c {game.position.mover().name} {spelled(game.moves)}"
  with_tool(() => {
    expect run_command("play -p '{spelled(useless)}' {arguments}", input: "hint\n")
      == run_command("play {arguments}", input: "hint\n")
  })
}

// The list has just the links that the computer would have played anyway.
test "a list doesn't change the move or the hint that comes after it" with scenarios {
  (figure, input) = each(("triangle", "BE\nCE\nDF\n"), ("square", "CG\nhint\n"))
  with_tool(() => {
    play = "play {options(7, figure)} -c red"
    output = run_command(play, input: input).stdout
    events = events_in(output)
    expect events.size == input.lines().size + 1
    listed = computer_moves_in(output).first_items(events.size - 1)
    expect events_in(run_command("{play} {prefer_option(listed)}", input: input).stdout) == events
  })
}

test "a move that's tried again after an undo gets the same reply" with scenarios {
  with_tool(() => {
    output = run_command("play -d 7 -f square", input: "AC\nundo\nAC\n").stdout
    [first, second] = computer_moves_in(output) else panic("not two replies")
    expect first == second
  })
}

test "a hint and a reply are repeated after an undo" with scenarios {
  expected = """
    Avoid the square (AB AD BC CD) on 7 dots.
    With perfect play, Red wins.
    Type a link such as AB, or hint, undo, review or quit.

       A  B  C  D  E  F  G
    A     .  .  b  .  r  b
    B  .     .  .  .  b  .
    C  .  .     b  .  r  .
    D  b  .  b     r  .  r
    E  .  .  .  r     b  r
    F  r  b  r  .  b     .
    G  b  .  .  r  r  .

    Red's move: Try AC. With perfect play, Red wins.
    Red's move: Blue colors AC.

       A  B  C  D  E  F  G
    A     .  b  b  .  r  b
    B  .     .  .  r  b  .
    C  b  .     b  .  r  .
    D  b  .  b     r  .  r
    E  .  r  .  r     b  r
    F  r  b  r  .  b     .
    G  b  .  .  r  r  .

    Red's move: Took back BE AC.

       A  B  C  D  E  F  G
    A     .  .  b  .  r  b
    B  .     .  .  .  b  .
    C  .  .     b  .  r  .
    D  b  .  b     r  .  r
    E  .  .  .  r     b  r
    F  r  b  r  .  b     .
    G  b  .  .  r  r  .

    Red's move: Try AC. With perfect play, Red wins.
    Red's move: Blue colors AC.

       A  B  C  D  E  F  G
    A     .  b  b  .  r  b
    B  .     .  .  r  b  .
    C  b  .     b  .  r  .
    D  b  .  b     r  .  r
    E  .  r  .  r     b  r
    F  r  b  r  .  b     .
    G  b  .  .  r  r  .

    Red's move: The game wasn't finished.

    """
  input = "hint\nBE\nundo\nhint\nBE\nquit\n"
  with_tool(() => {
    expect run_command("play -d 7 -f square EG BF CF AG AF CD DE AD DG EF", input: input)
      == CommandResult { stdout: expected }
  })
}

// Asks `solve` about the position, with each player's moves in another order, and the figure drawn
// with other letters.
fn expect_solves_link(link: Link, game: Game, edit rng: random.Rng) {
  var red = links.list(game.position.red), blue = links.list(game.position.blue)
  rng.shuffle(edit red)
  rng.shuffle(edit blue)
  moves =
    List.filled_by(game.moves.size, at => if at % 2 == 0 { red[at / 2] } else { blue[at / 2] })
  drawing = links.names(rng.choice(game.rules.copies) else panic("the figure fits"))
  command = ["solve", "solve -e"][rng.below(2)]
  output = run_command("{command} {options(game.rules.dots, drawing)} {spelled(moves)}").stdout
  expect line_starting(output, "A best move: ") == "A best move: {links.name(link)}"
}

// Follows what `play` printed between two questions, and checks each link that it chose itself.
fn expect_chosen_links(answer: Str, edit game: Game, preferred: [Link], edit rng: random.Rng) {
  for event in events_in(answer) {
    match event {
      :took_back(taken) => game = replay(game.rules, game.moves[..game.moves.size - taken.size])
      :hint(link) => expect_solves_link(link, game, edit rng)
      :computer_move(_, link) => {
        if not preferred.has(link) { expect_solves_link(link, game, edit rng) }
        game.play(link)
      }
    }
  }
}

test "whatever came before, each hint and each of the computer's own moves is solve's" (
  size: u8,
  computer: Computer,
  seed: u64,
) with scenarios {
  set_time_limit(120s)
  var rng = random.new(seed)
  rules = random_rules(5 + size % 3, edit rng)
  var preferred = shuffled_links(rules.dots, edit rng)
  link_count = preferred.size
  preferred.truncate(rng.below(5))
  start = random_opening(rules, link_count - rng.below(6), edit rng)
  typed = List.filled_by(10, _ => {
    link = links.name(rng.below(link_count))
    [link, link, link, "hint", "hint", "undo", "undo {rng.below(6)}", "review"][rng.below(8)]
  })

  arguments = "{prefer_option(preferred)} -c {computer} {options_for(rules)} {spelled(start)}"
  with_tool(() => {
    played = run_command("play {arguments}", input: typed.join("\n"))
    expect played.exit_code == 0
    var game = replay(rules, start)
    output = played.stdout.replace(last_question, "move: ")
    for at, answer in output.split_text("move: ").list() {
      if typed.get(at - 1) is some(line) and links.parse(line) is some(link) {
        if game.ending is none and not game.moves.has(link) { game.play(link) }
      }

      expect_chosen_links(answer, edit game, preferred, edit rng)
    }
  })
}
