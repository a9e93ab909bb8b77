// Tests that a position always gets the same link from `play` and `solve`, whatever came before.
import random
import server/scenarios { CommandResult, run_command }
import /src/game { Game }
import /src/links { Link }
import /src/main { options, options_for, prefer_option, with_tool }
import /src/minimax { Minimax }
import /src/samples { random_opening, random_rules, replay, rules_for, shuffled_links, spelled }
import /src/session { Computer }
import ./transcript { computer_moves_in, events_in, last_question, line_starting }

test "a move that's tried again after an undo gets the same reply" with scenarios {
  with_tool(() => {
    output = run_command("play -d 7 -f square", input: "AC\nundo\nAC\n").stdout
    [first, second] = computer_moves_in(output) else panic("not two replies")
    expect first == second
  })
}

test "a hint and a reply are repeated after an undo" with scenarios {
  expected = """
    Avoid the square (AB AD BC CD) on 7 dots.
    With perfect play, Red wins.
    Type a link such as AB, or hint, undo, review or quit.

       A  B  C  D  E  F  G
    A     .  .  b  .  r  b
    B  .     .  .  .  b  .
    C  .  .     b  .  r  .
    D  b  .  b     r  .  r
    E  .  .  .  r     b  r
    F  r  b  r  .  b     .
    G  b  .  .  r  r  .

    Red's move: Try AC. With perfect play, Red wins.
    Red's move: Blue colors AC.

       A  B  C  D  E  F  G
    A     .  b  b  .  r  b
    B  .     .  .  r  b  .
    C  b  .     b  .  r  .
    D  b  .  b     r  .  r
    E  .  r  .  r     b  r
    F  r  b  r  .  b     .
    G  b  .  .  r  r  .

    Red's move: Took back BE AC.

       A  B  C  D  E  F  G
    A     .  .  b  .  r  b
    B  .     .  .  .  b  .
    C  .  .     b  .  r  .
    D  b  .  b     r  .  r
    E  .  .  .  r     b  r
    F  r  b  r  .  b     .
    G  b  .  .  r  r  .

    Red's move: Try AC. With perfect play, Red wins.
    Red's move: Blue colors AC.

       A  B  C  D  E  F  G
    A     .  b  b  .  r  b
    B  .     .  .  r  b  .
    C  b  .     b  .  r  .
    D  b  .  b     r  .  r
    E  .  r  .  r     b  r
    F  r  b  r  .  b     .
    G  b  .  .  r  r  .

    Red's move: The game wasn't finished.

    """
  input = "hint\nBE\nundo\nhint\nBE\nquit\n"
  with_tool(() => {
    expect run_command("play -d 7 -f square EG BF CF AG AF CD DE AD DG EF", input: input)
      == CommandResult { stdout: expected }
  })
}

// On six dots, the computer often has several equally good moves.
test "reviews and refused undos don't even change the computer's choices" (seed: u64)
    with scenarios {
  var rng = random.new(seed)
  typed = shuffled_links(6, edit rng).map(link => links.name(link))
  with_tool(() => {
    replies = ["\n", "\nreview\nundo 16\n"].map(between => {
      computer_moves_in(run_command("play", input: typed.join(between)).stdout)
    })

    expect not replies[0].is_empty() and replies[0] == replies[1]
  })
}

// The same moves are typed with no list, so only trying the list could make the hints differ.
test "hints don't follow the list" (seed: u64) with scenarios {
  var rng = random.new(seed)
  preferred = shuffled_links(6, edit rng)
  opening = spelled(random_opening(rules_for(6, "triangle"), 14, edit rng))
  with_tool(() => {
    listed = run_command("play {prefer_option(preferred)} {opening}", input: "hint\n").stdout
    [:computer_move(:blue, reply), ..] = events_in(listed) else panic("no reply: {listed}")
    typed = run_command("play -c neither {opening}", input: "{links.name(reply)}\nhint\n").stdout
    expect line_starting(listed, "Red's move: Try") == line_starting(typed, "Red's move: Try")
  })
}

// All of the moves that would give something up are listed, so the computer tries each in vain.
test "when the list has nothing for it, the computer chooses as it does without one" (seed: u64)
    with scenarios {
  var rng = random.new(seed)
  rules = rules_for(6, "triangle")
  game = replay(rules, random_opening(rules, 6 + rng.below(7), edit rng))
  var plain = Minimax { rules }
  useless = links.list(links.among(6)).filter(link => plain.preferred_move(game, [link]) is none)
  arguments = "-c {game.position.mover().name} {spelled(game.moves)}"
  with_tool(() => {
    expect run_command("play -p '{spelled(useless)}' {arguments}", input: "hint\n")
      == run_command("play {arguments}", input: "hint\n")
  })
}

// The list has just the links that the computer would have played anyway.
test "a list doesn't change the move or the hint that comes after it" with scenarios {
  (figure, input) = each(("triangle", "BE\nCE\nDF\n"), ("square", "CG\nhint\n"))
  with_tool(() => {
    play = "play {options(7, figure)} -c red"
    output = run_command(play, input: input).stdout
    events = events_in(output)
    expect events.size == input.lines().size + 1
    listed = computer_moves_in(output).first_items(events.size - 1)
    expect events_in(run_command("{play} {prefer_option(listed)}", input: input).stdout) == events
  })
}

// Asks `solve` about the position, with each player's moves in another order, and the figure drawn
// with other letters.
fn expect_solves_link(link: Link, game: Game, edit rng: random.Rng) {
  var red = links.list(game.position.red), blue = links.list(game.position.blue)
  rng.shuffle(edit red)
  rng.shuffle(edit blue)
  moves =
    List.filled_by(game.moves.size, at => if at % 2 == 0 { red[at / 2] } else { blue[at / 2] })
  drawing = links.names(rng.choice(game.rules.copies) else panic("the figure fits"))
  command = ["solve", "solve -e"][rng.below(2)]
  output = run_command("{command} {options(game.rules.dots, drawing)} {spelled(moves)}").stdout
  expect line_starting(output, "A best move: ") == "A best move: {links.name(link)}"
}

// Follows what `play` printed between two questions, and checks each link that it chose itself.
fn expect_chosen_links(answer: Str, edit game: Game, preferred: [Link], edit rng: random.Rng) {
  for event in events_in(answer) {
    match event {
      :took_back(taken) => game = replay(game.rules, game.moves[..game.moves.size - taken.size])
      :hint(link) => expect_solves_link(link, game, edit rng)
      :computer_move(_, link) => {
        if not preferred.has(link) { expect_solves_link(link, game, edit rng) }
        game.play(link)
      }
    }
  }
}

test "whatever came before, each hint and each of the computer's own moves is solve's" (
  size: u8,
  computer: Computer,
  seed: u64,
) with scenarios {
  set_time_limit(120s)
  var rng = random.new(seed)
  rules = random_rules(5 + size % 3, edit rng)
  var preferred = shuffled_links(rules.dots, edit rng)
  link_count = preferred.size
  preferred.truncate(rng.below(5))
  start = random_opening(rules, link_count - rng.below(6), edit rng)
  typed = List.filled_by(10, _ => {
    link = links.name(rng.below(link_count))
    [link, link, link, "hint", "hint", "undo", "undo {rng.below(6)}", "review"][rng.below(8)]
  })

  arguments = "{prefer_option(preferred)} -c {computer} {options_for(rules)} {spelled(start)}"
  with_tool(() => {
    played = run_command("play {arguments}", input: typed.join("\n"))
    expect played.exit_code == 0
    var game = replay(rules, start)
    output = played.stdout.replace(last_question, "move: ")
    for at, answer in output.split_text("move: ").list() {
      if typed.get(at - 1) is some(line) and links.parse(line) is some(link) {
        if game.ending is none and not game.moves.has(link) { game.play(link) }
      }

      expect_chosen_links(answer, edit game, preferred, edit rng)
    }
  })
}
