// Runs the real main on a simulated machine. The tests of `solve`, `play` and `review` are in
// commands/. These are of `figures`, the help, and what the commands have in common.
import random
import server/scenarios { CommandResult, run_command }
import ./links { DotCount }
import ./samples { random_opening, replay, rules_for, spelled }

pub fn with_tool(scene: fn()) { scenarios.run(main, autostart: false, scene) }

pub fn options(dots: DotCount, figure: Str) -> Text { "-d {dots} -f '{figure}'" }

// It gives the figure by its links, even if it has a name.
pub fn options_for(rules: Rules) -> Text { options(rules.dots, links.names(rules.figure.shape)) }

// An empty list is given by leaving the option out.
pub fn prefer_option(preferred: [Link]) -> Text {
  if preferred.is_empty() { "" } else { "-p '{spelled(preferred)}'" }
}

// Returns a game with 16 free links, so that it needs a layer, and the arguments that set it up.
pub fn midgame(figure: Str, edit rng: random.Rng) -> (Game, Text) {
  rules = rules_for(7, figure)
  moves = random_opening(rules, 16, edit rng)
  (replay(rules, moves), "{options(7, figure)} {spelled(moves)}")
}

test "it lists the named figures" with scenarios {
  expected = """
    triangle     AB BC CA           a loop of three links
    square       AB BC CD DA        a loop of four links
    pentagon     AB BC CD DE EA     a loop of five links
    hexagon      AB BC CD DE EF FA  a loop of six links
    path         AB BC CD           three links in a row
    claw         AB AC AD           three links from one dot
    diamond      AB BC CA BD CD     two triangles that share a link
    bowtie       AB BC CA CD DE EC  two triangles that share a dot
    tetrahedron  AB AC AD BC BD CD  four dots with all of their links

    """
  with_tool(() => {
    expect run_command("figures") == CommandResult { stdout: expected }
  })
}

test "it prints the help of the command that was given" with scenarios {
  (arguments, usage) = each(
    ("--help", "avoid [options] COMMAND"),
    ("play -h", "avoid play [options] [MOVES...]"),
    ("review -h", "avoid review [options] [MOVES...]"),
  )
  with_tool(() => {
    helped = run_command(arguments)
    expect helped.exit_code == 0 and helped.stderr == ""
    expect helped.stdout.starts_with("usage: {usage}\n") and helped.stdout.ends_with("--help\n")
  })
}

test "play's help lists its options" with scenarios {
  expected = """
    usage: avoid play [options] [MOVES...]
    play a game, from the start or after some moves, and type hint, undo, undo N, review or quit
      -d, --dots N         how many dots, from 2 to 8 (6 by default)
      -f, --figure FIGURE  a figure's name, or its links, as in AB,BC,CD,DA (triangle by default)
      -c, --computer NAME  which color the computer plays (one of red, blue, both, neither) (blue by default)
      -p, --prefer LINKS   links for the computer to try in order, as in CD,BE,AF; it still plays perfectly
      -h, --help

    """
  with_tool(() => {
    expect run_command("play --help") == CommandResult { stdout: expected }
  })
}

test "a game that can't be set up is refused" with scenarios {
  command = each("solve", "review")
  (arguments, message) = each(
    ("-d 3 -f square", "the square needs more than 3 dots"),
    ("-d 4 -f bowtie", "the bowtie needs more than 4 dots"),
    (
      "-f circle",
      "--figure has to be a name that `avoid figures` lists, or different links such as AB,BC,CA",
    ),
    ("AB AA", "move 2 (AA): a link is two different dots, such as AB"),
    ("AB ba", "move 2 (ba): that link is already colored"),
    ("AG", "move 1 (AG): that link isn't on this board"),
    ("-f AB AB CD", "move 2 (CD): the game is already over"),
    ("-d 4 AB CD AC BD BC AD", "move 6 (AD): the game is already over"),
  )
  with_tool(() => {
    expect run_command("{command} {arguments}")
      == CommandResult { exit_code: 2, stderr: "avoid: {message}\n" }
  })
}

test "a board has from 2 to 8 dots" with scenarios {
  (command, dots) = (each("solve", "review"), each(1, 9))
  with_tool(() => {
    refused = run_command("{command} --dots {dots}")
    expect refused == CommandResult {
      exit_code: 2,
      stderr: "avoid: --dots: has to be from 2 to 8 (see --help)\n",
    }
  })
}

test "links are in color on a terminal, unless NO_COLOR is set" with scenarios {
  with_tool(() => {
    expect run_command("solve -d 3 AB AC", has_terminal: true).stdout
      .contains("A     \u{1b}[1;31mr\u{1b}[0m  \u{1b}[1;34mb\u{1b}[0m")
    expect run_command("review -d 3 AB AC", has_terminal: true).stdout
      .contains("A     \u{1b}[1;31mr\u{1b}[0m  \u{1b}[1;34mb\u{1b}[0m")
    expect run_command("NO_COLOR=1 solve -d 3 AB AC", has_terminal: true).stdout
      .contains("A     r  b")
  })
}

test "an option other than --prefer that's given twice keeps its last value" with scenarios {
  with_tool(() => {
    expect run_command("play -d 4 -d 5 -f path -f claw -c red -c both -p DE")
      == run_command("play -d 5 -f claw -c both -p DE")
  })
}

test "a review uses the last board and the last figure that are given" with scenarios {
  expected = """
    Avoid the figure (EF GH) on 5 dots.
    With perfect play, Blue wins.
    1. Red AB: Blue wins.
    2. Blue AC: Red wins. A slip: CD CE DE would have won.
    3. Red CD: Blue wins. A slip: BC would have won.

       A  B  C  D  E
    A    [r] b  .  .
    B [r]    .  .  .
    C  b  .    [r] .
    D  .  . [r]    .
    E  .  .  .  .

    Red completed the figure AB CD and loses. Blue wins.
    Slips: Red 1, Blue 1. The last was move 3.

    """
  with_tool(() => {
    expect run_command("review -d 6 -d 5 -f square -f 'hg, FE' AB AC CD")
      == CommandResult { stdout: expected }
  })
}
