// Tests of how `--prefer` is read from the command line.
import random
import server/scenarios { CommandResult, run_command }
import /src/links
import /src/main { with_tool }
import /src/samples { shuffled_links, spelled }
import ./transcript { computer_moves_in }

test "only play takes a list, and its help shows it" with scenarios {
  with_tool(() => {
    refused = run_command("{each("solve", "review")} --prefer AB")
    expect refused.exit_code == 2 and refused.stdout == "" and refused.stderr.contains("--prefer")
    help = run_command("play --help").stdout
    expect help.contains("-p, --prefer LINKS") and not help.contains("repeat")
  })
}

test "the list is read in either order and case, and colored links are passed over" with scenarios {
  expected = """
    Avoid the triangle (AB AC BC) on 6 dots.
    With perfect play, Blue wins.
    Type a link such as AB, or hint, undo, review or quit.

       A  B  C  D  E  F
    A     r  .  .  .  .
    B  r     .  .  .  .
    C  .  .     .  .  b
    D  .  .  .     .  .
    E  .  .  .  .     .
    F  .  .  b  .  .

    Red's move: Blue colors CE.

       A  B  C  D  E  F
    A     r  .  .  .  .
    B  r     .  .  .  .
    C  .  .     .  b  b
    D  .  .  .     .  r
    E  .  .  b  .     .
    F  .  .  b  r  .

    Red's move:\u{20}
    The game wasn't finished.

    """
  with_tool(() => {
    expect run_command("play -p fd,BA,ec,AC AB CF", input: "DF\n")
      == CommandResult { stdout: expected }
  })
}

test "a list in quotes can have spaces" with scenarios {
  expected = """
    Avoid the triangle (AB AC BC) on 6 dots.
    With perfect play, Blue wins.
    Type a link such as AB, or hint, undo, review or quit.

       A  B  C  D  E  F
    A     .  .  .  .  .
    B  .     .  .  .  .
    C  .  .     .  .  .
    D  .  .  .     .  .
    E  .  .  .  .     .
    F  .  .  .  .  .

    Red's move: Blue colors CD.

       A  B  C  D  E  F
    A     r  .  .  .  .
    B  r     .  .  .  .
    C  .  .     b  .  .
    D  .  .  b     .  .
    E  .  .  .  .     .
    F  .  .  .  .  .

    Red's move: Blue colors AE.

       A  B  C  D  E  F
    A     r  r  .  b  .
    B  r     .  .  .  .
    C  r  .     b  .  .
    D  .  .  b     .  .
    E  b  .  .  .     .
    F  .  .  .  .  .

    Red's move: The game wasn't finished.

    """
  with_tool(() => {
    expect run_command("play -p 'CD DE AE'", input: "AB\nAC\nquit\n")
      == CommandResult { stdout: expected }
  })
}

test "a link after the list is a starting move" with scenarios {
  expected = """
    Avoid the triangle (AB AC BC) on 6 dots.
    With perfect play, Blue wins.
    Type a link such as AB, or hint, undo, review or quit.
    Blue colors CD.

       A  B  C  D  E  F
    A     .  .  .  .  .
    B  .     .  .  r  .
    C  .  .     b  .  .
    D  .  .  b     .  .
    E  .  r  .  .     .
    F  .  .  .  .  .

    Red's move: The game wasn't finished.

    """
  with_tool(() => {
    expect run_command("play -p CD BE", input: "quit\n") == CommandResult { stdout: expected }
  })
}

test "a bad list is refused, whoever plays" with scenarios {
  malformed = "has to be different links, such as CD,BE,AF"
  (arguments, problem) = each(
    ("-d 5 --prefer AB,EF", "has EF, which isn't on this board"),
    ("-c neither -p AB,CD,ba", malformed),
    ("-c neither -p GA", "has AG, which isn't on this board"),
    ("--prefer ''", malformed),
    ("-c both -p ,", malformed),
    ("-p AB,CC", malformed),
    ("-p triangle", malformed),
    ("-f AB -p AI AB", malformed),
  )
  with_tool(() => {
    expect run_command("play {arguments}")
      == CommandResult { exit_code: 2, stderr: "avoid: --prefer {problem}\n" }
  })
}

const one_list_only = "avoid: --prefer was given more than once: give one list, such as CD,BE,AF\n"

test "a second list is refused" with scenarios {
  arguments = each(
    "-p CD -p BE AB",
    "-c neither --prefer=CD AB -p CD",
    "-p '' -p CD",
    "-p CC -p BE",
    "-p CD -p AH",
  )
  with_tool(() => {
    expect run_command("play {arguments}") == CommandResult { exit_code: 2, stderr: one_list_only }
  })
}

// Nobody can lose here, so a computer that plays both colors colors its whole list, in order.
test "however links are given to --prefer, they're all followed or there's an error" (seed: u64)
    with scenarios {
  var rng = random.new(seed)
  var given = shuffled_links(5, edit rng).map(link => links.name(link))
  given.truncate(1 + rng.below(given.size))
  lists = given.chunks(1 + rng.below(given.size)).list()
  var arguments: List<Text> = ["-c both", "-d 5", "-f AB,AC,AD,BC,BD,CD"], at = 0
  for list in lists {
    spelling = ["-p ", "-p", "--prefer ", "--prefer="][rng.below(4)]
    separator = [",", " ", ", ", ",,"][rng.below(4)]
    at += rng.below(arguments.size - at + 1)
    arguments.insert(at, "{spelling}'{list.join(separator)}'")
    at += 1
  }

  with_tool(() => {
    if lists.size == 1 {
      played = computer_moves_in(run_command("play {arguments.join(" ")}").stdout)
      expect spelled(played.first_items(given.size)) == given.join(" ")
    } else {
      expect run_command("play {arguments.join(" ")}")
        == CommandResult { exit_code: 2, stderr: one_list_only }
    }
  })
}
