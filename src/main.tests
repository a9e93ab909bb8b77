// These tests run the real main on a simulated machine.
import server/scenarios { CommandResult, run_command }

fn with_tool(scene: fn()) { scenarios.run(main, autostart: false, scene) }

fn line_starting(output: Str, start: Str) -> Text {
  output.lines().first_where(line => line.starts_with(start)) else panic("no such line")
}

test "it reports the winner" with scenarios {
  with_tool(() => {
    expect run_command("solve").stdout.contains("Red to move. With perfect play, Blue wins.\n")
    expect run_command("solve --dots 5 AB").stdout
      .contains("Blue to move. With perfect play, it's a draw.\n")
    expect run_command("-d 4 -f AB,BC solve").stdout
      .starts_with("Avoid the figure (AB BC) on 4 dots.\n")
  })
}

test "a lost game shows the completed figure" with scenarios {
  expected = """
    Avoid the triangle (AB AC BC) on 4 dots.

       A  B  C  D
    A     b  b  .
    B  b    [r][r]
    C  b [r]   [r]
    D  . [r][r]

    Key: 00000030000034
    Red completed the triangle BC BD CD and loses. Blue wins.

    """
  with_tool(() => {
    expect run_command("solve -d 4 BC AB CD AC db") == CommandResult { stdout: expected }
  })
}

test "the key is the same under other names, and differs for another position" with scenarios {
  with_tool(() => {
    keys = ["AB BC CD", "FE AF AC", "AB CD BC"].map(
      moves => line_starting(run_command("solve {moves}").stdout, "Key")
    )
    expect keys[0] == keys[1] and keys[0] != keys[2]
  })
}

test "it lists the named figures" with scenarios {
  with_tool(() => {
    listed = run_command("figures").stdout
    expect line_starting(listed, "square") == "square       AB BC CD DA        a loop of four links"
  })
}

test "a game that can't be set up is refused" with scenarios {
  (arguments, message) = each(
    ("solve -d 3 -f square", "the square needs more than 3 dots"),
    (
      "solve -f circle",
      "--figure has to be a name that `avoid figures` lists, or different links such as AB,BC,CA",
    ),
    ("solve AB AA", "move 2 (AA): a link is two different dots, such as AB"),
    ("solve AB ba", "move 2 (ba): that link is already colored"),
    ("solve AG", "move 1 (AG): that link isn't on this board"),
    ("solve -f AB AB CD", "move 2 (CD): the game is already over"),
  )
  with_tool(() => {
    expect run_command(arguments) == CommandResult { exit_code: 2, stderr: "avoid: {message}\n" }
  })
}

test "a board has from 2 to 8 dots" with scenarios {
  dots = each(1, 9)
  with_tool(() => {
    refused = run_command("solve --dots {dots}")
    expect refused == CommandResult {
      exit_code: 2,
      stderr: "avoid: --dots: has to be from 2 to 8 (see --help)\n",
    }
  })
}
