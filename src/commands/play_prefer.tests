// Tests of how the computer follows a `--prefer` list.
import server/scenarios { CommandResult, run_command }
import /src/main { with_tool }
import /src/position { Player }
import /src/samples { link_named }
import ./transcript { events_in }

test "the computer answers with the links on its list, in order" with scenarios {
  expected = """
    Avoid the triangle (AB AC BC) on 6 dots.
    With perfect play, Blue wins.
    Type a link such as AB, or hint, undo, review or quit.

       A  B  C  D  E  F
    A     .  .  .  .  .
    B  .     .  .  .  .
    C  .  .     .  .  .
    D  .  .  .     .  .
    E  .  .  .  .     .
    F  .  .  .  .  .

    Red's move: Blue colors CD.

       A  B  C  D  E  F
    A     r  .  .  .  .
    B  r     .  .  .  .
    C  .  .     b  .  .
    D  .  .  b     .  .
    E  .  .  .  .     .
    F  .  .  .  .  .

    Red's move: Blue colors BE.

       A  B  C  D  E  F
    A     r  r  .  .  .
    B  r     .  .  b  .
    C  r  .     b  .  .
    D  .  .  b     .  .
    E  .  b  .  .     .
    F  .  .  .  .  .

    Red's move: Blue colors AF.

       A  B  C  D  E  F
    A     r  r  r  .  b
    B  r     .  .  b  .
    C  r  .     b  .  .
    D  r  .  b     .  .
    E  .  b  .  .     .
    F  b  .  .  .  .

    Red's move: The game wasn't finished.

    """
  with_tool(() => {
    expect run_command("play --prefer CD,BE,AF", input: "AB\nAC\nAD\nquit\n")
      == CommandResult { stdout: expected }
  })
}

test "a listed link counts again once an undo has freed it" with scenarios {
  expected = """
    Avoid the triangle (AB AC BC) on 6 dots.
    With perfect play, Blue wins.
    Type a link such as AB, or hint, undo, review or quit.

       A  B  C  D  E  F
    A     .  .  .  .  .
    B  .     .  .  .  .
    C  .  .     .  .  .
    D  .  .  .     .  .
    E  .  .  .  .     .
    F  .  .  .  .  .

    Red's move: Blue colors DE.

       A  B  C  D  E  F
    A     r  .  .  .  .
    B  r     .  .  .  .
    C  .  .     .  .  .
    D  .  .  .     b  .
    E  .  .  .  b     .
    F  .  .  .  .  .

    Red's move: Avoid the triangle (AB AC BC) on 6 dots.
    With perfect play, Blue wins.
    1. Red AB: Blue wins.
    2. Blue DE: Blue wins.

       A  B  C  D  E  F
    A     r  .  .  .  .
    B  r     .  .  .  .
    C  .  .     .  .  .
    D  .  .  .     b  .
    E  .  .  .  b     .
    F  .  .  .  .  .

    Red to move. With perfect play, Blue wins.
    Nobody slipped.
    Red's move: Took back AB DE.

       A  B  C  D  E  F
    A     .  .  .  .  .
    B  .     .  .  .  .
    C  .  .     .  .  .
    D  .  .  .     .  .
    E  .  .  .  .     .
    F  .  .  .  .  .

    Red's move: Blue colors CD.

       A  B  C  D  E  F
    A     .  .  .  .  .
    B  .     .  .  .  .
    C  .  .     b  .  .
    D  .  .  b     r  .
    E  .  .  .  r     .
    F  .  .  .  .  .

    Red's move: Took back DE CD.

       A  B  C  D  E  F
    A     .  .  .  .  .
    B  .     .  .  .  .
    C  .  .     .  .  .
    D  .  .  .     .  .
    E  .  .  .  .     .
    F  .  .  .  .  .

    Red's move: Blue colors DE.

       A  B  C  D  E  F
    A     r  .  .  .  .
    B  r     .  .  .  .
    C  .  .     .  .  .
    D  .  .  .     b  .
    E  .  .  .  b     .
    F  .  .  .  .  .

    Red's move: The game wasn't finished.

    """
  with_tool(() => {
    expect run_command("play --prefer DE,CD", input: "AB\nreview\nundo\nDE\nundo 1\nAB\nquit\n")
      == CommandResult { stdout: expected }
  })
}

test "when the computer plays both colors, they share the list" with scenarios {
  expected = """
    Avoid the triangle (AB AC BC) on 5 dots.
    With perfect play, it's a draw.
    Red colors AB.
    Blue colors AC.
    Red colors BC.
    Blue colors BD.
    Red colors CD.
    Blue colors AD.
    Red colors DE.
    Blue colors BE.
    Red colors AE.
    Blue colors CE.

       A  B  C  D  E
    A     r  b  b  r
    B  r     r  b  b
    C  b  r     r  b
    D  b  b  r     r
    E  r  b  b  r

    Every link is colored, and nobody completed the triangle. It's a draw.

    """
  with_tool(() => {
    expect run_command("play -d 5 -c both --prefer AB,AC,BC,BD,CD,AD,DE,BE,AE,CE")
      == CommandResult { stdout: expected }
  })
}

test "when the list runs out, the computer chooses for itself" with scenarios {
  expected = """
    Avoid the triangle (AB AC BC) on 5 dots.
    With perfect play, it's a draw.
    Type a link such as AB, or hint, undo, review or quit.
    Red colors AE.

       A  B  C  D  E
    A     .  b  .  r
    B  .     r  b  .
    C  b  r     r  .
    D  .  b  r     .
    E  r  .  .  .

    Blue's move: Red colors CE.

       A  B  C  D  E
    A     .  b  b  r
    B  .     r  b  .
    C  b  r     r  r
    D  b  b  r     .
    E  r  .  r  .

    Blue's move: Red colors AB.

       A  B  C  D  E
    A     r  b  b  r
    B  r     r  b  b
    C  b  r     r  r
    D  b  b  r     .
    E  r  b  r  .

    Blue's move:\u{20}
       A  B  C  D  E
    A     r  b  b  r
    B  r     r [b][b]
    C  b  r     r  r
    D  b [b] r    [b]
    E  r [b] r [b]

    Blue completed the triangle BD BE DE and loses. Red wins.
    Undo, review or quit:\u{20}

    """
  with_tool(() => {
    expect run_command("play -d 5 -c red -p AE BC AC CD BD", input: "AD\nBE\nDE\n")
      == CommandResult { stdout: expected }
  })
}

test "the computer follows a list on eight dots" with scenarios {
  set_time_limit(120s)
  expected = """
    Avoid the square (AB AD BC CD) on 8 dots.
    With perfect play, Blue wins.
    Type a link such as AB, or hint, undo, review or quit.

       A  B  C  D  E  F  G  H
    A     .  .  .  .  .  .  .
    B  .     .  .  .  .  .  .
    C  .  .     .  .  .  .  .
    D  .  .  .     .  .  .  .
    E  .  .  .  .     .  .  .
    F  .  .  .  .  .     .  .
    G  .  .  .  .  .  .     .
    H  .  .  .  .  .  .  .

    Red's move: Blue colors DH.

       A  B  C  D  E  F  G  H
    A     .  .  .  .  .  .  .
    B  .     .  .  .  .  .  .
    C  .  .     .  .  .  .  .
    D  .  .  .     .  .  .  b
    E  .  .  .  .     r  .  .
    F  .  .  .  .  r     .  .
    G  .  .  .  .  .  .     .
    H  .  .  .  b  .  .  .

    Red's move: Blue colors CF.

       A  B  C  D  E  F  G  H
    A     .  .  .  .  .  .  .
    B  .     .  .  .  .  .  .
    C  .  .     r  .  b  .  .
    D  .  .  r     .  .  .  b
    E  .  .  .  .     r  .  .
    F  .  .  b  .  r     .  .
    G  .  .  .  .  .  .     .
    H  .  .  .  b  .  .  .

    Red's move: Blue colors BC.

       A  B  C  D  E  F  G  H
    A     .  .  .  .  .  .  .
    B  .     b  .  .  r  .  .
    C  .  b     r  .  b  .  .
    D  .  .  r     .  .  .  b
    E  .  .  .  .     r  .  .
    F  .  r  b  .  r     .  .
    G  .  .  .  .  .  .     .
    H  .  .  .  b  .  .  .

    Red's move: The game wasn't finished.

    """
  with_tool(() => {
    expect run_command("play -d 8 -f square --prefer DH,CF,BC", input: "EF\nCD\nBF\nquit\n")
      == CommandResult { stdout: expected }
  })
}

test "a computer that's lost passes over a listed link that completes the figure" with scenarios {
  expected = """
    Avoid the triangle (AB AC BC) on 6 dots.
    With perfect play, Blue wins.
    Type a link such as AB, or hint, undo, review or quit.
    Red colors EF.

       A  B  C  D  E  F
    A     r  r  b  .  .
    B  r     .  .  .  .
    C  r  .     b  .  .
    D  b  .  b     .  .
    E  .  .  .  .     r
    F  .  .  .  .  r

    Blue's move: The game wasn't finished.

    """
  with_tool(() => {
    expect run_command("play -c red -p BC,EF AB CD AC AD", input: "quit\n")
      == CommandResult { stdout: expected }
  })
}

test "a list can't make the computer give up a win or a draw, or lose before it has to"
    with scenarios {
  (arguments, player, reply) = each(
    ("-p BC,EF,CF AB CD AC", Player.blue, "CF"),
    ("-d 4 -p BD AB CD AC", Player.blue, "AD"),
    ("-c red -p BC,EF AB CD AC AD", Player.red, "EF"),
  )
  with_tool(() => {
    expect events_in(run_command("play {arguments}").stdout).first()
      == :computer_move(player, link_named(reply))
  })
}

test "a link that was passed over is played once it keeps the win" with scenarios {
  with_tool(() => {
    expect run_command("play -c both -p BC,EF AB CD AC").stdout
      .contains("Blue wins.\nBlue colors AD.\nRed colors EF.\nBlue colors BC.\n")
  })
}
