// Tests of `avoid review`.
import server/scenarios { CommandResult, run_command }
import /src/main { with_tool }

test "a review names each slip, and the moves that would have won" with scenarios {
  expected = """
    Avoid the triangle (AB AC BC) on 6 dots.
    With perfect play, Blue wins.
    1. Red AF: Blue wins.
    2. Blue DE: Blue wins.
    3. Red AB: Blue wins.
    4. Blue BF: Red wins. A slip: AC CD CE would have won.
    5. Red DF: Blue wins. A slip: AC CD CE would have won.
    6. Blue AE: Red wins. A slip: BD would have won.
    7. Red AC: Red wins.
    8. Blue BD: Red wins.
    9. Red CD: Red wins.
    10. Blue EF: Red wins.
    11. Red CE: Red wins.
    12. Blue CF: Red wins.
    13. Red BE: Red wins.
    14. Blue AD: Red wins.

       A  B  C  D  E  F
    A     r  r [b][b] r
    B  r     .  b  r  b
    C  r  .     r  r  b
    D [b] b  r    [b] r
    E [b] r  r [b]    b
    F  r  b  b  r  b

    Blue completed the triangle AD AE DE and loses. Red wins.
    Slips: Red 1, Blue 2. The last was move 6.

    """
  with_tool(() => {
    expect run_command("review AF DE AB BF DF AE AC BD CD EF CE CF BE AD")
      == CommandResult { stdout: expected }
  })
}

test "a review tells a lost draw from a lost win" with scenarios {
  expected = """
    Avoid the triangle (AB AC BC) on 5 dots.
    With perfect play, it's a draw.
    1. Red AB: it's a draw.
    2. Blue BE: it's a draw.
    3. Red CE: it's a draw.
    4. Blue AE: it's a draw.
    5. Red AC: it's a draw.
    6. Blue AD: it's a draw.
    7. Red DE: Blue wins. A slip: BD would have drawn.
    8. Blue CD: it's a draw. A slip: BD would have won.
    9. Red BD: it's a draw.
    10. Blue BC: it's a draw.

       A  B  C  D  E
    A     r  r  b  b
    B  r     b  r  b
    C  r  b     b  r
    D  b  r  b     r
    E  b  b  r  r

    Every link is colored, and nobody completed the triangle. It's a draw.
    Slips: Red 1, Blue 1. The last was move 8.

    """
  with_tool(() => {
    expect run_command("review --dots 5 ab EB CE AE AC AD DE CD BD BC")
      == CommandResult { stdout: expected }
  })
}

test "a player who is lost can't slip, but is shown the links that were still safe" with scenarios {
  expected = """
    Avoid the triangle (AB AC BC) on 6 dots.
    With perfect play, Blue wins.
    1. Red AB: Blue wins.
    2. Blue CD: Blue wins.
    3. Red AC: Blue wins.
    4. Blue AD: Blue wins.
    5. Red BC: Blue wins. Still safe: AE AF BD BE BF CE CF DE DF EF.

       A  B  C  D  E  F
    A    [r][r] b  .  .
    B [r]   [r] .  .  .
    C [r][r]    b  .  .
    D  b  .  b     .  .
    E  .  .  .  .     .
    F  .  .  .  .  .

    Red completed the triangle AB AC BC and loses. Blue wins.
    Nobody slipped.

    """
  with_tool(() => {
    expect run_command("review AB CD AC AD BC") == CommandResult { stdout: expected }
  })
}

test "an unfinished game on eight dots is reviewed" with scenarios {
  expected = """
    Avoid the square (AB AD BC CD) on 8 dots.
    With perfect play, Blue wins.
    1. Red AC: Blue wins.
    2. Blue EG: Blue wins.
    3. Red AF: Blue wins.
    4. Blue AG: Blue wins.
    5. Red BE: Blue wins.
    6. Blue DH: Blue wins.
    7. Red FH: Blue wins.
    8. Blue CF: Blue wins.
    9. Red DG: Blue wins.
    10. Blue EF: Blue wins.
    11. Red FG: Blue wins.
    12. Blue EH: Red wins. A slip: AB AD AE AH BC BD BF BG BH CD CE CH DF GH would have won.
    13. Red CD: Blue wins. A slip: BC would have won.
    14. Blue BD: Blue wins.

       A  B  C  D  E  F  G  H
    A     .  r  .  .  r  b  .
    B  .     .  b  r  .  .  .
    C  r  .     r  .  b  .  .
    D  .  b  r     .  .  r  b
    E  .  r  .  .     b  b  b
    F  r  .  b  .  b     r  r
    G  b  .  .  r  b  r     .
    H  .  .  .  b  b  r  .

    Red to move. With perfect play, Blue wins.
    Slips: Red 1, Blue 1. The last was move 13.

    """
  with_tool(() => {
    expect run_command("review -d 8 -f square AC EG AF AG BE DH FH CF DG EF FG EH CD BD")
      == CommandResult { stdout: expected }
  })
}

test "a review of no moves has just the empty board" with scenarios {
  expected = """
    Avoid the figure (AB) on 2 dots.
    With perfect play, Blue wins.

       A  B
    A     .
    B  .

    Red to move. With perfect play, Blue wins.
    Nobody slipped.

    """
  with_tool(() => {
    expect run_command("review -d 2 -f AB") == CommandResult { stdout: expected }
  })
}
