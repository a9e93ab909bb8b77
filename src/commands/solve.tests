// Tests of `avoid solve`.
import random
import server/scenarios { CommandResult, run_command }
import /src/links { Links }
import /src/main { midgame, options_for, with_tool }
import /src/minimax { Minimax }
import /src/samples { link_named, links_named, random_opening, random_rules, replay, spelled }
import ./transcript { in_words, line_starting }

test "it reports the winner" with scenarios {
  with_tool(() => {
    expect run_command("solve").stdout.contains("Red to move. With perfect play, Blue wins.\n")
    expect run_command("solve --dots 5 AB").stdout
      .contains("Blue to move. With perfect play, it's a draw.\n")
    expect run_command("-d 4 -f AB,BC solve").stdout
      .starts_with("Avoid the figure (AB BC) on 4 dots.\n")
  })
}

test "it can give every move's verdict" with scenarios {
  with_tool(() => {
    // BC completes Red's triangle. After BD, Blue's last link is BC, which completes nothing.
    expect run_command("solve -e -d 4 AB AD AC CD").stdout
      .contains("A best move: BD\nMoves that draw: BD\nMoves that lose: BC\nPositions")

    // Blue has two links of the triangle BCD. If Red takes AD, Blue has to complete it.
    expect run_command("solve -e -d 4 AB BC AC CD").stdout
      .contains("A best move: AD\nMoves that win: AD\nMoves that draw: BD\nPositions")
  })
}

test "a position that needs no search leaves the table empty" with scenarios {
  expected = """
    Avoid the triangle (AB AC BC) on 4 dots.

       A  B  C  D
    A     r  r  .
    B  r     b  .
    C  r  b     b
    D  .  .  b

    Key: 00000030000018
    Red to move. With perfect play, Red wins.
    A best move: AD
    Moves that win: AD
    Moves that draw: BD
    Positions in the table: 0

    """
  with_tool(() => {
    expect run_command("solve -e -d 4 -f triangle AB BC AC CD")
      == CommandResult { stdout: expected }
  })
}

test "on eight dots, it finds the only winning move and counts its table" with scenarios {
  expected = """
    Avoid the square (AB AD BC CD) on 8 dots.

       A  B  C  D  E  F  G  H
    A     r  r  r  .  .  .  .
    B  r     r  .  .  .  .  b
    C  r  r     .  b  b  .  b
    D  r  .  .     r  .  r  .
    E  .  .  b  r     .  .  .
    F  .  .  b  .  .     .  b
    G  .  .  .  r  .  .     .
    H  .  b  b  .  .  b  .

    Key: 0000057414c008
    Blue to move. With perfect play, Blue wins.
    A best move: DH
    Moves that win: DH
    Moves that lose: AE AF AG AH BD BE BF BG CD CG DF EF EG EH FG GH
    Positions in the table: 250

    """
  with_tool(() => {
    expect run_command("solve -e -d 8 -f square DE FH DG CH AB CF AD BH AC CE BC")
      == CommandResult { stdout: expected }
  })
}

test "a lost game shows the completed figure" with scenarios {
  expected = """
    Avoid the triangle (AB AC BC) on 4 dots.

       A  B  C  D
    A     b  b  .
    B  b    [r][r]
    C  b [r]   [r]
    D  . [r][r]

    Key: 00000030000034
    Red completed the triangle BC BD CD and loses. Blue wins.

    """
  with_tool(() => {
    expect run_command("solve -d 4 BC AB CD AC db") == CommandResult { stdout: expected }
  })
}

test "a lost game has no moves to list" with scenarios {
  expected = """
    Avoid the square (AB AD BC CD) on 6 dots.

       A  B  C  D  E  F
    A    [r] r [r] b  .
    B [r]   [r] .  b  .
    C  r [r]   [r] b  .
    D [r] . [r]    .  .
    E  b  b  b  .     b
    F  .  .  .  .  b

    Key: 000004b0001834
    Red completed the square AB AD BC CD and loses. Blue wins.

    """
  with_tool(() => {
    expect run_command("solve -e -d 6 -f square AB AE BC BE AC CE CD EF AD")
      == CommandResult { stdout: expected }
  })
}

test "the key is the same under other names, and differs for another position" with scenarios {
  with_tool(() => {
    keys = ["AB BC CD", "FE AF AC", "AB CD BC"].map(
      moves => line_starting(run_command("solve {moves}").stdout, "Key")
    )
    expect keys[0] == keys[1] and keys[0] != keys[2]
  })
}

test "solve prints a plain search's verdicts for either player" (size: u8, seed: u64)
    with scenarios {
  var rng = random.new(seed)
  rules = random_rules(3 + size % 4, edit rng)
  moves = random_opening(rules, 1 + rng.below(9), edit rng)
  game = replay(rules, moves)
  with_tool(() => {
    output = run_command("solve -e {options_for(rules)} {spelled(moves)}").stdout
    var plain = Minimax { rules }, expected = Map<Text, Links>()
    (mover, verdict) = (game.position.mover(), plain.verdict(game.position))
    expect output.contains("\n{mover.title} to move. {in_words(verdict)}\n")
    best = link_named(line_starting(output, "A best move: ").trim_prefix("A best move: "))
    expect plain.verdict(game.position.after(best)) == verdict

    for link in links.list(rules.free_links(game.position)) {
      outcome = match plain.verdict(game.position.after(link)) {
        :win_for(winner) => if winner == mover { "win" } else { "lose" }
        :draw => "draw"
      }

      expected.get_or_insert("Moves that {outcome}", 0) |= links.only(link)
    }

    listed = output.lines().filter(line => line.starts_with("Moves that ")).map(line => {
      (heading, names) = line.cut(':')
      (Text(heading), links_named(names else panic("no colon")))
    })

    expect listed.size == expected.size and Map.of_pairs(listed) == expected
  })
}

test "the printed verdict of every move is a plain search's" with scenarios {
  set_time_limit(120s)
  var rng = random.new(4)
  (game, arguments) = midgame(each("triangle", "diamond"), edit rng)
  with_tool(() => {
    var plain = Minimax { rules: game.rules }
    output = run_command("solve -e {arguments}").stdout
    for link in links.list(game.rules.free_links(game.position)) {
      outcome = match plain.verdict(game.position.after(link)) {
        :win_for(:blue) => "win"
        :win_for(:red) => "lose"
        :draw => "draw"
      }

      expect line_starting(output, "Moves that {outcome}").contains(links.name(link))
    }
  })
}
