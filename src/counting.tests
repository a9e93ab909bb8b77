// The solver's tests compare the results with a plain search. These show that counting has some.
import ./samples { game_after }

fn counted(dots: links.DotCount, figure: Str, moves: Str, goal: Goal) -> Bool? {
  game = game_after(dots, figure, moves)
  reaches(Outlook.of(game.rules, game.position), goal)
}

test "a figure with more links than a player has moves is a draw" {
  expect counted(5, "tetrahedron", "", :at_least_a_draw) == true
  expect counted(5, "tetrahedron", "", :win) == false
}

test "a full board is a draw" {
  expect counted(3, "triangle", "AB BC AC", :at_least_a_draw) == true
  expect counted(3, "triangle", "AB BC AC", :win) == false
}

test "a player with no safe link loses" {
  expect counted(3, "AB,BC", "AB", :win) == true
  expect counted(3, "AB,BC", "AB BC", :at_least_a_draw) == false
}

test "an open game isn't settled" { expect counted(6, "triangle", "AB", each(Goal.all)) is none }
