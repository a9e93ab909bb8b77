import ./samples { game_after, link_named, links_named }

test "the first to complete the figure loses" {
  expect game_after(5, "triangle", "AB AD BC AE AC").ending == :loss(:red, links_named("AB BC AC"))
  expect game_after(5, "triangle", "AB AD BC AE CD DE").ending
    == :loss(:blue, links_named("AD AE DE"))
}

test "a figure in two colors doesn't count" {
  expect game_after(4, "triangle", "AB BC AC").ending is none
}

test "a loop is complete even if other links cross it" {
  expect game_after(6, "square", "AB AE BC BE AC CE CD EF AD").ending
    == :loss(:red, links_named("AB BC CD AD"))
}

test "a full board is a draw, unless its last link completes the figure" {
  expect game_after(3, "triangle", "AB BC AC").ending == :draw
  expect game_after(3, "AB,BC", "AB BC AC").ending == :loss(:red, links_named("AB AC"))
}

test "a move that isn't allowed is refused" {
  var game = game_after(4, "triangle", "AB"), over = game_after(4, "AB", "CD")
  expect game.play(link_named("BA")) fails :already_colored
  expect game.play(link_named("AE")) fails :off_the_board
  expect over.play(link_named("AB")) fails :game_over
}

test "a game remembers its moves in order, and not those that were refused" {
  var game = game_after(4, "triangle", "CD AB")
  expect game.play(link_named("AB")) fails :already_colored
  expect game.after(link_named("AC")).moves == ["CD", "AB", "AC"].map(word => link_named(word))
  expect game.moves.size == 2
}

test "taking back a move takes back the later ones, and reopens a finished game" {
  var game = game_after(5, "triangle", "AB AD BC AE AC")
  expect game.take_back(each(-1, 0, 6)) is none
  expect game == game_after(5, "triangle", "AB AD BC AE AC")
  expect game.take_back(4) == ["AE", "AC"].map(word => link_named(word))
  expect game == game_after(5, "triangle", "AB AD BC")
}

test "a figure has to fit on the board" {
  square = Figure.parse("square") else panic("not a figure")
  expect Rules.of(3, square) is none and Rules.of(4, square) is not none
}
