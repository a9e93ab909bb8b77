import ./samples { game_after }

// Blue wins this game, as the plain search in slow/perfect_play.stet finds.
fn ask(edit book: Book, moves: Str, goal: Goal) -> Bool? {
  game = game_after(7, "triangle", moves)
  var solved = Table.new()
  book.reaches(game.rules, game.position, goal, edit solved)
}

test "one layer answers for both players" {
  var book = Book.new(:one_position)
  expect ask(edit book, "", :at_least_a_draw) == false
  expect ask(edit book, "CG", :win) == true
  expect book.openings.size == 1
}

test "a late position is left to the search, unless a layer was kept for it" {
  scope = each(Scope.all)
  var book = Book.new(scope)
  late = "AB CD AC DE AD EF AE FG AF BC"
  expect ask(edit book, late, :win) is none

  _ = ask(edit book, "", :win)
  expect (ask(edit book, late, :win) is none) == (scope is not :whole_game)
}
