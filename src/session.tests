import ./samples { game_after, spelled }

// Returns the moves that were taken back.
fn undone(moves: Str, computer: Computer, digits: Str?) -> Text? {
  var game = game_after(6, "triangle", moves)
  spelled(try undo(edit game, computer, digits?.bytes))
}

test undone {
  "AB CD EF", :neither, none                    => "EF"
  "AB CD EF", :blue, none                       => "EF"
  "AB CD EF", :red, none                        => "CD EF"
  "AB CD", :blue, none                          => "AB CD"
  "AB CD", :red, none                           => "CD"
  "AB", :red, none                              => none
  "", :blue, none                               => none
  "", :neither, none                            => none
  "EF CD AB", :red, "1"                         => "EF CD AB"
  "AB CD EF", :blue, "3"                        => "EF"
  "AB CD EF", :blue, "000000000000000000000002" => "CD EF"
}

test "undo takes only the digits of a move that was played" {
  digits = each("0", "4", "-1", "+1", " 1", "1 2", "1x", "1.0", "AB", "18446744073709551617")
  expect undone("AB CD EF", :neither, digits) is none
}
