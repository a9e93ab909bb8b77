test "the players take turns, and Red starts" {
  start = Position {}
  expect start.mover() == :red and start.after(2).mover() == :blue
  expect start.after(2).after(0).after(3) == Position { red: 0b1100, blue: 0b0001 }
}
