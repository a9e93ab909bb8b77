import ./samples { game_after, links_named }

fn tried_first(moves: Str, choices: Str) -> Text {
  game = game_after(6, "triangle", moves)
  links.name(cheapest(links_named(choices), costs(Outlook.of(game.rules, game.position))))
}

test "a link that makes no other unsafe is tried first" {
  expect tried_first("AB EF", "AC BD CD") == "CD"
}

test "a link that the opponent can't use is kept for later" {
  expect tried_first("AB CD EF CE", "DE DF") == "DF"
}
