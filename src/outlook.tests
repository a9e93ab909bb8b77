import random
import ./game { Game }
import ./links { DotCount }
import ./samples { game_after, links_named, random_rules, safe_links }

test "two links of a triangle make the third unsafe, for their owner alone" {
  game = game_after(4, "triangle", "AB CD AC")
  outlook = Outlook.of(game.rules, game.position)
  expect outlook.waiter == Side { safe: links_named("AD BD"), moves_left: 1, hazards: [] }
  expect outlook.mover
    == Side { safe: links_named("AD BC BD"), moves_left: 2, hazards: [links_named("BC BD")] }
}

test "all through a game, the safe links are those that wouldn't lose" (dots: DotCount, seed: u64) {
  var rng = random.new(seed)
  var game = Game.new(random_rules(dots, edit rng))
  var outlook = Outlook.of(game.rules, game.position)
  while game.ending is none {
    mover = game.position.mover()
    safe = safe_links(game.rules, game.position, mover)
    for version in [outlook, Outlook.of(game.rules, game.position)] {
      expect version.position == game.position and links.list(version.mover.safe) == safe
      expect version.waiter.moves_left == 0
        or links.list(version.waiter.safe) == safe_links(game.rules, game.position, mover.other())
    }

    link = rng.choice(safe) else break
    game.play(link)
    var next = Outlook {}
    next.follow(outlook, link)
    outlook = next
  }
}
