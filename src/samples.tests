// Helpers that let a test write links and games as text.
import random
import ./figure { Figure, Named }
import ./game { Game, Rules }
import ./links { DotCount, Link, Links }
import ./position { Player, Position }

pub fn link_named(word: Str) -> Link { links.parse(word) else panic("not a link") }

pub fn links_named(text: Str) -> Links {
  var set: Links = 0
  for word in text.words() { set |= links.only(link_named(word)) }
  set
}

// Names the links in the order given.
pub fn spelled(moves: [Link]) -> Text { moves.map(link => links.name(link)).join(" ") }

pub fn shuffled_links(dots: DotCount, edit rng: random.Rng) -> List<Link> {
  var all = links.list(links.among(dots))
  rng.shuffle(edit all)
  all
}

pub fn rules_for(dots: DotCount, figure_text: Str) -> Rules {
  figure = Figure.parse(figure_text) else panic("not a figure")
  Rules.of(dots, figure) else panic("the figure doesn't fit")
}

pub fn game_after(dots: DotCount, figure_text: Str, moves: Str) -> Game {
  var game = Game.new(rules_for(dots, figure_text))
  for word in moves.words() { game.play(link_named(word)) }
  game
}

// Any figure that fits can come up. Most are named or have few links, since a figure with many is
// seldom completed.
pub fn random_rules(dots: DotCount, edit rng: random.Rng) -> Rules {
  named = rng.choice(Named.all) else panic("there are named figures")
  if rng.below(3) == 0 and Figure.parse(named.name) is some(figure) {
    if Rules.of(dots, figure) is some(rules) { return rules }
  }

  all = shuffled_links(dots, edit rng)
  most = rng.choice([6, dots + 1, all.size.ceil_div(2), all.size]) else panic("there are four")
  rules_for(dots, all.first_items(1 + rng.below(most)).map(link => links.name(link)).join(","))
}

// Returns the free links that wouldn't complete the figure for this player.
pub fn safe_links(rules: Rules, position: Position, player: Player) -> List<Link> {
  own = position.links_of(player)
  nearly_done = rules.copies.filter(placed => (placed & ~own).count_ones() <= 1)
  links.list(rules.free_links(position))
    .filter(link => not nearly_done.any(placed => links.is_within(placed, own | links.only(link))))
}

// Plays safe links at random, until only a few links are free or the mover has no safe one.
pub fn random_opening(rules: Rules, free_count: Int, edit rng: random.Rng) -> List<Link> {
  var game = Game.new(rules), moves = List<Link>()
  while rules.free_links(game.position).count_ones() > free_count {
    link = rng.choice(safe_links(game.rules, game.position, game.position.mover())) else break
    game.play(link)
    moves.push(link)
  }

  moves
}

pub fn replay(rules: Rules, moves: [Link]) -> Game {
  var game = Game.new(rules)
  for link in moves { game.play(link) }
  game
}

// Plays safe links for a while, and then any free ones. The game may not be finished.
pub fn random_game(rules: Rules, edit rng: random.Rng) -> Game {
  free_count = rng.below(1 + links.among(rules.dots).count_ones())
  var game = replay(rules, random_opening(rules, free_count, edit rng))
  while game.ending is none and rng.below(8) != 0 {
    game.play(rng.choice(links.list(rules.free_links(game.position))) else panic("it's not full"))
  }

  game
}
