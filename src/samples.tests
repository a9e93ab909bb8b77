// Helpers that let a test write links and games as text.
import ./figure { Figure }
import ./game { Game, Rules }
import ./links { DotCount, Link, Links }

pub fn link_named(word: Str) -> Link { links.parse(word) else panic("not a link") }

pub fn links_named(text: Str) -> Links {
  var set: Links = 0
  for word in text.words() { set |= links.only(link_named(word)) }
  set
}

pub fn rules_for(dots: DotCount, figure_text: Str) -> Rules {
  figure = Figure.parse(figure_text) else panic("not a figure")
  Rules.of(dots, figure) else panic("the figure doesn't fit")
}

pub fn game_after(dots: DotCount, figure_text: Str, moves: Str) -> Game {
  var game = Game.new(rules_for(dots, figure_text))
  for word in moves.words() { game.play(link_named(word)) }
  game
}
