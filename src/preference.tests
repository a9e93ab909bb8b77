import random
import ./links { DotCount }
import ./minimax { Minimax }
import ./samples { game_after, link_named, random_opening, random_rules, replay, rules_for }

fn chosen_in(game: Game, preferred: [Link]) -> Link? {
  var solver = Solver.new(game.rules, :whole_game)
  first_playable(preferred, game, edit solver)
}

fn chosen(dots: DotCount, moves: Str, listed: Str) -> Text? {
  preferred = listed.words().map(word => link_named(word))
  links.name(try chosen_in(game_after(dots, "triangle", moves), preferred))
}

test chosen {
  6, "AB", "CD BE"             => "CD"
  6, "AB", "BE CD"             => "BE"
  6, "AB", ""                  => none
  6, "AB CD AC", "AB CD BE"    => "BE"
  6, "AB CD AC", "AB CD"       => none

  // Blue wins, but not by BC or EF.
  6, "AB CD AC", "BC EF CF AD" => "CF"
  6, "AB CD AC", "BC EF"       => none

  // AD wins for Red, and BD only draws.
  4, "AB BC AC CD", "BD AD"    => "AD"

  // AD draws for Blue, and BD loses.
  4, "AB CD AC", "BD AD"       => "AD"

  // Red is lost, so any link will do that doesn't complete the triangle.
  6, "AB CD AC AD", "BC EF"    => "EF"
  6, "AB CD AC AD", "BC"       => none
}

test "a player with no safe link completes the figure by the first free one on the list" {
  game = game_after(4, "AB,BC", "AB CD")
  listed = each("AC", "AD", "BC", "BD")
  expect chosen_in(game, ["CD", listed, "AC"].map(word => link_named(word))) == link_named(listed)
}

// The list is every link in a random order, and each of its tails is tried.
fn expect_plain_choices(game: Game, edit rng: random.Rng) {
  var plain = Minimax { rules: game.rules }, preferred = links.list(links.among(game.rules.dots))
  rng.shuffle(edit preferred)
  for first in 0..preferred.size {
    expect chosen_in(game, preferred[first..]) == plain.preferred_move(game, preferred[first..])
  }
}

test "it chooses what a plain search does" (dots: DotCount, seed: u64) {
  set_time_limit(120s)
  var rng = random.new(seed)
  rules = random_rules(dots, edit rng)
  expect_plain_choices(replay(rules, random_opening(rules, 1 + rng.below(8), edit rng)), edit rng)
}

test "it chooses what a plain search does, when it uses layers" {
  set_time_limit(300s)
  var rng = random.new(2)
  rules = rules_for(7, each("square", "bowtie"))
  expect_plain_choices(replay(rules, random_opening(rules, 17, edit rng)), edit rng)
}
