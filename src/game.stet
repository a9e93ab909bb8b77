// The referee: which moves are allowed, and how a game ends.
import ./figure { Figure }
import ./links { DotCount, Link, Links }
import ./perfect
import ./position { Player, Position, after_moves }

// What the math circle chose. `copies` has each set of links that makes the figure.
pub type Rules {
  pub readonly dots: DotCount,
  pub readonly figure: Figure,
  pub readonly copies: List<Links>,
} where every placed in copies { placed != 0 }
  claim @figure.has_copies(@dots, @copies)

// Returns none if the figure needs more dots.
pub fn Rules.of(dots: DotCount, figure: Figure) -> Rules? {
  claim if result is some(rules) { rules.dots == dots and rules.figure == figure }
  claim if result is none { figure.has_copies(dots, []) }

  copies = figure.copies(dots)
  if copies.is_empty() { none } else { Rules { dots, figure, copies } }
}

pub fn Rules.free_links(self, position: Position) -> Links {
  links.among(@dots) & ~position.colored()
}

pub spec fn Rules.has_figure(self, own: Links) -> Bool {
  opaque

  any placed in @copies { links.is_within(placed, own) }
}

fn Rules.first_copy_in(self, own: Links) -> Links? {
  at = try @copies.find_where(placed => links.is_within(placed, own))
  @copies[at]
}

pub type Ending = draw | loss(loser: Player, completed: Links)

pub table Refusal | reason: Str {
  game_over       | "the game is already over"
  off_the_board   | "that link isn't on this board"
  already_colored | "that link is already colored"
}

pub type Game {
  pub readonly rules: Rules,
  pub readonly moves: List<Link>,
  pub readonly position: Position,
  pub readonly ending: Ending?,
}
  claim perfect.is_on_board(@rules, @position) and @position.is_in_turn()
  claim @position == after_moves(@moves) and @moves.size == @position.colored().count_ones()

  // A loss comes with a whole figure, all of it in the loser's color.
  claim if @ending is some(:loss(loser, completed)) {
    @rules.copies.has(completed) and links.is_within(completed, @position.links_of(loser))
  }

  // The loser moved last, and which figure is shown depends only on the position.
  claim if @ending is some(:loss(loser, completed)) {
    loser != @position.mover() and @rules.first_copy_in(@position.links_of(loser)) == completed
  }

  // Nobody gets away with completing the figure.
  claim if @ending is not some(:loss(_, _)) {
    every placed in @rules.copies {
      not links.is_within(placed, @position.red) and not links.is_within(placed, @position.blue)
    }
  }

  // A game isn't drawn while links are left, and doesn't go on without them.
  claim if @ending is some(:draw) { @rules.free_links(@position) == 0 }
  claim if @ending is none { @rules.free_links(@position) != 0 }

// A game keeps no trace of how it came to have its moves, so it has none of an undo.
pub proof fn same_moves_make_same_game(first: Game, second: Game) {
  require identical(first.rules, second.rules), first.moves == second.moves

  claim identical(first, second)
}

pub fn Game.new(take rules: Rules) -> Game {
  Game { rules, moves: [], position: Position {}, ending: none }
}

// Colors a link for the player whose turn it is.
pub fn Game.play(edit self, link: Link) {
  spec before = old @position
  claim succeeds == (old @ending is none and links.has(@rules.free_links(before), link))
  claim if fails { identical(self, old self) }
  claim identical(@rules, old @rules)
  claim if succeeds { @moves == old @moves + [link] }

  // The mover gains that link, the other player's links stay as they were, and the turn passes.
  claim if succeeds {
    @position.links_of(before.mover()) == before.links_of(before.mover()) | links.only(link)
      and @position.links_of(before.mover().other()) == before.links_of(before.mover().other())
      and @position.mover() != before.mover()
  }

  // Only your own move can make you lose.
  claim if succeeds and @ending is some(:loss(loser, _)) { loser == before.mover() }

  if @ending is not none { fail Refusal.game_over }
  if not links.has(links.among(@rules.dots), link) { fail Refusal.off_the_board }
  if links.has(@position.colored(), link) { fail Refusal.already_colored }

  mover = @position.mover()
  proof perfect.turn_passes(@rules, @position, link)
  @moves.push(link)
  @position = @position.after(link)
  if @rules.first_copy_in(@position.links_of(mover)) is some(completed) {
    @ending = :loss(mover, completed)
  } else if @rules.free_links(@position) == 0 {
    @ending = :draw
  }
}

// Returns the game as it would be after a move that's known to be allowed.
pub fn Game.after(self, link: Link) -> Game {
  claim @ending is none and links.has(@rules.free_links(@position), link)
  claim identical(result.rules, @rules) and result.moves == @moves + [link]
  claim result.position == @position.after(link)

  var next = copy self
  next.play(link) catch refusal { panic("a move was wrongly refused: {refusal.reason}") }
  next
}

// Takes back the move with that number, counting from 1, and all later ones. Returns them in the
// order played, or none if there's no such move.
pub fn Game.take_back(edit self, number: Int) -> List<Link>? {
  claim (result is not none) == (1 <= number <= old @moves.size)
  claim if result is none { identical(self, old self) }
  claim if result is some(taken) { @moves.size == number - 1 and @moves + taken == old @moves }
  claim identical(@rules, old @rules)

  if number < 1 or number > @moves.size { return none }

  var earlier = Game.new(@rules)
  for at in 0..number - 1 { earlier = earlier.after(@moves[at]) }

  taken = copy @moves[number - 1..]
  self = earlier
  taken
}
