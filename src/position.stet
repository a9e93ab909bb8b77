// A position, as two edge masks.
import ./links { Link, Links, max_links }

pub table Player | title: Str {
  red            | "Red"
  blue           | "Blue"
}

pub fn Player.other(self) -> Player {
  claim result != self

  if self is :red { :blue } else { :red }
}

pub data Position { red: Links = 0, blue: Links = 0 }
  where red & blue == 0 and (red | blue) >> max_links == 0

pub fn Position.colored(self) -> Links { @red | @blue }

pub fn Position.links_of(self, player: Player) -> Links {
  if player is :red { @red } else { @blue }
}

// Red moves first.
pub fn Position.mover(self) -> Player {
  if @colored().count_ones() % 2 == 0 { :red } else { :blue }
}

// The players have taken turns.
pub spec fn Position.is_in_turn(self) -> Bool {
  @red.count_ones() == (@colored().count_ones() + 1) / 2
}

// Returns the position after the player to move colors the link.
pub inline fn Position.after(self, link: Link) -> Position {
  require not links.has(@colored(), link)

  if @mover() is :red {
    Position { red: @red | links.only(link), blue: @blue }
  } else {
    Position { red: @red, blue: @blue | links.only(link) }
  }
}

// The position that these moves lead to from the empty board, ignoring any repeats.
pub spec fn after_moves(moves: [Link]) -> Position {
  last = moves.last() else return Position {}
  before = after_moves(moves[..moves.size - 1])
  if links.has(before.colored(), last) { before } else { before.after(last) }
}
