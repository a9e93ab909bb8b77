// What the search knows about a position: which links each player can color without losing, and
// which copies of the figure they still have to avoid.
import ./game { Rules }
import ./links { Link, Links }
import ./position { Position }

// `safe` has the free links that wouldn't complete the figure for this player.
//
// A hazard is the links, two or more, that the player still lacks of one copy of the figure. A copy
// is dropped once it can't make any more links unsafe: when the opponent has one of its links, when
// one is unsafe already, or when the player hasn't enough moves left. So the list soon gets short.
pub data Side { safe: Links = 0, moves_left: Int = 0, hazards: List<Links> = [] }

// The waiter is the player who isn't to move. `moves_left` supposes that the board gets filled.
pub data Outlook { position: Position = Position {}, mover: Side = Side {}, waiter: Side = Side {} }

// Nobody may have completed the figure yet.
pub fn Outlook.of(rules: Rules, position: Position) -> Outlook {
  free = rules.free_links(position)
  mover = position.mover()
  Outlook {
    position,
    mover: Side.of(rules, position.links_of(mover), free, free.count_ones().ceil_div(2)),
    waiter: Side.of(rules, position.links_of(mover.other()), free, free.count_ones() / 2),
  }
}

fn Side.of(rules: Rules, own: Links, free: Links, moves_left: Int) -> Side {
  var safe = free
  lacking = rules.copies.map(placed => placed & ~own)
  for missing in lacking {
    if missing.count_ones() == 1 { safe &= ~missing }
  }

  Side {
    safe,
    moves_left,
    hazards: lacking.filter(missing => is_hazard(missing, safe, moves_left)),
  }
}

inline fn is_hazard(missing: Links, safe: Links, moves_left: Int) -> Bool {
  links.is_within(missing, safe) & (missing.count_ones() <= moves_left)
}

// Becomes the outlook after a safe move from `before`. It reuses its lists, to save allocating.
pub fn Outlook.follow(edit self, before: Outlook, link: Link) {
  require links.has(before.mover.safe, link)

  @position = before.position.after(link)
  @mover.follow_opponents_move(before.waiter, links.only(link))
  @waiter.follow_own_move(before.mover, links.only(link))
}

simd fn Side.follow_own_move(edit self, before: Side, move: Links) {
  var unsafe_now = move
  for hazard in before.hazards {
    rest = hazard & ~move
    unsafe_now |= if rest & (rest -% 1) == 0 { rest } else { 0 }  // It's the only link left.
  }

  safe = before.safe & ~unsafe_now
  moves_left = before.moves_left - 1
  @safe = safe
  @moves_left = moves_left
  keep_hazards(
    edit @hazards,
    before.hazards,
    move,
    hazard => is_hazard(hazard & ~move, safe, moves_left),
  )
}

fn Side.follow_opponents_move(edit self, before: Side, move: Links) {
  @safe = before.safe & ~move
  @moves_left = before.moves_left
  keep_hazards(edit @hazards, before.hazards, move, hazard => hazard & move == 0)
}

// Replaces `kept` with the hazards that pass the test, less the move. The test is hard to predict,
// so every hazard is stored, and one that fails is then overwritten.
inline fn keep_hazards(
  edit kept: List<Links>,
  hazards: [Links],
  move: Links,
  passes: fn(Links) -> Bool,
) {
  kept.grow_to(hazards.size, 0)
  var count = 0
  for hazard in hazards {
    kept[count] = hazard & ~move
    count += Int(passes(hazard))
  }

  kept.truncate(count)
}
