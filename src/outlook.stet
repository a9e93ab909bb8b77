// What the search knows about a position: which links each player can color without losing, and
// which copies of the figure they still have to avoid.
part proofs/outlook

import ./game { Game, Rules }
import ./links { Link, Links, is_within, max_links, only }
import ./perfect { is_safe_move, movers, waiters }
import ./position { Position }

// `safe` has the free links that wouldn't complete the figure for this player.
//
// A hazard is the links, two or more, that the player still lacks of one copy of the figure. A copy
// is dropped once it can't make any more links unsafe: when the opponent has one of its links, when
// one is unsafe already, or when the player hasn't enough moves left. So the list soon gets short.
pub data Side { safe: Links = 0, moves_left: Int = 0, hazards: List<Links> = [] }

// The waiter is the player who isn't to move. `moves_left` supposes that the board gets filled.
pub data Outlook { position: Position = Position {}, mover: Side = Side {}, waiter: Side = Side {} }

pub spec fn Side.forbids(self, added: Links) -> Bool {
  not is_within(added, @safe) or any hazard in @hazards { is_within(hazard, added) }
}

// Of the sets of links that the player has time to color, it forbids just those that would lose.
pub spec fn Side.describes(self, rules: Rules, own: Links, free: Links) -> Bool {
  opaque

  is_within(@safe, free)
    and (every hazard in @hazards { hazard.count_ones() >= 2 })
    and every added: Links {
      if is_within(added, free) and added.count_ones() <= @moves_left {
        rules.has_figure(own | added) == @forbids(added)
      }
    }
}

pub spec fn Outlook.is_right(self, rules: Rules) -> Bool {
  free = rules.free_links(@position)
  perfect.is_open(rules, @position)
    and @mover.describes(rules, movers(@position), free)
    and @waiter.describes(rules, waiters(@position), free)
    and @mover.moves_left == (free.count_ones() + 1) / 2
    and @waiter.moves_left == free.count_ones() / 2
}

// Nobody may have completed the figure yet.
pub fn Outlook.of(rules: Rules, position: Position) -> Outlook {
  proved require perfect.is_open(rules, position)
  claim result.position == position and result.is_right(rules)

  free = rules.free_links(position)
  mover = position.mover()
  Outlook {
    position,
    mover: Side.of(rules, position.links_of(mover), free, free.count_ones().ceil_div(2)),
    waiter: Side.of(rules, position.links_of(mover.other()), free, free.count_ones() / 2),
  }
}

// Returns the free links that the player to move can color without completing the figure.
pub fn safe_moves(game: Game) -> Links {
  require game.ending is none
  claim every link in 0..max_links {
    links.has(result, link) == is_safe_move(game.rules, game.position, link)
  }

  claim result == 0 or any link in 0..max_links { is_safe_move(game.rules, game.position, link) }

  outlook = Outlook.of(game.rules, game.position)
  proof lists_safe_moves(game.rules, outlook)
  prove outlook.mover.safe >> max_links == 0
  outlook.mover.safe
}

fn Side.of(rules: Rules, own: Links, free: Links, moves_left: Int) -> Side {
  proved require not rules.has_figure(own)
  claim result.moves_left == moves_left and result.describes(rules, own, free) by {
    listing_describes(rules, own, free, result)
  }

  var safe = free
  lacking = rules.copies.map(placed => placed & ~own)
  for _at, missing in lacking {
    invariant is_within(safe, free)
    invariant every i in 0.._at {
      lacking[i].count_ones() != 1 or not is_within(lacking[i], safe)
    }

    proof if missing.count_ones() == 1 {
      last_link_is_unsafe(rules, own, free, safe, rules.copies[_at])
    }

    if missing.count_ones() == 1 { safe &= ~missing }
  }

  Side {
    safe,
    moves_left,
    hazards: lacking.filter(missing => is_hazard(missing, safe, moves_left)),
  }
}

inline fn is_hazard(missing: Links, safe: Links, moves_left: Int) -> Bool {
  links.is_within(missing, safe) & (missing.count_ones() <= moves_left)
}

// Becomes the outlook after a safe move from `before`. It reuses its lists, to save allocating.
pub fn Outlook.follow(edit self, before: Outlook, link: Link) {
  require links.has(before.mover.safe, link)
  claim @position == before.position.after(link)
  claim every rules: Rules {
    if before.is_right(rules) { @is_right(rules) }
  } by {
    following_is_right(rules, before, link, self)
  }

  @position = before.position.after(link)
  @mover.follow_opponents_move(before.waiter, links.only(link))
  @waiter.follow_own_move(before.mover, links.only(link))
}

simd fn Side.follow_own_move(edit self, before: Side, move: Links) {
  claim @follows_own_move(before, move)

  var unsafe_now = move
  for _at, hazard in before.hazards {
    invariant unsafe_now == move | last_links(before.hazards[.._at], move)

    rest = hazard & ~move
    unsafe_now |= if rest & (rest -% 1) == 0 { rest } else { 0 }  // It's the only link left.
  }

  safe = before.safe & ~unsafe_now
  moves_left = before.moves_left - 1
  @safe = safe
  @moves_left = moves_left
  keep_hazards(
    edit @hazards,
    before.hazards,
    move,
    hazard => is_hazard(hazard & ~move, safe, moves_left),
  )
}

fn Side.follow_opponents_move(edit self, before: Side, move: Links) {
  claim @follows_opponents_move(before, move)

  @safe = before.safe & ~move
  @moves_left = before.moves_left
  keep_hazards(edit @hazards, before.hazards, move, hazard => hazard & move == 0)
}

// Replaces `kept` with the hazards that pass the test, less the move. The test is hard to predict,
// so every hazard is stored, and one that fails is then overwritten.
inline fn keep_hazards(
  edit kept: List<Links>,
  hazards: [Links],
  move: Links,
  passes: fn(Links) -> Bool,
) {
  claim kept == hazards.filter(hazard => passes(hazard)).map(hazard => hazard & ~move)

  kept.grow_to(hazards.size, 0)
  var count = 0
  for hazard in hazards {
    kept[count] = hazard & ~move
    count += Int(passes(hazard))
  }

  kept.truncate(count)
}
