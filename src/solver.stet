// Solves a game by a depth-first search, which looks at each position once under any of its names.
// While many links are free, it takes each move's result from the book instead.
part proofs/solver

import ./book { Book, Scope, min_free_links }
import ./counting
import ./game { Game, Rules }
import ./labeling { Key }
import ./links { Link, Links, max_links }
import ./ordering { Costs }
import ./outlook { Outlook, lists_safe_moves }
import ./perfect { can_force, is_careful, is_playable, keeps, movers, verdict_at, waiters }
import ./position { Position }
import ./verdicts { Goal, Table, Verdict }

// The table holds only for these rules, and grows as questions are asked.
pub type Solver { rules: Rules, solved: Table, book: Book }
  claim not @book.was_right or @book.knows(@rules, @solved)

// Every layer that it has used was solved correctly, which is only tested.
pub spec fn Solver.has_true_layers(self) -> Bool { @book.was_right }

// It has only searched, so nothing is taken on trust.
pub spec fn Solver.has_no_layers(self) -> Bool { @book.is_unused() }

// It's the first playable link in order of cost.
spec fn is_chosen(rules: Rules, position: Position, costs: Costs, link: Link) -> Bool {
  is_playable(rules, position, link) and every other in 0..max_links {
    if is_playable(rules, position, other) { ordering.is_no_later(link, other, costs) }
  }
}

spec fn free_count(rules: Rules, position: Position) -> Int {
  rules.free_links(position).count_ones()
}

// The solver needs no layers for this position. It asks the book only about those after a move,
// and they have fewer than `min_free_links`.
pub spec fn is_late(rules: Rules, position: Position) -> Bool {
  claim if is_small_board(rules) { result }

  free_count(rules, position) <= min_free_links
}

// Even the empty board is late.
pub spec fn is_small_board(rules: Rules) -> Bool {
  // README.md promises this, whatever `min_free_links` is tuned to.
  claim if rules.dots <= 6 { result }

  links.among(rules.dots).count_ones() <= min_free_links
}

pub fn Solver.new(take rules: Rules, scope: Scope = :one_position) -> Solver {
  claim result.has_no_layers() and result.has_true_layers()

  Solver { rules, solved: Table.new(), book: Book.new(scope) }
}

// The rules stay, a wrong answer is never forgotten, and a late position needs no layers.
pub spec fn Solver.continues(self, before: Solver, needs_no_layers: Bool) -> Bool {
  identical(@rules, before.rules)
    and (before.has_true_layers() or not @has_true_layers())
    and (@has_no_layers() or not (needs_no_layers and before.has_no_layers()))
}

pub fn Solver.table_size(self) -> Size { @solved.size }

pub fn Solver.verdict(edit self, game: Game) -> Verdict {
  require game.rules == @rules
  claim if @has_true_layers() { result == verdict_at(game.rules, game.position) }
  claim @continues(old self, is_late(game.rules, game.position))

  if game.ending is some(ending) {
    return match ending {
      :loss(loser, _) => :win_for(loser.other())
      :draw => :draw
    }
  }

  outlook = Outlook.of(@rules, game.position)
  key = labeling.key(game.position)
  mover = game.position.mover()
  var deeper = scratch_outlooks()
  if not @reaches(outlook, key, :at_least_a_draw, edit deeper) { return :win_for(mover.other()) }

  if @reaches(outlook, key, :win, edit deeper) { :win_for(mover) } else { :draw }
}

// Returns the position's chosen link, which is the cheapest that keeps the verdict. A player who is
// lost still plays a safe link while there is one, since the opponent may slip.
pub fn Solver.best_move(edit self, game: Game) -> Link {
  require game.rules == @rules, game.ending is none

  // It never gives up a win or a draw.
  claim every goal: Goal {
    if @has_true_layers() and can_force(game.rules, game.position, goal) {
      keeps(game.rules, game.position, result, goal)
    }
  }

  // Whatever the layers say, it's a free link, and completes the figure only if every one would.
  claim is_careful(game.rules, game.position, result)

  // The choice among equally good links depends on nothing but the rules and the position.
  claim if @has_true_layers() {
    is_chosen(
      game.rules,
      game.position,
      ordering.costs(Outlook.of(game.rules, game.position)),
      result,
    )
  }

  claim @continues(old self, is_late(game.rules, game.position))

  outlook = Outlook.of(@rules, game.position)
  proof lists_safe_moves(@rules, outlook)
  proof if can_force(@rules, game.position, :win) {
    perfect.win_is_at_least_a_draw(@rules, movers(game.position), waiters(game.position))
  }

  goal: Goal = match @verdict(game) {
    :win_for(winner) if winner == game.position.mover() => :win
    :draw => :at_least_a_draw
    :win_for(_) => {
      safe = outlook.mover.safe
      choices = if safe != 0 { safe } else { @rules.free_links(game.position) }
      return ordering.cheapest(choices, ordering.costs(outlook))
    }
  }

  var deeper = scratch_outlooks()
  @cheapest_keeping(outlook, goal, @label_moves(outlook), outlook.mover.safe, edit deeper)
    else panic("no move keeps the verdict")
}

// One for each level of the search.
fn scratch_outlooks() -> List<Outlook> { List.filled(max_links, Outlook {}) }

// Returns whether the player to move can force the goal.
//
// `uses_book` is false only for the position that was asked about. Going through its moves leaves
// their results in the table, where `best_move` needs them next. It also keeps the book one move
// away, which `is_late` relies on.
fn Solver.reaches(
  edit self,
  outlook: Outlook,
  key: Key,
  goal: Goal,
  edit deeper: [Outlook],
  uses_book: Bool = false,
) -> Bool {
  proved require outlook.is_right(@rules) and labeling.is_key_of(outlook.position, key)
  claim if @has_true_layers() { result == can_force(@rules, outlook.position, goal) }
  claim @continues(
    old self,
    free_count(@rules, outlook.position) + Int(uses_book) <= min_free_links,
  )

  if @solved.reaches(key, goal) is some(known) { return known }

  // Counting is cheap to repeat, so its answers aren't stored. It always settles a full board.
  if counting.reaches(outlook, goal) is some(counted) { return counted }

  proof needs_a_move(@rules, outlook.position, goal)
  from_book = if uses_book {
    @book.reaches(@rules, outlook.position, goal, edit @solved)
  } else {
    none
  }

  is_reached = from_book else @has_move(outlook, goal, edit deeper)
  @solved.record(key, goal, is_reached)
  is_reached
}

// Returns whether any move forces the goal.
fn Solver.has_move(edit self, outlook: Outlook, goal: Goal, edit deeper: [Outlook]) -> Bool {
  proved require outlook.is_right(@rules)
  claim if @has_true_layers() { result == can_keep(@rules, outlook.position, goal) }
  claim @continues(old self, is_late(old @rules, outlook.position))

  keys = @label_moves(outlook)

  // A move that's already known to work saves searching any.
  (is_known, untried) = @look_up_moves(outlook, goal, keys)
  if is_known { return true }
  untried != 0 and @cheapest_keeping(outlook, goal, keys, untried, edit deeper) is not none
}

// Returns the cheapest of these moves that forces the goal, if any does.
inline fn Solver.cheapest_keeping(
  edit self,
  outlook: Outlook,
  goal: Goal,
  keys: [u64; max_links],
  moves: Links,
  edit deeper: [Outlook],
) -> Link? {
  proved require outlook.is_right(@rules),
    every link in 0..max_links { has_key(outlook, keys, link) },
    is_sorted_out(self, outlook, goal, moves, max_links)
  spec needs_no_layers = is_late(old @rules, outlook.position)
  claim if result is some(link) { links.has(outlook.mover.safe, link) }
  claim if @has_true_layers() and result is some(link) {
    keeps(@rules, outlook.position, link, goal)
  }

  claim if @has_true_layers() {
    every other in 0..max_links {
      if keeps(@rules, outlook.position, other, goal) {
        result is some(link) and ordering.is_no_later(link, other, ordering.costs(outlook))
      }
    }
  }

  claim @continues(old self, needs_no_layers)

  costs = ordering.costs(outlook)
  var untried = moves
  while untried != 0 {
    invariant @continues(old self, needs_no_layers),
      is_sorted_out(self, outlook, goal, untried, max_links)

    link = ordering.cheapest(untried, costs)
    proof makes_safe_move(@rules, outlook, link, goal)
    untried &= ~links.only(link)
    deeper[0].follow(outlook, link)
    if not @reaches(deeper[0], keys[link], goal.for_opponent(), edit deeper[1..], uses_book: true) {
      return link
    }
  }

  none
}

// Labeling every move first gives the table's slots time to arrive.
inline fn Solver.label_moves(self, outlook: Outlook) -> [u64; max_links] {
  claim every link in 0..max_links { has_key(outlook, result, link) }

  var keys = [u64(0); max_links]
  links.for_each(outlook.mover.safe, link => {
    invariant every done in 0..max_links { done >= link or has_key(outlook, keys, done) }

    keys[link] = labeling.key(outlook.position.after(link))
    prove is_key_after(outlook.position, link, keys[link])
    @solved.prefetch(keys[link])
  })

  keys
}

// Returns whether the table says that a move will work, and the moves that it knows nothing about.
inline fn Solver.look_up_moves(
  self,
  outlook: Outlook,
  goal: Goal,
  keys: [u64; max_links],
) -> (Bool, Links) {
  proved require outlook.is_right(@rules),
    every link in 0..max_links { has_key(outlook, keys, link) }
  claim if result.0 and @has_true_layers() { can_keep(@rules, outlook.position, goal) }
  claim result.0 or is_sorted_out(self, outlook, goal, result.1, max_links)

  var is_known = false, untried: Links = 0
  proof lists_safe_moves(@rules, outlook)
  links.for_each(outlook.mover.safe, link => {
    invariant if is_known and @has_true_layers() { can_keep(@rules, outlook.position, goal) }
    invariant is_known or is_sorted_out(self, outlook, goal, untried, link)

    key = keys[link]
    proof makes_safe_move(@rules, outlook, link, goal)
    prove key >> 56 == 0 and verdicts.stands_for(key, @rules, outlook.position.after(link))
    match @solved.reaches(key, goal.for_opponent()) {
      none => untried |= links.only(link)
      some(false) => is_known = true
      some(true) => {}
    }
  })

  (is_known, untried)
}
