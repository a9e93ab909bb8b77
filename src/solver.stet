// Solves a game by a depth-first search, which looks at each position once under any of its names.
// While many links are free, it takes each move's result from the book instead.
import ./book { Book, Scope }
import ./counting
import ./game { Game, Rules }
import ./labeling { Key }
import ./links { Link, Links, max_links }
import ./ordering
import ./outlook { Outlook }
import ./position { Player }
import ./verdicts { Goal, Table }

// The result of perfect play.
pub type Verdict = win_for(Player) | draw

// The table holds only for these rules, and grows as questions are asked.
pub type Solver { rules: Rules, solved: Table, book: Book }

pub fn Solver.new(take rules: Rules, scope: Scope = :one_position) -> Solver {
  Solver { rules, solved: Table.new(), book: Book.new(scope) }
}

pub fn Solver.table_size(self) -> Size { @solved.size }

pub fn Solver.verdict(edit self, game: Game) -> Verdict {
  require game.rules == @rules

  if game.ending is some(ending) {
    return match ending {
      :loss(loser, _) => :win_for(loser.other())
      :draw => :draw
    }
  }

  outlook = Outlook.of(@rules, game.position)
  key = labeling.key(game.position)
  mover = game.position.mover()
  var deeper = scratch_outlooks()
  if not @reaches(outlook, key, :at_least_a_draw, edit deeper) { return :win_for(mover.other()) }

  if @reaches(outlook, key, :win, edit deeper) { :win_for(mover) } else { :draw }
}

// Returns a move that keeps the verdict. A player who is lost still plays a safe link while there
// is one, since the opponent may slip.
pub fn Solver.best_move(edit self, game: Game) -> Link {
  require game.rules == @rules, game.ending is none

  outlook = Outlook.of(@rules, game.position)
  goal: Goal = match @verdict(game) {
    :win_for(winner) if winner == game.position.mover() => :win
    :draw => :at_least_a_draw
    :win_for(_) => {
      safe = outlook.mover.safe
      choices = if safe != 0 { safe } else { @rules.free_links(game.position) }
      return ordering.cheapest(choices, ordering.costs(outlook))
    }
  }

  var deeper = scratch_outlooks()
  @find_move(outlook, goal, edit deeper) else panic("no move keeps the verdict")
}

// One for each level of the search.
fn scratch_outlooks() -> List<Outlook> { List.filled(max_links, Outlook {}) }

// Returns whether the player to move can force the goal. The position that was asked about doesn't
// use the book itself, so that its moves are tried in order of cost, whichever way they're solved.
fn Solver.reaches(
  edit self,
  outlook: Outlook,
  key: Key,
  goal: Goal,
  edit deeper: [Outlook],
  uses_book: Bool = false,
) -> Bool {
  if @solved.reaches(key, goal) is some(known) { return known }

  // Counting is cheap to repeat, so its answers aren't stored. It always settles a full board.
  if counting.reaches(outlook, goal) is some(counted) { return counted }

  from_book = if uses_book {
    @book.reaches(@rules, outlook.position, goal, edit @solved)
  } else {
    none
  }

  is_reached = from_book else (@find_move(outlook, goal, edit deeper) is not none)
  @solved.record(key, goal, is_reached)
  is_reached
}

// Returns a move that forces the goal, if there is one.
fn Solver.find_move(edit self, outlook: Outlook, goal: Goal, edit deeper: [Outlook]) -> Link? {
  // Labeling every move first gives the table's slots time to arrive.
  var keys = [u64(0); max_links]
  links.for_each(outlook.mover.safe, link => {
    keys[link] = labeling.key(outlook.position.after(link))
    @solved.prefetch(keys[link])
  })

  // A move that's already known to work saves searching any.
  reply_goal = goal.for_opponent()
  var untried: Links = 0, known_move: Link? = none
  links.for_each(outlook.mover.safe, link => {
    match @solved.reaches(keys[link], reply_goal) {
      none => untried |= links.only(link)
      some(false) => known_move = link
      some(true) => {}
    }
  })

  if known_move is not none or untried == 0 { return known_move }

  costs = ordering.costs(outlook)
  while untried != 0 {
    link = ordering.cheapest(untried, costs)
    untried &= ~links.only(link)
    deeper[0].follow(outlook, link)
    if not @reaches(deeper[0], keys[link], reply_goal, edit deeper[1..], uses_book: true) {
      return link
    }
  }

  none
}
