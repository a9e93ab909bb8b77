// Why renaming the dots doesn't change who can force what.
part of perfect

pub proof fn takes_one(rules: Rules, own: Links, other: Links, link: Link) {
  spec free = left(rules, own, other)
  spec rest = left(rules, other, own | only(link))

  require has(free, link)

  claim rest == free & ~only(link), rest < free, rest.count_ones() == free.count_ones() - 1
  claim is_within(own | only(link), links.among(rules.dots))
    == is_within(own, links.among(rules.dots))
}

pub proof fn win_is_at_least_a_draw(rules: Rules, own: Links, other: Links) {
  require forces(rules, own, other, :win)
  decreases left(rules, own, other)
  claim forces(rules, own, other, :at_least_a_draw)

  prove every link in 0..max_links {
    if is_safe(rules, own, other, link) and forces(rules, other, own | only(link), :win) {
      forces(rules, other, own | only(link), :at_least_a_draw)
    }
  } by {
    win_is_at_least_a_draw(rules, other, own | only(link))
  }
}

pub proof fn figure_moves(rules: Rules, names: Names, from: Links, to: Links) {
  require is_naming(names), maps(names, from, to), is_within(to, links.among(rules.dots))
  claim if rules.has_figure(from) { rules.has_figure(to) }

  prove every placed in rules.copies {
    if is_within(placed, from) { rules.has_figure(to) }
  } by {
    moved = naming.image(names, placed)
    naming.image_is_within(names, placed, from, moved, to)
    naming.copy_of_copy(rules.figure.shape, placed, moved, names)
    prove is_within(moved, links.among(rules.dots))
    prove rules.copies.has(moved)
  }
}

spec fn keeps_board(names: Names, dots: DotCount) -> Bool {
  is_naming(names) and maps(names, links.among(dots), links.among(dots))
}

proof fn same_play(
  rules: Rules,
  names: Names,
  from: (Links, Links),
  to: (Links, Links),
  goal: Goal,
) {
  require keeps_board(names, rules.dots), maps(names, from.0, to.0), maps(names, from.1, to.1)
  require is_within(from.0, links.among(rules.dots)), is_within(from.1, links.among(rules.dots))
  require is_within(to.0, links.among(rules.dots)), is_within(to.1, links.among(rules.dots))
  require forces(rules, from.0, from.1, goal)
  decreases Int(left(rules, from.0, from.1)) + left(rules, to.0, to.1)
  claim forces(rules, to.0, to.1, goal)

  (board, undo) = (links.among(rules.dots), naming.undoing(names))
  (free, new_free) = (left(rules, from.0, from.1), left(rules, to.0, to.1))
  naming.maps_both(names, from.0, from.1, to.0, to.1)
  naming.same_count(names, free, new_free)
  prove every link in 0..max_links {
    if is_safe(rules, from.0, from.1, link)
        and not forces(rules, from.1, from.0 | only(link), goal.for_opponent()) {
      forces(rules, to.0, to.1, goal)
    }
  } by {
    new_link = naming.link_image(names, link)
    (grown, new_grown) = (from.0 | only(link), to.0 | only(new_link))
    naming.maps_link(names, free, new_free, link)
    naming.undoing_maps(names, grown, new_grown)
    takes_one(rules, from.0, from.1, link)
    takes_one(rules, to.0, to.1, new_link)
    figure_moves(rules, undo, new_grown, grown)
    if forces(rules, to.1, new_grown, goal.for_opponent()) {
      same_play(rules, undo, (to.1, new_grown), (from.1, grown), goal.for_opponent())
    }
  }
}

// A renaming may trade an unused dot for one that's off the board, and then those can trade back.
proof fn renaming_keeps_verdict(
  rules: Rules,
  names: Names,
  from: Position,
  to: Position,
  goal: Goal,
) {
  require renames(names, from, to), is_on_board(rules, from), is_on_board(rules, to)
  decreases naming.disorder(names)

  spec is_same = can_force(rules, from, goal) == can_force(rules, to, goal)
  claim is_same and from.mover() == to.mover()

  dots = rules.dots
  naming.maps_both(names, from.red, from.blue, to.red, to.blue)
  naming.same_count(names, from.colored(), to.colored())
  prove every a in 0..dots {
    every b in dots..max_dots {
      if names[a] >= dots and names[b] < dots { is_same }
    }
  } by {
    unused_dots_swap(dots, names, from.red, to.red, a, b)
    unused_dots_swap(dots, names, from.blue, to.blue, a, b)
    naming.swapping_sorts(names, a, b)
    renaming_keeps_verdict(rules, joined(swapping(a, b), names), from, to, goal)
  }

  if not is_same {
    no_trade_keeps_board(dots, names)
    naming.undoing_maps(names, links.among(dots), links.among(dots))
    naming.undoing_renames(names, from, to)
    (sides, new_sides) = ((movers(from), waiters(from)), (movers(to), waiters(to)))
    if can_force(rules, from, goal) {
      same_play(rules, names, sides, new_sides, goal)
    } else {
      same_play(rules, naming.undoing(names), new_sides, sides, goal)
    }
  }
}

proof fn unused_dots_swap(dots: DotCount, names: Names, from: Links, to: Links, a: Dot, b: Dot) {
  require maps(names, from, to),
    is_within(from, links.among(dots)),
    is_within(to, links.among(dots))
  require names[a] >= dots, b >= dots
  claim maps(swapping(a, b), from, from)

  links.board_joins(dots)
  links.within_joins(from, links.among(dots))
  links.within_joins(to, links.among(dots))
  prove every dot in 0..max_dots { not joins(from, dot, a) and not joins(from, dot, b) }
}

proof fn no_trade_keeps_board(dots: DotCount, names: Names) {
  require is_naming(names),
    every a in 0..dots {
      every b in dots..max_dots { names[a] < dots or names[b] >= dots }
    }

  claim keeps_board(names, dots)

  on_board = naming.per_dot(naming.unchanged(), dot => u32(Int(dot < dots)))
  lands_on_board = naming.per_dot(names, name => u32(Int(name < dots)))
  naming.same_total(names, lands_on_board, on_board)
  prove (every dot in 0..8 { on_board[dot] <= lands_on_board[dot] })
    or (every dot in 0..8 { on_board[dot] >= lands_on_board[dot] })
  prove every dot in 0..max_dots { (names[dot] < dots) == (dot < dots) }
  links.board_joins(dots)
}

pub proof fn turn_passes(rules: Rules, position: Position, link: Link) {
  spec free = rules.free_links(position)

  require has(free, link)

  claim not has(position.colored(), link)
  spec next = position.after(link)
  claim next.mover() == position.mover().other()
  claim movers(next) == waiters(position), waiters(next) == movers(position) | only(link)
  claim rules.free_links(next) == free & ~only(link)
  claim rules.free_links(next).count_ones() == free.count_ones() - 1
  claim next.is_in_turn() == position.is_in_turn()
  claim is_on_board(rules, next) == is_on_board(rules, position)

  prove next.colored() == position.colored() | only(link)
  links.counts_one_more(position.red, link)
  links.counts_one_more(position.colored(), link)
  takes_one(rules, position.red, position.blue, link)
}

pub proof fn alike_means_same_figures(rules: Rules, first: Position, second: Position) {
  require are_alike(first, second), is_on_board(rules, first), is_on_board(rules, second)

  spec is_same =
    looks_same(rules, first.red, second.red) and looks_same(rules, first.blue, second.blue)
  claim is_same

  prove every names: Names {
    if renames(names, first, second) { is_same }
  } by {
    image_looks_same(rules, names, first.red, second.red)
    image_looks_same(rules, names, first.blue, second.blue)
  }
}

pub spec fn looks_same(rules: Rules, one: Links, other: Links) -> Bool {
  rules.has_figure(one) == rules.has_figure(other) and one.count_ones() == other.count_ones()
}

proof fn image_looks_same(rules: Rules, names: Names, from: Links, to: Links) {
  require is_naming(names), maps(names, from, to)
  require is_within(from, links.among(rules.dots)), is_within(to, links.among(rules.dots))
  claim looks_same(rules, from, to)

  naming.undoing_maps(names, from, to)
  naming.same_count(names, from, to)
  figure_moves(rules, names, from, to)
}

pub proof fn figure_has_its_links(rules: Rules, own: Links) {
  require rules.has_figure(own)

  spec shape = rules.figure.shape
  claim own.count_ones() >= shape.count_ones()

  prove every placed in rules.copies {
    if is_within(placed, own) { own.count_ones() >= shape.count_ones() }
  } by {
    prove every names: Names {
      if is_naming(names) and maps(names, shape, placed) {
        shape.count_ones() == placed.count_ones()
      }
    } by {
      naming.same_count(names, shape, placed)
    }
  }
}
