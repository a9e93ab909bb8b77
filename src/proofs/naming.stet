// Namings can be joined, undone and sorted by swaps.
part of naming

pub spec fn per_dot<T: Exact, R: Exact>(items: [T; max_dots], f: fn(T) -> R) -> [R; max_dots] {
  opaque

  claim every dot in 0..max_dots { identical(result[dot], f(items[dot])) }

  [
    f(items[0]),
    f(items[1]),
    f(items[2]),
    f(items[3]),
    f(items[4]),
    f(items[5]),
    f(items[6]),
    f(items[7]),
  ]
}

pub spec fn unchanged() -> Names {
  opaque

  claim every dot in 0..max_dots { result[dot] == dot }

  [0, 1, 2, 3, 4, 5, 6, 7]
}

pub spec fn swapped(dot: Dot, a: Dot, b: Dot) -> Dot {
  if dot == a { b } else if dot == b { a } else { dot }
}

pub spec fn swapping(a: Dot, b: Dot) -> Names {
  opaque

  claim every dot in 0..max_dots { result[dot] == swapped(dot, a, b) }
  claim is_naming(result)

  per_dot(unchanged(), dot => swapped(dot, a, b))
}

pub spec fn joined(first: Names, second: Names) -> Names {
  opaque

  claim every dot in 0..max_dots { result[dot] == second[first[dot]] }
  claim if is_naming(first) and is_naming(second) { is_naming(result) }

  per_dot(first, name => second[name])
}

pub proof fn joined_maps(first: Names, second: Names, from: Links, middle: Links, to: Links) {
  require maps(first, from, middle), maps(second, middle, to)
  claim maps(joined(first, second), from, to)
}

spec fn old_name(names: Names, name: Dot) -> Dot { names.find(name) else 0 }

pub spec fn undoing(names: Names) -> Names {
  opaque

  require is_naming(names)
  claim every dot in 0..max_dots { names[result[dot]] == dot }
  claim every dot in 0..max_dots { result[names[dot]] == dot }
  claim is_naming(result)

  pigeonhole_in_range(names, name => name, 0, max_dots)
  per_dot(unchanged(), name => old_name(names, name))
}

pub proof fn all_used_is_naming(names: Names) {
  require every name in 0..max_dots { names.has(name) }
  claim is_naming(names)

  back = per_dot(unchanged(), name => old_name(names, name))
  prove every name in 0..max_dots { names[back[name]] == name }
  prove every dot in 0..max_dots { names[dot] == undoing(back)[dot] }
}

pub proof fn undoing_maps(names: Names, from: Links, to: Links) {
  require is_naming(names), maps(names, from, to)
  claim maps(undoing(names), to, from)
}

// Swapping two names that are out of order makes this smaller.
pub spec fn disorder(names: Names) -> Int {
  opaque

  claim result >= 0

  7 * names[0] + 6 * names[1] + 5 * names[2] + 4 * names[3] + 3 * names[4] + 2 * names[5] + names[6]
}

pub proof fn swapping_sorts(names: Names, a: Dot, b: Dot) {
  require a < b, names[a] > names[b]
  claim disorder(joined(swapping(a, b), names)) < disorder(names)
}

pub proof fn sorted_changes_nothing(names: Names, from: Links, to: Links) {
  require maps(names, from, to), every dot in 1..max_dots { names[dot - 1] < names[dot] }
  claim from == to

  prove every dot in 0..max_dots { names[dot] == dot }

  links.same_joins(from, to)
}

pub proof fn copy_of_copy(shape: Links, placed: Links, moved: Links, names: Names) {
  require is_copy(shape, placed), is_naming(names), maps(names, placed, moved)
  claim is_copy(shape, moved)

  prove every first: Names {
    if is_naming(first) and maps(first, shape, placed) { is_copy(shape, moved) }
  } by {
    joined_maps(first, names, shape, placed, moved)
  }
}

pub proof fn swapping_back(a: Dot, b: Dot, from: Links, to: Links) {
  require maps(swapping(a, b), from, to)
  claim maps(swapping(a, b), to, from)

  prove undoing(swapping(a, b)) == swapping(a, b)
}

pub spec fn total(row: [u32; max_dots]) -> Int {
  Int(row[0]) + row[1] + row[2] + row[3] + row[4] + row[5] + row[6] + row[7]
}

// Each dot keeps its number under its new name.
pub spec fn carries(names: Names, from: [u32; max_dots], to: [u32; max_dots]) -> Bool {
  every dot in 0..max_dots { from[dot] == to[names[dot]] }
}

pub proof fn same_total(names: Names, from: [u32; max_dots], to: [u32; max_dots]) {
  require is_naming(names), carries(names, from, to)
  decreases disorder(names)
  claim total(from) == total(to)

  if range_list(1, max_dots).first_where(at => names[at - 1] > names[at]) is some(dot) {
    swap = swapping(dot - 1, dot)
    moved = per_dot(swap, at => from[at])
    same_total(joined(swap, names), moved, to)
    prove total(moved) == total(from)
  }
}

pub proof fn has_one_image(names: Names, from: Links, one: Links, other: Links) {
  require is_naming(names), maps(names, from, one), maps(names, from, other)
  claim one == other

  undoing_maps(names, from, one)
  links.same_joins(one, other)
}

pub proof fn swapping_twins(set: Links, a: Dot, b: Dot) {
  require set >> max_links == 0
  require every dot in 0..max_dots {
    dot == a or dot == b or joins(set, dot, a) == joins(set, dot, b)
  }

  claim maps(swapping(a, b), set, set)
}

pub proof fn joined_renames(
  first: Names,
  second: Names,
  from: Position,
  middle: Position,
  to: Position,
) {
  require renames(first, from, middle), renames(second, middle, to)
  claim renames(joined(first, second), from, to)
}

pub proof fn undoing_renames(names: Names, from: Position, to: Position) {
  require renames(names, from, to)
  claim renames(undoing(names), to, from)
}

pub spec fn link_image(names: Names, link: links.Link) -> links.Link {
  opaque

  require is_naming(names)
  claim maps(names, links.only(link), links.only(result))

  (low, high) = links.ends(link)
  links.only_joins(low, high)
  links.only_joins(names[low], names[high])
  links.between(names[low], names[high])
}

pub proof fn maps_link(names: Names, from: Links, to: Links, link: links.Link) {
  require is_naming(names), maps(names, from, to)
  claim links.has(from, link) == links.has(to, link_image(names, link))

  (low, high) = links.ends(link)
  prove joins(from, low, high) == joins(to, names[low], names[high])
}

pub proof fn maps_both(names: Names, one: Links, other: Links, new_one: Links, new_other: Links) {
  require maps(names, one, new_one), maps(names, other, new_other)
  claim maps(names, one | other, new_one | new_other),
    maps(names, one & ~other, new_one & ~new_other)

  links.both_join(new_one, new_other)
}

pub spec fn image(names: Names, set: Links) -> Links {
  opaque

  require is_naming(names), set >> max_links == 0
  decreases set
  claim maps(names, set, result), result.count_ones() == set.count_ones()

  if set == 0 { return 0 }
  link = set.trailing_zeros()
  (rest, added) = (set & ~links.only(link), links.only(link_image(names, link)))
  maps_both(names, rest, links.only(link), image(names, rest), added)
  maps_link(names, rest, image(names, rest), link)
  prove set == rest | links.only(link)
  image(names, rest) | added
}

pub proof fn same_count(names: Names, from: Links, to: Links) {
  require is_naming(names), maps(names, from, to)
  claim from.count_ones() == to.count_ones()

  has_one_image(names, from, to, image(names, from))
}

pub proof fn image_is_within(
  names: Names,
  part: Links,
  whole: Links,
  new_part: Links,
  new_whole: Links,
) {
  require is_naming(names), maps(names, part, new_part), maps(names, whole, new_whole)
  claim links.is_within(part, whole) == links.is_within(new_part, new_whole)

  maps_both(names, part, whole, new_part, new_whole)
  same_count(names, part & ~whole, new_part & ~new_whole)
}

pub proof fn undoing_link(names: Names, link: links.Link) {
  require is_naming(names)

  spec source = link_image(undoing(names), link)
  claim link_image(names, source) == link

  has_one_image(names, links.only(source), links.only(link), links.only(link_image(names, source)))
}

pub proof fn stay_apart(names: Names, one: Links, other: Links, new_one: Links, new_other: Links) {
  require is_naming(names),
    maps(names, one, new_one),
    maps(names, other, new_other),
    one & other == 0
  claim maps(names, one | other, new_one | new_other), new_one & new_other == 0

  maps_both(names, one, other, new_one, new_other)
  has_one_image(names, one, new_one, new_one & ~new_other)
}

pub proof fn stays_alike(start: Position, names: Names, from: Position, to: Position) {
  require are_alike(start, from), renames(names, from, to)
  claim are_alike(start, to)

  prove every first: Names {
    if renames(first, start, from) { are_alike(start, to) }
  } by {
    joined_renames(first, names, start, from, to)
  }
}

pub proof fn stays_on_board(names: Names, dots: links.DotCount, from: Links, to: Links) {
  require is_naming(names), every dot in dots..max_dots { names[dot] == dot }
  require maps(names, from, to), links.is_within(from, links.among(dots))
  claim links.is_within(to, links.among(dots))

  prove every dot in 0..max_dots { (names[dot] < dots) == (dot < dots) } by {
    prove names[dot] < dots or names[names[dot]] == names[dot]
  }

  links.board_joins(dots)
  image_is_within(names, from, links.among(dots), to, links.among(dots))
}
