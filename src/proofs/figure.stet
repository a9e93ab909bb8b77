// Why swapping neighboring dots finds every copy of a figure.
part of figure

// The list has the set with each dot before `end` swapped with the previous one.
spec fn has_swaps(found: [Links], set: Links, end: Int) -> Bool {
  every dot in 1..max_dots {
    dot >= end or any swapped in found { maps(swapping(dot - 1, dot), set, swapped) }
  }
}

proof fn swaps_reach_every_copy(found: [Links], shape: Links) {
  require found.has(shape), every set in found { has_swaps(found, set, max_dots) }
  claim every placed: Links {
    if is_copy(shape, placed) { found.has(placed) }
  } by {
    prove every names: Names {
      if is_naming(names) and maps(names, shape, placed) { found.has(placed) }
    } by {
      swaps_reach(found, names, shape, placed)
    }
  }
}

// This is a bubble sort of the names.
proof fn swaps_reach(found: [Links], names: Names, from: Links, to: Links) {
  require found.has(from), every set in found { has_swaps(found, set, max_dots) }
  require is_naming(names), maps(names, from, to)
  decreases naming.disorder(names)
  claim found.has(to)

  if range_list(1, max_dots).first_where(at => names[at - 1] > names[at]) is some(dot) {
    swap = swapping(dot - 1, dot)
    if found.first_where(set => maps(swap, from, set)) is some(swapped) {
      naming.swapping_sorts(names, dot - 1, dot)
      naming.swapping_back(dot - 1, dot, from, swapped)
      swaps_reach(found, joined(swap, names), swapped, to)
    }
  } else {
    naming.sorted_changes_nothing(names, from, to)
  }
}
