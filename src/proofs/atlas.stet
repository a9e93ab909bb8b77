// Why a step through the atlas only renames a position, and keeps it on its board.
part of atlas

pub spec fn Step.names(self) -> Names {
  opaque

  claim every dot in 0..max_dots { result[dot] == @name_bytes()[dot] }

  naming.per_dot(@name_bytes(), name => Dot(name & 7))
}

pub spec fn is_renamed(names: Names, link: Link, renamed: u8) -> Bool {
  opaque

  not is_naming(names) or renamed == link_image(names, link)
}

proof fn tables_rename(names: Names, link: Link, a: u8, b: u8) {
  require a == names[Int(lower_ends[link] & 7)], b == names[Int(higher_ends[link] & 7)]
  claim is_renamed(names, link, u8(first_links[Int(max(a, b) & 7)] + min(a, b)))

  prove links.ends(link) == (Int(lower_ends[link]), Int(higher_ends[link])) by { unfold links.ends }

  if is_naming(names) { unfold link_image(names, link) }
}

pub spec fn has_bit(set: u32, bit: Int) -> Bool {
  opaque

  0 <= bit < 32 and (set >> bit) & 1 != 0
}

pub proof fn sets_one_bit(set: u32, added: Int) {
  require 0 <= added < 32
  claim every bit in 0..32 {
    has_bit(set | u32(1 << added), bit) == (has_bit(set, bit) or bit == added)
  } by bits
}

// `mapped` has just the numbers that the map gives to the set's links before `end`.
pub spec fn is_mapped(set: Links, map: LinkMap, end: Int, mapped: u32) -> Bool {
  every bit in 0..32 {
    has_bit(mapped, bit)
      == any link in 0..max_links { link < end and has(set, link) and map[link] == bit }
  }
}

pub proof fn same_bits(first: u32, second: u32) {
  require every bit in 0..32 { has_bit(first, bit) == has_bit(second, bit) }
  claim first == second by bits
}

proof fn mapped_is_image(names: Names, map: LinkMap, set: Links, mapped: Links) {
  require is_naming(names), every link in 0..max_links { is_renamed(names, link, map[link]) }
  require set >> max_links == 0, is_mapped(set, map, max_links, mapped)
  claim maps(names, set, mapped)

  image = naming.image(names, set)
  prove every link in 0..max_links {
    map[link] == link_image(names, link) and has(set, link) == has(image, link_image(names, link))
  } by {
    naming.maps_link(names, set, image, link)
  }

  prove every bit in 0..32 { has_bit(mapped, bit) == has_bit(image, bit) } by {
    prove has_bit(image, bit) == (bit < max_links and has(image, bit)) by bits
    if bit < max_links { naming.undoing_link(names, bit) }
  }

  same_bits(mapped, image)
}

spec fn is_listed(charted: [Level], level: Int, pattern: Int) -> Bool {
  0 <= level < charted.size and 0 <= pattern < charted[level].patterns.size
}

spec fn pattern_in(charted: [Level], level: Int, pattern: Int) -> Links {
  if is_listed(charted, level, pattern) { charted[level].patterns[pattern] } else { 0 }
}

spec fn step_in(charted: [Level], level: Int, pattern: Int, link: Link) -> Step {
  at = pattern * (max_links - level)
    + (~pattern_in(charted, level, pattern) & (only(link) - 1)).count_ones()
  if is_listed(charted, level, pattern) and charted[level].steps.get(at) is some(found) {
    found
  } else {
    Step { bits: 0 }
  }
}

spec fn is_sound_step(charted: [Level], level: Int, pattern: Int, link: Link) -> Bool {
  opaque

  (taken, grown) =
    (step_in(charted, level, pattern, link), pattern_in(charted, level, pattern) | only(link))
  is_listed(charted, level + 1, taken.target())
    and is_naming(taken.names())
    and maps(taken.names(), grown, pattern_in(charted, level + 1, taken.target()))
    and every dot in 2..max_dots {
      taken.names()[dot] == dot or not is_within(grown, links.among(dot))
    }
}

spec fn has_sound_steps(charted: [Level], level: Int, end: Int) -> Bool {
  every pattern in 0..end {
    every link in 0..max_links {
      has(pattern_in(charted, level, pattern), link) or is_sound_step(charted, level, pattern, link)
    }
  }
}

spec fn is_sound(charted: [Level]) -> Bool {
  opaque

  is_listed(charted, 0, 0) and pattern_in(charted, 0, 0) == 0 and every level in 0..max_level {
    level < charted.size and has_sound_steps(charted, level, charted[level].patterns.size)
  }
}

pub spec fn is_pattern(level: Int, pattern: Int) -> Bool { is_listed(levels, level, pattern) }

// These two are `patterns` and `step`, with a value for any arguments.
pub spec fn pattern_at(level: Int, pattern: Int) -> Links { pattern_in(levels, level, pattern) }

pub spec fn step_at(level: Int, pattern: Int, link: Link) -> Step {
  opaque

  step_in(levels, level, pattern, link)
}

// Under other names, the position has Red's pattern and `rest`, and `blue`. Those fit its board.
pub spec fn is_located(
  position: Position,
  level: Int,
  pattern: Int,
  rest: Links,
  blue: Links,
) -> Bool {
  opaque

  red = pattern_at(level, pattern) | rest
  is_listed(levels, level, pattern)
    and pattern_at(level, pattern) & rest == 0
    and red & blue == 0
    and (red | blue) >> max_links == 0
    and naming.are_alike(position, Position { red, blue })
    and every dots in 2..=max_dots {
      not is_within(position.colored(), links.among(dots))
        or is_within(red | blue, links.among(dots))
    }
}

proof fn starts_located(position: Position) {
  require passed_its_check()
  claim is_located(position, 0, 0, position.red, position.blue)

  prove is_listed(levels, 0, 0) and pattern_at(0, 0) == 0
  prove naming.renames(naming.unchanged(), position, position)
}

// What a set of links is called after a step.
pub spec fn set_after(level: Int, pattern: Int, link: Link, set: Links) -> Links {
  opaque
  spec names = step_at(level, pattern, link).names()
  claim if can_step(level, pattern, link) and set >> max_links == 0 {
    is_naming(names) and maps(names, set, result)
  } by {
    step_is_sound(level, pattern, link)
  }

  given = step_at(level, pattern, link).names()
  if is_naming(given) and set >> max_links == 0 { naming.image(given, set) } else { 0 }
}

pub spec fn can_step(level: Int, pattern: Int, link: Link) -> Bool {
  passed_its_check()
    and is_pattern(level, pattern)
    and level < max_level
    and not has(pattern_at(level, pattern), link)
}

proof fn step_is_sound(level: Int, pattern: Int, link: Link) {
  require can_step(level, pattern, link)
  claim is_sound_step(levels, level, pattern, link),
    is_naming(step_at(level, pattern, link).names())

  unfold is_sound(levels)
}

pub proof fn renames_set(
  level: Int,
  pattern: Int,
  link: Link,
  map: LinkMap,
  set: Links,
  mapped: Links,
) {
  spec names = step_at(level, pattern, link).names()

  require every each in 0..max_links { is_renamed(names, each, map[each]) }
  require can_step(level, pattern, link),
    set >> max_links == 0,
    is_mapped(set, map, max_links, mapped)

  claim mapped == set_after(level, pattern, link, set)

  step_is_sound(level, pattern, link)
  mapped_is_image(names, map, set, mapped)
  naming.has_one_image(names, set, mapped, set_after(level, pattern, link, set))
}

pub proof fn step_locates(position: Position, level: Int, pattern: Int, link: Link) {
  require can_step(level, pattern, link), position.red == pattern_at(level, pattern) | only(link)

  spec blue = set_after(level, pattern, link, position.blue)
  claim is_located(position, level + 1, step_at(level, pattern, link).target(), 0, blue)

  prove naming.renames(naming.unchanged(), position, position), only(link).count_ones() == 1
  rest = set_after(level, pattern, link, only(link) & ~only(link))
  stays_located(position, level, pattern, link, (only(link), position.blue), (rest, blue))
  prove rest == 0
}

proof fn can_go_on(position: Position, level: Int, pattern: Int, link: Link, from: (Links, Links)) {
  require passed_its_check(),
    is_located(position, level, pattern, from.0, from.1),
    has(from.0, link),
    level < max_level
  claim can_step(level, pattern, link),
    (from.0 & ~only(link)) >> max_links == 0,
    from.1 >> max_links == 0

  unfold is_located(position, level, pattern, from.0, from.1)
}

proof fn stays_located(
  position: Position,
  level: Int,
  pattern: Int,
  link: Link,
  from: (Links, Links),
  to: (Links, Links),
) {
  spec taken = step_at(level, pattern, link)

  require can_step(level, pattern, link),
    is_located(position, level, pattern, from.0, from.1),
    has(from.0, link)
  require to.0 == set_after(level, pattern, link, from.0 & ~only(link)),
    to.1 == set_after(level, pattern, link, from.1)

  claim is_located(position, level + 1, taken.target(), to.0, to.1)
  claim to.0.count_ones() == from.0.count_ones() - 1

  unfold is_located(position, level, pattern, from.0, from.1)
  (names, rest) = (taken.names(), from.0 & ~only(link))
  (grown, target) = (pattern_at(level, pattern) | only(link), pattern_at(level + 1, taken.target()))
  step_is_sound(level, pattern, link)
  prove grown | rest == pattern_at(level, pattern) | from.0, grown & rest == 0
  links.counts_one_fewer(from.0, link)
  can_go_on(position, level, pattern, link, from)
  naming.same_count(names, rest, to.0)
  naming.stay_apart(names, grown, rest, target, to.0)
  naming.stay_apart(names, grown | rest, from.1, target | to.0, to.1)
  naming.stays_alike(
    position,
    names,
    Position { red: grown | rest, blue: from.1 },
    Position { red: target | to.0, blue: to.1 },
  )
  prove every dots in 2..=max_dots {
    if is_within(grown | rest | from.1, links.among(dots)) {
      is_within(target | to.0 | to.1, links.among(dots))
    }
  } by {
    links.both_are_within(grown, rest, links.among(dots))
    links.both_are_within(grown | rest, from.1, links.among(dots))
    prove every dot in dots..max_dots { is_within(grown, links.among(dot)) } by {
      links.boards_nest(grown, dots, dot)
    }

    naming.stays_on_board(names, dots, grown | rest | from.1, target | to.0 | to.1)
  }
}
