// Every pattern that Red's links can make, under its canonical labeling, and the steps that lead
// from one to the next. It's the same for every figure and board, so it's made at build time.
part proofs/atlas

import ./labeling
import ./links { Dot, DotCount, Link, Links, has, is_within, max_dots, max_links, only }
import ./naming { Names, is_naming, link_image, maps }
import ./position { Position }

// The most links that Red ever has.
pub const max_level = max_links / 2

// The patterns with one number of links. Each has a step for every link that it lacks, in order.
data Level { patterns: List<Links>, steps: List<Step> }

const levels: List<Level> = checked(chart())

// Each step only renames the dots, and leaves alone those that come after all of the pattern's.
// The build stops unless that's so. A proof can't tell that of so large a constant, so the claims
// that need it have it as a condition.
pub spec fn passed_its_check() -> Bool { is_sound(levels) }

// Adds a link to a pattern, and renames the dots to make it canonical again. It has three bits for
// each dot's new name except the last, and above those the new pattern's number in its level.
pub type Step { bits: u32 }

const name_bits = 3 * (max_dots - 1)

fn Step.new(target: Int, names: [u32; max_dots]) -> Step {
  var bits = u32(target) << name_bits
  for dot in 0..max_dots - 1 { bits |= names[dot] << (3 * dot) }
  Step { bits }
}

pub inline fn Step.target(self) -> Int { Int(@bits >> name_bits) }

// A number for each link, padded to a whole vector.
pub type LinkMap = [u8; 32]

const lower_ends: LinkMap = ends_by(ends => ends.0)
const higher_ends: LinkMap = ends_by(ends => ends.1)

// The first of each dot's links to the dots before it.
const first_links: [u8; max_dots] = [0, 0, 1, 3, 6, 10, 15, 21]

fn ends_by(pick: fn((Dot, Dot)) -> Dot) -> LinkMap {
  var dots = [u8(0); 32]
  for link in 0..max_links { dots[link] = u8(pick(links.ends(link))) }
  dots
}

// The numbers from 0 to 7 have an exclusive or of 0, so the last name is that of all the others.
inline fn Step.name_bytes(self) -> [u8; max_dots] {
  claim every dot in 0..8 { result[dot] < 8 }

  var name_bytes: u64 = 0, last: u64 = 0
  for dot in 0..max_dots - 1 {
    name = u64((@bits >> (3 * dot)) & 7)
    name_bytes |= name << (8 * dot)
    last ^= name
  }

  (name_bytes | (last << 56)).le_bytes()
}

// Returns what each link is called after the step.
pub simd fn Step.renaming(self) -> LinkMap {
  claim every link in 0..max_links { is_renamed(@names(), link, result[link]) }

  names = @name_bytes()
  var renamed = [u8(0); 32]
  for link in 0..32 {
    a = names[Int(lower_ends[link] & 7)]
    b = names[Int(higher_ends[link] & 7)]
    proof if link < max_links { tables_rename(@names(), link, a, b) }
    renamed[link] = first_links[Int(max(a, b) & 7)] + min(a, b)
  }

  renamed
}

pub inline fn rename(set: Links, renaming: LinkMap) -> Links {
  claim if set >> max_links == 0 { is_mapped(set, renaming, max_links, result) }

  var renamed: Links = 0
  links.for_each(set, link => {
    invariant set >> max_links != 0 or is_mapped(set, renaming, link, renamed)

    proof if renaming[link] < 32 { sets_one_bit(renamed, renaming[link]) }
    renamed |= u32(1) << Int(renaming[link])
  })

  renamed
}

// Returns the patterns with that many links. Each uses the earliest dots that it can.
pub fn patterns(level: Int) -> [Links] { levels[level].patterns }

// Returns a step for each link that the pattern lacks, in order.
pub inline fn steps(level: Int, pattern: Int) -> [Step] {
  count = max_links - level
  levels[level].steps[pattern * count..(pattern + 1) * count]
}

pub inline fn step(level: Int, pattern: Int, link: Link) -> Step {
  require not links.has(patterns(level)[pattern], link)
  claim result == step_at(level, pattern, link)

  steps(level, pattern)[(~patterns(level)[pattern] & (links.only(link) - 1)).count_ones()]
}

// Returns the number of Red's pattern, and Blue's links under that pattern's names.
pub fn locate(position: Position) -> (Int, Links) {
  claim if passed_its_check() {
    is_located(position, position.red.count_ones(), result.0, 0, result.1)
  }

  var pattern = 0, red = position.red, blue = position.blue
  proof if passed_its_check() { starts_located(position) }
  for level in 0..position.red.count_ones() {
    invariant if passed_its_check() {
      is_located(position, level, pattern, red, blue)
        and red.count_ones() == position.red.count_ones() - level
    }

    link = red.trailing_zeros()
    taken = step(level, pattern, link)
    renaming = taken.renaming()
    (new_red, new_blue) = (rename(red & ~only(link), renaming), rename(blue, renaming))
    proof if passed_its_check() {
      can_go_on(position, level, pattern, link, (red, blue))
      renames_set(level, pattern, link, renaming, red & ~only(link), new_red)
      renames_set(level, pattern, link, renaming, blue, new_blue)
      stays_located(position, level, pattern, link, (red, blue), (new_red, new_blue))
    }

    (pattern, red, blue) = (taken.target(), new_red, new_blue)
  }

  prove red == 0 or not passed_its_check()
  (pattern, blue)
}

fn checked(take charted: List<Level>) -> List<Level> {
  claim is_sound(result)

  if not check_steps(charted) { panic("a step doesn't just rename its pattern") }
  charted
}

fn check_steps(charted: [Level]) -> Bool {
  claim if result { is_sound(charted) }

  for level in 0..max_level {
    for pattern, red in charted[level].patterns {
      invariant has_sound_steps(charted, level, pattern)

      for link in 0..max_links {
        invariant every done in 0..link {
          has(red, done) or is_sound_step(charted, level, pattern, done)
        }

        if not has(red, link) and not check_step(charted, level, pattern, link) { return false }
      }
    }
  }

  charted[0].patterns == [0]
}

fn check_step(charted: [Level], level: Int, pattern: Int, link: Link) -> Bool {
  claim if result { is_sound_step(charted, level, pattern, link) }

  red = charted[level].patterns[pattern]
  at = pattern * (max_links - level) + (~red & (only(link) - 1)).count_ones()
  (taken, grown) = (charted[level].steps[at], red | only(link))
  (names, renaming) = (taken.name_bytes(), taken.renaming())
  target = charted[level + 1].patterns[taken.target()]
  if grown >> max_links != 0 or rename(grown, renaming) != target { return false }
  if any dot in 0..max_dots { not names.has(u8(dot)) } { return false }

  proof naming.all_used_is_naming(taken.names())
  proof mapped_is_image(taken.names(), renaming, grown, target)
  every dot in 2..max_dots { names[dot] == dot or not is_within(grown, links.among(dot)) }
}

fn chart() -> List<Level> {
  var charted = List<Level>(), current: List<Links> = [0]
  for _ in 0..max_level {
    var numbers = Map<Links, Int>(), found = List<Step>()
    for pattern in current {
      links.for_each(links.among(max_dots) & ~pattern, link => {
        (key, names) = labeling.key_and_names(Position { red: pattern | links.only(link) })
        unused = numbers.size
        found.push(Step.new(numbers.get_or_insert(u32(key), unused), names))
      })
    }

    charted.push(Level { patterns: current, steps: found })
    current = numbers.keys()
  }

  charted + [Level { patterns: current, steps: [] }]
}
