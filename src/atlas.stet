// Every pattern that Red's links can make, under its canonical labeling, and the steps that lead
// from one to the next. It's the same for every figure and board, so it's made at build time.
import ./labeling
import ./links { Dot, Link, Links, max_dots, max_links }
import ./position { Position }

// The most links that Red ever has.
pub const max_level = max_links / 2

// The patterns with one number of links. Each has a step for every link that it lacks, in order.
data Level { patterns: List<Links>, steps: List<Step> }

const levels: List<Level> = chart()

// Adds a link to a pattern, and renames the dots to make it canonical again. It has three bits for
// each dot's new name except the last, and above those the new pattern's number in its level.
pub type Step { bits: u32 }

const name_bits = 3 * (max_dots - 1)

fn Step.new(target: Int, names: [u32; max_dots]) -> Step {
  var bits = u32(target) << name_bits
  for dot in 0..max_dots - 1 { bits |= names[dot] << (3 * dot) }
  Step { bits }
}

pub inline fn Step.target(self) -> Int { Int(@bits >> name_bits) }

// A number for each link, padded to a whole vector.
pub type LinkMap = [u8; 32]

const lower_ends: LinkMap = ends_by(ends => ends.0)
const higher_ends: LinkMap = ends_by(ends => ends.1)

// The first of each dot's links to the dots before it.
const first_links: [u8; max_dots] = [0, 0, 1, 3, 6, 10, 15, 21]

fn ends_by(pick: fn((Dot, Dot)) -> Dot) -> LinkMap {
  var dots = [u8(0); 32]
  for link in 0..max_links { dots[link] = u8(pick(links.ends(link))) }
  dots
}

// Returns what each link is called after the step.
pub simd fn Step.renaming(self) -> LinkMap {
  // The numbers from 0 to 7 have an exclusive or of 0, so the last name is that of all the others.
  var name_bytes: u64 = 0, last: u64 = 0
  for dot in 0..max_dots - 1 {
    name = u64((@bits >> (3 * dot)) & 7)
    name_bytes |= name << (8 * dot)
    last ^= name
  }

  names = (name_bytes | (last << 56)).le_bytes()
  var renamed = [u8(0); 32]
  for link in 0..32 {
    a = names[Int(lower_ends[link] & 7)]
    b = names[Int(higher_ends[link] & 7)]
    renamed[link] = first_links[Int(max(a, b) & 7)] + min(a, b)
  }

  renamed
}

pub inline fn rename(set: Links, renaming: LinkMap) -> Links {
  var renamed: Links = 0
  links.for_each(set, link => { renamed |= u32(1) << Int(renaming[link]) })
  renamed
}

// Returns the patterns with that many links. Each uses the earliest dots that it can.
pub fn patterns(level: Int) -> [Links] { levels[level].patterns }

// Returns a step for each link that the pattern lacks, in order.
pub inline fn steps(level: Int, pattern: Int) -> [Step] {
  count = max_links - level
  levels[level].steps[pattern * count..(pattern + 1) * count]
}

pub inline fn step(level: Int, pattern: Int, link: Link) -> Step {
  require not links.has(patterns(level)[pattern], link)

  steps(level, pattern)[(~patterns(level)[pattern] & (links.only(link) - 1)).count_ones()]
}

// Returns the number of Red's pattern, and Blue's links under that pattern's names.
pub fn locate(position: Position) -> (Int, Links) {
  var pattern = 0, red = position.red, blue = position.blue
  for level in 0..position.red.count_ones() {
    link = red.trailing_zeros()
    taken = step(level, pattern, link)
    renaming = taken.renaming()
    pattern = taken.target()
    red = rename(red & ~links.only(link), renaming)
    blue = rename(blue, renaming)
  }

  (pattern, blue)
}

fn chart() -> List<Level> {
  var charted = List<Level>(), current: List<Links> = [0]
  for _ in 0..max_level {
    var numbers = Map<Links, Int>(), found = List<Step>()
    for pattern in current {
      links.for_each(links.among(max_dots) & ~pattern, link => {
        (key, names) = labeling.key_and_names(Position { red: pattern | links.only(link) })
        unused = numbers.size
        found.push(Step.new(numbers.get_or_insert(u32(key), unused), names))
      })
    }

    charted.push(Level { patterns: current, steps: found })
    current = numbers.keys()
  }

  charted + [Level { patterns: current, steps: [] }]
}
