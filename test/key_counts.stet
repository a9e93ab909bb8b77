// Helps the scripts check labeling on far more positions than a test can.
//
// Pólya's theorem says how many different positions there are with given numbers of red and blue
// links. If labeling gave one position two keys, or two positions one, its counts would be off.
import /src/labeling { Key }
import /src/links { DotCount, max_links }
import /src/position { Position }

// counts[red][blue], for those numbers of links.
type Counts = [[Int; max_links + 1]; max_links + 1]

fn no_counts() -> Counts { [[0; max_links + 1]; max_links + 1] }

// The number of different positions is the average number that a renaming leaves unchanged.
fn counts_by_theorem(dots: DotCount) -> Counts {
  renamings = all_renamings(dots)
  var total = no_counts()
  for names in renamings {
    unchanged = count_unchanged(names)
    for red in 0..=max_links {
      for blue in 0..=max_links { total[red][blue] += unchanged[red][blue] }
    }
  }

  for edit row in total {
    for edit count in row { count /= renamings.size }
  }

  total
}

fn all_renamings(dots: Int) -> List<List<Int>> {
  if dots == 0 { return [[]] }
  var renamings = List<List<Int>>()
  for shorter in all_renamings(dots - 1) {
    for at in 0..dots { renamings.push(shorter[..at] + [dots - 1] + shorter[at..]) }
  }

  renamings
}

// A renaming moves the links around in cycles, and each cycle has to be all red, all blue or free.
fn count_unchanged(names: [Int]) -> Counts {
  var counts = no_counts(), seen: links.Links = 0
  counts[0][0] = 1
  for start in links.list(links.among(names.size)) {
    var link = start, length = 0
    while not links.has(seen, link) {
      seen |= links.only(link)
      (a, b) = links.ends(link)
      link = links.between(names[a], names[b])
      length += 1
    }

    if length == 0 { continue }
    for red in reverse 0..=max_links {
      for blue in reverse 0..=max_links {
        if red >= length { counts[red][blue] += counts[red - length][blue] }
        if blue >= length { counts[red][blue] += counts[red][blue - length] }
      }
    }
  }

  counts
}

fn position_of(key: Key) -> Position {
  Position { red: u32(key % (1 << max_links)), blue: u32(key >> max_links) }
}

fn expect_counts(dots: DotCount, keys: Set<Key>, is_covered: fn(Int, Int) -> Bool) {
  var found = no_counts()
  for key in keys {
    position = position_of(key)
    found[position.red.count_ones()][position.blue.count_ones()] += 1
  }

  expected = counts_by_theorem(dots)
  for red in 0..=max_links {
    for blue in 0..=max_links {
      if is_covered(red, blue) and found[red][blue] != expected[red][blue] {
        panic(
          "{dots} dots, {red} red and {blue} blue: {found[red][blue]} keys, not {expected[red][blue]}"
        )
      }
    }
  }

  Console.print("{dots} dots: {keys.size} keys")
}

// Labels all 14 million colorings of six dots.
pub fn check_every_coloring() {
  board = links.among(6)
  var keys = Set<Key>()
  for colored in 0..=board {
    var red = u32(colored)
    loop {
      keys.add(labeling.key(Position { red, blue: u32(colored) & ~red }))
      if red == 0 { break }
      red = (red - 1) & u32(colored)
    }
  }

  expect_counts(6, keys, (_, _) => true)
}

// Reaches the positions a link at a time, so each is labeled under many different names.
pub fn check_by_growing(dots: DotCount, is_covered: fn(Int, Int) -> Bool) {
  var keys = Set.of([labeling.key(Position {})]), waiting: List<Position> = [Position {}]
  while waiting.pop() is some(position) {
    links.for_each(links.among(dots) & ~position.colored(), link => {
      with_red = Position { ..position, red: position.red | links.only(link) }
      with_blue = Position { ..position, blue: position.blue | links.only(link) }
      for next in [with_red, with_blue] {
        if not is_covered(next.red.count_ones(), next.blue.count_ones()) { continue }
        key = labeling.key(next)
        if not keys.has(key) {
          keys.add(key)
          waiting.push(next)
        }
      }
    })
  }

  expect_counts(dots, keys, is_covered)
}
