// Dots, the links between them, and sets of links as bit masks.
part proofs/links

pub const max_dots = 8
pub const max_links = 28

pub type DotCount = Int where 2 <= it <= max_dots
pub type Dot = Int where 0 <= it < max_dots

// Links are numbered AB, AC, BC, AD, BD, CD and so on. So a link has the same number on every
// board, and a smaller board uses the lowest bits of a mask.
pub type Link = Int where 0 <= it < max_links

// An edge mask, with a bit for each link.
pub type Links = u32

const ends_by_link: List<(Dot, Dot)> = list_ends()

fn list_ends() -> List<(Dot, Dot)> {
  var pairs = List<(Dot, Dot)>()
  for high in 1..max_dots {
    for low in 0..high { pairs.push((low, high)) }
  }

  pairs
}

pub fn between(a: Dot, b: Dot) -> Link {
  require a != b

  high = max(a, b)
  high * (high - 1) / 2 + min(a, b)
}

// Returns the earlier dot first.
pub fn ends(link: Link) -> (Dot, Dot) {
  claim result.0 < result.1 and between(result.0, result.1) == link

  ends_by_link[link]
}

// No two pairs of dots share a link.
claim every a in 0..8 {
  every b in 0..8 { a == b or ends(between(a, b)) == (min(a, b), max(a, b)) }
}

// Returns every link on a board with that many dots.
pub fn among(dots: DotCount) -> Links { (u32(1) << (dots * (dots - 1) / 2)) - 1 }

pub inline fn only(link: Link) -> Links { u32(1) << link }

pub inline fn has(set: Links, link: Link) -> Bool { set & only(link) != 0 }

pub inline fn is_within(part: Links, whole: Links) -> Bool { part & ~whole == 0 }

pub spec fn joins(set: Links, a: Dot, b: Dot) -> Bool {
  opaque

  a != b and has(set, between(a, b))
}

// Visits the links in order. They're Ints so that an invariant can name the next, or 32 at the end.
pub inline fn for_each(set: Links, visit: fn(Int)) {
  var remaining = set
  proof starts_in_order(set)
  while remaining != 0 {
    invariant is_tail(remaining, set)

    proof goes_in_order(remaining, set)
    visit(remaining.trailing_zeros())
    remaining &= remaining - 1  // This clears the lowest bit that's set.
  }
}

// Returns the links in alphabetical order, which is how people expect to read them.
pub fn list(set: Links) -> List<Link> {
  claim every link in 0..max_links { result.has(link) == has(set, link) }

  var found = List<Link>()
  for_each(set, link => {
    invariant every done in 0..max_links { found.has(done) == (done < link and has(set, done)) }

    found.push(link)
  })

  found.sorted_by(link => ends(link))
}

pub fn dot_name(dot: Dot) -> Text { "{Char(u8('A' + dot))}" }

pub fn name(link: Link) -> Text {
  claim spells(result.bytes, link)

  (low, high) = ends(link)
  dot_name(low) + dot_name(high)
}

pub fn names(set: Links) -> Text { list(set).map(link => name(link)).join(" ") }

spec fn is_letter_for(letter: u8, dot: Dot) -> Bool { letter == 'A' + dot or letter == 'a' + dot }

spec fn spells(word: [u8], link: Link) -> Bool {
  (low, high) = ends(link)
  word.size == 2
    and ((is_letter_for(word[0], low) and is_letter_for(word[1], high))
      or (is_letter_for(word[0], high) and is_letter_for(word[1], low)))
}

// Reads two different letters, in either order and either case.
pub fn parse(word: [u8]) -> Link? {
  claim every link in 0..max_links { (result == link) == spells(word, link) }

  [first, second] = word else return none
  a = try parse_dot(first)
  b = try parse_dot(second)
  if a == b { none } else { between(a, b) }
}

fn parse_dot(letter: u8) -> Dot? { Dot.of(Int(letter.lower_ascii()) - 'a') }

const separators = ascii_set(", ")

// Reads one or more links, as in "AB,BC,CA", and keeps their order. A link that's listed twice is
// refused, since it's probably a slip for another one.
pub fn parse_list(text: Str) -> List<Link>? {
  // No word is passed over.
  claim if result is some(listed) {
    every word in text.split_in(separators) {
      word.is_empty() or (parse(word) is some(link) and listed.has(link))
    }
  }

  var listed = List<Link>()
  for word in text.split_in(separators) {
    if word.is_empty() { continue }
    link = try parse(word)
    if listed.has(link) { return none }
    listed.push(link)
  }

  if listed.is_empty() { none } else { listed }
}
