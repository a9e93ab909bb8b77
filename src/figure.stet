// The forbidden figure, and all the places where it fits on a board.
import ./links { Dot, DotCount, Links, max_dots, max_links }

pub table Named | drawing: Str        | description: Str {
  triangle      | "AB BC CA"          | "a loop of three links"
  square        | "AB BC CD DA"       | "a loop of four links"
  pentagon      | "AB BC CD DE EA"    | "a loop of five links"
  hexagon       | "AB BC CD DE EF FA" | "a loop of six links"
  path          | "AB BC CD"          | "three links in a row"
  claw          | "AB AC AD"          | "three links from one dot"
  diamond       | "AB BC CA BD CD"    | "two triangles that share a link"
  bowtie        | "AB BC CA CD DE EC" | "two triangles that share a dot"
  tetrahedron   | "AB AC AD BC BD CD" | "four dots with all of their links"
}

// `shape` is the figure in any one place.
pub type Figure { pub readonly name: Text, pub readonly shape: Links }
  where shape != 0 and shape >> max_links == 0

const separators = ascii_set(", ")

// Reads a figure's name, or its links, as in "AB,BC,CA".
pub fn Figure.parse(text: Str) -> Figure? {
  if Named.from_name(text.lower_ascii()) is some(named) {
    return Figure { name: named.name, shape: try parse_shape(named.drawing) }
  }

  Figure { name: "figure", shape: try parse_shape(text) }
}

// A link that's listed twice is refused, since it's probably a slip for another one.
fn parse_shape(text: Str) -> Links? {
  var shape: Links = 0
  for word in text.split_in(separators) {
    if word.is_empty() { continue }
    link = try links.parse(word)
    if links.has(shape, link) { return none }
    shape |= links.only(link)
  }

  if shape == 0 { none } else { shape }
}

// Returns each set of links on the board that makes the figure, once. There are none if the figure
// has more dots than the board.
pub fn Figure.copies(self, dots: DotCount) -> List<Links> {
  claim every placed in result { links.is_within(placed, links.among(dots)) }

  // Every renaming can be reached by swapping dots that are next to each other.
  var found: List<Links> = [@shape], seen = Set.of([@shape]), next = 0
  while next < found.size {
    for dot in 1..max_dots {
      swapped = swap_dots(found[next], dot - 1, dot)
      if not seen.has(swapped) {
        seen.add(swapped)
        found.push(swapped)
      }
    }

    next += 1
  }

  found.filter(placed => links.is_within(placed, links.among(dots)))
}

fn swap_dots(set: Links, a: Dot, b: Dot) -> Links {
  var swapped = set
  for other in 0..max_dots {
    if other == a or other == b { continue }
    pair = links.only(links.between(a, other)) | links.only(links.between(b, other))
    if (set & pair).count_ones() == 1 { swapped ^= pair }
  }

  swapped
}
