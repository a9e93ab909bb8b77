// The forbidden figure, and all the places where it fits on a board.
part proofs/figure

import ./links { Dot, DotCount, Links, max_dots, max_links }
import ./naming { Names, is_copy, is_naming, joined, maps, swapping }

pub table Named | drawing: Str        | description: Str {
  triangle      | "AB BC CA"          | "a loop of three links"
  square        | "AB BC CD DA"       | "a loop of four links"
  pentagon      | "AB BC CD DE EA"    | "a loop of five links"
  hexagon       | "AB BC CD DE EF FA" | "a loop of six links"
  path          | "AB BC CD"          | "three links in a row"
  claw          | "AB AC AD"          | "three links from one dot"
  diamond       | "AB BC CA BD CD"    | "two triangles that share a link"
  bowtie        | "AB BC CA CD DE EC" | "two triangles that share a dot"
  tetrahedron   | "AB AC AD BC BD CD" | "four dots with all of their links"
}

// `shape` is the figure in any one place.
pub type Figure { pub readonly name: Text, pub readonly shape: Links }
  where shape != 0 and shape >> max_links == 0

// Reads a figure's name, or its links, as in "AB,BC,CA".
pub fn Figure.parse(text: Str) -> Figure? {
  if Named.from_name(text.lower_ascii()) is some(named) {
    shape = parse_shape(named.drawing) else panic("a named figure's drawing is a list of links")
    return Figure { name: named.name, shape }
  }

  Figure { name: "figure", shape: try parse_shape(text) }
}

fn parse_shape(text: Str) -> Links? {
  var shape: Links = 0
  for link in try links.parse_list(text) { shape |= links.only(link) }
  shape
}

// Each set in the list is the figure with its dots renamed, and none on the board is missed.
pub spec fn Figure.has_copies(self, dots: DotCount, listed: [Links]) -> Bool {
  opaque

  every placed: Links {
    listed.has(placed) == (is_copy(@shape, placed) and links.is_within(placed, links.among(dots)))
  }
}

// Returns each set of links on the board that makes the figure, once. There are none if the figure
// has more dots than the board.
pub fn Figure.copies(self, dots: DotCount) -> List<Links> {
  claim every placed in result { links.is_within(placed, links.among(dots)) }
  claim @has_copies(dots, result)

  // Every renaming can be reached by swapping dots that are next to each other.
  var found: List<Links> = [@shape], seen = Set.of([@shape]), next = 0
  prove is_naming(naming.unchanged()) and maps(naming.unchanged(), @shape, @shape)
  while next < found.size {
    invariant 0 <= next <= found.size and found.has(@shape)
    invariant every placed in found { is_copy(@shape, placed) }
    invariant every placed in seen { found.has(placed) }
    invariant every i in 0..next { has_swaps(found, found[i], max_dots) }

    for dot in 1..max_dots {
      invariant next < found.size and found.has(@shape)
      invariant every placed in found { is_copy(@shape, placed) }
      invariant every placed in seen { found.has(placed) }
      invariant every i in 0..next { has_swaps(found, found[i], max_dots) }
      invariant has_swaps(found, found[next], dot)

      swapped = swap_with_previous(found[next], dot)
      proof naming.copy_of_copy(@shape, found[next], swapped, swapping(dot - 1, dot))
      if not seen.has(swapped) {
        seen.add(swapped)
        found.push(swapped)
      }
    }

    next += 1
  }

  proof swaps_reach_every_copy(found, @shape)
  found.filter(placed => links.is_within(placed, links.among(dots)))
}

// For each dot, its links to the dots after it.
const to_later_dots: List<Links> = List.filled_by(max_dots, dot => links_to_later(dot))

fn links_to_later(dot: Dot) -> Links {
  var set: Links = 0
  for later in dot + 1..max_dots { set |= links.only(links.between(dot, later)) }
  set
}

// The two dots' links to a later dot are next to each other in a mask, and their links to the
// earlier dots are two runs that are side by side.
inline fn swap_with_previous(set: Links, dot: Dot) -> Links {
  claim if set >> max_links == 0 and dot > 0 { maps(swapping(dot - 1, dot), set, result) }

  previous = dot - 1
  to_earlier = ((u32(1) << previous) - 1) << (previous * (previous - 1) / 2)
  swapped = swap_bits(swap_bits(set, to_later_dots[dot] >> 1, 1), to_earlier, previous)
  prove every a in 0..8 {
    every b in 0..8 {
      links.joins(set, a, b)
        == links.joins(swapped, naming.swapped(a, previous, dot), naming.swapped(b, previous, dot))
    }
  } by bits

  swapped
}

// Swaps each of the `lower` bits with the one that's `distance` above it.
inline fn swap_bits(set: Links, lower: Links, distance: Int) -> Links {
  differing = (set ^ (set >> distance)) & lower
  set ^ differing ^ (differing << distance)
}
