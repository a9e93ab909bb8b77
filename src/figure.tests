import random
import ./position { Position }
import ./renaming { for_each_naming, is_renaming, rename_links }
import ./samples { random_rules }

fn figure(text: Str) -> Figure { Figure.parse(text) else panic("not a figure") }

fn count_copies(text: Str, dots: DotCount) -> Int { figure(text).copies(dots).size }

// Each count is the ways to choose the figure's dots in order, over its number of symmetries.
test count_copies {
  "triangle", 3    => 1
  "triangle", 6    => 20
  "square", 6      => 45
  "pentagon", 6    => 72
  "hexagon", 8     => 1680
  "path", 4        => 12
  "claw", 5        => 20
  "diamond", 4     => 6
  "bowtie", 5      => 15
  "tetrahedron", 8 => 70
  "square", 3      => 0
  "GH", 2          => 1
  "AB,CD,EF,GH", 8 => 105
}

test "the copies are just the sets of links that are renamings of the figure" (seed: u16) {
  shape = u32(seed) % links.among(5) + 1
  copies = Figure { name: "figure", shape }.copies(5)
  var expected = List<Links>()
  for set in 0..=links.among(5) {
    if set.count_ones() != shape.count_ones() { continue }
    if is_renaming(Position { red: shape }, Position { red: u32(set) }) { expected.push(u32(set)) }
  }

  expect copies.sorted() == expected
}

test "on any board, the copies are what the renamings make of the figure" (
  dots: DotCount,
  seed: u64,
) {
  set_time_limit(120s)
  var rng = random.new(seed), expected = Set<Links>()
  drawn = random_rules(max_dots, edit rng).figure
  for_each_naming(names => {
    placed = rename_links(drawn.shape, names)
    if placed <= links.among(dots) { expected.add(placed) }
  })

  expect drawn.copies(dots).sorted() == expected.keys().sorted()
}

test "a figure with no symmetry has a copy for each of the 8! renamings" {
  expect count_copies("AB,BC,CD,DE,EF,FG,CH", 8) == 40_320
}

test "a figure can be named or drawn" {
  expect figure("Triangle").name == "triangle"
  expect figure(each("AB,BC,CA", "ac, cb, ba", "AB BC CA")).shape == figure("triangle").shape
}

test "any figure is read as it was drawn" (bits: u32) {
  shape = bits % links.among(max_dots) + 1
  expect figure(links.names(shape).replace(" ", each(" ", ",", ", "))).shape == shape
}

test "other text isn't a figure" {
  expect Figure.parse(each("", ",", "circle", "AB,BA", "AB,CC", "AB,HI", "ABC")) is none
}
