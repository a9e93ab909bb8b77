// The proofs take it on trust that the endgame knows which of Red's patterns contain the figure.
// This checks every pattern, for every figure of up to 14 links on seven and eight dots.
import /src/atlas { max_level }
import /src/endgame { Endgame }
import /src/figure { Figure }
import /src/game { Rules }
import /src/labeling { Key }
import /src/links { Links }
import /src/position { Position }

fn key_of(set: Links) -> Key { labeling.key(Position { red: set }) }

// Returns the key of each figure that can be made from some of these links.
fn figures_in(set: Links) -> Set<Key> {
  var found = Set<Key>(), part = set
  while part != 0 {
    found.add(key_of(part))
    part = (part - 1) & set
  }

  found
}

// `contents` has the figures in each of the atlas's patterns.
fn check(rules: Rules, contents: [List<Set<Key>>]) {
  (board, endgame) = (links.among(rules.dots), Endgame.new(rules))
  key = key_of(rules.figure.shape)
  for level in 0..=board.count_ones().ceil_div(2) {
    for pattern, red in atlas.patterns(level) {
      is_viable = links.is_within(red, board) and not contents[level][pattern].has(key)
      if endgame.is_viable(level, pattern) != is_viable {
        figure = links.names(rules.figure.shape)
        panic("avoiding {figure} on {rules.dots} dots, it's wrong about {links.names(red)}")
      }
    }
  }
}

fn main() {
  contents =
    List.filled_by(max_level + 1, level => atlas.patterns(level).map(red => figures_in(red)))
  for dots in 7..=8 {
    var count = 0
    for level in 1..=max_level {
      for shape in atlas.patterns(level) {
        figure = Figure.parse(links.names(shape)) else panic("not a figure")
        check(Rules.of(dots, figure) else continue, contents)
        count += 1
      }
    }

    Console.print("{dots} dots: {count} figures")
  }
}
