import random
import ./links { DotCount }
import ./renaming { is_renaming }

// The counts are those of OEIS A008406: graphs on eight dots, by their number of links.
test "each level has every pattern once" {
  expect List.filled_by(max_level + 1, level => patterns(level).size)
    == [1, 1, 2, 5, 11, 24, 56, 115, 221, 402, 663, 980, 1312, 1557, 1646]
}

// The proofs have this as a condition, so they would still pass if the build stopped checking it.
test "every step only renames the dots" {
  set_time_limit(120s)
  expect check_steps(levels)
}

test "locating a position only renames it, and keeps it on its board" (dots: DotCount, seed: u64) {
  var rng = random.new(seed), moves = links.list(links.among(dots)), position = Position {}
  rng.shuffle(edit moves)
  for link in moves[..rng.below(moves.size + 1)] { position = position.after(link) }

  (pattern, blue) = locate(position)
  located = Position { red: patterns(position.red.count_ones())[pattern], blue }
  expect is_renaming(position, located)
  expect links.is_within(located.colored(), links.among(dots))
}
