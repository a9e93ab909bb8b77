import random
import ./links { DotCount, Links }
import ./renaming { is_renaming, rename, rename_links, shuffled_names }
import ./samples { links_named }

fn position_of(stored: Key) -> Position {
  Position { red: u32(stored % (1 << max_links)), blue: u32(stored >> max_links) }
}

// A key that is itself a renaming of its position can't be shared by one that really differs.
fn expect_canonical(position: Position, edit rng: random.Rng) {
  stored = key(position)
  expect is_renaming(position, position_of(stored))
  for _ in 0..8 {
    expect key(rename(position, shuffled_names(max_dots, edit rng))) == stored
  }
}

test "a key is a renaming of its position, whatever the dots were called" (
  dots: DotCount,
  seed: u64,
) {
  var rng = random.new(seed)
  colored = u32(rng.below(1 << max_links)) & links.among(dots)
  red = u32(rng.below(1 << max_links)) & colored
  position = Position { red, blue: colored & ~red }
  expect_canonical(position, edit rng)
  expect links.is_within(position_of(key(position)).colored(), links.among(dots))
}

// Random positions seldom have ties, so this makes one that a random renaming leaves unchanged.
test "ties in a symmetric position are broken the same way" (dots: DotCount, seed: u64) {
  var rng = random.new(seed), masks: [Links; 3] = [0, 0, 0]
  symmetry = shuffled_names(dots, edit rng)
  links.for_each(links.among(dots), link => {
    color = rng.below(3)
    var image = links.only(link)
    while (masks[0] | masks[1] | masks[2]) & image == 0 {
      masks[color] |= image
      image = rename_links(image, symmetry)
    }
  })

  expect_canonical(Position { red: masks[0], blue: masks[1] }, edit rng)
}

// Every dot of these has two links, so refining can't tell any two dots or positions apart.
test "loops that look the same from every dot get different keys" (seed: u64) {
  var rng = random.new(seed)
  positions = ["AB BC CD DE EF FG GH HA", "AB BC CD DA EF FG GH HE", "AB BC CA DE EF FG GH HD"].map(
    text => Position { red: links_named(text) }
  )
  for position in positions { expect_canonical(position, edit rng) }
  expect Set.of(positions.map(position => key(position))).size == 3
}

test "swapping the colors makes another position" {
  expect key(Position { red: 0b011, blue: 0b100 }) != key(Position { red: 0b100, blue: 0b011 })
}

// The counts are those of OEIS A004102: graphs whose links have either of two colors.
test "small boards have as many keys as they have different positions" {
  (dots, expected) = each((2, 3), (3, 10), (4, 66), (5, 792))
  var keys = Set<u64>()
  for red in 0..=links.among(dots) {
    for blue in 0..=links.among(dots) {
      if red & blue == 0 { keys.add(key(Position { red: u32(red), blue: u32(blue) })) }
    }
  }

  expect keys.size == expected
}
