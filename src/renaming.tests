// Renaming dots in the slow and obvious way, for tests to compare with.
import random
import ./links { Dot, Links, max_dots, max_links }
import ./position { Position }

// The new name of dot d is names[d].
pub fn rename_links(set: Links, names: [Dot]) -> Links {
  var renamed: Links = 0
  for link in 0..max_links {
    (a, b) = links.ends(link)
    if links.has(set, link) { renamed |= links.only(links.between(names[a], names[b])) }
  }

  renamed
}

pub fn rename(position: Position, names: [Dot]) -> Position {
  Position { red: rename_links(position.red, names), blue: rename_links(position.blue, names) }
}

pub fn shuffled_names(dots: links.DotCount, edit rng: random.Rng) -> List<Dot> {
  var names = List<Dot>.filled_by(max_dots, dot => dot)
  rng.shuffle(edit names[..dots])
  names
}

// Visits all 8! orders of the dots.
pub fn for_each_naming(visit: fn([Dot])) {
  for number in 0..40_320 {
    var names = List<Dot>(), rest = number
    for dot in 0..max_dots {
      names.insert(rest % (dot + 1), dot)
      rest /= dot + 1
    }

    visit(names)
  }
}

pub fn is_renaming(from: Position, to: Position) -> Bool { can_finish_renaming(from, to, []) }

// Tries each name for the next dot that agrees with the names given so far.
fn can_finish_renaming(from: Position, to: Position, names: List<Dot>) -> Bool {
  dot = names.size
  if dot == max_dots { return true }
  for name in 0..max_dots {
    if names.has(name) { continue }
    agrees = names.all(other_name => {
      other = names.find(other_name) else panic("it came from this list")
      color(from, other, dot) == color(to, other_name, name)
    })

    if agrees and can_finish_renaming(from, to, names + [name]) { return true }
  }

  false
}

fn color(position: Position, a: Dot, b: Dot) -> (Bool, Bool) {
  link = links.between(a, b)
  (links.has(position.red, link), links.has(position.blue, link))
}
