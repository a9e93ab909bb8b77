// What it means to rename the dots, for claims to use. Nothing here is compiled.
part proofs/naming

import ./links { Dot, Links, joins, max_dots, max_links }
import ./position { Position }

// The new name of dot d is names[d].
pub type Names = [Dot; max_dots]

pub spec fn is_naming(names: Names) -> Bool {
  every a in 0..max_dots {
    every b in 0..max_dots { a == b or names[a] != names[b] }
  }
}

// Two dots are linked in `from` exactly when they're linked in `to` under their new names.
pub spec fn maps(names: Names, from: Links, to: Links) -> Bool {
  from >> max_links == 0 and to >> max_links == 0 and every a in 0..max_dots {
    every b in 0..max_dots { joins(from, a, b) == joins(to, names[a], names[b]) }
  }
}

pub spec fn is_copy(shape: Links, placed: Links) -> Bool {
  any names: Names { is_naming(names) and maps(names, shape, placed) }
}

pub spec fn renames(names: Names, from: Position, to: Position) -> Bool {
  is_naming(names) and maps(names, from.red, to.red) and maps(names, from.blue, to.blue)
}

// They differ only in how the dots are named.
pub spec fn are_alike(first: Position, second: Position) -> Bool {
  any names: Names { renames(names, first, second) }
}
