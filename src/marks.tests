// Helpers for testing sheets one set at a time.
import random
import ./sheet { Items, Row, row_items }

// About one bit in 2^rarity is clear.
pub fn random_rows(count: Size, rarity: Int, edit rng: random.Rng) -> List<Row> {
  var rows = List.filled(count, sheet.blank)
  for edit row in rows {
    for at in 0..64 by 4 {
      var bits: u32 = 0
      for _ in 0..rarity { bits |= u32(rng.below(1 << 32)) }
      row[at..at + 4].copy_from(bits.le_bytes())
    }
  }

  rows
}

pub fn random_set(items: Int, size: Int, edit rng: random.Rng) -> Items {
  var set: Items = 0
  while set.count_ones() < size { set |= u32(1) << rng.below(items) }
  set
}

pub fn has_mark(rows: [Row], set: Items) -> Bool {
  sheet.is_marked(rows[Int(set >> row_items)], set)
}
