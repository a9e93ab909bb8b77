import random
import ./marks { has_mark, random_rows, random_set }
import ./sheet { min_items }

test "a set is marked if it was marked with each item added" (items: ItemCount, seed: u64) {
  var rng = random.new(seed), packed = List.filled(slot_count(items), sheet.full)
  size = 1 + rng.below(items)
  rows = random_rows(sheet.row_count(items), 3, edit rng)
  _ = pack_shrunk(rows, size, edit packed)
  singles = List.filled_by(items, item => u32(1) << item)
  for _ in 0..300 {
    set = random_set(items, size - 1, edit rng)
    expect is_marked(packed, items, set)
      == singles.all(added => set & added != 0 or has_mark(rows, set | added))
  }
}

test "one set is enough to change the extent" {
  var packed = List.filled(slot_count(min_items), blank)
  var rows = List.filled(sheet.row_count(min_items), sheet.full)
  expect pack_shrunk(rows, min_items - 1, edit packed) == :all_sets

  rows[rows.size - 1][63] = 0x7f
  expect pack_shrunk(rows, min_items - 1, edit packed) == :some_sets
  expect pack_shrunk(rows, min_items, edit packed) == :no_sets
}

expect 2 * slot_count(max_items) < sheet.row_count(max_items)
