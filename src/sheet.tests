import random
import ./marks { has_mark, random_rows, random_set }

test "it marks just the sets that contain a part" (items: ItemCount, seed: u64) {
  var rng = random.new(seed)
  size = rng.below(items + 1)
  parts = List.filled_by(rng.below(6), _ => random_set(items, 1 + rng.below(4), edit rng))
  var rows = List.filled(row_count(items), full), spare = List.filled(row_count(items), full)
  mark_containing(edit rows, size, parts, edit spare)
  for _ in 0..300 {
    set = random_set(items, size, edit rng)
    expect has_mark(rows, set) == parts.any(part => part & set == part)
  }
}

test "it adds just the sets that lack an item" (seed: u64) {
  var rng = random.new(seed)
  size = rng.below(min_items + 1)
  wanted = random_set(min_items, rng.below(4), edit rng)
  before = random_rows(row_count(min_items), 1, edit rng)
  var rows = copy before
  mark_lacking(edit rows, size, wanted)
  for _ in 0..300 {
    set = random_set(min_items, size, edit rng)
    expect has_mark(rows, set) == (has_mark(before, set) or wanted & set != wanted)
  }
}
