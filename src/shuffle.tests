import random
import ./marks { has_mark, random_rows, random_set }
import ./sheet { Items, min_items }

// `order` has each item's destination, and then the extra item.
fn expect_merge(order: [Int], edit rng: random.Rng) {
  items: ItemCount = order.size - 1
  (extra, size) = (order[items], 1 + rng.below(items))
  var destinations = [u8(0xff); 32]
  for item in 0..items { destinations[item] = u8(order[item]) }

  packed = random_rows(packing.slot_count(items), 1, edit rng)
  before = random_rows(2 * sheet.row_count(items), 1, edit rng)
  var rows = copy before, spare = List.filled(sheet.row_count(items), sheet.full)
  merge(packed, size, destinations, extra, edit rows, edit spare)

  for _ in 0..200 {
    set = random_set(items + 1, size, edit rng)
    var source: Items = 0
    for item in 0..items { source |= ((set >> order[item]) & 1) << item }
    is_merged = (set >> extra) & 1 == 0 and packing.is_marked(packed, items, source)
    expect has_mark(rows, set) == (has_mark(before, set) or is_merged)
  }
}

test "each mark goes to the renumbered set" (more_items: u8, swaps: u8, seed: u64) {
  var rng = random.new(seed), order = List.filled_by(min_items + 1 + more_items % 8, item => item)
  for _ in 0..swaps { order.swap(rng.below(order.size), rng.below(order.size)) }
  expect_merge(order, edit rng)
}

// These move all the bit places' items to byte places at once, or to row places, and so on.
test "it can rotate the items by any distance" {
  var rng = random.new(1)
  distance = each(0..=min_items)
  expect_merge(List.filled_by(min_items + 1, item => (item + distance) % (min_items + 1)), edit rng)
}
