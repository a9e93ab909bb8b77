// Stores a finished sheet in less than half of its rows.
//
// The sets of one size use only some of a row's bits. Which ones depends on how many items the
// row's own number stands for, and rows that differ in that by 2, 4 and so on use different bits.
// So those are laid over each other in one slot. A slot can be read as any of its rows, since the
// others' marks look like sets of the wrong size.
import ./sheet { ItemCount, Items, Row, blank, both, either, max_items, row_items, without }

// The slot of each row, and how many slots there are.
data Layout { slots: List<u16>, size: Size }

const layouts: List<Layout> = List.filled_by(max_items - row_items + 1, bits => lay_out(bits))

fn lay_out(bits: Int) -> Layout {
  // Rows with an even number of items come first.
  var slots = List.filled(1 << bits, u16(0)), size = 0
  for parity in 0..2 {
    var next = List.filled(bits + 1, size)
    for row in 0..slots.size {
      count = row.count_ones()
      if count % 2 != parity { continue }
      slots[row] = u16(next[count])
      next[count] += 1
      size = max(size, next[count])
    }
  }

  Layout { slots, size }
}

pub fn slot_count(items: ItemCount) -> Size { layouts[items - row_items].size }

// Returns the slot that holds each row.
pub inline fn slots(items: ItemCount) -> [u16] { layouts[items - row_items].slots }

// The bits of a row whose sets have `index - max_items` of the items from 0 to 9.
const by_size: List<Row> = List.filled_by(
  2 * max_items,
  index => sheet.row_where(set => 0 <= index - max_items - set.count_ones() <= 1),
)

// Which of a sheet's sets are marked.
pub type Extent = no_sets | some_sets | all_sets

// Packs what `sheet.shrink` makes of the rows.
pub simd fn pack_shrunk(rows: [Row], size: Int, edit packed: [Row]) -> Extent {
  slot_of = slots(rows.size.trailing_zeros() + row_items)
  var marked = [u8(0); 64], unmarked = [u8(0); 64]
  for edit slot in packed { slot = blank }
  sheet.shrink(rows, size, (at, row) => {
    used = by_size[max_items + size - 1 - at.count_ones()]
    slot = Int(slot_of[at])
    packed[slot] = either(packed[slot], both(row, used))
    marked = either(marked, both(row, used))
    unmarked = either(unmarked, without(used, row))
  })

  if marked == blank { :no_sets } else if unmarked == blank { :all_sets } else { :some_sets }
}

pub inline fn is_marked(packed: [Row], items: ItemCount, set: Items) -> Bool {
  sheet.is_marked(packed[Int(slots(items)[Int(set >> row_items)])], set)
}
