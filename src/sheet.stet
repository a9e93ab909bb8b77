// A sheet has a mark, one bit, for every set of one size that can be chosen from some items. So
// one vector instruction works on hundreds of sets.
//
// A set is a mask of items, and that mask is its address:
//
//     item 0          isn't stored, since the other items and the size tell whether it's in the set
//     items 1 to 3    choose a bit of a byte
//     items 4 to 9    choose a byte of a row
//     items 10 and up choose a row
//
// That leaves bits for sets that are larger or smaller by 2, 4 and so on. Those may hold anything,
// and no operation lets them affect the sets of the right size.

pub type Items = u32
pub type Row = [u8; 64]

// How many items have their place within a row.
pub const row_items = 10

// The smallest sheet has 16 rows, which is the most that are worked on together.
pub const min_items = 14
pub const max_items = 22
pub type ItemCount = Int where min_items <= it <= max_items

pub const blank: Row = [0; 64]
pub const full: Row = [0xff; 64]

pub inline fn row_count(items: ItemCount) -> Size { 1 << (items - row_items) }

pub inline fn row_by(byte_at: fn(Int) -> u8) -> Row {
  var row = [u8(0); 64]
  for k in 0..64 { row[k] = byte_at(k) }
  row
}

pub inline fn both(a: Row, b: Row) -> Row { row_by(k => a[k] & b[k]) }

pub inline fn either(a: Row, b: Row) -> Row { row_by(k => a[k] | b[k]) }

pub inline fn without(a: Row, b: Row) -> Row { row_by(k => a[k] & ~b[k]) }

// Marks a row by a test of items 1 to 9. It's slow, and is meant for making constants.
pub fn row_where(is_marked: fn(Items) -> Bool) -> Row {
  var row = [u8(0); 64]
  for bit in 0..512 {
    if is_marked(u32(2 * bit)) { row[bit / 8] |= u8(1) << (bit % 8) }
  }

  row
}

const by_parity: [Row; 2] = [
  row_where(set => set.count_ones() % 2 == 0),
  row_where(set => set.count_ones() % 2 == 1),
]

// Returns the sets in that row that have item 0.
pub inline fn having_first(row: Int, size: Int) -> Row { by_parity[~(row.count_ones() ^ size) & 1] }

const having_low: List<Row> = List.filled_by(32, low => supersets(u32(low) << 1))
const having_high: List<Row> = List.filled_by(16, high => supersets(u32(high) << 6))

fn supersets(part: Items) -> Row { row_where(set => set & part == part) }

// Returns the sets in a row that have all of the part's items from 1 to 9.
pub inline fn having(part: Items) -> Row {
  both(having_low[Int((part >> 1) & 31)], having_high[Int((part >> 6) & 15)])
}

// Marks just the sets that contain one of the parts. It overwrites `spare`.
pub simd fn mark_containing(edit rows: [Row], size: Int, parts: [Items], edit spare: List<Row>) {
  for edit row in rows { row = blank }
  if parts.is_empty() { return }

  // The parts that need item 0 are kept apart, since they count only for the sets that have it.
  spare.clear()
  spare.grow_to(rows.size, blank)
  for part in parts {
    at = Int(part >> row_items)
    marks = having(part)
    rows[at] = either(rows[at], both(marks, [u8(part & 1) -% 1; 64]))
    spare[at] = either(spare[at], marks)
  }

  spread(edit rows)
  spread(edit spare)
  for at in 0..rows.size {
    rows[at] = either(rows[at], both(spare[at], having_first(at, size)))
  }
}

// Copies each row's marks to all the rows that have its items and more, for three items in a pass.
// The last pass may repeat an item, which does no harm.
simd fn spread(edit rows: [Row]) {
  item_count = rows.size.trailing_zeros()
  for first in 0..item_count by 3 {
    stride = 1 << min(first, item_count - 3)
    for_each_group(rows.size, 7 * stride, base => {
      var group = [blank; 8]
      for i in 0..8 { group[i] = rows[base + i * stride] }
      for item in 0..3 {
        for i in 0..8 { group[i] = either(group[i], group[i & ~(1 << item)]) }
      }

      for i in 0..8 { rows[base + i * stride] = group[i] }
    })
  }
}

// Visits each row number that has none of the bits in `varying`.
pub inline fn for_each_group(count: Size, varying: Int, visit: fn(Size)) {
  var base = 0
  while 0 <= base < count {
    visit(base)
    base = ((base | varying) + 1) & ~varying
  }
}

// Also marks each set that lacks at least one of these items.
pub simd fn mark_lacking(edit rows: [Row], size: Int, items: Items) {
  needed_by_row = Int(items >> row_items)
  for at in 0..rows.size {
    var having_all = if at & needed_by_row == needed_by_row { having(items) } else { blank }
    if items & 1 != 0 { having_all = both(having_all, having_first(at, size)) }
    rows[at] = either(rows[at], without(full, having_all))
  }
}

// Passes on each row of the sheet for sets that are one smaller than `size`. A set is marked there
// if it's marked here whichever item is added to it.
pub inline fn shrink(rows: [Row], size: Int, store: fn(Int, Row)) {
  for base in 0..rows.size by 8 {
    own = rows[base..base + 8]
    var group = [full; 8]
    var lacking = (rows.size - 8) & ~base
    while lacking != 0 {
      larger = base | (lacking & -lacking)
      others = rows[larger..larger + 8]
      for i in 0..8 { group[i] = both(group[i], others[i]) }
      lacking &= lacking - 1
    }

    for i in 0..8 {
      var row = both(group[i], shrink_within(own[i]))
      for item in 0..3 {
        if i & (1 << item) == 0 { row = both(row, own[i | (1 << item)]) }
      }

      store(base + i, both(row, either(own[i], having_first(base + i, size - 1))))
    }
  }
}

// The sets in a row that have an item from 1 to 9.
pub const having_one: [Row; row_items] = list_having_one()

fn list_having_one() -> [Row; row_items] {
  var rows = [blank; row_items]
  for item in 1..row_items { rows[item] = supersets(u32(1) << item) }
  rows
}

// Does the same for items 1 to 9 alone.
inline fn shrink_within(row: Row) -> Row {
  var kept = full
  for i in 0..3 {
    kept = both(kept, either(row_by(k => row[k] >> (1 << i)), having_one[1 + i]))
  }

  for i in 0..6 {
    kept = both(kept, either(row_by(k => row[k ^ (1 << i)]), having_one[4 + i]))
  }

  kept
}

// Reads a set's mark from the row that it's in.
pub inline fn is_marked(row: Row, set: Items) -> Bool {
  (row[Int((set >> 4) & 63)] >> Int((set >> 1) & 7)) & 1 != 0
}
