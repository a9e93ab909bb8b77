// Renumbers a sheet's items, which moves every one of its marks.
//
// An item's place is the bit of the address that stands for it (see sheet.stet). Items that choose
// the row are reordered by storing the rows elsewhere, and those that choose the byte by one vector
// shuffle. Any other move is a trade between a place within the row and one that chooses the row,
// like a step of transposing a matrix. A pass makes three or four trades in registers, and three or
// four passes are nearly always enough.
import masks { Lane32 }
import ./packing
import ./sheet { ItemCount, Row, blank, both, either, full, row_by, row_items, without }

// For each place, the place that its item has to reach. It's padded to a whole vector.
pub type Destinations = [u8; 32]

// A bit for each place.
type Places = u32

// Item 0's place counts as one of the bit places.
const first_byte_place = 4
const byte_places: Places = 0b11_1111_0000

// `bound` has two masks of places: those whose items are bound for bit places, and above that those
// bound for row places.
type Progress { destinations: Destinations, bound: u64, row_places: Places }

// Adds a packed sheet's marks to `rows`, where its item i is called destinations[i]. `rows` has
// one item more, `extra`, which none of those sets has. It overwrites `spare`.
pub simd fn merge(
  packed: [Row],
  size: Int,
  destinations: Destinations,
  extra: Int,
  edit rows: [Row],
  edit spare: [Row],
) {
  require rows.size == 2 * spare.size

  // The first pass reads the slots out of order, which the processor does not foresee.
  for slot in 0..packed.size { packed.prefetch(slot) }

  items: ItemCount = spare.size.trailing_zeros() + row_items
  slots = packing.slots(items)
  var progress = Progress.new(destinations, items, extra)
  if progress.is_ready_for_bits()
      and not progress.are_bits_done()
      and progress.is_one_pass_from_bytes() {
    unpack_by_bits(packed, slots, size, progress.plan_bit_trades(), edit spare)
  } else {
    unpack_by_bytes(packed, slots, progress.plan_byte_trades(), edit spare)
  }

  while not progress.is_ready_for_bits() { trade_bytes(edit spare, progress.plan_byte_trades()) }
  while not progress.are_bits_done() { trade_bits(edit spare, size, progress.plan_bit_trades()) }
  while not progress.is_one_pass_from_bytes() {
    trade_bytes(edit spare, progress.plan_byte_trades())
  }

  trades = progress.plan_byte_trades()
  if extra < row_items {
    deliver_halves(spare, trades, progress, extra, size, edit rows)
  } else {
    deliver_whole(spare, trades, progress, edit rows)
  }
}

// Planning. Each plan updates the progress, as if its pass had been made.

// If the extra item's place is within the row, the last item fills it until the end.
inline fn Progress.new(given: Destinations, items: ItemCount, extra: Int) -> Progress {
  last = u8(items)
  stand_in = if extra < row_items { u8(extra) } else { last }
  var destinations = [u8(0); 32]
  for place in 0..32 {
    destinations[place] = if given[place] == last { stand_in } else { given[place] }
  }

  for_bits = masks.bitmask_x32(place => destinations[place] < first_byte_place)
  for_rows = masks.bitmask_x32(place => destinations[place] >= row_items)
  Progress {
    destinations,
    bound: u64(for_bits) | (u64(for_rows) << 32),
    row_places: u32(sheet.row_count(items) - 1) << row_items,
  }
}

inline fn Progress.for_bits(self) -> Places { u32.wrap(@bound) }

inline fn Progress.for_rows(self) -> Places { u32(@bound >> 32) }

// The byte places whose items have to leave them.
inline fn Progress.strays(self) -> Places { (@for_bits() | @for_rows()) & byte_places }

inline fn Progress.is_ready_for_bits(self) -> Bool { @for_bits() & byte_places == 0 }

inline fn Progress.is_one_pass_from_bytes(self) -> Bool { @strays().count_ones() <= 3 }

inline fn Progress.are_bits_done(self) -> Bool {
  (@destinations[0] == 0)
    & (@destinations[1] == 1)
    & (@destinations[2] == 2)
    & (@destinations[3] == 3)
}

inline fn Progress.swap(edit self, a: Lane32, b: Lane32) {
  @destinations.swap(a, b)
  differing = ((@bound >> a) ^ (@bound >> b)) & 0x1_0000_0001
  @bound ^= (differing << a) | (differing << b)
}

// Returns one of the places that's among the best, or else among the next best.
inline fn pick(places: Places, best: Places, next_best: Places) -> Lane32 {
  (u64(places & best) | (u64(places & next_best) << 32)).trailing_zeros() % 32
}

// For each of a group's row places, how far apart two rows are if they differ only there. They
// take 16 bits each.
type Strides = u64

inline fn stride(index: Int, place: Int) -> Strides { u64(1) << (16 * index + place - row_items) }

// Returns how far row i of a group is from the first.
inline fn offset(strides: Strides, i: Int) -> Int {
  part(strides, i, 0) | part(strides, i, 1) | part(strides, i, 2) | part(strides, i, 3)
}

inline fn part(strides: Strides, i: Int, index: Int) -> Int {
  if i & (1 << index) != 0 { Int(u16.wrap(strides >> (16 * index))) } else { 0 }
}

// Byte k of each row is first taken from order[k]. Then rows are interleaved `count` times. Each
// time, the items in places 5 and 6 move up, and place 7's goes to a row place, whose own goes
// to 5.
data ByteTrades { order: Row, strides: Strides, count: Int }

const unmoved: Row = row_by(k => u8(k))

// The shuffle that swaps two byte places, for each pair of them.
const swaps: List<Row> = List.filled_by(36, pair => swapping(1 << (pair / 6), 1 << (pair % 6)))

fn swapping(a: Int, b: Int) -> Row {
  row_by(k => u8(if (k & (a | b)).count_ones() == 1 { k ^ a ^ b } else { k }))
}

// Trades up to three of the strays.
inline fn Progress.plan_byte_trades(edit self) -> ByteTrades {
  count = min(3, min(@strays().count_ones(), (@row_places & ~@for_bits()).count_ones()))
  var unused_bytes = byte_places, unused_rows = @row_places, order = unmoved, strides: Strides = 0
  for i in 0..count {
    exit = 7 - i
    stray = pick(unused_bytes, @for_bits(), @for_rows())
    row = pick(unused_rows, ~(@for_bits() | @for_rows()), @for_rows())
    order = reorder(order, swaps[6 * (stray - first_byte_place) + exit - first_byte_place])
    strides |= stride(i, row)
    @swap(stray, exit)
    @swap(exit, row)
    unused_bytes &= ~(u32(1) << exit)
    unused_rows &= ~(u32(1) << row)
  }

  // It takes all three interleavings to bring places 5 to 7 around to where they began.
  for i in count..3 {
    strides |= stride(i, unused_rows.trailing_zeros())
    unused_rows &= unused_rows - 1
    @swap(5, 6)
    @swap(6, 7)
  }

  ByteTrades { order, strides, count }
}

// Each of `places` trades items with the group's row place of the same number.
data BitTrades { strides: Strides, places: Places }

// Brings each bit place its item, if that's in a row place. A bit place whose item is in another
// takes any item for now, so that a second pass can finish.
inline fn Progress.plan_bit_trades(edit self) -> BitTrades {
  var holders = [u32(0); 4], remaining = @for_bits()
  for _ in 0..4 {
    holder = remaining.trailing_zeros()
    holders[Int(@destinations[holder])] = u32(1) << holder
    remaining &= remaining - 1
  }

  var unused = @row_places, strides: Strides = 0, places: Places = 0
  others = ~@for_bits()
  for place in 0..4 {
    row = pick(unused, holders[place], others)
    is_traded = @destinations[place] != u8(place)
    strides |= stride(place, row)
    places |= u32(Int(is_traded)) << place
    @swap(place, if is_traded { row } else { place })
    unused &= ~(u32(1) << row)
  }

  BitTrades { strides, places }
}

// Returns the shuffle that finishes the byte places, once they have the right items.
inline fn Progress.last_order(self) -> Row {
  var order = [u8(0); 64]
  for i in 0..6 {
    destination = Int(@destinations[first_byte_place + i])
    order = either(order, both([u8(1) << i; 64], sheet.having_one[destination]))
  }

  order
}

// The passes.

inline fn reorder(row: Row, order: Row) -> Row { row_by(k => row[Int(order[k] & 63)]) }

// Loads a group of eight rows, and makes the trades among them.
inline fn traded(trades: ByteTrades, load: fn(Int) -> Row) -> [Row; 8] {
  var group = [blank; 8]
  for i in 0..8 {
    group[i] = reorder(load(offset(trades.strides, i)), trades.order)
  }

  if trades.count > 0 { interleave(edit group, 1) }
  if trades.count > 1 { interleave(edit group, 2) }
  if trades.count > 2 { interleave(edit group, 4) }
  group
}

// This is one quick instruction for each row, since no byte leaves its 16.
inline fn interleave(edit group: [Row; 8], gap: Int) {
  for i in 0..8 {
    if i & gap == 0 {
      (low, high) = (group[i], group[i | gap])
      group[i] = zip(low, high, 0)
      group[i | gap] = zip(low, high, 8)
    }
  }
}

inline fn zip(low: Row, high: Row, half: Int) -> Row {
  row_by(k => {
    from = (k & 0b110001) | half | ((k & 0b1100) >> 1)
    if k & 2 == 0 { low[from] } else { high[from] }
  })
}

simd fn unpack_by_bytes(packed: [Row], slots: [u16], trades: ByteTrades, edit rows: [Row]) {
  require slots.size == rows.size

  sheet.for_each_group(rows.size, offset(trades.strides, 7), base => {
    group = traded(trades, distance => packed[Int(slots[base | distance])])
    for i in 0..8 { rows[base | offset(trades.strides, i)] = group[i] }
  })
}

simd fn trade_bytes(edit rows: [Row], trades: ByteTrades) {
  sheet.for_each_group(rows.size, offset(trades.strides, 7), base => {
    group = traded(trades, distance => rows[base | distance])
    for i in 0..8 { rows[base | offset(trades.strides, i)] = group[i] }
  })
}

// Loads a group of sixteen rows, and makes the trades among them.
inline fn bits_traded(trades: BitTrades, base: Int, size: Int, load: fn(Int) -> Row) -> [Row; 16] {
  var group = [blank; 16]
  for i in 0..16 { group[i] = load(base | offset(trades.strides, i)) }
  if trades.places & 1 != 0 {
    (even, odd) = (sheet.having_first(base, size), sheet.having_first(base, size + 1))
    for i in 0..16 by 2 {
      (low, high) = (group[i], group[i | 1])
      moving = if (i ^ (i >> 1) ^ (i >> 2)) & 2 == 0 { even } else { odd }
      group[i] = blend(low, high, moving)
      group[i | 1] = row_by(k => low[k] ^ high[k] ^ group[i][k])
    }
  }

  if trades.places & 2 != 0 { trade_bit(edit group, 1, 0x55) }
  if trades.places & 4 != 0 { trade_bit(edit group, 2, 0x33) }
  if trades.places & 8 != 0 { trade_bit(edit group, 4, 0x0f) }
  group
}

// `lower` has the bits of a byte whose sets lack the item, and the others are `shift` above them.
inline fn trade_bit(edit group: [Row; 16], shift: Int, lower: u8) {
  for i in 0..16 {
    if i & (2 * shift) == 0 {
      (low, high) = (group[i], group[i | (2 * shift)])
      group[i] = blend(row_by(k => high[k] <<% shift), low, [lower; 64])
      group[i | (2 * shift)] = blend(high, row_by(k => low[k] >> shift), [lower; 64])
    }
  }
}

// Takes b's bits where the mask is set, and a's elsewhere.
inline fn blend(a: Row, b: Row, mask: Row) -> Row { row_by(k => a[k] ^ ((a[k] ^ b[k]) & mask[k])) }

simd fn unpack_by_bits(
  packed: [Row],
  slots: [u16],
  size: Int,
  trades: BitTrades,
  edit rows: [Row],
) {
  require slots.size == rows.size

  sheet.for_each_group(rows.size, offset(trades.strides, 15), base => {
    group = bits_traded(trades, base, size, at => packed[Int(slots[at])])
    for i in 0..16 { rows[base | offset(trades.strides, i)] = group[i] }
  })
}

simd fn trade_bits(edit rows: [Row], size: Int, trades: BitTrades) {
  sheet.for_each_group(rows.size, offset(trades.strides, 15), base => {
    group = bits_traded(trades, base, size, at => rows[at])
    for i in 0..16 { rows[base | offset(trades.strides, i)] = group[i] }
  })
}

// Makes the last trades, and passes on each row with the number that it ends up with.
inline fn deliver(rows: [Row], trades: ByteTrades, progress: Progress, store: fn(Int, Row)) {
  varying = offset(trades.strides, 7)
  var strides: Strides = 0
  for i in 0..3 {
    strides |= stride(
      i,
      progress.destinations[row_items + offset(trades.strides, 1 << i).trailing_zeros()],
    )
  }

  // Counting up to the next group flips its bits up to the lowest that's then set.
  var flips = [u16(0); 16], flipped: u16 = 0
  for bit in 0..rows.size.trailing_zeros() {
    flipped |= u16(~(varying >> bit) & 1)
      << (Int(progress.destinations[row_items + bit]) - row_items)
    flips[bit] = flipped
  }

  var target = 0
  sheet.for_each_group(rows.size, varying, base => {
    target ^= Int(flips[(base | rows.size).trailing_zeros()])
    group = traded(trades, distance => rows[base | distance])
    for i in 0..8 { store(target | offset(strides, i), group[i]) }
  })
}

simd fn deliver_whole(from: [Row], trades: ByteTrades, progress: Progress, edit rows: [Row]) {
  order = progress.last_order()
  deliver(from, trades, progress, (at, row) => { rows[at] = either(rows[at], reorder(row, order)) })
}

// The last item is in the extra one's place, so the sets that have it move to the upper rows.
simd fn deliver_halves(
  from: [Row],
  trades: ByteTrades,
  progress: Progress,
  extra: Int,
  size: Int,
  edit rows: [Row],
) {
  order = progress.last_order()
  half = from.size
  if extra == 0 {
    return deliver(from, trades, progress, (at, row) => {
      (sorted, upper) = (reorder(row, order), sheet.having_first(at, size))
      rows[at] = either(rows[at], without(sorted, upper))
      rows[at | half] = either(rows[at | half], both(sorted, upper))
    })
  }

  bits = (1 << extra) / 2
  (bytes, shift, upper) = (u8(bits / 8), bits & 7, sheet.having_one[extra])
  upper_order = reorder(order, row_by(k => u8(k) | bytes))
  deliver(from, trades, progress, (at, row) => {
    lowered = reorder(row, upper_order)
    rows[at] = either(rows[at], without(reorder(row, order), upper))
    rows[at | half] = either(rows[at | half], without(row_by(k => lowered[k] >> shift), upper))
  })
}
