// Renumbers a sheet's items, which moves every one of its marks.
//
// An item's place is the bit of the address that stands for it (see sheet.stet). Items that choose
// the row are reordered by storing the rows elsewhere, and those that choose the byte by one vector
// shuffle. Any other move is a trade between a place within the row and one that chooses the row,
// like a step of transposing a matrix. A pass makes three or four trades in registers, and three or
// four passes are nearly always enough.
import masks
import ./packing
import ./sheet { ItemCount, Row, blank, both, either, full, row_by, row_items, without }

// For each place, the place that its item has to reach. It's padded to a whole vector.
pub type Goals = [u8; 32]

// A bit for each place.
type Places = u32

// Item 0's place counts as one of the bit places.
const first_byte_place = 4
const byte_places: Places = 0b11_1111_0000

type Progress { goals: Goals, row_places: Places }

// Adds a packed sheet's marks to `rows`, where its item i is called goals[i]. `rows` has one item
// more, `extra`, which none of those sets has. It overwrites `spare`.
pub simd fn merge(
  packed: [Row],
  size: Int,
  goals: Goals,
  extra: Int,
  edit rows: [Row],
  edit spare: [Row],
) {
  require rows.size == 2 * spare.size

  // If the extra item's place is within the row, the last item fills it until the end.
  items: ItemCount = spare.size.trailing_zeros() + row_items
  last = u8(items)
  stand_in = if extra < row_items { u8(extra) } else { last }
  var progress = Progress { goals, row_places: u32(spare.size - 1) << row_items }
  for place in 0..32 {
    progress.goals[place] = if goals[place] == last { stand_in } else { goals[place] }
  }

  unpack(packed, packing.slots(items), progress.plan_byte_trades(), edit spare)
  while progress.bound_for_bits() & byte_places != 0 {
    trade_bytes(edit spare, progress.plan_byte_trades())
  }

  while progress.goals[..first_byte_place] != [0, 1, 2, 3] {
    trade_bits(edit spare, size, progress.plan_bit_trades())
  }

  while (progress.bound_for_rows() & byte_places).count_ones() > 3 {
    trade_bytes(edit spare, progress.plan_byte_trades())
  }

  trades = progress.plan_byte_trades()
  if extra < row_items {
    deliver_halves(spare, trades, progress, extra, size, edit rows)
  } else {
    deliver_whole(spare, trades, progress, edit rows)
  }
}

// Planning. Each plan updates the progress, as if its pass had been made.

inline fn Progress.bound_for_bits(self) -> Places {
  masks.bitmask_x32(place => @goals[place] < first_byte_place)
}

inline fn Progress.bound_for_rows(self) -> Places {
  masks.bitmask_x32(place => @goals[place] >= row_items)
}

// Removes a place from `unused`, and returns it. It's one of the best, or else of the next best.
inline fn choose(edit unused: Places, best: Places, next_best: Places) -> Int {
  place = (u64(unused & best) | (u64(unused & next_best) << 32)).trailing_zeros() & 31
  unused &= ~(u32(1) << place)
  place
}

// Byte k of each row is first taken from order[k]. Then the first `count` lane places trade items
// with the row places that have those strides.
data ByteTrades { order: Row, strides: [Int; 3], count: Int }

// Trades up to three of the items that don't belong in byte places.
inline fn Progress.plan_byte_trades(edit self) -> ByteTrades {
  for_bits = @bound_for_bits()
  for_rows = @bound_for_rows()
  count = min(
    3,
    min(((for_bits | for_rows) & byte_places).count_ones(), (@row_places & ~for_bits).count_ones()),
  )

  var unused_bytes = byte_places, unused_rows = @row_places
  var sources = [0; 6], arrivals = [u8(0); 6], strides = [0; 3]
  for lane in 0..3 {
    is_traded = lane < count
    byte = choose(edit unused_bytes, for_bits, if is_traded { for_rows } else { byte_places })
    row = choose(
      edit unused_rows,
      ~(for_bits | for_rows),
      if is_traded { for_rows } else { @row_places },
    )
    sources[3 + lane] = byte
    strides[lane] = stride_of(row)
    if is_traded { @goals.swap(byte, row) }
  }

  for i in 0..3 { sources[i] = choose(edit unused_bytes, byte_places, 0) }
  for i in 0..6 { arrivals[i] = @goals[sources[i]] }
  for i in 0..6 { @goals[first_byte_place + i] = arrivals[i] }
  ByteTrades { order: byte_order(sources), strides, count }
}

// Bit place i trades items with the row place that has strides[i], if enabled[i] is all ones.
data BitTrades { strides: [Int; 4], enabled: [u8; 4] }

// Brings each bit place its item, if that's in a row place. A bit place whose item is in another
// takes any item for now, so that a second pass can finish.
inline fn Progress.plan_bit_trades(edit self) -> BitTrades {
  var holders = [u32(0); 4], strides = [0; 4], enabled = [u8(0); 4], unused = @row_places
  for place in 0..4 {
    holders[place] = masks.bitmask_x32(other => @goals[other] == u8(place))
  }

  others = ~@bound_for_bits()
  for place in 0..4 {
    row = choose(edit unused, holders[place], others)
    strides[place] = stride_of(row)
    if @goals[place] != u8(place) {
      enabled[place] = 0xff
      @goals.swap(place, row)
    }
  }

  BitTrades { strides, enabled }
}

// How far apart two rows are if they differ only in that place.
inline fn stride_of(place: Int) -> Int { 1 << (place - row_items) }

// Returns the shuffle that gives the byte places the items that are now in `sources`.
inline fn byte_order(sources: [Int; 6]) -> Row {
  var order = [u8(0); 64]
  for i in 0..6 {
    bit = u8(1) << (sources[i] - first_byte_place)
    order = either(order, both([bit; 64], sheet.having_one[first_byte_place + i]))
  }

  order
}

// Returns the shuffle that finishes the byte places, once they have the right items.
inline fn Progress.last_order(self) -> Row {
  var sources = [0; 6]
  for place in first_byte_place..row_items {
    sources[Int(@goals[place]) - first_byte_place] = place
  }

  byte_order(sources)
}

// The passes.

// Returns how far row i of a group is from the first.
inline fn offset<n>(strides: [Int; n], i: Int) -> Int {
  var total = 0
  for bit in 0..n {
    total |= if i & (1 << bit) != 0 { strides[bit] } else { 0 }
  }

  total
}

inline fn reorder(row: Row, order: Row) -> Row { row_by(k => row[Int(order[k] & 63)]) }

// Loads a group of eight rows, and makes the trades among them.
inline fn traded(trades: ByteTrades, load: fn(Int) -> Row) -> [Row; 8] {
  var group = [blank; 8]
  for i in 0..8 {
    group[i] = reorder(load(offset(trades.strides, i)), trades.order)
  }

  if trades.count > 0 { trade_lanes(edit group, 1) }
  if trades.count > 1 { trade_lanes(edit group, 2) }
  if trades.count > 2 { trade_lanes(edit group, 4) }
  group
}

inline fn trade_lanes(edit group: [Row; 8], gap: Int) {
  for i in 0..8 {
    if i & gap == 0 {
      (low, high, bytes) = (group[i], group[i | gap], 8 * gap)
      group[i] = row_by(k => if k & bytes == 0 { low[k] } else { high[k ^ bytes] })
      group[i | gap] = row_by(k => if k & bytes == 0 { low[k ^ bytes] } else { high[k] })
    }
  }
}

simd fn unpack(packed: [Row], slots: [u16], trades: ByteTrades, edit rows: [Row]) {
  require slots.size == rows.size

  sheet.for_each_group(rows.size, offset(trades.strides, 7), base => {
    group = traded(trades, distance => packed[Int(slots[base | distance])])
    for i in 0..8 { rows[base | offset(trades.strides, i)] = group[i] }
  })
}

simd fn trade_bytes(edit rows: [Row], trades: ByteTrades) {
  sheet.for_each_group(rows.size, offset(trades.strides, 7), base => {
    group = traded(trades, distance => rows[base | distance])
    for i in 0..8 { rows[base | offset(trades.strides, i)] = group[i] }
  })
}

simd fn trade_bits(edit rows: [Row], size: Int, trades: BitTrades) {
  sheet.for_each_group(rows.size, offset(trades.strides, 15), base => {
    var group = [blank; 16]
    for i in 0..16 { group[i] = rows[base | offset(trades.strides, i)] }
    for i in 0..16 by 2 {
      moving = both(sheet.having_first(base, size ^ i.count_ones()), [trades.enabled[0]; 64])
      swap_bits(edit group, i, i | 1, 0, moving)
    }

    trade_bit(edit group, 1, trades.enabled[1] & 0x55)
    trade_bit(edit group, 2, trades.enabled[2] & 0x33)
    trade_bit(edit group, 4, trades.enabled[3] & 0x0f)
    for i in 0..16 { rows[base | offset(trades.strides, i)] = group[i] }
  })
}

inline fn trade_bit(edit group: [Row; 16], shift: Int, moving: u8) {
  for i in 0..16 {
    if i & (2 * shift) == 0 {
      swap_bits(edit group, i, i | (2 * shift), shift, [moving; 64])
    }
  }
}

// Swaps the `moving` bits of the high row with the bits that are `shift` above them in the low one.
inline fn swap_bits(edit group: [Row; 16], low_at: Int, high_at: Int, shift: Int, moving: Row) {
  (low, high) = (group[low_at], group[high_at])
  differing = row_by(k => ((low[k] >> shift) ^ high[k]) & moving[k])
  group[low_at] = row_by(k => low[k] ^ (differing[k] <<% shift))
  group[high_at] = row_by(k => high[k] ^ differing[k])
}

// Makes the last trades, and passes on each row with the number that it ends up with.
inline fn deliver(rows: [Row], trades: ByteTrades, progress: Progress, store: fn(Int, Row)) {
  varying = offset(trades.strides, 7)
  var strides = [0; 3]
  for i in 0..3 {
    strides[i] = stride_of(progress.goals[row_items + trades.strides[i].trailing_zeros()])
  }

  // Counting up to the next group flips its bits up to the lowest that's then set.
  var flips = [u16(0); 16], flipped: u16 = 0
  for bit in 0..rows.size.trailing_zeros() {
    flipped |= u16(~(varying >> bit) & 1) << (Int(progress.goals[row_items + bit]) - row_items)
    flips[bit] = flipped
  }

  var target = 0
  sheet.for_each_group(rows.size, varying, base => {
    target ^= Int(flips[(base | rows.size).trailing_zeros()])
    group = traded(trades, distance => rows[base | distance])
    for i in 0..8 { store(target | offset(strides, i), group[i]) }
  })
}

simd fn deliver_whole(from: [Row], trades: ByteTrades, progress: Progress, edit rows: [Row]) {
  order = progress.last_order()
  deliver(from, trades, progress, (at, row) => { rows[at] = either(rows[at], reorder(row, order)) })
}

// The last item is in the extra one's place, so the sets that have it move to the upper rows.
simd fn deliver_halves(
  from: [Row],
  trades: ByteTrades,
  progress: Progress,
  extra: Int,
  size: Int,
  edit rows: [Row],
) {
  order = progress.last_order()
  half = from.size
  if extra == 0 {
    return deliver(from, trades, progress, (at, row) => {
      (sorted, upper) = (reorder(row, order), sheet.having_first(at, size))
      rows[at] = either(rows[at], without(sorted, upper))
      rows[at | half] = either(rows[at | half], both(sorted, upper))
    })
  }

  bits = (1 << extra) / 2
  (bytes, shift, upper) = (u8(bits / 8), bits & 7, sheet.having_one[extra])
  upper_order = reorder(order, row_by(k => u8(k) | bytes))
  deliver(from, trades, progress, (at, row) => {
    lowered = reorder(row, upper_order)
    rows[at] = either(rows[at], without(reorder(row, order), upper))
    rows[at | half] = either(rows[at | half], without(row_by(k => lowered[k] >> shift), upper))
  })
}
