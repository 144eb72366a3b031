// The simulation's stars. They travel in blocks, with an array for each quantity, so that a loop
// over a block compiles to vector instructions and its data stays in the first-level cache.
import masks
import ./texts { Texts }

pub const block_size = 128

// With no number larger than this, none of the survey's squares, products or sums can overflow.
pub const max_number = 1e100

pub type Count = Int where 0 <= it <= block_size
pub type Lane = Int where 0 <= it < block_size
pub type Column = [F64; block_size]

pub const zeros: Column = [0.0; block_size]

pub const all_lanes: List<Lane> = List.filled_by(block_size, lane => lane)

// A loop over this many lanes has none left to do one at a time. The extra ones hold leftovers.
pub inline fn whole_vectors(count: Count) -> Count { (count + 7) / 8 * 8 }

// The galaxy's center is the origin, and its midplane is z = 0.
pub data Vector { x: F64, y: F64, z: F64 }

pub data Star {
  number: u64,
  position: Vector,  // kpc
  velocity: Vector,  // km/s
  luminosity: F64,   // in Suns
}

pub type Property = x | y | z | vx | vy | vz | luminosity

pub const property_count = 7

// Only the first `count` lanes hold stars, here and in everything that's worked out from a block.
pub data Block {
  count: Count = 0,
  numbers: [u64; block_size] = [0; block_size],
  properties: [Column; property_count] = [zeros; property_count],
  named: List<Column> = [],  // The columns that were asked for by name. A star may lack these.
  texts: List<Texts> = [],   // The same columns as they're written, if that was asked for too.
}

pub inline fn Block.star(self, lane: Lane) -> Star {
  Star {
    number: @numbers[lane],
    position: Vector { x: @get(:x, lane), y: @get(:y, lane), z: @get(:z, lane) },
    velocity: Vector { x: @get(:vx, lane), y: @get(:vy, lane), z: @get(:vz, lane) },
    luminosity: @get(:luminosity, lane),
  }
}

pub spec fn Block.stars(self) -> [Star] { range_list(0, @count).map(lane => @star(lane)) }

inline fn Block.get(self, property: Property, lane: Lane) -> F64 {
  @properties[Int(property)][lane]
}

// Some of a block's lanes.
pub type LaneSet { low: u64, high: u64 }

pub inline fn LaneSet.first(count: Count) -> LaneSet {
  LaneSet { low: first_bits(min(count, 64)), high: first_bits(max(count, 64) - 64) }
}

inline fn first_bits(count: Int) -> u64 {
  require 0 <= count <= 64

  if count == 64 { u64.max_value() } else { (u64(1) << count) - 1 }
}

// Those of the first `count` lanes that pass the test, which is made on every lane.
pub inline fn LaneSet.of(count: Count, passes: fn(Lane) -> Bool) -> LaneSet {
  claim every lane in 0..block_size { result.has(lane) == (lane < count and passes(lane)) }

  used = LaneSet.first(count)
  LaneSet {
    low: masks.bitmask_x64(k => passes(k)) & used.low,
    high: masks.bitmask_x64(k => passes(64 + k)) & used.high,
  }
}

pub inline fn LaneSet.size(self) -> Count {
  claim if result == 0 {
    every lane in 0..block_size { not @has(lane) }
  }

  @low.count_ones() + @high.count_ones()
}

pub inline fn LaneSet.has(self, lane: Lane) -> Bool {
  ((if lane < 64 { @low } else { @high }) >> (lane % 64)) & 1 == 1
}

pub fn LaneSet.add(edit self, lane: Lane) {
  if lane < 64 { @low |= u64(1) << lane } else { @high |= u64(1) << (lane - 64) }
}

// The lanes of a set, in order.
pub data LaneList { count: Count = 0, lanes: [Lane; block_size] = [0; block_size] }

pub spec fn LaneSet.below(self, end: Count) -> [Int] {
  range_list(0, end).filter(lane => @has(lane))
}

pub fn LaneSet.list(self, edit list: LaneList) {
  claim list.lanes[..list.count] == @below(block_size)

  list.count = 0
  @list_half(0, @low, edit list)
  @list_half(64, @high, edit list)
}

inline fn LaneSet.list_half(self, first: Lane, bits: u64, edit list: LaneList) {
  proved require (first == 0 and bits == @low) or (first == 64 and bits == @high)
  proved require list.lanes[..list.count] == @below(first)

  claim list.lanes[..list.count] == @below(first + 64)

  var left = bits
  spec var from = 0
  while left != 0 {
    invariant 0 <= from <= 64 and list.lanes[..list.count] == @below(first + from)
    invariant every k in 0..64 { has_bit(left, k) == (k >= from and @has(first + k)) }

    bit = masks.first_set_bit(left)
    prove every k in from..bit + 1 { @below(first + k) == @below(first + from) }
    prove @below(first + bit + 1) == @below(first + bit) + [first + bit]
    list.lanes[list.count] = first + bit
    list.count += 1
    left = masks.clear_first_set_bit(left)
    spec from = bit + 1
  }

  prove every k in from..65 { @below(first + k) == @below(first + from) }
}

// Passes the lanes to `visit` in order.
pub inline fn LaneSet.each(self, visit: fn(Lane)) {
  each_bit(@low, bit => visit(bit))
  each_bit(@high, bit => visit(64 + bit))
}

inline fn each_bit(bits: u64, visit: fn(masks.Lane64)) {
  var left = bits
  while left != 0 {
    visit(masks.first_set_bit(left))
    left = masks.clear_first_set_bit(left)
  }
}

pub inline fn LaneSet.all(self, passes: fn(Lane) -> Bool) -> Bool {
  var have_passed = true
  @each(lane => { have_passed = have_passed and passes(lane) })
  have_passed
}
