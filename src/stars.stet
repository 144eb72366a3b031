// The simulation's stars. They travel in blocks, with an array for each quantity, so that a loop
// over a block compiles to vector instructions and its data stays in the first-level cache.

pub const block_size = 128

// With no number larger than this, none of the survey's squares, products or sums can overflow.
pub const max_number = 1e100

pub type Count = Int where 0 <= it <= block_size
pub type Lane = Int where 0 <= it < block_size
pub type Column = [F64; block_size]

pub const zeros: Column = [0.0; block_size]

// The galaxy's center is the origin, and its midplane is z = 0.
pub data Vector { x: F64, y: F64, z: F64 }

pub data Star {
  number: u64,
  position: Vector,  // kpc
  velocity: Vector,  // km/s
  luminosity: F64,   // in Suns
}

pub type Property = x | y | z | vx | vy | vz | luminosity

pub const property_count = 7

// Only the first `count` lanes hold stars, here and in everything that's worked out from a block.
pub data Block {
  count: Count = 0,
  numbers: [u64; block_size] = [0; block_size],
  properties: [Column; property_count] = [zeros; property_count],
}

pub inline fn Block.star(self, lane: Lane) -> Star {
  Star {
    number: @numbers[lane],
    position: Vector { x: @get(:x, lane), y: @get(:y, lane), z: @get(:z, lane) },
    velocity: Vector { x: @get(:vx, lane), y: @get(:vy, lane), z: @get(:vz, lane) },
    luminosity: @get(:luminosity, lane),
  }
}

inline fn Block.get(self, property: Property, lane: Lane) -> F64 {
  @properties[Int(property)][lane]
}
