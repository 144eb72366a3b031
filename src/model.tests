// A slow and plain survey for the tests to compare with. It works in the textbook way, from angles,
// and shares only the noise's deviates with the real one.
import ./noise { Noise }
import ./stars { Block, Star, Vector, block_size }

pub data Setup {
  position: Vector,
  velocity: Vector,
  dust: F64,
  dust_height: F64,
  errors: [F64; 5],  // of position, parallax, magnitude, proper motion and radial velocity
  seed: u64,
}

pub data Seen {
  readings: [F64; 7],  // in the order of the catalog's columns
  dust_free_magnitude: F64,
  truths: [F64; 8],  // in the order of the report's rows
  place: [F64; 3],   // the true l, b and galactic radius
}

// A star on a coarse grid, which the tests generate.
pub data Sample { place: [i8; 3], velocity: [i8; 3], brightness: u8 }

pub fn Sample.star(self, number: u64) -> Star {
  Star {
    number,
    position: scaled(@place, 0.0625),
    velocity: scaled(@velocity, 3.0),
    luminosity: 10.0.pow(F64(@brightness % 32) / 4.0 - 3.0),
  }
}

fn scaled(v: [i8; 3], by: F64) -> Vector {
  Vector { x: F64(v[0]) * by, y: F64(v[1]) * by, z: F64(v[2]) * by }
}

pub fn numbered(samples: [Sample]) -> List<Star> {
  List.filled_by(samples.size, i => samples[i].star(u64(7 * i + 3)))
}

pub fn table_of(galaxy: [Star]) -> Text {
  var text = "id,x,y,z,vx,vy,vz,luminosity\n"
  for star in galaxy {
    (p, v) = (star.position, star.velocity)
    text.add("{star.number},{p.x},{p.y},{p.z},{v.x},{v.y},{v.z},{star.luminosity}\n")
  }

  text
}

pub fn block_of(stars: [Star]) -> Block {
  var block = Block { count: stars.size }
  for lane, star in stars {
    block.numbers[lane] = star.number
    (p, v) = (star.position, star.velocity)
    for i, value in [p.x, p.y, p.z, v.x, v.y, v.z, star.luminosity] {
      block.properties[i][lane] = value
    }
  }

  block
}

// The integral of the dust's density from the midplane to z.
fn dust_below(z: F64, height: F64) -> F64 { z.sign() * height * (1.0 - (-z.abs() / height).exp()) }

pub fn observe(setup: Setup, star: Star) -> Seen {
  (p, v) = (star.position, star.velocity)
  (dx, dy, dz) = (p.x - setup.position.x, p.y - setup.position.y, p.z - setup.position.z)
  (vx, vy, vz) = (v.x - setup.velocity.x, v.y - setup.velocity.y, v.z - setup.velocity.z)
  distance = dx.hypot(dy).hypot(dz)
  (azimuth, b) = (dy.atan2(dx), dz.atan2(dx.hypot(dy)))
  l = azimuth - (-setup.position.y).atan2(-setup.position.x)

  east = -vx * azimuth.sin() + vy * azimuth.cos()
  north = -(vx * azimuth.cos() + vy * azimuth.sin()) * b.sin() + vz * b.cos()
  radial = (dx * vx + dy * vy + dz * vz) / distance
  km_per_s = distance * 149_597_870.7 / (365.25 * 86_400.0)  // for each mas/yr

  dust = dust_below(p.z, setup.dust_height) - dust_below(setup.position.z, setup.dust_height)
  extinction = setup.dust * distance * dust / dz
  magnitude = 4.83 - 2.5 * star.luminosity.log10() + 5.0 * (distance * 1000.0).log10() - 5.0

  noise = Noise.draw([star.number; block_size], 1, setup.seed)
  [position_error, parallax_error, magnitude_error, motion_error, velocity_error] = setup.errors
  dust_free_magnitude = magnitude + magnitude_error * noise.get(:magnitude, 0)
  l_noise = position_error * noise.get(:along_l, 0) / 3.6e6 / b.cos()
  Seen {
    readings: [
      (l.to_degrees() + l_noise).floor_mod(360.0),
      b.to_degrees() + position_error * noise.get(:along_b, 0) / 3.6e6,
      1.0 / distance + parallax_error * noise.get(:parallax, 0),
      dust_free_magnitude + extinction,
      east / km_per_s + motion_error * noise.get(:motion_l, 0),
      north / km_per_s + motion_error * noise.get(:motion_b, 0),
      radial + velocity_error * noise.get(:radial_velocity, 0),
    ],
    dust_free_magnitude,
    truths: [
      distance,
      p.z.abs(),
      star.luminosity,
      magnitude + extinction,
      extinction,
      east.hypot(north) / km_per_s,
      radial,
      vx.hypot(vy).hypot(vz),
    ],
    place: [l.to_degrees().floor_mod(360.0), b.to_degrees(), (p.x * p.x + p.y * p.y).sqrt()],
  }
}
