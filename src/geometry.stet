// Places and directions on the map. Distances are in meters, with x to the east and y to the north.
// A heading is in radians, clockwise from north.
import math { pi, tau }
import random { Rng }
import vectors

pub type Vec = vectors.Vec2<F64>

pub const origin = vec(0.0, 0.0)

pub fn vec(x: F64, y: F64) -> Vec { vectors.vec2(x, y) }

pub fn distance(from: Vec, to: Vec) -> F64 { (to - from).length() }

// The vector of length 1 that points along this heading.
pub fn along(heading: F64) -> Vec { vec(heading.sin(), heading.cos()) }

pub fn heading_of(direction: Vec) -> F64 { direction.x.atan2(direction.y) }

// The shorter turn from one heading to another, which is positive to the right.
pub fn turn_between(from: F64, to: F64) -> F64 { (to - from + pi).floor_mod(tau) - pi }

// Which of the eight points of the compass is nearest, counting clockwise from north.
pub fn compass_point(heading: F64) -> Int {
  claim 0 <= result < 8

  whole(heading / tau * 8.0).floor_mod(8)
}

pub fn whole(number: F64) -> Int {
  number.round().to_int() else panic("{number} is out of range")
}

// Which square of a grid a place is in. Square (0, 0) has its southwest corner at the origin.
pub fn square_of(place: Vec, side: F64) -> (Int, Int) {
  (whole((place.x / side).floor()), whole((place.y / side).floor()))
}

pub fn uniform(edit rng: Rng, low: F64, high: F64) -> F64 { low + (high - low) * rng.float() }

// Random numbers that depend only on `keys`, so that an endless world needn't be stored.
pub fn dice(keys: [Int]) -> Rng {
  var hash: u64 = 0
  for key in keys {
    hash = (hash ^ u64.wrap(key)) *% 0x9e3779b97f4a7c15
    hash = (hash ^ (hash >> 29)) +% 1
  }

  random.new(i128(hash))
}

expect distance(along(pi / 2.0), vec(1.0, 0.0)) < 1e-9
expect turn_between(0.1, tau - 0.1).is_near(-0.2, 1e-9)
expect compass_point(heading_of(vec(-1.0, 1.0))) == 7
expect square_of(vec(-0.5, 10.0), 10.0) == (-1, 1)
