// The truth about the air: the wind, and where it rises. Times are in seconds from takeoff, heights
// in meters and speeds in meters a second.
//
// A sunny field gives off warm air for some minutes. That air drifts with the wind as it rises, so
// the column leans, and when the field stops, the column dies from the bottom up.
import math { tau }
import ./geometry { Vec, along, dice, distance, square_of, uniform, vec }
import ./land { Land, field_center, field_side }

// No thermal starts after this, so every flight comes to an end.
pub const evening = 5400.0

// The country is divided into blocks of fields, and each may start one thermal in every cycle.
const fields_per_block = 4
const block_side = field_side * F64(fields_per_block)
const cycle = 1200.0

const slowest_rise = 3.5
const fastest_rise = 5.0
const widest_radius = 330.0
pub const widest_offset = 160.0

// Beyond this many radii from its core, a thermal doesn't stir the air.
const extent = 3.0

pub data Sky { land: Land, wind: Vec, cloud_base: F64 }

pub data Thermal {
  source: Vec,
  start: F64,
  lifetime: F64,              // how long the field feeds it
  strength: F64,              // the lift in its core, at its best
  radius: F64,                // where lift turns to sink
  rise: F64,                  // how fast the column as a whole grows upward
  cloud_offset: Vec? = none,  // from the top of the column to its cloud, if it makes one
  bird_height: F64? = none,
}

// A thermal at one height and moment.
pub data Core { center: Vec, strength: F64, radius: F64 }

// How far from its center it stirs the air.
pub fn Core.reach(self) -> F64 { extent * @radius }

pub fn Sky.new(day: Int) -> Sky {
  var rng = dice([day])
  heading = uniform(edit rng, 0.0, tau)
  wind = along(heading) * uniform(edit rng, 1.8, 3.8)
  Sky { land: Land { day }, wind, cloud_base: F64(rng.between(22, 28) * 50) }
}

// How fast the air rises here. It's negative in the sink that rings each thermal.
pub fn Sky.lift_at(self, place: Vec, height: F64, time: F64) -> F64 {
  lift_among(@cores_near(place, 0.0, height, time), place)
}

pub fn lift_among(cores: [Core], place: Vec) -> F64 {
  var total = 0.0
  for core in cores {
    offset = (place - core.center).length_squared() / (core.radius * core.radius)
    if offset < extent * extent { total += core.strength * (1.0 - offset) * (-offset).exp() }
  }

  total
}

// The cores that stir the air within `reach` of a place.
pub fn Sky.cores_near(self, place: Vec, reach: F64, height: F64, time: F64) -> List<Core> {
  @thermals_near(place, reach + extent * widest_radius, height, time)
    .map(thermal => @core_of(thermal, height, time))
    .filter(core => core.strength > 0.0)
}

// The thermals whose axis, at this height, is within `reach` of a place. That includes some that
// have yet to rise this far, and some that have died.
pub fn Sky.thermals_near(self, place: Vec, reach: F64, height: F64, time: F64) -> List<Thermal> {
  ((west, south), (east, north)) = @blocks_under(place, vec(reach, reach), height)
  var found = List<Thermal>()
  for column in west..=east {
    for row in south..=north {
      // A thermal and its cloud are gone within two cycles of its start.
      for cycles_ago in 0..2 {
        thermal = @thermal_in(column, row, time - F64(cycles_ago) * cycle) else continue
        if distance(@axis(thermal, height), place) <= reach { found.push(thermal) }
      }
    }
  }

  found
}

// All the thermals that are alive at this height, and stir the air of a rectangle or lean across it
// on their way up. There are some others too.
pub fn Sky.thermals_over(
  self,
  center: Vec,
  to_corner: Vec,
  height: F64,
  time: F64,
) -> List<Thermal> {
  margin = max(extent * widest_radius, @wind.length() * height / slowest_rise)
  ((west, south), (east, north)) = @blocks_under(center, to_corner + vec(margin, margin), height)

  // No air that left the ground any later has got this high. Below the clouds, even the slowest
  // and longest-lived thermal of the cycle before has died.
  latest_start = time - height / fastest_rise
  var found = List<Thermal>()
  for column in west..=east {
    for row in south..=north {
      if @thermal_in(column, row, latest_start) is some(thermal) { found.push(thermal) }
    }
  }

  found
}

// The southwest and northeast blocks from which an axis could lean into a rectangle by this height.
fn Sky.blocks_under(self, center: Vec, to_corner: Vec, height: F64) -> ((Int, Int), (Int, Int)) {
  least_drift = @wind * (height / fastest_rise)
  most_drift = @wind * (height / slowest_rise)
  upwind = center - (least_drift + most_drift) / 2
  spread = distance(least_drift, most_drift) / 2.0
  margin = to_corner + vec(spread, spread)
  (square_of(upwind - margin, block_side), square_of(upwind + margin, block_side))
}

// The thermal of the cycle that this block is in at this time, if it has one.
fn Sky.thermal_in(self, column: Int, row: Int, time: F64) -> Thermal? {
  var block_rng = dice([@land.day, column, row, fields_per_block, 0])
  phase = block_rng.float() * cycle
  number = ((time - phase) / cycle).floor()
  start = phase + number * cycle
  if start > evening { return none }

  var rng = dice([@land.day, column, row, geometry.whole(number), 1])
  for _ in 0..3 {
    field_column = column * fields_per_block + rng.below(fields_per_block)
    field_row = row * fields_per_block + rng.below(fields_per_block)
    if not @land.ground_of(field_column, field_row).is_sunny { continue }
    vigor = rng.float()
    cloud_offset = along(uniform(edit rng, 0.0, tau)) * uniform(edit rng, 0.0, widest_offset)
    bird_height = uniform(edit rng, 300.0, 900.0)
    return Thermal {
      source: field_center(field_column, field_row),
      start,
      lifetime: uniform(edit rng, 650.0, 1000.0),
      strength: 2.8 + 3.0 * vigor,
      radius: uniform(edit rng, 240.0, widest_radius),
      rise: slowest_rise + (fastest_rise - slowest_rise) * vigor,
      cloud_offset: if rng.chance(0.75) { cloud_offset } else { none },
      bird_height: if rng.chance(0.4) { bird_height } else { none },
    }
  }

  none
}

// Where the middle of the column is at this height.
pub fn Sky.axis(self, thermal: Thermal, height: F64) -> Vec {
  thermal.source + @wind * (height / thermal.rise)
}

// How far through its life the thermal is at this height: 0 when its first air gets here, and 1
// when its last does.
pub fn Thermal.age(self, height: F64, time: F64) -> F64 {
  (time - @start - height / @rise) / @lifetime
}

pub fn Sky.core_of(self, thermal: Thermal, height: F64, time: F64) -> Core {
  age = thermal.age(height, time)
  in_time = ramp(age / 0.08) * ramp((1.0 - age) / 0.3)
  in_height = ramp(height / 150.0) * ramp((@cloud_base - height) / 100.0)
  Core {
    center: @axis(thermal, height),
    strength: thermal.strength * in_time * in_height,
    radius: thermal.radius,
  }
}

fn ramp(fraction: F64) -> F64 { fraction.clamp(0.0, 1.0) }
