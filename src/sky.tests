import ./geometry { origin }

type Height = Int where 0 <= it <= 1500
type Time = Int where 0 <= it <= 7000

const breezy = Sky { land: Land { day: 1 }, wind: vec(4.0, 0.0), cloud_base: 1200.0 }

const sample = Thermal {
  source: origin,
  start: 0.0,
  lifetime: 800.0,
  strength: 5.0,
  radius: 200.0,
  rise: 4.0,
}

fn sample_lift(east: F64, height: F64, time: F64) -> F64 {
  lift_among([breezy.core_of(sample, height, time)], vec(east, 0.0))
}

test "a thermal leans downwind, and is ringed by sink" {
  expect sample_lift(400.0, 400.0, 400.0) == 5.0
  expect sample_lift(1000.0, 1000.0, 400.0) == 5.0
  expect sample_lift(0.0, 1000.0, 400.0) == 0.0
  expect sample_lift(680.0, 400.0, 400.0) < -0.5
}

test "a thermal grows upward, stops at the cloud base, and dies from the bottom up" {
  expect sample_lift(200.0, 200.0, 150.0) > 0.0 and sample_lift(1000.0, 1000.0, 150.0) == 0.0
  expect sample_lift(1200.0, 1200.0, 600.0) == 0.0
  expect sample_lift(200.0, 200.0, 900.0) == 0.0 and sample_lift(1000.0, 1000.0, 900.0) > 0.0
  expect sample_lift(1000.0, 1000.0, 1050.0) == 0.0
}

test "thermals rise only from sunny fields" (day: u32, time: Time) {
  sky = Sky.new(day)
  thermals = sky.thermals_near(origin, 5000.0, 0.0, F64(time % 5000))
  expect thermals.size > 10
  expect thermals.all(thermal => sky.land.ground_at(thermal.source).is_sunny)
}

test "the search for nearby thermals misses none" (
  day: u32,
  x: i8,
  y: i8,
  height: Height,
  time: Time,
) {
  sky = Sky.new(day)
  place = vec(F64(x), F64(y)) * 20.0
  var cores = List<Core>()
  for block in 0..100 {
    for cycles in -3..=1 {
      moment = F64(time) + F64(cycles) * cycle
      thermal = sky.thermal_in(block % 10 - 5, block / 10 - 5, moment) else continue
      cores.push(sky.core_of(thermal, F64(height), F64(time)))
    }
  }

  expect sky.lift_at(place, F64(height), F64(time)).is_near(lift_among(cores, place), 1e-9)
}

test "the air is dead once the day is over" (day: u32, height: Height) {
  expect Sky.new(day).cores_near(origin, 5000.0, F64(height), evening + 1500.0).is_empty()
}

test "the search over a rectangle misses no thermal that's alive in it" (
  day: u32,
  height: Height,
  time: Time,
) {
  sky = Sky.new(day)
  found = sky.thermals_over(origin, vec(12_000.0, 12_000.0), F64(height), F64(time))
  for thermal in sky.thermals_near(origin, 12_000.0, F64(height), F64(time)) {
    if sky.core_of(thermal, F64(height), F64(time)).strength > 0.0 { expect found.has(thermal) }
  }
}
