// These tests check the marked range by flying the real glider, in air that doesn't rise or sink.
import ./course { Course, Progress }
import ./geometry { along, origin, vec }
import ./glider { Air, Bank, Controls, Glider }

type Degrees = Int where 0 <= it < 360
type Height = Int where 200 <= it <= 1500
type WindTenths = Int where 0 <= it <= 45

// A glider in the middle of any maneuver, which then glides off at `cruise`.
data Situation {
  heading: Degrees,
  height: Height,
  bank: Bank,
  speed: Airspeed,
  cruise: Airspeed,
  wind_heading: Degrees,
  wind_speed: WindTenths,
}

fn Situation.air(self) -> Air {
  Air { wind: along(F64(@wind_heading).to_radians()) * (F64(@wind_speed) / 10.0), lift: 0 }
}

fn Situation.glide(self) -> Glide {
  Glide { wind: @air().wind, airspeed: @glider().airspeed, cruise: @cruise }
}

fn Situation.glider(self) -> Glider {
  var plane = Glider.on_tow(origin, F64(@heading).to_radians(), @height * 1000)
  controls = Controls { steering: :bank(@bank), cruise: @speed, release: true }
  for _ in 0..60 { plane.fly(controls, @air()) }
  plane
}

fn Situation.arrives_at(self, place: Vec) -> Bool {
  var plane = @glider()
  while plane.stage is :free {
    if distance(plane.position, place) < 20.0 { return true }
    plane.fly(Controls { steering: :toward(place), cruise: @cruise }, @air())
  }

  false
}

fn Situation.range(self) -> Range {
  plane = @glider()
  @glide().range(plane.position, to_meters(plane.height))
}

test "the edge of the range can be reached" (situation: Situation, bearing: Degrees) {
  range = situation.range()
  expect situation.arrives_at(range.center + along(F64(bearing).to_radians()) * range.radius)
}

test "the hardest turns stay within the reserve" {
  situation = Situation {
    heading: 0,
    height: 300,
    bank: each(-3, 0, 1),
    speed: each(75, 160),
    cruise: each(75, 80, 110, 160),
    wind_heading: each(0, 90, 180),
    wind_speed: 45,
  }

  range = situation.range()
  for step in 0..24 {
    expect situation.arrives_at(range.center + along(F64(step * 15).to_radians()) * range.radius)
  }
}

test "a place well outside the range can't be reached" (situation: Situation, bearing: Degrees) {
  range = situation.range()
  beyond = range.center + along(F64(bearing).to_radians()) * (range.radius + 1500.0)
  expect not range.has(beyond) and not situation.arrives_at(beyond)
}

test "the disk and the glide along a leg agree" (situation: Situation, bearing: Degrees) {
  glide = situation.glide()
  direction = along(F64(bearing).to_radians())
  edge = direction * glide.distance_along([direction * 99_000.0], F64(situation.height))
  range = glide.range(origin, F64(situation.height))
  expect distance(range.center, edge).is_near(range.radius, 0.001)
  expect glide.spare_height([edge], F64(situation.height)).is_near(0.0, 0.001)
}

test "no height to spare is enough to round every point" (situation: Situation, day: u32) {
  var progress = Progress.new(Course.new(day))
  needed = -situation.glide().spare_height(progress.legs_from(origin), 0.0)
  heading = F64(situation.heading).to_radians()
  var plane = Glider.on_tow(origin, heading, geometry.whole(needed * 1000.0))
  while plane.stage is not :landed and progress.next_point() is some(point) {
    controls = Controls { steering: :toward(point), cruise: situation.cruise, release: true }
    plane.fly(controls, situation.air())
    progress.visit(plane.position)
  }

  expect progress.is_finished() and to_meters(plane.height) < 0.15 * needed
}

test "the range is longer downwind, and is nothing on the ground" {
  glide = Glide { wind: vec(4.0, 0.0), airspeed: 80, cruise: 80 }
  range = glide.range(origin, 500.0)
  expect range.has(vec(11_000.0, 0.0)) and not range.has(vec(-8000.0, 0.0))
  expect glide.range(origin, 0.0) == Range { center: origin, radius: 0.0 }
}

test "a place close by can be reached flat out" {
  situation = Situation {
    heading: 0,
    height: 200,
    bank: 1,
    speed: 152,
    cruise: 160,
    wind_heading: 0,
    wind_speed: 0,
  }

  range = situation.range()
  expect situation.arrives_at(range.center + along(each(0.0, 0.02, 3.0, 4.5)) * range.radius)
}
