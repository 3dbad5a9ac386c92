// These tests check the marked range by flying the real glider, in air that doesn't rise or sink.
import ./course { Course, Progress }
import ./flying { Flying, reaches }
import ./geometry { along, heading_of, origin, vec }
import ./glider { Air, Bank, Controls, Glider }

type Degrees = Int where 0 <= it < 360
type Height = Int where 200 <= it <= 1500
type WindTenths = Int where 0 <= it <= 45

// The ticks of a last hard turn at full speed, which is to the left if it's negative.
type Swerve = Int where -12 <= it <= 12

// A glider in the middle of any maneuver, which then glides off at `cruise`.
data Situation {
  heading: Degrees,
  height: Height,
  bank: Bank,
  speed: Airspeed,
  cruise: Airspeed,
  wind_heading: Degrees,
  wind_speed: WindTenths,
  swerve: Swerve = 0,
}

fn Situation.air(self) -> Air {
  Air { wind: along(F64(@wind_heading).to_radians()) * (F64(@wind_speed) / 10.0), lift: 0 }
}

fn Situation.glide(self) -> Glide {
  Glide { wind: @air().wind, airspeed: @glider().airspeed, cruise: @cruise }
}

fn Situation.glider(self) -> Glider {
  var plane = Glider.on_tow(origin, F64(@heading).to_radians(), @height * 1000)
  controls = Controls { steering: :bank(@bank), cruise: @speed, release: true }
  for _ in 0..60 { plane.fly(controls, @air()) }
  abeam = plane.position + along(plane.heading + 2.0 * F64(@swerve.sign())) * 9000.0
  for _ in 0..@swerve.abs() {
    plane.fly(Controls { steering: :toward(abeam), cruise: plane.airspeed }, @air())
  }

  plane
}

fn Situation.range(self) -> Range {
  plane = @glider()
  @glide().range(plane.position, to_meters(plane.height))
}

test "the edge of the range can be reached" (situation: Situation, bearing: Degrees) {
  range = situation.range()
  edge = range.center + along(F64(bearing).to_radians()) * range.radius
  expect reaches(situation.glider(), edge, situation.glide())
}

test "the hardest turns stay within the reserve" {
  situation = Situation {
    heading: 0,
    height: 300,
    bank: each(-3, 0, 1),
    speed: each(75, 160),
    cruise: each(75, 80, 110, 160),
    wind_heading: each(0, 90, 180),
    wind_speed: 45,
  }

  range = situation.range()
  for step in 0..24 {
    edge = range.center + along(F64(step * 15).to_radians()) * range.radius
    expect reaches(situation.glider(), edge, situation.glide())
  }
}

test "a place well outside the range can't be reached" (situation: Situation, bearing: Degrees) {
  range = situation.range()
  beyond = range.center + along(F64(bearing).to_radians()) * (range.radius + 1500.0)
  expect not range.has(beyond) and not reaches(situation.glider(), beyond, situation.glide())
}

test "the disk and the glide along a leg agree" (situation: Situation, bearing: Degrees) {
  glide = situation.glide()
  direction = along(F64(bearing).to_radians())
  edge = direction * glide.distance_along([direction * 99_000.0], F64(situation.height))
  range = glide.range(origin, F64(situation.height))
  expect distance(range.center, edge).is_near(range.radius, 0.001)
  expect glide.spare_height([edge], F64(situation.height)).is_near(0.0, 0.001)
}

test "no height to spare is enough to round every point" (situation: Situation, day: u32) {
  var progress = Progress.new(Course.new(day))
  needed = -situation.glide().spare_height(progress.legs_from(origin), 0.0)
  heading = F64(situation.heading).to_radians()
  var plane = Glider.on_tow(origin, heading, geometry.whole(needed * 1000.0))
  while plane.stage is not :landed and progress.next_point() is some(point) {
    controls = Controls { steering: :toward(point), cruise: situation.cruise, release: true }
    plane.fly(controls, situation.air())
    progress.visit(plane.position)
  }

  expect progress.is_finished() and to_meters(plane.height) < 0.15 * needed
}

test "the range is longer downwind, and is nothing on the ground" {
  glide = Glide { wind: vec(4.0, 0.0), airspeed: 80, cruise: 80 }
  range = glide.range(origin, 500.0)
  expect range.has(vec(11_000.0, 0.0)) and not range.has(vec(-8000.0, 0.0))
  expect glide.range(origin, 0.0) == Range { center: origin, radius: 0.0 }
}

test "a place close by can be reached flat out" {
  situation = Situation {
    heading: 0,
    height: 200,
    bank: 1,
    speed: 152,
    cruise: 160,
    wind_heading: 0,
    wind_speed: 0,
  }

  range = situation.range()
  edge = range.center + along(each(0.0, 0.02, 3.0, 4.5)) * range.radius
  expect reaches(situation.glider(), edge, situation.glide())
}

// The maneuver ends at exactly this height, by one tick of violent air.
fn Situation.glider_at(self, meters: Int) -> Glider {
  var plane = @glider(), calm = copy plane
  controls = Controls { steering: :bank(@bank), cruise: @speed }
  calm.fly(controls, @air())
  plane.fly(controls, Air { ..@air(), lift: (meters * 1000 - calm.height) * 4 })
  plane
}

// Expects that each of these places can be reached if it's marked, and says how many are.
fn check_marked(plane: Glider, glide: Glide, offsets: [Vec], flying: Flying) -> Int {
  range = glide.range(plane.position, to_meters(plane.height))
  marked = offsets.map(offset => plane.position + offset).filter(place => range.has(place))
  expect marked.filter(place => not reaches(plane, place, glide, flying)) == []
  marked.size
}

fn rings(radii: [F64], turned: Degrees = 0) -> List<Vec> {
  radii.flat_map(radius => List.filled_by(12, step => {
    along(F64(turned + step * 30).to_radians()) * radius
  }))
}

type AnyHeight = Int where 1 <= it <= 1500
type Percent = Int where 0 <= it <= 100

test "every place inside the range can be reached" (
  situation: Situation,
  height: AnyHeight,
  bearing: Degrees,
  share: Percent,
  flying: Flying,
) {
  plane = situation.glider_at(height)
  glide = situation.glide()
  range = glide.range(plane.position, F64(height))
  place = range.center + along(F64(bearing).to_radians()) * (range.radius * F64(share) / 100.0)
  expect reaches(plane, place, glide, flying)
  _ = check_marked(plane, glide, rings([30.0, 70.0, 150.0, 300.0], bearing), flying)
}

test "every marked place close by can be reached from low down" {
  set_time_limit(120s)
  (speed, cruise, wind_heading) = (each(75, 150), each(80, 110, 160), each(0, 90, 180))
  var count = 0
  for bank in [-3, 0, 1] {
    situation = Situation {
      heading: 0,
      height: 500,
      bank,
      speed,
      cruise,
      wind_heading,
      wind_speed: 45,
    }

    for height in [25, 30, 40, 50, 60, 70, 80, 100, 120] {
      for flying in Flying.all {
        offsets = rings([25.0, 50.0, 75.0, 120.0, 200.0, 350.0])
        count += check_marked(situation.glider_at(height), situation.glide(), offsets, flying)
      }
    }
  }

  expect count > 300
}

test "a place 200 m to the side can be reached from 120 m up, flat out" {
  situation = Situation {
    heading: 0,
    height: 500,
    bank: 0,
    speed: 160,
    cruise: 160,
    wind_heading: 0,
    wind_speed: 0,
  }

  (plane, flying) = (situation.glider_at(120), each(Flying.all))
  expect plane.airspeed == 160 and plane.height == 120_000
  expect check_marked(plane, situation.glide(), rings([200.0]), flying) == 12
}

test "below 70 m, neither the disk nor the way along a leg is marked" {
  glide = Glide { wind: vec(4.0, 0.0), airspeed: 80, cruise: 80 }
  legs = [vec(5000.0, 0.0)]
  expect glide.range(origin, 69.0).radius == 0.0 and glide.distance_along(legs, 69.0) == 0.0
  expect glide.range(origin, 70.0).radius > 900.0 and glide.distance_along(legs, 70.0) > 1000.0
}

// How much more height it takes to get home than the Glide line says, if home is the next point.
fn shortfall(start: Glider, home: Vec, glide: Glide) -> F64 {
  var plane = start, progress = Progress.new(Course { points: [home; 4] })
  for _ in 0..3 { progress.visit(home) }
  promised = -glide.spare_height(progress.legs_from(plane.position), 0.0)
  while plane.stage is :free and not progress.is_finished() {
    plane.fly(
      Controls { steering: :toward(home), cruise: glide.cruise },
      Air { wind: glide.wind, lift: 0 },
    )
    progress.visit(plane.position)
  }

  expect progress.is_finished()
  to_meters(start.height - plane.height) - promised
}

test "the Glide line is true flat out, just after banking away from home" {
  air = Air { wind: vec(0.0, 3.8), lift: 0 }
  var plane = Glider.on_tow(origin, 0.0, 900_000)
  for _ in 0..60 { plane.fly(Controls { cruise: 160, release: true }, air) }
  for _ in 0..6 { plane.fly(Controls { steering: :bank(3), cruise: 160 }, air) }
  home = plane.position + along(F64(200).to_radians()) * 420.0
  glide = Glide { wind: air.wind, airspeed: plane.airspeed, cruise: 160 }
  expect shortfall(plane, home, glide) <= 0.0
}

test "the height that the Glide line counts on gets home" (
  situation: Situation,
  bearing: Degrees,
  tens: u8,
) {
  plane = situation.glider_at(1500)
  home = plane.position + along(F64(bearing).to_radians()) * (401.0 + 10.0 * F64(tens))
  expect shortfall(plane, home, situation.glide()) <= 0.0
}

// The worst start is hard over, with the goal behind on the other side, and the wind carrying the
// glider away from it.
test "the range and the Glide line hold at every speed, from a hard turn the wrong way" {
  set_time_limit(120s)
  cruise: Airspeed = 10 * each(8..=16)
  for speed in [cruise, 160] {
    for wind_heading in [0, 30, 60, 90] {
      situation = Situation {
        heading: 0,
        height: 300,
        bank: 0,
        speed,
        cruise,
        wind_heading,
        wind_speed: 45,
        swerve: 9,
      }

      (plane, range) = (situation.glider(), situation.range())
      for bearing in 180..=250 by 5 {
        direction = along(F64(bearing).to_radians())
        expect reaches(plane, range.center + direction * range.radius, situation.glide())
        for gap in [401.0, 450.0, 900.0] {
          expect shortfall(plane, plane.position + direction * gap, situation.glide()) <= 0.0
        }
      }
    }
  }
}

// The worst start is rolling away from a home that's already 10° off, at a speed that isn't the
// cruising speed.
test "20 m is enough on the last straight, at every speed and in every wind" {
  set_time_limit(120s)
  (speed, cruise): (Airspeed, Airspeed) = (each(75, 110, 160), 10 * each(8..=16))
  for wind_heading in 0..360 by 45 {
    situation = Situation {
      heading: 0,
      height: 1500,
      bank: 0,
      speed,
      cruise,
      wind_heading,
      wind_speed: 45,
      swerve: 3,
    }

    (plane, glide) = (situation.glider(), Glide { ..situation.glide(), is_last_straight: true })
    track = heading_of(along(plane.heading) * meters_per_second(plane.airspeed) + glide.wind)
    for degrees in [-10.0, 10.0] {
      direction = along(track + degrees.to_radians())
      for gap in [401.0, 450.0, 600.0, 900.0, 9000.0] {
        expect shortfall(plane, plane.position + direction * gap, glide) <= 0.0
      }
    }
  }
}
