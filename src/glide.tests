// These tests check the marked range by flying the real glider, in air that doesn't rise or sink.
import ./flying { Flying, reaches }
import ./geometry { along, origin, vec }
import ./glider { Glider }
import ./situations { Degrees, Situation }

test "the edge of the range can be reached" (situation: Situation, bearing: Degrees) {
  range = situation.range()
  edge = range.center + along(F64(bearing).to_radians()) * range.radius
  expect reaches(situation.glider(), edge, situation.glide())
}

test "the hardest turns stay within the reserve" {
  situation = Situation {
    heading: 0,
    height: 300,
    bank: each(-3, 0, 1),
    speed: each(75, 160),
    cruise: each(75, 80, 110, 160),
    wind_heading: each(0, 90, 180),
    wind_speed: 45,
  }

  range = situation.range()
  for step in 0..24 {
    edge = range.center + along(F64(step * 15).to_radians()) * range.radius
    expect reaches(situation.glider(), edge, situation.glide())
  }
}

test "a place well outside the range can't be reached" (situation: Situation, bearing: Degrees) {
  range = situation.range()
  beyond = range.center + along(F64(bearing).to_radians()) * (range.radius + 1500.0)
  expect not range.has(beyond) and not reaches(situation.glider(), beyond, situation.glide())
}

test "the disk and the glide along a leg agree" (situation: Situation, bearing: Degrees) {
  glide = situation.glide()
  direction = along(F64(bearing).to_radians())
  edge =
    direction * glide.distance_along(:with_turns([direction * 99_000.0]), F64(situation.height))
  range = glide.range(origin, F64(situation.height))
  expect distance(range.center, edge).is_near(range.radius, 0.001)
  expect glide.spare_height(:with_turns([edge]), F64(situation.height)).is_near(0.0, 0.001)
}

test "the range is longer downwind, and is nothing on the ground" {
  glide = Glide { wind: vec(4.0, 0.0), airspeed: 80, cruise: 80 }
  range = glide.range(origin, 500.0)
  expect range.has(vec(11_000.0, 0.0)) and not range.has(vec(-8000.0, 0.0))
  expect glide.range(origin, 0.0) == Range { center: origin, radius: 0.0 }
}

test "a place close by can be reached flat out" {
  situation = Situation {
    heading: 0,
    height: 200,
    bank: 1,
    speed: 152,
    cruise: 160,
    wind_heading: 0,
    wind_speed: 0,
  }

  range = situation.range()
  edge = range.center + along(each(0.0, 0.02, 3.0, 4.5)) * range.radius
  expect reaches(situation.glider(), edge, situation.glide())
}

// Expects that each of these places can be reached if it's marked, and says how many are.
fn check_marked(plane: Glider, glide: Glide, offsets: [Vec], flying: Flying) -> Int {
  range = glide.range(plane.position, to_meters(plane.height))
  marked = offsets.map(offset => plane.position + offset).filter(place => range.has(place))
  expect marked.filter(place => not reaches(plane, place, glide, flying)) == []
  marked.size
}

fn rings(radii: [F64], turned: Degrees = 0) -> List<Vec> {
  radii.flat_map(radius => List.filled_by(12, step => {
    along(F64(turned + step * 30).to_radians()) * radius
  }))
}

type AnyHeight = Int where 1 <= it <= 1500
type Percent = Int where 0 <= it <= 100

test "every place inside the range can be reached" (
  situation: Situation,
  height: AnyHeight,
  bearing: Degrees,
  share: Percent,
  flying: Flying,
) {
  plane = situation.glider_at(height)
  glide = situation.glide()
  range = glide.range(plane.position, F64(height))
  place = range.center + along(F64(bearing).to_radians()) * (range.radius * F64(share) / 100.0)
  expect reaches(plane, place, glide, flying)
  _ = check_marked(plane, glide, rings([30.0, 70.0, 150.0, 300.0], bearing), flying)
}

test "every marked place close by can be reached from low down" {
  set_time_limit(120s)
  (speed, cruise, wind_heading) = (each(75, 150), each(80, 110, 160), each(0, 90, 180))
  var count = 0
  for bank in [-3, 0, 1] {
    situation = Situation {
      heading: 0,
      height: 500,
      bank,
      speed,
      cruise,
      wind_heading,
      wind_speed: 45,
    }

    for height in [25, 30, 40, 50, 60, 70, 80, 100, 120] {
      for flying in Flying.all {
        offsets = rings([25.0, 50.0, 75.0, 120.0, 200.0, 350.0])
        count += check_marked(situation.glider_at(height), situation.glide(), offsets, flying)
      }
    }
  }

  expect count > 300
}

test "a place 200 m to the side can be reached from 120 m up, flat out" {
  situation = Situation {
    heading: 0,
    height: 500,
    bank: 0,
    speed: 160,
    cruise: 160,
    wind_heading: 0,
    wind_speed: 0,
  }

  (plane, flying) = (situation.glider_at(120), each(Flying.all))
  expect plane.airspeed == 160 and plane.height == 120_000
  expect check_marked(plane, situation.glide(), rings([200.0]), flying) == 12
}

test "below 70 m, neither the disk nor the way along a leg is marked" {
  glide = Glide { wind: vec(4.0, 0.0), airspeed: 80, cruise: 80 }
  legs = [vec(5000.0, 0.0)]
  expect glide.range(origin, 69.0).radius == 0.0
    and glide.distance_along(:with_turns(legs), 69.0) == 0.0
  expect glide.range(origin, 70.0).radius > 900.0
    and glide.distance_along(:with_turns(legs), 70.0) > 1000.0
}
