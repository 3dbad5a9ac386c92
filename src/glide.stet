// How far a glider can get with no more lift. Heights are in meters.
import ./geometry { Vec, distance }
import ./glider { Airspeed, meters_per_second, sink_rate, to_meters }

// Any lower, there may not be room to slow down and come round to a place that's close by.
const lowest_height = 70.0

// With no turn to make, this is enough to straighten up and to slow down, from any speed.
const last_straight_reserve = 20.0

// A glide that starts at `airspeed`, and settles at `cruise`.
pub data Glide { wind: Vec, airspeed: Airspeed, cruise: Airspeed }

// Where a glide goes, which decides how much height it sets aside.
pub type Route =
  | with_turns(legs: [Vec])       // It turns onto each leg, including the first.
  | last_straight(leg: [Vec; 1])  // It's already lined up for home.

fn Route.legs(self) -> [Vec] {
  match self {
    :with_turns(legs) => legs
    :last_straight(leg) => leg
  }
}

// The places in reach make a disk, which the wind pushes off center.
pub data Range { center: Vec, radius: F64 }

pub fn Range.has(self, place: Vec) -> Bool { distance(@center, place) <= @radius }

// Any place may be behind the glider, so this always allows for a turn.
pub fn Glide.range(self, position: Vec, height: F64) -> Range {
  if height < lowest_height { return Range { center: position, radius: 0.0 } }
  seconds = max(height - @turn_reserve(0), 0.0) / @sink()
  Range { center: position + @wind * seconds, radius: meters_per_second(@cruise) * seconds }
}

// The height that's left at the end of a route. It's negative if that's out of range.
pub fn Glide.spare_height(self, route: Route, height: F64) -> F64 {
  var spare = height
  for index, leg in route.legs() { spare -= @reserve(route, index) + leg.length() * @slope(leg) }
  spare
}

// How far along a route the glide goes.
pub fn Glide.distance_along(self, route: Route, height: F64) -> F64 {
  if height < lowest_height { return 0.0 }
  var covered = 0.0, spare = height
  for index, leg in route.legs() {
    spare -= @reserve(route, index)
    cost = leg.length() * @slope(leg)
    if cost > spare { return covered + max(spare, 0.0) / @slope(leg) }
    covered += leg.length()
    spare -= cost
  }

  covered
}

fn Glide.sink(self) -> F64 { to_meters(sink_rate(@cruise)) }

fn Glide.reserve(self, route: Route, leg_index: Int) -> F64 {
  match route {
    :with_turns(_) => @turn_reserve(leg_index)
    :last_straight(_) => last_straight_reserve
  }
}

// The height that's set aside for turning onto a leg, and on the first for slowing down too.
fn Glide.turn_reserve(self, leg_index: Int) -> F64 {
  entry_speed = if leg_index == 0 { max(@airspeed, @cruise) } else { @cruise }
  turn_seconds = 21.0
  turn_seconds * (to_meters(sink_rate(entry_speed)) + @sink()) / 2.0
}

// The height that's lost for each meter over the ground, with the nose turned into any crosswind.
fn Glide.slope(self, leg: Vec) -> F64 {
  direction = leg.normalize_or_zero()
  crosswind = @wind.cross(direction)
  speed = meters_per_second(@cruise)
  @sink() / (@wind.dot(direction) + (speed * speed - crosswind * crosswind).sqrt())
}
