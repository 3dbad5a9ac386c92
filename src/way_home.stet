// Can a glider get home with no more lift? There are two answers, which differ only on the last
// straight. The Glide line sets aside less height there, and the hint, the bar, the route and the
// misses follow it. The rivals and the best glide always allow for a turn.
import ./geometry { Vec }
import ./glide { Glide, Route }

// Senses.way_home gives this for now, and Flight.way_home_at for any moment of a flight.
pub data WayHome {
  glide: Glide,
  altimeter: F64,
  legs: List<Vec>,  // round every point that's left
  is_on_last_straight: Bool,
}

// The height to spare at home, after a turn onto every leg. It's negative if home is out of range.
pub fn WayHome.spare_with_turns(self) -> F64 { @glide.spare_height(:with_turns(@legs), @altimeter) }

// The height to spare that the Glide line gives, before it's rounded.
pub fn WayHome.spare_on_glide_line(self) -> F64 {
  @glide.spare_height(@route_on_glide_line(), @altimeter)
}

// How far along the legs that same glide goes.
pub fn WayHome.distance_on_glide_line(self) -> F64 {
  @glide.distance_along(@route_on_glide_line(), @altimeter)
}

fn WayHome.route_on_glide_line(self) -> Route {
  if not @is_on_last_straight { return :with_turns(@legs) }
  [leg] = @legs else panic("only home is left on the last straight")
  :last_straight([leg])
}
