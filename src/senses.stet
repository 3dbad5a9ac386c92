// All that a pilot knows at one moment, from instruments and from looking out. The player's screen
// is drawn from this, and the rivals fly by it. Heights are in meters, and rates in meters a
// second.
import ./course { Progress }
import ./geometry { Vec }
import ./glide { Glide }
import ./glider { Airspeed, Stage }
import ./signs { Signs }
import ./way_home { WayHome }

// A pilot's rule of thumb for how fast a column grows upward, and so for how far it leans.
pub const usual_rise = 4.2

// A spot on the trail. It has no rate of climb until the gauge has reported it.
pub data Mark {
  position: Vec,
  climb: F64?,
  gained_since: F64,  // height, as far as the gauge has reported it
}

// Slides the mark up the leaning column to the pilot's height now, so that one circle can be
// compared with the last.
pub fn Mark.aligned(self, wind: Vec) -> Vec { @position + wind * (@gained_since / usual_rise) }

pub data Senses {
  time: F64,
  stage: Stage,
  position: Vec,
  heading: F64,
  airspeed: Airspeed,
  altimeter: F64,  // in steps of 10 m, which is too coarse to stand in for the gauge
  gauge: F64,
  gauge_stage: Stage,  // when that climb was felt, so it's :towed for a while after letting go
  average: F64,
  trail: List<Mark>,  // oldest first
  progress: Progress,
  is_on_last_straight: Bool,
  wind: Vec,
  cloud_base: F64,
  signs: Signs,
}

pub fn Senses.glide(self, cruise: Airspeed) -> Glide {
  Glide { wind: @wind, airspeed: @airspeed, cruise }
}

pub fn Senses.way_home(self, cruise: Airspeed) -> WayHome {
  WayHome {
    glide: @glide(cruise),
    altimeter: @altimeter,
    legs: @progress.legs_from(@position),
    is_on_last_straight: @is_on_last_straight,
  }
}
