// A glider in any attitude and any wind, for the tests of the range and of the Glide line.
import ./geometry { along, origin }
import ./glide { Glide, Range }
import ./glider { Air, Airspeed, Bank, Controls, Glider, to_meters }

pub type Degrees = Int where 0 <= it < 360
pub type Height = Int where 200 <= it <= 1500
pub type WindTenths = Int where 0 <= it <= 45

// The ticks of a last hard turn at full speed, which is to the left if it's negative.
pub type Swerve = Int where -12 <= it <= 12

// A glider in the middle of any maneuver, which then glides off at `cruise`.
pub data Situation {
  heading: Degrees,
  height: Height,
  bank: Bank,
  speed: Airspeed,
  cruise: Airspeed,
  wind_heading: Degrees,
  wind_speed: WindTenths,
  swerve: Swerve = 0,
}

pub fn Situation.air(self) -> Air {
  Air { wind: along(F64(@wind_heading).to_radians()) * (F64(@wind_speed) / 10.0), lift: 0 }
}

pub fn Situation.glide(self) -> Glide {
  Glide { wind: @air().wind, airspeed: @glider().airspeed, cruise: @cruise }
}

pub fn Situation.glider(self) -> Glider {
  var plane = Glider.on_tow(origin, F64(@heading).to_radians(), @height * 1000)
  controls = Controls { steering: :bank(@bank), cruise: @speed, release: true }
  for _ in 0..60 { plane.fly(controls, @air()) }
  abeam = plane.position + along(plane.heading + 2.0 * F64(@swerve.sign())) * 9000.0
  for _ in 0..@swerve.abs() {
    plane.fly(Controls { steering: :toward(abeam), cruise: plane.airspeed }, @air())
  }

  plane
}

pub fn Situation.range(self) -> Range {
  plane = @glider()
  @glide().range(plane.position, to_meters(plane.height))
}

// The maneuver ends at exactly this height, by one tick of violent air.
pub fn Situation.glider_at(self, meters: Int) -> Glider {
  var plane = @glider(), calm = copy plane
  controls = Controls { steering: :bank(@bank), cruise: @speed }
  calm.fly(controls, @air())
  plane.fly(controls, Air { ..@air(), lift: (meters * 1000 - calm.height) * 4 })
  plane
}
