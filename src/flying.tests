// Helpers for tests that fly one glider by its controls, with no keys and no rivals.
import ./course { Course }
import ./flight { Flight }
import ./geometry { Vec, distance, heading_of, turn_between, whole }
import ./glide { Glide }
import ./glider { Air, Airspeed, Bank, Controls, Glider, meters_per_second }
import ./sky { Sky }

// A bank, and how many ticks it's held for.
pub type Spell = (Bank, u8)

// The controls for each tick of a tow, and then of each spell.
pub fn tow_then(tow_ticks: Int, spells: [Spell], cruise: Airspeed = 110) -> List<Controls> {
  var controls = List.filled(tow_ticks, Controls {})
  for (bank, ticks) in spells {
    controls.grow_by(ticks, Controls { steering: :bank(bank), cruise, release: true })
  }

  controls
}

pub fn flown(day: Int, controls: [Controls]) -> Flight {
  flown_in(Sky.new(day), Course.new(day), controls)
}

pub fn flown_in(sky: Sky, course: Course, controls: [Controls]) -> Flight {
  var flight = Flight.new(course, 0.0)
  for next in controls { flight.advance(sky, next) }
  flight
}

// Tows, and then glides with its wings level until the flight is over.
pub fn straight_glide(day: Int, tow_ticks: Int = 600, course: Course? = none) -> Flight {
  sky = Sky.new(day)
  var flight = flown_in(sky, course else Course.new(day), tow_then(tow_ticks, []))
  while not flight.is_over() { flight.advance(sky, Controls { release: true }) }
  flight
}

// A place inside the range may be harder to reach than its edge, since it can take a whole circle
// to get there. The player can steer for it only by banking, and a rival just names it.
pub type Flying = by_hand | by_name

// Works only the bank and the cruising speed, as the arrow keys do.
fn hand_controls(plane: Glider, place: Vec, glide: Glide) -> Controls {
  gap = distance(plane.position, place)
  drift = glide.wind * (gap / meters_per_second(plane.airspeed))
  turn = turn_between(plane.heading, heading_of(place - drift - plane.position))
  is_too_close = gap < 88.0 * turn.sin().abs()
  Controls {
    steering: :bank(if is_too_close { 0 } else { whole(turn * 5.0).clamp(-3, 3) }),
    cruise: if gap < 400.0 { 80 } else { glide.cruise },
  }
}

// How near a glider comes to a place, in air that doesn't rise or sink. It stops within 20 m.
pub fn nearest_approach(
  take plane: Glider,
  place: Vec,
  glide: Glide,
  flying: Flying = :by_name,
) -> F64 {
  var nearest = F64.infinity()
  while plane.stage is not :landed and nearest >= 20.0 {
    nearest = min(nearest, distance(plane.position, place))
    controls = match flying {
      :by_hand => hand_controls(plane, place, glide)
      :by_name => Controls { steering: :toward(place), cruise: glide.cruise }
    }

    plane.fly(Controls { ..controls, release: true }, Air { wind: glide.wind, lift: 0 })
  }

  nearest
}

pub fn reaches(plane: Glider, place: Vec, glide: Glide, flying: Flying = :by_name) -> Bool {
  nearest_approach(plane, place, glide, flying) < 20.0
}
