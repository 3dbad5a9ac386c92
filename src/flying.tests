// Helpers for tests that fly one glider by its controls, with no keys and no rivals.
import ./course { Course }
import ./flight { Flight }
import ./glider { Airspeed, Bank, Controls }
import ./sky { Sky }

// A bank, and how many ticks it's held for.
pub type Spell = (Bank, u8)

// The controls for each tick of a tow, and then of each spell.
pub fn tow_then(tow_ticks: Int, spells: [Spell], cruise: Airspeed = 110) -> List<Controls> {
  var controls = List.filled(tow_ticks, Controls {})
  for (bank, ticks) in spells {
    controls.grow_by(ticks, Controls { steering: :bank(bank), cruise, release: true })
  }

  controls
}

pub fn flown(day: Int, controls: [Controls]) -> Flight {
  flown_in(Sky.new(day), Course.new(day), controls)
}

pub fn flown_in(sky: Sky, course: Course, controls: [Controls]) -> Flight {
  var flight = Flight.new(course, 0.0)
  for next in controls { flight.advance(sky, next) }
  flight
}

// Tows, and then glides with its wings level until the flight is over.
pub fn straight_glide(day: Int, tow_ticks: Int = 600, course: Course? = none) -> Flight {
  sky = Sky.new(day)
  var flight = flown_in(sky, course else Course.new(day), tow_then(tow_ticks, []))
  while not flight.is_over() { flight.advance(sky, Controls { release: true }) }
  flight
}
