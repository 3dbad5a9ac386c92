// What a finished flight did with the air, and what it missed.
import math { tau }
import ./advice { Advice }
import ./climbs { Climb, find_climbs }
import ./flight { Flight, seconds_at }
import ./geometry { Vec, along, distance, heading_of, turn_between }
import ./glider { circle_radius, ticks_per_second, to_meters }
import ./sky { Core, Sky, lift_among }

// A thermal counts as missed if it was this near and this good, and wasn't circled in for long.
const nearby = 900.0
const good_climb = 1.5
const seconds_to_use = 30

// The closest that the glider came to a thermal that it missed.
pub data Miss {
  tick: Size,
  center: Vec,
  distance: F64,
  is_to_right: Bool,
  climb: F64,  // what a centered circle would have given
}

pub data Debrief {
  release_height: F64,
  climbs: List<Climb>,
  misses: List<Miss>,  // in the order they were passed
  advice: Advice,
}

data Encounter { seconds_circled: Int = 0, closest: Miss? = none }

pub fn Debrief.of(flight: Flight, sky: Sky) -> Debrief {
  // Nobody is blamed for passing a thermal while in a climb that was at least as good.
  claim every miss in result.misses, climb in result.climbs {
    not (climb.first <= miss.tick <= climb.last and climb.rate() >= miss.climb)
  }

  climbs = find_climbs(flight)
  Debrief {
    release_height: flight.release_height(),
    misses: find_misses(flight, sky, climbs).filter(miss => not was_climbing_as_well(miss, climbs)),
    climbs,
    advice: Advice.of(flight, sky),
  }
}

fn find_misses(flight: Flight, sky: Sky, climbs: [Climb]) -> List<Miss> {
  // A thermal is known by its start, which is drawn at random for each block of fields.
  var encounters = Map<u64, Encounter>()
  for tick in 0..=flight.ticks() by ticks_per_second {
    plane = flight.track[tick].glider
    height = to_meters(plane.height)
    is_circling = climbs.any(climb => climb.has(tick))
    for thermal in sky.thermals_near(plane.position, nearby, height, seconds_at(tick)) {
      core = sky.core_of(thermal, height, seconds_at(tick))
      gap = distance(plane.position, core.center)
      edit encounter = encounters.get_or_insert(thermal.start.bits(), Encounter {})
      if is_circling and gap < core.radius { encounter.seconds_circled += 1 }

      // Just under the clouds there's little left to gain.
      is_worth_it = climb_in([core], core.center) >= good_climb and height < sky.cloud_base - 250.0
      if not is_worth_it or gap >= (encounter.closest?.distance else F64.infinity()) { continue }

      // A neighbor's sink may spoil it.
      cores = sky.cores_near(core.center, circle_radius, height, seconds_at(tick))
      climb = climb_in(cores, core.center)
      if climb < good_climb or was_right_to_pass(flight, tick, sky.wind, climb) { continue }
      is_to_right = turn_between(plane.heading, heading_of(core.center - plane.position)) > 0.0
      encounter.closest = Miss { tick, center: core.center, distance: gap, is_to_right, climb }
    }
  }

  encounters.values()
    .filter(encounter => encounter.seconds_circled < seconds_to_use)
    .filter_map(encounter => encounter.closest)
    .sorted_by(miss => miss.tick)
}

// A climb is no use with home in range, or behind a tug that climbs as well.
fn was_right_to_pass(flight: Flight, tick: Size, wind: Vec, climb: F64) -> Bool {
  fix = flight.track[tick]
  flight.way_home_at(tick, wind, fix.controls.cruise).spare_on_glide_line() >= 0.0
    or (fix.glider.stage is :towed and to_meters(glider.tow_climb(fix.glider.height)) >= climb)
}

// This is asked of the closest pass alone, so that the miss doesn't just move to another moment.
fn was_climbing_as_well(miss: Miss, climbs: [Climb]) -> Bool {
  climbs.any(climb => climb.has(miss.tick) and climb.rate() >= miss.climb)
}

// The average rate of climb round a circle about this place.
fn climb_in(cores: [Core], center: Vec) -> F64 {
  steps = 12
  var lift = 0.0
  for step in 0..steps {
    lift += lift_among(cores, center + along(tau * F64(step) / F64(steps)) * circle_radius)
  }

  sink = glider.sink_rate(glider.circling_speed, glider.pull_of(glider.circling_bank))
  lift / F64(steps) - to_meters(sink)
}
