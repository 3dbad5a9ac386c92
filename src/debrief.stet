// What a finished flight did with the air, and what it missed.
import math { tau }
import ./flight { Fix, Flight, seconds_at }
import ./geometry { Vec, along, distance, heading_of, turn_between }
import ./glider { ticks_per_second, to_meters }
import ./sky { Core, Sky, lift_among }

// A thermal counts as missed if it was this near and this good, and wasn't circled in for long.
const nearby = 900.0
const good_climb = 1.5
const seconds_to_use = 30

// At two steps of bank.
const circle_radius = 68.0

// A pilot may level out for this many ticks, to move the circle, and still be circling.
const longest_leveling = 10 * ticks_per_second

// The closest that the glider came to a thermal that it missed.
pub data Miss {
  tick: Size,
  center: Vec,
  distance: F64,
  is_to_right: Bool,
  climb: F64,  // what a centered circle would have given
}

pub data Debrief {
  release_height: F64,
  circling_ticks: Size,
  circling_gain: F64,
  misses: List<Miss>,  // in the order they were passed
}

data Encounter { seconds_circled: Int = 0, closest: Miss? = none }

pub fn Debrief.of(flight: Flight, sky: Sky) -> Debrief {
  last_towed =
    flight.track.last_where(fix => fix.glider.stage is :towed) else panic("a flight starts on tow")
  was_circling = find_circling(flight.track)
  var circling_gain = 0.0
  for tick, fix in flight.track {
    if was_circling[tick] { circling_gain += fix.climb * glider.tick_seconds }
  }

  Debrief {
    release_height: to_meters(last_towed.glider.height),
    circling_ticks: was_circling.count(is_circling => is_circling),
    circling_gain,
    misses: find_misses(flight, sky, was_circling),
  }
}

// Says for each tick whether it was part of a turn that went all the way round.
fn find_circling(track: [Fix]) -> List<Bool> {
  var was_circling = List.filled(track.size, false)
  for (first, last) in find_turns(track) {
    if not goes_round(track[first..=last]) { continue }
    for tick in first..=last { was_circling[tick] = true }
  }

  was_circling
}

// The first and last tick of each spell of banking off tow.
fn find_turns(track: [Fix]) -> List<(Size, Size)> {
  var turns = List<(Size, Size)>()
  for tick, fix in track {
    if fix.glider.stage is :towed or fix.glider.pull.abs() < glider.pull_of(1) { continue }
    if edit turns.last() is some(turn) and tick - turn.1 <= longest_leveling {
      turn.1 = tick
    } else {
      turns.push((tick, tick))
    }
  }

  turns
}

// Circles to the left and then to the right don't cancel out.
fn goes_round(turn: [Fix]) -> Bool {
  var turned = 0.0, leftmost = 0.0, rightmost = 0.0
  for tick in 1..turn.size {
    turned += turn_between(turn[tick - 1].glider.heading, turn[tick].glider.heading)
    (leftmost, rightmost) = (min(leftmost, turned), max(rightmost, turned))
  }

  rightmost - leftmost >= tau
}

fn find_misses(flight: Flight, sky: Sky, was_circling: [Bool]) -> List<Miss> {
  // A thermal is known by its start, which is drawn at random for each block of fields.
  var encounters = Map<u64, Encounter>()
  for tick in 0..=flight.ticks() by ticks_per_second {
    plane = flight.track[tick].glider
    height = to_meters(plane.height)
    for thermal in sky.thermals_near(plane.position, nearby, height, seconds_at(tick)) {
      core = sky.core_of(thermal, height, seconds_at(tick))
      gap = distance(plane.position, core.center)
      edit encounter = encounters.get_or_insert(thermal.start.bits(), Encounter {})
      if was_circling[tick] and gap < core.radius { encounter.seconds_circled += 1 }

      // Just under the clouds there's little left to gain.
      is_worth_it = climb_in([core], core.center) >= good_climb and height < sky.cloud_base - 250.0
      if not is_worth_it or gap >= (encounter.closest?.distance else F64.infinity()) { continue }

      // A neighbor's sink may spoil it.
      cores = sky.cores_near(core.center, circle_radius, height, seconds_at(tick))
      climb = climb_in(cores, core.center)
      if climb < good_climb or was_right_to_pass(flight, tick, sky.wind, climb) { continue }
      is_to_right = turn_between(plane.heading, heading_of(core.center - plane.position)) > 0.0
      encounter.closest = Miss { tick, center: core.center, distance: gap, is_to_right, climb }
    }
  }

  encounters.values()
    .filter(encounter => encounter.seconds_circled < seconds_to_use)
    .filter_map(encounter => encounter.closest)
    .sorted_by(miss => miss.tick)
}

// A climb is no use with home in range, or behind a tug that climbs as well.
fn was_right_to_pass(flight: Flight, tick: Size, wind: Vec, climb: F64) -> Bool {
  fix = flight.track[tick]
  flight.had_home_in_range(tick, wind, fix.cruise)
    or (fix.glider.stage is :towed and to_meters(glider.tow_climb(fix.glider.height)) >= climb)
}

// The average rate of climb round a circle about this place.
fn climb_in(cores: [Core], center: Vec) -> F64 {
  steps = 12
  var lift = 0.0
  for step in 0..steps {
    lift += lift_among(cores, center + along(tau * F64(step) / F64(steps)) * circle_radius)
  }

  lift / F64(steps) - to_meters(glider.sink_rate(glider.circling_speed, glider.pull_of(2)))
}
