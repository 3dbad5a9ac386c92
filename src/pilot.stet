// How a rival flies. Its only input is its Senses: this module never gets a Sky, or the day's
// number from which one could be made. Heights are in meters, and rates in meters a second.
import math { pi }
import ./geometry { Vec, along, distance, origin }
import ./glide { Glide }
import ./glider { Airspeed, Bank, Controls, circle_radius, sink_rate, to_meters, tow_climb }
import ./senses { Senses }

// How much of the trail a pilot centers by, which is about one circle.
pub const remembered_ticks = 112

// Below this, staying up matters more than getting on.
const low_height = 400.0

// Ines is bold and Otto is careful. Each has a margin of height for the final glide, and a guess
// at how fast thermals rise, and so at how far they lean.
pub table Rival | title: Str | wanted_climb: F64 | cruise: Airspeed | release_height: F64
    | margin: F64 | guessed_rise: F64 {
  ines  | "Ines"  | 2.0 | 125 | 520.0 | 0.0   | 4.4
  mabel | "Mabel" | 1.4 | 110 | 620.0 | 40.0  | 4.0
  otto  | "Otto"  | 0.8 | 95  | 720.0 | 120.0 | 5.2
}

// Just after the tow, the gauge still shows the tug's climb, so the pilot waits for it to settle.
type Plan = settling(since: F64) | cruising | climbing(since: F64)

// A place where the pilot has lately looked for lift.
data Tried { place: Vec, time: F64, climbed: Bool }

pub type Pilot { rival: Rival, plan: Plan = :cruising, tried: List<Tried> = [] }

pub fn Pilot.new(rival: Rival) -> Pilot { Pilot { rival } }

pub fn Pilot.decide(edit self, senses: Senses) -> Controls uses nothing {
  // Rivals set aside the usual height for a turn, even on the last straight.
  claim before Glide.spare_height(_, route, _) { route is :with_turns(_) }

  if senses.stage is :towed {
    @plan = :settling(senses.time)
    return Controls { release: @wants_release(senses) }
  }

  point = senses.progress.next_point() else return Controls {}
  @tried.retain(tried => senses.time - tried.time < 240.0)
  match @plan {
    :settling(since) => if senses.time - since >= 3.0 { @plan = :cruising }
    :cruising => if @wants_to_stop(senses) { @plan = :climbing(senses.time) }
    :climbing(since) => if @wants_to_go(senses, senses.time - since) {
      @plan = :cruising
      @tried.push(Tried { place: senses.position, time: senses.time, climbed: true })
    }
  }

  if @plan is :climbing(_) {
    return Controls { steering: :bank(centering_bank(senses)), cruise: glider.circling_speed }
  }

  if @final_glide_speed(senses) is some(cruise) {
    return Controls { steering: :toward(point), cruise }
  }

  cruise = if senses.altimeter < low_height { 85 } else { @rival.cruise }
  prospect = @best_prospect(senses, point) else return Controls { steering: :toward(point), cruise }
  if distance(senses.position, prospect) < 60.0 {
    @tried.push(Tried { place: prospect, time: senses.time, climbed: false })
  }

  is_close = distance(senses.position, prospect) < 450.0
  Controls { steering: :toward(prospect), cruise: if is_close { 80 } else { cruise } }
}

fn Pilot.wants_release(self, senses: Senses) -> Bool {
  by_tug = to_meters(tow_climb(geometry.whole(senses.altimeter) * 1000))
  is_in_lift = senses.altimeter > 350.0 and senses.gauge - by_tug > 3.0
  is_in_lift or senses.altimeter >= @rival.release_height
}

// The weakest climb that's worth the time. A low pilot can't be choosy.
fn Pilot.least_climb(self, senses: Senses) -> F64 {
  @rival.wanted_climb * ((senses.altimeter - 200.0) / 500.0).clamp(0.1, 1.0)
}

fn Pilot.wants_to_stop(self, senses: Senses) -> Bool {
  climb_if_circling = senses.gauge + to_meters(sink_rate(senses.airspeed)) - 1.3
  has_just_left =
    @tried.any(tried => tried.climbed and distance(tried.place, senses.position) < 400.0)
  climb_if_circling > @least_climb(senses)
    and senses.altimeter < senses.cloud_base - 300.0
    and not has_just_left
    and @final_glide_speed(senses) is none
}

fn Pilot.wants_to_go(self, senses: Senses, seconds_here: F64) -> Bool {
  is_weak = seconds_here > 60.0 and senses.average < 0.8 * @least_climb(senses)
  is_weak
    or senses.altimeter > senses.cloud_base - 110.0
    or senses.way_home(@rival.cruise).spare_with_turns() > @rival.margin
}

// The fastest speed that gets home with no more lift, if any does.
fn Pilot.final_glide_speed(self, senses: Senses) -> Airspeed? {
  speeds: [Airspeed; 7] = [160, 145, 130, 120, 110, 100, 90]
  speeds.first_where(speed => senses.way_home(speed).spare_with_turns() > @rival.margin / 2.0)
}

// Where the signs suggest lift that's worth the detour.
fn Pilot.best_prospect(self, senses: Senses, point: Vec) -> Vec? {
  here = senses.position
  is_low = senses.altimeter < low_height
  var best: Vec? = none
  var least_cost = if is_low {
    F64.infinity()
  } else {
    1.6 * (senses.cloud_base - senses.altimeter)
  }

  for (seen, height) in sightings(senses) {
    arrival = senses.glide(85).spare_height(:with_turns([seen - here]), senses.altimeter)

    // The column leans, so the lift is upwind of a sign that's higher up.
    prospect = seen - senses.wind * ((height - arrival) / @rival.guessed_rise)
    if arrival < 80.0 or @tried.any(tried => distance(tried.place, prospect) < 700.0) { continue }
    flight = distance(here, prospect)
    detour = flight + distance(prospect, point) - distance(here, point)
    cost = if is_low { flight + 0.3 * detour } else { detour + 0.15 * flight }
    if cost < least_cost { (best, least_cost) = (prospect, cost) }
  }

  best
}

// The place and height of each sign that promises lift at about the pilot's own height.
fn sightings(senses: Senses) -> List<(Vec, F64)> {
  is_high = senses.altimeter > senses.cloud_base - 500.0
  clouds =
    senses.signs.clouds.filter(cloud => cloud.look is :young or (cloud.look is :mature and is_high))
  clouds.map(cloud => (cloud.position, senses.cloud_base))
    + (senses.signs.birds + senses.signs.gliders).map(other => (other.position, other.height))
}

// Circles to the right, and flattens the turn while it faces the better side of the trail.
fn centering_bank(senses: Senses) -> Bank {
  core = best_air(senses) else return 2
  middle = senses.position + along(senses.heading + pi / 2.0) * circle_radius
  ahead = (core - middle).dot(along(senses.heading))
  if senses.airspeed > 90 { return 3 }
  if ahead > 45.0 { 0 } else if ahead > 15.0 { 1 } else if ahead < -20.0 { 3 } else { 2 }
}

// Guesses where the core is: beyond the better side of the trail.
fn best_air(senses: Senses) -> Vec? {
  var weighted = origin, total_weight = 0.0, plain = origin, count = 0
  for mark in senses.trail {
    climb = mark.climb else continue
    weight = climb.exp()
    weighted = weighted + mark.aligned(senses.wind) * weight
    total_weight += weight
    plain = plain + mark.aligned(senses.wind)
    count += 1
  }

  if count == 0 { return none }
  best = weighted / total_weight
  shift = best - plain / F64(count)
  best + shift.normalize_or_zero() * min(shift.length(), 50.0)
}
