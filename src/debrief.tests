import ./climbs { total_gain, total_ticks }
import ./course { Course }
import ./flying { flown, straight_glide, tow_then }
import ./geometry { vec }
import ./glider { Controls }
import ./format
import ./plans
import ./play { Game }
import ./race { Race }
import ./sky { Thermal }

test "each miss was real lift, near the glider and at its height" (day: u32) {
  flight = straight_glide(day)
  sky = Sky.new(day)
  for miss in Debrief.of(flight, sky).misses {
    plane = flight.track[miss.tick].glider
    expect distance(plane.position, miss.center) == miss.distance and miss.distance <= 900.0
    expect sky.lift_at(miss.center, to_meters(plane.height), seconds_at(miss.tick)) > 1.5
    expect miss.climb >= 1.5
    expect miss.climb.is_near(real_climb(sky, miss.center, plane, miss.tick), 0.01)
    expect miss.is_to_right
      == (geometry.along(plane.heading).cross(miss.center - plane.position) < 0.0)
  }
}

test "a straight glide misses thermals, and gains nothing by circling" {
  debriefs = List.filled_by(5, day => Debrief.of(straight_glide(day), Sky.new(day)))
  expect debriefs.sum(debrief => debrief.misses.size) >= 5
  expect debriefs.all(
    debrief => total_ticks(debrief.climbs) == 0 and debrief.release_height > 400.0
  )
}

test "a thermal that was climbed in isn't missed" {
  var race = Race.new(1)
  race.run_out()
  flight = race.entries[each(0..3)].flight
  debrief = Debrief.of(flight, race.sky)
  expect total_gain(debrief.climbs) > 300.0
  for miss in debrief.misses {
    expect not (miss.distance < 150.0 and flight.track[miss.tick].glider.is_turning_hard())
  }
}

// Looks both ways from a tick for the ends of its turn, and sees if that makes a whole circle.
fn plain_is_circling(flight: Flight, tick: Int) -> Bool {
  before = next_banked(flight, tick + 1, -1) else return false
  after = next_banked(flight, tick - 1, 1) else return false
  if after != before and next_banked(flight, before, 1) != after { return false }
  var first = before, last = after
  while next_banked(flight, first, -1) is some(earlier) { first = earlier }
  while next_banked(flight, last, 1) is some(later) { last = later }
  var headings: List<F64> = [0.0]
  for at in first..last {
    turn = turn_between(flight.track[at].glider.heading, flight.track[at + 1].glider.heading)
    headings.push(headings[at - first] + turn.to_degrees())
  }

  headings.sort_by(heading => heading)
  headings[last - first] - headings[0] >= 360.0
}

// The nearest tick with a bank off tow in this direction, unless 43 ticks in a row come first in
// which none was even set. One that was set counts two ticks later.
fn next_banked(flight: Flight, from: Int, direction: Int) -> Int? {
  var tick = from, set_at = from
  while (tick - set_at).abs() < 43 {
    tick += direction
    fix = try flight.track.get(tick)
    if fix.glider.stage is :towed { continue }
    if fix.glider.pull.abs() >= 35 { return tick }
    if flight.track.get(tick - 2)?.controls.steering is some(:bank(bank)) and bank != 0 {
      set_at = tick
    }
  }

  none
}

// The rule in NOTES.md, a thermal at a time. Each miss is given by its tick and its center.
// `says_home` has what the Glide line said at each second.
fn plain_misses(flight: Flight, sky: Sky, says_home: [Bool]) -> List<(Int, Vec)> {
  var thermals = List<Thermal>(), misses = List<(Int, Vec)>()
  for tick in 0..=flight.ticks() by 100 {
    for thermal in sky.thermals_near(
      flight.track[tick].glider.position,
      4000.0,
      0.0,
      F64(tick) / 4.0,
    ) {
      thermals.push_unique(thermal)
    }
  }

  for thermal in thermals {
    var seconds_circled = 0, passes = List<(F64, Int, Vec, F64)>()
    for tick in 0..=flight.ticks() by 4 {
      plane = flight.track[tick].glider
      height = F64(plane.height) / 1000.0
      core = sky.core_of(thermal, height, F64(tick) / 4.0)
      gap = distance(plane.position, core.center)
      if gap < core.radius and plain_is_circling(flight, tick) { seconds_circled += 1 }

      if gap > 900.0 or height >= sky.cloud_base - 250.0 { continue }
      alone = lift_among([core], core.center + vec(0.0, 68.0)) - 1.287
      if alone < 1.5 or says_home[tick / 4] { continue }
      climb = real_climb(sky, core.center, plane, tick)
      is_tug_as_good = plane.stage is :towed and (900.0 - height) / 160.0 >= climb
      if climb >= 1.5 and not is_tug_as_good { passes.push((gap, tick, core.center, climb)) }
    }

    (_, tick, center, offered) = passes.min_by(pass => pass.0) else continue
    if plain_rate_at(flight, tick) is some(rate) and rate >= offered { continue }
    if seconds_circled < 30 { misses.push((tick, center)) }
  }

  misses
}

// The average rate of the climb that a tick is in, if it's in one.
fn plain_rate_at(flight: Flight, tick: Int) -> F64? {
  if not plain_is_circling(flight, tick) { return none }
  var first = tick, last = tick
  while next_banked(flight, first, -1) is some(earlier) { first = earlier }
  while next_banked(flight, last, 1) is some(later) { last = later }
  gain = flight.track[last].glider.height - flight.track[first - 1].glider.height
  F64(gain * 4) / 1000.0 / F64(last - first + 1)
}

// What the live Glide line says.
fn says_home(flight: Flight, sky: Sky, cruise: glider.Airspeed) -> Bool {
  flight.senses(sky, [], 0).way_home(cruise).spare_on_glide_line() >= 0.0
}

test "the misses are just those that the rule names, each where it was closest" {
  set_time_limit(120s)

  // On day 45, rivals pass one thermal in a better climb, and another in a worse one.
  var race = Race.new(each(1, 2, 3, 45))

  // The player tows for 150 seconds, and then glides straight on.
  var said: List<List<Bool>> = List.filled(4, [false])
  while not race.player.is_over() or race.entries.any(entry => not entry.flight.is_over()) {
    for _ in 0..4 { race.advance(Controls { release: race.tick >= 600 }) }
    said[0].push(says_home(race.player, race.sky, 110))
    for index, entry in race.entries {
      said[index + 1].push(says_home(entry.flight, race.sky, entry.controls.cruise))
    }
  }

  for index, flight in [race.player] + race.entries.map(entry => entry.flight) {
    misses = Debrief.of(flight, race.sky).misses
    plain = plain_misses(flight, race.sky, said[index])
    expect misses.size == plain.size and misses.all(miss => plain.has((miss.tick, miss.center)))
    expect misses.map(miss => miss.tick).is_sorted()
    for miss in misses {
      real = real_climb(race.sky, miss.center, flight.track[miss.tick].glider, miss.tick)
      expect miss.climb.is_near(real, 0.01)
    }
  }
}

test "half a minute of circling in a thermal is using it, and twenty seconds isn't" {
  sky = Sky.new(7)
  first = Debrief.of(straight_glide(7), sky).misses.first_where(miss => miss.tick > 600)
    else panic("day 7 has misses")
  (seconds, is_missed) = each((20, true), (40, false))
  var flight = Flight.new(Course.new(7), 0.0), circled = 0
  while not flight.is_over() {
    is_there = circled > 0 or distance(flight.glider.position, first.center) < 60.0
    steering: glider.Steering = if not is_there {
      :toward(first.center)
    } else if circled < seconds * 4 {
      :bank(2)
    } else {
      :bank(0)
    }

    if is_there and flight.ticks() >= 600 { circled += 1 }
    flight.advance(sky, Controls { steering, cruise: 80, release: flight.ticks() >= 600 })
  }

  debrief = Debrief.of(flight, sky)
  expect debrief.misses.any(miss => distance(miss.center, first.center) < 300.0) == is_missed
}

test "the debrief has the real height of release, and the real gain from circling" {
  var flight = Flight.new(Course.new(1), 0.0), released_at = 0, gain = 0
  while not flight.is_over() {
    (tick, before) = (flight.ticks(), flight.glider.height)
    if tick == 600 { released_at = before }
    flight.advance(Sky.new(1), Controls {
      steering: :bank(if 700 < tick < 900 { 3 } else { 0 }),
      release: tick >= 600,
    })

    if flight.glider.is_turning_hard() { gain += flight.glider.height - before }
  }

  debrief = Debrief.of(flight, Sky.new(1))
  expect debrief.release_height == F64(released_at) / 1000.0
  expect gain != 0 and total_gain(debrief.climbs).is_near(F64(gain) / 1000.0, 0.001)
}

test "climbing in wide circles is circling, and doesn't miss the thermal" {
  sky = Sky.new(7)
  core = Debrief.of(straight_glide(7), sky).misses.max_by(miss => miss.climb)?.center
    else panic("day 7 has misses")
  var flight = flown(7, tow_then(900, []))

  // A circle at one step of bank is 144 m in radius.
  entry = core + geometry.along(heading_of(core - flight.glider.position) - 1.57) * 144.0
  while distance(flight.glider.position, entry) > 30.0 {
    flight.advance(sky, Controls { steering: :toward(entry), cruise: 80, release: true })
  }

  before = flight.glider.height
  for _ in 0..240 {
    flight.advance(sky, Controls { steering: :bank(1), cruise: 80 })
  }

  expect flight.glider.height - before > 80_000
  debrief = Debrief.of(flight, sky)
  expect total_gain(debrief.climbs) > 80.0
  expect debrief.misses.all(miss => distance(miss.center, core) > 300.0)
}

// What a glider climbs at in a circle about this place, in the sky's own lift.
fn real_climb(sky: Sky, center: Vec, plane: glider.Glider, tick: Int) -> F64 {
  var lift = 0.0
  for degrees in 0..360 by 30 {
    place = center + geometry.along(F64(degrees).to_radians()) * 68.0
    lift += sky.lift_at(place, F64(plane.height) / 1000.0, F64(tick) / 4.0) / 12.0
  }

  // A circle at two steps of bank is 68 m in radius, and sinks at 1.287 m/s.
  lift - 1.287
}

test "a thermal that its neighbor's sink spoils isn't a good one" {
  (flight, sky) = (straight_glide(93), Sky.new(93))
  misses = Debrief.of(flight, sky).misses
  expect misses.size > 0
  for miss in misses {
    expect real_climb(sky, miss.center, flight.track[miss.tick].glider, miss.tick) >= 1.5
  }
}

fn misses_in(game: Game) -> List<Miss> {
  game.app.replay?.debrief.misses else panic("the flight isn't over")
}

test "a thermal is missed on tow only if it beats the tug" {
  [miss] = misses_in(plans.second_on_day_109.finish()) else panic("there should be one miss")
  expect format.clock(miss.tick) == "2:55" and format.rate(miss.climb) == "+2.3"
}

test "a thermal is missed on the final glide only if home is out of range at the speed set" {
  expect misses_in(plans.short_on_day_48.finish()).size == 4
  expect misses_in(plans.home_on_day_48.finish()).map(miss => format.clock(miss.tick))
    == ["5:09", "6:17"]
}

test "a thermal isn't missed from the middle of a better climb" {
  var game = plans.climb_on_day_8518.plus([("12:10", "\r")]).finish()
  expect game.shows("1 You home in 19:14") and game.shows("at +3.5 m/s.")
  expect misses_in(game).map(miss => format.clock(miss.tick)) == ["4:26", "4:56", "8:49"]
  expect game.shows("You passed 3 good thermals")
  game.press("\r")
  expect game.screen().lines()[0].count("▾") == 3
}

test "a thermal is still missed from a worse climb" {
  game = plans.second_on_day_109.plus([("8:00", " "), ("8:12", " ")]).finish()
  expect misses_in(game)
    .any(miss => format.clock(miss.tick) == "10:23" and format.rate(miss.climb) == "+1.9")
}
