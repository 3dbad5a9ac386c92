import ./course { Course }
import ./debrief { Debrief }
import ./flying { Spell, flown, tow_then }
import ./format
import ./geometry { whole }
import ./glider { Bank, Controls }
import ./plans
import ./race { Race }
import ./sky { Sky }

test "a climb has its start, its length and its heights" {
  [climb] =
    find_climbs(plans.second_on_day_109.finish().app.race.player) else panic("there's one climb")
  expect format.clock(climb.first) == "6:32" and format.clock(climb.ticks()) == "4:04"
  expect whole(climb.height_in) == 446 and whole(climb.height_out) == 1284
  expect format.rate(climb.rate()) == "+3.4"
}

test "the average is over the time spent in all the climbs" {
  found = find_climbs(plans.well_judged_on_day_72.finish().app.race.player)
  expect found.map(climb => (whole(climb.height_in), whole(climb.height_out)))
    == [(633, 853), (345, 637)]
  expect average_rate(found).map(rate => format.rate(rate)) == "+1.7"
  expect average_rate([]) is none
}

test "climbs come after the tow, in order, and never overlap" {
  var race = Race.new(each(1, 84))
  race.run_out()
  for entry in race.entries {
    var previous = entry.flight.tow_ticks()
    for climb in find_climbs(entry.flight) {
      expect previous < climb.first < climb.last <= entry.flight.ticks()
      previous = climb.last
    }
  }
}

// As the results give it, for a flight on day 1.
fn ticks_circled(flight: Flight) -> Int { total_ticks(Debrief.of(flight, Sky.new(1)).climbs) }

test "turning for the next point isn't circling" {
  var flight = Flight.new(Course.new(1), 0.0)
  while not flight.is_over() and flight.progress.next_point() is some(point) {
    flight.advance(Sky.new(1), Controls {
      steering: :toward(point),
      release: flight.ticks() >= 1000,
    })
  }

  expect flight.progress.reached == 2 and ticks_circled(flight) == 0
}

type Seconds = Int where 0 <= it <= 60

// Flies these turns, and expects the time circled to be that of those that went all the way round.
fn check_circling_time(turns: [(Bank, Seconds)]) {
  // Each turn is followed by twenty seconds with the wings level.
  var spells = List<Spell>()
  for (bank, seconds) in turns { spells.extend([(bank, u8(seconds * 4)), (0, 80)]) }
  flight = flown(1, tow_then(2400, spells, cruise: 80))
  var tick = 2400, circled = 0
  for (_, seconds) in turns {
    var turned = 0.0
    for _ in 0..seconds * 4 + 80 {
      (before, after) = (flight.fix_at(tick).glider, flight.fix_at(tick + 1).glider)
      turned += turn_between(before.heading, after.heading).abs().to_degrees()
      tick += 1
    }

    // Rolling in and out blurs the ends of a turn, by up to two seconds and a few degrees.
    if 350.0 < turned < 370.0 { return }
    if turned > 360.0 { circled += seconds }
  }

  expect (ticks_circled(flight) - circled * 4).abs() <= 8 * turns.size
}

test "a whole circle counts at any bank, and less than one doesn't" {
  set_time_limit(120s)
  check_circling_time([(each(-3, -2, -1, 1, 2, 3), each(10, 25, 50))])
}

test "only whole circles count, in any run of turns" (turns: List<(Bank, Seconds)>) {
  set_time_limit(120s)
  check_circling_time(turns.first_items(4))
}

test "leveling for a moment, to move the circle, doesn't end the circling" {
  bank: Bank = each(-3, -2, 1, 2)

  // Ten seconds of turning and three of leveling, six times.
  var spells = List<Spell>()
  for _ in 0..6 { spells.extend([(bank, 40), (0, 12)]) }
  flight = flown(1, tow_then(1200, spells, cruise: 80))
  expect (ticks_circled(flight) - 75 * 4).abs() <= 8
}

// Fifteen seconds with the wings level.
const level_off: Spell = (0, 60)

fn is_banked(flight: Flight, tick: Int) -> Bool { flight.track[tick].glider.pull.abs() >= 35 }

// The first tick of banking by which a climb's turn has gone all the way round.
fn round_at(flight: Flight, climb: Climb) -> Int {
  var degrees = 0.0, least = 0.0, most = 0.0
  for tick in climb.first + 1..=climb.last {
    (before, after) = (flight.track[tick - 1].glider, flight.track[tick].glider)
    degrees += turn_between(before.heading, after.heading).to_degrees()
    (least, most) = (min(least, degrees), max(most, degrees))
    if most - least >= 360.0 and is_banked(flight, tick) { return tick }
  }

  panic("a climb goes all the way round")
}

// The first tick by which the glider has had no bank for 43 ticks since a climb. One that was set
// counts two ticks later.
fn over_at(flight: Flight, climb: Climb) -> Int {
  var busy_at = climb.last
  for tick in climb.last + 1..=flight.ticks() {
    if flight.track[tick - 2].controls.steering != :bank(0) or is_banked(flight, tick) {
      busy_at = tick
    }

    if tick == busy_at + 43 { break }
  }

  busy_at + 43
}

// What This and Last should have at one moment, worked out afterward from the climbs that the
// analysis lists.
fn plain_recent(flight: Flight, listed: [Climb], now: Int) -> RecentClimbs {
  var recent = RecentClimbs { current: none, previous: none }
  for climb in listed {
    if now >= over_at(flight, climb) or (now == flight.ticks() and flight.is_over()) {
      recent.previous = climb
    } else if now >= climb.first and now >= round_at(flight, climb) {
      var last = now
      while not is_banked(flight, last) { last -= 1 }
      last = min(last, now - 10)
      height_out = F64(flight.track[last].glider.height) / 1000.0
      recent.current = Climb { ..climb, last, height_out }
    }
  }

  recent
}

// Flies again, checks every tick against the analysis, and says how many climbs that lists.
fn check_recent(day: Int, tow_ticks: Int, spells: [Spell]) -> Int {
  all_controls = tow_then(tow_ticks, spells + [level_off])
  ended = flown(day, all_controls)
  (sky, listed) = (Sky.new(day), find_climbs(ended))
  var flight = Flight.new(Course.new(day), 0.0)
  for controls in all_controls {
    flight.advance(sky, controls)
    expect recent_climbs(flight) == plain_recent(ended, listed, flight.ticks())
  }

  listed.size
}

test "at every tick, the recent climbs are those that the analysis will list" (
  day: u32,
  tow_ticks: u8,
  spells: List<Spell>,
) {
  set_time_limit(120s)
  _ = check_recent(day, 100 + tow_ticks, spells.first_items(6))
}

test "leveling for about ten seconds ends a climb just when it does in the analysis" {
  ticks: u8 = each(38, 39, 40, 41, 42, 43, 48)
  expect check_recent(1, 400, [(2, 100), (0, ticks), (2, 100)]) == if ticks < 43 { 1 } else { 2 }
}

test "a turn that never goes round leaves the climb before it as the latest" {
  expect check_recent(1, 400, [(-3, 100), (0, 60), (2, 50), (-2, 50)]) == 1
}

test "landing in a circle ends the climb, at the ground" {
  spells: List<Spell> = List.filled(3, (3, 255))
  expect check_recent(1, 100, spells) == 1
  recent = recent_climbs(flown(1, tow_then(100, spells + [level_off])))
  expect recent.current is none and recent.previous?.height_out == 0.0
}

type Steps = Int where 1 <= it <= 3
type Held = Int where 1 <= it <= 12
type ShortTicks = Int where 0 <= it <= 40
type LongTicks = Int where 48 <= it <= 80

// A bank that's set for a moment. The glider may not have time to roll into it.
data Lean { is_left: Bool, steps: Steps, ticks: Held }

fn Lean.spell(self) -> Spell {
  (if @is_left { -@steps } else { @steps }, u8(@ticks))
}

// The tow lasts 1,000 ticks, and the glider takes two more to roll in from the tug's turn.
const circling_from = 1002

// Circles, and flies each spell in the same climb. Then it levels for `long_ticks`, which has to
// end the climb, but not in its first ten seconds. All of this goes by the controls alone.
fn check_leveling(spells: [Spell], long_ticks: LongTicks, after: Bank) {
  sky = Sky.new(1)
  circle: List<Spell> = [(2, 100)]
  ending: List<Spell> = [(0, u8(long_ticks)), (after, 255), level_off]
  leveled_at = 1100 + spells.sum(spell => Int(spell.1))
  var flight = Flight.new(Course.new(1), 0.0)
  for controls in tow_then(1000, circle + spells + ending) {
    flight.advance(sky, controls)
    if 1100 <= flight.ticks() <= leveled_at + 40 {
      recent = recent_climbs(flight)
      expect recent.current?.first == circling_from and recent.previous is none
    } else if flight.ticks() == leveled_at + 48 {
      recent = recent_climbs(flight)
      expect recent.current is none and recent.previous?.first == circling_from
    }
  }

  [first, second] = find_climbs(flight) else panic("there should be two climbs")
  expect first.first == circling_from and second.first > leveled_at + long_ticks
}

test "ten seconds of leveling never end a climb, and twelve always do, between any two banks" {
  set_time_limit(120s)
  (before, after): (Bank, Bank) = (each(-3, -2, -1, 1, 2, 3), each(-3, -2, -1, 1, 2, 3))
  check_leveling([(before, 20), (0, 40), (after, 20), (before, 20)], 48, after)
}

test "only a long leveling ends a climb, in any run of banks and levelings" (
  steps: List<(ShortTicks, Lean)>,
  long_ticks: LongTicks,
) {
  set_time_limit(120s)
  var spells = List<Spell>()
  for (ticks, lean) in steps.first_items(6) { spells.extend([(0, u8(ticks)), lean.spell()]) }
  check_leveling(spells, long_ticks, 2)
}

test "the ten seconds start again at a bank that's only set for a moment" {
  check_leveling([(0, 40), (2, 1), (0, 40), (2, 20), (-1, 7), (0, 40), (2, 20)], 48, 2)
}

test "ten seconds of leveling don't end a climb if it's Enter that banks again" {
  sky = Sky.new(1)
  var flight = flown(1, tow_then(1000, [(2, 100), (1, 20), (0, 40)]))
  abeam = flight.glider.position + geometry.along(flight.glider.heading + 1.5) * 5000.0
  for _ in 0..10 { flight.advance(sky, Controls { steering: :toward(abeam) }) }
  expect find_climbs(flight).map(climb => climb.last) == [1170]
}
