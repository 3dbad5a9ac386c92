// The climbs of a flight. A climb is one spell of circling, whether or not it gained any height.
import math { tau }
import ./flight { Fix, Flight, seconds_at }
import ./gauge { lag_ticks }
import ./geometry { turn_between }
import ./glider { ticks_per_second, to_meters }

// From wings level, the glider is still short of a gentle bank for this many ticks after the key.
const roll_in_ticks = 2

// A pilot may level out to move the circle, and still be in the same climb. What ends it is a
// straight stretch of 43 ticks, or 10¾ seconds, which the claims below spell out on purpose.
// - Ten seconds from key to key mustn't end it. They're 40 ticks, or 42 with rolling in again.
// - Twelve seconds must. They're 48 ticks, or 43 after rolling out of a steep turn.
const long_straight_ticks = 10 * ticks_per_second + roll_in_ticks + 1

// It covers the ticks from `first` to `last`, and its heights are in meters.
pub data Climb { first: Size, last: Size, height_in: F64, height_out: F64 }

fn Climb.of(flight: Flight, first: Size, last: Size) -> Climb {
  Climb {
    first,
    last,
    height_in: to_meters(flight.track[first - 1].glider.height),
    height_out: to_meters(flight.track[last].glider.height),
  }
}

spec fn Climb.has_heights_of(self, track: [Fix]) -> Bool {
  1 <= @first < track.size
    and @last < track.size
    and identical(@height_in, F64(track[@first - 1].glider.height) / 1000.0)
    and identical(@height_out, F64(track[@last].glider.height) / 1000.0)
}

pub fn Climb.has(self, tick: Int) -> Bool { @first <= tick <= @last }

pub fn Climb.ticks(self) -> Int { @last + 1 - @first }

pub fn Climb.gain(self) -> F64 { @height_out - @height_in }

pub fn Climb.rate(self) -> F64 { @gain() / seconds_at(@ticks()) }

pub fn total_ticks(climbs: [Climb]) -> Int { climbs.sum(climb => climb.ticks()) }

pub fn total_gain(climbs: [Climb]) -> F64 {
  var gain = 0.0
  for climb in climbs { gain += climb.gain() }
  gain
}

// A long climb counts for more than a short one.
pub fn average_rate(climbs: [Climb]) -> F64? {
  if climbs.is_empty() { none } else { total_gain(climbs) / seconds_at(total_ticks(climbs)) }
}

// The turns off tow that went all the way round, in order.
pub fn find_climbs(flight: Flight) -> List<Climb> {
  // Each has the real heights at its ends, and 43 ticks or more lie between one and the next.
  claim every climb in result {
    climb.first <= climb.last and climb.has_heights_of(flight.track)
  }

  claim every later in 1..result.size { result[later - 1].last + 43 < result[later].first }

  find_turns(flight)
    .filter(((first, last)) => goes_round(flight.track[first..=last]))
    .map(((first, last)) => Climb.of(flight, first, last))
}

// What the pilot may know of the climb that's going on, and of the latest one that's over.
pub data RecentClimbs { current: Climb?, previous: Climb? }

pub fn recent_climbs(flight: Flight) -> RecentClimbs {
  // They're the last of the climbs that the analysis would list, and none is passed over.
  spec listed = find_climbs(flight)
  spec over = listed.size - if result.current is none { 0 } else { 1 }
  claim identical(result.previous, listed.get(over - 1))
  claim if result.current is some(climb) {
    climb.first == listed[over].first
      and climb.last == min(listed[over].last, flight.ticks() - 10)
      and climb.has_heights_of(flight.track)
  }

  // A climb goes on until the flight ends, or has been straight for 43 ticks at a stretch.
  claim (result.current is not none)
    == (listed.last() is some(climb)
      and not has_long_straight(flight.track, climb.last + 1, flight.ticks())
      and not flight.is_over())

  // In flight, neither runs on into air that the gauge hasn't reported.
  claim if result.current is some(climb) { climb.last <= flight.ticks() - 10 }
  claim if result.previous is some(climb) and not flight.is_over() {
    climb.last <= flight.ticks() - 10
  }

  climbs = find_climbs(flight)
  latest = climbs.last() else return RecentClimbs { current: none, previous: none }
  if flight.is_over() or has_long_straight(flight.track, latest.last + 1, flight.ticks()) {
    return RecentClimbs { current: none, previous: latest }
  }

  // A gain that was up to date would give away the air before the gauge does.
  reported = min(latest.last, flight.ticks() - lag_ticks)
  RecentClimbs {
    current: Climb.of(flight, latest.first, reported),
    previous: climbs.get(climbs.size - 2),
  }
}

// The first and last tick of each spell of banking off tow. The cockpit asks for every frame, so
// this doesn't look through the tow, which can be of any length.
fn find_turns(flight: Flight) -> List<(Size, Size)> {
  claim every turn in result { 1 <= turn.0 <= turn.1 <= flight.ticks() }
  claim every later in 0..result.size, earlier in 0..later {
    result[earlier].1 + 43 < result[later].0
  }

  var turns = List<(Size, Size)>()
  for tick in flight.tow_ticks() + 1..=flight.ticks() {
    if not flight.track[tick].glider.is_banked() { continue }
    if edit turns.last() is some(turn) and not has_long_straight(flight.track, turn.1 + 1, tick) {
      turn.1 = tick
    } else {
      turns.push((tick, tick))
    }
  }

  turns
}

// A bank that's set counts from when the glider would have rolled into it, even if it's taken off
// before then.
fn is_straight(track: [Fix], tick: Size) -> Bool {
  not track[tick].glider.is_banked()
    and track[tick - roll_in_ticks].controls.steering is :bank(0) | :toward(_)
}

// Whether the ticks from `first` to `last` have a straight stretch that's too long for one turn.
fn has_long_straight(track: [Fix], first: Size, last: Size) -> Bool {
  claim result == any end in first + 43..=last + 1 {
    every at in end - 43..end { is_straight(track, at) }
  }

  var ticks = 0
  for tick in first..last + 1 {
    invariant 0 <= ticks <= tick - first and ticks < 43
    invariant every at in tick - ticks..tick { is_straight(track, at) }
    invariant ticks == tick - first or not is_straight(track, tick - ticks - 1)
    invariant not any end in first + 43..=tick {
      every at in end - 43..end { is_straight(track, at) }
    }

    ticks = if is_straight(track, tick) { ticks + 1 } else { 0 }
    if ticks >= long_straight_ticks { return true }
  }

  false
}

// Circles to the left and then to the right don't cancel out.
fn goes_round(turn: [Fix]) -> Bool {
  var turned = 0.0, leftmost = 0.0, rightmost = 0.0
  for tick in 1..turn.size {
    turned += turn_between(turn[tick - 1].glider.heading, turn[tick].glider.heading)
    (leftmost, rightmost) = (min(leftmost, turned), max(rightmost, turned))
  }

  rightmost - leftmost >= tau
}
