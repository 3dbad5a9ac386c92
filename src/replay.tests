import ./geometry { origin }

type Second = Int where 1 <= it <= 6

// Each miss has a different climb, to tell it from the others.
fn replay_of(seconds: [Second]) -> Replay {
  ticks = seconds.sorted().map(second => second * 4)
  misses = List.filled_by(ticks.size, index => Miss {
    tick: ticks[index],
    center: origin,
    distance: 0.0,
    is_to_right: false,
    climb: F64(index),
  })

  Replay.new(Debrief { release_height: 0.0, climbs: [], misses, advice: :no_way_home }, 28)
}

test "stepping either way shows every miss once, at its own moment" (seconds: List<Second>) {
  var replay = replay_of(seconds)
  misses = replay.debrief.misses
  for miss in misses {
    replay.to_next_miss()
    expect replay.current_miss() == miss and replay.tick == miss.tick
  }

  replay.to_next_miss()
  expect replay.current_miss() == misses.last()
  replay.seek(28)
  for miss in reverse misses {
    replay.to_previous_miss()
    expect replay.current_miss() == miss and replay.tick == miss.tick
  }

  replay.to_previous_miss()
  expect replay.current_miss() == misses.first()
}

test "after a step, playing on shows the nearest miss again" {
  var replay = replay_of([1, 1, 6])
  for _ in 0..2 { replay.to_next_miss() }
  replay.seek(19)
  expect replay.current_miss()?.tick == 24
}
