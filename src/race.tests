import ./geometry { distance }

fn after_ticks(day: Int, ticks: Int, controls: Controls) -> Race {
  var race = Race.new(day)
  for _ in 0..ticks { race.advance(controls) }
  race
}

test "the rivals soar round the course on most days, in about twenty minutes" {
  set_time_limit(120s)
  var times = List<Int>()
  for day in 1..=8 {
    var race = Race.new(day)
    race.run_out()
    for standing in race.standings() {
      if standing.outcome is :finished(ticks) { times.push(ticks / ticks_per_second) }
    }
  }

  expect times.size >= 20
  expect 1000 < times.sorted()[times.size / 2] < 1500
}

test "the tow alone isn't enough to get round" {
  var race = after_ticks(each(1..=3), 2000, Controls {})
  senses = race.player_senses(0)
  expect senses.stage is :towed and senses.spare_height(each(80, 90)) < 0.0
}

test "a rival flies just as the player would with the same controls" {
  var race = Race.new(5)
  var twin = Flight.new(Course.new(5), race.entries[0].flight.glider.heading)
  for _ in 0..2000 {
    race.advance(Controls {})
    twin.advance(Sky.new(5), race.entries[0].controls)
  }

  expect twin.glider.stage is :free and twin.track == race.entries[0].flight.track
}

test "a rival sees the player circling nearby, and never sees itself" {
  var race = after_ticks(2, 400, Controls {})
  for _ in 0..40 { race.advance(Controls { steering: :bank(2), release: true }) }
  player = race.player.glider.position
  expect race.circling_except(Rival.otto).any(other => other.position == player)
  expect race.player_senses(0).signs.gliders.all(other => other.position != player)
  while not race.entries[0].flight.glider.is_circling() { race.advance(Controls {}) }
  ines = race.entries[0].flight.glider.position
  expect race.circling_except(Rival.ines).all(other => distance(other.position, ines) > 0.0)
  expect race.circling_except(Rival.otto).any(other => other.position == ines)
}

test "finishers are ranked by time, ahead of anyone who landed" {
  var race = after_ticks(1, 1, Controls { release: true })
  race.run_out()
  standings = race.standings()
  times = standings.filter_map(standing => match standing.outcome {
    :finished(ticks) => ticks
    else => none
  })

  expect times.size == 3 and times.is_sorted()
  expect standings[3].rival is none and standings[3].outcome is :landed(_)
}

test "among those still flying, whoever has least to go leads" {
  lefts = after_ticks(1, 2400, Controls {})
    .standings()
    .filter_map(standing => match standing.outcome {
      :flying(left) => left
      else => none
    })

  expect lefts.size == 4 and every i in 1..4 { lefts[i - 1] <= lefts[i] }
}
