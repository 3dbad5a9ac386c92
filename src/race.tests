import ./app { App, Zoom }
import ./geometry { distance }
import ./lookout { look_around }
import ./land { Land }
import ./screens { map_of, screen_of }
import ./senses { Mark }
import ./cards
import ./debrief

fn after_ticks(day: Int, ticks: Int, controls: Controls) -> Race {
  var race = Race.new(day)
  for _ in 0..ticks { race.advance(controls) }
  race
}

test "the rivals soar round the course on most days, in about twenty minutes" {
  set_time_limit(120s)
  var times = List<Int>()
  for day in 1..=8 {
    var race = Race.new(day)
    race.run_out()
    for standing in race.standings() {
      if standing.outcome is :finished(ticks) { times.push(ticks / ticks_per_second) }
    }
  }

  expect times.size >= 20
  expect 1000 < times.sorted()[times.size / 2] < 1500
}

test "the tow alone isn't enough to get round" {
  var race = after_ticks(each(1..=3), 2000, Controls {})
  senses = race.player_senses(0)
  expect senses.stage is :towed and senses.way_home(each(80, 90)).spare_with_turns() < 0.0
}

test "a rival flies just as the player would with the same controls" {
  var race = Race.new(5)
  var twin = Flight.new(Course.new(5), race.entries[0].flight.glider.heading)
  for _ in 0..2000 {
    race.advance(Controls {})
    twin.advance(Sky.new(5), race.entries[0].controls)
  }

  expect twin.glider.stage is :free and twin.track == race.entries[0].flight.track
}

test "a rival sees the player circling nearby, and never sees itself" {
  var race = after_ticks(2, 400, Controls {})
  for _ in 0..40 { race.advance(Controls { steering: :bank(2), release: true }) }
  player = race.player.glider.position
  expect race.circling_except(Rival.otto).any(other => other.position == player)
  expect race.player_senses(0).signs.gliders.all(other => other.position != player)
  while not race.entries[0].flight.glider.is_turning_hard() { race.advance(Controls {}) }
  ines = race.entries[0].flight.glider.position
  expect race.circling_except(Rival.ines).all(other => distance(other.position, ines) > 0.0)
  expect race.circling_except(Rival.otto).any(other => other.position == ines)
}

test "finishers are ranked by time, ahead of anyone who landed" {
  var race = after_ticks(1, 1, Controls { release: true })
  race.run_out()
  standings = race.standings()
  times = standings.filter_map(standing => match standing.outcome {
    :finished(ticks) => ticks
    else => none
  })

  expect times.size == 3 and times.is_sorted()
  expect standings[3].rival is none and standings[3].outcome is :landed(_)
}

test "among those still flying, whoever has least to go leads" {
  lefts = after_ticks(1, 2400, Controls {})
    .standings()
    .filter_map(standing => match standing.outcome {
      :flying(left) => left
      else => none
    })

  expect lefts.size == 4 and every i in 1..4 { lefts[i - 1] <= lefts[i] }
}

// What a pilot may know, worked out from the rules and the recorded heights, with no gauge.
fn plain_senses(race: Race, own: Flight, others: [Flight]) -> Senses {
  (now, plane, sky) = (race.tick, own.glider, Sky.new(race.day))
  late = max(now - 10, 0)
  marks = List.filled_by(min(now, 112) + 1, index => {
    tick = max(now - 112, 0) + index
    position = own.track[tick].glider.position
    if now - tick < 10 { return Mark { position, climb: none, gained_since: 0.0 } }
    Mark {
      position,
      climb: F64(gain(own, tick - 1, tick) * 4) / 1000.0,
      gained_since: F64(gain(own, tick, late)) / 1000.0,
    }
  })

  circling = others
    .filter(other => not other.is_over() and other.glider.is_turning_hard())
    .map(other => Circler {
      position: other.glider.position,
      height: F64(other.glider.height) / 1000.0,
    })
    .filter(other => distance(other.position, plane.position) <= 3000.0)
  Senses {
    time: F64(now) / 4.0,
    stage: plane.stage,
    position: plane.position,
    heading: plane.heading,
    airspeed: plane.airspeed,
    altimeter: (F64(plane.height) / 10_000.0).floor() * 10.0,
    gauge: F64(gain(own, late - 1, late) * 4) / 1000.0,
    gauge_stage: own.track[late].glider.stage,
    average: F64(gain(own, late - 96, late) * 4 / 96) / 1000.0,
    trail: marks,
    progress: own.progress,
    is_on_last_straight: false,  // Rivals take no notice of it.
    wind: sky.wind,
    cloud_base: sky.cloud_base,
    signs: signs.Signs {
      ..look_around(sky, plane.position, F64(now) / 4.0, []),
      gliders: circling,
    },
  }
}

fn gain(flight: Flight, from: Int, to: Int) -> Int {
  flight.track[to].glider.height - flight.track[max(from, 0)].glider.height
}

test "each rival does just what a pilot would who had only a late gauge and eyes" {
  set_time_limit(120s)
  var race = Race.new(each(2, 5)), twins = Rival.all.map(rival => Pilot.new(rival))
  var wanted = Rival.all.map(_ => Controls {}), sightings = 0
  while race.tick < 3000 {
    flights = [race.player] + race.entries.map(entry => entry.flight)
    if not race.player.is_over() {
      expect race.player_senses(0).signs == plain_senses(race, flights[0], flights[1..]).signs
    }

    for index in 0..twins.size {
      if flights[index + 1].is_over() { continue }
      senses = plain_senses(race, flights[index + 1], flights[..index + 1] + flights[index + 2..])
      wanted[index] = twins[index].decide(senses)
      sightings += senses.signs.gliders.size
    }

    for _ in 0..4 {
      race.advance(Controls { steering: :bank(2), release: race.tick > 1200 })
      expect race.entries.map(entry => entry.controls) == wanted
      expect race.entries.map(entry => entry.pilot) == twins
    }
  }

  expect sightings > 100
}

// The tests below draw two races that differ only in something hidden, and compare the screens.
// They're here because only this module can build such a race.
fn live_screen(take race: Race, zoom: Zoom) -> List<List<screens.Cell>> {
  screen_of(App { race, zoom, shows_card: false })
}

// The same wind and clouds' height, but other thermals.
fn other_air(sky: Sky, day: Int) -> Sky { Sky { ..sky, land: Land { day } } }

test "the live screen is the same whatever the air of the last ten ticks was" {
  set_time_limit(120s)
  var race = after_ticks(each(1, 2), 600, Controls {}), compared = 0
  controls = Controls { steering: :bank(each(0, 2)), release: true }
  for round in 0..80 {
    var other = copy race.player
    for _ in 0..10 {
      race.advance(controls)
      other.advance(other_air(race.sky, 100 + round), controls)
    }

    // The altimeter isn't late, so it may tell two heights apart. Nothing else may.
    (here, there) = (race.player.glider.height, other.glider.height)
    if (here - there).abs() < 500 or here / 10_000 != there / 10_000 { continue }
    zoom = Zoom.all[compared % Zoom.all.size]
    expect live_screen(race, zoom) == live_screen(Race { ..race, player: other }, zoom)
    compared += 1
  }

  expect compared >= 8
}

test "a rival is on the map just when it's flying within 3 km" {
  set_time_limit(120s)
  var race = after_ticks(1, 400, Controls {}), shown = 0, hidden = 0
  for _ in 0..40 {
    for _ in 0..150 { race.advance(Controls {}) }
    alone = map_of(live_screen(Race { ..race, entries: [] }, :course))
    for entry in race.entries {
      gap = distance(entry.flight.glider.position, race.player.glider.position)
      is_drawn = map_of(live_screen(Race { ..race, entries: [entry] }, :course)) != alone
      if gap > 3000.0 or entry.flight.is_over() {
        expect not is_drawn
        hidden += 1
      } else if gap > 700.0 {  // Any nearer, it may be under the player's own arrow.
        expect is_drawn
        shown += 1
      }
    }
  }

  expect shown >= 10 and hidden >= 10
}

test "a finisher passed each point in order, and is timed from takeoff to the last" {
  var race = Race.new(each(1, 2, 84))  // Two rivals land out on day 84.
  race.run_out()
  for entry in race.entries {
    var points = 0, home_at = 0
    for tick, fix in entry.flight.track {
      point = Course.new(race.day).points.get(points) else break
      if fix.glider.stage is not :towed and distance(fix.glider.position, point) <= 400.0 {
        (points, home_at) = (points + 1, tick)
      }

      expect fix.reached == points
    }

    outcome = race.standings().first_where(standing => standing.rival == entry.rival)?.outcome
    if points == 4 {
      expect outcome == :finished(home_at)
    } else {
      expect outcome is some(:landed(_))
    }
  }
}

test "the player wins a dead heat, and the results give the right place" {
  var race = Race.new(1)
  race.run_out()
  place = each(0..3)
  rival = race.standings()[place].rival
  tied = race.entries.first_where(entry => entry.rival == rival) else panic("three rivals finish")
  heat = Race { ..race, player: tied.flight }
  expect heat.standings()[place].rival is none and heat.standings()[place + 1].rival == rival
  words = cards.results(heat, debrief.Debrief.of(heat.player, heat.sky), none)
  expect words[0][0].text == ["You won the day!", "You came second.", "You came third."][place]
}
