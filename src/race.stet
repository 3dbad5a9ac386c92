// The race: everyone takes off together, and flies through the same air.
import math { tau }
import ./course { Course }
import ./flight { Flight }
import ./geometry { Vec, distance }
import ./glider { Controls, ticks_per_second, to_meters }
import ./pilot { Pilot, Rival }
import ./senses { Senses }
import ./signs { Circler, glider_sight }
import ./sky { Sky }

pub data Entry { rival: Rival, flight: Flight, pilot: Pilot, controls: Controls = Controls {} }

pub type Race {
  pub readonly day: Int,
  pub readonly sky: Sky,
  pub readonly player: Flight,
  pub readonly entries: List<Entry>,
  pub readonly tick: Size = 0,
}

pub type Outcome = finished(ticks: Size) | flying(distance_left: F64) | landed(distance_left: F64)

// The player's has no rival.
pub data Standing { rival: Rival?, outcome: Outcome }

// How the player did. The winner's place is 0.
pub data Placing { place: Size, outcome: Outcome }

// A rival that the player can see.
pub data Sighting { rival: Rival, position: Vec }

pub fn Race.new(day: Int) -> Race {
  course = Course.new(day)
  spacing = tau / F64(Rival.all.size + 1)
  entries = Rival.all.map(rival => Entry {
    rival,
    flight: Flight.new(course, F64(Int(rival) + 1) * spacing),
    pilot: Pilot.new(rival),
  })

  Race { day, sky: Sky.new(day), player: Flight.new(course, 0.0), entries }
}

// Flies everyone for one tick. The rivals think once a second.
pub fn Race.advance(edit self, controls: Controls) {
  claim never uses Pilot.decide except [Entry.think]
  claim if old @player.glider.stage is :towed and not controls.release {
    @player.glider.stage is :towed
  }

  claim if controls.release and not (old @player).is_over() { @player.glider.stage is not :towed }

  // Everyone's flight moves on by the same rule in the same sky, and only by their own controls.
  claim identical(@sky, old @sky) and @entries.size == old @entries.size
  claim identical(@player, advanced(old @player, @sky, controls))
  claim every index, entry in @entries {
    identical(entry.flight, advanced((old @entries)[index].flight, @sky, entry.controls))
  }

  if @tick % ticks_per_second == 0 {
    for index in 0..@entries.size {
      circling = @circling_except(@entries[index].rival)
      @entries[index].think(@sky, circling)
    }
  }

  @player.advance(@sky, controls)
  for edit entry in @entries { entry.flight.advance(@sky, entry.controls) }
  @tick += 1
}

// For claims, which can't call a method that edits.
fn advanced(take flight: Flight, sky: Sky, controls: Controls) -> Flight {
  flight.advance(sky, controls)
  flight
}

fn Entry.think(edit self, sky: Sky, circling: [Circler]) {
  // A rival is told only what its own gauge and eyes could tell it.
  claim before Pilot.decide(_, senses) { (old @flight).may_know(sky, senses) }
  claim identical(@flight, old @flight)

  // Its controls are then just what it decided.
  claim if (old @flight).is_over() {
    identical(@controls, old @controls)
  } else {
    last Pilot.decide returned decided and identical(@controls, decided)
  }

  if @flight.is_over() { return }
  @controls = @pilot.decide(@flight.senses(sky, circling, pilot.remembered_ticks))
}

// Lets the rivals fly on to the end. They all get there, since the lift dies in the evening.
pub fn Race.run_out(edit self) {
  claim every entry in @entries { entry.flight.is_over() }
  claim if (old @player).is_over() { identical(@player, old @player) }

  while not @entries.all(entry => entry.flight.is_over()) { @advance(Controls {}) }
}

pub fn Race.player_senses(self, trail_ticks: Size) -> Senses {
  claim @player.may_know(@sky, result)

  @player.senses(@sky, @circling_except(none), trail_ticks)
}

pub fn Race.rivals_in_sight(self) -> List<Sighting> {
  claim every seen in result { distance(@player.glider.position, seen.position) <= 3000.0 }

  @entries
    .filter(entry => not entry.flight.is_over())
    .map(entry => Sighting { rival: entry.rival, position: entry.flight.glider.position })
    .filter(seen => distance(@player.glider.position, seen.position) <= glider_sight)
}

fn Race.circling_except(self, viewer: Rival?) -> List<Circler> {
  var circling = List<Circler>()
  if viewer is not none and as_circler(@player) is some(player) { circling.push(player) }
  for entry in @entries {
    if viewer != entry.rival and as_circler(entry.flight) is some(other) { circling.push(other) }
  }

  circling
}

fn as_circler(flight: Flight) -> Circler? {
  if flight.is_over() or not flight.glider.is_turning_hard() { return none }
  Circler { position: flight.glider.position, height: to_meters(flight.glider.height) }
}

// Finishers come first, by time, and then everyone else by how much of the course is left.
pub fn Race.standings(self) -> List<Standing> {
  var standings: List<Standing> = [Standing { rival: none, outcome: outcome_of(@player) }]
  for entry in @entries {
    standings.push(Standing { rival: entry.rival, outcome: outcome_of(entry.flight) })
  }

  standings.sorted_by(standing => match standing.outcome {
    :finished(ticks) => (0, F64(ticks))
    :flying(left) | :landed(left) => (1, left)
  })
}

pub fn Race.placing(self) -> Placing {
  place = @standings().find_where(standing => standing.rival is none)
    else panic("the player is always listed")
  Placing { place, outcome: outcome_of(@player) }
}

// The player's flight, if there's no rival.
pub fn Race.flight_of(self, rival: Rival?) -> read Flight {
  if rival is none { return @player }
  entry = @entries.first_where(entry => entry.rival == rival) else panic("every rival is entered")
  entry.flight
}

pub fn outcome_of(flight: Flight) -> Outcome {
  // Nobody is listed as home without all four points.
  claim (result is :finished(_)) == (flight.progress.reached == 4)

  if flight.progress.is_finished() { return :finished(flight.ticks()) }
  if flight.is_over() { :landed(flight.distance_left()) } else { :flying(flight.distance_left()) }
}
