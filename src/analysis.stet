// Where each pilot's time went, in a race that's over.
import ./advice { Advice }
import ./climbs { Climb, find_climbs, total_ticks }
import ./debrief { Debrief }
import ./flight { Flight }
import ./glider { ticks_per_second }
import ./pilot { Rival }
import ./race { Race, Standing }

// In whole seconds, as they're shown.
pub data Times { tow: Int, climbing: Int, gliding: Int }

pub fn Times.total(self) -> Int { @tow + @climbing + @gliding }

// Rounds the running totals and not the parts, so that the parts add up to the clock. Climbing
// goes first, to come out as it does in the results.
fn split_clock(ticks: Int, tow_ticks: Int, climbing_ticks: Int) -> Times {
  climbing = climbing_ticks / ticks_per_second
  not_gliding = (climbing_ticks + tow_ticks) / ticks_per_second
  Times { tow: not_gliding - climbing, climbing, gliding: ticks / ticks_per_second - not_gliding }
}

pub data Row { standing: Standing, release_height: F64, times: Times, climbs: List<Climb> }

fn Row.of(standing: Standing, flight: Flight) -> Row {
  // The three times add up to the pilot's clock, and each is within a second of the truth.
  claim result.times.total() == flight.ticks() / 4
  claim (result.times.tow * 4 - flight.tow_ticks()).abs() < 4
  claim result.times.climbing == total_ticks(result.climbs) / 4

  climbs = find_climbs(flight)
  Row {
    standing,
    release_height: flight.release_height(),
    times: split_clock(flight.ticks(), flight.tow_ticks(), total_ticks(climbs)),
    climbs,
  }
}

fn Row.is_home(self) -> Bool { @standing.outcome is :finished(_) }

// In the standings' order.
fn rows_of(race: Race) -> List<Row> {
  race.standings().map(standing => Row.of(standing, race.flight_of(standing.rival)))
}

// The analysis while it's open, with one of the player's climbs chosen if there are any.
pub type Analysis {
  pub readonly rows: List<Row>,
  pub readonly climbs: List<Climb>,
  pub readonly advice: Advice,
  pub readonly chosen: Size = 0,
}

pub fn Analysis.of(race: Race, debrief: Debrief) -> Analysis {
  Analysis { rows: rows_of(race), climbs: debrief.climbs, advice: debrief.advice }
}

// Moves up (-1) or down (1) the list of climbs, and stops at either end.
pub fn Analysis.step(edit self, direction: Int) {
  if 0 <= @chosen + direction < @climbs.size { @chosen += direction }
}

pub fn Analysis.chosen_climb(self) -> Climb? { @climbs.get(@chosen) }

// How much longer the player took than a rival. A part is negative if the player gained by it.
pub data Gap { rival: Rival, lost: Times }

// The gap to the fastest rival, if that rival and the player both got home.
pub fn gap_in(rows: [Row]) -> Gap? {
  player = try rows.first_where(row => row.standing.rival is none and row.is_home())
  fastest = try rows.first_where(row => row.standing.rival is not none and row.is_home())
  Gap { rival: try fastest.standing.rival, lost: player.times.minus(fastest.times) }
}

fn Times.minus(self, other: Times) -> Times {
  // The parts of a gap add up to the gap between the clocks.
  claim result.total() == @total() - other.total()

  Times {
    tow: @tow - other.tow,
    climbing: @climbing - other.climbing,
    gliding: @gliding - other.gliding,
  }
}
