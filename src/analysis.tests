import ./geometry { whole }
import ./plans
import ./play

fn times(tow: Str, climbing: Str, gliding: Str) -> Times {
  Times {
    tow: play.tick_at(tow) / 4,
    climbing: play.tick_at(climbing) / 4,
    gliding: play.tick_at(gliding) / 4,
  }
}

test "each pilot's clock is split three ways, and so is the gap" {
  rows = rows_of(plans.second_on_day_109.finish().app.race)
  expect rows.map(row => row.standing.rival) == [Rival.mabel, none, Rival.otto, Rival.ines]
  expect rows[0].times == times("3:08", "4:44", "10:56") and whole(rows[0].release_height) == 621
  expect rows[1].times == times("4:00", "4:04", "11:23") and whole(rows[1].release_height) == 698
  expect gap_in(rows) == Gap { rival: :mabel, lost: Times { tow: 52, climbing: -40, gliding: 27 } }
}

fn row(rival: Rival?, seconds: Int, is_home: Bool) -> Row {
  outcome: race.Outcome = if is_home { :finished(seconds * 4) } else { :landed(1.0) }
  Row {
    standing: Standing { rival, outcome },
    release_height: 0.0,
    times: Times { tow: 0, climbing: 0, gliding: seconds },
    climbs: [],
  }
}

test "the gap is to the fastest rival, and only between two who got home" {
  won = gap_in([row(none, 90, true), row(:otto, 100, true), row(:ines, 120, true)])
  expect won?.rival == :otto and won?.lost.total() == -10
  expect gap_in([row(none, 90, true), row(:otto, 50, false)]) is none
  expect gap_in([row(:otto, 90, true), row(none, 50, false)]) is none
}

test "no time is negative, or a whole second off" (tow: u16, climbing: u16, gliding: u16) {
  split = split_clock(Int(tow) + climbing + gliding, tow, climbing)
  for (shown, ticks) in [(split.tow, tow), (split.climbing, climbing), (split.gliding, gliding)] {
    expect shown >= 0 and (shown * 4 - ticks).abs() < 4
  }
}

test "a flight that ends on the ground has no times, and the rivals' are whole" {
  rows = rows_of(plans.let_go(7, "0:00").finish().app.race)
  expect rows[3].standing.rival is none and rows[3].times == times("0:00", "0:00", "0:00")
  expect rows[3].climbs.is_empty() and rows[3].release_height == 0.0
  mabel = rows.first_where(row => row.standing.rival == :mabel)
  expect mabel?.times.total() == 22 * 60 + 39
}
