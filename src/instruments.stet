// The instruments. Like the map, they're drawn from the player's Senses, and the two lines on
// climbs from a record that's as late as the gauge.
import extra/tui { Frame, Run }
import ./climbs { Climb, RecentClimbs }
import ./course { PointIndex, point_name }
import ./format
import ./geometry { heading_of, whole }
import ./helm { Helm }
import ./layout { put_rows, run }
import ./map
import ./palette { climb_color, course_color, range_color, unlit, white }
import ./senses { Senses }

pub const row_count = 9

pub fn draw(edit frame: Frame, senses: Senses, recent: RecentClimbs, helm: Helm) {
  wind_speed = whole(senses.wind.length() * 3.6)
  put_rows(edit frame, [
    [
      run("Climb  "),
      run(format.rate(senses.gauge), climb_color(senses.gauge), true),
      run("  average "),
      run(format.rate(senses.average), climb_color(senses.average)),
    ],
    needle(senses.gauge, frame.columns - 2),
    [run("This   ")] + climb_figures(recent.current),
    [run("Last   ")] + climb_figures(recent.previous),
    [
      run("Height "),
      run("{senses.altimeter} m".pad_end(7), white, true),
      run("clouds {senses.cloud_base}"),
    ],
    [run("Speed  "), run("{senses.airspeed}".pad_end(7), white), run("cruise {helm.cruise}")],
    [run("Steer  ")] + steering(senses, helm),
    [run("Wind   "), run("{map.arrow(heading_of(senses.wind))} {wind_speed} km/h", white)],
    [run("Glide  "), glide_line(senses, helm)],
  ])
}

// A bar that grows from a mark at zero, left for sink and right for lift, up to 5 m/s.
pub fn needle(climb: F64, columns: Int) -> List<Run> {
  half = max((columns - 1) / 2, 1)
  reading = whole(climb / 5.0 * F64(half))
  List.filled_by(half * 2 + 1, column => {
    step = column - half
    is_lit = 0 < step <= reading or reading <= step < 0
    if step == 0 {
      run("┃", white)
    } else if is_lit {
      run("█", climb_color(F64(step) * 5.0 / F64(half)))
    } else {
      run("─", unlit)
    }
  })
}

fn climb_figures(shown: Climb?) -> List<Run> {
  climb = shown else return [run("-")]
  [
    run("{format.gain(climb.gain())}  ", white),
    run(format.rate(climb.rate()), climb_color(climb.rate())),
  ]
}

fn steering(senses: Senses, helm: Helm) -> List<Run> {
  if not helm.has_released { return [run("behind the tug", white)] }
  next = PointIndex.of(senses.progress.reached) else return [run("finished", white)]
  bank = helm.bank else return [run("for {point_name(next)}", course_color)]
  marks = List.filled_by(7, index => {
    step = index - 3
    is_lit = if step == 0 { bank == 0 } else { 0 < step <= bank or bank <= step < 0 }
    run(
      if step < 0 { "◀" } else if step > 0 { "▶" } else { "━" },
      if is_lit { white } else { unlit },
    )
  })

  marks + [run(" {["level", "gentle", "circling", "steep"][bank.abs()]}", white)]
}

fn glide_line(senses: Senses, helm: Helm) -> Run {
  spare = whole((senses.way_home(helm.cruise).spare_on_glide_line() / 10.0).floor()) * 10
  if spare >= 0 {
    run("home, {spare} m spare", range_color, true)
  } else {
    run("{-spare} m short of home", white)
  }
}
