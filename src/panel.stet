// The instruments. Like the map, they're drawn from the player's Senses, and the two lines on
// climbs from a record that's as late as the gauge.
import extra/tui { Frame, Run }
import ./climbs { Climb, RecentClimbs }
import ./course { PointIndex, point_name }
import ./format
import ./geometry { Vec, heading_of, origin, whole }
import ./helm { Helm }
import ./layout { put_rows, run }
import ./map
import ./palette { climb_color, course_color, gray, range_color, white }
import ./picture { Picture, rgb }
import ./senses { Mark, Senses }

pub const instrument_rows = 9

// A circle and a half.
pub const scope_ticks = 140

const unlit = rgb(62, 68, 82)

pub fn draw_instruments(edit frame: Frame, senses: Senses, recent: RecentClimbs, helm: Helm) {
  wind_speed = whole(senses.wind.length() * 3.6)
  put_rows(edit frame, [
    [
      run("Climb  "),
      run(format.rate(senses.gauge), climb_color(senses.gauge), true),
      run("  average "),
      run(format.rate(senses.average), climb_color(senses.average)),
    ],
    needle(senses.gauge, frame.columns - 2),
    [run("This   ")] + climb_figures(recent.current),
    [run("Last   ")] + climb_figures(recent.previous),
    [
      run("Height "),
      run("{senses.altimeter} m".pad_end(7), white, true),
      run("clouds {senses.cloud_base}"),
    ],
    [run("Speed  "), run("{senses.airspeed}".pad_end(7), white), run("cruise {helm.cruise}")],
    [run("Steer  ")] + steering(senses, helm),
    [run("Wind   "), run("{map.arrow(heading_of(senses.wind))} {wind_speed} km/h", white)],
    [run("Glide  "), final_glide(senses, helm)],
  ])
}

// A bar that grows from a mark at zero, left for sink and right for lift, up to 5 m/s.
pub fn needle(climb: F64, columns: Int) -> List<Run> {
  half = max((columns - 1) / 2, 1)
  reading = whole(climb / 5.0 * F64(half))
  List.filled_by(half * 2 + 1, column => {
    step = column - half
    is_lit = 0 < step <= reading or reading <= step < 0
    if step == 0 {
      run("┃", white)
    } else if is_lit {
      run("█", climb_color(F64(step) * 5.0 / F64(half)))
    } else {
      run("─", unlit)
    }
  })
}

fn climb_figures(shown: Climb?) -> List<Run> {
  climb = shown else return [run("-")]
  [
    run("{format.gain(climb.gain())}  ", white),
    run(format.rate(climb.rate()), climb_color(climb.rate())),
  ]
}

fn steering(senses: Senses, helm: Helm) -> List<Run> {
  if not helm.has_released { return [run("behind the tug", white)] }
  next = PointIndex.of(senses.progress.reached) else return [run("finished", white)]
  bank = helm.bank else return [run("for {point_name(next)}", course_color)]
  marks = List.filled_by(7, index => {
    step = index - 3
    is_lit = if step == 0 { bank == 0 } else { 0 < step <= bank or bank <= step < 0 }
    run(
      if step < 0 { "◀" } else if step > 0 { "▶" } else { "━" },
      if is_lit { white } else { unlit },
    )
  })

  marks + [run(" {["level", "gentle", "circling", "steep"][bank.abs()]}", white)]
}

fn final_glide(senses: Senses, helm: Helm) -> Run {
  spare = whole((senses.way_home(helm.cruise).spare_on_glide_line() / 10.0).floor()) * 10
  if spare >= 0 {
    run("home, {spare} m spare", range_color, true)
  } else {
    run("{-spare} m short of home", white)
  }
}

// The course as a bar: what's been flown, what's in gliding range, and what's beyond. Each leg's
// cells end where its point is reached, and the point's initial comes after them.
pub fn course_bar(senses: Senses, helm: Helm, columns: Int) -> List<Run> {
  (route, reached) = (senses.progress.course, senses.progress.reached)
  way = senses.way_home(helm.cruise)
  in_range = way.distance_on_glide_line()
  var bar = List<Run>(), along = 0.0, to_point = 0.0
  for index, whole_leg in course.Progress.new(route).legs_from(origin) {
    along += whole_leg.length()
    cells = max(whole(along / route.length() * F64(columns)) - 1 - bar.size, 0)
    left = if index < reached { 0.0 } else { way.legs[index - reached].length() }
    to_point += left

    // A later leg's length depends on where the zone before it will be entered.
    length = if index > reached { left } else { whole_leg.length() }
    for cell in 1..=cells {
      bar.push(bar_cell(to_point - length * F64(cells - cell) / F64(cells), in_range))
    }

    color = if index == reached { course_color } else { gray }
    bar.push(run(course.point_initial(index), color, true))
  }

  bar
}

// `ahead` is how far the glider still has to fly to the end of the cell.
fn bar_cell(ahead: F64, in_range: F64) -> Run {
  if ahead <= 0.0 {
    run("━", white)
  } else if ahead <= in_range {
    run("━", range_color)
  } else {
    run("─", unlit)
  }
}

// A close view of the last circles, for centering by.
pub fn draw_scope(edit frame: Frame, senses: Senses) {
  trail = senses.trail.last_items(scope_ticks)
  var picture = Picture.new(frame, scope_center(trail, senses.position, senses.wind), 300.0)
  picture.paint((_, _) => rgb(8, 10, 16))
  for mark in trail {
    picture.disk(mark.aligned(senses.wind), 10.0, map.mark_color(mark) * 0.45, 0.5)
  }

  for mark in trail { picture.dot(mark.aligned(senses.wind), map.mark_color(mark)) }
  map.draw_player(edit picture, senses.position, senses.heading)
  picture.draw(edit frame)
}

// The middle of the last circle, so that the circle holds still, but never far from the glider.
pub fn scope_center(trail: [Mark], position: Vec, wind: Vec) -> Vec {
  circle = trail.last_items(84)
  var offset = origin
  for mark in circle {
    offset = offset + (mark.aligned(wind) - position) / F64(circle.size)
  }

  position + offset.normalize_or_zero() * min(offset.length(), 90.0)
}

// One line on what matters most just now.
pub fn advice(senses: Senses, helm: Helm) -> Text {
  if senses.stage is :towed {
    if senses.altimeter < 300.0 {
      return "On tow. Wait for some height, then Space drops the line."
    }

    return "The tug climbs slower as it goes, and the clock is running. Space lets go."
  }

  is_circling = (helm.bank else 0).abs() >= 2
  if senses.way_home(helm.cruise).spare_on_glide_line() >= 0.0 {
    "Home is in range. Enter goes for it, and ↑ trades spare height for speed."
  } else if is_circling and senses.altimeter > senses.cloud_base - 120.0 {
    "The lift ends at the clouds. Enter heads on."
  } else if is_circling {
    "Space levels, Space again circles: edge toward the warmest part of the trail."
  } else if senses.gauge > 0.3 and senses.gauge_stage is :free {
    "Lift! Space starts a circle."
  } else if senses.altimeter < 300.0 {
    "You're low. ↓ slows you down and stretches the glide. Take any lift you find."
  } else {
    "Look for lift under birds, and upwind of small white clouds."
  }
}
