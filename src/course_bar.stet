// The course as a bar: what's been flown, what's in gliding range, and what's beyond.
import extra/tui { Run }
import ./course
import ./geometry { origin, whole }
import ./helm { Helm }
import ./layout { run }
import ./palette { course_color, gray, range_color, unlit, white }
import ./senses { Senses }

// Each leg's cells end where its point is reached, and the point's initial comes after them.
pub fn line(senses: Senses, helm: Helm, columns: Int) -> List<Run> {
  (route, reached) = (senses.progress.course, senses.progress.reached)
  way = senses.way_home(helm.cruise)
  in_range = way.distance_on_glide_line()
  var bar = List<Run>(), along = 0.0, to_point = 0.0
  for index, whole_leg in course.Progress.new(route).legs_from(origin) {
    along += whole_leg.length()
    cells = max(whole(along / route.length() * F64(columns)) - 1 - bar.size, 0)
    left = if index < reached { 0.0 } else { way.legs[index - reached].length() }
    to_point += left

    // A later leg's length depends on where the zone before it will be entered.
    length = if index > reached { left } else { whole_leg.length() }
    for cell in 1..=cells {
      bar.push(bar_cell(to_point - length * F64(cells - cell) / F64(cells), in_range))
    }

    color = if index == reached { course_color } else { gray }
    bar.push(run(course.point_initial(index), color, true))
  }

  bar
}

// `ahead` is how far the glider still has to fly to the end of the cell.
fn bar_cell(ahead: F64, in_range: F64) -> Run {
  if ahead <= 0.0 {
    run("━", white)
  } else if ahead <= in_range {
    run("━", range_color)
  } else {
    run("─", unlit)
  }
}
