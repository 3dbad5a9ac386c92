import ./app { App }
import ./geometry { vec }
import ./palette { ink }

test "the bar is blue for as much of the course as the glide covers" {
  app = App.new(1)
  square = course.Course {
    points: [vec(0.0, 10_400.0), vec(0.0, 20_400.0), vec(0.0, 30_400.0), vec(0.0, 40_400.0)],
  }

  senses = Senses {
    ..app.race.player_senses(0),
    altimeter: 500.0,
    wind: origin,
    progress: course.Progress.new(square),
  }

  // At 110 km/h, 500 m less a turn is 7.7 km, and each cell but the initials is a kilometer.
  expect line(senses, app.helm, 44).count(cell => cell.style == ink(range_color)) == 7
}

test "the blue doesn't reach H while home is out of range" {
  app = App.new(1)
  var senses = Senses { ..app.race.player_senses(0), altimeter: 3000.0 }
  while senses.way_home(110).spare_with_turns() >= 0.0 { senses.altimeter -= 10.0 }
  bar = line(senses, app.helm, 57)
  expect bar[56].text == "H" and bar[55].style != ink(range_color)
}

type Point = Int where 0 <= it < 4
type BarWidth = Int where 30 <= it <= 300
type Margin = Int where -60 <= it <= 60

test "the bar is lit up to a point just when that point is rounded or in range" (
  day: u32,
  rounded: Point,
  goal: Point,
  east: i8,
  north: i8,
  margin: Margin,
  columns: BarWidth,
) {
  app = App.new(day)
  var progress = copy app.race.player.progress
  points = progress.course.points
  for point in points[..rounded] { progress.visit(point) }
  position = points[rounded] + vec(F64(east), F64(north)) * 50.0
  if geometry.distance(position, points[rounded]) <= 400.0 { return }

  // The height is about what it takes to glide to one of the points that are left.
  on_ground = Senses { ..app.race.player_senses(0), position, progress }
  (glide, legs) = (on_ground.glide(110), progress.legs_from(position))
  needed = -glide.spare_height(:with_turns(legs.first_items(goal + 1)), 0.0)
  altimeter = max(needed.floor() + F64(margin), 70.0)
  bar = line(Senses { ..on_ground, altimeter }, app.helm, columns)
  expect bar.size == columns and bar[columns - 1].text == "H"
  for index in 0..4 {
    at = bar.find_where(cell => cell.text == course.point_initial(index))
      else panic("a point is missing")
    if index < rounded {
      expect bar[..at].all(cell => cell.text != "─" and cell.style != ink(range_color))
    } else if glide.spare_height(:with_turns(legs[..index - rounded + 1]), altimeter) >= 0.0 {
      expect bar[at - 1].style == ink(range_color) and bar[..at].all(cell => cell.text != "─")
    } else {
      expect bar[at - 1..].all(cell => cell.text != "━")
    }
  }
}
