import ./geometry { vec }
import ./screens { gliding, screen_of, text_of }

test "the needle and the figure both show the late gauge" {
  var lit_in_all = 0
  for ticks in [5, 11, 60, 405, 415] {
    app = gliding(1, min(ticks, 400), max(ticks - 400, 0))
    felt = app.race.player.track[max(ticks - 10, 0)].climb
    screen = screen_of(app)
    expect text_of(screen).contains("Climb  {format.rate(felt)}  average")

    // There are twelve cells to each side, for up to 5 m/s.
    (sink, lift) = (screen[2][53..65], screen[2][66..78])
    lit = lift.count(cell => cell.char == '█') - sink.count(cell => cell.char == '█')
    expect lit == whole(felt * 12.0 / 5.0).clamp(-12, 12)
    lit_in_all += lit.abs()
  }

  expect lit_in_all > 20
}

test "the wind's arrow points the way that it blows" {
  app = gliding(1, 0, 0)
  var frame = Frame.new((28, instrument_rows))
  draw_instruments(
    edit frame,
    Senses { ..app.race.player_senses(0), wind: vec(2.5, 0.0) },
    app.helm,
  )
  expect frame.text().contains("Wind   → 9 km/h")
}

test "the bar is blue for as much of the course as the glide covers" {
  app = gliding(1, 0, 0)
  square = course.Course {
    points: [vec(0.0, 10_400.0), vec(0.0, 20_400.0), vec(0.0, 30_400.0), vec(0.0, 40_400.0)],
  }

  senses = Senses {
    ..app.race.player_senses(0),
    altimeter: 500.0,
    wind: origin,
    progress: course.Progress.new(square),
  }

  // At 110 km/h, 500 m less a turn is 7.7 km, and each cell but the initials is a kilometer.
  expect course_bar(senses, app.helm, 44).count(cell => cell.style == ink(range_color)) == 7
}

test "a mark slides downwind on the scope as the glider climbs, as its thermal leans" {
  mark = Mark { position: origin, climb: 2.0, gained_since: 42.0 }
  expect mark.aligned(vec(3.0, 0.0)) == vec(30.0, 0.0)
}

test "the blue doesn't reach H while home is out of range" {
  app = gliding(1, 0, 0)
  var senses = Senses { ..app.race.player_senses(0), altimeter: 3000.0 }
  while senses.spare_height(110) >= 0.0 { senses.altimeter -= 10.0 }
  bar = course_bar(senses, app.helm, 57)
  expect bar[56].text == "H" and bar[55].style != ink(range_color)
}

type Point = Int where 0 <= it < 4
type BarWidth = Int where 30 <= it <= 300
type Margin = Int where -60 <= it <= 60

test "the bar is lit up to a point just when that point is rounded or in range" (
  day: u32,
  rounded: Point,
  goal: Point,
  east: i8,
  north: i8,
  margin: Margin,
  columns: BarWidth,
) {
  app = gliding(day, 0, 0)
  var progress = copy app.race.player.progress
  points = progress.course.points
  for point in points[..rounded] { progress.visit(point) }
  position = points[rounded] + vec(F64(east), F64(north)) * 50.0
  if geometry.distance(position, points[rounded]) <= 400.0 { return }

  // The height is about what it takes to glide to one of the points that are left.
  on_ground = Senses { ..app.race.player_senses(0), position, progress }
  (glide, legs) = (on_ground.glide(110), progress.legs_from(position))
  needed = -glide.spare_height(legs.first_items(goal + 1), 0.0)
  altimeter = max(needed.floor() + F64(margin), 70.0)
  bar = course_bar(Senses { ..on_ground, altimeter }, app.helm, columns)
  expect bar.size == columns and bar[columns - 1].text == "H"
  for index in 0..4 {
    at = bar.find_where(cell => cell.text == course.point_initial(index))
      else panic("a point is missing")
    if index < rounded {
      expect bar[..at].all(cell => cell.text != "─" and cell.style != ink(range_color))
    } else if glide.spare_height(legs[..index - rounded + 1], altimeter) >= 0.0 {
      expect bar[at - 1].style == ink(range_color) and bar[..at].all(cell => cell.text != "─")
    } else {
      expect bar[at - 1..].all(cell => cell.text != "━")
    }
  }
}

test "the tug's climb isn't called lift, just after letting go" {
  app = gliding(7, 580, 4)
  expect app.race.player.track[584].climb < -1.0
  expect not text_of(screen_of(app)).contains("Lift!")
}

test "lift is called only where the air was rising, and always where it rose well" {
  set_time_limit(120s)
  var app = gliding(each(1..=3), each(200, 580), 0)
  app.helm.release()
  while app.replay is none {
    felt_at = app.race.tick - 11
    plane = app.race.player.track[felt_at].glider
    lift = app.race.sky.lift_at(plane.position, F64(plane.height) / 1000.0, F64(felt_at) / 4.0)
    is_called = advice(app.race.player_senses(0), app.helm).starts_with("Lift!")
    if is_called { expect lift > 1.0 }
    if lift > 2.6 and plane.stage is :free { expect is_called }

    app.beat()
  }
}
