import ./app { App }
import ./geometry { vec }
import ./palette { ink }
import ./plans { gliding, second_on_day_109, well_judged_on_day_72 }
import ./play { Game, down, left, up }
import ./screens { screen_of, text_of }

test "the needle and the figure both show the late gauge" {
  var lit_in_all = 0
  for ticks in [5, 11, 60, 405, 415] {
    app = gliding(1, min(ticks, 400), max(ticks - 400, 0))
    felt = app.race.player.track[max(ticks - 10, 0)].climb
    screen = screen_of(app)
    expect text_of(screen).contains("Climb  {format.rate(felt)}  average")

    // There are twelve cells to each side, for up to 5 m/s.
    (sink, lift) = (screen[2][53..65], screen[2][66..78])
    lit = lift.count(cell => cell.char == '█') - sink.count(cell => cell.char == '█')
    expect lit == whole(felt * 12.0 / 5.0).clamp(-12, 12)
    lit_in_all += lit.abs()
  }

  expect lit_in_all > 20
}

test "the wind's arrow points the way that it blows" {
  app = App.new(1)
  var frame = Frame.new((28, instrument_rows))
  draw_instruments(
    edit frame,
    Senses { ..app.race.player_senses(0), wind: vec(2.5, 0.0) },
    RecentClimbs { current: none, previous: none },
    app.helm,
  )
  expect frame.text().contains("Wind   → 9 km/h")
}

test "the bar is blue for as much of the course as the glide covers" {
  app = App.new(1)
  square = course.Course {
    points: [vec(0.0, 10_400.0), vec(0.0, 20_400.0), vec(0.0, 30_400.0), vec(0.0, 40_400.0)],
  }

  senses = Senses {
    ..app.race.player_senses(0),
    altimeter: 500.0,
    wind: origin,
    progress: course.Progress.new(square),
  }

  // At 110 km/h, 500 m less a turn is 7.7 km, and each cell but the initials is a kilometer.
  expect course_bar(senses, app.helm, 44).count(cell => cell.style == ink(range_color)) == 7
}

test "a mark slides downwind on the scope as the glider climbs, as its thermal leans" {
  mark = Mark { position: origin, climb: 2.0, gained_since: 42.0 }
  expect mark.aligned(vec(3.0, 0.0)) == vec(30.0, 0.0)
}

test "the blue doesn't reach H while home is out of range" {
  app = App.new(1)
  var senses = Senses { ..app.race.player_senses(0), altimeter: 3000.0 }
  while senses.way_home(110).spare_with_turns() >= 0.0 { senses.altimeter -= 10.0 }
  bar = course_bar(senses, app.helm, 57)
  expect bar[56].text == "H" and bar[55].style != ink(range_color)
}

type Point = Int where 0 <= it < 4
type BarWidth = Int where 30 <= it <= 300
type Margin = Int where -60 <= it <= 60

test "the bar is lit up to a point just when that point is rounded or in range" (
  day: u32,
  rounded: Point,
  goal: Point,
  east: i8,
  north: i8,
  margin: Margin,
  columns: BarWidth,
) {
  app = App.new(day)
  var progress = copy app.race.player.progress
  points = progress.course.points
  for point in points[..rounded] { progress.visit(point) }
  position = points[rounded] + vec(F64(east), F64(north)) * 50.0
  if geometry.distance(position, points[rounded]) <= 400.0 { return }

  // The height is about what it takes to glide to one of the points that are left.
  on_ground = Senses { ..app.race.player_senses(0), position, progress }
  (glide, legs) = (on_ground.glide(110), progress.legs_from(position))
  needed = -glide.spare_height(:with_turns(legs.first_items(goal + 1)), 0.0)
  altimeter = max(needed.floor() + F64(margin), 70.0)
  bar = course_bar(Senses { ..on_ground, altimeter }, app.helm, columns)
  expect bar.size == columns and bar[columns - 1].text == "H"
  for index in 0..4 {
    at = bar.find_where(cell => cell.text == course.point_initial(index))
      else panic("a point is missing")
    if index < rounded {
      expect bar[..at].all(cell => cell.text != "─" and cell.style != ink(range_color))
    } else if glide.spare_height(:with_turns(legs[..index - rounded + 1]), altimeter) >= 0.0 {
      expect bar[at - 1].style == ink(range_color) and bar[..at].all(cell => cell.text != "─")
    } else {
      expect bar[at - 1..].all(cell => cell.text != "━")
    }
  }
}

test "the tug's climb isn't called lift, just after letting go" {
  app = gliding(7, 580, 4)
  expect app.race.player.track[584].climb < -1.0
  expect not text_of(screen_of(app)).contains("Lift!")
}

test "lift is called only where the air was rising, and always where it rose well" {
  set_time_limit(120s)
  var app = gliding(each(1..=3), each(200, 580), 0)
  app.helm.release()
  while app.replay is none {
    felt_at = app.race.tick - 11
    plane = app.race.player.track[felt_at].glider
    lift = app.race.sky.lift_at(plane.position, F64(plane.height) / 1000.0, F64(felt_at) / 4.0)
    is_called = advice(app.race.player_senses(0), app.helm).starts_with("Lift!")
    if is_called { expect lift > 1.0 }
    if lift > 2.6 and plane.stage is :free { expect is_called }

    app.beat()
  }
}

test "the hint follows the flight, from the tow to a low glide" {
  var game = second_on_day_109.plus([("7:00", up.repeat(5))]).start()
  for (clock, words) in [
    ("0:30", "On tow. Wait for some height"),
    ("2:00", "The tug climbs slower"),
    ("4:30", "Look for lift under birds"),
    ("10:20", "The lift ends at the clouds"),
    ("14:40", "You're low"),
  ] {
    game.fly_to(clock)
    expect game.screen().lines()[22].starts_with(" {words}")
  }
}

// What the This and Last lines say at a time, after any key that's planned for then.
fn Game.climbs_at(edit self, clock: Str) -> (Text, Text) {
  @fly_to(clock)
  @press_planned()
  screen = @screen()
  (words_after(screen, "This   "), words_after(screen, "Last   "))
}

fn words_after(screen: Str, label: Str) -> Text {
  rest = screen.cut_text(label).1 else panic("there's no {label}line")
  rest.lines()[0].trim()
}

test "a climb is under This once it has gone round, and under Last once it's over" {
  var game = second_on_day_109.start()
  expect game.climbs_at("2:00") == ("-", "-")
  expect game.climbs_at("6:40") == ("-", "-")
  expect game.climbs_at("8:00") == ("+321 m  +3.8", "-")
  expect game.climbs_at("8:01") == ("+325 m  +3.8", "-")
  expect game.climbs_at("11:00") == ("-", "+839 m  +3.4")
  game.fly_out()
  expect game.shows("You home in 19:27")
}

test "less than a circle, and rounding a point, show on neither line" {
  var game = second_on_day_109.plus([("11:30", " "), ("11:36", "\r")]).start()
  for clock in ["11:36", "12:30", "14:30"] { expect game.climbs_at(clock) == ("-", "+839 m  +3.4") }
  expect game.app.race.player.progress.reached == 2
}

test "leveling for five seconds doesn't end a climb" {
  var game = second_on_day_109.plus([("8:00", " "), ("8:05", " ")]).start()
  expect game.climbs_at("8:05") == ("+333 m  +3.8", "-")
  expect game.climbs_at("9:00").1 == "-"
  expect game.climbs_at("11:00") == ("-", "+644 m  +2.6")
}

test "leveling from a gentle turn for up to ten seconds doesn't end a climb" {
  (banks_again, figures) = each(("8:09.5", "+382 m  +1.6"), ("8:10", "+354 m  +1.5"))
  var game = second_on_day_109.plus([("7:55", left), ("8:00", left), (banks_again, " ")]).start()
  (this, last) = game.climbs_at("8:15")
  expect this != "-" and last == "-"
  expect game.climbs_at("11:00") == ("-", figures)
  game.fly_out()
  game.press("a")
  expect game.shows("Your climbs 1 of 1") and game.shows("▶ 6:32")
}

test "leveling from a circle for exactly ten seconds doesn't end a climb" {
  var game = second_on_day_109.plus([("8:00", " "), ("8:10", " ")]).start()
  expect game.climbs_at("11:00") == ("-", "+150 m  +0.6")
  game.fly_out()
  game.press("a")
  expect game.shows("Your climbs 1 of 1") and game.shows("▶ 6:32")
}

test "leveling for twelve seconds ends a climb" {
  var game = second_on_day_109.plus([("8:00", " "), ("8:12", " ")]).start()
  expect game.climbs_at("8:12") == ("-", "+333 m  +3.8")
  expect game.climbs_at("11:00") == ("-", "-253 m  -1.8")
  game.fly_out()
  game.press("a")
  expect game.shows("Your climbs 1 of 2")
}

const two_climbs_on_day_109 = second_on_day_109.plus([("8:00", " "), ("8:15", " ")])

test "leveling for fifteen seconds makes two climbs, and one that lost height has minus figures" {
  var game = two_climbs_on_day_109.start()
  expect game.climbs_at("9:00") == ("-85 m  -2.0", "+333 m  +3.8")
  expect game.climbs_at("11:00") == ("-", "-267 m  -1.9")
}

test "Last stays until the next climb is over" {
  var game = well_judged_on_day_72.start()
  expect game.climbs_at("8:00") == ("-", "+220 m  +1.5")
  expect game.climbs_at("13:00") == ("+206 m  +2.7", "+220 m  +1.5")
  expect game.climbs_at("15:00") == ("-", "+292 m  +1.9")
}

test "taking over brings back both lines, and a new race clears them" {
  var game = well_judged_on_day_72.finish()
  game.press("a{down}\rf")
  expect game.shows("Day 72 11:42") and game.climbs_at("11:42") == ("-", "+220 m  +1.5")
  game.press("?" + each("r", "n") + "\r")
  expect game.climbs_at("0:00") == ("-", "-")
}

test "taking over in a climb brings back its figures" {
  var game = two_climbs_on_day_109.start()
  then = game.climbs_at("9:00")
  game.fly_out()
  game.app.show_moment(play.tick_at("9:00"))
  game.press("f")
  expect game.shows("Practice") and game.climbs_at("9:00") == then
}

test "each rate is in the gauge's color for it" {
  app = two_climbs_on_day_109.until("9:00").app
  (screen, recent) = (screen_of(app), climbs.recent_climbs(app.race.player))
  for (row, shown) in [(3, recent.current), (4, recent.previous)] {
    rate = shown?.rate() else panic("both lines have a climb")
    colored = screen[row][52..].filter(cell => cell.style.color == climb_color(rate).color())
    expect text_of([colored]) == format.rate(rate)
  }
}

test "the whole cockpit fits 80 by 24, with eight rows for the scope" {
  screen = screen_of(two_climbs_on_day_109.until("9:00").app)
  labels = screen[1..22].map(row => text_of([copy row[53..59]]))
  expect labels[0] == "Climb " and labels[1].contains("─")
  expect labels[2..9] == ["This  ", "Last  ", "Height", "Speed ", "Steer ", "Wind  ", "Glide "]
  expect screen[10..18].all(row => row[52].style.background == rgb(8, 10, 16).color())
  for place in 1..=4 { expect labels[16 + place].starts_with("{place} ") }
  expect text_of(screen[22..]).contains("Space levels") and text_of(screen[22..]).contains("? help")
}
