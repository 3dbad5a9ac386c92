import ./app { App }
import ./geometry { vec }
import ./picture { rgb }
import ./plans { gliding, second_on_day_109, well_judged_on_day_72 }
import ./play { Game, down, left }
import ./screens { screen_of, text_of }

test "the needle and the figure both show the late gauge" {
  var lit_in_all = 0
  for ticks in [5, 11, 60, 405, 415] {
    app = gliding(1, min(ticks, 400), max(ticks - 400, 0))
    felt = app.race.player.track[max(ticks - 10, 0)].climb
    screen = screen_of(app)
    expect text_of(screen).contains("Climb  {format.rate(felt)}  average")

    // There are twelve cells to each side, for up to 5 m/s.
    (sink, lift) = (screen[2][53..65], screen[2][66..78])
    lit = lift.count(cell => cell.char == '█') - sink.count(cell => cell.char == '█')
    expect lit == whole(felt * 12.0 / 5.0).clamp(-12, 12)
    lit_in_all += lit.abs()
  }

  expect lit_in_all > 20
}

test "the wind's arrow points the way that it blows" {
  app = App.new(1)
  var frame = Frame.new((28, row_count))
  draw(
    edit frame,
    Senses { ..app.race.player_senses(0), wind: vec(2.5, 0.0) },
    RecentClimbs { current: none, previous: none },
    app.helm,
  )
  expect frame.text().contains("Wind   → 9 km/h")
}

// What the This and Last lines say at a time, after any key that's planned for then.
fn Game.climbs_at(edit self, clock: Str) -> (Text, Text) {
  @fly_to(clock)
  @press_planned()
  screen = @screen()
  (words_after(screen, "This   "), words_after(screen, "Last   "))
}

fn words_after(screen: Str, label: Str) -> Text {
  rest = screen.cut_text(label).1 else panic("there's no {label}line")
  rest.lines()[0].trim()
}

test "a climb is under This once it has gone round, and under Last once it's over" {
  var game = second_on_day_109.start()
  expect game.climbs_at("2:00") == ("-", "-")
  expect game.climbs_at("6:40") == ("-", "-")
  expect game.climbs_at("8:00") == ("+321 m  +3.8", "-")
  expect game.climbs_at("8:01") == ("+325 m  +3.8", "-")
  expect game.climbs_at("11:00") == ("-", "+839 m  +3.4")
  game.fly_out()
  expect game.shows("You home in 19:27")
}

test "less than a circle, and rounding a point, show on neither line" {
  var game = second_on_day_109.plus([("11:30", " "), ("11:36", "\r")]).start()
  for clock in ["11:36", "12:30", "14:30"] { expect game.climbs_at(clock) == ("-", "+839 m  +3.4") }
  expect game.app.race.player.progress.reached == 2
}

test "leveling for five seconds doesn't end a climb" {
  var game = second_on_day_109.plus([("8:00", " "), ("8:05", " ")]).start()
  expect game.climbs_at("8:05") == ("+333 m  +3.8", "-")
  expect game.climbs_at("9:00").1 == "-"
  expect game.climbs_at("11:00") == ("-", "+644 m  +2.6")
}

test "leveling from a gentle turn for up to ten seconds doesn't end a climb" {
  (banks_again, figures) = each(("8:09.5", "+382 m  +1.6"), ("8:10", "+354 m  +1.5"))
  var game = second_on_day_109.plus([("7:55", left), ("8:00", left), (banks_again, " ")]).start()
  (this, last) = game.climbs_at("8:15")
  expect this != "-" and last == "-"
  expect game.climbs_at("11:00") == ("-", figures)
  game.fly_out()
  game.press("a")
  expect game.shows("Your climbs 1 of 1") and game.shows("▶ 6:32")
}

test "leveling from a circle for exactly ten seconds doesn't end a climb" {
  var game = second_on_day_109.plus([("8:00", " "), ("8:10", " ")]).start()
  expect game.climbs_at("11:00") == ("-", "+150 m  +0.6")
  game.fly_out()
  game.press("a")
  expect game.shows("Your climbs 1 of 1") and game.shows("▶ 6:32")
}

test "leveling for twelve seconds ends a climb" {
  var game = second_on_day_109.plus([("8:00", " "), ("8:12", " ")]).start()
  expect game.climbs_at("8:12") == ("-", "+333 m  +3.8")
  expect game.climbs_at("11:00") == ("-", "-253 m  -1.8")
  game.fly_out()
  game.press("a")
  expect game.shows("Your climbs 1 of 2")
}

const two_climbs_on_day_109 = second_on_day_109.plus([("8:00", " "), ("8:15", " ")])

test "leveling for fifteen seconds makes two climbs, and one that lost height has minus figures" {
  var game = two_climbs_on_day_109.start()
  expect game.climbs_at("9:00") == ("-85 m  -2.0", "+333 m  +3.8")
  expect game.climbs_at("11:00") == ("-", "-267 m  -1.9")
}

test "Last stays until the next climb is over" {
  var game = well_judged_on_day_72.start()
  expect game.climbs_at("8:00") == ("-", "+220 m  +1.5")
  expect game.climbs_at("13:00") == ("+206 m  +2.7", "+220 m  +1.5")
  expect game.climbs_at("15:00") == ("-", "+292 m  +1.9")
}

test "taking over brings back both lines, and a new race clears them" {
  var game = well_judged_on_day_72.finish()
  game.press("a{down}\rf")
  expect game.shows("Day 72 11:42") and game.climbs_at("11:42") == ("-", "+220 m  +1.5")
  game.press("?" + each("r", "n") + "\r")
  expect game.climbs_at("0:00") == ("-", "-")
}

test "taking over in a climb brings back its figures" {
  var game = two_climbs_on_day_109.start()
  then = game.climbs_at("9:00")
  game.fly_out()
  game.app.show_moment(play.tick_at("9:00"))
  game.press("f")
  expect game.shows("Practice") and game.climbs_at("9:00") == then
}

test "each rate is in the gauge's color for it" {
  app = two_climbs_on_day_109.until("9:00").app
  (screen, recent) = (screen_of(app), climbs.recent_climbs(app.race.player))
  for (row, shown) in [(3, recent.current), (4, recent.previous)] {
    rate = shown?.rate() else panic("both lines have a climb")
    colored = screen[row][52..].filter(cell => cell.style.color == climb_color(rate).color())
    expect text_of([colored]) == format.rate(rate)
  }
}

test "the whole cockpit fits 80 by 24, with eight rows for the scope" {
  screen = screen_of(two_climbs_on_day_109.until("9:00").app)
  labels = screen[1..22].map(row => text_of([copy row[53..59]]))
  expect labels[0] == "Climb " and labels[1].contains("─")
  expect labels[2..9] == ["This  ", "Last  ", "Height", "Speed ", "Steer ", "Wind  ", "Glide "]
  expect screen[10..18].all(row => row[52].style.background == rgb(8, 10, 16).color())
  for place in 1..=4 { expect labels[16 + place].starts_with("{place} ") }
  expect text_of(screen[22..]).contains("Space levels") and text_of(screen[22..]).contains("? help")
}
