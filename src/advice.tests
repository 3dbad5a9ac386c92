import extra/tui { Frame }
import ./app { App }
import ./format
import ./panel
import ./play { Game, tick_at }
import ./climbs
import ./senses { Senses }

// The results and the analysis both say it.
fn check_advised(take game: Game, words: Str) {
  expect game.shows(words)
  game.press("a")
  expect game.shows(words)
}

test "a glide that beats the player's time is advised, with what it saves" {
  check_advised(play.second_on_day_109(), "go at 9:30 at 110 km/h, home in 18:22, saving 1:05.")
  check_advised(play.home_on_day_48(), "go at 12:10 at 110 km/h, home in 18:39, saving 1:27.")
}

test "after a landing, a way home is advised, or none is said to be found" {
  check_advised(play.short_on_day_48(), "go at 12:10 at 110 km/h, home in 18:39.")
  check_advised(play.no_climb_on_day_7(), "found no way home")
  check_advised(play.flown(7, [("0:00", " ")]), "found no way home")
}

test "a well-timed glide leaves little to gain" {
  game = play.well_judged_on_day_72()
  best = best_glide(game.app.race.player, game.app.race.sky)
  expect best.map(glide => format.clock(glide.finish)) == "20:24"
  check_advised(game, "little to gain")
}

test "ten seconds are worth saving, as the clock shows them" {
  // The first saves 9¼ seconds, and the second 9¾.
  (late, early) = (
    FinalGlide { start: 0, cruise: 80, finish: 403 },
    FinalGlide { start: 0, cruise: 80, finish: 400 },
  )
  expect judge(late, 440) == :go(late, 10)
  expect judge(early, 439) == :little_to_gain
  expect judge(none, 439) == :little_to_gain
}

// As it would off the last straight, since the best glide always allows for a turn.
fn glide_line_says_home(app: App) -> Bool {
  var frame = Frame.new((28, panel.instrument_rows))
  panel.draw_instruments(
    edit frame,
    Senses { ..app.race.player_senses(0), is_on_last_straight: false },
    climbs.recent_climbs(app.race.player),
    app.helm,
  )
  frame.text().contains("Glide  home")
}

// Slows down from top speed until the Glide line says home, and goes, in a copy of the whole game.
fn tried_by_hand(take app: App) -> FinalGlide? {
  start = app.race.tick
  app.helm.change_cruise(8)
  while not glide_line_says_home(app) {
    if app.helm.cruise == 80 { return none }
    app.helm.change_cruise(-1)
  }

  app.helm.go()
  while not app.race.player.is_over() {
    app.race.advance(app.helm.controls(try app.race.player.progress.next_point()))
  }

  if not app.race.player.progress.is_finished() { return none }
  FinalGlide { start, cruise: app.helm.cruise, finish: app.race.tick }
}

test "the best glide is the best of those that a player could have flown" {
  set_time_limit(120s)
  (day, circle, go) = each((109, "6:32", "10:30"), (48, "9:01", "13:30"))
  var app = App.new(day), tried = List<FinalGlide>()
  while app.replay is none {
    tick = app.race.tick
    if tick > tick_at("4:00") and tick % 40 == 0 and tried_by_hand(app) is some(glide) {
      expect glide_home(app.race.player.until(tick), app.race.sky, glide.cruise) == glide.finish
      tried.push(glide)
    }

    if tick == tick_at("4:00") { app.helm.release() }
    if tick == tick_at(circle) { app.helm.toggle_circle() }
    if tick == tick_at(go) { app.helm.go() }
    app.beat()
  }

  expect tried.size > 30
  expect best_glide(app.race.player, app.race.sky)
    == tried.min_by(glide => (glide.finish, glide.start))
}

test "of two glides that are home together, the earlier is the best" {
  // This glides well from 12:10, and then throws it away by circling down to the ground.
  race = play.flown(48, [("4:00", " "), ("9:01", " "), ("12:10", "\r"), ("12:35", " ")]).app.race
  best = best_glide(race.player, race.sky) else panic("there's a way home")
  expect glide_home(race.player.until(tick_at("12:30")), race.sky, best.cruise) == best.finish
  expect best.start == tick_at("12:10")
}
