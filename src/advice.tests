import extra/tui { Frame }
import ./app { App }
import ./format
import ./instruments
import ./plans
import ./play { Game, tick_at }
import ./climbs
import ./senses { Senses }

// The results and the analysis both say it.
fn check_advised(take game: Game, words: Str) {
  expect game.shows(words)
  game.press("a")
  expect game.shows(words)
}

test "a glide that beats the player's time is advised, with what it saves" {
  check_advised(
    plans.second_on_day_109.finish(),
    "go at 9:30 at 110 km/h, home in 18:22, saving 1:05.",
  )
  check_advised(
    plans.home_on_day_48.finish(),
    "go at 12:10 at 110 km/h, home in 18:39, saving 1:27.",
  )
}

test "after a landing, a way home is advised, or none is said to be found" {
  check_advised(plans.short_on_day_48.finish(), "go at 12:10 at 110 km/h, home in 18:39.")
  check_advised(plans.no_climb_on_day_7.finish(), "found no way home")
  check_advised(plans.let_go(7, "0:00").finish(), "found no way home")
}

test "a well-timed glide leaves little to gain" {
  game = plans.well_judged_on_day_72.finish()
  best = best_glide(game.app.race.player, game.app.race.sky)
  expect best.map(glide => format.clock(glide.finish)) == "20:24"
  check_advised(game, "little to gain")
}

test "ten seconds are worth saving, as the clock shows them" {
  // The first saves 9¼ seconds, and the second 9¾.
  (late, early) = (
    FinalGlide { start: 0, cruise: 80, finish: 403 },
    FinalGlide { start: 0, cruise: 80, finish: 400 },
  )
  expect judge(late, 440) == :go(late, 10)
  expect judge(early, 439) == :little_to_gain
  expect judge(none, 439) == :little_to_gain
}

// As it would off the last straight, since the best glide always allows for a turn.
fn glide_line_says_home(app: App) -> Bool {
  var frame = Frame.new((28, instruments.row_count))
  instruments.draw(
    edit frame,
    Senses { ..app.race.player_senses(0), is_on_last_straight: false },
    climbs.recent_climbs(app.race.player),
    app.helm,
  )
  frame.text().contains("Glide  home")
}

// Slows down from top speed until the Glide line says home, and goes, in a copy of the whole game.
fn tried_by_hand(take app: App) -> FinalGlide? {
  start = app.race.tick
  app.helm.change_cruise(8)
  while not glide_line_says_home(app) {
    if app.helm.cruise == 80 { return none }
    app.helm.change_cruise(-1)
  }

  app.helm.go()
  while not app.race.player.is_over() {
    app.race.advance(app.helm.controls(try app.race.player.progress.next_point()))
  }

  if not app.race.player.progress.is_finished() { return none }
  FinalGlide { start, cruise: app.helm.cruise, finish: app.race.tick }
}

test "the best glide is the best of those that a player could have flown" {
  set_time_limit(120s)
  var game = each(plans.second_on_day_109, plans.home_on_day_48).start()
  var tried = List<FinalGlide>()
  game.fly_to("4:10")
  while game.app.replay is none {
    race = game.app.race
    if tried_by_hand(game.app) is some(glide) {
      expect glide_home(race.player.until(race.tick), race.sky, glide.cruise) == glide.finish
      tried.push(glide)
    }

    game.fly_to_tick(race.tick + 40)
  }

  expect tried.size > 30
  expect best_glide(game.app.race.player, game.app.race.sky)
    == tried.min_by(glide => (glide.finish, glide.start))
}

test "of two glides that are home together, the earlier is the best" {
  // This glides well from 12:10, and then throws it away by circling down to the ground.
  race = plans.climb_on_day_48.plus([("12:10", "\r"), ("12:35", " ")]).finish().app.race
  best = best_glide(race.player, race.sky) else panic("there's a way home")
  expect glide_home(race.player.until(tick_at("12:30")), race.sky, best.cruise) == best.finish
  expect best.start == tick_at("12:10")
}
