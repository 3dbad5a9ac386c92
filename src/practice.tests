// Taking over from the replay, by the keys that a player would press.
import ./app { App }
import ./plans { Plan }
import ./play { Game, clock_at, down, escape, left, right, tick_at, up }
import ./screens { screen_of }

test "the advised glide gets home when it was said to, and is only practice" {
  set_time_limit(120s)
  var game = plans.second_on_day_109.finish()
  game.press("\r")
  expect game.shows("f fly from here") and not game.shows("ractice")
  game.press("gf\r")
  game.wait(2)
  expect game.shows("Practice Day 109 9:30") and game.shows("paused")
  game.press("p")
  game.fly_out()
  expect game.shows("1 You home in 18:22") and game.shows("That was practice")
  expect game.shows("Your real result: second, home in 19:27.") and not game.shows("won")

  // The replay and the analysis have the whole flight, with its new ending.
  game.press("a")
  expect game.shows("Analysis of practice on day 109") and game.shows("1 You 698 m 4:00")
  expect game.shows("0:26 ahead of Mabel: tow lost 0:52") and not game.shows("won")
  game.press(escape)
  game.press("\r")
  expect game.shows("Time 0:00 of 18:22") and game.shows("Practice")

  // Taking over again doesn't make the first practice real.
  game.press("{right.repeat(10)}fp")
  game.fly_out()
  expect game.shows("You down") and game.shows("Your real result: second, home in 19:27.")
  game.press(each("r", "n"))
  expect not game.shows("ractice")
  game.press("\r ")
  game.fly_out()
  expect game.shows("You landed before the finish.") and not game.shows("ractice")
}

test "taking over keeps the replay's zoom, and goes back to the usual pace" {
  var game = plans.second_on_day_109.finish()
  game.press("\r")
  expect game.shows("Replay of day 109 16×")
  game.press("gzzf")
  expect game.shows("Practice Day 109 9:30") and game.shows("paused")
  expect game.app.zoom is :range and game.shows("━ 5 km")
  game.press("p")
  expect game.screen().lines()[0].trim().ends_with(" 4×")
}

test "a climb can be flown again from its start, to the same standings" {
  var game = plans.second_on_day_109.finish()
  game.press("a\rf")
  expect game.shows("Day 109 6:32") and game.shows("paused") and game.shows("circling")
  game.press("p")
  game.plan(plans.second_on_day_109.presses)
  game.fly_out()
  expect game.shows("1 Mabel home in 18:48") and game.shows("2 You home in 19:27")
  expect game.shows("3 Otto home in 19:50") and game.shows("4 Ines home in 26:54")
  expect game.shows("That was practice") and not game.shows("You came second")
}

test "on tow and at the end, f only says why it can't" {
  var game = plans.no_climb_on_day_7.finish()
  (steps, words) = each(
    (0, "Can't at 0:00: still on tow."),
    (4, "Can't at 2:00: still on tow."),
    (8, "Can't at 4:00: still on tow."),
    (21, "Can't at 10:06: flight is over."),
  )

  game.press("\r{right.repeat(steps)}f")
  game.wait(2)
  expect game.shows(words) and game.shows("Replay of day 7 16×") and not game.app.is_practice()
  game.press(left)
  expect not game.shows("Can't")
}

test "off tow, f hands over a glider that's flying free, and hides the air again" {
  var game = plans.no_climb_on_day_7.finish()
  game.press("\r{right.repeat(10)}f a")
  expect game.shows("Practice Day 7 5:00") and game.shows("circling")
  expect game.app.replay is none and game.app.analysis is none
  game.press("p")
  game.fly_out()
  expect game.shows("Your real result: fourth, down 10.9 km out.")
}

fn Game.take_over_at(edit self, tick: Int) {
  @app.show_moment(tick)
  @press("fp")
}

test "a real win is given as first, and practice still doesn't say that it won" {
  var game = plans.climb_on_day_109.plus([("9:30", "\r")]).finish()
  expect game.shows("You won the day!")
  game.take_over_at(tick_at("18:00"))
  game.fly_out()
  expect game.shows("Your real result: first, home in 18:22.") and not game.shows("won")
}

fn check_same_flights(first: App, second: App) {
  expect first.race.player.track == second.race.player.track and first.helms == second.helms
  for index, entry in first.race.entries {
    other = second.race.entries[index]
    expect entry.flight.track == other.flight.track and entry.pilot == other.pilot
  }
}

// Takes over at a tick, and checks that all is as it was then, and goes on as it did.
fn check_flown_again(plan: Plan, tick: Int) {
  var game = plan.start()
  game.fly_to_tick(tick)
  if game.app.replay is not none { return }
  then = copy game.app
  game.fly_out()
  finished = copy game.app
  game.take_over_at(tick)
  check_same_flights(then, game.app)
  expect game.app.helm == then.helm

  // Only the top row differs, where it says that this is practice.
  expect screen_of(game.app)[1..] == screen_of(then)[1..]
  game.plan(plan.presses)
  game.fly_out()
  check_same_flights(finished, game.app)
  expect game.app.real_result == finished.race.placing()
}

test "a key at the very moment of taking over is pressed again, and Space recalls the old bank" {
  set_time_limit(120s)
  plan = plans.let_go(7, "2:30")
    .plus([("2:30.25", "{left}{left}{left}\r{up}"), ("2:55", " "), ("3:20", " {down}")])
  check_flown_again(plan, tick_at(each("2:30.25", "2:42.5", "2:55", "2:55.25", "3:20")))
}

type Key = Int where 0 <= it < 6

test "the same keys from any moment fly everyone as before" (
  day: u32,
  presses: List<(u8, Key)>,
  moment: u8,
) {
  set_time_limit(120s)
  keys = [" ", "\r", left, right, up, down]
  var plan = plans.let_go(day, clock_at(400)), tick = 400
  for (wait, key) in presses.first_items(12) {
    tick += wait % 40
    plan.presses.push((clock_at(tick), keys[key]))
  }

  check_flown_again(plan, 401 + moment)
}

// Follows the advice on the screen, if there's any, and says whether there was.
fn Game.check_advice(edit self) -> Bool {
  advised = @screen().cut_text("Best glide: ").1 else return false
  ["go", "at", _, "at", speed, "km/h,", "home", "in", time, ..] =
    advised.words().list() else panic("the advice isn't worded as expected")
  promised = @app.replay?.advised_glide()?.finish
  cruise = speed.to_int() else panic("{speed} isn't a speed")
  @press("\rgf{down.repeat(8)}{up.repeat((cruise - 80) / 10)}\rp")
  @fly_out()
  expect @shows("You home in {time.trim_chars(ascii_set(",."))}")
    and @app.race.player.ticks() == promised
  true
}

test "following the advice gets home in exactly the time that was given, round after round" {
  set_time_limit(120s)
  plan = each(
    plans.short_on_day_48,
    plans.climb_on_day_109.plus([("6:32", down)]),  // This circles until it lands.
    plans.climb_on_day_48.plus([("15:00", "{down.repeat(3)}\r")]),
  )

  var game = plan.finish()
  expect game.check_advice()
  while game.check_advice() {}
  expect game.shows("little to gain")
}
