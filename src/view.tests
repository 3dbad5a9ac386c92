import ./format
import ./pilot { Pilot }
import ./plans
import ./play { Game, at_briefing, down, escape, left, right, start, up }

test "the race runs at the chosen pace, and stops while it's paused" {
  var game = start(1)
  game.wait(8)
  expect game.app.race.tick == 16
  game.press("p")
  game.wait(4)
  expect game.app.race.tick == 16
  game.press("p4")
  game.wait(4)
  expect game.app.race.tick == 48
}

test "only Space drops the line, and then the keys fly the glider" {
  var game = start(1)
  game.press("\r{left}{up}z")
  game.skip(600)
  expect game.app.race.player.glider.stage is :towed
  game.press(" {left}{left}")
  game.skip(80)
  expect game.app.race.player.glider.stage is :free and game.app.race.player.glider.pull == -65
  game.press("\r")
  game.skip(200)
  expect game.app.race.player.glider.airspeed == 120 and game.app.race.player.glider.pull.abs() < 5
}

test "no other key drops the line or opens the replay, and nor does a long wait" {
  var game = start(1)
  game.skip(100)
  typed = List.filled_by(94, index => "{Char(u8(index + 33))}")
  for key in typed + ["\r", "\t", "\x7f", left, right, up, down] {
    var pressed = Game { app: game.app, session: ui.Session.new((20, 8)) }
    pressed.press(key)
    pressed.skip(4)
    expect pressed.app.race.player.glider.stage is :towed and pressed.app.replay is none
  }

  game.skip(8000)
  expect game.app.race.player.glider.stage is :towed and game.app.replay is none
}

test "the course view shows every point" {
  var game = start(each(1..5))
  game.skip(200)
  game.press("z")
  screen = game.screen()
  expect ["2", "3", "H"].all(name => screen.contains(name))
}

test "the gauge stays at nothing for a moment after takeoff" {
  var game = start(1)
  game.skip(10)
  expect game.screen().contains("Climb  +0.0") and game.screen().contains("Height 10 m")
  game.skip(1)
  expect game.screen().contains("Climb  +5.")
}

test "the instruments follow the keys" {
  var game = start(1)
  game.skip(600)
  expect game.screen().contains("behind the tug") and game.screen().contains("m short of home")
  game.press(" ")
  expect game.screen().contains("for point 1")
  game.press(" {up}")
  expect game.screen().contains("circling") and game.screen().contains("cruise 120")
}

// This lands out, having missed some good thermals.
const short_tow_on_day_7 = plans.let_go(7, "2:30")

test "the replay follows the flight, and steps through the misses" {
  var game = short_tow_on_day_7.finish()
  game.press("\r")
  expect game.screen().contains("Time   0:00 of") and game.screen().contains("You   down")
  misses = game.app.replay?.debrief.misses else panic("the flight is over")
  expect misses.size >= 2
  for miss in misses {
    game.press(down)
    expect game.screen().contains("Missed at {format.clock(miss.tick)}")
    expect game.screen().contains(" missed ") and game.screen().contains("paused")
  }

  game.press(up)
  expect game.app.replay?.tick == misses[misses.size - 2].tick
}

test "the replay stops at both ends, and doesn't change the race" {
  var game = short_tow_on_day_7.finish()
  game.press("\r")
  standings = game.app.race.standings()
  game.press(left)
  expect game.app.replay?.tick == 0
  game.skip(9000)
  expect game.app.replay?.tick == game.app.race.player.ticks()
    and game.screen().contains("Height 0 m")
  expect game.app.race.standings() == standings
}

test "the briefing stops the clock, and can be called back" {
  var game = at_briefing(3)
  game.press(" ")
  game.wait(2)
  expect game.app.race.tick == 0 and not game.app.helm.has_released
  expect game.screen().contains("day 3") and game.screen().contains("Enter take off")
  game.press("\r")
  game.wait(2)
  game.press("?")
  game.wait(2)
  expect game.app.race.tick == 4 and game.screen().contains("Enter fly on")
}

test "the results lead to the same day again, or to the next" {
  var game = short_tow_on_day_7.finish()
  expect game.screen().contains("You landed before the finish.")
  expect game.screen().contains("never stopped to climb")
    and game.screen().contains("good thermals")
  (key, day) = each(("r", 7), ("n", 8))
  game.press(key)
  expect game.app.race.day == day and game.app.race.tick == 0 and game.app.replay is none
}

fn flown_by_hand(day: Int) -> Game {
  var game = start(day), mind = Pilot.new(:mabel)
  while game.app.replay is none { game.fly_a_second(edit mind) }
  game
}

test "the course can be flown with the player's controls and reactions" {
  set_time_limit(120s)
  var game = flown_by_hand(each(1..=3))
  expect game.app.race.player.progress.is_finished()
  expect game.screen().contains("You   home in") and game.screen().contains("circled for")
}

type Step = key(Key) | skip(u8) | resize(u8, u8)
type Key = Int where 0 <= it < 14

test "no keys or screen size can break the game" (day: u32, height: u8, steps: List<Step>) {
  set_time_limit(120s)
  keys = [" ", "\r", left, right, up, down, "z", "p", "?", "1", "4", "r", "n", "x"]
  var game = start(day)
  game.skip(Int(height))
  for step in steps.first_items(20) {
    match step {
      :key(index) => game.press(keys[index])
      :skip(ticks) => game.skip(Int(ticks))
      :resize(columns, rows) => game.session.resize((columns % 90, rows % 30))
    }
  }

  expect game.screen() succeeds
}

type LaterKey = Int where 0 <= it < 14

test "no keys after a flight can break the game, or change its real result" (
  steps: List<(LaterKey, u8)>,
) {
  set_time_limit(120s)
  keys = [" ", "\r", left, right, up, down, "p", "?", "4", "a", "f", "f", "g", escape]
  var game = short_tow_on_day_7.finish()
  real = game.app.race.placing()
  track = copy game.app.race.player.track
  game.app.show_moment(700)
  for (index, ticks) in steps.first_items(12) {
    game.press(keys[index])
    game.skip(Int(ticks) * 2)
    if game.app.is_practice() {
      expect game.app.real_result == real and game.screen().contains("ractice")
    } else {
      expect game.app.race.player.track == track
    }
  }
}

test "every screen can be drawn at any size" {
  var game = short_tow_on_day_7.finish()
  for size in [(0, 0), (1, 1), (29, 3), (5, 40), (40, 12), (200, 50)] {
    game.session.resize(size)
    for keys in ["z", "a", escape, "\r", down, "z", "z", "z", "z", "?"] { game.press(keys) }
  }

  expect game.screen().contains("You landed")
}

test "the replay shows both of two thermals that were missed at the same moment" {
  var game = plans.let_go(39, "4:10").finish()
  expect game.screen().contains("You passed 5 good thermals, worth up to +3.4 m/s")
  game.press("\r{down}{down}{down}")
  expect game.screen().contains("Missed at 9:25: a +1.5 m/s")
  game.press(down)
  expect game.screen().contains("Missed at 9:25: a +3.4 m/s")
}

test "a glider that's home isn't steering for a fifth point" {
  set_time_limit(120s)
  var game = flown_by_hand(1)
  game.session.resize((120, 40))
  expect game.screen().contains("You   home in") and game.screen().contains("Steer  ")
  expect not game.screen().contains("point 5")
}

test "the paused replay shows all of a long day number, and says that it's paused" {
  day = each(20_270_109, 4_294_967_295)
  var game = plans.let_go(day, "0:30").finish()
  game.press("\r ")
  expect game.shows("{day} paused")
  game.press("{right}{right}fp")
  game.fly_out()
  game.press("\r ")
  expect game.shows("Practice") and game.shows("{day} paused")
}

fn Game.check_day_and_pace(edit self) {
  for (key, state) in [("1", "2×"), ("2", "4×"), ("3", "8×"), ("4", "16×"), ("p", "paused")] {
    @press(key)
    expect @screen().lines().any(line => {
      words = line.words().list()
      words.has("{@app.race.day}") and words.has(state)
    })
  }

  @press("p")
}

test "at 80 by 24, every screen shows the whole day and pace, however many digits the day has" {
  set_time_limit(120s)
  day = min(10.pow(each(1..=10)) - 1, 4_294_967_295)
  var game = at_briefing(day)
  expect game.shows("day {day},")
  game.press("\r")
  game.fly_to("1:00")
  game.press(" ")

  // The first time round is the real race, and the second is practice.
  for _ in 0..2 {
    game.check_day_and_pace()
    game.fly_out()
    game.press("a")
    expect game.shows("day {day}")
    game.press(escape)
    game.press("\r")
    game.check_day_and_pace()
    game.press("{right.repeat(3)}fp")
    expect game.app.is_practice()
  }
}
