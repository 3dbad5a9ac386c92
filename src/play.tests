// Helpers for tests that play the game by its keys. A Session runs the view with no terminal.
import extra/term_ui as ui
import ./app { App }
import ./view

pub const escape = "\x1b"
pub const left = "\x1b[D"
pub const right = "\x1b[C"
pub const up = "\x1b[A"
pub const down = "\x1b[B"

pub data Game { app: App, session: ui.Session }

pub fn at_briefing(day: Int, size: (Int, Int) = (80, 24)) -> Game {
  var game = Game { app: App.new(day), session: ui.Session.new(size) }
  _ = game.screen()
  game
}

pub fn start(day: Int) -> Game {
  var game = at_briefing(day)
  game.press("\r")
  game
}

pub fn Game.screen(edit self) -> Text {
  @session.render((edit provider) => with ui.View = edit provider { view.show(edit @app) }).text()
}

pub fn Game.press(edit self, keys: Str) {
  @session.send_keys(keys)
  _ = @screen()
}

// Whether some line has these words, however they're spaced.
pub fn Game.shows(edit self, words: Str) -> Bool {
  @screen().lines().any(line => line.words().list().join(" ").contains(words))
}

// Lets the screen's own timer run.
pub fn Game.wait(edit self, eighths_of_a_second: Int) {
  for _ in 0..eighths_of_a_second * 2 {
    @session.advance(63ms)
    _ = @screen()
  }
}

// Flies on without drawing, which is much quicker.
pub fn Game.skip(edit self, ticks: Int) {
  for _ in 0..ticks / @app.pace.ticks { @app.beat() }
}

// The tick at which the clock reaches a time such as "6:32".
pub fn tick_at(clock: Str) -> Int {
  [minutes, seconds] =
    clock.split(':').filter_map(part => part.to_int()) else panic("{clock} isn't a time")
  (minutes * 60 + seconds) * 4
}

// Keys, and the time on the clock when they're pressed.
pub type Press = (Text, Text)

pub fn Game.fly_to(edit self, clock: Str) { @skip(tick_at(clock) - @app.race.tick) }

// Presses each key just as the clock reaches its time.
pub fn Game.fly(edit self, presses: [Press]) {
  for (clock, keys) in presses {
    @fly_to(clock)
    @press(keys)
  }
}

// Presses the keys, and then flies on to the results.
pub fn Game.fly_out(edit self, presses: [Press]) {
  @fly(presses)
  while @app.replay is none { @app.beat() }
}

pub fn flown(day: Int, presses: [Press]) -> Game {
  var game = start(day)
  game.fly_out(presses)
  game
}

// One long climb, which goes on too long. It's home in 19:27, behind Mabel.
pub fn second_on_day_109() -> Game { flown(109, [("4:00", " "), ("6:32", " "), ("10:30", "\r")]) }

// A final glide at 110 km/h, which gets home in 20:06.
pub fn home_on_day_48() -> Game { flown(48, [("4:00", " "), ("9:01", " "), ("13:30", "\r")]) }

// The same glide at 160 km/h, which lands 2.8 km out.
pub fn short_on_day_48() -> Game {
  flown(48, [("4:00", " "), ("9:01", " "), ("13:30", "\r" + up.repeat(5))])
}

// Two climbs and a well-timed glide, which is home in 19:56.
pub fn well_judged_on_day_72() -> Game {
  flown(72, [("4:00", " "), ("4:43", " "), ("7:00", "\r"), ("11:42", " "), ("14:00", "\r")])
}

// A glide from the tow, which lands at 10:06.
pub fn no_climb_on_day_7() -> Game { flown(7, [("4:00", " ")]) }

test "these flights end as they did before there was an analysis" {
  set_time_limit(120s)
  (game, lines) = match each(0..5) {
    0 => (second_on_day_109(), "1 Mabel home in 18:48,2 You   home in 19:27,4 Ines  home in 26:54")
    1 => (home_on_day_48(), "You   home in 20:06")
    2 => (short_on_day_48(), "You   down 2.8 km out")
    3 => (well_judged_on_day_72(), "You   home in 19:56")
    else => (no_climb_on_day_7(), "You   down 10.9 km out,Day 7  10:06")
  }

  var shown = game
  screen = shown.screen()
  for line in lines.split(',') { expect screen.contains(line) }
}
