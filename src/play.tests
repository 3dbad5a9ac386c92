// Helpers for tests that play the game by its keys. A Session runs the view with no terminal.
import extra/term_ui as ui
import ./app { App }
import ./geometry { heading_of, turn_between, whole }
import ./glider { Controls }
import ./pilot { Pilot }
import ./senses { Senses }
import ./view

pub const escape = "\x1b"
pub const left = "\x1b[D"
pub const right = "\x1b[C"
pub const up = "\x1b[A"
pub const down = "\x1b[B"

// The time on the clock, such as "6:32" or "8:09.75", and the keys that are pressed just then.
pub type Press = (Text, Text)

pub data Game { app: App, session: ui.Session, planned: List<Press> = [] }

pub fn at_briefing(day: Int, size: (Int, Int) = (80, 24)) -> Game {
  var game = Game { app: App.new(day), session: ui.Session.new(size) }
  _ = game.screen()
  game
}

pub fn start(day: Int) -> Game {
  var game = at_briefing(day)
  game.press("\r")
  game
}

pub fn Game.screen(edit self) -> Text {
  @session.render((edit provider) => with ui.View = edit provider { view.show(edit @app) }).text()
}

pub fn Game.press(edit self, keys: Str) {
  @session.send_keys(keys)
  _ = @screen()
}

// Whether some line has these words, however they're spaced.
pub fn Game.shows(edit self, words: Str) -> Bool {
  @screen().lines().any(line => line.words().list().join(" ").contains(words))
}

// Lets the screen's own timer run.
pub fn Game.wait(edit self, eighths_of_a_second: Int) {
  for _ in 0..eighths_of_a_second * 2 {
    @session.advance(63ms)
    _ = @screen()
  }
}

// Flies on without drawing, which is much quicker.
pub fn Game.skip(edit self, ticks: Int) {
  for _ in 0..ticks / @app.pace.ticks { @app.beat() }
}

pub fn tick_at(clock: Str) -> Int {
  [minutes, seconds] =
    clock.split(':').filter_map(part => part.to_float()) else panic("{clock} isn't a time")
  whole((minutes * 60.0 + seconds) * 4.0)
}

pub fn clock_at(tick: Int) -> Text { "{tick / 240}:{(F64(tick % 240) / 4.0).to_fixed(2)}" }

// Sets the keys to press in the rest of this flight, leaving out any whose time has passed.
pub fn Game.plan(edit self, presses: [Press]) {
  @planned =
    presses.filter(press => tick_at(press.0) >= @app.race.tick).sorted_by(press => tick_at(press.0))
}

// Presses the keys that are planned for this moment.
pub fn Game.press_planned(edit self) {
  while @planned.first() is some(next) and tick_at(next.0) == @app.race.tick {
    @press(@planned.remove(0).1)
  }
}

// Flies on by the planned keys, until the clock reaches this time or the flight is over. A key for
// this very time is still to be pressed.
pub fn Game.fly_to(edit self, clock: Str) { @fly_to_tick(tick_at(clock)) }

pub fn Game.fly_to_tick(edit self, end: Int) {
  while @app.replay is none and @app.race.tick < end {
    @press_planned()
    @app.beat()
  }

  if @app.replay is not none { @planned.clear() }
}

// Flies on to the results.
pub fn Game.fly_out(edit self) { @fly_to_tick(Int.max_value()) }

// Works the player's controls a step at a time, toward what a rival would do.
fn imitate(edit app: App, wanted: Controls, senses: Senses) {
  if wanted.release { app.helm.release() }
  app.helm.change_cruise((wanted.cruise - app.helm.cruise) / 10)
  bank = match wanted.steering {
    :bank(bank) => bank
    :toward(place) if place == senses.progress.next_point() => return app.helm.go()
    :toward(place) => {
      turn = turn_between(senses.heading, heading_of(place - senses.position))
      whole(turn * 3.0).clamp(-2, 2)
    }
  }

  for _ in 0..2 { app.helm.lean((bank - (app.helm.bank else 0)).sign()) }
}

// Flies by the player's controls, as this rival would.
pub fn Game.fly_a_second(edit self, edit mind: Pilot) {
  senses = @app.race.player_senses(pilot.remembered_ticks)
  wanted = mind.decide(senses)
  @skip(4)  // A quarter of a second to react, at the usual pace.
  imitate(edit @app, wanted, senses)
}
