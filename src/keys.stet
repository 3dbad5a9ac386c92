// What each key does on each screen, and the timer that moves the race or the replay on.
import extra/term_ui as ui
import ./app { App, Pace }
import ./glider

pub fn handle_keys(edit app: App) {
  if ui.is_pressed(:char('q')) { ui.quit() }
  if app.analysis is not none {
    analysis_keys(edit app)
  } else if app.replay is not none and ui.is_pressed(:char('a')) {
    app.open_analysis()
  } else if app.shows_card {
    card_keys(edit app)
  } else {
    clock_keys(edit app)
    if app.replay is none { flying_keys(edit app) } else { replay_keys(edit app) }
  }
}

fn card_keys(edit app: App) {
  if ui.is_pressed(:enter) or ui.is_pressed(:escape) { app.shows_card = false }
  if ui.is_pressed(:char('r')) { app = App.new(app.race.day) }
  if ui.is_pressed(:char('n')) { app = App.new(app.race.day + 1) }
}

fn analysis_keys(edit app: App) {
  if ui.is_pressed(:escape) { app.analysis = none }
  edit analysis = app.analysis else return
  if ui.is_pressed(:up) { analysis.step(-1) }
  if ui.is_pressed(:down) { analysis.step(1) }
  if analysis.chosen_climb() is some(climb) and ui.is_pressed(:enter) {
    app.show_moment(climb.first)
  }
}

fn flying_keys(edit app: App) {
  if ui.is_pressed(:char(' ')) {
    if app.helm.has_released { app.helm.toggle_circle() } else { app.helm.release() }
  }

  if ui.is_pressed(:left) { app.helm.lean(-1) }
  if ui.is_pressed(:right) { app.helm.lean(1) }
  if ui.is_pressed(:up) { app.helm.change_cruise(1) }
  if ui.is_pressed(:down) { app.helm.change_cruise(-1) }
  if ui.is_pressed(:enter) { app.helm.go() }
}

fn replay_keys(edit app: App) {
  if ui.is_pressed(:char('f')) { app.take_over() }
  if ui.is_pressed(:char(' ')) { app.is_paused = not app.is_paused }
  edit replay = app.replay else return
  half_minute = 30 * glider.ticks_per_second
  if ui.is_pressed(:left) { replay.seek(-half_minute) }
  if ui.is_pressed(:right) { replay.seek(half_minute) }
  if ui.is_pressed(:up) {
    replay.to_previous_miss()
    app.is_paused = true
  }

  if ui.is_pressed(:down) {
    replay.to_next_miss()
    app.is_paused = true
  }

  if replay.advised_glide() is some(glide) and ui.is_pressed(:char('g')) {
    app.show_moment(glide.start)
  }
}

fn clock_keys(edit app: App) {
  if not app.is_paused and ui.every("beat", app.pace.beat) { app.beat() }
  if ui.is_pressed(:char('p')) { app.is_paused = not app.is_paused }
  if ui.is_pressed(:escape) or ui.is_pressed(:char('?')) { app.shows_card = true }
  if ui.is_pressed(:char('z')) { app.next_zoom() }
  for index, key in "1234".char_list() {
    if ui.is_pressed(:char(key)) { app.pace = Pace.all[index] }
  }
}
