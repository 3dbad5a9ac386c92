// What the screen shows, and what each key does.
import extra/term_ui as ui
import ./app { App, Pace }
import ./map

// This runs again after every key or timer, so change the state only inside a handler, such as
// `if ui.is_pressed(…)` or `if ui.every(…)`.
pub fn show(edit app: App) {
  flying_keys(edit app)
  clock_keys(edit app)
  if ui.is_pressed(:char('q')) { ui.quit() }
  ui.canvas((edit frame) => {
    senses = app.race.player_senses(map.trail_ticks)
    map.draw_flight(edit frame, app.race, senses, app.helm.cruise, app.zoom)
  })
}

fn flying_keys(edit app: App) {
  if ui.is_pressed(:char(' ')) {
    if app.helm.has_released { app.helm.toggle_circle() } else { app.helm.release() }
  }

  if ui.is_pressed(:left) { app.helm.lean(-1) }
  if ui.is_pressed(:right) { app.helm.lean(1) }
  if ui.is_pressed(:up) { app.helm.change_cruise(1) }
  if ui.is_pressed(:down) { app.helm.change_cruise(-1) }
  if ui.is_pressed(:enter) { app.helm.go() }
}

fn clock_keys(edit app: App) {
  if not app.is_paused and ui.every("beat", app.pace.beat) { app.beat() }
  if ui.is_pressed(:char('p')) { app.is_paused = not app.is_paused }
  if ui.is_pressed(:char('z')) { app.next_zoom() }
  for index, key in "1234".char_list() {
    if ui.is_pressed(:char(key)) { app.pace = Pace.all[index] }
  }
}
