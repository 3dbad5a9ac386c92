// The whole view: it handles the keys, and then chooses the screen to show.
import extra/term_ui as ui
import ./app { App }
import ./cards
import ./cockpit
import ./helm
import ./keys { handle_keys }
import ./race
import ./replay { Replay }
import ./replay_screen
import ./report

// This runs again after every key or timer, so change the state only inside a handler, such as
// `if ui.is_pressed(…)` or `if ui.every(…)`.
pub fn show(edit app: App) {
  claim before helm.Helm.release(_) { last ui.is_pressed(key) returned true and key == :char(' ') }
  claim never uses Replay.new except [App.beat]
  claim never uses race.Race.advance except [App.beat, App.take_over]

  // No key changes a real result, and practice ends only with a new race.
  claim if old app.real_result is not none {
    identical(app.real_result, old app.real_result)
      or (app.real_result is none and app.race.tick == 0)
  }

  handle_keys(edit app)
  if app.analysis is some(analysis) { return report.show(app, analysis) }

  // The results go over the last view from the cockpit, so as not to spoil the replay.
  if not app.shows_card and app.replay is some(replay) {
    replay_screen.show(app, replay)
  } else {
    cockpit.show(app)
  }

  if app.shows_card { cards.show(app) }
}
