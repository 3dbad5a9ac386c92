// The replay's screen, which sets out the pictures of hindsight and the words of commentary.
import extra/term_ui as ui
import extra/tui { Run }
import ./app { App }
import ./commentary
import ./hindsight
import ./layout { beside_map, key_list, put_rows, rows, run }
import ./palette { white }
import ./replay { Replay }
import ./scoreboard
import ./sky

pub fn show(app: App, replay: Replay) {
  // The air that's shown is the race's, at the replay's moment and the height that was flown then.
  spec then = F64(replay.tick) * 0.25
  spec height = F64(app.race.player.fix_at(replay.tick).glider.height) / 1000.0
  claim before sky.Sky.core_of(air, _, _, time) {
    identical(air, app.race.sky) and identical(time, then)
  }

  claim before hindsight.columns_over(_, _, at, _) { identical(at, height) }

  ui.canvas(
    height: :percent(17),
    (edit frame) => hindsight.draw_barogram(edit frame, app.race, replay),
  )
  beside_map(
    (edit frame) => hindsight.draw_map(edit frame, app.race, replay, app.zoom),
    () => side_panel(app, replay),
  )
  rows([commentary.line(replay), review_keys(replay), playback_keys()])
}

fn side_panel(app: App, replay: Replay) {
  if app.is_practice() { rows([[run("Practice", white, true)]]) }
  ui.canvas(height: :fixed(1), (edit frame) => {
    put_rows(edit frame, [[run(commentary.title(app, frame.columns - 1), white, true)]])
  })

  rows(commentary.readings(app.race, replay))
  ui.canvas((edit frame) => hindsight.draw_scope(edit frame, app.race, replay))
  rows(scoreboard.lines(app.race.standings()))
}

fn review_keys(replay: Replay) -> List<Run> {
  var keys = key_list([("a", "analysis"), ("f", "fly from here")])
  if replay.advised_glide() is not none { keys.append(key_list([("g", "best glide ◆")])) }
  if replay.refusal is some(refusal) { keys.push(run(commentary.why_not(refusal), white, true)) }
  keys
}

fn playback_keys() -> List<Run> {
  key_list([
    ("←→", "seek"),
    ("↑↓", "misses"),
    ("Space", "pause"),
    ("z", "zoom"),
    ("1-4", "pace"),
    ("Esc", "results"),
    ("q", "quit"),
  ])
}
