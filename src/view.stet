// What the screen shows.
import extra/term_ui as ui
import ./app { App }
import ./cards
import ./climbs { recent_climbs }
import ./course_bar
import ./format
import ./glide { Glide, Route }
import ./helm
import ./hint
import ./instruments
import ./keys { handle_keys }
import ./layout { beside_map, key_list, rows, run }
import ./map
import ./palette { white }
import ./race
import ./replay { Replay }
import ./replay_screen
import ./report
import ./scope
import ./scoreboard
import ./sky

// This runs again after every key or timer, so change the state only inside a handler, such as
// `if ui.is_pressed(…)` or `if ui.every(…)`.
pub fn show(edit app: App) {
  claim before helm.Helm.release(_) { last ui.is_pressed(key) returned true and key == :char(' ') }
  claim never uses Replay.new except [App.beat]
  claim never uses race.Race.advance except [App.beat, App.take_over]

  // No key changes a real result, and practice ends only with a new race.
  claim if old app.real_result is not none {
    identical(app.real_result, old app.real_result)
      or (app.real_result is none and app.race.tick == 0)
  }

  handle_keys(edit app)
  if app.analysis is some(analysis) { return report.show(app, analysis) }

  // The results go over the last view from the cockpit, so as not to spoil the replay.
  if not app.shows_card and app.replay is some(replay) {
    replay_screen.show(app, replay)
  } else {
    cockpit(app)
  }

  if app.shows_card { cards.show(app) }
}

fn cockpit(app: App) {
  // The live screen never works out the lift, and is handed only what the player may know.
  claim never uses sky.lift_among
  spec known = app.race.player_senses(map.trail_ticks)
  claim before map.draw_flight(_, _, told, seen) {
    identical(told, known) and identical(seen, app.race.rivals_in_sight())
  }

  claim before instruments.draw(_, told, climbs_told) {
    identical(told, known) and identical(climbs_told, recent_climbs(app.race.player))
  }

  claim before scope.draw(_, told) { identical(told, known) }
  claim before course_bar.line(told) { identical(told, known) }
  claim before hint.line(told) { identical(told, known) }

  // Whatever shows the range works it out for the real wind, the chosen speed and the altimeter.
  spec plane = app.race.player.glider
  spec glide = Glide { wind: app.race.sky.wind, airspeed: plane.airspeed, cruise: app.helm.cruise }
  spec legs_left = app.race.player.progress.legs_from(plane.position)
  claim before map.draw_range(_, range) {
    identical(range, glide.range(plane.position, known.altimeter))
  }

  // Along the course, and never for the disk, it also matters whether this is the last straight.
  spec is_last_straight = app.race.player.was_on_last_straight(app.race.player.ticks(), glide.wind)
  spec shown = if is_last_straight {
    Route.last_straight([legs_left[0]])
  } else {
    :with_turns(legs_left)
  }

  claim before Glide.spare_height(used, route, height) {
    identical(used, glide) and identical(route, shown) and identical(height, known.altimeter)
  }

  claim before Glide.distance_along(used, route, height) {
    identical(used, glide) and identical(route, shown) and identical(height, known.altimeter)
  }

  senses = app.race.player_senses(map.trail_ticks)
  rivals = app.race.rivals_in_sight()
  recent = recent_climbs(app.race.player)
  ui.canvas(height: :fixed(1), (edit frame) => {
    day = if app.is_practice() { "Practice  Day" } else { "Day" }
    title = " {day} {app.race.day}  {format.clock(app.race.player.ticks()).pad_start(5)}  "
    state = format.pace(app).pad_start(7) + " "
    bar = course_bar.line(senses, app.helm, frame.columns - title.char_count() - state.char_count())
    layout.clear(edit frame)
    frame.put_row(0, 0, [run(title, white)] + bar + [run(state, white)])
  })

  beside_map(
    (edit frame) => map.draw_flight(
      edit frame,
      app.race.sky.land,
      senses,
      rivals,
      app.helm.cruise,
      app.zoom,
    ),
    () => {
      ui.canvas(
        height: :fixed(instruments.row_count),
        (edit frame) => instruments.draw(edit frame, senses, recent, app.helm),
      )
      ui.canvas((edit frame) => scope.draw(edit frame, senses))
      rows(scoreboard.lines(app.race.standings()))
    },
  )

  if app.shows_card { return rows([[], []]) }
  rows([
    [run(hint.line(senses, app.helm), white)],
    key_list([
      ("←→", "bank"),
      ("Space", if app.helm.has_released { "circle" } else { "let go" }),
      ("Enter", "go"),
      ("↑↓", "speed"),
      ("z", "zoom"),
      ("1-4", "pace"),
      ("p", "pause"),
      ("?", "help"),
    ]),
  ])
}
