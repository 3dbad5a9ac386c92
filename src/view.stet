// What the screen shows, and what each key does.
import extra/term_ui as ui
import extra/tui { Frame, Run }
import ./analysis { Analysis }
import ./app { App, Pace }
import ./cards
import ./climbs { recent_climbs }
import ./commentary
import ./course_bar
import ./format
import ./glide { Glide, Route }
import ./glider
import ./helm
import ./hindsight
import ./hint
import ./instruments
import ./layout { run }
import ./map
import ./palette { range_color, white }
import ./race
import ./replay { Replay }
import ./report
import ./scope
import ./scoreboard
import ./sky

// This runs again after every key or timer, so change the state only inside a handler, such as
// `if ui.is_pressed(…)` or `if ui.every(…)`.
pub fn show(edit app: App) {
  claim before helm.Helm.release(_) { last ui.is_pressed(key) returned true and key == :char(' ') }
  claim never uses Replay.new except [App.beat]
  claim never uses race.Race.advance except [App.beat, App.take_over]

  // No key changes a real result, and practice ends only with a new race.
  claim if old app.real_result is not none {
    identical(app.real_result, old app.real_result)
      or (app.real_result is none and app.race.tick == 0)
  }

  if ui.is_pressed(:char('q')) { ui.quit() }
  if app.analysis is not none {
    analysis_keys(edit app)
  } else if app.replay is not none and ui.is_pressed(:char('a')) {
    app.open_analysis()
  } else if app.shows_card {
    card_keys(edit app)
  } else {
    clock_keys(edit app)
    if app.replay is none { flying_keys(edit app) } else { replay_keys(edit app) }
  }

  if app.analysis is some(analysis) { return analysis_screen(app, analysis) }

  // The results go over the last view from the cockpit, so as not to spoil the replay.
  if not app.shows_card and app.replay is some(replay) {
    replay_screen(app, replay)
  } else {
    cockpit(app)
  }

  if app.shows_card { card(app) }
}

fn card(app: App) {
  // Practice is never given a real race's verdict.
  claim if app.is_practice() { cards.verdict never called }

  (words, next) = if app.replay is some(replay) {
    (
      cards.results(app.race, replay.debrief, app.real_result),
      key_list([("Enter", "see the air you missed"), ("a", "analysis")]),
    )
  } else {
    (
      cards.briefing(app.race),
      key_list([("Enter", if app.race.tick == 0 { "take off" } else { "fly on" })]),
    )
  }

  keys = next + key_list([("r", "restart"), ("n", "next day"), ("q", "quit")])
  ui.overlay(
    :center,
    width: :fixed(cards.width),
    () => ui.column(style: palette.ink(palette.gray), () => {
      ui.panel("", () => rows(words + [[], keys]))
    }),
  )
}

fn cockpit(app: App) {
  // The live screen never works out the lift, and is handed only what the player may know.
  claim never uses sky.lift_among
  spec known = app.race.player_senses(map.trail_ticks)
  claim before map.draw_flight(_, _, told, seen) {
    identical(told, known) and identical(seen, app.race.rivals_in_sight())
  }

  claim before instruments.draw(_, told, climbs_told) {
    identical(told, known) and identical(climbs_told, recent_climbs(app.race.player))
  }

  claim before scope.draw(_, told) { identical(told, known) }
  claim before course_bar.line(told) { identical(told, known) }
  claim before hint.line(told) { identical(told, known) }

  // Whatever shows the range works it out for the real wind, the chosen speed and the altimeter.
  spec plane = app.race.player.glider
  spec glide = Glide { wind: app.race.sky.wind, airspeed: plane.airspeed, cruise: app.helm.cruise }
  spec legs_left = app.race.player.progress.legs_from(plane.position)
  claim before map.draw_range(_, range) {
    identical(range, glide.range(plane.position, known.altimeter))
  }

  // Along the course, and never for the disk, it also matters whether this is the last straight.
  spec is_last_straight = app.race.player.was_on_last_straight(app.race.player.ticks(), glide.wind)
  spec shown = if is_last_straight {
    Route.last_straight([legs_left[0]])
  } else {
    :with_turns(legs_left)
  }

  claim before Glide.spare_height(used, route, height) {
    identical(used, glide) and identical(route, shown) and identical(height, known.altimeter)
  }

  claim before Glide.distance_along(used, route, height) {
    identical(used, glide) and identical(route, shown) and identical(height, known.altimeter)
  }

  senses = app.race.player_senses(map.trail_ticks)
  rivals = app.race.rivals_in_sight()
  recent = recent_climbs(app.race.player)
  ui.canvas(height: :fixed(1), (edit frame) => {
    day = if app.is_practice() { "Practice  Day" } else { "Day" }
    title = " {day} {app.race.day}  {format.clock(app.race.player.ticks()).pad_start(5)}  "
    state = format.pace(app).pad_start(7) + " "
    bar = course_bar.line(senses, app.helm, frame.columns - title.char_count() - state.char_count())
    layout.clear(edit frame)
    frame.put_row(0, 0, [run(title, white)] + bar + [run(state, white)])
  })

  beside_map(
    (edit frame) => map.draw_flight(
      edit frame,
      app.race.sky.land,
      senses,
      rivals,
      app.helm.cruise,
      app.zoom,
    ),
    () => {
      ui.canvas(
        height: :fixed(instruments.row_count),
        (edit frame) => instruments.draw(edit frame, senses, recent, app.helm),
      )
      ui.canvas((edit frame) => scope.draw(edit frame, senses))
      rows(scoreboard.lines(app.race.standings()))
    },
  )

  if app.shows_card { return rows([[], []]) }
  rows([
    [run(hint.line(senses, app.helm), white)],
    key_list([
      ("←→", "bank"),
      ("Space", if app.helm.has_released { "circle" } else { "let go" }),
      ("Enter", "go"),
      ("↑↓", "speed"),
      ("z", "zoom"),
      ("1-4", "pace"),
      ("p", "pause"),
      ("?", "help"),
    ]),
  ])
}

fn replay_screen(app: App, replay: Replay) {
  // The air that's shown is the race's, at the replay's moment and the height that was flown then.
  spec then = F64(replay.tick) * 0.25
  spec height = F64(app.race.player.fix_at(replay.tick).glider.height) / 1000.0
  claim before sky.Sky.core_of(air, _, _, time) {
    identical(air, app.race.sky) and identical(time, then)
  }

  claim before hindsight.columns_over(_, _, at, _) { identical(at, height) }

  ui.canvas(
    height: :percent(17),
    (edit frame) => hindsight.draw_barogram(edit frame, app.race, replay),
  )
  beside_map(
    (edit frame) => hindsight.draw_map(edit frame, app.race, replay, app.zoom),
    () => {
      if app.is_practice() { rows([[run("Practice", white, true)]]) }
      ui.canvas(height: :fixed(1), (edit frame) => {
        layout.put_rows(edit frame, [[run(commentary.title(app, frame.columns - 1), white, true)]])
      })

      rows(commentary.readings(app.race, replay))
      ui.canvas((edit frame) => hindsight.draw_scope(edit frame, app.race, replay))
      rows(scoreboard.lines(app.race.standings()))
    },
  )

  rows([
    commentary.line(replay),
    hindsight_keys(replay),
    key_list([
      ("←→", "seek"),
      ("↑↓", "misses"),
      ("Space", "pause"),
      ("z", "zoom"),
      ("1-4", "pace"),
      ("Esc", "results"),
      ("q", "quit"),
    ]),
  ])
}

fn hindsight_keys(replay: Replay) -> List<Run> {
  var keys = key_list([("a", "analysis"), ("f", "fly from here")])
  if replay.advised_glide() is not none { keys.append(key_list([("g", "best glide ◆")])) }
  if replay.refusal is some(refusal) { keys.push(run(commentary.why_not(refusal), white, true)) }
  keys
}

fn analysis_screen(app: App, analysis: Analysis) {
  title = "Analysis of {if app.is_practice() { "practice on " } else { "" }}day {app.race.day}"
  ui.canvas((edit frame) => report.draw(edit frame, title, analysis))
  leaving = key_list([("Esc", "back"), ("q", "quit")])
  if analysis.climbs.is_empty() { return rows([leaving]) }
  rows([key_list([("↑↓", "choose a climb"), ("Enter", "see it in the replay")]) + leaving])
}

fn beside_map(draw_map: fn(edit Frame), side: fn()) {
  ui.with_size((columns, _) => ui.row(() => {
    ui.canvas(draw_map)
    ui.column(width: :fixed((columns * 3 / 10).clamp(28, 46)), side)
  }))
}

fn rows(lines: [List<Run>]) {
  ui.canvas(height: :fixed(lines.size), (edit frame) => layout.put_rows(edit frame, lines))
}

fn key_list(keys: [(Str, Str)]) -> List<Run> {
  keys.flat_map(((key, action)) => [run(key, range_color), run(" {action}  ")])
}

fn card_keys(edit app: App) {
  if ui.is_pressed(:enter) or ui.is_pressed(:escape) { app.shows_card = false }
  if ui.is_pressed(:char('r')) { app = App.new(app.race.day) }
  if ui.is_pressed(:char('n')) { app = App.new(app.race.day + 1) }
}

fn analysis_keys(edit app: App) {
  if ui.is_pressed(:escape) { app.analysis = none }
  edit analysis = app.analysis else return
  if ui.is_pressed(:up) { analysis.step(-1) }
  if ui.is_pressed(:down) { analysis.step(1) }
  if analysis.chosen_climb() is some(climb) and ui.is_pressed(:enter) {
    app.show_moment(climb.first)
  }
}

fn flying_keys(edit app: App) {
  if ui.is_pressed(:char(' ')) {
    if app.helm.has_released { app.helm.toggle_circle() } else { app.helm.release() }
  }

  if ui.is_pressed(:left) { app.helm.lean(-1) }
  if ui.is_pressed(:right) { app.helm.lean(1) }
  if ui.is_pressed(:up) { app.helm.change_cruise(1) }
  if ui.is_pressed(:down) { app.helm.change_cruise(-1) }
  if ui.is_pressed(:enter) { app.helm.go() }
}

fn replay_keys(edit app: App) {
  if ui.is_pressed(:char('f')) { app.take_over() }
  if ui.is_pressed(:char(' ')) { app.is_paused = not app.is_paused }
  edit replay = app.replay else return
  half_minute = 30 * glider.ticks_per_second
  if ui.is_pressed(:left) { replay.seek(-half_minute) }
  if ui.is_pressed(:right) { replay.seek(half_minute) }
  if ui.is_pressed(:up) {
    replay.to_previous_miss()
    app.is_paused = true
  }

  if ui.is_pressed(:down) {
    replay.to_next_miss()
    app.is_paused = true
  }

  if replay.advised_glide() is some(glide) and ui.is_pressed(:char('g')) {
    app.show_moment(glide.start)
  }
}

fn clock_keys(edit app: App) {
  if not app.is_paused and ui.every("beat", app.pace.beat) { app.beat() }
  if ui.is_pressed(:char('p')) { app.is_paused = not app.is_paused }
  if ui.is_pressed(:escape) or ui.is_pressed(:char('?')) { app.shows_card = true }
  if ui.is_pressed(:char('z')) { app.next_zoom() }
  for index, key in "1234".char_list() {
    if ui.is_pressed(:char(key)) { app.pace = Pace.all[index] }
  }
}
