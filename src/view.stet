// What the screen shows.
import extra/term_ui as ui
import extra/tui { Frame, Run }
import ./analysis { Analysis }
import ./app { App }
import ./cards
import ./climbs { recent_climbs }
import ./commentary
import ./course_bar
import ./format
import ./glide { Glide, Route }
import ./helm
import ./hindsight
import ./hint
import ./instruments
import ./keys { handle_keys }
import ./layout { run }
import ./map
import ./palette { range_color, white }
import ./race
import ./replay { Replay }
import ./report
import ./scope
import ./scoreboard
import ./sky

// This runs again after every key or timer, so change the state only inside a handler, such as
// `if ui.is_pressed(…)` or `if ui.every(…)`.
pub fn show(edit app: App) {
  claim before helm.Helm.release(_) { last ui.is_pressed(key) returned true and key == :char(' ') }
  claim never uses Replay.new except [App.beat]
  claim never uses race.Race.advance except [App.beat, App.take_over]

  // No key changes a real result, and practice ends only with a new race.
  claim if old app.real_result is not none {
    identical(app.real_result, old app.real_result)
      or (app.real_result is none and app.race.tick == 0)
  }

  handle_keys(edit app)
  if app.analysis is some(analysis) { return analysis_screen(app, analysis) }

  // The results go over the last view from the cockpit, so as not to spoil the replay.
  if not app.shows_card and app.replay is some(replay) {
    replay_screen(app, replay)
  } else {
    cockpit(app)
  }

  if app.shows_card { card(app) }
}

fn card(app: App) {
  // Practice is never given a real race's verdict.
  claim if app.is_practice() { cards.verdict never called }

  (words, next) = if app.replay is some(replay) {
    (
      cards.results(app.race, replay.debrief, app.real_result),
      key_list([("Enter", "see the air you missed"), ("a", "analysis")]),
    )
  } else {
    (
      cards.briefing(app.race),
      key_list([("Enter", if app.race.tick == 0 { "take off" } else { "fly on" })]),
    )
  }

  keys = next + key_list([("r", "restart"), ("n", "next day"), ("q", "quit")])
  ui.overlay(
    :center,
    width: :fixed(cards.width),
    () => ui.column(style: palette.ink(palette.gray), () => {
      ui.panel("", () => rows(words + [[], keys]))
    }),
  )
}

fn cockpit(app: App) {
  // The live screen never works out the lift, and is handed only what the player may know.
  claim never uses sky.lift_among
  spec known = app.race.player_senses(map.trail_ticks)
  claim before map.draw_flight(_, _, told, seen) {
    identical(told, known) and identical(seen, app.race.rivals_in_sight())
  }

  claim before instruments.draw(_, told, climbs_told) {
    identical(told, known) and identical(climbs_told, recent_climbs(app.race.player))
  }

  claim before scope.draw(_, told) { identical(told, known) }
  claim before course_bar.line(told) { identical(told, known) }
  claim before hint.line(told) { identical(told, known) }

  // Whatever shows the range works it out for the real wind, the chosen speed and the altimeter.
  spec plane = app.race.player.glider
  spec glide = Glide { wind: app.race.sky.wind, airspeed: plane.airspeed, cruise: app.helm.cruise }
  spec legs_left = app.race.player.progress.legs_from(plane.position)
  claim before map.draw_range(_, range) {
    identical(range, glide.range(plane.position, known.altimeter))
  }

  // Along the course, and never for the disk, it also matters whether this is the last straight.
  spec is_last_straight = app.race.player.was_on_last_straight(app.race.player.ticks(), glide.wind)
  spec shown = if is_last_straight {
    Route.last_straight([legs_left[0]])
  } else {
    :with_turns(legs_left)
  }

  claim before Glide.spare_height(used, route, height) {
    identical(used, glide) and identical(route, shown) and identical(height, known.altimeter)
  }

  claim before Glide.distance_along(used, route, height) {
    identical(used, glide) and identical(route, shown) and identical(height, known.altimeter)
  }

  senses = app.race.player_senses(map.trail_ticks)
  rivals = app.race.rivals_in_sight()
  recent = recent_climbs(app.race.player)
  ui.canvas(height: :fixed(1), (edit frame) => {
    day = if app.is_practice() { "Practice  Day" } else { "Day" }
    title = " {day} {app.race.day}  {format.clock(app.race.player.ticks()).pad_start(5)}  "
    state = format.pace(app).pad_start(7) + " "
    bar = course_bar.line(senses, app.helm, frame.columns - title.char_count() - state.char_count())
    layout.clear(edit frame)
    frame.put_row(0, 0, [run(title, white)] + bar + [run(state, white)])
  })

  beside_map(
    (edit frame) => map.draw_flight(
      edit frame,
      app.race.sky.land,
      senses,
      rivals,
      app.helm.cruise,
      app.zoom,
    ),
    () => {
      ui.canvas(
        height: :fixed(instruments.row_count),
        (edit frame) => instruments.draw(edit frame, senses, recent, app.helm),
      )
      ui.canvas((edit frame) => scope.draw(edit frame, senses))
      rows(scoreboard.lines(app.race.standings()))
    },
  )

  if app.shows_card { return rows([[], []]) }
  rows([
    [run(hint.line(senses, app.helm), white)],
    key_list([
      ("←→", "bank"),
      ("Space", if app.helm.has_released { "circle" } else { "let go" }),
      ("Enter", "go"),
      ("↑↓", "speed"),
      ("z", "zoom"),
      ("1-4", "pace"),
      ("p", "pause"),
      ("?", "help"),
    ]),
  ])
}

fn replay_screen(app: App, replay: Replay) {
  // The air that's shown is the race's, at the replay's moment and the height that was flown then.
  spec then = F64(replay.tick) * 0.25
  spec height = F64(app.race.player.fix_at(replay.tick).glider.height) / 1000.0
  claim before sky.Sky.core_of(air, _, _, time) {
    identical(air, app.race.sky) and identical(time, then)
  }

  claim before hindsight.columns_over(_, _, at, _) { identical(at, height) }

  ui.canvas(
    height: :percent(17),
    (edit frame) => hindsight.draw_barogram(edit frame, app.race, replay),
  )
  beside_map(
    (edit frame) => hindsight.draw_map(edit frame, app.race, replay, app.zoom),
    () => {
      if app.is_practice() { rows([[run("Practice", white, true)]]) }
      ui.canvas(height: :fixed(1), (edit frame) => {
        layout.put_rows(edit frame, [[run(commentary.title(app, frame.columns - 1), white, true)]])
      })

      rows(commentary.readings(app.race, replay))
      ui.canvas((edit frame) => hindsight.draw_scope(edit frame, app.race, replay))
      rows(scoreboard.lines(app.race.standings()))
    },
  )

  rows([
    commentary.line(replay),
    hindsight_keys(replay),
    key_list([
      ("←→", "seek"),
      ("↑↓", "misses"),
      ("Space", "pause"),
      ("z", "zoom"),
      ("1-4", "pace"),
      ("Esc", "results"),
      ("q", "quit"),
    ]),
  ])
}

fn hindsight_keys(replay: Replay) -> List<Run> {
  var keys = key_list([("a", "analysis"), ("f", "fly from here")])
  if replay.advised_glide() is not none { keys.append(key_list([("g", "best glide ◆")])) }
  if replay.refusal is some(refusal) { keys.push(run(commentary.why_not(refusal), white, true)) }
  keys
}

fn analysis_screen(app: App, analysis: Analysis) {
  title = "Analysis of {if app.is_practice() { "practice on " } else { "" }}day {app.race.day}"
  ui.canvas((edit frame) => report.draw(edit frame, title, analysis))
  leaving = key_list([("Esc", "back"), ("q", "quit")])
  if analysis.climbs.is_empty() { return rows([leaving]) }
  rows([key_list([("↑↓", "choose a climb"), ("Enter", "see it in the replay")]) + leaving])
}

fn beside_map(draw_map: fn(edit Frame), side: fn()) {
  ui.with_size((columns, _) => ui.row(() => {
    ui.canvas(draw_map)
    ui.column(width: :fixed((columns * 3 / 10).clamp(28, 46)), side)
  }))
}

fn rows(lines: [List<Run>]) {
  ui.canvas(height: :fixed(lines.size), (edit frame) => layout.put_rows(edit frame, lines))
}

fn key_list(keys: [(Str, Str)]) -> List<Run> {
  keys.flat_map(((key, action)) => [run(key, range_color), run(" {action}  ")])
}
