// The live screen. It shows only what the player may know.
import extra/term_ui as ui
import extra/tui { Run }
import ./app { App }
import ./climbs { RecentClimbs, recent_climbs }
import ./course_bar
import ./format
import ./glide { Glide, Route }
import ./helm { Helm }
import ./hint
import ./instruments
import ./layout { beside_map, clear, key_list, rows, run }
import ./map
import ./palette { white }
import ./scope
import ./scoreboard
import ./senses { Senses }
import ./sky

pub fn show(app: App) {
  // The live screen never works out the lift, and is handed only what the player may know.
  claim never uses sky.lift_among
  spec known = app.race.player_senses(map.trail_ticks)
  claim before map.draw_flight(_, _, told, seen) {
    identical(told, known) and identical(seen, app.race.rivals_in_sight())
  }

  claim before instruments.draw(_, told, climbs_told) {
    identical(told, known) and identical(climbs_told, recent_climbs(app.race.player))
  }

  claim before scope.draw(_, told) { identical(told, known) }
  claim before course_bar.line(told) { identical(told, known) }
  claim before hint.line(told) { identical(told, known) }

  // Whatever shows the range works it out for the real wind, the chosen speed and the altimeter.
  claim before map.draw_range(_, range) {
    identical(range, real_glide(app).range(app.race.player.glider.position, known.altimeter))
  }

  claim before Glide.spare_height(used, route, height) {
    is_real_way_home(app, used, route) and identical(height, known.altimeter)
  }

  claim before Glide.distance_along(used, route, height) {
    is_real_way_home(app, used, route) and identical(height, known.altimeter)
  }

  senses = app.race.player_senses(map.trail_ticks)
  rivals = app.race.rivals_in_sight()
  recent = recent_climbs(app.race.player)
  (land, cruise) = (app.race.sky.land, app.helm.cruise)
  top_row(app, senses)
  beside_map(
    (edit frame) => map.draw_flight(edit frame, land, senses, rivals, cruise, app.zoom),
    () => side_panel(app, senses, recent),
  )

  if app.shows_card { return rows([[], []]) }
  rows([[run(hint.line(senses, app.helm), white)], flying_keys(app.helm)])
}

spec fn real_glide(app: App) -> Glide {
  Glide {
    wind: app.race.sky.wind,
    airspeed: app.race.player.glider.airspeed,
    cruise: app.helm.cruise,
  }
}

// The real glide, over the rest of the course. It allows for turns, except on the last straight.
spec fn is_real_way_home(app: App, glide: Glide, route: Route) -> Bool {
  flight = app.race.player
  legs = flight.progress.legs_from(flight.glider.position)
  identical(glide, real_glide(app))
    and if flight.was_on_last_straight(flight.ticks(), app.race.sky.wind) {
      legs.size == 1 and identical(route, :last_straight([legs[0]]))
    } else {
      identical(route, :with_turns(legs))
    }
}

// The day, the clock, the course and the pace.
fn top_row(app: App, senses: Senses) {
  ui.canvas(height: :fixed(1), (edit frame) => {
    day = if app.is_practice() { "Practice  Day" } else { "Day" }
    title = " {day} {app.race.day}  {format.clock(app.race.player.ticks()).pad_start(5)}  "
    state = format.pace(app).pad_start(7) + " "
    bar = course_bar.line(senses, app.helm, frame.columns - title.char_count() - state.char_count())
    clear(edit frame)
    frame.put_row(0, 0, [run(title, white)] + bar + [run(state, white)])
  })
}

fn side_panel(app: App, senses: Senses, recent: RecentClimbs) {
  ui.canvas(
    height: :fixed(instruments.row_count),
    (edit frame) => instruments.draw(edit frame, senses, recent, app.helm),
  )
  ui.canvas((edit frame) => scope.draw(edit frame, senses))
  rows(scoreboard.lines(app.race.standings()))
}

fn flying_keys(helm: Helm) -> List<Run> {
  key_list([
    ("←→", "bank"),
    ("Space", if helm.has_released { "circle" } else { "let go" }),
    ("Enter", "go"),
    ("↑↓", "speed"),
    ("z", "zoom"),
    ("1-4", "pace"),
    ("p", "pause"),
    ("?", "help"),
  ])
}
