// The cards that are shown over the cockpit: the briefing, and after a flight the results.
import extra/term_ui as ui
import extra/tui { Run }
import ./app { App }
import ./climbs { average_rate, total_ticks }
import ./debrief { Debrief }
import ./format
import ./geometry { whole }
import ./layout { key_list, rows, run }
import ./palette { climb_color, course_color, gray, range_color, white }
import ./picture { rgb }
import ./race { Placing, Race }
import ./scoreboard

const width = 74

pub fn show(app: App) {
  // Practice is never given a real race's verdict.
  claim if app.is_practice() { verdict never called }

  (words, next) = if app.replay is some(replay) {
    (
      results(app.race, replay.debrief, app.real_result),
      key_list([("Enter", "see the air you missed"), ("a", "analysis")]),
    )
  } else {
    (
      briefing(app.race),
      key_list([("Enter", if app.race.tick == 0 { "take off" } else { "fly on" })]),
    )
  }

  keys = next + key_list([("r", "restart"), ("n", "next day"), ("q", "quit")])
  ui.overlay(
    :center,
    width: :fixed(width),
    () => ui.column(style: palette.ink(palette.gray), () => {
      ui.panel("", () => rows(words + [[], keys]))
    }),
  )
}

fn briefing(race: Race) -> List<List<Run>> {
  length = format.kilometers(race.player.progress.course.length())
  [
    [run("FINDING THE RISING AIR", white, true), run("   day {race.day}, {length}")],
    [],
    [
      run("Round points ", white),
      run("1, 2, 3", course_color),
      run(" in order, and be first ", white),
      run("Home", course_color),
      run(". A tug takes you up.", white),
    ],
    [run("Once you let go, you can only climb by circling in air you can't see.", white)],
    [],
    [run("███  ", white), run("Young cloud: lift, upwind of it. The lower you are, the farther.")],
    [run("███  ", rgb(130, 136, 148)), run("Older cloud: its lift is dying from the ground up.")],
    [
      run("v^v  ", palette.bird_color),
      run("Birds: they circle in lift. So do your rivals, mostly."),
    ],
    color_key() + [run(" Your trail, from sink to lift. The gauge is 2½ seconds late.")],
    [run("···  ", range_color), run("Your gliding range, if you find no more lift.")],
    [],
    key_line("Space", "let go; then circle, or level out to move the circle"),
    key_line("← →", "bank a step left or right; the bank stays until you change it"),
    key_line("Enter", "stop climbing and go for the next point"),
    key_line("↑ ↓", "cruising speed: faster sinks much faster"),
    key_line("z 1-4 p", "zoom, pace of time, pause"),
  ]
}

fn color_key() -> List<Run> {
  [-2.5, 0.5, 1.5, 3.5].map(climb => run("█", climb_color(climb)))
}

fn key_line(keys: Str, action: Str) -> List<Run> {
  [run(keys.pad_end(9), range_color), run(action)]
}

// After practice, `real_result` is that of the race itself.
pub fn results(race: Race, debrief: Debrief, real_result: Placing?) -> List<List<Run>> {
  heading = if real_result is some(real) {
    practice_heading(real)
  } else {
    [[run(verdict(race.placing()), white, true)]]
  }

  heading + [[]] + scoreboard.lines(race.standings()) + [
    [],
    [run("You let go at {whole(debrief.release_height)} m, and {circling(debrief)}.")],
    [run(misses(debrief), white)],
    [run(format.best_glide(debrief.advice), white)],
  ]
}

fn verdict(placing: Placing) -> Text {
  if placing.outcome is not :finished(_) { return "You landed before the finish." }
  ["You won the day!", "You came second.", "You came third.", "You made it home."][placing.place]
}

fn practice_heading(real: Placing) -> List<List<Run>> {
  place = ["first", "second", "third", "fourth"][real.place]
  [
    [run("That was practice, and doesn't count.", white, true)],
    [run("Your real result: {place}, {format.outcome(real.outcome)}.", white)],
  ]
}

fn circling(debrief: Debrief) -> Text {
  rate = average_rate(debrief.climbs) else return "never stopped to climb"
  "circled for {format.clock(total_ticks(debrief.climbs))} at {format.rate(rate)} m/s"
}

fn misses(debrief: Debrief) -> Text {
  best = debrief.misses.max_by(miss => miss.climb)
    else return "You passed no good thermal without using it."
  count = debrief.misses.size.with_noun("good thermal", "good thermals")
  "You passed {count}, worth up to {format.rate(best.climb)} m/s."
}
