// The screen of the analysis, with its words and tables.
import extra/term_ui as ui
import extra/tui { Frame, Run }
import ./analysis { Analysis, Gap, Row, gap_in }
import ./app { App }
import ./climbs { Climb, average_rate }
import ./format
import ./geometry { whole }
import ./layout { key_list, put_rows, rows, run }
import ./palette { climb_color, gray, range_color, white }

const pilot_titles = ["Release", "   Tow", "Climbing", "Gliding", "Climbs", "Rate", " Clock"]
const climb_titles = [" Start", "Length", "Height in", "Height out", "Rate"]

pub fn show(app: App, analysis: Analysis) {
  title = "Analysis of {if app.is_practice() { "practice on " } else { "" }}day {app.race.day}"
  ui.canvas((edit frame) => draw(edit frame, title, analysis))
  leaving = key_list([("Esc", "back"), ("q", "quit")])
  if analysis.climbs.is_empty() { return rows([leaving]) }
  rows([key_list([("↑↓", "choose a climb"), ("Enter", "see it in the replay")]) + leaving])
}

fn draw(edit frame: Frame, title: Str, analysis: Analysis) {
  var lines: List<List<Run>> = [[run(title, white, true)], []]
  lines.push([run(" ".repeat(7) + columns(pilot_titles, pilot_titles))])
  for index, row in analysis.rows { lines.push(pilot_line(index + 1, row)) }
  lines.push([])
  if gap_in(analysis.rows) is some(gap) { lines.append(gap_lines(gap, frame.columns - 1)) }
  lines.push([run(format.best_glide(analysis.advice), white)])
  lines.push([])
  lines.append(climb_lines(analysis, frame.rows - lines.size))
  put_rows(edit frame, lines)
}

// Sets each cell to the right, under its title.
fn columns(titles: [Str], cells: [Str]) -> Text {
  List.filled_by(cells.size, index => " " + cells[index].pad_start(titles[index].size + 1)).join("")
}

fn meters(height: F64) -> Text { "{whole(height)} m" }

fn pilot_line(place: Int, row: Row) -> List<Run> {
  (rival, outcome) = (row.standing.rival, row.standing.outcome)
  cells = columns(pilot_titles, [
    meters(row.release_height),
    format.minutes(row.times.tow),
    format.minutes(row.times.climbing),
    format.minutes(row.times.gliding),
    "{row.climbs.size}",
    average_rate(row.climbs).map(rate => format.rate(rate)) else "-",
    format.minutes(row.times.total()),
  ])

  ending = if outcome is :landed(left) { "{format.kilometers(left)} out" } else { "home" }
  [
    run("{place} "),
    run(format.pilot_name(rival).pad_end(5), palette.pilot_color(rival), rival is none),
    run("{cells} {ending}", if rival is none { white } else { gray }),
  ]
}

// This is one line, unless times of ten minutes or more make it too long.
fn gap_lines(gap: Gap, width: Int) -> List<List<Run>> {
  seconds = gap.lost.total()
  side = if seconds < 0 { "ahead of" } else if seconds > 0 { "behind" } else { "from" }
  total = "{format.minutes(seconds.abs())} {side} {gap.rival.title}: "
  parts = [
    "tow {lost_or_gained(gap.lost.tow)}",
    "climbing {lost_or_gained(gap.lost.climbing)}",
    "gliding {lost_or_gained(gap.lost.gliding)}",
  ].join(", ")
  if total.size + parts.size <= width { return [[run(total + parts, white)]] }
  [[run(total, white)], [run(parts, white)]]
}

fn lost_or_gained(lost: Int) -> Text {
  "{if lost < 0 { "gained" } else { "lost" }} {format.minutes(lost.abs())}"
}

// A list that's longer than `height` scrolls, to keep the chosen climb near its middle.
fn climb_lines(analysis: Analysis, height: Int) -> List<List<Run>> {
  count = analysis.climbs.size
  if count == 0 { return [[run("You made no climbs.", white)]] }
  shown = (height - 2).clamp(1, count)
  first = (analysis.chosen - shown / 2).clamp(0, count - shown)
  var lines: List<List<Run>> = [
    [run("Your climbs", white, true), run("  {analysis.chosen + 1} of {count}")],
    [run(" " + columns(climb_titles, climb_titles))],
  ]

  for index in first..first + shown {
    lines.push(climb_line(analysis.climbs[index], index == analysis.chosen))
  }

  lines
}

fn climb_line(climb: Climb, is_chosen: Bool) -> List<Run> {
  cells = columns(climb_titles, [
    format.clock(climb.first),
    format.clock(climb.ticks()),
    meters(climb.height_in),
    meters(climb.height_out),
  ])

  [
    run(if is_chosen { "▶" } else { " " }, range_color),
    run(cells, if is_chosen { white } else { gray }, is_chosen),
    run("  {format.rate(climb.rate())} m/s", climb_color(climb.rate()), is_chosen),
  ]
}
