// Colored text, and the ways of setting it out that the screens share.
import extra/term_ui as ui
import extra/tui { Frame, Run }
import ./palette { gray, ink, range_color }
import ./picture { Rgb }

pub fn run(text: Str, color: Rgb = gray, bold: Bool = false) -> Run {
  Run { text, style: ink(color, bold) }
}

pub fn clear(edit frame: Frame) {
  for row in 0..frame.rows { frame.put(0, row, " ".repeat(frame.columns), ink(gray)) }
}

pub fn put_rows(edit frame: Frame, rows: [List<Run>]) {
  clear(edit frame)
  for index, runs in rows { frame.put_row(1, index, runs) }
}

// These lines, in a space that's just as tall.
pub fn rows(lines: [List<Run>]) {
  ui.canvas(height: :fixed(lines.size), (edit frame) => put_rows(edit frame, lines))
}

pub fn key_list(keys: [(Str, Str)]) -> List<Run> {
  keys.flat_map(((key, action)) => [run(key, range_color), run(" {action}  ")])
}

pub fn beside_map(draw_map: fn(edit Frame), side: fn()) {
  ui.with_size((columns, _) => ui.row(() => {
    ui.canvas(draw_map)
    ui.column(width: :fixed((columns * 3 / 10).clamp(28, 46)), side)
  }))
}
