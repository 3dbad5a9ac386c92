// Colored text, and the ways of setting it out that the screens share.
import extra/tui { Frame, Run }
import ./palette { gray, ink }
import ./picture { Rgb }

pub fn run(text: Str, color: Rgb = gray, bold: Bool = false) -> Run {
  Run { text, style: ink(color, bold) }
}

pub fn clear(edit frame: Frame) {
  for row in 0..frame.rows { frame.put(0, row, " ".repeat(frame.columns), ink(gray)) }
}

pub fn put_rows(edit frame: Frame, rows: [List<Run>]) {
  clear(edit frame)
  for index, runs in rows { frame.put_row(1, index, runs) }
}
