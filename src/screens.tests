// Helpers for tests that read what the whole screen shows, cell by cell.
import extra/term_ui as ui
import extra/tui { Color, Frame, Style }
import ./app { App }
import ./view

pub data Cell { char: Char, style: Style }

// The rows of an 80 by 24 screen.
pub fn screen_of(take app: App) -> List<List<Cell>> {
  var session = ui.Session.new((80, 24))
  cells_of(session.render((edit provider) => with ui.View = edit provider { view.show(edit app) }))
}

pub fn cells_of(frame: Frame) -> List<List<Cell>> {
  frame.runs().map(row => row.flat_map(run => {
    run.text.char_list().map(char => Cell { char, style: run.style })
  }))
}
