// Helpers for tests that read what the whole screen shows, cell by cell.
import extra/term_ui as ui
import extra/tui { Color, Frame, Style }
import ./app { App }
import ./geometry { Vec }
import ./land { Land }
import ./map
import ./picture { Picture, Rgb }
import ./view

pub data Cell { char: Char, style: Style }

// The rows of a screen that's 80 wide.
pub fn screen_of(take app: App, rows: Int = 24) -> List<List<Cell>> {
  var session = ui.Session.new((80, rows))
  cells_of(session.render((edit provider) => with ui.View = edit provider { view.show(edit app) }))
}

pub fn cells_of(frame: Frame) -> List<List<Cell>> {
  frame.runs().map(row => row.flat_map(run => {
    run.text.char_list().map(char => Cell { char, style: run.style })
  }))
}

// The map's part of the live screen.
pub fn map_of(screen: [List<Cell>]) -> List<List<Cell>> { screen[1..22].map(row => copy row[..52]) }

// A pixel is half a cell. It has no color if dots or a label cover the cell.
pub data Pixel { place: Vec, ground: Rgb, shown: Color?, cell: Cell }

// Says where each pixel of these cells is, given a blank picture with the same framing.
pub fn pixels_of(cells: [List<Cell>], take picture: Picture, land: Land) -> List<Pixel> {
  var pixels = List<Pixel>()
  map.draw_ground(edit picture, land)
  picture.paint((place, ground) => {
    (y, x) = (pixels.size / cells[0].size, pixels.size % cells[0].size)
    cell = cells[y / 2][x]
    shown: Color? = match cell.char {
      '▀' if y % 2 == 0 => cell.style.color
      '▀' | ' ' if not cell.style.bold => cell.style.background  // A label's spaces are bold.
      else => none
    }

    pixels.push(Pixel { place, ground, shown, cell })
    ground
  })

  pixels
}

pub fn Cell.has_dots_of(self, color: Rgb) -> Bool {
  @char is '⠁'..='⣿' and @style.color == color.color()
}

pub fn text_of(screen: [List<Cell>]) -> Text {
  screen.map(row => row.map(cell => "{cell.char}").join("")).join("\n")
}
