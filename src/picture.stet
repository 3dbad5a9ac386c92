// A piece of the world, drawn in terminal cells. Each cell has two square pixels, one above the
// other, for areas. It also has eight braille dots for lines, and labels go on top of both.
import math { tau }
import extra/tui { Color, Frame, Style }
import ./geometry { Vec, along, distance, vec, whole }

// Each part runs from 0 to 255.
pub data Rgb { red: F64, green: F64, blue: F64 }

pub Rgb is vector

pub fn rgb(red: Int, green: Int, blue: Int) -> Rgb {
  Rgb { red: F64(red), green: F64(green), blue: F64(blue) }
}

pub fn Rgb.mix(self, other: Rgb, share: F64) -> Rgb {
  self + (other - self) * share.clamp(0.0, 1.0)
}

// The steps are coarse, so that a slow change doesn't send the terminal new colors in every frame.
pub fn Rgb.color(self) -> Color { :rgb(channel(@red), channel(@green), channel(@blue)) }

fn channel(level: F64) -> u8 { u8((level / 5.0 + 0.5).to_int_clamped(0, 51) * 5) }

data Dots { bits: u8 = 0, color: Rgb = rgb(0, 0, 0) }
data Label { column: Int, row: Int, text: Text, color: Rgb, fill: Rgb? }

pub type Picture {
  columns: Size,
  rows: Size,
  pub readonly center: Vec,
  pub readonly pixel_side: F64,  // in meters
  pixels: List<Rgb>,
  dots: List<Dots>,
  labels: List<Label> = [],
}

// A blank picture that fills the frame, and shows at least `span` meters each way.
pub fn Picture.new(frame: Frame, center: Vec, span: F64) -> Picture {
  pixel_side = span / F64(max(min(frame.columns, frame.rows * 2), 1))
  Picture {
    columns: frame.columns,
    rows: frame.rows,
    // Moving by whole cells keeps the ground from shimmering.
    center: vec(snap(center.x, pixel_side), snap(center.y, 2.0 * pixel_side)),
    pixel_side,
    pixels: List.filled(frame.columns * frame.rows * 2, rgb(0, 0, 0)),
    dots: List.filled(frame.columns * frame.rows, Dots {}),
  }
}

fn snap(meters: F64, step: F64) -> F64 { (meters / step).round() * step }

// From the center to the northeast corner.
pub fn Picture.to_corner(self) -> Vec { vec(F64(@columns) / 2.0, F64(@rows)) * @pixel_side }

// How far the corners are from the center.
pub fn Picture.reach(self) -> F64 { distance(@center, @place_at(0.0, 0.0)) }

fn Picture.place_at(self, x: F64, y: F64) -> Vec {
  @center + vec(x - F64(@columns) / 2.0, F64(@rows) - y) * @pixel_side
}

// How many pixels a place is from the left, and from the top.
fn Picture.pixel_of(self, place: Vec) -> Vec {
  offset = (place - @center) / @pixel_side
  vec(F64(@columns) / 2.0 + offset.x, F64(@rows) - offset.y)
}

// The first and last pixel each way.
data Bounds { left: Int, right: Int, top: Int, bottom: Int }

// The part of the picture that a circle could touch. Its middle and radius are in pixels.
fn Picture.bounds_around(self, middle: Vec, radius: F64) -> Bounds {
  Bounds {
    left: max(floor(middle.x - radius), 0),
    right: min(floor(middle.x + radius), @columns - 1),
    top: max(floor(middle.y - radius), 0),
    bottom: min(floor(middle.y + radius), @rows * 2 - 1),
  }
}

// Gives each pixel a new color, from its place and its old color.
pub fn Picture.paint(edit self, shade: fn(Vec, Rgb) -> Rgb) {
  for y in 0..@rows * 2 {
    for x in 0..@columns {
      at = y * @columns + x
      @pixels[at] = shade(@place_at(F64(x) + 0.5, F64(y) + 0.5), @pixels[at])
    }
  }
}

// The same, from the sum of what some sources give each place. A source gives nothing outside its
// `circle`, so each is asked only about the pixels around that.
pub fn Picture.paint_sum<T>(
  edit self,
  sources: [T],
  circle: fn(T) -> (Vec, F64),
  amount: fn(T, Vec) -> F64,
  shade: fn(F64, Rgb) -> Rgb,
) {
  var sums = List.filled(@pixels.size, 0.0)
  for source in sources {
    (center, radius) = circle(source)
    bounds = @bounds_around(@pixel_of(center), radius / @pixel_side)
    for y in bounds.top..=bounds.bottom {
      for x in bounds.left..=bounds.right {
        sums[y * @columns + x] += amount(source, @place_at(F64(x) + 0.5, F64(y) + 0.5))
      }
    }
  }

  for at, sum in sums { @pixels[at] = shade(sum, @pixels[at]) }
}

pub fn Picture.disk(edit self, center: Vec, radius: F64, color: Rgb, opacity: F64) {
  middle = @pixel_of(center)
  edge = radius / @pixel_side + 0.5
  bounds = @bounds_around(middle, edge)
  for y in bounds.top..=bounds.bottom {
    for x in bounds.left..=bounds.right {
      cover = min(edge - distance(middle, vec(F64(x) + 0.5, F64(y) + 0.5)), 1.0)
      at = y * @columns + x
      @pixels[at] = @pixels[at].mix(color, cover * opacity)
    }
  }
}

const braille_bits: [[u8; 2]; 4] = [[0x01, 0x08], [0x02, 0x10], [0x04, 0x20], [0x40, 0x80]]

// A cell's dots all take the color of its latest one.
pub fn Picture.dot(edit self, place: Vec, color: Rgb) {
  pixel = @pixel_of(place)
  (x, y) = (floor(pixel.x * 2.0), floor(pixel.y * 2.0))
  if not (0 <= x < @columns * 2 and 0 <= y < @rows * 4) { return }
  edit cell = @dots[y / 4 * @columns + x / 2]
  cell = Dots { bits: cell.bits | braille_bits[y % 4][x % 2], color }
}

// `spacing` is in dots, so 1 makes a solid line. The dots are counted back from `to`.
pub fn Picture.line(edit self, from: Vec, to: Vec, color: Rgb, spacing: Int = 1) {
  step = @pixel_side / 2.0 * F64(spacing)
  direction = (from - to).normalize_or_zero()
  for i in 0..=floor(distance(from, to) / step) { @dot(to + direction * (F64(i) * step), color) }
}

pub fn Picture.ring(edit self, center: Vec, radius: F64, color: Rgb) {
  count = floor(tau * radius / (@pixel_side / 2.0)) + 1
  for i in 0..count {
    @dot(center + along(tau * F64(i) / F64(count)) * radius, color)
  }
}

// The text starts in the place's own cell. With no `fill`, the picture shows behind it.
pub fn Picture.label(edit self, place: Vec, text: Str, color: Rgb, fill: Rgb? = none) {
  pixel = @pixel_of(place)
  @labels.push(Label { column: floor(pixel.x), row: floor(pixel.y / 2.0), text, color, fill })
}

pub fn Picture.draw(self, edit frame: Frame) {
  for row in 0..@rows {
    for column in 0..@columns {
      (top, bottom) = @halves(column, row)
      dots = @dots[row * @columns + column]
      if dots.bits != 0 {
        braille = Char.of(0x2800 + u32(dots.bits)) else panic("braille has all 256 patterns")
        frame.put(column, row, "{braille}", @style_over(column, row, dots.color))
      } else if top.color() == bottom.color() {
        frame.put(column, row, " ", Style { background: top.color() })
      } else {
        frame.put(column, row, "▀", Style { color: top.color(), background: bottom.color() })
      }
    }
  }

  for label in @labels {
    for index, char in label.text.char_list() {
      column = label.column + index
      if 0 <= column < @columns and 0 <= label.row < @rows {
        var style = @style_over(column, label.row, label.color)
        if label.fill is some(fill) { style.background = fill.color() }
        frame.put(column, label.row, "{char}", style)
      }
    }
  }
}

fn Picture.halves(self, column: Int, row: Int) -> (Rgb, Rgb) {
  (@pixels[row * 2 * @columns + column], @pixels[(row * 2 + 1) * @columns + column])
}

// A bright background, such as a cloud, is dimmed so that what's on it can be read.
fn Picture.style_over(self, column: Int, row: Int, color: Rgb) -> Style {
  (top, bottom) = @halves(column, row)
  background = top.mix(bottom, 0.5)
  brightest = max(background.red, max(background.green, background.blue))
  dimmed = if brightest > 150.0 { background * (150.0 / brightest) } else { background }
  Style { color: color.color(), background: dimmed.color(), bold: true }
}

fn floor(number: F64) -> Int { whole(number.floor()) }
