import ./geometry { origin }

const white = rgb(255, 255, 255)

// Four columns and two rows, in which a pixel is 10 meters.
fn drawn(sketch: fn(edit Picture)) -> Text {
  var frame = Frame.new((4, 2))
  var picture = Picture.new(frame, origin, 40.0)
  sketch(edit picture)
  picture.draw(edit frame)
  frame.text()
}

test "north is up, and east is right" {
  expect drawn((edit picture) => picture.label(vec(15.0, 15.0), "ab", white)).lines()[0] == "   a"
  expect drawn((edit picture) => picture.dot(vec(-19.0, -19.0), white)).lines()[1] == "⡀"
}

test "a line is clipped at the edges" {
  text = drawn((edit picture) => picture.line(vec(-501.0, 19.0), vec(501.0, 19.0), white))
  expect text.lines()[0] == "⠉⠉⠉⠉"
}

test "a cell can show two pixels" {
  text = drawn((edit picture) => picture.paint((place, color) => if place.y > 10.0 {
    white
  } else {
    color
  }))

  expect text.lines()[0] == "▀▀▀▀"
}

test "anything can be drawn anywhere, at any size" (
  columns: u8,
  rows: u8,
  x: i8,
  y: i8,
  radius: u8,
) {
  var frame = Frame.new((columns % 20, rows % 20))
  var picture = Picture.new(frame, origin, 100.0)
  place = vec(F64(x), F64(y))
  picture.disk(place, F64(radius), white, 1.0)
  picture.ring(place, F64(radius), white)
  picture.label(place, "label", white)
  expect picture.draw(edit frame) succeeds
}
