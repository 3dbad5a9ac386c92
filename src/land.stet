// The countryside: an endless patchwork of square fields, which follows from the day's number.
import ./geometry { Vec, dice, square_of, vec }

pub const field_side = 400.0

// Only dry, open fields get warm enough in the sun to give off rising air.
pub table Ground | is_sunny: Bool {
  wheat          | true
  plowed         | true
  meadow         | false
  forest         | false
  lake           | false
}

pub data Land { day: Int }

pub fn Land.ground_at(self, place: Vec) -> Ground {
  (column, row) = square_of(place, field_side)
  @ground_of(column, row)
}

pub fn Land.ground_of(self, column: Int, row: Int) -> Ground {
  // The airfield is at the origin, where these four meet.
  if -1 <= column <= 0 and -1 <= row <= 0 { return :meadow }
  dampness = @dampness(column, row)
  if dampness > 0.84 { return :lake }
  if dampness > 0.66 { return :forest }
  var rng = dice([@day, column, row])
  match rng.below(10) {
    0..=2 => :wheat
    3..=4 => :plowed
    else => :meadow
  }
}

pub fn field_center(column: Int, row: Int) -> Vec {
  vec(F64(column) + 0.5, F64(row) + 0.5) * field_side
}

// Varies smoothly from 0 to 1, so that forests and lakes cover several fields together.
fn Land.dampness(self, column: Int, row: Int) -> F64 {
  span = 4
  var total = 0.0
  for east in 0..2 {
    for north in 0..2 {
      corner_column = column.floor_div(span) + east
      corner_row = row.floor_div(span) + north
      weight =
        (span - (column - corner_column * span).abs()) * (span - (row - corner_row * span).abs())
      var rng = dice([@day, corner_column, corner_row, span])
      total += F64(weight) * rng.float()
    }
  }

  total / F64(span * span)
}

test "every day has all kinds of ground, and plenty of it is sunny" (day: u32) {
  land = Land { day }
  grounds = List.filled_by(3600, i => land.ground_of(i % 60 - 30, i / 60 - 30))
  expect Ground.all.all(ground => grounds.has(ground))
  expect 900 < grounds.count(ground => ground.is_sunny) < 1800
}
