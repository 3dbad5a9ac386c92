// A close view of the last circles, for centering by.
import extra/tui { Frame }
import ./geometry { Vec, origin }
import ./glider { ticks_per_second }
import ./map
import ./picture { Picture, rgb }
import ./senses { Mark, Senses }

// Over a circle and a half.
pub const trail_ticks = 140

// The usual circle, rounded up to a whole second. Much more or less would weigh one side more than
// the other, and its middle would go round with the glider.
const circle_ticks = 21 * ticks_per_second

pub fn draw(edit frame: Frame, senses: Senses) {
  trail = senses.trail.last_items(trail_ticks)
  var picture = Picture.new(frame, center(trail, senses.position, senses.wind), 300.0)
  picture.paint((_, _) => rgb(8, 10, 16))
  for mark in trail {
    picture.disk(mark.aligned(senses.wind), 10.0, map.mark_color(mark) * 0.45, 0.5)
  }

  for mark in trail { picture.dot(mark.aligned(senses.wind), map.mark_color(mark)) }
  map.draw_player(edit picture, senses.position, senses.heading)
  picture.draw(edit frame)
}

// The middle of the last circle, so that the circle holds still, but never far from the glider.
pub fn center(trail: [Mark], position: Vec, wind: Vec) -> Vec {
  circle = trail.last_items(circle_ticks)
  var offset = origin
  for mark in circle {
    offset = offset + (mark.aligned(wind) - position) / F64(circle.size)
  }

  position + offset.normalize_or_zero() * min(offset.length(), 90.0)
}
