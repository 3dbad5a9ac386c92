// The map. It's drawn from the player's Senses and never gets the Race, so it can't show air that
// hasn't been felt, or a rival that can't be seen.
import extra/tui { Frame }
import ./app { Zoom }
import ./course { Course, point_initial, zone_radius }
import ./geometry { Vec, along, compass_point, distance, origin, vec }
import ./glide { Range }
import ./glider { Airspeed }
import ./land { Land }
import ./palette { black, climb_color, course_color, gray, range_color, white }
import ./picture { Picture, Rgb, rgb }
import ./pilot { Rival }
import ./race { Sighting }
import ./senses { Mark, Senses }
import ./signs { Circler, Cloud }

// Five minutes.
pub const trail_ticks = 1200

const arrows = ["↑", "↗", "→", "↘", "↓", "↙", "←", "↖"]

pub fn arrow(heading: F64) -> Str { arrows[compass_point(heading)] }

pub fn draw_flight(
  edit frame: Frame,
  land: Land,
  senses: Senses,
  rivals: [Sighting],
  cruise: Airspeed,
  zoom: Zoom,
) {
  range = senses.glide(cruise).range(senses.position, senses.altimeter)
  var picture = framed(frame, zoom, senses.position, senses.progress.course, range)
  draw_ground(edit picture, land)
  draw_range(edit picture, range)
  for cloud in senses.signs.clouds { draw_cloud(edit picture, cloud) }
  draw_route(edit picture, senses, cruise)
  draw_points(edit picture, senses.progress.course, senses.progress.reached)
  draw_trail(edit picture, senses.trail)
  draw_nose(edit picture, senses)
  for flock in senses.signs.birds { draw_birds(edit picture, flock, senses.time) }
  for seen in rivals { draw_rival(edit picture, seen.rival, seen.position) }
  draw_player(edit picture, senses.position, senses.heading)
  picture.draw(edit frame)
  draw_scale(edit frame, picture)
}

pub fn draw_player(edit picture: Picture, position: Vec, heading: F64) {
  picture.label(position, arrow(heading), white, rgb(215, 30, 60))
}

pub fn draw_rival(edit picture: Picture, rival: Rival, position: Vec) {
  picture.label(position, rival.title.first_bytes(1), black, palette.pilot_color(rival))
}

pub fn framed(frame: Frame, zoom: Zoom, position: Vec, course: Course, range: Range) -> Picture {
  match zoom {
    :close => Picture.new(frame, position, 2200.0)
    :near => Picture.new(frame, position, 5600.0)
    :course => {
      var low = origin, high = origin
      for point in course.points {
        low = vec(min(low.x, point.x), min(low.y, point.y))
        high = vec(max(high.x, point.x), max(high.y, point.y))
      }

      Picture.new(frame, (low + high) / 2, max(high.x - low.x, high.y - low.y) + 2400.0)
    }
    :range => {
      // The scale changes in steps, so that the ground holds still as the range shrinks.
      farthest = distance(position, range.center) + range.radius
      Picture.new(frame, position, ((farthest / 3000.0).floor() + 1.0) * 6400.0)
    }
  }
}

pub fn draw_ground(edit picture: Picture, land: Land) {
  // From far away the fields blur together, where they would otherwise be a speckle.
  blur = min(picture.pixel_side / 900.0 - 0.15, 0.7)
  meadow = palette.ground_color(:meadow)
  picture.paint((place, _) => palette.ground_color(land.ground_at(place)).mix(meadow, blur))
}

fn draw_range(edit picture: Picture, range: Range) {
  picture.paint((place, color) => if range.has(place) { color } else { color.mix(black, 0.5) })
  picture.ring(range.center, range.radius, range_color)
}

// A cloud is a few puffs. A young one is small and bright, and an old one wide and gray.
pub fn draw_cloud(edit picture: Picture, cloud: Cloud) {
  (color, opacity) = match cloud.look {
    :young => (white, 1.0)
    :mature => (rgb(170, 176, 186), 0.9)
    :fading => (rgb(120, 126, 138), 0.35)
  }

  var rng = geometry.dice([geometry.whole(cloud.position.x)])
  for puff in -2..=2 {
    offset = vec(F64(puff) * 0.42, geometry.uniform(edit rng, -0.2, 0.2)) * cloud.radius
    size = geometry.uniform(edit rng, 0.55, 0.7) - F64(puff.abs()) * 0.14
    picture.disk(cloud.position + offset, cloud.radius * size, color, opacity)
  }
}

pub fn draw_birds(edit picture: Picture, flock: Circler, time: F64) {
  for bird in 0..3 {
    place =
      flock.position + along(time / 3.0 + F64(bird) * 2.1) * max(90.0, picture.pixel_side * 1.2)
    is_flapping = (geometry.whole(time / 2.0) + bird) % 3 == 0
    picture.label(place, if is_flapping { "^" } else { "v" }, palette.bird_color)
  }
}

// The rest of the course, in the range's color for as far as the glide goes.
fn draw_route(edit picture: Picture, senses: Senses, cruise: Airspeed) {
  way = senses.way_home(cruise)
  var from = senses.position, glide_left = way.distance_on_glide_line()
  for leg in way.legs {
    covered = glide_left.clamp(0.0, leg.length())
    glide_end = from + leg.normalize_or_zero() * covered
    if covered < leg.length() { picture.line(glide_end, from + leg, course_color, 4) }
    if covered > 0.0 { picture.line(from, glide_end, range_color, 4) }
    glide_left -= leg.length()
    from = from + leg
  }
}

pub fn draw_points(edit picture: Picture, course: Course, reached: Int) {
  for index, point in course.points {
    color = if index == reached { course_color } else { gray }
    picture.ring(point, zone_radius, color)
    picture.label(point, point_initial(index), color)
  }
}

pub fn mark_color(mark: Mark) -> Rgb {
  if mark.climb is some(climb) { climb_color(climb) } else { gray }
}

pub fn draw_trail(edit picture: Picture, trail: [Mark]) {
  for mark in trail { picture.dot(mark.position, mark_color(mark)) }
}

// A short line shows the way that the glider is going over the ground.
fn draw_nose(edit picture: Picture, senses: Senses) {
  velocity = glider.ground_velocity(senses.heading, senses.airspeed, senses.wind)
  tip = senses.position + velocity.normalize_or_zero() * (4.0 * picture.pixel_side)
  picture.line(senses.position, tip, white)
}

pub fn draw_scale(edit frame: Frame, picture: Picture) {
  kilometers = if picture.pixel_side > 260.0 { 5 } else { 1 }
  columns = geometry.whole(F64(kilometers) * 1000.0 / picture.pixel_side)
  frame.put(0, frame.rows - 1, "{"━".repeat(columns)} {kilometers} km ", palette.ink(gray))
}

test "a glider that's about to land has none of the ground marked in range" {
  var frame = Frame.new((20, 10))
  var picture = Picture.new(frame, origin, 5600.0)
  picture.paint((_, _) => white)
  draw_range(edit picture, Range { center: origin, radius: 0.0 })
  picture.draw(edit frame)
  expect frame.runs().all(row => row.all(run => run.style.background != white.color()))
}
