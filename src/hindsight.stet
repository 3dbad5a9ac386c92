// The pictures of the replay, which are the only ones that show the air itself.
import extra/tui { Frame }
import ./app { Zoom }
import ./debrief { Miss }
import ./flight { Flight, seconds_at }
import ./geometry { Vec, distance, origin, vec }
import ./glide { Glide }
import ./glider { to_meters }
import ./lookout { look_around }
import ./map
import ./palette { black, climb_color, miss_color, white }
import ./picture { Picture, Rgb, rgb }
import ./race { Race }
import ./replay { Replay }
import ./scope
import ./sky { Core, Sky, lift_among }

pub fn draw_map(edit frame: Frame, race: Race, replay: Replay, zoom: Zoom) {
  // No trail runs on past the replay's moment, and the columns are cut at the player's height.
  claim before Flight.trail(_, tick, _) { tick == replay.tick }
  claim before columns_over(_, _, at, _) {
    identical(at, to_meters(race.player.fix_at(replay.tick).glider.height))
  }

  fix = race.player.fix_at(replay.tick)
  (position, height, time) =
    (fix.glider.position, to_meters(fix.glider.height), seconds_at(replay.tick))
  glide = Glide { wind: race.sky.wind, airspeed: fix.glider.airspeed, cruise: fix.glider.airspeed }
  course = race.player.progress.course
  var picture = map.framed(frame, zoom, position, course, glide.range(position, height))
  map.draw_ground(edit picture, race.sky.land)
  picture.paint((_, color) => color.mix(black, 0.55))
  signs = look_around(race.sky, position, time, [])
  for cloud in signs.clouds { map.draw_cloud(edit picture, cloud) }
  columns = columns_over(picture, race.sky, height, time)
  draw_air(edit picture, columns)
  draw_columns(edit picture, columns)
  map.draw_points(edit picture, course, fix.reached)
  for entry in race.entries {
    color = palette.pilot_color(entry.rival) * 0.7
    for mark in entry.flight.trail(replay.tick, 240) { picture.dot(mark.position, color) }
  }

  map.draw_trail(edit picture, race.player.trail(replay.tick, replay.tick))
  for flock in signs.birds { map.draw_birds(edit picture, flock, time) }
  for entry in race.entries {
    map.draw_rival(edit picture, entry.rival, entry.flight.fix_at(replay.tick).glider.position)
  }

  if replay.current_miss() is some(miss) { draw_miss(edit picture, miss, position) }
  map.draw_player(edit picture, position, fix.glider.heading)
  picture.draw(edit frame)
  map.draw_scale(edit frame, picture)
}

// The label goes above or below the ring, on the side that's away from the player.
fn draw_miss(edit picture: Picture, miss: Miss, player: Vec) {
  radius = 380.0
  side = if miss.center.y >= player.y { 1.0 } else { -1.0 }
  offset = vec(-4.0 * picture.pixel_side, side * (radius + 2.0 * picture.pixel_side))
  picture.ring(miss.center, radius, miss_color)
  picture.label(miss.center + offset, " missed ", black, miss_color)
}

// A thermal, from the field that it rose from to its core at one height.
data Column { source: Vec, core: Core }

// The range zoom can show thousands of these, so look for them once, and only where it shows.
fn columns_over(picture: Picture, sky: Sky, height: F64, time: F64) -> List<Column> {
  claim before Sky.core_of(_, _, at, _) { identical(at, height) }

  sky.thermals_over(picture.center, picture.to_corner(), height, time)
    .map(thermal => Column { source: thermal.source, core: sky.core_of(thermal, height, time) })
    .filter(column => column.core.strength > 0.0)
}

// A slice through the air at one height.
fn draw_air(edit picture: Picture, columns: [Column]) {
  picture.paint_sum(
    columns,
    column => (column.core.center, column.core.reach()),
    (column, place) => lift_among([column.core], place),
    (lift, color) => tinted(color, lift),
  )
}

// Lift takes the color that it would give the trail of a circling glider.
fn tinted(color: Rgb, lift: F64) -> Rgb {
  if lift < 0.0 { return color.mix(palette.climb_scale[0].1, -lift * 0.55) }
  color.mix(climb_color(lift - 1.25), lift * 0.7)
}

// Joins each core to the field that it rose from, which shows how it leans.
fn draw_columns(edit picture: Picture, columns: [Column]) {
  for column in columns {
    Column { source, core } = column

    // The search also finds some cores that are farther out than the picture's corners. Their lines
    // could cross it, and would come and go with the blocks that happened to be searched.
    if distance(core.center, picture.center) > picture.reach() { continue }

    // Only a strong core gets a line, and only once it has leaned clear of its field.
    if core.strength < 1.0 or distance(source, core.center) < core.radius { continue }
    edge = core.center + (source - core.center).normalize_or_zero() * core.radius
    picture.line(edge, source, rgb(230, 170, 90), 2)
  }
}

// The last circles, over the air that they were trying to find.
pub fn draw_scope(edit frame: Frame, race: Race, replay: Replay) {
  plane = race.player.fix_at(replay.tick).glider
  trail = race.player.trail(replay.tick, scope.trail_ticks)
  var picture = Picture.new(frame, scope.center(trail, plane.position, race.sky.wind), 450.0)
  columns = columns_over(picture, race.sky, to_meters(plane.height), seconds_at(replay.tick))
  draw_air(edit picture, columns)
  picture.paint((_, color) => color * 0.55)
  for mark in trail { picture.dot(mark.aligned(race.sky.wind), white) }
  map.draw_player(edit picture, plane.position, plane.heading)
  picture.draw(edit frame)
}

// Height against time for the whole flight, with a mark over each miss and under the advised glide.
pub fn draw_barogram(edit frame: Frame, race: Race, replay: Replay) {
  // This span makes each pixel one unit wide.
  var picture = Picture.new(frame, origin, F64(max(min(frame.columns, frame.rows * 2), 1)))
  top = F64(frame.rows) - 0.1
  left = 0.1 - F64(frame.columns) / 2.0
  per_tick = -2.0 * left / F64(max(replay.end, 1))
  now = left + F64(replay.tick) * per_tick
  picture.paint((place, _) => if place.x - 0.5 <= now { rgb(44, 52, 70) } else { rgb(8, 10, 16) })
  highest = race.player.track.map(fix => fix.glider.height).max() else panic("a track isn't empty")
  for tick, fix in race.player.track {
    share = F64(fix.glider.height) / F64(highest + 100_000)
    picture.dot(vec(left + F64(tick) * per_tick, top * (2.0 * share - 1.0)), climb_color(fix.climb))
  }

  for miss in replay.debrief.misses {
    picture.label(vec(left + F64(miss.tick) * per_tick, top), "▾", miss_color)
  }

  if replay.advised_glide() is some(glide) {
    picture.label(vec(left + F64(glide.start) * per_tick, -top), "◆", palette.range_color)
  }

  picture.draw(edit frame)
}
