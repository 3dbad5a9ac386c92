// These tests compare the replay's screen with notes that were taken during the flight.
import ./app { App }
import ./format
import ./glider { Glider }
import ./pilot { Rival }
import ./plans
import ./play
import ./screens { Cell, Pixel, pixels_of, screen_of, text_of }

data Note { player: Glider, gauge: F64, rivals: List<Glider> }

fn note(race: Race) -> Note {
  Note {
    player: race.player.glider,
    gauge: race.player_senses(0).gauge,
    rivals: race.entries.map(entry => entry.flight.glider),
  }
}

// Tows, circles for a while, and glides until it lands. There's a note for every tick.
fn noted_flight(day: Int) -> (App, List<Note>) {
  var game = plans.let_go(day, "2:55").plus([("3:45", " "), ("4:35", "\r")]).start()
  var notes: List<Note> = [note(game.app.race)]
  while game.app.replay is none {
    game.fly_to_tick(game.app.race.tick + 1)
    notes.push(note(game.app.race))
  }

  game.app.shows_card = false
  (game.app, notes)
}

// At 25 rows, the map has 18.
fn screen_at(take app: App, tick: Int) -> List<List<Cell>> {
  if edit app.replay is some(replay) { replay.seek(tick - replay.tick) }
  screen_of(app, 25)
}

// The bottom row is left out, since the scale is over it.
fn map_pixels(screen: [List<Cell>], race: Race, center: Vec) -> List<Pixel> {
  picture = Picture.new(Frame.new((52, 18)), center, 5600.0)
  var pixels = pixels_of(screen[4..22].map(row => copy row[..52]), picture, race.sky.land)
  pixels.truncate(52 * 34)
  pixels
}

test "the replay's map shows the lift that a glider would have met in each place" {
  set_time_limit(120s)
  day = each(1, 7)
  (app, notes) = noted_flight(day)
  sky = Sky.new(day)
  var rising = 0, sinking = 0
  for tick in 150..notes.size - 1 by 211 {
    (plane, time) = (notes[tick].player, F64(tick) / 4.0)
    clouds = look_around(sky, plane.position, time, []).clouds
    for pixel in map_pixels(screen_at(app, tick), app.race, plane.position) {
      shown = pixel.shown else continue
      if clouds.any(cloud => distance(cloud.position, pixel.place) < cloud.radius * 1.3 + 100.0) {
        continue
      }

      lift = sky.lift_at(pixel.place, F64(plane.height) / 1000.0, time)
      expect shown == tinted(pixel.ground.mix(black, 0.55), lift).color()
      :rgb(red, _, blue) = shown else panic("the map is in true color")
      if lift > 2.5 {
        expect red > 200 and red > blue
        rising += 1
      } else if lift < -0.6 {
        expect blue > red
        sinking += 1
      }
    }
  }

  expect rising > 20 and sinking > 20
}

test "the replay's scope shows the lift around the glider" {
  (app, notes) = noted_flight(7)
  var stirred = 0
  for tick in 700..notes.size - 1 by 53 {
    plane = notes[tick].player
    trail = app.race.player.trail(tick, scope.trail_ticks)
    center = scope.center(trail, plane.position, app.race.sky.wind)
    cells = screen_at(app, tick)[8..18].map(row => copy row[52..])
    for pixel in pixels_of(
      cells,
      Picture.new(Frame.new((28, 10)), center, 450.0),
      app.race.sky.land,
    ) {
      shown = pixel.shown else continue
      lift = Sky.new(7).lift_at(pixel.place, F64(plane.height) / 1000.0, F64(tick) / 4.0)
      expect shown == (tinted(black, lift) * 0.55).color()
      if lift.abs() > 0.5 { stirred += 1 }
    }
  }

  expect stirred > 100
}

test "the replay shows each glider where it was, and what the gauge said then" {
  (app, notes) = noted_flight(each(1, 7))
  var rivals_seen = 0
  for tick in 5..notes.size - 1 by 97 {
    screen = screen_at(app, tick)
    (then, text) = (notes[tick], text_of(screen))
    climb = F64(then.player.height - notes[tick - 1].player.height) * 4.0 / 1000.0
    expect text.contains("Time   {format.clock(tick)} of {format.clock(notes.size - 1)}")
    expect text.contains("Height {(then.player.height + 500) / 1000} m")
    expect text.contains("Climb  {format.rate(climb)}  gauge {format.rate(then.gauge)}")

    pixels = map_pixels(screen, app.race, then.player.position)
    expect is_marked_near(pixels, map.arrow(then.player.heading), then.player.position)
    for index, rival in then.rivals {
      // A glider that's close to another may be hidden under it.
      others = [then.player] + then.rivals[..index] + then.rivals[index + 1..]
      is_clear = others.all(other => distance(other.position, rival.position) > 400.0)
      is_near_miss =
        app.replay?.debrief.misses.any(miss => (miss.tick - tick).abs() <= 80) else false
      if is_clear and not is_near_miss and distance(rival.position, then.player.position) < 2200.0 {
        expect is_marked_near(pixels, Rival.all[index].title.first_bytes(1), rival.position)
        rivals_seen += 1
      }
    }
  }

  expect rivals_seen >= 10
}

// A pixel is 156 m wide.
fn is_marked_near(pixels: [Pixel], mark: Str, place: Vec) -> Bool {
  pixels.any(pixel => "{pixel.cell.char}" == mark and distance(pixel.place, place) < 112.0)
}

test "the replay's trail runs where the glider had been, and has the colors of its climbs" {
  (app, notes) = noted_flight(7)
  tick = each(850, 1400)
  pixels = map_pixels(screen_at(app, tick), app.race, notes[tick].player.position)
  var count = 0
  for earlier in tick - 130..tick - 40 {
    place = notes[earlier].player.position
    pixel = pixels.min_by(pixel => distance(pixel.place, place)) else panic("the map isn't empty")
    if pixel.cell.char is not '⠁'..='⣿' { continue }

    // A cell takes the color of the latest of the ticks that were in it.
    expect any later in earlier..=tick - 10 {
      climb = F64(notes[later].player.height - notes[later - 1].player.height) * 4.0 / 1000.0
      distance(notes[later].player.position, place) < 350.0
        and pixel.cell.has_dots_of(climb_color(climb))
    }

    count += 1
  }

  expect count > 45
}

test "the replay marks the point that was next at the time" {
  var (app, _) = noted_flight(1)
  app.zoom = :course
  course = app.race.player.progress.course
  rounded = app.race.player.track.find_where(
    fix => distance(fix.glider.position, course.points[0]) <= 400.0
  ) else panic("this flight rounds the first point")
  (tick, next) = each((rounded - 300, '1'), (rounded + 1, '2'))
  labels = screen_at(app, tick)[4..21]
    .flat_map(row => copy row[..52])
    .filter(
      cell => cell.char is '1'..='3' | 'H' and cell.style.color == palette.course_color.color()
    )
  expect labels.map(cell => cell.char) == [next]
}

test "a miss is ringed where it was, and is said to be on the side that it was" {
  var sides = Set<Bool>()
  for day in 1..=6 {
    (app, notes) = noted_flight(day)
    for miss in (app.replay?.debrief.misses else panic("the flight is over")) {
      if miss.distance < 300.0 { continue }
      (plane, screen) = (notes[miss.tick].player, screen_at(app, miss.tick))
      ring = map_pixels(screen, app.race, plane.position)
        .filter(pixel => pixel.cell.has_dots_of(miss_color))
      expect ring.size > 10
      expect ring.all(pixel => (distance(pixel.place, miss.center) - 380.0).abs() < 300.0)
      is_right = geometry.along(plane.heading).cross(miss.center - plane.position) < 0.0
      expect text_of(screen).contains(if is_right { "m to your right." } else { "m to your left." })
      sides.add(is_right)
    }
  }

  expect sides.size == 2
}

test "the barogram is highest where the flight was" {
  (app, notes) = noted_flight(7)
  peak = notes.find_max_by(note => note.player.height) else panic("there are notes")
  screen = screen_at(app, 0)
  expect screen[0][peak * 80 / notes.size].char is '⠁'..='⣿' | '▾'
  expect screen[3][peak * 80 / notes.size].char is not '⠁'..='⣿'
  expect screen[3][0].char is '⠁'..='⣿' and screen[3][79].char is '⠁'..='⣿'
}

test "the height chart marks the advised moment, and g goes there" {
  var game = plans.second_on_day_109.finish()
  game.press("\r")
  expect game.shows("g best glide")

  // 9:30 is 49% of the way to 19:27.
  expect screen_of(game.app)[3].find_where(cell => cell.char == '◆') == 39
  game.press("g")
  game.wait(2)
  expect game.shows("Time 9:30 of 19:27") and game.shows("paused")
  expect game.shows("go at 9:30 at 110 km/h")
}

test "with little to gain, nothing is marked and g does nothing" {
  var game = plans.well_judged_on_day_72.finish()
  game.press("\r{play.right}")
  before = game.screen()
  game.press("g")
  expect game.screen() == before and not before.contains("◆")
}

// The air and its columns, from all the thermals out to the corners, for one pixel at a time.
fn draw_plainly(edit picture: Picture, sky: Sky, height: F64, time: F64) {
  cores = sky.cores_near(picture.center, picture.reach(), height, time)
  picture.paint((place, color) => tinted(color, lift_among(cores, place)))
  for thermal in sky.thermals_near(picture.center, picture.reach(), height, time) {
    core = sky.core_of(thermal, height, time)
    if core.strength < 1.0 or distance(thermal.source, core.center) < core.radius { continue }
    edge = core.center + (thermal.source - core.center).normalize_or_zero() * core.radius
    picture.line(edge, thermal.source, rgb(230, 170, 90), 2)
  }
}

type Height = Int where 0 <= it <= 1500
type Time = Int where 0 <= it <= 7000
type Width = Int where 1 <= it <= 40
type Rows = Int where 1 <= it <= 12
type PixelSide = Int where 10 <= it <= 1000

test "a picture of any shape and scale has all of the air" (
  day: u32,
  east: i8,
  north: i8,
  height: Height,
  time: Time,
  size: (Width, Rows),
  pixel_side: PixelSide,
) {
  set_time_limit(120s)
  var frame = Frame.new(size), plain_frame = Frame.new(size)
  span = F64(pixel_side * min(size.0, size.1 * 2))
  var picture = Picture.new(frame, vec(F64(east), F64(north)) * 50.0, span), plain = copy picture
  columns = columns_over(picture, Sky.new(day), F64(height), F64(time))
  draw_air(edit picture, columns)
  draw_columns(edit picture, columns)
  picture.draw(edit frame)
  draw_plainly(edit plain, Sky.new(day), F64(height), F64(time))
  plain.draw(edit plain_frame)
  expect frame.runs() == plain_frame.runs()
}
