// These tests read the range off the real screen, and check it by flying the real glider there.
import ./app { App }
import ./flying { nearest_approach, reaches }
import ./glide { Glide }
import ./plans { gliding }
import ./screens { Pixel, map_of, pixels_of, screen_of }

// The bottom row is left out, since the scale is over it.
fn shown_pixels(app: App) -> List<Pixel> {
  senses = app.race.player_senses(0)
  range = senses.glide(app.helm.cruise).range(senses.position, senses.altimeter)
  picture = framed(Frame.new((52, 21)), app.zoom, senses.position, senses.progress.course, range)
  pixels_of(map_of(screen_of(app))[..], picture, app.race.sky.land)[..52 * 40].map(pixel => pixel)
}

fn real_glide(app: App) -> Glide {
  Glide {
    wind: app.race.sky.wind,
    airspeed: app.race.player.glider.airspeed,
    cruise: app.helm.cruise,
  }
}

fn at_cruise(take app: App, cruise: Int, zoom: Zoom) -> App {
  app.helm.change_cruise((cruise - app.helm.cruise) / 10)
  app.zoom = zoom
  app
}

test "all the ground that's lit can be reached, and little of what's shaded" {
  set_time_limit(120s)
  (day, tow_ticks, glide_ticks) = each((1, 200, 0), (2, 300, 40), (3, 900, 0), (4, 700, 400))
  app = at_cruise(gliding(day, tow_ticks, glide_ticks), each(80, 110, 160), :range)
  (plane, glide) = (app.race.player.glider, real_glide(app))
  var lit = 0, shaded = 0
  for index, pixel in shown_pixels(app) {
    if pixel.shown == pixel.ground.color() {
      expect reaches(plane, pixel.place, glide)
      lit += 1
    } else if pixel.shown == pixel.ground.mix(black, 0.5).color() and index % 5 == 0 {
      // The range holds back the height for a turn, which a place straight ahead doesn't need.
      farther = pixel.place + (pixel.place - plane.position).normalize_or_zero() * 1200.0
      expect not reaches(plane, farther, glide)
      shaded += 1
    }
  }

  expect lit >= 3 and shaded >= 100
}

test "the course is drawn in the range's color as far as the glide goes, and no farther" {
  app = at_cruise(gliding(each(1..=4), 450, 40), each(110, 160), :course)
  goal = app.race.player.progress.course.points[0]
  here = app.race.player.glider.position
  lands_at = distance(here, goal) - nearest_approach(app.race.player.glider, goal, real_glide(app))
  var blue = 0
  for pixel in shown_pixels(app) {
    out = distance(here, pixel.place)
    is_on_leg = distance(pixel.place, here + (goal - here).normalize_or_zero() * out) < 250.0
    if not is_on_leg or out > distance(here, goal) - 900.0 { continue }
    if pixel.cell.has_dots_of(range_color) {
      expect out < lands_at
      blue += 1
    } else if pixel.cell.has_dots_of(course_color) {
      expect out > lands_at - 1700.0
    }
  }

  expect blue > 0
}

test "the course stays blue round a turning point, until the glide's height is spent" {
  var frame = Frame.new((52, 21))
  square = Course { points: [vec(0.0, 3400.0), vec(19_000.0, 3000.0), origin, origin] }
  senses = Senses {
    ..App.new(1).race.player_senses(0),
    altimeter: 400.0,
    wind: origin,
    progress: course.Progress.new(square),
  }

  var picture = Picture.new(frame, vec(3000.0, 3000.0), 4200.0)
  draw_route(edit picture, senses, 80)
  picture.draw(edit frame)

  // 400 m, less two turns, is 7 km at 20 to 1, of which 3 km go on the first leg.
  blue = pixels_of(screens.cells_of(frame), picture, Land { day: 1 })
    .filter(pixel => pixel.cell.has_dots_of(range_color))
  farthest = blue.max_by(pixel => pixel.place.x) else panic("none of it is blue")
  expect 3700.0 < farthest.place.x < 4100.0
}

test "on the last straight, the course is blue all the way if the Glide line says home" {
  game = plans.flat_out_on_day_8518.until("18:20")
  var frame = Frame.new((52, 21))
  var picture = Picture.new(frame, origin, 5600.0)
  draw_route(edit picture, game.app.race.player_senses(0), 160)
  picture.draw(edit frame)
  cells = screens.cells_of(frame).join([])
  expect cells.any(cell => cell.has_dots_of(range_color))
  expect not cells.any(cell => cell.has_dots_of(course_color))
}

fn pixel_at(pixels: [Pixel], place: Vec) -> Pixel {
  pixels.min_by(pixel => distance(pixel.place, place)) else panic("the map isn't empty")
}

test "the live trail has the colors that the gauge has shown" {
  app = at_cruise(gliding(each(1..=3), 600, 200), 110, :close)
  (track, pixels) = (app.race.player.track, shown_pixels(app))
  for tick in 690..770 {
    cell = pixel_at(pixels, track[tick].glider.position).cell
    if cell.char is 'I' | 'M' | 'O' { continue }  // A rival is over it.
    expect any later in tick..tick + 20 { cell.has_dots_of(climb_color(track[later].climb)) }
  }
}

test "the live map shows the young clouds, the birds and the next point" {
  var clouds = 0, flocks = 0
  for day in 1..=6 {
    app = at_cruise(gliding(day, 900, 0), 80, :near)
    (senses, pixels) = (app.race.player_senses(0), shown_pixels(app))
    for cloud in senses.signs.clouds {
      if cloud.look is not :young or distance(cloud.position, senses.position) > 2400.0 { continue }
      :rgb(_, _, blue) = pixel_at(pixels, cloud.position).cell.style.background else continue
      if blue >= 140 { clouds += 1 }
    }

    for flock in senses.signs.birds {
      expect pixels.any(
        pixel => pixel.cell.char is 'v' | '^' and distance(pixel.place, flock.position) < 300.0
      )
      flocks += 1
    }

    wide = shown_pixels(at_cruise(app, 80, :course))
    for index, point in senses.progress.course.points[..3] {
      expect pixel_at(wide, point).cell.style.color
        == (if index == 0 { course_color } else { gray }).color()
    }
  }

  expect clouds >= 2 and flocks >= 2
}

test "z steps through the four zooms, each with its own scale" {
  var game = plans.climb_on_day_109.until("9:30")
  game.press("p")
  for (cells, length) in [(7, "1 km"), (4, "1 km"), (5, "5 km"), (19, "1 km"), (7, "1 km")] {
    expect game.screen().lines()[21].starts_with("{"━".repeat(cells)} {length} ")
    game.press("z")
  }
}
