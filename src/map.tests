// These tests read the range off the real screen, and check it by flying the real glider there.
import ./app { App }
import ./glider { Air, Controls, Glider }
import ./screens { Pixel, gliding, map_of, pixels_of, screen_of }

// The bottom row is left out, since the scale is over it.
fn shown_pixels(app: App) -> List<Pixel> {
  senses = app.race.player_senses(0)
  range = senses.glide(app.helm.cruise).range(senses.position, senses.altimeter)
  picture = framed(Frame.new((52, 21)), app.zoom, senses.position, senses.progress.course, range)
  pixels_of(map_of(screen_of(app))[..], picture, app.race.sky.land)[..52 * 40].map(pixel => pixel)
}

// How near the player's glider comes to a place, in the day's wind and with no lift.
fn nearest_approach(app: App, place: Vec) -> F64 {
  var plane = copy app.race.player.glider, nearest = F64.infinity()
  controls = Controls { steering: :toward(place), cruise: app.helm.cruise, release: true }
  while plane.stage is not :landed and nearest >= 20.0 {
    nearest = min(nearest, distance(plane.position, place))
    plane.fly(controls, Air { wind: app.race.sky.wind, lift: 0 })
  }

  nearest
}

fn at_cruise(take app: App, cruise: Int, zoom: Zoom) -> App {
  app.helm.change_cruise((cruise - app.helm.cruise) / 10)
  app.zoom = zoom
  app
}

test "all the ground that's lit can be reached, and little of what's shaded" {
  set_time_limit(120s)
  (day, tow_ticks, glide_ticks) = each((1, 200, 0), (2, 300, 40), (3, 900, 0), (4, 700, 400))
  app = at_cruise(gliding(day, tow_ticks, glide_ticks), each(80, 110, 160), :range)
  var lit = 0, shaded = 0
  for index, pixel in shown_pixels(app) {
    if pixel.shown == pixel.ground.color() {
      expect nearest_approach(app, pixel.place) < 20.0
      lit += 1
    } else if pixel.shown == pixel.ground.mix(black, 0.5).color() and index % 5 == 0 {
      // The range holds back the height for a turn, which a place straight ahead doesn't need.
      here = app.race.player.glider.position
      farther = pixel.place + (pixel.place - here).normalize_or_zero() * 1200.0
      expect nearest_approach(app, farther) >= 20.0
      shaded += 1
    }
  }

  expect lit >= 3 and shaded >= 100
}

test "the course is drawn in the range's color as far as the glide goes, and no farther" {
  app = at_cruise(gliding(each(1..=4), 450, 40), each(110, 160), :course)
  goal = app.race.player.progress.course.points[0]
  here = app.race.player.glider.position
  lands_at = distance(here, goal) - nearest_approach(app, goal)
  var blue = 0
  for pixel in shown_pixels(app) {
    out = distance(here, pixel.place)
    is_on_leg = distance(pixel.place, here + (goal - here).normalize_or_zero() * out) < 250.0
    if not is_on_leg or out > distance(here, goal) - 900.0 { continue }
    if pixel.cell.has_dots_of(range_color) {
      expect out < lands_at
      blue += 1
    } else if pixel.cell.has_dots_of(course_color) {
      expect out > lands_at - 1700.0
    }
  }

  expect blue > 0
}
