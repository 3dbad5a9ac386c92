// What the Glide line says, on the last straight and before it, and that the glider can fly it.
import extra/tui { Frame }
import ./app { App }
import ./climbs { recent_climbs }
import ./course { Course, Progress }
import ./course_bar
import ./flight { Flight }
import ./flying { flown_in, reaches, tow_then }
import ./format
import ./geometry { Vec, along, heading_of, origin, vec, whole }
import ./glide { Glide }
import ./glider { Air, Airspeed, Bank, Controls, Glider, meters_per_second, sink_rate, to_meters }
import ./helm { Helm }
import ./hint
import ./instruments
import ./land { Land }
import ./palette { range_color }
import ./pilot { Pilot }
import ./plans
import ./play { Game, left, right }
import ./screens { screen_of, text_of }
import ./situations { Degrees, Situation, WindTenths }
import ./sky { Sky }
import ./way_home { WayHome }

fn Game.is_blue_to_home(self) -> Bool {
  bar = screen_of(@app)[0]
  home = bar.find_where(cell => cell.char == 'H') else panic("the bar ends at H")
  bar[home - 1].style.color == range_color.color()
}

test "on the last straight, a glide that's sure to get home is said to" {
  var game = plans.flat_out_on_day_8518.start()
  for (clock, spare) in [("18:02", 50), ("18:20", 60), ("19:02", 60)] {
    game.fly_to(clock)
    expect game.shows("Glide home, {spare} m spare")
    expect game.is_blue_to_home() and game.shows("Home is in range.")
  }

  game.fly_out()
  expect game.shows("1 You home in 19:03")
  expect game.shows("go at 15:20 at 130 km/h, home in 18:52")
  misses = game.app.replay?.debrief.misses else panic("the flight is over")
  expect misses.map(miss => format.clock(miss.tick)) == ["4:26", "4:56", "8:49"]
}

test "circling with home next sets aside the usual height" {
  var game = plans.flat_out_on_day_8518.plus([("18:20", " ")]).until("18:30")
  expect game.shows("Glide 20 m short of home") and not game.is_blue_to_home()
}

test "a glide that's short is less so on the last straight, but not before it" {
  var game = plans.short_on_day_48.until("16:00")
  expect game.shows("for point 3") and game.shows("Glide 460 m short of home")
  game.fly_to("16:30")
  expect game.shows("for home") and game.shows("Glide 310 m short of home")
}

test "flying straight at home isn't the last straight while a point is still to round" {
  var game = plans.second_on_day_109.plus([("15:00", right), ("15:08", left)]).until("15:13")
  expect game.shows("level") and game.app.race.player.progress.reached == 2
  expect game.shows("Glide home, 240 m spare")
}

type TowTicks = Int where 130 <= it <= 500
type SpeedSteps = Int where -3 <= it <= 5
type RollTicks = Int where 0 <= it <= 4
type OffTrack = Int where -14 <= it < 14
type Margin = Int where -20 <= it <= 40

// A glider that has home next, and is more or less on its way there.
data Approach {
  tow_ticks: TowTicks,
  wind_heading: Degrees,
  wind_speed: WindTenths,
  speed: Airspeed,
  speed_steps: SpeedSteps,  // the presses of ↑ that set the cruising speed
  bank: Bank,
  roll_ticks: RollTicks,  // how long it has been rolling into that bank
  off_track: OffTrack,    // home is this many degrees and a half to the right of its track
  margin: Margin,         // roughly the height that it will have left
}

// With the clouds on the ground, no air rises or sinks.
fn Approach.sky(self) -> Sky {
  wind = along(F64(@wind_heading).to_radians()) * (F64(@wind_speed) / 10.0)
  Sky { land: Land { day: 1 }, wind, cloud_base: 0.0 }
}

fn Approach.flown_on(self, course: Course) -> Flight {
  flown_in(@sky(), course, tow_then(@tow_ticks, [(0, 70), (@bank, u8(@roll_ticks))], @speed))
}

// The three points are all where it lets go.
fn Approach.flight(self, cruise: Airspeed) -> Flight {
  trial = @flown_on(Course.new(1))
  (plane, release) = (trial.glider, trial.track[@tow_ticks].glider.position)
  track = heading_of(along(plane.heading) * meters_per_second(plane.airspeed) + @sky().wind)
  direction = along(track + (F64(@off_track) + 0.5).to_radians())
  seconds = (to_meters(plane.height) - F64(@margin)) / to_meters(sink_rate(cruise))
  gap = 400.0 + seconds * (meters_per_second(cruise) + @sky().wind.dot(direction))
  @flown_on(Course { points: [release, release, release, plane.position + direction * gap] })
}

fn check_approach(approach: Approach) {
  var helm = Helm.new()
  helm.release()
  helm.change_cruise(approach.speed_steps)
  var flight = approach.flight(helm.cruise)
  expect flight.progress.reached == 3
  senses = flight.senses(approach.sky(), [], 0)

  // The line sets aside 20 m on the last straight, and otherwise as much as the rivals do.
  is_on_last_straight = -10 <= approach.off_track < 10 and flight.glider.pull.abs() < 35
  usual_allowance = -senses.glide(helm.cruise).spare_height(:with_turns([origin]), 0.0)
  freed = if is_on_last_straight { usual_allowance - 20.0 } else { 0.0 }
  spare = whole(((senses.way_home(helm.cruise).spare_with_turns() + freed) / 10.0).floor()) * 10
  var frame = Frame.new((28, instruments.row_count))
  instruments.draw(edit frame, senses, recent_climbs(flight), helm)
  words = if spare >= 0 { "home, {spare} m spare" } else { "{-spare} m short of home" }
  expect frame.text().contains("Glide  {words}")

  // The hint and the bar agree with it.
  expect hint.line(senses, helm).starts_with("Home is in range") == (spare >= 0)
  is_blue = course_bar.line(senses, helm, 57)[55].style == palette.ink(range_color)
  expect is_blue == (spare >= 0 and senses.altimeter >= 70.0)

  // What it promises is there, and at a steady speed it hides no more than 20 m and its rounding.
  while not flight.is_over() and flight.progress.next_point() is some(home) {
    flight.advance(approach.sky(), helm.controls(home))
  }

  height_left = to_meters(flight.glider.height)
  if spare >= 0 {
    expect flight.progress.is_finished() and height_left >= F64(spare)
  }

  if is_on_last_straight and senses.airspeed == helm.cruise and flight.progress.is_finished() {
    expect height_left < F64(spare + 40)
  }
}

test "with home next, the Glide line promises all that it safely can" (approach: Approach) {
  set_time_limit(120s)
  check_approach(approach)
}

test "the last straight ends at a gentle bank, and at ten degrees off, whatever the wind" {
  set_time_limit(120s)
  (bank, roll_ticks) = each((1, 2), (1, 3), (-1, 3))
  for off_track in [-11, -10, 9, 10] {
    check_approach(Approach {
      tow_ticks: 200,
      wind_heading: 30 * (off_track + 11) % 360,
      wind_speed: 45,
      speed: 160,
      speed_steps: 5,
      bank,
      roll_ticks,
      off_track,
      margin: 40,
    })
  }
}

// Heads on round the course from this much lower, with no lift, and says how far that gets.
fn glided_out(app: App, meters_lower: Int) -> (Progress, Glider) {
  var helm = copy app.helm, progress = app.race.player.progress, plane = app.race.player.glider
  helm.release()
  helm.go()
  var lift = -meters_lower * 4000
  while plane.stage is not :landed and progress.next_point() is some(point) {
    plane.fly(helm.controls(point), Air { wind: app.race.sky.wind, lift })
    progress.visit(plane.position)
    lift = 0
  }

  (progress, plane)
}

// What the Glide line says, which is negative if it's short of home.
fn spare_shown(screen: Str) -> Int {
  words = (screen.cut_text("Glide  ").1 else panic("there's no Glide line")).words().list()
  (digits, sign) = if words[0] == "home," { (words[1], 1) } else { (words[0], -1) }
  sign * (digits.to_int() else panic("{digits} isn't a height"))
}

test "the instruments promise no more of the course than can be glided at the chosen speed" {
  set_time_limit(120s)
  var game = play.start(each(1, 2)), mind = Pilot.new(:mabel), promises = 0, refusals = 0
  while game.app.replay is none {
    if game.app.race.tick % 200 == 0 {
      for cruise in [80, 110, 160] {
        var app = copy game.app
        app.helm.change_cruise((cruise - app.helm.cruise) / 10)
        cells = screen_of(app)
        screen = text_of(cells)
        spare = spare_shown(screen)
        expect screen.contains("Home is in range") == (spare >= 0 and app.helm.has_released)

        // The spare height is really there. No more is held back than 21 seconds of sink for each
        // leg, 20 m of rounding, and what's saved while the glider gathers speed.
        if app.race.player.glider.height > 1000 * spare + 1000 {
          legs = 4 - app.race.player.progress.reached
          held_back =
            legs * 21 * sink_rate(max(app.helm.cruise, app.race.player.glider.airspeed)) / 1000 + 50
          expect glided_out(app, spare).0.is_finished()
          expect not glided_out(app, spare + held_back).0.is_finished()
        }

        if spare >= 0 { promises += 1 } else { refusals += 1 }

        // The bar's blue ends at or before the place where the glider would land.
        (progress, plane) = glided_out(app, 0)
        share = 1.0 - progress.distance_left(plane.position) / progress.course.length()
        bar = cells[0][15..72]
        if bar.find_last_where(cell => cell.style.color == range_color.color()) is some(last) {
          expect F64(last + 1) / 57.0 <= share + 0.001
        }
      }
    }

    game.fly_a_second(edit mind)
  }

  expect promises >= 5 and refusals >= 20
}

test "no height to spare is enough to round every point" (situation: Situation, day: u32) {
  var progress = Progress.new(Course.new(day))
  needed = -situation.glide().spare_height(:with_turns(progress.legs_from(origin)), 0.0)
  heading = F64(situation.heading).to_radians()
  var plane = Glider.on_tow(origin, heading, whole(needed * 1000.0))
  while plane.stage is not :landed and progress.next_point() is some(point) {
    controls = Controls { steering: :toward(point), cruise: situation.cruise, release: true }
    plane.fly(controls, situation.air())
    progress.visit(plane.position)
  }

  expect progress.is_finished() and to_meters(plane.height) < 0.15 * needed
}

// How much more height it takes to get home than the Glide line says, if home is the next point.
fn shortfall(start: Glider, home: Vec, glide: Glide, is_on_last_straight: Bool = false) -> F64 {
  var plane = start, progress = Progress.new(Course { points: [home; 4] })
  for _ in 0..3 { progress.visit(home) }
  legs = progress.legs_from(plane.position)
  promised = -WayHome { glide, altimeter: 0.0, legs, is_on_last_straight }.spare_on_glide_line()
  while plane.stage is :free and not progress.is_finished() {
    plane.fly(
      Controls { steering: :toward(home), cruise: glide.cruise },
      Air { wind: glide.wind, lift: 0 },
    )
    progress.visit(plane.position)
  }

  expect progress.is_finished()
  to_meters(start.height - plane.height) - promised
}

test "the Glide line is true flat out, just after banking away from home" {
  air = Air { wind: vec(0.0, 3.8), lift: 0 }
  var plane = Glider.on_tow(origin, 0.0, 900_000)
  for _ in 0..60 { plane.fly(Controls { cruise: 160, release: true }, air) }
  for _ in 0..6 { plane.fly(Controls { steering: :bank(3), cruise: 160 }, air) }
  home = plane.position + along(F64(200).to_radians()) * 420.0
  glide = Glide { wind: air.wind, airspeed: plane.airspeed, cruise: 160 }
  expect shortfall(plane, home, glide) <= 0.0
}

test "the height that the Glide line counts on gets home" (
  situation: Situation,
  bearing: Degrees,
  tens: u8,
) {
  plane = situation.glider_at(1500)
  home = plane.position + along(F64(bearing).to_radians()) * (401.0 + 10.0 * F64(tens))
  expect shortfall(plane, home, situation.glide()) <= 0.0
}

// The worst start is hard over, with the goal behind on the other side, and the wind carrying the
// glider away from it.
test "the range and the Glide line hold at every speed, from a hard turn the wrong way" {
  set_time_limit(120s)
  cruise: Airspeed = 10 * each(8..=16)
  for speed in [cruise, 160] {
    for wind_heading in [0, 30, 60, 90] {
      situation = Situation {
        heading: 0,
        height: 300,
        bank: 0,
        speed,
        cruise,
        wind_heading,
        wind_speed: 45,
        swerve: 9,
      }

      (plane, range) = (situation.glider(), situation.range())
      for bearing in 180..=250 by 5 {
        direction = along(F64(bearing).to_radians())
        expect reaches(plane, range.center + direction * range.radius, situation.glide())
        for gap in [401.0, 450.0, 900.0] {
          expect shortfall(plane, plane.position + direction * gap, situation.glide()) <= 0.0
        }
      }
    }
  }
}

// The worst start is rolling away from a home that's already 10° off, at a speed that isn't the
// cruising speed.
test "20 m is enough on the last straight, at every speed and in every wind" {
  set_time_limit(120s)
  (speed, cruise): (Airspeed, Airspeed) = (each(75, 110, 160), 10 * each(8..=16))
  for wind_heading in 0..360 by 45 {
    situation = Situation {
      heading: 0,
      height: 1500,
      bank: 0,
      speed,
      cruise,
      wind_heading,
      wind_speed: 45,
      swerve: 3,
    }

    (plane, glide) = (situation.glider(), situation.glide())
    track = heading_of(along(plane.heading) * meters_per_second(plane.airspeed) + glide.wind)
    for degrees in [-10.0, 10.0] {
      direction = along(track + degrees.to_radians())
      for gap in [401.0, 450.0, 600.0, 900.0, 9000.0] {
        home = plane.position + direction * gap
        expect shortfall(plane, home, glide, is_on_last_straight: true) <= 0.0
      }
    }
  }
}
