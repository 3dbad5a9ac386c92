// What the Glide line, and all that follows it, says with home next.
import extra/tui { Frame }
import ./climbs { recent_climbs }
import ./course { Course }
import ./flight { Flight }
import ./flying { flown_in, tow_then }
import ./format
import ./geometry { along, heading_of, origin, whole }
import ./glider { Airspeed, Bank, meters_per_second, sink_rate, to_meters }
import ./helm { Helm }
import ./land { Land }
import ./palette { range_color }
import ./panel
import ./plans
import ./play { Game, left, right }
import ./screens { screen_of }
import ./sky { Sky }

fn Game.is_blue_to_home(self) -> Bool {
  bar = screen_of(@app)[0]
  home = bar.find_where(cell => cell.char == 'H') else panic("the bar ends at H")
  bar[home - 1].style.color == range_color.color()
}

test "on the last straight, a glide that's sure to get home is said to" {
  var game = plans.flat_out_on_day_8518.start()
  for (clock, spare) in [("18:02", 50), ("18:20", 60), ("19:02", 60)] {
    game.fly_to(clock)
    expect game.shows("Glide home, {spare} m spare")
    expect game.is_blue_to_home() and game.shows("Home is in range.")
  }

  game.fly_out()
  expect game.shows("1 You home in 19:03")
  expect game.shows("go at 15:20 at 130 km/h, home in 18:52")
  misses = game.app.replay?.debrief.misses else panic("the flight is over")
  expect misses.map(miss => format.clock(miss.tick)) == ["4:26", "4:56", "8:49"]
}

test "circling with home next sets aside the usual height" {
  var game = plans.flat_out_on_day_8518.plus([("18:20", " ")]).until("18:30")
  expect game.shows("Glide 20 m short of home") and not game.is_blue_to_home()
}

test "a glide that's short is less so on the last straight, but not before it" {
  var game = plans.short_on_day_48.until("16:00")
  expect game.shows("for point 3") and game.shows("Glide 460 m short of home")
  game.fly_to("16:30")
  expect game.shows("for home") and game.shows("Glide 310 m short of home")
}

test "flying straight at home isn't the last straight while a point is still to round" {
  var game = plans.second_on_day_109.plus([("15:00", right), ("15:08", left)]).until("15:13")
  expect game.shows("level") and game.app.race.player.progress.reached == 2
  expect game.shows("Glide home, 240 m spare")
}

type TowTicks = Int where 130 <= it <= 500
type Degrees = Int where 0 <= it < 360
type WindTenths = Int where 0 <= it <= 45
type SpeedSteps = Int where -3 <= it <= 5
type RollTicks = Int where 0 <= it <= 4
type OffTrack = Int where -14 <= it < 14
type Margin = Int where -20 <= it <= 40

// A glider that has home next, and is more or less on its way there.
data Approach {
  tow_ticks: TowTicks,
  wind_heading: Degrees,
  wind_speed: WindTenths,
  speed: Airspeed,
  speed_steps: SpeedSteps,  // the presses of ↑ that set the cruising speed
  bank: Bank,
  roll_ticks: RollTicks,  // how long it has been rolling into that bank
  off_track: OffTrack,    // home is this many degrees and a half to the right of its track
  margin: Margin,         // roughly the height that it will have left
}

// With the clouds on the ground, no air rises or sinks.
fn Approach.sky(self) -> Sky {
  wind = along(F64(@wind_heading).to_radians()) * (F64(@wind_speed) / 10.0)
  Sky { land: Land { day: 1 }, wind, cloud_base: 0.0 }
}

fn Approach.flown_on(self, course: Course) -> Flight {
  flown_in(@sky(), course, tow_then(@tow_ticks, [(0, 70), (@bank, u8(@roll_ticks))], @speed))
}

// The three points are all where it lets go.
fn Approach.flight(self, cruise: Airspeed) -> Flight {
  trial = @flown_on(Course.new(1))
  (plane, release) = (trial.glider, trial.track[@tow_ticks].glider.position)
  track = heading_of(along(plane.heading) * meters_per_second(plane.airspeed) + @sky().wind)
  direction = along(track + (F64(@off_track) + 0.5).to_radians())
  seconds = (to_meters(plane.height) - F64(@margin)) / to_meters(sink_rate(cruise))
  gap = 400.0 + seconds * (meters_per_second(cruise) + @sky().wind.dot(direction))
  @flown_on(Course { points: [release, release, release, plane.position + direction * gap] })
}

fn check_approach(approach: Approach) {
  var helm = Helm.new()
  helm.release()
  helm.change_cruise(approach.speed_steps)
  var flight = approach.flight(helm.cruise)
  expect flight.progress.reached == 3
  senses = flight.senses(approach.sky(), [], 0)

  // The line sets aside 20 m on the last straight, and otherwise as much as the rivals do.
  is_on_last_straight = -10 <= approach.off_track < 10 and flight.glider.pull.abs() < 35
  usual_allowance = -senses.glide(helm.cruise).spare_height([origin], 0.0)
  freed = if is_on_last_straight { usual_allowance - 20.0 } else { 0.0 }
  spare = whole(((senses.spare_height(helm.cruise) + freed) / 10.0).floor()) * 10
  var frame = Frame.new((28, panel.instrument_rows))
  panel.draw_instruments(edit frame, senses, recent_climbs(flight), helm)
  words = if spare >= 0 { "home, {spare} m spare" } else { "{-spare} m short of home" }
  expect frame.text().contains("Glide  {words}")

  // The hint and the bar agree with it.
  expect panel.advice(senses, helm).starts_with("Home is in range") == (spare >= 0)
  is_blue = panel.course_bar(senses, helm, 57)[55].style == palette.ink(range_color)
  expect is_blue == (spare >= 0 and senses.altimeter >= 70.0)

  // What it promises is there, and at a steady speed it hides no more than 20 m and its rounding.
  while not flight.is_over() and flight.progress.next_point() is some(home) {
    flight.advance(approach.sky(), helm.controls(home))
  }

  height_left = to_meters(flight.glider.height)
  if spare >= 0 {
    expect flight.progress.is_finished() and height_left >= F64(spare)
  }

  if is_on_last_straight and senses.airspeed == helm.cruise and flight.progress.is_finished() {
    expect height_left < F64(spare + 40)
  }
}

test "with home next, the Glide line promises all that it safely can" (approach: Approach) {
  set_time_limit(120s)
  check_approach(approach)
}

test "the last straight ends at a gentle bank, and at ten degrees off, whatever the wind" {
  set_time_limit(120s)
  (bank, roll_ticks) = each((1, 2), (1, 3), (-1, 3))
  for off_track in [-11, -10, 9, 10] {
    check_approach(Approach {
      tow_ticks: 200,
      wind_heading: 30 * (off_track + 11) % 360,
      wind_speed: 45,
      speed: 160,
      speed_steps: 5,
      bank,
      roll_ticks,
      off_track,
      margin: 40,
    })
  }
}
