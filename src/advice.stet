// When the player should have gone for home, found by trying it through the day's real air.
import ./flight { Flight }
import ./glide { Glide }
import ./glider { Airspeed, Controls, ticks_per_second }
import ./helm { cruising_speeds }
import ./sky { Sky }

const ticks_between_tries = 10 * ticks_per_second
const seconds_worth_saving = 10

// A glide that leaves at one tick, and is home at another.
pub data FinalGlide { start: Size, cruise: Airspeed, finish: Size }

pub type Advice =
  | go(glide: FinalGlide, seconds_saved: Int?)  // A flight that landed out has no time to beat.
  | little_to_gain
  | no_way_home

pub fn Advice.of(flight: Flight, sky: Sky) -> Advice {
  finish: Size? = if flight.progress.is_finished() { flight.ticks() } else { none }
  judge(best_glide(flight, sky), finish)
}

// Times are compared as they're shown, in whole seconds.
fn judge(best: FinalGlide?, finish: Size?) -> Advice {
  glide = best else return if finish is none { :no_way_home } else { :little_to_gain }
  ticks = finish else return :go(glide, none)
  saved = ticks / ticks_per_second - glide.finish / ticks_per_second
  if saved >= seconds_worth_saving { :go(glide, saved) } else { :little_to_gain }
}

// The glide that's home soonest, and of equals the earliest.
fn best_glide(flight: Flight, sky: Sky) -> FinalGlide? {
  // It sets aside the usual height for a turn, even on the last straight.
  claim before Glide.spare_height(_, route, _) { route is :with_turns(_) }

  speeds = cruising_speeds()
  var best: FinalGlide? = none
  for start in 0..flight.ticks() by ticks_between_tries {
    if best is some(glide) and glide.finish <= start { break }
    if flight.track[start].glider.stage is :towed { continue }
    cruise = speeds.last_where(speed => {
      flight.way_home_at(start, sky.wind, speed).spare_with_turns() >= 0.0
    }) else continue

    finish = glide_home(flight.until(start), sky, cruise) else continue
    if best is some(glide) and glide.finish <= finish { continue }
    best = FinalGlide { start, cruise, finish }
  }

  best
}

// Flies on as the helm does after Enter. Gives the tick at which that gets home, if it does.
fn glide_home(take flight: Flight, sky: Sky, cruise: Airspeed) -> Size? {
  while flight.progress.next_point() is some(point) {
    if flight.is_over() { return none }
    flight.advance(sky, Controls { steering: :toward(point), cruise, release: true })
  }

  flight.ticks()
}
