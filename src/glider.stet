// How a glider flies, on tow and off it. Heights are whole millimeters, and rates of climb are
// millimeters a second, so that the rules about them can be proved exactly.
import math { pi, tau }
import ./geometry { Vec, along, distance, heading_of, turn_between, whole }

pub const ticks_per_second = 4
pub const tick_seconds = 1.0 / F64(ticks_per_second)

// The usual circle is flown at this bank and speed, which make it this many meters in radius. It
// takes 82 ticks to go round.
pub const circling_bank = 2
pub const circling_speed = 75
pub const circle_radius = 68.0

pub const tow_ceiling = 900_000

const gravity = 9.81
const tow_speed = 100
const tow_circuit_radius = 700.0

// The width of the tightest circle at top speed. A fast turn could go round and round a place
// that's any nearer.
const close_by = 400.0

// In radians. A fast turn through any more than this could cost more height than the range allows.
const sharp_turn = 2.0

pub type Airspeed = Int where 75 <= it <= 160  // km/h

// How hard the glider is turning to the right, as a percentage of gravity. 100 is a 45 degree bank.
type Pull = Int where -100 <= it <= 100

// From a steep left turn, through wings level, to a steep right turn.
pub type Bank = Int where -3 <= it <= 3

pub type Steering = bank(Bank) | toward(Vec)

// All that anyone can do to a glider, whether they're the player or a rival.
pub data Controls { steering: Steering = :bank(0), cruise: Airspeed = 110, release: Bool = false }

// The air at the glider.
pub data Air { wind: Vec, lift: Int }

pub type Stage = towed | free | landed

pub type Glider {
  pub readonly position: Vec,
  pub readonly heading: F64,
  pub readonly height: Int,
  pub readonly stage: Stage = :towed,
  pub readonly airspeed: Airspeed = tow_speed,
  pub readonly pull: Pull = 0,
}
  claim @height >= 0
  claim if @stage is :landed { @height == 0 }

pub fn Glider.on_tow(position: Vec, heading: F64, height: Size = 0) -> Glider {
  Glider { position, heading, height }
}

// Flies for one tick.
pub fn Glider.fly(edit self, controls: Controls, air: Air) {
  // The line is dropped just when the pilot asks, and can't be picked up again.
  claim (@stage is :towed) == (old @stage is :towed and not controls.release)

  // With no power, it does worse than the air around it, by at least a meter a second.
  claim if @stage is :free {
    (@height - old @height) * ticks_per_second <= air.lift - 1000
  }

  // So nothing that the pilot does can gain height unless the air is rising.
  claim if @stage is not :towed and air.lift <= 0 { @height < old @height or @height == 0 }

  // A landing is final.
  claim if old @stage is :landed { identical(self, old self) }

  if @stage is :landed { return }
  if controls.release { @stage = :free }
  is_towed = @stage is :towed
  steering = if is_towed { Steering.toward(@tow_target()) } else { controls.steering }
  @pull += (@pull_for(steering, air.wind) - @pull).clamp(-12, 12)
  if not is_towed { @airspeed += (@speed_for(controls) - @airspeed).clamp(-2, 1) }

  speed = meters_per_second(@airspeed)
  @heading = (@heading + F64(@pull) / 100.0 * gravity / speed * tick_seconds).floor_mod(tau)
  @position = @position + ground_velocity(@heading, @airspeed, air.wind) * tick_seconds

  own_climb = if is_towed { tow_climb(@height) } else { -sink_rate(@airspeed, @pull) }
  @height = max(@height + (air.lift + own_climb).floor_div(ticks_per_second), 0)
  if @height == 0 and not is_towed { @stage = :landed }
}

// The drag of speed, plus the drag of carrying its weight, which grows in a turn. At best, that's
// a glide of about 20 to 1 at 80 km/h.
pub fn sink_rate(airspeed: Airspeed, pull: Pull = 0) -> Int {
  claim result >= 1000

  airspeed * airspeed * airspeed / 930 + 44 * (10_000 + pull * pull) / (10 * airspeed)
}

// The tug climbs ever more slowly, so at some height a thermal becomes the quicker way up.
pub fn tow_climb(height: Int) -> Int { (tow_ceiling - height) / 160 }

pub fn meters_per_second(airspeed: Airspeed) -> F64 { F64(airspeed) / 3.6 }

// In meters a second.
pub fn ground_velocity(heading: F64, airspeed: Airspeed, wind: Vec) -> Vec {
  along(heading) * meters_per_second(airspeed) + wind
}

pub fn to_meters(millimeters: Int) -> F64 { F64(millimeters) / 1000.0 }

// In a gentle bank, or more.
pub fn Glider.is_banked(self) -> Bool { @pull.abs() >= pull_of(1) }

pub fn Glider.is_turning_hard(self) -> Bool { @stage is :free and @pull.abs() > pull_of(1) }

// Whether a bank is more than a gentle turn, to either side.
pub fn is_circling_bank(bank: Bank) -> Bool { bank.abs() >= circling_bank }

pub table pull_of(bank: Bank) -> Pull {
  -3 => -100
  -2 => -65
  -1 => -35
  0  => 0
  1  => 35
  2  => 65
  3  => 100
}

// Anything more than a gentle turn is flown slowly, to keep the circle small. So is the way to a
// place that's close by, or behind.
fn Glider.speed_for(self, controls: Controls) -> Airspeed {
  is_tight = match controls.steering {
    :bank(bank) => is_circling_bank(bank)
    :toward(place) => distance(@position, place) < close_by
      or turn_between(@heading, heading_of(place - @position)).abs() > sharp_turn
  }

  if is_tight { circling_speed } else { controls.cruise }
}

fn Glider.pull_for(self, steering: Steering, wind: Vec) -> Pull {
  match steering {
    :bank(bank) => pull_of(bank)
    // Turning now would only circle it, so fly on until there's room.
    :toward(place) if @is_inside_turn(place, wind) => 0
    :toward(place) => {
      track = heading_of(place - @position)
      crosswind = wind.dot(along(track + pi / 2.0))
      heading = track - (crosswind / meters_per_second(@airspeed)).asin()

      // The faster it flies, the harder it has to pull for the same rate of turn.
      whole(turn_between(@heading, heading) * 2.2 * F64(@airspeed)).clamp(-100, 100)
    }
  }
}

// Whether a place is inside the tightest circle to either side, with a fifth added for rolling in.
fn Glider.is_inside_turn(self, place: Vec, wind: Vec) -> Bool {
  speed = meters_per_second(circling_speed)
  radius = speed * speed / gravity * 1.2
  drift = wind * (distance(@position, place) / speed)
  offset = place - drift - @position
  offset.length_squared() < 2.0 * radius * offset.cross(along(@heading)).abs()
}

// The tug circles the airfield, so a tow gains height but no distance.
fn Glider.tow_target(self) -> Vec { along(heading_of(@position) + 0.5) * tow_circuit_radius }
