// What the player has asked of the glider. A terminal doesn't say when a key is let go, so each
// setting stays until it's changed.
import ./geometry { Vec }
import ./glider { Airspeed, Bank, Controls, circling_bank, is_circling_bank }

const speed_step = 10
const slowest_cruise = 80
const fastest_cruise = 160

pub type Helm {
  pub readonly has_released: Bool = false,
  pub readonly bank: Bank? = none,  // none steers for the next point
  pub readonly cruise: Airspeed = 110,
  last_circle: Bank = circling_bank,
}

// Every cruising speed that can be set, slowest first.
pub fn cruising_speeds() -> List<Airspeed> {
  count = (fastest_cruise - slowest_cruise) / speed_step + 1
  List.filled_by(count, step => slowest_cruise + step * speed_step)
}

pub fn Helm.new() -> Helm { Helm {} }

pub fn Helm.release(edit self) { @has_released = true }

// Banks one step to the left (-1) or to the right (1). On tow, the tug does the steering.
pub fn Helm.lean(edit self, side: Int) {
  claim @has_released == old @has_released

  if not @has_released { return }
  bank = ((@bank else 0) + side).clamp(-3, 3)
  @bank = bank
  if is_circling_bank(bank) { @last_circle = bank }
}

// Levels the wings from a circle, and otherwise circles. Leveling for a moment is how a circle is
// moved toward better lift.
pub fn Helm.toggle_circle(edit self) {
  claim @has_released == old @has_released

  if not @has_released { return }
  bank = @bank else 0
  if bank.abs() == 1 { @last_circle = bank * circling_bank }
  @bank = if is_circling_bank(bank) { 0 } else { @last_circle }
}

pub fn Helm.go(edit self) {
  claim @has_released == old @has_released

  @bank = none
}

pub fn Helm.change_cruise(edit self, steps: Int) {
  claim @has_released == old @has_released

  @cruise = (@cruise + steps * speed_step).clamp(slowest_cruise, fastest_cruise)
}

pub fn Helm.controls(self, next_point: Vec) -> Controls {
  claim result.release == @has_released

  steering: glider.Steering = if @bank is some(bank) { :bank(bank) } else { :toward(next_point) }
  Controls { steering, cruise: @cruise, release: @has_released }
}

test "steering starts once the line is dropped" {
  var helm = Helm.new()
  helm.lean(1)
  helm.toggle_circle()
  expect helm == Helm.new()
  helm.release()
  for _ in 0..5 { helm.lean(-1) }
  expect helm.controls(geometry.origin) == Controls { steering: :bank(-3), release: true }
  helm.go()
  expect helm.controls(geometry.origin).steering == :toward(geometry.origin)
}

test "a circle is taken up again after leveling, and a gentle turn tightens into one" {
  var helm = Helm { has_released: true, bank: -1 }
  var banks = List<Int?>()
  for _ in 0..3 {
    helm.toggle_circle()
    banks.push(helm.bank)
  }

  expect banks == [-2, 0, -2]
}

test "the cruising speed stays between 80 and 160" {
  var helm = Helm.new()
  for _ in 0..9 { helm.change_cruise(1) }
  expect helm.cruise == 160
  for _ in 0..9 { helm.change_cruise(-1) }
  expect helm.cruise == 80
}

expect cruising_speeds() == [80, 90, 100, 110, 120, 130, 140, 150, 160]
