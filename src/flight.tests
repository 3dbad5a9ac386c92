import ./flying { flown, straight_glide, tow_then }
import ./geometry { vec }

// A long tow, and then each of these banks for ten seconds.
fn after_banks(day: Int, banks: [glider.Bank]) -> Flight {
  flown(day, tow_then(600, banks.first_items(30).map(bank => (bank, u8(40)))))
}

test "the gauge and the trail are equally late" (day: u32, banks: List<glider.Bank>) {
  flight = after_banks(day, banks)
  senses = flight.senses(Sky.new(day), [], 100)
  then = flight.ticks() - 10
  gained = flight.track[then].glider.height - flight.track[then - 1].glider.height
  expect senses.gauge == F64(gained * 4) / 1000.0
  expect senses.trail.size == 101 and senses.trail[..91].all(mark => mark.climb is not none)
  expect senses.trail[91..].all(mark => mark.climb is none and mark.gained_since == 0.0)
  expect senses.trail[90].climb == senses.gauge
  expect senses.trail[90].position == flight.track[then].glider.position
}

test "the record agrees with the air that the replay shows" (day: u32, banks: List<glider.Bank>) {
  flight = after_banks(day, banks)
  for tick in 601..flight.ticks() {
    before = flight.track[tick - 1].glider
    after = flight.track[tick]
    lift = Sky.new(day).lift_at(before.position, to_meters(before.height), F64(tick - 1) / 4.0)
    sink = to_meters(glider.sink_rate(after.glider.airspeed, after.glider.pull))
    expect after.climb.is_near(lift - sink, 0.005)
  }
}

test "a point counts in free flight, and not on tow" {
  nearby = Course { points: [origin, vec(9000.0, 0.0), origin, origin] }
  var flight = Flight.new(nearby, 0.0)
  for _ in 0..20 { flight.advance(Sky.new(1), Controls {}) }
  expect flight.progress.reached == 0
  flight.advance(Sky.new(1), Controls { release: true })
  expect flight.progress.reached == 1
}

test "a flight ends where it lands" {
  var flight = after_banks(1, [])
  for _ in 0..4000 {
    flight.advance(Sky.new(1), Controls { cruise: 160, release: true })
  }

  expect flight.is_over() and not flight.progress.is_finished() and flight.ticks() < 4000
  expect flight.fix_at(9999).glider == flight.glider
}

test "a pilot is told of a circling glider only within 3 km" {
  flight = after_banks(1, [])
  here = flight.glider.position
  near = Circler { position: here + vec(0.0, 2990.0), height: 500.0 }
  far = Circler { position: here - vec(3010.0, 0.0), height: 500.0 }
  expect flight.senses(Sky.new(1), [far, near], 0).signs.gliders == [near]
}

test "a glider that touches down just inside the finish is home" {
  trial = straight_glide(1, 400, Course { points: [vec(90_000.0, 0.0); 4] })
  (halfway, touchdown) = (trial.track[700].glider.position, trial.glider.position)
  home = touchdown + (touchdown - halfway).normalize_or_zero() * 399.0
  flight = straight_glide(1, 400, Course { points: [halfway, halfway, halfway, home] })
  expect flight.glider.stage is :landed and flight.distance_left() == 0.0
  expect flight.progress.is_finished()
}

test "a flight can be had as it stood at any tick" (day: u32, banks: List<glider.Bank>, keep: u8) {
  whole_flight = after_banks(day, banks)
  for then in [after_banks(day, banks.first_items(keep % 8)), Flight.new(Course.new(day), 0.0)] {
    again = whole_flight.until(then.ticks())
    expect again.glider == then.glider and again.track == then.track and again.gauge == then.gauge
    expect again.progress.reached == then.progress.reached
  }
}
