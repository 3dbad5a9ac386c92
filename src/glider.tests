import ./geometry { distance, origin, vec }

const still = Air { wind: origin, lift: 0 }

// The glider once these controls have been held for so long.
fn held(take glider: Glider, seconds: Int, controls: Controls, air: Air = still) -> Glider {
  for _ in 0..seconds * ticks_per_second { glider.fly(controls, air) }
  glider
}

fn aloft(airspeed: Airspeed) -> Glider {
  Glider { position: origin, heading: 0.0, height: 1_000_000, stage: :free, airspeed }
}

test "the tug stays by the airfield, below its ceiling, until the pilot lets go" {
  controls = Controls { steering: :toward(vec(9000.0, 0.0)) }
  air = Air { wind: vec(4.5, 0.0), lift: 0 }
  glider = held(Glider.on_tow(origin, 1.0), each(300, 3000), controls, air)
  expect glider.stage is :towed and 700_000 < glider.height <= tow_ceiling
  expect glider.position.length() < 900.0
  expect held(glider, 1, Controls { release: true }).stage is :free
}

test "letting go on the ground is a landing" {
  expect held(Glider.on_tow(origin, 0.0), 1, Controls { release: true }).stage is :landed
}

test "it glides 20 to 1 at its best, and less than half as far flat out" {
  slow = held(aloft(80), 2000, Controls { cruise: 80 })
  fast = held(aloft(160), 2000, Controls { cruise: 160 })
  expect slow.stage is :landed and 19_800.0 < slow.position.y < 20_400.0
  expect fast.stage is :landed and 9000.0 < fast.position.y < 9900.0
}

test "a circle slows the glider, drifts with the wind, and climbs in lift" {
  air = Air { wind: vec(3.0, 0.0), lift: 3000 }
  glider = held(aloft(110), 200, Controls { steering: :bank(each(-2, 2)) }, air)
  expect glider.airspeed == circling_speed and glider.is_turning_hard()
  expect distance(glider.position, vec(600.0, 0.0)) < 250.0
  expect 1_330_000 < glider.height < 1_350_000
}

test "a right bank turns right, and a steeper one sinks faster" {
  expect held(aloft(80), 5, Controls { steering: :bank(1) }).position.x > 0.0
  expect sink_rate(75, 0) < sink_rate(75, 65) < sink_rate(75, -100)
}

test "steering for a place allows for a crosswind" {
  air = Air { wind: vec(4.5, 0.0), lift: 0 }
  glider = held(aloft(80), 200, Controls { steering: :toward(vec(0.0, 9000.0)), cruise: 80 }, air)
  expect glider.position.x.abs() < 25.0
}

test "steering for a place close by gets there, and doesn't circle it" {
  speed: Airspeed = each(75, 110, 160)
  air = Air { wind: each(origin, vec(4.5, 0.0), vec(0.0, -4.5)), lift: 0 }
  for meters in [30.0, 50.0, 100.0, 200.0, 350.0, 450.0] {
    for bearing in 0..12 {
      place = along(F64(bearing * 30).to_radians()) * meters
      var glider = aloft(speed), ticks = 0
      while distance(glider.position, place) >= 20.0 {
        glider.fly(Controls { steering: :toward(place), cruise: speed }, air)
        ticks += 1
        expect ticks < 45 * ticks_per_second
      }
    }
  }
}
