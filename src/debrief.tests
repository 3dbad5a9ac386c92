import ./course { Course }
import ./glider { Controls }
import ./race { Race }

// Tows for 150 seconds, and then glides straight on until it lands.
fn straight_glide(day: Int) -> Flight {
  var flight = Flight.new(Course.new(day), 0.0)
  while not flight.is_over() {
    flight.advance(Sky.new(day), Controls { release: flight.ticks() >= 600 })
  }

  flight
}

test "each miss was real lift, near the glider and at its height" (day: u32) {
  flight = straight_glide(day)
  sky = Sky.new(day)
  for miss in Debrief.of(flight, sky).misses {
    plane = flight.track[miss.tick].glider
    expect distance(plane.position, miss.center) == miss.distance and miss.distance <= 900.0
    expect sky.lift_at(miss.center, to_meters(plane.height), seconds_at(miss.tick)) > 1.5
    expect miss.is_to_right
      == (geometry.along(plane.heading).cross(miss.center - plane.position) < 0.0)
  }
}

test "a straight glide misses thermals, and gains nothing by circling" {
  debriefs = List.filled_by(5, day => Debrief.of(straight_glide(day), Sky.new(day)))
  expect debriefs.sum(debrief => debrief.misses.size) >= 5
  expect debriefs.all(debrief => debrief.circling_ticks == 0 and debrief.release_height > 400.0)
}

test "a thermal that was climbed in isn't missed" {
  var race = Race.new(1)
  race.run_out()
  flight = race.entries[each(0..3)].flight
  debrief = Debrief.of(flight, race.sky)
  expect debrief.circling_gain > 300.0
  for miss in debrief.misses {
    expect not (miss.distance < 150.0 and flight.track[miss.tick].glider.is_circling())
  }
}
