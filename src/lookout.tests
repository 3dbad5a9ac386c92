import ./geometry { origin, vec }

type Time = Int where 0 <= it <= 5000

test "birds circle only in rising air" (day: u32, time: Time) {
  sky = Sky.new(day)
  for flock in look_around(sky, origin, F64(time), []).birds {
    expect sky.lift_at(flock.position, flock.height, F64(time)) > 0.0
  }
}

test "a young cloud has a live thermal below it, and a fading one doesn't" (day: u32, time: Time) {
  sky = Sky.new(day)
  for thermal in sky.thermals_near(origin, 5000.0, 0.0, F64(time)) {
    cloud = cloud_over(sky, thermal, F64(time)) else continue
    strength = sky.core_of(thermal, 200.0, F64(time)).strength
    if cloud.look is :young { expect strength > 0.7 * thermal.strength }
    if cloud.look is :fading { expect strength < 0.2 * thermal.strength }
  }
}

test "a cloud doesn't give away the strength of its thermal" (day: u32, time: Time) {
  sky = Sky.new(day)
  for thermal in sky.thermals_near(origin, 5000.0, 0.0, F64(time)) {
    weak = Thermal { ..thermal, strength: 0.1 }
    expect cloud_over(sky, thermal, F64(time)) == cloud_over(sky, weak, F64(time))
  }
}

test "some thermals show themselves, and some don't" {
  sky = Sky.new(each(1..6))
  thermals = sky.thermals_near(origin, 7000.0, 0.0, 600.0)
  expect thermals.any(thermal => thermal.cloud_offset is none and thermal.bird_height is none)
  expect thermals.any(thermal => birds_in(sky, thermal, 600.0) is not none)
  clouds = look_around(sky, origin, 600.0, []).clouds
  expect Look.all.all(look => clouds.any(cloud => cloud.look == look))
}

test "a distant glider can't be seen" {
  near = Circler { position: vec(2900.0, 0.0), height: 500.0 }
  far = Circler { position: vec(0.0, 3100.0), height: 500.0 }
  expect look_around(Sky.new(1), origin, 0.0, [near, far]).gliders == [near]
}

test "every cloud within 7 km is seen, and every flock within 2 km" (day: u32, time: Time) {
  sky = Sky.new(day)
  thermals = sky.thermals_near(origin, 12_000.0, 0.0, F64(time))
  clouds = thermals.filter_map(thermal => cloud_over(sky, thermal, F64(time)))
  birds = thermals.filter_map(thermal => birds_in(sky, thermal, F64(time)))
  seen = look_around(sky, origin, F64(time), [])
  expect seen.clouds == clouds.filter(cloud => cloud.position.length() <= 7000.0)
  expect seen.birds == birds.filter(flock => flock.position.length() <= 2000.0)
}

test "a cloud doesn't fade while a quick thermal still feeds it from low down" {
  sky = Sky.new(127)
  for thermal in sky.thermals_near(origin, 5000.0, 0.0, 3539.0) {
    if cloud_over(sky, thermal, 3539.0)?.look == :fading {
      expect sky.core_of(thermal, 200.0, 3539.0).strength < 0.2 * thermal.strength
    }
  }
}

test "at the extremes of the weather, a cloud's look is true to the lift low down" {
  sky = Sky { ..Sky.new(1), cloud_base: each(1100.0, 1400.0) }
  thermal = Thermal {
    source: origin,
    start: 0.0,
    lifetime: each(650.0, 1000.0),
    strength: 5.0,
    radius: 300.0,
    rise: each(3.5, 5.0),
    cloud_offset: origin,
  }

  var looks = List<Look>()
  for time in 0..1600 {
    cloud = cloud_over(sky, thermal, F64(time)) else continue
    strength = sky.core_of(thermal, 200.0, F64(time)).strength
    if cloud.look is :young { expect strength > 3.5 }
    if cloud.look is :fading { expect strength == 0.0 }
    looks.push(cloud.look)
  }

  looks.dedup()
  expect looks == [:young, :mature, :fading]
}
