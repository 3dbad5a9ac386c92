// Turns the true sky into what can be seen of it. The player and the rivals all look through this.
import ./geometry { Vec, distance }
import ./signs { Circler, Cloud, Look, Signs, bird_sight, cloud_sight, glider_sight }
import ./sky { Sky, Thermal, widest_offset }

// `circling` has the other gliders that are circling, wherever they are.
pub fn look_around(sky: Sky, eye: Vec, time: F64, circling: [Circler]) -> Signs {
  claim every cloud in result.clouds { distance(eye, cloud.position) <= cloud_sight }
  claim every flock in result.birds { distance(eye, flock.position) <= bird_sight }
  claim every other in result.gliders { distance(eye, other.position) <= glider_sight }

  thermals = sky.thermals_near(eye, cloud_sight + widest_offset, sky.cloud_base, time)
  clouds = thermals.filter_map(thermal => cloud_over(sky, thermal, time))
  birds = thermals.filter_map(thermal => birds_in(sky, thermal, time))
  Signs {
    clouds: clouds.filter(cloud => distance(eye, cloud.position) <= cloud_sight),
    birds: birds.filter(flock => distance(eye, flock.position) <= bird_sight),
    gliders: circling.filter(other => distance(eye, other.position) <= glider_sight),
  }
}

fn cloud_over(sky: Sky, thermal: Thermal, time: F64) -> Cloud? {
  offset = try thermal.cloud_offset
  age = thermal.age(sky.cloud_base, time)
  if not 0.0 <= age < 1.15 { return none }

  // A slow thermal may be dying near the ground while its cloud is still quite new, and a quick one
  // may be alive there while its cloud is old.
  age_low_down = thermal.age(200.0, time)
  is_young = age < 0.4 and age_low_down < 0.75
  is_fading = age >= 0.75 and age_low_down >= 1.0
  look: Look = if is_young { :young } else if is_fading { :fading } else { :mature }
  fullness = min(age / 0.55, (1.15 - age) / 0.3).clamp(0.0, 1.0)
  Cloud {
    position: sky.axis(thermal, sky.cloud_base) + offset,
    look,
    radius: 200.0 + 260.0 * fullness,
  }
}

fn birds_in(sky: Sky, thermal: Thermal, time: F64) -> Circler? {
  height = try thermal.bird_height
  core = sky.core_of(thermal, height, time)
  if core.strength < 2.0 { return none }
  Circler { position: core.center, height }
}
