import ./course { Course, Progress }
import ./geometry { vec }
import ./signs { Cloud, Look, Signs }

const square = Course { points: [vec(0.0, 9000.0), vec(9000.0, 9000.0), vec(9000.0, 0.0), origin] }

fn cruising(gauge: F64, signs: Signs = Signs {}) -> Senses {
  Senses {
    time: 300.0,
    stage: :free,
    position: origin,
    heading: 0.0,
    airspeed: 110,
    altimeter: 700.0,
    gauge,
    gauge_stage: :free,
    average: gauge,
    trail: [],
    progress: Progress.new(square),
    is_on_last_straight: false,
    wind: vec(3.0, 0.0),
    cloud_base: 1300.0,
    signs,
  }
}

fn steering_for(senses: Senses) -> glider.Steering {
  var pilot = Pilot.new(:mabel)
  pilot.decide(senses).steering
}

fn one_cloud(look: Look) -> Signs {
  Signs { clouds: [Cloud { position: vec(800.0, 3000.0), look, radius: 300.0 }] }
}

test "with nothing to go by, a rival heads for the next point" {
  expect steering_for(cruising(-1.8)) == :toward(square.points[0])
  expect steering_for(cruising(-1.8, one_cloud(:fading))) == :toward(square.points[0])
}

test "a rival looks for lift upwind of a young cloud" {
  expect steering_for(cruising(-1.8, one_cloud(:young))) is :toward(place)
    and place.y == 3000.0
    and 100.0 < place.x < 400.0
}

test "a rival circles once its gauge shows a good climb, unless it's near the clouds" {
  expect steering_for(cruising(2.0)) is :bank(_)
  expect steering_for(Senses { ..cruising(2.0), altimeter: 1200.0 }) is :toward(_)
}
