import ./plans { gliding, second_on_day_109 }
import ./play { up }
import ./screens { screen_of, text_of }

test "the tug's climb isn't called lift, just after letting go" {
  app = gliding(7, 580, 4)
  expect app.race.player.track[584].climb < -1.0
  expect not text_of(screen_of(app)).contains("Lift!")
}

test "lift is called only where the air was rising, and always where it rose well" {
  set_time_limit(120s)
  var app = gliding(each(1..=3), each(200, 580), 0)
  app.helm.release()
  while app.replay is none {
    felt_at = app.race.tick - 11
    plane = app.race.player.track[felt_at].glider
    lift = app.race.sky.lift_at(plane.position, F64(plane.height) / 1000.0, F64(felt_at) / 4.0)
    is_called = line(app.race.player_senses(0), app.helm).starts_with("Lift!")
    if is_called { expect lift > 1.0 }
    if lift > 2.6 and plane.stage is :free { expect is_called }

    app.beat()
  }
}

test "the hint follows the flight, from the tow to a low glide" {
  var game = second_on_day_109.plus([("7:00", up.repeat(5))]).start()
  for (clock, words) in [
    ("0:30", "On tow. Wait for some height"),
    ("2:00", "The tug climbs slower"),
    ("4:30", "Look for lift under birds"),
    ("10:20", "The lift ends at the clouds"),
    ("14:40", "You're low"),
  ] {
    game.fly_to(clock)
    expect game.screen().lines()[22].starts_with(" {words}")
  }
}
