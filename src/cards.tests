import ./plans
import ./play { down }

test "the first race in README.md ends as it's shown there" {
  var game = plans.second_on_day_109.finish()
  for line in [
    "You came second.",
    "1 Mabel home in 18:48",
    "2 You home in 19:27",
    "3 Otto home in 19:50",
    "4 Ines home in 26:54",
    "You let go at 698 m, and circled for 4:04 at +3.4 m/s.",
    "You passed 1 good thermal, worth up to +2.3 m/s.",
    "Best glide: go at 9:30 at 110 km/h, home in 18:22, saving 1:05.",
  ] {
    expect game.shows(line)
  }
}

test "a player who's last, but got round, made it home" {
  var game = plans.climb_on_day_8518.plus([("12:30", "\r" + down.repeat(3))]).finish()
  expect game.shows("4 You home in 22:07")
  expect game.shows("You made it home.")
  debrief = game.app.replay?.debrief else panic("the flight is over")
  expect results(game.app.race, debrief, none)[0][0].text == "You made it home."
}

test "the results count one missed thermal, or none" {
  (plan, words) = each(
    (plans.second_on_day_109, "You passed 1 good thermal, worth up to +2.3 m/s."),
    (plans.let_go(7, "0:00"), "You passed no good thermal without using it."),
  )

  var game = plan.finish()
  expect game.shows(words)
}
