import ./plans
import ./play { down }

test "a miss is said to be flown through, or else how far off it was" {
  var game = plans.let_go(21, "4:00").finish()
  game.press("\r{down}")
  expect game.shows("Missed at 5:50: a +2.5 m/s climb that you flew through.")
  game.press(down)
  expect game.shows("Missed at 8:26: a +2.0 m/s climb 720 m to your left.")
}
