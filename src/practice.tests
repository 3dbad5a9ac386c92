// Taking over from the replay, by the keys that a player would press.
import ./play { Game, escape, right }

test "the advised glide gets home when it was said to, and is only practice" {
  set_time_limit(120s)
  var game = play.second_on_day_109()
  game.press("\r")
  expect game.shows("f fly from here") and not game.shows("ractice")
  game.press("gf\r")
  game.wait(2)
  expect game.shows("Practice Day 109 9:30") and game.shows("paused")
  game.press("p")
  game.fly_out([])
  expect game.shows("1 You home in 18:22") and game.shows("That was practice")
  expect game.shows("Your real result: second, home in 19:27.") and not game.shows("won")

  // The replay and the analysis have the whole flight, with its new ending.
  game.press("a")
  expect game.shows("Analysis of practice on day 109") and game.shows("1 You 698 m 4:00")
  expect game.shows("0:26 ahead of Mabel: tow lost 0:52") and not game.shows("won")
  game.press(escape)
  game.press("\r")
  expect game.shows("Time 0:00 of 18:22") and game.shows("Practice")

  // Taking over again doesn't make the first practice real.
  game.press("{right.repeat(10)}fp")
  game.fly_out([])
  expect game.shows("You down") and game.shows("Your real result: second, home in 19:27.")
  game.press(each("r", "n"))
  expect not game.shows("ractice")
  game.press("\r ")
  game.fly_out([])
  expect game.shows("You landed before the finish.") and not game.shows("ractice")
}

test "a climb can be flown again from its start, to the same standings" {
  var game = play.second_on_day_109()
  game.press("a\rf")
  expect game.shows("Day 109 6:32") and game.shows("paused") and game.shows("circling")
  game.press("p")
  game.fly_out([("10:30", "\r")])
  expect game.shows("1 Mabel home in 18:48") and game.shows("2 You home in 19:27")
  expect game.shows("3 Otto home in 19:50") and game.shows("4 Ines home in 26:54")
  expect game.shows("That was practice") and not game.shows("You came second")
}

test "on tow and at the end, f only says why it can't" {
  var game = play.no_climb_on_day_7()
  (steps, words) = each(
    (0, "Can't at 0:00: still on tow."),
    (4, "Can't at 2:00: still on tow."),
    (8, "Can't at 4:00: still on tow."),
    (21, "Can't at 10:06: flight is over."),
  )

  game.press("\r{right.repeat(steps)}f")
  game.wait(2)
  expect game.shows(words) and game.shows("Replay of day 7 16×") and not game.app.is_practice()
  game.press(play.left)
  expect not game.shows("Can't")
}

test "off tow, f hands over a glider that's flying free, and hides the air again" {
  var game = play.no_climb_on_day_7()
  game.press("\r{right.repeat(10)}f a")
  expect game.shows("Practice Day 7 5:00") and game.shows("circling")
  expect game.app.replay is none and game.app.analysis is none
  game.press("p")
  game.fly_out([])
  expect game.shows("Your real result: fourth, down 10.9 km out.")
}
