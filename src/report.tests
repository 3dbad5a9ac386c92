import ./analysis { Times }
import ./plans
import ./play { Game, down, escape, up }

test "the analysis has a row for each pilot, the gap and the player's climbs" {
  var game = plans.second_on_day_109.finish()
  game.press("a")
  expect game.shows("1 Mabel 621 m 3:08 4:44 10:56 2 +2.6 18:48 home")
  expect game.shows("2 You 698 m 4:00 4:04 11:23 1 +3.4 19:27 home")
  expect game.shows("0:39 behind Mabel: tow lost 0:52, climbing gained 0:40, gliding lost 0:27")
  expect game.shows("▶ 6:32 4:04 446 m 1284 m +3.4 m/s")
  expect game.shows("↑↓ choose a climb Enter see it in the replay Esc back")
}

test "a landing has no gap, and a flight with no climbs has none to choose" {
  var game = plans.no_climb_on_day_7.finish()
  game.press("a{down}{up}\r")
  expect game.shows("4:00 0:00 6:06 0 - 10:06 10.9 km out")
  expect game.shows("You made no climbs.") and not game.shows("Mabel:")
}

test "the analysis opens after letting go on the ground" {
  var game = plans.let_go(7, "0:00").finish()
  game.press("a")
  expect game.shows("4 You 0 m 0:00 0:00 0:00 0 - 0:00 21.8 km out") and game.shows("22:39 home")
}

test "Esc goes back to the results or the replay, and the replay waits meanwhile" {
  var game = plans.no_climb_on_day_7.finish()
  game.press(each("", "\r"))
  before = game.screen()
  expect game.shows("a analysis") and game.shows("q quit")
  game.press("a")
  game.wait(4)
  expect game.shows("Analysis of day 7")
  game.press(escape)
  expect game.screen() == before
}

test "there's no analysis until the flight is over" {
  var game = play.at_briefing(7)
  game.press("a\ra?a")
  expect game.app.analysis is none and not game.shows("analysis")
}

test "Enter opens the replay at the start of the chosen climb, paused" {
  var game = plans.well_judged_on_day_72.finish()
  (keys, start) = each((up, "4:43"), (down.repeat(3), "11:42"), (down + up, "4:43"))
  game.press("a{keys}\r")
  game.wait(2)
  expect game.shows("Time {start} of 19:56") and game.shows("paused")
}

// A high tow, and then a tight circle in every half minute.
fn many_climbs() -> Game {
  var plan = plans.let_go(7, "10:00")
  for index in 0..17 {
    plan.presses.push((format.minutes(610 + index * 30), play.right.repeat(3)))
    plan.presses.push((format.minutes(626 + index * 30), " "))
  }

  plan.finish()
}

test "a long list scrolls to show each climb as it's chosen" {
  var game = many_climbs()
  game.press("a")
  climbs = game.app.analysis?.climbs else panic("the analysis is open")
  expect climbs.size > 14 and not game.shows("{format.clock(climbs[14].first)} 0:")
  for index, climb in climbs {
    expect game.shows("▶ {format.clock(climb.first)} ")
      and game.shows("{index + 1} of {climbs.size}")
    expect game.shows("4 You") and game.shows("Esc back")
    game.press(down)
  }
}

test "a gap that's too long for a line is still all shown" {
  gap = Gap { rival: :mabel, lost: Times { tow: -61, climbing: -700, gliding: -5 } }
  expect gap_lines(gap, 79).map(line => line[0].text)
    == ["12:46 ahead of Mabel: ", "tow gained 1:01, climbing gained 11:40, gliding gained 0:05"]
}
