// What the Glide line, and all that follows it, says with home next.
import ./format
import ./palette { range_color }
import ./play { Game, up }
import ./screens { screen_of }

fn Game.is_blue_to_home(self) -> Bool {
  bar = screen_of(@app)[0]
  home = bar.find_where(cell => cell.char == 'H') else panic("the bar ends at H")
  bar[home - 1].style.color == range_color.color()
}

// Flat out from 18:00, with little height in hand.
fn racing_home() -> Game {
  var game = play.start(8518)
  game.fly([("6:00", " "), ("9:42", " "), ("12:30", "\r"), ("18:00", up.repeat(5))])
  game
}

test "on the last straight, a glide that's sure to get home is said to" {
  var game = racing_home()
  for (clock, spare) in [("18:02", 50), ("18:20", 60), ("19:02", 60)] {
    game.fly_to(clock)
    expect game.shows("Glide home, {spare} m spare")
    expect game.is_blue_to_home() and game.shows("Home is in range.")
  }

  game.fly_out([])
  expect game.shows("1 You home in 19:03")
  expect game.shows("go at 15:20 at 130 km/h, home in 18:52")
  misses = game.app.replay?.debrief.misses else panic("the flight is over")
  expect misses.map(miss => format.clock(miss.tick)) == ["4:26", "4:56", "8:49", "11:46"]
}

test "circling with home next sets aside the usual height" {
  var game = racing_home()
  game.fly([("18:20", " ")])
  game.fly_to("18:30")
  expect game.shows("Glide 20 m short of home") and not game.is_blue_to_home()
}

test "a glide that's short is less so on the last straight, but not before it" {
  var game = play.start(48)
  game.fly([("4:00", " "), ("9:01", " "), ("13:30", "\r" + up.repeat(5))])
  game.fly_to("16:00")
  expect game.shows("for point 3") and game.shows("Glide 460 m short of home")
  game.fly_to("16:30")
  expect game.shows("for home") and game.shows("Glide 310 m short of home")
}
