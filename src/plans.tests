// Races that are flown by the keys, for other tests to share.
import ./app { App }
import ./play { Game, Press, clock_at, up }

pub data Plan { day: Int, presses: List<Press> }

// The same plan with more keys, which may come at any time in it.
pub fn Plan.plus(self, more: [Press]) -> Plan { Plan { day: @day, presses: @presses + more } }

// The game at takeoff.
pub fn Plan.start(self) -> Game {
  var game = play.start(@day)
  game.plan(@presses)
  game
}

// The game as the clock reaches this time.
pub fn Plan.until(self, clock: Str) -> Game {
  var game = @start()
  game.fly_to(clock)
  game
}

// The game at its results.
pub fn Plan.finish(self) -> Game {
  var game = @start()
  game.fly_out()
  game
}

// Lets go at this time, and glides along the course with no other key.
pub fn let_go(day: Int, clock: Str) -> Plan { Plan { day, presses: [(clock, " ")] } }

// The game after a tow of this many ticks, and then a glide of this many.
pub fn gliding(day: Int, tow_ticks: Int, glide_ticks: Int) -> App {
  let_go(day, clock_at(tow_ticks)).until(clock_at(tow_ticks + glide_ticks)).app
}

// Each of these lets go and finds a thermal, and would circle there until it landed.
pub const climb_on_day_48 = let_go(48, "4:00").plus([("9:01", " ")])
pub const climb_on_day_109 = let_go(109, "4:00").plus([("6:32", " ")])
pub const climb_on_day_8518 = let_go(8518, "6:00").plus([("9:42", " ")])

// One long climb, which goes on too long. It's home in 19:27, behind Mabel.
pub const second_on_day_109 = climb_on_day_109.plus([("10:30", "\r")])

// A final glide at 110 km/h, which gets home in 20:06.
pub const home_on_day_48 = climb_on_day_48.plus([("13:30", "\r")])

// The same glide at 160 km/h, which lands 2.8 km out.
pub const short_on_day_48 = home_on_day_48.plus([("13:30", up.repeat(5))])

// Two climbs and a well-timed glide, which is home in 19:56.
pub const well_judged_on_day_72 =
  let_go(72, "4:00").plus([("4:43", " "), ("7:00", "\r"), ("11:42", " "), ("14:00", "\r")])

// Flat out from 18:00, with little height in hand. It wins in 19:03.
pub const flat_out_on_day_8518 = climb_on_day_8518.plus([("12:30", "\r"), ("18:00", up.repeat(5))])

// A glide from the tow, which lands at 10:06.
pub const no_climb_on_day_7 = let_go(7, "4:00")

test "the shared races end as their comments say" {
  set_time_limit(120s)
  (plan, lines) = each(
    (second_on_day_109, "1 Mabel home in 18:48,2 You   home in 19:27,4 Ines  home in 26:54"),
    (home_on_day_48, "You   home in 20:06"),
    (short_on_day_48, "You   down 2.8 km out"),
    (well_judged_on_day_72, "You   home in 19:56"),
    (no_climb_on_day_7, "You   down 10.9 km out,Day 7  10:06"),
  )

  var game = plan.finish()
  screen = game.screen()
  for line in lines.split(',') { expect screen.contains(line) }
}
