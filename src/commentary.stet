// The words of the replay. Its pictures are in hindsight.stet.
import extra/tui { Run }
import ./app { App }
import ./format
import ./gauge
import ./geometry { whole }
import ./glider { to_meters }
import ./layout { run }
import ./palette { climb_color, gray, miss_color, range_color, white }
import ./race { Race }
import ./replay { Refusal, Replay }

// The wording goes by the longest that it can get, so that it doesn't change with the pace.
pub fn title(app: App, width: Int) -> Text {
  has_room = "Replay of day {app.race.day}  paused".size <= width
  "{if has_room { "Replay of day" } else { "Replay" }} {app.race.day}  {format.pace(app)}"
}

pub fn readings(race: Race, replay: Replay) -> List<List<Run>> {
  fix = race.player.fix_at(replay.tick)
  shown = race.player.fix_at(max(replay.tick - gauge.lag_ticks, 0)).climb
  [
    [run("Time   "), run("{format.clock(replay.tick)} of {format.clock(replay.end)}", white)],
    [run("Height "), run("{whole(to_meters(fix.glider.height))} m", white)],
    [
      run("Climb  "),
      run(format.rate(fix.climb), climb_color(fix.climb), true),
      run("  gauge "),
      run(format.rate(shown), climb_color(shown)),
    ],
  ]
}

// What there is to say about this moment.
pub fn line(replay: Replay) -> List<Run> {
  if replay.is_at_advised_glide() {
    return [run(format.best_glide(replay.debrief.advice), range_color, true)]
  }

  miss = replay.current_miss() else return [
    run("The air at your height: warm colors rise and blue sinks. ", white),
    run("▾ marks a miss.", gray),
  ]

  side = if miss.is_to_right { "right" } else { "left" }
  place = if miss.distance < 100.0 {
    "that you flew through"
  } else {
    "{whole(miss.distance / 10.0) * 10} m to your {side}"
  }

  [
    run(
      "Missed at {format.clock(miss.tick)}: a {format.rate(miss.climb)} m/s climb {place}.",
      miss_color,
      true,
    ),
  ]
}

pub fn why_not(refusal: Refusal) -> Text {
  reason = match refusal.reason {
    :on_tow => "still on tow"
    :flight_over => "flight is over"
  }

  "Can't at {format.clock(refusal.tick)}: {reason}."
}
