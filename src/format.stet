// How quantities are written on the screen.
import ./advice { Advice }
import ./app { App }
import ./geometry { whole }
import ./glider { ticks_per_second }
import ./pilot { Rival }
import ./race { Outcome }

pub fn clock(ticks: Int) -> Text { minutes(ticks / ticks_per_second) }

pub fn minutes(seconds: Int) -> Text { "{seconds / 60}:{(seconds % 60).zero_pad(2)}" }

pub fn kilometers(meters: F64) -> Text { "{(meters / 1000.0).to_fixed(1)} km" }

pub fn gain(meters: F64) -> Text {
  rounded = whole(meters)
  "{if rounded < 0 { "-" } else { "+" }}{rounded.abs()} m"
}

pub fn rate(climb: F64) -> Text {
  tenths = whole(climb * 10.0)
  "{if tenths < 0 { "-" } else { "+" }}{tenths.abs() / 10}.{tenths.abs() % 10}"
}

pub fn pace(app: App) -> Str {
  if app.is_paused { "paused" } else { app.pace.title }
}

pub fn pilot_name(rival: Rival?) -> Str { rival?.title else "You" }

pub fn outcome(state: Outcome) -> Text {
  match state {
    :finished(ticks) => "home in {clock(ticks)}"
    :flying(left) => "{kilometers(left)} to go"
    :landed(left) => "down {kilometers(left)} out"
  }
}

pub fn best_glide(advice: Advice) -> Text {
  match advice {
    :go(glide, saved) => {
      saving = if saved is some(seconds) { ", saving {minutes(seconds)}" } else { "" }
      (start, finish) = (clock(glide.start), clock(glide.finish))
      "Best glide: go at {start} at {glide.cruise} km/h, home in {finish}{saving}."
    }
    :little_to_gain => "There was little to gain by going for home at another moment."
    :no_way_home => "The analysis found no way home by gliding from this flight."
  }
}

expect clock(4 * 605 + 3) == "10:05"
expect gain(-0.4) == "+0 m" and gain(-266.6) == "-267 m" and gain(412.4) == "+412 m"
expect rate(-0.04) == "+0.0" and rate(-1.26) == "-1.3" and rate(0.5) == "+0.5"
expect outcome(:landed(12_340.0)) == "down 12.3 km out"
