// Checks that no picture is much slower to draw than the replay's near zoom at 240 by 67.
//
// The view runs twice for each key and each beat, so some 90 times a second while a key is held.
// That leaves 11 ms for a picture, and in a real build that one takes about 4. Scripts aren't
// optimized and machines differ, so this compares times, and slow/replay.stet measures real ones.
import extra/term_ui as ui
import /src/app { App, Zoom }
import /src/view

const most_times_slower = 2

// The quickest of a few tries, since other work on the machine can only add time.
fn time_to_draw(edit app: App, zoom: Zoom, size: (Int, Int)) -> Duration {
  app.zoom = zoom
  var session = ui.Session.new(size), quickest = 1h
  for _ in 0..5 {
    start = Clock.monotonic()
    _ = session.render((edit provider) => with ui.View = edit provider { view.show(edit app) })
    quickest = min(quickest, Clock.monotonic() - start)
  }

  quickest
}

// Lets go at 4:00, circles from 6:32, and flies on until this second or the end.
fn flown_until(second: Int) -> App {
  var app = App.new(109)
  while app.replay is none and app.race.tick < second * 4 {
    if app.race.tick == 240 * 4 { app.helm.release() }
    if app.race.tick == 392 * 4 { app.helm.toggle_circle() }
    if app.race.tick == 630 * 4 { app.helm.go() }
    app.beat()
  }

  app.shows_card = false
  app
}

fn replay_at(second: Int) -> App {
  var app = flown_until(3600)
  app.show_moment(second * 4)
  app
}

fn main() -> u8 {
  // The range zoom is widest at the top of the flight, and the trail is longest at its end.
  var top = replay_at(632)
  var moments = [
    ("cockpit at the top", flown_until(632)),
    ("replay at takeoff", replay_at(0)),
    ("replay at the top", replay_at(632)),
    ("replay at the end", replay_at(1167)),
  ]

  var slow_count = 0
  for edit (title, app) in moments {
    for size in [(80, 24), (80, 67), (200, 50), (240, 24), (240, 67)] {
      allowed = time_to_draw(edit top, :near, (240, 67)) * most_times_slower
      for zoom in Zoom.all {
        time = time_to_draw(edit app, zoom, size)
        if time <= allowed { continue }
        Console.print("{title}, {zoom} zoom, {size}: took {time}, where {allowed} is allowed")
        slow_count += 1
      }
    }
  }

  if slow_count == 0 { 0 } else { 1 }
}
