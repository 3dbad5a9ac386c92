// Times the replay in the built program, on large terminals. It flies a whole race first, so it
// takes a few minutes:
//
//     stet build && stet build slow/replay.stet -o tmp/replay && PROGRAM=tmp/main tmp/replay
import exec
import net
import settings
import tasks
import extra/tui

const down = "\x1b[B"
const right = "\x1b[C"

// The program's terminal, and an emulator that keeps what it shows.
type Player { terminal: net.ConnId, screen: tui.Pane }

fn Player.press(edit self, keys: Str) { @terminal.add(keys.bytes) }

fn Player.text(self) -> Text { @screen.frame(0).text() }

// Takes in the next frame, if it starts in time.
fn Player.read(edit self, limit: Duration) -> Bool {
  output = tasks.limit_waits(limit, () => @terminal.next()) catch _ { none }
  _ = @screen.push(output else return false)
  not @screen.is_updating() or @read(60s)
}

fn Player.watch_until(edit self, end: MonotonicTime) {
  while Clock.monotonic() < end { _ = @read(end - Clock.monotonic()) }
}

fn Player.wait_for(edit self, words: Str) {
  while not @text().contains(words) {
    if not @read(60s) { panic("it didn't show {words}, but {@text()}") }
  }
}

// The seconds on the clock that follows these words.
fn Player.clock_after(self, words: Str) -> Int? {
  text = @text()
  (minutes, seconds) = (try (try text.cut_text(words).1).words().first()).cut(':')
  (try minutes.to_int()) * 60 + (try (try seconds).to_int())
}

// Rushes on, and slows down in time to press a key just as the clock reaches a second.
fn Player.press_at(edit self, second: Int, key: Str) {
  for (pace, until) in [("4", second - 5), ("1", second)] {
    @press(pace)
    while (@clock_after("Day 109") else 0) < until {
      if not @read(10s) { panic("the clock stopped") }
    }
  }

  @press(key)
}

// From the analysis, whose one climb starts at 6:32.
fn Player.pause_near_top(edit self) {
  @press("\r" + right.repeat(8))
  @wait_for("Time   10:32")
}

// How many seconds of the flight play in four, at 4×.
fn Player.seconds_played(edit self) -> Int {
  @pause_near_top()
  @press("2 ")
  @watch_until(Clock.monotonic() + 4s)
  reached = @clock_after("Time") else panic("there's no time in {@text()}")
  @press("a")
  @wait_for("Analysis of")
  reached - 632
}

// How long the analysis takes to open, after ↓ was held for two seconds.
fn Player.wait_after_holding(edit self) -> Duration {
  @pause_near_top()
  start = Clock.monotonic()
  for count in 1..=60 {
    @press(down)
    @watch_until(start + 2s * count / 60)
  }

  @press("a")
  @wait_for("Analysis of")
  Clock.monotonic() - (start + 2s)
}

fn main() -> u8 {
  program = settings.program("PROGRAM") else panic("PROGRAM isn't set")
  options = exec.Start {
    input: :terminal,
    output: :terminal,
    rows: 24,
    columns: 80,
    input_permit: exec.any_input(),
    settings: [exec.EnvVar { name: "COLORTERM", value: "truecolor" }],
  }

  :started(child) = exec.start("{program} 109", options) else panic("it didn't start")
  terminal = Exec.stream(child, :input) else panic("it has no terminal")
  var player = Player { terminal, screen: tui.Pane.new(80, 24, 0) }
  player.wait_for("day 109")
  player.press("\r")
  for (second, key) in [(240, " "), (392, " "), (630, "\r")] { player.press_at(second, key) }
  player.press("4zz")
  player.wait_for("You came second")
  player.press("a")
  var has_kept_up = true
  for (columns, rows) in [(200, 50), (240, 67), (240, 24)] {
    player.screen.resize(columns, rows)
    :done = Exec.resize(player.terminal, rows, columns) else panic("it can't be resized")
    (seconds, wait) = (player.seconds_played(), player.wait_after_holding())
    Console.print("{columns} by {rows}: played {seconds} s in 4 s, and answered a key in {wait}")

    // The sixteenth second is reached just as the four are up.
    if not 15 <= seconds <= 16 or wait > 500ms { has_kept_up = false }
  }

  _ = take child
  if has_kept_up { 0 } else { 1 }
}
