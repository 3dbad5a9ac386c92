// The climb gauge, which is always a little late. Rates are in millimeters a second.
import ./glider { ticks_per_second }

// Two and a half seconds, or about a ninth of a circle.
pub const lag_ticks = 10

// About one circle.
pub const average_ticks = 24 * ticks_per_second

pub type Gauge {
  // The rates of the latest ticks, oldest first. The last `lag_ticks` haven't been shown yet.
  recent: List<Int> = List.filled(average_ticks + lag_ticks, 0),
}
  claim @recent.size == average_ticks + lag_ticks

pub fn Gauge.new() -> Gauge {
  claim every ticks_ago: Int { result.felt(ticks_ago) == 0 }

  Gauge {}
}

// The rate that was felt this many ticks ago.
pub spec fn Gauge.felt(self, ticks_ago: Int) -> Int {
  if 0 <= ticks_ago < @recent.size { @recent[@recent.size - 1 - ticks_ago] } else { 0 }
}

// Takes in the true rate of climb. Call it once a tick.
pub fn Gauge.feel(edit self, climb: Int) {
  claim @felt(0) == climb
  claim every ticks_ago in 1..lag_ticks + average_ticks {
    @felt(ticks_ago) == (old self).felt(ticks_ago - 1)
  }

  _ = @recent.remove(0)
  @recent.push(climb)
}

pub fn Gauge.reading(self) -> Int {
  claim result == @felt(lag_ticks)

  @recent[average_ticks - 1]
}

// The average of the readings around the last circle.
pub fn Gauge.average(self) -> Int {
  claim result
    == range_list(0, average_ticks).sum(i => @felt(lag_ticks + average_ticks - 1 - i))
      / average_ticks

  @recent[..average_ticks].sum() / average_ticks
}

test "a surge of lift shows ten ticks late, on the needle and in the average" {
  var gauge = Gauge.new()
  for _ in 0..10 {
    gauge.feel(1920)
    expect gauge.reading() == 0 and gauge.average() == 0
  }

  gauge.feel(0)
  expect gauge.reading() == 1920 and gauge.average() == 20
}

test "the average settles on a steady climb" {
  var gauge = Gauge.new()
  for _ in 0..200 { gauge.feel(-1200) }
  expect gauge.average() == -1200
}
