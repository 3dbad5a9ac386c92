// One glider's race, from takeoff until it finishes or lands, with a record of every tick.
import ./course { Course, Progress, zone_radius }
import ./gauge { Gauge, lag_ticks }
import ./geometry { distance, origin, whole }
import ./glider { Air, Controls, Glider, tick_seconds, ticks_per_second, to_meters }
import ./lookout { look_around }
import ./senses { Mark, Senses }
import ./signs { Circler }
import ./sky { Sky }

// The glider after a tick, how fast it climbed during that tick, in meters a second, and how many
// points it had reached.
pub data Fix { glider: Glider, climb: F64, reached: Size }

pub type Flight {
  pub readonly glider: Glider,
  pub readonly progress: Progress,
  pub readonly track: List<Fix>,  // by tick, starting at takeoff
  gauge: Gauge = Gauge.new(),
}
  claim @track.size >= 1

pub fn Flight.new(course: Course, heading: F64) -> Flight {
  glider = Glider.on_tow(origin, heading)
  Flight { glider, progress: Progress.new(course), track: [Fix { glider, climb: 0.0, reached: 0 }] }
}

pub fn Flight.is_over(self) -> Bool { @progress.is_finished() or @glider.stage is :landed }

pub fn Flight.ticks(self) -> Size { @track.size - 1 }

pub fn seconds_at(tick: Int) -> F64 { F64(tick) * tick_seconds }

// Flies for one tick.
pub fn Flight.advance(edit self, sky: Sky, controls: Controls) {
  // A result stands, and the tug can't take anyone round a point.
  claim if (old self).is_over() { identical(self, old self) }
  claim if @glider.stage is :towed { @progress.reached == old @progress.reached }

  // It's the glider's own position that counts.
  claim if not (old self).is_over() and (old @progress).next_point() is some(point) {
    counts = @glider.stage is :free and distance(@glider.position, point) <= zone_radius
    @progress.reached == old @progress.reached + if counts { 1 } else { 0 }
  }

  if @is_over() { return }
  height_before = @glider.height
  lift = sky.lift_at(@glider.position, to_meters(height_before), seconds_at(@ticks()))
  @glider.fly(controls, Air { wind: sky.wind, lift: whole(lift * 1000.0) })
  climb = (@glider.height - height_before) * ticks_per_second
  @gauge.feel(climb)
  if @glider.stage is :free { @progress.visit(@glider.position) }
  @track.push(Fix { glider: @glider, climb: to_meters(climb), reached: @progress.reached })
}

// Where the glider was at a tick, or where its flight ended if that was earlier.
pub fn Flight.fix_at(self, tick: Size) -> Fix { @track[min(tick, @ticks())] }

pub fn Flight.distance_left(self) -> F64 { @progress.distance_left(@glider.position) }

// The trail as the pilot knew it at a tick, going back at most `length` ticks.
pub fn Flight.trail(self, tick: Size, length: Size) -> List<Mark> {
  end = min(tick, @ticks())
  reported = @track[max(end - lag_ticks, 0)].glider.height
  var marks = List<Mark>()
  for earlier in max(end - length, 0)..=end {
    fix = @track[earlier]
    is_reported = end - earlier >= lag_ticks
    marks.push(Mark {
      position: fix.glider.position,
      climb: if is_reported { fix.climb } else { none },
      gained_since: if is_reported { to_meters(reported - fix.glider.height) } else { 0.0 },
    })
  }

  marks
}

// `circling` has the other gliders that are circling, in sight or not.
pub fn Flight.senses(self, sky: Sky, circling: [Circler], trail_ticks: Size) -> Senses {
  time = seconds_at(@ticks())
  Senses {
    time,
    stage: @glider.stage,
    position: @glider.position,
    heading: @glider.heading,
    airspeed: @glider.airspeed,
    altimeter: F64(@glider.height / 10_000 * 10),
    gauge: to_meters(@gauge.reading()),
    average: to_meters(@gauge.average()),
    trail: @trail(@ticks(), trail_ticks),
    progress: @progress,
    wind: sky.wind,
    cloud_base: sky.cloud_base,
    signs: look_around(sky, @glider.position, time, circling),
  }
}
