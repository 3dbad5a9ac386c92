// One glider's race, from takeoff until it finishes or lands, with a record of every tick.
import ./course { Course, Progress, point_count, zone_radius }
import ./gauge { Gauge, average_ticks, lag_ticks }
import ./geometry { Vec, distance, heading_of, origin, turn_between, whole }
import ./glide { Glide }
import ./glider { Air, Airspeed, Controls, Glider, tick_seconds, ticks_per_second, to_meters }
import ./lookout { look_around }
import ./senses { Mark, Senses }
import ./signs { Circler }
import ./sky { Sky }
import ./way_home { WayHome }

// The glider after a tick, how fast it climbed during that tick, in meters a second, how many
// points it had reached, and the controls that flew it.
pub data Fix { glider: Glider, climb: F64, reached: Size, controls: Controls }

pub type Flight {
  pub readonly glider: Glider,
  pub readonly progress: Progress,
  pub readonly track: List<Fix>,  // by tick, starting at takeoff
  gauge: Gauge = Gauge.new(),
}
  claim @track.size >= 1
  // The record ends at the glider, and has its real climbs.
  claim identical(@track[@track.size - 1].glider, @glider)
  claim every tick in 0..@track.size {
    identical(@track[tick].climb, in_meters(climb_during(@track, tick)))
  }
  // The gauge has been fed those climbs, and nothing else.
  claim every ticks_ago in 0..lag_ticks + average_ticks {
    @gauge.felt(ticks_ago) == climb_during(@track, @track.size - 1 - ticks_ago)
  }

// The true rate of climb in one tick, in millimeters a second. There was none before takeoff.
pub spec fn climb_during(track: [Fix], tick: Int) -> Int {
  if 1 <= tick < track.size {
    (track[tick].glider.height - track[tick - 1].glider.height) * 4
  } else {
    0
  }
}

spec fn in_meters(millimeters: Int) -> F64 { F64(millimeters) / 1000.0 }

pub fn Flight.new(course: Course, heading: F64) -> Flight {
  glider = Glider.on_tow(origin, heading)
  takeoff = Fix { glider, climb: 0.0, reached: 0, controls: Controls {} }
  Flight { glider, progress: Progress.new(course), track: [takeoff] }
}

pub fn Flight.is_over(self) -> Bool { @progress.is_finished() or @glider.stage is :landed }

pub fn Flight.ticks(self) -> Size { @track.size - 1 }

// The last tick that was flown on tow, which is also how many were.
pub fn Flight.tow_ticks(self) -> Size {
  @track.find_last_where(fix => fix.glider.stage is :towed) else panic("a flight starts on tow")
}

pub fn Flight.release_height(self) -> F64 { to_meters(@track[@tow_ticks()].glider.height) }

pub fn seconds_at(tick: Int) -> F64 { F64(tick) * tick_seconds }

// For claims, which can't call a method that edits.
fn after_tick(take glider: Glider, controls: Controls, air: Air) -> Glider {
  glider.fly(controls, air)
  glider
}

spec fn air_at(sky: Sky, glider: Glider, tick: Size) -> Air {
  lift = sky.lift_at(glider.position, in_meters(glider.height), F64(tick) * 0.25)
  Air { wind: sky.wind, lift: whole(lift * 1000.0) }
}

// Flies for one tick.
pub fn Flight.advance(edit self, sky: Sky, controls: Controls) {
  // A result stands, and the tug can't take anyone round a point.
  claim if (old self).is_over() { identical(self, old self) }
  claim if @glider.stage is :towed { @progress.reached == old @progress.reached }

  // The glider obeys these controls, in the sky's air at its own place, height and time.
  claim if not (old self).is_over() {
    identical(
      @glider,
      after_tick(old @glider, controls, air_at(sky, old @glider, (old self).ticks())),
    )
  }

  // The record gains this tick, and its past doesn't change.
  claim if not (old self).is_over() {
    @track.size == old @track.size + 1 and identical(@track[..@track.size - 1], old @track)
  }

  // Only the pilot drops the line, and after that only rising air gains height.
  claim if not (old self).is_over() {
    (@glider.stage is :towed) == (old @glider.stage is :towed and not controls.release)
  }

  claim if @glider.stage is not :towed and @glider.height > old @glider.height {
    sky.lift_at(old @glider.position, to_meters(old @glider.height), seconds_at((old self).ticks()))
      > 0.0
  }

  // It's the glider's own position that counts, at any height.
  claim if not (old self).is_over() and (old @progress).next_point() is some(point) {
    counts = @glider.stage is not :towed and distance(@glider.position, point) <= zone_radius
    @progress.reached == old @progress.reached + if counts { 1 } else { 0 }
  }

  if @is_over() { return }
  lift = sky.lift_at(@glider.position, to_meters(@glider.height), seconds_at(@ticks()))
  air = Air { wind: sky.wind, lift: in_millimeters(lift) }
  var moved = copy @glider
  moved.fly(controls, air)
  @record(moved, controls)
}

// Adds a tick, which left the glider like this.
fn Flight.record(edit self, glider: Glider, controls: Controls) {
  climb = (glider.height - @glider.height) * ticks_per_second
  @glider = glider
  @gauge.feel(climb)
  if glider.stage is not :towed { @progress.visit(glider.position) }
  @track.push(Fix { glider, climb: to_meters(climb), reached: @progress.reached, controls })
}

// The flight as it stood at an earlier tick.
pub fn Flight.until(self, tick: Size) -> Flight {
  var earlier = Flight.new(@progress.course, @track[0].glider.heading)
  for fix in @track[1..tick + 1] { earlier.record(fix.glider, fix.controls) }
  earlier
}

fn in_millimeters(meters: F64) -> Int {
  claim if result > 0 { meters > 0.0 }

  whole(meters * 1000.0)
}

// Where the glider was at a tick, or where its flight ended if that was earlier.
pub fn Flight.fix_at(self, tick: Size) -> Fix {
  claim if tick < @track.size {
    identical(result, @track[tick])
  } else {
    identical(result.glider, @glider)
  }

  @track[min(tick, @ticks())]
}

pub fn Flight.distance_left(self) -> F64 { @progress.distance_left(@glider.position) }

fn altimeter(glider: Glider) -> F64 { F64(glider.height / 10_000 * 10) }

// Whether home was next at a tick, in less than a gentle bank, and within 10° of the track over the
// ground.
pub fn Flight.was_on_last_straight(self, tick: Size, wind: Vec) -> Bool {
  fix = @track[tick]
  (plane, home) = (fix.glider, point_count - 1)
  if fix.reached != home or plane.is_banked() { return false }
  velocity = glider.ground_velocity(plane.heading, plane.airspeed, wind)
  to_home = @progress.course.points[home] - plane.position
  turn_between(heading_of(velocity), heading_of(to_home)).abs().to_degrees() <= 10.0
}

// The way home as the pilot's Senses had it at a tick.
pub fn Flight.way_home_at(self, tick: Size, wind: Vec, cruise: Airspeed) -> WayHome {
  fix = @track[tick]
  WayHome {
    glide: Glide { wind, airspeed: fix.glider.airspeed, cruise },
    altimeter: altimeter(fix.glider),
    legs: @progress.course.legs_from(fix.glider.position, fix.reached),
    is_on_last_straight: @was_on_last_straight(tick, wind),
  }
}

// Each mark is where the glider was. The last ten tell nothing of the air, and the others nothing
// that was felt since.
pub spec fn Flight.is_trail_at(self, now: Int, marks: [Mark]) -> Bool {
  marks.size <= now + 1 <= @track.size and every index, mark in marks {
    tick = now + 1 - marks.size + index
    identical(mark.position, @track[tick].glider.position)
      and if tick > now - 10 {
        mark.climb is none and mark.gained_since == 0.0
      } else {
        mark.climb is some(climb)
          and identical(climb, @track[tick].climb)
          and identical(
            mark.gained_since,
            in_meters(@track[now - 10].glider.height - @track[tick].glider.height),
          )
      }
  }
}

// The trail as the pilot knew it at a tick, going back at most `length` ticks.
pub fn Flight.trail(self, tick: Size, length: Size) -> List<Mark> {
  claim result.size == min(min(tick, @ticks()), length) + 1
  claim @is_trail_at(min(tick, @ticks()), result)

  end = min(tick, @ticks())
  reported = @track[max(end - lag_ticks, 0)].glider.height
  var marks = List<Mark>()
  for earlier in max(end - length, 0)..=end {
    fix = @track[earlier]
    is_reported = end - earlier >= lag_ticks
    marks.push(Mark {
      position: fix.glider.position,
      climb: if is_reported { fix.climb } else { none },
      gained_since: if is_reported { to_meters(reported - fix.glider.height) } else { 0.0 },
    })
  }

  marks
}

// All that the pilot may be told. The gauge, its average and the trail are ten ticks late.
pub spec fn Flight.may_know(self, sky: Sky, senses: Senses) -> Bool {
  now = @track.size - 1
  identical(senses.gauge, in_meters(climb_during(@track, now - 10)))
    and senses.gauge_stage == @track[max(now - 10, 0)].glider.stage
    and identical(
      senses.average,
      in_meters(range_list(0, 96).sum(i => climb_during(@track, now - 105 + i)) / 96),
    )
    and @is_trail_at(now, senses.trail)
    and identical(senses.altimeter, F64(@glider.height.floor_div(10_000) * 10))
    and senses.signs.is_in_sight_of(@glider.position)
    and identical(senses.time, F64(now) * 0.25)
    and identical(senses.position, @glider.position)
    and identical(senses.heading, @glider.heading)
    and senses.airspeed == @glider.airspeed
    and senses.stage == @glider.stage
    and identical(senses.progress, @progress)
    and senses.is_on_last_straight == @was_on_last_straight(now, sky.wind)
    and identical(senses.wind, sky.wind)
    and identical(senses.cloud_base, sky.cloud_base)
}

// `circling` has the other gliders that are circling, in sight or not.
pub fn Flight.senses(self, sky: Sky, circling: [Circler], trail_ticks: Size) -> Senses {
  claim @may_know(sky, result)

  time = seconds_at(@ticks())
  Senses {
    time,
    stage: @glider.stage,
    position: @glider.position,
    heading: @glider.heading,
    airspeed: @glider.airspeed,
    altimeter: altimeter(@glider),
    gauge: to_meters(@gauge.reading()),
    gauge_stage: @track[max(@ticks() - lag_ticks, 0)].glider.stage,
    average: to_meters(@gauge.average()),
    trail: @trail(@ticks(), trail_ticks),
    progress: @progress,
    is_on_last_straight: @was_on_last_straight(@ticks(), sky.wind),
    wind: sky.wind,
    cloud_base: sky.cloud_base,
    signs: look_around(sky, @glider.position, time, circling),
  }
}
