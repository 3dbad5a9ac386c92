// The task: three turning points in a set order, and then back to the airfield.
import math { pi, tau }
import ./geometry { Vec, along, dice, distance, origin, uniform }

pub const point_count = 4
pub const zone_radius = 400.0

pub type PointIndex = Int where 0 <= it < point_count

// The last point is the airfield.
pub data Course { points: [Vec; point_count] }

// The points lie roughly on a ring through the airfield, which makes a lap of about 22 km.
pub fn Course.new(day: Int) -> Course {
  var rng = dice([day, point_count])
  outward = uniform(edit rng, 0.0, tau)
  direction = if rng.chance(0.5) { 1.0 } else { -1.0 }
  middle = along(outward) * 4000.0
  var points = [origin; point_count]
  for i in 0..point_count - 1 {
    angle = outward + pi + direction * (F64(i + 1) * pi / 2.0 + uniform(edit rng, -0.3, 0.3))
    points[i] = middle + along(angle) * uniform(edit rng, 3400.0, 4600.0)
  }

  Course { points }
}

pub fn point_name(index: PointIndex) -> Text {
  if index == point_count - 1 { "home" } else { "point {index + 1}" }
}

pub fn point_initial(index: PointIndex) -> Text {
  if index == point_count - 1 { "H" } else { "{index + 1}" }
}

// How far one glider has got.
pub type Progress {
  pub readonly course: Course,
  pub readonly reached: Size = 0,
  // Where the glider was when each point was counted.
  fixes: ProofOnly<List<Vec>> = proof_only([]),
}
  claim @reached <= point_count and @fixes.size == @reached
  // Nobody is credited with a point without having been at it, and before that at each earlier one.
  claim every i in 0..@reached { is_in_zone(@fixes[i], @course.points[i]) }

pub fn Progress.new(course: Course) -> Progress { Progress { course } }

fn is_in_zone(place: Vec, point: Vec) -> Bool { distance(place, point) <= zone_radius }

pub fn Progress.is_finished(self) -> Bool {
  claim result == (@reached == point_count)

  @next_point() is none
}

pub fn Progress.next_point(self) -> Vec? { @course.points.get(@reached) }

pub fn Progress.visit(edit self, place: Vec) {
  // The next point always counts, and no other place does.
  spec is_at_next =
    old @reached < point_count and is_in_zone(place, (old @course).points[old @reached])
  claim @reached == old @reached + if is_at_next { 1 } else { 0 }
  claim identical(@course, old @course)
  claim identical(@fixes, if is_at_next { old @fixes + [place] } else { old @fixes })

  point = @next_point() else return
  if is_in_zone(place, point) {
    @reached += 1
    @fixes = proof_only(@fixes + [place])
  }
}

// The legs still to fly from this place, each of which ends at the edge of its point's zone.
pub fn Progress.legs_from(self, place: Vec) -> List<Vec> { @course.legs_from(place, @reached) }

// The same, for a glider that has reached this many points.
pub fn Course.legs_from(self, place: Vec, reached: Size) -> List<Vec> {
  var legs = List<Vec>(), from = place
  for point in @points[reached..] {
    leg = (point - from).normalize_or_zero() * max(distance(from, point) - zone_radius, 0.0)
    legs.push(leg)
    from = from + leg
  }

  legs
}

pub fn Progress.distance_left(self, place: Vec) -> F64 {
  var total = 0.0
  for leg in @legs_from(place) { total += leg.length() }
  total
}

pub fn Course.length(self) -> F64 { Progress.new(self).distance_left(origin) }
