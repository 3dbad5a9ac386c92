import ./geometry { vec }

const square = Course { points: [vec(0.0, 5000.0), vec(5000.0, 5000.0), vec(5000.0, 0.0), origin] }

fn reached_after(visits: [Size]) -> Int {
  var progress = Progress.new(square)
  for index in visits { progress.visit(square.points[index]) }
  progress.reached
}

test "points count only in order" {
  expect reached_after([0, 1, 2, 3]) == 4
  expect reached_after([3, 2, 1]) == 0
  expect reached_after([0, 0, 2, 3]) == 1
  expect reached_after([1, 0, 2, 1, 3, 2]) == 3
  expect reached_after([0, 1, 2, 3, 0, 3]) == 4
}

test "a point counts from 400 meters away, and no farther" {
  var progress = Progress.new(square)
  progress.visit(vec(0.0, 4599.0))
  expect progress.reached == 0 and progress.legs_from(origin)[0] == vec(0.0, 4600.0)
  progress.visit(vec(0.0, 4600.0))
  expect progress.reached == 1
}

test "every day's course is a real lap that ends at the airfield" (day: u32) {
  course = Course.new(day)
  expect course.points[3] == origin and 17_000.0 < course.length() < 25_000.0
  expect Progress.new(course).legs_from(origin).all(leg => leg.length() > 2000.0)
}
