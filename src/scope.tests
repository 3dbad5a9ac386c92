import ./geometry { vec }

test "a mark slides downwind on the scope as the glider climbs, as its thermal leans" {
  mark = Mark { position: origin, climb: 2.0, gained_since: 42.0 }
  expect mark.aligned(vec(3.0, 0.0)) == vec(30.0, 0.0)
}
