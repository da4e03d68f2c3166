fn band(left: F64, right: F64) -> List<Polygon> {
  corners = [(left, 0.0), (right, 0.0), (right, 512.0), (left, 512.0)]
  [Polygon { points: corners.map(((x, y)) => Point { x, y }) }]
}

test "a gap, an overlap and a bare edge are each found" {
  expect flaw([band(0.0, 100.0), band(100.0, 512.0)]) is none
  expect flaw([band(0.0, 100.0), band(101.0, 512.0)])?.x == some(100.0)
  expect flaw([band(0.0, 100.0), band(99.0, 512.0)])?.x == some(100.0)
  expect flaw([band(0.0, 100.0), band(100.0, 511.0)])?.x == some(511.0)
}
