// The published lengths of a degree are 110,574 m northward and 111,319 m eastward at the equator,
// and 111,412 m and 55,800 m at 60 degrees north.
test "a hundredth of a degree has its published length" {
  expect point(0.0, 106.8).distance_to(point(0.01, 106.8)).is_near(1105.74, 0.01)
  expect point(0.0, 106.8).distance_to(point(0.0, 106.81)).is_near(1113.19, 0.01)
  expect point(59.995, 10.0).distance_to(point(60.005, 10.0)).is_near(1114.12, 0.01)
  expect point(60.0, 179.995).distance_to(point(60.0, -179.995)).is_near(558.0, 0.01)
}

test "the grid finds all that's within the radius" (offsets: List<(i8, i8)>, radius: u8) {
  center = point(-6.2, 106.82)
  points =
    offsets.map(((north, east)) => point(-6.2 + F64(north) * 2e-5, 106.82 + F64(east) * 2e-5))
  var grid = Grid.new(), found = List<u32>()
  for id, each in points { grid.add(each, u32(id)) }
  grid.visit_around(center, F64(radius), id => found.push(id))
  for id, each in points {
    if each.distance_to(center) <= F64(radius) { expect found.count(other => other == id) == 1 }
  }
}
