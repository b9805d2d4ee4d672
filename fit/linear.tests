test "least squares finds the best line through points that aren't on one" {
  var problem = LeastSquares<2>.new()
  for (x, y) in [(0.0, 6.0), (1.0, 0.0), (2.0, 0.0)] { problem.add([x, 1.0], y) }
  line = problem.solve() else panic("three points determine a line")
  expect line[0].is_near(-3.0, 1e-12) and line[1].is_near(5.0, 1e-12)
}

test "too few different rows have no solution" {
  var problem = LeastSquares<2>.new()
  expect problem.solve() is none
  for _ in 0..3 { problem.add([0.1, 0.7], 1.0) }
  expect problem.solve() is none
}

test "eigenvectors are perpendicular, and only scaled by their matrix" (entries: [i8; 6]) {
  [xx, yy, zz, xy, xz, yz] = entries.map(number => F64(number)) else panic("there are six")
  rows = [vec3(xx, xy, xz), vec3(xy, yy, yz), vec3(xz, yz, zz)]
  pairs = eigenpairs(rows)
  for i, pair in pairs {
    image = vec3(rows[0].dot(pair.vector), rows[1].dot(pair.vector), rows[2].dot(pair.vector))
    expect (image - pair.vector.scale(pair.value)).length() < 1e-9
    for j, other in pairs {
      expect pair.vector.dot(other.vector).is_near(if i == j { 1.0 } else { 0.0 }, 1e-12)
    }
  }
}
