const plus_x = Reading { x: 1, y: 0, z: 0 }

// There are so few of these that stretches often touch or overlap.
type Start = Int where 0 <= it <= 15
type Length = Int where 1 <= it <= 4
type Stretches = List<(Start, Length)> where it.size <= 5

test "references fit, in any order, exactly when each reading is in at most one" (
  stretches: Stretches,
  size: Start,
) {
  references = stretches.map(((first, count)) => Reference { first, count, direction: plus_x })
  var uses = [0; 19]
  for (first, count) in stretches {
    for at in first..first + count { uses[at] += 1 }
  }

  expect are_apart(references) == uses.all(count => count <= 1)
  expect are_inside(references, size) == uses[size..].all(count => count == 0)
}

fn unreferenced_beside(x: i16, y: i16, z: i16) -> Text {
  references = [Reference { first: 0, count: 1, direction: Reading { x, y, z } }]
  unreferenced_axes(references).map(direction => direction.text()).join(" ")
}

test unreferenced_beside {
  1, 0, 0         => "-x -y -z +z +y"
  1000, 400, -400 => "-x -y -z +z +y"
  1000, 401, 0    => "-x -y -z +z +y +x"
  0, 0, -32_768   => "-x -y +z +y +x"
}
