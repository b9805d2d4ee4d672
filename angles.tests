// The smallest limit that a reading is within.
fn angle_of(reading: Reading, toward: Reading) -> Int {
  half_turn.partition_point(limit => { not points_within(reading, IntVector.of(toward), limit) })
}

fn angle_from_x(x: i16, y: i16, z: i16) -> Int {
  angle_of(Reading { x, y, z }, Reading { x: 1, y: 0, z: 0 })
}

test angle_from_x {
  3000, 0, 0    => 0
  32_767, 0, 1  => 1
  2998, 105, 0  => 201
  2989, 261, 0  => 500
  2400, 1800, 0 => 3687
  1, 32_767, 0  => 9000
  0, -3000, 0   => 9000
  -1, 32_767, 0 => 9001
  -32_768, 6, 0 => 17_999
  -32_768, 0, 0 => 18_000
}

// The sine and the cosine are both used, since either alone is imprecise where it's near 1.
fn hundredths(sine: F64, cosine: F64) -> F64 { sine.atan2(cosine).to_degrees() * 100.0 }

test "every entry of the table is for its own angle, or a little less" {
  for angle, square in squared_cosines {
    actual =
      hundredths(F64(one - square.abs()).sqrt(), F64(square.sign()) * F64(square.abs()).sqrt())
    if angle % right_angle == 0 {
      expect square == one - angle / right_angle * one
    } else {
      expect F64(angle) - 0.002 < actual < F64(angle) - 0.000_000_01
    }
  }
}

type Nonzero = Reading where it != Reading { x: 0, y: 0, z: 0 }

test "an angle is rounded up, and is at most one more than that" (a: Nonzero, b: Nonzero) {
  (x, y, z) = (Int(a.x), Int(a.y), Int(a.z))
  cross = [y * b.z - z * b.y, z * b.x - x * b.z, x * b.y - y * b.x]
  sine = cross.map(part => F64(part) * F64(part)).sum().sqrt()
  exact = hundredths(sine, F64(x * b.x + y * b.y + z * b.z))
  expect exact - 0.000_000_001 <= F64(angle_of(a, b)) < exact + 1.002
  expect points_within(a, IntVector.of(b), half_turn)
}

test "the largest readings don't overflow" {
  (low, high) =
    (Reading { x: -32_768, y: -32_768, z: -32_768 }, Reading { x: 32_767, y: 32_767, z: 32_767 })
  expect (angle_of(low, low), angle_of(high, high), angle_of(low, high)) == (0, 0, half_turn)
}
