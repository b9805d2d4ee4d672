import random
import ../simulated { Sensor, tumble, undistorted }

// The fixture goes round this many poses twice, and takes 20 readings at each.
fn beyond(poses: Size, noise: F64) -> i128 {
  var rng = random.new(1)
  path = tumble(poses).flat_map(pose => List.filled(20, pose)).repeat(2)
  sensor = Sensor { offset: Vector.zero(), distortion: undistorted, noise }
  count_beyond_poses(Ellipsoid.nominal(3000), sensor.read(path, edit rng))
}

test beyond {
  0, 0.0   => 0
  12, 0.0  => 0
  12, 0.02 => 0
  13, 0.0  => 40
  13, 0.02 => 40
  26, 0.01 => 560
}

test "strays that are alike don't take the place of a noisy pose that has more readings" {
  var rng = random.new(each(0..20))
  sensor = Sensor { offset: Vector.zero(), distortion: undistorted, noise: 0.02 }
  poses = sensor.read(tumble(12).flat_map(pose => List.filled(13, pose)), edit rng)
  strays = List.filled(11, Reading { x: 0, y: 0, z: 3000 })
  expect count_beyond_poses(Ellipsoid.nominal(3000), strays + poses) == 11
}
