import random
import ../simulated { Sensor, tumble, undistorted }

// The fixture goes round this many poses twice, and takes 20 readings at each.
fn beyond(poses: Size, noise: F64) -> Int {
  var rng = random.new(1)
  path = tumble(poses).flat_map(pose => List.filled(20, pose)).repeat(2)
  sensor = Sensor { offset: Vector.zero(), distortion: undistorted, noise }
  count_beyond_poses(Ellipsoid.nominal(3000), sensor.read(path, edit rng))
}

test beyond {
  0, 0.0   => 0
  12, 0.0  => 0
  12, 0.02 => 0
  13, 0.0  => 40
  13, 0.02 => 40
  26, 0.01 => 560
}
