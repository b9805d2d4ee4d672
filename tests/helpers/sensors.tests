// A simulated module, and what can disturb it.

import random { Rng }
import vectors { vec3 }
import ../../arithmetic { Reading }
import ../../fit/linear { Vector }
import ../../samples { Sample }
import ./constants { default_criteria, identity }

pub const undistorted = [vec3(1.0, 0.0, 0.0), vec3(0.0, 1.0, 0.0), vec3(0.0, 0.0, 1.0)]

pub data Sensor {
  // The length of an undistorted reading, in counts.
  field: F64 = 3000.0,
  // Magnetized metal adds this to every reading.
  offset: Vector = vec3(700.0, -450.0, 260.0),
  // Other metal multiplies the field by the symmetric matrix that has these rows.
  distortion: [Vector; 3] = [
    vec3(1.1, 0.05, -0.03),
    vec3(0.05, 0.9, 0.04),
    vec3(-0.03, 0.04, 1.02),
  ],
  // The standard deviation on each axis, as a share of the field.
  noise: F64 = 0.003,
}

pub const perfect = Sensor { offset: Vector.zero(), distortion: undistorted, noise: 0.0 }

pub const shifted_and_stretched = Sensor {
  ..perfect,
  offset: vec3(500.0, -300.0, 200.0),
  distortion: [vec3(1.25, 0.0, 0.0), undistorted[1], undistorted[2]],
}

// What the sensor reads when the field points along each of these vectors.
pub fn Sensor.read(self, directions: [Vector], edit rng: Rng) -> List<Reading> {
  directions.map(direction => {
    [x, y, z] = @distortion
    distorted = vec3(x.dot(direction), y.dot(direction), z.dot(direction))
    noise = vec3(rng.normal(), rng.normal(), rng.normal()).scale(@noise)
    to_reading((distorted + noise).scale(@field) + @offset)
  })
}

pub fn readings_of(sensor: Sensor, path: [Vector], seed: Int = 1) -> List<Reading> {
  var rng = random.new(seed)
  sensor.read(path, edit rng)
}

// What a perfect module reads at one point of a path, with no correction.
pub fn sample_at(point: Vector) -> Sample {
  Sample.of(to_reading(point.scale(perfect.field)), identity, default_criteria)
}

pub fn to_reading(point: Vector) -> Reading {
  Reading { x: to_count(point.x), y: to_count(point.y), z: to_count(point.z) }
}

// A sensor clips at the ends of its range.
fn to_count(value: F64) -> i16 { i16(value.round().to_int_clamped(-32_768, 32_767)) }

// Pushes every `nth` reading from `near` to `far` counts away, in a random direction.
pub fn disturb(edit readings: [Reading], nth: Int, near: F64, far: F64, edit rng: Rng) {
  for i, edit reading in readings {
    if i % nth != 0 { continue }
    direction = vec3(rng.normal(), rng.normal(), rng.normal()).normalize_or_zero()
    push = direction.scale(near + (far - near) * rng.float())
    reading = to_reading(vec3(F64(reading.x), F64(reading.y), F64(reading.z)) + push)
  }
}
