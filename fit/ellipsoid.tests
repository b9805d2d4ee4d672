import ../tests/helpers/paths { tumble }
import ../tests/helpers/sensors { Sensor, readings_of }

fn correction_for(sensor: Sensor, directions: [Vector], field: Field) -> Correction? {
  Ellipsoid.fit(readings_of(sensor, directions).map(reading => position(reading)))
    ?.correction(field)
}

test "an ellipsoid far from the origin gives its center and the inverse of its distortion" {
  // The inverse has the rows (1.25, -0.75, 0), (-0.75, 1.25, 0) and (0, 0, 2).
  distortion = [vec3(1.25, 0.75, 0.0), vec3(0.75, 1.25, 0.0), vec3(0.0, 0.0, 0.5)]
  offset = vec3(20_000.0, -15_000.0, 25_000.0)
  sensor = Sensor { field: 8000.0, offset, distortion, noise: 0.0 }
  expect correction_for(sensor, tumble(2000), 4000) == Correction {
    offset_x: 20_000,
    offset_y: -15_000,
    offset_z: 25_000,
    gain_xx: 10_240,
    gain_yy: 10_240,
    gain_zz: 16_384,
    gain_xy: -6144,
    gain_xz: 0,
    gain_yz: 0,
  }
}

test "the correction restores each direction, and not just its length" {
  sensor = Sensor { noise: 0.0 }
  correction = correction_for(sensor, tumble(100), 3000) else panic("it's an ellipsoid")
  for i, raw in readings_of(sensor, tumble(50)) {
    expect (position(correction.apply(raw)) - tumble(50)[i].scale(3000.0)).length() < 2.0
  }
}

test "too few points, a flat ring and a hyperboloid aren't ellipsoids" {
  expect Ellipsoid.fit([]) is none
  expect Ellipsoid.fit(tumble(8).map(point => point.scale(1000.0))) is none
  expect Ellipsoid.fit(tumble(100, 0.0, 0.0).map(point => point.scale(1000.0))) is none

  hyperboloid = tumble(100).map(point => {
    around = point.xy().normalize_or_zero().scale(point.z.cosh())
    vec3(around.x, around.y, point.z.sinh()).scale(1000.0)
  })

  expect Ellipsoid.fit(hyperboloid) is none
}

test "three points lie on two spheres of a radius, unless they're in a line" {
  (a, b, c) = (vec3(310.0, 0.0, 0.0), vec3(10.0, 300.0, 0.0), vec3(-170.0, -240.0, 0.0))
  above = Ellipsoid.sphere_through(a, b, c, 500.0) else panic("they make a triangle")
  below = Ellipsoid.sphere_through(a, c, b, 500.0) else panic("they make a triangle")
  expect (above.center - vec3(10.0, 0.0, 400.0)).length() < 1e-9
  expect (below.center - vec3(10.0, 0.0, -400.0)).length() < 1e-9
  expect Ellipsoid.sphere_through(a, a.scale(2.0), a.scale(3.0), 500.0) is none
}
