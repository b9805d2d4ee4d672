// Fits an ellipsoid to points by least squares, and rounds the correction that makes it a sphere.

import vectors { Axis, vec3 }
import ../arithmetic { Correction, Reading, WideGain, WideOffset, unit_gain }
import ../criteria { Field }
import ./linear { Eigenpair, LeastSquares, Vector, eigenpairs }

// `direction` is a unit vector.
data SemiAxis { direction: Vector, length: F64 }

// Its semi-axes are perpendicular.
pub type Ellipsoid { pub readonly center: Vector, semi_axes: [SemiAxis; 3] }
  claim is_in_box(@center, max_center)
  claim is_in_range(@semi_axes[0]) and is_in_range(@semi_axes[1]) and is_in_range(@semi_axes[2])

// Readings are whole numbers in a range of 65,536, so they can't trace a smaller or a larger
// ellipsoid than this. Within these limits, every coefficient fits in a Correction.
const min_length = 1.0
const max_length = 65_536.0
const max_center = 131_072.0

// Rounding can take a part of a unit vector slightly over 1.
const max_unit = 1.001

// These are false of anything that has a NaN in it.
fn is_in_range(axis: SemiAxis) -> Bool {
  min_length <= axis.length <= max_length and is_in_box(axis.direction, max_unit)
}

fn is_in_box(point: Vector, limit: F64) -> Bool {
  point.x.abs() <= limit and point.y.abs() <= limit and point.z.abs() <= limit
}

pub fn position(reading: Reading) -> Vector { vec3(F64(reading.x), F64(reading.y), F64(reading.z)) }

// Returns none if the points don't determine a surface, or if the best one isn't an ellipsoid that
// a sensor could trace.
//
// It solves p'Ap - 2b'p = k, with the trace of A held at 3. That makes the problem linear, and its
// answer independent of where the points are and how they're turned.
pub fn Ellipsoid.fit(points: [Vector]) -> Ellipsoid? {
  if points.is_empty() { return none }

  // Fourth powers of points that are far from the origin would lose the shape to rounding.
  var total = Vector.zero()
  for point in points { total += point }
  mean = total.scale(1.0 / F64(points.size))

  var problem = LeastSquares<9>.new()
  for point in points {
    p = point - mean
    (xx, yy, zz) = (p.x * p.x, p.y * p.y, p.z * p.z)
    row = [xx - zz, yy - zz, p.x * p.y, p.x * p.z, p.y * p.z, p.x, p.y, p.z, 1.0]
    problem.add(row, xx + yy + zz)
  }

  [x_squash, y_squash, xy, xz, yz, x, y, z, k] = try problem.solve()
  pairs = eigenpairs([
    vec3(1.0 - x_squash, -xy / 2.0, -xz / 2.0),
    vec3(-xy / 2.0, 1.0 - y_squash, -yz / 2.0),
    vec3(-xz / 2.0, -yz / 2.0, 1.0 + x_squash + y_squash),
  ])
  b = vec3(x, y, z).scale(0.5)

  // Completing the square gives (p - c)'A(p - c) = k + b'c, where Ac = b.
  var c = Vector.zero()
  for pair in pairs { c += pair.vector.scale(pair.vector.dot(b) / pair.value) }
  level = k + b.dot(c)

  // A hyperboloid has a length that's NaN here, which `of` refuses.
  [u, v, w] = pairs
  Ellipsoid.of(mean + c, [semi_axis(u, level), semi_axis(v, level), semi_axis(w, level)])
}

fn semi_axis(pair: Eigenpair, level: F64) -> SemiAxis {
  SemiAxis { direction: pair.vector, length: (level / pair.value).sqrt() }
}

// Returns one of the two spheres of this radius that pass through three points. Their order decides
// which. If their circle is too large for that, the sphere has the circle's center. Returns none if
// they're in a line.
pub fn Ellipsoid.sphere_through(a: Vector, b: Vector, c: Vector, radius: F64) -> Ellipsoid? {
  (u, v) = (b - a, c - a)
  normal = u.cross(v)
  up = try normal.normalize()
  to_circle_center = (v.scale(u.length_squared()) - u.scale(v.length_squared())).cross(normal)
    .scale(0.5 / normal.length_squared())
  height = max(radius * radius - to_circle_center.length_squared(), 0.0).sqrt()
  Ellipsoid.of(a + to_circle_center + up.scale(height), sphere_axes(radius))
}

// The sphere that a perfect module would trace.
pub fn Ellipsoid.nominal(field: Field) -> Ellipsoid {
  Ellipsoid { center: Vector.zero(), semi_axes: sphere_axes(F64(field)) }
}

fn sphere_axes(radius: F64) -> [SemiAxis; 3] {
  [
    SemiAxis { direction: vec3(1.0, 0.0, 0.0), length: radius },
    SemiAxis { direction: vec3(0.0, 1.0, 0.0), length: radius },
    SemiAxis { direction: vec3(0.0, 0.0, 1.0), length: radius },
  ]
}

fn Ellipsoid.of(center: Vector, semi_axes: [SemiAxis; 3]) -> Ellipsoid? {
  if not semi_axes.all(axis => is_in_range(axis)) { return none }
  if is_in_box(center, max_center) { Ellipsoid { center, semi_axes } } else { none }
}

// How far the point is from the center along each semi-axis, as a multiple of its length.
fn Ellipsoid.relative(self, point: Vector) -> Vector {
  [u, v, w] = @semi_axes
  p = point - @center
  vec3(u.direction.dot(p) / u.length, v.direction.dot(p) / v.length, w.direction.dot(p) / w.length)
}

// The point's distance from the center, as a multiple of the surface's in the same direction.
pub fn Ellipsoid.relative_length(self, point: Vector) -> F64 { @relative(point).length() }

// Where the point is on the surface, once that's scaled to a unit sphere.
pub fn Ellipsoid.on_unit_sphere(self, point: Vector) -> Vector {
  @relative(point).normalize_or_zero()
}

// How far a point near the surface is from it, as a share of the shortest semi-axis. That's how far
// the same noise could have moved it on the unit sphere. A reading is only known to half a count.
pub fn Ellipsoid.noise_at(self, point: Vector) -> F64 {
  (a, b, c) = (@semi_axes[0].length, @semi_axes[1].length, @semi_axes[2].length)
  unit = @on_unit_sphere(point)
  per_count = vec3(unit.x / a, unit.y / b, unit.z / c).length()
  counts = (@relative_length(point) - 1.0).abs() / per_count
  max(counts, 0.5) / min(a, min(b, c))
}

// How many counts the point is from the surface, along the line through the center. It's NaN for
// the center itself.
pub fn Ellipsoid.distance(self, point: Vector) -> F64 {
  ((point - @center).length() * (1.0 - 1.0 / @relative_length(point))).abs()
}

// Returns the integers nearest to the correction that maps this onto a sphere of radius `field`.
// Many matrices do that. The symmetric one is the only one that doesn't also turn the headings.
pub fn Ellipsoid.correction(self, field: Field) -> Correction {
  claim never panics

  Correction {
    offset_x: round_offset(@center.x),
    offset_y: round_offset(@center.y),
    offset_z: round_offset(@center.z),
    gain_xx: @gain(0, 0, field),
    gain_yy: @gain(1, 1, field),
    gain_zz: @gain(2, 2, field),
    gain_xy: @gain(0, 1, field),
    gain_xz: @gain(0, 2, field),
    gain_yz: @gain(1, 2, field),
  }
}

fn round_offset(offset: F64) -> WideOffset {
  proved require offset.abs() <= max_center

  WideOffset.of(offset.round().to_int() else panic("the center is finite"))
    else panic("the center is within max_center")
}

fn Ellipsoid.gain(self, row: Axis, column: Axis, field: Field) -> WideGain {
  [u, v, w] = @semi_axes
  per_count = u.gain(row, column) + v.gain(row, column) + w.gain(row, column)
  round_gain(per_count * F64(field * unit_gain))
}

fn round_gain(gain: F64) -> WideGain {
  proved require gain.abs() <= 2e9

  WideGain.of(gain.round().to_int() else panic("the gain is finite"))
    else panic("the gain is within 2e9")
}

// What one semi-axis adds to an entry of the matrix that maps the ellipsoid onto a unit sphere.
fn SemiAxis.gain(self, row: Axis, column: Axis) -> F64 {
  proved require is_in_range(self)

  // Three of these, times the largest field and `unit_gain`, still fit in a WideGain.
  claim result.abs() <= 1.01

  @direction.component(row) * @direction.component(column) / @length
}
