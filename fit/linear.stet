// The linear algebra that the fit needs.

import vectors { Vec3, vec3 }

pub type Vector = Vec3<F64>

// A linear least-squares problem in n unknowns, kept as its normal equations.
pub type LeastSquares<n> {
  // This is symmetric, so only its lower triangle is filled in.
  products: [[F64; n]; n],
  targets: [F64; n],
}

pub fn LeastSquares.new<n>() -> LeastSquares<n> {
  LeastSquares { products: [[0.0; n]; n], targets: [0.0; n] }
}

// Asks that the unknowns, weighted by `row`, add up to `target`.
pub fn LeastSquares.add<n>(edit self, row: [F64; n], target: F64) {
  for i in 0..n {
    for j in 0..=i { @products[i][j] += row[i] * row[j] }
    @targets[i] += row[i] * target
  }
}

// A pivot that has shrunk to this share of its first value is mostly rounding error.
const min_pivot = 1e-12

// Cholesky's triangular factor of the products.
pub type Factor<n> { lower: [[F64; n]; n] }

// Returns none if the rows don't determine the unknowns.
pub fn LeastSquares.factor<n>(self) -> Factor<n>? {
  var lower = [[0.0; n]; n]
  for i in 0..n {
    for j in 0..=i {
      var rest = @products[i][j]
      for k in 0..j { rest -= lower[i][k] * lower[j][k] }
      if j == i and not (rest > min_pivot * @products[i][i]) { return none }
      lower[i][j] = if j == i { rest.sqrt() } else { rest / lower[j][j] }
    }
  }

  Factor { lower }
}

fn Factor.divide<n>(self, take values: [F64; n]) -> [F64; n] {
  for i in 0..n {
    for k in 0..i { values[i] -= @lower[i][k] * values[k] }
    values[i] /= @lower[i][i]
  }

  values
}

// How much a row says that the others don't.
pub fn Factor.leverage<n>(self, row: [F64; n]) -> F64 { @divide(row).sum(part => part * part) }

// Solves by Cholesky's method. Returns none if the rows don't determine the unknowns.
pub fn LeastSquares.solve<n>(self) -> [F64; n]? {
  factor = try @factor()
  var unknowns = factor.divide(@targets)
  for i in reverse 0..n {
    for k in i + 1..n { unknowns[i] -= factor.lower[k][i] * unknowns[k] }
    unknowns[i] /= factor.lower[i][i]
  }

  unknowns
}

// Whether every change to the unknowns moves the rows' sums by over `least` times its own length.
pub fn LeastSquares.is_firmer_than<n>(self, least: F64) -> Bool {
  var weakened = self
  for i in 0..n { weakened.products[i][i] -= least * least }
  weakened.factor() is not none
}

// A unit vector that a matrix only scales, by `value`.
pub data Eigenpair { value: F64, vector: Vector }

// Each sweep about squares the error, so a 3 by 3 matrix is done in five or six.
const sweeps = 8

// Returns three perpendicular eigenvectors of a symmetric matrix, by Jacobi's method.
pub fn eigenpairs(rows: [Vector; 3]) -> [Eigenpair; 3] {
  var basis = [vec3(1.0, 0.0, 0.0), vec3(0.0, 1.0, 0.0), vec3(0.0, 0.0, 1.0)]
  for _ in 0..sweeps {
    (basis[0], basis[1]) = decouple(rows, basis[0], basis[1])
    (basis[0], basis[2]) = decouple(rows, basis[0], basis[2])
    (basis[1], basis[2]) = decouple(rows, basis[1], basis[2])
  }

  [eigenpair(rows, basis[0]), eigenpair(rows, basis[1]), eigenpair(rows, basis[2])]
}

fn eigenpair(rows: [Vector; 3], vector: Vector) -> Eigenpair {
  Eigenpair { value: entry(rows, vector, vector), vector }
}

// Turns two perpendicular unit vectors in their plane, until the matrix's entry for them is zero.
fn decouple(rows: [Vector; 3], u: Vector, v: Vector) -> (Vector, Vector) {
  coupling = entry(rows, u, v)
  if coupling == 0.0 { return (u, v) }

  angle = 0.5 * (2.0 * coupling / (entry(rows, u, u) - entry(rows, v, v))).atan()
  (cos, sin) = (angle.cos(), angle.sin())
  (u.scale(cos) + v.scale(sin), v.scale(cos) - u.scale(sin))
}

// The matrix's entry in row u and column v, in a basis that has those two vectors.
fn entry(rows: [Vector; 3], u: Vector, v: Vector) -> F64 {
  u.dot(vec3(rows[0].dot(v), rows[1].dot(v), rows[2].dot(v)))
}
