// What the station asks of a module and of its tumble.

// A basis point is a hundredth of a percent, so this many are the whole.
pub const whole = 10_000

pub type BasisPoints = Int where 0 <= it <= whole

// The strength of the magnetic field, in counts.
pub type Field = Int where 1 <= it <= 32_767

pub type Minimum = Int where it >= 1

// Errors are in basis points of `field`, so 100 is 1%.
pub data Criteria {
  // The length that a corrected reading should have. That's the strength of the field at the
  // station, times the module's nominal sensitivity.
  field: Field,
  // For grade A, the largest mean error that any one direction may have.
  grade_a_error: BasisPoints = 100,
  // The same for grade B. A module with a larger error doesn't pass.
  grade_b_error: BasisPoints = 200,
  // A reading with a larger error than this is rejected as disturbed.
  disturbed_error: BasisPoints = 600,
  // The largest share of the readings that may be disturbed, in basis points.
  max_disturbed_share: BasisPoints = 1000,
  // How many undisturbed readings each direction needs.
  min_per_direction: Minimum = 3,
  // For a pass, the largest share of any one direction's readings that may be disturbed. Scattered
  // disturbances bunch up by chance, so this needs to be well over `max_disturbed_share`.
  max_disturbed_per_direction: BasisPoints = 2500,
}
  // Otherwise rejection would remove every error that could fail a module.
  where grade_a_error <= grade_b_error < disturbed_error, "the limits on errors are out of order"

// A limit on an angle, in hundredths of a degree.
pub type AngleLimit = Int where 0 <= it <= 1000

// How far from a reference's true direction a module may point, in hundredths of a degree.
pub data AngleLimits {
  // For grade A, the largest angle that any one reference may have.
  grade_a_angle: AngleLimit = 150,
  // The same for grade B. A module with a larger angle doesn't pass.
  grade_b_angle: AngleLimit = 300,
} where grade_a_angle <= grade_b_angle, "the limits on angles are out of order"
