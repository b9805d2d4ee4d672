// What a module stores, and the integer arithmetic that it does with that. This file has to match
// the firmware bit for bit.

// One reading of the three axes, in counts.
pub data Reading { x: i16, y: i16, z: i16 }

// The gain that leaves a reading as it is. Gains have 14 fraction bits, so they reach from -2 to
// just under 2.
export const unit_gain = 16_384

// A module whose gain registers have no low bits can only store multiples of its step.
pub type GainStep = Int
  where it is 1 | 2 | 4 | 8 | 16 | 32 | 64 | 128 | 256,
    "a gain step is a power of two from 1 to 256"

// What a module stores. It subtracts the offsets from a reading, and multiplies the result by the
// symmetric matrix of gains, in which `gain_xy` is also the gain from x to y.
pub data Coefficients {
  offset_x: i16,
  offset_y: i16,
  offset_z: i16,
  gain_xx: i16,
  gain_yy: i16,
  gain_zz: i16,
  gain_xy: i16,
  gain_xz: i16,
  gain_yz: i16,
}

// Whether a module with this step can store all six gains.
pub spec fn has_gains_in_steps(stored: Coefficients, step: GainStep) -> Bool {
  opaque

  stored.gain_xx % step == 0
    and stored.gain_yy % step == 0
    and stored.gain_zz % step == 0
    and stored.gain_xy % step == 0
    and stored.gain_xz % step == 0
    and stored.gain_yz % step == 0
}

// One of the fields of Coefficients.
pub type Register =
  | offset_x
  | offset_y
  | offset_z
  | gain_xx
  | gain_yy
  | gain_zz
  | gain_xy
  | gain_xz
  | gain_yz

// A coefficient that doesn't fit its 16-bit field, with the value that it would need.
pub data Overflow { register: Register, value: i32 }

// This is wide enough for the center of any ellipsoid that the fit considers.
pub type WideOffset = i32 where -1_000_000 <= it <= 1_000_000

// The same for its gains. The ends are multiples of every step, so rounding can't leave the range.
pub type WideGain = i32 where -2_000_000_000 <= it <= 2_000_000_000

// Coefficients that are rounded to integers, but may be too large to store. Coverage is judged on
// these, so that a poor tumble gets a retest even when its coefficients would be refused.
pub data Correction {
  offset_x: WideOffset,
  offset_y: WideOffset,
  offset_z: WideOffset,
  gain_xx: WideGain,
  gain_yy: WideGain,
  gain_zz: WideGain,
  gain_xy: WideGain,
  gain_xz: WideGain,
  gain_yz: WideGain,
}

// Replaces each reading with what a module that stores these coefficients would report for it.
export fn correct(coefficients: Coefficients, edit readings: [Reading]) {
  claim never panics
  claim readings.size == old readings.size
  claim every i, raw in old readings { is_module_output(coefficients, raw, readings[i]) }

  correction = coefficients.widened()
  for edit reading in readings { reading = correction.apply(reading) }
}

// The module's arithmetic, stated without shifts or machine integers.
pub spec fn is_module_output(stored: Coefficients, raw: Reading, output: Reading) -> Bool {
  x = raw.x - stored.offset_x
  y = raw.y - stored.offset_y
  z = raw.z - stored.offset_z
  is_nearest_count(output.x, stored.gain_xx * x + stored.gain_xy * y + stored.gain_xz * z)
    and is_nearest_count(output.y, stored.gain_xy * x + stored.gain_yy * y + stored.gain_yz * z)
    and is_nearest_count(output.z, stored.gain_xz * x + stored.gain_yz * y + stored.gain_zz * z)
}

// Whether `count` is the 16-bit number that's nearest to `sum / 16384`, with ties going up.
spec fn is_nearest_count(count: Int, sum: Int) -> Bool {
  (count == -32_768 or count * 16_384 - 8192 <= sum)
    and (count == 32_767 or sum < count * 16_384 + 8192)
}

pub fn Correction.apply(self, raw: Reading) -> Reading {
  // Grades are worked out from this function's results, so it has to be what the module does.
  claim if @narrowed() is some(stored) { is_module_output(stored, raw, result) }

  x = Int(raw.x) - @offset_x
  y = Int(raw.y) - @offset_y
  z = Int(raw.z) - @offset_z
  Reading {
    x: to_count(@gain_xx * x + @gain_xy * y + @gain_xz * z),
    y: to_count(@gain_xy * x + @gain_yy * y + @gain_yz * z),
    z: to_count(@gain_xz * x + @gain_yz * y + @gain_zz * z),
  }
}

// The module's output saturates, as its sensor does. A reading that saturates is never graded.
inline fn to_count(sum: Int) -> i16 {
  i16((sum + unit_gain / 2).floor_div(unit_gain).clamp(-32_768, 32_767))
}

// Whether an axis is at the end of its range, so that its true value is unknown.
pub fn Reading.is_clipped(self) -> Bool {
  claim result == not (-32_768 < min(@x, min(@y, @z)) and max(@x, max(@y, @z)) < 32_767)

  is_at_limit(@x) or is_at_limit(@y) or is_at_limit(@z)
}

fn is_at_limit(count: i16) -> Bool { count == -32_768 or count == 32_767 }

// How far from zero the furthest axis is.
pub inline fn Reading.largest_axis(self) -> Int {
  max(Int(@x).abs(), max(Int(@y).abs(), Int(@z).abs()))
}

pub inline fn Reading.squared_length(self) -> Int { Int(@x) * @x + Int(@y) * @y + Int(@z) * @z }

pub inline fn Reading.squared_distance(self, other: Reading) -> Int {
  (x, y, z) = (Int(@x) - other.x, Int(@y) - other.y, Int(@z) - other.z)
  x * x + y * y + z * z
}

pub fn Coefficients.widened(self) -> Correction {
  Correction {
    offset_x: @offset_x,
    offset_y: @offset_y,
    offset_z: @offset_z,
    gain_xx: @gain_xx,
    gain_yy: @gain_yy,
    gain_zz: @gain_zz,
    gain_xy: @gain_xy,
    gain_xz: @gain_xz,
    gain_yz: @gain_yz,
  }
}

// Rounds each gain to the nearest multiple of `step`, and leaves the offsets as they are.
pub fn Correction.rounded_to(self, step: GainStep) -> Correction {
  claim is_rounding_of(self, step, result)
  claim if step == 1 { result == self }
  claim if result.narrowed() is some(stored) { has_gains_in_steps(stored, step) }

  Correction {
    ..self,
    gain_xx: nearest_multiple(@gain_xx, step),
    gain_yy: nearest_multiple(@gain_yy, step),
    gain_zz: nearest_multiple(@gain_zz, step),
    gain_xy: nearest_multiple(@gain_xy, step),
    gain_xz: nearest_multiple(@gain_xz, step),
    gain_yz: nearest_multiple(@gain_yz, step),
  }
}

fn nearest_multiple(gain: WideGain, step: GainStep) -> WideGain {
  claim is_nearest_multiple(result, gain, step)

  i32((gain + step / 2).floor_div(step) * step)
}

pub spec fn is_rounding_of(exact: Correction, step: GainStep, rounded: Correction) -> Bool {
  opaque

  every register: Register {
    if register is :offset_x | :offset_y | :offset_z {
      rounded.get(register) == exact.get(register)
    } else {
      is_nearest_multiple(rounded.get(register), exact.get(register), step)
    }
  }
}

// Whether `multiple` is the multiple of `step` that's nearest to `gain`, with ties going up.
spec fn is_nearest_multiple(multiple: Int, gain: Int, step: GainStep) -> Bool {
  multiple % step == 0 and -step < 2 * (multiple - gain) <= step
}

// Returns the same numbers as a module stores them, or none if any of them doesn't fit.
pub fn Correction.narrowed(self) -> Coefficients? {
  claim (result is none) == Register.all.any(register => not -32_768 <= @get(register) <= 32_767)
  claim if result is some(stored) { stored.widened() == self }

  Coefficients {
    offset_x: try i16.of(@offset_x),
    offset_y: try i16.of(@offset_y),
    offset_z: try i16.of(@offset_z),
    gain_xx: try i16.of(@gain_xx),
    gain_yy: try i16.of(@gain_yy),
    gain_zz: try i16.of(@gain_zz),
    gain_xy: try i16.of(@gain_xy),
    gain_xz: try i16.of(@gain_xz),
    gain_yz: try i16.of(@gain_yz),
  }
}

// Lists the coefficients that don't fit their fields.
pub fn Correction.overflows(self) -> List<Overflow> {
  claim every overflow in result {
    overflow.value == @get(overflow.register) and not -32_768 <= overflow.value <= 32_767
  }

  claim every register: Register {
    -32_768 <= @get(register) <= 32_767 or result.has(Overflow { register, value: @get(register) })
  }

  all = Register.all.map(register => Overflow { register, value: @get(register) })
  all.filter(overflow => i16.of(overflow.value) is none)
}

pub fn Correction.get(self, register: Register) -> i32 {
  match register {
    :offset_x => @offset_x
    :offset_y => @offset_y
    :offset_z => @offset_z
    :gain_xx => @gain_xx
    :gain_yy => @gain_yy
    :gain_zz => @gain_zz
    :gain_xy => @gain_xy
    :gain_xz => @gain_xz
    :gain_yz => @gain_yz
  }
}
