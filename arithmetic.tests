import ./tests/helpers/constants { identity }

const unchanged = identity.narrowed() else panic("its gains fit")

fn corrected(coefficients: Coefficients, x: i16, y: i16, z: i16) -> (i16, i16, i16) {
  var readings = [Reading { x, y, z }]
  correct(coefficients, edit readings)
  (readings[0].x, readings[0].y, readings[0].z)
}

test "unit gains change nothing" (x: i16, y: i16, z: i16) {
  expect corrected(unchanged, x, y, z) == (x, y, z)
}

test "offsets are subtracted before the gains mix the axes" {
  shifted = Coefficients { ..unchanged, offset_x: 10, offset_y: -20, offset_z: 30 }
  mixed = Coefficients { ..shifted, gain_xy: 8192, gain_xz: 4096, gain_yz: -2048 }
  expect corrected(shifted, 810, 1580, 3230) == (800, 1600, 3200)
  expect corrected(mixed, 810, 1580, 3230) == (2400, 1600, 3200)
  expect corrected(mixed, 810, -20, 30) == (800, 400, 200)
}

test "halves round up, on both sides of zero" {
  half = Coefficients { ..unchanged, gain_xx: 8192, gain_yy: 8192, gain_zz: 8191 }
  expect corrected(half, 3, -3, 1) == (2, -1, 0)
}

test "an output that's too large saturates" {
  double = Coefficients { ..unchanged, gain_xx: 32_767, gain_yy: 32_767 }
  expect corrected(double, 20_000, -20_000, 5) == (32_767, -32_768, 5)
}

test "the ends of a field fit, and one more is refused with its value" {
  ends = Correction { ..identity, offset_y: -32_768, gain_zz: 32_767 }
  expect ends.narrowed() == Coefficients { ..unchanged, offset_y: -32_768, gain_zz: 32_767 }
  expect ends.overflows().is_empty()

  beyond = Correction { ..ends, offset_y: -32_769, gain_zz: 32_768 }
  expect beyond.narrowed() is none
  expect beyond.overflows() == [
    Overflow { register: :offset_y, value: -32_769 },
    Overflow { register: :gain_zz, value: 32_768 },
  ]
}

test "each refused value is given under its own register's name" {
  all_too_large = Correction {
    offset_x: 40_001,
    offset_y: 40_002,
    offset_z: 40_003,
    gain_xx: 40_004,
    gain_yy: 40_005,
    gain_zz: 40_006,
    gain_xy: 40_007,
    gain_xz: 40_008,
    gain_yz: 40_009,
  }

  names = all_too_large.overflows().map(over => "{over.register.name}={over.value - 40_000}")
  expect names[..3].join(" ") == "offset_x=1 offset_y=2 offset_z=3"
  expect names[3..].join(" ") == "gain_xx=4 gain_yy=5 gain_zz=6 gain_xy=7 gain_xz=8 gain_yz=9"
}

test nearest_multiple {
  13_107, 1           => 13_107
  13_107, 2           => 13_108
  13_107, 16          => 13_104
  13_107, 64          => 13_120
  -821, 2             => -820
  -821, 64            => -832
  127, 256            => 0
  128, 256            => 256
  -128, 256           => 0
  -129, 256           => -256
  32_767, 2           => 32_768
  2_000_000_000, 256  => 2_000_000_000
  -2_000_000_000, 256 => -2_000_000_000
}

test "all six gains are rounded to the step, and no offset is" {
  exact = Correction {
    offset_x: 501,
    offset_y: -303,
    offset_z: 207,
    gain_xx: 13_107,
    gain_yy: 16_425,
    gain_zz: 20_000,
    gain_xy: -821,
    gain_xz: 95,
    gain_yz: -96,
  }

  expect Register.all.map(register => exact.rounded_to(64).get(register))
    == [501, -303, 207, 13_120, 16_448, 20_032, -832, 64, -64]
}
