import ./arithmetic { Reading }

expect mix_ups.size == 47
expect SignedAxis.all.map(axis => axis.text()).join(" ") == "+x -x +y -y +z -z"

test "a true direction at the end of its range can be reversed" {
  truth = IntVector { x: -32_768, y: 16_384, z: 8192 }
  seen = Observation { truth, count: 1, kept: [Reading { x: 2000, y: 1000, z: 500 }] }
  expect find_mix_up([seen], 0) == Wiring { x: :minus_x, y: :plus_y, z: :plus_z }
}
