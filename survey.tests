import ./tests/helpers/constants { identity }

fn on_x(x: i16) -> Reading { Reading { x, y: 0, z: 0 } }

fn error_of(x: i16, y: i16, z: i16, field: Field) -> Int {
  strength_error(Reading { x, y, z }, field)
}

test error_of {
  200, -300, 600, 700          => 0
  1010, 0, 0, 1000             => 100
  990, 0, 0, 1000              => 100
  1010, 1, 0, 1000             => 101
  990, 1, 0, 1000              => 100
  30_000, 1, 0, 30_000         => 1
  0, 0, 0, 1000                => 10_000
  -32_768, -32_768, -32_768, 1 => 567_548_409
}

test "a reading at the limit is kept, and one beyond it is disturbed" {
  readings = [on_x(1060), on_x(1061), on_x(940), on_x(939), on_x(-1010)]
  survey = Survey.of(readings, identity, Criteria { field: 1000 })
  expect survey.disturbed == [1, 3]
  expect survey.tally(Direction { x: 1, y: 0, z: 0 })
    == Tally { count: 2, total_error: 1200, disturbed: 2 }
  expect survey.tally(Direction { x: -1, y: 0, z: 0 }) == Tally { count: 1, total_error: 100 }
}

test "a clipped reading is disturbed, even if its length looks right" {
  shifted = Correction { ..identity, offset_x: 31_767 }
  expect Survey.of([on_x(32_767), on_x(32_766)], shifted, Criteria { field: 1000 }).disturbed == [0]

  doubled = Correction { ..identity, gain_xx: 32_767 }
  criteria = Criteria { field: 32_000 }
  expect Survey.of([on_x(16_000), on_x(-20_000)], doubled, criteria).disturbed == [1]
}
