import ./arithmetic { Reading }
import ./tests/helpers/constants { default_criteria, identity }

// In this field, three counts are ten basis points.
fn on_z(z: i16) -> Sample {
  Sample.of(Reading { x: 0, y: 0, z }, identity, default_criteria)
}

// Which limits a reading is over, in a tumble of readings that are `usual`.
fn limits_missed(usual: i16, z: i16) -> (Bool, Bool, Bool) {
  (thresholds, sample) = (Thresholds.of([on_z(usual)], default_criteria), on_z(z))
  (
    thresholds.misses_grade_a(sample),
    thresholds.misses_grade_b(sample),
    thresholds.is_beyond_noise(sample),
  )
}

test limits_missed {
  3000, 3030 => (false, false, false)
  3000, 3031 => (true, false, false)
  3000, 3060 => (true, false, false)
  3000, 3061 => (true, true, true)
  3030, 3105 => (true, true, false)
  3030, 3106 => (true, true, true)
}
