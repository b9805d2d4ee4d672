import ./tests/helpers/constants { default_criteria, identity }

// Readings of a field toward +x. The spike points the right way, and is disturbed.
table Kind | x: i16 | y: i16 | angle: Int? {
  exact    | 3000   | 0      | 0
  near     | 2998   | 105    | 201
  far      | 2400   | -1800  | 3687
  backward | -3000  | 0      | 18_000
  spike    | 6000   | 0      | none
}

// The readings just before and after the reference could change the answer if they were counted.
fn observation_of(kinds: [Kind]) -> Observation {
  around = List.filled(1, Kind.exact)
  readings = (around + kinds + around).map(kind => Reading { x: kind.x, y: kind.y, z: 0 })
  reference = Reference { first: 1, count: kinds.size, direction: Reading { x: 7, y: 0, z: 0 } }
  Observation.of(reference, readings, identity, default_criteria)
}

type Kinds = List<Kind> where 1 <= it.size <= 13

test "an observation's angle is the one three quarters of the way up, with spikes last" (
  kinds: Kinds,
) {
  in_order = kinds.filter_map(kind => kind.angle).sorted()
  seen = observation_of(kinds)
  if in_order.get((3 * kinds.size).ceil_div(4) - 1) is some(expected) {
    expect seen.angle() == expected
    expect seen.is_usable(default_criteria) == (in_order.size >= 3)
  } else {
    expect not seen.is_usable(default_criteria) and not seen.is_within(seen.truth, half_turn)
  }
}

fn is_usable_with(sound: Size, spikes: Size, minimum: Int) -> Bool {
  seen = observation_of(List.filled(sound, Kind.exact) + List.filled(spikes, Kind.spike))
  seen.is_usable(Criteria { ..default_criteria, min_per_direction: minimum })
}

test is_usable_with {
  30, 10, 3 => true
  29, 10, 3 => false
  3, 1, 3   => true
  3, 0, 3   => true
  2, 0, 3   => false
  1, 0, 1   => true
  39, 1, 40 => false
  40, 0, 40 => true
}
