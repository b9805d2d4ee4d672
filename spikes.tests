import ./tests/helpers/constants { default_criteria, up }
import ./tests/helpers/paths { cube_poses, tumble }
import ./tests/helpers/sensors { sample_at }

// Samples at different places of +z, that are this many times too long.
fn around_up(stretches: [F64]) -> List<Sample> {
  List.filled_by(
    stretches.size,
    i => sample_at(tumble(stretches.size, 0.94)[i].scale(stretches[i])),
  )
}

// How many suspects +z keeps, if it has five good readings on the way, and each other direction has
// two spikes.
fn kept_of(suspects: [Sample], spikes: [Sample] = []) -> Int {
  var roles = Roles { thresholds: Thresholds.of([], default_criteria) }
  for sample in cube_poses()
      .flat_map(pose => [sample_at(pose.scale(0.5)), sample_at(pose.scale(2.0))]) {
    roles.suspects[sample.slot()].push(sample)
  }

  roles.suspects[up.slot()] = copy suspects
  roles.spikes[up.slot()] = copy spikes
  roles.moving[up.slot()] = around_up(List.filled(5, 1.0))
  without_spikes(roles.suspects, roles)[up.slot()].size
}

fn kept_with(stretches: [F64]) -> Int { kept_of(around_up(stretches)) }

test kept_with {
  [1.3, 1.3, 1.3, 1.3]                => 0
  [1.3, 1.3, 1.3, 1.3, 1.3]           => 5
  [1.25, 1.28, 1.3, 1.32, 1.35]       => 5
  [0.94, 0.95, 0.95, 0.95, 0.96]      => 5
  [0.95, 0.95, 1.05, 1.05, 1.05]      => 0
  [1.3, 1.3, 1.3, 1.3, 1.3, 2.0]      => 0
  [1.3, 1.3, 1.3, 1.3, 1.3, 1.3, 2.0] => 6
}

test "a glitch that repeats at one place isn't a fault" {
  expect kept_of(around_up([1.3]).repeat(10)) == 0
}

test "suspects that are like the spikes during stops aren't a fault" {
  suspects = around_up(List.filled(6, 1.3))
  expect kept_of(suspects, spikes: suspects) == 0
  expect kept_of(suspects, spikes: around_up(List.filled(6, 2.0))) == 6
}

test "suspects of any length stay if there are more than chance gives" {
  // The 50 spikes elsewhere let off 13.
  expect kept_with(List.filled_by(20, i => 1.1 + 0.2 * F64(i))) == 7
}
