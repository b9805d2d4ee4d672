import ./tests/helpers/constants { identity, up }

// In this field, an error of one count is one basis point.
const strong_field = Criteria { field: 10_000 }
const down = Direction { x: 0, y: 0, z: -1 }

// The readings below are 100 too high on x, and this puts that right.
const shift = Correction { ..identity, offset_x: 100 }

const determined = Fit { correction: shift, is_determined: true }

// Three readings in the middle of each direction that isn't skipped.
fn even_tumble(skipped: [Direction] = []) -> List<Reading> {
  Direction.all().filter(direction => not skipped.has(direction)).flat_map(direction => {
    length = [0, 10_000, 7071, 5774][direction.x.abs() + direction.y.abs() + direction.z.abs()]
    x = i16(100 + direction.x * length)
    List.filled(3, Reading { x, y: i16(direction.y * length), z: i16(direction.z * length) })
  })
}

fn on_z(z: i16, count: Size) -> List<Reading> { List.filled(count, Reading { x: 100, y: 0, z }) }

fn verdict_of(take readings: List<Reading>, correction: Correction = shift) -> Verdict {
  judge(edit readings, Fit { correction, is_determined: true }, strong_field).verdict
}

// The grade of a module whose three readings of +z have these errors.
fn grade_with(first: i16, second: i16, third: i16) -> Text {
  errors = [first, second, third].flat_map(error => on_z(10_000 + error, 1))
  match verdict_of(even_tumble([up]) + errors) {
    :passed(grade, graded) => "{grade.name} {graded.worst_direction} {graded.worst_error}"
    :failed(graded) => "failed {graded.worst_direction} {graded.worst_error}"
    :refused(_) | :retest(_) => "not graded"
  }
}

test grade_with {
  100, -100, 100 => "a +z 100"
  100, -100, 101 => "b +z 101"
  0, 0, -600     => "b +z 200"
  0, 1, -600     => "failed +z 201"
  0, 0, -601     => "not graded"
}

test "a graded module's readings are all corrected, even the disturbed ones" {
  raw = even_tumble() + on_z(20_000, 1)
  var readings = copy raw
  report = judge(edit readings, determined, strong_field)
  expect report.verdict is :passed(:a, _) and report.disturbed == [78]
  expect readings == raw.map(reading => Reading { ..reading, x: reading.x - 100 })
}

test "a long pause in a good direction doesn't hide a bad one" {
  expect verdict_of(even_tumble([up]) + on_z(10_300, 3) + on_z(-10_000, 5000)) is :failed(_)
}

// Three readings of +z that are this long, in a spot beside the one that `on_z` fills.
fn beside_z(length: i16) -> List<Reading> {
  List.filled(3, Reading { x: 100, y: length / 25 * 7, z: length / 25 * 24 })
}

test "a pause doesn't improve the grade of its own direction" {
  readings = even_tumble() + beside_z(10_300) + on_z(10_000, each(0, 5000))
  expect verdict_of(readings) is :passed(:b, Calibration { worst_error: 150, .. })
}

test "what's cut from a pause still counts against the module" {
  expect verdict_of(even_tumble() + on_z(10_300, 50)) is :failed(_)
}

test "a direction whose only pause starts with disturbed readings is doubtful" {
  readings = even_tumble([up]) + on_z(15_000, 3) + on_z(10_000, 50)
  expect verdict_of(readings) == :retest(:disturbed_directions([up]))
}

test "missing directions are named, and the readings are left alone" {
  var readings = even_tumble([up, down])
  expect judge(edit readings, determined, strong_field).verdict
    == :retest(:missing_directions([down, up]))
  expect readings == even_tumble([up, down])
}

test "a guessed correction gets a retest of every direction, however well it fits" {
  var readings = even_tumble()
  report = judge(edit readings, Fit { ..determined, is_determined: false }, strong_field)
  expect report.verdict == :retest(:missing_directions(Direction.all()))
  expect readings == even_tumble()
}

test "a tenth of the readings may be disturbed, and no more" {
  good = even_tumble() + on_z(10_000, 12)
  expect verdict_of(good + scattered(10)) is :passed(:a, _)
  expect verdict_of(good + scattered(11)) == :retest(:too_many_disturbed)
  expect verdict_of(good + on_z(15_000, 10)) == :retest(:disturbed_directions([up]))
  expect verdict_of(good + on_z(15_000, 11)) == :retest(:too_many_disturbed)
}

// Disturbed readings, each in a different direction.
fn scattered(count: Size) -> List<Reading> {
  Direction.all().first_items(count).map(toward => {
    Reading { x: i16(toward.x * 15_000), y: i16(toward.y * 15_000), z: i16(toward.z * 15_000) }
  })
}

test "a gain that doesn't fit is refused, unless a direction is missing" {
  doubled = Correction { ..shift, gain_yy: 32_768 }
  weak = with_weak_y(even_tumble())
  expect verdict_of(weak, doubled) == :refused([Overflow { register: :gain_yy, value: 32_768 }])
  expect verdict_of(with_weak_y(even_tumble([up])), doubled) == :retest(:missing_directions([up]))
}

fn with_weak_y(readings: [Reading]) -> List<Reading> {
  readings.map(reading => Reading { ..reading, y: reading.y / 2 })
}

// What becomes of a module whose readings of +z are these: some that are kept, each with the same
// error, and some that are disturbed.
fn outcome_with(kept: Size, error: i16, disturbed: Size) -> Text {
  pause = on_z(-10_000, 1000)
  readings = even_tumble([up]) + pause + on_z(10_000 + error, kept) + on_z(15_000, disturbed)
  match verdict_of(readings) {
    :passed(grade, _) => grade.name
    :failed(_) => "failed"
    :retest(:disturbed_directions(named)) => "retest {named}"
    :refused(_) | :retest(_) => "something else"
  }
}

test outcome_with {
  // A quarter of a direction may be disturbed, and no more.
  30, 0, 10  => "a"
  29, 0, 10  => "retest [+z]"
  // Nine errors of 1.55% and one of 6% have a mean that's just under grade B's 2%.
  9, 155, 1  => "b"
  9, 156, 1  => "retest [+z]"
  8, 100, 2  => "a"
  8, 101, 2  => "retest [+z]"
  9, 200, 0  => "b"
  // A failure needs no retest if it rests on more readings than were disturbed.
  9, 201, 1  => "failed"
  9, 201, 8  => "failed"
  9, 201, 9  => "retest [+z]"
  9, 201, 30 => "retest [+z]"
}

test "a tight limit on disturbance doesn't let most of a direction be thrown out" {
  var readings = even_tumble() + on_z(-10_000, 100) + on_z(10_500, 9)
  report = judge(edit readings, determined, Criteria { ..strong_field, disturbed_error: 250 })
  expect report.verdict == :retest(:disturbed_directions([up]))
}

test "a reading of zero is disturbed under any limit, since no direction would grade it" {
  var readings = even_tumble() + on_z(0, 20)
  report = judge(edit readings, determined, Criteria {
    ..strong_field,
    disturbed_error: each(600, 10_000),
  })

  expect report.verdict == :retest(:too_many_disturbed) and report.disturbed.size == 20
}
