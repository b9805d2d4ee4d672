use station::simulated::{Bench, FIELD};
use station::test_module;
use stet_compass::Criteria;

/// Returns the first word of each line of the log, and whether the module was programmed.
fn run(mut bench: Bench) -> (String, bool) {
    let log = test_module(&mut bench, &Criteria::with_defaults(FIELD)).unwrap();
    let words: Vec<_> = log.iter().map(|line| line.split(' ').next().unwrap()).collect();
    (words.join(" "), bench.programmed.is_some())
}

fn with_z_gain(gain: f64) -> Bench {
    Bench { distortion: [[1.0, 0.0, 0.0], [0.0, 1.0, 0.0], [0.0, 0.0, gain]], ..Bench::default() }
}

#[test]
fn only_a_module_that_passes_is_programmed() {
    assert_eq!(run(Bench::default()), ("PASS".into(), true));
    assert_eq!(run(Bench { noise: 150.0, ..Bench::default() }), ("FAIL".into(), false));
    assert_eq!(run(with_z_gain(0.4)), ("REFUSED".into(), false));
}

#[test]
fn a_jam_is_retested_with_the_names_of_what_it_missed() {
    let mut bench = Bench { jams: 1, ..Bench::default() };
    let log = test_module(&mut bench, &Criteria::with_defaults(FIELD)).unwrap();
    assert_eq!(log[0], "RETEST missing -z");
    assert!(log[1].starts_with("PASS grade A") && bench.programmed.is_some());
}

#[test]
fn the_station_gives_up_on_a_dead_axis_or_a_disturbed_room() {
    let gave_up = ("RETEST RETEST RETEST SET".to_string(), false);
    assert_eq!(run(with_z_gain(0.0)), gave_up);
    assert_eq!(run(Bench { disturbed_one_in: 5, ..Bench::default() }), gave_up);
}

#[test]
fn a_module_that_clips_in_one_direction_is_never_programmed() {
    let mut bench = Bench { offset: [0.0, 0.0, 29_950.0], ..with_z_gain(1.0) };
    let log = test_module(&mut bench, &Criteria::with_defaults(FIELD)).unwrap();
    assert_eq!(log[..3], ["RETEST disturbed toward +z"; 3]);
    assert!(bench.programmed.is_none());
}
