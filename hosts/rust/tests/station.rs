use station::simulated::{Bench, FIELD};
use station::{test_module, test_module_with_references};
use stet_compass::{AngleLimits, Criteria};

/// Returns the first word of each line of the log, and whether the module was programmed.
fn run(mut bench: Bench) -> (String, bool) {
    let log = test_module(&mut bench, &Criteria::with_defaults(FIELD)).unwrap();
    let words: Vec<_> = log.iter().map(|line| line.split(' ').next().unwrap()).collect();
    (words.join(" "), bench.programmed.is_some())
}

fn with_z_gain(gain: f64) -> Bench {
    Bench { distortion: [[1.0, 0.0, 0.0], [0.0, 1.0, 0.0], [0.0, 0.0, gain]], ..Bench::default() }
}

#[test]
fn only_a_module_that_passes_is_programmed() {
    assert_eq!(run(Bench::default()), ("PASS".into(), true));
    assert_eq!(run(Bench { noise: 150.0, ..Bench::default() }), ("FAIL".into(), false));
    assert_eq!(run(with_z_gain(0.4)), ("REFUSED".into(), false));
}

#[test]
fn a_jam_is_retested_with_the_names_of_what_it_missed() {
    let mut bench = Bench { jams: 1, ..Bench::default() };
    let log = test_module(&mut bench, &Criteria::with_defaults(FIELD)).unwrap();
    assert_eq!(log[0], "RETEST missing -z");
    assert!(log[1].starts_with("PASS grade A") && bench.programmed.is_some());
}

#[test]
fn the_station_gives_up_on_a_dead_axis_or_a_disturbed_room() {
    let gave_up = ("RETEST RETEST RETEST SET".to_string(), false);
    assert_eq!(run(with_z_gain(0.0)), gave_up);
    assert_eq!(run(Bench { disturbed_one_in: 5, ..Bench::default() }), gave_up);
}

#[test]
fn a_module_that_clips_in_one_direction_is_never_programmed() {
    let mut bench = Bench { offset: [0.0, 0.0, 29_950.0], ..with_z_gain(1.0) };
    let log = test_module(&mut bench, &Criteria::with_defaults(FIELD)).unwrap();
    assert_eq!(log[..3], ["RETEST disturbed toward +z"; 3]);
    assert!(bench.programmed.is_none());
}

/// Returns the log of a test with references, and whether the module was programmed.
fn run_with_references(mut bench: Bench, criteria: Criteria) -> (Vec<String>, bool) {
    let limits = AngleLimits::with_defaults();
    let log = test_module_with_references(&mut bench, &criteria, &limits).unwrap();
    (log, bench.programmed.is_some())
}

#[test]
fn with_references_only_a_module_that_points_right_is_programmed() {
    assert_eq!(run(Bench::askew(30.0)), ("PASS".into(), true));
    for (bench, start, should_program) in [
        (Bench::default(), "PASS grade A", true),
        (Bench::askew(2.0), "PASS grade B", true),
        (Bench::askew(30.0), "POINTS WRONG 30.", false),
        (Bench::askew(90.0), "POINTS WRONG x measures -y, y measures +x, z measures +z", false),
        (with_z_gain(0.4), "REFUSED", false),
    ] {
        let (log, is_programmed) = run_with_references(bench, Criteria::with_defaults(FIELD));
        assert!(log.len() == 1 && log[0].starts_with(start), "{log:?}");
        assert_eq!(is_programmed, should_program);
    }
}

#[test]
fn with_references_the_station_repeats_either_kind_of_retest_and_then_gives_up() {
    let usual = Criteria::with_defaults(FIELD);
    let (log, is_programmed) = run_with_references(with_z_gain(0.0), usual);
    assert!(log.len() == 4 && log[2].starts_with("RETEST missing") && !is_programmed);

    // Each direction has enough readings, but the references have only 40.
    let long = Bench { readings_per_tumble: 5000, ..Bench::default() };
    let (log, is_programmed) =
        run_with_references(long, Criteria { min_per_direction: 41, ..usual });
    assert_eq!(log[..3], ["RETEST unusable references [0, 1, 2, 3, 4, 5], none toward []"; 3]);
    assert!(log[3].starts_with("SET ASIDE") && !is_programmed);
}
