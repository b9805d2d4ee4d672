import ./directions { slot_count }
import ./survey { Tally }
import ./tests/helpers/constants { up }

// Every other direction has plenty of readings.
fn is_up_missing(count: Size, disturbed: Size) -> Bool {
  var tallies = [Tally { count: 1000 }; slot_count]
  tallies[up.slot()].count = count
  survey = Survey { disturbed: List.filled(disturbed, Size(0)), tallies }
  missing_directions(survey, Criteria { field: 1000 }) == [up]
}

test is_up_missing {
  2, 0    => true
  3, 0    => false
  3, 77   => false
  3, 78   => true
  10, 260 => true
  11, 260 => false
}
