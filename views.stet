// The ways of looking at a tumble. Where the fixture lingered, the good part of a direction can
// outweigh a bad one, and any selection that prevents that could leave a fault out. So a module has
// to do well in every view.

import ./arithmetic { Correction, Reading }
import ./criteria { Criteria }
import ./pauses { without_pauses }
import ./stops { Motion }

pub const view_count = 5

pub type Views = [List<Reading>; view_count]

// The first two don't depend on the order of the readings, so they protect a list in any order.
pub fn views_of(readings: [Reading], correction: Correction, criteria: Criteria) -> Views {
  claim result[0] == readings
  claim result[1] == without_pauses(readings, correction, criteria)
  claim result[2] == Motion.of(readings, correction, criteria).on_the_way
  claim result[3] == Motion.of(readings, correction, criteria).stops_once
  claim result[4] == Motion.of(readings, correction, criteria).by_area

  Motion { on_the_way, stops_once, by_area } = take Motion.of(readings, correction, criteria)
  [copy readings, without_pauses(readings, correction, criteria), on_the_way, stops_once, by_area]
}
