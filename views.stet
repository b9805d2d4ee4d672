// The ways of looking at a tumble. Where the fixture lingered, the good part of a direction can
// outweigh a bad one, and any selection that prevents that could leave a fault out. So a module has
// to do well in every view. README.md numbers them from 1.
//
// The last three leave spikes out, in these steps:
// - stops.stet finds where the fixture stopped.
// - roles.stet picks out the sure spikes and the suspects, by the readings around each.
// - spikes.stet keeps the suspects that look like a fault.
// - motion.stet and areas.stet build the views from what's left.

import ./areas { by_area }
import ./arithmetic { Correction, Reading }
import ./criteria { Criteria }
import ./motion { Motion }
import ./pauses { without_pauses }
import ./roles { Roles }

pub const view_count = 5

pub type Views = [List<Reading>; view_count]

// The first two don't depend on the order of the readings, so they protect a list in any order.
pub fn views_of(readings: [Reading], correction: Correction, criteria: Criteria) -> Views {
  claim result[0] == readings
  claim result[1] == without_pauses(readings, correction, criteria)
  claim result[2] == Motion.of(Roles.of(readings, correction, criteria)).on_the_way
  claim result[3] == Motion.of(Roles.of(readings, correction, criteria)).stops_once
  claim result[4] == by_area(Roles.of(readings, correction, criteria))

  roles = Roles.of(readings, correction, criteria)
  Motion { on_the_way, stops_once } = take Motion.of(roles)
  areas = by_area(roles)
  [copy readings, without_pauses(readings, correction, criteria), on_the_way, stops_once, areas]
}
