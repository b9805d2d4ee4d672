// Finds the swap or reversal of axes that explains why a module points wrong.

import ./angles { Angle, Component, IntVector }
import ./observations { Observation }

// It prints as "+x" or "-z".
pub table SignedAxis | sign: Int | letter: Char {
  plus_x             | 1         | 'x'
  minus_x            | -1        | 'x'
  plus_y             | 1         | 'y'
  minus_y            | -1        | 'y'
  plus_z             | 1         | 'z'
  minus_z            | -1        | 'z'
}

pub SignedAxis is Shown {
  fn text(self) -> Text {
    if @sign > 0 { "+{@letter}" } else { "-{@letter}" }
  }
}

// What each of a module's axes really measures. If `x` is +y, its x reads the field along y.
pub data Wiring { x: SignedAxis, y: SignedAxis, z: SignedAxis }

const as_designed = Wiring { x: :plus_x, y: :plus_y, z: :plus_z }

// Whether it's one of the 47 ways to swap or reverse the axes.
pub fn Wiring.is_mix_up(self) -> Bool {
  self != as_designed
    and @x.letter != @y.letter
    and @y.letter != @z.letter
    and @z.letter != @x.letter
}

// What a module that's wired this way reads in a field. A reading is as far from that as it would
// be from the field, with the wiring undone.
pub fn Wiring.read(self, field: IntVector) -> IntVector {
  IntVector { x: @x.read(field), y: @y.read(field), z: @z.read(field) }
}

fn SignedAxis.read(self, field: IntVector) -> Component {
  match self {
    :plus_x => field.x
    :minus_x => -field.x
    :plus_y => field.y
    :minus_y => -field.y
    :plus_z => field.z
    :minus_z => -field.z
  }
}

// Returns a mix-up whose undoing brings every observation within `limit`, if there's one. With one
// near each axis there can't be two, since they'd be over 40 degrees apart at one of those.
pub fn find_mix_up(observations: [Observation], limit: Angle) -> Wiring? {
  claim if result is some(found) { found.explains(observations, limit) }
  claim if result is none {
    every wiring: Wiring { not wiring.explains(observations, limit) }
  }

  // The list has all 47, and nothing else.
  prove every wiring: Wiring { mix_ups.has(wiring) == wiring.is_mix_up() }
  mix_ups.first_where(
    wiring => observations.all(seen => seen.is_within(wiring.read(seen.truth), limit))
  )
}

pub spec fn Wiring.explains(self, observations: [Observation], limit: Angle) -> Bool {
  @is_mix_up() and every seen in observations { seen.is_within(@read(seen.truth), limit) }
}

const mix_ups = all_wirings().filter(wiring => wiring.is_mix_up())

fn all_wirings() -> List<Wiring> {
  axes = SignedAxis.all
  axes.flat_map(x => axes.flat_map(y => axes.map(z => Wiring { x, y, z })))
}
