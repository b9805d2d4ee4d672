import ../pauses { without_pauses }
import ../spots { spot_of }
import ../tests/helpers/constants { default_criteria, identity }
import ../tests/helpers/paths { stops_at, tumble }
import ../tests/helpers/sensors { perfect, readings_of }

test "a fit keeps all of an even tumble, and few readings of any number of stops" {
  even = readings_of(perfect, tumble(100_000))
  expect evened_out(even, identity).map(raw => spot_of(raw))
    == without_pauses(even, identity, default_criteria).map(raw => spot_of(raw))

  stops = readings_of(perfect, stops_at(tumble(26), 1000))
  expect evened_out(stops, identity).size == 26 * enough_to_fit
}

test "in a fit, the part of a pause that's pushed into the next spot is cut as the rest is" {
  (main, pushed) = (Reading { x: 350, y: 0, z: 3000 }, Reading { x: 450, y: 0, z: 3000 })
  others = readings_of(perfect, stops_at(tumble(26), 1000)).filter(raw => raw.z < 2500)
  even = evened_out(List.filled(100, pushed) + List.filled(2000, main) + others, identity)
  expect even.count(raw => raw == main) == 100 and even.count(raw => raw == pushed) == 5
}
