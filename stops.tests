// In this sketch of a tumble, "o" is at +z, "n" is just near that, "f" is just too far from it, and
// "!" is a spike.
fn first_stop(sketch: Str) -> Str {
  samples = sketch.bytes.map(letter => {
    x: i16 = match letter {
      'o' => 0
      'n' => 200
      'f' => 201
      else => 9000
    }

    raw = Reading { x, y: 0, z: 3200 }
    Sample { raw, corrected: raw, error: 0 }
  })

  sketch[..=last_of_stop(samples, 0)]
}

test first_stop {
  "o"         => "o"
  "off"       => "o"
  "onnff"     => "onn"
  "oo!"       => "oo"
  "o!!!!o!o!" => "o!!!!o!o"
  "oo!!!!!oo" => "oo"
}
