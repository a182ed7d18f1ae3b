import ./listening

fn held(vowel: Shape, pitch: F64) -> List<F64> {
  var noise = Noise(1)
  (steady, clear) = (curve(pitch, pitch, pitch), curve(0.0, 0.0, 0.0))
  syllable = Syllable {
    seconds: 0.3,
    pitch: steady,
    breath: clear,
    onset: vowel,
    vowel,
    attack: 0.1,
    release: 0.1,
  }

  utter(syllable, 1.0, edit noise)
}

test "a vowel is sung at the pitch that's asked for" {
  pitch = each(100.0, 150.0, 240.0)
  expect (listening.pitch(held(:ah, pitch)) / pitch - 1.0).abs() < 0.03
}

test "an open vowel is brighter than a closed one" {
  expect listening.brightness(held(:ah, 120.0)) > 1.5 * listening.brightness(held(:oo, 120.0))
}
