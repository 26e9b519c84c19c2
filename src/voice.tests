import ./helpers { strength }

fn tuning(weights: Weights) -> List<Text> {
  List.filled_by(weights.size, i => nominal_hertz(weights, i).to_fixed(0))
}

test "the bells make a major scale, with the heaviest lowest" {
  expect tuning(List.filled(8, 500_000))
    == ["1400", "1321", "1177", "1049", "934", "882", "786", "700"]
  expect tuning([500_000, 10, 4000]) == ["700", "882", "786"]
}

test "a voice sounds at its nominal, and not at the notes beside it" {
  opening = voices([4000, 500_000])[1].samples[..sample_rate / 10].map(sample => Int(sample))
  expect strength(opening, 700.0) > 10.0 * strength(opening, each(661.0, 742.0))
}

test "a voice starts at once, fills its range and dies away" {
  weight = each(10, 20_000_000)
  all_voices = voices(List.filled_by(16, i => if i == 15 { weight } else { 10 }))
  for voice in [all_voices[0], all_voices[15]] {
    expect voice.samples[0] == 0 and voice.samples[1] != 0
    expect voice.peaks[0] == 32767 and voice.peaks.last() is some(last) and last <= 5
  }
}

test "the peaks look ahead, so they never rise" {
  var samples = List.filled(3 * samples_per_ms + 1, i16(1))
  samples[2 * samples_per_ms - 1] = -900
  expect Voice.of(samples).peaks == [900, 900, 1, 1]
}
