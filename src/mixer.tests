import ./helpers { FewWeights, ShortGap, decode_samples, score_of }
import ./notation
import ./tables { one }
import ./tower
import ./voice { voices }

// A plain version, in floats. It returns the audio before its volume is set.
fn plain_mix(voices: [Voice], strikes: [Strike]) -> List<F64> {
  var audio = List<F64>()
  for strike in strikes {
    for i, sample in voices[strike.bell - 1].samples {
      at = strike.time * 48 + i
      audio.grow_to(at + 1, 0.0)
      audio[at] += F64(sample) * F64(strike.speed)
    }
  }

  audio
}

// Renders the audio in two parts.
fn Mixer.samples(self, split: Size = 0) -> List<Int> {
  var bytes = List.filled(2 * @sample_count, u8(0xff))
  at = min(split, @sample_count)
  @render(0, edit bytes[..2 * at])
  @render(at, edit bytes[2 * at..])
  decode_samples(bytes)
}

// These are as loud as they can be, and the second is longer than a block.
fn harsh_voices() -> List<Voice> {
  [
    Voice.of(List.filled(100, i16(32767))),
    Voice.of(List.filled_by(5000, i => i16(-32767 + 3 * i))),
    Voice.of(List.filled_by(1000, i => i16(if i % 3 == 0 { 32767 - i } else { i - 32767 }))),
  ]
}

type BellNumber = Int where 1 <= it <= 3
type Speed = Int where one / 4 <= it <= 4 * one
type Hits = List<(BellNumber, u8, Speed)> where 1 <= it.size <= 20

test "the audio is the strikes' voices added up, and never clips" (hits: Hits, split: u16) {
  var strikes = List<Strike>(), time = 0
  for (bell, wait, speed) in hits {
    time += wait
    strikes.push(Strike { bell, time, speed })
  }

  expected = plain_mix(harsh_voices(), strikes)
  samples = Mixer.new(harsh_voices(), strikes).samples(split)
  expect samples.size == expected.size

  // Rounding loses less than 1 for each strike's gain, and 1 more at the end.
  volume = 32_000.0 / F64(loudest_possible(harsh_voices(), strikes))
  expect every i, sample in samples {
    sample.abs() <= 32_000 and (F64(sample) - expected[i] * volume).abs() <= F64(strikes.size + 1)
  }
}

test "bells that strike at once share the volume, and there's silence between strikes" {
  clash = Strike { bell: 1, time: 1, speed: one }
  samples = Mixer.new(harsh_voices(), [clash, clash, Strike { ..clash, time: 10 }]).samples()
  expect samples
    == List.filled(48, 0)
      + List.filled(100, 31_999)
      + List.filled(332, 0)
      + List.filled(100, 15_999)
}

// A mixer that turned everything down to silence would never clip either.
test "every strike is audible, even when the largest bells are all rung at once" {
  set_time_limit(120s)
  weights = each(" 20000".repeat(16), " 20000".repeat(15) + " 0.01")
  score = notation.parse("weights{weights}{"\n1234567890ETABCD".repeat(6)}")
  mixer = Mixer.new(voices(score.weights), tower.ring(score, 1).strikes)
  expect mixer.sounds.size == 96 and mixer.sounds.all(sound => sound.gain >= 320)
}

// So audio is never refused at once if it would have fitted, even when the last bell is early.
test "the audio runs on past the time that the last blow is due" (
  weights: FewWeights,
  changes: [u16; 3],
  gap: ShortGap,
  has_handstroke_gap: Bool,
) {
  set_time_limit(120s)
  score = score_of(weights, changes, has_handstroke_gap)
  mixer = Mixer.new(voices(score.weights), tower.ring(score, gap).strikes)
  expect mixer.sample_count >= 48 * tower.last_due(score, gap)
}

test "no strikes make no audio" { expect Mixer.new(harsh_voices(), []).samples().is_empty() }
