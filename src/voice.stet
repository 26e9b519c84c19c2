// The sound of one strike on a bell, which is worked out once and then mixed in for every strike.
import math { tau }
import ./score { Grams, Weights }

pub const samples_per_ms = 48
pub const sample_rate = 1000 * samples_per_ms

// A bell's partials, with their pitch as a multiple of the nominal's, and how fast they die away.
// A bell is never quite round, so the low ones have twins that beat against them.
table Partial    | pitch: F64 | level: F64 | decay: F64 {
  hum            | 0.25       | 0.3        | 3.0
  hum_twin       | 0.2512     | 0.08       | 3.0
  prime          | 0.5        | 0.45       | 6.0
  tierce         | 0.6        | 0.6        | 7.0
  tierce_twin    | 0.6025     | 0.15       | 7.0
  quint          | 0.75       | 0.15       | 10.0
  nominal        | 1.0        | 1.0        | 9.0
  tenth          | 1.26       | 0.2        | 25.0
  superquint     | 1.5        | 0.6        | 16.0
  octave_nominal | 2.07       | 0.4        | 26.0
  upper_fourth   | 2.7        | 0.25       | 45.0
  upper_sixth    | 3.38       | 0.18       | 70.0
}

const highest_audible_hertz = 20_000.0
const major_scale = [0, 2, 4, 5, 7, 9, 11]

pub type Voice {
  pub readonly samples: List<i16>,

  // For each millisecond, the size of the largest sample from then on.
  pub readonly peaks: List<Int>,
}
  claim @peaks.size == @samples.size.ceil_div(samples_per_ms)
  claim every i, sample in @samples { Int(sample).abs() <= @peaks[i / samples_per_ms] }
  claim every ms, peak in @peaks {
    every later in ms..@peaks.size { 0 <= @peaks[later] <= peak }
  }

// The bells are tuned to a major scale that rises from the heaviest. Of two that weigh the same,
// the one with the higher number is lower, as it is in a real tower.
pub fn voices(weights: Weights) -> List<Voice> {
  List.filled_by(weights.size, i => Voice.new(nominal_hertz(weights, i), ring_ms(weights[i])))
}

fn nominal_hertz(weights: Weights, index: Size) -> F64 {
  weight = weights[index]
  degree =
    weights.count(other => other > weight) + weights[index + 1..].count(other => other == weight)
  semitones = 12 * (degree / 7) + major_scale[degree % 7]
  heaviest = weights.max() else panic("a tower has bells")
  700.0 / scale(heaviest) * (F64(semitones) / 12.0).exp2()
}

fn ring_ms(weight: Grams) -> Size {
  (5000.0 * scale(weight)).to_int() else panic("a weight is finite")
}

// How much deeper and longer a bell sounds than one of 500 kg. With the cube root, which bells of
// one shape follow, a miniature would be painfully shrill, so founders cast small bells thin.
fn scale(weight: Grams) -> F64 { (F64(weight) / 500_000.0).pow(0.2) }

fn Voice.new(nominal: F64, length_ms: Size) -> Voice {
  var wave = List.filled(length_ms * samples_per_ms, 0.0)
  for partial in Partial.all {
    hertz = nominal * partial.pitch
    if hertz < highest_audible_hertz { add_partial(edit wave, partial, hertz) }
  }

  // The fade takes the last of the hum down to silence, so that the voice doesn't end in a click.
  var peak = 0.0
  for i, edit value in wave {
    value *= 1.0 - (F64(i) / F64(length_ms * samples_per_ms)).powi(4)
    peak = max(peak, value.abs())
  }

  Voice.of(
    wave.map(value => i16((value / peak * 32767.0).round().to_int() else panic("a bell has a hum")))
  )
}

// A decaying sine is a point that turns and shrinks by the same amount for each sample.
fn add_partial(edit wave: [F64], partial: Partial, hertz: F64) {
  turn = tau * hertz / F64(sample_rate)
  shrink = (-partial.decay / F64(wave.size)).exp()
  (cos, sin) = (shrink * turn.cos(), shrink * turn.sin())
  var x = partial.level, y = 0.0
  for edit value in wave {
    value += y
    (x, y) = (x * cos - y * sin, x * sin + y * cos)
  }
}

pub fn Voice.of(take samples: List<i16>) -> Voice {
  claim result.samples == old samples

  var peaks = List.filled(samples.size.ceil_div(samples_per_ms), 0), peak = 0
  for i, sample in reverse samples {
    invariant every ms in 0..peaks.size { 0 <= peaks[ms] <= peak }
    invariant every ms in i / samples_per_ms..peaks.size {
      every later in ms..peaks.size { peaks[later] <= peaks[ms] }
    }

    peak = max(peak, Int(sample).abs())
    peaks[i / samples_per_ms] = peak
  }

  Voice { samples, peaks }
}
