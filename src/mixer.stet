// Mixes a bell's voice into the audio for each strike. Nothing else makes a sound.
import ./tower { Strike }
import ./voice { Voice, samples_per_ms }

const gain_bits = 15
const loudest_sample = 32_000

// The totals for a block of this many samples stay in the processor's nearest cache.
const block_size = 4096

// One strike. `start` is its first sample's position in the audio, and `voice` is an index.
data Sound { start: Int, voice: Size, gain: i16 }

// The sounds are in order of their starts.
pub type Mixer {
  voices: List<Voice>,
  longest_voice: Size,
  sounds: List<Sound>,
  pub readonly sample_count: Size,  // until the last sound has died away
}

// There's a voice for each bell.
pub fn Mixer.new(take voices: List<Voice>, strikes: [Strike]) -> Mixer {
  require every i in 1..strikes.size { strikes[i - 1].time <= strikes[i].time }

  // There's one volume for the whole ringing, which is set so that no sample can clip.
  ceiling = loudest_possible(voices, strikes)
  var sounds = List<Sound>(), sample_count = 0
  for strike in strikes {
    gain = i16(strike.speed * (loudest_sample << gain_bits) / ceiling)
    start = strike.time * samples_per_ms
    sounds.push(Sound { start, voice: strike.bell - 1, gain })
    sample_count = max(sample_count, start + voices[strike.bell - 1].samples.size)
  }

  longest_voice = voices.map(voice => voice.samples.size).max() else 0
  Mixer { voices, longest_voice, sounds, sample_count }
}

// Returns a limit on the sum of every sounding voice times its strike's speed. The voices' peaks
// only fall, so their sum is greatest just as some bell strikes.
fn loudest_possible(voices: [Voice], strikes: [Strike]) -> Int {
  var loudest = 0, sounding = List<Strike>()
  for latest in strikes {
    sounding.push(latest)
    sounding.retain(strike => latest.time - strike.time < voices[strike.bell - 1].peaks.size)
    total = sounding.sum(
      strike => strike.speed * voices[strike.bell - 1].peaks[latest.time - strike.time]
    )
    loudest = max(loudest, total)
  }

  loudest
}

// Fills `out` with the samples from position `first` on, as 16 bits each, low byte first.
pub fn Mixer.render(self, first: Size, edit out: [u8]) {
  require out.size % 2 == 0

  out.parallel_chunks(2 * block_size, (at, edit block) => @render_block(first + at / 2, edit block))
}

simd fn Mixer.render_block(self, first: Size, edit out: [u8]) {
  require out.size <= 2 * block_size

  var totals = [i32(0); block_size]
  end = first + out.size / 2
  oldest = @sounds.partition_point(sound => sound.start + @longest_voice <= first)
  for sound in @sounds[oldest..] {
    if sound.start >= end { break }
    samples = @voices[sound.voice].samples[..]
    (from, to) = (max(first, sound.start), min(end, sound.start + samples.size))
    if from < to {
      add_scaled(
        edit totals[from - first..to - first],
        samples[from - sound.start..to - sound.start],
        sound.gain,
      )
    }
  }

  for i in 0..out.size / 2 { out.store_le16(2 * i, u16.wrap(i16(totals[i] >> gain_bits))) }
}

// The gains keep every total within `loudest_sample << gain_bits`, so this never really wraps.
inline fn add_scaled(edit totals: [i32], samples: [i16], gain: i16) {
  require totals.size == samples.size

  for i in 0..totals.size { totals[i] = totals[i] +% i32(samples[i]) * i32(gain) }
}
