// Mixes a bell's voice into the audio for each strike. Nothing else makes a sound.
part mixer_proofs

import ./tower { Strike }
import ./voice { Voice, samples_per_ms }

const gain_bits = 15
const loudest_sample = 32_000
const loudest_total = loudest_sample << gain_bits

// The totals for a block of this many samples stay in the processor's nearest cache.
const block_size = 4096

// One strike. `start` is its first sample's position in the audio, and `voice` is an index.
data Sound { start: Int, voice: Size, gain: i16 }

// The sounds are in order of their starts.
pub type Mixer {
  voices: List<Voice>,
  longest_voice: Size,
  sounds: List<Sound>,
  pub readonly sample_count: Size,  // until the last sound has died away
}
  claim every i, sound in @sounds {
    every later in i..@sounds.size { sound.start <= @sounds[later].start }
  }
  claim every sound in @sounds {
    sound.voice < @voices.size
      and @voices[sound.voice].samples.size <= @longest_voice
      and sound.start + @voices[sound.voice].samples.size <= @sample_count
  }

  // However the sounds overlap, and even if none cancels another, no total is too loud.
  claim every at: Int { load(@voices, @sounds, at) <= loudest_total }

// What a sound adds to the total at this position in the audio.
spec fn share(voices: [Voice], sound: Sound, at: Int) -> Int {
  voice = voices.get(sound.voice) else return 0
  (voice.samples.get(at - sound.start) else 0) * sound.gain
}

spec fn total(voices: [Voice], sounds: [Sound], at: Int) -> Int {
  sounds.sum(sound => share(voices, sound, at))
}

spec fn load(voices: [Voice], sounds: [Sound], at: Int) -> Int {
  sounds.sum(sound => share(voices, sound, at).abs())
}

// The exact sum of every sound at this position, scaled down to a sample.
spec fn Mixer.sample(self, at: Int) -> Int {
  claim result.abs() <= loudest_sample by { partial_total_fits(@voices, @sounds, @sounds.size, at) }

  total(@voices, @sounds, at) >> gain_bits
}

spec fn sample_in(bytes: [u8], index: Int) -> Int {
  require 0 <= index and 2 * index + 2 <= bytes.size

  i16.wrap(bytes.load_le16(2 * index))
}

// There's a voice for each bell.
pub fn Mixer.new(take voices: List<Voice>, strikes: [Strike]) -> Mixer {
  require every i in 1..strikes.size { strikes[i - 1].time <= strikes[i].time }
  require every strike in strikes { 1 <= strike.bell <= voices.size and strike.speed > 0 }

  // There's one sound for each strike, and no other.
  claim result.voices == old voices and result.sounds.size == strikes.size
  claim every i, sound in result.sounds {
    is_sound_of(strikes[i], loudest_possible(old voices, strikes), sound)
  }

  // There's one volume for the whole ringing, which is set so that no sample can clip.
  ceiling = loudest_possible(voices, strikes)
  var sounds = List<Sound>(), sample_count = 0
  for i, strike in strikes {
    invariant sounds.size == i
      and every j, sound in sounds { is_sound_of(strikes[j], ceiling, sound) }

    gain = i16(strike.speed * loudest_total / ceiling)
    start = strike.time * samples_per_ms
    sounds.push(Sound { start, voice: strike.bell - 1, gain })
    sample_count = max(sample_count, start + voices[strike.bell - 1].samples.size)
  }

  prove every at: Int { load(voices, sounds, at) <= loudest_total } by {
    volume_is_safe(voices, strikes, ceiling, sounds, at)
  }

  longest_voice = voices.map(voice => voice.samples.size).max() else 0
  Mixer { voices, longest_voice, sounds, sample_count }
}

// A strike sounds from its own millisecond, in its own bell's voice, and in proportion to its
// speed.
spec fn is_sound_of(strike: Strike, ceiling: Int, sound: Sound) -> Bool {
  sound.start == strike.time * samples_per_ms
    and sound.voice == strike.bell - 1
    and ceiling > 0
    and sound.gain == strike.speed * loudest_total / ceiling
}

// Returns a limit on the sum of every sounding voice times its strike's speed. The voices' peaks
// only fall, so their sum is greatest just as some bell strikes.
fn loudest_possible(voices: [Voice], strikes: [Strike]) -> Int {
  proved require can_mix(voices, strikes)
  claim every time: Int { total_level(voices, strikes, time) <= result }

  var loudest = 0, sounding = List<Strike>()
  for i, latest in strikes {
    invariant every time: Int { total_level(voices, strikes[..i], time) <= loudest }
    invariant every time: Int {
      if i == 0 or time >= strikes[i - 1].time {
        total_level(voices, sounding, time) == total_level(voices, strikes[..i], time)
      }
    }

    invariant every strike in sounding { strikes[..i].has(strike) }

    sounding.push(latest)
    spec with_faded = sounding
    sounding.retain(strike => latest.time - strike.time < voices[strike.bell - 1].peaks.size)
    prove every time: Int {
      if time >= latest.time {
        total_level(voices, sounding, time) == total_level(voices, with_faded, time)
      }
    } by {
      filter_sum(
        with_faded,
        strike => latest.time - strike.time < voices[strike.bell - 1].peaks.size,
        strike => level(voices, strike, time),
      )
    }

    loudness = sounding.sum(
      strike => strike.speed * voices[strike.bell - 1].peaks[latest.time - strike.time]
    )
    prove loudness == total_level(voices, sounding, latest.time)
    prove every time: Int {
      if time >= latest.time { total_level(voices, sounding, time) <= loudness }
    } by {
      levels_only_fall(voices, sounding, latest.time, time)
    }

    loudest = max(loudest, loudness)
  }

  loudest
}

// Fills `out` with the samples from position `first` on, as 16 bits each, low byte first.
pub fn Mixer.render(self, first: Size, edit out: [u8]) {
  require out.size % 2 == 0

  // The audio is the sounds added up and nothing else, and it never clips.
  claim every i in 0..out.size / 2 { sample_in(out, i) == @sample(first + i) }
  claim every i in 0..out.size / 2 { sample_in(out, i).abs() <= 32_000 }

  out.parallel_chunks(2 * block_size, (at, edit block) => @render_block(first + at / 2, edit block))
}

simd fn Mixer.render_block(self, first: Size, edit out: [u8]) {
  require out.size <= 2 * block_size
  claim every i in 0..out.size / 2 { sample_in(out, i) == @sample(first + i) }

  var totals = [i32(0); block_size]
  end = first + out.size / 2
  oldest = @sounds.partition_point(sound => sound.start + @longest_voice <= first)

  // The sounds that are skipped have died away before this block.
  prove every at in first..end { total(@voices, @sounds[..oldest], at) == 0 }
  spec var done = oldest
  for sound in @sounds[oldest..] {
    invariant every at in first..end { totals[at - first] == total(@voices, @sounds[..done], at) }

    if sound.start >= end { break }
    prove every at in first..end {
      total(@voices, @sounds[..done + 1], at).abs() <= loudest_total
    } by {
      partial_total_fits(@voices, @sounds, done + 1, at)
    }

    prove every at in first..end {
      total(@voices, @sounds[..done + 1], at)
        == total(@voices, @sounds[..done], at) + share(@voices, sound, at)
    }

    samples = @voices[sound.voice].samples[..]
    (from, to) = (max(first, sound.start), min(end, sound.start + samples.size))
    if from < to {
      add_scaled(
        edit totals[from - first..to - first],
        samples[from - sound.start..to - sound.start],
        sound.gain,
      )
    }

    spec done += 1
  }

  // Those that are left begin after it.
  prove every at in first..end { total(@voices, @sounds[done..], at) == 0 }
  prove every i in 0..out.size / 2 { totals[i] == total(@voices, @sounds, first + i) }
  for i in 0..out.size / 2 { out.store_le16(2 * i, u16.wrap(i16(totals[i] >> gain_bits))) }
}

// Callers prove that no sum wraps, so that the loop needn't test for it.
inline fn add_scaled(edit totals: [i32], samples: [i16], gain: i16) {
  require totals.size == samples.size
  proved require every i, sample in samples {
    (totals[i] + Int(sample) * gain).abs() <= loudest_total
  }

  claim every i, sample in samples { totals[i] == (old totals)[i] + Int(sample) * gain }

  for i in 0..totals.size { totals[i] = totals[i] +% i32(samples[i]) * i32(gain) }
}
