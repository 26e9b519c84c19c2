// Why the mixer's volume leaves room for every sound. A sample is no larger than its voice's peak,
// the peaks add up to no more than the ceiling, and the gains are rounded down.
part of mixer

// Whether these strikes are in order, and each is on a bell that has a voice.
spec fn can_mix(voices: [Voice], strikes: [Strike]) -> Bool {
  (every strike in strikes { 1 <= strike.bell <= voices.size and strike.speed > 0 })
    and every i, strike in strikes {
      every later in i..strikes.size { strike.time <= strikes[later].time }
    }
}

// The most that a strike adds to any sample in this millisecond, before the volume is set.
spec fn level(voices: [Voice], strike: Strike, time: Int) -> Int {
  voice = voices.get(strike.bell - 1) else return 0
  age = time - strike.time
  if 0 <= age < voice.peaks.size { strike.speed * voice.peaks[age] } else { 0 }
}

spec fn total_level(voices: [Voice], strikes: [Strike], time: Int) -> Int {
  strikes.sum(strike => level(voices, strike, time))
}

proof fn levels_only_fall(voices: [Voice], strikes: [Strike], time: Int, later: Int) {
  require time <= later and every strike in strikes { strike.speed > 0 and strike.time <= time }
  claim total_level(voices, strikes, later) <= total_level(voices, strikes, time)
}

proof fn volume_is_safe(
  voices: [Voice],
  strikes: [Strike],
  ceiling: Int,
  sounds: [Sound],
  at: Int,
) {
  require can_mix(voices, strikes) and sounds.size == strikes.size
  require every i, sound in sounds { is_sound_of(strikes[i], ceiling, sound) }
  require total_level(voices, strikes, at.floor_div(samples_per_ms)) <= ceiling
  claim load(voices, sounds, at) <= loudest_total

  if sounds.size > 0 {
    time = at.floor_div(samples_per_ms)
    prove is_sound_of(strikes[0], ceiling, sounds[0])
    prove every i in 0..sounds.size {
      share(voices, sounds[i], at).abs() * ceiling
        <= level(voices, strikes[i], time) * loudest_total
    } by {
      share_is_within_level(voices, strikes[i], ceiling, sounds[i], at)
    }

    prove every n in 0..=sounds.size {
      load(voices, sounds[..n], at) * ceiling
        <= total_level(voices, strikes[..n], time) * loudest_total
    }

    prove load(voices, sounds, at) * ceiling <= ceiling * loudest_total
  }
}

proof fn share_is_within_level(
  voices: [Voice],
  strike: Strike,
  ceiling: Int,
  sound: Sound,
  at: Int,
) {
  require 1 <= strike.bell <= voices.size
    and strike.speed > 0
    and is_sound_of(strike, ceiling, sound)
  claim share(voices, sound, at).abs() * ceiling
    <= level(voices, strike, at.floor_div(samples_per_ms)) * loudest_total

  voice = voices[sound.voice]
  if 0 <= at - sound.start < voice.samples.size {
    prove 0 <= sound.gain and sound.gain * ceiling <= strike.speed * loudest_total
  }
}

// So the total fits after each sound is added, and not only at the end.
proof fn partial_total_fits(voices: [Voice], sounds: [Sound], count: Int, at: Int) {
  require 0 <= count <= sounds.size
  claim total(voices, sounds[..count], at).abs() <= load(voices, sounds, at)
}
