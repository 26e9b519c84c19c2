// Writes audio as a WAV file, with one channel of 16-bit samples.
import ./mixer { Mixer }
import ./voice { sample_rate, samples_per_ms }

// The format counts the bytes after its first 8 in 32 bits, which allows about 12.4 hours.
const header_size = 44
const max_samples = (0xffff_ffff - (header_size - 8)) / 2
pub const max_ms = max_samples / samples_per_ms

// The audio is mixed and written this many samples at a time, so its length costs no memory.
const batch_size = 1 << 19

pub data TooLong {}

TooLong is Shown {
  fn text(self) -> Text {
    "the ringing is too long for a WAV file, which holds 12.4 hours"
  }
}

pub fn write<E>(mixer: Mixer, add: fn([u8]) fails E) {
  add(header(mixer.sample_count))
  var batch = List.filled(2 * min(batch_size, mixer.sample_count), u8(0))
  for first in 0..mixer.sample_count by batch_size {
    size = 2 * min(batch_size, mixer.sample_count - first)
    mixer.render(first, edit batch[..size])
    add(batch[..size])
  }
}

fn header(sample_count: Size) -> List<u8> fails TooLong {
  if sample_count > max_samples { fail TooLong {} }

  var bytes = copy "RIFF".bytes
  bytes.put_le32(u32(header_size - 8 + 2 * sample_count))
  bytes.extend("WAVEfmt ")
  bytes.put_le32(16)  // the size of the six fields below
  bytes.put_le16(1)   // uncompressed
  bytes.put_le16(1)   // channels
  bytes.put_le32(sample_rate)
  bytes.put_le32(2 * sample_rate)  // bytes in a second
  bytes.put_le16(2)                // bytes in a sample
  bytes.put_le16(16)               // bits in a sample
  bytes.extend("data")
  bytes.put_le32(u32(2 * sample_count))
  bytes
}
