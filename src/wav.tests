import codec
import ./tables { one }
import ./tower { Strike }
import ./voice { Voice }

test "the header is the one that was worked out by hand" {
  expect codec.hex(header(3))
    == "52494646"
      + "2a000000"
      + "57415645666d7420"
      + "10000000"
      + "0100"
      + "0100"
      + "80bb0000"
      + "00770100"
      + "0200"
      + "1000"
      + "64617461"
      + "06000000"
}

test "audio that the format can't hold is refused" {
  expect header(2_147_483_629).le32(4) == 0xffff_fffe
  expect header(2_147_483_630) fails TooLong {}
}

test "audio that's written in batches is the same as if it were mixed at once" {
  ramp = Voice.of(List.filled_by(2000, i => i16(32767 - i)))
  mixer = Mixer.new([ramp], [Strike { bell: 1, time: batch_size / 48 - 10, speed: one }])
  var whole = List.filled(2 * mixer.sample_count, u8(0)), written = List<u8>()
  mixer.render(0, edit whole)
  write(mixer, bytes => written.extend(bytes))
  expect mixer.sample_count > batch_size
  expect written == header(mixer.sample_count) + whole
}
