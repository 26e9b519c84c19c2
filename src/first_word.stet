// Tells a score from any other file by its first word, so that an output doesn't replace one.
import streams
import ./notation { words_in }

const byte_order_mark = "\u{feff}"
const blanks = ascii_set_where(byte => byte.is_space())
const line_endings = ascii_set("\r\n")

// Whether a text's first word is `weights`, as `notation.parse` would read it. The text comes a
// chunk at a time and may be huge, so this stops at that word, however long its line is.
pub fn is_weights<E>(source: fn() -> List<u8>? fails E) -> Bool {
  var input = streams.Buffer.new(), is_in_comment = false
  _ = input.fill(byte_order_mark.size, source)
  if input.buffered().starts_with(byte_order_mark) { input.skip(byte_order_mark.size) }

  while input.fill(1, source) > 0 {
    bytes = input.buffered()
    if is_in_comment or bytes[0] == '#' {
      end = bytes.find_in(line_endings)
      is_in_comment = end is none
      input.skip(end else bytes.size)
    } else if blanks.has(bytes[0]) {
      input.skip(bytes.skip(0, blanks))
    } else {
      break
    }
  }

  // One more byte shows whether the word ends there.
  size = "weights".size + 1
  _ = input.fill(size, source)
  words_in(input.buffered().first_items(size).utf8_lossy()) is ["weights", ..]
}
