// Why three replacements, one after another, escape each byte just once.
part of webvtt

spec fn swapped(text: [u8], byte: u8, by: [u8]) -> [u8] {
  text.flat_map(it => if it == byte { by } else { [it] })
}

proof fn replace_swaps(text: [u8], byte: u8, by: [u8]) {
  decreases text.size
  claim text.replace([byte], by) == swapped(text, byte, by)

  if text.find_bytes([byte]) is some(at) {
    replace_swaps(text[at + 1..], byte, by)
    swaps_nothing(text[..at], byte, by)
  }
}

proof fn swaps_nothing(text: [u8], byte: u8, by: [u8]) {
  require not text.has(byte)
  claim swapped(text, byte, by) == text
}

proof fn swaps_join(left: [u8], right: [u8], byte: u8, by: [u8]) {
  claim swapped(left + right, byte, by) == swapped(left, byte, by) + swapped(right, byte, by)
}

proof fn swaps_escape(text: [u8]) {
  claim swapped(swapped(swapped(text, '&', "&amp;"), '<', "&lt;"), '>', "&gt;") == escaped(text)

  if text.size > 0 {
    swaps_escape(text[1..])
    (first, rest) = ([text[0]], text[1..])
    prove text == first + rest
    swaps_join(first, rest, '&', "&amp;")
    (first_once, rest_once) = (swapped(first, '&', "&amp;"), swapped(rest, '&', "&amp;"))
    (first_twice, rest_twice) = (swapped(first_once, '<', "&lt;"), swapped(rest_once, '<', "&lt;"))
    swaps_join(first_twice, rest_twice, '>', "&gt;")
    swaps_nothing("&amp;", '<', "&lt;")
    swaps_nothing("&amp;", '>', "&gt;")
    swaps_nothing("&lt;", '>', "&gt;")
    prove swapped(first_twice, '>', "&gt;") == escaped_byte(text[0])
    prove escaped(text) == escaped_byte(text[0]) + escaped(rest)
  }
}

proof fn replacements_escape(text: [u8]) {
  claim text.replace("&", "&amp;").replace("<", "&lt;").replace(">", "&gt;") == escaped(text)

  // First the ampersands,
  replace_swaps(text, '&', "&amp;")

  // then the opening brackets,
  replace_swaps(text.replace("&", "&amp;"), '<', "&lt;")

  // and then the closing ones.
  replace_swaps(text.replace("&", "&amp;").replace("<", "&lt;"), '>', "&gt;")
  swaps_escape(text)
}
