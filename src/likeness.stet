// Says how alike a written word and a transcribed one are.
import text_search
import unicode

// A longer word is compared by its start, so that each byte has a bit in a u64.
const max_key_size = 64

pub type Percent = Int where 0 <= it <= 100

// What's compared of a word: its letters and digits, without case or accents. A word that has none,
// such as `=>`, is compared as it is.
pub fn key(word: Str) -> Text {
  var letters = ""
  for c in text_search.fold(word).chars {
    if unicode.is_letter(c) or unicode.is_digit(c) { letters.push_char(c) }
  }

  if letters.is_empty() {
    word.first_bytes(max_key_size)
  } else {
    letters.first_bytes(max_key_size)
  }
}

// A key that's ready to be compared with many others. `places[b]` has a bit for each place where
// the byte b is.
pub type Pattern { size: Size, places: [u64; 256] }

pub fn Pattern.new(key: Str) -> Pattern {
  require key.size <= max_key_size

  var places = [u64(0); 256]
  for at, byte in key.bytes { places[byte] |= u64(1) << at }
  Pattern { size: key.size, places }
}

// A pattern's longest common subsequence with the keys that were added so far, joined together. A
// transcript often has several words for one code name, as "use state" is for `useState`.
pub type Comparison { unmatched: u64, heard_size: Size }

pub fn Comparison.new() -> Comparison { Comparison { unmatched: u64.max_value(), heard_size: 0 } }

// This is Hyyrö's bit-parallel method, in which `unmatched` has a 0 for each byte in common.
pub fn Comparison.add(edit self, pattern: Pattern, key: Str) {
  for byte in key.bytes {
    matched = @unmatched & pattern.places[byte]
    @unmatched = (@unmatched +% matched) | (@unmatched & ~matched)
  }

  @heard_size += key.size
}

pub fn Comparison.in_common(self) -> Int { Int((~@unmatched).count_ones()) }

// The share of the bytes, on both sides together, that are in common.
pub fn Comparison.likeness(self, pattern: Pattern) -> Percent {
  total = pattern.size + @heard_size
  if total == 0 { 100 } else { 200 * @in_common() / total }
}

// Whether adding more keys could bring the likeness to `percent`. At best they'd supply just the
// bytes that are missing.
pub fn Comparison.may_reach(self, pattern: Pattern, percent: Percent) -> Bool {
  200 * pattern.size >= percent * (2 * pattern.size + @heard_size - @in_common())
}
