// An automatic transcript, whose words are rough and whose timings are good.
import json { Json }

// A time in a lesson's recording, which is at most a day long.
pub type Millis = Int where 0 <= it <= 86_400_000

pub type HeardText = Text where it.size <= 200

pub data HeardWord { text: HeardText, start_ms: Millis, end_ms: Millis }
pub HeardWord is Json

// Some recognizers fill their pauses with words that are empty, or only whitespace.
pub fn HeardWord.is_silence(self) -> Bool { @text.is_blank() }

// A silence of this length or more, from one word's end to the next one's start, is a long pause.
pub const long_pause_ms = 2000

pub fn follows_long_pause(words: [HeardWord], at: Size) -> Bool {
  at > 0 and words[at].start_ms - words[at - 1].end_ms >= long_pause_ms
}

// Whether there's no pause of 2 seconds or more between the words in `from..to`.
pub spec fn has_no_long_pause(words: [HeardWord], from: Int, to: Int) -> Bool {
  every at in from + 1..to {
    0 < at < words.size and words[at].start_ms - words[at - 1].end_ms < 2000
  }
}

pub fn has_long_pause(words: [HeardWord], from: Size, to: Size) -> Bool {
  claim result != has_no_long_pause(words, from, to)

  for at in from + 1..to {
    if follows_long_pause(words, at) { return true }
  }

  false
}

// Returns the position of the first word that ends before it starts, or starts before the word
// ahead of it does. Words may overlap or take no time, since recognizers do report those. Silence
// may be anywhere.
pub fn find_out_of_order(words: [HeardWord]) -> Size? {
  var last_start_ms = 0
  for at, word in words {
    if word.is_silence() { continue }
    if word.end_ms < word.start_ms or word.start_ms < last_start_ms { return at }
    last_start_ms = word.start_ms
  }

  none
}
