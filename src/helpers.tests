// Helpers that several modules' tests share.
import ./transcript { HeardWord }

// A transcript in which each word takes `word_ms`, and "…" is a silence of ten seconds.
pub fn spoken(text: Str, word_ms: Int = 500) -> List<HeardWord> {
  var words = List<HeardWord>(), now = 0
  for word in text.words() {
    if word == "…" {
      now += 10_000
    } else {
      words.push(HeardWord { text: word, start_ms: now, end_ms: now + word_ms })
      now += word_ms
    }
  }

  words
}
