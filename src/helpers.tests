// Helpers that several modules' tests share.
import ./transcript { HeardWord }

// A transcript in which each word takes `word_ms`, and "…" is a silence of ten seconds.
pub fn spoken(text: Str, word_ms: Int = 500) -> List<HeardWord> {
  var words = List<HeardWord>(), now = 0
  for word in text.words() {
    if word == "…" {
      now += 10_000
    } else {
      words.push(HeardWord { text: word, start_ms: now, end_ms: now + word_ms })
      now += word_ms
    }
  }

  words
}

// A transcript whose words start every 400 ms and last 350, in which "…" delays the rest.
pub fn paced(text: Str, delay_ms: Int = 12_000) -> List<HeardWord> {
  var words = List<HeardWord>(), now = 0
  for word in text.words() {
    if word == "…" {
      now += delay_ms
    } else {
      words.push(HeardWord { text: word, start_ms: now, end_ms: now + 350 })
      now += 400
    }
  }

  words
}
