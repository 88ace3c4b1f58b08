// Keeps a sentence's first word on the same side of a long pause as its second.
part of align

fn Aligner.rejoin_first_words(edit self) {
  for at in 0..@script.sentences.size {
    sentence = @script.sentences[at]
    if sentence.size() > 1 { @rejoin_first_word(sentence.from) }
  }
}

// The text alone can't tell a misheard or repeated word from a filler, but a teacher seldom stops
// after a sentence's first word. So if such a word is matched before a long pause, and there's
// speech to spare between that pause and the sentence's second word, it moves there.
//
// A last word has no such rule, since a teacher often types something and then names it.
fn Aligner.rejoin_first_word(edit self, first: Size) {
  found = @matches[first] else return
  second = (@matches[first + 1] else return).heard
  pause = @heard[found.heard.to..=second.from].find_last_where(it => it.follows_long_pause)
  resumed = found.heard.to + (pause else return)

  // If the second word was misheard, it may have taken in the first as a part of itself.
  exact = @heard[resumed..second.to - 1].find_last_where(it => it.key == @written[first])
  if exact is some(offset) {
    to = resumed + offset + 1
    @matches[first] = Match { heard: Span { from: to - 1, to }, agrees: true }
    if to > second.from {
      agrees = are_alike(@written[first + 1], @heard[to..second.to])
      @matches[first + 1] = Match { heard: Span { ..second, from: to }, agrees }
    }
  } else if resumed < second.from and not found.agrees {
    @matches[first] = Match {
      heard: Span { from: second.from - 1, to: second.from },
      agrees: false,
    }
  }
}
