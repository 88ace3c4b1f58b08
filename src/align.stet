// Aligns a script's words with a transcript's, in order. Each of the four passes has a file in
// align/, and this one has what they share.
part align/search, align/rivals, align/retakes, align/first_words

import ./likeness { Comparison, Pattern }
import ./script { Script }
import ./spans { Span }
import ./transcript { HeardWord }

// The most transcribed words that one written word stands for.
const max_span = 4

// The likeness at which a pair counts as agreeing. A pair below it still carries its timing over.
const agreeing_likeness = 70

// The transcribed words that a written word was heard as.
pub data Match { heard: Span, agrees: Bool }

// Returns the match of each word in `script`, or none for a word that wasn't heard.
pub fn match_words(script: Script, heard: [HeardWord]) -> List<Match?> {
  claim result.size == script.words.size
  claim every found in result {
    if found is some(it) {
      transcript.has_no_long_pause(heard, it.heard.from, it.heard.to)
    }
  }

  var aligner = Aligner {
    script,
    written: script.words.map(word => likeness.key(word.text)),
    heard: heard_keys(heard),
  }

  aligner.match_all()
  aligner.settle_rivals()
  aligner.follow_retakes()
  aligner.rejoin_first_words()
  aligner.matches
}

// What the search knows of a transcribed word.
data HeardKey { key: Text, follows_long_pause: Bool }

// Whether no long pause falls between the words in `from..to`.
spec fn is_unbroken(heard: [HeardKey], from: Int, to: Int) -> Bool {
  every at in from + 1..to { 0 < at < heard.size and not heard[at].follows_long_pause }
}

spec fn are_unbroken(heard: [HeardKey], matches: [Match?]) -> Bool {
  every found in matches {
    if found is some(it) { is_unbroken(heard, it.heard.from, it.heard.to) }
  }
}

fn heard_keys(words: [HeardWord]) -> List<HeardKey> {
  List.filled_by(words.size, at => HeardKey {
    key: likeness.key(words[at].text),
    follows_long_pause: transcript.follows_long_pause(words, at),
  })
}

// `written` and `heard` are the keys of both sides, and `matches` has one for each written word.
type Aligner {
  script: read Script,
  written: List<Text>,
  heard: List<HeardKey>,
  matches: List<Match?> = [],
}
  claim are_unbroken(@heard, @matches)
  claim every method except [match_all] {
    @heard == old @heard and @matches.size == old @matches.size
  }

// Replaces the matches of the words that start at `from`.
fn Aligner.put(edit self, from: Size, matches: [Match?]) {
  proved require are_unbroken(@heard, matches)

  for at, found in matches { @matches[from + at] = found }
}

// Whether the script has a sentence's words again at `at`, as far as the last one that agrees.
fn Aligner.is_repeated_at(self, at: Size, sentence: Span) -> Bool {
  last = @matches[sentence.from..sentence.to].find_last_where(agrees) else panic("a word agrees")
  @written[at..].starts_with(@written[sentence.from..=sentence.from + last])
}

fn agrees(found: Match?) -> Bool { found?.agrees else false }

fn are_alike(word: Str, heard: [HeardKey]) -> Bool { likeness_to(word, heard) >= agreeing_likeness }

fn likeness_to(word: Str, heard: [HeardKey]) -> Int {
  pattern = Pattern(word)
  var comparison = Comparison()
  for heard_word in heard { comparison.add(pattern, heard_word.key) }
  comparison.likeness(pattern)
}
