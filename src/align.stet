// Aligns a script's words with a transcript's, in order.
//
// Runs of words that are the same on both sides are anchors, which a diff finds quickly. Between
// two anchors, a search pairs the words that are most alike. It never joins transcribed words
// across a long pause. Then a sentence that was heard in full takes its speech back from any
// similar one, and each sentence that was started again moves to its last take.
part earlier_takes, rivals

import diff
import ./likeness { Comparison, Pattern }
import ./script { Script }
import ./spans { Span }
import ./transcript { HeardWord }

// A shorter run, such as "a gente vai", is too often the same by chance.
const min_anchor_words = 4

// The most transcribed words that one written word stands for.
const max_span = 4

// The likeness at which a pair counts as agreeing. A pair below it still carries its timing over.
const agreeing_likeness = 70

// These are in the units of likeness. A skip costs the same whatever its length, so that speech
// which the script leaves out is skipped in one piece, and not searched for stray matches.
const skip_cost = 60
const extra_word_cost = 10

// A search takes time for every two words that it could pair, so one side has to be this short.
const max_search_side = 200

// The transcribed words that a written word was heard as.
pub data Match { heard: Span, agrees: Bool }

// Returns the match of each word in `script`, or none for a word that wasn't heard.
pub fn match_words(script: Script, heard: [HeardWord]) -> List<Match?> {
  claim result.size == script.words.size
  claim every found in result {
    if found is some(it) {
      transcript.has_no_long_pause(heard, it.heard.from, it.heard.to)
    }
  }

  var aligner = Aligner {
    script,
    written: script.words.map(word => likeness.key(word.text)),
    heard: heard_keys(heard),
  }

  aligner.matches =
    aligner.align(Span { from: 0, to: script.words.size }, Span { from: 0, to: heard.size })

  aligner.settle_rivals()

  // This goes backward, since a sentence that moves may free speech that the one before it needs.
  for sentence in reverse script.sentences {
    aligner.follow_last_take(sentence)
    aligner.leave_next_takes(sentence)
  }

  for sentence in script.sentences {
    if sentence.size() > 1 { aligner.rejoin_sentence(sentence.from) }
  }

  aligner.matches
}

// What the search knows of a transcribed word.
data HeardKey { key: Text, follows_long_pause: Bool }

// Whether no long pause falls between the words in `from..to`.
spec fn is_unbroken(heard: [HeardKey], from: Int, to: Int) -> Bool {
  every at in from + 1..to { 0 < at < heard.size and not heard[at].follows_long_pause }
}

spec fn are_unbroken(heard: [HeardKey], matches: [Match?]) -> Bool {
  every found in matches {
    if found is some(it) { is_unbroken(heard, it.heard.from, it.heard.to) }
  }
}

fn heard_keys(words: [HeardWord]) -> List<HeardKey> {
  List.filled_by(words.size, at => HeardKey {
    key: likeness.key(words[at].text),
    follows_long_pause: transcript.follows_long_pause(words, at),
  })
}

data Anchor { script_at: Size, heard_at: Size, size: Size }

fn anchors(script: [Text], heard: [Text]) -> List<Anchor> {
  var runs = List<Anchor>()
  for change in diff.items(script, heard) {
    :same(script_at, heard_at) = change else continue
    if edit runs.last() is some(run)
        and run.script_at + run.size == script_at
        and run.heard_at + run.size == heard_at {
      run.size += 1
    } else {
      runs.push(Anchor { script_at, heard_at, size: 1 })
    }
  }

  runs.filter(run => run.size >= min_anchor_words)
}

// `written` and `heard` are the keys of both sides, and `matches` has one for each written word.
type Aligner {
  script: read Script,
  written: List<Text>,
  heard: List<HeardKey>,
  matches: List<Match?> = [],
}
  claim are_unbroken(@heard, @matches)

// Replaces the matches of the words that start at `from`.
fn Aligner.put(edit self, from: Size, matches: [Match?]) {
  proved require are_unbroken(@heard, matches)
  claim @heard == old @heard and @matches.size == old @matches.size

  for at, found in matches { @matches[from + at] = found }
}

// Returns the matches of a part of the script within a part of the transcript.
fn Aligner.align(self, script: Span, heard: Span) -> List<Match?> {
  claim result.size == script.size() and are_unbroken(@heard, result)

  keys = @heard[heard.from..heard.to].map(it => it.key)
  var matches = List<Match?>(), heard_at = heard.from
  for anchor in anchors(@written[script.from..script.to], keys) {
    anchor_from = heard.from + anchor.heard_at
    matches.append(
      @align_unanchored(
        Span { from: script.from + matches.size, to: script.from + anchor.script_at },
        Span { from: heard_at, to: anchor_from },
      )
    )

    heard_at = anchor_from + anchor.size
    for at in anchor_from..heard_at {
      matches.push(Match { heard: Span { from: at, to: at + 1 }, agrees: true })
    }
  }

  matches + @align_unanchored(
    Span { ..script, from: script.from + matches.size },
    Span { ..heard, from: heard_at },
  )
}

// allow(may-not-terminate): each level halves both spans.
fn Aligner.align_unanchored(self, script: Span, heard: Span) -> List<Match?> {
  claim result.size == script.size() and are_unbroken(@heard, result)

  if min(script.size(), heard.size()) <= max_search_side {
    return search(@written[script.from..script.to], @heard[heard.from..heard.to], heard.from)
  }

  // So many words without an anchor have little in common, as when a script is another lesson's.
  // The best guess is that they went at an even pace.
  (script_middle, heard_middle) = ((script.from + script.to) / 2, (heard.from + heard.to) / 2)
  @align_unanchored(Span { ..script, to: script_middle }, Span { ..heard, to: heard_middle })
    + @align_unanchored(
      Span { ..script, from: script_middle },
      Span { ..heard, from: heard_middle },
    )
}

// If the teacher starts a sentence again, the last take counts. `align` can't see to that, since an
// abandoned take matches just as well.
fn Aligner.follow_last_take(edit self, sentence: Span) {
  claim @heard == old @heard and @matches.size == old @matches.size

  own = @matches[sentence.from..sentence.to]
  last_agreeing = own.find_last_where(agrees) else return
  last = own.filter_map(found => found).last() else panic("a word agrees")
  opens_next = @is_repeated_at(sentence.to, sentence)
  @move_to_retake(sentence, sentence.to, last.heard.to)

  // All of the sentence may be matched in abandoned takes, so look at the speech after it too. The
  // words after it that don't agree may have been matched with that speech.
  var next = sentence.to
  while next < @matches.size and not agrees(@matches[next]) { next += 1 }
  until = if @matches.get(next) is some(some(found)) { found.heard.from } else { @heard.size }

  if last_agreeing > 0 and not opens_next { return @move_to_retake(sentence, next, until) }

  // One word could come up there by chance, and words that also open the next sentence could be an
  // abandoned take of that one. So these only move with a passage that's said again, which shows in
  // an earlier take of the next sentence, or in a retake of the one before.
  end = @agreed_until(sentence.to)
  earlier = @next_takes(sentence).filter(it => it.heard.from >= end)
  if earlier.first_where(it => it.is_whole) is some(whole) {
    @move_to_retake(sentence, next, until, passage_from: whole.heard.to)
  } else if not opens_next and not earlier.is_empty() {
    @move_to_retake(sentence, next, until, passage_from: max(end, until - max_span))
  }

  previous = @script.sentence_of(@matches[..sentence.from].find_last_where(agrees) else return)
  if not @is_repeated_at(sentence.to, previous) {
    @move_to_retake(previous, next, until, passage_from: @agreed_until(sentence.to))
  }
}

// Whether the script has a sentence's words again at `at`, as far as the last one that agrees.
fn Aligner.is_repeated_at(self, at: Size, sentence: Span) -> Bool {
  last = @matches[sentence.from..sentence.to].find_last_where(agrees) else panic("a word agrees")
  @written[at..].starts_with(@written[sentence.from..=sentence.from + last])
}

fn agrees(found: Match?) -> Bool { found?.agrees else false }

// Moves a sentence to its last retake that ends by `until`, if it has one. The words after it, up
// to `next`, make way for it. With `passage_from`, the retake is that of a passage, after there.
fn Aligner.move_to_retake(
  edit self,
  sentence: Span,
  next: Size,
  until: Size,
  passage_from: Size? = none,
) {
  claim @heard == old @heard and @matches.size == old @matches.size

  words = Span { ..sentence, to: next }
  for repeat in @last_repeats(words, until) {
    if repeat.from < (passage_from else 0) { continue }
    retake = @align(words, Span { ..repeat, to: until })
    own = retake[..sentence.size()].filter_map(found => found)

    // Other words need the repeat if fewer would agree without it. And a word or two may repeat by
    // chance, so outside a passage the opening has to outnumber the words that would be worse off.
    if retake.count(agrees) < @matches[words.from..words.to].count(agrees) { continue }
    var worse_off = 0
    for at, found in retake {
      if passage_from is none and @would_lose(words.from + at, found, repeat.from) {
        worse_off += 1
      }
    }

    if count_opening(own, repeat) <= worse_off { continue }

    end = own[own.size - 1].heard.to
    are_in_way = @matches[sentence.to..next].any(found => found is some(it) and it.heard.from < end)
    for at, found in retake {
      if at < sentence.size() or are_in_way { @matches[words.from + at] = found }
    }
  }
}

// Returns the last place before `until` where the transcript repeats the speech that the sentence
// starts with, and still has the sentence's other agreeing words to come. That place may be inside
// a misheard word, as in "a a rei" for "A `array`", so a repeat just before it comes first.
fn Aligner.last_repeats(self, sentence: Span, until: Size) -> List<Span> {
  var first = sentence.from, limit = until
  while @matches[first] is none { first += 1 }
  for at in reverse first + 1..sentence.to {
    some(Match { heard: span, agrees: true }) = @matches[at] else continue
    parts = @heard[span.from..span.to]
    limit = @heard[..limit].find_last_where(word => {
      parts.any(part => part.key == word.key) or are_alike(@written[at], [word])
    }) else panic("matches go forward")
  }

  // A first word that was misheard may have taken in a filler, so it may start at any of its parts.
  parts = (@matches[first] else panic("it was found above")).heard
  for start in parts.from..parts.to {
    last = @find_repeat(start, limit) else continue
    return [@find_repeat(start, last, within: max_span), last].filter_map(place => {
      from = try place
      var to = from + 1
      while to < until and @heard[to].key == @heard[start + to - from].key { to += 1 }
      Span { from, to }
    })
  }

  []
}

// Returns where the word at `at` is last heard again, among the `within` words before `limit`.
fn Aligner.find_repeat(self, at: Size, limit: Size, within: Size = Size.max_items()) -> Size? {
  from = max(at + 1, limit - within)
  from + try @heard[from..limit].find_last_where(word => word.key == @heard[at].key)
}

// Returns how many of a sentence's matches are in `repeat`, if that's its opening and comes
// directly before any rest of it. Otherwise it returns 0, as it does if no word there agrees.
fn count_opening(matches: [Match], repeat: Span) -> Int {
  // A sentence's only word may have taken in a filler that follows the repeat.
  count = if matches.size == 1 { 1 } else { matches.count(found => found.heard.to <= repeat.to) }
  is_opening = matches.first()?.heard.from == repeat.from
    and (count == matches.size or matches[count].heard.from <= repeat.to)
    and matches.first_items(count + 1).any(found => found.agrees)
  if is_opening { count } else { 0 }
}

// Whether the word at `at` would be worse off with `new`, its match in a retake that starts at
// `restart`. How alike it is to speech before that doesn't count, since that take is abandoned.
fn Aligner.would_lose(self, at: Size, new: Match?, restart: Size) -> Bool {
  current = (@matches[at] else return false).heard
  moved = (new else return true).heard
  current.to > restart
    and likeness_to(@written[at], @heard[moved.from..moved.to])
      < likeness_to(@written[at], @heard[current.from..current.to])
}

// The text alone can't tell a misheard or repeated word from a filler, but a teacher seldom stops
// after a sentence's first word. So if such a word is matched before a long pause, and there's
// speech to spare between that pause and the sentence's second word, it moves there.
//
// A last word has no such rule, since a teacher often types something and then names it.
fn Aligner.rejoin_sentence(edit self, first: Size) {
  claim @heard == old @heard and @matches.size == old @matches.size

  found = @matches[first] else return
  second = (@matches[first + 1] else return).heard
  pause = @heard[found.heard.to..=second.from].find_last_where(it => it.follows_long_pause)
  resumed = found.heard.to + (pause else return)

  // If the second word was misheard, it may have taken in the first as a part of itself.
  exact = @heard[resumed..second.to - 1].find_last_where(it => it.key == @written[first])
  if exact is some(offset) {
    to = resumed + offset + 1
    @matches[first] = Match { heard: Span { from: to - 1, to }, agrees: true }
    if to > second.from {
      agrees = are_alike(@written[first + 1], @heard[to..second.to])
      @matches[first + 1] = Match { heard: Span { ..second, from: to }, agrees }
    }
  } else if resumed < second.from and not found.agrees {
    @matches[first] = Match {
      heard: Span { from: second.from - 1, to: second.from },
      agrees: false,
    }
  }
}

fn are_alike(word: Str, heard: [HeardKey]) -> Bool { likeness_to(word, heard) >= agreeing_likeness }

fn likeness_to(word: Str, heard: [HeardKey]) -> Int {
  pattern = Pattern(word)
  var comparison = Comparison()
  for heard_word in heard { comparison.add(pattern, heard_word.key) }
  comparison.likeness(pattern)
}

// The best way to pair a written word with the transcribed words that come next. Its score includes
// all the words after them.
data Pairing { score: i32, span: u8, agrees: Bool }

// The best ways to go on from one position in the script and one in the transcript. `skipping` is
// the best score if a skip has been paid for already.
data Cell { pairing: Pairing? = none, skipping: i32 = 0 }

fn Cell.best_score(self) -> Int {
  if @pairing is some(pairing) {
    max(pairing.score, @skipping - skip_cost)
  } else {
    @skipping - skip_cost
  }
}

// Finds the matches with the best total score. `offset` is the position of `heard` in the
// transcript.
fn search(script: [Text], heard: [HeardKey], offset: Size) -> List<Match?> {
  claim result.size == script.size
  claim every found in result {
    if found is some(it) {
      is_unbroken(heard, it.heard.from - offset, it.heard.to - offset)
    }
  }

  cells = score_cells(script, heard)
  var matches = List<Match?>(), at = 0, is_skipping = false
  while matches.size < script.size {
    cell = cells[matches.size][at]
    best_score = if is_skipping { cell.skipping } else { cell.best_score() }
    if cell.pairing is some(pairing) and pairing.score == best_score {
      span = Span { from: offset + at, to: offset + at + pairing.span }
      matches.push(Match { heard: span, agrees: pairing.agrees })
      at += pairing.span
      is_skipping = false
    } else {
      if at < heard.size and cells[matches.size][at + 1].skipping == cell.skipping {
        at += 1
      } else {
        matches.push(none)
      }

      is_skipping = true
    }
  }

  matches
}

// Fills in a cell for every two positions, from the end backward.
fn score_cells(script: [Text], heard: [HeardKey]) -> List<List<Cell>> {
  claim every row in result[..script.size] {
    every j, cell in row {
      if cell.pairing is some(it) { is_unbroken(heard, j, j + it.span) }
    }
  }

  var cells = List.filled(script.size + 1, List.filled(heard.size + 1, Cell {}))

  // Ending on a pair costs nothing, where any other cell of the last row or column costs a skip.
  cells[script.size][heard.size].pairing = Pairing { score: 0, span: 0, agrees: false }
  for i in reverse 0..script.size {
    pattern = Pattern(script[i])
    for j in reverse 0..heard.size {
      pairing = best_pairing(script[i], pattern, heard[j..], cells[i + 1][j..])
      skipping = max(pairing.score, max(cells[i + 1][j].skipping, cells[i][j + 1].skipping))
      cells[i][j] = Cell { pairing, skipping }
    }
  }

  cells
}

// `after[n]` is the cell that follows if `word` stands for the first n words of `heard`.
fn best_pairing(word: Str, pattern: Pattern, heard: [HeardKey], after: [Cell]) -> Pairing {
  claim is_unbroken(heard, 0, result.span)

  var comparison = Comparison(), best: Pairing? = none
  for at, heard_word in heard.first_items(max_span) {
    // A word takes the time of all that it stands for, so it would last through the pause.
    if at > 0 and heard_word.follows_long_pause { break }

    // A word that was heard exactly doesn't also stand for its neighbors.
    if at > 0 and (heard[0].key == word or heard_word.key == word) { break }

    comparison.add(pattern, heard_word.key)
    alike = comparison.likeness(pattern)
    score = i32(alike - at * extra_word_cost + after[at + 1].best_score())
    if best is some(other) and other.score >= score { continue }
    best = Pairing { score, span: u8(at + 1), agrees: alike >= agreeing_likeness }
  }

  best else panic("there's a word to pair with")
}
