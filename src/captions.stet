// Cuts timed words into captions.
import json { Json }
import ./layout { Layout }
import ./limits { Limits }
import ./script { Word }
import ./spans { Span }
import ./timing { TimedWord }

// It's on screen from `start_ms` until just before `end_ms`. `bottom` is empty if it has one line.
// If it `is_corrected`, the teacher chose its times and breaks.
pub data Caption {
  start_ms: Int,
  end_ms: Int,
  top: List<Word>,
  bottom: List<Word>,
  is_corrected: Bool = false,
}

// A caption as the teacher reads and writes it.
pub data Cue { start_ms: Int, end_ms: Int, lines: List<Text> }
pub Cue is Json

pub fn cues_of(captions: [Caption]) -> List<Cue> {
  captions.map(it => Cue { start_ms: it.start_ms, end_ms: it.end_ms, lines: it.lines() })
}

pub fn Caption.lines(self) -> List<Text> {
  claim result.size == (if @bottom.is_empty() { 1 } else { 2 }) and result[0].bytes == spaced(@top)
  claim result.size < 2 or result[1].bytes == spaced(@bottom)

  top = line_text(@top)
  if @bottom.is_empty() { [top] } else { [top, line_text(@bottom)] }
}

fn line_text(words: [Word]) -> Text { words.map(word => word.text[..]).join(" ") }

pub spec fn spaced(words: [Word]) -> [u8] { words.map(word => word.text.bytes).join(" ") }

pub spec fn words_in(captions: [Caption]) -> [Word] {
  captions.flat_map(caption => caption.top + caption.bottom)
}

pub spec fn words_before(captions: [Caption], at: Int) -> Int {
  claim result >= 0

  captions[..at.clamp(0, captions.size)].sum(caption => caption.top.size + caption.bottom.size)
}

// Those of `words` that the caption at `at` shows.
pub spec fn timed_words(captions: [Caption], at: Int, words: [TimedWord]) -> [TimedWord] {
  (from, to) = (words_before(captions, at), words_before(captions, at + 1))
  if from <= to <= words.size { words[from..to] } else { [] }
}

// Each caption is on screen for a while, and is gone before any later one appears.
pub spec fn never_overlap(captions: [Caption]) -> Bool {
  (every caption in captions { 0 <= caption.start_ms < caption.end_ms })
    and every later in 0..captions.size {
      every earlier in 0..later { captions[earlier].end_ms <= captions[later].start_ms }
    }
}

// No line begins in the middle of a code name.
pub spec fn keeps_code_whole(caption: Caption) -> Bool {
  caption.top.size > 0
    and caption.top[0].gap is not :inside_code
    and (caption.bottom.size == 0 or caption.bottom[0].gap is not :inside_code)
}

// The caption at `at` holds words that may share one. It appears with the first of them, or once
// the caption before has gone. It goes a second after the last, or when the next word starts if
// that's sooner, but stays for at least a millisecond.
pub spec fn follows_speech(captions: [Caption], at: Int, words: [TimedWord]) -> Bool {
  caption = captions.get(at) else return false
  free_from_ms = if at == 0 { 0 } else { captions[at - 1].end_ms }
  shows_in_time(caption, words, words_before(captions, at), free_from_ms)
}

spec fn shows_in_time(caption: Caption, words: [TimedWord], from: Int, free_from_ms: Int) -> Bool {
  to = from + caption.top.size + caption.bottom.size
  if not layout.may_share_caption(words, from, to) { return false }

  lingering = words[to - 1].end_ms + 1000
  due = if to < words.size { min(lingering, words[to].start_ms) } else { lingering }
  caption.start_ms == max(words[from].start_ms, free_from_ms)
    and caption.end_ms == max(due, caption.start_ms + 1)
}

pub fn cut(words: [TimedWord], sentences: [Span], limits: Limits) -> List<Caption> {
  require words.is_empty() or words[0].word.gap is not :inside_code
  claim words_in(result) == words.map(timed => timed.word)
  claim never_overlap(result)
  claim every caption in result { keeps_code_whole(caption) and not caption.is_corrected }
  claim every at in 0..result.size { follows_speech(result, at, words) }

  plan = Layout(words, sentences, limits)
  var captions = List<Caption>(), from = 0, free_from_ms = 0
  while from < words.size {
    invariant from == words_before(captions, captions.size)
    invariant free_from_ms == (captions.last()?.end_ms else 0)

    layout.Cut { middle, to } = plan.cut(words, from)

    // Words that take no time still get a millisecond, which the next caption gives up.
    start_ms = max(words[from].start_ms, free_from_ms)
    end_ms = max(layout.shown_until(words, to), start_ms + 1)
    top = words[from..middle].map(timed => timed.word)
    bottom = words[middle..to].map(timed => timed.word)
    spec earlier = captions
    captions.push(Caption { start_ms, end_ms, top, bottom })
    prove follows_speech(captions, earlier.size, words)
    (from, free_from_ms) = (to, end_ms)
  }

  captions
}
