// Flags the passages that the teacher has to review.
import json
import ./captions { Caption }
import ./limits { Limits }
import ./script { Word }
import ./timing { TimedWord }
import ./transcript { HeardWord }

pub data Flags {
  low_agreement: Bool = false,
  too_fast: Bool = false,
  long_line: Bool = false,
  unsure_timing: Bool = false,
}

pub Flags is json.Json

fn Flags.any(self) -> Bool { @low_agreement or @too_fast or @long_line or @unsure_timing }

fn Flags.with_those_of(self, other: Flags) -> Flags {
  Flags {
    low_agreement: @low_agreement or other.low_agreement,
    too_fast: @too_fast or other.too_fast,
    long_line: @long_line or other.long_line,
    unsure_timing: @unsure_timing or other.unsure_timing,
  }
}

// A run of flagged captions, which ends before the one at `to`. `heard` is what the transcript has
// there.
pub data Passage { from: Size, to: Size, flags: Flags, heard: Text }

// Spaces count as characters, and so does the break between two lines.
pub spec fn exceeds_reading_speed(caption: Caption, limits: Limits) -> Bool {
  words = caption.top + caption.bottom
  characters = words.sum(word => word.width) + words.size - 1
  characters * 1000 > limits.characters_per_second * (caption.end_ms - caption.start_ms)
}

pub spec fn has_long_line(caption: Caption, limits: Limits) -> Bool {
  caption.top.sum(word => word.width) + caption.top.size - 1 > limits.line_characters
    or caption.bottom.sum(word => word.width) + caption.bottom.size - 1 > limits.line_characters
}

// Too few of these words, and of the transcribed ones that they answer for, are in agreeing pairs.
pub spec fn agrees_too_little(words: [TimedWord], limits: Limits) -> Bool {
  agreeing = words.count(word => word.agreeing_heard > 0) + words.sum(word => word.agreeing_heard)
  total = words.size + words.sum(word => word.heard.to - word.heard.from)
  agreeing * 100 < limits.agreement_percent * total
}

// The limits that the caption at `at` breaks, and whether it has an unsure word. The teacher has
// checked a corrected one against the speech.
pub spec fn faults(cut: [Caption], at: Int, words: [TimedWord], limits: Limits) -> Flags {
  opaque
  caption = cut.get(at) else return Flags {}
  Flags {
    low_agreement: not caption.is_corrected
      and agrees_too_little(captions.timed_words(cut, at, words), limits),
    too_fast: exceeds_reading_speed(caption, limits),
    long_line: has_long_line(caption, limits),
    unsure_timing: not caption.is_corrected
      and captions.timed_words(cut, at, words).any(word => word.is_unsure),
  }
}

pub spec fn all_faults(cut: [Caption], words: [TimedWord], limits: Limits) -> [Flags] {
  range_list(0, cut.size).map(at => faults(cut, at, words, limits))
}

// Every caption of the passage has a fault, and the passage's flags are just those faults.
spec fn describes(passage: Passage, found: [Flags]) -> Bool {
  passage.from < passage.to <= found.size
    and (every at in passage.from..passage.to { found[at] != Flags {} })
    and passage.flags.low_agreement
      == (any at in passage.from..passage.to { found[at].low_agreement })
    and passage.flags.too_fast == (any at in passage.from..passage.to { found[at].too_fast })
    and passage.flags.long_line == (any at in passage.from..passage.to { found[at].long_line })
    and passage.flags.unsure_timing
      == (any at in passage.from..passage.to { found[at].unsure_timing })
}

pub spec fn is_flagged(passages: [Passage], at: Int) -> Bool {
  any passage in passages { passage.from <= at < passage.to }
}

// The passages are the runs of captions with a fault, in order, among the first `count`.
pub spec fn are_runs_of(passages: [Passage], found: [Flags], count: Int) -> Bool {
  count <= found.size
    and (every passage in passages { passage.to <= count and describes(passage, found) })
    and (every next in 1..passages.size { passages[next - 1].to < passages[next].from })
    and every at in 0..count { found[at] == Flags {} or is_flagged(passages, at) }
}

pub spec fn is_flagged_too_fast(passages: [Passage], at: Int) -> Bool {
  any passage in passages { passage.from <= at < passage.to and passage.flags.too_fast }
}

// `words` are those that the captions were cut from.
pub fn find(
  cut: [Caption],
  words: [TimedWord],
  heard: [HeardWord],
  limits: Limits,
) -> List<Passage> {
  claim are_runs_of(result, all_faults(cut, words, limits), cut.size)
  claim every at, caption in cut {
    if exceeds_reading_speed(caption, limits) { is_flagged_too_fast(result, at) }
  }

  claim every at in 0..cut.size {
    every word in captions.words_before(cut, at)..captions.words_before(cut, at + 1) {
      if word < words.size and words[word].is_unsure and not cut[at].is_corrected {
        is_flagged(result, at)
      }
    }
  }

  spec found = all_faults(cut, words, limits)
  var passages = List<Passage>(), first_word = 0
  for at, caption in cut {
    invariant first_word == captions.words_before(cut, at)

    // The passages so far are right for the captions so far. Only the last one can still grow.
    invariant are_runs_of(passages, found, at)

    own_words = words[first_word..first_word + caption.top.size + caption.bottom.size]
    first_word += own_words.size
    flags = Flags {
      low_agreement: not caption.is_corrected and has_low_agreement(own_words, limits),
      too_fast: is_too_fast(caption, limits),
      long_line: max(width(caption.top), width(caption.bottom)) > limits.line_characters,
      unsure_timing: not caption.is_corrected and own_words.any(word => word.is_unsure),
    }

    prove flags == faults(cut, at, words, limits)
    prove flags == found[at]
    if flags.any() {
      add_caption(edit passages, at, flags, heard_text(own_words, heard), proof_only(found))
    }
  }

  passages
}

// Adds a caption to the last passage if it comes right after it, and otherwise starts a new one.
// `found` is every caption's faults.
fn add_caption(
  edit passages: List<Passage>,
  at: Size,
  flags: Flags,
  heard: Str,
  found: ProofOnly<List<Flags>>,
) {
  proved require are_runs_of(passages, found, at) and found.get(at) == flags and flags != Flags {}
  claim are_runs_of(passages, found, at + 1)

  if edit passages.last() is some(last) and last.from <= at and last.to == at {
    last.to = at + 1
    last.flags = last.flags.with_those_of(flags)
    if not last.heard.is_empty() and not heard.is_empty() { last.heard.add(" ") }
    last.heard.add(heard)
  } else {
    passages.push(Passage { from: at, to: at + 1, flags, heard })
  }
}

fn width(line: [Word]) -> Int { line.sum(word => word.width) + line.size - 1 }

fn is_too_fast(caption: Caption, limits: Limits) -> Bool {
  claim result == exceeds_reading_speed(caption, limits)

  characters = width(caption.top) + 1 + width(caption.bottom)
  characters * 1000 > limits.characters_per_second * (caption.end_ms - caption.start_ms)
}

// Agreement is the share of the words, written and transcribed together, that are in agreeing
// pairs. So it falls both when the script adds words and when it leaves speech out.
fn has_low_agreement(words: [TimedWord], limits: Limits) -> Bool {
  claim result == agrees_too_little(words, limits)

  agreeing = words.sum(word => if word.agreeing_heard > 0 { 1 + word.agreeing_heard } else { 0 })
  total = words.sum(word => 1 + word.heard.size())
  agreeing * 100 < limits.agreement_percent * total
}

fn heard_text(words: [TimedWord], heard: [HeardWord]) -> Text {
  span = heard[words[0].heard.from..words[words.size - 1].heard.to]
  span.map(word => word.text.trim()).join(" ")
}
