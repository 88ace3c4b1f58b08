// Flags the passages that the teacher has to review.
import json
import ./captions { Caption }
import ./limits { Limits }
import ./script { Word }
import ./timing { TimedWord }
import ./transcript { HeardWord }

pub data Flags { low_agreement: Bool = false, too_fast: Bool = false, long_line: Bool = false }
pub Flags is json.Json

fn Flags.any(self) -> Bool { @low_agreement or @too_fast or @long_line }

fn Flags.with_those_of(self, other: Flags) -> Flags {
  Flags {
    low_agreement: @low_agreement or other.low_agreement,
    too_fast: @too_fast or other.too_fast,
    long_line: @long_line or other.long_line,
  }
}

// A run of flagged captions, which ends before the one at `to`. `heard` is what the transcript has
// there.
pub data Passage { from: Size, to: Size, flags: Flags, heard: Text }

// Spaces count as characters, and so does the break between two lines.
pub spec fn exceeds_reading_speed(caption: Caption, limits: Limits) -> Bool {
  words = caption.top + caption.bottom
  characters = words.sum(word => word.width) + words.size - 1
  characters * 1000 > limits.characters_per_second * (caption.end_ms - caption.start_ms)
}

pub spec fn is_flagged_too_fast(passages: [Passage], at: Int) -> Bool {
  any passage in passages { passage.from <= at < passage.to and passage.flags.too_fast }
}

// `words` are those that the captions were cut from.
pub fn find(
  captions: [Caption],
  words: [TimedWord],
  heard: [HeardWord],
  limits: Limits,
) -> List<Passage> {
  claim every at, caption in captions {
    if exceeds_reading_speed(caption, limits) { is_flagged_too_fast(result, at) }
  }

  var passages = List<Passage>(), first_word = 0
  for at, caption in captions {
    // A passage only grows and gains flags, so a caption that has been flagged stays so.
    invariant every done in 0..at {
      if exceeds_reading_speed(captions[done], limits) { is_flagged_too_fast(passages, done) }
    }

    own_words = words[first_word..first_word + caption.top.size + caption.bottom.size]
    first_word += own_words.size
    flags = Flags {
      low_agreement: has_low_agreement(own_words, limits),
      too_fast: is_too_fast(caption, limits),
      long_line: max(width(caption.top), width(caption.bottom)) > limits.line_characters,
    }

    if flags.any() {
      add_caption(edit passages, at, flags, heard_text(own_words, heard))
    }
  }

  passages
}

// Adds a caption to the last passage if it comes right after it, and otherwise starts a new one.
fn add_caption(edit passages: List<Passage>, at: Size, flags: Flags, heard: Str) {
  claim every other: Int {
    if is_flagged_too_fast(old passages, other) { is_flagged_too_fast(passages, other) }
  }

  claim if flags.too_fast { is_flagged_too_fast(passages, at) }

  if edit passages.last() is some(last) and last.from <= at and last.to == at {
    last.to = at + 1
    last.flags = last.flags.with_those_of(flags)
    if not last.heard.is_empty() and not heard.is_empty() { last.heard.add(" ") }
    last.heard.add(heard)
  } else {
    passages.push(Passage { from: at, to: at + 1, flags, heard })
  }
}

fn width(line: [Word]) -> Int { line.sum(word => word.width) + line.size - 1 }

fn is_too_fast(caption: Caption, limits: Limits) -> Bool {
  claim result == exceeds_reading_speed(caption, limits)

  characters = width(caption.top) + 1 + width(caption.bottom)
  characters * 1000 > limits.characters_per_second * (caption.end_ms - caption.start_ms)
}

// Agreement is the share of the words, written and transcribed together, that are in agreeing
// pairs. So it falls both when the script adds words and when it leaves speech out.
fn has_low_agreement(words: [TimedWord], limits: Limits) -> Bool {
  agreeing = words.sum(word => if word.agreeing_heard > 0 { 1 + word.agreeing_heard } else { 0 })
  total = words.sum(word => 1 + word.heard.size())
  agreeing * 100 < limits.agreement_percent * total
}

fn heard_text(words: [TimedWord], heard: [HeardWord]) -> Text {
  span = heard[words[0].heard.from..words[words.size - 1].heard.to]
  span.map(word => word.text.trim()).join(" ")
}
