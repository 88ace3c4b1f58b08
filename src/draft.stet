// Builds a lesson's captions and flagged passages from its script and its transcript.
import codec
import json
import sha256
import ./align
import ./captions { Caption }
import ./corrections { Corrected, Correction }
import ./limits { Limits }
import ./passages { Flags, Passage }
import ./script
import ./timing
import ./transcript { HeardWord }
import ./webvtt

// This is about five hours of speech. It applies to a script and to a transcript.
pub const max_lesson_words = 50_000

pub data TooManyWords {}

// An id is a hash of all that the teacher judges. So a decision that names one can't apply to
// anything that they didn't see, and still holds if a later upload leaves that part as it was.
pub data Draft {
  id: Text,
  script: Text,
  captions: List<Caption>,
  flagged: List<Flagged>,
  corrections: List<Correction> = [],
}

pub data Flagged { id: Text, passage: Passage }

pub fn Draft.word_count(self) -> Size { @captions.sum(it => it.top.size + it.bottom.size) }

// The draft has those of the `wanted` corrections that still apply.
pub fn build(text: Str, heard: [HeardWord], limits: Limits, wanted: [Correction] = []) -> Draft {
  claim if succeeds {
    captions.words_in(result.captions) == script.parse(text).words
  }

  claim if succeeds { result.script == text }
  claim if succeeds {
    script.as_written(captions.words_in(result.captions)) == script.written_in(text.lines())
  }

  claim succeeds
    == (script.is_valid(text.lines()) and script.written_in(text.lines()).size <= 50_000)
  claim if succeeds { captions.never_overlap(result.captions) }
  claim if succeeds {
    every caption in result.captions { captions.keeps_code_whole(caption) }
  }

  claim if succeeds {
    every at, caption in result.captions {
      if passages.exceeds_reading_speed(caption, limits) {
        passages.is_flagged_too_fast(result.flagged.map(it => it.passage), at)
      }
    }
  }

  // The teacher is shown every word that may be on the wrong side of a long pause, unless they've
  // timed its caption themselves.
  claim if succeeds {
    matches = align.match_words(script.parse(text), heard)
    every at in 0..result.captions.size {
      from = captions.words_before(result.captions, at)
      every word in from..captions.words_before(result.captions, at + 1) {
        if timing.is_unsure(matches, word, heard) and not result.captions[at].is_corrected {
          passages.is_flagged(result.flagged.map(it => it.passage), at)
        }
      }
    }
  }

  // A built caption comes and goes with its words, and ends at a long pause outside a code name.
  // The draft has no other captions but corrected ones.
  claim if succeeds {
    timed_words = timing.carry_over(script.parse(text), heard)
    built = captions.cut(timed_words, script.parse(text).sentences, limits)
    (every at in 0..built.size { captions.follows_speech(built, at, timed_words) })
      and (every caption in result.captions { caption.is_corrected or built.has(caption) })
      and (wanted.size > 0 or result.captions == built)
  }

  claim if succeeds { corrections.shows_just(result.captions, result.corrections) }

  // A caption is in a passage just if it breaks a limit or has an unsure word, and a passage has
  // just its captions' flags.
  claim if succeeds {
    timed_words = timing.carry_over(script.parse(text), heard)
    faults = passages.all_faults(result.captions, timed_words, limits)
    passages.are_runs_of(result.flagged.map(it => it.passage), faults, result.captions.size)
  }

  parsed = script.parse(text)
  if parsed.words.size > max_lesson_words { fail TooManyWords {} }

  timed = timing.carry_over(parsed, heard)
  built = captions.cut(timed, parsed.sentences, limits)
  Corrected { captions: cut, kept } = corrections.apply(wanted, built)
  flagged = passages.find(cut, timed, heard, limits)
    .map(passage => Flagged { id: passage_id(passage, cut), passage })
  Draft { id: draft_id(cut, flagged), script: text, captions: cut, flagged, corrections: kept }
}

// A draft beside the transcript and the limits that it was built from, so that whoever saves it can
// compare those with the lesson's.
pub type Sourced {
  pub readonly draft: Draft,
  pub readonly heard: List<HeardWord>,
  pub readonly limits: Limits,
}
  claim is_built_from(@draft, @heard, @limits)

pub spec fn is_built_from(draft: Draft, heard: [HeardWord], limits: Limits) -> Bool {
  heard.size <= Size.max_items() and any wanted: List<Correction> {
    build(draft.script, heard, limits, wanted) returns outcome and outcome == draft
  }
}

pub fn Sourced.new(
  text: Str,
  take heard: List<HeardWord>,
  limits: Limits,
  wanted: [Correction],
) -> Sourced {
  Sourced { draft: build(text, heard, limits, wanted), heard, limits }
}

pub fn correction_id(correction: Correction) -> Text {
  fingerprint([json.encode(correction.captions)])
}

fn passage_id(passage: Passage, cut: [Caption]) -> Text {
  fingerprint([webvtt.write(cut[passage.from..passage.to]), id_text(passage.flags), passage.heard])
}

// Reviews and acceptances are saved by id, so this text has to stay the same between releases. A
// new flag may only add to it where that flag is set.
fn id_text(flags: Flags) -> Text {
  Flags { low_agreement, too_fast, long_line, unsure_timing } = flags
  "Flags \{ low_agreement: {low_agreement}, too_fast: {too_fast}, long_line: {long_line} }"
    + if unsure_timing { " unsure_timing" } else { "" }
}

fn draft_id(cut: [Caption], flagged: [Flagged]) -> Text {
  fingerprint([webvtt.write(cut), flagged.map(it => it.id[..]).join(" ")])
}

// Only the last part can have a zero byte, so different parts give different bytes.
fn fingerprint(parts: [Text]) -> Text { codec.hex(sha256.sha256(parts.join("\u{0}"))[..16]) }
