// Puts the teacher's own captions in place of built ones.
import unicode
import ./captions { Caption, Cue, cues_of, keeps_code_whole, never_overlap, words_in }
import ./script { Word }
import ./transcript { Millis }

// A whole run of corrected captions, and the run of built ones that it replaced. Neither is empty.
pub data Correction { replaced: List<Cue>, captions: List<Cue> }

pub fn Correction.start_ms(self) -> Int { @captions[0].start_ms }

// A lesson's captions, and the corrections that they show, in order.
pub data Corrected { captions: List<Caption>, kept: List<Correction> }

// The corrected captions among `shown` are just those of `corrections`, in order.
pub spec fn shows_just(shown: [Caption], corrections: [Correction]) -> Bool {
  are_as_given(shown.filter(it => it.is_corrected), corrections.flat_map(it => it.captions))
}

// Keeps each correction whose built captions are still there, and whose own are still allowed.
pub fn apply(corrections: [Correction], take built: List<Caption>) -> Corrected {
  proved require never_overlap(built)
  proved require every caption in built { keeps_code_whole(caption) and not caption.is_corrected }
  claim words_in(result.captions) == words_in(old built)
  claim never_overlap(result.captions)
  claim every caption in result.captions { keeps_code_whole(caption) }
  claim every caption in result.captions { caption.is_corrected or (old built).has(caption) }
  claim corrections.size > 0 or result.captions == old built
  claim shows_just(result.captions, result.kept)

  if corrections.is_empty() { return Corrected { captions: built, kept: [] } }

  var shown = List<Caption>(), kept = List<Correction>(), done = 0
  for correction in corrections {
    invariant 0 <= done <= built.size and words_in(shown) == words_in(built[..done])
    invariant never_overlap(shown) and shows_just(shown, kept)
    invariant done == built.size
      or every caption in shown { caption.end_ms <= built[done].start_ms }
    invariant every caption in shown {
      keeps_code_whole(caption) and (caption.is_corrected or built.has(caption))
    }

    from = done + (find_start(built[done..], correction.replaced[0].start_ms) else continue)
    to = from + correction.replaced.size
    if to > built.size or cues_of(built[from..to]) != correction.replaced { continue }

    spec corrected = shown.filter(it => it.is_corrected)
    spec listed = kept.flat_map(it => it.captions)
    shown.extend(built[done..from])
    prove shown.filter(it => it.is_corrected) == corrected
    done = from
    previous_end_ms = shown.last()?.end_ms else 0
    own = fit(
      correction.captions,
      built[from..to],
      previous_end_ms,
      built.get(to)?.start_ms,
    ) catch _ {
      continue
    }

    // Two meet if an upload has taken away the captions between them.
    if shown.last()?.is_corrected == true and edit kept.last() is some(last) {
      last.replaced.extend(correction.replaced)
      last.captions.extend(correction.captions)
    } else {
      kept.push(correction)
    }

    prove kept.flat_map(it => it.captions) == listed + correction.captions
    prove are_as_given(corrected + own, listed + correction.captions)
    prove (shown + own).filter(it => it.is_corrected) == corrected + own
    shown.append(own)
    done = to
  }

  shown.extend(built[done..])
  Corrected { captions: shown, kept }
}

// Returns a draft's corrections once `cues` have replaced the run of its `shown` captions that
// start from `first_ms` to `last_ms`. The new one takes in any that it overlaps or meets.
pub fn add(
  corrections: [Correction],
  shown: [Caption],
  first_ms: Int,
  last_ms: Int,
  cues: [Cue],
) -> List<Correction> {
  from = find_start(shown, first_ms) else fail Refusal.no_such_captions
  to = from + 1 + (find_start(shown[from..], last_ms) else fail Refusal.no_such_captions)
  own = fit(cues, shown[from..to], shown[..from].last()?.end_ms else 0, shown.get(to)?.start_ms)

  var start = from, end = to
  while start > 0 and shown[start - 1].is_corrected { start -= 1 }
  while end < shown.size and shown[end].is_corrected { end += 1 }

  first = corrections.partition_point(it => it.start_ms() < shown[start].start_ms)
  after = corrections.partition_point(it => it.start_ms() <= shown[end - 1].start_ms)
  joined = Correction {
    replaced: as_built(shown[start..end], corrections[first..after]),
    captions: cues_of(shown[start..from]) + cues_of(own) + cues_of(shown[to..end]),
  }

  corrections[..first] + [joined] + corrections[after..]
}

// What `run` would be without `corrections`, which are all those in it.
fn as_built(run: [Caption], corrections: [Correction]) -> List<Cue> {
  var built = List<Cue>(), done = 0
  for correction in corrections {
    from = find_start(run, correction.start_ms()) else panic("a draft shows its corrections")
    built.append(cues_of(run[done..from]) + correction.replaced)
    done = from + correction.captions.size
  }

  built + cues_of(run[done..])
}

// The starts of those corrections in `before` that a rebuilt draft didn't keep in `after`.
pub fn dropped(before: [Correction], after: [Correction]) -> List<Int> {
  kept_starts = Set.of(after.flat_map(it => it.captions.map(cue => cue.start_ms)))
  before.map(it => it.start_ms()).filter(start_ms => not kept_starts.has(start_ms))
}

fn find_start(cut: [Caption], start_ms: Int) -> Size? {
  at = cut.partition_point(it => it.start_ms < start_ms)
  if cut.get(at)?.start_ms == start_ms { at } else { none }
}

// Why a correction isn't allowed. If several apply, the first of them is given.
pub type Refusal = no_such_captions | bad_caption | words_differ | splits_code_name | overlap

// Each caption is a corrected one, with its cue's times, and its cue's words on each line.
spec fn are_as_given(own: [Caption], cues: [Cue]) -> Bool {
  own.size == cues.size and every at, caption in own {
    caption.is_corrected
      and (caption.start_ms, caption.end_ms) == (cues[at].start_ms, cues[at].end_ms)
      and cues[at].lines.size > 0
      and has_words_of(caption.top, cues[at].lines[0])
      and if cues[at].lines.get(1) is some(line) {
        has_words_of(caption.bottom, line)
      } else {
        caption.bottom.size == 0
      }
  }
}

spec fn has_words_of(words: [Word], line: Str) -> Bool {
  given = unicode.words(line)
  words.size == given.size and every at, word in words { word.text == given[at] }
}

// Returns the captions that `cues` describe, if they may replace `run` between its neighbors.
fn fit(cues: [Cue], run: [Caption], previous_end_ms: Int, next_start_ms: Int?) -> List<Caption> {
  claim if succeeds {
    are_as_given(result, cues) and words_in(result) == words_in(run)
  }

  claim if succeeds {
    every caption in result { keeps_code_whole(caption) }
  }

  claim if succeeds { never_overlap(result) }
  claim if succeeds {
    every caption in result {
      previous_end_ms <= caption.start_ms and caption.end_ms <= (next_start_ms else caption.end_ms)
    }
  }

  if not cues.all(is_well_formed) { fail Refusal.bad_caption }

  own = with_words(cues, run.flat_map(it => it.top + it.bottom))
  if own.any(splits_code_name) { fail Refusal.splits_code_name }

  var free_from_ms = previous_end_ms
  for caption in own {
    if caption.start_ms < free_from_ms { fail Refusal.overlap }
    free_from_ms = caption.end_ms
  }

  if next_start_ms is some(next) and next < free_from_ms { fail Refusal.overlap }
  own
}

fn is_well_formed(cue: Cue) -> Bool {
  1 <= cue.lines.size <= 2
    and cue.lines.all(line => not unicode.trim(line).is_empty())
    and Millis.of(cue.start_ms) is not none
    and Millis.of(cue.end_ms) is not none
    and cue.start_ms < cue.end_ms
}

// The captions get the script's own words, which know whether they're inside a code name.
fn with_words(cues: [Cue], words: [Word]) -> List<Caption> {
  claim if succeeds { are_as_given(result, cues) and words_in(result) == words }

  var own = List<Caption>(), from = 0
  for cue in cues {
    invariant from <= words.size and words_in(own) == words[..from]

    middle = line_end(cue.lines[0], words, from)
    to = if cue.lines.get(1) is some(line) { line_end(line, words, middle) } else { middle }
    own.push(Caption {
      start_ms: cue.start_ms,
      end_ms: cue.end_ms,
      top: words[from..middle],
      bottom: words[middle..to],
      is_corrected: true,
    })

    from = to
  }

  if from < words.size { fail Refusal.words_differ }
  own
}

// Returns where `line` ends among `words`, and fails unless it has just those from `from` to there.
fn line_end(line: Str, words: [Word], from: Size) -> Size {
  require from <= words.size
  claim if succeeds {
    from <= result <= words.size and has_words_of(words[from..result], line)
  }

  given = unicode.words(line)
  for at, text in given {
    if not (words.get(from + at) is some(word) and word.text == text) { fail Refusal.words_differ }
  }

  from + given.size
}

fn splits_code_name(caption: Caption) -> Bool {
  caption.top[0].gap is :inside_code or caption.bottom.first()?.gap == :inside_code
}
