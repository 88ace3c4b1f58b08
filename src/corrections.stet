// Puts the teacher's own captions in place of built ones.
import unicode
import ./captions { Caption, Cue, cues_of }
import ./script { Word }
import ./transcript { Millis }

// A whole run of corrected captions, and the run of built ones that it replaced. Neither is empty.
pub data Correction { replaced: List<Cue>, captions: List<Cue> }

pub fn Correction.start_ms(self) -> Int { @captions[0].start_ms }

// A lesson's captions, and the corrections that they show, in order.
pub data Corrected { captions: List<Caption>, kept: List<Correction> }

// Keeps each correction whose built captions are still there, and whose own are still allowed.
pub fn apply(corrections: [Correction], take built: List<Caption>) -> Corrected {
  if corrections.is_empty() { return Corrected { captions: built, kept: [] } }

  var shown = List<Caption>(), kept = List<Correction>(), done = 0
  for correction in corrections {
    from = done + (find_start(built[done..], correction.replaced[0].start_ms) else continue)
    to = from + correction.replaced.size
    if to > built.size or cues_of(built[from..to]) != correction.replaced { continue }

    shown.extend(built[done..from])
    done = from
    previous_end_ms = shown.last()?.end_ms else 0
    own = fit(
      correction.captions,
      built[from..to],
      previous_end_ms,
      built.get(to)?.start_ms,
    ) catch _ {
      continue
    }

    // Two meet if an upload has taken away the captions between them.
    if shown.last()?.is_corrected == true and edit kept.last() is some(last) {
      last.replaced.extend(correction.replaced)
      last.captions.extend(correction.captions)
    } else {
      kept.push(correction)
    }

    shown.append(own)
    done = to
  }

  shown.extend(built[done..])
  Corrected { captions: shown, kept }
}

// Returns a draft's corrections once `cues` have replaced the run of its `shown` captions that
// start from `first_ms` to `last_ms`. The new one takes in any that it overlaps or meets.
pub fn add(
  corrections: [Correction],
  shown: [Caption],
  first_ms: Int,
  last_ms: Int,
  cues: [Cue],
) -> List<Correction> {
  from = find_start(shown, first_ms) else fail Refusal.no_such_captions
  to = from + 1 + (find_start(shown[from..], last_ms) else fail Refusal.no_such_captions)
  own = fit(cues, shown[from..to], shown[..from].last()?.end_ms else 0, shown.get(to)?.start_ms)

  var start = from, end = to
  while start > 0 and shown[start - 1].is_corrected { start -= 1 }
  while end < shown.size and shown[end].is_corrected { end += 1 }

  first = corrections.partition_point(it => it.start_ms() < shown[start].start_ms)
  after = corrections.partition_point(it => it.start_ms() <= shown[end - 1].start_ms)
  joined = Correction {
    replaced: as_built(shown[start..end], corrections[first..after]),
    captions: cues_of(shown[start..from]) + cues_of(own) + cues_of(shown[to..end]),
  }

  corrections[..first] + [joined] + corrections[after..]
}

// What `run` would be without `corrections`, which are all those in it.
fn as_built(run: [Caption], corrections: [Correction]) -> List<Cue> {
  var built = List<Cue>(), done = 0
  for correction in corrections {
    from = find_start(run, correction.start_ms()) else panic("a draft shows its corrections")
    built.append(cues_of(run[done..from]) + correction.replaced)
    done = from + correction.captions.size
  }

  built + cues_of(run[done..])
}

// The starts of those corrections in `before` that an upload didn't keep in `after`.
pub fn dropped(before: [Correction], after: [Correction]) -> List<Int> {
  kept_starts = Set.of(after.flat_map(it => it.captions.map(cue => cue.start_ms)))
  before.map(it => it.start_ms()).filter(start_ms => not kept_starts.has(start_ms))
}

fn find_start(cut: [Caption], start_ms: Int) -> Size? {
  at = cut.partition_point(it => it.start_ms < start_ms)
  if cut.get(at)?.start_ms == start_ms { at } else { none }
}

// Why a correction isn't allowed. If several apply, the first of them is given.
pub type Refusal = no_such_captions | bad_caption | words_differ | splits_code_name | overlap

// Returns the captions that `cues` describe, if they may replace `run` between its neighbors.
fn fit(cues: [Cue], run: [Caption], previous_end_ms: Int, next_start_ms: Int?) -> List<Caption> {
  if not cues.all(is_well_formed) { fail Refusal.bad_caption }

  own = with_words(cues, run.flat_map(it => it.top + it.bottom))
  if own.any(splits_code_name) { fail Refusal.splits_code_name }

  var free_from_ms = previous_end_ms
  for caption in own {
    if caption.start_ms < free_from_ms { fail Refusal.overlap }
    free_from_ms = caption.end_ms
  }

  if next_start_ms is some(next) and next < free_from_ms { fail Refusal.overlap }
  own
}

fn is_well_formed(cue: Cue) -> Bool {
  1 <= cue.lines.size <= 2
    and cue.lines.all(line => not unicode.trim(line).is_empty())
    and Millis.of(cue.start_ms) is not none
    and Millis.of(cue.end_ms) is not none
    and cue.start_ms < cue.end_ms
}

// The captions get the script's own words, which know whether they're inside a code name.
fn with_words(cues: [Cue], words: [Word]) -> List<Caption> {
  var own = List<Caption>(), from = 0
  for cue in cues {
    middle = line_end(cue.lines[0], words, from)
    to = if cue.lines.get(1) is some(line) { line_end(line, words, middle) } else { middle }
    own.push(Caption {
      start_ms: cue.start_ms,
      end_ms: cue.end_ms,
      top: words[from..middle],
      bottom: words[middle..to],
      is_corrected: true,
    })

    from = to
  }

  if from < words.size { fail Refusal.words_differ }
  own
}

// Returns where `line` ends among `words`, and fails unless it has just those from `from` to there.
fn line_end(line: Str, words: [Word], from: Size) -> Size {
  given = unicode.words(line)
  for at, text in given {
    if not (words.get(from + at) is some(word) and word.text == text) { fail Refusal.words_differ }
  }

  from + given.size
}

fn splits_code_name(caption: Caption) -> Bool {
  caption.top[0].gap is :inside_code or caption.bottom.first()?.gap == :inside_code
}
