// Carries a transcript's timings over to a script's words.
import ./align
import ./script { Script, Word }
import ./spans { Span }
import ./transcript { HeardWord }

// The pace that's assumed for words that weren't heard, which is that of ordinary speech.
const unheard_ms_per_character = 70

// `heard` is the transcribed words that this one answers for: its match, and any after that which
// the script leaves out. The first word also answers for those before it. `agreeing_heard` is how
// many of them agree with it. If it `is_unsure`, it may be timed on the wrong side of a long pause.
pub data TimedWord {
  word: Word,
  start_ms: Int,
  end_ms: Int,
  heard: Span,
  agreeing_heard: Size,
  is_unsure: Bool,
}

spec fn is_time_of(start_ms: Int, end_ms: Int, heard: [HeardWord], span: Span) -> Bool {
  heard.get(span.from)?.start_ms == start_ms and heard.get(span.to - 1)?.end_ms == end_ms
}

// Whether the spans, if there are any, follow each other from 0 to `count`.
spec fn covers_once(spans: [Span], count: Int) -> Bool {
  spans.size == 0
    or (spans[0].from == 0
      and spans[spans.size - 1].to == count
      and every at in 1..spans.size { spans[at - 1].to == spans[at].from })
}

// The position of the last transcribed word that agrees in `matches`, or else of the first word.
spec fn last_agreeing(matches: [align.Match?]) -> Int {
  found = matches.last() else return 0
  if found is some(it) and it.agrees { return it.heard.to - 1 }
  last_agreeing(matches[..matches.size - 1])
}

// The position of the first transcribed word that agrees in `matches`, or else of the last word.
spec fn first_agreeing(matches: [align.Match?], heard: [HeardWord]) -> Int {
  found = matches.first() else return heard.size - 1
  if found is some(it) and it.agrees { return it.heard.from }
  first_agreeing(matches[1..], heard)
}

// The written word at `at` doesn't agree, and there's a long pause between the nearest ones that
// do. So nothing says which side of that pause it was spoken on.
pub spec fn is_unsure(matches: [align.Match?], at: Int, heard: [HeardWord]) -> Bool {
  found = matches.get(at) else return false
  if found is some(it) and it.agrees { return false }

  (before, after) = (last_agreeing(matches[..at]), first_agreeing(matches[at..], heard))
  not transcript.has_no_long_pause(heard, before, after + 1)
}

pub fn carry_over(script: Script, heard: [HeardWord]) -> List<TimedWord> {
  claim result.size == script.words.size
  claim every at, timed in result { timed.word == script.words[at] }

  // A word that was heard takes its time from transcribed words on one side of any long pause.
  claim every at, timed in result {
    if align.match_words(script, heard).get(at) is some(some(it)) {
      transcript.has_no_long_pause(heard, it.heard.from, it.heard.to)
        and is_time_of(timed.start_ms, timed.end_ms, heard, it.heard)
    }
  }

  // Agreement counts every transcribed word once, and only counts a match that agrees as agreeing.
  claim covers_once(result.map(timed => timed.heard), heard.size)
  claim every at, timed in result {
    timed.agreeing_heard == match align.match_words(script, heard).get(at) {
      some(some(it)) if it.agrees => it.heard.to - it.heard.from
      else => 0
    }
  }

  claim every at, timed in result {
    timed.is_unsure == is_unsure(align.match_words(script, heard), at, heard)
  }

  matches = align.match_words(script, heard)
  times = times_of(script, matches, heard)
  spans = answered_for(matches, heard.size)
  unsure = find_unsure(matches, heard)
  List.filled_by(script.words.size, at => TimedWord {
    word: script.words[at],
    start_ms: times[at].start_ms,
    end_ms: times[at].end_ms,
    heard: spans[at],
    agreeing_heard: if matches[at] is some(found) and found.agrees {
      found.heard.size()
    } else {
      0
    },
    is_unsure: unsure[at],
  })
}

// Says for each word whether it's unsure. Those between two agreeing words all get the same answer.
fn find_unsure(matches: [align.Match?], heard: [HeardWord]) -> List<Bool> {
  claim result.size == matches.size
  claim every at, unsure in result { unsure == is_unsure(matches, at, heard) }

  var unsure = List<Bool>(), before = 0
  for at, found in matches {
    invariant unsure.size <= at and before == last_agreeing(matches[..at])

    // The words that have no answer yet don't agree, and have the same nearest ones that do.
    invariant every word in unsure.size..at {
      not (matches[word] is some(it) and it.agrees)
        and last_agreeing(matches[..word]) == before
        and first_agreeing(matches[word..], heard) == first_agreeing(matches[at..], heard)
    }

    some(align.Match { heard: span, agrees: true }) = found else continue
    unsure.grow_to(at, transcript.has_long_pause(heard, before, span.from + 1))
    unsure.push(false)
    before = span.to - 1
  }

  unsure.grow_to(matches.size, transcript.has_long_pause(heard, before, heard.size))
  unsure
}

data Period { start_ms: Int, end_ms: Int }

fn times_of(script: Script, matches: [align.Match?], heard: [HeardWord]) -> List<Period> {
  claim every at, found in matches {
    if found is some(it) {
      at < result.size and is_time_of(result[at].start_ms, result[at].end_ms, heard, it.heard)
    }
  }

  var times = List<Period>()
  for at, found in matches {
    some(align.Match { heard: span, .. }) = found else continue
    start_ms = heard[span.from].start_ms
    add_unheard(edit times, script, at, start_ms, transcript.follows_long_pause(heard, span.from))
    times.push(Period { start_ms, end_ms: heard[span.to - 1].end_ms })
  }

  add_unheard(edit times, script, script.words.size, none, is_long_pause: false)
  times
}

// Gives times to the words before `to` that have none yet, in the silence before that word starts.
// They're squeezed to fit, since moving that word would put the captions out of time.
fn add_unheard(
  edit times: List<Period>,
  script: Script,
  to: Size,
  next_start_ms: Int?,
  is_long_pause: Bool,
) {
  from = times.size
  if from == to { return }

  characters = script.words[from..to].sum(word => word.width + 1)
  var start_ms = times.last()?.end_ms else 0, duration = characters * unheard_ms_per_character

  // What's left of the silence goes before the word at `resumes_at`.
  var spare_ms = 0, resumes_at = to
  if next_start_ms is some(next) {
    start_ms = min(start_ms, next)
    duration = min(duration, next - start_ms)
    spare_ms = next - start_ms - duration
    if is_long_pause or script.sentence_of(from).from == from {
      resumes_at = first_to_lead_in(script, from, to)
    }
  }

  var done = 0
  for at in from..to {
    if at == resumes_at { start_ms += spare_ms }
    word_start_ms = start_ms + duration * done / characters
    done += script.words[at].width + 1
    times.push(Period { start_ms: word_start_ms, end_ms: start_ms + duration * done / characters })
  }
}

// Returns the first word in `from..to` that belongs with the word at `to`, because it starts a
// sentence or that word's code name. If none does, it returns `to`.
fn first_to_lead_in(script: Script, from: Size, to: Size) -> Size {
  sentence = script.sentence_of(from)
  if sentence.from == from { return from }
  if sentence.to < to { return sentence.to }

  name_start = script.words[from..=to].find_last_where(word => word.gap is not :inside_code)
  from + (name_start else return to)
}

fn answered_for(matches: [align.Match?], heard_count: Size) -> List<Span> {
  claim result.size == matches.size and covers_once(result, heard_count)

  var spans = List<Span>(), to = heard_count
  for at, found in reverse matches {
    invariant spans.size == matches.size - at and to == (spans.last()?.from else heard_count)
    invariant spans.is_empty() or (spans[0].to == heard_count and (at > 0 or to == 0))
    invariant every next in 1..spans.size { spans[next].to == spans[next - 1].from }

    from = if at == 0 { 0 } else { found?.heard.from else to }
    spans.push(Span { from, to })
    to = from
  }

  spans.reversed()
}
