// Gives each sentence that was heard in full its speech back from any that fit it worse.
//
// The diff only compares words exactly, and takes a long run for certain. So if one of several
// similar sentences was skipped, it may match each of the others with its neighbor's speech. This
// finds where else each sentence was heard in full, and then chooses for all of them together.
part of align

// How many transcribed words from its place a sentence is looked for. Each written word that was
// skipped may have put it one further away.
const min_reach = 30
const max_reach = 300

// A longer sentence isn't looked for elsewhere, since each try compares all of its words.
const max_sentence_words = 200

// Only a sentence's best takes are weighed, which bounds the memory that choosing needs.
const max_takes = 16

// How many transcribed words may be left out between two words of a take.
const max_fillers = 2

// These are in the units of likeness.
const hole_cost = 50
const extra_part_credit = 3

// A full take outweighs the partial ones that it puts out of step, since those are matched again.
const full_take_weight = 3

// The speech that a sentence agrees with, and how well it fits. It's compact if there's no more
// than fillers in it, and full if every word agrees too.
data Fit { heard: Span, score: Int, is_compact: Bool, is_full: Bool }

// Why a sentence might be put in a place: it's there now, no other sentence needs that speech, or
// it fits there as well as one that has the speech, or better.
type Merit = current | spare | equal | better

data Place { sentence: Span, fit: Fit, merit: Merit }

// The sentence that a transcribed word is matched with, and whether that match agrees.
data Holder { sentence: Span, fit: Fit?, agrees: Bool }

fn Aligner.settle_rivals(edit self) {
  fits = @script.sentences.map(it => @fit(it, @matches[it.from..it.to]))
  holders = @holders(fits)
  full = best_places(@places(fits, holders)).filter(it => it.fit.is_full)

  // Nothing changes between two sentences that stay, unless one there takes another's speech.
  var first = 0
  for end in 0..=full.size {
    if end < full.size and full[end].merit is not :current { continue }
    if full[first..end].any(it => it.merit is :equal | :better) {
      for at in first..=end { @match_up_to(full.get(at), full.get(at - 1), holders) }
    }

    first = end + 1
  }
}

// Matches the words after one full take again, as far as the end of the next. Where there's no such
// take, the lesson starts or ends.
fn Aligner.match_up_to(edit self, next: Place?, previous: Place?, holders: [Holder?]) {
  words = Span { from: previous?.sentence.to else 0, to: next?.sentence.from else @written.size }
  heard = Span { from: previous?.fit.heard.to else 0, to: next?.fit.heard.from else @heard.size }
  if min(words.size(), heard.size()) <= max_search_side {
    @put(words.from, @align(words, heard))
  } else {
    // So much without a full take would be slow to search again, and would come out no better.
    for at in words.from..words.to {
      found = @matches[at] else continue
      if found.heard.from < heard.from or found.heard.to > heard.to { @matches[at] = none }
    }
  }

  if next is some(place) and place.merit is not :current {
    matches =
      @full_take(@patterns(place.sentence), heard.to, holders) else panic("it was found there")
    @put(words.to, matches)
  }
}

// Returns none if no word agrees. A word that was misheard counts for next to nothing, and one that
// wasn't heard counts against the sentence, as does speech that's left out of it.
fn Aligner.fit(self, sentence: Span, matches: [Match?]) -> Fit? {
  var score = 0, is_compact = true, end: Size? = none
  for at, found in matches {
    some(it) = found else {
      score -= hole_cost
      continue
    }

    left_out = it.heard.from - (end else it.heard.from)
    if left_out > 0 { score -= hole_cost }
    if left_out > max_fillers { is_compact = false }
    end = it.heard.to

    parts = @heard[it.heard.from..it.heard.to]
    score += if it.agrees {
      likeness_to(@written[sentence.from + at], parts) + extra_part_credit * (parts.size - 1)
    } else {
      1
    }
  }

  (first, last) = (try try matches.first_where(agrees), try try matches.last_where(agrees))
  heard = Span { from: first.heard.from, to: last.heard.to }
  Fit { heard, score: max(score, 0), is_compact, is_full: is_compact and matches.all(agrees) }
}

fn Aligner.holders(self, fits: [Fit?]) -> List<Holder?> {
  var holders = List<Holder?>.filled(@heard.size, none)
  for at, sentence in @script.sentences {
    for found in @matches[sentence.from..sentence.to] {
      some(Match { heard: span, agrees }) = found else continue
      holders[span.from..span.to].fill(Holder { sentence, fit: fits[at], agrees })
    }
  }

  holders
}

// Returns the places that each sentence could have.
fn Aligner.places(self, fits: [Fit?], holders: [Holder?]) -> List<List<Place>> {
  unheard_runs = @matches.split_where(found => found is not none).map(run => run.size)
  reach = min(min_reach + unheard_runs.filter(size => size > 1).sum(), max_reach)
  agreed = fits.filter_map(fit => fit?.heard)

  var all_places = List<List<Place>>(), done = 0
  for at, sentence in @script.sentences {
    // The search starts from the speech of the sentences on either side.
    previous_end = agreed.get(done - 1)?.to else 0
    if fits[at] is not none { done += 1 }
    next_start = agreed.get(done)?.from else @heard.size
    near = fits[at]?.heard.from else previous_end
    starts = Span {
      from: max(max(previous_end - reach, near - max_reach) - sentence.size(), 0),
      to: min(min(next_start + reach, near + max_reach), @heard.size),
    }

    takes = @full_takes(sentence, fits[at], starts, holders)
      .sorted_by(it => (-it.fit.score, (it.fit.heard.from - near).abs()))
    var places = copy takes.first_items(max_takes)

    // A partial fit is no reason to give up a better place.
    if fits[at] is some(fit) and (fit.is_full or not places.any(it => it.merit is :better)) {
      places.push(Place { sentence, fit, merit: :current })
    }

    all_places.push(places)
  }

  all_places
}

// Returns a sentence's full takes that begin in `starts`, apart from those that another sentence
// has more right to.
fn Aligner.full_takes(
  self,
  sentence: Span,
  current: Fit?,
  starts: Span,
  holders: [Holder?],
) -> List<Place> {
  if sentence.size() > max_sentence_words { return [] }

  // If just the words that open the next sentence agree, they may be an abandoned take of that one.
  is_lost = current.map(it => not it.is_full and @is_repeated_at(sentence.to, sentence)) else true
  patterns = @patterns(sentence)
  var places = List<Place>()
  best_score = sentence.size() * (100 + extra_part_credit * (max_span - 1))
  for start in starts.from..starts.to {
    // Most starts are ruled out without comparing a letter.
    if holders[start] is some(holder)
        and holder.keeps_from(sentence, Span { from: start, to: @heard.size }, best_score) {
      continue
    }

    fit = @fit(sentence, @full_take(patterns, start, holders) else continue) else panic("it's full")
    rivals = holders[start..fit.heard.to].filter_map(it => it).filter(it => it.sentence != sentence)
    if rivals.any(it => it.keeps_from(sentence, fit.heard, fit.score)) { continue }

    lowest = rivals.map(it => it.fit?.score else 0).min() else Int.max_value()
    merit: Merit = if is_lost or lowest < fit.score {
      :better
    } else if lowest == fit.score {
      :equal
    } else {
      :spare
    }

    places.push(Place { sentence, fit, merit })
  }

  places
}

// Whether this sentence keeps its word from a take of another, since it fits better, or since half
// of its own speech is outside that take.
fn Holder.keeps_from(self, other: Span, heard: Span, score: Int) -> Bool {
  fit = @fit else return false
  shared = min(fit.heard.to, heard.to) - max(fit.heard.from, heard.from)
  @sentence != other
    and @agrees
    and fit.is_compact
    and (fit.score > score or 2 * shared <= fit.heard.size())
}

fn Aligner.patterns(self, sentence: Span) -> List<Pattern> {
  @written[sentence.from..sentence.to].map(key => Pattern(key))
}

// Matches every word of a sentence with speech that agrees, from `start`.
fn Aligner.full_take(self, patterns: [Pattern], start: Size, holders: [Holder?]) -> List<Match?>? {
  claim if result is some(matches) { are_unbroken(@heard, matches) }

  var matches = List<Match?>(), from = start
  for at, pattern in patterns {
    limit = if at == 0 { from } else { min(from + max_fillers, @heard.size) }
    var size = agreeing_size(pattern, @heard[from..])
    while size is none and from < limit and @may_be_filler(from, holders[from]) {
      from += 1
      size = agreeing_size(pattern, @heard[from..])
    }

    to = from + try size
    matches.push(Match { heard: Span { from, to }, agrees: true })
    from = to
  }

  matches
}

// A word that another agrees with is no filler, and nor is a misheard one beside a long pause.
// Skipping those would make one take out of the ends of two.
fn Aligner.may_be_filler(self, at: Size, holder: Holder?) -> Bool {
  agrees = holder?.agrees else return true
  not agrees and not @heard[at..].first_items(2).any(word => word.follows_long_pause)
}

// Returns how many words at the start of `heard` agree with a written one and have the most of its
// letters, as "console ponto log" does for `console.log`. The first has to have some of those.
fn agreeing_size(pattern: Pattern, heard: [HeardKey]) -> Size? {
  claim if result is some(size) { is_unbroken(heard, 0, size) }

  var comparison = Comparison(), best: Size? = none, most = 0
  for at, heard_word in heard.first_items(max_span) {
    if at > 0 and heard_word.follows_long_pause { break }
    comparison.add(pattern, heard_word.key)
    if not comparison.may_reach(pattern, agreeing_likeness) { break }
    if comparison.in_common() > most and comparison.likeness(pattern) >= agreeing_likeness {
      (best, most) = (at + 1, comparison.in_common())
    }
  }

  size = try best
  var rest = Comparison()
  for heard_word in heard[1..size] { rest.add(pattern, heard_word.key) }
  if rest.in_common() < most { size } else { none }
}

// `total` is the best weight up to this place, by way of the step at `previous`.
data Step { place: Place, total: Int, previous: Size? }

// Returns at most one place for each sentence, in order and with the highest total weight.
fn best_places(all_places: [List<Place>]) -> List<Place> {
  // `best` has the steps that none beats while ending as soon, in the order of their ends.
  var steps = List<Step>(), best = List<Size>()
  for places in all_places {
    first_new = steps.size
    for place in places {
      count = best.partition_point(it => steps[it].place.fit.heard.to <= place.fit.heard.from)
      previous = best.get(count - 1)
      total = place.weight() + (previous.map(it => steps[it].total) else 0)
      steps.push(Step { place, total, previous })
    }

    for new in first_new..steps.size {
      Step { place, total, .. } = steps[new]
      from = best.partition_point(it => steps[it].place.fit.heard.to <= place.fit.heard.to)
      if from > 0 and steps[best[from - 1]].total >= total { continue }
      best.remove_range(from, from + best[from..].partition_point(it => steps[it].total <= total))
      best.insert(from, new)
    }
  }

  var chosen = List<Place>(), last = best.last()
  while last is some(at) {
    chosen.push(steps[at].place)
    last = steps[at].previous
  }

  chosen.reversed()
}

// In a tie, a sentence stays where it is.
fn Place.weight(self) -> Int {
  @fit.score * (if @fit.is_full { full_take_weight } else { 1 })
    + (if @merit is :current { 1 } else { 0 })
}
