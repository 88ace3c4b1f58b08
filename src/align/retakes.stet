// If the teacher starts a sentence again, the last take counts. The search can't see to that, since
// an abandoned take matches just as well. So this moves each sentence to its last take, and keeps
// it out of the next one's abandoned takes.
part of align

// In a passage that was abandoned in the next sentence, a retake starts at most this many
// transcribed words before that one's last take.
const max_lead_in = 4

// How many transcribed words after a repeat its first word may come up again, as a part of a
// misheard one.
const max_echo_distance = 4

// How much of the next sentence is searched for this one's words, since a sentence may be huge.
const max_opening_words = 200

fn Aligner.follow_retakes(edit self) {
  // This goes backward, since a sentence that moves may free speech that the one before it needs.
  for at in reverse 0..@script.sentences.size {
    sentence = @script.sentences[at]
    @follow_last_take(sentence)
    @leave_next_takes(sentence)
  }
}

fn Aligner.follow_last_take(edit self, sentence: Span) {
  own = @matches[sentence.from..sentence.to]
  last_agreeing = own.find_last_where(agrees) else return
  last = own.filter_map(found => found).last() else panic("a word agrees")
  opens_next = @is_repeated_at(sentence.to, sentence)
  @follow_restart(sentence, until: last.heard.to)

  // All of the sentence may be matched in abandoned takes, so look at the speech after it too. But
  // one word could come up there by chance, and words that also open the next sentence could be an
  // abandoned take of that one. So those only move with a passage that's said again.
  room = @room_after(sentence)
  if last_agreeing > 0 and not opens_next {
    @move_to_retake(sentence, room, :alone)
  } else {
    @follow_passage_with_next(sentence, room, opens_next)
    @follow_passage_with_previous(sentence, room)
  }
}

// The sentence's opening is said again directly before the rest of it, which ends by `until`.
fn Aligner.follow_restart(edit self, sentence: Span, until: Size) {
  @move_to_retake(sentence, Room { next_word: sentence.to, until }, :alone)
}

// An earlier take of the next sentence shows that the teacher went back, and said this one again.
fn Aligner.follow_passage_with_next(edit self, sentence: Span, room: Room, opens_next: Bool) {
  end = @agreed_until(sentence.to)
  earlier = @next_takes(sentence).filter(it => it.heard.from >= end)
  if earlier.first_where(it => it.is_whole) is some(whole) {
    @move_to_retake(sentence, Room { ..room, from: whole.heard.to }, :in_passage)
  } else if not opens_next and not earlier.is_empty() {
    // A take that was cut short shows less, so this one has to come just before the last take.
    from = max(end, room.until - max_lead_in)
    @move_to_retake(sentence, Room { ..room, from }, :in_passage)
  }
}

// If the sentence before is said again after this one, it moves there and takes this one along.
fn Aligner.follow_passage_with_previous(edit self, sentence: Span, room: Room) {
  previous = @script.sentence_of(@matches[..sentence.from].find_last_where(agrees) else return)
  if @is_repeated_at(sentence.to, previous) { return }
  @move_to_retake(previous, Room { ..room, from: @agreed_until(sentence.to) }, :in_passage)
}

// An abandoned take is speech that the script leaves out, but it may well have the words of the
// sentence before. If that sentence ends in one, it goes back to where else it was last heard.
fn Aligner.leave_next_takes(edit self, sentence: Span) {
  some(some(last)) = @matches[sentence.from..sentence.to].last_where(agrees) else return
  takes = @next_takes(sentence).map(it => it.heard)
  holder = takes.find_where(it => it.from <= last.heard.from < it.to) else return

  // The end of an earlier sentence may be in that take too.
  restart = takes[holder].from
  kept = @matches[..sentence.from].find_last_where(found => agrees_before(found, restart))
  words = Span { from: (kept else -1) + 1, to: sentence.to }
  current = copy @matches[words.from..words.to]
  outside = current.count(found => agrees_before(found, restart))

  // Most of the words in the take have to be heard elsewhere, or it only looks like one.
  var needed = outside + (current.count(agrees) - outside) / 2 + 1
  var from = @agreed_until(words.from), until: Size? = none
  for abandoned in takes[..=holder] {
    if abandoned.from - from >= needed {
      elsewhere = @align(words, Span { from, to: abandoned.from })
      var still_agreeing = 0
      for at, found in elsewhere {
        if agrees(found) and agrees(current[at]) { still_agreeing += 1 }
      }

      if still_agreeing >= needed {
        (needed, until) = (still_agreeing, abandoned.from)
        @put(words.from, elsewhere)
      }
    }

    from = max(from, abandoned.to)
  }

  if until is some(limit) and @matches[sentence.from..sentence.to].count(agrees) > 1 {
    @follow_restart(sentence, until: limit)
  }
}

fn agrees_before(found: Match?, end: Size) -> Bool {
  found is some(it) and it.agrees and it.heard.to <= end
}

// Where the speech of the last agreeing word before `to` ends.
fn Aligner.agreed_until(self, to: Size) -> Size {
  if @matches[..to].last_where(agrees) is some(some(found)) { found.heard.to } else { 0 }
}

// Where a sentence's retake may be: in the transcribed words from `from` to `until`. The written
// words after the sentence, up to `next_word`, make way for it.
data Room { next_word: Size, from: Size = 0, until: Size }

// The room reaches as far as the next word that agrees. Those that don't may have been matched with
// the retake's speech.
fn Aligner.room_after(self, sentence: Span) -> Room {
  var next_word = sentence.to
  while next_word < @matches.size and not agrees(@matches[next_word]) { next_word += 1 }
  until = if @matches.get(next_word) is some(some(found)) { found.heard.from } else { @heard.size }
  Room { next_word, until }
}

// Whether a sentence is said again by itself, or with a neighbor that shows it to be a retake.
type Retake = alone | in_passage

// Moves a sentence to its last retake in `room`, if it has one.
fn Aligner.move_to_retake(edit self, sentence: Span, room: Room, kind: Retake) {
  words = Span { ..sentence, to: room.next_word }
  for repeat in @last_repeats(words, room.until) {
    if repeat.from < room.from { continue }
    retake = @align(words, Span { ..repeat, to: room.until })
    own = retake[..sentence.size()].filter_map(found => found)

    // Other words need the repeat if fewer would agree without it.
    if retake.count(agrees) < @matches[words.from..words.to].count(agrees) { continue }

    // Outside a passage, a word or two may repeat by chance.
    to_outnumber = match kind {
      :alone => @count_worse_off(words, retake, repeat.from)
      :in_passage => 0
    }

    if count_opening(own, repeat) <= to_outnumber { continue }

    end = own[own.size - 1].heard.to
    are_in_way =
      @matches[sentence.to..words.to].any(found => found is some(it) and it.heard.from < end)
    @put(words.from, if are_in_way { retake[..] } else { retake[..sentence.size()] })
  }
}

// Returns the last place before `until` where the transcript repeats the speech that the sentence
// starts with, and still has the sentence's other agreeing words to come. That place may be inside
// a misheard word, as in "a a rei" for "A `array`", so a repeat just before it comes first.
fn Aligner.last_repeats(self, sentence: Span, until: Size) -> List<Span> {
  var first = sentence.from, limit = until
  while @matches[first] is none { first += 1 }
  for at in reverse first + 1..sentence.to {
    some(Match { heard: span, agrees: true }) = @matches[at] else continue
    parts = @heard[span.from..span.to]
    limit = @heard[..limit].find_last_where(word => {
      parts.any(part => part.key == word.key) or are_alike(@written[at], [word])
    }) else panic("matches go forward")
  }

  // A first word that was misheard may have taken in a filler, so it may start at any of its parts.
  parts = (@matches[first] else panic("it was found above")).heard
  for start in parts.from..parts.to {
    last = @find_repeat(start, limit) else continue
    return [@find_repeat(start, last, within: max_echo_distance), last].filter_map(place => {
      from = try place
      var to = from + 1
      while to < until and @heard[to].key == @heard[start + to - from].key { to += 1 }
      Span { from, to }
    })
  }

  []
}

// Returns where the word at `at` is last heard again, among the `within` words before `limit`.
fn Aligner.find_repeat(self, at: Size, limit: Size, within: Size = Size.max_items()) -> Size? {
  from = max(at + 1, limit - within)
  from + try @heard[from..limit].find_last_where(word => word.key == @heard[at].key)
}

// Returns how many of a sentence's matches are in `repeat`, if that's its opening and comes
// directly before any rest of it. Otherwise it returns 0, as it does if no word there agrees.
fn count_opening(matches: [Match], repeat: Span) -> Int {
  // A sentence's only word may have taken in a filler that follows the repeat.
  count = if matches.size == 1 { 1 } else { matches.count(found => found.heard.to <= repeat.to) }
  is_opening = matches.first()?.heard.from == repeat.from
    and (count == matches.size or matches[count].heard.from <= repeat.to)
    and matches.first_items(count + 1).any(found => found.agrees)
  if is_opening { count } else { 0 }
}

fn Aligner.count_worse_off(self, words: Span, retake: [Match?], restart: Size) -> Int {
  var count = 0
  for at, found in retake {
    if @would_lose(words.from + at, found, restart) { count += 1 }
  }

  count
}

// Whether the word at `at` would be worse off with `new`, its match in a retake that starts at
// `restart`. How alike it is to speech before that doesn't count, since that take is abandoned.
fn Aligner.would_lose(self, at: Size, new: Match?, restart: Size) -> Bool {
  current = (@matches[at] else return false).heard
  moved = (new else return true).heard
  current.to > restart
    and likeness_to(@written[at], @heard[moved.from..moved.to])
      < likeness_to(@written[at], @heard[current.from..current.to])
}

// Speech that repeats the opening of a sentence's last take, or all of it.
data EarlierTake { heard: Span, is_whole: Bool }

// Returns the earlier takes of the next sentence that was heard, from about where this one could
// start. Those that could just as well be takes of this one are left out.
fn Aligner.next_takes(self, sentence: Span) -> List<EarlierTake> {
  next =
    @script.sentence_of(sentence.to + (@matches[sentence.to..].find_where(agrees) else return []))
  last_take = @keys_heard_as(next)
  openers = last_take.first_items(if @may_lack_first(sentence, next, last_take) { 2 } else { 1 })
  until = @matches[next.from..next.to].filter_map(found => found)[0].heard.from
  var own = OwnSpeech {
    keys: @keys_heard_as(sentence),
    vocabulary: @vocabulary(sentence, next),
    free_from: @agreed_until(sentence.from),
    overlap: @overlap(sentence, next),
  }

  var takes = List<EarlierTake>(), at = max(own.free_from - last_take.size, 0)
  while at < until {
    if not openers.has(@heard[at].key[..]) {
      at += 1
      continue
    }

    possible = @possible_take(last_take, Span { from: at, to: until }, own.vocabulary)
    if own.is_exceeded_by(possible)
        or own.is_cut_short_in(possible, @heard[possible.heard.to].key, last_take[0])
        or own.is_said_again_in(possible) {
      takes.push(EarlierTake { heard: possible.heard, is_whole: possible.is_whole })
    }

    own.move_past(possible)
    at = possible.heard.to
  }

  takes
}

// A take of `next` may lack its first word, unless an earlier sentence could then pass for one.
fn Aligner.may_lack_first(self, sentence: Span, next: Span, last_take: [Str]) -> Bool {
  before = @written[..sentence.from].last_items(next.size())
  last_take.get(1) is some(second) and before.all(key => key != second)
}

// How much of a sentence the next one opens with.
type Overlap = less | all_but_misheard_ending | all

fn Aligner.overlap(self, sentence: Span, next: Span) -> Overlap {
  if not @is_repeated_at(next.from, sentence) { return :less }
  if agrees(@matches[sentence.to - 1]) { :all } else { :all_but_misheard_ending }
}

// What tells a take of a sentence from one of the next. `keys` is the speech that it's matched
// with, and `free_from` is where the sentences before it end. It `has_take` once the search has
// passed one of its own.
data OwnSpeech {
  keys: List<Str>,
  vocabulary: Set<Str>,
  free_from: Size,
  overlap: Overlap,
  has_take: Bool = false,
}

// It has more words than this sentence, or other ones.
fn OwnSpeech.is_exceeded_by(self, possible: PossibleTake) -> Bool {
  possible.is_more_than_chance()
    and (possible.same.size > @keys.size or possible.same.any(key => not @vocabulary.has(key)))
}

// The next sentence starts again directly after it, where a take of this one would have some speech
// for its misheard ending.
fn OwnSpeech.is_cut_short_in(
  self,
  possible: PossibleTake,
  following: Str,
  next_opener: Str,
) -> Bool {
  @overlap is :all_but_misheard_ending
    and possible.is_more_than_chance()
    and following == next_opener
}

// If the next sentence opens with all of this one, only the first time counts as this one.
fn OwnSpeech.is_said_again_in(self, possible: PossibleTake) -> Bool {
  @has_take and @is_all_of(possible)
}

// A whole take of the next sentence ends a passage, so this one may have a new take after it.
fn OwnSpeech.move_past(edit self, possible: PossibleTake) {
  @has_take = not possible.is_whole and (@has_take or @is_all_of(possible))
}

fn OwnSpeech.is_all_of(self, possible: PossibleTake) -> Bool {
  @overlap is :all and possible.same == @keys and possible.heard.from >= @free_from
}

// The words that a take of this sentence may have. What a misheard word is paired with may really
// be the next sentence's, so that only counts if both have the written word.
fn Aligner.vocabulary(self, sentence: Span, next: Span) -> Set<Str> {
  opening = @written[next.from..next.to].first_items(max_opening_words)
  var own = Set<Str>()
  for at in sentence.from..sentence.to {
    own.add(@written[at])
    found = @matches[at] else continue
    if found.agrees or opening.has(@written[at]) {
      for part in found.heard.from..found.heard.to { own.add(@heard[part].key) }
    }
  }

  own
}

fn Aligner.keys_heard_as(self, words: Span) -> List<Str> {
  var keys = List<Str>()
  for found in @matches[words.from..words.to] {
    span = found?.heard else continue
    for at in span.from..span.to { keys.push(@heard[at].key) }
  }

  keys
}

// Speech that opens like a sentence's last take, and may be an earlier one. `same` is the words
// that both have.
data PossibleTake { heard: Span, same: List<Str>, is_whole: Bool }

fn PossibleTake.is_more_than_chance(self) -> Bool { @is_whole or @same.size > 1 }

// Finds how far the start of `within` repeats `keys`. A word here and there may be missing, extra
// or different, unless it starts another take or is one of `own`.
fn Aligner.possible_take(self, keys: [Str], within: Span, own: Set<Str>) -> PossibleTake {
  heard = @heard[within.from..within.to]
  var done = 0, size = 0, same = List<Str>()
  while done < keys.size and size < heard.size {
    word = heard[size].key
    if done > 0 and word == keys[0] and word != keys[done] { break }

    (missing, extra) = [(0, 0), (1, 1), (0, 1), (1, 0)].first_where(slip => {
      keys.get(done + slip.0) is some(key)
        and heard.get(size + slip.1)?.key == key
        and (slip.1 == 0 or not own.has(word))
    }) else break

    same.push(keys[done + missing])
    (done, size) = (done + missing + 1, size + extra + 1)
  }

  PossibleTake {
    heard: Span { ..within, to: within.from + size },
    same,
    is_whole: done == keys.size,
  }
}
