// Finds the takes of a sentence before its last one, and keeps other sentences out of them.
part of align

// An abandoned take is speech that the script leaves out, but it may well have the words of the
// sentence before. If that sentence ends in one, it goes back to where else it was last heard.
fn Aligner.leave_next_takes(edit self, sentence: Span) {
  claim @heard == old @heard and @matches.size == old @matches.size

  some(some(last)) = @matches[sentence.from..sentence.to].last_where(agrees) else return
  takes = @next_takes(sentence).map(it => it.heard)
  holder = takes.find_where(it => it.from <= last.heard.from < it.to) else return

  // The end of an earlier sentence may be in that take too.
  restart = takes[holder].from
  kept = @matches[..sentence.from].find_last_where(found => agrees_before(found, restart))
  words = Span { from: (kept else -1) + 1, to: sentence.to }
  current = copy @matches[words.from..words.to]
  outside = current.count(found => agrees_before(found, restart))

  // Most of the words in the take have to be heard elsewhere, or it only looks like one.
  var needed = outside + (current.count(agrees) - outside) / 2 + 1
  var from = @agreed_until(words.from), until: Size? = none
  for abandoned in takes[..=holder] {
    if abandoned.from - from >= needed {
      elsewhere = @align(words, Span { from, to: abandoned.from })
      var still_agreeing = 0
      for at, found in elsewhere {
        if agrees(found) and agrees(current[at]) { still_agreeing += 1 }
      }

      if still_agreeing >= needed {
        (needed, until) = (still_agreeing, abandoned.from)
        @put(words.from, elsewhere)
      }
    }

    from = max(from, abandoned.to)
  }

  if until is some(limit) and @matches[sentence.from..sentence.to].count(agrees) > 1 {
    @move_to_retake(sentence, sentence.to, limit)
  }
}

fn agrees_before(found: Match?, end: Size) -> Bool {
  found is some(it) and it.agrees and it.heard.to <= end
}

// Where the speech of the last agreeing word before `to` ends.
fn Aligner.agreed_until(self, to: Size) -> Size {
  if @matches[..to].last_where(agrees) is some(some(found)) { found.heard.to } else { 0 }
}

// Speech that repeats the opening of a sentence's last take, or all of it.
data EarlierTake { heard: Span, is_whole: Bool }

// Returns the earlier takes of the next sentence that was heard, from about where this one could
// start. Those that could just as well be takes of this one are left out.
fn Aligner.next_takes(self, sentence: Span) -> List<EarlierTake> {
  next =
    @script.sentence_of(sentence.to + (@matches[sentence.to..].find_where(agrees) else return []))
  (said, last_take) = (@keys_heard_as(sentence), @keys_heard_as(next))
  own = @own_keys(sentence, next)
  free_from = @agreed_until(sentence.from)
  until = @matches[next.from..next.to].filter_map(found => found)[0].heard.from
  opens_next = @is_repeated_at(next.from, sentence)
  ends_agreeing = agrees(@matches[sentence.to - 1])

  // A take may lack its first word, unless an earlier sentence could then pass for one.
  before = @written[..sentence.from].last_items(next.size())
  may_lack_first = last_take.get(1) is some(second) and before.all(key => key != second)
  openers = last_take.first_items(if may_lack_first { 2 } else { 1 })

  var takes = List<EarlierTake>(), at = max(free_from - last_take.size, 0), was_said = false
  while at < until {
    if not openers.has(@heard[at].key[..]) {
      at += 1
      continue
    }

    Repeat { size, same, is_whole } = repeat_of(last_take, @heard[at..until], own)
    has_more = same.size > said.size or same.any(key => not own.has(key))

    // If the next sentence opens with all of this one, only the first time counts as this one. If
    // it lacks just a misheard ending, a take of this one has some speech in that place.
    is_just_own = opens_next and ends_agreeing and same == said and at >= free_from
    lacks_ending = opens_next and not ends_agreeing and @heard[at + size].key == last_take[0]
    if (is_just_own and was_said) or ((has_more or lacks_ending) and (is_whole or same.size > 1)) {
      takes.push(EarlierTake { heard: Span { from: at, to: at + size }, is_whole })
    }

    was_said = (was_said or is_just_own) and not is_whole
    at += size
  }

  takes
}

// The words that a take of this sentence may have. What a misheard word is paired with may really
// be the next sentence's, so that only counts if both have the written word.
fn Aligner.own_keys(self, sentence: Span, next: Span) -> Set<Str> {
  opening = @written[next.from..next.to].first_items(max_search_side)  // A sentence may be huge.
  var own = Set<Str>()
  for at in sentence.from..sentence.to {
    own.add(@written[at])
    found = @matches[at] else continue
    if found.agrees or opening.has(@written[at]) {
      for part in found.heard.from..found.heard.to { own.add(@heard[part].key) }
    }
  }

  own
}

fn Aligner.keys_heard_as(self, words: Span) -> List<Str> {
  var keys = List<Str>()
  for found in @matches[words.from..words.to] {
    span = found?.heard else continue
    for at in span.from..span.to { keys.push(@heard[at].key) }
  }

  keys
}

// A run of `size` transcribed words, and those of them that are the same as in what it repeats.
data Repeat { size: Size, same: List<Str>, is_whole: Bool }

// Finds how far the start of `heard` repeats `keys`. A word here and there may be missing, extra or
// different, unless it starts another repeat or is one of `own`.
fn repeat_of(keys: [Str], heard: [HeardKey], own: Set<Str>) -> Repeat {
  var done = 0, size = 0, same = List<Str>()
  while done < keys.size and size < heard.size {
    word = heard[size].key
    if done > 0 and word == keys[0] and word != keys[done] { break }

    (missing, extra) = [(0, 0), (1, 1), (0, 1), (1, 0)].first_where(slip => {
      keys.get(done + slip.0) is some(key)
        and heard.get(size + slip.1)?.key == key
        and (slip.1 == 0 or not own.has(word))
    }) else break

    same.push(keys[done + missing])
    (done, size) = (done + missing + 1, size + extra + 1)
  }

  Repeat { size, same, is_whole: done == keys.size }
}
