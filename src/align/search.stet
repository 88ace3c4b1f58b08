// Matches a part of the script with a part of the transcript. The first pass does this for a whole
// lesson, and the later ones do it again for the words that they move.
//
// Runs of words that are the same on both sides are anchors, which a diff finds quickly. Between
// two anchors, a search pairs the words that are most alike. It never joins transcribed words
// across a long pause.
part of align

import diff

// A shorter run, such as "a gente vai", is too often the same by chance.
const min_anchor_words = 4

// These are in the units of likeness. A skip costs the same whatever its length, so that speech
// which the script leaves out is skipped in one piece, and not searched for stray matches.
const skip_cost = 60
const extra_word_cost = 10

// A search takes time for every two words that it could pair, so one side has to be this short.
const max_search_side = 200

fn Aligner.match_all(edit self) {
  claim @heard == old @heard and @matches.size == @written.size

  @matches = @align(Span { from: 0, to: @written.size }, Span { from: 0, to: @heard.size })
}

// Returns the matches of a part of the script within a part of the transcript.
fn Aligner.align(self, script: Span, heard: Span) -> List<Match?> {
  claim result.size == script.size() and are_unbroken(@heard, result)

  keys = @heard[heard.from..heard.to].map(it => it.key)
  var matches = List<Match?>(), heard_at = heard.from
  for anchor in anchors(@written[script.from..script.to], keys) {
    anchor_from = heard.from + anchor.heard_at
    matches.append(
      @align_unanchored(
        Span { from: script.from + matches.size, to: script.from + anchor.script_at },
        Span { from: heard_at, to: anchor_from },
      )
    )

    heard_at = anchor_from + anchor.size
    for at in anchor_from..heard_at {
      matches.push(Match { heard: Span { from: at, to: at + 1 }, agrees: true })
    }
  }

  matches + @align_unanchored(
    Span { ..script, from: script.from + matches.size },
    Span { ..heard, from: heard_at },
  )
}

data Anchor { script_at: Size, heard_at: Size, size: Size }

fn anchors(script: [Text], heard: [Text]) -> List<Anchor> {
  var runs = List<Anchor>()
  for change in diff.items(script, heard) {
    :same(script_at, heard_at) = change else continue
    if edit runs.last() is some(run)
        and run.script_at + run.size == script_at
        and run.heard_at + run.size == heard_at {
      run.size += 1
    } else {
      runs.push(Anchor { script_at, heard_at, size: 1 })
    }
  }

  runs.filter(run => run.size >= min_anchor_words)
}

// allow(may-not-terminate): each level halves both spans.
fn Aligner.align_unanchored(self, script: Span, heard: Span) -> List<Match?> {
  claim result.size == script.size() and are_unbroken(@heard, result)

  if min(script.size(), heard.size()) <= max_search_side {
    return search(@written[script.from..script.to], @heard[heard.from..heard.to], heard.from)
  }

  // So many words without an anchor have little in common, as when a script is another lesson's.
  // The best guess is that they went at an even pace.
  (script_middle, heard_middle) = ((script.from + script.to) / 2, (heard.from + heard.to) / 2)
  @align_unanchored(Span { ..script, to: script_middle }, Span { ..heard, to: heard_middle })
    + @align_unanchored(
      Span { ..script, from: script_middle },
      Span { ..heard, from: heard_middle },
    )
}

// The best way to pair a written word with the transcribed words that come next. Its score includes
// all the words after them.
data Pairing { score: i32, span: u8, agrees: Bool }

// The best ways to go on from one position in the script and one in the transcript. `skipping` is
// the best score if a skip has been paid for already.
data Cell { pairing: Pairing? = none, skipping: i32 = 0 }

fn Cell.best_score(self) -> Int {
  if @pairing is some(pairing) {
    max(pairing.score, @skipping - skip_cost)
  } else {
    @skipping - skip_cost
  }
}

// Finds the matches with the best total score. `offset` is the position of `heard` in the
// transcript.
fn search(script: [Text], heard: [HeardKey], offset: Size) -> List<Match?> {
  claim result.size == script.size
  claim every found in result {
    if found is some(it) {
      is_unbroken(heard, it.heard.from - offset, it.heard.to - offset)
    }
  }

  cells = score_cells(script, heard)
  var matches = List<Match?>(), at = 0, is_skipping = false
  while matches.size < script.size {
    cell = cells[matches.size][at]
    best_score = if is_skipping { cell.skipping } else { cell.best_score() }
    if cell.pairing is some(pairing) and pairing.score == best_score {
      span = Span { from: offset + at, to: offset + at + pairing.span }
      matches.push(Match { heard: span, agrees: pairing.agrees })
      at += pairing.span
      is_skipping = false
    } else {
      if at < heard.size and cells[matches.size][at + 1].skipping == cell.skipping {
        at += 1
      } else {
        matches.push(none)
      }

      is_skipping = true
    }
  }

  matches
}

// Fills in a cell for every two positions, from the end backward.
fn score_cells(script: [Text], heard: [HeardKey]) -> List<List<Cell>> {
  claim every row in result[..script.size] {
    every j, cell in row {
      if cell.pairing is some(it) { is_unbroken(heard, j, j + it.span) }
    }
  }

  var cells = List.filled(script.size + 1, List.filled(heard.size + 1, Cell {}))

  // Ending on a pair costs nothing, where any other cell of the last row or column costs a skip.
  cells[script.size][heard.size].pairing = Pairing { score: 0, span: 0, agrees: false }
  for i in reverse 0..script.size {
    pattern = Pattern(script[i])
    for j in reverse 0..heard.size {
      pairing = best_pairing(script[i], pattern, heard[j..], cells[i + 1][j..])
      skipping = max(pairing.score, max(cells[i + 1][j].skipping, cells[i][j + 1].skipping))
      cells[i][j] = Cell { pairing, skipping }
    }
  }

  cells
}

// `after[n]` is the cell that follows if `word` stands for the first n words of `heard`.
fn best_pairing(word: Str, pattern: Pattern, heard: [HeardKey], after: [Cell]) -> Pairing {
  claim is_unbroken(heard, 0, result.span)

  var comparison = Comparison(), best: Pairing? = none
  for at, heard_word in heard.first_items(max_span) {
    // A word takes the time of all that it stands for, so it would last through the pause.
    if at > 0 and heard_word.follows_long_pause { break }

    // A word that was heard exactly doesn't also stand for its neighbors.
    if at > 0 and (heard[0].key == word or heard_word.key == word) { break }

    comparison.add(pattern, heard_word.key)
    alike = comparison.likeness(pattern)
    score = i32(alike - at * extra_word_cost + after[at + 1].best_score())
    if best is some(other) and other.score >= score { continue }
    best = Pairing { score, span: u8(at + 1), agrees: alike >= agreeing_likeness }
  }

  best else panic("there's a word to pair with")
}
