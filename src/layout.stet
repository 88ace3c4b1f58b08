// Chooses where captions and their lines break. Each choice has a cost, and the layout is the one
// whose total is lowest.
import unicode
import ./limits { Limits }
import ./spans { Span }
import ./timing { TimedWord }
import ./transcript { long_pause_ms }

// A caption doesn't hold more speech than this, or span a long pause, except for one code name.
const max_speech_ms = 7000

// A caption stays this long after its last word, unless the next one is due.
const linger_ms = 1000

const short_pause_ms = 300
const brief_caption_ms = 1000

// These are in the same units as `Seam.cost`.
const caption_cost = 20
const brief_caption_cost = 100
const unread_character_cost = 10

// What a break comes after.
table Seam     | cost: Int {
  sentence     | 0
  clause       | 40
  phrase       | 80
  word         | 120
  leaning_word | 240
}

// Portuguese determiners, prepositions and conjunctions. They're read with the word after them, so
// they start a phrase.
const leaning_words: Set<Text> = Set.of(
  (
    "o a os as um uma de do da dos das em no na nos nas ao à com sem por pelo pela para pra pro "
      + "e ou mas que se esse essa este esta meu minha seu sua nosso nossa"
  ).words().map(word => Text(word))
)

// One caption, whose top line ends before the word at `middle`, and bottom line before `to`.
// They're the same if it has one line.
pub data Cut { middle: Size, to: Size }

// `offsets[at]` is the width of the words before `at`, with a space after each. `costs[at]` is the
// lowest cost of laying out the words from `at` on.
pub type Layout { limits: Limits, offsets: List<Int>, seams: List<Seam>, costs: List<Int> }

pub fn Layout.new(words: [TimedWord], sentences: [Span], limits: Limits) -> Layout {
  var offsets: List<Int> = [0]
  for at, timed in words { offsets.push(offsets[at] + timed.word.width + 1) }

  seams = seams_of(words, sentences)
  var layout = Layout { limits, offsets, seams, costs: List.filled(words.size + 1, 0) }
  for from in reverse 0..words.size {
    if can_break_before(words, from) {
      layout.costs[from] = layout.cost(words, from, layout.cut(words, from))
    }
  }

  layout
}

// Whether the words in `from..to` may share a caption. Outside a code name, none starts a paragraph
// or comes 2 seconds or more after the one before. They take at most 7 seconds, unless they're one
// word or code name.
pub spec fn may_share_caption(words: [TimedWord], from: Int, to: Int) -> Bool {
  0 <= from < to <= words.size
    and (every at in from + 1..to {
      words[at].word.gap is :inside_code
        or (words[at].word.gap is :space and words[at].start_ms - words[at - 1].end_ms < 2000)
    })
    and (words[to - 1].end_ms - words[from].start_ms <= 7000
      or every at in from + 1..to { words[at].word.gap is :inside_code })
}

// Returns the best caption that starts with the word at `from`.
pub fn Layout.cut(self, words: [TimedWord], from: Size) -> Cut {
  require from < words.size
  claim from < result.middle <= result.to <= words.size
  claim result.middle == words.size or words[result.middle].word.gap is not :inside_code
  claim result.to == words.size or words[result.to].word.gap is not :inside_code
  claim may_share_caption(words, from, result.to)

  // The first word or code name is always an option, however wide or slow it is.
  var first_end = from + 1
  while not can_break_before(words, first_end) { first_end += 1 }

  var best = Cut { middle: first_end, to: first_end }, best_cost = @cost(words, from, best)
  for last in first_end..words.size {
    to = last + 1
    if must_break_before(words, last)
        or words[last].end_ms - words[from].start_ms > max_speech_ms
        or @width(from, to) > 2 * @limits.line_characters + 1 {
      break
    }

    if not can_break_before(words, to) { continue }
    cut = Cut { middle: @line_end(words, from, to) else continue, to }
    cost = @cost(words, from, cut)
    if cost < best_cost { (best, best_cost) = (cut, cost) }
  }

  best
}

// Returns where the top line of these words should end, or none if they don't fit on two lines.
fn Layout.line_end(self, words: [TimedWord], from: Size, to: Size) -> Size? {
  if @width(from, to) <= @limits.line_characters { return to }

  var best: Size? = none
  for middle in from + 1..to {
    fits = max(@width(from, middle), @width(middle, to)) <= @limits.line_characters
    if not fits or not can_break_before(words, middle) { continue }
    if best is some(other) and @line_cost(from, other, to) <= @line_cost(from, middle, to) {
      continue
    }

    best = middle
  }

  best
}

fn Layout.width(self, from: Size, to: Size) -> Int { @offsets[to] - @offsets[from] - 1 }

fn Layout.line_cost(self, from: Size, middle: Size, to: Size) -> Int {
  if middle == to { return 0 }
  (@seams[middle - 1].cost + (@width(from, middle) - @width(middle, to)).abs()) / 2
}

// The cost of this caption and all those after it.
fn Layout.cost(self, words: [TimedWord], from: Size, cut: Cut) -> Int {
  shown_ms = shown_until(words, cut.to) - words[from].start_ms
  unread = max(@width(from, cut.to) - shown_ms * @limits.characters_per_second / 1000, 0)
  caption_cost
    + @seams[cut.to - 1].cost
    + @line_cost(from, cut.middle, cut.to)
    + unread * unread_character_cost
    + (if shown_ms < brief_caption_ms { brief_caption_cost } else { 0 })
    + @costs[cut.to]
}

// When a caption that ends before the word at `to` should go away.
pub fn shown_until(words: [TimedWord], to: Size) -> Int {
  lingering = words[to - 1].end_ms + linger_ms
  if words.get(to) is some(next) { min(lingering, next.start_ms) } else { lingering }
}

fn can_break_before(words: [TimedWord], at: Size) -> Bool {
  at >= words.size or words[at].word.gap is not :inside_code
}

fn must_break_before(words: [TimedWord], at: Size) -> Bool {
  match words[at].word.gap {
    :paragraph => true
    :space => words[at].start_ms - words[at - 1].end_ms >= long_pause_ms
    :inside_code => false
  }
}

// Returns the seam after each word.
fn seams_of(words: [TimedWord], sentences: [Span]) -> List<Seam> {
  var seams = List.filled(words.size, Seam.sentence)
  for sentence in sentences {
    for at in sentence.from..sentence.to - 1 {
      seams[at] = seam_in_sentence(words[at], words[at + 1])
    }
  }

  seams
}

fn seam_in_sentence(timed: TimedWord, next: TimedWord) -> Seam {
  if timed.word.text.last_bytes(1) is "," | ";" | ":" { return :clause }
  if leans(timed) { return :leaning_word }
  if next.start_ms - timed.end_ms >= short_pause_ms { return :clause }
  if leans(next) { :phrase } else { :word }
}

fn leans(timed: TimedWord) -> Bool { leaning_words.has(unicode.lower(timed.word.text)) }
