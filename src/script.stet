// Reads a corrected script: plain text in which backticks mark code names, and a blank line starts
// a paragraph.
import unicode
import ./code_spans
import ./spans { Span }

// What separates a word from the one before it.
pub type Gap = space | paragraph | inside_code

// `text` is as the teacher wrote it, with its punctuation but without the marks. `width` is the
// number of characters that a viewer sees.
pub data Word { text: Text, width: Size, gap: Gap }

// `sentences` has every word once, in order. It's kept beside the words because a Word is saved in
// each draft. With a new field there, no saved draft would match the one that's built again, so a
// correction to any of them would get `draft_outdated`.
pub data Script { words: List<Word>, sentences: List<Span> }

pub fn Script.sentence_of(self, word: Size) -> Span {
  @sentences[@sentences.partition_point(sentence => sentence.to <= word)]
}

pub type Fault = unclosed_mark(line: Int) | control_character(line: Int) | no_words

// What a script says, for the claims. A token is what stands between whitespace, with its marks.
pub spec data Written { text: List<u8>, gap: Gap }

pub spec fn unmarked(token: Str) -> [u8] { token.bytes.replace("`", "") }

pub spec fn is_inside_marks(earlier: [Str]) -> Bool {
  earlier.sum(token => token.bytes.count_occurrences("`")) % 2 == 1
}

// Every token is a word, unless it's only marks. A word is tied to one that's directly before it if
// the space between them is inside a pair of marks. It's also tied if `continues` says so.
spec fn written_on_line(tokens: [Str], continues: [Bool], first_gap: Gap) -> [Written] {
  token = tokens.last() else return []
  earlier = tokens[..tokens.size - 1]
  before = written_on_line(earlier, continues, first_gap)
  if unmarked(token).size == 0 { return before }

  later_gap = if continues.get(earlier.size) == true { Gap.inside_code } else { gap_after(earlier) }
  before
    + [Written { text: unmarked(token), gap: if before.size == 0 { first_gap } else { later_gap } }]
}

pub spec fn gap_after(tokens: [Str]) -> Gap {
  ends_with_word = tokens.last() is some(token) and unmarked(token).size > 0
  if ends_with_word and is_inside_marks(tokens) { :inside_code } else { :space }
}

// The ties that doubled marks add. A line without any has just the ties of its single marks.
spec fn doubled_ties(tokens: [Str]) -> [Bool] {
  if code_spans.has_doubled_marks(tokens) { code_spans.continued_by(tokens) } else { [] }
}

// A word starts a paragraph if it's the first, or the first since a blank line.
spec fn gap_after_lines(lines: [Str]) -> Gap {
  claim result is not :inside_code

  line = lines.last() else return :paragraph
  tokens = unicode.words(line)
  if tokens.size == 0 { return :paragraph }
  if any token in tokens { unmarked(token).size > 0 } { return :space }
  gap_after_lines(lines[..lines.size - 1])
}

pub spec fn written_in(lines: [Str]) -> [Written] {
  line = lines.last() else return []
  earlier = lines[..lines.size - 1]
  tokens = unicode.words(line)
  written_in(earlier) + written_on_line(tokens, doubled_ties(tokens), gap_after_lines(earlier))
}

pub spec fn as_written(words: [Word]) -> [Written] {
  words.map(word => Written { text: word.text.bytes, gap: word.gap })
}

spec fn is_valid_line(line: Str) -> Bool {
  not line.chars.any(is_control) and not is_inside_marks(unicode.words(line))
}

pub spec fn is_valid(lines: [Str]) -> Bool {
  written_in(lines).size > 0 and every line in lines { is_valid_line(line) }
}

pub fn parse(text: Str) -> Script {
  claim succeeds == is_valid(text.lines())
  claim if succeeds { result.words.size > 0 and result.words[0].gap is :paragraph }
  claim if succeeds { as_written(result.words) == written_in(text.lines()) }
  claim if succeeds {
    every word in result.words { word.width == unicode.grapheme_count(word.text) }
  }

  var words = List<Word>(), have_stops = List<Bool>(), gap = Gap.paragraph
  lines = text.lines()
  for index, line in lines {
    invariant (if words.is_empty() { gap } else { words[0].gap }) is :paragraph
    invariant gap == gap_after_lines(lines[..index])

    // The prover can find these two by itself, but only after a long search.
    invariant as_written(words) == written_in(lines[..index])
    invariant every earlier in lines[..index] { is_valid_line(earlier) }

    if line.chars.any(is_control) { fail Fault.control_character(index + 1) }

    tokens = unicode.words(line)
    parsed = parse_line(tokens, gap) else fail Fault.unclosed_mark(index + 1)
    if tokens.is_empty() { gap = :paragraph }
    if not parsed.words.is_empty() { gap = :space }
    words.append(take parsed.words)
    have_stops.extend(parsed.have_stops)
  }

  if words.is_empty() { fail Fault.no_words }

  sentences = find_sentences(words, have_stops)
  Script { words, sentences }
}

// `have_stops` says for each word whether it `has_stop`, which takes its marks to tell.
data Line { words: List<Word>, have_stops: List<Bool> }

// Returns none if a mark is left open. If it could close on a later line, one slip would swap code
// and prose for the whole rest.
fn parse_line(tokens: [Str], first_gap: Gap) -> Line? {
  require first_gap is not :inside_code
  proved require every token in tokens { not token.is_empty() }
  claim (result is none) == is_inside_marks(tokens)
  claim if result is some(Line { words, .. }) {
    as_written(words) == written_on_line(tokens, doubled_ties(tokens), first_gap)
      and (words.size > 0) == (any token in tokens { unmarked(token).size > 0 })
      and (words.is_empty() or words[0].gap == first_gap)
      and every word in words { word.width == unicode.grapheme_count(word.text) }
  }

  continues = code_spans.continued_by(tokens)
  var words = List<Word>(), have_stops = List<Bool>(), gap = first_gap, is_in_code = false
  for at, token in tokens {
    invariant is_in_code == is_inside_marks(tokens[..at])
    invariant gap == if words.is_empty() { first_gap } else { gap_after(tokens[..at]) }
    invariant as_written(words) == written_on_line(tokens[..at], doubled_ties(tokens), first_gap)

    if token.count("`") % 2 == 1 { is_in_code = not is_in_code }
    shown = token.replace("`", "")
    if shown.is_empty() {
      // A mark that stands alone ends the code name, if one was open.
      if gap is :inside_code { gap = :space }
      continue
    }

    if continues[at] and not words.is_empty() { gap = :inside_code }
    words.push(Word { text: shown, width: Size(unicode.grapheme_count(shown)), gap })
    have_stops.push(has_stop(token, is_in_code: continues.get(at + 1) == true))
    gap = if is_in_code { :inside_code } else { :space }
  }

  if is_in_code { none } else { Line { words, have_stops } }
}

fn is_control(c: Char) -> Bool {
  c is '\u{0}'..='\u{1f}' | '\u{7f}'..='\u{9f}' and not c.is_space()
}

// A sentence ends at a blank line, or with a stop. None ends inside a code name, such as
// `find . -name`.
fn find_sentences(words: [Word], have_stops: [Bool]) -> List<Span> {
  var sentences = List<Span>(), from = 0
  for to in 1..=words.size {
    is_end = match words.get(to)?.gap {
      none | some(:paragraph) => true
      some(:space) => have_stops[to - 1]
      some(:inside_code) => false
    }

    if is_end {
      sentences.push(Span { from, to })
      from = to
    }
  }

  sentences
}

// Whether a token ends with a period or the like, apart from any closers. Those come in two layers:
// the ones after a code name's last backtick, and then the name's own.
fn has_stop(token: Str, is_in_code: Bool) -> Bool {
  unclosed = if is_in_code { token } else { unicode.split_suffix_where(token, is_closer).0 }
  (text, _) = unicode.split_suffix_where(unclosed, c => c == '`' or is_closer_in_code(c))
  text.last_bytes(1) is "." | "!" | "?" or text.ends_with("…")
}

// Opening quotes count too, since a quote that opens in one language closes in another.
fn is_closer(c: Char) -> Bool {
  is_closer_in_code(c)
    or c is '>' | '*' | '_'
    or unicode.category(c) is :close_punctuation | :final_punctuation | :initial_punctuation
}

// Inside a code name, other closers are likelier to be code, as in `java.util.*` or `{...}`.
fn is_closer_in_code(c: Char) -> Bool { c is '"' | '\'' | '”' | ')' | ']' }
