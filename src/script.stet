// Reads a corrected script: plain text in which backticks mark code names, and a blank line starts
// a paragraph.
import unicode

// What separates a word from the one before it.
pub type Gap = space | paragraph | inside_code

// `text` is as the teacher wrote it, with its punctuation but without the marks. `width` is the
// number of characters that a viewer sees.
pub data Word { text: Text, width: Size, gap: Gap }

pub type Fault = unclosed_mark(line: Int) | control_character(line: Int) | no_words

pub fn parse(text: Str) -> List<Word> {
  claim if succeeds { result.size > 0 and result[0].gap is :paragraph }

  var words = List<Word>(), gap = Gap.paragraph
  for index, line in text.lines() {
    invariant (if words.is_empty() { gap } else { words[0].gap }) is :paragraph

    if line.chars.any(is_control) { fail Fault.control_character(index + 1) }

    // If a mark could close on a later line, one slip would swap code and prose for the whole rest.
    if line.count("`") % 2 == 1 { fail Fault.unclosed_mark(index + 1) }

    tokens = unicode.words(line)
    if tokens.is_empty() { gap = :paragraph }

    var is_in_code = false
    for token in tokens {
      if token.count("`") % 2 == 1 { is_in_code = not is_in_code }
      shown = token.replace("`", "")
      if shown.is_empty() {
        // A mark that stands alone ends the code name, if one was open.
        if gap is :inside_code { gap = :space }
        continue
      }

      words.push(Word { text: shown, width: Size(unicode.grapheme_count(shown)), gap })
      gap = if is_in_code { :inside_code } else { :space }
    }
  }

  if words.is_empty() { fail Fault.no_words }

  words
}

fn is_control(c: Char) -> Bool {
  c is '\u{0}'..='\u{1f}' | '\u{7f}'..='\u{9f}' and not c.is_space()
}

const closers = ascii_set("\"')]")

pub fn Word.ends_sentence(self) -> Bool {
  text = @text.trim_chars(closers).trim_suffix("”")
  text.last_bytes(1) is "." | "!" | "?" or text.ends_with("…")
}
