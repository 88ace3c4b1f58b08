// Shows a space as itself, a gap inside a code name as "_", and a new paragraph as "¶".
fn shown(text: Str) -> Text {
  var out = ""
  for word in parse(text).words {
    out.add(match word.gap {
      :space => " "
      :paragraph => "¶"
      :inside_code => "_"
    })

    out.add(word.text)
  }

  out
}

test "words keep their punctuation and accents" {
  expect shown("Olá,  pessoal!\tVamos\nlá.") == "¶Olá, pessoal! Vamos lá."
}

test "a blank line starts a paragraph" {
  expect shown("\u{feff}\r\nUm.\r\n \r\n\r\nDois.\r\n") == "¶Um.¶Dois."
}

test "the words of a code name are tied together, and its marks are dropped" {
  expect shown("Rode (`git commit -m`), `ls` e `a b`/`c d`.")
    == "¶Rode (git_commit_-m), ls e a_b/c_d."
  expect shown("`a` `b`") == "¶a b"
}

test "prose around a code name isn't tied" {
  expect shown("Agora rode `npm run dev` no terminal.") == "¶Agora rode npm_run_dev no terminal."
}

test "marks that stand alone aren't words" {
  expect shown("` a b ` c `` d") == "¶a_b c d"
  expect shown("`a ` ` b`") == "¶a b"
}

test "doubled marks inside a name, or with none to close them, mark nothing" {
  expect shown("`a `` b` c") == "¶a_b c"
  expect shown("disse ``bom dia'' e `a b` ali") == "¶disse bom dia'' e a_b ali"
}

// A code name, how it's shown, and the longest run of backticks that's a part of it.
table Name | spelled: Str       | shown: Str     | inner_mark: Int {
  single   | "ls"               | "ls"           | 0
  several  | "npm run dev"      | "npm_run_dev"  | 0
  template | "tag `a b` + c"    | "tag_a_b_+_c"  | 1
  spaced   | "echo ` date ` -n" | "echo_date_-n" | 1
  doubled  | "x ``y`` z"        | "x_y_z"        | 2
}

type MarkSize = Int where 1 <= it <= 4

data Marked { name: Name, mark: MarkSize, is_padded: Bool, follows_prose: Bool }

test "a name's words are tied together, and no others, however Markdown lets it be marked" (
  names: List<Marked>,
) {
  var text = "Rode", expected = "¶Rode"
  for marked in names {
    mark = "`".repeat(marked.name.inner_mark + marked.mark)
    padding = if marked.is_padded { " " } else { "" }
    prose = if marked.follows_prose { " e depois" } else { "" }
    text.add("{prose} {mark}{padding}{marked.name.spelled}{padding}{mark}")
    expected.add("{prose} {marked.name.shown}")
  }

  expect shown("{text} aqui") == "{expected} aqui"
}

test "an accent adds no width, however it's encoded" {
  expect parse("ação ac\u{327}a\u{303}o").words.map(word => word.width) == [4, 4]
}

test "a faulty script is refused, with the line" {
  expect parse("ok\nuse `git\ncommit` aqui") fails :unclosed_mark(2)
  expect parse("a\u{0}b") fails :control_character(1)
  expect parse(each("", " \n\u{a0}", "``")) fails :no_words
}

test "every kind of whitespace ends a word, so none can break a caption's line" {
  for code in 0..=0x3000 {
    c = Char.of(u32(code)) else continue
    if c.is_space() { expect shown("a{c}b") == "¶a b" }
  }
}

// Each of the first four is one character to a viewer.
table Symbol | spelled: Str {
  letter     | "a"
  accent     | "é"
  combined   | "e\u{301}"
  emoji      | "\u{1f469}\u{200d}\u{1f4bb}"
  space      | " "
  wide_space | "\u{a0}"
  line_end   | "\n"
  crlf       | "\r\n"
  mark       | "`"
}

// Adds a mark to each line that has an odd number of them.
fn with_marks_closed(symbols: [Symbol]) -> List<Symbol> {
  var closed = List<Symbol>()
  for symbol in symbols {
    if symbol is :line_end | :crlf and closed.count(it => it is :mark) % 2 == 1 {
      closed.push(:mark)
    }

    closed.push(symbol)
  }

  closed
}

// The size of the run of marks that starts at `at`, or 0 if none starts there.
fn run_at(symbols: [Symbol], at: Int) -> Int {
  if at > 0 and symbols[at - 1] is :mark { return 0 }
  symbols[at..].find_where(it => it is not :mark) else panic("a line's end comes last")
}

// Whether two symbols are inside one of Markdown's code spans.
fn share_span(symbols: [Symbol], first: Int, second: Int) -> Bool {
  var closed_at = -1
  for open in 0..first {
    if open <= closed_at or run_at(symbols, open) == 0 { continue }
    for close in open + 1..symbols.size {
      if symbols[close] is :line_end | :crlf { break }
      if run_at(symbols, close) == run_at(symbols, open) {
        closed_at = close
        break
      }
    }
  }

  second < closed_at
}

// The model reads one symbol at a time, and shares no library with `parse` or its claims. A word is
// tied to the one before it if a single run of whitespace parts them, within a pair of marks, or if
// all the whitespace between them is within one span.
test "any script is read as a plain model reads it" (drawn: List<Symbol>) {
  symbols = with_marks_closed(drawn + [:letter, :line_end])
  var expected = List<Word>(), is_in_code = false, last_shown = 0, last_space = 0
  var is_line_blank = true, is_after_space = false, next_gap: Gap? = :paragraph
  for at, symbol in symbols {
    is_line_end = symbol is :line_end | :crlf
    if symbol is :mark {
      (is_in_code, is_line_blank, is_after_space) = (not is_in_code, false, false)
    } else if is_line_end or symbol is :space | :wide_space {
      if is_line_end and is_line_blank {
        next_gap = :paragraph
      } else if not is_after_space and next_gap != :paragraph {
        next_gap = if is_in_code and next_gap is none { :inside_code } else { :space }
      }

      (is_line_blank, is_after_space, last_space) = (is_line_blank or is_line_end, true, at)
    } else {
      if next_gap is some(gap) {
        is_tied = share_span(symbols, last_shown, last_space)
        expected.push(Word { text: "", width: 0, gap: if is_tied { :inside_code } else { gap } })
      }

      edit word = expected[expected.size - 1]
      word.text.add(symbol.spelled)
      word.width += 1
      (next_gap, is_line_blank, is_after_space, last_shown) = (none, false, false, at)
    }
  }

  expect parse(symbols.map(it => it.spelled).join("")).words == expected
}

fn sentence_sizes(text: Str) -> List<Int> { parse(text).sentences.map(it => it.size()) }

test "no sentence starts inside a code name" {
  expect sentence_sizes("Rode `find . -name`. Pronto") == [4, 1]
}

test "a sentence ends with its punctuation, even inside quotes" {
  expect sentence_sizes("fim. viu?) “não!” então… console.log mas, depois") == [1, 1, 1, 1, 3]
}

test "a sentence ends at a blank line, and with the script" {
  expect sentence_sizes("um dois\ntrês\n\nquatro cinco") == [3, 2]
}
