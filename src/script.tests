// Shows a space as itself, a gap inside a code name as "_", and a new paragraph as "¶".
fn shown(text: Str) -> Text {
  var out = ""
  for word in parse(text) {
    out.add(match word.gap {
      :space => " "
      :paragraph => "¶"
      :inside_code => "_"
    })

    out.add(word.text)
  }

  out
}

test "words keep their punctuation and accents" {
  expect shown("Olá,  pessoal!\tVamos\nlá.") == "¶Olá, pessoal! Vamos lá."
}

test "a blank line starts a paragraph" {
  expect shown("\u{feff}\r\nUm.\r\n \r\n\r\nDois.\r\n") == "¶Um.¶Dois."
}

test "the words of a code name are tied together, and its marks are dropped" {
  expect shown("Rode (`git commit -m`), `ls` e `a b`/`c d`.")
    == "¶Rode (git_commit_-m), ls e a_b/c_d."
  expect shown("`a` `b`") == "¶a b"
}

test "marks that stand alone aren't words" {
  expect shown("` a b ` c `` d") == "¶a_b c d"
  expect shown("`a ` ` b`") == "¶a b"
}

test "an accent adds no width, however it's encoded" {
  expect parse("ação ac\u{327}a\u{303}o").map(word => word.width) == [4, 4]
}

test "a faulty script is refused, with the line" {
  expect parse("ok\nuse `git\ncommit` aqui") fails :unclosed_mark(2)
  expect parse("a\u{0}b") fails :control_character(1)
  expect parse(each("", " \n\u{a0}", "``")) fails :no_words
}

type Symbol = letter | accent | space | wide_space | line_end | mark

table spelled(symbol: Symbol) -> Str {
  :letter     => "a"
  :accent     => "é"
  :space      => " "
  :wide_space => "\u{a0}"
  :line_end   => "\n"
  :mark       => "`"
}

// The model reads one symbol at a time, and notes whether each word's gap lies within one pair of
// marks.
test "any script is read as a plain model reads it" (symbols: List<Symbol>) {
  var expected = List<(Text, Bool)>(), marks = 0, marks_at_last_letter = 0, is_in_word = false
  var text = ""
  for symbol in symbols + [:letter, :line_end] {
    if symbol is :line_end and marks % 2 == 1 {
      text.add("`")
      marks += 1
    }

    text.add(spelled(symbol))
    match symbol {
      :mark => marks += 1
      :space | :wide_space | :line_end => is_in_word = false
      :letter | :accent => {
        if not is_in_word {
          expected.push(("", marks % 2 == 1 and marks == marks_at_last_letter))
        }

        expected[expected.size - 1].0.add(spelled(symbol))
        is_in_word = true
        marks_at_last_letter = marks
      }
    }
  }

  words = parse(text)
  expect words.map(word => word.text) == expected.map(((word, _)) => word)
  for at, (_, is_tied) in expected {
    if is_tied { expect words[at].gap is :inside_code }
  }
}

test "a sentence ends with its punctuation, even inside quotes" {
  words = parse("fim. viu?) “não!” então… console.log mas,")
  expect words.map(word => word.ends_sentence()) == [true, true, true, true, false, false]
}
