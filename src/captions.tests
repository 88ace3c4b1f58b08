import ./helpers { built_captions, spoken }
import ./transcript { HeardWord }

fn captions_of(text: Str, heard: Str, limits: Limits = Limits {}) -> List<Caption> {
  built_captions(text, spoken(heard, word_ms: 400, gap_ms: 0), limits)
}

// The captions of a script that was heard perfectly, with "/" between a caption's lines.
fn laid_out(text: Str, line_characters: limits.LineWidth = 42) -> List<Text> {
  captions_of(text, text, Limits { line_characters }).map(caption => caption.lines().join("/"))
}

test "captions and lines break at sentences and clauses" {
  text = "Hoje a gente vai criar um contador, que guarda o valor no estado. "
    + "Depois vamos mostrar esse valor na tela do navegador."
  expect laid_out(text) == [
    "Hoje a gente vai criar um contador,/que guarda o valor no estado.",
    "Depois vamos mostrar esse valor/na tela do navegador.",
  ]
}

test "a line breaks around a code name, and not inside it" {
  expect laid_out("Agora rode git commit --amend bem aqui", 30)
    == ["Agora rode git commit/--amend bem aqui"]
  expect laid_out("Agora rode `git commit --amend` bem aqui", 30)
    == ["Agora rode/git commit --amend bem aqui"]
}

test "a line doesn't break inside a code name in doubled marks" {
  expect laid_out("Agora rode ``git commit --amend`` bem aqui", 30)
    == ["Agora rode/git commit --amend bem aqui"]
}

test "a code name that's wider than a line gets a caption to itself" {
  expect laid_out("Rode `npm install --save-dev typescript` agora", 16)
    == ["Rode", "npm install --save-dev typescript", "agora"]
}

test "a paragraph starts a caption" { expect laid_out("Um.\n\nDois.") == ["Um.", "Dois."] }

test "a long pause ends a caption, which lingers for a second" {
  captions = captions_of("vamos esperar pronto", "vamos esperar … pronto")
  expect captions.map(it => (it.start_ms, it.end_ms)) == [(0, 1800), (12_800, 14_200)]
  expect captions_of("`npm start`", "npm … start").size == 1
}

test "words that weren't heard can fill enough of a long pause to carry a caption over it" {
  heard = spoken("vamos criar").map(it => {
    if it.text == "criar" { HeardWord { ..it, start_ms: 2600, end_ms: 3000 } } else { it }
  })

  for (text, count) in [("vamos criar", 2), ("vamos logo criar", 1)] {
    expect built_captions(text, heard).size == count
  }
}

test "a caption holds at most seven seconds of speech" {
  text = "é ".repeat(40)
  expect captions_of(text, text).all(caption => caption.top.size + caption.bottom.size <= 17)
}

test "captions whose words take no time follow each other" {
  captions = captions_of("vamos\n\nxx\n\nyy\n\ncriar", "vamos criar")
  expect captions.map(it => (it.start_ms, it.end_ms))
    == [(0, 400), (400, 401), (401, 402), (402, 1800)]
}
