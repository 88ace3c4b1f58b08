import ./helpers { spoken }

// Each transcribed word takes half a second, with no silence before the next.
fn times(text: Str, heard: Str) -> List<(Int, Int)> {
  carry_over(script.parse(text), spoken(heard, word_ms: 500, gap_ms: 0))
    .map(it => (it.start_ms, it.end_ms))
}

test "a word takes the time of all that it was heard as" {
  expect times("Use `console.log` aqui.", "use console ponto log … aqui")
    == [(0, 500), (500, 2000), (14_000, 14_500)]
}

test "an unheard word stays with its own sentence" {
  expect times("Terminamos por hoje. Vamos", "terminamos por … vamos")[2] == (1000, 1420)
  expect times("Terminamos. E vamos", "terminamos … vamos")[1] == (12_360, 12_500)
  expect times("E vamos lá já", "… vamos lá")
    == [(11_860, 12_000), (12_000, 12_500), (12_500, 13_000), (13_000, 13_210)]
}

test "unheard words never delay the ones that were heard" {
  expect times("vamos logo agora criar", "vamos criar")
    == [(0, 500), (500, 500), (500, 500), (500, 1000)]
}

test "each transcribed word is answered for once, including those that the script leaves out" {
  timed = carry_over(
    script.parse("vamos criar componentes"),
    spoken("hum hum vamos criar né componentes tá"),
  )
  expect timed.map(it => (it.heard.from, it.heard.to)) == [(0, 3), (3, 5), (5, 7)]
}

type Few = de | para | pra | ne | use | state | usestate

// How long after one transcribed word's end the next one starts.
table Silence | ms: Int {
  overlap     | -100
  no_gap      | 0
  almost_long | 1999
  barely_long | 2000
  typing      | 20_000
}

test "no written word lasts through a long pause, whatever was said" (
  written: List<Few>,
  said: List<(Few, Silence)>,
) {
  var heard = List<HeardWord>(), long_pauses = List<Period>(), now = 0
  for (word, silence) in said {
    heard.push(HeardWord { text: word.name, start_ms: now, end_ms: now + 300 })
    pause = Period { start_ms: now + 300, end_ms: now + 300 + silence.ms }
    if silence is :barely_long | :typing { long_pauses.push(pause) }
    now = pause.end_ms
  }

  for timed in carry_over(script.parse("Olá {written.map(it => it.name).join(" ")}"), heard) {
    expect long_pauses.all(pause => timed.start_ms > pause.start_ms or timed.end_ms < pause.end_ms)
  }
}

// Says which stretch of speech each word is timed in, if all but the words in `dropped` are heard
// and rightly matched. The stretches are ten seconds apart.
fn stretches(text: Str, spoken_in: [Int], dropped: [Bool]) -> List<Int> {
  parsed = script.parse(text)
  words = parsed.words
  var heard = List<HeardWord>(), matches = List<align.Match?>.filled(words.size, none)
  for at, word in words {
    if dropped[at] { continue }
    matches[at] = align.Match { heard: Span { from: heard.size, to: heard.size + 1 }, agrees: true }
    start_ms = 10_000 * spoken_in[at] + 300 * at
    heard.push(HeardWord { text: word.text, start_ms, end_ms: start_ms + 300 })
  }

  times_of(parsed, matches, heard).map(period => (period.start_ms + 4000) / 10_000)
}

test "a sentence keeps to its side of a long pause, whichever of its words weren't heard" {
  text = each(
    "Salve o arquivo. E vamos rodar.",
    "Salve o arquivo\n\nE vamos rodar",
    "Rode `npm start`. `git status` mostra.",
    "`ls . -l` `cd .. x`",
  )

  dropped = List.filled_by(6, _ => each(false, true))
  if not dropped[..3].has(false) or not dropped[3..].has(false) { return }

  spoken_in = [0, 0, 0, 1, 1, 1]
  expect stretches(text, spoken_in, dropped) == spoken_in
}

test "a code name that's said at one go is timed there, whichever of its words weren't heard" {
  text = each("Agora digite `npm run dev` aqui", "Agora digite `git . -v` aqui")
  dropped = List.filled_by(6, _ => each(false, true))
  if not dropped[2..5].has(false) { return }

  expect stretches(text, [0, 0, 1, 1, 1, 2], dropped)[2..5] == [1, 1, 1]
}

test "speech that the script leaves out isn't a long pause, so it parts no unheard words" {
  heard = spoken("salve um dois três quatro cinco vamos", word_ms: 500, gap_ms: 0)
  matches = [0, -1, -1, 6].map(at => if at < 0 {
    none
  } else {
    some(align.Match { heard: Span { from: Size(at), to: Size(at + 1) }, agrees: true })
  })

  expect times_of(script.parse("Salve tudo. E vamos"), matches, heard).map(it => it.start_ms)
    == [0, 500, 920, 3000]
}

fn unsure_words(text: Str, heard: Str) -> Text {
  timed = carry_over(script.parse(text), spoken(heard))
  timed.filter(it => it.is_unsure).map(it => it.word.text[..]).join(" ")
}

test "all the words between two agreeing ones are unsure if a long pause is between those" {
  expect unsure_words("abra React Vue Deno depois", "abra riéqui viu dinu … depois")
    == "React Vue Deno"
  expect unsure_words("abra React depois", "abra riéqui hum é tipo assim … né depois") == "React"
  expect unsure_words("chame `useState` React", "chame … use state riéqui") == ""
}

test "where no word agrees, the transcript's first or last word stands in" {
  expect unsure_words("React mostra", "hum … riéqui mostra") == "React"
  expect unsure_words("React mostra", "… riéqui mostra") == ""
  expect unsure_words("importe React", "importe riéqui … hum") == "React"
  expect unsure_words("React", "riéqui … hum") == "React"
  expect unsure_words("React", "riéqui hum") == ""
}
