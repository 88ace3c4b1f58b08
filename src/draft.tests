import unicode
import ./captions { Cue }
import ./helpers { cue, react_heard, react_script, spoken }
import ./passages { Flags }

// The captions of a draft with the default limits, as in "0-2000 top line/bottom line". One that's
// in a passage ends with that passage's flags.
fn shown(text: Str, heard: [HeardWord]) -> List<Text> {
  Draft { captions: cut, flagged, .. } = build(text, heard, Limits {})
  var lines = cut.map(it => "{it.start_ms}-{it.end_ms} {it.lines().join("/")}")
  for Flagged { passage, .. } in flagged {
    for at in passage.from..passage.to { lines[at].add(flag_names(passage.flags)) }
  }

  lines
}

fn flag_names(flags: Flags) -> Text {
  Flags { low_agreement, too_fast, long_line, unsure_timing } = flags
  var names = ""
  if low_agreement { names.add(" (low_agreement)") }
  if too_fast { names.add(" (too_fast)") }
  if long_line { names.add(" (long_line)") }
  if unsure_timing { names.add(" (unsure_timing)") }
  names
}

// Reads a transcript such as "bom 0-400, dia 400-900", whose times are in milliseconds.
fn transcribed(text: Str) -> List<HeardWord> {
  text.split(',').map(entry => {
    [word, start, end] = entry.replace("-", " ").words().list() else panic("a word and two times")
    HeardWord {
      text: word,
      start_ms: start.to_int() else panic("a number"),
      end_ms: end.to_int() else panic("a number"),
    }
  })
}

test "an id changes with what the teacher would see, and with nothing else" {
  heard = spoken("bom dia … baixa os pacotes … até mais")
  first = build("Bom dia. Instale tudo. Até mais.", heard, Limits {})
  expect first.flagged.size == 1
  expect build("Bom dia.\nInstale  tudo. Até mais.", heard, Limits {}).id == first.id

  elsewhere = build("Bom dia! Instale tudo. Até mais.", heard, Limits {})
  expect elsewhere.id != first.id and elsewhere.flagged[0].id == first.flagged[0].id

  inside = build("Bom dia. Instale tudo! Até mais.", heard, Limits {})
  expect inside.id != first.id and inside.flagged[0].id != first.flagged[0].id

  reheard = build(first.script, spoken("bom dia … baixa as pacotes … até mais"), Limits {})
  expect reheard.captions == first.captions
  expect reheard.id != first.id and reheard.flagged[0].id != first.flagged[0].id
}

test "a passage whose timing becomes unsure gets a new id" {
  [sure, unsure] = [1949, 1950].map(delay_ms => {
    build(
      "Instale tudo.\n\nAté mais.",
      spoken("baixa os pacotes … até mais", delay_ms: delay_ms),
      Limits {},
    )
  }) else panic("two drafts")

  expect sure.captions[0] == unsure.captions[0]
  expect sure.flagged[0].id != unsure.flagged[0].id
}

// Reviews and acceptances are saved by these ids, so a release that changed them would drop those.
test "ids are the ones that earlier releases saved" {
  text = "Instale tudo.\n\nBom dia.\n\n`npm install eslint`\n\nBom dia.\n\nConfigurações."
  heard = spoken(
    "baixa os pacotes bom dia npm install eslint bom dia configurações",
    word_ms: 600,
    gap_ms: 0,
  )
  draft = build(text, heard, Limits { line_characters: 17, characters_per_second: 8 })
  expect draft.flagged.map(it => (it.passage.flags, it.id)) == [
    (Flags { low_agreement: true }, "08906490f8ed0f61f842bbb124b4723d"),
    (Flags { too_fast: true, long_line: true }, "bdfeeec129d139a945d228287088403f"),
    (Flags { too_fast: true }, "afe73ccc72739eff36969a7696d296bb"),
  ]

  expect draft.id == "eefac55ec91dd5e2cdda8238b0c6650a"
}

test "passages with unsure timing have the ids that earlier releases saved too" {
  draft = build(react_script, spoken(react_heard), Limits {})
  expect draft.id == "735e3a4446cb1b5998475962972d4cb2"
  expect draft.flagged.map(it => (it.passage.flags.unsure_timing, it.id))
    == [(true, "c17255237d2ebde84e935b589e071057"), (true, "76463a308d95d9e5d7c534549c6eade1")]
}

test "a corrected caption is only flagged if it's too fast or has a long line" {
  draft = build(react_script, spoken(react_heard), Limits {})
  expect draft.flagged[1].passage.flags == Flags { low_agreement: true, unsure_timing: true }

  replaced = captions.cues_of(draft.captions[3..])
  [timed, rushed] = [45_750, 44_100].map(end_ms => {
    wanted = Correction { replaced, captions: [cue(44_000, end_ms, "Pronto, subiu.")] }
    build(react_script, spoken(react_heard), Limits {}, [wanted])
  }) else panic("two drafts")

  expect timed.flagged == draft.flagged[..1] and timed.id != draft.id
  expect rushed.flagged[0] == draft.flagged[0]
  expect rushed.flagged[1].passage
    == Passage { from: 3, to: 4, flags: Flags { too_fast: true }, heard: "tá bom" }
}

test "a script has at most 50,000 words" {
  expect build("a ".repeat(50_001), spoken("a"), Limits {}) fails TooManyWords {}
}

test "a filler before a long pause doesn't bring the next code name forward" {
  heard = "vamos 0-400, esperar 400-1000, né 1000-1200, use 21000-21300, state 21300-21800, "
    + "guarda 21800-22300, o 22300-22400, valor 22400-23000"
  expect shown("Vamos esperar. `useState` guarda o valor.", transcribed(heard))
    == ["0-2000 Vamos esperar.", "21000-24000 useState guarda o valor."]
}

test "a filler after a long pause doesn't keep the last code name on screen" {
  heard = "agora 0-400, chame 400-800, o 800-900, use 900-1200, state 1200-1700, "
    + "é 21000-21200, terminou 21200-21800, sem 21800-22000, erros 22000-22600"
  expect shown("Agora chame o `useState`. Terminou sem erros.", transcribed(heard))
    == ["0-2700 Agora chame o useState.", "21200-23600 Terminou sem erros."]
}

test "a filler before a long pause doesn't bring an ordinary word forward" {
  heard = "vamos 0-400, esperar 400-1000, tá 1000-1200, pra 21000-21300, terminar 21300-21800, "
    + "salve 21800-22300"
  expect shown("Vamos esperar. Para terminar, salve.", transcribed(heard))
    == ["0-2000 Vamos esperar.", "21000-23300 Para terminar, salve."]
}

test "a pause of exactly two seconds is long" {
  heard = "vamos 0-400, esperar 400-1000, né 1000-1200, use 3200-3500, state 3500-4000, "
    + "guarda 4000-4500, o 4500-4600, valor 4600-5200"
  expect shown("Vamos esperar. `useState` guarda o valor.", transcribed(heard))
    == ["0-2000 Vamos esperar.", "3200-6200 useState guarda o valor."]
}

test "a word may span a pause of just under two seconds" {
  heard = "vou 0-300, digitar 300-900, use 900-1500, state 3499-4200, aqui 4200-4600"
  expect shown("Vou digitar `useState` aqui.", transcribed(heard))
    == ["0-5600 Vou digitar useState aqui."]
}

test "a word with a long pause in its middle is shown on one side of it" {
  heard = "vou 0-300, digitar 300-900, use 900-1500, state 21000-21700, aqui 21700-22100"
  cut = build("Vou digitar `useState` aqui.", transcribed(heard), Limits {}).captions
  expect cut.flat_map(it => it.lines()).join(" ") == "Vou digitar useState aqui."
  expect cut.all(it => it.end_ms <= 2500 or it.start_ms >= 21_000)
}

test "a code name of several words may span a long pause" {
  heard = "vou 0-300, digitar 300-900, npm 900-1500, run 5000-5300, dev 5300-5700, aqui 5700-6100"
  expect shown("Vou digitar `npm run dev` aqui.", transcribed(heard))
    == ["0-7100 Vou digitar npm run dev aqui."]
}

test "a misheard word stays with its sentence, though a filler across the pause is more like it" {
  heard = "agora 0-400, salve 400-800, tudo 800-1200, então 1200-1600, riéqui 21000-21500, "
    + "mostra 21500-22000, o 22000-22100, valor 22100-22600"
  expect shown("Agora salve tudo. React mostra o valor.", transcribed(heard))
    == ["0-2200 Agora salve tudo.", "21000-23600 React mostra o valor. (unsure_timing)"]
}

test "a filler doesn't take the place of a sentence's first word that was heard exactly" {
  heard = "agora 0-400, salve 400-800, tudo 800-1200, tá 1200-1400, a 21000-21100, "
    + "própis 21100-21700, guarda 21700-22200, o 22200-22300, valor 22300-22800"
  expect shown("Agora salve tudo. A `props` guarda o valor.", transcribed(heard))
    == ["0-2200 Agora salve tudo.", "21000-23800 A props guarda o valor."]
}

test "words that weren't heard around a long pause stay with their own sentences" {
  heard = "agora 0-400, salve 400-800, o 800-900, arquivo 900-1600, vamos 21600-22000, "
    + "rodar 22000-22400, o 22400-22500, teste 22500-23000"
  expect shown("Agora salve o arquivo todo. E vamos rodar o teste.", transcribed(heard)) == [
    "0-3020 Agora salve o arquivo todo. (unsure_timing)",
    "21460-24000 E vamos rodar o teste. (unsure_timing)",
  ]
}

test "a word that wasn't heard doesn't stretch its code name across a long pause" {
  heard = "agora 0-400, digite 400-1000, run 21000-21400, dev 21400-21800, aqui 21800-22200"
  expect shown("Agora digite `npm run dev` aqui.", transcribed(heard))
    == ["0-2000 Agora digite", "20720-23200 npm run dev aqui. (unsure_timing)"]
}

table Term | written: Str    | heard: Str {
  exact    | "componente"    | "componente"
  clipped  | "para"          | "pra"
  split    | "`useState`"    | "use state"
  mangled  | "`useEffect`"   | "iuse efect"
  dotted   | "`console.log`" | "console ponto log"
}

table Filler | heard: Str {
  absent     | ""
  short      | "é"
  usual      | "né"
  similar    | "tá"
  double     | "hum então"
}

// Speaks a sentence that ends with `last`, and after a long pause one that starts as given.
fn check_sides(last: Term, next_written: Str, next_heard: Str) {
  before = spoken("agora chame {last.heard} {each(Filler.all).heard}", word_ms: 400, gap_ms: 0)
  paused_ms = before[before.size - 1].end_ms
  resumed_ms = paused_ms + each(2000, 20_000)
  after = spoken("{each(Filler.all).heard} {next_heard} guarda isso", word_ms: 400, gap_ms: 0)
    .map(word => {
      HeardWord { ..word, start_ms: resumed_ms + word.start_ms, end_ms: resumed_ms + word.end_ms }
    })

  (opening, closing) = ("Agora chame {last.written}.", "{next_written} guarda isso.")
  [first, second] =
    build("{opening} {closing}", before + after, Limits {}).captions else panic("not two captions")
  expect first.lines() == [opening.replace("`", "")] and first.end_ms <= paused_ms + 1000
  expect second.lines() == [closing.replace("`", "")] and second.start_ms >= resumed_ms
}

test "captions keep to their own side of a long pause, whatever fillers are beside it" {
  next = each(Term.all)
  check_sides(each(Term.all), next.written, next.heard)
}

test "a sentence that starts with a misheard word, or one like a filler, starts after the pause" {
  (written, heard) = each(("React", "riéqui"), ("`key`", "qui"), ("Então", "então"), ("É", "é"))
  check_sides(each(Term.all), written, heard)
}

test "a first word that was heard exactly starts after the pause, however the second was heard" {
  first = each("O", "A", "É", "Na", "Então")
  (written, heard) = each(
    ("componente", "componente"),
    ("React", "riéqui"),
    ("`props`", "própis"),
    ("`array`", "a rei"),
    ("`useEffect`", "iuse efect"),
    ("`onClick`", "um clique"),
    ("`console.log`", "console ponto log"),
  )

  check_sides(:exact, "{first} {written}", "{first} {heard}")
}

test "a sentence that's started again is timed by its last take" {
  text = "Agora vamos criar o componente de botão."
  (abandoned, start_ms) = each(
    ("agora vamos criar o componente de não pera …", 15_200),
    ("agora vamos …", 12_800),
    ("agora vamos criar o não pera", 2400),
  )

  expect shown(text, spoken("{abandoned} agora vamos criar o componente de botão"))
    == ["{start_ms}-{start_ms + 3750} {text}"]
}

test "an opening that the script has twice is shown twice" {
  heard = "agora vamos … agora vamos criar o componente de botão"
  expect shown("Agora vamos. Agora vamos criar o componente de botão.", spoken(heard))
    == ["0-1750 Agora vamos.", "12800-16550 Agora vamos criar o componente de botão."]
}

test "a restart is followed after a sentence in quotes, bold or italics" {
  quoted =
    each("“Tudo certo.”", "‘Tudo certo.’", "«Tudo certo.»", "**Tudo certo.**", "_Tudo certo._")
  heard = "aparece tudo certo vamos rodar … vamos rodar o teste agora"
  expect shown("Aparece {quoted} Vamos rodar o teste agora.", spoken(heard))
    == ["0-2150 Aparece {quoted}", "14000-16950 Vamos rodar o teste agora."]
}

test "a code name's own star doesn't end a sentence" {
  heard = "abra o modelo java util traz todas … java util traz todas as classes"
  expect shown("Abra o modelo. `java.util.*` traz todas as classes.", spoken(heard))
    == ["0-2150 Abra o modelo.", "14800-18150 java.util.* traz todas as classes."]
}

test "a sentence that was said once doesn't move into the next one's abandoned take" {
  text = "Agora salve o arquivo e abra o terminal. Rode o teste. Se falhar, rode o teste de novo."
  heard = "agora salve o arquivo e abra o terminal rode o teste … se falhar rode o teste "
    + "se falhar rode o teste de novo"
  expect shown(text, spoken(heard)) == [
    "0-5350 Agora salve o arquivo e abra o terminal./Rode o teste.",
    "18400-22150 Se falhar, rode o teste de novo.",
  ]
}

test "a passage that's said again is timed by its last take, with its one-word sentence" {
  text = "Abra o terminal e entre na pasta do projeto. Depois instale todas as dependências com "
    + "calma. Pronto. Agora vamos rodar o servidor."
  once = text.replace(".", "").lower_ascii()
  expect shown(text, spoken("{once} … {once}")) == [
    "20800-24400 Abra o terminal e entre/na pasta do projeto. (low_agreement)",
    "24400-27200 Depois instale todas/as dependências com calma.",
    "27200-30550 Pronto. Agora vamos rodar o servidor.",
  ]
  expect shown("Abra o modelo. Pronto.", spoken("abra o modelo pronto … abra o modelo pronto"))
    == ["13600-16150 Abra o modelo. Pronto."]
}

test "a sentence that was never spoken doesn't take the time of one that opens alike" {
  text = "Esse aqui é o `Header` de novo. Esse aqui é o `useState` de novo. "
    + "Esse aqui é o teste de novo."
  heard = "esse aqui é o use state de novo … esse aqui é o teste de novo"
  expect shown(text, spoken(heard)) == [
    "0-4150 Esse aqui é o Header de novo./Esse aqui é o useState de novo.",
    "15200-18950 Esse aqui é o teste de novo.",
  ]
}

test "a sentence that was never spoken leaves the time of one that differs in its last word" {
  text = "Agora a gente importa o `Header`. Agora a gente importa o `useState`. "
    + "Agora a gente importa o `Footer`."
  heard = "agora a gente importa o use state … agora a gente importa o footer"
  expect shown(text, spoken(heard)) == [
    "0-3750 Agora a gente importa o Header./Agora a gente importa o useState. (too_fast)",
    "14800-18150 Agora a gente importa o Footer.",
  ]
}

test "a lesson follows a skipped sentence, a repeated passage and an abandoned take together" {
  text = "Agora a gente importa o `Header`. Agora a gente importa o `useState`. "
    + "Aparece «Tudo certo.» Abra o modelo. Pronto. Rode o teste. Se falhar, rode o teste de novo."
  heard = spoken(
    "agora a gente importa o use state … aparece tudo certo abra o modelo pronto … "
      + "abra o modelo pronto … rode o teste … se falhar rode o teste se falhar rode o teste de novo"
  )

  expect build(text, heard, Limits {}).flagged.size == 2
  expect shown(text, heard) == [
    "0-3750 Agora a gente importa o Header./Agora a gente importa o useState. (too_fast)",
    "14800-16950 Aparece «Tudo certo.»",
    "29600-32150 Abra o modelo. Pronto.",
    "43200-45350 Rode o teste. (low_agreement)",
    "58400-62150 Se falhar, rode o teste de novo.",
  ]
}

// When each word is timed, if the second sentence is started again after `ending`.
fn times_after(ending: Str) -> List<Int> {
  heard = spoken("aparece tudo certo vamos rodar … vamos rodar o teste agora")
  timing.carry_over(script.parse("Aparece tudo {ending} Vamos rodar o teste agora."), heard)
    .map(it => it.start_ms)
}

const closers: List<Char> = "\"'”’»›“‘«)]}>）」』⟩*_".char_list()

test "a sentence ends, or goes on, in the same way whichever closers follow its last mark" (
  drawn: List<u8>,
) {
  last = each("certo.", "certo!", "certo?", "certo…", "certo,", "certo", "`certo`.", "`certo.*`")
  closing = drawn.map(at => "{closers[Int(at) % closers.size]}").join("")
  expect times_after("{last}{closing}") == times_after(last)
}

test "a star, an underscore or a brace in a code name closes no sentence, however it's marked" {
  name = each("certo.*", "certo._", "\{certo...}", "certo<?>")
  (mark, padding) = (each("`", "``"), each("", " "))
  expect times_after("{mark}{padding}{name}{padding}{mark}") == times_after("`certo`")
}

// These limits flag as little as any can.
const lax = Limits { line_characters: 120, characters_per_second: 100, agreement_percent: 0 }

type Event = heard | misheard | unheard | filler | full_stop | long_pause

type Events = List<Event> where it.size <= 20

test "a word that isn't flagged is timed between the same long pauses as it was spoken" (
  events: Events,
) {
  var text = "Olá", said = "olá", pauses = 0, pauses_before: List<Int> = [0]
  for at, event in events + [:heard] {
    word = "{Char(u8('a' + at))}".repeat(6)
    if event is :heard | :misheard | :unheard {
      text.add(" {word}")
      pauses_before.push(pauses)
    }

    match event {
      :heard => said.add(" {word}")
      :misheard => said.add(" {word[..2]}xyz")
      :unheard => {}
      :filler => said.add(" né")
      :full_stop => text.add(".")
      :long_pause => {
        said.add(" …")
        pauses += 1
      }
    }
  }

  heard = spoken(said, delay_ms: 100_000)
  (draft, timed) = (build(text, heard, lax), timing.carry_over(script.parse(text), heard))
  var from = 0
  for at, caption in draft.captions {
    to = from + caption.top.size + caption.bottom.size
    if not draft.flagged.any(it => it.passage.from <= at < it.passage.to) {
      expect timed[from..to].map(it => it.start_ms / 100_000) == pauses_before[from..to]
    }

    from = to
  }
}

// The rest checks the spec's promises on the WebVTT file, as a player would read it.

table Piece | written: Str                          | heard: Str {
  article   | "o"                                   | "o"
  noun      | "func\u{327}a\u{303}o,"               | "função"
  ending    | "pronto."                             | "pronto"
  paragraph | "\n\nAgora"                           | "agora"
  hook      | "`useState`"                          | "iuse esteite"
  command   | "(`git commit -m`)"                   | "guite comite menos eme"
  markup    | "`<a> --> &lt;`"                      | "link"
  long_code | "`npm install --save-dev typescript`" | "npm install"
  unspoken  | "acrescentado"                        | ""
  left_out  | ""                                    | "né tipo assim"
}

// How long each transcribed word takes, and how long after its start the next one starts.
table Pace    | word_ms: Int | step_ms: Int {
  usual       | 300          | 350
  rushed      | 60           | 60
  instant     | 0            | 0
  overlapping | 5000         | 100
  pausing     | 300          | 9000
}

fn read_time(text: Str) -> Int {
  [hours, minutes, ms] = text.replace(".", "")
      .split(':')
      .map(it => it.to_int() else panic("a number"))
    else panic("a time has three parts")
  hours * 3_600_000 + minutes * 60_000 + ms
}

fn read_cues(file: Str) -> List<Cue> {
  file.split_text("\n\n").list()[1..].map(block => {
    lines = block.lines()
    (start, end) = lines[0].cut_text(" --> ")
    Cue {
      start_ms: read_time(start),
      end_ms: read_time(end else panic("a cue has an end")),
      lines: lines[1..].map(
        it => it.replace("&lt;", "<").replace("&gt;", ">").replace("&amp;", "&")
      ),
    }
  })
}

test "the file keeps the spec's promises, whatever the timings" (
  steps: List<(Piece, Pace)>,
  limits: Limits,
) {
  var text = "Olá"
  var now = 0
  var heard: List<HeardWord> = [HeardWord { text: "olá", start_ms: 0, end_ms: 0 }]
  for (piece, pace) in steps {
    text.add(" {piece.written}")
    for word in piece.heard.words() {
      heard.push(HeardWord { text: word, start_ms: now, end_ms: now + pace.word_ms })
      now += pace.step_ms
    }
  }

  draft = build(text, heard, limits)
  cues = read_cues(webvtt.write(draft.captions))
  lines = cues.flat_map(cue => cue.lines)
  expect lines.join(" ") == text.replace("`", "").words().list().join(" ")

  for name in ["git commit -m", "<a> --> &lt;", "npm install --save-dev typescript"] {
    expect lines.sum(line => line.count(name)) == text.count(name)
  }

  timed = timing.carry_over(script.parse(text), heard)
  var first_word = 0
  for at, cue in cues {
    // Each earlier caption can hold this one up by a millisecond, and no more.
    expect 0 <= cue.start_ms - timed[first_word].start_ms <= at
    first_word += cue.lines.sum(line => line.words().count())

    expect cue.start_ms < cue.end_ms and 1 <= cue.lines.size <= 2
    if at > 0 { expect cues[at - 1].end_ms <= cue.start_ms }

    flags = draft.flagged.first_where(it => it.passage.from <= at < it.passage.to)?.passage.flags
      else Flags {}
    characters = unicode.grapheme_count(cue.lines.join(" "))
    if characters * 1000 > limits.characters_per_second * (cue.end_ms - cue.start_ms) {
      expect flags.too_fast
    }

    for line in cue.lines {
      if unicode.grapheme_count(line) > limits.line_characters {
        expect flags.long_line and line == "npm install --save-dev typescript"
      }
    }
  }
}
