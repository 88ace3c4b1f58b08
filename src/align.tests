import random
import ./helpers { spoken }

// Unlike `script.parse`, this takes a text that has no words.
fn written(text: Str) -> Script {
  if text.is_empty() { Script { words: [], sentences: [] } } else { script.parse(text) }
}

// Shows what each word of the script was heard as, with "?" after a pair that doesn't agree.
fn aligned(script: Str, heard: Str) -> Text {
  transcribed = spoken(heard)
  heard_words = transcribed.map(it => it.text)
  shown = match_words(written(script), transcribed).map(found => match found {
    none => "-"
    some(it) => heard_words[it.heard.from..it.heard.to].join("+") + if it.agrees { "" } else { "?" }
  })

  shown.join(" ")
}

// Where each word's match starts, or -1 if it has none.
fn positions(text: Str, heard: Str) -> List<Int> {
  match_words(script.parse(text), spoken(heard)).map(found => found?.heard.from else -1)
}

// A lesson that's put together as it's spoken, so it knows where each written word was really said.
type Recording { text: Text = "", heard: Text = "", truth: List<Span?> = [] }

// Adds speech that the script leaves out.
fn Recording.say(edit self, speech: Str) { @heard.add(" {speech.replace("+", " ")}") }

// Adds a part of the script, and its last take, which has "+" between the parts of a word.
fn Recording.read(edit self, text: Str, speech: Str) {
  @text.add(" {text}")
  for word in speech.words() {
    from = spoken(@heard).size
    @say(word)
    @truth.push(Span { from, to: spoken(@heard).size })
  }
}

// Adds a part of the script that's never spoken.
fn Recording.skip(edit self, text: Str) {
  @text.add(" {text}")
  for _ in text.words() { @truth.push(none) }
}

// Checks where each word's match starts. It may go on past that word's speech, if it was misheard.
fn Recording.check_starts(self) {
  expect positions(@text, @heard) == @truth.map(span => span?.from else -1)
}

// Checks that each word is matched with just its own speech.
fn Recording.check_spans(self) {
  expect match_words(script.parse(@text), spoken(@heard)).map(found => found?.heard) == @truth
}

test "case, accents and punctuation don't matter" {
  expect aligned("Olá, essa é a função.", "ola essa e a funcao") == "ola essa e a funcao"
}

test "a code name takes all the words that it was heard as" {
  expect aligned("chame useState e console.log aqui", "chame iuse esteite e console ponto log aqui")
    == "chame iuse+esteite e console+ponto+log aqui"
}

test "a word that was misheard is paired, but doesn't agree" {
  expect aligned("o React renderiza", "o riéqui renderiza") == "o riéqui? renderiza"
}

test "a pair agrees from 70% of its letters in common" {
  expect aligned("abcdefghij", "abcdefgxyz") == "abcdefgxyz"
  expect aligned("abcdefghijklm", "abcdefghiwxyz") == "abcdefghiwxyz?"
}

test "a written word stands for at most four transcribed ones" {
  expect aligned("aabbccdde", "aa bb cc dd e") == "aa+bb+cc+dd"
}

test "words that only one side has are skipped" {
  expect aligned("vamos criar componentes", "vamos né tipo criar componentes")
    == "vamos criar componentes"
  expect aligned("vamos logo agora criar", "vamos criar") == "vamos - - criar"
  expect aligned("um dois", "") == "- -"
}

test "a word stays with its neighbors, though the speech that's left out has it too" {
  script = written("fim. Agora o componente")
  heard = spoken("fim deixa agora eu beber o meu café agora o componente")
  expect match_words(script, heard).map(it => it?.heard.from else -1) == [0, 8, 9, 10]
}

test "a word stays before a long pause unless its sentence has a better place for it" {
  expect aligned("Agora vamos", "agora … né vamos") == "agora vamos"
  expect aligned("React mostra", "riéqui … mostra") == "riéqui? mostra"
  expect aligned("React mostra", "riéqui … né … mostra") == "riéqui? mostra"
  expect aligned("React. Mostra", "riéqui … né mostra") == "riéqui? mostra"
  expect aligned("o React mostra", "o riéqui … né mostra") == "o riéqui? mostra"
  expect aligned("importe o React.", "importe o né … riéqui") == "importe o riéqui?"
}

test "a second word that gives the first one back is judged by what it keeps" {
  expect aligned("A props", "tá … né a própis") == "a própis"
  expect aligned("A array", "a … a ray") == "a ray"
  expect aligned("A alias", "tá … a li") == "a li?"
}

test "what a word leaves across a long pause is free for the next one" {
  expect aligned("useState estado", "use … state") == "use? state?"
}

type Few = de | para | use | state | usestate | x

fn text_of(words: [Few]) -> Text { words.map(it => it.name).join(" ") }

test "every word gets an answer, and matches go forward without sharing a word" (
  script: List<Few>,
  heard: List<Few>,
) {
  check_order(written(text_of(script)), spoken(text_of(heard)))
}

test "matches go forward when there are sentences and pauses too" (
  script: List<(Few, Bool)>,
  heard: List<(Few, Bool)>,
) {
  text = script.map(((word, is_last)) => word.name + if is_last { "." } else { "" }).join(" ")
  said = heard.map(((word, pauses)) => word.name + if pauses { " …" } else { "" }).join(" ")
  check_order(written(text), spoken(said))
}

fn check_order(script: Script, heard: [HeardWord]) {
  matches = match_words(script, heard)
  expect matches.size == script.words.size
  var reached = 0
  for found in matches {
    some(it) = found else continue
    expect reached <= it.heard.from < it.heard.to <= heard.size
    reached = it.heard.to
  }
}

test "a script that equals its transcript is matched word for word" (words: List<Few>) {
  text = text_of(words)
  for at, found in match_words(written(text), spoken(text)) {
    expect found == Match { heard: Span { from: at, to: at + 1 }, agrees: true }
  }
}

const syllables: List<Text> = [
  "de", "a", "con", "ta", "mos", "ri", "que", "pa", "lu", "ven", "si", "go",
]

// A few words are very common and most are rare, as in speech.
fn made_up_word(edit rng: random.Rng) -> Text {
  var word = "", number = Int(F64(2000).pow(rng.float()).to_int_clamped(1, 2000))
  while number > 0 {
    word.add(syllables[number % syllables.size])
    number /= syllables.size
  }

  word
}

test "a long, noisy lesson with a digression is aligned" {
  var rng = random.new(each(1, 2, 3))
  var script = List<Text>(), heard = List<Text>(), spoken_at = List<Int>()
  for at in 0..6000 {
    if at == 3000 {
      for _ in 0..800 { heard.push(made_up_word(edit rng)) }
    }

    if rng.below(20) == 0 { heard.push("né") }
    word = made_up_word(edit rng)
    spoken_at.push(heard.size)
    heard.push(if rng.below(6) == 0 { made_up_word(edit rng) } else { word })
    script.push(word)
  }

  var close = 0
  for at, found in match_words(written(script.join(" ")), spoken(heard.join(" "))) {
    if found is some(it) and (it.heard.from - spoken_at[at]).abs() <= 1 { close += 1 }
  }

  expect close >= 5940
}

test "another lesson's script is spread over the transcript, and little of it agrees" {
  var rng = random.new(1)
  script = List.filled_by(900, _ => made_up_word(edit rng))
  heard = List.filled_by(1000, _ => made_up_word(edit rng))
  matches = match_words(written(script.join(" ")), spoken(heard.join(" ")))
  expect matches.size == 900 and matches.count(it => it is not none) > 600
  expect matches.count(it => it?.agrees else false) < 450
}

// What the teacher wrote, and what the recognizer makes of each word, with "+" between its parts.
table Line        | written: Str                               | heard: Str {
  plain           | "Agora vamos criar o componente de botão." | "agora vamos criar o componente de botão"
  short           | "Muito bem."                               | "muito bem"
  same_words      | "O botão mostra o valor e o texto."        | "o botão mostra o valor e o texto"
  same_opening    | "Vamos lá, vamos lá ver."                  | "vamos lá vamos lá ver"
  name_first      | "`useEffect` roda depois da tela."         | "iuse+efect roda depois da tela"
  name_inside     | "Crie o `useState` no topo."               | "crie o use+state no topo"
  misheard_first  | "React mostra o valor na tela."            | "riéqui mostra o valor na tela"
  misheard_inside | "Importe o React no topo do arquivo."      | "importe o riéqui no topo do arquivo"
  echoing_name    | "A `array` tem os itens."                  | "a a+rei tem os itens"
  misheard_last   | "Depois a gente importa o React."          | "depois a gente importa o riéqui"
}

test "every word of a restarted sentence is matched in its last take" {
  line = each(Line.all)
  line_heard = line.heard.words().list()
  (text_before, heard_before) = each(("", ""), ("Salve esse projeto.", "salve esse projeto"))
  (text_after, heard_after) = each(
    ("", ""),
    ("Ficou pronto.", "ficou pronto"),
    ("`key` ficou pronto.", "qui ficou pronto"),
    ("Agora vamos testar isso.", "agora vamos testar isso"),
  )

  var recording = Recording {}
  recording.read(text_before, heard_before)

  // There are one or two abandoned takes, which may stop anywhere, or even be complete.
  ending = each("", "…", "não pera", "não pera …")
  for count in [each(0, 1, line_heard.size - 1), each(1..=line_heard.size)] {
    if count > 0 { recording.say("{line_heard[..count].join(" ")} {ending}") }
  }

  recording.read(line.written, line.heard)
  recording.read(text_after, heard_after)
  recording.check_spans()
}

test "an opening stays where it is if other words need its repeat" {
  expect positions("Agora vamos, agora vamos criar.", "agora vamos … agora vamos criar")
    == [0, 1, 2, 3, 4]
  expect positions(
    "Agora vamos criar, vamos criar isso.",
    "agora vamos criar … agora vamos criar isso",
  ) == [0, 1, 2, 4, 5, 6]
  expect positions("O React mostra.", "o riéqui o mostra") == [0, 1, 3]
  expect positions("A `array` cresce.", "a a rei cresce") == [0, 1, 3]
}

test "speech that the script leaves out isn't a retake for having some of a sentence's words" {
  expect positions("O botão mostra valores.", "o botão mostra o seu novo valores") == [0, 1, 2, 6]
  expect positions("O botão mostra isso.", "o botão cadê o botão sumiu mostra isso") == [0, 1, 6, 7]
  expect positions("Vamos criar o botão.", "vamos criar o botão vamos criar o formulário")
    == [0, 1, 2, 3]
  expect positions("Salve o arquivo.", "salve o arquivo salve sempre o seu arquivo") == [0, 1, 2]
  expect positions("O React.", "o riéqui o bom mesmo") == [0, 1]
}

test "a retake is followed though its words come up again later" {
  heard = "salve o … salve o arquivo salve sempre o seu arquivo"
  expect positions("Salve o arquivo.", heard) == [2, 3, 4]
}

test "a retake is followed though an abandoned take is more like its misheard word" {
  heard = "a gente importa o então … a gente importa o riéqui"
  expect positions("A gente importa o React.", heard) == [5, 6, 7, 8, 9]
  expect positions("O React mostra.", "o não pera o riéqui mostra") == [3, 4, 5]
}

test "a retake is followed though a word is heard a little differently, or not at all" {
  heard = "crie o componente de … crie o componenti de botão"
  expect positions("Crie o componente de botão.", heard) == [4, 5, 6, 7, 8]
  expect positions("Agora vamos lá criar.", "agora vamos … agora vamos criar") == [2, 3, -1, 4]
}

test "a sentence isn't moved to an abandoned take of the next one" {
  heard = "salve isso … salve isso de … salve isso de novo"
  expect positions("Salve isso. Salve isso de novo.", heard) == [0, 1, 5, 6, 7, 8]
}

test "sentences that are started again one after another are each matched in their last take" {
  heard = "muito bem … muito bem riéqui mostra não pera riéqui mostra o valor"
  expect positions("Muito bem. React mostra o valor.", heard) == [2, 3, 8, 9, 10, 11]
  expect positions("Muito bem. Vamos lá ver.", "muito bem vamos … muito bem vamos lá ver")
    == [3, 4, 5, 6, 7]
}

test "an opening may be of any length" {
  words = List.filled_by(500, at => "palavra{at}")
  found = positions(words.join(" "), (words[..450] + words).join(" "))
  expect found == List.filled_by(500, at => 450 + at)
}

// Text that's heard just as it's written.
fn as_heard(text: Str) -> Text { text.words().map(word => likeness.key(word)).join(" ") }

// A misheard word or a filler changes which of two equal runs the diff prefers.
table Lead | written: Str            | heard: Str              | after: Str {
  nothing  | ""                      | ""                      | ""
  plain    | "Veja esse projeto."    | "veja esse projeto"     | ""
  misheard | "Veja nosso React bem." | "veja nosso riéqui bem" | ""
  filler   | "Veja esse projeto."    | "veja esse projeto"     | "né"
}

test "no sentence is matched in an abandoned take of the next, wherever that has its words" {
  (text, heard) = each(
    ("Pronto.", "pronto"),
    ("Salve isso.", "salve isso"),
    ("Rode o teste.", "rode o teste"),
    ("Chame o `useState` aqui.", "chame o use+state aqui"),
    ("Abra o modelo. Rode o teste.", "abra o modelo rode o teste"),
  )

  (opening, ending) = (each("Depois", "Se falhar,"), each("", "de novo"))
  next = "{opening} {text.replace(".", "").lower_ascii()} {ending}".trim() + "."
  next_heard = "{as_heard(opening)} {heard} {ending}".words().list()

  var recording = Recording {}
  lead = each(Lead.all)
  recording.read(lead.written, lead.heard)
  recording.say(lead.after)
  recording.read(text, heard)
  recording.say(each("", "…"))

  // There are one or two abandoned takes, which may stop anywhere, or even be complete.
  gap = each("", "não pera …")
  for count in [each(0, next_heard.size - 1), each(1..=next_heard.size)] {
    recording.say("{next_heard[..count].join(" ")} {gap}")
  }

  recording.read(next, next_heard.join(" "))
  recording.check_starts()
}

test "a sentence that was said again keeps its own last take, before an abandoned one of the next" {
  heard = "rode o teste … rode o teste se falhar rode o teste … se falhar rode o teste de novo"
  expect positions("Rode o teste. Se falhar, rode o teste de novo.", heard)[..3] == [3, 4, 5]
}

test "an abandoned take of the next sentence is left alone though a word was misheard" {
  (heard, abandoned) = each(
    ("rode o gato", "se falhar rode o teste"),
    ("rode o teste", "si falhar rode o teste"),
    ("rode o teste", "se calhar rode o teste"),
    ("rode o teste", "se né falhar rode o teste"),
  )

  said = "{heard} … {abandoned} se falhar rode o teste de novo"
  expect positions("Rode o teste. Se falhar, rode o teste de novo.", said)[..3] == [0, 1, 2]
}

test "only the first time counts as a sentence that the next one opens with" {
  expect positions(
    "Salve isso. Salve isso de novo.",
    "né salve isso … salve isso salve isso de novo",
  ) == [1, 2, 5, 6, 7, 8]
}

test "a filler doesn't turn a sentence into an abandoned take of the next" {
  expect positions(
    "Rode o teste. Agora rode o teste de novo.",
    "agora rode o teste … agora rode o teste de novo",
  ) == [1, 2, 3, 4, 5, 6, 7, 8, 9]
  expect positions(
    "Vamos salvar o arquivo. Então vamos abrir o arquivo.",
    "vamos salvar o … então vamos salvar o arquivo então vamos abrir o arquivo",
  )[..4] == [4, 5, 6, 7]
}

// Sentences that say little by themselves, since they're one word or open the next, and others.
table Part | written: Str                         | heard: Str {
  done     | "Pronto."                            | "pronto"
  right    | "Certo?"                             | "certo"
  name     | "`useState`."                        | "use+state"
  opening  | "Salve isso. Salve isso de novo."    | "salve isso salve isso de novo"
  short    | "Abra o modelo."                     | "abra o modelo"
  long     | "Agora vamos rodar o servidor hoje." | "agora vamos rodar o servidor hoje"
}

test "every word of a passage that's said again is matched in its last take" {
  parts = [each(Part.all), each(Part.all), each(Part.all)][..each(2, 3)]
  if parts.any(part => parts.count(other => other == part) > 1) { return }

  var recording = Recording {}
  lead = each(Lead.nothing, Lead.misheard)
  recording.read(lead.written, lead.heard)
  for _ in 0..each(1, 2) {
    recording.say("{parts.map(it => it.heard).join(" ")} não pera …")
  }

  between = each("", "deixa eu ver", "…")
  for at, part in parts {
    if at > 0 { recording.say(between) }
    recording.read(part.written, part.heard)
  }

  if each(false, true) { recording.read("Ficou tudo bem.", "ficou tudo bem") }
  recording.check_starts()
}

test "a one-word sentence follows a passage that was abandoned in the next sentence" {
  expect positions("Pronto. Agora vamos rodar.", "pronto agora vamos … pronto agora vamos rodar")
    == [3, 4, 5, 6]
}

test "a one-word sentence stays if just its word comes up again" {
  heard = "abra o modelo pronto … veja se ficou pronto mesmo … agora vamos rodar"
  expect positions("Abra o modelo. Pronto. Agora vamos rodar.", heard) == [0, 1, 2, 3, 9, 10, 11]
}

test "sentences that open alike don't take the next one's abandoned takes for their passage" {
  heard = "importe o viu importe o riéqui … importe o … importe o … importe o modal"
  expect positions("Importe o Vue. Importe o React. Importe o `Modal`.", heard)
    == [0, 1, 2, 3, 4, 5, 10, 11, 12]
}

// The diff only knows the names that are heard exactly. Some agree with each other's speech too.
table Name | written: Str    | heard: Str {
  header   | "`Header`"      | "header"
  state    | "`useState`"    | "use+state"
  setter   | "`setState`"    | "set+state"
  store    | "`useStore`"    | "use+store"
  effect   | "`useEffect`"   | "iuse+efect"
  log      | "`console.log`" | "console+ponto+log"
}

const frames: List<Text> = [
  "Esse aqui é o _ de novo.",
  "Agora a gente importa o _.",
  "_ guarda o valor na tela.",
  "Importe o _.",
]

// Checks a lesson of sentences that differ only in their names, each with whether it was spoken.
fn check_alike(frame: Str, sentences: [(Name, Bool)], between: Str) {
  var recording = Recording {}
  for (name, was_spoken) in sentences {
    text = frame.replace("_", name.written)
    if was_spoken {
      recording.read(text, as_heard(frame.replace("_", "NAME")).replace("name", name.heard))
      recording.say(between)
    } else {
      recording.skip(text)
    }
  }

  recording.check_starts()
}

test "every sentence that was heard in full has its own speech, whichever others were skipped" (
  order: [u8; 6],
  were_spoken: [Bool; 6],
) {
  names = Name.all.sorted_by(name => order[Int(name)])
  sentences = List.filled_by(names.size, at => (names[at], were_spoken[at]))
  between = each("", "…")
  for frame in frames { check_alike(frame, sentences, between) }
}

test "a long run of similar sentences stays in step, though many are skipped" {
  var rng = random.new(each(1, 2, 3))
  var sentences = List<(Name, Bool)>()
  for at in 0..200 {
    // A skipped sentence has a name of its own, or it couldn't be told from a neighbor.
    if rng.below(10) == 0 { sentences.push((:header, false)) }
    sentences.push((Name.all[1 + at % 5], true))
  }

  check_alike(frames[each(0..frames.size)], sentences, "")
}

test "a sentence gets its speech back despite a filler, a restart or a misheard neighbor" {
  text = "Agora importe o `Header`. Agora importe o `useState`. Agora importe o React."
  (heard, expected) = each(
    ("agora né importe o use state … agora importe o riéqui", [0, 2, 3, 4, 6, 7, 8, 9]),
    ("agora importe … agora importe o use state agora importe o riéqui", [2, 3, 4, 5, 7, 8, 9, 10]),
  )

  expect positions(text, heard)[4..] == expected
}

test "a sentence that's heard in full wins its speech from a shorter or a longer one" {
  text = "Rode o teste. Rode o teste de novo."
  expect positions(text, "rode o teste de novo") == [-1, -1, -1, 0, 1, 2, 3, 4]
  expect positions("Rode o teste de novo. Rode o teste.", "rode o teste")
    == [-1, -1, -1, -1, -1, 0, 1, 2]
}

test "a misheard sentence doesn't make itself whole out of its neighbor's speech" {
  expect positions("Rode o teste React. Rode o teste.", "rode o teste riéqui … rode o gato")
    == [0, 1, 2, 3, 4, 5, 6]
  expect positions("Importe o Vue. Importe o `useRef`.", "importe o viu … corte o use ref")
    == [0, 1, 2, 3, 4, 5]
  expect positions(
    "Importe o Vue. O botão mostra o valor.",
    "importe o viu … hum botão mostra o valor",
  ) == [0, 1, 2, 3, 4, 5, 6, 7]
}

test "a sentence with a misheard name isn't matched in an abandoned take of a similar one" {
  (frame, name) = (frames[each(0..frames.size)], each(Name.all))
  heard_as = as_heard(frame.replace("_", "NAME"))
  next_heard = heard_as.replace("name", name.heard).words().list()

  var recording = Recording {}
  lead = each(Lead.nothing, Lead.misheard)
  recording.read(lead.written, lead.heard)
  recording.read(frame.replace("_", "Vue"), heard_as.replace("name", "viu"))
  gap = each("", "…")
  for count in [each(0, next_heard.size), each(1..=next_heard.size)] {
    recording.say("{gap} {next_heard[..count].join(" ")}")
  }

  recording.read(frame.replace("_", name.written), next_heard.join(" "))
  recording.check_starts()
}

test "a sentence that gets its speech back leaves a long, badly heard stretch as it was" {
  (rest, heard) = ("xxx ".repeat(300), "yyy ".repeat(300))
  found = positions(
    "Agora importe o `Header`. Agora importe o `useState`. {rest}",
    "agora importe o use state {heard}",
  )
  expect found[..8] == [-1, -1, -1, -1, 0, 1, 2, 3]
  expect found[8..].filter(at => at >= 0).is_sorted() and found[8..].count(at => at >= 5) > 290
}
