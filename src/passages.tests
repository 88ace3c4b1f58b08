import ./helpers { built_captions, spoken }

fn passages_of(text: Str, heard: [HeardWord], limits: Limits = Limits {}) -> List<Passage> {
  words = timing.carry_over(script.parse(text), heard)
  find(built_captions(text, heard, limits), words, heard, limits)
}

test "mangled code names and a filler aren't worth the teacher's time" {
  heard = spoken("agora né chame iuse esteite dentro do riéqui e console ponto log")
  expect passages_of("Agora chame `useState` dentro do React e `console.log`.", heard).is_empty()
}

test "captions that were rewritten make one passage, with what was heard there" {
  text = "Bom dia.\n\nInstale tudo.\n\nReinicie logo.\n\nAté mais."
  expect passages_of(text, spoken("bom dia baixa os pacotes viu até mais", word_ms: 900, gap_ms: 0))
    == [
      Passage {
        from: 1,
        to: 3,
        flags: Flags { low_agreement: true },
        heard: "baixa os pacotes viu",
      },
    ]
}

test "speech that the script leaves out is flagged" {
  heard = spoken("bom dia deixa eu fechar esta janela aqui vamos começar")
  [passage] = passages_of("Bom dia.\n\nVamos começar.", heard) else panic("not one passage")
  expect passage.flags == Flags { low_agreement: true }
  expect passage.heard == "bom dia deixa eu fechar esta janela aqui"
}

test "agreement that's exactly at the limit is enough" {
  for (agreement_percent, count) in [(50, 0), (51, 1)] {
    expect passages_of("bom xyz", spoken("bom dia"), Limits { agreement_percent }).size == count
  }
}

test "a caption is flagged once it's a millisecond too fast" {
  // The first caption has 17 characters, and ends when the next word starts.
  text = "ação configurável\n\nfim"
  expect passages_of(text, spoken(text, word_ms: 500, gap_ms: 0)).is_empty()

  var heard = spoken(text, word_ms: 500, gap_ms: 0)
  heard[2].start_ms -= 1
  expect passages_of(text, heard).map(it => (it.from, it.to, it.flags))
    == [(0, 1, Flags { too_fast: true })]
}

test "a code name that's wider than a line is flagged" {
  text = "`npm install eslint`"
  expect passages_of(text, spoken(text), Limits { line_characters: 18 }).is_empty()
  expect passages_of(text, spoken(text), Limits { line_characters: 17 }).map(it => it.flags)
    == [Flags { long_line: true }]
}

test "a passage has the flags of all its captions" {
  text = "`npm install eslint`\n\nninguém falou\n\nfim"
  passages = passages_of(text, spoken("npm install eslint fim"), Limits { line_characters: 17 })
  expect passages.map(it => it.flags)
    == [Flags { low_agreement: true, too_fast: true, long_line: true }]
}

// Each passage's flags and text.
fn flagged(text: Str, heard: [HeardWord], limits: Limits = Limits {}) -> List<(Flags, Text)> {
  cut = built_captions(text, heard, limits)
  passages_of(text, heard, limits).map(passage => {
    (passage.flags, cut[passage.from..passage.to].flat_map(it => it.lines()).join(" "))
  })
}

const unsure = Flags { unsure_timing: true }

test "a misheard word is unsure beside a pause of two seconds, whatever the limits" {
  text = "Agora a gente importa o React. Vamos salvar e olhar o navegador."
  heard = "agora a gente importa o riéqui … vamos salvar e olhar o navegador"
  limits = each(Limits {}, Limits { characters_per_second: 100, agreement_percent: 0 })

  // There are already 50 ms between one word and the next.
  expect flagged(text, spoken(heard, delay_ms: 1949), limits).is_empty()
  expect flagged(text, spoken(heard, delay_ms: 1950), limits)
    == [(unsure, "Agora a gente importa o React.")]
}

test "a word that wasn't heard is unsure beside a long pause, with or without a filler" {
  text = "Vamos esperar o servidor. Eu vou abrir o navegador agora."
  heard = spoken("vamos esperar o servidor {each("né", "")} … vou abrir o navegador agora")
  [(flags, shown)] = flagged(text, heard) else panic("not one passage")
  expect flags.unsure_timing and shown.contains("Eu")
}

test "a passage isn't unsure for a long pause that agreeing words part it from" {
  heard = spoken("bom dia … vamos baixar os pacotes agora … até mais")
  expect flagged("Bom dia. Vamos instalar tudo agora. Até mais.", heard, Limits {
    agreement_percent: 80,
  }) == [(Flags { low_agreement: true }, "Vamos instalar tudo agora.")]
}
