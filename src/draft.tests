import unicode
import ./helpers { spoken }

test "an id changes with what the teacher would see, and with nothing else" {
  heard = spoken("bom dia … baixa os pacotes … até mais")
  first = build("Bom dia. Instale tudo. Até mais.", heard, Limits {})
  expect first.flagged.size == 1
  expect build("Bom dia.\nInstale  tudo. Até mais.", heard, Limits {}).id == first.id

  elsewhere = build("Bom dia! Instale tudo. Até mais.", heard, Limits {})
  expect elsewhere.id != first.id and elsewhere.flagged[0].id == first.flagged[0].id

  inside = build("Bom dia. Instale tudo! Até mais.", heard, Limits {})
  expect inside.id != first.id and inside.flagged[0].id != first.flagged[0].id

  reheard = build(first.script, spoken("bom dia … baixa as pacotes … até mais"), Limits {})
  expect reheard.captions == first.captions
  expect reheard.id != first.id and reheard.flagged[0].id != first.flagged[0].id
}

test "a script has at most 50,000 words" {
  expect build("a ".repeat(50_001), spoken("a"), Limits {}) fails TooManyWords {}
}

// The rest checks the spec's promises on the WebVTT file, as a player would read it.

table Piece | written: Str                          | heard: Str {
  article   | "o"                                   | "o"
  noun      | "func\u{327}a\u{303}o,"               | "função"
  ending    | "pronto."                             | "pronto"
  paragraph | "\n\nAgora"                           | "agora"
  hook      | "`useState`"                          | "iuse esteite"
  command   | "(`git commit -m`)"                   | "guite comite menos eme"
  markup    | "`<a> --> &lt;`"                      | "link"
  long_code | "`npm install --save-dev typescript`" | "npm install"
  unspoken  | "acrescentado"                        | ""
  left_out  | ""                                    | "né tipo assim"
}

// How long each transcribed word takes, and how long after its start the next one starts.
table Pace    | word_ms: Int | step_ms: Int {
  usual       | 300          | 350
  rushed      | 60           | 60
  instant     | 0            | 0
  overlapping | 5000         | 100
  pausing     | 300          | 9000
}

data Cue { start_ms: Int, end_ms: Int, lines: List<Text> }

fn read_time(text: Str) -> Int {
  [hours, minutes, ms] = text.replace(".", "")
      .split(':')
      .map(it => it.to_int() else panic("a number"))
    else panic("a time has three parts")
  hours * 3_600_000 + minutes * 60_000 + ms
}

fn read_cues(file: Str) -> List<Cue> {
  file.split_text("\n\n").list()[1..].map(block => {
    lines = block.lines()
    (start, end) = lines[0].cut_text(" --> ")
    Cue {
      start_ms: read_time(start),
      end_ms: read_time(end else panic("a cue has an end")),
      lines: lines[1..].map(
        it => it.replace("&lt;", "<").replace("&gt;", ">").replace("&amp;", "&")
      ),
    }
  })
}

test "the file keeps the spec's promises, whatever the timings" (
  steps: List<(Piece, Pace)>,
  limits: Limits,
) {
  var text = "Olá"
  var now = 0
  var heard: List<HeardWord> = [HeardWord { text: "olá", start_ms: 0, end_ms: 0 }]
  for (piece, pace) in steps {
    text.add(" {piece.written}")
    for word in piece.heard.words() {
      heard.push(HeardWord { text: word, start_ms: now, end_ms: now + pace.word_ms })
      now += pace.step_ms
    }
  }

  built = build(text, heard, limits)
  cues = read_cues(webvtt.write(built.captions))
  lines = cues.flat_map(cue => cue.lines)
  expect lines.join(" ") == text.replace("`", "").words().list().join(" ")

  for name in ["git commit -m", "<a> --> &lt;", "npm install --save-dev typescript"] {
    expect lines.sum(line => line.count(name)) == text.count(name)
  }

  for at, cue in cues {
    expect cue.start_ms < cue.end_ms and 1 <= cue.lines.size <= 2
    if at > 0 { expect cues[at - 1].end_ms <= cue.start_ms }

    flags = built.flagged.first_where(it => it.passage.from <= at < it.passage.to)?.passage.flags
      else passages.Flags {}
    characters = unicode.grapheme_count(cue.lines.join(" "))
    if characters * 1000 > limits.characters_per_second * (cue.end_ms - cue.start_ms) {
      expect flags.too_fast
    }

    for line in cue.lines {
      if unicode.grapheme_count(line) > limits.line_characters {
        expect flags.long_line and line == "npm install --save-dev typescript"
      }
    }
  }
}
