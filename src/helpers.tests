// Helpers that several modules' tests share.
import ./captions { Caption, Cue }
import ./limits { Limits }
import ./script
import ./timing
import ./transcript { HeardWord }

// A transcript whose words each last `word_ms`, with `gap_ms` of silence after each. A "…" delays
// the rest by `delay_ms`.
pub fn spoken(
  text: Str,
  word_ms: Int = 350,
  gap_ms: Int = 50,
  delay_ms: Int = 12_000,
) -> List<HeardWord> {
  var words = List<HeardWord>(), now = 0
  for word in text.words() {
    if word == "…" {
      now += delay_ms
    } else {
      words.push(HeardWord { text: word, start_ms: now, end_ms: now + word_ms })
      now += word_ms + gap_ms
    }
  }

  words
}

// The captions that are built for a script, before any corrections.
pub fn built_captions(text: Str, heard: [HeardWord], limits: Limits = Limits {}) -> List<Caption> {
  parsed = script.parse(text)
  captions.cut(timing.carry_over(parsed, heard), parsed.sentences, limits)
}

// A caption with "/" between its lines.
pub fn cue(start_ms: Int, end_ms: Int, text: Str) -> Cue {
  Cue { start_ms, end_ms, lines: text.split('/').map(line => Text(line)) }
}

// A lesson of four captions. "React." is timed after the first pause, and the last isn't heard.
pub const react_script = "Agora a gente importa o React. Vamos salvar e olhar o navegador. "
  + "Depois rode `npm run dev` no terminal. Pronto, subiu."

pub const react_heard = "agora a gente importa o riéqui … então vamos salvar e olhar o navegador … "
  + "depois rode npm run dev no terminal … tá bom"

// Its third caption, which is shown from 29200 to 32950.
pub const third_line = "Depois rode npm run dev no terminal."

// The teacher's own first two captions, which move "React." back before the pause.
pub const first_two: List<Cue> = [
  cue(0, 3350, "Agora a gente importa o React."),
  cue(14_800, 18_150, "Vamos salvar e olhar o navegador."),
]
