import ./draft { Draft }
import ./helpers { built_captions, cue, first_two, react_heard, react_script, spoken, third_line }
import ./limits { Limits }

fn built_from(text: Str = react_script, heard: Str = react_heard) -> List<Caption> {
  built_captions(text, spoken(heard))
}

fn fit_third(cues: [Cue]) -> List<Cue> { cues_of(fit(cues, built_from()[2..3], 18_150, 44_000)) }

test "a caption may fill all the time between its neighbors, and no more" {
  expect fit_third([cue(18_150, 44_000, third_line)]) == [cue(18_150, 44_000, third_line)]
  expect fit_third([cue(18_149, 44_000, third_line)]) fails :overlap
  expect fit_third([cue(18_150, 44_001, third_line)]) fails :overlap
}

test "a correction's own captions may touch, and may not overlap or swap places" {
  first = cue(29_200, 30_000, "Depois rode")
  expect fit_third([first, cue(30_000, 32_950, "npm run dev no terminal.")]).size == 2
  expect fit_third([first, cue(29_999, 32_950, "npm run dev no terminal.")]) fails :overlap
  expect fit_third([first, cue(20_000, 21_000, "npm run dev no terminal.")]) fails :overlap
}

test "whitespace in a line is treated as in a script" {
  expect fit_third([cue(29_200, 32_950, " Depois\n\nrode\t/npm\u{a0}run  dev no terminal.\r\n")])
    == [cue(29_200, 32_950, "Depois rode/npm run dev no terminal.")]
}

test "a caption needs one or two lines with words, and a time within the day" {
  expect fit_third([
    each(
      Cue { start_ms: 29_200, end_ms: 32_950, lines: [] },
      cue(29_200, 32_950, "Depois rode/npm run dev/no terminal."),
      cue(29_200, 32_950, "{third_line}/"),
      cue(29_200, 32_950, " \u{a0}\n/{third_line}"),
      cue(29_200, 29_200, third_line),
      cue(32_950, 29_200, third_line),
      cue(-1, 32_950, third_line),
      cue(29_200, 86_400_001, third_line),
      cue(Int.min_value(), Int.max_value(), third_line),
    ),
  ]) fails :bad_caption

  expect fit([cue(0, 86_400_000, third_line)], built_from()[2..3], 0, none).size == 1
}

test "the words have to be exactly the run's" {
  text = each(
    "Depois roda npm run dev no terminal.",
    "depois rode npm run dev no terminal.",
    "Depois rode `npm run dev` no terminal.",
    "rode Depois npm run dev no terminal.",
    "Depoisrode npm run dev no terminal.",
    "Depois rode npm run dev no",
    "Depois rode npm run dev no terminal./Pronto,",
  )

  expect fit_third([cue(29_200, 32_950, text)]) fails :words_differ
}

test "no line or caption begins inside a code name" {
  expect fit_third([
    cue(29_200, 32_950, "Depois rode npm/run dev no terminal."),
  ]) fails :splits_code_name
  expect fit_third([
    cue(29_200, 30_000, "Depois rode npm"),
    cue(30_000, 32_950, "run dev no terminal."),
  ]) fails :splits_code_name
}

test "the first refusal that applies is given, whichever caption it's about" {
  overlapping = cue(0, 30_000, "Depois rode npm")
  expect fit_third([cue(0, 30_000, "Antes"), cue(5, 5, "run dev no terminal.")]) fails :bad_caption
  expect fit_third([overlapping, cue(30_000, 32_950, "run dev")]) fails :words_differ
  expect fit_third([
    overlapping,
    cue(30_000, 32_950, "run dev no terminal."),
  ]) fails :splits_code_name
}

fn first_two_corrected() -> Correction {
  Correction { replaced: cues_of(built_from()[..2]), captions: first_two }
}

test "a correction takes the place of its built captions, wherever an upload has moved them" {
  correction = Correction {
    replaced: cues_of(built_from()[2..3]),
    captions: [cue(29_000, 32_950, third_line)],
  }

  built = built_from(react_script.replace("Vamos", each("Vamos", "\n\nVamos", "E vamos")))
  corrected = apply([correction], built)
  at = built.size - 2
  expect corrected.kept == [correction]
    and cues_of(corrected.captions[at..=at]) == correction.captions
  expect corrected.captions[..at] == built[..at] and corrected.captions[at + 1..] == built[at + 1..]
}

test "a correction is dropped if its built captions have other lines or times" {
  built = each(
    built_from(react_script.replace("salvar", "gravar")),
    built_from(react_script.replace("Vamos", "\n\nVamos")),
    built_from(heard: "… {react_heard}"),
    built_from(heard: react_heard.replace("então", "então então")),
    copy built_from()[..1],
  )

  expect apply([first_two_corrected()], built) == Corrected { captions: built, kept: [] }
}

test "a correction follows the script's new marks" {
  tied = built_from(react_script.replace("React. Vamos", "`React. Vamos`"))
  expect cues_of(tied) == cues_of(built_from())
  expect apply([first_two_corrected()], tied) == Corrected { captions: tied, kept: [] }

  harmless = built_from(react_script.replace("e olhar", "`e olhar`"))
  corrected = apply([first_two_corrected()], harmless)
  expect corrected.kept == [first_two_corrected()]
  expect corrected.captions[1].top[3].gap is :inside_code
}

test "a correction is dropped if a new neighbor overlaps it" {
  var built = built_from()
  filling = Correction {
    replaced: cues_of(built[2..3]),
    captions: [cue(18_150, 44_000, third_line)],
  }

  expect apply([filling], built).kept == [filling]
  if each(true, false) { built[1].end_ms += 1 } else { built[3].start_ms -= 1 }
  expect apply([filling], built) == Corrected { captions: built, kept: [] }
}

test "two corrections become one if the captions between them go" {
  var built = built_from()
  last = Correction {
    replaced: cues_of(built[3..]),
    captions: [cue(40_000, 45_000, "Pronto,/subiu.")],
  }

  first = first_two_corrected()
  expect apply([first, last], built).kept == [first, last]

  _ = built.remove(2)
  expect apply([first, last], built).kept == [
    Correction {
      replaced: first.replaced + last.replaced,
      captions: first.captions + last.captions,
    },
  ]
}

// Replaces a run of the captions that `corrections` give.
fn added(corrections: [Correction], first_ms: Int, last_ms: Int, cues: [Cue]) -> List<Correction> {
  add(corrections, apply(corrections, built_from()).captions, first_ms, last_ms, cues)
}

test "a run is named by the starts of its first and last captions" {
  expect added([], 0, 14_400, first_two) == [first_two_corrected()]
  (first_ms, last_ms) = each((29_201, 29_200), (29_200, 29_201), (29_200, 14_400), (-1, 50_000))
  expect added([], first_ms, last_ms, [cue(5, 5, "")]) fails :no_such_captions
}

test "corrected captions are a run's neighbors, and can be corrected again" {
  first = first_two_corrected()
  expect added([first], 14_400, 14_400, first.captions[1..]) fails :no_such_captions
  expect added([first], 14_800, 14_800, [
    cue(3349, 18_150, "Vamos salvar e olhar o navegador."),
  ]) fails :overlap

  again = [cue(3350, 15_000, "Vamos salvar"), cue(15_000, 18_150, "e olhar o navegador.")]
  expect added([first], 14_800, 14_800, again)
    == [Correction { ..first, captions: first.captions[..1] + again }]
}

test "corrections stay apart until another meets them both" {
  (first, last) = (first_two_corrected(), cue(44_000, 46_000, "Pronto, subiu."))
  apart = added([first], 44_000, 44_000, [last])
  expect apart == [first, Correction { replaced: cues_of(built_from()[3..]), captions: [last] }]
  expect added(apart[1..], 0, 14_400, first.captions) == apart

  third = cue(29_000, 32_950, third_line)
  expect added(apart, 29_200, 29_200, [third])
    == [Correction { replaced: cues_of(built_from()), captions: first.captions + [third, last] }]
}

// The rest compares any series of corrections, uploads and changes of limits with a plain model.

table Sentence | written: Str             | heard: Str              | name: Str {
  first        | "Abra o terminal agora." | "abra o terminal agora" | "o terminal"
  second       | "Rode npm run dev."      | "rode eme pe dev"       | "npm run dev"
  third        | "Veja a porta aberta."   | "veja a porta aberta"   | "a porta"
  fourth       | "Pronto, tudo subiu."    | "tá bom"                | "Pronto, tudo"
}

// How a sentence differs from the table in the latest uploads.
type Wording = plain | reworded | marked | omitted | drawn_out

// When a correction's captions are shown.
type Pace = as_before | rushed | filling | too_early | too_late

// In `breaks`, each word after the first takes two bits, which say whether it starts a line or a
// caption.
type Step =
  | correct(first: u8, more: u8, breaks: u16, pace: Pace)
  | remove(u8)
  | upload(Sentence, Wording)
  | change_limits(is_narrow: Bool, is_slow: Bool)

type Steps = List<Step> where it.size <= 16

// One built caption, or a correction.
data Part { built: List<Cue>, shown: List<Cue>, is_corrected: Bool }

data Model {
  wordings: List<Wording> = List.filled(4, Wording.plain),
  parts: List<Part> = [],
  limits: Limits = Limits {},
}

fn Model.build(self, wanted: [Correction]) -> Draft {
  var text = "Olá.", heard = spoken("olá")
  for at, sentence in Sentence.all {
    text += " " + match @wordings[at] {
      :plain | :drawn_out => Text(sentence.written)
      :reworded => sentence.written.replace(".", "!")
      :marked => sentence.written.replace(sentence.name, "`{sentence.name}`")
      :omitted => ""
    }

    heard += spoken("… {sentence.heard}", delay_ms: 10_000 * (at + 1))
    if @wordings[at] is :drawn_out { heard[heard.size - 1].end_ms += 100 }
  }

  draft.build(text, heard, @limits, wanted) catch _ { panic("the script is valid") }
}

fn Model.refusal(self, before: [Cue], own: [Cue], after: [Cue]) -> Refusal? {
  all = before + own + after
  lines = all.flat_map(it => it.lines)
  if own.any(it => it.start_ms < 0 or it.end_ms <= it.start_ms) { return :bad_caption }
  for at, sentence in Sentence.all {
    if @wordings[at] is :marked and not lines.any(it => it.contains(sentence.name)) {
      return :splits_code_name
    }
  }

  if any at in 1..all.size { all[at].start_ms < all[at - 1].end_ms } { :overlap } else { none }
}

fn as_parts(built: [Cue]) -> List<Part> {
  built.map(it => Part { built: [it], shown: [it], is_corrected: false })
}

fn Model.join_corrections(edit self) {
  for at in reverse 1..@parts.size {
    if @parts[at - 1].is_corrected and @parts[at].is_corrected {
      next = @parts.remove(at)
      @parts[at - 1].built += next.built
      @parts[at - 1].shown += next.shown
    }
  }
}

fn Model.correct(edit self, from: Int, to: Int, own: [Cue]) {
  var at = 0
  for edit part in @parts {
    var shown = List<Cue>()
    for caption in copy part.shown {
      if at == from { shown += own }
      if from <= at < to { part.is_corrected = true } else { shown.push(caption) }
      at += 1
    }

    part.shown = shown
  }
}

// Returns the starts of the corrections that it drops.
fn Model.upload(edit self) -> List<Int> {
  built = cues_of(@build([]).captions)
  var parts = as_parts(built), lost = List<Int>()
  for part in @parts.filter(it => it.is_corrected).reversed() {
    from = built.find(part.built[0]) else built.size
    to = from + part.built.size
    if to <= built.size
        and built[from..to] == part.built
        and @refusal(built[..from], part.shown, built[to..]) is none {
      parts = parts[..from] + [part] + parts[to..]
    } else {
      lost.insert(0, part.shown[0].start_ms)
    }
  }

  @parts = parts
  lost
}

// New captions with the words of `shown[from..to]`.
fn recut(shown: [Cue], from: Int, to: Int, breaks: u16, pace: Pace) -> List<Cue> {
  var texts = List<Text>()
  for at, word in shown[from..to].flat_map(it => it.lines).join(" ").words().list() {
    choice = (breaks >> (at % 8 * 2)) & 3
    if at == 0 or choice == 3 {
      texts.push(word)
    } else {
      edit text = texts[texts.size - 1]
      text.add(if choice == 2 and not text.contains("/") { "/{word}" } else { " {word}" })
    }
  }

  (earliest, latest) = (shown[..from].last()?.end_ms else 0, shown.get(to)?.start_ms else 90_000)
  (start_ms, end_ms) = match pace {
    :as_before => (shown[from].start_ms, shown[to - 1].end_ms)
    :rushed => (shown[from].start_ms, shown[from].start_ms + 50)
    :filling => (earliest, latest)
    :too_early => (earliest - 1, latest)
    :too_late => (earliest, latest + 1)
  }

  times = List.filled_by(texts.size + 1, at => start_ms + (end_ms - start_ms) * at / texts.size)
  List.filled_by(texts.size, at => cue(times[at], times[at + 1], texts[at]))
}

fn Model.check(self, saved: Draft) {
  expect cues_of(saved.captions) == @parts.flat_map(it => it.shown)
  expect saved.corrections == @parts
    .filter(it => it.is_corrected)
    .map(it => Correction { replaced: it.built, captions: it.shown })

  plain = @build([])
  if saved.corrections.is_empty() { expect saved == plain }

  var at = 0
  for part in @parts {
    for caption in part.shown {
      is_too_fast = caption.lines.join(" ").char_count() * 1000
        > @limits.characters_per_second * (caption.end_ms - caption.start_ms)
      expect is_flagged(saved, at)
        == if part.is_corrected {
          is_too_fast or caption.lines.any(it => it.char_count() > @limits.line_characters)
        } else {
          is_flagged(plain, cues_of(plain.captions).find(caption) else panic("it was built"))
        }

      at += 1
    }
  }
}

fn is_flagged(saved: Draft, at: Int) -> Bool {
  saved.flagged.any(it => it.passage.from <= at < it.passage.to)
}

test "corrections, uploads and changes of limits follow a plain model" (steps: Steps) {
  var model = Model {}, saved = model.build([])
  _ = model.upload()
  for step in steps {
    match step {
      :correct(first, more, breaks, pace) => {
        shown = cues_of(saved.captions)
        from = first % shown.size
        to = min(from + 1 + more % 3, shown.size)
        own = recut(shown, from, to, breaks, pace)
        refusal = model.refusal(shown[..from], own, shown[to..])
        wanted = add(
          saved.corrections,
          saved.captions,
          shown[from].start_ms,
          shown[to - 1].start_ms,
          own,
        ) catch given {
          expect refusal == given
          continue
        }

        expect refusal is none
        model.correct(from, to, own)
        saved = model.build(wanted)
        expect saved.corrections == wanted
      }
      :remove(choice) => {
        if saved.corrections.is_empty() { continue }
        var wanted = copy saved.corrections
        gone = wanted.remove(choice % wanted.size)
        model.parts = model.parts.flat_map(it => if it.shown == gone.captions {
          as_parts(it.built)
        } else {
          [it]
        })

        saved = model.build(wanted)
      }
      :upload(_, _) | :change_limits(_, _) => {
        if step is :upload(sentence, wording) { model.wordings[Int(sentence)] = wording }
        if step is :change_limits(is_narrow, is_slow) {
          model.limits.line_characters = if is_narrow { 20 } else { 42 }
          model.limits.characters_per_second = if is_slow { 8 } else { 17 }
        }

        next = model.build(saved.corrections)
        expect dropped(saved.corrections, next.corrections) == model.upload()
        saved = next
      }
    }

    model.join_corrections()
    model.check(saved)
  }
}
