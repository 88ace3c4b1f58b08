import ./captions { cues_of }
import ./helpers { cue, paced, react_heard, react_script, third_line }
import ./limits { Limits }
import ./timing

fn built_from(text: Str = react_script, heard: Str = react_heard) -> List<Caption> {
  captions.cut(timing.carry_over(script.parse(text), paced(heard)), Limits {})
}

fn fit_third(cues: [Cue]) -> List<Cue> { cues_of(fit(cues, built_from()[2..3], 18_150, 44_000)) }

test "a caption may fill all the time between its neighbors, and no more" {
  expect fit_third([cue(18_150, 44_000, third_line)]) == [cue(18_150, 44_000, third_line)]
  expect fit_third([cue(18_149, 44_000, third_line)]) fails :overlap
  expect fit_third([cue(18_150, 44_001, third_line)]) fails :overlap
}

test "a correction's own captions may touch, and may not overlap or swap places" {
  first = cue(29_200, 30_000, "Depois rode")
  expect fit_third([first, cue(30_000, 32_950, "npm run dev no terminal.")]).size == 2
  expect fit_third([first, cue(29_999, 32_950, "npm run dev no terminal.")]) fails :overlap
  expect fit_third([first, cue(20_000, 21_000, "npm run dev no terminal.")]) fails :overlap
}

test "whitespace in a line is treated as in a script" {
  expect fit_third([cue(29_200, 32_950, " Depois\n\nrode\t/npm\u{a0}run  dev no terminal.\r\n")])
    == [cue(29_200, 32_950, "Depois rode/npm run dev no terminal.")]
}

test "a caption needs one or two lines with words, and a time within the day" {
  expect fit_third([
    each(
      Cue { start_ms: 29_200, end_ms: 32_950, lines: [] },
      cue(29_200, 32_950, "Depois rode/npm run dev/no terminal."),
      cue(29_200, 32_950, "{third_line}/"),
      cue(29_200, 32_950, " \u{a0}\n/{third_line}"),
      cue(29_200, 29_200, third_line),
      cue(32_950, 29_200, third_line),
      cue(-1, 32_950, third_line),
      cue(29_200, 86_400_001, third_line),
      cue(Int.min_value(), Int.max_value(), third_line),
    ),
  ]) fails :bad_caption

  expect fit([cue(0, 86_400_000, third_line)], built_from()[2..3], 0, none).size == 1
}

test "the words have to be exactly the run's" {
  text = each(
    "Depois roda npm run dev no terminal.",
    "depois rode npm run dev no terminal.",
    "Depois rode `npm run dev` no terminal.",
    "rode Depois npm run dev no terminal.",
    "Depoisrode npm run dev no terminal.",
    "Depois rode npm run dev no",
    "Depois rode npm run dev no terminal./Pronto,",
  )

  expect fit_third([cue(29_200, 32_950, text)]) fails :words_differ
}

test "no line or caption begins inside a code name" {
  expect fit_third([
    cue(29_200, 32_950, "Depois rode npm/run dev no terminal."),
  ]) fails :splits_code_name
  expect fit_third([
    cue(29_200, 30_000, "Depois rode npm"),
    cue(30_000, 32_950, "run dev no terminal."),
  ]) fails :splits_code_name
}

test "the first refusal that applies is given, whichever caption it's about" {
  overlapping = cue(0, 30_000, "Depois rode npm")
  expect fit_third([cue(0, 30_000, "Antes"), cue(5, 5, "run dev no terminal.")]) fails :bad_caption
  expect fit_third([overlapping, cue(30_000, 32_950, "run dev")]) fails :words_differ
  expect fit_third([
    overlapping,
    cue(30_000, 32_950, "run dev no terminal."),
  ]) fails :splits_code_name
}
