// The courses and lessons that the scenes start from.
import json
import server/scenarios { TestClient }
import ../captions { Cue, cues_of }
import ../draft
import ../helpers { cue, first_two, react_heard, react_script }
import ../limits
import ../transcript { HeardWord }
import ./requests {
  accept, add_assistant, add_course, approve_all, correct, post_scripts, put_transcript, sign_up,
}

// Ana teaches a new course, whose path is last, and Bia assists her.
pub fn staffed_course() -> (TestClient, TestClient, Text) {
  (ana, bia) = (sign_up("ana"), sign_up("bia"))
  course = add_course(ana)
  _ = add_assistant(ana, course, bia)
  (ana, bia, course)
}

// The second and fourth sentences of this lesson are flagged, as separate passages.
pub const flagged_heard = "use iuse esteite … baixa os pacotes … muito bem … tchau"
pub const flagged_script = "Use `useState`. Instale tudo. Muito bem. Encerramos aqui."

// Adds a lesson that has `flagged_script`, and returns its path.
pub fn add_flagged_lesson(client: TestClient, course: Str, id: Str = "aula-01") -> Text {
  _ = put_transcript(client, course, id, flagged_heard)
  _ = post_scripts(client, course, [(id, flagged_script)])
  "{course}/lessons/{id}"
}

// Adds a lesson that has `react_script`, and returns its path.
pub fn add_react_lesson(client: TestClient, course: Str, id: Str = "aula-01") -> Text {
  _ = put_transcript(client, course, id, react_heard)
  _ = post_scripts(client, course, [(id, react_script)])
  "{course}/lessons/{id}"
}

// Ana, Bia, the course's path and the lesson's, whose two passages Ana has approved.
pub fn react_lesson() -> (TestClient, TestClient, Text, Text) {
  (ana, bia, course) = staffed_course()
  lesson = add_react_lesson(bia, course)
  _ = approve_all(ana, lesson)
  (ana, bia, course, lesson)
}

// `react_lesson`, once Ana has corrected the first two captions and accepted the lesson.
pub fn hand_corrected_lesson() -> (TestClient, TestClient, Text, Text) {
  (ana, bia, course, lesson) = react_lesson()
  draft_id = correct(ana, lesson, 0, 14_400, first_two).text_at("draft")
  expect accept(ana, lesson, draft_id).status() == 200
  (ana, bia, course, lesson)
}

pub const narrower = `"line_characters":32`

// What `react_lesson`'s captions become with those lines.
pub const narrow_captions: List<Cue> = [
  cue(0, 2950, "Agora a gente importa o"),
  cue(14_400, 18_150, "React. Vamos salvar/e olhar o navegador."),
  cue(29_200, 32_950, "Depois rode npm run dev/no terminal."),
  cue(44_000, 45_750, "Pronto, subiu."),
]

// Checks that the lesson has just the captions that are built from these, and lists these drops.
pub fn expect_dropped(client: TestClient, lesson: Str, text: Str, heard: [HeardWord], starts: Str) {
  expected = draft.build(text, heard, limits.Limits {})
  shown = client.get("{lesson}/draft")
  expect shown.text_at("id") == expected.id and shown.int_at("passages.size") == 2
  expect shown.json_at("captions") == json.encode(cues_of(expected.captions))
  expect shown.json_at("corrections") == "[]" and shown.json_at("dropped_corrections") == starts
}
