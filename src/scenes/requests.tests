// The requests that the scenes send. `course` and `lesson` are paths, and `id` is a lesson's id.
import json
import server/scenarios { Reply, TestClient, anonymous, as_user }
import ../captions { Cue }
import ../helpers { spoken }
import ../transcript { HeardWord }

pub fn sign_up(name: Str) -> TestClient {
  as_user(name).with_login(anonymous().post("/join", "name={name}&password={name}+password", :form))
}

pub fn log_in(name: Str) -> TestClient {
  as_user(name)
    .with_login(anonymous().post("/login", "name={name}&password={name}+password", :form))
}

// Returns the course's path.
pub fn add_course(teacher: TestClient) -> Text {
  "/courses/{teacher.post("/courses", json.object().put("title", "React, by {teacher.name}").finish()).text_at("id")}"
}

// Returns the path that removes them again.
pub fn add_assistant(teacher: TestClient, course: Str, assistant: TestClient) -> Text {
  added = teacher.post("{course}/assistants", json.object().put("name", assistant.name).finish())
  "{course}/assistants/{added.text_at("id")}"
}

pub fn put_words(client: TestClient, course: Str, id: Str, words: List<HeardWord>) -> Reply {
  client.put("{course}/lessons/{id}/transcript", json.object().put("words", words).finish())
}

pub fn put_transcript(client: TestClient, course: Str, id: Str, heard: Str) -> Reply {
  put_words(client, course, id, spoken(heard))
}

data Script is json.Json { lesson: Text, text: Text }

pub fn post_scripts(client: TestClient, course: Str, scripts: [(Text, Text)]) -> Reply {
  listed = scripts.map(((id, text)) => Script { lesson: id, text })
  client.post("{course}/scripts", json.object().put("scripts", listed).finish())
}

pub fn review_path(client: TestClient, lesson: Str, passage: Int) -> Text {
  "{lesson}/passages/{client.get("{lesson}/draft").text_at("passages.{passage}.id")}/review"
}

pub const approval = `{"verdict":"approved"}`

// Approves every passage, and returns the draft's id.
pub fn approve_all(teacher: TestClient, lesson: Str) -> Text {
  shown = teacher.get("{lesson}/draft")
  for at in 0..shown.int_at("passages.size") {
    expect teacher.put(review_path(teacher, lesson, at), approval).status() == 200
  }

  shown.text_at("id")
}

pub fn accept(client: TestClient, lesson: Str, draft_id: Str) -> Reply {
  client.post("{lesson}/accept", json.object().put("draft", draft_id).finish())
}

pub fn correction_body(draft_id: Str, first_ms: Int, last_ms: Int, cues: List<Cue>) -> Text {
  json.object()
    .put("draft", draft_id)
    .put("first_ms", first_ms)
    .put("last_ms", last_ms)
    .put("captions", cues)
    .finish()
}

// Corrects the lesson's current draft.
pub fn correct(
  client: TestClient,
  lesson: Str,
  first_ms: Int,
  last_ms: Int,
  cues: List<Cue>,
) -> Reply {
  draft_id = client.get("{lesson}/draft").text_at("id")
  client.post("{lesson}/corrections", correction_body(draft_id, first_ms, last_ms, cues))
}

pub fn correction_path(client: TestClient, lesson: Str) -> Text {
  "{lesson}/corrections/{client.get("{lesson}/draft").text_at("corrections.0.id")}"
}

pub fn set_limits(client: TestClient, course: Str, fields: Str) -> Reply {
  client.patch(course, "\{\"limits\":\{{fields}}}")
}

// All that's shown of a course that has just this lesson.
pub fn all_shown(client: TestClient, course: Str, lesson: Str) -> List<Text> {
  [Text(course), "{course}/lessons", "{lesson}/draft"].map(path => client.get(path).body)
}
