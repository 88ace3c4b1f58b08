// What holds for every request that rebuilds drafts: it takes its turn, and it's saved whole or not
// at all.
import json
import tasks
import server/scenarios { Reply, set_disk_fault, TestClient }
import ../draft
import ../helpers { first_two, react_heard, react_script, spoken }
import ../limits { Limits }
import ../main { with_server }
import ./requests {
  accept, add_assistant, add_course, all_shown, approve_all, correction_body, post_scripts,
  put_transcript, set_limits, sign_up,
}
import ./samples { add_flagged_lesson, add_react_lesson, narrow_captions, narrower, staffed_course }

with scenarios

// A course of two lessons that have `react_script`. The first one's passages are approved.
data Subject { course: Text, lessons: List<Text>, draft_id: Text }

fn add_subject(teacher: TestClient, assistant: TestClient) -> Subject {
  course = add_course(teacher)
  _ = add_assistant(teacher, course, assistant)
  lessons: List<Text> = [
    add_react_lesson(assistant, course),
    add_react_lesson(assistant, course, "aula-02"),
  ]
  Subject { course, lessons, draft_id: approve_all(teacher, lessons[0]) }
}

fn Subject.shown_to(self, client: TestClient) -> List<Text> {
  @lessons.flat_map(lesson => all_shown(client, @course, lesson))
}

// The requests that rebuild drafts, and their statuses if they succeed.
table Rebuild | success: Int | is_teacher_only: Bool {
  script      | 200          | false
  transcript  | 200          | false
  correction  | 201          | true
  limits      | 200          | true
}

fn Rebuild.send(self, client: TestClient, subject: Subject) -> Reply {
  Subject { course, lessons, draft_id } = subject
  match self {
    :script => post_scripts(client, course, [("aula-01", "Boa noite.")])
    :transcript => put_transcript(client, course, "aula-01", "boa noite")
    :correction =>
      client.post("{lessons[0]}/corrections", correction_body(draft_id, 0, 14_400, first_two))
    :limits => set_limits(client, course, narrower)
  }
}

fn Rebuild.expect_saved(self, client: TestClient, subject: Subject) {
  shown = client.get("{subject.lessons[0]}/draft")
  match self {
    :script =>
      expect shown.text_at("id") == draft.build("Boa noite.", spoken(react_heard), Limits {}).id
    :transcript =>
      expect shown.text_at("id") == draft.build(react_script, spoken("boa noite"), Limits {}).id
    :correction => expect shown.json_at("corrections.0.captions") == json.encode(first_two)
    :limits => {
      expect client.get(subject.course).int_at("limits.line_characters") == 32
      for lesson in subject.lessons {
        expect client.get("{lesson}/draft").json_at("captions") == json.encode(narrow_captions)
      }
    }
  }
}

test "one account's uploads at the same time take turns, so all are saved" {
  with_server(() => {
    (_, bia, course) = staffed_course()
    _ = put_transcript(bia, course, "aula-01", "bom dia")
    statuses = simulate(only: [], () => tasks.map_index(3, i => {
      if i == 0 {
        put_transcript(bia, course, "aula-01", "boa noite").status()
      } else {
        post_scripts(bia, course, [("aula-01", "Boa noite.")]).status()
      }
    }))

    expect statuses == [200, 200, 200]
    expect bia.get("{course}/lessons").text_at("lessons.0.draft")
      == draft.build("Boa noite.", spoken("boa noite"), Limits {}).id
  })
}

test "a request that has waited a minute for its turn is refused, and saves nothing" {
  with_server(() => {
    (ana, bia, rebuild) = (sign_up("ana"), sign_up("bia"), each(Rebuild.all))
    sender = (if rebuild.is_teacher_only { ana } else { bia }).with_timeout(5m)
    subjects = List.filled_by(5, _ => add_subject(ana, bia))
    before = subjects.map(subject => subject.shown_to(ana))

    // On a slow disk, the first few of these take over a minute together.
    set_disk_fault(:slow(25s))
    began = Clock.monotonic()
    replies = tasks.map_index(subjects.size, at => {
      reply = rebuild.send(sender, subjects[at])
      if reply.status() == 429 { expect Clock.monotonic() - began >= 1m }
      reply
    })

    set_disk_fault(:ok)
    expect replies.any(reply => reply.status() == 429)
    for at, reply in replies {
      if reply.status() != rebuild.success {
        expect reply.status() == 429 and reply.text_at("error") == "uploads_waiting"
        expect subjects[at].shown_to(ana) == before[at]
        expect rebuild.send(sender, subjects[at]).status() == rebuild.success
      }

      rebuild.expect_saved(ana, subjects[at])
    }
  })
}

// This runs with a crash, a power loss, a full disk or a failed sync at each write in turn.
test "whatever fails, a request that succeeds was saved whole, and one that's refused wasn't saved" {
  with_server(() => {
    (ana, bia, rebuild) = (sign_up("ana"), sign_up("bia"), each(Rebuild.all))
    (sender, subject) = (if rebuild.is_teacher_only { ana } else { bia }, add_subject(ana, bia))
    before = subject.shown_to(ana)
    reply = simulate(() => rebuild.send(sender, subject))
    is_saved = subject.shown_to(ana) != before
    if is_saved { rebuild.expect_saved(ana, subject) }
    match reply.end {
      :status(200..=299) => expect is_saved
      :status(400..=499) | :status(507) => expect not is_saved

      // After a crash or a failed sync, the server itself can't say.
      else => {}
    }
  })
}

test "whatever fails, all of an upload's scripts are saved or none, and an acknowledged acceptance is kept" {
  with_server(() => {
    (ana, bia, course) = staffed_course()
    lesson = add_flagged_lesson(bia, course)
    for id in ["aula-02", "aula-03"] { _ = put_transcript(bia, course, id, "bom dia") }
    (draft_id, seen) = (approve_all(ana, lesson), ana.get("{lesson}/draft.vtt").body)
    (upload, acceptance) = simulate(
      () => (
        post_scripts(bia, course, [("aula-02", "Bom dia."), ("aula-03", "Bom dia!")]),
        accept(ana, lesson, draft_id),
      )
    )

    saved = ana.get("{course}/lessons")
    expect saved.text_at("lessons.1.status") == saved.text_at("lessons.2.status")
    if upload.end is :status(200) { expect saved.text_at("lessons.1.status") == "ready" }
    if acceptance.end is :status(200) { expect ana.get("{lesson}/captions.vtt").body == seen }
  })
}
