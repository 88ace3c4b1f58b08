// What holds for every request that rebuilds drafts: it takes its turn, and it's saved whole or not
// at all.
import json
import tasks
import server/scenarios { Reply, set_disk_fault, TestClient }
import ../draft
import ../helpers { first_two, react_heard, react_script, spoken }
import ../limits { Limits }
import ../main { with_server }
import ./requests {
  accept, add_course, approve_all, correction_body, post_scripts, put_transcript, set_limits,
  sign_up,
}
import ./samples {
  add_flagged_lesson, flagged_heard, flagged_script, narrow_captions, narrower, react_lesson,
  staffed_course,
}

with scenarios

// The two ways to change the draft that `add_flagged_lesson` builds.
type Upload = script | transcript

fn Upload.send(self, client: TestClient, course: Str, lesson: Str) -> Reply {
  match self {
    :script => post_scripts(client, course, [(lesson, "Boa noite.")])
    :transcript => put_transcript(client, course, lesson, "boa noite")
  }
}

fn Upload.draft_id(self) -> Text {
  match self {
    :script => draft.build("Boa noite.", spoken(flagged_heard), Limits {}).id
    :transcript => draft.build(flagged_script, spoken("boa noite"), Limits {}).id
  }
}

test "one account's uploads at the same time take turns, so all are saved" {
  with_server(() => {
    (_, bia, course) = staffed_course()
    _ = put_transcript(bia, course, "aula-01", "bom dia")
    statuses = simulate(only: [], () => tasks.map_index(3, i => {
      if i == 0 {
        put_transcript(bia, course, "aula-01", "boa noite").status()
      } else {
        post_scripts(bia, course, [("aula-01", "Boa noite.")]).status()
      }
    }))

    expect statuses == [200, 200, 200]
    expect bia.get("{course}/lessons").text_at("lessons.0.draft")
      == draft.build("Boa noite.", spoken("boa noite"), Limits {}).id
  })
}

test "an upload that has waited a minute for its turn is refused, and saves nothing" {
  with_server(() => {
    (_, assistant, course) = staffed_course()
    (bia, upload) = (assistant.with_timeout(5m), each(Upload.all))
    ids = List.filled_by(5, at => "aula-0{at}")
    drafts = ids.map(id => "{add_flagged_lesson(bia, course, id)}/draft")
    before = bia.get(drafts[0]).body

    // On a slow disk, the first few of these take over a minute together.
    set_disk_fault(:slow(25s))
    began = Clock.monotonic()
    replies = tasks.map_index(ids.size, at => {
      reply = upload.send(bia, course, ids[at])
      if reply.status() == 429 { expect Clock.monotonic() - began >= 1m }
      reply
    })

    set_disk_fault(:ok)
    expect replies.any(reply => reply.status() == 429)
    for at, reply in replies {
      if reply.status() != 200 {
        expect reply.status() == 429 and reply.text_at("error") == "uploads_waiting"
        expect bia.get(drafts[at]).body == before
        expect upload.send(bia, course, ids[at]).status() == 200
      }

      expect bia.get(drafts[at]).text_at("id") == upload.draft_id()
    }
  })
}

test "a change of limits that has waited a minute for its turn is refused" {
  with_server(() => {
    ana = sign_up("ana").with_timeout(5m)
    paths = List.filled_by(5, _ => add_course(ana))

    // On a slow disk, the first few of these take over a minute together.
    set_disk_fault(:slow(25s))
    began = Clock.monotonic()
    replies = tasks.map_index(paths.size, at => {
      reply = set_limits(ana, paths[at], narrower)
      if reply.status() == 429 { expect Clock.monotonic() - began >= 1m }
      reply
    })

    set_disk_fault(:ok)
    expect replies.any(reply => reply.status() == 429)
    for at, reply in replies {
      is_saved = reply.status() == 200
      expect is_saved or (reply.status() == 429 and reply.text_at("error") == "uploads_waiting")
      expect ana.get(paths[at]).int_at("limits.line_characters") == if is_saved { 32 } else { 42 }
    }
  })
}

// This runs with a crash, a power loss, a full disk or a failed sync at each write in turn.
test "whatever fails, an upload is saved whole or not at all, and what's acknowledged is kept" {
  with_server(() => {
    (ana, bia, course) = staffed_course()
    lesson = add_flagged_lesson(bia, course)
    for id in ["aula-02", "aula-03"] { _ = put_transcript(bia, course, id, "bom dia") }
    (draft_id, seen) = (approve_all(ana, lesson), ana.get("{lesson}/draft.vtt").body)
    (upload, acceptance) = simulate(
      () => (
        post_scripts(bia, course, [("aula-02", "Bom dia."), ("aula-03", "Bom dia!")]),
        accept(ana, lesson, draft_id),
      )
    )

    saved = ana.get("{course}/lessons")
    expect saved.text_at("lessons.1.status") == saved.text_at("lessons.2.status")
    if upload.end is :status(200) { expect saved.text_at("lessons.1.status") == "ready" }
    if acceptance.end is :status(200) { expect ana.get("{lesson}/captions.vtt").body == seen }
  })
}

test "whatever fails, an upload that succeeds was saved, and one that's refused wasn't" {
  with_server(() => {
    (ana, bia, course) = staffed_course()
    lesson = add_flagged_lesson(bia, course)
    (before, upload) = (ana.get("{lesson}/draft").text_at("id"), each(Upload.all))
    reply = simulate(() => upload.send(bia, course, "aula-01"))
    saved = ana.get("{lesson}/draft").text_at("id")
    match reply.end {
      :status(200..=299) => expect saved == upload.draft_id()
      :status(400..=499) | :status(507) => expect saved == before

      // After a crash or a failed sync, the server itself can't say.
      else => expect saved == upload.draft_id() or saved == before
    }
  })
}

test "whatever fails, a correction that succeeds was saved, and one that's refused wasn't" {
  with_server(() => {
    (ana, _, _, lesson) = react_lesson()
    before = ana.get("{lesson}/draft")
    body = correction_body(before.text_at("id"), 0, 14_400, first_two)
    reply = simulate(() => ana.post("{lesson}/corrections", body))
    shown = ana.get("{lesson}/draft")
    is_saved = shown.json_at("corrections").contains(json.encode(first_two))
    expect is_saved or shown.body == before.body
    if reply.end is :status(200..=299) { expect is_saved }
    if reply.end is :status(400..=499) | :status(507) { expect not is_saved }
  })
}

test "whatever fails, a change of limits reaches all of the lessons or none" {
  with_server(() => {
    (ana, bia, course, _) = react_lesson()
    _ = put_transcript(bia, course, "aula-02", react_heard)
    _ = post_scripts(bia, course, [("aula-02", react_script)])
    before = ana.get("{course}/lessons").body
    reply = simulate(() => set_limits(ana, course, narrower))

    is_saved = ana.get(course).int_at("limits.line_characters") == 32
    if reply.end is :status(200..=299) { expect is_saved }
    if reply.end is :status(400..=499) | :status(507) { expect not is_saved }
    if is_saved {
      for id in ["aula-01", "aula-02"] {
        expect ana.get("{course}/lessons/{id}/draft").json_at("captions")
          == json.encode(narrow_captions)
      }
    } else {
      expect ana.get("{course}/lessons").body == before
    }
  })
}
