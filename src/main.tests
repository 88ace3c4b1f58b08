// These tests run the real server on a simulated network, disk and clock.
import json
import runtime
import tasks
import server/access_test { Customer }
import server/request_search
import server/scenarios { anonymous, kill, Reply, set_disk_fault, start, TestClient }
import server/two_worlds
import ./captions { Cue, cues_of }
import ./draft
import ./helpers { cue, first_two, react_heard, react_script, spoken, third_line }
import ./limits { Limits }
import ./transcript { HeardWord }
import ./scenes/requests {
  accept, add_assistant, add_course, all_shown, approve_all, correct, correction_body,
  correction_path, log_in, post_scripts, put_transcript, put_words, set_limits, sign_up,
}
import ./scenes/samples {
  add_flagged_lesson, expect_dropped, flagged_heard, flagged_script, hand_corrected_lesson,
  narrow_captions, narrower, react_lesson, staffed_course,
}

pub fn with_server(scenario: fn()) { scenarios.run(main, scenario) }

test "one account's uploads at the same time take turns, so all are saved" with scenarios {
  with_server(() => {
    (_, bia, course) = staffed_course()
    _ = put_transcript(bia, course, "aula-01", "bom dia")
    statuses = simulate(only: [], () => tasks.map_index(3, i => {
      if i == 0 {
        put_transcript(bia, course, "aula-01", "boa noite").status()
      } else {
        post_scripts(bia, course, [("aula-01", "Boa noite.")]).status()
      }
    }))

    expect statuses == [200, 200, 200]
    expect bia.get("{course}/lessons").text_at("lessons.0.draft")
      == draft.build("Boa noite.", spoken("boa noite"), Limits {}).id
  })
}

test "an upload that has waited a minute for its turn is refused, and saves nothing"
    with scenarios {
  with_server(() => {
    (_, assistant, course) = staffed_course()
    (bia, upload) = (assistant.with_timeout(5m), each(Upload.all))
    ids = List.filled_by(5, at => "aula-0{at}")
    drafts = ids.map(id => "{add_flagged_lesson(bia, course, id)}/draft")
    before = bia.get(drafts[0]).body

    // On a slow disk, the first few of these take over a minute together.
    set_disk_fault(:slow(25s))
    began = Clock.monotonic()
    replies = tasks.map_index(ids.size, at => {
      reply = upload.send(bia, course, ids[at])
      if reply.status() == 429 { expect Clock.monotonic() - began >= 1m }
      reply
    })

    set_disk_fault(:ok)
    expect replies.any(reply => reply.status() == 429)
    for at, reply in replies {
      if reply.status() != 200 {
        expect reply.status() == 429 and reply.text_at("error") == "uploads_waiting"
        expect bia.get(drafts[at]).body == before
        expect upload.send(bia, course, ids[at]).status() == 200
      }

      expect bia.get(drafts[at]).text_at("id") == upload.draft_id()
    }
  })
}

// The two ways to change the draft that `add_flagged_lesson` builds.
type Upload = script | transcript

fn Upload.send(self, client: TestClient, course: Str, lesson: Str) -> Reply {
  match self {
    :script => post_scripts(client, course, [(lesson, "Boa noite.")])
    :transcript => put_transcript(client, course, lesson, "boa noite")
  }
}

fn Upload.draft_id(self) -> Text {
  match self {
    :script => draft.build("Boa noite.", spoken(flagged_heard), Limits {}).id
    :transcript => draft.build(flagged_script, spoken("boa noite"), Limits {}).id
  }
}

// This runs with a crash, a power loss, a full disk or a failed sync at each write in turn.
test "whatever fails, an upload is saved whole or not at all, and what's acknowledged is kept"
    with scenarios {
  with_server(() => {
    (ana, bia, course) = staffed_course()
    lesson = add_flagged_lesson(bia, course)
    for id in ["aula-02", "aula-03"] { _ = put_transcript(bia, course, id, "bom dia") }
    (draft_id, seen) = (approve_all(ana, lesson), ana.get("{lesson}/draft.vtt").body)
    (upload, acceptance) = simulate(
      () => (
        post_scripts(bia, course, [("aula-02", "Bom dia."), ("aula-03", "Bom dia!")]),
        accept(ana, lesson, draft_id),
      )
    )

    saved = ana.get("{course}/lessons")
    expect saved.text_at("lessons.1.status") == saved.text_at("lessons.2.status")
    if upload.end is :status(200) { expect saved.text_at("lessons.1.status") == "ready" }
    if acceptance.end is :status(200) { expect ana.get("{lesson}/captions.vtt").body == seen }
  })
}

test "whatever fails, an upload that succeeds was saved, and one that's refused wasn't"
    with scenarios {
  with_server(() => {
    (ana, bia, course) = staffed_course()
    lesson = add_flagged_lesson(bia, course)
    (before, upload) = (ana.get("{lesson}/draft").text_at("id"), each(Upload.all))
    reply = simulate(() => upload.send(bia, course, "aula-01"))
    saved = ana.get("{lesson}/draft").text_at("id")
    match reply.end {
      :status(200..=299) => expect saved == upload.draft_id()
      :status(400..=499) | :status(507) => expect saved == before

      // After a crash or a failed sync, the server itself can't say.
      else => expect saved == upload.draft_id() or saved == before
    }
  })
}

test "the teacher alone corrects a run of captions, and accepts them" with scenarios {
  with_server(() => {
    (ana, bia, _, lesson) = react_lesson()
    before = ana.get("{lesson}/draft")
    (path, body) =
      ("{lesson}/corrections", correction_body(before.text_at("id"), 0, 14_400, first_two))
    expect bia.post(path, body).status() == 403
    expect sign_up("caio").post(path, body).status() == 404

    reply = ana.post(path, body)
    expect reply.status() == 201 and reply.text_at("status") == "ready"
    shown = ana.get("{lesson}/draft")
    expect shown.text_at("id") == reply.text_at("draft")
      and shown.text_at("id") != before.text_at("id")
    expect shown.int_at("corrections.size") == 1
    expect shown.json_at("corrections.0.captions") == json.encode(first_two)
    expect shown.json_at("captions") == json.encode(
      first_two + [cue(29_200, 32_950, third_line), cue(44_000, 45_750, "Pronto, subiu.")]
    )
    expect shown.json_at("passages") == "[{before.json_at("passages.1")}]"
    expect shown.text_at("passages.0.review.verdict") == "approved"

    kill()
    start([])
    expect ana.get("{lesson}/draft").body == shown.body
    expect bia.post(path, body).status() == 403
    for stale in [ana.post(path, body), accept(ana, lesson, before.text_at("id"))] {
      expect stale.status() == 409 and stale.text_at("error") == "draft_changed"
    }

    expect accept(ana, lesson, shown.text_at("id")).text_at("status") == "accepted"
    file = ana.get("{lesson}/captions.vtt").body
    expect file == ana.get("{lesson}/draft.vtt").body
      and file.starts_with(
        "WEBVTT\n\n00:00:00.000 --> 00:00:03.350\nAgora a gente importa o React.\n\n"
          + "00:00:14.800 --> 00:00:18.150\nVamos salvar e olhar o navegador.\n\n"
      )
  })
}

test "a refused correction says why, and leaves the draft as it was" with scenarios {
  with_server(() => {
    (ana, _, _, lesson) = react_lesson()
    before = ana.get("{lesson}/draft").body
    halves = [cue(29_200, 31_000, "Depois rode npm"), cue(31_000, 32_950, "run dev no terminal.")]
    refusals: List<(Int, List<Cue>, Str)> = [
      (29_200, [cue(29_200, 32_950, "Depois rode npm/run dev no terminal.")], "splits_code_name"),
      (29_200, halves, "splits_code_name"),
      (29_200, [cue(29_200, 32_950, "Depois roda npm run dev no terminal.")], "words_differ"),
      (29_200, [cue(29_200, 32_950, "Depois rode/npm run dev/no terminal.")], "bad_caption"),
      (29_200, [cue(29_200, 29_200, third_line)], "bad_caption"),
      (29_200, [cue(-1, 86_400_001, third_line)], "bad_caption"),
      (29_200, [cue(18_149, 32_950, third_line)], "overlap"),
      (29_200, [cue(29_200, 44_001, third_line)], "overlap"),
      (29_201, [cue(29_200, 32_950, third_line)], "no_such_captions"),
      (29_200, [], "bad_request"),
      (29_200, List.filled(500, halves[0]), "words_differ"),
      (29_200, List.filled(501, halves[0]), "bad_request"),
    ]

    for (first_ms, cues, code) in refusals {
      refused = correct(ana, lesson, first_ms, 29_200, cues)
      expect refused.status() == 400 and refused.text_at("error") == code
      expect ana.get("{lesson}/draft").body == before
    }

    expect ana.post("{lesson}/corrections", correction_body("old", 1, 1, halves)).status() == 409
    expect correct(ana, lesson, 29_200, 29_200, [cue(18_150, 44_000, third_line)]).status() == 201
  })
}

test "a corrected caption that's too fast joins the passages beside it" with scenarios {
  with_server(() => {
    (ana, _, _, lesson) = react_lesson()
    passages = ana.get("{lesson}/draft").json_at("passages")
    _ = correct(ana, lesson, 29_200, 29_200, [cue(29_200, 31_318, third_line)])
    expect ana.get("{lesson}/draft").json_at("passages") == passages

    _ = correct(ana, lesson, 29_200, 29_200, [cue(29_200, 31_317, third_line)])
    shown = ana.get("{lesson}/draft")
    expect shown.int_at("passages.size") == 1 and shown.int_at("passages.0.captions.size") == 3
    expect shown.json_at("passages.0.flags")
      == `{"low_agreement":true,"too_fast":true,"long_line":false,"unsure_timing":true}`
    expect shown.json_at("passages.0.review") == "null"
    expect accept(ana, lesson, shown.text_at("id")).text_at("error") == "open_passages"
  })
}

test "a corrected caption may span a long pause, and is flagged for a long line" with scenarios {
  with_server(() => {
    (ana, _, _, lesson) = react_lesson()
    text = "React. Vamos salvar e olhar o navegador. Depois/rode npm run dev no terminal."
    expect correct(ana, lesson, 14_400, 29_200, [cue(14_400, 32_950, text)]).status() == 201
    shown = ana.get("{lesson}/draft")
    expect shown.int_at("passages.size") == 1 and shown.int_at("passages.0.captions.size") == 2
    expect shown.json_at("passages.0.flags")
      == `{"low_agreement":true,"too_fast":false,"long_line":true,"unsure_timing":true}`
    expect shown.text_at("passages.0.heard")
      .ends_with("navegador depois rode npm run dev no terminal tá bom")
  })
}

test "corrections that meet are one, and removing it brings back the built captions"
    with scenarios {
  with_server(() => {
    (ana, bia, _, lesson) = hand_corrected_lesson()
    (smaller, file) = (correction_path(ana, lesson), ana.get("{lesson}/captions.vtt").body)
    third = cue(29_000, 32_950, third_line)
    _ = correct(ana, lesson, 29_200, 29_200, [third])
    joined = ana.get("{lesson}/draft")
    expect joined.int_at("corrections.size") == 1
    expect joined.json_at("corrections.0.captions") == json.encode(first_two + [third])
    expect ana.delete(smaller).status() == 404

    path = correction_path(ana, lesson)
    expect bia.delete(path).status() == 403
    expect ana.delete(path).status() == 204
    expect ana.delete(path).status() == 404

    built = draft.build(react_script, spoken(react_heard), Limits {})
    shown = ana.get("{lesson}/draft")
    expect shown.text_at("id") == built.id and shown.json_at("corrections") == "[]"
    expect shown.json_at("captions") == json.encode(cues_of(built.captions))
    expect shown.json_at("passages.0.review") == "null"
    expect shown.text_at("passages.1.review.verdict") == "approved"
    expect shown.json_at("dropped_corrections") == "[]"
    expect ana.get("{lesson}/captions.vtt").body == file
  })
}

test "a correction outlasts uploads that leave its captions alone" with scenarios {
  with_server(() => {
    (ana, bia, course, lesson) = hand_corrected_lesson()
    before = ana.get("{lesson}/draft")
    expect put_transcript(bia, course, "aula-01", react_heard).text_at("status") == "accepted"
    expect post_scripts(bia, course, [("aula-01", react_script)]).text_at("lessons.0.status")
      == "accepted"
    expect ana.get("{lesson}/draft").body == before.body

    _ = post_scripts(bia, course, [("aula-01", react_script.replace("terminal.", "terminal!"))])
    shown = ana.get("{lesson}/draft")
    expect shown.json_at("corrections") == before.json_at("corrections")
    expect shown.json_at("captions.1") == json.encode(first_two[1]) and shown.contains("terminal!")
  })
}

test "a dropped correction never comes back, and is listed until the lesson is accepted"
    with scenarios {
  with_server(() => {
    (ana, bia, course, lesson) = hand_corrected_lesson()
    for text in [react_script.replace("salvar", "gravar"), react_script] {
      _ = post_scripts(bia, course, [("aula-01", text)])
      expect_dropped(ana, lesson, text, spoken(react_heard), "[0]")
    }

    _ = put_transcript(bia, course, "aula-01", react_heard)
    expect accept(ana, lesson, ana.get("{lesson}/draft").text_at("id")).status() == 409
    expect_dropped(ana, lesson, react_script, spoken(react_heard), "[0]")

    expect accept(ana, lesson, approve_all(ana, lesson)).text_at("status") == "accepted"
    expect_dropped(ana, lesson, react_script, spoken(react_heard), "[]")
  })
}

test "a lesson is shown with how many corrections were dropped, until it's accepted"
    with scenarios {
  with_server(() => {
    (ana, bia, course, lesson) = react_lesson()
    expect put_transcript(bia, course, "aula-02", "bom dia").int_at("dropped_corrections") == 0
    expect ana.get("{course}/lessons").int_at("lessons.0.dropped_corrections") == 0

    _ = correct(ana, lesson, 29_200, 29_200, [cue(29_000, 32_950, third_line)])
    text = react_script.replace("terminal.", "terminal!")
    for reply in [post_scripts(bia, course, [("aula-01", text)]), ana.get("{course}/lessons")] {
      expect reply.text_at("lessons.0.status") == "ready"
      expect reply.int_at("lessons.0.dropped_corrections") == 1
    }

    accepted = accept(ana, lesson, ana.get("{lesson}/draft").text_at("id"))
    expect accepted.int_at("dropped_corrections") == 0
    expect ana.get("{course}/lessons").int_at("lessons.0.dropped_corrections") == 0
  })
}

const tied_script = react_script.replace("React. Vamos", "`React. Vamos`")

test "a correction is dropped if it would split a new code name" with scenarios {
  with_server(() => {
    (ana, bia, course, lesson) = hand_corrected_lesson()
    _ = post_scripts(bia, course, [("aula-01", tied_script)])
    expect_dropped(ana, lesson, tied_script, spoken(react_heard), "[0]")
    expect ana.get("{lesson}/draft").text_at("id")
      == draft.build(react_script, spoken(react_heard), Limits {}).id
  })
}

test "a correction is dropped if its neighbor now overlaps it, and drops are listed once, in order"
    with scenarios {
  with_server(() => {
    (ana, bia, course, lesson) = react_lesson()
    _ = correct(ana, lesson, 29_200, 29_200, [cue(18_150, 32_950, third_line)])
    var heard = spoken(react_heard)
    heard[heard.find_where(it => it.text == "navegador") else panic("it's heard")].end_ms += 100
    _ = put_words(bia, course, "aula-01", heard)
    expect_dropped(ana, lesson, react_script, heard, "[18150]")

    for _ in 0..2 {
      _ = post_scripts(bia, course, [("aula-01", react_script)])
      expect correct(ana, lesson, 0, 14_400, first_two).status() == 201
      _ = post_scripts(bia, course, [("aula-01", tied_script)])
      expect_dropped(ana, lesson, tied_script, heard, "[0,18150]")
      expect ana.get("{course}/lessons").int_at("lessons.0.dropped_corrections") == 2
    }
  })
}

test "a correction that's repeated under its idempotency key gets its first reply" with scenarios {
  with_server(() => {
    (teacher, _, _, lesson) = react_lesson()
    body = correction_body(teacher.get("{lesson}/draft").text_at("id"), 0, 14_400, first_two)
    ana = teacher.with_header("idempotency-key", "k")
    for _ in 0..2 {
      expect ana.post("{lesson}/corrections", body).status() == 201
    }
  })
}

test "corrections, and the list of dropped ones, go with their lesson" with scenarios {
  with_server(() => {
    (ana, bia, course, lesson) = hand_corrected_lesson()
    _ = post_scripts(bia, course, [("aula-01", tied_script)])
    expect correct(ana, lesson, 29_200, 29_200, [cue(29_000, 32_950, third_line)]).status() == 201
    expect ana.delete(lesson).status() == 204

    _ = put_transcript(bia, course, "aula-01", react_heard)
    expect ana.post("{lesson}/corrections", correction_body("", 0, 14_400, first_two)).status()
      == 404
    _ = post_scripts(bia, course, [("aula-01", react_script)])
    expect_dropped(ana, lesson, react_script, spoken(react_heard), "[]")
  })
}

test "of two corrections to one draft at the same time, just one is saved" with scenarios {
  with_server(() => {
    (ana, _, _, lesson) = react_lesson()
    draft_id = ana.get("{lesson}/draft").text_at("id")
    cues = [cue(29_000, 32_950, third_line), cue(29_200, 33_000, third_line)]
    statuses = simulate(only: [], () => tasks.map_index(2, i => {
      ana.post("{lesson}/corrections", correction_body(draft_id, 29_200, 29_200, [cues[i]]))
        .status()
    }))

    expect statuses.sorted() == [201, 409]
    saved = cues[if statuses[0] == 201 { 0 } else { 1 }]
    expect ana.get("{lesson}/draft").json_at("captions.2") == json.encode(saved)
  })
}

test "a correction that races with an upload is kept, refused or listed as dropped" with scenarios {
  with_server(() => {
    (ana, bia, course, lesson) = react_lesson()
    body = correction_body(ana.get("{lesson}/draft").text_at("id"), 0, 14_400, first_two)

    // Neither script changes the draft's id, but only the first allows the correction.
    (text, allows) = each(("{react_script} ", true), (Text(tied_script), false))
    replies = simulate(only: [], () => tasks.map_index(2, i => {
      if i == 0 {
        ana.post("{lesson}/corrections", body)
      } else {
        post_scripts(bia, course, [("aula-01", text)])
      }
    }))

    (is_corrected, is_uploaded) = (replies[0].status() == 201, replies[1].status() == 200)
    expect is_corrected
      or (is_uploaded and not allows and replies[0].text_at("error") == "splits_code_name")
    expect is_uploaded or replies[1].text_at("error") == "lesson_changed"

    shown = ana.get("{lesson}/draft")
    is_kept = is_corrected and (allows or not is_uploaded)
    expect (shown.text_at("script") == text) == is_uploaded
    expect shown.int_at("corrections.size") == (if is_kept { 1 } else { 0 })
    expect shown.json_at("dropped_corrections")
      == if is_corrected and not is_kept { "[0]" } else { "[]" }
  })
}

test "an upload that races with a removal or an acceptance brings nothing back" with scenarios {
  with_server(() => {
    (ana, bia, course, lesson) = hand_corrected_lesson()
    _ = post_scripts(bia, course, [("aula-01", tied_script)])
    _ = correct(ana, lesson, 29_200, 29_200, [cue(29_000, 32_950, third_line)])
    (path, draft_id, removes) =
      (correction_path(ana, lesson), approve_all(ana, lesson), each(true, false))
    statuses = simulate(only: [], () => tasks.map_index(2, i => {
      if i == 0 {
        return post_scripts(bia, course, [("aula-01", react_script)]).status()
      }

      if removes { ana.delete(path).status() } else { accept(ana, lesson, draft_id).status() }
    }))

    shown = ana.get("{lesson}/draft")
    if removes {
      expect statuses[0] is 200 | 409
        and statuses[1] == 204
        and shown.json_at("corrections") == "[]"
    } else {
      expect statuses == [200, 200] and shown.json_at("dropped_corrections") == "[]"
    }
  })
}

test "whatever fails, a correction that succeeds was saved, and one that's refused wasn't"
    with scenarios {
  with_server(() => {
    (ana, _, _, lesson) = react_lesson()
    before = ana.get("{lesson}/draft")
    body = correction_body(before.text_at("id"), 0, 14_400, first_two)
    reply = simulate(() => ana.post("{lesson}/corrections", body))
    shown = ana.get("{lesson}/draft")
    is_saved = shown.json_at("corrections").contains(json.encode(first_two))
    expect is_saved or shown.body == before.body
    if reply.end is :status(200..=299) { expect is_saved }
    if reply.end is :status(400..=499) | :status(507) { expect not is_saved }
  })
}

fn limits_json(line: Int, speed: Int, agreement: Int) -> Text {
  json.object()
    .put("line_characters", line)
    .put("characters_per_second", speed)
    .put("agreement_percent", agreement)
    .finish()
}

test "new limits cut a draft again at once, and a passage that's the same keeps its review"
    with scenarios {
  with_server(() => {
    (ana, _, course, lesson) = react_lesson()
    reply = set_limits(ana, course, narrower)
    expect reply.status() == 200 and reply.json_at("limits") == limits_json(32, 17, 60)
    for _ in 0..2 {
      expect ana.get(course).body == reply.body
      shown = ana.get("{lesson}/draft")
      expect shown.json_at("captions") == json.encode(narrow_captions)
      expect shown.json_at("passages.0.review") == "null"
      expect shown.text_at("passages.1.review.verdict") == "approved"
      expect ana.get("{course}/lessons").text_at("lessons.0.status") == "in_review"
      kill()
      start([])
    }
  })
}

test "a limit that's left out stays, and the old limits bring back the draft but no review"
    with scenarios {
  with_server(() => {
    (ana, _, course, lesson) = react_lesson()
    first_id = ana.get("{lesson}/draft").text_at("id")
    _ = set_limits(ana, course, narrower)
    expect set_limits(ana, course, `"agreement_percent":0`).json_at("limits")
      == limits_json(32, 17, 0)
    lenient = ana.get("{lesson}/draft")
    expect lenient.json_at("passages.1.flags")
      == `{"low_agreement":false,"too_fast":false,"long_line":false,"unsure_timing":true}`
    expect lenient.json_at("passages.1.review") == "null"

    _ = set_limits(ana, course, `"line_characters":42,"agreement_percent":60`)
    shown = ana.get("{lesson}/draft")
    expect shown.text_at("id") == first_id
    for at in 0..2 { expect shown.json_at("passages.{at}.review") == "null" }
  })
}

test "limits that leave a draft the same, or stay the same themselves, keep its id and reviews"
    with scenarios {
  with_server(() => {
    (ana, _, course, lesson) = react_lesson()
    before = ana.get("{lesson}/draft").body
    for fields in [`"characters_per_second":20`, `"characters_per_second":20`, ""] {
      reply = set_limits(ana, course, fields)
      expect reply.status() == 200 and reply.json_at("limits") == limits_json(42, 20, 60)
      expect ana.get("{lesson}/draft").body == before
      expect ana.get("{course}/lessons").text_at("lessons.0.status") == "ready"
    }
  })
}

test "new limits apply to later uploads, and to no other course" with scenarios {
  with_server(() => {
    (ana, bia, course, _) = react_lesson()
    _ = put_transcript(bia, course, "aula-02", react_heard)
    other = add_course(ana)
    _ = put_transcript(ana, other, "aula-01", react_heard)
    _ = post_scripts(ana, other, [("aula-01", react_script)])
    before = all_shown(ana, other, "{other}/lessons/aula-01")

    expect set_limits(ana, course, narrower).status() == 200
    expect ana.get("{course}/lessons").text_at("lessons.1.status") == "needs_script"
    expect post_scripts(bia, course, [("aula-02", react_script)]).status() == 200
    expect put_transcript(bia, course, "aula-01", react_heard).status() == 200
    for id in ["aula-01", "aula-02"] {
      expect ana.get("{course}/lessons/{id}/draft").json_at("captions")
        == json.encode(narrow_captions)
    }

    expect all_shown(ana, other, "{other}/lessons/aula-01") == before
  })
}

test "only the teacher changes the limits, and a refused change leaves everything as it was"
    with scenarios {
  with_server(() => {
    (ana, bia, course, lesson) = react_lesson()
    (before, caio) = (all_shown(ana, course, lesson), sign_up("caio"))
    for fields in [narrower, ""] {
      refused = set_limits(bia, course, fields)
      expect refused.status() == 403 and refused.text_at("error") == "teacher_only"
      expect set_limits(caio, course, fields).status() == 404
    }

    for body in [`{}`, `{"limits":null}`, `{"limits":[]}`, `{"limits":{},"title":"Vue"}`] {
      expect ana.patch(course, body).status() == 400
    }

    for fields in [
      `"lines":3`,
      `"line_characters":null`,
      `"characters_per_second":null`,
      `"agreement_percent":null`,
      `"line_characters":32,"characters_per_second":101`,
      `"line_characters":15`,
      `"line_characters":121`,
      `"characters_per_second":0`,
      `"agreement_percent":-1`,
      `"agreement_percent":101`,
      `"line_characters":32.5`,
      `"line_characters":"32"`,
    ] {
      expect set_limits(ana, course, fields).status() == 400
    }

    expect all_shown(ana, course, lesson) == before
  })
}

test "new limits keep a correction whose built captions are the same, and flag it" with scenarios {
  with_server(() => {
    (ana, _, course, lesson) = react_lesson()
    own = cue(0, 3000, "Agora a gente importa o")
    _ = correct(ana, lesson, 0, 0, [own])
    before = ana.get("{lesson}/draft").json_at("corrections")
    _ = set_limits(ana, course, narrower)
    expect ana.get("{lesson}/draft").json_at("captions")
      == json.encode([own] + narrow_captions[1..])

    _ = set_limits(ana, course, `"characters_per_second":7`)
    shown = ana.get("{lesson}/draft")
    expect shown.json_at("corrections") == before and shown.json_at("dropped_corrections") == "[]"
    expect shown.json_at("passages.0.captions.0") == json.encode(own)
    expect shown.json_at("passages.0.flags.too_fast") == "true"

    // The draft isn't outdated, so it can be corrected further.
    expect ana.delete(correction_path(ana, lesson)).status() == 204
  })
}

test "new limits list a correction that they drop, and leave the accepted captions" with scenarios {
  with_server(() => {
    (ana, _, course, lesson) = hand_corrected_lesson()
    file = ana.get("{lesson}/captions.vtt").body
    _ = set_limits(ana, course, narrower)
    expect ana.get("{lesson}/draft").json_at("captions") == json.encode(narrow_captions)
    listed = ana.get("{course}/lessons")
    expect listed.text_at("lessons.0.status") == "in_review"
    expect listed.int_at("lessons.0.dropped_corrections") == 1
    expect ana.get("{lesson}/captions.vtt").body == file

    _ = set_limits(ana, course, `"line_characters":42`)
    expect_dropped(ana, lesson, react_script, spoken(react_heard), "[0]")
  })
}

test "a change of limits that's repeated under its idempotency key undoes no later one"
    with scenarios {
  with_server(() => {
    (ana, _, course, lesson) = react_lesson()
    keyed = ana.with_header("idempotency-key", "k")
    first = set_limits(keyed, course, narrower)
    _ = set_limits(ana, course, `"line_characters":50`)
    before = all_shown(ana, course, lesson)
    expect set_limits(keyed, course, narrower).body == first.body
    expect all_shown(ana, course, lesson) == before
  })
}

// What Bia or Ana does while Ana changes the limits. Only the first lesson has a script.
type Rival = new_script | first_script | new_transcript | first_transcript | deletion

test "whatever races with a change of limits, every draft follows the course's" with scenarios {
  with_server(() => {
    (ana, bia, course, lesson) = react_lesson()
    _ = put_transcript(bia, course, "aula-02", react_heard)
    (rival, text, reheard) = (each(Rival.all), "{react_script} Fim.", spoken("… {react_heard}"))
    replies = simulate(only: [], () => tasks.map_index(2, i => {
      if i == 0 { return set_limits(ana, course, narrower) }
      match rival {
        :new_script => post_scripts(bia, course, [("aula-01", text)])
        :first_script => post_scripts(bia, course, [("aula-02", text)])
        :new_transcript => put_words(bia, course, "aula-01", reheard)
        :first_transcript => put_words(bia, course, "aula-03", reheard)
        :deletion => ana.delete(lesson)
      }
    }))

    (is_changed, is_done) = (replies[0].status() == 200, replies[1].status() is 200 | 201 | 204)
    expect is_changed or (is_done and rival is not :first_transcript)
    expect is_done or rival is :new_script | :first_script | :new_transcript
    for reply in replies.filter(it => it.status() > 204) {
      expect reply.status() == 409 and reply.text_at("error") == "lesson_changed"
    }

    chosen = Limits { line_characters: if is_changed { 32 } else { 42 } }
    expect ana.get(course).json_at("limits") == json.encode(chosen)

    var sources: List<(Text, List<HeardWord>)> = [(react_script, spoken(react_heard))]
    if is_done {
      match rival {
        :new_script => sources[0].0 = text
        :first_script => sources.push((text, spoken(react_heard)))
        :new_transcript => sources[0].1 = reheard
        :first_transcript => {}
        :deletion => sources.clear()
      }
    }

    for at in 0..2 {
      shown = ana.get("{course}/lessons/aula-0{at + 1}/draft")
      if sources.get(at) is some((script, heard)) {
        expect shown.text_at("id") == draft.build(script, heard, chosen).id
      } else {
        expect shown.status() == 404
      }
    }
  })
}

test "the teacher's changes of limits, corrections and uploads take turns, so none is lost"
    with scenarios {
  with_server(() => {
    (ana, _, course, lesson) = react_lesson()
    _ = correct(ana, lesson, 0, 0, [cue(0, 3000, "Agora a gente importa o")])
    (path, text) = (correction_path(ana, lesson), "{react_script} Fim.")
    statuses = simulate(only: [], () => tasks.map_index(4, i => match i {
      0 => set_limits(ana, course, narrower).status()
      1 => set_limits(ana, course, `"agreement_percent":0`).status()
      2 => post_scripts(ana, course, [("aula-01", text)]).status()
      else => ana.delete(path).status()
    }))

    expect statuses == [200, 200, 200, 204]
    expect ana.get(course).json_at("limits") == limits_json(32, 17, 0)
    chosen = Limits { line_characters: 32, agreement_percent: 0 }
    expect ana.get("{lesson}/draft").text_at("id")
      == draft.build(text, spoken(react_heard), chosen).id
  })
}

test "limits that stay the same never get in an upload's way" with scenarios {
  with_server(() => {
    (ana, bia, course, _) = react_lesson()
    statuses = simulate(only: [], () => tasks.map_index(2, i => {
      if i == 0 {
        set_limits(ana, course, `"line_characters":42`).status()
      } else {
        post_scripts(bia, course, [("aula-01", "Boa noite.")]).status()
      }
    }))

    expect statuses == [200, 200]
  })
}

test "a change of limits that has waited a minute for its turn is refused" with scenarios {
  with_server(() => {
    ana = sign_up("ana").with_timeout(5m)
    paths = List.filled_by(5, _ => add_course(ana))

    // On a slow disk, the first few of these take over a minute together.
    set_disk_fault(:slow(25s))
    began = Clock.monotonic()
    replies = tasks.map_index(paths.size, at => {
      reply = set_limits(ana, paths[at], narrower)
      if reply.status() == 429 { expect Clock.monotonic() - began >= 1m }
      reply
    })

    set_disk_fault(:ok)
    expect replies.any(reply => reply.status() == 429)
    for at, reply in replies {
      is_saved = reply.status() == 200
      expect is_saved or (reply.status() == 429 and reply.text_at("error") == "uploads_waiting")
      expect ana.get(paths[at]).int_at("limits.line_characters") == if is_saved { 32 } else { 42 }
    }
  })
}

test "a change of limits is refused if memory is short, and saves nothing" with scenarios {
  with_server(() => {
    (ana, _, course, lesson) = react_lesson()
    before = all_shown(ana, course, lesson)
    runtime.simulate_memory_shortage(true)
    refused = set_limits(ana, course, narrower)
    expect refused.status() == 413 and refused.text_at("error") == "course_too_large"
    expect set_limits(ana, course, `"line_characters":42`).status() == 200
    expect all_shown(ana, course, lesson) == before

    runtime.simulate_memory_shortage(false)
    expect set_limits(ana, course, narrower).status() == 200
  })
}

test "whatever fails, a change of limits reaches all of the lessons or none" with scenarios {
  with_server(() => {
    (ana, bia, course, _) = react_lesson()
    _ = put_transcript(bia, course, "aula-02", react_heard)
    _ = post_scripts(bia, course, [("aula-02", react_script)])
    before = ana.get("{course}/lessons").body
    reply = simulate(() => set_limits(ana, course, narrower))

    is_saved = ana.get(course).int_at("limits.line_characters") == 32
    if reply.end is :status(200..=299) { expect is_saved }
    if reply.end is :status(400..=499) | :status(507) { expect not is_saved }
    if is_saved {
      for id in ["aula-01", "aula-02"] {
        expect ana.get("{course}/lessons/{id}/draft").json_at("captions")
          == json.encode(narrow_captions)
      }
    } else {
      expect ana.get("{course}/lessons").body == before
    }
  })
}

// The next two tests find each route by themselves, starting from this.
fn set_up_customer(name: Str) -> Customer {
  (teacher, spare_session) = (sign_up(name), log_in(name))
  (assistant, dismissed) = (sign_up("{name}-assistant"), sign_up("{name}-dismissed"))
  course = add_course(teacher)
  _ = add_assistant(teacher, course, assistant)
  _ = put_transcript(assistant, course, "aula-01", "bom dia {name} … baixa os pacotes")
  _ = post_scripts(assistant, course, [("aula-01", "Bom dia, {name}. Instale tudo.")])
  lesson = "{course}/lessons/aula-01"
  _ = correct(teacher, lesson, 0, 0, [cue(0, 2000, "Bom dia, {name}.")])
  _ = teacher.delete(correction_path(teacher, lesson))
  _ = correct(teacher, lesson, 0, 0, [cue(0, 3000, "Bom dia,/{name}.")])
  _ = set_limits(teacher, course, narrower)
  _ = accept(teacher, lesson, approve_all(teacher, lesson))
  Customer {
    people: [teacher, assistant],
    refused: [
      (assistant, "PATCH DELETE /courses/:course"),
      (assistant, "POST /courses/:course/lessons/:lesson/accept"),
      (assistant, "PUT /courses/:course/lessons/:lesson/passages/*"),
      (assistant, "POST DELETE /courses/:course/lessons/:lesson/corrections/*"),
      (assistant, "DELETE /courses/:course/lessons/:lesson"),
      (assistant, "POST DELETE /courses/:course/assistants/*"),
    ],
    leavers: [
      (spare_session, spare_session.new_request("POST", "/logout", "")),
      (dismissed, teacher.new_request("DELETE", add_assistant(teacher, course, dismissed), "")),
    ],
  }
}

test "each route keeps customers apart" with scenarios {
  set_time_limit(5m)

  // A teacher may name any member as an assistant, even one who helps another teacher too.
  access_test.run(with_server, set_up_customer, [
    :shared_input("POST /courses/:course/assistants", "name"),
  ])
}

// This fails if a generated request breaks a rule in state.stet, causes a panic or gets a 500.
test "no sequence of requests breaks a rule" (seed: request_search.Seed) with scenarios {
  request_search.run(with_server, seed, set_up_customer)
}

// This tries every id and word of its scene in every input, so the scene has to be small.
test "nobody else can tell that Ana has a course" with scenarios {
  set_time_limit(5m)
  two_worlds.run(with_server, worlds => {
    (ana, caio) = (sign_up("ana"), sign_up("caio"))
    _ = add_course(caio)
    secret = worlds.secretly(owner: ana, outsiders: [caio, anonymous()], () => {
      created = ana.post("/courses", `{"title":"Segredo"}`)
      course = "/courses/{created.text_at("id")}"
      _ = put_transcript(ana, course, "aula-01", "tchau")
      _ = post_scripts(ana, course, [("aula-01", "Oi!")])
      path = "{course}/lessons/aula-01"
      expect accept(ana, path, approve_all(ana, path)).int_at("passages") == 1
      created
    })

    lesson = "/courses/{secret.text_at("id")}/lessons/aula-01"
    draft_id = draft.build("Oi!", spoken("tchau"), Limits {}).id
    for outsider in [caio, anonymous()] {
      _ = set_limits(outsider, "/courses/{secret.text_at("id")}", narrower)
      _ = accept(outsider, lesson, draft_id)
      _ = outsider.post("{lesson}/corrections", correction_body(draft_id, 0, 0, [cue(0, 9, "Oi!")]))
    }
  })
}
