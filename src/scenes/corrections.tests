// Correcting captions by hand, and what later uploads do to those corrections.
import json
import tasks
import server/scenarios { kill, start }
import ../captions { Cue, cues_of }
import ../draft
import ../helpers { cue, first_two, react_heard, react_script, spoken, third_line }
import ../limits { Limits }
import ../main { with_server }
import ./requests {
  accept, approve_all, correct, correction_body, correction_path, post_scripts, put_transcript,
  put_words, sign_up,
}
import ./samples { expect_dropped, hand_corrected_lesson, react_lesson }

with scenarios

// This makes one code name of the words that `first_two` puts in different captions.
const tied_script = react_script.replace("React. Vamos", "`React. Vamos`")

test "the teacher alone corrects a run of captions, and accepts them" {
  with_server(() => {
    (ana, bia, _, lesson) = react_lesson()
    before = ana.get("{lesson}/draft")
    (path, body) =
      ("{lesson}/corrections", correction_body(before.text_at("id"), 0, 14_400, first_two))
    expect bia.post(path, body).status() == 403
    expect sign_up("caio").post(path, body).status() == 404

    reply = ana.post(path, body)
    expect reply.status() == 201 and reply.text_at("status") == "ready"
    shown = ana.get("{lesson}/draft")
    expect shown.text_at("id") == reply.text_at("draft")
      and shown.text_at("id") != before.text_at("id")
    expect shown.int_at("corrections.size") == 1
    expect shown.json_at("corrections.0.captions") == json.encode(first_two)
    expect shown.json_at("captions") == json.encode(
      first_two + [cue(29_200, 32_950, third_line), cue(44_000, 45_750, "Pronto, subiu.")]
    )
    expect shown.json_at("passages") == "[{before.json_at("passages.1")}]"
    expect shown.text_at("passages.0.review.verdict") == "approved"

    kill()
    start([])
    expect ana.get("{lesson}/draft").body == shown.body
    expect bia.post(path, body).status() == 403
    for stale in [ana.post(path, body), accept(ana, lesson, before.text_at("id"))] {
      expect stale.status() == 409 and stale.text_at("error") == "draft_changed"
    }

    expect accept(ana, lesson, shown.text_at("id")).text_at("status") == "accepted"
    file = ana.get("{lesson}/captions.vtt").body
    expect file == ana.get("{lesson}/draft.vtt").body
      and file.starts_with(
        "WEBVTT\n\n00:00:00.000 --> 00:00:03.350\nAgora a gente importa o React.\n\n"
          + "00:00:14.800 --> 00:00:18.150\nVamos salvar e olhar o navegador.\n\n"
      )
  })
}

test "a refused correction says why, and leaves the draft as it was" {
  with_server(() => {
    (ana, _, _, lesson) = react_lesson()
    before = ana.get("{lesson}/draft").body
    halves = [cue(29_200, 31_000, "Depois rode npm"), cue(31_000, 32_950, "run dev no terminal.")]
    refusals: List<(Int, List<Cue>, Str)> = [
      (29_200, [cue(29_200, 32_950, "Depois rode npm/run dev no terminal.")], "splits_code_name"),
      (29_200, halves, "splits_code_name"),
      (29_200, [cue(29_200, 32_950, "Depois roda npm run dev no terminal.")], "words_differ"),
      (29_200, [cue(29_200, 32_950, "Depois rode/npm run dev/no terminal.")], "bad_caption"),
      (29_200, [cue(29_200, 29_200, third_line)], "bad_caption"),
      (29_200, [cue(-1, 86_400_001, third_line)], "bad_caption"),
      (29_200, [cue(18_149, 32_950, third_line)], "overlap"),
      (29_200, [cue(29_200, 44_001, third_line)], "overlap"),
      (29_201, [cue(29_200, 32_950, third_line)], "no_such_captions"),
      (29_200, [], "bad_request"),
      (29_200, List.filled(500, halves[0]), "words_differ"),
      (29_200, List.filled(501, halves[0]), "bad_request"),
    ]

    for (first_ms, cues, code) in refusals {
      refused = correct(ana, lesson, first_ms, 29_200, cues)
      expect refused.status() == 400 and refused.text_at("error") == code
      expect ana.get("{lesson}/draft").body == before
    }

    expect ana.post("{lesson}/corrections", correction_body("old", 1, 1, halves)).status() == 409
    expect correct(ana, lesson, 29_200, 29_200, [cue(18_150, 44_000, third_line)]).status() == 201
  })
}

test "a corrected caption that's too fast joins the passages beside it" {
  with_server(() => {
    (ana, _, _, lesson) = react_lesson()
    passages = ana.get("{lesson}/draft").json_at("passages")
    _ = correct(ana, lesson, 29_200, 29_200, [cue(29_200, 31_318, third_line)])
    expect ana.get("{lesson}/draft").json_at("passages") == passages

    _ = correct(ana, lesson, 29_200, 29_200, [cue(29_200, 31_317, third_line)])
    shown = ana.get("{lesson}/draft")
    expect shown.int_at("passages.size") == 1 and shown.int_at("passages.0.captions.size") == 3
    expect shown.json_at("passages.0.flags")
      == `{"low_agreement":true,"too_fast":true,"long_line":false,"unsure_timing":true}`
    expect shown.json_at("passages.0.review") == "null"
    expect accept(ana, lesson, shown.text_at("id")).text_at("error") == "open_passages"
  })
}

test "a corrected caption may span a long pause, and is flagged for a long line" {
  with_server(() => {
    (ana, _, _, lesson) = react_lesson()
    text = "React. Vamos salvar e olhar o navegador. Depois/rode npm run dev no terminal."
    expect correct(ana, lesson, 14_400, 29_200, [cue(14_400, 32_950, text)]).status() == 201
    shown = ana.get("{lesson}/draft")
    expect shown.int_at("passages.size") == 1 and shown.int_at("passages.0.captions.size") == 2
    expect shown.json_at("passages.0.flags")
      == `{"low_agreement":true,"too_fast":false,"long_line":true,"unsure_timing":true}`
    expect shown.text_at("passages.0.heard")
      .ends_with("navegador depois rode npm run dev no terminal tá bom")
  })
}

test "corrections that meet are one, and removing it brings back the built captions" {
  with_server(() => {
    (ana, bia, _, lesson) = hand_corrected_lesson()
    (smaller, file) = (correction_path(ana, lesson), ana.get("{lesson}/captions.vtt").body)
    third = cue(29_000, 32_950, third_line)
    _ = correct(ana, lesson, 29_200, 29_200, [third])
    joined = ana.get("{lesson}/draft")
    expect joined.int_at("corrections.size") == 1
    expect joined.json_at("corrections.0.captions") == json.encode(first_two + [third])
    expect ana.delete(smaller).status() == 404

    path = correction_path(ana, lesson)
    expect bia.delete(path).status() == 403
    expect ana.delete(path).status() == 204
    expect ana.delete(path).status() == 404

    expected = draft.build(react_script, spoken(react_heard), Limits {})
    shown = ana.get("{lesson}/draft")
    expect shown.text_at("id") == expected.id and shown.json_at("corrections") == "[]"
    expect shown.json_at("captions") == json.encode(cues_of(expected.captions))
    expect shown.json_at("passages.0.review") == "null"
    expect shown.text_at("passages.1.review.verdict") == "approved"
    expect shown.json_at("dropped_corrections") == "[]"
    expect ana.get("{lesson}/captions.vtt").body == file
  })
}

test "a correction that's repeated under its idempotency key gets its first reply" {
  with_server(() => {
    (teacher, _, _, lesson) = react_lesson()
    body = correction_body(teacher.get("{lesson}/draft").text_at("id"), 0, 14_400, first_two)
    ana = teacher.with_header("idempotency-key", "k")
    for _ in 0..2 {
      expect ana.post("{lesson}/corrections", body).status() == 201
    }
  })
}

test "a correction that changes nothing is listed and kept, and leaves the lesson accepted" {
  with_server(() => {
    (ana, bia, course, lesson) = react_lesson()
    draft_id = "735e3a4446cb1b5998475962972d4cb2"
    expect accept(ana, lesson, draft_id).status() == 200
    reply = correct(ana, lesson, 29_200, 29_200, [cue(29_200, 32_950, third_line)])
    expect reply.status() == 201 and reply.text_at("draft") == draft_id

    shown = ana.get("{lesson}/draft")
    expect shown.text_at("id") == draft_id and shown.int_at("corrections.size") == 1
    expect shown.text_at("corrections.0.id") == "bb560e21d3a82add98e4e6aa80e862cf"

    uploaded = post_scripts(bia, course, [("aula-01", react_script)])
    expect uploaded.text_at("lessons.0.status") == "accepted"
    expect ana.get("{lesson}/draft").body == shown.body
  })
}

test "a correction outlasts uploads that leave its captions alone" {
  with_server(() => {
    (ana, bia, course, lesson) = hand_corrected_lesson()
    before = ana.get("{lesson}/draft")
    expect put_transcript(bia, course, "aula-01", react_heard).text_at("status") == "accepted"
    expect post_scripts(bia, course, [("aula-01", react_script)]).text_at("lessons.0.status")
      == "accepted"
    expect ana.get("{lesson}/draft").body == before.body

    _ = post_scripts(bia, course, [("aula-01", react_script.replace("terminal.", "terminal!"))])
    shown = ana.get("{lesson}/draft")
    expect shown.json_at("corrections") == before.json_at("corrections")
    expect shown.json_at("captions.1") == json.encode(first_two[1]) and shown.contains("terminal!")
  })
}

test "a dropped correction never comes back, and is listed until the lesson is accepted" {
  with_server(() => {
    (ana, bia, course, lesson) = hand_corrected_lesson()
    for text in [react_script.replace("salvar", "gravar"), react_script] {
      _ = post_scripts(bia, course, [("aula-01", text)])
      expect_dropped(ana, lesson, text, spoken(react_heard), "[0]")
    }

    _ = put_transcript(bia, course, "aula-01", react_heard)
    expect accept(ana, lesson, ana.get("{lesson}/draft").text_at("id")).status() == 409
    expect_dropped(ana, lesson, react_script, spoken(react_heard), "[0]")

    expect accept(ana, lesson, approve_all(ana, lesson)).text_at("status") == "accepted"
    expect_dropped(ana, lesson, react_script, spoken(react_heard), "[]")
  })
}

test "a lesson is shown with how many corrections were dropped, until it's accepted" {
  with_server(() => {
    (ana, bia, course, lesson) = react_lesson()
    expect put_transcript(bia, course, "aula-02", "bom dia").int_at("dropped_corrections") == 0
    expect ana.get("{course}/lessons").int_at("lessons.0.dropped_corrections") == 0

    _ = correct(ana, lesson, 29_200, 29_200, [cue(29_000, 32_950, third_line)])
    text = react_script.replace("terminal.", "terminal!")
    for reply in [post_scripts(bia, course, [("aula-01", text)]), ana.get("{course}/lessons")] {
      expect reply.text_at("lessons.0.status") == "ready"
      expect reply.int_at("lessons.0.dropped_corrections") == 1
    }

    accepted = accept(ana, lesson, ana.get("{lesson}/draft").text_at("id"))
    expect accepted.int_at("dropped_corrections") == 0
    expect ana.get("{course}/lessons").int_at("lessons.0.dropped_corrections") == 0
  })
}

test "a correction is dropped if it would split a new code name" {
  with_server(() => {
    (ana, bia, course, lesson) = hand_corrected_lesson()
    _ = post_scripts(bia, course, [("aula-01", tied_script)])
    expect_dropped(ana, lesson, tied_script, spoken(react_heard), "[0]")
    expect ana.get("{lesson}/draft").text_at("id")
      == draft.build(react_script, spoken(react_heard), Limits {}).id
  })
}

test "a correction is dropped if its neighbor now overlaps it, and drops are listed once, in order" {
  with_server(() => {
    (ana, bia, course, lesson) = react_lesson()
    _ = correct(ana, lesson, 29_200, 29_200, [cue(18_150, 32_950, third_line)])
    var heard = spoken(react_heard)
    heard[heard.find_where(it => it.text == "navegador") else panic("it's heard")].end_ms += 100
    _ = put_words(bia, course, "aula-01", heard)
    expect_dropped(ana, lesson, react_script, heard, "[18150]")

    for _ in 0..2 {
      _ = post_scripts(bia, course, [("aula-01", react_script)])
      expect correct(ana, lesson, 0, 14_400, first_two).status() == 201
      _ = post_scripts(bia, course, [("aula-01", tied_script)])
      expect_dropped(ana, lesson, tied_script, heard, "[0,18150]")
      expect ana.get("{course}/lessons").int_at("lessons.0.dropped_corrections") == 2
    }
  })
}

test "corrections, and the list of dropped ones, go with their lesson" {
  with_server(() => {
    (ana, bia, course, lesson) = hand_corrected_lesson()
    _ = post_scripts(bia, course, [("aula-01", tied_script)])
    expect correct(ana, lesson, 29_200, 29_200, [cue(29_000, 32_950, third_line)]).status() == 201
    expect ana.delete(lesson).status() == 204

    _ = put_transcript(bia, course, "aula-01", react_heard)
    expect ana.post("{lesson}/corrections", correction_body("", 0, 14_400, first_two)).status()
      == 404
    _ = post_scripts(bia, course, [("aula-01", react_script)])
    expect_dropped(ana, lesson, react_script, spoken(react_heard), "[]")
  })
}

test "of two corrections to one draft at the same time, just one is saved" {
  with_server(() => {
    (ana, _, _, lesson) = react_lesson()
    draft_id = ana.get("{lesson}/draft").text_at("id")
    cues = [cue(29_000, 32_950, third_line), cue(29_200, 33_000, third_line)]
    statuses = simulate(only: [], () => tasks.map_index(2, i => {
      ana.post("{lesson}/corrections", correction_body(draft_id, 29_200, 29_200, [cues[i]]))
        .status()
    }))

    expect statuses.sorted() == [201, 409]
    saved = cues[if statuses[0] == 201 { 0 } else { 1 }]
    expect ana.get("{lesson}/draft").json_at("captions.2") == json.encode(saved)
  })
}

test "a correction that races with an upload is kept, refused or listed as dropped" {
  with_server(() => {
    (ana, bia, course, lesson) = react_lesson()
    body = correction_body(ana.get("{lesson}/draft").text_at("id"), 0, 14_400, first_two)

    // Neither script changes the draft's id, but only the first allows the correction.
    (text, allows) = each(("{react_script} ", true), (Text(tied_script), false))
    replies = simulate(only: [], () => tasks.map_index(2, i => {
      if i == 0 {
        ana.post("{lesson}/corrections", body)
      } else {
        post_scripts(bia, course, [("aula-01", text)])
      }
    }))

    (is_corrected, is_uploaded) = (replies[0].status() == 201, replies[1].status() == 200)
    expect is_corrected
      or (is_uploaded and not allows and replies[0].text_at("error") == "splits_code_name")
    expect is_uploaded or replies[1].text_at("error") == "lesson_changed"

    shown = ana.get("{lesson}/draft")
    is_kept = is_corrected and (allows or not is_uploaded)
    expect (shown.text_at("script") == text) == is_uploaded
    expect shown.int_at("corrections.size") == (if is_kept { 1 } else { 0 })
    expect shown.json_at("dropped_corrections")
      == if is_corrected and not is_kept { "[0]" } else { "[]" }
  })
}

test "an upload that races with a removal or an acceptance brings nothing back" {
  with_server(() => {
    (ana, bia, course, lesson) = hand_corrected_lesson()
    _ = post_scripts(bia, course, [("aula-01", tied_script)])
    _ = correct(ana, lesson, 29_200, 29_200, [cue(29_000, 32_950, third_line)])
    (path, draft_id, removes) =
      (correction_path(ana, lesson), approve_all(ana, lesson), each(true, false))
    statuses = simulate(only: [], () => tasks.map_index(2, i => {
      if i == 0 {
        return post_scripts(bia, course, [("aula-01", react_script)]).status()
      }

      if removes { ana.delete(path).status() } else { accept(ana, lesson, draft_id).status() }
    }))

    shown = ana.get("{lesson}/draft")
    if removes {
      expect statuses[0] is 200 | 409
        and statuses[1] == 204
        and shown.json_at("corrections") == "[]"
    } else {
      expect statuses == [200, 200] and shown.json_at("dropped_corrections") == "[]"
    }
  })
}
