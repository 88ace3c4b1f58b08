// Changing a course's limits.
import json
import runtime
import tasks
import server/scenarios { kill, start }
import ../draft
import ../helpers { cue, react_heard, react_script, spoken }
import ../limits { Limits }
import ../main { with_server }
import ../transcript { HeardWord }
import ./requests {
  add_course, all_shown, correct, correction_path, post_scripts, put_transcript, put_words,
  set_limits, sign_up,
}
import ./samples {
  add_react_lesson, expect_dropped, hand_corrected_lesson, narrow_captions, narrower, react_lesson,
}

with scenarios

fn limits_json(line: Int, speed: Int, agreement: Int) -> Text {
  json.object()
    .put("line_characters", line)
    .put("characters_per_second", speed)
    .put("agreement_percent", agreement)
    .finish()
}

test "new limits cut a draft again at once, and a passage that's the same keeps its review" {
  with_server(() => {
    (ana, _, course, lesson) = react_lesson()
    reply = set_limits(ana, course, narrower)
    expect reply.status() == 200 and reply.json_at("limits") == limits_json(32, 17, 60)
    for _ in 0..2 {
      expect ana.get(course).body == reply.body
      shown = ana.get("{lesson}/draft")
      expect shown.json_at("captions") == json.encode(narrow_captions)
      expect shown.json_at("passages.0.review") == "null"
      expect shown.text_at("passages.1.review.verdict") == "approved"
      expect ana.get("{course}/lessons").text_at("lessons.0.status") == "in_review"
      kill()
      start([])
    }
  })
}

test "a limit that's left out stays, and the old limits bring back the draft but no review" {
  with_server(() => {
    (ana, _, course, lesson) = react_lesson()
    first_id = ana.get("{lesson}/draft").text_at("id")
    _ = set_limits(ana, course, narrower)
    expect set_limits(ana, course, `"agreement_percent":0`).json_at("limits")
      == limits_json(32, 17, 0)
    lenient = ana.get("{lesson}/draft")
    expect lenient.json_at("passages.1.flags")
      == `{"low_agreement":false,"too_fast":false,"long_line":false,"unsure_timing":true}`
    expect lenient.json_at("passages.1.review") == "null"

    _ = set_limits(ana, course, `"line_characters":42,"agreement_percent":60`)
    shown = ana.get("{lesson}/draft")
    expect shown.text_at("id") == first_id
    for at in 0..2 { expect shown.json_at("passages.{at}.review") == "null" }
  })
}

test "limits that leave a draft the same, or stay the same themselves, keep its id and reviews" {
  with_server(() => {
    (ana, _, course, lesson) = react_lesson()
    before = ana.get("{lesson}/draft").body
    for fields in [`"characters_per_second":20`, `"characters_per_second":20`, ""] {
      reply = set_limits(ana, course, fields)
      expect reply.status() == 200 and reply.json_at("limits") == limits_json(42, 20, 60)
      expect ana.get("{lesson}/draft").body == before
      expect ana.get("{course}/lessons").text_at("lessons.0.status") == "ready"
    }
  })
}

test "new limits apply to later uploads, and to no other course" {
  with_server(() => {
    (ana, bia, course, _) = react_lesson()
    _ = put_transcript(bia, course, "aula-02", react_heard)
    other = add_course(ana)
    other_lesson = add_react_lesson(ana, other)
    before = all_shown(ana, other, other_lesson)

    expect set_limits(ana, course, narrower).status() == 200
    expect ana.get("{course}/lessons").text_at("lessons.1.status") == "needs_script"
    expect post_scripts(bia, course, [("aula-02", react_script)]).status() == 200
    expect put_transcript(bia, course, "aula-01", react_heard).status() == 200
    for id in ["aula-01", "aula-02"] {
      expect ana.get("{course}/lessons/{id}/draft").json_at("captions")
        == json.encode(narrow_captions)
    }

    expect all_shown(ana, other, other_lesson) == before
  })
}

test "only the teacher changes the limits, and a refused change leaves everything as it was" {
  with_server(() => {
    (ana, bia, course, lesson) = react_lesson()
    (before, caio) = (all_shown(ana, course, lesson), sign_up("caio"))
    for fields in [narrower, ""] {
      refused = set_limits(bia, course, fields)
      expect refused.status() == 403 and refused.text_at("error") == "teacher_only"
      expect set_limits(caio, course, fields).status() == 404
    }

    for body in [`{}`, `{"limits":null}`, `{"limits":[]}`, `{"limits":{},"title":"Vue"}`] {
      expect ana.patch(course, body).status() == 400
    }

    for fields in [
      `"lines":3`,
      `"line_characters":null`,
      `"characters_per_second":null`,
      `"agreement_percent":null`,
      `"line_characters":32,"characters_per_second":101`,
      `"line_characters":15`,
      `"line_characters":121`,
      `"characters_per_second":0`,
      `"agreement_percent":-1`,
      `"agreement_percent":101`,
      `"line_characters":32.5`,
      `"line_characters":"32"`,
    ] {
      expect set_limits(ana, course, fields).status() == 400
    }

    expect all_shown(ana, course, lesson) == before
  })
}

test "new limits keep a correction whose built captions are the same, and flag it" {
  with_server(() => {
    (ana, _, course, lesson) = react_lesson()
    own = cue(0, 3000, "Agora a gente importa o")
    _ = correct(ana, lesson, 0, 0, [own])
    before = ana.get("{lesson}/draft").json_at("corrections")
    _ = set_limits(ana, course, narrower)
    expect ana.get("{lesson}/draft").json_at("captions")
      == json.encode([own] + narrow_captions[1..])

    _ = set_limits(ana, course, `"characters_per_second":7`)
    shown = ana.get("{lesson}/draft")
    expect shown.json_at("corrections") == before and shown.json_at("dropped_corrections") == "[]"
    expect shown.json_at("passages.0.captions.0") == json.encode(own)
    expect shown.json_at("passages.0.flags.too_fast") == "true"

    // The draft isn't outdated, so it can be corrected further.
    expect ana.delete(correction_path(ana, lesson)).status() == 204
  })
}

test "new limits list a correction that they drop, and leave the accepted captions" {
  with_server(() => {
    (ana, _, course, lesson) = hand_corrected_lesson()
    file = ana.get("{lesson}/captions.vtt").body
    _ = set_limits(ana, course, narrower)
    expect ana.get("{lesson}/draft").json_at("captions") == json.encode(narrow_captions)
    listed = ana.get("{course}/lessons")
    expect listed.text_at("lessons.0.status") == "in_review"
    expect listed.int_at("lessons.0.dropped_corrections") == 1
    expect ana.get("{lesson}/captions.vtt").body == file

    _ = set_limits(ana, course, `"line_characters":42`)
    expect_dropped(ana, lesson, react_script, spoken(react_heard), "[0]")
  })
}

test "a change of limits that's repeated under its idempotency key undoes no later one" {
  with_server(() => {
    (ana, _, course, lesson) = react_lesson()
    keyed = ana.with_header("idempotency-key", "k")
    first = set_limits(keyed, course, narrower)
    _ = set_limits(ana, course, `"line_characters":50`)
    before = all_shown(ana, course, lesson)
    expect set_limits(keyed, course, narrower).body == first.body
    expect all_shown(ana, course, lesson) == before
  })
}

test "a change of limits is refused if memory is short, and saves nothing" {
  with_server(() => {
    (ana, _, course, lesson) = react_lesson()
    before = all_shown(ana, course, lesson)
    runtime.simulate_memory_shortage(true)
    refused = set_limits(ana, course, narrower)
    expect refused.status() == 413 and refused.text_at("error") == "course_too_large"
    expect set_limits(ana, course, `"line_characters":42`).status() == 200
    expect all_shown(ana, course, lesson) == before

    runtime.simulate_memory_shortage(false)
    expect set_limits(ana, course, narrower).status() == 200
  })
}

// What Bia or Ana does while Ana changes the limits. Only the first lesson has a script.
type Competing = new_script | first_script | new_transcript | first_transcript | deletion

test "whatever races with a change of limits, every draft follows the course's" {
  with_server(() => {
    (ana, bia, course, lesson) = react_lesson()
    _ = put_transcript(bia, course, "aula-02", react_heard)
    (competing, text, reheard) =
      (each(Competing.all), "{react_script} Fim.", spoken("… {react_heard}"))
    replies = simulate(only: [], () => tasks.map_index(2, i => {
      if i == 0 { return set_limits(ana, course, narrower) }
      match competing {
        :new_script => post_scripts(bia, course, [("aula-01", text)])
        :first_script => post_scripts(bia, course, [("aula-02", text)])
        :new_transcript => put_words(bia, course, "aula-01", reheard)
        :first_transcript => put_words(bia, course, "aula-03", reheard)
        :deletion => ana.delete(lesson)
      }
    }))

    (is_changed, is_done) = (replies[0].status() == 200, replies[1].status() is 200 | 201 | 204)
    expect is_changed or (is_done and competing is not :first_transcript)
    expect is_done or competing is :new_script | :first_script | :new_transcript
    for reply in replies.filter(it => it.status() > 204) {
      expect reply.status() == 409 and reply.text_at("error") == "lesson_changed"
    }

    chosen = Limits { line_characters: if is_changed { 32 } else { 42 } }
    expect ana.get(course).json_at("limits") == json.encode(chosen)

    var sources: List<(Text, List<HeardWord>)> = [(react_script, spoken(react_heard))]
    if is_done {
      match competing {
        :new_script => sources[0].0 = text
        :first_script => sources.push((text, spoken(react_heard)))
        :new_transcript => sources[0].1 = reheard
        :first_transcript => {}
        :deletion => sources.clear()
      }
    }

    for at in 0..2 {
      shown = ana.get("{course}/lessons/aula-0{at + 1}/draft")
      if sources.get(at) is some((script, heard)) {
        expect shown.text_at("id") == draft.build(script, heard, chosen).id
      } else {
        expect shown.status() == 404
      }
    }
  })
}

test "limits that stay the same never get in an upload's way" {
  with_server(() => {
    (ana, bia, course, _) = react_lesson()
    statuses = simulate(only: [], () => tasks.map_index(2, i => {
      if i == 0 {
        set_limits(ana, course, `"line_characters":42`).status()
      } else {
        post_scripts(bia, course, [("aula-01", "Boa noite.")]).status()
      }
    }))

    expect statuses == [200, 200]
  })
}

test "the teacher's changes of limits, corrections and uploads take turns, so none is lost" {
  with_server(() => {
    (ana, _, course, lesson) = react_lesson()
    _ = correct(ana, lesson, 0, 0, [cue(0, 3000, "Agora a gente importa o")])
    (path, text) = (correction_path(ana, lesson), "{react_script} Fim.")
    statuses = simulate(only: [], () => tasks.map_index(4, i => match i {
      0 => set_limits(ana, course, narrower).status()
      1 => set_limits(ana, course, `"agreement_percent":0`).status()
      2 => post_scripts(ana, course, [("aula-01", text)]).status()
      else => ana.delete(path).status()
    }))

    expect statuses == [200, 200, 200, 204]
    expect ana.get(course).json_at("limits") == limits_json(32, 17, 0)
    chosen = Limits { line_characters: 32, agreement_percent: 0 }
    expect ana.get("{lesson}/draft").text_at("id")
      == draft.build(text, spoken(react_heard), chosen).id
  })
}
