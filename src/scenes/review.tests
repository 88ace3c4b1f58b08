// Reviewing passages, and accepting a lesson.
import json
import tasks
import server/scenarios
import ../helpers { spoken }
import ../main { with_server }
import ./requests {
  accept, approval, approve_all, post_scripts, put_transcript, put_words, review_path,
}
import ./samples { add_flagged_lesson, flagged_heard, flagged_script, staffed_course }

with scenarios

test "the teacher sees each flagged passage beside what was heard, and reviews it" {
  with_server(() => {
    (ana, bia, course) = staffed_course()
    lesson = add_flagged_lesson(bia, course)
    shown = ana.get("{lesson}/draft")
    expect shown.json_at("captions.0") == `{"start_ms":0,"end_ms":2150,"lines":["Use useState."]}`
    expect shown.text_at("passages.0.captions.0.lines.0") == "Instale tudo."
    expect shown.text_at("passages.0.heard") == "baixa os pacotes"
    expect shown.json_at("passages.0.flags")
      == `{"low_agreement":true,"too_fast":false,"long_line":false,"unsure_timing":true}`

    (first, second) = (review_path(ana, lesson, 0), review_path(ana, lesson, 1))
    expect bia.put(first, approval).status() == 403
    expect ana.put(first, approval).text_at("status") == "in_review"
    expect ana.put(second, `{"verdict":"needs_changes","note":"É tchau."}`).text_at("status")
      == "needs_changes"
    expect bia.get("{lesson}/draft").text_at("passages.1.review.note") == "É tchau."
    expect ana.put(second, approval).text_at("status") == "ready"
  })
}

test "a review's note has at most 2,000 characters" {
  with_server(() => {
    (ana, bia, course) = staffed_course()
    path = review_path(ana, add_flagged_lesson(bia, course), 0)
    for (size, status) in [(2000, 200), (2001, 400)] {
      body = json.object().put("verdict", "approved").put("note", "é".repeat(size)).finish()
      expect ana.put(path, body).status() == status
    }
  })
}

test "a new script keeps the reviews of only the passages that it leaves alone" {
  with_server(() => {
    (ana, bia, course) = staffed_course()
    lesson = add_flagged_lesson(bia, course)
    (first, second) = (review_path(ana, lesson, 0), review_path(ana, lesson, 1))
    for path in [first, second] { _ = ana.put(path, approval) }

    changed = post_scripts(bia, course, [("aula-01", flagged_script.replace("aqui", "assim"))])
    expect changed.int_at("lessons.0.passages") == 2
      and changed.int_at("lessons.0.open_passages") == 1
    expect ana.get("{lesson}/draft").json_at("passages.1.review") == "null"
    expect ana.put(second, approval).status() == 404
  })
}

test "a dropped review doesn't come back with its passage" {
  with_server(() => {
    (ana, bia, course) = staffed_course()
    lesson = add_flagged_lesson(bia, course)
    id = approve_all(ana, lesson)
    if each(true, false) {
      _ = post_scripts(bia, course, [("aula-01", flagged_script.replace("aqui", "assim"))])
    } else {
      _ = put_transcript(bia, course, "aula-01", flagged_heard.replace("tchau", "falou"))
    }

    _ = add_flagged_lesson(bia, course)
    shown = ana.get("{lesson}/draft")
    expect shown.text_at("id") == id
    expect shown.text_at("passages.0.review.verdict") == "approved"
    expect shown.json_at("passages.1.review") == "null"
    expect accept(ana, lesson, id).text_at("error") == "open_passages"
  })
}

test "the teacher accepts a lesson once every passage is approved" {
  with_server(() => {
    (ana, bia, course) = staffed_course()
    lesson = add_flagged_lesson(bia, course)
    id = ana.get("{lesson}/draft").text_at("id")
    _ = ana.put(review_path(ana, lesson, 0), approval)
    expect accept(ana, lesson, id).text_at("error") == "open_passages"
    _ = ana.put(review_path(ana, lesson, 1), `{"verdict":"needs_changes"}`)
    expect accept(ana, lesson, id).text_at("error") == "open_passages"

    _ = approve_all(ana, lesson)
    expect accept(bia, lesson, id).status() == 403
    expect ana.get("{lesson}/captions.vtt").status() == 404
    expect accept(ana, lesson, id).text_at("status") == "accepted"

    file = bia.get("{lesson}/captions.vtt")
    expect file.header("content-type") == "text/vtt; charset=utf-8"
    expect file.body.starts_with("WEBVTT\n\n00:00:00.000 --> 00:00:02.150\nUse useState.\n")
    expect file.body == bia.get("{lesson}/draft.vtt").body
  })
}

test "a word that may be on the wrong side of a long pause has to be approved" {
  with_server(() => {
    (ana, bia, course) = staffed_course()
    lesson = "{course}/lessons/aula-01"
    heard = "agora a gente importa o riéqui … então vamos salvar e olhar o navegador"
    _ = put_transcript(bia, course, "aula-01", heard)
    text = "Agora a gente importa o React. Vamos salvar e olhar o navegador."
    _ = post_scripts(bia, course, [("aula-01", text)])

    shown = ana.get("{lesson}/draft")
    refused = accept(ana, lesson, shown.text_at("id"))
    expect refused.status() == 409 and refused.text_at("error") == "open_passages"
    expect shown.json_at("passages.0.flags.unsure_timing") == "true"
    expect shown.json_at("passages.0.captions").contains("React.")
    expect accept(ana, lesson, approve_all(ana, lesson)).text_at("status") == "accepted"

    reheard = spoken(heard.replace("riéqui", "react"))
    expect put_words(bia, course, "aula-01", reheard).int_at("passages") == 0
  })
}

test "accepted captions outlast later uploads, until the teacher accepts others" {
  with_server(() => {
    (ana, bia, course) = staffed_course()
    lesson = add_flagged_lesson(bia, course)
    first = approve_all(ana, lesson)
    _ = accept(ana, lesson, first)
    file = ana.get("{lesson}/captions.vtt").body
    expect post_scripts(bia, course, [("aula-01", flagged_script)]).text_at("lessons.0.status")
      == "accepted"

    _ = post_scripts(bia, course, [("aula-01", flagged_script.replace("bem.", "bem!"))])
    expect put_transcript(bia, course, "aula-01", flagged_heard).text_at("status") == "ready"
    expect accept(ana, lesson, first).text_at("error") == "draft_changed"
    expect ana.get("{lesson}/captions.vtt").body == file

    _ = accept(ana, lesson, approve_all(ana, lesson))
    expect ana.get("{lesson}/captions.vtt").contains("Muito bem!")
  })
}

test "an upload that races with the teacher is never accepted unseen" {
  with_server(() => {
    (ana, bia, course) = staffed_course()
    lesson = add_flagged_lesson(bia, course)
    (id, seen) = (approve_all(ana, lesson), ana.get("{lesson}/draft.vtt").body)
    replies = simulate(only: [], () => tasks.map_index(2, i => {
      if i == 0 {
        accept(ana, lesson, id)
      } else {
        post_scripts(bia, course, [("aula-01", flagged_script.replace("bem.", "bem!"))])
      }
    }))

    expect replies[1].status() == 200
    file = ana.get("{lesson}/captions.vtt")
    if replies[0].status() == 200 {
      expect file.body == seen
    } else {
      expect replies[0].text_at("error") == "draft_changed" and file.status() == 404
    }
  })
}

test "a review that races with an upload doesn't outlast its passage" {
  with_server(() => {
    (ana, bia, course) = staffed_course()
    lesson = add_flagged_lesson(bia, course)
    paths = [review_path(ana, lesson, 0), review_path(ana, lesson, 1)]
    statuses = simulate(only: [], () => tasks.map_index(3, i => {
      if i < 2 {
        ana.put(paths[i], approval).status()
      } else {
        post_scripts(bia, course, [("aula-01", flagged_script.replace("aqui", "assim"))]).status()
      }
    }))

    expect statuses[0] == 200 and statuses[1] is 200 | 404 and statuses[2] == 200
    _ = add_flagged_lesson(bia, course)
    shown = ana.get("{lesson}/draft")
    expect shown.text_at("passages.0.review.verdict") == "approved"
    expect shown.json_at("passages.1.review") == "null"
  })
}
