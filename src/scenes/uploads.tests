// Uploading transcripts and scripts, and the lessons that this creates.
import json
import tasks
import server/scenarios
import ../draft
import ../helpers { cue, react_heard, react_script, spoken }
import ../limits { Limits }
import ../main { with_server }
import ../transcript { HeardText, HeardWord, Millis }
import ./requests { all_shown, post_scripts, put_transcript, put_words, sign_up }
import ./samples { flagged_heard, flagged_script, react_lesson, staffed_course }

with scenarios

test "a transcript creates a lesson, which only the teacher can delete" {
  with_server(() => {
    (ana, bia, course) = staffed_course()
    expect put_transcript(bia, course, "aula-02", "boa noite").status() == 201
    expect put_transcript(bia, course, "aula-01", "bom").status() == 201
    expect put_transcript(bia, course, "aula-01", "bom dia turma").status() == 200
    expect put_transcript(bia, course, "Aula%201", "bom").status() == 404
    expect ana.get("{course}/lessons").int_at("lessons.0.transcript_words") == 3

    expect bia.delete("{course}/lessons/aula-01").status() == 403
    expect ana.delete("{course}/lessons/aula-01").status() == 204
    expect ana.delete("{course}/lessons/aula-01").status() == 404
    expect ana.get("{course}/lessons").text_at("lessons.0.id") == "aula-02"
  })
}

test "lessons are listed in the order of their ids as text" {
  with_server(() => {
    (_, bia, course) = staffed_course()
    for id in ["aula-2", "aula-10", "aula-02"] { _ = put_transcript(bia, course, id, "oi") }
    listed = bia.get("{course}/lessons")
    expect List.filled_by(listed.int_at("lessons.size"), at => listed.text_at("lessons.{at}.id"))
      == ["aula-02", "aula-10", "aula-2"]
  })
}

test "a lesson's id has at most 100 letters" {
  with_server(() => {
    (_, bia, course) = staffed_course()
    expect put_transcript(bia, course, "a".repeat(100), "oi").status() == 201
    expect put_transcript(bia, course, "a".repeat(101), "oi").status() == 404
  })
}

test "a transcribed word has at most 200 bytes" {
  with_server(() => {
    (_, bia, course) = staffed_course()
    for (text, status) in [("é".repeat(100), 201), ("é".repeat(100) + "a", 400)] {
      body = `{"words":[{"text":"WORD","start_ms":0,"end_ms":350}]}`.replace("WORD", text)
      expect bia.put("{course}/lessons/aula-01/transcript", body).status() == status
    }
  })
}

test "a transcript's times are checked, and a recognizer's extra fields are ignored" {
  with_server(() => {
    (_, bia, course) = staffed_course()
    path = "{course}/lessons/aula-01/transcript"
    expect bia.put(path, `{"words":[]}`).status() == 400
    expect bia.put(path, `{"words":[{"text":"a","start_ms":-1,"end_ms":5}]}`).status() == 400
    expect bia.put(path, `{"words":[{"text":"a","start_ms":9,"end_ms":5}]}`).text_at("field")
      == "words[0]"
    expect bia.put(path, `{"words":[{"text":"a","start_ms":0,"end_ms":5,"score":0.9}]}`).status()
      == 201
  })
}

test "a blank transcribed word doesn't hide a long pause" {
  with_server(() => {
    (_, bia, course) = staffed_course()
    text = "Abra o terminal do projeto. `useState` guarda o valor na tela."
    heard = spoken("abra o terminal do projeto é … iuse esteite guarda o valor na tela")
    blank = HeardWord { text: each("", " "), start_ms: 2350, end_ms: 14_400 }
    expect put_words(bia, course, "aula-01", heard[..6] + [blank] + heard[6..])
        .int_at("transcript_words")
      == 13

    _ = post_scripts(bia, course, [("aula-01", text)])
    shown = bia.get("{course}/lessons/aula-01/draft")
    expect shown.text_at("id") == draft.build(text, heard, Limits {}).id
    expect shown.json_at("passages.0.captions")
      == json.encode([cue(14_800, 18_150, "useState guarda o valor na tela.")])
    expect shown.json_at("passages.0.flags.unsure_timing") == "true"
  })
}

test "a transcript that has only blank words is refused, and saves nothing" {
  with_server(() => {
    (_, bia, course) = staffed_course()
    blank = HeardWord { text: " ", start_ms: 0, end_ms: 350 }
    expect put_words(bia, course, "aula-01", [blank]).status() == 400
    expect bia.get("{course}/lessons").int_at("lessons.size") == 0
  })
}

test "a zero-width space is blank, and a blank word still has to be well formed" {
  with_server(() => {
    (_, bia, course) = staffed_course()
    heard = spoken("oi") + [HeardWord { text: "\u{200b}", start_ms: 400, end_ms: 750 }]
    expect put_words(bia, course, "aula-01", heard).int_at("transcript_words") == 1

    body =
      `{"words":[{"text":"oi","start_ms":0,"end_ms":350},{"text":" ","start_ms":-1,"end_ms":750}]}`
    expect bia.put("{course}/lessons/aula-01/transcript", body).status() == 400
  })
}

table Spacing | text: HeardText {
  empty       | ""
  space       | " "
  controls    | "\t\r\n"
  no_break    | "\u{a0}"
  wide        | " \u{3000}\u{2003}"
}

// It goes before the word at `place`, counting round the transcript. Its times may be anything.
data Blank { spacing: Spacing, place: u8, start_ms: Millis, end_ms: Millis }

test "blank words in a transcript make no difference to its lesson" (blanks: List<Blank>) {
  with_server(() => {
    (ana, bia, course, lesson) = react_lesson()
    before = all_shown(ana, course, lesson)
    var words = spoken(react_heard)
    for Blank { spacing, place, start_ms, end_ms } in blanks {
      words.insert(Int(place) % (words.size + 1), HeardWord {
        text: spacing.text,
        start_ms,
        end_ms,
      })
    }

    // The first draft is built from the upload, and the second from what that saved.
    expect put_words(bia, course, "aula-01", words).status() == 200
    expect all_shown(ana, course, lesson) == before
    expect post_scripts(bia, course, [("aula-01", react_script)]).status() == 200
    expect all_shown(ana, course, lesson) == before
  })
}

test "one upload builds the drafts of a whole course" {
  with_server(() => {
    (_, bia, course) = staffed_course()
    _ = put_transcript(bia, course, "aula-01", flagged_heard)
    _ = put_transcript(bia, course, "aula-02", "bom dia")
    uploaded = post_scripts(bia, course, [("aula-01", flagged_script), ("aula-02", "Bom dia!")])
    expect uploaded.int_at("lessons.0.passages") == 2 and uploaded.int_at("lessons.1.passages") == 0
    expect bia.get("{course}/lessons").body == uploaded.body

    // A new transcript is aligned with the script that's already there.
    expect put_transcript(bia, course, "aula-02", "outra coisa").int_at("passages") == 1
  })
}

test "an upload with one faulty script saves nothing, and says what's wrong" {
  with_server(() => {
    (_, bia, course) = staffed_course()
    for lesson in ["aula-01", "aula-02"] { _ = put_transcript(bia, course, lesson, flagged_heard) }
    for (lesson, text, code) in [
      ("aula-02", "Certo.\nUse `useState aqui.", "unclosed_mark"),
      ("aula-02", "a\u{7}", "control_character"),
      ("aula-02", " ", "no_words"),
      ("aula-01", flagged_script, "repeated_lesson"),
      ("aula-03", flagged_script, "no_transcript"),
    ] {
      refused = post_scripts(bia, course, [("aula-01", flagged_script), (lesson, text)])
      expect refused.status() == 400 and refused.text_at("error") == code
      expect refused.text_at("field") == "scripts[1]"
      if code == "unclosed_mark" { expect refused.contains("line 2") }
    }

    expect bia.get("{course}/lessons").json_at("lessons.0.draft") == "null"
  })
}

test "a script of over 50,000 words is refused, and leaves the draft as it was" {
  with_server(() => {
    (_, bia, course) = staffed_course()
    _ = put_transcript(bia, course, "aula-01", "oi")
    expect post_scripts(bia, course, [("aula-01", "oi ".repeat(50_000))]).status() == 200
    before = bia.get("{course}/lessons/aula-01/draft").body

    refused = post_scripts(bia, course, [("aula-01", "oi ".repeat(50_001))])
    expect refused.status() == 400 and refused.text_at("error") == "too_many_words"
    expect refused.text_at("field") == "scripts[0]"
    expect bia.get("{course}/lessons/aula-01/draft").body == before
  })
}

test "both uploads use the course's own limits, and the JSON shows what the file does" {
  with_server(() => {
    ana = sign_up("ana")
    created = ana.post(
      "/courses",
      `{"title":"Git","limits":{"line_characters":16,"characters_per_second":5}}`,
    )
    course = "/courses/{created.text_at("id")}"
    lesson = "{course}/lessons/aula-01"
    _ = put_transcript(ana, course, "aula-01", "oi … agora rode git add file")
    _ = post_scripts(ana, course, [("aula-01", "Oi. Agora rode `git add <file>`.")])
    if each(false, true) {
      expect put_transcript(ana, course, "aula-01", "Oi … agora rode git add file").status() == 200
    }

    shown = ana.get("{lesson}/draft")
    fast = `{"start_ms":12400,"end_ms":15350,"lines":["Agora rode","git add <file>."]}`
    expect shown.int_at("captions.size") == 2 and shown.json_at("captions.1") == fast
    expect shown.int_at("passages.size") == 1 and shown.json_at("passages.0.captions") == "[{fast}]"
    expect shown.json_at("passages.0.flags")
      == `{"low_agreement":false,"too_fast":true,"long_line":false,"unsure_timing":false}`
    expect ana.get("{lesson}/draft.vtt").body
      .ends_with("\n\n00:00:12.400 --> 00:00:15.350\nAgora rode\ngit add &lt;file&gt;.\n")
  })
}

test "uploads at the same time never leave a draft that was built from old inputs" {
  with_server(() => {
    (ana, bia, course) = staffed_course()
    _ = put_transcript(bia, course, "aula-01", "bom dia")
    _ = post_scripts(bia, course, [("aula-01", "Bom dia.")])
    statuses = simulate(only: [], () => tasks.map_index(2, i => {
      if i == 0 {
        put_transcript(ana, course, "aula-01", "… boa noite").status()
      } else {
        post_scripts(bia, course, [("aula-01", "Boa noite.")]).status()
      }
    }))

    expect statuses.has(200) and statuses.all(status => status is 200 | 409)
    heard = spoken(if statuses[0] == 200 { "… boa noite" } else { "bom dia" })
    text = if statuses[1] == 200 { "Boa noite." } else { "Bom dia." }
    expect ana.get("{course}/lessons").text_at("lessons.0.draft")
      == draft.build(text, heard, Limits {}).id
  })
}
