// Compares a lesson's reviews, status and accepted captions with a plain model.
import json
import server/scenarios { kill, start, TestClient }
import ../draft
import ../helpers { spoken }
import ../limits { Limits }
import ../main { with_server }
import ./requests { accept, post_scripts, put_transcript, review_path }
import ./samples { add_flagged_lesson, flagged_heard, flagged_script, staffed_course }

with scenarios

// A lesson's script and transcript each have two wordings for either flagged sentence. The script
// also has two for a sentence that isn't flagged.
table Sentence | written: Str | heard: Str {
  first        | "tudo"       | "pacotes"
  second       | "aqui"       | "tchau"
}

type Step =
  | rewrite(Sentence)
  | rehear(Sentence)
  | polish
  | change_agreement
  | change_speed
  | approve(Sentence)
  | reject(Sentence)
  | approve_both
  | accept
  | start_over
  | crash

type Steps = List<Step> where it.size <= 12

data ModelPassage { is_rewritten: Bool = false, is_reheard: Bool = false, verdict: Text? = none }

// `accepted` is the wording and the agreement limit that the teacher accepted, and `file` is what
// they saw then.
data ModelLesson {
  passages: List<ModelPassage> = [ModelPassage {}, ModelPassage {}],
  is_polished: Bool = false,
  limits: Limits = Limits {},
  accepted: ((Text, Text), Int)? = none,
  file: Text? = none,
}

// The script and the transcript.
fn ModelLesson.wording(self) -> (Text, Text) {
  var text = flagged_script.replace("bem.", if @is_polished { "bem!" } else { "bem." })
  var heard = Text(flagged_heard)
  for at, sentence in Sentence.all {
    if @passages[at].is_rewritten {
      text = text.replace(sentence.written, sentence.written.upper_ascii())
    }

    if @passages[at].is_reheard { heard = heard.replace(sentence.heard, "{sentence.heard}?") }
  }

  (text, heard)
}

fn ModelLesson.status(self) -> Str {
  if @passages.any(it => it.verdict == "needs_changes") { return "needs_changes" }
  if @accepted == (@wording(), Int(@limits.agreement_percent)) { return "accepted" }
  if @passages.any(it => it.verdict is none) { "in_review" } else { "ready" }
}

fn ModelLesson.review(edit self, teacher: TestClient, lesson: Str, at: Int, verdict: Str) {
  body = json.object().put("verdict", verdict).finish()
  expect teacher.put(review_path(teacher, lesson, at), body).status() == 200
  @passages[at].verdict = verdict
}

fn ModelLesson.check(self, client: TestClient, course: Str, lesson: Str) {
  (text, heard) = @wording()
  expected = draft.build(text, spoken(heard), @limits)
  shown = client.get("{lesson}/draft")
  expect shown.text_at("id") == expected.id and shown.text_at("script") == text
  expect shown.int_at("passages.size") == 2
  for at, passage in @passages {
    expect shown.json_at("passages.{at}.review") == match passage.verdict {
      some(verdict) => json.object().put("verdict", verdict).put("note", "").finish()
      none => "null"
    }
  }

  expect client.get("{course}/lessons").text_at("lessons.0.status") == @status()
  served = client.get("{lesson}/captions.vtt")
  if @file is some(file) { expect served.body == file } else { expect served.status() == 404 }
}

test "a lesson's reviews and accepted captions follow a plain model" (steps: Steps) {
  set_time_limit(2m)
  with_server(() => {
    (ana, bia, course) = staffed_course()
    lesson = add_flagged_lesson(bia, course)
    var model = ModelLesson {}
    for step in steps {
      match step {
        :rewrite(sentence) | :rehear(sentence) => {
          edit passage = model.passages[Int(sentence)]
          edit is_changed = if step is :rewrite(_) {
            passage.is_rewritten
          } else {
            passage.is_reheard
          }

          is_changed = not is_changed
          passage.verdict = none
        }
        :polish => model.is_polished = not model.is_polished
        // Both passages agree too little for 60, and neither is too fast for 17.
        :change_agreement => {
          model.limits.agreement_percent = if model.limits.agreement_percent == 60 { 0 } else { 60 }
          for edit passage in model.passages { passage.verdict = none }
        }
        :change_speed => {
          model.limits.characters_per_second = if model.limits.characters_per_second == 17 {
            20
          } else {
            17
          }
        }
        :approve(sentence) => model.review(ana, lesson, Int(sentence), "approved")
        :reject(sentence) => model.review(ana, lesson, Int(sentence), "needs_changes")
        :approve_both => for at in 0..2 { model.review(ana, lesson, at, "approved") }
        :accept => {
          seen = ana.get("{lesson}/draft.vtt").body
          reply = accept(ana, lesson, ana.get("{lesson}/draft").text_at("id"))
          is_ready = model.passages.all(it => it.verdict == "approved")
          expect reply.status() == if is_ready { 200 } else { 409 }
          if is_ready {
            model.accepted = (model.wording(), Int(model.limits.agreement_percent))
            model.file = seen
          }
        }
        :start_over => {
          expect ana.delete(lesson).status() == 204
          _ = add_flagged_lesson(bia, course)
          model = ModelLesson { limits: model.limits }
        }
        :crash => {
          kill()
          start([])
        }
      }

      (text, heard) = model.wording()
      if step is :rehear(_) {
        expect put_transcript(bia, course, "aula-01", heard).status() == 200
      }

      if step is :rewrite(_) | :polish {
        expect post_scripts(bia, course, [("aula-01", text)]).status() == 200
      }

      if step is :change_agreement | :change_speed {
        expect ana.patch(course, json.object().put("limits", model.limits).finish()).status() == 200
      }

      model.check(ana, course, lesson)
    }
  })
}
