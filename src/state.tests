// These tests break each rule in `State.rules` on purpose. The routes never do, so nothing else
// would notice if a rule were weakened or removed.
import error
import tasks
import ./access
import ./captions
import ./correcting
import ./helpers { cue, spoken }
import ./lessons as views

fn course_by(teacher: Str) -> Course { Course { title: "React", teacher, limits: Limits {} } }

const key: (Text, Text) = ("react", "aula-01")

const sample_heard = "baixa os pacotes"
const sample_script = "Instale tudo."

// Another script that gives the same captions and passage.
const respaced_script = "Instale  tudo."

// A lesson that was heard as `sample_heard`. If it has a `corrected_end_ms`, its only caption is
// corrected to start at 7 and end then.
data Sample { script: Text = sample_script, corrected_end_ms: Int? = none, dropped: List<Int> = [] }

fn draft_of(text: Str, wanted: [Correction] = []) -> Draft {
  draft.build(text, spoken(sample_heard), Limits {}, wanted) catch _ {
    panic("the script is valid")
  }
}

fn Sample.draft(self) -> Draft {
  end_ms = @corrected_end_ms else return draft_of(@script)
  replaced = captions.cues_of(draft_of(@script).captions)
  draft_of(@script, [Correction { replaced, captions: [cue(7, end_ms, sample_script)] }])
}

// Its version changes with its script or its correction.
fn Sample.lesson(self) -> Lesson {
  Lesson {
    version: "{@script} {@corrected_end_ms else 0}",
    transcript_words: 3,
    draft: DraftSummary.of(@draft()),
    dropped_corrections: @dropped,
  }
}

// Saves a lesson and its draft, and leaves the transcript and the reviews alone.
fn save(edit state: State, sample: Sample, id: Str = "aula-01") {
  state.lessons.put(("react", id), Private("react", sample.lesson()))
  state.drafts.put(("react", id), Private("react", sample.draft()))
}

// The same lesson's row before it has a script.
const unscripted = Lesson { version: "no script", transcript_words: 3 }

// Ana teaches the course "react", and Bia assists her. It has one lesson, whose passage is
// approved.
fn sample_state() -> State {
  var state = State {}
  state.add_course("react", course_by("ana"))
  state.add_assistant("react", "bia", "bia")
  state.transcripts.put(key, Private("react", Transcript { words: spoken(sample_heard) }))
  save(edit state, Sample {})
  review(edit state, :approved)
  state
}

// Returns whether the rules let `user_id` make this edit to the sample.
fn is_allowed(user_id: Str, make_edit: fn(edit State)) -> Bool {
  is_allowed_from(sample_state(), user_id, make_edit)
}

fn is_allowed_from(before: State, user_id: Str, make_edit: fn(edit State)) -> Bool {
  broken_rule(before, user_id, make_edit) is none
}

// Returns the name of the first rule that the edit breaks.
fn broken_rule(before: State, user_id: Str, make_edit: fn(edit State)) -> Text? {
  var after = copy before, tx = saved_state.fake_tx(user_id, Moment.epoch())
  make_edit(edit after)
  saved_state.run_rules(before, after, edit tx)
  tx.broken_rule.map(broken => "{broken}")
}

test "only its teacher changes a course" {
  expect is_allowed("ana", state => state.remove_course("react"))
  expect broken_rule(sample_state(), "bia", state => state.courses.remove("react"))
    == "only its teacher changes a course"
  expect not is_allowed("bia", state => state.courses.put("react", course_by("bia")))
  expect not is_allowed("bia", state => state.add_course("vue", course_by("ana")))
}

// The sample's draft comes out the same with these.
const narrow = Limits { line_characters: 20 }

// Changes the course's limits, and none of its lessons.
fn narrow_course(edit state: State) {
  state.courses.put("react", Course { ..course_by("ana"), limits: narrow })
}

// The sample with a second lesson like the first, and a third that has no script.
fn three_lessons() -> State {
  var state = sample_state()
  heard = Private("react", Transcript { words: spoken(sample_heard) })
  for id in ["aula-02", "aula-03"] {
    state.transcripts.put(("react", id), heard)
    state.lessons.put(("react", id), Private("react", unscripted))
  }

  save(edit state, Sample {}, "aula-02")
  state
}

test "only the teacher changes a course's limits, and that reaches all of its drafts" {
  renamed = Course { ..course_by("ana"), title: "Vue" }
  expect is_allowed("ana", state => state.courses.put("react", renamed))

  user_id = each("ana", "bia")
  rebuilt = ["aula-01", "aula-02"].filter(_ => each(false, true))
  broken = broken_rule(three_lessons(), user_id, state => {
    narrow_course(edit state)
    for id in rebuilt { save(edit state, Sample { script: respaced_script }, id) }
  })

  if user_id == "bia" {
    expect broken == "only its teacher changes a course"
  } else if rebuilt.size < 2 {
    expect broken == "a change of limits reaches all of the course's drafts"
  } else {
    expect broken is none
  }
}

test "new limits are saved with the drafts that were built with them" {
  var state = three_lessons()
  (reader, limits) = (private_rows.read_as("react"), Limits { agreement_percent: 0 })
  sourced = Frozen.of(Sourced(sample_script, spoken(sample_heard), limits, []))
  state.put_limits(reader, limits, Map.of_pairs([("aula-01", sourced), ("aula-02", sourced)]))
  expect state.courses.get("react") == Course { ..course_by("ana"), limits }
  expect state.drafts.all().values().map(row => row.read(reader)?.flagged.size) == [0, 0]
}

test "a teacher has at most 50 courses" {
  expect is_allowed("ana", state => for i in 1..50 { state.add_course("{i}", course_by("ana")) })
  expect not is_allowed(
    "ana",
    state => for i in 1..51 { state.add_course("{i}", course_by("ana")) },
  )
}

test "a teacher chooses the assistants, who may only leave" {
  expect is_allowed("ana", state => state.add_assistant("react", "caio", "caio"))
  expect not is_allowed(each("bia", "caio"), state => state.add_assistant("react", "caio", "caio"))
  expect is_allowed(each("ana", "bia"), state => state.remove_assistant("react", "bia"))
  expect not is_allowed("caio", state => state.remove_assistant("react", "bia"))
}

test "a course has at most 50 assistants" {
  expect is_allowed("ana", state => for i in 1..50 { state.add_assistant("react", "{i}", "") })
  expect not is_allowed("ana", state => for i in 1..51 { state.add_assistant("react", "{i}", "") })
}

type LessonRow = lesson | transcript | draft

// Changes one of the lesson's rows, in a way that still fits the others.
fn LessonRow.change(self, edit state: State, owner: Str) {
  respaced = Sample { script: respaced_script }
  match self {
    :lesson => state.lessons.put(key, Private(owner, respaced.lesson()))
    :transcript =>
      state.transcripts.put(key, Private(owner, Transcript { words: spoken("boa noite turma") }))
    :draft => state.drafts.put(key, Private(owner, respaced.draft()))
  }
}

test "only a course's members upload to it, and only its teacher deletes" {
  row = each(LessonRow.all)
  expect is_allowed(each("ana", "bia"), state => row.change(edit state, owner: "react"))
  expect not is_allowed("caio", state => row.change(edit state, owner: "react"))
  expect broken_rule(sample_state(), "ana", state => row.change(edit state, owner: "vue"))
    == "only a course's members upload to it, and only its teacher deletes"
  expect is_allowed("ana", state => state.remove_lesson("react", "aula-01"))
  expect not is_allowed("bia", state => state.remove_lesson("react", "aula-01"))
}

// The ways in which a lesson's rows could stop fitting each other.
type Slip =
  | lesson_removed
  | transcript_removed
  | draft_removed
  | draft_missing_from_summary
  | transcript_of_other_size
  | draft_unlike_summary
  | draft_without_lesson
  | accepted_without_lesson

test "a lesson's rows are saved and deleted together" {
  var before = sample_state()
  accept(edit before)
  slip = each(Slip.all)
  broken = broken_rule(before, "ana", state => match slip {
    :lesson_removed => state.lessons.remove(key)
    :transcript_removed => state.transcripts.remove(key)
    :draft_removed => state.drafts.remove(key)
    :draft_missing_from_summary => state.lessons.put(key, Private("react", unscripted))
    :transcript_of_other_size =>
      state.transcripts.put(key, Private("react", Transcript { words: spoken("boa noite") }))
    :draft_unlike_summary => state.drafts.put(key, Private("react", draft_of("Boa noite.")))
    :draft_without_lesson =>
      state.drafts.put(("react", "aula-02"), Private("react", draft_of("Boa noite.")))
    :accepted_without_lesson => {
      state.remove_lesson("react", "aula-01")
      accept(edit state)
    }
  })

  expect broken == "a lesson's rows are saved and deleted together"
}

test "a course is deleted with its lessons and assistants" {
  keeps_lesson = each(true, false)
  expect not is_allowed("ana", state => {
    state.courses.remove("react")
    if keeps_lesson {
      state.remove_assistant("react", "bia")
    } else {
      state.remove_lesson("react", "aula-01")
    }
  })
}

// Reviews the draft's only passage.
fn review(edit state: State, verdict: Verdict) {
  state.reviews.put(
    ("react", "aula-01", draft_of(sample_script).flagged[0].id),
    Private("react", Review { verdict }),
  )
}

test "only the teacher reviews a passage" {
  expect is_allowed("ana", state => review(edit state, :needs_changes))
  expect not is_allowed(each("bia", "caio"), state => review(edit state, :needs_changes))
  expect not is_allowed("caio", state => state.reviews.clear())
}

test "a review lasts for just as long as its passage is in the draft" {
  expect is_allowed("bia", state => save(edit state, Sample { script: respaced_script }))
  expect not is_allowed("bia", state => save(edit state, Sample { script: "Boa noite." }))
  expect not is_allowed(each("ana", "bia"), state => state.reviews.clear())
  for (text, is_replaced) in [("Boa noite.", true), (respaced_script, false)] {
    expect is_replaced == is_allowed("bia", state => {
      save(edit state, Sample { script: text })
      state.reviews.clear()
    })
  }

  expect not is_allowed("ana", state => {
    state.remove_lesson("react", "aula-01")
    review(edit state, :approved)
  })

  approval = Private("react", Review { verdict: :approved })
  stray = ("react", each("aula-01", "aula-02"), "other")
  expect not is_allowed("ana", state => state.reviews.put(stray, approval))
}

test "a review that an earlier release left behind may be dropped, and can't come back" {
  var before = sample_state()
  save(edit before, Sample { script: "Boa noite." })
  expect is_allowed_from(before, "bia", state => state.reviews.clear())
  expect not is_allowed_from(before, "caio", state => state.reviews.clear())
  expect not is_allowed_from(before, "bia", state => save(edit state, Sample {}))
}

// A correction takes away the sample's passage, and so its review has to go too.
fn save_corrected(edit state: State, sample: Sample) {
  save(edit state, sample)
  state.reviews.clear()
}

test "only the teacher changes a correction, unless it's listed as dropped" {
  rule = "only the teacher changes a correction, unless it's listed as dropped"
  corrected = Sample { corrected_end_ms: 3000 }
  expect is_allowed("ana", state => save_corrected(edit state, corrected))
  expect broken_rule(sample_state(), "bia", state => save_corrected(edit state, corrected)) == rule

  var before = sample_state()
  save_corrected(edit before, corrected)
  uploader = each("ana", "bia")
  kept = Sample { ..corrected, script: respaced_script }
  dropped = Sample { script: respaced_script, dropped: [7] }
  replaced = Sample { ..dropped, corrected_end_ms: 4000 }
  expect is_allowed_from(before, uploader, state => save(edit state, kept))
  expect is_allowed_from(before, uploader, state => save(edit state, dropped))
  expect broken_rule(before, uploader, state => save(edit state, replaced)) == rule

  // The correction is changed or removed, and isn't listed as dropped.
  changed = Sample { corrected_end_ms: each(some(4000), none) }
  mislisted = Sample { ..changed, script: respaced_script, dropped: [0] }
  expect is_allowed_from(before, "ana", state => save(edit state, changed))
  expect broken_rule(before, "bia", state => save(edit state, changed)) == rule
  expect broken_rule(before, uploader, state => save(edit state, mislisted)) == rule
  expect broken_rule(before, uploader, state => {
    state.transcripts.put(key, Private("react", Transcript { words: spoken("{sample_heard}!") }))
    save(edit state, changed)
  }) == rule

  expect broken_rule(before, "ana", state => {
    narrow_course(edit state)
    save(edit state, changed)
  }) == rule

  expect is_allowed_from(before, "ana", state => {
    narrow_course(edit state)
    save(edit state, Sample { dropped: [7] })
  })
}

test "a dropped correction is listed until the teacher accepts the lesson" {
  var before = sample_state()
  save(edit before, Sample { dropped: [7] })
  expect is_allowed_from(before, "bia", state => save(edit state, Sample { dropped: [7, 9] }))
  expect not is_allowed_from(before, each("ana", "bia"), state => save(edit state, Sample {
    dropped: [9],
  }))

  expect is_allowed_from(before, "ana", state => state.remove_lesson("react", "aula-01"))
  expect is_allowed_from(before, "ana", state => {
    accept(edit state)
    save(edit state, Sample { dropped: [] })
  })

  accept(edit before)
  expect not is_allowed_from(before, "bia", state => save(edit state, Sample { dropped: [] }))
}

// Accepts the captions of `text` under the id of the lesson's draft.
fn accept(edit state: State, text: Str = sample_script) {
  accepted = Accepted {
    draft: draft_of(sample_script).id,
    file: webvtt.write(draft_of(text).captions),
  }

  state.accepted.put(key, Private("react", accepted))
}

test "only the teacher accepts, and only the draft whose passages are all approved" {
  expect is_allowed("ana", state => accept(edit state))
  expect not is_allowed(each("bia", "caio"), state => accept(edit state))
  expect not is_allowed("ana", state => accept(edit state, "Outra coisa."))

  var before = sample_state()
  review(edit before, :needs_changes)
  expect not is_allowed_from(before, "ana", state => accept(edit state))
  before.reviews.clear()
  expect not is_allowed_from(before, "ana", state => accept(edit state))
}

test "accepted captions are only removed with their lesson" {
  var before = sample_state()
  accept(edit before)
  expect not is_allowed_from(before, each("ana", "bia"), state => state.accepted.remove(key))
  expect is_allowed_from(before, "ana", state => state.remove_lesson("react", "aula-01"))
}

test "a removed member's courses are deleted, and nobody else's are" {
  var state = sample_state(), tx = saved_state.fake_tx("ana", Moment.epoch())
  state.add_course("vue", course_by("caio"))
  state.add_assistant("vue", "ana", "ana")
  accept(edit state)
  state.remove_member(edit tx, "ana")
  expect state.assistants.size() + state.lessons.size() + state.transcripts.size() == 0
  expect state.drafts.size() + state.reviews.size() + state.accepted.size() == 0
  expect state.courses.all().keys() == ["vue"]
}

// A course's list has a view of each lesson, and so has an upload's reply, which writers wait for.
test "a lesson's view doesn't copy its accepted file" {
  var state = sample_state()
  state.accepted.put(key, Private("react", Accepted {
    draft: "d",
    file: "&amp;".repeat(1_000_000),
  }))

  viewer = access.writer_for(state, saved_state.fake_tx("ana", Moment.epoch()), "react", :review)
  view = tasks.isolated(limits: tasks.Limits { memory: 1_000_000 }, () => {
    views.lesson_view(state, viewer, "aula-01")
  })

  expect view.accepted_draft == "d"
}

test "a draft that an earlier release built differently can't be corrected" {
  var state = sample_state()
  viewer = access.writer_for(state, saved_state.fake_tx("ana", Moment.epoch()), "react", :correct)
  expect correcting.prepare_corrections(state, viewer, "aula-01", _ => []).sourced.draft
    == draft_of(sample_script)

  state.drafts.put(key, Private("react", Draft { ..draft_of(sample_script), flagged: [] }))
  expect correcting.prepare_corrections(state, viewer, "aula-01", _ => []) fails error.Error {
    status: 409,
    ..,
  }
}
