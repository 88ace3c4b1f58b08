// These tests break each rule in `State.rules` on purpose. The routes never do, so nothing else
// would notice if a rule were weakened or removed.
import error
import tasks
import ./access
import ./captions
import ./correcting
import ./helpers { cue, spoken }
import ./lessons as views

fn course_by(teacher: Str) -> Course { Course { title: "React", teacher, limits: Limits {} } }

fn draft_of(text: Str) -> Draft {
  draft.build(text, spoken("baixa os pacotes"), Limits {}) catch _ { panic("the script is valid") }
}

const key: (Text, Text) = ("react", "aula-01")

// Saves the draft of `text`, and leaves the reviews alone.
fn upload(edit state: State, text: Str, id: Str = "aula-01") {
  lesson = Lesson { version: text, transcript_words: 3, draft: DraftSummary.of(draft_of(text)) }
  state.lessons.put(("react", id), Private("react", lesson))
  state.drafts.put(("react", id), Private("react", draft_of(text)))
}

// Ana teaches the course "react", and Bia assists her. It has one lesson, whose passage is
// approved.
fn sample_state() -> State {
  var state = State {}
  state.add_course("react", course_by("ana"))
  state.add_assistant("react", "bia", "bia")
  state.transcripts.put(key, Private("react", Transcript { words: spoken("baixa os pacotes") }))
  upload(edit state, "Instale tudo.")
  review(edit state, :approved)
  state
}

// Returns whether the rules let `user_id` make this edit to the sample.
fn is_allowed(user_id: Str, make_edit: fn(edit State)) -> Bool {
  is_allowed_from(sample_state(), user_id, make_edit)
}

fn is_allowed_from(before: State, user_id: Str, make_edit: fn(edit State)) -> Bool {
  broken_rule(before, user_id, make_edit) is none
}

// Returns the name of the first rule that the edit breaks.
fn broken_rule(before: State, user_id: Str, make_edit: fn(edit State)) -> Text? {
  var after = copy before, tx = saved_state.fake_tx(user_id, Moment.epoch())
  make_edit(edit after)
  saved_state.run_rules(before, after, edit tx)
  tx.broken_rule.map(broken => "{broken}")
}

test "only its teacher changes a course" {
  expect is_allowed("ana", state => state.remove_course("react"))
  expect broken_rule(sample_state(), "bia", state => state.courses.remove("react"))
    == "only its teacher changes a course"
  expect not is_allowed("bia", state => state.courses.put("react", course_by("bia")))
  expect not is_allowed("bia", state => state.add_course("vue", course_by("ana")))
}

// The sample's draft comes out the same with these.
const narrow = Limits { line_characters: 20 }

// Changes the course's limits, and none of its lessons.
fn narrow_course(edit state: State) {
  state.courses.put("react", Course { ..course_by("ana"), limits: narrow })
}

// The sample with a second lesson like the first, and a third that has no script.
fn three_lessons() -> State {
  var state = sample_state()
  heard = Private("react", Transcript { words: spoken("baixa os pacotes") })
  for id in ["aula-02", "aula-03"] {
    state.transcripts.put(("react", id), heard)
    state.lessons.put(("react", id), Private("react", Lesson { version: "1", transcript_words: 3 }))
  }

  upload(edit state, "Instale tudo.", "aula-02")
  state
}

test "only the teacher changes a course's limits, and that reaches all of its drafts" {
  renamed = Course { ..course_by("ana"), title: "Vue" }
  expect is_allowed("ana", state => state.courses.put("react", renamed))

  (user_id, rebuilt) = (each("ana", "bia"), each(0..4))
  broken = broken_rule(three_lessons(), user_id, state => {
    narrow_course(edit state)
    if rebuilt is 1 | 3 { upload(edit state, "Instale  tudo.", "aula-01") }
    if rebuilt is 2 | 3 { upload(edit state, "Instale  tudo.", "aula-02") }
  })

  if user_id == "bia" {
    expect broken == "only its teacher changes a course"
  } else if rebuilt < 3 {
    expect broken == "a change of limits reaches all of the course's drafts"
  } else {
    expect broken is none
  }
}

test "new limits are saved with the drafts that were built with them" {
  var state = three_lessons()
  (reader, limits) = (private_rows.read_as("react"), Limits { agreement_percent: 0 })
  built = Frozen.of(Sourced("Instale tudo.", spoken("baixa os pacotes"), limits, []))
  state.put_limits(reader, limits, Map.of_pairs([("aula-01", built), ("aula-02", built)]))
  expect state.courses.get("react") == Course { ..course_by("ana"), limits }
  expect state.drafts.all().values().map(row => row.read(reader)?.flagged.size) == [0, 0]
}

test "a teacher has at most 50 courses" {
  expect is_allowed("ana", state => for i in 1..50 { state.add_course("{i}", course_by("ana")) })
  expect not is_allowed(
    "ana",
    state => for i in 1..51 { state.add_course("{i}", course_by("ana")) },
  )
}

test "a teacher chooses the assistants, who may only leave" {
  expect is_allowed("ana", state => state.add_assistant("react", "caio", "caio"))
  expect not is_allowed(each("bia", "caio"), state => state.add_assistant("react", "caio", "caio"))
  expect is_allowed(each("ana", "bia"), state => state.remove_assistant("react", "bia"))
  expect not is_allowed("caio", state => state.remove_assistant("react", "bia"))
}

test "a course has at most 50 assistants" {
  expect is_allowed("ana", state => for i in 1..50 { state.add_assistant("react", "{i}", "") })
  expect not is_allowed("ana", state => for i in 1..51 { state.add_assistant("react", "{i}", "") })
}

// Changes one of the lesson's rows, in a way that still fits the others.
fn save_lesson_row(edit state: State, table: Int, owner: Str) {
  built = draft_of("Instale  tudo.")
  lesson = Lesson { version: "2", transcript_words: 3, draft: DraftSummary.of(built) }
  match table {
    0 => state.lessons.put(key, Private(owner, lesson))
    1 => state.transcripts.put(key, Private(owner, Transcript { words: spoken("boa noite turma") }))
    else => state.drafts.put(key, Private(owner, built))
  }
}

test "only a course's members upload to it, and only its teacher deletes" {
  table = each(0..3)
  expect is_allowed(each("ana", "bia"), state => save_lesson_row(edit state, table, "react"))
  expect not is_allowed("caio", state => save_lesson_row(edit state, table, "react"))
  expect broken_rule(sample_state(), "ana", state => save_lesson_row(edit state, table, "vue"))
    == "only a course's members upload to it, and only its teacher deletes"
  expect is_allowed("ana", state => state.remove_lesson("react", "aula-01"))
  expect not is_allowed("bia", state => state.remove_lesson("react", "aula-01"))
}

test "a lesson's rows are saved and deleted together" {
  var before = sample_state()
  accept(edit before)
  slip = each(0..8)
  broken = broken_rule(before, "ana", state => match slip {
    0 => state.lessons.remove(key)
    1 => state.transcripts.remove(key)
    2 => state.drafts.remove(key)
    3 => state.lessons.put(key, Private("react", Lesson { version: "2", transcript_words: 3 }))
    4 => state.transcripts.put(key, Private("react", Transcript { words: spoken("boa noite") }))
    5 => state.drafts.put(key, Private("react", draft_of("Boa noite.")))
    6 => state.drafts.put(("react", "aula-02"), Private("react", draft_of("Boa noite.")))
    else => {
      state.remove_lesson("react", "aula-01")
      accept(edit state)
    }
  })

  expect broken == "a lesson's rows are saved and deleted together"
}

test "a course is deleted with its lessons and assistants" {
  keeps_lesson = each(true, false)
  expect not is_allowed("ana", state => {
    state.courses.remove("react")
    if keeps_lesson {
      state.remove_assistant("react", "bia")
    } else {
      state.remove_lesson("react", "aula-01")
    }
  })
}

// Reviews the draft's only passage.
fn review(edit state: State, verdict: Verdict) {
  state.reviews.put(
    ("react", "aula-01", draft_of("Instale tudo.").flagged[0].id),
    Private("react", Review { verdict }),
  )
}

test "only the teacher reviews a passage" {
  expect is_allowed("ana", state => review(edit state, :needs_changes))
  expect not is_allowed(each("bia", "caio"), state => review(edit state, :needs_changes))
  expect not is_allowed("caio", state => state.reviews.clear())
}

test "a review lasts for just as long as its passage is in the draft" {
  expect is_allowed("bia", state => upload(edit state, "Instale  tudo."))
  expect not is_allowed("bia", state => upload(edit state, "Boa noite."))
  expect not is_allowed(each("ana", "bia"), state => state.reviews.clear())
  for (text, is_replaced) in [("Boa noite.", true), ("Instale  tudo.", false)] {
    expect is_replaced == is_allowed("bia", state => {
      upload(edit state, text)
      state.reviews.clear()
    })
  }

  expect not is_allowed("ana", state => {
    state.remove_lesson("react", "aula-01")
    review(edit state, :approved)
  })

  approval = Private("react", Review { verdict: :approved })
  stray = ("react", each("aula-01", "aula-02"), "other")
  expect not is_allowed("ana", state => state.reviews.put(stray, approval))
}

test "a review that an earlier release left behind may be dropped, and can't come back" {
  var before = sample_state()
  upload(edit before, "Boa noite.")
  expect is_allowed_from(before, "bia", state => state.reviews.clear())
  expect not is_allowed_from(before, "caio", state => state.reviews.clear())
  expect not is_allowed_from(before, "bia", state => upload(edit state, "Instale tudo."))
}

// Saves a draft of `text`, whose only caption is corrected to end at `end_ms` if that's given.
fn save_corrected(edit state: State, text: Str, end_ms: Int?, dropped: List<Int> = []) {
  var wanted = List<Correction>()
  if end_ms is some(end) {
    replaced = captions.cues_of(draft_of(text).captions)
    wanted.push(Correction { replaced, captions: [cue(7, end, "Instale tudo.")] })
  }

  built = draft.build(text, spoken("baixa os pacotes"), Limits {}, wanted) catch _ {
    panic("the script is valid")
  }

  lesson = Lesson {
    version: "{text} {end_ms else 0}",
    transcript_words: 3,
    draft: DraftSummary.of(built),
    dropped_corrections: dropped,
  }

  state.lessons.put(key, Private("react", lesson))
  state.drafts.put(key, Private("react", built))
  state.reviews.clear()
}

test "only the teacher changes a correction, unless it's listed as dropped" {
  (same, uploaded) = ("Instale tudo.", "Instale  tudo.")
  rule = "only the teacher changes a correction, unless it's listed as dropped"
  expect is_allowed("ana", state => save_corrected(edit state, same, 3000))
  expect broken_rule(sample_state(), "bia", state => save_corrected(edit state, same, 3000)) == rule

  var before = sample_state()
  save_corrected(edit before, same, 3000)
  uploader = each("ana", "bia")
  expect is_allowed_from(before, uploader, state => save_corrected(edit state, uploaded, 3000))
  expect is_allowed_from(before, uploader, state => save_corrected(edit state, uploaded, none, [7]))
  expect broken_rule(before, uploader, state => save_corrected(edit state, uploaded, 4000, [7]))
    == rule

  end_ms: Int? = each(some(4000), none)
  expect is_allowed_from(before, "ana", state => save_corrected(edit state, same, end_ms))
  expect broken_rule(before, "bia", state => save_corrected(edit state, same, end_ms)) == rule
  expect broken_rule(before, uploader, state => save_corrected(edit state, uploaded, end_ms, [0]))
    == rule
  expect broken_rule(before, uploader, state => {
    state.transcripts.put(key, Private("react", Transcript { words: spoken("baixa os pacotes!") }))
    save_corrected(edit state, same, end_ms)
  }) == rule

  expect broken_rule(before, "ana", state => {
    narrow_course(edit state)
    save_corrected(edit state, same, end_ms)
  }) == rule

  expect is_allowed_from(before, "ana", state => {
    narrow_course(edit state)
    save_corrected(edit state, same, none, [7])
  })
}

fn list_dropped(edit state: State, dropped_corrections: List<Int>) {
  draft = DraftSummary.of(draft_of("Instale tudo."))
  state.lessons.put(key, Private("react", Lesson {
    version: "2",
    transcript_words: 3,
    draft,
    dropped_corrections,
  }))
}

test "a dropped correction is listed until the teacher accepts the lesson" {
  var before = sample_state()
  list_dropped(edit before, [7])
  expect is_allowed_from(before, "bia", state => list_dropped(edit state, [7, 9]))
  expect not is_allowed_from(before, each("ana", "bia"), state => list_dropped(edit state, [9]))
  expect is_allowed_from(before, "ana", state => state.remove_lesson("react", "aula-01"))
  expect is_allowed_from(before, "ana", state => {
    accept(edit state)
    list_dropped(edit state, [])
  })

  accept(edit before)
  expect not is_allowed_from(before, "bia", state => list_dropped(edit state, []))
}

// Accepts the captions of `text` under the id of the lesson's draft.
fn accept(edit state: State, text: Str = "Instale tudo.") {
  accepted = Accepted {
    draft: draft_of("Instale tudo.").id,
    file: webvtt.write(draft_of(text).captions),
  }

  state.accepted.put(key, Private("react", accepted))
}

test "only the teacher accepts, and only the draft whose passages are all approved" {
  expect is_allowed("ana", state => accept(edit state))
  expect not is_allowed(each("bia", "caio"), state => accept(edit state))
  expect not is_allowed("ana", state => accept(edit state, "Outra coisa."))

  var before = sample_state()
  review(edit before, :needs_changes)
  expect not is_allowed_from(before, "ana", state => accept(edit state))
  before.reviews.clear()
  expect not is_allowed_from(before, "ana", state => accept(edit state))
}

test "accepted captions are only removed with their lesson" {
  var before = sample_state()
  accept(edit before)
  expect not is_allowed_from(before, each("ana", "bia"), state => state.accepted.remove(key))
  expect is_allowed_from(before, "ana", state => state.remove_lesson("react", "aula-01"))
}

test "a removed member's courses are deleted, and nobody else's are" {
  var state = sample_state(), tx = saved_state.fake_tx("ana", Moment.epoch())
  state.add_course("vue", course_by("caio"))
  state.add_assistant("vue", "ana", "ana")
  accept(edit state)
  state.remove_member(edit tx, "ana")
  expect state.assistants.size() + state.lessons.size() + state.transcripts.size() == 0
  expect state.drafts.size() + state.reviews.size() + state.accepted.size() == 0
  expect state.courses.all().keys() == ["vue"]
}

// A course's list has a view of each lesson, and so has an upload's reply, which writers wait for.
test "a lesson's view doesn't copy its accepted file" {
  var state = sample_state()
  state.accepted.put(key, Private("react", Accepted {
    draft: "d",
    file: "&amp;".repeat(1_000_000),
  }))

  viewer = access.writer_for(state, saved_state.fake_tx("ana", Moment.epoch()), "react", :review)
  view = tasks.isolated(limits: tasks.Limits { memory: 1_000_000 }, () => {
    views.lesson_view(state, viewer, "aula-01")
  })

  expect view.accepted_draft == "d"
}

test "a draft that an earlier release built differently can't be corrected" {
  var state = sample_state()
  viewer = access.writer_for(state, saved_state.fake_tx("ana", Moment.epoch()), "react", :correct)
  expect correcting.prepare_corrections(state, viewer, "aula-01", _ => []).sourced.draft
    == draft_of("Instale tudo.")

  state.drafts.put(key, Private("react", Draft { ..draft_of("Instale tudo."), flagged: [] }))
  expect correcting.prepare_corrections(state, viewer, "aula-01", _ => []) fails error.Error {
    status: 409,
    ..,
  }
}
