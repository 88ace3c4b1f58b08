// The routes that take transcripts and scripts, and rebuild their lessons' drafts.
//
// Building a draft takes too long for a change, which other writers wait for. So it's done in a
// read, and the change only saves it if the lesson is still at the version that was read.
import error
import json { Json }
import server/http { Request, Response, SignedIn }
import server/private_rows { Private }
import server/saved_state
import server/slots
import server/verbs { Verbs }
import ./access { Viewer }
import ./corrections { Correction }
import ./draft { max_lesson_words, Sourced, TooManyWords }
import ./lessons { LessonList }
import ./limits { Limits }
import ./script { Fault }
import ./state { database, DraftSummary, Lesson, LessonId, State }
import ./transcript { HeardWord }

const max_lessons = 1000

// This is over a hundred hours of speech. It applies to the scripts, and to the transcripts.
const max_course_words = 1_000_000

// The limits of a route that builds drafts.
pub const route_options = http.Options {
  max_body: 12_000_000,
  cpu: 5s,
  memory: 1 << 30,
  time_limit: 2m,
}

pub fn add_routes(edit router: http.Router<Text>) {
  // A recognizer adds fields of its own to each word, such as a confidence.
  router.with(http.Options { ..route_options, ignores_unknown_names: true }, group => {
    group.write("PUT /courses/:course/lessons/:lesson/transcript", put_transcript)
    group.write("POST /courses/:course/scripts", post_scripts)
  })
}

// Runs an account's uploads one at a time, since even a tiny one may take seconds and hundreds of
// megabytes. The wait leaves half of the time limit for the upload itself.
pub fn in_turn(caller: SignedIn<Text>, upload: fn() -> Response fails error.Error) -> Response {
  slots.run_when_free("uploads by {caller.id}", () => 1, 1m, upload)
    else fail error.new(429, "your other uploads are still running", code: "uploads_waiting")
}

data NewTranscript is Json { words: List<HeardWord> }

type SpokenWords = List<HeardWord> where 1 <= it.size <= max_lesson_words

// Returns the words to save, which leave out silence so that it can't hide a pause.
fn NewTranscript.spoken_words(self) -> SpokenWords {
  spoken = error.check_field(
    "words",
    SpokenWords.of(@words.filter(word => not word.is_silence())),
    "must have 1 to 50000 items that aren't blank",
  )

  if transcript.find_out_of_order(@words) is some(at) {
    refusal = error.bad_request(
      "ends before it starts, or starts before the previous word",
      code: "out_of_order",
    )
    fail error.with_field(refusal, "words[{at}]")
  }

  spoken
}

fn put_transcript(
  caller: SignedIn<Text>,
  request: Request,
  course: Str,
  lesson: LessonId,
  new: NewTranscript,
) -> Response {
  // It succeeds just if its change was saved, and then answers with that change's reply.
  claim succeeds == (saved_state.Database.write returned _)
  claim every saved_state.Database.write(_, _, _, _) returned reply {
    succeeds and identical(result, reply)
  }

  words = new.spoken_words()
  in_turn(caller, () => {
    (version, rebuilt, dropped) = database.read(request, state => {
      viewer = access.viewer_for(state, caller, course)
      built = viewer.row(state.drafts, lesson).map(saved => {
        Frozen.of(build(saved.script, words, viewer.course.limits, saved.corrections) catch _ {
          panic("a saved script is valid")
        })
      })

      lost =
        corrections.dropped(viewer.corrections(state, lesson), built?.draft.corrections else [])
      (viewer.row(state.lessons, lesson)?.version, built, lost)
    })

    database.write(request, caller, (state, tx) => {
      viewer = access.writer_for(state, tx, course, :upload)
      check_unchanged(viewer.row(state.lessons, lesson), version)
      viewer.put_transcript(edit state, lesson, words, rebuilt)
      save_lesson(edit state, viewer, lesson, Lesson {
        version: tx.new_id(),
        transcript_words: words.size,
        draft: rebuilt.map(built => DraftSummary.of(built.draft)),
        dropped_corrections: dropped,
      })

      check_quota(state, viewer)
      http.json_of(
        if version is none { 201 } else { 200 },
        lessons.lesson_view(state, viewer, lesson),
      )
    })
  })
}

type ScriptText = Text where it.size <= 1_000_000
data NewScript { lesson: LessonId, text: ScriptText }
type ScriptList = List<NewScript> where 1 <= it.size <= max_lessons
data NewScripts is Json { scripts: ScriptList }

// A draft, the lesson as it was when the draft was built, and the starts of the corrections that it
// couldn't keep.
pub data Built { id: Text, lesson: Lesson, sourced: Frozen<Sourced>, dropped: List<Int> }

// Saves all of the scripts, or none.
fn post_scripts(
  caller: SignedIn<Text>,
  request: Request,
  course: Str,
  new: NewScripts,
) -> Response {
  // It succeeds just if its change was saved, and then answers with that change's reply.
  claim succeeds == (saved_state.Database.write returned _)
  claim every saved_state.Database.write(_, _, _, _) returned reply {
    succeeds and identical(result, reply)
  }

  in_turn(caller, () => {
    all_built = database.read(request, state => {
      build_all(state, access.viewer_for(state, caller, course), new.scripts)
    })

    database.write(request, caller, (state, tx) => {
      viewer = access.writer_for(state, tx, course, :upload)
      for built in all_built {
        check_unchanged(viewer.row(state.lessons, built.id), built.lesson.version)

        // A change of limits leaves the version of a lesson that had no draft.
        if built.sourced.limits != viewer.course.limits { fail lesson_changed() }
        save_built(edit state, viewer, built, tx.new_id())
      }

      check_quota(state, viewer)
      http.json_of(200, LessonList {
        lessons: all_built.map(it => lessons.lesson_view(state, viewer, it.id)),
      })
    })
  })
}

fn build_all(state: State, viewer: Viewer, scripts: [NewScript]) -> List<Built> {
  var all_built = List<Built>(), words = 0
  for at, new in scripts {
    built = {
      is_repeated = all_built.any(other => other.id == new.lesson)
      error.check(not is_repeated, "names a lesson for the second time", code: "repeated_lesson")
      wanted = viewer.corrections(state, new.lesson)
      build_one(state, viewer, new.lesson, new.text, viewer.course.limits, wanted)
    } catch refusal {
      fail error.with_field(refusal, "scripts[{at}]")
    }

    // This stops an upload that could never be saved before it fills the memory.
    words += built.sourced.draft.word_count()
    if words > max_course_words { fail course_full() }
    all_built.push(built)
  }

  all_built
}

pub fn build_one(
  state: State,
  viewer: Viewer,
  id: Str,
  text: Str,
  limits: Limits,
  wanted: [Correction],
) -> Built {
  lesson = viewer.row(state.lessons, id)
    else fail error.bad_request("names a lesson that has no transcript", code: "no_transcript")
  heard = viewer.row(state.transcripts, id) else panic("every lesson has a transcript")
  sourced = Frozen.of(build(text, heard.words, limits, wanted))
  dropped = corrections.dropped(wanted, sourced.draft.corrections)
  Built { id, lesson, sourced, dropped }
}

fn build(text: Str, take heard: List<HeardWord>, limits: Limits, wanted: [Correction]) -> Sourced {
  Sourced(text, heard, limits, wanted) catch e {
    fail match e {
      Fault(:unclosed_mark(line)) =>
        error.bad_request("line {line} has a backtick that isn't closed", code: "unclosed_mark")
      Fault(:control_character(line)) =>
        error.bad_request("line {line} has a control character", code: "control_character")
      Fault(:no_words) => error.bad_request("has no words", code: "no_words")
      TooManyWords(_) =>
        error.bad_request("has over {max_lesson_words} words", code: "too_many_words")
    }
  }
}

pub fn check_unchanged(lesson: Lesson?, version: Text?) {
  if lesson?.version != version { fail lesson_changed() }
}

pub fn lesson_changed() -> error.Error {
  error.conflict("a lesson changed during this upload, so send it again", code: "lesson_changed")
}

pub fn save_built(edit state: State, viewer: Viewer, built: Built, version: Str) {
  viewer.put_draft(edit state, built.id, built.sourced)
  save_summary(edit state, viewer, built, version)
}

// Brings a lesson's other rows in step with the draft that was just saved.
pub fn save_summary(edit state: State, viewer: Viewer, built: Built, version: Str) {
  save_lesson(edit state, viewer, built.id, Lesson {
    ..built.lesson,
    version,
    draft: DraftSummary.of(built.sourced.draft),
    dropped_corrections: built.dropped,
  })
}

// Keeps only the reviews of passages that both the saved draft and the next one have. Earlier
// releases left reviews of replaced passages behind, and those mustn't come back either.
//
// The lesson's dropped corrections are added to the saved ones. Those have to be read in the
// change, since accepting empties them without a new version.
fn save_lesson(edit state: State, viewer: Viewer, id: Str, lesson: Lesson) {
  saved = viewer.row(state.lessons, id)
  reviewed = state.reviews.keys_in(:under(viewer.key(id)))
  if not reviewed.is_empty() {
    saved_ids = saved?.draft?.passage_ids else []
    kept = Set.of(saved_ids).intersection(Set.of(lesson.draft?.passage_ids else []))
    for key in reviewed {
      if not kept.has(key.2) { state.reviews.remove(key) }
    }
  }

  var dropped = ((saved?.dropped_corrections else []) + lesson.dropped_corrections).sorted()
  dropped.dedup()
  state.lessons.put(
    viewer.key(id),
    Private(viewer.course_id(), Lesson { ..lesson, dropped_corrections: dropped }),
  )
}

fn check_quota(state: State, viewer: Viewer) {
  saved = lessons.ids(state, viewer).filter_map(id => viewer.row(state.lessons, id))
  if saved.size > max_lessons
      or saved.sum(lesson => lesson.transcript_words) > max_course_words
      or saved.sum(lesson => lesson.draft?.words else 0) > max_course_words {
    fail course_full()
  }
}

fn course_full() -> error.Error {
  error.conflict("the course would have too many lessons or words", code: "course_full")
}
