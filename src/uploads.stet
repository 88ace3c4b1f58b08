// The routes that take transcripts and scripts, and rebuild their lessons' drafts.
import error
import json { Json }
import server/http { Request, Response, SignedIn }
import server/private_rows { Private }
import server/saved_state
import server/verbs { Verbs }
import ./access { Viewer }
import ./draft { max_lesson_words }
import ./lessons { LessonList }
import ./rebuilding { Revision }
import ./state { database, Lesson, LessonId, State }
import ./transcript { HeardWord }

const max_lessons = 1000

// This is over a hundred hours of speech. It applies to the scripts, and to the transcripts.
const max_course_words = 1_000_000

pub fn add_routes(edit router: http.Router<Text>) {
  // A recognizer adds fields of its own to each word, such as a confidence.
  router.with(http.Options { ..rebuilding.route_options, ignores_unknown_names: true }, group => {
    group.write("PUT /courses/:course/lessons/:lesson/transcript", put_transcript)
    group.write("POST /courses/:course/scripts", post_scripts)
  })
}

data NewTranscript is Json { words: List<HeardWord> }

type SpokenWords = List<HeardWord> where 1 <= it.size <= max_lesson_words

// Returns the words to save, which leave out silence so that it can't hide a pause.
fn NewTranscript.spoken_words(self) -> SpokenWords {
  spoken = error.check_field(
    "words",
    SpokenWords.of(@words.filter(word => not word.is_silence())),
    "must have 1 to 50000 items that aren't blank",
  )

  if transcript.find_out_of_order(@words) is some(at) {
    refusal = error.bad_request(
      "ends before it starts, or starts before the previous word",
      code: "out_of_order",
    )
    fail error.with_field(refusal, "words[{at}]")
  }

  spoken
}

fn put_transcript(
  caller: SignedIn<Text>,
  request: Request,
  course: Str,
  lesson: LessonId,
  new: NewTranscript,
) -> Response {
  // It succeeds just if its change was saved, and then answers with that change's reply.
  claim succeeds == (saved_state.Database.write returned _)
  claim every saved_state.Database.write(_, _, _, _) returned reply {
    succeeds and identical(result, reply)
  }

  words = new.spoken_words()
  rebuilding.in_turn(caller, () => {
    (read_version, revision) = database.read(request, state => {
      viewer = access.viewer_for(state, caller, course)
      prepared = viewer.script(state, lesson).map(text => {
        rebuilding.prepare(state, viewer, lesson, text, heard: words) catch _ {
          panic("a saved script is valid")
        }
      })

      (viewer.version(state, lesson), prepared)
    })

    database.write(request, caller, (state, tx) => {
      viewer = access.writer_for(state, tx, course, :upload)
      rebuilding.check_unchanged(state, viewer, lesson, read_version)
      viewer.put_transcript(edit state, lesson, words, revision?.sourced)
      if revision is some(it) {
        it.update_lesson(edit state, viewer, tx.new_id())
      } else {
        unscripted = Lesson { version: tx.new_id(), transcript_words: words.size }
        state.lessons.put(viewer.key(lesson), Private(course, unscripted))
      }

      check_quota(state, viewer)
      http.json_of(
        if read_version is none { 201 } else { 200 },
        lessons.lesson_view(state, viewer, lesson),
      )
    })
  })
}

type ScriptText = Text where it.size <= 1_000_000
data NewScript { lesson: LessonId, text: ScriptText }
type ScriptList = List<NewScript> where 1 <= it.size <= max_lessons
data NewScripts is Json { scripts: ScriptList }

// Saves all of the scripts, or none.
fn post_scripts(
  caller: SignedIn<Text>,
  request: Request,
  course: Str,
  new: NewScripts,
) -> Response {
  // It succeeds just if its change was saved, and then answers with that change's reply.
  claim succeeds == (saved_state.Database.write returned _)
  claim every saved_state.Database.write(_, _, _, _) returned reply {
    succeeds and identical(result, reply)
  }

  rebuilding.in_turn(caller, () => {
    revisions = database.read(request, state => {
      prepare_scripts(state, access.viewer_for(state, caller, course), new.scripts)
    })

    database.write(request, caller, (state, tx) => {
      viewer = access.writer_for(state, tx, course, :upload)
      for revision in revisions {
        rebuilding.check_unchanged(state, viewer, revision.lesson_id, revision.read_version)

        // A change of limits leaves the version of a lesson that had no draft.
        if revision.sourced.limits != viewer.course.limits { fail rebuilding.lesson_changed() }
        revision.save(edit state, viewer, tx.new_id())
      }

      check_quota(state, viewer)
      http.json_of(200, LessonList {
        lessons: revisions.map(it => lessons.lesson_view(state, viewer, it.lesson_id)),
      })
    })
  })
}

fn prepare_scripts(state: State, viewer: Viewer, scripts: [NewScript]) -> List<Revision> {
  var revisions = List<Revision>(), words = 0
  for at, new in scripts {
    revision = {
      is_repeated = revisions.any(other => other.lesson_id == new.lesson)
      error.check(not is_repeated, "names a lesson for the second time", code: "repeated_lesson")
      rebuilding.prepare(state, viewer, new.lesson, new.text)
    } catch refusal {
      fail error.with_field(refusal, "scripts[{at}]")
    }

    // This stops an upload that could never be saved before it fills the memory.
    words += revision.sourced.draft.word_count()
    if words > max_course_words { fail course_full() }
    revisions.push(revision)
  }

  revisions
}

fn check_quota(state: State, viewer: Viewer) {
  saved = lessons.ids(state, viewer).filter_map(id => viewer.row(state.lessons, id))
  if saved.size > max_lessons
      or saved.sum(lesson => lesson.transcript_words) > max_course_words
      or saved.sum(lesson => lesson.draft?.words else 0) > max_course_words {
    fail course_full()
  }
}

fn course_full() -> error.Error {
  error.conflict("the course would have too many lessons or words", code: "course_full")
}
