// The routes that take transcripts.
import error
import json { Json }
import server/http { Request, Response, SignedIn }
import server/private_rows { Private }
import server/verbs { Verbs }
import ./access { Viewer }
import ./draft { max_lesson_words }
import ./lessons
import ./state { database, Lesson, LessonId, State, Transcript }
import ./transcript { HeardWord }

const max_lessons = 1000

// This is over a hundred hours of speech.
const max_course_words = 1_000_000

pub fn add_routes(edit router: http.Router<Text>) {
  // A recognizer adds fields of its own to each word, such as a confidence.
  options = http.Options { max_body: 12_000_000, cpu: 2s, ignores_unknown_names: true }
  router.with(options, group => {
    group.write("PUT /courses/:course/lessons/:lesson/transcript", put_transcript)
  })
}

type HeardWords = List<HeardWord> where 1 <= it.size <= max_lesson_words
data NewTranscript is Json { words: HeardWords }

fn put_transcript(
  caller: SignedIn<Text>,
  request: Request,
  course: Str,
  lesson: LessonId,
  new: NewTranscript,
) -> Response {
  if transcript.find_out_of_order(new.words) is some(at) {
    refusal = error.bad_request(
      "ends before it starts, or starts before the last word",
      code: "out_of_order",
    )
    fail error.with_field(refusal, "words[{at}]")
  }

  database.write(request, caller, (state, tx) => {
    viewer = access.writer_for(state, tx, course, :upload)
    key = viewer.key(lesson)
    status: u16 = if state.lessons.has(key) { 200 } else { 201 }
    state.lessons.put(key, Private(course, Lesson {
      version: tx.new_id(),
      transcript_words: new.words.size,
    }))

    state.transcripts.put(key, Private(course, Transcript { words: new.words }))
    check_quota(state, viewer)
    http.json_of(status, lessons.lesson_view(state, viewer, lesson))
  })
}

fn check_quota(state: State, viewer: Viewer) {
  saved = lessons.ids(state, viewer).filter_map(id => viewer.row(state.lessons, id))
  if saved.size > max_lessons or saved.sum(lesson => lesson.transcript_words) > max_course_words {
    fail error.conflict("the course has too many lessons or words", code: "course_full")
  }
}
