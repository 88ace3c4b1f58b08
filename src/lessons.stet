// How a lesson stands, and the routes that list and delete a course's lessons.
import error
import json { Json }
import server/http { Request, Response, SignedIn }
import server/verbs { Verbs }
import ./access { Viewer }
import ./draft { Draft }
import ./state { database, State, Verdict }

pub fn add_routes(edit router: http.Router<Text>) {
  router.read("GET /courses/:course/lessons", list)
  router.write("DELETE /courses/:course/lessons/:lesson", delete)
}

pub type Status = needs_script | in_review | needs_changes | ready | accepted

// `open_passages` is how many of the draft's `passages` haven't been approved.
pub data LessonView {
  id: Text,
  status: Status,
  transcript_words: Size,
  draft: Text?,
  accepted_draft: Text?,
  passages: Size,
  open_passages: Size,
  dropped_corrections: Size,
}

pub LessonView is Json { writes_null = true }

pub fn lesson_view(state: State, viewer: Viewer, id: Str) -> LessonView {
  lesson = error.found(viewer.row(state.lessons, id))
  passage_ids = lesson.draft?.passage_ids else []
  verdicts = passage_ids.map(passage_id => viewer.review(state, id, passage_id)?.verdict)
  accepted_draft = viewer.accepted_draft(state, id)
  LessonView {
    id,
    status: status(lesson.draft?.id, accepted_draft, verdicts),
    transcript_words: lesson.transcript_words,
    draft: lesson.draft?.id,
    accepted_draft,
    passages: verdicts.size,
    open_passages: verdicts.count(verdict => verdict != :approved),
    dropped_corrections: lesson.dropped_corrections.size,
  }
}

fn status(draft: Text?, accepted_draft: Text?, verdicts: [Verdict?]) -> Status {
  if draft is none { return :needs_script }
  if verdicts.has(:needs_changes) { return :needs_changes }
  if draft == accepted_draft { return :accepted }
  if verdicts.has(none) { :in_review } else { :ready }
}

// The teacher names the draft that they looked at, in case an upload has replaced it since.
pub fn check_current(saved: Draft, seen_id: Str) {
  if saved.id != seen_id {
    fail error.conflict("that isn't the lesson's current draft", code: "draft_changed")
  }
}

pub data LessonList { lessons: List<LessonView> }
pub LessonList is Json

pub fn ids(state: State, viewer: Viewer) -> List<Text> {
  state.lessons.all().under(viewer.course_id()).keys().map(((_, id)) => id)
}

fn list(caller: SignedIn<Text>, request: Request, course: Str) -> LessonList {
  database.read(request, state => {
    viewer = access.viewer_for(state, caller, course)
    LessonList { lessons: ids(state, viewer).map(id => lesson_view(state, viewer, id)) }
  })
}

fn delete(caller: SignedIn<Text>, request: Request, course: Str, lesson: Str) -> Response {
  database.write(request, caller, (state, tx) => {
    viewer = access.writer_for(state, tx, course, :manage)
    if not state.lessons.has(viewer.key(lesson)) { fail error.not_found() }
    state.remove_lesson(course, lesson)
    http.empty(204)
  })
}
