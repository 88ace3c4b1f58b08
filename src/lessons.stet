// The routes that list and delete a course's lessons.
import error
import json { Json }
import server/http { Request, Response, SignedIn }
import server/verbs { Verbs }
import ./access { Viewer }
import ./state { database, State }

pub fn add_routes(edit router: http.Router<Text>) {
  router.read("GET /courses/:course/lessons", list)
  router.write("DELETE /courses/:course/lessons/:lesson", delete)
}

pub data LessonView { id: Text, transcript_words: Size, draft: Text?, passages: Size }
pub LessonView is Json { writes_null = true }

pub fn lesson_view(state: State, viewer: Viewer, id: Str) -> LessonView {
  lesson = error.found(viewer.row(state.lessons, id))
  LessonView {
    id,
    transcript_words: lesson.transcript_words,
    draft: lesson.draft?.id,
    passages: lesson.draft?.passage_ids.size else 0,
  }
}

pub data LessonList { lessons: List<LessonView> }
pub LessonList is Json

pub fn ids(state: State, viewer: Viewer) -> List<Text> {
  state.lessons.all().under(viewer.course_id()).keys().map(((_, id)) => id)
}

fn list(caller: SignedIn<Text>, request: Request, course: Str) -> LessonList {
  database.read(request, state => {
    viewer = access.viewer_for(state, caller, course)
    LessonList { lessons: ids(state, viewer).map(id => lesson_view(state, viewer, id)) }
  })
}

fn delete(caller: SignedIn<Text>, request: Request, course: Str, lesson: Str) -> Response {
  database.write(request, caller, (state, tx) => {
    viewer = access.writer_for(state, tx, course, :manage)
    if not state.lessons.has(viewer.key(lesson)) { fail error.not_found() }
    state.remove_lesson(course, lesson)
    http.empty(204)
  })
}
