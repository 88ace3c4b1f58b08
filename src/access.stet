// Who may do what. Handlers don't test the caller themselves.
import error
import server/http
import server/private_rows { Private, Reader }
import server/saved_state { Tx }
import server/store
import ./corrections { Correction }
import ./draft { Sourced }
import ./limits { Limits }
import ./state { Course, Review, Role, State }
import ./transcript { HeardWord }

// A member of one course. `reader` is private, so that handlers can't read a row themselves.
pub check Viewer { reader: Reader, pub readonly role: Role, pub readonly course: Course }

// Someone else's course gets 404, as if it didn't exist.
pub fn viewer_for(state: State, caller: http.SignedIn<Text>, course_id: Str) -> Viewer {
  claim if succeeds { state.membership(result.reader.owner, caller.id) is not none }
  claim if state.membership(course_id, caller.id) is some((saved, role)) {
    succeeds and result.reader.owner == course_id and result.course == saved and result.role == role
  } else {
    fails refusal and identical(refusal, error.not_found())
  }

  (course, role) = error.found(state.membership(course_id, caller.id))
  Viewer { reader: private_rows.read_as(course_id), role, course }
}

pub type Action = upload | leave | review | correct | manage

table may(role: Role, action: Action) -> Bool {
  :teacher   | _                 => true
  :assistant | :upload or :leave => true
  :assistant | _                 => false
}

// The same inside a change, where it also fails unless the member's role allows `action`.
pub fn writer_for(state: State, tx: Tx, course_id: Str, action: Action) -> Viewer {
  claim if succeeds {
    state.membership(result.reader.owner, tx.user_id) is some((_, role))
      and (role is :teacher or action is :upload | :leave)
  }

  claim if state.membership(course_id, tx.user_id) is some((_, role)) {
    succeeds == (role is :teacher or action is :upload | :leave)
  } else {
    fails refusal and identical(refusal, error.not_found())
  }

  claim if succeeds { result.reader.owner == course_id }

  (course, role) = error.found(state.membership(course_id, tx.user_id))
  viewer = Viewer { reader: private_rows.read_as(course_id), role, course }
  viewer.check_may(action)
  viewer
}

pub fn Viewer.check_may(self, action: Action) {
  if not may(@role, action) {
    fail error.forbidden("only the course's teacher can do that", code: "teacher_only")
  }
}

pub fn Viewer.course_id(self) -> Str { @reader.owner }

pub fn Viewer.key(self, lesson_id: Str) -> (Text, Text) { (@course_id(), lesson_id) }

// Returns a lesson's row in `table`. Every member of a course may read all of it.
pub fn Viewer.row<T: Copy + Owned + store.Row>(
  self,
  table: store.Table<(Text, Text), Private<T>>,
  lesson_id: Str,
) -> T? {
  stored = try table.get(@key(lesson_id))
  stored.read(@reader)
}

// The id of the draft that was accepted. This doesn't copy the row, whose file may be large.
pub fn Viewer.accepted_draft(self, state: State, lesson_id: Str) -> Text? {
  try state.accepted.read(@key(lesson_id), stored => stored.read(@reader)?.draft)
}

// Returns none if there's no such lesson.
pub fn Viewer.version(self, state: State, lesson_id: Str) -> Text? {
  state.version(@reader, lesson_id)
}

pub fn Viewer.script(self, state: State, lesson_id: Str) -> Text? {
  state.script(@reader, lesson_id)
}

pub fn Viewer.corrections(self, state: State, lesson_id: Str) -> List<Correction> {
  state.corrections_in(@reader, lesson_id)
}

pub fn Viewer.review(self, state: State, lesson_id: Str, passage_id: Str) -> Review? {
  stored = try state.reviews.get((@course_id(), lesson_id, passage_id))
  stored.read(@reader)
}

pub fn Viewer.put_draft(self, edit state: State, lesson_id: Str, sourced: Sourced) {
  state.put_draft(@reader, lesson_id, sourced)
}

pub fn Viewer.put_transcript(
  self,
  edit state: State,
  lesson_id: Str,
  words: [HeardWord],
  rebuilt: Frozen<Sourced>?,
) {
  state.put_transcript(@reader, lesson_id, words, rebuilt)
}

pub fn Viewer.put_limits(
  self,
  edit state: State,
  limits: Limits,
  rebuilt: Map<Text, Frozen<Sourced>>,
) {
  state.put_limits(@reader, limits, rebuilt)
}
