// The stored data, and the rules that it follows. Rows are kept in memory, and each change is
// synced to a log on disk before its response is sent.
import json
import server/saved_state { Tx }
import server/store
import ./limits { Limits }

const max_courses = 50

pub type Title = Text where 1 <= it.char_count() <= 200

pub data Course { title: Title, teacher: Text, limits: Limits }

pub type Role = teacher | assistant
pub Role is json.Json

data CourseIndexes { teacher: store.Index<Text> }

CourseIndexes is store.Indexes<Text, Course> {
  fn add_keys(edit self, _id: Text, course: Course) { @teacher.add(course.teacher) }
}

pub type State {
  // This is private, so that other modules only get a course by naming one of its members.
  courses: store.Table<Text, Course, store.InMemory, CourseIndexes> = store.Table(),
}

pub State is store.Tables

pub const database = saved_state.Database<State>.new()

pub fn State.add_course(edit self, id: Str, take course: Course) { @courses.insert(id, course) }

pub fn State.remove_course(edit self, id: Str) {
  State { courses: _ } = self  // A new table won't compile until it's listed here.
  @courses.remove(id)
}

// Returns none unless the member belongs to that course.
pub fn State.membership(self, course_id: Str, member: Str) -> (Course, Role)? {
  course = try @courses.get(course_id)
  if course.teacher == member { (course, :teacher) } else { none }
}

pub fn State.course_ids(self, member: Str) -> List<Text> {
  @courses.all_with_key(it => it.teacher, member).keys()
}

// Deletes the courses that a removed member taught. The library calls it as that member.
pub fn State.remove_member(edit self, edit tx: Tx, _member_id: Str) {
  for id in @courses.all_with_key(it => it.teacher, tx.user_id).keys() { @remove_course(id) }
}

pub State is saved_state.Stored {
  keeps_members = true

  // This runs after every change, whichever route made it. If a rule is broken, nothing is saved.
  fn rules(before: State, after: State, edit tx: Tx) {
    // A new table won't compile until it's listed here.
    State { courses } = after

    by_teacher = courses.all_old_rows(before.courses, course => course.teacher == tx.user_id)
      and courses.all_new_values(before.courses, course => course.teacher, id => id == tx.user_id)
    tx.guard_rule("only its teacher changes a course", by_teacher)

    tx.guard_rule(
      "a teacher's courses are within the quota",
      courses.count_by(it => it.teacher, tx.user_id) <= max_courses,
      message: "You have too many courses.",
    )
  }
}
