// The routes for courses.
import json { Json }
import server/http { Created, Reply, Request, Response, SignedIn }
import server/verbs { Verbs }
import ./access { Viewer }
import ./limits { Limits }
import ./state { Course, database, Role, Title }

pub fn add_routes(edit router: http.Router<Text>) {
  router.write("POST /courses", create)
  router.read("GET /courses", list)
  router.read("GET /courses/:course", show)
  router.write("DELETE /courses/:course", delete)
}

data CourseView is Json { id: Text, title: Text, role: Role, limits: Limits }

fn course_view(id: Str, viewer: Viewer) -> CourseView {
  CourseView { id, title: viewer.course.title, role: viewer.role, limits: viewer.course.limits }
}

data NewCourse is Json { title: Title, limits: Limits = Limits {} }

fn create(caller: SignedIn<Text>, request: Request, new: NewCourse) -> Response {
  database.write(request, caller, (state, tx) => {
    id = tx.new_id()
    state.add_course(id, Course { title: new.title, teacher: tx.user_id, limits: new.limits })
    Created(course_view(id, access.writer_for(state, tx, id, :manage))).respond()
  })
}

data CourseList is Json { courses: List<CourseView> }

fn list(caller: SignedIn<Text>, request: Request) -> CourseList {
  database.read(request, state => CourseList {
    courses: state.course_ids(caller.id)
      .map(id => course_view(id, access.viewer_for(state, caller, id))),
  })
}

fn show(caller: SignedIn<Text>, request: Request, course: Str) -> CourseView {
  database.read(request, state => course_view(course, access.viewer_for(state, caller, course)))
}

fn delete(caller: SignedIn<Text>, request: Request, course: Str) -> Response {
  database.write(request, caller, (state, tx) => {
    _ = access.writer_for(state, tx, course, :manage)
    state.remove_course(course)
    http.empty(204)
  })
}
