// The routes for courses and their assistants.
import error
import json { Json }
import server/http { Created, Reply, Request, Response, SignedIn }
import server/verbs { Verbs }
import ./access { Viewer }
import ./limits { Limits }
import ./state { Course, database, Role, Title }

pub fn add_routes(edit router: http.Router<Text>) {
  router.write("POST /courses", create)
  router.read("GET /courses", list)
  router.read("GET /courses/:course", show)
  router.write("DELETE /courses/:course", delete)
  router.write("POST /courses/:course/assistants", add_assistant)
  router.read("GET /courses/:course/assistants", list_assistants)
  router.write("DELETE /courses/:course/assistants/:member", remove_assistant)
}

pub data CourseView { id: Text, title: Text, role: Role, limits: Limits }
pub CourseView is Json

pub fn course_view(id: Str, viewer: Viewer) -> CourseView {
  CourseView { id, title: viewer.course.title, role: viewer.role, limits: viewer.course.limits }
}

data NewCourse is Json { title: Title, limits: Limits = Limits {} }

fn create(caller: SignedIn<Text>, request: Request, new: NewCourse) -> Response {
  database.write(request, caller, (state, tx) => {
    id = tx.new_id()
    state.add_course(id, Course { title: new.title, teacher: tx.user_id, limits: new.limits })
    Created(course_view(id, access.writer_for(state, tx, id, :manage))).respond()
  })
}

data CourseList is Json { courses: List<CourseView> }

fn list(caller: SignedIn<Text>, request: Request) -> CourseList {
  database.read(request, state => CourseList {
    courses: state.course_ids(caller.id)
      .map(id => course_view(id, access.viewer_for(state, caller, id))),
  })
}

fn show(caller: SignedIn<Text>, request: Request, course: Str) -> CourseView {
  database.read(request, state => course_view(course, access.viewer_for(state, caller, course)))
}

fn delete(caller: SignedIn<Text>, request: Request, course: Str) -> Response {
  database.write(request, caller, (state, tx) => {
    _ = access.writer_for(state, tx, course, :manage)
    state.remove_course(course)
    http.empty(204)
  })
}

data NewAssistant is Json { name: Text }
data AssistantView is Json { id: Text, name: Text }

fn add_assistant(
  caller: SignedIn<Text>,
  request: Request,
  course: Str,
  new: NewAssistant,
) -> Response {
  database.write(request, caller, (state, tx) => {
    _ = access.writer_for(state, tx, course, :manage)
    member = tx.members.by_name(new.name)
      else fail error.bad_request("nobody has joined under that name", code: "unknown_member")
    error.check(member.id != tx.user_id, "you already teach this course", code: "is_teacher")
    state.add_assistant(course, member.id, member.name)
    Created(AssistantView { id: member.id, name: member.name }).respond()
  })
}

data AssistantList is Json { assistants: List<AssistantView> }

fn list_assistants(caller: SignedIn<Text>, request: Request, course: Str) -> AssistantList {
  database.read(request, state => {
    _ = access.viewer_for(state, caller, course)
    AssistantList {
      assistants: state.assistants_of(course).map(((id, name)) => AssistantView { id, name }),
    }
  })
}

fn remove_assistant(
  caller: SignedIn<Text>,
  request: Request,
  course: Str,
  member: Str,
) -> Response {
  database.write(request, caller, (state, tx) => {
    _ = access.writer_for(state, tx, course, if member == tx.user_id { :leave } else { :manage })
    if state.membership(course, member) is not some((_, :assistant)) { fail error.not_found() }
    state.remove_assistant(course, member)
    tx.withhold_stored_responses(member)
    http.empty(204)
  })
}
