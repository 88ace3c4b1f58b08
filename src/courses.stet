// The routes for courses.
import json { Json }
import server/http { Created, Reply, Request, Response, SignedIn }
import server/verbs { Verbs }
import ./state { Course, database, Title }

pub fn add_routes(edit router: http.Router<Text>) { router.write("POST /courses", create) }

data NewCourse is Json { title: Title }
data CourseView is Json { id: Text, title: Text }

fn create(caller: SignedIn<Text>, request: Request, new: NewCourse) -> Response {
  database.write(request, caller, (state, tx) => {
    id = tx.new_id()
    state.add_course(id, Course { title: new.title, teacher: tx.user_id })
    Created(CourseView { id, title: new.title }).respond()
  })
}
