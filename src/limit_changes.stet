// The route by which the teacher changes a course's limits. Like an upload, it builds drafts in a
// read, and saves them in one change if their lessons are still as they were.
import json { Json }
import system
import server/http { Request, Response, SignedIn }
import server/saved_state
import server/verbs { Verbs }
import ./access { Viewer }
import ./courses
import ./lessons
import ./likeness { Percent }
import ./limits { Limits, LineWidth, ReadingSpeed }
import ./state { database, State }
import ./uploads { Built }

// Unlike an upload, this can't be sent in parts, so it has to have room for the largest course.
const route_options = http.Options { cpu: 60s, memory: system.no_limit, time_limit: 10m }

pub fn add_routes(edit router: http.Router<Text>) {
  router.with(route_options, group => group.write("PATCH /courses/:course", patch_course))
}

data LimitsChange {
  line_characters: LineWidth? = none,
  characters_per_second: ReadingSpeed? = none,
  agreement_percent: Percent? = none,
}

LimitsChange is Json { null_is_none = false }

fn LimitsChange.applied_to(self, limits: Limits) -> Limits {
  Limits {
    line_characters: @line_characters else limits.line_characters,
    characters_per_second: @characters_per_second else limits.characters_per_second,
    agreement_percent: @agreement_percent else limits.agreement_percent,
  }
}

data CourseChange is Json { limits: LimitsChange }

fn patch_course(
  caller: SignedIn<Text>,
  request: Request,
  course: Str,
  change: CourseChange,
) -> Response {
  // It succeeds just if its change was saved, and then answers with that change's reply.
  claim succeeds == (saved_state.Database.write returned _)
  claim every saved_state.Database.write(_, _, _, _) returned reply {
    succeeds and identical(result, reply)
  }

  uploads.in_turn(caller, () => {
    all_built = database.read(request, state => {
      viewer = access.viewer_for(state, caller, course)
      viewer.check_may(:manage)  // so that a whole course isn't built just to be refused
      limits = change.limits.applied_to(viewer.course.limits)
      if limits == viewer.course.limits { [] } else { rebuild_all(state, viewer, limits) }
    })

    database.write(request, caller, (state, tx) => {
      viewer = access.writer_for(state, tx, course, :manage)
      limits = change.limits.applied_to(viewer.course.limits)
      if limits != viewer.course.limits {
        save_all(edit state, viewer, limits, all_built, tx.new_id())
      }

      http.json_of(200, courses.course_view(course, access.writer_for(state, tx, course, :manage)))
    })
  })
}

fn rebuild_all(state: State, viewer: Viewer, limits: Limits) -> List<Built> {
  lessons.ids(state, viewer).filter_map(id => {
    text = try viewer.script(state, id)
    uploads.build_one(state, viewer, id, text, limits, viewer.corrections(state, id))
  })
}

fn save_all(edit state: State, viewer: Viewer, limits: Limits, all_built: [Built], version: Str) {
  for built in all_built {
    uploads.check_unchanged(viewer.row(state.lessons, built.id), built.lesson.version)
  }

  // A lesson may also have been given its first draft meanwhile.
  if state.drafts.count_under(viewer.course_id()) != all_built.size {
    fail uploads.lesson_changed()
  }

  viewer.put_limits(edit state, limits, Map.of(all_built, built => (built.id, built.sourced)))
  for built in all_built { uploads.save_summary(edit state, viewer, built, version) }
}
