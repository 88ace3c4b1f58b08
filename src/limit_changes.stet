// The route by which the teacher changes a course's limits. Like an upload, it builds drafts in
// reads, and saves them in one change if their lessons are still as they were.
import error
import json { Json }
import serving
import server/http { Request, Response, SignedIn }
import server/saved_state
import server/verbs { Verbs }
import ./access { Viewer }
import ./courses
import ./draft { Sourced }
import ./lessons
import ./likeness { Percent }
import ./limits { Limits, LineWidth, ReadingSpeed }
import ./rebuilding { Revision }
import ./state { database, State }

// Unlike an upload, this can't be sent in parts, so it has time for a whole course.
const route_options = http.Options { cpu: 60s, memory: 1 << 30, time_limit: 10m }

// An ordinary course of a million words has under a fifth of this.
const max_script_bytes = 50_000_000

// Once this much of the server's memory is in use, the store refuses everyone's uploads.
const full_percent = 75

// What a word and a caption add to a draft's saved row, beside their text. A word's width, gap and
// length were measured at 5 bytes. A caption took 25, or 75 if every other one is a passage, which
// has an id and flags. Both are rounded well up, since too low an estimate could fill the server.
const saved_bytes_per_word = 20
const saved_bytes_per_caption = 100

pub fn add_routes(edit router: http.Router<Text>) {
  router.with(route_options, group => group.write("PATCH /courses/:course", patch_course))
}

data LimitsChange {
  line_characters: LineWidth? = none,
  characters_per_second: ReadingSpeed? = none,
  agreement_percent: Percent? = none,
}

LimitsChange is Json { null_is_none = false }

fn LimitsChange.applied_to(self, limits: Limits) -> Limits {
  Limits {
    line_characters: @line_characters else limits.line_characters,
    characters_per_second: @characters_per_second else limits.characters_per_second,
    agreement_percent: @agreement_percent else limits.agreement_percent,
  }
}

data CourseChange is Json { limits: LimitsChange }

fn patch_course(
  caller: SignedIn<Text>,
  request: Request,
  course: Str,
  change: CourseChange,
) -> Response {
  // It succeeds just if its change was saved, and then answers with that change's reply.
  claim succeeds == (saved_state.Database.write returned _)
  claim every saved_state.Database.write(_, _, _, _) returned reply {
    succeeds and identical(result, reply)
  }

  rebuilding.in_turn(caller, () => {
    revisions = prepare_course(caller, request, course, change.limits)
    database.write(request, caller, (state, tx) => {
      viewer = access.writer_for(state, tx, course, :manage)
      limits = change.limits.applied_to(viewer.course.limits)
      if limits != viewer.course.limits {
        save_course(edit state, viewer, limits, revisions, tx.new_id())
      }

      http.json_of(200, courses.course_view(course, access.writer_for(state, tx, course, :manage)))
    })
  })
}

// A route's memory limit doesn't count the drafts that it holds, which are Frozen. So this builds
// one at a time, and gives up as soon as saving them could fill the server.
fn prepare_course(
  caller: SignedIn<Text>,
  request: Request,
  course: Str,
  change: LimitsChange,
) -> List<Revision> {
  (limits, ids) = database.read(request, state => {
    viewer = access.viewer_for(state, caller, course)
    viewer.check_may(:manage)  // so that a whole course isn't built just to be refused
    wanted = change.applied_to(viewer.course.limits)
    (wanted, if wanted == viewer.course.limits { [] } else { lessons.ids(state, viewer) })
  })

  var revisions = List<Revision>(), script_bytes = 0, saving_bytes = 0
  for id in ids {
    revision = database.read(request, state => {
      viewer = access.viewer_for(state, caller, course)
      text = try viewer.script(state, id)
      some(rebuilding.prepare(state, viewer, id, text, limits: limits))
    }) else continue

    script_bytes += revision.sourced.draft.script.size
    saving_bytes += memory_to_save(revision.sourced)
    if script_bytes > max_script_bytes {
      fail error.new(413, "the course has over 50 MB of scripts", code: "course_too_large")
    }

    if serving.lasts_past(full_percent, pages: saving_bytes / 4096) {
      fail error.new(413, "the server has too little free memory", code: "course_too_large")
    }

    revisions.push(revision)
  }

  revisions
}

// Saving a draft was measured to take about three times the size of its row. This allows four, so
// that there's some left for other requests.
fn memory_to_save(sourced: Sourced) -> Int {
  draft = sourced.draft

  // The script's words are there again in the captions, and twice more if those are corrected. The
  // transcript's may all be in passages.
  text = draft.script.size * (if draft.corrections.is_empty() { 2 } else { 4 })
    + sourced.heard.sum(word => word.text.size)
  captions = draft.captions.size + draft.corrections.sum(it => it.replaced.size + it.captions.size)
  4 * (text + saved_bytes_per_word * draft.word_count() + saved_bytes_per_caption * captions)
}

fn save_course(
  edit state: State,
  viewer: Viewer,
  limits: Limits,
  revisions: [Revision],
  version: Str,
) {
  for revision in revisions {
    rebuilding.check_unchanged(state, viewer, revision.lesson_id, revision.read_version)
  }

  // A lesson may also have been given its first draft meanwhile.
  if state.drafts.count_under(viewer.course_id()) != revisions.size {
    fail rebuilding.lesson_changed()
  }

  viewer.put_limits(edit state, limits, Map.of(revisions, it => (it.lesson_id, it.sourced)))
  for revision in revisions { revision.update_lesson(edit state, viewer, version) }
}
