// The routes by which the teacher corrects captions by hand. Like an upload, each rebuilds the
// lesson's draft.
import error
import json { Json }
import server/http { Request, Response, SignedIn }
import server/saved_state
import server/verbs { Verbs }
import ./access { Viewer }
import ./captions { Cue }
import ./corrections { Correction, Refusal }
import ./draft { correction_id, Draft }
import ./lessons
import ./rebuilding { Revision }
import ./state { database, State }

pub fn add_routes(edit router: http.Router<Text>) {
  router.with(rebuilding.route_options, group => {
    group.write("POST /courses/:course/lessons/:lesson/corrections", post_correction)
    group.write(
      "DELETE /courses/:course/lessons/:lesson/corrections/:correction",
      delete_correction,
    )
  })
}

type Cues = List<Cue> where 1 <= it.size <= 500
data NewCorrection is Json { draft: Text, first_ms: Int, last_ms: Int, captions: Cues }

fn post_correction(
  caller: SignedIn<Text>,
  request: Request,
  course: Str,
  lesson: Str,
  new: NewCorrection,
) -> Response {
  save_corrections(
    caller,
    request,
    course,
    lesson,
    saved => with_correction(saved, new),
    (state, viewer) => {
      http.json_of(201, lessons.lesson_view(state, viewer, lesson))
    },
  )
}

fn with_correction(saved: Draft, new: NewCorrection) -> List<Correction> {
  lessons.check_current(saved, new.draft)
  corrections.add(
    saved.corrections, saved.captions, new.first_ms, new.last_ms, new.captions,
  ) catch refusal {
    fail as_error(refusal)
  }
}

fn as_error(refusal: Refusal) -> error.Error {
  match refusal {
    :no_such_captions =>
      error.bad_request("those starts name no run of captions", code: "no_such_captions")
    :bad_caption => error.bad_request(
      "a caption needs one or two lines with words, and has to end after it starts, within 24 hours",
      code: "bad_caption",
    )
    :words_differ => error.bad_request("the words aren't exactly the run's", code: "words_differ")
    :splits_code_name =>
      error.bad_request("a line begins inside a code name", code: "splits_code_name")
    :overlap => error.bad_request("a caption starts before the one before it ends", code: "overlap")
  }
}

fn delete_correction(
  caller: SignedIn<Text>,
  request: Request,
  course: Str,
  lesson: Str,
  correction: Str,
) -> Response {
  save_corrections(
    caller,
    request,
    course,
    lesson,
    saved => without_correction(saved, correction),
    (_, _) => http.empty(204),
  )
}

fn without_correction(saved: Draft, id: Str) -> List<Correction> {
  at = error.found(saved.corrections.find_where(it => correction_id(it) == id))
  saved.corrections[..at] + saved.corrections[at + 1..]
}

// A refusal is left for the change to give, so that a wrong role comes before it, and a repeat
// under an idempotency key gets its first reply.
type Outcome = prepared(Revision) | refused(error.Error)

// Saves the lesson's draft with the corrections that `change` returns for it. If an upload is saved
// meanwhile, it starts again, since the teacher's request may still be good.
fn save_corrections(
  caller: SignedIn<Text>,
  request: Request,
  course: Str,
  lesson: Str,
  change: fn(Draft) -> List<Correction> fails error.Error,
  reply: fn(State, Viewer) -> Response fails error.Error,
) -> Response {
  // It succeeds just if its change was saved, and then answers with that change's reply.
  claim succeeds == (saved_state.Database.write returned _)
  claim every saved_state.Database.write(_, _, _, _) returned response {
    succeeds and identical(result, response)
  }

  rebuilding.in_turn(caller, () => {
    loop {
      (read_version, outcome) = database.read(request, state => {
        viewer = access.viewer_for(state, caller, course)
        attempt = Outcome.prepared(
          prepare_corrections(state, viewer, lesson, change)
        ) catch refusal {
          Outcome.refused(refusal)
        }

        (viewer.version(state, lesson), attempt)
      })

      return database.write(request, caller, (state, tx) => {
        viewer = access.writer_for(state, tx, course, :correct)
        if viewer.version(state, lesson) != read_version {
          tx.rollback()  // so that this request may write again
          fail rebuilding.lesson_changed()
        }

        match outcome {
          :prepared(revision) => revision.save(edit state, viewer, tx.new_id())
          :refused(refusal) => fail refusal
        }

        reply(state, viewer)
      }) catch refusal {
        if refusal.client_code() == "lesson_changed" { continue }
        fail refusal
      }
    }
  })
}

pub fn prepare_corrections(
  state: State,
  viewer: Viewer,
  lesson: Str,
  change: fn(Draft) -> List<Correction> fails error.Error,
) -> Revision {
  saved = error.found(viewer.row(state.drafts, lesson))
  wanted = change(saved)

  // If an earlier release built the draft differently, rebuilding it would change other captions.
  if rebuilding.prepare(state, viewer, lesson, saved.script).sourced.draft != saved {
    fail error.conflict("upload this lesson's script again first", code: "draft_outdated")
  }

  revision = rebuilding.prepare(state, viewer, lesson, saved.script, wanted: wanted)
  if revision.sourced.draft.corrections != wanted { panic("an allowed correction is kept") }
  revision
}
