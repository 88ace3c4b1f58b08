// How uploads, corrections and changes of limits rebuild a lesson's draft.
//
// Building a draft takes too long for a change, which other writers wait for. So a route waits in
// `in_turn`, calls `prepare` in a read, and then saves that Revision in a change, but only if the
// lesson is still at the version that was read.
import error
import server/http { Response, SignedIn }
import server/private_rows { Private }
import server/slots
import ./access { Viewer }
import ./corrections { Correction }
import ./draft { max_lesson_words, Sourced, TooManyWords }
import ./limits { Limits }
import ./script { Fault }
import ./state { DraftSummary, Lesson, State }
import ./transcript { HeardWord }

// The limits of a route that builds drafts from what's sent.
pub const route_options = http.Options {
  max_body: 12_000_000,
  cpu: 5s,
  memory: 1 << 30,
  time_limit: 2m,
}

// Runs an account's uploads, corrections and changes of limits one at a time, since even a tiny one
// may take seconds and hundreds of megabytes. The wait leaves at least half of a route's time limit
// for its work. Clients are told of all three as uploads, here and in `lesson_changed`.
pub fn in_turn(caller: SignedIn<Text>, work: fn() -> Response fails error.Error) -> Response {
  slots.run_when_free("rebuilds by {caller.id}", () => 1, 1m, work)
    else fail error.new(429, "your other uploads are still running", code: "uploads_waiting")
}

// A lesson's next draft, which is yet to be saved. `read_version` is the lesson's version when it
// was built, and `dropped` has the starts of the corrections that it couldn't keep.
pub data Revision {
  lesson_id: Text,
  read_version: Text,
  sourced: Frozen<Sourced>,
  dropped: List<Int>,
}

// Builds a lesson's next draft from the script in `text`. The transcript, the limits and the
// corrections are the saved ones, unless others are given.
pub fn prepare(
  state: State,
  viewer: Viewer,
  lesson_id: Str,
  text: Str,
  take heard: List<HeardWord>? = none,
  limits: Limits? = none,
  take wanted: List<Correction>? = none,
) -> Revision {
  read_version = viewer.version(state, lesson_id)
    else fail error.bad_request("names a lesson that has no transcript", code: "no_transcript")
  words = heard else saved_words(state, viewer, lesson_id)
  to_keep = wanted else viewer.corrections(state, lesson_id)
  sourced = Sourced(text, words, limits else viewer.course.limits, to_keep) catch e {
    fail match e {
      Fault(:unclosed_mark(line)) =>
        error.bad_request("line {line} has a backtick that isn't closed", code: "unclosed_mark")
      Fault(:control_character(line)) =>
        error.bad_request("line {line} has a control character", code: "control_character")
      Fault(:no_words) => error.bad_request("has no words", code: "no_words")
      TooManyWords(_) =>
        error.bad_request("has over {max_lesson_words} words", code: "too_many_words")
    }
  }

  dropped = corrections.dropped(to_keep, sourced.draft.corrections)
  Revision { lesson_id, read_version, sourced: Frozen.of(sourced), dropped }
}

fn saved_words(state: State, viewer: Viewer, lesson_id: Str) -> List<HeardWord> {
  saved = viewer.row(state.transcripts, lesson_id) else panic("every lesson has a transcript")
  saved.words
}

// `read_version` is none if the lesson didn't exist.
pub fn check_unchanged(state: State, viewer: Viewer, lesson_id: Str, read_version: Text?) {
  if viewer.version(state, lesson_id) != read_version { fail lesson_changed() }
}

pub fn lesson_changed() -> error.Error {
  error.conflict("a lesson changed during this upload, so send it again", code: "lesson_changed")
}

pub fn Revision.save(self, edit state: State, viewer: Viewer, version: Str) {
  viewer.put_draft(edit state, @lesson_id, @sourced)
  @update_lesson(edit state, viewer, version)
}

// Brings the lesson's summary and reviews in step with this draft. A route calls it in place of
// `save` if `put_transcript` or `put_limits` has saved the draft.
pub fn Revision.update_lesson(self, edit state: State, viewer: Viewer, version: Str) {
  saved = viewer.row(state.lessons, @lesson_id) else panic("the lesson is unchanged")
  summary = DraftSummary.of(@sourced.draft)
  drop_stale_reviews(edit state, viewer.key(@lesson_id), saved.draft, summary)

  // The earlier drops have to be read in the change, since accepting empties them without a new
  // version.
  var dropped_corrections = (saved.dropped_corrections + @dropped).sorted()
  dropped_corrections.dedup()
  state.lessons.put(
    viewer.key(@lesson_id),
    Private(viewer.course_id(), Lesson {
      version,
      transcript_words: @sourced.heard.size,
      draft: summary,
      dropped_corrections,
    }),
  )
}

// Keeps only the reviews of passages that both the saved draft and the next one have. Earlier
// releases left reviews of replaced passages behind, and those mustn't come back either.
fn drop_stale_reviews(
  edit state: State,
  lesson_key: (Text, Text),
  saved: DraftSummary?,
  next: DraftSummary,
) {
  reviewed = state.reviews.keys_in(:under(lesson_key))
  if reviewed.is_empty() { return }

  kept = Set.of(saved?.passage_ids else []).intersection(Set.of(next.passage_ids))
  for key in reviewed {
    if not kept.has(key.2) { state.reviews.remove(key) }
  }
}
