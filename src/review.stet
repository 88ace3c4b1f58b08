// The routes for reviewing and accepting a lesson's draft, and for downloading its captions.
import error
import json { Json }
import server/http { Request, Response, SignedIn }
import server/private_rows { Private }
import server/verbs { Verbs }
import ./access
import ./captions { Cue, cues_of }
import ./draft { correction_id }
import ./lessons
import ./passages { Flags }
import ./state { Accepted, database, Lesson, Note, Review, Verdict }
import ./webvtt

pub fn add_routes(edit router: http.Router<Text>) {
  router.read("GET /courses/:course/lessons/:lesson/draft", show_draft)
  router.write("PUT /courses/:course/lessons/:lesson/passages/:passage/review", put_review)
  router.write("POST /courses/:course/lessons/:lesson/accept", accept)
  router.read("GET /courses/:course/lessons/:lesson/draft.vtt", download_draft)
  router.read("GET /courses/:course/lessons/:lesson/captions.vtt", download_accepted)
}

data PassageView { id: Text, flags: Flags, captions: List<Cue>, heard: Text, review: Review? }

PassageView is Json { writes_null = true }

data CorrectionView { id: Text, captions: List<Cue> }

data DraftView is Json {
  id: Text,
  passages: List<PassageView>,
  captions: List<Cue>,
  corrections: List<CorrectionView>,
  dropped_corrections: List<Int>,
  script: Text,
}

fn show_draft(caller: SignedIn<Text>, request: Request, course: Str, lesson: Str) -> DraftView {
  database.read(request, state => {
    viewer = access.viewer_for(state, caller, course)
    draft = error.found(viewer.row(state.drafts, lesson))
    flagged = draft.flagged.map(it => PassageView {
      id: it.id,
      flags: it.passage.flags,
      captions: cues_of(draft.captions[it.passage.from..it.passage.to]),
      heard: it.passage.heard,
      review: viewer.review(state, lesson, it.id),
    })

    DraftView {
      id: draft.id,
      passages: flagged,
      captions: cues_of(draft.captions),
      corrections: draft.corrections.map(it => CorrectionView {
        id: correction_id(it),
        captions: it.captions,
      }),
      dropped_corrections: error.found(viewer.row(state.lessons, lesson)).dropped_corrections,
      script: draft.script,
    }
  })
}

data NewReview is Json { verdict: Verdict, note: Note = "" }

// A passage that an upload has replaced gets 404.
fn put_review(
  caller: SignedIn<Text>,
  request: Request,
  course: Str,
  lesson: Str,
  passage: Str,
  new: NewReview,
) -> Response {
  database.write(request, caller, (state, tx) => {
    viewer = access.writer_for(state, tx, course, :review)
    summary = error.found(viewer.row(state.lessons, lesson)?.draft)
    if not summary.passage_ids.has(passage) { fail error.not_found() }
    review = Review { verdict: new.verdict, note: new.note }
    state.reviews.put((course, lesson, passage), Private(course, review))
    http.json_of(200, lessons.lesson_view(state, viewer, lesson))
  })
}

data Acceptance is Json { draft: Text }

fn accept(
  caller: SignedIn<Text>,
  request: Request,
  course: Str,
  lesson: Str,
  seen: Acceptance,
) -> Response {
  database.write(request, caller, (state, tx) => {
    viewer = access.writer_for(state, tx, course, :review)
    draft = error.found(viewer.row(state.drafts, lesson))
    lessons.check_current(draft, seen.draft)
    if lessons.lesson_view(state, viewer, lesson).open_passages > 0 {
      fail error.conflict("some flagged passages aren't approved", code: "open_passages")
    }

    accepted = Accepted { draft: draft.id, file: webvtt.write(draft.captions) }
    state.accepted.put(viewer.key(lesson), Private(course, accepted))
    if viewer.row(state.lessons, lesson) is some(saved)
        and not saved.dropped_corrections.is_empty() {
      state.lessons.put(
        viewer.key(lesson),
        Private(course, Lesson { ..saved, dropped_corrections: [] }),
      )
    }

    http.json_of(200, lessons.lesson_view(state, viewer, lesson))
  })
}

fn download_draft(caller: SignedIn<Text>, request: Request, course: Str, lesson: Str) -> Response {
  webvtt_response(database.read(request, state => {
    viewer = access.viewer_for(state, caller, course)
    webvtt.write(error.found(viewer.row(state.drafts, lesson)).captions)
  }))
}

fn download_accepted(
  caller: SignedIn<Text>,
  request: Request,
  course: Str,
  lesson: Str,
) -> Response {
  webvtt_response(database.read(request, state => {
    viewer = access.viewer_for(state, caller, course)
    error.found(viewer.row(state.accepted, lesson)).file
  }))
}

fn webvtt_response(take file: Text) -> Response {
  http.bytes(200, "text/vtt; charset=utf-8", file.into_bytes())
}
