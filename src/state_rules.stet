// The rules that every change to the data has to pass. `rules` lists them, and each has a function
// below in the same order, which is followed by the helpers that only it uses.
part of state

import ./webvtt

const max_courses = 50
const max_assistants = 50

pub State is saved_state.Stored {
  keeps_members = true

  // This runs after every change, whichever route made it. If a rule is broken, nothing is saved.
  fn rules(before: State, after: State, edit tx: Tx) {
    // A new table won't compile until it's listed here.
    State { courses: _, assistants: _, lessons, transcripts, drafts, accepted: _, reviews: _ } =
      after

    user_id = copy tx.user_id
    change = Change {
      before,
      after,
      user_id,
      lessons: row_changes(before.lessons, lessons),
      transcripts: row_changes(before.transcripts, transcripts),
      drafts: row_changes(before.drafts, drafts),
    }

    tx.guard_rule("only its teacher changes a course", change.only_teacher_changes_course())
    tx.guard_rule(
      "a change of limits reaches all of the course's drafts",
      change.limits_reach_all_drafts(),
    )
    tx.guard_rule(
      "a teacher's courses are within the quota",
      change.courses_are_within_quota(),
      message: "You have too many courses.",
    )
    tx.guard_rule(
      "a teacher chooses the assistants, who may only leave",
      change.teacher_chooses_assistants(),
    )
    tx.guard_rule(
      "a course's assistants are within the quota",
      change.assistants_are_within_quota(),
      message: "The course has too many assistants.",
    )
    tx.guard_rule(
      "only a course's members upload to it, and only its teacher deletes",
      change.only_members_upload(),
    )
    tx.guard_rule("a lesson's rows are saved and deleted together", change.lessons_are_whole())
    tx.guard_rule(
      "a course is deleted with its lessons and assistants",
      change.deleted_course_leaves_nothing(),
    )
    tx.guard_rule("only the teacher reviews a passage", change.only_teacher_reviews())
    tx.guard_rule(
      "a review lasts for just as long as its passage is in the draft",
      change.reviews_last_with_passages(),
    )
    tx.guard_rule(
      "only the teacher changes a correction, unless it's listed as dropped",
      change.only_teacher_changes_corrections(),
    )
    tx.guard_rule(
      "a dropped correction is listed until the teacher accepts the lesson",
      change.drops_are_listed_until_accepted(),
    )
    tx.guard_rule(
      "accepted captions change only when the teacher accepts an approved draft",
      change.only_approved_draft_is_accepted(),
    )
  }
}

// What several rules share.

// The state on both sides of a change, and who made it. Comparing large rows is slow, so the
// lessons, transcripts and drafts that changed are listed once for all of the rules.
type Change {
  before: read State,
  after: read State,
  user_id: Str,
  lessons: List<RowChange>,
  transcripts: List<RowChange>,
  drafts: List<RowChange>,
}

// A change to one of a lesson's rows. `owner` is that of the new row, or none if it was removed.
data RowChange { key: (Text, Text), owner: Text? }

fn row_changes<T: Copy + Owned + Equal + store.Row>(
  before: store.Table<(Text, Text), Private<T>>,
  after: store.Table<(Text, Text), Private<T>>,
) -> List<RowChange> {
  var changes = List<RowChange>()
  _ = after.all_changes(before, (key, _, row) => {
    changes.push(RowChange { key, owner: row?.owner })
    true
  })

  changes
}

fn Change.is_by_member_of(self, course_id: Str) -> Bool {
  @before.membership(course_id, @user_id) is not none
}

fn Change.is_by_teacher_of(self, course_id: Str) -> Bool {
  @before.membership(course_id, @user_id) is some((_, :teacher))
}

fn Change.gives_new_version(self, reader: Reader, lesson_id: Str) -> Bool {
  @before.version(reader, lesson_id) != @after.version(reader, lesson_id)
}

fn State.dropped_starts(self, reader: Reader, lesson_id: Str) -> Set<Int> {
  stored = @lessons.get((reader.owner, lesson_id)) else return Set()
  Set.of(stored.read(reader)?.dropped_corrections else [])
}

// The rules on courses and assistants.

fn Change.only_teacher_changes_course(self) -> Bool {
  @after.courses.all_old_rows(@before.courses, course => course.teacher == @user_id)
    and @after.courses.all_new_values(
      @before.courses,
      course => course.teacher,
      id => id == @user_id,
    )
}

// A draft may come out the same, so its lesson's version is what shows that it was rebuilt.
fn Change.limits_reach_all_drafts(self) -> Bool {
  @after.courses.all_changes(@before.courses, (id, old_row, new_row) => {
    reader = private_rows.read_as(id)
    old_row?.limits == new_row?.limits
      or @after.drafts.keys_in(:under(id))
        .all(((_, lesson_id)) => @gives_new_version(reader, lesson_id))
  })
}

fn Change.courses_are_within_quota(self) -> Bool {
  @after.courses.count_by(it => it.teacher, @user_id) <= max_courses
}

fn Change.teacher_chooses_assistants(self) -> Bool {
  @after.assistants.all_changes(@before.assistants, ((course_id, member), _, seat) => {
    @is_by_teacher_of(course_id) or (member == @user_id and seat is none)
  })
}

fn Change.assistants_are_within_quota(self) -> Bool {
  @after.assistants.all_changes(@before.assistants, ((course_id, _), _, _) => {
    @after.assistants.count_under(course_id) <= max_assistants
  })
}

// The rules on a lesson's rows.

fn Change.only_members_upload(self) -> Bool {
  (@lessons + @transcripts + @drafts).all(row => {
    (course_id, _) = row.key
    match row.owner {
      some(owner) => owner == course_id and @is_by_member_of(course_id)
      none => @is_by_teacher_of(course_id)
    }
  })
}

fn Change.lessons_are_whole(self) -> Bool {
  rows = @lessons + @transcripts + @drafts + row_changes(@before.accepted, @after.accepted)
  Set.of(rows.map(row => row.key)).all(((course_id, lesson_id)) => {
    @after.is_whole(private_rows.read_as(course_id), lesson_id)
  })
}

// Whether a lesson's rows belong together: either it has none, or it has a course and a transcript,
// and its summary describes that transcript and its draft.
fn State.is_whole(self, reader: Reader, lesson_id: Str) -> Bool {
  key = (Text(reader.owner), Text(lesson_id))
  fits = @lessons.read(key, row => row.read(reader) is some(lesson) and @fits(reader, key, lesson))
  fits else (not (@transcripts.has(key) or @drafts.has(key) or @accepted.has(key)))
}

// This reads the rows where they are, since a whole course's are too large to copy in a change.
fn State.fits(self, reader: Reader, key: (Text, Text), lesson: Lesson) -> Bool {
  heard_count = @transcripts.read(key, row => row.read(reader)?.words.size) else none
  fits_draft = @drafts.read(key, row => {
    row.read(reader) is some(saved) and lesson.draft is some(summary) and summary.describes(saved)
  })

  @courses.has(key.0)
    and heard_count == lesson.transcript_words
    and (fits_draft else (lesson.draft is none))
}

fn DraftSummary.describes(self, saved: Draft) -> Bool {
  @id == saved.id
    and @words == saved.word_count()
    and @passage_ids.size == saved.flagged.size
    and every at, flagged in saved.flagged { @passage_ids[at] == flagged.id }
}

fn Change.deleted_course_leaves_nothing(self) -> Bool {
  @after.courses.all_changes(@before.courses, (id, _, course) => {
    course is not none or @after.lessons.count_under(id) + @after.assistants.count_under(id) == 0
  })
}

// The rules on reviews.

// An assistant's upload removes the reviews of the passages that it replaces.
fn Change.only_teacher_reviews(self) -> Bool {
  @after.reviews.all_changes(@before.reviews, ((course_id, _, _), _, row) => match row {
    some(saved) => saved.owner == course_id and @is_by_teacher_of(course_id)
    none => @is_by_member_of(course_id)
  })
}

// An upload may drop thousands of reviews, so a changed lesson's are all checked together.
fn Change.reviews_last_with_passages(self) -> Bool {
  @after.lessons.all_changes(@before.lessons, ((course_id, lesson_id), _, _) => {
    reviews_follow_draft(@before, @after, private_rows.read_as(course_id), lesson_id)
  })
    and @after.reviews.all_changes(
      @before.reviews,
      ((course_id, lesson_id, passage_id), _, row) => {
        reader = private_rows.read_as(course_id)
        @gives_new_version(reader, lesson_id)
          or (row is not none) == @after.passage_ids(reader, lesson_id).has(passage_id)
      },
    )
}

// Whether a change leaves a lesson with reviews of only its draft's passages, carries over none
// that was already out of date, and drops no other.
fn reviews_follow_draft(before: State, after: State, reader: Reader, lesson_id: Str) -> Bool {
  if not after.lessons.has((reader.owner, lesson_id)) {
    return after.reviews.count_under((reader.owner, lesson_id)) == 0
  }

  keys = before.reviews.keys_in(:under((reader.owner, lesson_id)))
    + after.reviews.keys_in(:under((reader.owner, lesson_id)))
  if keys.is_empty() { return true }

  old_ids = Set.of(before.passage_ids(reader, lesson_id))
  new_ids = Set.of(after.passage_ids(reader, lesson_id))
  keys.all(key => after.reviews.has(key) == (old_ids.has(key.2) and new_ids.has(key.2)))
}

// The ids of the flagged passages in a lesson's draft.
fn State.passage_ids(self, reader: Reader, lesson_id: Str) -> List<Text> {
  stored = @lessons.get((reader.owner, lesson_id)) else return []
  stored.read(reader)?.draft?.passage_ids else []
}

// The rules on corrections.

fn Change.only_teacher_changes_corrections(self) -> Bool {
  @drafts.filter(row => row.owner is not none).all(row => {
    (course_id, lesson_id) = row.key
    reader = private_rows.read_as(course_id)
    @is_by_hand(reader, row.key) or keeps_corrections(@before, @after, reader, lesson_id)
  })
}

// A teacher's change that leaves the script, the transcript and the limits alone counts as made by
// hand.
fn Change.is_by_hand(self, reader: Reader, key: (Text, Text)) -> Bool {
  (course_id, lesson_id) = key
  @is_by_teacher_of(course_id)
    and @before.courses.get(course_id)?.limits == @after.courses.get(course_id)?.limits
    and not @transcripts.any(row => row.key == key)
    and @before.script(reader, lesson_id) == @after.script(reader, lesson_id)
}

// Whether a change leaves a lesson's corrected captions just as they were, apart from whole
// corrections that it lists as dropped.
fn keeps_corrections(before: State, after: State, reader: Reader, lesson_id: Str) -> Bool {
  earlier = before.corrections_in(reader, lesson_id)
  later = after.corrections_in(reader, lesson_id)
  if earlier == later { return true }

  dropped = Set.of(corrections.dropped(earlier, later))
  kept = earlier.filter(it => not dropped.has(it.start_ms()))
  after.dropped_starts(reader, lesson_id).has_all(dropped)
    and later.flat_map(it => it.captions) == kept.flat_map(it => it.captions)
}

fn Change.drops_are_listed_until_accepted(self) -> Bool {
  @after.lessons.all_changes(@before.lessons, ((course_id, lesson_id), _, row) => {
    reader = private_rows.read_as(course_id)
    row is none
      or @after.dropped_starts(reader, lesson_id).has_all(@before.dropped_starts(reader, lesson_id))
      or (@is_by_teacher_of(course_id) and @after.is_accepted(reader, lesson_id))
  })
}

fn State.is_accepted(self, reader: Reader, lesson_id: Str) -> Bool {
  key = (Text(reader.owner), Text(lesson_id))
  accepted_id = @accepted.read(key, row => row.read(reader)?.draft) else none
  accepted_id is not none
    and accepted_id == (@drafts.read(key, row => row.read(reader)?.id) else none)
}

// The rule on accepted captions.

fn Change.only_approved_draft_is_accepted(self) -> Bool {
  @after.accepted.all_changes(@before.accepted, ((course_id, lesson_id), _, row) => {
    @is_by_teacher_of(course_id) and match row {
      some(saved) => @before.is_approved_draft(private_rows.read_as(course_id), lesson_id, saved)
      none => not @after.lessons.has((course_id, lesson_id))
    }
  })
}

// Whether `row` holds the lesson's draft, and every passage of that draft is approved.
fn State.is_approved_draft(self, reader: Reader, lesson_id: Str, row: Private<Accepted>) -> Bool {
  accepted = row.read(reader) else return false
  stored = @drafts.get((reader.owner, lesson_id)) else return false
  current = stored.read(reader) else return false
  accepted == Accepted { draft: current.id, file: webvtt.write(current.captions) }
    and current.flagged.all(passage => {
      @reviews.get((reader.owner, lesson_id, passage.id)) is some(review)
        and review.read(reader)?.verdict == :approved
    })
}
