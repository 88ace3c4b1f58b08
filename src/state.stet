// The stored data, and the rules that it follows. Rows are kept in memory, and each change is
// synced to a log on disk before its response is sent.
import json
import server/private_rows { Private, Reader }
import server/saved_state { Tx }
import server/store
import ./corrections { Correction }
import ./draft { Draft, Sourced }
import ./limits { Limits }
import ./transcript { HeardWord }
import ./webvtt

const max_courses = 50
const max_assistants = 50

pub type Title = Text where 1 <= it.char_count() <= 200

pub data Course { title: Title, teacher: Text, limits: Limits }

pub type Role = teacher | assistant
pub Role is json.Json

data CourseIndexes { teacher: store.Index<Text> }

CourseIndexes is store.Indexes<Text, Course> {
  fn add_keys(edit self, _id: Text, course: Course) { @teacher.add(course.teacher) }
}

pub data Assistant { name: Text }

data AssistantIndexes { member: store.Index<Text> }

AssistantIndexes is store.Indexes<(Text, Text), Assistant> {
  fn add_keys(edit self, key: (Text, Text), _assistant: Assistant) { @member.add(key.1) }
}

const lesson_id_bytes = ascii_set_where(c => c is 'a'..='z' | '0'..='9' | '-' | '_')

pub type LessonId = Text where 1 <= it.size <= 100 and it.skip(0, lesson_id_bytes) == it.size

// A lesson's large parts have tables of their own, so that listing a course doesn't read them.
// `version` is new whenever the transcript or the draft is saved. `dropped_corrections` has the
// starts of the corrections that have been dropped since the lesson was last accepted.
pub data Lesson {
  version: Text,
  transcript_words: Size,
  draft: DraftSummary? = none,
  dropped_corrections: List<Int> = [],
}

pub data DraftSummary { id: Text, words: Size, passage_ids: List<Text> }

pub fn DraftSummary.of(draft: Draft) -> DraftSummary {
  DraftSummary {
    id: draft.id,
    words: draft.word_count(),
    passage_ids: draft.flagged.map(it => it.id),
  }
}

fn DraftSummary.describes(self, saved: Draft) -> Bool {
  @id == saved.id
    and @words == saved.word_count()
    and @passage_ids.size == saved.flagged.size
    and every at, flagged in saved.flagged { @passage_ids[at] == flagged.id }
}

pub data Transcript { words: List<HeardWord> }

pub type Verdict = approved | needs_changes
pub type Note = Text where it.char_count() <= 2000

// What the teacher decided about a flagged passage.
pub data Review { verdict: Verdict, note: Note = "" }
pub Review is json.Json

// The file itself is saved, so that neither an upload nor a later release can change it.
pub data Accepted { draft: Text, file: Text }

pub type State {
  // These are private, so that other modules only get a course by naming one of its members.
  courses: store.Table<Text, Course, store.InMemory, CourseIndexes> = store.Table(),

  // By course and member.
  assistants: store.Table<(Text, Text), Assistant, store.InMemory, AssistantIndexes> =
    store.Table(),

  // By course and lesson. Each row's owner is its course. Other modules can only save a transcript
  // or a draft through `put_transcript`, `put_draft` and `put_limits`, which keep them in step.
  pub lessons: store.Table<(Text, Text), Private<Lesson>> = store.Table(),
  pub readonly transcripts: store.Table<(Text, Text), Private<Transcript>> = store.Table(),
  pub readonly drafts: store.Table<(Text, Text), Private<Draft>> = store.Table(),
  pub accepted: store.Table<(Text, Text), Private<Accepted>> = store.Table(),

  // By course, lesson and passage.
  pub reviews: store.Table<(Text, Text, Text), Private<Review>> = store.Table(),
}

pub State is store.Tables

pub const database = saved_state.Database<State>.new()

pub fn State.add_course(edit self, id: Str, take course: Course) { @courses.insert(id, course) }

pub fn State.remove_course(edit self, id: Str) {
  for (_, lesson_id) in @lessons.all().under(id).keys() { @remove_lesson(id, lesson_id) }
  @courses.remove(id)
  _ = @assistants.remove_range(:under(id))
}

pub fn State.remove_lesson(edit self, course_id: Str, lesson_id: Str) {
  // A new table won't compile until it's listed here.
  State {
    courses: _,
    assistants: _,
    lessons: _,
    transcripts: _,
    drafts: _,
    accepted: _,
    reviews: _,
  } = self

  @lessons.remove((course_id, lesson_id))
  @transcripts.remove((course_id, lesson_id))
  @drafts.remove((course_id, lesson_id))
  @accepted.remove((course_id, lesson_id))
  _ = @reviews.remove_range(:under((course_id, lesson_id)))
}

// Whether a lesson's draft, if it has one, is the one that's built from its script, the saved
// transcript, the course's limits and some corrections.
spec fn State.has_true_draft(self, reader: Reader, key: (Text, Text)) -> Bool {
  stored = @drafts.row(key) else return true
  stored.read(reader) is some(saved)
    and @transcripts.row(key) is some(transcript)
    and transcript.read(reader) is some(heard)
    and @courses.row(key.0) is some(course)
    and draft.is_built_from(saved, heard.words, course.limits)
}

// Building the draft again would take too long for a change, so this compares its sources instead.
pub fn State.put_draft(edit self, reader: Reader, lesson_id: Str, sourced: Sourced) {
  claim @has_true_draft(reader, (reader.owner, lesson_id))
  claim @drafts.differs_only_at(old @drafts, (reader.owner, lesson_id))
  claim identical(self, State { ..old self, drafts: @drafts })

  key = (Text(reader.owner), Text(lesson_id))
  is_same =
    @transcripts.read(key, row => row.read(reader) is some(it) and it.words == sourced.heard)
  if is_same != true or @courses.get(key.0)?.limits != sourced.limits {
    panic("a draft is built from its lesson's transcript and its course's limits")
  }

  @drafts.put(key, Private(reader.owner, sourced.draft))
}

// If the lesson has a draft, `rebuilt` has to replace it with one that's built from `words`.
pub fn State.put_transcript(
  edit self,
  reader: Reader,
  lesson_id: Str,
  words: [HeardWord],
  rebuilt: Frozen<Sourced>?,
) {
  claim @has_true_draft(reader, (reader.owner, lesson_id))
  claim @drafts.differs_only_at(old @drafts, (reader.owner, lesson_id))
  claim @transcripts.differs_only_at(old @transcripts, (reader.owner, lesson_id))
  claim identical(self, State { ..old self, transcripts: @transcripts, drafts: @drafts })

  @transcripts.put((reader.owner, lesson_id), Private(reader.owner, Transcript { words }))
  if rebuilt is some(sourced) {
    @put_draft(reader, lesson_id, sourced)
  } else if @drafts.has((reader.owner, lesson_id)) {
    panic("a draft is rebuilt with its transcript")
  }
}

// `rebuilt` has to have a draft that's built with `limits` for each lesson that has one, by its id.
pub fn State.put_limits(
  edit self,
  reader: Reader,
  limits: Limits,
  rebuilt: Map<Text, Frozen<Sourced>>,
) {
  claim @courses.row(reader.owner)?.limits == limits
  claim every lesson_id: Text { @has_true_draft(reader, (reader.owner, lesson_id)) }

  // No draft is lost, and no other course is touched.
  claim every key: (Text, Text) {
    if key.0 == reader.owner {
      (@drafts.row(key) is none) == ((old @drafts).row(key) is none)
    } else {
      identical(@drafts.row(key), (old @drafts).row(key))
    }
  }

  claim @courses.differs_only_at(old @courses, reader.owner)
  claim identical(self, State { ..old self, courses: @courses, drafts: @drafts })

  course = @courses.get(reader.owner) else panic("a reader's course exists")
  @courses.put(reader.owner, Course { ..course, limits })
  keys = @drafts.keys_in(:under(reader.owner))
  for done, (_, lesson_id) in keys {
    invariant every at in 0..done { @has_true_draft(reader, keys[at]) }
    invariant every key: (Text, Text) {
      keys.has(key) or identical(@drafts.row(key), (old @drafts).row(key))
    }

    invariant every key in keys { @drafts.row(key) is not none }

    sourced = rebuilt.get(lesson_id) else panic("every draft is rebuilt with its course's limits")
    @put_draft(reader, lesson_id, sourced)
  }
}

// Returns none unless the member belongs to that course.
pub fn State.membership(self, course_id: Str, member: Str) -> (Course, Role)? {
  // The routes, their claims and the rules all call this, so only this claim would notice a slip.
  claim match (@courses.row(course_id), result) {
    (none, found) => found is none
    (some(saved), some((found, :teacher))) => found == saved and saved.teacher == member
    (some(saved), some((found, :assistant))) => found == saved
      and saved.teacher != member
      and @assistants.row((course_id, member)) is not none
    (some(saved), none) => saved.teacher != member and @assistants.row((course_id, member)) is none
  }

  course = try @courses.get(course_id)
  if course.teacher == member { return (course, :teacher) }
  if @assistants.has((course_id, member)) { (course, :assistant) } else { none }
}

pub fn State.course_ids(self, member: Str) -> List<Text> {
  @courses.all_with_key(it => it.teacher, member).keys()
    + @assistants.all_with_key(it => it.member, member).keys().map(((course_id, _)) => course_id)
}

// Returns each assistant's id and name.
pub fn State.assistants_of(self, course_id: Str) -> List<(Text, Text)> {
  @assistants.all().under(course_id).to_list().map((((_, id), assistant)) => (id, assistant.name))
}

pub fn State.add_assistant(edit self, course_id: Str, member: Str, name: Str) {
  @assistants.put((course_id, member), Assistant { name })
}

pub fn State.remove_assistant(edit self, course_id: Str, member: Str) {
  @assistants.remove((course_id, member))
}

fn State.teaches(self, member: Str, course_id: Str) -> Bool {
  @membership(course_id, member) is some((_, :teacher))
}

// A change to one of a lesson's rows. `owner` is that of the new row, or none if it was removed.
data RowChange { key: (Text, Text), owner: Text? }

// Comparing large rows is slow, so the rules share this list.
fn row_changes<T: Copy + Owned + Equal + store.Row>(
  before: store.Table<(Text, Text), Private<T>>,
  after: store.Table<(Text, Text), Private<T>>,
) -> List<RowChange> {
  var changes = List<RowChange>()
  _ = after.all_changes(before, (key, _, row) => {
    changes.push(RowChange { key, owner: row?.owner })
    true
  })

  changes
}

fn State.allows_upload(self, member: Str, change: RowChange) -> Bool {
  (course_id, _) = change.key
  match change.owner {
    some(owner) => owner == course_id and @membership(course_id, member) is not none
    none => @teaches(member, course_id)
  }
}

// Whether `row` holds the lesson's draft, and every passage of that draft is approved.
fn State.is_approved_draft(self, reader: Reader, lesson_id: Str, row: Private<Accepted>) -> Bool {
  accepted = row.read(reader) else return false
  stored = @drafts.get((reader.owner, lesson_id)) else return false
  current = stored.read(reader) else return false
  accepted == Accepted { draft: current.id, file: webvtt.write(current.captions) }
    and current.flagged.all(passage => {
      @reviews.get((reader.owner, lesson_id, passage.id)) is some(review)
        and review.read(reader)?.verdict == :approved
    })
}

// Whether a lesson's rows belong together: either it has none, or it has a course and a transcript,
// and its summary describes that transcript and its draft.
fn State.is_whole(self, reader: Reader, lesson_id: Str) -> Bool {
  key = (Text(reader.owner), Text(lesson_id))
  fits = @lessons.read(key, row => row.read(reader) is some(lesson) and @fits(reader, key, lesson))
  fits else (not (@transcripts.has(key) or @drafts.has(key) or @accepted.has(key)))
}

// This reads the rows where they are, since a whole course's are too large to copy in a change.
fn State.fits(self, reader: Reader, key: (Text, Text), lesson: Lesson) -> Bool {
  heard_count = @transcripts.read(key, row => row.read(reader)?.words.size) else none
  fits_draft = @drafts.read(key, row => {
    row.read(reader) is some(saved) and lesson.draft is some(summary) and summary.describes(saved)
  })

  @courses.has(key.0)
    and heard_count == lesson.transcript_words
    and (fits_draft else (lesson.draft is none))
}

pub fn State.version(self, reader: Reader, lesson_id: Str) -> Text? {
  try @lessons.read((reader.owner, lesson_id), stored => stored.read(reader)?.version)
}

// The ids of the flagged passages in a lesson's draft.
fn State.passage_ids(self, reader: Reader, lesson_id: Str) -> List<Text> {
  stored = @lessons.get((reader.owner, lesson_id)) else return []
  stored.read(reader)?.draft?.passage_ids else []
}

// Whether a change leaves a lesson with reviews of only its draft's passages, carries over none
// that was already out of date, and drops no other.
fn reviews_follow_draft(before: State, after: State, reader: Reader, lesson_id: Str) -> Bool {
  if not after.lessons.has((reader.owner, lesson_id)) {
    return after.reviews.count_under((reader.owner, lesson_id)) == 0
  }

  keys = before.reviews.keys_in(:under((reader.owner, lesson_id)))
    + after.reviews.keys_in(:under((reader.owner, lesson_id)))
  if keys.is_empty() { return true }

  old_ids = Set.of(before.passage_ids(reader, lesson_id))
  new_ids = Set.of(after.passage_ids(reader, lesson_id))
  keys.all(key => after.reviews.has(key) == (old_ids.has(key.2) and new_ids.has(key.2)))
}

// The corrections in a lesson's draft. This doesn't copy the rest of that.
pub fn State.corrections_in(self, reader: Reader, lesson_id: Str) -> List<Correction> {
  found = @drafts.read((reader.owner, lesson_id), row => row.read(reader)?.corrections) else none
  found else []
}

pub fn State.script(self, reader: Reader, lesson_id: Str) -> Text? {
  try @drafts.read((reader.owner, lesson_id), row => row.read(reader)?.script)
}

fn State.dropped_starts(self, reader: Reader, lesson_id: Str) -> Set<Int> {
  stored = @lessons.get((reader.owner, lesson_id)) else return Set()
  Set.of(stored.read(reader)?.dropped_corrections else [])
}

// Whether a change leaves a lesson's corrected captions just as they were, apart from whole
// corrections that it lists as dropped.
fn keeps_corrections(before: State, after: State, reader: Reader, lesson_id: Str) -> Bool {
  earlier = before.corrections_in(reader, lesson_id)
  later = after.corrections_in(reader, lesson_id)
  if earlier == later { return true }

  dropped = Set.of(corrections.dropped(earlier, later))
  kept = earlier.filter(it => not dropped.has(it.start_ms()))
  after.dropped_starts(reader, lesson_id).has_all(dropped)
    and later.flat_map(it => it.captions) == kept.flat_map(it => it.captions)
}

fn State.is_accepted(self, reader: Reader, lesson_id: Str) -> Bool {
  key = (Text(reader.owner), Text(lesson_id))
  accepted_id = @accepted.read(key, row => row.read(reader)?.draft) else none
  accepted_id is not none
    and accepted_id == (@drafts.read(key, row => row.read(reader)?.id) else none)
}

// Deletes the courses that a removed member taught, and takes them off the others. The library
// calls it as that member.
pub fn State.remove_member(edit self, edit tx: Tx, _member_id: Str) {
  for id in @courses.all_with_key(it => it.teacher, tx.user_id).keys() { @remove_course(id) }
  for id in @course_ids(tx.user_id) { @remove_assistant(id, tx.user_id) }
}

pub State is saved_state.Stored {
  keeps_members = true

  // This runs after every change, whichever route made it. If a rule is broken, nothing is saved.
  fn rules(before: State, after: State, edit tx: Tx) {
    // A new table won't compile until it's listed here.
    State { courses, assistants, lessons, transcripts, drafts, accepted, reviews } = after

    by_teacher = courses.all_old_rows(before.courses, course => course.teacher == tx.user_id)
      and courses.all_new_values(before.courses, course => course.teacher, id => id == tx.user_id)
    tx.guard_rule("only its teacher changes a course", by_teacher)

    // A draft may come out the same, so its lesson's version is what shows that it was rebuilt.
    reaches_all = courses.all_changes(before.courses, (id, old_row, new_row) => {
      reader = private_rows.read_as(id)
      old_row?.limits == new_row?.limits or drafts.keys_in(:under(id)).all(((_, lesson_id)) => {
        before.version(reader, lesson_id) != after.version(reader, lesson_id)
      })
    })

    tx.guard_rule("a change of limits reaches all of the course's drafts", reaches_all)

    tx.guard_rule(
      "a teacher's courses are within the quota",
      courses.count_by(it => it.teacher, tx.user_id) <= max_courses,
      message: "You have too many courses.",
    )

    chosen = assistants.all_changes(before.assistants, ((course_id, member), _, seat) => {
      before.teaches(tx.user_id, course_id) or (member == tx.user_id and seat is none)
    })

    tx.guard_rule("a teacher chooses the assistants, who may only leave", chosen)

    few_enough = assistants.all_changes(before.assistants, ((course_id, _), _, _) => {
      assistants.count_under(course_id) <= max_assistants
    })

    tx.guard_rule(
      "a course's assistants are within the quota",
      few_enough,
      message: "The course has too many assistants.",
    )

    reheard = row_changes(before.transcripts, transcripts)
    rebuilt = row_changes(before.drafts, drafts)
    uploaded = row_changes(before.lessons, lessons) + reheard + rebuilt
    by_members = uploaded.all(change => before.allows_upload(tx.user_id, change))
    tx.guard_rule("only a course's members upload to it, and only its teacher deletes", by_members)

    touched = Set.of((uploaded + row_changes(before.accepted, accepted)).map(change => change.key))
    are_whole = touched.all(((course_id, lesson_id)) => {
      after.is_whole(private_rows.read_as(course_id), lesson_id)
    })

    tx.guard_rule("a lesson's rows are saved and deleted together", are_whole)

    leaves_nothing = courses.all_changes(before.courses, (id, _, course) => {
      course is not none or lessons.count_under(id) + assistants.count_under(id) == 0
    })

    tx.guard_rule("a course is deleted with its lessons and assistants", leaves_nothing)

    // An assistant's upload removes the reviews of the passages that it replaces.
    reviewed = reviews.all_changes(before.reviews, ((course_id, _, _), _, row) => match row {
      some(saved) => saved.owner == course_id and before.teaches(tx.user_id, course_id)
      none => before.membership(course_id, tx.user_id) is not none
    })

    tx.guard_rule("only the teacher reviews a passage", reviewed)

    // An upload may drop thousands of reviews, so a changed lesson's are all checked together.
    are_current = lessons.all_changes(before.lessons, ((course_id, lesson_id), _, _) => {
      reviews_follow_draft(before, after, private_rows.read_as(course_id), lesson_id)
    })
      and reviews.all_changes(before.reviews, ((course_id, lesson_id, passage_id), _, row) => {
        reader = private_rows.read_as(course_id)
        before.version(reader, lesson_id) != after.version(reader, lesson_id)
          or (row is not none) == after.passage_ids(reader, lesson_id).has(passage_id)
      })

    tx.guard_rule("a review lasts for just as long as its passage is in the draft", are_current)

    // A teacher's change that leaves the script, the transcript and the limits alone counts as made
    // by hand.
    corrections_stay = rebuilt.filter(change => change.owner is not none).all(change => {
      (course_id, lesson_id) = change.key
      reader = private_rows.read_as(course_id)
      is_by_hand = before.teaches(tx.user_id, course_id)
        and before.courses.get(course_id)?.limits == courses.get(course_id)?.limits
        and not reheard.any(other => other.key == change.key)
        and before.script(reader, lesson_id) == after.script(reader, lesson_id)
      is_by_hand or keeps_corrections(before, after, reader, lesson_id)
    })

    tx.guard_rule(
      "only the teacher changes a correction, unless it's listed as dropped",
      corrections_stay,
    )

    drops_stay = lessons.all_changes(before.lessons, ((course_id, lesson_id), _, row) => {
      reader = private_rows.read_as(course_id)
      row is none
        or after.dropped_starts(reader, lesson_id).has_all(before.dropped_starts(reader, lesson_id))
        or (before.teaches(tx.user_id, course_id) and after.is_accepted(reader, lesson_id))
    })

    tx.guard_rule("a dropped correction is listed until the teacher accepts the lesson", drops_stay)

    approved = accepted.all_changes(before.accepted, ((course_id, lesson_id), _, row) => {
      before.teaches(tx.user_id, course_id) and match row {
        some(saved) => before.is_approved_draft(private_rows.read_as(course_id), lesson_id, saved)
        none => not lessons.has((course_id, lesson_id))
      }
    })

    tx.guard_rule(
      "accepted captions change only when the teacher accepts an approved draft",
      approved,
    )
  }
}
