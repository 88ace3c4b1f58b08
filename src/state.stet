// The stored data, and what the routes do with it. Rows are kept in memory, and each change is
// synced to a log on disk before its response is sent.
part state_rules

import json
import server/private_rows { Private, Reader }
import server/saved_state { Tx }
import server/store
import ./corrections { Correction }
import ./draft { Draft, Sourced }
import ./limits { Limits }
import ./transcript { HeardWord }

pub type Title = Text where 1 <= it.char_count() <= 200

pub data Course { title: Title, teacher: Text, limits: Limits }

pub type Role = teacher | assistant
pub Role is json.Json

data CourseIndexes { teacher: store.Index<Text> }

CourseIndexes is store.Indexes<Text, Course> {
  fn add_keys(edit self, _id: Text, course: Course) { @teacher.add(course.teacher) }
}

pub data Assistant { name: Text }

data AssistantIndexes { member: store.Index<Text> }

AssistantIndexes is store.Indexes<(Text, Text), Assistant> {
  fn add_keys(edit self, key: (Text, Text), _assistant: Assistant) { @member.add(key.1) }
}

const lesson_id_bytes = ascii_set_where(c => c is 'a'..='z' | '0'..='9' | '-' | '_')

pub type LessonId = Text where 1 <= it.size <= 100 and it.skip(0, lesson_id_bytes) == it.size

// A lesson's large parts have tables of their own, so that listing a course doesn't read them.
// `version` is new whenever the transcript or the draft is saved. `dropped_corrections` has the
// starts of the corrections that have been dropped since the lesson was last accepted.
pub data Lesson {
  version: Text,
  transcript_words: Size,
  draft: DraftSummary? = none,
  dropped_corrections: List<Int> = [],
}

pub data DraftSummary { id: Text, words: Size, passage_ids: List<Text> }

pub fn DraftSummary.of(draft: Draft) -> DraftSummary {
  DraftSummary {
    id: draft.id,
    words: draft.word_count(),
    passage_ids: draft.flagged.map(it => it.id),
  }
}

pub data Transcript { words: List<HeardWord> }

pub type Verdict = approved | needs_changes
pub type Note = Text where it.char_count() <= 2000

// What the teacher decided about a flagged passage.
pub data Review { verdict: Verdict, note: Note = "" }
pub Review is json.Json

// The file itself is saved, so that neither an upload nor a later release can change it.
pub data Accepted { draft: Text, file: Text }

pub type State {
  // These are private, so that other modules only get a course by naming one of its members.
  courses: store.Table<Text, Course, store.InMemory, CourseIndexes> = store.Table(),

  // By course and member.
  assistants: store.Table<(Text, Text), Assistant, store.InMemory, AssistantIndexes> =
    store.Table(),

  // By course and lesson. Each row's owner is its course. Other modules can only save a transcript
  // or a draft through `put_transcript`, `put_draft` and `put_limits`, which keep them in step.
  pub lessons: store.Table<(Text, Text), Private<Lesson>> = store.Table(),
  pub readonly transcripts: store.Table<(Text, Text), Private<Transcript>> = store.Table(),
  pub readonly drafts: store.Table<(Text, Text), Private<Draft>> = store.Table(),
  pub accepted: store.Table<(Text, Text), Private<Accepted>> = store.Table(),

  // By course, lesson and passage.
  pub reviews: store.Table<(Text, Text, Text), Private<Review>> = store.Table(),
}

pub State is store.Tables

pub const database = saved_state.Database<State>.new()

pub fn State.add_course(edit self, id: Str, take course: Course) { @courses.insert(id, course) }

pub fn State.remove_course(edit self, id: Str) {
  for (_, lesson_id) in @lessons.all().under(id).keys() { @remove_lesson(id, lesson_id) }
  @courses.remove(id)
  _ = @assistants.remove_range(:under(id))
}

pub fn State.remove_lesson(edit self, course_id: Str, lesson_id: Str) {
  // A new table won't compile until it's listed here.
  State {
    courses: _,
    assistants: _,
    lessons: _,
    transcripts: _,
    drafts: _,
    accepted: _,
    reviews: _,
  } = self

  @lessons.remove((course_id, lesson_id))
  @transcripts.remove((course_id, lesson_id))
  @drafts.remove((course_id, lesson_id))
  @accepted.remove((course_id, lesson_id))
  _ = @reviews.remove_range(:under((course_id, lesson_id)))
}

// Whether a lesson's draft, if it has one, is the one that's built from its script, the saved
// transcript, the course's limits and some corrections.
spec fn State.has_true_draft(self, reader: Reader, key: (Text, Text)) -> Bool {
  stored = @drafts.row(key) else return true
  stored.read(reader) is some(saved)
    and @transcripts.row(key) is some(transcript)
    and transcript.read(reader) is some(heard)
    and @courses.row(key.0) is some(course)
    and draft.is_built_from(saved, heard.words, course.limits)
}

// Building the draft again would take too long for a change, so this compares its sources instead.
pub fn State.put_draft(edit self, reader: Reader, lesson_id: Str, sourced: Sourced) {
  claim @has_true_draft(reader, (reader.owner, lesson_id))
  claim @drafts.differs_only_at(old @drafts, (reader.owner, lesson_id))
  claim identical(self, State { ..old self, drafts: @drafts })

  key = (Text(reader.owner), Text(lesson_id))
  is_same =
    @transcripts.read(key, row => row.read(reader) is some(it) and it.words == sourced.heard)
  if is_same != true or @courses.get(key.0)?.limits != sourced.limits {
    panic("a draft is built from its lesson's transcript and its course's limits")
  }

  @drafts.put(key, Private(reader.owner, sourced.draft))
}

// If the lesson has a draft, `rebuilt` has to replace it with one that's built from `words`.
pub fn State.put_transcript(
  edit self,
  reader: Reader,
  lesson_id: Str,
  words: [HeardWord],
  rebuilt: Frozen<Sourced>?,
) {
  claim @has_true_draft(reader, (reader.owner, lesson_id))
  claim @drafts.differs_only_at(old @drafts, (reader.owner, lesson_id))
  claim @transcripts.differs_only_at(old @transcripts, (reader.owner, lesson_id))
  claim identical(self, State { ..old self, transcripts: @transcripts, drafts: @drafts })

  @transcripts.put((reader.owner, lesson_id), Private(reader.owner, Transcript { words }))
  if rebuilt is some(sourced) {
    @put_draft(reader, lesson_id, sourced)
  } else if @drafts.has((reader.owner, lesson_id)) {
    panic("a draft is rebuilt with its transcript")
  }
}

// `rebuilt` has to have a draft that's built with `limits` for each lesson that has one, by its id.
pub fn State.put_limits(
  edit self,
  reader: Reader,
  limits: Limits,
  rebuilt: Map<Text, Frozen<Sourced>>,
) {
  claim @courses.row(reader.owner)?.limits == limits
  claim every lesson_id: Text { @has_true_draft(reader, (reader.owner, lesson_id)) }

  // No draft is lost, and no other course is touched.
  claim every key: (Text, Text) {
    if key.0 == reader.owner {
      (@drafts.row(key) is none) == ((old @drafts).row(key) is none)
    } else {
      identical(@drafts.row(key), (old @drafts).row(key))
    }
  }

  claim @courses.differs_only_at(old @courses, reader.owner)
  claim identical(self, State { ..old self, courses: @courses, drafts: @drafts })

  course = @courses.get(reader.owner) else panic("a reader's course exists")
  @courses.put(reader.owner, Course { ..course, limits })
  keys = @drafts.keys_in(:under(reader.owner))
  for done, (_, lesson_id) in keys {
    invariant every at in 0..done { @has_true_draft(reader, keys[at]) }
    invariant every key: (Text, Text) {
      keys.has(key) or identical(@drafts.row(key), (old @drafts).row(key))
    }

    invariant every key in keys { @drafts.row(key) is not none }

    sourced = rebuilt.get(lesson_id) else panic("every draft is rebuilt with its course's limits")
    @put_draft(reader, lesson_id, sourced)
  }
}

// Returns none unless the member belongs to that course.
pub fn State.membership(self, course_id: Str, member: Str) -> (Course, Role)? {
  // The routes, their claims and the rules all call this, so only this claim would notice a slip.
  claim match (@courses.row(course_id), result) {
    (none, found) => found is none
    (some(saved), some((found, :teacher))) => found == saved and saved.teacher == member
    (some(saved), some((found, :assistant))) => found == saved
      and saved.teacher != member
      and @assistants.row((course_id, member)) is not none
    (some(saved), none) => saved.teacher != member and @assistants.row((course_id, member)) is none
  }

  course = try @courses.get(course_id)
  if course.teacher == member { return (course, :teacher) }
  if @assistants.has((course_id, member)) { (course, :assistant) } else { none }
}

pub fn State.course_ids(self, member: Str) -> List<Text> {
  @courses.all_with_key(it => it.teacher, member).keys()
    + @assistants.all_with_key(it => it.member, member).keys().map(((course_id, _)) => course_id)
}

// Returns each assistant's id and name.
pub fn State.assistants_of(self, course_id: Str) -> List<(Text, Text)> {
  @assistants.all().under(course_id).to_list().map((((_, id), assistant)) => (id, assistant.name))
}

pub fn State.add_assistant(edit self, course_id: Str, member: Str, name: Str) {
  @assistants.put((course_id, member), Assistant { name })
}

pub fn State.remove_assistant(edit self, course_id: Str, member: Str) {
  @assistants.remove((course_id, member))
}

pub fn State.version(self, reader: Reader, lesson_id: Str) -> Text? {
  try @lessons.read((reader.owner, lesson_id), stored => stored.read(reader)?.version)
}

// The corrections in a lesson's draft. This doesn't copy the rest of that.
pub fn State.corrections_in(self, reader: Reader, lesson_id: Str) -> List<Correction> {
  found = @drafts.read((reader.owner, lesson_id), row => row.read(reader)?.corrections) else none
  found else []
}

pub fn State.script(self, reader: Reader, lesson_id: Str) -> Text? {
  try @drafts.read((reader.owner, lesson_id), row => row.read(reader)?.script)
}

// Deletes the courses that a removed member taught, and takes them off the others. The library
// calls it as that member.
pub fn State.remove_member(edit self, edit tx: Tx, _member_id: Str) {
  for id in @courses.all_with_key(it => it.teacher, tx.user_id).keys() { @remove_course(id) }
  for id in @course_ids(tx.user_id) { @remove_assistant(id, tx.user_id) }
}
