# Course Caption Corrections

Automatic transcripts mangle a Brazilian teacher's mix of Portuguese and programming terms, but their
timings are good. This HTTP service takes the words from the teacher's corrected scripts and the times
from those transcripts, and rebuilds a whole course's captions without breaking code names.

An assistant uploads each lesson's transcript and script. The service cuts the script into captions,
which make up the lesson's *draft*, and flags the *passages* that need a look. The teacher reviews
those, corrects any captions by hand, and accepts the draft. The accepted captions are then served as a
WebVTT file.

## Running it

Build the server and start it:

    stet build
    tmp/main

It listens on 127.0.0.1:8080 and keeps its data in data/. Set `HOST`, `PORT` and `DATA` to change
those.

**Only let people you trust reach the service.** Anyone who can reach it may join, and everything is
kept in memory, so a stranger can fill the memory without passing a quota. Fifty full courses take
6 GB. Once memory is three quarters full, everyone's uploads are refused.

## Captioning a lesson

This example takes one lesson from its transcript to its accepted captions. Run it in another shell,
while a server with no data is running. It needs curl 7.82 or later.

```sh
api=127.0.0.1:8080
send() { curl -sS -w '\n' "$@"; }
field() { grep -o "\"$1\":\"[^\"]*" | sed -n "${2:-1}s/.*\"//p"; }
join() { send $api/join --json "{\"name\":\"$1\",\"password\":\"a long password\"}" | field token; }
ana="Authorization: Bearer $(join ana)"
bia="Authorization: Bearer $(join bia)"

# Ana teaches a course, and Bia assists her.
course=$api/courses/$(send $api/courses -H "$ana" --json '{"title":"React"}' | field id)
send $course/assistants -H "$ana" --json '{"name":"bia"}' | field name

# Bia uploads each lesson's transcript, and then all the scripts. Backticks mark a code name.
lesson=$course/lessons/aula-01
send -X PUT $lesson/transcript -H "$bia" --json '{"words":[
  {"text":"chama","start_ms":0,"end_ms":400},     {"text":"o","start_ms":400,"end_ms":500},
  {"text":"iuse","start_ms":500,"end_ms":900},    {"text":"esteite","start_ms":900,"end_ms":1500},
  {"text":"roda","start_ms":4000,"end_ms":4400},  {"text":"aquilo","start_ms":4400,"end_ms":5200}
]}' | field status
send $course/scripts -H "$bia" --json '{"scripts":[
  {"lesson":"aula-01","text":"Chama o `useState`. Rode `npm run dev`."}
]}' | field status

# The second sentence is flagged. Ana approves that passage, and accepts the draft.
draft=$(send $lesson/draft -H "$ana")
draft_id=$(echo "$draft" | field id)
passage_id=$(echo "$draft" | field id 2)
send -X PUT $lesson/passages/$passage_id/review -H "$ana" --json '{"verdict":"approved"}' | field status
send $lesson/accept -H "$ana" --json "{\"draft\":\"$draft_id\"}" | field status
send $lesson/captions.vtt -H "$ana"
```

It prints the assistant's name, the lesson's status after each step, and then the captions:

    bia
    needs_script
    in_review
    ready
    accepted
    WEBVTT

    00:00:00.000 --> 00:00:02.500
    Chama o useState.

    00:00:04.000 --> 00:00:06.830
    Rode npm run dev.

## Routes

`C` stands for `/courses/:course`, and `L` for `C/lessons/:lesson`. Every route needs a token, except
for joining, logging in and the health check. Those marked * are for the course's teacher, who is the
one who created it. A refusal looks like `{"error":"open_passages","message":"…"}`. NOTES.md has the
quotas.

| Route | Body | What it does |
|-|-|-|
| `POST /join`, `POST /login` | `name`, `password` | Returns a bearer `token` |
| `POST /logout`, `DELETE /me` | | Ends the session, or deletes the account and its courses. Deleting needs `password` from ten minutes after logging in |
| `POST /courses` | `title`, and optional `limits` with `line_characters`, `characters_per_second` and `agreement_percent` | Creates a course |
| `GET /courses`, `GET C`, `DELETE C`* | | Lists, shows or deletes courses |
| `PATCH C`* | `limits`, with any of those three | Changes the limits, and rebuilds all of the course's drafts |
| `POST C/assistants`* | `name` | Adds an assistant |
| `GET C/assistants`, `DELETE C/assistants/:member`* | | Lists or removes them. An assistant may remove themselves |
| `PUT L/transcript` | `words`, each with `text`, `start_ms` and `end_ms` | Creates a lesson, or replaces its transcript and rebuilds its draft |
| `POST C/scripts` | `scripts`, each with `lesson` and `text` | Rebuilds those lessons' drafts, all or none |
| `GET C/lessons`, `DELETE L`* | | Lists or deletes lessons. A `status` is `needs_script`, `in_review`, `needs_changes`, `ready` or `accepted`. Beside it, `dropped_corrections` is how many the draft lists |
| `GET L/draft`, `GET L/draft.vtt` | | Shows the draft, with each flagged passage beside what was heard, its `corrections` and its `dropped_corrections`, or just its captions |
| `PUT L/passages/:passage/review`* | `verdict` (`approved` or `needs_changes`), and an optional `note` | Reviews a passage |
| `POST L/corrections`* | `draft`, `first_ms`, `last_ms`, and 1 to 500 `captions`, each with `start_ms`, `end_ms` and `lines` | Replaces a run of the draft's captions |
| `DELETE L/corrections/:correction`* | | Brings back the built captions |
| `POST L/accept`* | `draft`, the id of the one that was reviewed | Accepts the captions, once every passage is approved |
| `GET L/captions.vtt` | | Returns the accepted captions |
| `GET /healthz` | | Answers 200 while the server is up |

## What gets flagged

A caption has one or two lines. Captions that are flagged and follow each other make one passage. The
first three flags depend on the course's limits, which the teacher may choose.

| Flag | A caption gets it if | Limit | Default | Range |
|-|-|-|-|-|
| `low_agreement` | Too few of its words agree with the transcript | `agreement_percent` | 60 | 0 to 100 |
| `too_fast` | It's too fast to read | `characters_per_second` | 17 | 1 to 100 |
| `long_line` | One of its lines is too long | `line_characters` | 42 | 16 to 120 |
| `unsure_timing` | It has a word that may be on the wrong side of a long pause | | | |

## How captions are timed

Each written word is matched with the transcribed words that it was heard as, and takes their time.
The two *agree* if they're spelled much alike. NOTES.md has the finer rules.

A transcribed word that's empty or only whitespace is silence. It's left out when the transcript is
uploaded, and a transcript that has no other words gets 400. One that an earlier release saved keeps
its blank words, which can hide a pause, until it's uploaded again.

A written word takes its time from just one side of a long pause, which is 2 seconds or more from the
end of one transcribed word to the start of the next. So if the teacher really paused in the middle of
a word, as in "use … state" for `useState`, it's shown on one side of the pause, and that may be either
side. A code name of several written words, such as `npm run dev`, may span a long pause, and stays
whole.

A word that was misheard, or not heard at all, can be timed on the wrong side of a long pause. So a
written word is *unsure* if it doesn't agree, and the transcript has a long pause between the nearest
agreeing words before and after it. Where there's no such word, the transcript's first or last word
stands in. Its caption is flagged for `unsure_timing`, whatever the course's limits.

If the teacher starts a sentence again, the last take counts. When the transcript repeats a sentence's
opening word for word, directly before the rest of it, the opening takes its time from the repeat,
with or without a pause, unless other written words need the repeat. The abandoned take is speech that
the script leaves out, and is no retake of the sentence before, even if it has that one's words.

A sentence or a passage that's said again in full is timed by its last take too, with any one-word
sentences in it. A one-word sentence that's repeated alone may stay where it was first said.

A sentence that was heard in full, with every word agreeing, doesn't lose that speech to one that fits
it worse, such as a similar sentence that the teacher skipped. **Where the words can't tell two
sentences apart, either may get the speech,** with no flag. That's so if they're the same, or differ
only in a word that was misheard.

## Limits of the timing

Each of these can leave a caption many seconds off, **with no flag**:
- **A retake that isn't word for word** may be timed by the first take. That includes one that's
  reworded, one that's heard worse than the first, and one with a filler inside it. In a passage that's
  said again, such a sentence holds those before it in the first take too.
- **A retake may be missed** if the next sentence is badly heard, and its words match parts of the
  retake by chance, or if the next sentence was restarted too and has this one's words.
- **A restart in the middle of a sentence** isn't followed, as after a comma, or after a line break
  with no period.
- **A code name that ends in `.`, `!` or `?`,** such as `save!`, ends its sentence. So a restart of a
  sentence that has one may be followed only from after that name.
- **An aside can pass for a retake,** if it opens like the sentence before it. So can an abandoned take
  of the next sentence, if it's badly heard or reworded.
- **Two abandoned takes can pass for a passage that's said twice.** If "Salve isso. Salve isso de novo."
  is heard as "salve isso, salve isso de novo … salve isso, salve isso de novo", the words can't tell
  which it was. It counts as a passage, so "Salve isso." is timed by its last take.
- **Similar sentences can change places** if one was skipped and the words can't tell them apart. So
  can those of over 200 words, and those that skipped ones have put over 300 words out of step.
- **A sentence that was never spoken** is shown without a flag if it shares a caption with enough words
  that agree, or is matched with an abandoned take of a similar one.
- **A doubled backtick that's never closed** marks nothing, so that name may be split between captions.
- **Blank words that an earlier release saved** hide pauses until the transcript is uploaded again.

These can also be off, though they're usually flagged:
- A restart isn't followed if the sentence ends in a misheard name, and the next one opens with the
  same words.
- A misheard one-word sentence at the start of a repeated passage stays in the first take.

## Correcting captions

The teacher may set the times and breaks of any run of captions. Words are still changed in the
script. `draft` is the id of the draft that they saw, and `first_ms` and `last_ms` are the starts of
the run's first and last captions. Whitespace in a line is treated as in a script. A refusal saves
nothing, and is the first of these that applies:

| Refusal | Why |
|-|-|
| 409 `draft_changed` | That isn't the current draft |
| 400 `no_such_captions` | Those starts name no run |
| 400 `bad_caption` | A caption doesn't have one or two lines with words on each, doesn't end after it starts, or is outside 0 to 24 hours |
| 400 `words_differ` | The words aren't exactly the run's, in order |
| 400 `splits_code_name` | A line or caption begins inside a code name |
| 400 `overlap` | A caption starts before the one before it ends, counting the run's neighbors |
| 409 `draft_outdated` | An earlier release built the draft differently, so upload its script again |

The rules on pauses, blank lines and seven seconds don't bind a corrected caption, and it's only
flagged for `too_fast` or `long_line`. The draft lists each whole run of corrected captions as one of
its `corrections`, with an `id` and its `captions`.

An upload keeps a correction if the captions that it replaced are built again with the same lines and
times, and its own are still allowed there. Otherwise it drops the whole correction for good, and the
draft's `dropped_corrections` lists the start of its first caption until the lesson is accepted.

## Changing the limits

The teacher may change a course's limits at any time. After the example above, this shortens its lines:

    send -X PATCH $course -H "$ana" --json '{"limits":{"line_characters":32}}'

A limit that's left out stays, and if all of them would stay, nothing changes. The reply is the course.
No other course is affected.

Every draft is cut and flagged again at once, all or none, as if its script had been uploaded again.
So a passage that comes out the same keeps its review, and accepted captions stay until the teacher
accepts others. **A correction whose built captions are now cut differently is dropped,** and listed,
and going back to the old limits brings back neither it nor a review. The change takes its turn among
the teacher's uploads, and may get their 429 `uploads_waiting` or 409 `lesson_changed`.

**A course can be too large for its limits to change.** The change then gets 413 `course_too_large`,
and saves nothing. That happens if the course has over 50 MB of scripts, or if rebuilding it could
take the server past three quarters of its memory, where others' uploads would fail. An ordinary
course of a million words needs 300 to 500 MB to be free below that mark, which a server with 1 GB has.
The same course with a caption for each word needs about 800 MB. Any one change may also save at most
256 MiB, or it gets 413.

## What's proved, and what's only tested

**These are proved of every draft that's built,** with or without corrections (src/draft.stet):
- The captions have every word of the script, without its backticks, exactly once and in order.
- Each caption ends after it starts, and no two overlap in time.
- A code name in single backticks is never split between lines or captions. Nor is one that was found
  in doubled backticks, but finding those is only tested.
- The corrected captions have just the times and lines of the corrections that the draft lists. Every
  other caption is a *built* one, as it would be without corrections.
- A built caption appears with its first word, or once the built one before it has gone. It goes a
  second after its last word, or when the next word starts if that's sooner, but lasts at least a
  millisecond.
- Outside a code name, a built caption ends at a blank line, and wherever its next word is 2 seconds
  or more away. It has at most 7 seconds of speech, unless it's one word or code name.
- A caption is flagged if it's too fast or has a long line, and a built one also if it agrees too
  little or has an unsure word. No other is flagged. A passage is a whole run of flagged captions, and
  has just their flags.
- No draft is built from a script that has no words, over 50,000, a control character, or a line with
  an odd number of backticks. Any other script gives one. So a doubled backtick that's never closed
  isn't refused, and marks nothing.

**These are proved of the steps around that:**
- A word's width is its number of characters (src/script.stet).
- A written word that's matched with transcribed words starts with the first of them and ends with
  the last, and there's no long pause between them. Each transcribed word is counted in just one
  caption's total for agreement (src/timing.stet).
- A WebVTT file has one cue for each caption, and nothing else. Its times and lines read back exactly,
  and no text can be taken for a tag or a cue's arrow (src/webvtt.stet).
- A lesson can only be read for its course's teacher or assistants. The access check allows just what
  the caller's role does, and gives everyone else the same 404, whether or not the course exists
  (src/access.stet).
- A request waits for a turn before it builds a draft to save (src/main.stet).
- An upload, a change of limits, or making or removing a correction succeeds just if the store says
  that its change was saved (src/uploads.stet, src/limit_changes.stet, src/correcting.stet). After a
  crash or a failed sync, one that got no answer or a 5xx may still have been saved.

**The proofs stop here:**
- **It isn't proved that a caption is shown when its words were spoken.** The proofs take the
  alignment as given: which words are matched, whether a pair agrees, and the times that are guessed
  for words that weren't heard. So a caption can be many seconds off and have no flag, and guessed
  times can carry one over a long pause. The limits of the timing, above, list known ways.
- They don't rule out a panic, or running out of time or memory.
- They trust the library's sign-in and store, and how it splits text into lines and words and counts
  characters.

**These are checked on every change to the data,** whichever route makes it (src/state_rules.stet, and
src/state.stet for the last two):
- Only a course's members upload to it, and only its teacher changes its limits, reviews passages or
  deletes lessons.
- Accepted captions change only when the teacher accepts the current draft with all its passages
  approved, or deletes the lesson.
- A review is of a passage in the current draft, and is dropped just when that passage goes.
- Only the teacher makes, changes or removes a correction. A new script, transcript or limit either
  keeps a correction as it is, or drops all of it and lists it as dropped. It stays on that list until
  the teacher accepts the lesson.
- A lesson's summary fits its transcript and its draft. All of a lesson is deleted together, and with
  its course.
- A saved draft is the one that's built from its script, the saved transcript and the course's limits,
  with some corrections. Saving compares that transcript and those limits with the ones that the draft
  was built from, and it's proved that this is enough.
- New limits are saved together with all of the course's drafts, or not at all. It's proved that this
  step leaves each of them built with those limits, loses none, and changes no other course's limits
  or drafts.

Data that an earlier release saved isn't checked until it changes.

**These are only tested:**
- Words are aligned well, and matches stay in order and share no word. Tests also check where words
  that weren't heard are timed, which caption answers for speech that the script leaves out, and the
  heard text that's shown beside a passage.
- Sentences end where they should, and a restarted sentence or passage follows its last take. No
  sentence stays in the next one's abandoned take, and one that was heard in full keeps its speech.
- Blank words are left out of a transcript, and make no difference.
- Captions and lines break at sentences and clauses where they can. Only a single word or code name
  makes a long line, and a caption is held up by at most a millisecond for each one before it.
- The right words are kept together on a line that has doubled backticks (src/code_spans.stet). Tests
  also check the library's part in reading a script, and read whole WebVTT files back.
- A correction is refused for the right reason, or is listed as it was sent. That's compared with a
  plain model, as is how corrections are joined and removed, and which ones an upload or a change of
  limits keeps.
- Valid requests succeed, what's saved is what was sent, and a refusal saves nothing.
- A change of limits rebuilds each draft from its own script, and changes nothing if the limits are the
  same.
- Each route asks the access check for the right role, and no reply tells an outsider anything about a
  course.
- The JSON replies are right, and an id changes with what the teacher sees. A lesson's reviews, status
  and accepted captions are compared with a plain model.
- An account has one turn at a time, and so leaves memory for the others (test/crowd.py). A request
  that has waited a minute for its turn gets 429.
- A change of limits leaves memory for the others (test/crowded_limits.py, slow/large_courses.py). What
  it needs is an estimate, from measurements.
- Races, crashes and disk faults lose nothing that was acknowledged.

To check all of this, run `stet prove --thorough` and then `stet test --thorough --scripts`. Those leave
out the scripts in slow/, which say how to run them.

## How long it takes

test/course.py takes a course of a million words through the built server. On a four-core machine
that upload took about 3 seconds, or 20 to 30 for another lesson's scripts or a caption for each word.
Input that's made to be as costly as possible took 90 seconds. Those are in slow/worst_cases.py. A
correction aligns its lesson twice, which took half a second for 50,000 words, or 2 to 3 seconds if
the script was badly matched.

A change of limits takes as long as uploading the whole course. Other writers wait while it's saved,
which took over a second with a caption for each word. It may run for ten minutes.
