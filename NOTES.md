# Notes

## Rules that must always hold
1. My captions have every word of the corrected script, exactly once and in order.
2. Two captions are never on screen at the same time.
3. A code name that I marked is never split between lines, or between captions.
4. A caption that's too fast to read or has a long line is always flagged. So is one that agrees too
   little or has an unsure word, unless I corrected it. No other caption is flagged.
5. The accepted captions change only when I delete them, or accept that very draft with every flagged
   passage approved. Asking for changes doesn't withdraw them.
6. Nobody but me and my assistants can see or change my course. Only I change its limits, or make or
   remove a correction.
7. A written word, code or not, never takes its time from both sides of a long pause, so a filler on
   the far side never stretches it across. This doesn't bind the captions that I correct.
8. A review lasts for just as long as the draft has a passage with the same captions, times, flags and
   heard words. Once it's dropped it doesn't come back, even if the passage does.
9. Each lesson's draft is the one that's built from its script, its transcript and its own course's
   limits, so a change of limits reaches all of that course's lessons or none. My corrections take the
   place of the captions that they replaced, and change no other caption or its flags.
10. My corrected captions stay exactly as I gave them, until I change or remove them, or they're
    dropped. An upload or a change of limits keeps a correction just if the built captions that it
    replaced come out with the same lines and times, and mine are still allowed there. A dropped one
    never comes back, and the draft lists it until I accept the lesson.
11. An upload, a correction or a change of limits that's answered as a success was saved, and one
    that's refused saves nothing.
12. Blank words in an uploaded transcript make no difference to the draft.
13. One account's change of limits leaves memory for other accounts' requests.

## Other rules

### Scripts and transcripts
- A code name's backticks open and close on one line, as in Markdown. They aren't shown, so a caption
  can't contain a backtick. Two or more together open a name that lasts until the next run of just as
  many.
- A word is what stands between whitespace, with its punctuation. Any run of whitespace becomes one
  space, even in a code name.
- A sentence ends at a blank line, or with `.`, `!`, `?` or `…` and any closing quotes, brackets, `*`
  or `_`. Of the closers that are part of a code name, only `"`, `'`, `”`, `)` and `]` count, so
  `java.util.*` ends none.
- A transcript's words have to be in order of their starts. They may overlap, or take no time. Blank
  ones may be in any order and count toward no quota, but still have to be well formed. A zero-width
  space counts as blank.

### Timing
- Words are compared without case, accents or punctuation. One written word may stand for up to four
  transcribed ones, and they agree if 70% of their letters are in common.
- Words in the script that were never spoken don't put the captions around them out of time. If
  there's no silence to show them in, they flash by, and are flagged. In a long pause they follow the
  word before, except those that open the next sentence or code name.
- What a written word leaves on the other side of a long pause is free for another word, or is speech
  that the script leaves out.
- If a sentence's first word is matched before a long pause, and the rest of the sentence comes after
  it, that word moves to where it was heard exactly, between the pause and the end of the second
  word. Failing that, it moves to any left-out word that directly precedes the rest, unless it agrees
  where it is.
- A sentence that was heard in full has at most two fillers between one word and the next. Another
  fits the same speech worse if its agreeing words have less in common with it.
- Other words need a repeat if fewer words would agree without it. They also do if the repeated words
  don't outnumber those that would be left unheard, or with a worse match than they have in or after
  the repeat.
- A sentence that's a single word, or that the next sentence opens with, only moves to a later take if
  the sentence before or after it is said again with it.
- Speech that repeats the next sentence's opening, give or take a word here and there, is an abandoned
  take of that one if it has more than this sentence's own words. This sentence only stays in it if
  half or more of its words there were heard nowhere else.

### Captions and review
- A code name that's longer than a line stays whole on a line of its own.
- A caption's agreement is the share of its written and transcribed words that agree. Speech that the
  script leaves out counts against the caption before it, or against the first one.
- Reading speed is measured for each caption. Spaces and the break between its lines count as
  characters, and a combining accent doesn't.
- The teacher may accept a passage that's too fast, by approving it. It stays flagged.
- A lesson whose draft comes out the same as the accepted one is accepted, even if a change in between
  has dropped its reviews. Dropped corrections don't affect the status.
- A draft that an earlier release built stays as it is until the lesson's next upload or change of
  limits, so it may have unsure words that aren't flagged.
- Captions are only offered as WebVTT, since SRT can't escape a code name such as `<div>`.

### Corrections
- A correction's lines are written as the draft shows them, without backticks. One that changes no
  line, time or flag is still listed and kept, and leaves the draft's id as it was.
- Two corrections become one if no built caption is left between them, however far apart their times
  are, and also when an upload takes away the captions between them. A correction's id changes with
  its captions, so the id of one that has since changed or grown gets 404.

### Requests and quotas
- A teacher adds an assistant by name, without asking them.
- An account's uploads, corrections and changes of limits run one at a time. One that has waited a
  minute for its turn gets 429 `uploads_waiting`.
- If someone else's upload, correction or change of limits is saved during an upload, that upload may
  get 409 `lesson_changed`. A change of limits gets the same if one of the course's drafts is added,
  rebuilt or deleted meanwhile.
- A lesson's id has up to 100 lower-case letters, digits, `-` and `_`. Lessons are listed in the order
  of their ids as text, so `aula-02` comes before `aula-10`, and `aula-2` after it.
- A teacher may have 50 courses. A course may have 50 assistants, 1,000 lessons, and a million words
  each of scripts and transcripts. A lesson may have 50,000 words of each, and times up to 24 hours.
  A script may be 1 MB, a transcribed word 200 bytes, and an upload or a correction 12 MB. A course's
  title has 1 to 200 characters, and a review's note at most 2,000.
