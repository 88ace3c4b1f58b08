# Notes

## Rules that must always hold
1. My captions have every word of the corrected script, exactly once and in order.
2. Two captions are never on screen at the same time.
3. A code name that I marked is never split between lines, or between captions.
4. A passage that's too fast to read is always flagged.
5. Nothing is accepted unless I, the teacher, accept that very draft, with every flagged passage
   approved.
6. The captions that I accepted stay as they are until I accept others or delete them.
7. Nobody but me and my assistants can see or change my course.
8. A written word, code or not, never takes its time from both sides of a long pause, so a filler on
   the far side never stretches it across. A long pause is 2 seconds or more from the end of one
   transcribed word to the start of the next. This doesn't bind the captions that I correct.
9. A review lasts for just as long as its passage is in the lesson's draft. Once an upload, a
   correction or a change of limits has dropped it, it doesn't come back, even if the passage does.
10. A lesson's draft is the one that's built from its script, its transcript and my course's limits,
    with my corrections in place of the captions that they replaced.
11. A caption is flagged if it's too fast, has a long line, agrees too little or has an unsure word,
    and otherwise isn't. One that I corrected is only flagged if it's too fast or has a long line.
12. An upload, a correction or a change of limits that's answered as a success was saved, and one
    that's refused saves nothing.
13. My corrected captions stay exactly as I gave them, until I change or remove them, or the draft
    tells me that they were dropped. It goes on telling me until I accept the lesson.
14. Only I make or remove a correction, and that changes no other caption or its flags.
15. An upload or a change of limits keeps a correction just if the built captions that it replaced
    come out with the same lines and times, and my captions are still allowed there. A dropped one
    never comes back.
16. Only I change my course's limits, and a change reaches all of its lessons or none of them.
17. A course whose limits I don't change keeps its captions, flags and ids, whatever limits another
    course gets. So does one whose limits I set to what they already are.
18. Blank words in an uploaded transcript make no difference to the draft.
19. One account's change of limits leaves memory for other accounts' requests.

## Other rules
- A code name is marked with backticks, as in Markdown, opened and closed on one line. The marks
  aren't shown in the captions, so a caption can't contain a backtick. Two or more together open a
  name that lasts until the next run of just as many, and mark nothing if the line has no such run.
- The limits are 17 characters a second, two lines of 42 characters, and 60% agreement. The teacher
  can choose other numbers when creating a course, and change them afterward.
- A code name that's longer than a line stays whole on a line of its own, and is flagged.
- Words in the script that were never spoken are kept, and the captions around them stay in time with
  the speech. If there's no silence to show them in, they flash by, and are flagged. In a long pause
  they follow the word before, except those that open the next sentence or code name. They may carry
  a caption over that pause.
- The teacher may accept a passage that's too fast, by approving it. It stays flagged.
- Anyone who can reach the service may join, and teaches the courses that they create. A teacher adds
  an assistant by name, without asking them. The assistant may leave.
- A word is what stands between whitespace, with its punctuation. Any run of whitespace becomes one
  space, even in a code name. A blank line in a script starts a new built caption.
- A sentence ends at a blank line, or with `.`, `!`, `?` or `…` and any closing quotes, brackets, `*`
  or `_`. Of the closers that are part of a code name, only `"`, `'`, `”`, `)` and `]` count, so
  `java.util.*` ends none.
- A script is refused if it has no words, a control character, or a line with an odd number of
  backticks.
- A transcript's words have to be in order of their starts. They may overlap, or take no time. Blank
  ones may be in any order and count toward no quota, but still have to be well formed. A zero-width
  space counts as blank.
- Words are compared without case, accents or punctuation. One written word may stand for up to four
  transcribed ones, and they agree if 70% of their letters are in common.
- What a written word leaves on the other side of a long pause is free for another word, or is speech
  that the script leaves out. A code name of several written words may span a long pause.
- A sentence is heard in full if every word agrees, with at most two fillers between one and the next.
  Another fits the same speech worse if its agreeing words have less in common with it.
- If a sentence's first word is matched before a long pause, and the rest of the sentence comes after
  it, that word moves to where it was heard exactly, between the pause and the end of the second
  word. Failing that, it moves to any left-out word that directly precedes the rest, unless it agrees
  where it is.
- A sentence that's said again in full is timed by its last take too. One that's a single word, or
  that the next sentence opens with, only moves if the sentence before or after it is said again with
  it. A restart in the middle of a sentence isn't followed.
- Speech that repeats the next sentence's opening, give or take a word here and there, is an abandoned
  take of that one if it has more than this sentence's own words. This sentence only stays in it if
  half or more of its words there were heard nowhere else.
- A retake that's heard worse than the abandoned take counts as reworded.
- Other words need a repeat if fewer words would agree without it. They also do if the repeated words
  don't outnumber those that would be left unheard, or with a worse match than they have in or after
  the repeat.
- A caption's agreement is the share of its written and transcribed words that agree. Speech that the
  script leaves out counts against the caption before it, or against the first one.
- Reading speed is measured for each caption. Spaces and the break between its lines count as
  characters, and a combining accent doesn't.
- A built caption has at most 7 seconds of speech, unless it's one word or code name. It ends wherever
  its next word is 2 seconds or more away, except inside a code name. It stays for up to a second
  after its last word, even at the end of the lesson.
- Flagged captions that follow each other make one passage.
- An upload, a correction or a change of limits keeps the review of a passage whose captions, times,
  flags and heard words are the same, and drops the others. A lesson whose draft comes out the same
  as the accepted one is accepted, even if a change in between has dropped its reviews.
- Wherever a lesson is shown with its `status`, `dropped_corrections` counts the starts that its draft
  lists under that name. They don't affect the status.
- A correction's lines are written as the draft shows them, without backticks. One that changes no
  line, time or flag is still listed and kept, and leaves the draft's id as it was.
- Two corrections meet if no built caption is left between them, however far apart their times are,
  and also when an upload takes away the captions between them. A correction's id changes with its
  captions, so the id of one that has since changed or grown gets 404.
- A draft that an earlier release built stays as it is until the lesson's next upload or change of
  limits, so it may have unsure words that aren't flagged. A passage that gains that flag has to be
  reviewed again. If this release would build the draft differently, a correction gets 409
  `draft_outdated` until then.
- Asking for changes in an accepted lesson doesn't withdraw its accepted captions.
- An account's uploads, corrections and changes of limits run one at a time. One that has waited a
  minute for its turn gets 429 `uploads_waiting`, and saves nothing.
- If someone else's upload, correction or change of limits is saved during an upload, that upload may
  get 409 `lesson_changed`, and saves nothing. A change of limits gets the same if one of the course's
  drafts is added, rebuilt or deleted meanwhile.
- Captions are only offered as WebVTT, since SRT can't escape a code name such as `<div>`.
- A lesson's id has up to 100 lower-case letters, digits, `-` and `_`. Lessons are listed in the order
  of their ids as text, so `aula-02` comes before `aula-10`, and `aula-2` after it.
- A teacher may have 50 courses. A course may have 50 assistants, 1,000 lessons, and a million words
  each of scripts and transcripts. A lesson may have 50,000 words of each, and times up to 24 hours.
  A script may be 1 MB, a transcribed word 200 bytes, and an upload or a correction 12 MB.
