# Notes

## Open questions
SPEC.md is silent on these. Each says what the service does until the owner decides otherwise.

- **How is a code name marked?** With backticks, as in Markdown, opened and closed on one line. The
  marks aren't shown in the captions, so a caption can't contain a backtick.
- **What are the limits?** 17 characters a second, two lines of 42 characters, and 60% agreement.
  The teacher can choose other numbers when creating a course, and not afterward.
- **What if a code name is longer than a line?** It stays whole on a line of its own, and is flagged.
- **What if the script has words that were never spoken?** They're kept, and the captions around them
  stay in time with the speech. If there's no silence to show them in, they flash by, and are flagged.
- **May the teacher accept a passage that's too fast?** Yes, by approving it. It stays flagged.
- **Who may use the service?** Anyone who can reach it may join, and teaches the courses that they
  create. A teacher adds an assistant by name, without asking them. The assistant may leave.

## Rules that must always hold
1. My captions have every word of the corrected script, exactly once and in order.
2. Two captions are never on screen at the same time.
3. A code name that I marked is never split between lines, or between captions.
4. A passage that's too fast to read is always flagged.
5. Nothing is accepted unless I, the teacher, accept that very draft, with every flagged passage
   approved.
6. The captions that I accepted stay as they are until I accept others or delete them.
7. Nobody but me and my assistants can see or change my course.
