#!/usr/bin/env python3
"""Uploads the scripts that cost the most, for a course of the largest size, and changes its limits.

Run it in an empty folder, with the built server's path in PROGRAM, a free port in PORT, and that
port's address in URL.
"""
import pathlib
import sys

sys.path.insert(0, str(pathlib.Path(__file__).resolve().parent.parent / "test"))
from helpers import (
    LESSONS, LONGEST_SCRIPT, ONE_WORD, add_course, add_lessons, call, correct, join, make_lesson,
    set_limits, start, try_limits, upload,
)

server = start()
try:
    ana = join("ana")
    scripts, transcripts, _ = zip(*map(make_lesson, range(LESSONS)))
    course = add_course(ana, transcripts)

    # The slowest alignment, and then the most captions and passages.
    lessons = upload("wrong lessons", ana, course, scripts[1:] + scripts[:1])
    assert all(lesson["passages"] for lesson in lessons)
    set_limits("their longest lines", ana, course, line_characters=120)
    spread = [
        "\n\n".join(word["text"] if n % 2 else "x" for n, word in enumerate(words))
        for words in transcripts
    ]
    upload("a caption for each word", ana, course, spread)
    set_limits("their shortest lines", ana, course, line_characters=16)

    # The most built captions that corrections can replace, in an upload that keeps half and drops half.
    for n in range(LESSONS):
        lesson = f"{course}/lessons/{n:02}"
        draft = call(ana, "GET", lesson + "/draft")
        run = draft["captions"]
        whole = dict(run[-1], start_ms=0, lines=[" ".join(caption["lines"][0] for caption in run)])
        correct("a whole lesson's correction", ana, lesson, draft["id"], run, [whole])
    set_limits("limits of corrected lessons", ana, course, line_characters=42)
    upload("corrected lessons", ana, course, [text + "!" * (n % 2) for n, text in enumerate(spread)])
    for n in range(LESSONS):
        assert call(ana, "GET", f"{course}/lessons/{n:02}/draft")["dropped_corrections"] == [0] * (n % 2)

    # A long sentence with no anchor, whose first word is repeated, is searched again for each repeat.
    restarted = [
        [dict(word, text="a" if n < 3 else word["text"] + "q") for n, word in enumerate(words[:-1])]
        + [dict(words[-1], text="fim")]
        for words in transcripts
    ]
    course = add_course(ana, restarted)
    upload("restarts", ana, course, ["a " + "x " * 198 + "fim"] * LESSONS)
    set_limits("their limits", ana, course, line_characters=16)

    # Half of these one-word sentences were skipped, and each agrees with all of the speech.
    course = add_course(ana, [[dict(word, text="aa") for word in words[:25_000]] for words in transcripts])
    upload("rivals", ana, course, ["aab. " * 50_000] * LESSONS)
    set_limits("their limits", ana, course, line_characters=16)

    # A change of limits takes 50 MB of scripts, and not a byte more.
    course = add_lessons(ana, [(LONGEST_SCRIPT, ONE_WORD)] * 50 + [("a", ONE_WORD)])
    assert not try_limits(ana, course, 16)
    call(ana, "DELETE", course + "/lessons/50")
    set_limits("limits of the longest scripts", ana, course, agreement_percent=0)
    lessons = call(ana, "GET", course + "/lessons")
    server.kill()
    server.wait()
    server = start()
    assert call(ana, "GET", course + "/lessons") == lessons
finally:
    server.kill()
