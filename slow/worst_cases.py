#!/usr/bin/env python3
"""Uploads the scripts that cost the most, for a course of the largest size.

Run it in an empty folder, with the built server's path in PROGRAM, a free port in PORT, and that
port's address in URL.
"""
import pathlib
import sys

sys.path.insert(0, str(pathlib.Path(__file__).resolve().parent.parent / "test"))
from course import LESSONS, add_course, join, make_lesson, start, upload

server = start()
try:
    ana = join("ana")
    scripts, transcripts, _ = zip(*map(make_lesson, range(LESSONS)))
    course = add_course(ana, transcripts)

    # The slowest alignment, and then the most captions and passages.
    lessons = upload("wrong lessons", ana, course, scripts[1:] + scripts[:1])
    assert all(lesson["passages"] for lesson in lessons)
    upload("a caption for each word", ana, course, [
        "\n\n".join(word["text"] if n % 2 else "x" for n, word in enumerate(words))
        for words in transcripts
    ])

    # A long sentence with no anchor, whose first word is repeated, is searched again for each repeat.
    restarted = [
        [dict(word, text="a" if n < 3 else word["text"] + "q") for n, word in enumerate(words[:-1])]
        + [dict(words[-1], text="fim")]
        for words in transcripts
    ]
    upload("restarts", ana, add_course(ana, restarted), ["a " + "x " * 198 + "fim"] * LESSONS)
finally:
    server.kill()
