#!/usr/bin/env python3
"""Changes the limits of courses that are large in every way, beside another teacher's uploads.

Run it like worst_cases.py. Each course has a server of its own, with 1 GB.
"""
import os
import pathlib
import sys

sys.path.insert(0, str(pathlib.Path(__file__).resolve().parent.parent / "test"))
from helpers import (
    LESSON_WORDS, LESSONS, LONGEST_SCRIPT, ONE_WORD, add_lessons, call, change_beside_uploads,
    correct, join, make_lesson, start,
)


def heard(letters):
    return [
        {"text": f"{n:05}".ljust(letters, "a"), "start_ms": 400 * n, "end_ms": 400 * n + 350}
        for n in range(LESSON_WORDS)
    ]


def same_words(letters, gap):
    transcript = heard(letters)
    return [(gap.join(word["text"] for word in transcript), transcript)] * LESSONS


def correct_all(token, course):
    for lesson in call(token, "GET", course + "/lessons")["lessons"]:
        path = f"{course}/lessons/{lesson['id']}"
        run = call(token, "GET", path + "/draft")["captions"]
        whole = dict(run[-1], start_ms=0, lines=[" ".join(sum((it["lines"] for it in run), []))])
        correct("  correction", token, path, lesson["draft"], run, [whole])


def check(label, lessons, others=(), is_corrected=False):
    os.environ["DATA"] = label.replace(" ", "-")
    server = start()
    try:
        ana, caio = join("ana"), join("caio")
        add_lessons(caio, others)
        course = add_lessons(caio, lessons)
        if is_corrected:
            correct_all(caio, course)
        saved = change_beside_uploads(ana, caio, course)
        print(label, saved, flush=True)
        return saved
    finally:
        server.kill()
        server.wait()


os.environ["STET_MEMORY"] = "1G"
ordinary = [make_lesson(seed)[:2] for seed in range(LESSONS)]
longest = [(LONGEST_SCRIPT, ONE_WORD)]

for count in (100, 150):
    check(f"{count} of the longest scripts", longest * count)
check("the longest scripts with corrections", longest * 50, is_corrected=True)
check("the longest transcripts", [("x", heard(180))] * LESSONS)
check("a caption for each word", same_words(5, "\n\n"))
check("a caption for each word once lines are short", same_words(17, " "))
for count in (150, 200, 250):
    check(f"an ordinary course beside {count} of the longest scripts", ordinary, longest * count)
check("the longest scripts beside others", longest * 50, longest * 200)

assert all(check("an ordinary course", ordinary))
assert all(check("an ordinary course beside another", ordinary, ordinary))
