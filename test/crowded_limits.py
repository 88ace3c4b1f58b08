#!/usr/bin/env python3
"""Checks that one teacher's change of limits doesn't take the memory that another's uploads need."""
import collections
import os
import threading

from course import LESSONS, add_course, call, join, make_lesson, refusal, start

ONE_WORD = [{"text": "a", "start_ms": 0, "end_ms": 350}]
LONGEST_SCRIPT = ("a" * 999 + " ") * 1000


def add_lessons(token, lessons):
    """Makes a course of these scripts and transcripts, a lesson at a time."""
    course = add_course(token, [transcript for _, transcript in lessons])
    for n, (script, _) in enumerate(lessons):
        call(token, "POST", course + "/scripts", {"scripts": [{"lesson": f"{n:02}", "text": script}]})
    return course


def change_limits(token, course, width):
    """Returns whether the change was saved. If it wasn't, it was refused and saved nothing."""
    before = call(token, "GET", course), call(token, "GET", course + "/lessons")
    limits = dict(before[0]["limits"], line_characters=width, agreement_percent=width)
    code = refusal(token, "PATCH", course, {"limits": limits})
    after = call(token, "GET", course), call(token, "GET", course + "/lessons")
    if code is None:
        assert after[0]["limits"] == limits
    else:
        assert code == "course_too_large" and after == before, code
    return code is None


def change_beside_uploads(ana, caio, course):
    """Changes Caio's limits four times while Ana uploads. Returns which of those were saved."""
    script, transcript, _ = make_lesson(0)
    anas = add_course(ana, [transcript[:5000]])
    body = {"scripts": [{"lesson": "00", "text": " ".join(script.replace("`", "").split()[:5000])}]}
    refusals, is_done = collections.Counter(), threading.Event()

    def keep_uploading():
        while not is_done.is_set():
            refusals[refusal(ana, "POST", anas + "/scripts", body)] += 1

    uploader = threading.Thread(target=keep_uploading)
    uploader.start()
    try:
        saved = [change_limits(caio, course, width) for width in (16, 100, 17, 42)]
        assert uploader.is_alive(), "an upload got no answer"
    finally:
        is_done.set()
        uploader.join()
    assert set(refusals) == {None}, refusals
    return saved


def main():
    os.environ["STET_MEMORY"] = "1G"
    server = start()
    try:
        ana, caio = join("ana"), join("caio")
        ordinary = add_lessons(caio, [make_lesson(seed)[:2] for seed in range(LESSONS)])
        assert change_limits(caio, ordinary, 16), "an ordinary course was refused"
        call(caio, "DELETE", ordinary)

        change_beside_uploads(ana, caio, add_lessons(caio, [(LONGEST_SCRIPT, ONE_WORD)] * 200))
    finally:
        server.kill()


if __name__ == "__main__":
    main()
