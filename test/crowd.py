#!/usr/bin/env python3
"""Checks that one account's costly uploads don't take the memory that another teacher's needs."""
import contextlib
import os
import threading

from helpers import LESSONS, add_course, call, join, make_lesson, start, upload


def upload_costly(token, course):
    """Sends 450 bytes, whose every word is compared with each of the transcript's 50,000."""
    # The server is stopped while most of these are still waiting.
    with contextlib.suppress(Exception):
        call(token, "POST", course + "/scripts", {"scripts": [{"lesson": "00", "text": "x " * 200}]})


os.environ["STET_MEMORY"] = "1G"
server = start()
try:
    ana, caio = join("ana"), join("caio")
    scripts, transcripts, _ = zip(*map(make_lesson, range(LESSONS)))
    anas, caios = add_course(ana, transcripts), add_course(caio, transcripts)
    upload("alone", ana, anas, scripts)

    for _ in range(60):
        threading.Thread(target=upload_costly, args=(caio, caios), daemon=True).start()
    for _ in range(3):
        upload("beside the crowd", ana, anas, scripts)

    assert call(caio, "GET", caios + "/lessons")["lessons"][0]["draft"], "no costly upload was saved"
finally:
    server.kill()
