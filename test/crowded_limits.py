#!/usr/bin/env python3
"""Checks that one teacher's change of limits doesn't take the memory that another's uploads need."""
import os

from helpers import (
    LESSONS, LONGEST_SCRIPT, ONE_WORD, add_lessons, call, change_beside_uploads, join, make_lesson,
    start, try_limits,
)


def main():
    os.environ["STET_MEMORY"] = "1G"
    server = start()
    try:
        ana, caio = join("ana"), join("caio")
        ordinary = add_lessons(caio, [make_lesson(seed)[:2] for seed in range(LESSONS)])
        assert try_limits(caio, ordinary, 16), "an ordinary course was refused"
        call(caio, "DELETE", ordinary)

        change_beside_uploads(ana, caio, add_lessons(caio, [(LONGEST_SCRIPT, ONE_WORD)] * 200))
    finally:
        server.kill()


if __name__ == "__main__":
    main()
