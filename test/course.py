#!/usr/bin/env python3
"""Takes the largest course that the quotas allow through the built server."""
import html
import re

from helpers import (
    LESSONS, add_course, call, correct, join, make_lesson, refusal, set_limits, start, timed, upload,
)


def milliseconds(timestamp):
    hours, minutes, seconds, ms = map(int, re.split("[:.]", timestamp))
    return ((hours * 60 + minutes) * 60 + seconds) * 1000 + ms


def check_file(file, script, spoken_at, width=42):
    words, last_end, in_time = [], 0, 0
    cues = file.split("\n\n")[1:]
    for cue in cues:
        times, *lines = cue.splitlines()
        start_ms, end_ms = map(milliseconds, times.split(" --> "))
        assert last_end <= start_ms < end_ms, cue
        last_end = end_ms
        in_time += abs(start_ms - spoken_at[len(words)]) <= 400
        for line in map(html.unescape, lines):
            assert len(line) <= width, cue
            words += line.split()
    assert words == script.replace("`", "").split()
    assert file.count("git commit --amend") == script.count("git commit --amend")
    assert in_time >= 0.99 * len(cues), (in_time, len(cues))


def check_corrections(token, lesson, transcript):
    built = call(token, "GET", lesson + "/draft")
    run = built["captions"]

    # These 500 captions hold the whole lesson, and their request is padded to nearly 12 MB.
    parts = [run[len(run) * n // 500:len(run) * (n + 1) // 500] for n in range(500)]
    own = [
        {
            "start_ms": part[0]["start_ms"],
            "end_ms": part[-1]["end_ms"],
            "lines": [" ".join(line for caption in part for line in caption["lines"])],
        }
        for part in parts
    ]
    padded = [dict(caption, lines=[caption["lines"][0] + " " * 22_000]) for caption in own]
    draft_id = correct("largest correction", token, lesson, built["id"], run, padded)

    body = {"draft": draft_id, "first_ms": own[0]["start_ms"], "last_ms": own[0]["start_ms"]}
    wordy = [dict(own[0], lines=["a " * 5_900_000])]
    assert refusal(token, "POST", lesson + "/corrections", dict(body, captions=wordy)) == "words_differ"

    call(token, "PUT", lesson + "/transcript", {"words": transcript})
    draft = call(token, "GET", lesson + "/draft")
    [correction] = draft["corrections"]
    assert draft["captions"] == correction["captions"] == own

    timed("removal", token, "DELETE", f"{lesson}/corrections/{correction['id']}")
    assert call(token, "GET", lesson + "/draft") == built


def check_blanks(token, lesson, transcript):
    """Blank words count toward no quota, even in a full lesson of a full course."""
    before = call(token, "GET", lesson + "/draft")
    words = [part for word in transcript for part in (word, dict(word, text=" "))]
    timed("transcript with blanks", token, "PUT", lesson + "/transcript", {"words": words})
    assert call(token, "GET", lesson + "/draft") == before
    assert refusal(token, "PUT", lesson + "/transcript", {"words": words + transcript[-1:]}) == "bad_request"


def check_most_lessons(token):
    course = "/courses/" + call(token, "POST", "/courses", {"title": "Git"})["id"]
    transcript = {"words": [{"text": "oi", "start_ms": 0, "end_ms": 86_400_000}]}
    for n in range(1000):
        call(token, "PUT", f"{course}/lessons/{n}/transcript", transcript)
    assert refusal(token, "PUT", course + "/lessons/more/transcript", transcript) == "course_full"

    # These scripts use up the course's words, so none of them can grow.
    scripts = [{"lesson": str(n), "text": "palavra " * 1000} for n in range(1000)]
    timed("most lessons", token, "POST", course + "/scripts", {"scripts": scripts})
    longer = {"scripts": [{"lesson": "0", "text": "palavra " * 1001}]}
    assert refusal(token, "POST", course + "/scripts", longer) == "course_full"

    before = call(token, "GET", course + "/lessons")["lessons"]
    set_limits("limits of most lessons", token, course, line_characters=16)
    after = call(token, "GET", course + "/lessons")["lessons"]
    assert all(old["draft"] != new["draft"] for old, new in zip(before, after, strict=True))


def main():
    server = start()
    try:
        ana, bia = join("ana"), join("bia")
        scripts, transcripts, spoken_at = zip(*map(make_lesson, range(LESSONS)))
        course = add_course(ana, transcripts)
        call(ana, "POST", course + "/assistants", {"name": "bia"})
        one_more = {"words": transcripts[0][:1]}
        assert refusal(bia, "PUT", course + "/lessons/more/transcript", one_more) == "course_full"

        upload("whole course", bia, course, scripts)

        lesson = course + "/lessons/00"
        timed("new transcript", bia, "PUT", lesson + "/transcript", {"words": transcripts[0]})
        check_blanks(bia, lesson, transcripts[0])
        draft = timed("draft", ana, "GET", lesson + "/draft")
        print(f"{len(draft['passages'])} passages in {len(draft['captions'])} captions")
        for passage in draft["passages"]:
            call(ana, "PUT", f"{lesson}/passages/{passage['id']}/review", {"verdict": "approved"})
        timed("accept", ana, "POST", lesson + "/accept", {"draft": draft["id"]})

        server.kill()
        server.wait()
        server = start()
        check_file(call(bia, "GET", lesson + "/captions.vtt"), scripts[0], spoken_at[0])
        for n in range(1, LESSONS):
            check_file(call(ana, "GET", f"{course}/lessons/{n:02}/draft.vtt"), scripts[n], spoken_at[n])

        check_corrections(ana, course + "/lessons/01", transcripts[1])

        accepted = call(bia, "GET", lesson + "/captions.vtt")
        set_limits("limits of whole course", ana, course, line_characters=24)
        assert call(bia, "GET", lesson + "/captions.vtt") == accepted
        for n in range(LESSONS):
            file = call(ana, "GET", f"{course}/lessons/{n:02}/draft.vtt")
            check_file(file, scripts[n], spoken_at[n], width=24)

        timed("delete", ana, "DELETE", course)
        check_most_lessons(ana)
        server.terminate()
        assert server.wait(10) == 0, "the server didn't stop cleanly"
    finally:
        server.kill()


if __name__ == "__main__":
    main()
