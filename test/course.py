#!/usr/bin/env python3
"""Takes the largest course that the quotas allow through the built server."""
import html
import itertools
import json
import os
import random
import re
import subprocess
import time
import urllib.error
import urllib.request

LESSON_WORDS = 50_000
LESSONS = 20

# Each code name, and what a recognizer makes of it.
CODE = [
    ("`useState`", "iuse esteite"),
    ("`console.log`", "console ponto log"),
    ("`<div>`", "divi"),
    ("`git commit --amend`", "guite comite amende"),
]
SYLLABLES = "de a con ta mos ri que pa lu ção".split()
WORDS = ["".join(parts) for n in (1, 2, 3) for parts in itertools.product(SYLLABLES, repeat=n)]
WEIGHTS = list(itertools.accumulate(1 / rank for rank in range(1, len(WORDS) + 1)))


def start():
    server = subprocess.Popen([os.environ["PROGRAM"]], stdout=subprocess.PIPE)
    assert server.stdout.readline(), "the server didn't start"
    return server


def call(token, method, path, body=None):
    """Returns the reply's JSON or text, and raises unless its status is a 2xx."""
    headers = {"content-type": "application/json"}
    if token:
        headers["authorization"] = "Bearer " + token
    data = None if body is None else json.dumps(body, ensure_ascii=False).encode()
    request = urllib.request.Request(os.environ["URL"] + path, data, headers, method=method)
    with urllib.request.urlopen(request, timeout=300) as reply:
        text = reply.read().decode()
        return json.loads(text) if "json" in reply.headers.get("content-type", "") else text


def join(name):
    return call(None, "POST", "/join", {"name": name, "password": "a long password"})["token"]


def refusal(*request):
    try:
        call(*request)
    except urllib.error.HTTPError as reply:
        return json.load(reply)["error"]


def timed(label, *request):
    began = time.monotonic()
    reply = call(*request)
    print(f"{label}: {time.monotonic() - began:.2f} s", flush=True)
    return reply


def make_lesson(seed):
    """Returns a script, a noisy transcript, and the time at which each written word was spoken."""
    rng = random.Random(seed)
    script, heard, spoken_at = [], [], []

    def common_word():
        return rng.choices(WORDS, cum_weights=WEIGHTS)[0]

    while len(heard) < LESSON_WORDS:
        roll, word = rng.random(), common_word()
        if len(heard) > LESSON_WORDS - 5:
            written, said = word, word
        elif roll < 0.04:
            written, said = rng.choice(CODE)
        elif roll < 0.10:
            written, said = word, common_word()
        elif roll < 0.13:
            written, said = word + ",", word + " né"
        else:
            written, said = word + ("." if roll > 0.92 else ""), word
        script.append(written)
        spoken_at += [400 * (len(heard) + n) for n in range(len(written.split()))]
        for text in said.split():
            heard.append({"text": text, "start_ms": 400 * len(heard), "end_ms": 400 * len(heard) + 350})
    return " ".join(script), heard, spoken_at


def add_course(token, transcripts):
    course = "/courses/" + call(token, "POST", "/courses", {"title": "React"})["id"]
    for n, words in enumerate(transcripts):
        call(token, "PUT", f"{course}/lessons/{n:02}/transcript", {"words": words})
    return course


def upload(label, token, course, texts):
    body = {"scripts": [{"lesson": f"{n:02}", "text": text} for n, text in enumerate(texts)]}
    return timed(label, token, "POST", course + "/scripts", body)["lessons"]


def set_limits(label, token, course, **limits):
    shown = timed(label, token, "PATCH", course, {"limits": limits})["limits"]
    assert limits.items() <= shown.items()


def milliseconds(timestamp):
    hours, minutes, seconds, ms = map(int, re.split("[:.]", timestamp))
    return ((hours * 60 + minutes) * 60 + seconds) * 1000 + ms


def check_file(file, script, spoken_at, width=42):
    words, last_end, in_time = [], 0, 0
    cues = file.split("\n\n")[1:]
    for cue in cues:
        times, *lines = cue.splitlines()
        start_ms, end_ms = map(milliseconds, times.split(" --> "))
        assert last_end <= start_ms < end_ms, cue
        last_end = end_ms
        in_time += abs(start_ms - spoken_at[len(words)]) <= 400
        for line in map(html.unescape, lines):
            assert len(line) <= width, cue
            words += line.split()
    assert words == script.replace("`", "").split()
    assert file.count("git commit --amend") == script.count("git commit --amend")
    assert in_time >= 0.99 * len(cues), (in_time, len(cues))


def correct(label, token, lesson, draft_id, run, captions):
    body = {"draft": draft_id, "first_ms": run[0]["start_ms"], "last_ms": run[-1]["start_ms"]}
    return timed(label, token, "POST", lesson + "/corrections", dict(body, captions=captions))["draft"]


def check_corrections(token, lesson, transcript):
    built = call(token, "GET", lesson + "/draft")
    run = built["captions"]

    # These 500 captions hold the whole lesson, and their request is padded to nearly 12 MB.
    parts = [run[len(run) * n // 500:len(run) * (n + 1) // 500] for n in range(500)]
    own = [
        {
            "start_ms": part[0]["start_ms"],
            "end_ms": part[-1]["end_ms"],
            "lines": [" ".join(line for caption in part for line in caption["lines"])],
        }
        for part in parts
    ]
    padded = [dict(caption, lines=[caption["lines"][0] + " " * 22_000]) for caption in own]
    draft_id = correct("largest correction", token, lesson, built["id"], run, padded)

    body = {"draft": draft_id, "first_ms": own[0]["start_ms"], "last_ms": own[0]["start_ms"]}
    wordy = [dict(own[0], lines=["a " * 5_900_000])]
    assert refusal(token, "POST", lesson + "/corrections", dict(body, captions=wordy)) == "words_differ"

    call(token, "PUT", lesson + "/transcript", {"words": transcript})
    draft = call(token, "GET", lesson + "/draft")
    [correction] = draft["corrections"]
    assert draft["captions"] == correction["captions"] == own

    timed("removal", token, "DELETE", f"{lesson}/corrections/{correction['id']}")
    assert call(token, "GET", lesson + "/draft") == built


def check_blanks(token, lesson, transcript):
    """Blank words count toward no quota, even in a full lesson of a full course."""
    before = call(token, "GET", lesson + "/draft")
    words = [part for word in transcript for part in (word, dict(word, text=" "))]
    timed("transcript with blanks", token, "PUT", lesson + "/transcript", {"words": words})
    assert call(token, "GET", lesson + "/draft") == before
    assert refusal(token, "PUT", lesson + "/transcript", {"words": words + transcript[-1:]}) == "bad_request"


def check_most_lessons(token):
    course = "/courses/" + call(token, "POST", "/courses", {"title": "Git"})["id"]
    transcript = {"words": [{"text": "oi", "start_ms": 0, "end_ms": 86_400_000}]}
    for n in range(1000):
        call(token, "PUT", f"{course}/lessons/{n}/transcript", transcript)
    assert refusal(token, "PUT", course + "/lessons/more/transcript", transcript) == "course_full"

    # These scripts use up the course's words, so none of them can grow.
    scripts = [{"lesson": str(n), "text": "palavra " * 1000} for n in range(1000)]
    timed("most lessons", token, "POST", course + "/scripts", {"scripts": scripts})
    longer = {"scripts": [{"lesson": "0", "text": "palavra " * 1001}]}
    assert refusal(token, "POST", course + "/scripts", longer) == "course_full"

    before = call(token, "GET", course + "/lessons")["lessons"]
    set_limits("limits of most lessons", token, course, line_characters=16)
    after = call(token, "GET", course + "/lessons")["lessons"]
    assert all(old["draft"] != new["draft"] for old, new in zip(before, after, strict=True))


def main():
    server = start()
    try:
        ana, bia = join("ana"), join("bia")
        scripts, transcripts, spoken_at = zip(*map(make_lesson, range(LESSONS)))
        course = add_course(ana, transcripts)
        call(ana, "POST", course + "/assistants", {"name": "bia"})
        one_more = {"words": transcripts[0][:1]}
        assert refusal(bia, "PUT", course + "/lessons/more/transcript", one_more) == "course_full"

        upload("whole course", bia, course, scripts)

        lesson = course + "/lessons/00"
        timed("new transcript", bia, "PUT", lesson + "/transcript", {"words": transcripts[0]})
        check_blanks(bia, lesson, transcripts[0])
        draft = timed("draft", ana, "GET", lesson + "/draft")
        print(f"{len(draft['passages'])} passages in {len(draft['captions'])} captions")
        for passage in draft["passages"]:
            call(ana, "PUT", f"{lesson}/passages/{passage['id']}/review", {"verdict": "approved"})
        timed("accept", ana, "POST", lesson + "/accept", {"draft": draft["id"]})

        server.kill()
        server.wait()
        server = start()
        check_file(call(bia, "GET", lesson + "/captions.vtt"), scripts[0], spoken_at[0])
        for n in range(1, LESSONS):
            check_file(call(ana, "GET", f"{course}/lessons/{n:02}/draft.vtt"), scripts[n], spoken_at[n])

        check_corrections(ana, course + "/lessons/01", transcripts[1])

        accepted = call(bia, "GET", lesson + "/captions.vtt")
        set_limits("limits of whole course", ana, course, line_characters=24)
        assert call(bia, "GET", lesson + "/captions.vtt") == accepted
        for n in range(LESSONS):
            file = call(ana, "GET", f"{course}/lessons/{n:02}/draft.vtt")
            check_file(file, scripts[n], spoken_at[n], width=24)

        timed("delete", ana, "DELETE", course)
        check_most_lessons(ana)
        server.terminate()
        assert server.wait(10) == 0, "the server didn't stop cleanly"
    finally:
        server.kill()


if __name__ == "__main__":
    main()
