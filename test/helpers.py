"""What the scripts in test/ and slow/ share: the built server, its requests, and large lessons."""
import collections
import itertools
import json
import os
import random
import subprocess
import threading
import time
import urllib.error
import urllib.request

LESSON_WORDS = 50_000
LESSONS = 20

# Each code name, and what a recognizer makes of it.
CODE = [
    ("`useState`", "iuse esteite"),
    ("`console.log`", "console ponto log"),
    ("`<div>`", "divi"),
    ("`git commit --amend`", "guite comite amende"),
]
SYLLABLES = "de a con ta mos ri que pa lu ção".split()
WORDS = ["".join(parts) for n in (1, 2, 3) for parts in itertools.product(SYLLABLES, repeat=n)]
WEIGHTS = list(itertools.accumulate(1 / rank for rank in range(1, len(WORDS) + 1)))

ONE_WORD = [{"text": "a", "start_ms": 0, "end_ms": 350}]
LONGEST_SCRIPT = ("a" * 999 + " ") * 1000


def make_lesson(seed):
    """Returns a script, a noisy transcript, and the time at which each written word was spoken."""
    rng = random.Random(seed)
    script, heard, spoken_at = [], [], []

    def common_word():
        return rng.choices(WORDS, cum_weights=WEIGHTS)[0]

    while len(heard) < LESSON_WORDS:
        roll, word = rng.random(), common_word()
        if len(heard) > LESSON_WORDS - 5:
            written, said = word, word
        elif roll < 0.04:
            written, said = rng.choice(CODE)
        elif roll < 0.10:
            written, said = word, common_word()
        elif roll < 0.13:
            written, said = word + ",", word + " né"
        else:
            written, said = word + ("." if roll > 0.92 else ""), word
        script.append(written)
        spoken_at += [400 * (len(heard) + n) for n in range(len(written.split()))]
        for text in said.split():
            heard.append({"text": text, "start_ms": 400 * len(heard), "end_ms": 400 * len(heard) + 350})
    return " ".join(script), heard, spoken_at


def start():
    server = subprocess.Popen([os.environ["PROGRAM"]], stdout=subprocess.PIPE)
    assert server.stdout.readline(), "the server didn't start"
    return server


def call(token, method, path, body=None):
    """Returns the reply's JSON or text, and raises unless its status is a 2xx."""
    headers = {"content-type": "application/json"}
    if token:
        headers["authorization"] = "Bearer " + token
    data = None if body is None else json.dumps(body, ensure_ascii=False).encode()
    request = urllib.request.Request(os.environ["URL"] + path, data, headers, method=method)
    with urllib.request.urlopen(request, timeout=300) as reply:
        text = reply.read().decode()
        return json.loads(text) if "json" in reply.headers.get("content-type", "") else text


def refusal(*request):
    try:
        call(*request)
    except urllib.error.HTTPError as reply:
        return json.load(reply)["error"]


def timed(label, *request):
    began = time.monotonic()
    reply = call(*request)
    print(f"{label}: {time.monotonic() - began:.2f} s", flush=True)
    return reply


def join(name):
    return call(None, "POST", "/join", {"name": name, "password": "a long password"})["token"]


def add_course(token, transcripts):
    course = "/courses/" + call(token, "POST", "/courses", {"title": "React"})["id"]
    for n, words in enumerate(transcripts):
        call(token, "PUT", f"{course}/lessons/{n:02}/transcript", {"words": words})
    return course


def add_lessons(token, lessons):
    """Makes a course of these scripts and transcripts, a lesson at a time."""
    course = add_course(token, [transcript for _, transcript in lessons])
    for n, (script, _) in enumerate(lessons):
        call(token, "POST", course + "/scripts", {"scripts": [{"lesson": f"{n:02}", "text": script}]})
    return course


def upload(label, token, course, texts):
    body = {"scripts": [{"lesson": f"{n:02}", "text": text} for n, text in enumerate(texts)]}
    return timed(label, token, "POST", course + "/scripts", body)["lessons"]


def correct(label, token, lesson, draft_id, run, captions):
    body = {"draft": draft_id, "first_ms": run[0]["start_ms"], "last_ms": run[-1]["start_ms"]}
    return timed(label, token, "POST", lesson + "/corrections", dict(body, captions=captions))["draft"]


def set_limits(label, token, course, **limits):
    shown = timed(label, token, "PATCH", course, {"limits": limits})["limits"]
    assert limits.items() <= shown.items()


def try_limits(token, course, width):
    """Returns whether the change was saved. If it wasn't, it was refused and saved nothing."""
    before = call(token, "GET", course), call(token, "GET", course + "/lessons")
    limits = dict(before[0]["limits"], line_characters=width, agreement_percent=width)
    code = refusal(token, "PATCH", course, {"limits": limits})
    after = call(token, "GET", course), call(token, "GET", course + "/lessons")
    if code is None:
        assert after[0]["limits"] == limits
    else:
        assert code == "course_too_large" and after == before, code
    return code is None


def change_beside_uploads(ana, caio, course):
    """Changes Caio's limits four times while Ana uploads. Returns which of those were saved."""
    script, transcript, _ = make_lesson(0)
    anas = add_course(ana, [transcript[:5000]])
    body = {"scripts": [{"lesson": "00", "text": " ".join(script.replace("`", "").split()[:5000])}]}
    refusals, is_done = collections.Counter(), threading.Event()

    def keep_uploading():
        while not is_done.is_set():
            refusals[refusal(ana, "POST", anas + "/scripts", body)] += 1

    uploader = threading.Thread(target=keep_uploading)
    uploader.start()
    try:
        saved = [try_limits(caio, course, width) for width in (16, 100, 17, 42)]
        assert uploader.is_alive(), "an upload got no answer"
    finally:
        is_done.set()
        uploader.join()
    assert set(refusals) == {None}, refusals
    return saved
