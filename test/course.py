#!/usr/bin/env python3
"""Tries the built server, on real sockets and files."""
import json
import os
import subprocess
import urllib.request


def start():
    server = subprocess.Popen([os.environ["PROGRAM"]], stdout=subprocess.PIPE)
    assert server.stdout.readline(), "the server didn't start"
    return server


def call(token, method, path, body=None):
    """Returns the reply's JSON or text, and raises unless its status is a 2xx."""
    headers = {"content-type": "application/json"}
    if token:
        headers["authorization"] = "Bearer " + token
    data = None if body is None else json.dumps(body, ensure_ascii=False).encode()
    request = urllib.request.Request(os.environ["URL"] + path, data, headers, method=method)
    with urllib.request.urlopen(request, timeout=300) as reply:
        text = reply.read().decode()
        return json.loads(text) if "json" in reply.headers.get("content-type", "") else text


def join(name):
    return call(None, "POST", "/join", {"name": name, "password": "a long password"})["token"]


def main():
    server = start()
    try:
        assert call(join("ana"), "POST", "/courses", {"title": "React"})["title"] == "React"
        server.terminate()
        assert server.wait(10) == 0, "the server didn't stop cleanly"
    finally:
        server.kill()


if __name__ == "__main__":
    main()
