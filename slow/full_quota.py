#!/usr/bin/env python3
"""Runs the built server up to a client's 500 MB, in two years. It needs too much disk for the gate.

Run it in an empty folder, with PROGRAM, PORT and URL set as for a script in test/.
"""
import pathlib
import sys

sys.path.insert(0, str(pathlib.Path(__file__).resolve().parent.parent / "test"))
from harness import LARGEST_FILE, YEAR, move_on, refusal_of, run, upload

MOST_BYTES = 500_000_000


def scan(page):
    return (b"%%PDF-%d" % page).ljust(LARGEST_FILE, b"x")


def check_the_most_bytes(preparer, client):
    preparer.call("questions/add", details={"prompt": "Scans", "kind": "document"})
    question = client.call("answers/mine")["items"][0]["question"]
    for page in range(MOST_BYTES // LARGEST_FILE):
        upload(client, question, scan(page))

    assert "You don't have enough storage left" in refusal_of(upload, client, question, b"x")
    files = client.call("answers/mine")["items"][0]["answer"]["value"]["files"]
    assert sum(file["size"] for file in files) == MOST_BYTES
    client.call("documents/remove", year=YEAR, seen=question, file_id=files[0]["id"])
    upload(client, question, scan(len(files)))


def check_the_next_year_has_as_much(preparer, client):
    checklist = client.call("answers/mine")
    move_on(preparer, checklist["client_id"])
    question = checklist["items"][0]["question"]
    for page in range(MOST_BYTES // LARGEST_FILE):
        upload(client, question, scan(100 + page), YEAR + 1)

    assert "You don't have enough storage left" in refusal_of(upload, client, question, b"x", YEAR + 1)


run(check_the_most_bytes, check_the_next_year_has_as_much)
