#!/usr/bin/env python3
"""Runs the built server on a chain of 300 follow-ups, the largest file, and the most files."""
import json

from harness import LARGEST_FILE, YEAR, move_on, refusal_of, run, upload

DEPTH = 300
MOST_FILES = 300
LONGEST_ANSWER = "𝄞" * 2_000


def check_a_deep_branch(preparer, client):
    parent_id = ""
    for level in range(DEPTH):
        details = {"prompt": f"Level {level}?", "parent_id": parent_id, "opens_on": ["Yes"]}
        parent_id = preparer.call("questions/add", details=details)

    questions = [listed["question"] for listed in preparer.call("questions/list")]
    client_id = client.call("answers/mine")["client_id"]
    for question in questions:
        client.call("answers/save", year=YEAR, seen=question, entry={"was": "", "now": "Yes"})
        seen = {"question_id": question["id"], "revision": 1, "review": "waiting"}
        preparer.call("reviews/decide", year=YEAR, client_id=client_id, seen=seen, review="checked")

    client.call("answers/save", year=YEAR, seen=questions[100], entry={"was": "Yes", "now": "No"})
    assert client.call("answers/mine")["retired_count"] == 199
    client.call("answers/save", year=YEAR, seen=questions[100], entry={"was": "No", "now": "Yes"})
    progress = preparer.call("clients/list")[0]["progress"]
    assert progress == {"unanswered": 0, "sent_back": 0, "to_check": 200, "checked": 100}


def check_the_largest_file(preparer, client):
    preparer.call("questions/add", details={"prompt": "Scans", "kind": "document", "topic": "other"})
    question = client.call("answers/mine")["items"][-1]["question"]
    client.call("answers/save", year=YEAR, seen=question, entry={"was": "", "now": LONGEST_ANSWER})
    content = b"%PDF-".ljust(LARGEST_FILE, b"x")
    upload(client, question, content)

    checklist = client.call("answers/mine")
    [file] = checklist["items"][-1]["answer"]["value"]["files"]
    assert preparer.send(f"/files/{checklist['client_id']}/{file['id']}") == content


def check_the_most_files(preparer, client):
    item = client.call("answers/mine")["items"][-1]
    question, [first] = item["question"], item["answer"]["value"]["files"]
    assert "That file is empty." in refusal_of(upload, client, question, b"")
    for page in range(1, MOST_FILES):
        upload(client, question, b"%%PDF-%d" % page)

    refusal = refusal_of(upload, client, question, b"%PDF-extra")
    assert "You can keep up to 300 files for each year." in refusal, refusal
    client.call("documents/remove", year=YEAR, seen=question, file_id=first["id"])
    upload(client, question, b"%PDF-extra")
    assert len(client.call("answers/mine")["items"][-1]["answer"]["value"]["files"]) == MOST_FILES

    # Each of this client's saves writes their history again.
    sheet = preparer.call("clients/file", id=client.call("answers/mine")["client_id"])["sheet"]
    history_size = len(json.dumps(sheet["applying"][-1]["answer"]["history"]))
    assert history_size < 5_000, history_size
    assert sheet["applying"][-1]["answer"]["replaced_words"] == LONGEST_ANSWER


def check_a_note_outlasts_the_most_files(preparer, client):
    checklist = client.call("answers/mine")
    question, answer = checklist["items"][-1]["question"], checklist["items"][-1]["answer"]
    seen = {"question_id": question["id"], "revision": answer["revision"], "review": "waiting"}
    longest_note = {"sent_back": "𝄞" * 1_000}
    preparer.call("reviews/decide", year=YEAR, client_id=checklist["client_id"], seen=seen, review=longest_note)
    for file in answer["value"]["files"]:
        client.call("documents/remove", year=YEAR, seen=question, file_id=file["id"])

    checklist = client.call("answers/mine")
    assert checklist["items"][-1]["answer"]["review"] == longest_note
    assert checklist["progress"] == {"unanswered": 1, "sent_back": 0, "to_check": 200, "checked": 100}


def check_the_most_files_each_year(preparer, client):
    checklist = client.call("answers/mine")
    client_id, question = checklist["client_id"], checklist["items"][-1]["question"]
    for year in YEAR, YEAR + 1:
        for page in range(MOST_FILES):
            upload(client, question, b"%%PDF-%d-%d" % (year, page), year)

        assert "You can keep up to 300 files" in refusal_of(upload, client, question, b"%PDF-extra", year)
        move_on(preparer, client_id)

    past = client.call("answers/mine", year=YEAR)
    assert past["progress"] == {"unanswered": 0, "sent_back": 0, "to_check": 201, "checked": 100}
    file = past["items"][-1]["answer"]["value"]["files"][0]
    assert client.send(f"/files/{client_id}/{file['id']}") == b"%PDF-2026-0"


run(
    check_a_deep_branch,
    check_the_largest_file,
    check_the_most_files,
    check_a_note_outlasts_the_most_files,
    check_the_most_files_each_year,
)
