#!/usr/bin/env python3
"""Has the built server check 300 answers, each of the greatest length, in one call."""
from large_checklist import YEAR, run

QUESTIONS = 300


def check_them_all(preparer, client):
    for number in range(QUESTIONS):
        preparer.call("questions/add", details={"prompt": f"Question {number}?", "kind": "text"})

    for listed in preparer.call("questions/list"):
        client.call("answers/save", year=YEAR, seen=listed["question"], entry={"was": "", "now": "𝄞" * 2_000})

    client_id = client.call("answers/mine")["client_id"]
    marks = preparer.call("clients/file", id=client_id)["marks"]
    assert preparer.call("reviews/check_all", client_id=client_id, year=YEAR, seen=marks) == QUESTIONS
    progress = preparer.call("clients/list")[0]["progress"]
    assert progress == {"unanswered": 0, "sent_back": 0, "to_check": 0, "checked": QUESTIONS}


run(check_them_all)
