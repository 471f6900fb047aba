#!/usr/bin/env python3
"""Has the built server check 300 answers of the greatest length in one call, and close their year."""
from harness import YEAR, refusal_of, run

QUESTIONS = 300


def check_them_all(preparer, client):
    for number in range(QUESTIONS):
        preparer.call("questions/add", details={"prompt": f"{number}?".ljust(300, "𝄞"), "kind": "text"})

    client_id = client.call("answers/mine")["client_id"]
    blank_marks = preparer.call("clients/file", id=client_id)["marks"]
    for listed in preparer.call("questions/list"):
        client.call("answers/save", year=YEAR, seen=listed["question"], entry={"was": "", "now": "𝄞" * 2_000})

    refusal = refusal_of(preparer.call, "tax_years/close", client_id=client_id, year=YEAR, seen=blank_marks)
    assert "and 297 more." in refusal, refusal

    marks = preparer.call("clients/file", id=client_id)["marks"]
    assert preparer.call("reviews/check_all", client_id=client_id, year=YEAR, seen=marks) == QUESTIONS
    progress = preparer.call("clients/list")[0]["progress"]
    assert progress == {"unanswered": 0, "sent_back": 0, "to_check": 0, "checked": QUESTIONS}

    # The preparer has now decided on every change.
    preparer.call("tax_years/close", client_id=client_id, year=YEAR, seen=blank_marks)


run(check_them_all)
