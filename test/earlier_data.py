#!/usr/bin/env python3
"""Runs the built server on data from the last release that let anyone join, and saved any year.

In earlier_data.zip, Ann has created her own account, saved the date 0026-06-01, and replied to a
note about her rent. She hasn't answered the third question.
"""
from harness import YEAR, run, use_saved_data


def check_the_reply_shows(_preparer, client):
    rent = client.call("answers/mine")["items"][1]
    assert rent["awaiting"] == {"note": "With the deposit?", "reply": "Without."}, rent


def check_the_date_blocks_nothing(preparer, client):
    checklist = client.call("answers/mine")
    moved, _, gifts = [item["question"] for item in checklist["items"]]
    client.call("answers/save", year=YEAR, seen=gifts, entry={"was": "", "now": "No"})
    preparer.call("questions/add", details={"prompt": "Anything else?"})
    seen = {"question_id": moved["id"], "revision": 1, "review": "waiting"}
    preparer.call("reviews/decide", year=YEAR, client_id=checklist["client_id"], seen=seen, review="checked")
    assert client.call("answers/mine")["items"][0]["answer"]["value"] == {"date": "0026-06-01"}

    client.call("answers/save", year=YEAR, seen=moved, entry={"was": "0026-06-01", "now": "2026-06-01"})
    assert client.call("answers/mine")["items"][0]["answer"]["value"] == {"date": "2026-06-01"}


use_saved_data("earlier_data.zip")
run(check_the_reply_shows, check_the_date_blocks_nothing, ann_has_account=True)
