#!/usr/bin/env python3
"""Runs the built server on data from the last release that had no tax years.

In before_years.zip, Ann has 13 answers checked, one of them acme.pdf, a note on her rent, and a
retired gift. sheet.json is what that release showed her preparer. Bo has only been invited.
"""
import json

from harness import move_on, run, use_saved_data


def check_everyone_is_in_2026(preparer, _client):
    preparer.call("people/invite", name="Bo", email="bo@example.com", role="client", year=2027)
    clients = preparer.call("clients/list")
    assert not any(it.get("closed") for it in clients), clients
    assert [(it["name"], it["year"]) for it in clients] == [("Ann", 2026), ("Bo", 2026)], clients


def check_nothing_has_changed(preparer, client):
    client_id = client.call("answers/mine")["client_id"]
    sheet = preparer.call("clients/file", id=client_id, year=2026)["sheet"]
    assert sheet == json.load(open("earlier/sheet.json")), sheet

    [w2] = [item for item in sheet["applying"] if item["question"]["id"] == "w2"]
    [file] = w2["answer"]["value"]["files"]
    for person in preparer, client:
        assert person.send(f"/files/{client_id}/{file['id']}") == b"%PDF-acme"


def check_it_becomes_a_past_year(preparer, client):
    move_on(preparer, client.call("answers/mine")["client_id"])
    check_nothing_has_changed(preparer, client)


use_saved_data("before_years.zip")

# The first start converts the data, and the second reads what that wrote.
run(check_everyone_is_in_2026, check_nothing_has_changed, ann_has_account=True)
run(check_nothing_has_changed, check_it_becomes_a_past_year, ann_has_account=True)
