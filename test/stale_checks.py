#!/usr/bin/env python3
"""Adds calls that would check an answer unread to a copy of the project, which mustn't compile."""
import pathlib
import shutil
import subprocess

from harness import keep_clear_of_chromium

PROJECT = pathlib.Path(__file__).resolve().parent.parent
COPY = pathlib.Path("copy")

CALL = """
export mutation check_now(staff: Staff, edit db: State, edit tx: Tx, client_id: Text, id: Text) {
  access.check_not_own(tx, client_id)
  year = db.year_of(client_id)%s
}
"""

BY_REVIEW = """
  var theirs = access.folder_of(db, staff, client_id, year)
  revision = theirs.answer(id).revision
  preparer = as_preparer(db, staff)
  theirs.review(db.checklist, id, :checked, revision, preparer, tx.now)
  db.put_folder(client_id, year, theirs)"""

BY_HAND = """
  var theirs = access.folder_of(db, staff, client_id, year)
  theirs.check_applies(db.checklist, id)
  if edit theirs.answers.get(id) is some(saved) { saved.review = :checked }
  """

BY_DECIDE = """
  saved = access.folder_of(db, staff, client_id, year).answer(id).version(id)
  decide(staff, edit db, edit tx, client_id, year, Seen.of(saved), :checked)"""

BY_CHECK_ALL = """
  saved = marks.all(db.checklist, access.folder_of(db, staff, client_id, year))
  _ = check_all(staff, edit db, edit tx, client_id, year, Seen.of(saved))"""


def check():
    done = subprocess.run(["stet", "check"], cwd=COPY, capture_output=True, text=True)
    return done.returncode, done.stdout + done.stderr


def expect_refusal(reason, file, body, imports=""):
    source = (PROJECT / file).read_text()
    (COPY / file).write_text(imports + source + CALL % body)
    code, report = check()
    (COPY / file).write_text(source)
    assert code != 0 and reason in report, f"{body}\n{report}"


keep_clear_of_chromium()
shutil.copytree(PROJECT, COPY, ignore=shutil.ignore_patterns(".*", "data", "out", "run", "tmp"))
code, report = check()
assert code == 0, report

expect_refusal("other-route", "src/reviews.stet", BY_REVIEW)
expect_refusal("other-route", "src/questions.stet", BY_HAND + "db.put_folder(client_id, year, theirs)")
expect_refusal(
    "other-route",
    "src/questions.stet",
    BY_HAND + "db.folders.put((client_id, year), Private(client_id, theirs))",
    imports="import server/private_rows { Private }\n",
)
expect_refusal("which nobody may use", "src/reviews.stet", BY_DECIDE)
expect_refusal("which nobody may use", "src/reviews.stet", BY_CHECK_ALL)
