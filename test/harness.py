"""What the scripts share: starting the built server, and calling it as a preparer or a client.

It has no #! line, so it isn't run as a test.
"""
import fcntl
import json
import os
import pathlib
import re
import subprocess
import time
import urllib.error
import urllib.request
import zipfile

URL = os.environ["URL"]
YEAR = 2026
LARGEST_FILE = 20_000_000


class Person:
    def __init__(self):
        self.browser = urllib.request.build_opener(urllib.request.HTTPCookieProcessor())

    def send(self, path, body=None, content_type="application/json"):
        headers = {"content-type": content_type, "origin": URL}
        try:
            return self.browser.open(urllib.request.Request(URL + path, body, headers), timeout=30).read()
        except urllib.error.HTTPError as refusal:
            raise AssertionError(f"{path}: {refusal.code} {refusal.read().decode()}") from None

    def call(self, export, **arguments):
        return json.loads(self.send(f"/_calls/{export}", json.dumps(arguments).encode()))


def wait_for(find):
    for _ in range(200):
        try:
            return find()
        except (OSError, IndexError):
            time.sleep(0.1)
    raise TimeoutError(open("server.log").read())


def refusal_of(action, *arguments, **named):
    try:
        action(*arguments, **named)
    except AssertionError as refusal:
        return str(refusal)
    raise AssertionError("it wasn't refused")


def sign_in(email):
    person = Person()
    person.call("account/sign_in", email=email, password="a-long-password")
    return person


def invite_ann(preparer):
    preparer.call("people/invite", name="Ann", email="ann@example.com", role="client", year=YEAR)
    code = wait_for(lambda: re.findall(r"/reset#(\w+)", open("server.log").read())[0])
    Person().call("reset/set_password", code=code, password="a-long-password")


def upload(client, question, content, year=YEAR):
    arguments = json.dumps({"year": year, "question": question, "upload": 1}).encode()
    part = b"--edge\r\nContent-Disposition: form-data; name=%s\r\n\r\n%s\r\n"
    body = part % (b'"arguments"', arguments) + part % (b'"upload"; filename="a.pdf"', content)
    client.send("/_calls/documents/add", body + b"--edge--\r\n", "multipart/form-data; boundary=edge")


def move_on(preparer, client_id):
    file = preparer.call("clients/file", id=client_id)
    year = file["client"]["year"]
    preparer.call("tax_years/close", client_id=client_id, year=year, seen=file["marks"])
    stamp = preparer.call("clients/file", id=client_id)["client"]["closed"]
    preparer.call("tax_years/start_next", client_id=client_id, year=year, seen=stamp)


def keep_clear_of_chromium():
    """Takes a share of the lock that play.sh explains, until this script ends."""
    fcntl.flock(os.open(os.path.dirname(__file__), os.O_RDONLY), fcntl.LOCK_SH)


def use_saved_data(archive):
    """Unpacks an archive in test/ as earlier/, and has the server start on its data."""
    os.umask(0o077)
    zipfile.ZipFile(pathlib.Path(__file__).with_name(archive)).extractall("earlier")
    os.environ |= {"DATA": "earlier/data", "DATA_THERE": "1"}


def run(*checks, ann_has_account=False):
    """Starts the server, and calls each check with its first admin and with Ann, a client."""
    keep_clear_of_chromium()
    settings = {"ADMIN_EMAIL": "pat@example.com", "ADMIN_PASSWORD": "a-long-password", "SMTP": "log"}
    with open("server.log", "w") as log:
        server = subprocess.Popen([os.environ["PROGRAM"]], env=os.environ | settings, stdout=log, stderr=log)
    try:
        wait_for(lambda: Person().send("/healthz"))
        preparer = sign_in("pat@example.com")
        if not ann_has_account:
            invite_ann(preparer)
        client = sign_in("ann@example.com")
        for check in checks:
            check(preparer, client)
    finally:
        server.terminate()
        server.wait()
