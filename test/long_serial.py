#!/usr/bin/env python3
"""Runs a serial of the largest size through the built server, on the real clock.

It has 1,500 chapters of 4,000 words, the longest lead that's allowed, and 200 supporters. Another
1,000 are pasted in a list, with the longest names and addresses. Then nearly every day of the next
five years is made an extra one.
"""
import datetime
import http.cookiejar
import json
import os
import subprocess
import time
import urllib.request
import uuid

CHAPTERS, LEAD, SUPPORTERS, LISTED = 1500, 999, 200, 1000
WEEK = ["monday", "tuesday", "wednesday", "thursday", "friday", "saturday", "sunday"]
URL = os.environ["URL"]
slowest = {}


def client():
    """Returns a function that calls the server as one person, with their own cookies."""
    cookies = urllib.request.HTTPCookieProcessor(http.cookiejar.CookieJar())
    opener = urllib.request.build_opener(urllib.request.ProxyHandler({}), cookies)

    def call(export, **arguments):
        headers = {"Content-Type": "application/json", "Idempotency-Key": str(uuid.uuid4())}
        request = urllib.request.Request(f"{URL}/_calls/{export}", json.dumps(arguments, ensure_ascii=False).encode(), headers)
        began = time.monotonic()
        with opener.open(request, timeout=30) as reply:
            result = json.loads(reply.read() or "null")
        slowest[export] = max(slowest.get(export, 0), time.monotonic() - began)
        return result

    return call


def wait_for(what, is_true):
    deadline = time.monotonic() + 30
    while time.monotonic() < deadline:
        try:
            if is_true():
                return
        except OSError:
            pass
        time.sleep(0.1)
    raise TimeoutError(what)


def set_up(author):
    for number in range(1, CHAPTERS + 1):
        written = {"title": f"Part {number}", "text": "The sea went out.\n" * 1000}
        author("chapters/add", written=written, is_finished=True)
    author("tiers/add", terms={"name": "Patron", "lead": LEAD})
    for number in range(SUPPORTERS):
        author("people/invite", name=f"Reader {number}", email=f"r{number}@example.com", role="reader")

    tiers = author("tiers/list")
    for person in author("people/list"):
        seen = {"tiers": tiers, "reader": {"reader_id": person["id"]}}
        author("tiers/move_reader", seen=seen, tier_id=tiers[0]["id"])


def launch_in_five_seconds(author):
    at = datetime.datetime.now(datetime.timezone.utc) + datetime.timedelta(seconds=5)
    rhythm = {"days": WEEK, "time": f"{at:%H:%M:%S}", "zone": "UTC", "starts_on": f"{at:%Y-%m-%d}"}
    author("planning/set_rhythm", change={"was": author("planning/current")["rhythm"], "now": rhythm})


def invitations():
    with open("server.log") as log:
        return log.read().count("/reset#")


def paste_the_longest_list(author):
    domain = ".".join(["d" * 61] * 3) + ".com"
    text = "\n".join(f"{'𠮷' * 100} <{number:064}@{domain}>" for number in range(LISTED))
    today = datetime.datetime.now(datetime.timezone.utc)
    for days, new in [(30, LISTED), (3, 0)]:
        last_day = f"{today + datetime.timedelta(days=days):%Y-%m-%d}"
        pasted = {"text": text, "tier_id": author("tiers/list")[0]["id"], "last_day": last_day}
        preview = author("lists/preview", list=pasted)
        assert sum(effect["is_new"] for effect in preview["effects"]) == new
        author("lists/confirm", seen=preview["basis"], list=pasted)

    assert len(author("people/ending_soon")) == LISTED
    wait_for("the invitations", lambda: invitations() == SUPPORTERS + LISTED)


def add_to_the_finished_book(author):
    author("planning/set_finished", is_finished=True)
    author("chapters/add", written={"title": "Epilogue", "text": "a " * 60_000}, is_finished=False)
    assert author("queue/tiers_owed") == []
    author("queue/add", seen=author("queue/shelves")["drafts"][0], agreed=[])
    _, to_reopen = author("desk/runway")["ends"]
    assert to_reopen == 0


def add_every_extra_day(author):
    rhythm = author("planning/current")["rhythm"]
    author("planning/set_rhythm", change={"was": rhythm, "now": rhythm | {"days": ["monday"]}})
    never_added = author("forecast/current")["release_days"][-1]
    today = datetime.datetime.now(datetime.timezone.utc).date()
    ahead = [today + datetime.timedelta(days=days) for days in range(2, 5 * 365)]
    days = [f"{day}" for day in ahead if day.weekday() != 0]
    for day in reversed(days):
        author("extra_days/add", day=day)

    assert [extra["day"] for extra in author("extra_days/coming")] == days
    forecast = author("forecast/current")
    assert len(forecast["extra_days"]) == len(days) and forecast["release_days"][-1] < never_added
    author("extra_days/remove", day=days[0])
    assert author("forecast/current")["release_days"][-1] > forecast["release_days"][-1]


def run():
    author, visitor = client(), client()
    wait_for("the server", lambda: visitor("book/title_page"))
    author("account/sign_in", email="author@example.com", password="a-long-password")
    set_up(author)
    launch_in_five_seconds(author)
    wait_for("the first release", lambda: visitor("reading/contents"))

    assert len(visitor("reading/contents")) == 1
    assert len(author("reading/contents")) == LEAD + 1
    assert len(author("forecast/current")["rows"]) == CHAPTERS - 1
    assert len(author("queue/shelves")["queued"]) == CHAPTERS - LEAD - 1
    paste_the_longest_list(author)
    visitor("reset/send_link", email=author("people/list")[-1]["email"])
    add_to_the_finished_book(author)

    author("tiers/remove", seen=author("tiers/list")[0])
    assert [person["support"]["reach"] for person in author("people/list")] == [LEAD + 1] * (SUPPORTERS + LISTED + 1)
    author("reading/set_bookmark", number=LEAD + 1)
    add_every_extra_day(author)


settings = {"ADMIN_EMAIL": "author@example.com", "ADMIN_PASSWORD": "a-long-password", "SMTP": "log"}
with open("server.log", "w") as log:
    server = subprocess.Popen([os.environ["PROGRAM"]], env=os.environ | settings, stdout=log, stderr=log)
    try:
        run()
    finally:
        server.terminate()
        server.wait()

for export, seconds in slowest.items():
    print(f"{export}: at most {seconds * 1000:.0f} ms")
