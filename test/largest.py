#!/usr/bin/env python3
"""Takes the largest category and the largest change through the built server.

That's 500 songs with the longest names in all 288 slots, and a change that replaces every one.
Then a scheduler sends more such changes than one reply could hold, and another category takes
every song that those add. Last, one proposal moves 492 songs round twelve full categories.
The largest category is also retired and brought back five times, and has every song corrected.
"""
import json
import os
import re
import subprocess
import time
import urllib.error
import urllib.request
import uuid

URL = os.environ["URL"]
PASSWORD = "a-long-test-password"


class Person:
    cookie = ""

    def call(self, export, **arguments):
        headers = {
            "content-type": "application/json",
            "cookie": self.cookie,
            "idempotency-key": str(uuid.uuid4()),
        }
        body = json.dumps(arguments, ensure_ascii=False).encode()
        request = urllib.request.Request(f"{URL}/_calls/{export}", body, headers)
        try:
            with urllib.request.urlopen(request, timeout=30) as reply:
                self.cookie = reply.headers.get("set-cookie", self.cookie).split(";")[0]
                return json.loads(reply.read() or "null")
        except urllib.error.HTTPError as error:
            raise SystemExit(f"{export} got {error.code}: {error.read().decode()}")


def signed_in(email):
    person = Person()
    person.call("account/sign_in", email=email, password=PASSWORD)
    return person


def songs(first):
    # Each of these notes takes four bytes, and an İ makes a title slowest to compare.
    return [{"title": f"{n:04}İ" + "𝄞" * 95, "artist": "𝄞" * 100} for n in range(first, first + 500)]


def wait_for_log(pattern):
    for _ in range(300):
        with open("server.log") as log:
            if found := re.search(pattern, log.read()):
                return found
        time.sleep(0.1)
    raise SystemExit(f"the server never logged {pattern}")


def check():
    wait_for_log("listening")
    director = signed_in("di@example.com")
    director.call("people/invite", name="Sam", email="sam@example.com", role="scheduler")
    code = wait_for_log(r"/reset#([\w-]+)")[1]
    Person().call("reset/set_password", code=code, password=PASSWORD)
    scheduler = signed_in("sam@example.com")

    label = {"name": "Everything", "color": "blue"}
    slots = {"hours": list(range(24)), "minutes": list(range(0, 60, 5))}
    category = director.call("setup/add", label=label, slots=slots, order=songs(0))
    number = scheduler.call(
        "proposals/send",
        seen={"versions": [1], "revision": 0},
        parts=[{"category_id": category, "change": {"adds": songs(500), "drops": songs(0)}}],
        reason="𝄞" * 2000,
    )
    projected = director.call("reviews/one", number=number)["projected"]
    director.call("decisions/approve", seen=projected, waivers=[])

    entries = scheduler.call("log/of_day", day=projected["starts"])["entries"]
    assert len({(entry["hour"], entry["minute"]) for entry in entries}) == len(entries) == 288
    assert [entry["song"] for entry in entries] == songs(500)[:288]
    flood(director, scheduler, category)
    take_the_added_songs(director, category)
    change_the_most_categories(director, scheduler)
    come_and_go(director, category)
    correct_every_song(director, scheduler, category)


def flood(director, scheduler, category):
    def propose(count):
        change = {"adds": songs(0)[:count], "drops": songs(500)[:count]}
        seen = {"versions": [2], "revision": 0}
        parts = [{"category_id": category, "change": change}]
        return scheduler.call("proposals/send", seen=seen, parts=parts, reason="Again")

    def listed(export):
        return [summary["number"] for summary in director.call(export)["summaries"]]

    large = [propose(500) for _ in range(160)]
    assert director.call("reviews/to_do") == 160
    assert listed("reviews/open") == large[:5] and listed("reviews/all") == large[::-1][:5]

    small = [propose(1) for _ in range(1001)]
    assert listed("reviews/all") == small[::-1][:100]
    for number in small:
        scheduler.call("proposals/withdraw", number=number, seen_revision=1)
    assert listed("reviews/all") == small[::-1][:1000]


def take_the_added_songs(director, category):
    slots = {"hours": [0], "minutes": [0]}
    director.call("setup/move_slots", id=category, seen_version=2, slots=slots)
    label = {"name": "𝄞" * 40, "color": "blue"}
    director.call("setup/add", label=label, slots={"hours": [1], "minutes": [0]}, order=songs(0))

    taken = [{"song": song, "holder": label["name"]} for song in songs(0)]
    summaries = director.call("reviews/open")["summaries"]
    assert [summary["taken"] for summary in summaries] == [taken] * 5


def change_the_most_categories(director, scheduler):
    orders = [songs(1000 + 500 * n) for n in range(12)]
    names = [f"{n:02}" + "𝄞" * 38 for n in range(12)]
    ids = [
        director.call(
            "setup/add",
            label={"name": names[n], "color": "blue"},
            slots={"hours": list(range(2, 24)), "minutes": [5 * n]},
            order=orders[n],
        )
        for n in range(12)
    ]

    def propose(counts):
        # Each category passes its first songs on to the next.
        passed = [order[:count] for order, count in zip(orders, counts)]
        parts = [
            {"category_id": ids[n], "change": {"adds": passed[n - 1], "drops": passed[n]}}
            for n in range(12)
        ]
        seen = {"versions": [1] * 12, "revision": 0}
        return scheduler.call("proposals/send", seen=seen, parts=parts, reason="𝄞" * 2000)

    # A list counts each of these twelve times.
    small = [propose([1] * 12) for _ in range(9)]
    batch = director.call("reviews/open", category_id=ids[0])
    assert [summary["number"] for summary in batch["summaries"]] == small[:8]
    assert batch["left_out"] == 1

    try:
        propose([42] * 12)
    except SystemExit as refusal:
        assert "up to 1,000 additions and drops" in str(refusal), refusal
    else:
        raise SystemExit("1,008 additions and drops were accepted")

    # Each category is full, so it can only take as many as it passes on.
    number = propose([41] * 12)
    review = director.call("reviews/one", number=number)
    director.call("decisions/approve", seen=review["projected"], waivers=[{"text": "𝄞" * 2000}] * 12)
    for n in range(12):
        order = scheduler.call("categories/one", id=ids[n])["rotation"]["songs"]
        assert order == orders[n - 1][:41] + orders[n][41:]
        latest = scheduler.call("history/of_category", id=ids[n])[0]
        assert latest["came_from"] == [{"name": names[n - 1], "songs": orders[n - 1][:41]}]

    director.call("decisions/refresh", number=small[0])
    assert "unfit" in str(director.call("reviews/one", number=small[0])["outcome"])


def come_and_go(director, category):
    starts = director.call("station/about")["next_start"]
    entries = director.call("log/of_day", day=starts)["entries"]
    for version in range(3, 8):
        director.call("setup/retire", id=category, seen_version=version)
        director.call("setup/bring_back", id=category, seen={"version": version, "starts": starts})

    assert director.call("log/of_day", day=starts)["entries"] == entries
    assert len(director.call("history/of_category", id=category)) == 8


def correct_every_song(director, scheduler, category):
    before = scheduler.call("categories/one", id=category)["rotation"]["songs"]
    corrected = [song | {"title": song["title"].replace("İ", "ı")} for song in before]
    parts = [{"category_id": category, "change": {"adds": corrected[::-1], "drops": before}}]
    seen = {"versions": [8], "revision": 0}
    number = scheduler.call("proposals/send", seen=seen, parts=parts, reason="Lower case")
    projected = director.call("reviews/one", number=number)["projected"]
    director.call("decisions/approve", seen=projected, waivers=[])
    assert scheduler.call("categories/one", id=category)["rotation"]["songs"] == corrected


settings = {"ADMIN_EMAIL": "di@example.com", "ADMIN_PASSWORD": PASSWORD, "SMTP": "log"}
with open("server.log", "w") as log:
    server = subprocess.Popen([os.environ["PROGRAM"]], env=os.environ | settings, stdout=log, stderr=log)
try:
    check()
finally:
    server.terminate()
    server.wait()
