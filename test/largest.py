#!/usr/bin/env python3
"""Runs the built server on its hardest list: 200 wavering namesakes who leave one per round.

It then gives every one of them a grant, which puts them all in the spreadsheet.
"""
import csv
import json
import os
import subprocess
import time
import urllib.error
import urllib.request
import uuid

URL = os.environ["URL"]
COST = 1_000_000_000
COUNT = 200
NAME = "R" * 60
browser = urllib.request.build_opener(urllib.request.ProxyHandler({}))
cookie = ""


def call(export, **arguments):
    global cookie
    headers = {
        "content-type": "application/json",
        "origin": URL,
        "cookie": cookie,
        "idempotency-key": str(uuid.uuid4()),
    }
    body = json.dumps(arguments).encode()
    with browser.open(urllib.request.Request(f"{URL}/_calls/{export}", body, headers)) as reply:
        cookie = reply.headers.get("set-cookie", cookie).split(";")[0]
        return json.loads(reply.read() or "null")


def wait_for_server():
    for _ in range(300):
        try:
            return browser.open(f"{URL}/healthz").close()
        except OSError:
            time.sleep(0.1)
    raise SystemExit("the server didn't start")


def add(number, liaison_id):
    details = {"name": NAME, "country": f"{number:060}", "band": "major"}
    return call("broadcasters/add", details={**details, "liaison_id": liaison_id})


def fill_the_list():
    me = call("people/list")[0]["id"]
    terms = call("contest/terms_to_edit")
    largest = {**terms, "cost": COST, "weights": {**terms["weights"], "major": 1000}}
    call("contest/set_terms", change={"was": terms, "now": largest})
    for number in range(1, COUNT + 1):
        # Each is a euro short once it's sharing with only those before it, but the first can pay all.
        ceiling = COST if number == 1 else COST // number - 1
        change = {"was": {}, "now": {"answer": "wavering", "ceiling": ceiling}}
        call("answers/record", id=add(number, me), change=change)
    try:
        add(COUNT + 1, me)
        raise SystemExit("a full list took another broadcaster")
    except urllib.error.HTTPError as refusal:
        assert b"The list is full" in refusal.read()


def timed(export, **arguments):
    start = time.monotonic()
    result = call(export, **arguments)
    print(f"{export} took {time.monotonic() - start:.2f} s")
    return result


def download_amounts():
    start = time.monotonic()
    request = urllib.request.Request(f"{URL}/fees.csv", headers={"cookie": cookie})
    with browser.open(request) as reply:
        assert 'filename="fees.csv"' in reply.headers["content-disposition"]
        lines = reply.read().decode("utf-8-sig").splitlines()
    print(f"fees.csv took {time.monotonic() - start:.3f} s")
    return [[int(cell) for cell in row[4:]] for row in csv.reader(lines[1:])]


def keep_with_grants(ids):
    # One euro keeps the first hundred today, and the other hundred still leave one per round.
    timed("support/set_size", change={"was": {"amount": 0}, "now": {"amount": COST}})
    one_euro = {"was": {"amount": 0}, "now": {"amount": 1}}
    timed("support/set_grant", grantee=ids[99], change=one_euro)
    assert timed("support/overview")["paid"] == 1
    # Without the first, 99 would share the cost, which is too much for the last two of them.
    raises = timed("what_if/preview", leaving=ids[:1])["raises"]
    assert [each["id"] for each in raises] == ids[98:100]
    grants = dict.fromkeys(ids, 1) | {each["id"]: each["grant"] for each in raises}
    preview = timed("what_if/preview", leaving=ids[:1], grants=grants)
    assert preview["lost"] == [] and len(preview["tried"]) == COUNT
    timed("support/save_tried", seen=preview["tried"])
    assert timed("support/overview")["promised"] == sum(grants.values())
    timed("what_if/candidates")


def withdraw_after_a_full_history(id):
    saved = call("answers/dossier", id=id)["history"][0]["position"]
    for number in range(2, 1_002):
        answer = "declined" if number == 1_001 else "wavering"
        now = {"answer": answer, "ceiling": COST, "note": f"{number:0500}"}
        saved = call("answers/record", id=id, change={"was": saved, "now": now})


settings = {"ADMIN_EMAIL": "pia@example.com", "ADMIN_PASSWORD": str(uuid.uuid4())}
server = subprocess.Popen([os.environ["PROGRAM"]], env={**os.environ, **settings})
try:
    wait_for_server()
    call("account/sign_in", email=settings["ADMIN_EMAIL"], password=settings["ADMIN_PASSWORD"])
    fill_the_list()
    rows = timed("lineup/current")["rows"]
    assert [row["fee"] for row in rows if "fee" in row] == [COST]
    assert [row["label"] for row in rows] == [f"{NAME} ({n:060})" for n in range(1, COUNT + 1)]
    assert len(timed("what_if/preview", leaving=[])["rounds"]) == COUNT - 1
    assert [each["followers"] for each in timed("what_if/candidates")] == [0] * COUNT
    assert download_amounts() == [[COST, COST, 0]] * 2
    keep_with_grants([row["id"] for row in rows])
    # All of them now remain, and only the last draws on its grant.
    fee = COST // COUNT
    last_and_totals = [[fee, fee - 1, 1], [COST, COST - 1, 1]]
    assert download_amounts() == [[fee, fee, 0]] * (COUNT - 1) + last_and_totals
    withdraw_after_a_full_history(rows[0]["id"])
    history = timed("answers/dossier", id=rows[0]["id"])["history"]
    assert [each["author_email"] for each in history] == [settings["ADMIN_EMAIL"]] * 1_001
finally:
    server.terminate()
    server.wait()
