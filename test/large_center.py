#!/usr/bin/env python3
"""Fills the built server with 150 phrases in 25 languages, corrects them all, and reads each screen.

Every phrase goes through all the languages in one chain, and the first has the longest wording.
In the end every version is doubted, with the longest reason, and the longest wordings are put back.
"""
import http.client
import json
import os
import subprocess
import tempfile
import time

PHRASES = 150
CODES = [f"l{n:02}" for n in range(25)]
LOGIN = {"email": "admin@example.com", "password": "a-password-for-tests"}

connection = http.client.HTTPConnection("127.0.0.1", int(os.environ["PORT"]), timeout=30)
headers = {"content-type": "application/json"}


def call(export, refusal=None, **arguments):
    connection.request("POST", f"/_calls/{export}", json.dumps(arguments), headers)
    reply = connection.getresponse()
    body = reply.read()
    if refusal:
        assert 400 <= reply.status < 500 and refusal in body.decode(), (export, body[:300])
    else:
        assert reply.status in (200, 204), (export, reply.status, body[:300])
    if cookies := reply.headers.get_all("set-cookie"):
        headers["cookie"] = "; ".join(cookie.split(";")[0] for cookie in cookies)
    return json.loads(body or "null")


def timed(export, **arguments):
    start = time.monotonic()
    result = call(export, **arguments)
    print(f"{export}: {time.monotonic() - start:.3f} s, {len(json.dumps(result)) // 1000} kB")
    return result


def wait_for_server():
    for _ in range(300):
        try:
            return connection.connect()
        except ConnectionRefusedError:
            time.sleep(0.1)
    raise TimeoutError("the server didn't start")


def add_corrected_phrase(title, text):
    details = {"title": title, "topic": "general", "text": text}
    phrase = call("phrases/add", details=details, code=CODES[0])
    for source, code in zip(CODES, CODES[1:]):
        change = {"was": None, "now": text}
        call("translations/save", id=phrase, code=code, source=source, seen_number=1, change=change)
    change = {"was": details, "now": {**details, "text": "!" + text[1:]}}
    call("phrases/correct", id=phrase, change=change, note="n" * 300)
    return phrase


def fill_and_read():
    call("account/sign_in", **LOGIN)
    me = call("account/me")["id"]
    for code in CODES:
        call("languages/add", language={"code": code, "name": code, "own_name": code})
        call("people/assign", id=me, code=code)
    longest = add_corrected_phrase("Longest", "𞤀" * 2000)
    for number in range(1, PHRASES):
        add_corrected_phrase(f"Phrase {number}", "The food pantry is open on Tuesdays.")

    notices = timed("board/in_language", code=CODES[-1])["notices"]
    assert [notice["version"]["status"] for notice in notices] == ["waiting"] * PHRASES
    assert len(timed("phrases/get", id=longest)["versions"]) == 25
    assert len(timed("history/of_phrase", id=longest)) == 26
    assert len(timed("workbench/open", id=longest, code=CODES[-1])["sources"]) == 24
    assert timed("desk/review_count") == PHRASES
    assert sum(job["status"] == "waiting" for job in timed("desk/mine")["jobs"]) == 23 * PHRASES
    assert {row["flagged"] for row in timed("overview/of_phrases")["rows"]} == {24}
    assert timed("overview/of_languages")[1]["holding_up"] == 23 * PHRASES
    press_late(longest)
    doubt_everything(longest)
    put_back_longest(longest)


def press_late(phrase):
    shown = call("phrases/get", id=phrase)
    details, old_text = shown["details"], shown["versions"][1]["text"]
    change = {"was": old_text, "now": old_text}
    check = dict(id=phrase, code=CODES[1], source=CODES[0], change=change, note="n" * 300)
    timed("translations/save", seen_number=2, **check)
    timed("translations/save", seen_number=1, refusal="already been checked", **check)
    assert {it["status"] for it in call("phrases/get", id=phrase)["versions"]} == {"current"}

    timed("phrases/take_down", id=phrase)
    old_details = {**details, "text": old_text}
    timed("phrases/post_again", id=phrase, seen=old_details, refusal="since you saw it")
    timed("phrases/post_again", id=phrase, seen=details)
    assert timed("samples/are_offered") is False
    timed("samples/begin", needed=[], first=details, code=CODES[0], refusal="already has a phrase")


def doubt_everything(phrase):
    reason = "𞤀" * 300
    for row in call("overview/of_phrases")["rows"]:
        for code in CODES:
            number = 2 if code == CODES[0] else 1
            call("doubts/raise", id=row["id"], code=code, seen_number=number, reason=reason)

    assert len(timed("doubts/list")) == timed("doubts/list_size") == 25 * PHRASES
    assert timed("desk/review_count") == 24 * PHRASES
    assert sum(len(job["doubts"]) for job in timed("desk/mine")["jobs"]) == 24 * PHRASES
    assert timed("overview/of_languages")[2]["holding_up"] == 22 * PHRASES
    notices = timed("board/in_language", code=CODES[-1])["notices"]
    assert {notice["version"]["status"] for notice in notices} == {"source_changed"}

    ids = [doubt["id"] for doubt in timed("doubts/of_phrase", id=phrase)]
    text = timed("workbench/open", id=phrase, code=CODES[1])["version"]["text"]
    check = dict(code=CODES[1], source=CODES[0], seen_number=2, change={"was": text, "now": text})
    timed("phrases/confirm", id=phrase, seen_number=2, doubt_ids=ids * 2000, note=reason)
    timed("translations/save", id=phrase, doubt_ids=ids * 2000, note=reason, **check)
    timed("doubts/withdraw", id=phrase, code=CODES[2], doubt_id=ids[2])
    timed("doubts/dismiss", id=phrase, code=CODES[3], doubt_id=ids[3], reason=reason)
    timed("doubts/clear", id=phrase, code=CODES[3], doubt_id=ids[3])
    again = timed("doubts/raise", id=phrase, code=CODES[0], seen_number=2, reason=reason)
    details = call("phrases/get", id=phrase)["details"]
    change = {"was": details, "now": {**details, "text": text}}
    timed("phrases/correct", id=phrase, change=change, note=reason, doubt_ids=[again] * 50_000)
    assert [doubt["id"] for doubt in call("doubts/of_phrase", id=phrase)] == ids[4:]
    assert timed("doubts/replies") == []
    assert len(timed("history/of_phrase", id=phrase)) == 30 + 26 + 5  # saves, doubts and closings


def put_back_longest(phrase):
    first, other, last = "𞤀" * 2000, "𞤁" * 2000, CODES[-1]
    change = {"was": first, "now": other}
    call("translations/save", id=phrase, code=last, source=CODES[0], seen_number=3, change=change)
    offered = [event for event in timed("history/of_phrase", id=phrase) if event["may_put_back"]]
    assert [event["language"]["code"] for event in offered] == [CODES[0], CODES[0], last]

    ids = [doubt["id"] for doubt in call("doubts/of_phrase", id=phrase)]
    common = dict(id=phrase, doubt_ids=ids * 2000, note="𞤀" * 300)
    translation = dict(code=last, entry_id=offered[2]["id"], **common)
    timed("history/put_back", seen=first[1:], refusal="has been corrected", **translation)
    assert timed("history/put_back", seen=other, **translation) == "waiting"
    original = dict(code=CODES[0], entry_id=offered[1]["id"], **common)
    assert timed("history/put_back", seen=first, **original) == "current"

    versions = call("phrases/get", id=phrase)["versions"]
    assert (versions[0]["text"], versions[0]["number"]) == ("!" + first[1:], 4)
    assert (versions[-1]["text"], len(versions[-1]["route"])) == (first, 24)


with tempfile.TemporaryDirectory() as folder:
    settings = {"DATA": folder, "ADMIN_EMAIL": LOGIN["email"], "ADMIN_PASSWORD": LOGIN["password"]}
    server = subprocess.Popen(
        [os.environ["PROGRAM"]], env={**os.environ, **settings}, stderr=subprocess.DEVNULL
    )
    try:
        wait_for_server()
        fill_and_read()
    finally:
        server.kill()
        server.wait()
