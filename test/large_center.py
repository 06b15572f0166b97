#!/usr/bin/env python3
"""Fills the built server with 150 phrases in 25 languages, corrects them all, and reads each screen.

Every phrase goes through all the languages in one chain, and the first has the longest wording.
In the end every version is doubted, with the longest reason, and the longest wordings are put back.
"""
import json
import time

from server import new_server

PHRASES = 150
CODES = [f"l{n:02}" for n in range(25)]
LONGEST_REASON = "𞤀" * 300


def timed(admin, export, **arguments):
    start = time.monotonic()
    result = admin.call(export, **arguments)
    print(f"{export}: {time.monotonic() - start:.3f} s, {len(json.dumps(result)) // 1000} kB")
    return result


def add_corrected_phrase(admin, title, text):
    details = {"title": title, "topic": "general", "text": text}
    phrase = admin.call("phrases/add", details=details, code=CODES[0])
    for source, code in zip(CODES, CODES[1:]):
        change = {"was": None, "now": text}
        seen = dict(source=source, seen_number=1)
        admin.call("translations/save", id=phrase, code=code, change=change, **seen)
    change = {"was": details, "now": {**details, "text": "!" + text[1:]}}
    admin.call("phrases/correct", id=phrase, change=change, note="n" * 300)
    return phrase


def fill_center(admin):
    """Returns the phrase that has the longest wording."""
    me = admin.call("account/me")["id"]
    for code in CODES:
        admin.call("languages/add", language={"code": code, "name": code, "own_name": code})
        admin.call("people/assign", id=me, code=code)
    longest = add_corrected_phrase(admin, "Longest", "𞤀" * 2000)
    for number in range(1, PHRASES):
        add_corrected_phrase(admin, f"Phrase {number}", "The food pantry is open on Tuesdays.")
    return longest


def read_flagged_screens(admin, longest):
    notices = timed(admin, "board/in_language", code=CODES[-1])["notices"]
    assert [notice["version"]["status"] for notice in notices] == ["waiting"] * PHRASES
    assert len(timed(admin, "phrases/get", id=longest)["versions"]) == 25
    assert len(timed(admin, "history/of_phrase", id=longest)) == 26
    assert len(timed(admin, "workbench/open", id=longest, code=CODES[-1])["sources"]) == 24
    assert timed(admin, "desk/review_count") == PHRASES
    jobs = timed(admin, "desk/mine")["jobs"]
    assert sum(job["status"] == "waiting" for job in jobs) == 23 * PHRASES
    assert {row["flagged"] for row in timed(admin, "overview/of_phrases")["rows"]} == {24}
    assert timed(admin, "overview/of_languages")[1]["holding_up"] == 23 * PHRASES


def check_on_time_and_late(admin, phrase):
    old_text = admin.call("phrases/get", id=phrase)["versions"][1]["text"]
    change = {"was": old_text, "now": old_text}
    check = dict(id=phrase, code=CODES[1], source=CODES[0], change=change, note="n" * 300)
    timed(admin, "translations/save", seen_number=2, **check)
    timed(admin, "translations/save", seen_number=1, refusal="already been checked", **check)
    assert {it["status"] for it in admin.call("phrases/get", id=phrase)["versions"]} == {"current"}


def take_down_and_post_again(admin, phrase):
    shown = admin.call("phrases/get", id=phrase)
    details = shown["details"]
    old_details = {**details, "text": shown["versions"][1]["text"]}
    timed(admin, "phrases/take_down", id=phrase)
    timed(admin, "phrases/post_again", id=phrase, seen=old_details, refusal="since you saw it")
    timed(admin, "phrases/post_again", id=phrase, seen=details)


def ask_for_samples(admin, phrase):
    details = admin.call("phrases/get", id=phrase)["details"]
    assert timed(admin, "samples/are_offered") is False
    samples = dict(needed=[], first=details, code=CODES[0])
    timed(admin, "samples/begin", refusal="already has a phrase", **samples)


def doubt_every_version(admin):
    for row in admin.call("overview/of_phrases")["rows"]:
        for code in CODES:
            seen = dict(id=row["id"], code=code, seen_number=2 if code == CODES[0] else 1)
            admin.call("doubts/raise", reason=LONGEST_REASON, **seen)


def read_doubted_screens(admin):
    assert len(timed(admin, "doubts/list")) == timed(admin, "doubts/list_size") == 25 * PHRASES
    assert timed(admin, "desk/review_count") == 24 * PHRASES
    assert sum(len(job["doubts"]) for job in timed(admin, "desk/mine")["jobs"]) == 24 * PHRASES
    assert timed(admin, "overview/of_languages")[2]["holding_up"] == 22 * PHRASES
    notices = timed(admin, "board/in_language", code=CODES[-1])["notices"]
    assert {notice["version"]["status"] for notice in notices} == {"source_changed"}


def close_doubts_in_every_way(admin, phrase):
    reason = LONGEST_REASON
    ids = [doubt["id"] for doubt in timed(admin, "doubts/of_phrase", id=phrase)]
    text = timed(admin, "workbench/open", id=phrase, code=CODES[1])["version"]["text"]
    check = dict(code=CODES[1], source=CODES[0], seen_number=2, change={"was": text, "now": text})
    timed(admin, "phrases/confirm", id=phrase, seen_number=2, doubt_ids=ids * 2000, note=reason)
    timed(admin, "translations/save", id=phrase, doubt_ids=ids * 2000, note=reason, **check)
    timed(admin, "doubts/withdraw", id=phrase, code=CODES[2], doubt_id=ids[2])
    timed(admin, "doubts/dismiss", id=phrase, code=CODES[3], doubt_id=ids[3], reason=reason)
    timed(admin, "doubts/clear", id=phrase, code=CODES[3], doubt_id=ids[3])
    again = timed(admin, "doubts/raise", id=phrase, code=CODES[0], seen_number=2, reason=reason)
    details = admin.call("phrases/get", id=phrase)["details"]
    change = {"was": details, "now": {**details, "text": text}}
    answered = [again] * 50_000
    timed(admin, "phrases/correct", id=phrase, change=change, note=reason, doubt_ids=answered)
    assert [doubt["id"] for doubt in admin.call("doubts/of_phrase", id=phrase)] == ids[4:]
    assert timed(admin, "doubts/replies") == []
    events = timed(admin, "history/of_phrase", id=phrase)
    assert len(events) == 30 + 26 + 5  # saves, doubts and closings


def put_back_longest(admin, phrase):
    first, other, last = "𞤀" * 2000, "𞤁" * 2000, CODES[-1]
    change = {"was": first, "now": other}
    seen = dict(source=CODES[0], seen_number=3)
    admin.call("translations/save", id=phrase, code=last, change=change, **seen)
    events = timed(admin, "history/of_phrase", id=phrase)
    offered = [event for event in events if event["may_put_back"]]
    assert [event["language"]["code"] for event in offered] == [CODES[0], CODES[0], last]

    ids = [doubt["id"] for doubt in admin.call("doubts/of_phrase", id=phrase)]
    common = dict(id=phrase, doubt_ids=ids * 2000, note=LONGEST_REASON)
    translation = dict(code=last, entry_id=offered[2]["id"], **common)
    timed(admin, "history/put_back", seen=first[1:], refusal="has been corrected", **translation)
    assert timed(admin, "history/put_back", seen=other, **translation) == "waiting"
    original = dict(code=CODES[0], entry_id=offered[1]["id"], **common)
    assert timed(admin, "history/put_back", seen=first, **original) == "current"

    versions = admin.call("phrases/get", id=phrase)["versions"]
    assert (versions[0]["text"], versions[0]["number"]) == ("!" + first[1:], 4)
    assert (versions[-1]["text"], len(versions[-1]["route"])) == (first, 24)


def run_every_step(admin):
    """Each goes on from what the one before it left."""
    longest = fill_center(admin)
    read_flagged_screens(admin, longest)
    check_on_time_and_late(admin, longest)
    take_down_and_post_again(admin, longest)
    ask_for_samples(admin, longest)
    doubt_every_version(admin)
    read_doubted_screens(admin)
    close_doubts_in_every_way(admin, longest)
    put_back_longest(admin, longest)


with new_server() as client:
    run_every_step(client)
