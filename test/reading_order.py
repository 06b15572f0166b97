#!/usr/bin/env python3
"""Measures where Chromium draws each character of a wording, since its text says nothing of that.

A *reading* is one place on the screen that has a whole wording. It has each line's visible
characters, from left to right.
"""
import random
import re
import unicodedata

from browser import new_tab
from server import new_server, wait_until

# This looks through all the page's text, so it doesn't depend on how a wording is marked up. A text
# box can't be measured, so copies of its lines, with its direction, stand in for it.
MEASURE = r"""wording => {
  const isInk = c => !/[\s\p{Cf}]/u.test(c)
  const lines = wording.split("\n").map(line => [...line].filter(isInk).join("")).filter(Boolean)
  const within = document.querySelector("dialog[open]") ?? document.body
  if (!within) return []

  // A line is measured across, so it mustn't wrap or be cut short.
  const uncut = new CSSStyleSheet()
  uncut.replaceSync("* { text-wrap-mode: nowrap !important; text-overflow: clip !important }")
  document.adoptedStyleSheets = [uncut]

  const copies = [...within.querySelectorAll("textarea")].flatMap(box => {
    const { direction, unicodeBidi } = getComputedStyle(box)
    return box.value.split("\n").map(line => {
      const copy = within.appendChild(document.createElement("div"))
      Object.assign(copy.style, { direction, unicodeBidi })
      copy.textContent = line
      return copy
    })
  })

  const ink = [], walker = document.createTreeWalker(within, NodeFilter.SHOW_TEXT)
  for (let node; node = walker.nextNode();) {
    if (!node.parentElement.checkVisibility()) continue
    node.data.split("").forEach((c, at) => { if (isInk(c)) ink.push({ c, node, at }) })
  }

  const middle = ({ node, at }) => {
    const range = new Range()
    range.setStart(node, at)
    range.setEnd(node, at + 1)
    const { left, right } = range.getBoundingClientRect()
    return (left + right) / 2
  }

  const text = ink.map(it => it.c).join(""), sought = lines.join(""), readings = []
  for (let at = 0; (at = text.indexOf(sought, at)) >= 0;) {
    const is_box = copies.includes(ink[at].node.parentElement)
    const drawn = lines.map(line => ink.slice(at, at += line.length))
    for (const line of drawn) line.sort((a, b) => middle(a) - middle(b))
    readings.push({ is_box, lines: drawn.map(line => line.map(it => it.c).join("")) })
  }

  copies.forEach(it => it.remove())
  return readings
}"""

LANGUAGES = {"ar": "Arabic", "en": "English", "fr": "French"}
BOOKING = "للحجز اتصل بنا\n020 7946 0958\n+1 555 0100\nWiFi مجاني في القاعة"


def readings(tab, wording, is_box=False):
    def find():
        return [it["lines"] for it in tab.run(MEASURE, wording) if it["is_box"] == is_box]

    return wait_until(find, f"{wording!r} to be shown")


def add_phrase(admin, code, text):
    details = {"title": "Notice", "topic": "general", "text": text}
    return admin.call("phrases/add", details=details, code=code)


def version(admin, phrase, code):
    versions = admin.call("phrases/get", id=phrase)["versions"]
    return next((it for it in versions if it["language"]["code"] == code), {})


def translate(admin, phrase, code, source, text):
    change = {"was": version(admin, phrase, code).get("text"), "now": text}
    seen = dict(source=source, seen_number=version(admin, phrase, source)["number"])
    admin.call("translations/save", id=phrase, code=code, change=change, **seen)


def correct(admin, phrase, text):
    details = admin.call("phrases/get", id=phrase)["details"]
    change = {"was": details, "now": {**details, "text": text}}
    admin.call("phrases/correct", id=phrase, change=change, note="")


def places_with_change(admin, tab, code, before, after):
    """Corrects an original that's been put into French, and opens each place that marks that."""
    phrase = add_phrase(admin, code, before)
    translate(admin, phrase, "fr", code, "Bonjour")
    tab.visit(f"/phrases/{phrase}")
    tab.click("Correct the original")
    tab.type("Wording", "Mine")
    correct(admin, phrase, after)
    tab.click("Save")
    tab.wait_for("Keep mine")
    yield "a save that's stopped"
    for address in ["/desk", f"/phrases/{phrase}/into/fr"]:
        tab.visit(address)
        yield address
    tab.visit(f"/phrases/{phrase}")
    tab.click("History")
    yield "the history"
    tab.click(f"Put this back: Admin wrote the {LANGUAGES[code]}. Wording 1 of the original")
    yield "Put this back"


# ## Phone numbers, times and addresses in Arabic


def expect_booking(tab, place):
    for lines in readings(tab, BOOKING):
        assert lines[1:3] == ["02079460958", "+15550100"], (place, lines)
        assert lines[3].endswith("WiFi"), (place, lines)


def expect_booking_in_form(tab, place):
    [lines] = readings(tab, BOOKING, is_box=True)
    assert lines[1:3] == ["02079460958", "+15550100"], (place, lines)
    expect_booking(tab, place)


def check_phone_numbers_in_original(admin, tab):
    phrase = add_phrase(admin, "ar", BOOKING)
    for address in ["/?language=ar", f"/phrases/{phrase}/into/fr", f"/phrases/{phrase}"]:
        tab.visit(address)
        expect_booking(tab, address)
    tab.click("Correct the original")
    expect_booking_in_form(tab, "Correct the original")

    tab.visit("/overview")
    tab.click("Write a phrase")
    tab.type("Title", "Booking")
    tab.type("Wording", BOOKING)
    tab.choose("Written in", "ar")
    expect_booking_in_form(tab, "New phrase")
    tab.click("Post it")
    tab.wait_for("History")
    posted = admin.call("overview/of_phrases")["rows"][-1]
    assert (posted["title"], posted["original"], posted["text"]) == ("Booking", "ar", BOOKING)


def check_phone_numbers_in_translation(admin, tab):
    phrase = add_phrase(admin, "en", "Call us to book")
    tab.visit(f"/phrases/{phrase}/into/ar")
    tab.type("Your Arabic", BOOKING)
    expect_booking_in_form(tab, "the workbench")
    tab.click("Save translation")
    tab.wait_for("History")
    assert version(admin, phrase, "ar")["text"] == BOOKING
    tab.visit("/?language=ar")
    expect_booking(tab, "the board")

    corrected = BOOKING.replace("0958", "0959")
    translate(admin, phrase, "ar", "en", corrected)
    tab.visit(f"/phrases/{phrase}")
    tab.click("History")
    expect_booking(tab, "the history")
    assert {lines[1] for lines in readings(tab, corrected)} == {"02079460959"}


def check_marked_figures(admin, tab, *figures):
    before, after = [f"نفتح الساعة {it}" for it in figures]
    for place in places_with_change(admin, tab, "ar", before, after):
        for wording, figure in zip([before, after], figures):
            for [line] in readings(tab, wording):
                assert line.startswith(figure), (place, line)


# ## Any wording, wherever it's shown

WORDS = ["نفتح", "يوم", "שלום", "WiFi", "open", "info@center.org"]
FIGURES = [
    *["020 7946", "+1 555", "9:15", "1/4", "(3)", "50%", "9 - 12", "!", "،", "؟"],
    *["٠٢٠ ٧٩٤٦", "۱۲ ۳۴"],  # Arabic and Persian digits
    *["7\u200f 8", "\u202b4 5\u202c", "\u20671 2\u2069"],  # as pasted, with direction marks
]


def draw_line(rng):
    return " ".join(rng.choices(rng.choice([FIGURES, FIGURES + WORDS * 2]), k=rng.randint(1, 3)))


def draw_wording(rng):
    return "\n".join(draw_line(rng) for _ in range(10))


def draw_correction(rng, wording):
    """Changes digits, replaces or drops words, and joins and splits lines."""
    parts = re.split(r"(\w+|\s)", wording)
    for at in rng.sample(range(1, len(parts), 2), 6):
        choices = ["\n", " "] if parts[at].isspace() else ["", "12", "٣", *WORDS]
        parts[at] = rng.choice(choices)
    return "".join(parts).strip()


def right_reading(tab, code, wording):
    """A line with no letters reads as it was typed, and any other as plain text of that language."""
    show = """(line, dir) => {
      document.body.replaceChildren(Object.assign(document.createElement("p"), { dir }))
      document.body.firstChild.textContent = line
    }"""
    tab.send("Page.navigate", url="about:blank")
    lines = []
    for line in wording.split("\n"):
        if any(c.isalpha() for c in line):
            tab.run(show, line, "rtl" if code == "ar" else "ltr")
            lines += readings(tab, line)[0]
        else:
            lines.append("".join(c for c in line if unicodedata.category(c) not in ("Zs", "Cf")))
    return [line for line in lines if line]


def expect_reading(tab, wording, right, place):
    for lines in readings(tab, wording):
        assert lines == right, (place, [pair for pair in zip(lines, right) if pair[0] != pair[1]])


def expect_reading_in_form(tab, wording, right, place):
    """Only the box may differ, and only if the form also shows the right order outside it."""
    def find():
        found = tab.run(MEASURE, wording)
        return found if any(it["lines"] == right for it in found) else None

    found = wait_until(find, f"{place} to show the order that visitors get")
    assert all(it["is_box"] or it["lines"] == right for it in found), (place, found)


def check_whole_wording(admin, tab, code, wording):
    right = right_reading(tab, code, wording)
    phrase = add_phrase(admin, "fr", "Bonjour")
    tab.visit(f"/phrases/{phrase}/into/{code}")
    tab.type(f"Your {LANGUAGES[code]}", wording)
    expect_reading_in_form(tab, wording, right, "a translation's form")
    tab.click("Cancel")

    tab.visit("/overview")
    tab.click("Write a phrase")
    tab.choose("Written in", code)
    tab.type("Title", "Drawn")
    tab.type("Wording", wording)
    expect_reading_in_form(tab, wording, right, "New phrase")
    tab.click("Post it")
    tab.click("Correct the original")
    expect_reading_in_form(tab, wording, right, "Correct the original")
    tab.click("Cancel")
    tab.click(f"Raise a doubt about the {LANGUAGES[code]}")
    tab.type("Your reason", "Why?")
    expect_reading(tab, wording, right, "Raise a doubt")
    tab.click("Raise it")
    tab.click("History")
    expect_reading(tab, wording, right, "the history")

    phrase = admin.call("overview/of_phrases")["rows"][-1]["id"]
    boards = [f"/?language={code}", "/?language=fr"]
    for address in [*boards, "/desk", "/doubts", "/overview", f"/phrases/{phrase}/into/fr"]:
        tab.visit(address)
        expect_reading(tab, wording, right, address)


def check_marked_wordings(admin, tab, code, *wordings):
    rights = [right_reading(tab, code, wording) for wording in wordings]
    for place in places_with_change(admin, tab, code, *wordings):
        for wording, right in zip(wordings, rights):
            expect_reading(tab, wording, right, place)


def check_everything(admin, tab):
    for code, name in LANGUAGES.items():
        language = {"code": code, "name": name, "own_name": name, "is_right_to_left": code == "ar"}
        admin.call("languages/add", language=language)
        admin.call("people/assign", id=admin.call("account/me")["id"], code=code)
    check_phone_numbers_in_original(admin, tab)
    check_marked_figures(admin, tab, "9:15", "10:15")
    check_marked_figures(admin, tab, "1/2", "1/4")
    check_marked_figures(admin, tab, "info@center.org", "help@center.org")
    check_phone_numbers_in_translation(admin, tab)
    rng = random.Random(1)
    for code in ["ar", "en"] * 3:
        check_whole_wording(admin, tab, code, draw_wording(rng))
    for code in ["ar", "ar", "en"] * 3:
        wording = draw_wording(rng)
        check_marked_wordings(admin, tab, code, wording, draw_correction(rng, wording))


with new_server() as client, new_tab(client) as its_tab:
    check_everything(client, its_tab)
