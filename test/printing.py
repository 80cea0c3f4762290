#!/usr/bin/env -S python3 -B
"""Everything prints in the screen's order, whole, and with nothing over anything else.

Stet's test tabs don't split a page into sheets. So this gives each part of the page a background
of its own, prints it, and looks in the PDF for where that color went.
"""
import re
import sys
import zlib

from chromium import Tab
from evenings import THREE_COURSES, WHOLE_MENU, dinner, drinks

PAPERS = {"A4": (8.27, 11.69), "Letter": (8.5, 11)}

# None of these styles moves anything. A drawing's `shape` is its height over its width.
PAINT_PARTS = """() => [...document.querySelectorAll(`
  .restaurant > header, .scene, .reaction, .menu-card, .guess-card, .scoreboard:has(+ .row),
  .dinner-bill, #turn .row, svg[id^=napkin], .trails > *, #bill > :is(h2, h3, p), .keepsake button,
  .receipt
`)].map((part, at) => {
  part.style.cssText = `background: rgb(1 2 ${at}); border-radius: 0; box-shadow: none; mask: none`
  const drawing = part.viewBox?.baseVal
  return {
    name: part.id || part.classList[0] || part.localName,
    shape: drawing ? drawing.height / drawing.width : null,
  }
})"""


def sheets(pdf):
    """Each sheet's drawing commands, as lists of words."""
    heads = re.finditer(rb"\n(\d+) 0 obj\n<</Filter /FlateDecode\n/Length (\d+)>> stream\n", pdf)
    streams = {head[1]: pdf[head.end():head.end() + int(head[2])] for head in heads}
    for number in re.findall(rb"/Contents (\d+) 0 R", pdf):
        yield [line.split() for line in zlib.decompress(streams[number]).splitlines()]


def painted(commands):
    """Each part that's on the sheet, as its number, top, bottom and width, in points."""
    scale, offset, clip, part = 1, 0, (-1e9, 1e9), None
    saved = []
    for *values, command in filter(None, commands):
        if command == b"q":
            saved.append((scale, offset, clip, part))
        elif command == b"Q":
            scale, offset, clip, part = saved.pop()
        elif command == b"cm":
            scale, offset = scale * float(values[3]), offset + scale * float(values[5])
        elif command == b"rg":
            red, green, blue = (round(float(value) * 255) for value in values[-3:])
            part = blue if (red, green) == (1, 2) else None
        elif command == b"re":
            _, y, width, height = map(float, values)
            top, bottom = sorted(-(offset + scale * edge) for edge in (y, y + height))
            box = (max(top, clip[0]), min(bottom, clip[1]))
        elif command == b"W*":
            clip = box
        elif command == b"f" and part is not None and box[0] < box[1]:
            yield part, *box, abs(scale) * width


def faults(parts, pdf):
    pieces = [[] for _ in parts]
    for sheet, commands in enumerate(sheets(pdf), 1):
        for at, top, bottom, width in painted(commands):
            pieces[at].append(dict(sheet=sheet, top=top, bottom=bottom, width=width))

    last_name, last = None, None
    for part, own in zip(parts, pieces):
        if not own:
            yield f"{part['name']} isn't printed"
            continue
        if last and (own[0]["sheet"], own[0]["top"] + 1) < (last["sheet"], last["bottom"]):
            yield f"{part['name']} begins on sheet {own[0]['sheet']}, before {last_name} has ended"
        height = sum(piece["bottom"] - piece["top"] for piece in own)
        if part["shape"] and height < 0.995 * part["shape"] * own[0]["width"]:
            yield f"some of {part['name']} is lost"
        last_name, last = part["name"], own[-1]


failures = []


def check(tab, name, saved):
    tab.resume(saved)
    parts = tab.call(PAINT_PARTS)
    for paper, inches in PAPERS.items():
        failures.extend(f"{name}, on {paper}: {fault}" for fault in faults(parts, tab.print(inches)))
    return [part["name"] for part in parts]


FOURTEEN = "beach, honey, lion, sun, trumpet, crown, dog, cat, horse, cow, pig, sheep, moon, owl"

with Tab() as tab:
    for said in ["beach, honey, lion, sun, trumpet, bell", FOURTEEN]:
        count = said.count(",") + 1
        names = check(tab, f"{count} rounds", drinks(said))
        assert "napkin" in names and "trail" in names and names.count("receipt") == count

    # Each length of evening puts the ends of the sheets somewhere else.
    for count in [1, 9, 15, 16, 33]:
        said = ", ".join(WHOLE_MENU.split(", ")[:count])
        check(tab, f"{count} rounds", drinks(said))

    check(tab, "the whole menu", drinks(WHOLE_MENU))
    for count in [2, 11]:
        bill = dinner(", ".join(THREE_COURSES.split(", ")[:count]))
        check(tab, f"dinner's bill after {count}", bill)
        for stage in ["napkin", "guessing"] + (["talking"] if count < 11 else []):
            earlier = dict(bill, stage=stage, is_over=False, guess=[])
            check(tab, f"dinner, {stage} after {count}", earlier)

sys.exit("\n".join(failures) or None)
