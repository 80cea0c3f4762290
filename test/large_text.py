#!/usr/bin/env -S python3 -B
"""All of every receipt can be read, with the browser's text enlarged or the page zoomed."""
import sys

from chromium import Tab
from evenings import LONG_TAGS, THREE_COURSES, WHOLE_MENU, dinner, drinks

# A paper's mask hides whatever is past its edge. Tilted lines' boxes overlap a little, so one
# covers another only if it reaches that one's middle.
FIND_FAULTS = """() => {
  for (const details of document.querySelectorAll("details")) details.open = true
  const faults = []
  for (const paper of document.querySelectorAll(".receipt, .dinner-bill")) {
    const edge = paper.getBoundingClientRect(), written = []
    if (edge.left < 0 || edge.right > document.documentElement.clientWidth) {
      faults.push("a paper is partly off the page")
    }
    const texts = document.createTreeWalker(paper, NodeFilter.SHOW_TEXT)
    while (texts.nextNode()) {
      const text = texts.currentNode.data, range = new Range()
      range.selectNode(texts.currentNode)
      const lines = [...range.getClientRects()].filter(line => line.width > 0)
      if (lines.length > 1 && /^.?[0-9]+$/.test(text)) faults.push(`"${text}" is split in two`)
      for (const line of lines) {
        if (line.left < edge.left || line.right > edge.right || line.bottom > edge.bottom) {
          faults.push(`"${text}" is cut off`)
        }
        const middle = (line.top + line.bottom) / 2
        if (written.some(other => other.top < middle && middle < other.bottom
            && other.left + 1 < line.right && line.left + 1 < other.right)) {
          faults.push(`"${text}" is over other writing`)
        }
      }
      written.push(...lines)
    }
  }
  return faults
}"""

# The widths of phones, and those on either side of a change of layout, which come at so many ems.
SIZES = [(195, 16), (240, 16)] + [
    (width, text_size)
    for text_size in [16, 24, 32]
    for width in [320, 360, 390, 1280]
    + [ems * text_size - less for ems in [19, 30, 54] for less in [0, 1]]
]

LAST_POINTS = """() => [...document.querySelectorAll(".receipt:last-child > .items b:last-child")]
  .map(points => Number(points.innerText))"""

failures = []


def check(tab, name, sizes):
    for width, text_size in sizes:
        tab.resize(width, text_size)
        if faults := tab.call(FIND_FAULTS):
            failures.append(f"{name}, {width} wide with text of {text_size}: "
                            f"{len(faults)} faults, such as {faults[0]}")


with Tab() as tab:
    tab.resume(drinks("television, beach"))
    assert tab.call(LAST_POINTS) == [6, 12, 4, 2, 3, 3, 3, 3, 3, 39]
    check(tab, "NEWSPAPER", [(390, 32), (320, 32), (195, 16)])

    tab.resume(drinks("ferris wheel, love letter, fire engine, photograph, television", LONG_TAGS))
    assert tab.call(LAST_POINTS) == [12, 4, 2, 12, 3, 1, 1, 35]
    check(tab, "long tags and long words", [(360, 24)])

    for name, saved in [
        ("the whole menu", drinks(WHOLE_MENU)),
        ("dinner", dinner(THREE_COURSES)),
        ("dinner with long tags", dinner("ferris wheel, watermelon, photograph", LONG_TAGS)),
    ]:
        tab.resume(saved)
        check(tab, name, SIZES)

sys.exit("\n".join(failures) or None)
