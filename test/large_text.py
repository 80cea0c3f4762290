#!/usr/bin/env -S python3 -B
"""All of every receipt can be read, with the browser's text enlarged or the page zoomed."""
import sys

from chromium import Tab, drinks

# A paper's mask hides whatever is past its edge.
FIND_FAULTS = """() => {
  for (const details of document.querySelectorAll("details")) details.open = true
  const faults = []
  for (const paper of document.querySelectorAll(".receipt")) {
    const edge = paper.getBoundingClientRect()
    const texts = document.createTreeWalker(paper, NodeFilter.SHOW_TEXT)
    while (texts.nextNode()) {
      const text = texts.currentNode, range = new Range()
      range.selectNode(text)
      for (const line of range.getClientRects()) {
        if (line.left < edge.left || line.right > edge.right) faults.push(`"${text.data}" is cut off`)
      }
    }
  }
  return faults
}"""

LAST_POINTS = """() => [...document.querySelectorAll(".receipt:last-child > .items b:last-child")]
  .map(points => Number(points.innerText))"""

failures = []


def check(tab, name, sizes):
    for width, text_size in sizes:
        tab.resize(width, text_size)
        if faults := tab.call(FIND_FAULTS):
            failures.append(f"{name}, {width} wide with text of {text_size}: "
                            f"{len(faults)} faults, such as {faults[0]}")


with Tab() as tab:
    tab.resume(drinks("television, beach"))
    assert tab.call(LAST_POINTS) == [6, 12, 4, 2, 3, 3, 3, 3, 3, 39]
    check(tab, "NEWSPAPER", [(390, 32), (320, 32), (195, 16)])

    tab.resume(drinks("ferris wheel, love letter, fire engine, photograph, television",
                      ["fairground", "storytelling", "purple", "mysterious"]))
    assert tab.call(LAST_POINTS) == [12, 4, 2, 12, 3, 1, 1, 35]
    check(tab, "long tags and long words", [(360, 24)])

sys.exit("\n".join(failures) or None)
