#!/usr/bin/env -S python3 -B
"""A word's platform is exactly as wide as it looks, in the pixels of a screenshot.

A page test can measure a slab's box, but can't see that it's faint or has a glow, or that a rival's
mark spills onto its line.
"""
import held_run
from chromium import Browser

# Gives how much the colour of each pixel in some rows differs between two pictures.
DIFFERENCES = """async (pictures, rows) => {
  const [first, second] = (await pictures)
    .map(pen => rows.map(y => pen.getImageData(0, y, pen.canvas.width, 1).data));
  return first.map((row, i) => Array.from({ length: row.length / 4 }, (_, x) =>
    Math.max(...[0, 1, 2].map(c => Math.abs(row[4 * x + c] - second[i][4 * x + c])))));
}"""

# These are out of 255.
LEAST_FOR_A_TARGET = 150
LEAST_FOR_A_LATER_LINE = 30
MOST_FOR_NO_PAINT = 2


def check_slabs(browser):
    bottom = browser.boxes(".screen")[0]["bottom"]
    targets = browser.boxes(".next rect, .read rect")
    slabs = [box for box in browser.boxes(".word rect, .read rect") if box["bottom"] < bottom]
    tops = sorted({slab["top"] for slab in slabs})
    assert targets and len(tops) >= 3

    pictures = held_run.without_and_with(browser, ".line, .read, .mark, .label")

    # One row runs above the letters, and one through them. An edge may fall within a pixel.
    for depth in [2, 16]:
        rows = browser.run(f"({DIFFERENCES})({pictures}, {[int(top) + depth for top in tops]})")
        for top, row in zip(tops, rows):
            line = [slab for slab in slabs if slab["top"] == top]
            least = LEAST_FOR_A_TARGET if line[0] in targets else LEAST_FOR_A_LATER_LINE
            for x, paint in enumerate(row):
                if all(x + 2 < slab["left"] or slab["right"] + 1 < x for slab in line):
                    assert paint <= MOST_FOR_NO_PAINT, f"there's paint off a slab, at {x}, {top}"
                elif depth == 2 and any(slab["left"] + 1 < x < slab["right"] - 2 for slab in line):
                    assert paint >= least, f"a slab is faint at {x}, {top}: {paint}"


def check_run(browser, query):
    held_run.go_live(browser, query)

    # The studio doesn't keep the game's time, so it may be redrawn between two screenshots.
    browser.run("document.querySelector('.studio').style.opacity = 0")
    check_slabs(browser)
    for count, word in [(1, held_run.WRONG_WORD), (2, held_run.RIGHT_WORD)]:
        held_run.aim_at(browser, word)
        held_run.roll_until_landed(browser, count)
        check_slabs(browser)


for query in ["", held_run.CHALLENGE]:
    with Browser() as browser:
        check_run(browser, query)
