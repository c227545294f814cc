#!/usr/bin/env -S python3 -B
"""Every word on the screen stands out from what's behind it, and so do the cursor and the marks.

Each is compared, pixel by pixel, with a screenshot from which it's hidden.
"""
import json
import held_run
from chromium import Browser

# This is WCAG's least ratio for large text and for graphics.
LEAST_CONTRAST = 3

# This much of a box has to have that contrast. A letter's box is mostly empty.
LEAST_OF_A_LETTER = 0.03
LEAST_OF_THE_CURSOR = 0.6
LEAST_OF_A_MARK = 0.1

WORDS = ".screen text, .hint > *"

# Each of these has to be on the screen at some point, or the check would pass without it.
KINDS = [
    ".next .suggested text",
    ".next .word:not(.suggested) text",
    ".line:not(.next) text",
    ".read.underfoot.stumble text",
    ".read.underfoot:not(.stumble) text",
    ".read:not(.underfoot).stumble text",
    ".read:not(.underfoot):not(.stumble) text",
    ".passed text",
    ".label",
    ".rival.stumble .mark",
    ".rival:not(.stumble) .mark",
    ".cursor.airborne",
    ".cursor:not(.airborne)",
]

# An award is meant to fade, so it's judged as it starts. All else is judged as it ends up.
SETTLE = """document.querySelector(".screen").getAnimations({ subtree: true }).forEach(animation =>
  animation.effect.target.matches(".award") ? animation.cancel() : animation.finish())"""

# Gives each match, with a box for each of its letters. It leaves out those that are partly above
# or below the screen, but not one that has no box at all.
THINGS = r"""(selector, kinds) => {
  const screen = document.querySelector(".screen").getBoundingClientRect();
  const lettersOf = text => [...text.data.matchAll(/\w/g)].map(({ index }) => {
    const range = new Range();
    range.setStart(text, index);
    range.setEnd(text, index + 1);
    return range;
  });
  return [...document.querySelectorAll(selector)].filter(element => {
    const { top, bottom, height } = element.getBoundingClientRect();
    return !height || !element.closest("svg") || screen.top <= top && bottom <= screen.bottom;
  }).map(element => ({
    name: element.textContent || selector,
    kinds: kinds.filter(kind => element.matches(kind)),
    boxes: (element.textContent ? [...element.childNodes].flatMap(lettersOf) : [element])
      .map(part => part.getBoundingClientRect().toJSON()),
  }));
}"""

# Gives, for each thing, the least share of any of its boxes in which the two pictures contrast.
SHARES = """async (pictures, things, least) => {
  const pens = await pictures;
  const linear = byte => byte <= 10 ? byte / 255 / 12.92 : ((byte / 255 + 0.055) / 1.055) ** 2.4;
  const luminance = ([r, g, b]) => 0.2126 * linear(r) + 0.7152 * linear(g) + 0.0722 * linear(b);
  const share = ({ x, y, width, height }) => {
    if (width < 1 || height < 1) return 0;
    const pixels = pens.map(pen => pen.getImageData(x, y, width, height).data);
    let count = 0;
    for (let at = 0; at < pixels[0].length; at += 4) {
      const [a, b] = pixels.map(data => luminance(data.subarray(at, at + 3)) + 0.05);
      if (Math.max(a / b, b / a) >= least) count += 1;
    }
    return count / (pixels[0].length / 4);
  };
  return things.map(thing => Math.min(...thing.boxes.map(share)));
}"""


def check_screen(browser):
    """Gives the kinds that it saw."""
    browser.run(SETTLE)
    seen = set()
    for selector, least in [
        (WORDS, LEAST_OF_A_LETTER), (".cursor", LEAST_OF_THE_CURSOR), (".mark", LEAST_OF_A_MARK)
    ]:
        things = browser.run(f"({THINGS})('{selector}', {KINDS})")
        pictures = held_run.without_and_with(browser, selector)
        shares = browser.run(f"({SHARES})({pictures}, {json.dumps(things)}, {LEAST_CONTRAST})")
        for thing, share in zip(things, shares):
            assert share >= least, f"{thing['name']} doesn't stand out: {thing['kinds']}"
            seen.update(thing["kinds"])
    return seen


def check_run(browser, query):
    held_run.go_live(browser, query)
    seen = check_screen(browser)

    # It's seen in the air before it has a word to pass in front of.
    held_run.aim_at(browser, held_run.WRONG_WORD)
    held_run.roll_until(browser, "document.querySelector('.airborne')")
    seen |= check_screen(browser)
    held_run.roll_until_landed(browser, 1)
    seen |= check_screen(browser)

    # The second word that fits leaves the first one behind, without its slab.
    for count in [2, 3]:
        held_run.aim_at(browser, held_run.RIGHT_WORD)
        held_run.roll_until_landed(browser, count)
        seen |= check_screen(browser)

    return seen


seen = set()
for query in ["", held_run.CHALLENGE]:
    with Browser() as browser:
        seen |= check_run(browser, query)

assert seen == set(KINDS), f"these were never on the screen: {set(KINDS) - seen}"
