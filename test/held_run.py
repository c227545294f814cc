"""A run whose time passes only when it's told to, so that two screenshots can be compared."""
import time

HELD_CLOCK = """{
  const request = requestAnimationFrame;
  let now = 0;
  window.isHeld = () => true;
  window.requestAnimationFrame = then => request(() => then(now += isHeld() ? 0 : 16));
}"""

# Gives a canvas's pen, from which a screenshot's pixels can be read.
READ_PICTURE = """async picture => {
  const bytes = Uint8Array.from(atob(picture), letter => letter.charCodeAt(0));
  const bitmap = await createImageBitmap(new Blob([bytes]));
  const pen = new OffscreenCanvas(bitmap.width, bitmap.height).getContext("2d");
  pen.drawImage(bitmap, 0, 0);
  return pen;
}"""

WRONG_WORD = ".next .word:not(.suggested)"
RIGHT_WORD = ".next .suggested"

# The rival stumbles on the first line, and gets no further than the fourth.
CHALLENGE = "?bulletin=33-330359800-indoors-tiny-nasa-soggy"


def go_live(browser, query):
    browser.open(query, first=HELD_CLOCK)
    if query:
        browser.wait_until("document.querySelector('.sheet')")
    browser.click("button.primary")
    time.sleep(0.5)


def aim_at(browser, word):
    browser.click(word)
    browser.wait_until("document.querySelector('.aim')")


def roll_until(browser, condition):
    browser.run(f"isHeld = () => {condition}")
    browser.wait_until("isHeld()")
    browser.run("isHeld = () => true")
    time.sleep(0.2)


def roll_until_landed(browser, count):
    """The aim's mark may outlast the landing by a frame, so this waits for that to go too."""
    has_landed = f"document.querySelectorAll('.read').length == {count}"
    roll_until(browser, f"{has_landed} && !document.querySelector('.aim')")


def without_and_with(browser, selector):
    """JavaScript for the pens of two screenshots. Whatever matches is hidden in the first."""
    pictures = []
    for visibility in ["hidden", ""]:
        browser.run(f"""document.querySelectorAll("{selector}")
            .forEach(element => element.style.visibility = "{visibility}")""")
        pictures.append(browser.call("Page.captureScreenshot")["data"])
    return f"Promise.all({pictures}.map({READ_PICTURE}))"
