// The notices of a copy, a damaged link and a failed save, and what they leave clear.
import test_tabs { BrowserTab, css, open_tab, wait }
import ./helpers { damage_notice, in_small_windows, lies_within }
import ./rules/helpers as rule_helpers { cactus_link }

with test_tabs

fn expect_clear_confirmation(tab: BrowserTab, button: Str, notice: Str) {
  tab.click(button)
  expect tab.texts(css(".confirmation[role=status]")) == [notice] and tab.is_visible(notice)
  expect lies_within(tab, ".confirmation p", ".prompter")
  box = tab.bounding_box(css(".confirmation p"))
  expect not tab.bounding_boxes(css("button")).any(other => other.overlaps(box))
}

test "a copy is confirmed without covering or moving a button, and I can go live again at once" {
  set_time_limit(3m)
  (width, height) = each((390, 700), (1280, 800))
  (button, notice) = each(("Copy link", "Link copied"), ("Copy text", "Transcript copied"))
  tab = helpers.start()
  tab.resize(width, height)
  _ = helpers.land_on(tab, [:verb])
  helpers.finish(tab)
  wait(1s)
  buttons = tab.bounding_boxes(css("button"))
  expect_clear_confirmation(tab, button, notice)
  expect tab.bounding_boxes(css("button")) == buttons
  again = tab.bounding_box("Go live again")
  expect lies_within(tab, ".next-run", ".prompter") and again.y + again.height <= F64(height)

  tab.click("Go live again")
  expect tab.is_visible("LIVE") and not tab.is_visible(notice)
}

test "in no small window does a copy's confirmation cover a button" {
  set_time_limit(4m)
  tab = open_tab("/?bulletin={cactus_link}")
  in_small_windows(tab, _ => expect_clear_confirmation(tab, "Copy text", "Transcript copied"))
}

// A notice is whatever a screen reader is told of, whoever draws it.
const notices = "[aria-live] > *, [role=alert], [role=status] > *"
const other_buttons = "button:not(:is({notices}) *)"

test "the notice of a damaged link leaves Go live clear, and goes as the run starts" {
  set_time_limit(2m)
  (width, height) = each((375, 548), (320, 480), (667, 320), (390, 664), (1280, 800))
  tab = test_tabs.open_blank_tab()
  if each(true, false) { tab.add_touch_screen() }
  tab.resize(width, height)
  tab.visit("/?bulletin=5-x")
  wait(500ms)
  notice = tab.bounding_box(css(notices, showing: damage_notice))
  expect not tab.bounding_boxes(css(other_buttons)).any(button => button.overlaps(notice))

  tab.click("Go live")
  expect tab.is_visible("LIVE") and not tab.is_visible(damage_notice)
}

test "every window opens with the whole notice of a damaged link in view, and Go live too" {
  set_time_limit(4m)
  tab = test_tabs.open_blank_tab()
  if each(true, false) { tab.add_touch_screen() }
  tab.visit("/?bulletin=5-x")
  expect tab.texts(css("#damage[role=alert]")) == [damage_notice]
  expect tab.attribute("Go live", "aria-describedby") == "damage"
  in_small_windows(tab, height => {
    // A reload would go back to where the page was scrolled to.
    tab.visit("/?bulletin={height}-x")
    expect lies_within(tab, ".pitch", ".prompter") and lies_within(tab, ".controls", ".prompter")
    for box in [tab.bounding_box(css(".damage")), tab.bounding_box("Go live")] {
      expect box.y >= 0.0 and box.y + box.height <= F64(height)
    }
  })
}

fn expect_clear_notices(tab: BrowserTab) {
  var kept_clear = tab.bounding_boxes(css(other_buttons))
  if tab.is_visible("LIVE") { kept_clear.push(tab.bounding_box(css(".screen"))) }
  for notice in tab.bounding_boxes(css(notices)) {
    expect not kept_clear.any(box => box.overlaps(notice))
  }
}

type Trouble = damaged_link | unsaved_before_run | unsaved_in_run | unsaved_after_run

test "in no window does a notice cover a button, or the words of a run" {
  set_time_limit(4m)
  trouble = each(Trouble.all)
  tab = test_tabs.open_blank_tab()
  if each(true, false) { tab.add_touch_screen() }
  tab.visit(match trouble {
    :damaged_link => "/?bulletin=5-x"
    :unsaved_before_run | :unsaved_in_run => "/"
    :unsaved_after_run => "/?bulletin={cactus_link}"
  })

  if trouble == :unsaved_in_run { helpers.press(tab, "Go live") }
  if trouble != :damaged_link {
    tab.set_storage_full(true)
    tab.press("m")
  }

  wait(500ms)
  expect_clear_notices(tab)
  in_small_windows(tab, _ => expect_clear_notices(tab))
  expect tab.is_visible("LIVE") == (trouble == :unsaved_in_run)
}

test "a record that can't be saved is reported in the studio, until that's dismissed" {
  set_time_limit(2m)
  tab = helpers.start()
  tab.resize(320, 454)
  tab.set_storage_full(true)
  _ = helpers.land_on(tab, [:noun, :adjective])
  helpers.finish(tab)
  expect tab.has_text(css(notices), "couldn't be saved") and lies_within(tab, notices, ".studio")
  expect_clear_notices(tab)
  tab.click("Dismiss")
  expect tab.count(css(notices)) == 0
}

test "a very short window scrolls to the notice of a failed save" {
  tab = helpers.start()
  tab.resize(320, 256)
  tab.scroll_by(css(".screen"), 0.0, 5000.0)
  expect test_tabs.becomes_true(2s, () => tab.bounding_box(css(".studio")).y < -20.0)
  tab.set_storage_full(true)
  tab.press("m")
  wait(500ms)

  // A page scrolls by whole pixels.
  notice = tab.bounding_box(css(notices))
  expect notice.y > -1.0 and notice.y + notice.height <= 256.0
}
