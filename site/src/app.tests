import test_tabs { BrowserTab, css, open_tab, wait }
import ./helpers { damage_notice, lies_within }
import ./rules/helpers as rule_helpers { cactus_link, link_of_size }

with test_tabs

test "the studio, the prompter and each card fit the window, with no scrolling" {
  set_time_limit(2m)
  (width, height) = each((1920, 1080), (1280, 650), (820, 1180), (360, 640), (844, 390))
  tab = open_tab("/")
  tab.resize(width, height)
  expect tab.bounding_box(css(".page")).height == F64(height)
  expect not tab.overflows_horizontally(css("html"))
  expect lies_within(tab, ".studio", ".page") and lies_within(tab, ".prompter", ".page")
  expect tab.bounding_box(css(".studio")).height > 150.0
  expect lies_within(tab, ".controls", ".prompter")

  tab.visit("/?bulletin={"suspicious-weatherman-hypnotises-hollywood-whenever-".repeat(20)}my")
  expect lies_within(tab, ".sheet footer", ".prompter")
  expect not tab.overflows_horizontally(css(".sheet footer"))
  expect lies_within(tab, ".headline", ".lower-third")
}

test "a small phone shows the transcript, and the whole of each button" {
  tab = open_tab("/?bulletin=pig-weds-nasa-again")
  tab.store(:local, "best audience", "691300")
  tab.resize(320, 454)
  expect lies_within(tab, ".stories p", ".stories")
  expect not tab.overflows_horizontally(css(".sheet"))
}

// A phone's browser takes some of its screen, and a zoom of 400% leaves a laptop 320 by 256. The
// check is given the window's height.
fn in_small_windows(tab: BrowserTab, check: fn(Int)) {
  for width in [320, 375, 480, 568, 844] {
    for height in [256, 330, 454, 548, 700] {
      tab.resize(width, height)
      for part in ["html", "main > header", ".gauges"] {
        expect not tab.overflows_horizontally(css(part))
      }

      expect lies_within(tab, ".prompter", ".page") and lies_within(tab, ".headline", ".studio")
      check(height)
    }
  }
}

test "no small window cuts off the title card, the game or its figures" {
  set_time_limit(4m)
  tab = open_tab("/")
  in_small_windows(tab, _ => {
    expect lies_within(tab, ".pitch", ".prompter") and lies_within(tab, ".controls", ".prompter")
  })

  tab.set_frame_rate(10)
  tab.click("Go live")
  wait(400ms)
  while tab.texts(css(".gauges dd"))[0].size < "10,000".size { _ = helpers.tell_story(tab) }
  in_small_windows(tab, _ => { expect lies_within(tab, ".screen", ".prompter") })
}

test "no small window cuts off the transcript or its buttons" {
  set_time_limit(4m)
  tab = open_tab("/?bulletin={"suspicious-weatherman-hypnotises-hollywood-whenever-".repeat(60)}my")
  tab.store(:local, "best audience", "691300")
  in_small_windows(tab, _ => {
    expect tab.bounding_box(css(".stories")).height >= 50.0
    expect lies_within(tab, ".sheet footer", ".prompter")
    expect not tab.overflows_horizontally(css(".sheet footer"))
  })
}

fn expect_whole_sheet(tab: BrowserTab) {
  expect tab.bounding_box(css(".stories")).height >= 50.0
  for part in [".sheet header", ".sheet footer", ".next-run .primary"] {
    expect lies_within(tab, part, ".prompter") and not tab.overflows_horizontally(css(part))
  }
}

// The rival has over a million viewers, which is about as many as a perfect player wins.
test "no small window cuts off a challenge, its figures or its result" {
  set_time_limit(6m)
  tab = open_tab("/?bulletin={link_of_size(500)}")
  tab.store(:local, "best audience", "691300")
  expect helpers.figures(tab)[0].size == "1,000,000".size
  in_small_windows(tab, _ => expect_whole_sheet(tab))

  helpers.press(tab, css("button.primary"))
  in_small_windows(tab, height => {
    expect lies_within(tab, ".screen", ".prompter") and lies_within(tab, ".lead dd", ".gauges")

    // The figures and the whole screen can be in view at once.
    (screen, lead) = (tab.bounding_box(css(".screen")), tab.bounding_box(css(".lead")))
    expect max(screen.y + screen.height, lead.y + lead.height) - min(screen.y, lead.y)
      <= F64(height)
  })

  helpers.follow(tab, "ZEUS BANS")
  helpers.finish(tab)
  wait(1s)
  in_small_windows(tab, _ => expect_whole_sheet(tab))
}

test "on a phone, the result of a long challenge, both bulletins and each button can be reached" {
  set_time_limit(2m)
  tab = helpers.take_challenge("/?bulletin={link_of_size(150)}")
  tab.resize(390, 700)
  helpers.follow(tab, "ZEUS BANS")
  helpers.finish(tab)
  wait(1s)
  expect lies_within(tab, ".verdict", ".prompter") and lies_within(tab, ".prompter", ".page")
  expect lies_within(tab, ".stories > p", ".stories") and lies_within(tab, ".theirs h3", ".stories")
  expect test_tabs.becomes_true(2s, () => tab.is_visible("More below"))
  tab.scroll_by(css(".stories"), 0.0, 5000.0)
  expect test_tabs.becomes_true(2s, () => lies_within(tab, ".theirs p:last-child", ".stories"))
  expect tab.texts(css(".theirs p")).join(" ").words().list().size == 150

  // Chromium refuses a click on anything that's covered, and this doesn't wait for a notice to go.
  for button in ["Play it back", "Copy text", "Copy link"] { tab.click(button) }
  tab.click(each("Try again", "Go live again"))
  expect tab.is_visible("LIVE")
}

fn expect_clear_confirmation(tab: BrowserTab, button: Str, notice: Str) {
  tab.click(button)
  expect tab.texts(css(".confirmation[role=status]")) == [notice] and tab.is_visible(notice)
  expect lies_within(tab, ".confirmation p", ".prompter")
  box = tab.bounding_box(css(".confirmation p"))
  expect not tab.bounding_boxes(css("button")).any(other => other.overlaps(box))
}

test "a copy is confirmed without covering or moving a button, and I can go live again at once" {
  set_time_limit(3m)
  (width, height) = each((390, 700), (1280, 800))
  (button, notice) = each(("Copy link", "Link copied"), ("Copy text", "Transcript copied"))
  tab = helpers.start()
  tab.resize(width, height)
  _ = helpers.land_on(tab, [:verb])
  helpers.finish(tab)
  wait(1s)
  buttons = tab.bounding_boxes(css("button"))
  expect_clear_confirmation(tab, button, notice)
  expect tab.bounding_boxes(css("button")) == buttons
  again = tab.bounding_box("Go live again")
  expect lies_within(tab, ".next-run", ".prompter") and again.y + again.height <= F64(height)

  tab.click("Go live again")
  expect tab.is_visible("LIVE") and not tab.is_visible(notice)
}

test "in no small window does a copy's confirmation cover a button" {
  set_time_limit(4m)
  tab = open_tab("/?bulletin={cactus_link}")
  in_small_windows(tab, _ => expect_clear_confirmation(tab, "Copy text", "Transcript copied"))
}

// A notice is whatever a screen reader is told of, whoever draws it.
const notices = "[aria-live] > *, [role=alert], [role=status] > *"
const other_buttons = "button:not(:is({notices}) *)"

test "the notice of a damaged link leaves Go live clear, and goes as the run starts" {
  set_time_limit(2m)
  (width, height) = each((375, 548), (320, 480), (667, 320), (390, 664), (1280, 800))
  tab = test_tabs.open_blank_tab()
  if each(true, false) { tab.add_touch_screen() }
  tab.resize(width, height)
  tab.visit("/?bulletin=5-x")
  wait(500ms)
  notice = tab.bounding_box(css(notices, showing: damage_notice))
  expect not tab.bounding_boxes(css(other_buttons)).any(button => button.overlaps(notice))

  tab.click("Go live")
  expect tab.is_visible("LIVE") and not tab.is_visible(damage_notice)
}

test "every window opens with the whole notice of a damaged link in view, and Go live too" {
  set_time_limit(4m)
  tab = test_tabs.open_blank_tab()
  if each(true, false) { tab.add_touch_screen() }
  tab.visit("/?bulletin=5-x")
  expect tab.texts(css("#damage[role=alert]")) == [damage_notice]
  expect tab.attribute("Go live", "aria-describedby") == "damage"
  in_small_windows(tab, height => {
    // A reload would go back to where the page was scrolled to.
    tab.visit("/?bulletin={height}-x")
    expect lies_within(tab, ".pitch", ".prompter") and lies_within(tab, ".controls", ".prompter")
    for box in [tab.bounding_box(css(".damage")), tab.bounding_box("Go live")] {
      expect box.y >= 0.0 and box.y + box.height <= F64(height)
    }
  })
}

fn expect_clear_notices(tab: BrowserTab) {
  var kept_clear = tab.bounding_boxes(css(other_buttons))
  if tab.is_visible("LIVE") { kept_clear.push(tab.bounding_box(css(".screen"))) }
  for notice in tab.bounding_boxes(css(notices)) {
    expect not kept_clear.any(box => box.overlaps(notice))
  }
}

type Trouble = damaged_link | unsaved_before_run | unsaved_in_run | unsaved_after_run

test "in no window does a notice cover a button, or the words of a run" {
  set_time_limit(4m)
  trouble = each(Trouble.all)
  tab = test_tabs.open_blank_tab()
  if each(true, false) { tab.add_touch_screen() }
  tab.visit(match trouble {
    :damaged_link => "/?bulletin=5-x"
    :unsaved_before_run | :unsaved_in_run => "/"
    :unsaved_after_run => "/?bulletin={cactus_link}"
  })

  if trouble == :unsaved_in_run { helpers.press(tab, "Go live") }
  if trouble != :damaged_link {
    tab.set_storage_full(true)
    tab.press("m")
  }

  wait(500ms)
  expect_clear_notices(tab)
  in_small_windows(tab, _ => expect_clear_notices(tab))
  expect tab.is_visible("LIVE") == (trouble == :unsaved_in_run)
}

test "a record that can't be saved is reported in the studio, until that's dismissed" {
  set_time_limit(2m)
  tab = helpers.start()
  tab.resize(320, 454)
  tab.set_storage_full(true)
  _ = helpers.land_on(tab, [:noun, :adjective])
  helpers.finish(tab)
  expect tab.has_text(css(notices), "couldn't be saved") and lies_within(tab, notices, ".studio")
  expect_clear_notices(tab)
  tab.click("Dismiss")
  expect tab.count(css(notices)) == 0
}

test "the prompter shows its screen from edge to edge, so no word is cropped" {
  set_time_limit(2m)
  (width, height) = each((1920, 1080), (360, 640), (844, 390))
  tab = open_tab("/")
  tab.resize(width, height)
  tab.click("Go live")
  expect lies_within(tab, ".screen", ".prompter")

  // Pointing fails wherever the screen is clipped or covered.
  for x in [2.0, 638.0] {
    for y in [20.0, 320.0, 620.0] { tab.point_at(css(".screen"), x, y) }
  }
}

test "nothing that's pressed at random makes the page panic" {
  set_time_limit(2m)
  tab = open_tab(each("/", "/?bulletin=pig-weds-nasa-again", "/?bulletin={cactus_link}"))
  tab.set_frame_rate(10)
  tab.run_random_steps(60)
}
