// Each part of the page fits, in windows of every size.
import test_tabs { BrowserTab, css, open_tab, wait }
import ./helpers { in_small_windows, lies_within }
import ./rules/helpers as rule_helpers { link_of_size }

with test_tabs

test "the studio, the prompter and each card fit the window, with no scrolling" {
  set_time_limit(2m)
  (width, height) = each((1920, 1080), (1280, 650), (820, 1180), (360, 640), (844, 390))
  tab = open_tab("/")
  tab.resize(width, height)
  expect tab.bounding_box(css(".page")).height == F64(height)
  expect not tab.overflows_horizontally(css("html"))
  expect lies_within(tab, ".studio", ".page") and lies_within(tab, ".prompter", ".page")
  expect tab.bounding_box(css(".studio")).height > 150.0
  expect lies_within(tab, ".controls", ".prompter")

  tab.visit("/?bulletin={"suspicious-weatherman-hypnotises-hollywood-whenever-".repeat(20)}my")
  expect lies_within(tab, ".sheet footer", ".prompter")
  expect not tab.overflows_horizontally(css(".sheet footer"))
  expect lies_within(tab, ".headline", ".lower-third")
}

test "a small phone shows the transcript, and the whole of each button" {
  tab = open_tab("/?bulletin=pig-weds-nasa-again")
  tab.store(:local, "best audience", "691300")
  tab.resize(320, 454)
  expect lies_within(tab, ".stories p", ".stories")
  expect not tab.overflows_horizontally(css(".sheet"))
}

test "no small window cuts off the title card, the game or its figures" {
  set_time_limit(4m)
  tab = open_tab("/")
  in_small_windows(tab, _ => {
    expect lies_within(tab, ".pitch", ".prompter") and lies_within(tab, ".controls", ".prompter")
  })

  tab.set_frame_rate(10)
  tab.click("Go live")
  wait(400ms)
  while tab.texts(css(".gauges dd"))[0].size < "10,000".size { _ = helpers.tell_story(tab) }
  in_small_windows(tab, _ => { expect lies_within(tab, ".screen", ".prompter") })
}

test "no small window cuts off the transcript or its buttons" {
  set_time_limit(4m)
  tab = open_tab("/?bulletin={"suspicious-weatherman-hypnotises-hollywood-whenever-".repeat(60)}my")
  tab.store(:local, "best audience", "691300")
  in_small_windows(tab, _ => {
    expect tab.bounding_box(css(".stories")).height >= 50.0
    expect lies_within(tab, ".sheet footer", ".prompter")
    expect not tab.overflows_horizontally(css(".sheet footer"))
  })
}

fn expect_whole_sheet(tab: BrowserTab) {
  expect tab.bounding_box(css(".stories")).height >= 50.0
  for part in [".sheet header", ".sheet footer", ".next-run .primary"] {
    expect lies_within(tab, part, ".prompter") and not tab.overflows_horizontally(css(part))
  }
}

// The rival has over a million viewers, which is about as many as a perfect player wins.
test "no small window cuts off a challenge, its figures or its result" {
  set_time_limit(6m)
  tab = open_tab("/?bulletin={link_of_size(500)}")
  tab.store(:local, "best audience", "691300")
  expect helpers.figures(tab)[0].size == "1,000,000".size
  in_small_windows(tab, _ => expect_whole_sheet(tab))

  helpers.press(tab, css("button.primary"))
  in_small_windows(tab, height => {
    expect lies_within(tab, ".screen", ".prompter") and lies_within(tab, ".lead dd", ".gauges")

    // The figures and the whole screen can be in view at once.
    (screen, lead) = (tab.bounding_box(css(".screen")), tab.bounding_box(css(".lead")))
    expect max(screen.y + screen.height, lead.y + lead.height) - min(screen.y, lead.y)
      <= F64(height)
  })

  helpers.follow(tab, "ZEUS BANS")
  helpers.finish(tab)
  wait(1s)
  in_small_windows(tab, _ => expect_whole_sheet(tab))
}

test "on a phone, the result of a long challenge, both bulletins and each button can be reached" {
  set_time_limit(2m)
  tab = helpers.take_challenge("/?bulletin={link_of_size(150)}")
  tab.resize(390, 700)
  helpers.follow(tab, "ZEUS BANS")
  helpers.finish(tab)
  wait(1s)
  expect lies_within(tab, ".verdict", ".prompter") and lies_within(tab, ".prompter", ".page")
  expect lies_within(tab, ".stories > p", ".stories") and lies_within(tab, ".theirs h3", ".stories")
  expect test_tabs.becomes_true(2s, () => tab.is_visible("More below"))
  tab.scroll_by(css(".stories"), 0.0, 5000.0)
  expect test_tabs.becomes_true(2s, () => lies_within(tab, ".theirs p:last-child", ".stories"))
  expect tab.texts(css(".theirs p")).join(" ").words().list().size == 150

  // Chromium refuses a click on anything that's covered, and this doesn't wait for a notice to go.
  for button in ["Play it back", "Copy text", "Copy link"] { tab.click(button) }
  tab.click(each("Try again", "Go live again"))
  expect tab.is_visible("LIVE")
}

test "the prompter shows its screen from edge to edge, so no word is cropped" {
  set_time_limit(2m)
  (width, height) = each((1920, 1080), (360, 640), (844, 390))
  tab = open_tab("/")
  tab.resize(width, height)
  tab.click("Go live")
  expect lies_within(tab, ".screen", ".prompter")

  // Pointing fails wherever the screen is clipped or covered.
  for x in [2.0, 638.0] {
    for y in [20.0, 320.0, 620.0] { tab.point_at(css(".screen"), x, y) }
  }
}
