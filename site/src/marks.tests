import test_tabs { BrowserTab, css }
import ./helpers { finish, follow, press, take_challenge }
import ./rules/helpers as rule_helpers { cactus_link }

with test_tabs

const cactus = "/?bulletin={cactus_link}"
const zeus = "/?bulletin=36-330359800-zeus-bans-nasa-soggy-maybe"
const letters = ".word text, .read text, .passed text"

// The word that's drawn just under each of these marks.
fn words_under(tab: BrowserTab, marks: Str) -> List<Text> {
  (words, boxes) = (tab.texts(css(letters)), tab.bounding_boxes(css(letters)))
  tab.bounding_boxes(css(marks)).map(mark => {
    under = test_tabs.BoundingBox { ..mark, y: mark.y + mark.height }
    expect boxes.count(box => box.overlaps(under)) == 1
    words[boxes.find_where(box => box.overlaps(under)) else panic("it's over nothing")]
  })
}

test "the rival's words are marked before any jump, and a line that they missed has no mark" {
  set_time_limit(2m)
  tab = take_challenge(cactus)
  tab.resize(390, 700)
  opening = "CACTUS BANS WIZARD BUT SNAIL SUES SOCK OVERNIGHT."
  expect words_under(tab, ".mark").join(" ") == opening and tab.count(css(".label")) == 0
  follow(tab, "ZEUS BANS")
  expect words_under(tab, ".mark").join(" ") == "{opening} SCIENTIST"
  expect words_under(tab, ".rival:has(.label) .mark") == ["SCIENTIST"]
  expect tab.count(css(".rival.stumble")) == 0

  // Their word outlasts its line, unless it's mine too.
  expect tab.texts(css(".passed text")) == ["CACTUS"] and tab.count(css(".rival rect")) == 0
}

test "a stumble has a mark of another shape, and the label is by the last word" {
  set_time_limit(2m)
  tab = take_challenge(zeus)
  follow(tab, "CACTUS")
  expect words_under(tab, ".mark") == ["ZEUS", "BANS", "NASA", "SOGGY", "MAYBE?"]
  expect words_under(tab, ".stumble .mark") == ["SOGGY"]
  expect words_under(tab, ".rival:has(.label) .mark") == ["MAYBE?"]
  expect tab.texts(css(".label")) == ["RIVAL GOT NO FURTHER"]
  expect tab.attribute(css(".stumble .mark"), "d")
    != tab.attribute(css(".rival:has(.label) .mark"), "d")

  finish(tab)
  press(tab, "Go live again")
  expect tab.count(css(".rival")) == 0
}

test "a label over a gap catches nobody" {
  set_time_limit(2m)
  tab = take_challenge("/?bulletin=16-330359800-cactus")
  (label, gap) = (helpers.number(tab, ".label", "x"), helpers.gap_after(tab, 1))
  expect label < gap < label + 290.0
  helpers.jump_at(tab, gap)
  expect tab.count(css(".read")) == 0 and tab.count(css(".airborne")) == 1
}

// These end on a word at each edge and in the middle, and on the narrowest that there is.
test "no mark or label touches a word, leaves the screen or is wider than the word that it marks" {
  set_time_limit(2m)
  rest = each("330359800-bigfoot", "330359800-indoors", "330359800-zeus-bans-wizard", "10-a")
  tab = take_challenge("/?bulletin={rest.size}-{rest}")
  (width, height) = each((1280, 800), (320, 256))
  tab.resize(width, height)
  screen = tab.bounding_box(css(".screen"))
  words = tab.bounding_boxes(css(".word rect, .word text"))
  for box in tab.bounding_boxes(css(".mark, .label")) {
    expect not words.any(word => word.overlaps(box))
    expect screen.x <= box.x and box.x + box.width <= screen.x + screen.width
  }

  for mark in tab.bounding_boxes(css(".mark")) {
    under = test_tabs.BoundingBox { ..mark, y: mark.y + mark.height }
    slab = tab.bounding_boxes(css(".word rect")).first_where(box => box.overlaps(under))
      else panic("it's over nothing")
    expect slab.x - 0.01 <= mark.x and mark.x + mark.width <= slab.x + slab.width + 0.01
  }
}
