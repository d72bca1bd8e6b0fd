// Everything that a player needs is in the window at once.
import test_tabs { BoundingBox, BrowserTab, css, wait }
import ./player { Device, Screen, open_game, open_rush, river, toss, toss_steadily, type_rush }
import ./rules/course { Course }
import ./rules/fixtures { good_toss }

with test_tabs

const parts = "h1, [role=tab], .ways, .chooser > *, .orders li, .extras button, #river, "
  + ".advice, .slider, .buttons button, .tally"

// Boxes are measured in fractions of a pixel, so two that touch can seem to overlap by this much.
const rounding = 0.1

fn is_within(inner: BoundingBox, outer: BoundingBox) -> Bool {
  inner.x >= outer.x - rounding
    and inner.y >= outer.y - rounding
    and inner.x + inner.width <= outer.x + outer.width + rounding
    and inner.y + inner.height <= outer.y + outer.height + rounding
}

fn is_before(one: BoundingBox, other: BoundingBox) -> Bool {
  one.x + one.width <= other.x + rounding or one.y + one.height <= other.y + rounding
}

fn expect_tidy(boxes: [BoundingBox], frame: BoundingBox) {
  for index, box in boxes {
    expect is_within(box, frame)
    for other in boxes[..index] { expect is_before(box, other) or is_before(other, box) }
  }
}

// Returns the whole window.
fn resize(tab: BrowserTab, width: Int, height: Int) -> BoundingBox {
  tab.resize(width, height)
  BoundingBox { x: 0.0, y: 0.0, width: F64(width), height: F64(height) }
}

fn expect_to_fit(tab: BrowserTab) {
  for screen in Screen.all {
    window = resize(tab, screen.width, screen.height)
    expect not tab.overflows_horizontally(css("html, .toss, .take-back"))
    expect_tidy(tab.bounding_boxes(css(parts)), window)
    expect_tidy(tab.bounding_boxes(css(".tally div")), tab.bounding_box(css(".tally")))
    for nth in 1..=tab.count(css(".orders li")) {
      card = ".orders li:nth-child({nth})"
      expect_tidy(tab.bounding_boxes(css("{card} > *")), tab.bounding_box(css(card)))
      expect not tab.overflows_horizontally(css(card))
    }

    // The river isn't made to fit by shrinking it away.
    picture = tab.bounding_box(river())
    expect max(picture.width, picture.height) > 0.55 * max(window.width, window.height)
  }
}

test "a new game of either kind fits every screen, by mouse or with touch's larger buttons" {
  set_time_limit(5m)
  device = each(Device.all)
  tab = open_game(device: device)
  expect_to_fit(tab)
  device.press(tab, "Morning rush")
  expect_to_fit(tab)
  type_rush(tab, "45")
  expect tab.count(css(".orders li")) == 6
  expect_to_fit(tab)
  device.press(tab, "Plain dozen")
  expect_to_fit(tab)
}

test "the page and its popups fit a phone, and a laptop" {
  tab = open_game()
  for (width, height) in [(360, 780), (1280, 640)] {
    tab.resize(width, height)
    expect not tab.overflows_horizontally(css("html"))
    controls = tab.bounding_box(css(".controls"))
    expect controls.y + controls.height <= F64(height)
    for button in ["Open the box", "How to play"] {
      tab.click(button)
      expect not tab.overflows_horizontally(css("dialog"))
      tab.press("escape")
    }
  }
}

test "the whole help shows on a laptop" {
  set_time_limit(120s)
  tab = open_game()
  tab.resize(1280, 800)
  tab.press("?")
  expect is_within(tab.bounding_box("Back to the fryer"), tab.bounding_box(css(".help")))
}

test "the controls keep to one row on a short laptop, which has no height to spare" {
  set_time_limit(120s)
  tab = open_game()
  tab.resize(1280, 640)
  (buttons, tally) = (tab.bounding_box(css(".buttons")), tab.bounding_box(css(".tally")))
  expect buttons.x + buttons.width < tally.x
}

fn for_every_river(record: Str) -> Text {
  `{"best":{` + Course.all.map(course => `"` + course.name + `":` + record).join(",") + `}}`
}

test "a rush fits too, when it's new and when it's busy" {
  set_time_limit(120s)
  tab = open_rush(1, device: each(Device.all))
  expect_to_fit(tab)
  tab.click("Fast forward")
  toss(tab, good_toss, count: 3)
  wait(6s)
  type_rush(tab, "91")
  box = `{"score":1200,"seconds":49}`
  tab.store(:local, "records", for_every_river(box))
  tab.store(:local, "rush_records", for_every_river(`{"number":88,"box":` + box + `}`))
  expect tab.count(css(".rush-record", text: "Rush 88: 1200")) == 4
  expect tab.texts(css(".clock"))[..3] == ["Gone", "2s!", "Served"]
  expect_to_fit(tab)

  // Starting again brings back the baker's longest words in a rush, beside all those records.
  tab.click("Start again")
  tab.click("Throw it out")
  expect_to_fit(tab)
}

// The doughnuts show inside a border of 5 pixels, and scroll only by whole ones.
fn inside_of_box(tab: BrowserTab) -> BoundingBox {
  list = tab.bounding_box(css(".box ol"))
  BoundingBox { ..list, y: list.y + 4.0, height: list.height - 8.0 }
}

// Each match is whole, in the window and in the box, and clear of the score and the buttons.
fn expect_in_box(tab: BrowserTab, selector: Str, window: BoundingBox) {
  box = tab.bounding_box(css(".box"))
  expect is_within(box, window)
  expect_tidy(tab.bounding_boxes(css(".summary, .box button, {selector}")), box)
  expect_tidy(tab.bounding_boxes(css(selector)), inside_of_box(tab))
}

test "a finished rush's score and buttons show on every phone, and its twelfth can be seen" {
  set_time_limit(5m)
  device = each(Device.all)
  tab = open_rush(45, device: device)
  toss_steadily(tab)
  expect tab.texts(css(".box button")) == ["Fry another dozen", "On to Cruller Creek"]
  expect_in_box(tab, ".box li", resize(tab, 390, 800))
  footer = tab.bounding_box(css(".box footer"))
  expect footer.y + footer.height < 780.0 and not tab.overflows_horizontally(css(".box"))
  for (width, height) in [(800, 380), (375, 667), (360, 780)] {
    tab.press("escape")
    window = resize(tab, width, height)
    device.press(tab, "Open the box")
    expect_in_box(tab, ".box li:first-child", window)
    tab.scroll_by(css(".box ol"), 0.0, 1000.0)
    expect_in_box(tab, ".box li:last-child", window)
  }

  // Behind the box, the longest name is beside the longest mood.
  tab.press("escape")
  expect tab.has_text(css(".orders .served"), "Hops")
  expect_to_fit(tab)
}

fn expect_box_to_fit(tab: BrowserTab) {
  for screen in Screen.all {
    window = resize(tab, screen.width, screen.height)
    expect not tab.overflows_horizontally(css(".box, .box ol, .box li, .box button"))
    if screen.shows_whole_box { expect_in_box(tab, ".box li", window) }
    for nth in 1..=12 {
      portion = ".box li:nth-child({nth})"
      (list, place) = (inside_of_box(tab), tab.bounding_box(css(portion)))
      off_center = place.y + place.height / 2.0 - (list.y + list.height / 2.0)
      if not is_within(place, list) { tab.scroll_by(css(".box ol"), 0.0, off_center) }
      expect_in_box(tab, portion, window)
    }
  }
}

test "any box keeps its score and buttons in view on every screen, and can show each doughnut" {
  set_time_limit(10m)
  device = each(Device.all)

  // This rush's praise takes two lines on a phone.
  tab = open_rush(26, device: device)
  is_plain = each(false, true)
  if is_plain { tab.click("Plain dozen") }
  tab.click("Open the box")
  expect_box_to_fit(tab)
  tab.press("escape")
  wait(1s)
  toss_steadily(tab)
  expect tab.count(css(".box button")) == 2
  expect is_plain or tab.is_visible("Good enough for the staff room")
  expect_box_to_fit(tab)
}

test "the keyboard can scroll the doughnuts too" {
  set_time_limit(120s)
  tab = open_game()
  window = resize(tab, 375, 600)
  tab.click("Open the box")
  expect not is_within(tab.bounding_box(css(".box li:last-child")), inside_of_box(tab))
  for key in ["tab", "end"] { tab.press(key) }
  expect_in_box(tab, ".box li:last-child", window)
}
