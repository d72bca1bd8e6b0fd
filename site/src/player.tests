// What the page tests share: a player's hands and eyes.
import test_tabs { BrowserTab, TestColor, css, open_blank_tab, open_tab, wait }

pub fn river() -> Text { css("#river") }

pub fn open_game() -> BrowserTab {
  tab = open_tab("/")
  tab.set_frame_rate(5)
  wait(400ms)
  tab
}

pub table Device | width: Int | height: Int | has_touch: Bool {
  phone          | 390        | 800         | true
  laptop         | 1280       | 800         | false
}

pub fn Device.open_rush(self, number: Int) -> BrowserTab {
  tab = open_blank_tab()
  if @has_touch { tab.add_touch_screen() }
  tab.resize(@width, @height)
  tab.visit("/")
  tab.set_frame_rate(5)
  @press(tab, "Morning rush")
  type_rush(tab, "{number}")
  tab
}

pub fn Device.press(self, tab: BrowserTab, target: Str) {
  if @has_touch { tab.tap(target) } else { tab.click(target) }
}

// Where a point of the counter, which is 1200 long, is on the canvas.
pub fn on_canvas(tab: BrowserTab, x: F64, y: F64) -> (F64, F64) {
  box = tab.bounding_box(river())
  scale = max(box.width, box.height) / 1200.0
  if box.width > box.height { (x * scale, y * scale) } else { (y * scale, (1200.0 - x) * scale) }
}

pub fn color_at(tab: BrowserTab, x: F64, y: F64) -> TestColor {
  (left, top) = on_canvas(tab, x, y)
  tab.color_at(river(), left, top)
}

pub fn is_oil(color: TestColor) -> Bool { color.r > 190 and color.g > 120 and color.b < 150 }
pub fn is_tile(color: TestColor) -> Bool { color.r < color.g and color.r < color.b }
pub fn is_dough(color: TestColor) -> Bool { color.r > 215 and color.g > 200 and color.b > 175 }

// Tosses by the sliders, and waits for the ring to land.
pub fn toss(tab: BrowserTab, angle: F64, strength: F64) {
  tab.type("Angle", "{angle}")
  tab.type("Strength", "{strength}")
  tab.click(css(".toss"))
  wait(1200ms)
}

// The numbers waiting, floating, boxed and lost.
pub fn tally(tab: BrowserTab) -> Text { tab.texts(css(".tally div:not(.score) dd")).join(" ") }

pub fn point_at(tab: BrowserTab, x: F64, y: F64) {
  (left, top) = on_canvas(tab, x, y)
  tab.point_at(river(), left, top)
}

// The angle and the strength.
pub fn aim(tab: BrowserTab) -> Text { tab.texts(css(".slider b")).join(" ") }

pub fn river_tab(title: Str) -> Text { css("[role=tab]", showing: title) }

// Drops rings on the counter, just in front of the spatula.
pub fn lose(tab: BrowserTab, count: Int) {
  tab.type("Angle", "0")
  tab.type("Strength", "0")
  for _ in 0..count {
    tab.click(css(".toss"))
    wait(800ms)
  }
}

pub fn type_rush(tab: BrowserTab, text: Str) {
  tab.type("Rush number", text)
  tab.press("enter")
}

pub fn open_rush(number: Int) -> BrowserTab {
  tab = open_game()
  tab.click("Morning rush")
  type_rush(tab, "{number}")
  tab
}

// The number of the rush that's being played, or "plain".
pub fn way(tab: BrowserTab) -> Text {
  is_plain = tab.attribute("Plain dozen", "aria-pressed") == "true"
  if is_plain { "plain" } else { tab.value("Rush number") }
}

// Tosses all twelve to one spot of Butter Bend, three of the game's seconds apart. A quarter of a
// second is a whole number of ticks.
pub fn empty_tray_steadily(tab: BrowserTab) {
  tab.set_frame_rate(4)
  tab.type("Angle", "-18")
  tab.type("Strength", "36")
  tab.click("Fast forward")
  wait(1s)
  for _ in 0..12 {
    tab.click(css(".toss"))
    wait(1s)
  }
}

// The same, and then waits for the box.
pub fn toss_steadily(tab: BrowserTab) {
  empty_tray_steadily(tab)
  wait(5s)
}
