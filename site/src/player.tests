// What the page tests share: a player's device, hands and eyes.
import test_tabs { BrowserTab, TestColor, css, open_blank_tab, wait }
import ./rules/aim { Aim }
import ./rules/fixtures { good_toss }

// The sizes that everything has to fit.
pub table Screen    | width: Int | height: Int | shows_whole_box: Bool {
  laptop            | 1280       | 800         | true
  tall_phone        | 390        | 800         | true
  phone_on_its_side | 800        | 380         | false
  short_phone       | 375        | 667         | false
  narrow_phone      | 360        | 780         | false
}

pub table Device | screen: Screen | has_touch: Bool {
  phone          | :tall_phone    | true
  laptop         | :laptop        | false
}

pub fn Device.press(self, tab: BrowserTab, target: Str) {
  if @has_touch { tab.tap(target) } else { tab.click(target) }
}

pub fn open_game(device: Device = :laptop) -> BrowserTab {
  tab = open_blank_tab()
  if device.has_touch { tab.add_touch_screen() }
  tab.resize(device.screen.width, device.screen.height)
  tab.visit("/")
  tab.set_frame_rate(5)
  wait(400ms)
  tab
}

pub fn open_rush(number: Int, device: Device = :laptop) -> BrowserTab {
  tab = open_game(device: device)
  device.press(tab, "Morning rush")
  type_rush(tab, "{number}")
  tab
}

pub fn type_rush(tab: BrowserTab, text: Str) {
  tab.type("Rush number", text)
  tab.press("enter")
}

// A quarter or a fifth of a second is a whole number of ticks.
pub fn keep_exact_time(tab: BrowserTab, frame_rate: Int = 4) {
  tab.set_frame_rate(frame_rate)
  wait(1s)
}

pub fn set_sliders(tab: BrowserTab, aim: Aim) {
  tab.type("Angle", "{aim.angle}")
  tab.type("Strength", "{aim.strength}")
}

fn toss_together(tabs: [BrowserTab], aim: Aim, count: Int, pause: Duration) {
  for tab in tabs { set_sliders(tab, aim) }
  for _ in 0..count {
    for tab in tabs { tab.click(css(".toss")) }
    wait(pause)
  }
}

// Tosses by the sliders, and pauses after each ring. The usual pause lets any toss land.
pub fn toss(tab: BrowserTab, aim: Aim, count: Int = 1, pause: Duration = 1200ms) {
  toss_together([tab], aim, count, pause)
}

// Tosses, and waits half a second, when the ring is still in the air.
pub fn launch(tab: BrowserTab, aim: Aim) { toss(tab, aim, pause: 500ms) }

// Drops rings on the counter, just in front of the spatula.
pub fn lose(tab: BrowserTab, count: Int) { lose_together([tab], count) }

pub fn lose_together(tabs: [BrowserTab], count: Int) {
  toss_together(tabs, Aim(0.0, 0.0), count, 800ms)
}

// Makes the good toss twelve times, three of the game's seconds apart.
pub fn empty_tray_steadily(tab: BrowserTab) {
  tab.click("Fast forward")
  keep_exact_time(tab)
  toss(tab, good_toss, count: 12, pause: 1s)
}

// The same, and then waits for the box.
pub fn toss_steadily(tab: BrowserTab) {
  empty_tray_steadily(tab)
  wait(5s)
}

pub fn river() -> Text { css("#river") }

pub fn river_tab(title: Str) -> Text { css("[role=tab]", showing: title) }

// Where a point of the counter, which is 1200 long, is on the canvas.
pub fn on_canvas(tab: BrowserTab, x: F64, y: F64) -> (F64, F64) {
  box = tab.bounding_box(river())
  scale = max(box.width, box.height) / 1200.0
  if box.width > box.height { (x * scale, y * scale) } else { (y * scale, (1200.0 - x) * scale) }
}

pub fn point_at(tab: BrowserTab, x: F64, y: F64) {
  (left, top) = on_canvas(tab, x, y)
  tab.point_at(river(), left, top)
}

pub fn color_at(tab: BrowserTab, x: F64, y: F64) -> TestColor {
  (left, top) = on_canvas(tab, x, y)
  tab.color_at(river(), left, top)
}

pub fn is_oil(color: TestColor) -> Bool { color.r > 190 and color.g > 120 and color.b < 150 }
pub fn is_tile(color: TestColor) -> Bool { color.r < color.g and color.r < color.b }
pub fn is_dough(color: TestColor) -> Bool { color.r > 215 and color.g > 200 and color.b > 175 }

// The numbers waiting, floating, boxed and lost.
pub fn tally(tab: BrowserTab) -> Text { tab.texts(css(".tally div:not(.score) dd")).join(" ") }

// The angle and the strength.
pub fn sliders(tab: BrowserTab) -> Text { tab.texts(css(".slider b")).join(" ") }

// The number of the rush that's being played, or "plain".
pub fn way(tab: BrowserTab) -> Text {
  is_plain = tab.attribute("Plain dozen", "aria-pressed") == "true"
  if is_plain { "plain" } else { tab.value("Rush number") }
}

// What the take-back's button says, and whether it's disabled.
pub fn take_back_state(tab: BrowserTab) -> Text {
  left = tab.texts(css(".take-back small")).join("")
  if tab.is_disabled("Take back") { "{left}, disabled" } else { left }
}
