// A finished box is always shown, unless the player chooses to move on first.
import test_tabs { BrowserTab, css, role, wait }
import ./player { lose, open_game, open_rush, river, river_tab, tally, type_rush, way }

with test_tabs

// What a player can do as a dozen ends, without choosing to move on.
type Pastime = type_number(Text) | enter_number(Text) | click(Text) | read_help | look_away

fn pastimes() -> List<Pastime> {
  [
    :type_number("1"),
    :type_number("91"),
    :enter_number("45"),
    :click(river()),
    :click(river_tab("Butter Bend")),
    :click("Morning rush"),
    :read_help,
    :look_away,
  ]
}

fn Pastime.carry_out(self, tab: BrowserTab) {
  match self {
    :type_number(text) => tab.type("Rush number", text)
    :enter_number(text) => type_rush(tab, text)
    :click(target) => tab.click(target)
    :read_help => {
      tab.click("How to play")
      wait(3s)
      tab.click("Back to the fryer")
    }
    :look_away => {
      tab.hide()
      wait(3s)
      tab.show()
    }
  }
}

test "whatever the player does just before or after the last ring lands, the box opens, once" {
  set_time_limit(10m)
  pastime = each(pastimes())
  has_landed = each(false, true)
  tab = open_rush(45)
  lose(tab, 11)
  tab.click(css(".toss"))
  if has_landed { wait(800ms) }
  expect tally(tab) == (if has_landed { "0 0 0 12" } else { "0 1 0 11" })
  expect tab.count(css("dialog")) == 0
  pastime.carry_out(tab)
  wait(3s)
  expect tab.texts(css(".box .verdict")) == List.filled(12, "Missed the oil")
  tab.press("escape")
  wait(2s)
  expect tab.count(css("dialog")) == 0 and tab.texts(role(:alert)) == []
  expect tally(tab) == "0 0 0 12" and way(tab) == "45"
}

test "going to another river before the box opens skips it for good, but keeps its record" {
  set_time_limit(120s)
  tab = open_game()
  lose(tab, 12)
  tab.click(river_tab("Cruller Creek"))
  wait(2s)
  expect tab.count(css("dialog")) == 0
  expect tab.texts(river_tab("Butter Bend")) == ["Butter Bend ☆☆☆ 0"]
  tab.click(river_tab("Butter Bend"))
  wait(2s)
  expect tally(tab) == "0 0 0 12" and tab.count(css("dialog")) == 0
  tab.click("Open the box")
  expect tab.is_visible("One for the pigeons")
}

test "entering a new number before the box opens skips it without asking, but keeps its record" {
  set_time_limit(120s)
  tab = open_rush(45)
  lose(tab, 12)
  type_rush(tab, "7")
  wait(2s)
  expect way(tab) == "7" and tally(tab) == "12 0 0 0" and tab.count(css("dialog")) == 0
  expect tab.texts(css(".rush-record")) == ["Rush 45: 0"]
}

test "starting again just as the last ring lands doesn't open an empty box" {
  set_time_limit(120s)
  tab = open_game()
  lose(tab, 12)
  tab.click("Start again")
  wait(2s)
  expect tab.count(css(".box")) == 0
}
