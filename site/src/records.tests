import test_tabs { css, wait }
import ./player {
  lose, lose_together, open_game, open_rush, river_tab, toss, toss_steadily, type_rush, way,
}
import ./rules/aim { Aim }

with test_tabs

const earlier = `{"best":{"cruller_creek":{"score":820,"seconds":44}}}`

test "a finished box is remembered for its own river" {
  set_time_limit(120s)
  tab = open_game()
  tab.store(:local, "records", earlier)
  toss(tab, Aim(-17.0, 38.0))
  lose(tab, 11)
  wait(4s)
  tab.reload()
  expect tab.texts(css("[role=tab]"))
    == ["Butter Bend ☆☆☆ 100", "Cruller Creek ★★☆ 820", "Fritter Falls ☆☆☆", "Glaze Canyon ☆☆☆"]

  // The one ring that's boxed is the last to finish, after 0.69 + 6.3 + 0.5 + 5.85 seconds.
  tab.click("Open the box")
  expect tab.texts(css(".box .best")) == ["Your best here is 100 in 13 seconds."]
}

test "a worse box leaves the record alone" {
  set_time_limit(120s)
  tab = open_game()
  tab.store(:local, "records", earlier)
  tab.click(river_tab("Cruller Creek"))
  lose(tab, 12)
  wait(2s)
  expect tab.texts(css(".box .best")) == ["Your best here is 820 in 44 seconds."]
}

test "of two boxes with the same score, the quicker is kept" {
  set_time_limit(120s)
  (held, kept) = each((10, 9), (8, 8))
  tab = open_game()
  tab.store(:local, "records", `{"best":{"butter_bend":{"score":0,"seconds":` + "{held}" + `}}}`)

  // The twelfth is tossed after 8.8 seconds, and flies for half a second.
  lose(tab, 12)
  wait(2s)
  expect tab.texts(css(".summary")) == ["0 points in 9 seconds. The next star is at 500."]
  expect tab.texts(css(".box .best")) == ["Your best here is 0 in {kept} seconds."]
}

test "a dozen that's left or thrown out sets no record" {
  tab = open_game()
  lose(tab, 1)
  for title in ["Cruller Creek", "Butter Bend"] { tab.click(river_tab(title)) }
  tab.click("Start again")
  tab.click("Throw it out")
  expect tab.stored(:local, "records") is none
}

test "two tabs that finish together keep each other's records" {
  set_time_limit(120s)
  (one, other) = (open_game(), open_game())
  other.click(river_tab("Cruller Creek"))
  lose_together([one, other], 12)
  for tab in [one, other] {
    expect tab.texts(css("[role=tab]"))[..3]
      == ["Butter Bend ☆☆☆ 0", "Cruller Creek ☆☆☆ 0", "Fritter Falls ☆☆☆"]
  }
}

test "muting leaves the records alone, and a finished box leaves the game muted" {
  set_time_limit(120s)
  tab = open_game()
  tab.store(:local, "records", earlier)
  tab.click("Mute")
  expect tab.stored(:local, "records") == earlier
  lose(tab, 12)
  expect tab.stored(:local, "records") != earlier and tab.stored(:local, "muted") == "true"
}

test "a river keeps its best rush and that rush's number, beside a plain record from before" {
  set_time_limit(5m)
  plain = `{"best":{"butter_bend":{"score":882,"seconds":46}}}`
  tab = open_rush(45)
  tab.store(:local, "records", plain)
  toss_steadily(tab)
  tab.press("escape")
  type_rush(tab, "1")
  toss_steadily(tab)
  expect tab.texts(css(".summary b")) == ["652 points"] and tab.texts(css(".rating")) == ["★☆☆"]
  expect tab.texts(css(".box .best")) == ["Your best rush here is 952 in 46 seconds, in rush 45."]
  tab.reload()
  expect tab.texts(css("[role=tab]")) == [
    "Butter Bend ★★☆ 882 Rush 45: 952",
    "Cruller Creek ☆☆☆",
    "Fritter Falls ☆☆☆",
    "Glaze Canyon ☆☆☆",
  ]
  expect way(tab) == "plain" and tab.stored(:local, "records") == plain
}

test "a plain dozen and a rush that finish together each set only their own record" {
  set_time_limit(5m)
  (plain, rush) = (open_game(), open_rush(45))
  plain.click(river_tab("Cruller Creek"))
  for _ in 0..12 {
    expect rush.stored(:local, "rush_records") is none
    lose_together([plain, rush], 1)
  }

  for tab in [plain, rush] {
    expect tab.texts(css("[role=tab]"))[..2]
      == ["Butter Bend ☆☆☆ Rush 45: 0", "Cruller Creek ☆☆☆ 0"]
  }
}
