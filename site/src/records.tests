import test_tabs { css, wait }
import ./player { lose, open_game, river_tab, toss }

with test_tabs

const earlier = `{"best":{"cruller_creek":{"score":820,"seconds":44}}}`

test "a finished box is remembered for its own river" {
  set_time_limit(120s)
  tab = open_game()
  tab.store(:local, "records", earlier)
  toss(tab, -17.0, 38.0)
  lose(tab, 11)
  wait(4s)
  tab.reload()
  expect tab.texts(css("[role=tab]"))
    == ["Butter Bend ☆☆☆ 100", "Cruller Creek ★★☆ 820", "Fritter Falls ☆☆☆", "Glaze Canyon ☆☆☆"]
}

test "a worse box leaves the record alone" {
  set_time_limit(120s)
  tab = open_game()
  tab.store(:local, "records", earlier)
  tab.click(river_tab("Cruller Creek"))
  lose(tab, 12)
  wait(2s)
  expect tab.texts(css(".box .best")) == ["Your best here is 820 in 44 seconds."]
}
