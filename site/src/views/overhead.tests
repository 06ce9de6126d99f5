import test_tabs { css, open_tab }

with test_tabs

test "the ship has two outlines while two sources disagree, and one otherwise" {
  tab = open_tab("/")
  expect tab.count(css(".ship")) == 1 and tab.count(css(".ship.doubtful")) == 0
  expect tab.count(css(".sensor-1 .halo.tone-outvoted")) == 1 and tab.count(css(".halo")) == 1
  expect tab.count(css(".sensor-1 .ring.tone-outvoted")) == 1
  tab.type("Log", "Only two sources left")
  expect tab.count(css(".ship.doubtful")) == 2 and tab.count(css(".halo.tone-outvoted")) == 0
}
