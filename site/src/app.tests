import test_tabs { css, open_tab }

with test_tabs

test "the page opens on a simulated incident, with a line for each sensor" {
  tab = open_tab("/")
  expect tab.count(css(".disagreement path:not(.disputed)")) == 4
  expect tab.texts(css(".time-axis span"))
    == ["02:10:00", "02:15:00", "02:20:00", "02:25:00", "02:30:00"]
}

test "a turn swings the readings as they were logged, but not once they're moved to one point" {
  tab = open_tab("/")
  tab.type("Log", "A turn on the spot")
  expect tab.texts(css(".position .tick")).all(tick => (tick.to_float() else 99.0).abs() <= 3.0)
  tab.click("As logged")
  expect tab.texts(css(".position .tick")) == ["-40", "-20", "0", "20", "40"]
}
