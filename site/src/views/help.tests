import test_tabs { css, open_tab, role }

with test_tabs

test "Help gives both limits on the rule about turns" {
  tab = open_tab("/")
  tab.click("Help")
  expect tab.has_text(role(:dialog), "repeats its reading for over 20 seconds")
  expect tab.has_text(role(:dialog), "readings come a few seconds late")
}

test "on a phone, Help opens at its top" {
  tab = open_tab("/")
  tab.resize(390, 700)
  tab.click("Help")
  expect 0.0 <= tab.bounding_box(css("h2", text: "How the vote works")).y <= 100.0
}

test "Help and the dialog both explain degrees, own origins, lost fixes and bad rows" {
  tab = open_tab("/")
  tab.click(each("Help", "Paste a log"))
  for words in ["5830.006N", "origin, Sonar", "missing, Wire, -9999", "rows that can't be read"] {
    expect tab.has_text(role(:dialog), words)
  }
}

test "Help explains Shortest listed" {
  tab = open_tab("/")
  tab.click("Help")
  for words in ["Shortest listed", "whole seconds from 0 to 600", "that lasted less has no row"] {
    expect tab.has_text(role(:dialog), words)
  }
}
