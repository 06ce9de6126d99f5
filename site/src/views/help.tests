import test_tabs { open_tab, role }

with test_tabs

test "Help gives both limits on the rule about turns" {
  tab = open_tab("/")
  tab.click("Help")
  expect tab.has_text(role(:dialog), "repeats its reading for over 20 seconds")
  expect tab.has_text(role(:dialog), "readings come a few seconds late")
}
