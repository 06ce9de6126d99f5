import test_tabs { css, open_tab }

with test_tabs

test "a fault that's planted in a turn is found where it was put" {
  tab = open_tab("/")
  tab.type("Log", "A turn on the spot")
  tab.click("Simulation")
  tab.click("Plant a fault")
  tab.type("Fault 1: Sensor", "GPS 1")
  tab.type("Fault 1: Onset", "500")
  expect tab.is_visible("Simulated, with your changes.")
  tab.click("Report")
  expect tab.texts(css(".onset")) == ["02:18:20"] and tab.texts(css(".details .name")) == ["GPS 1"]
  expect tab.texts(css(".details .lasted")) == ["1 min 30 s"]
}

test "removing a fault leaves the others as they were, and can be undone" {
  tab = open_tab("/")
  tab.click("Simulation")
  tab.click("Remove fault 4")

  // With the wire back in the water, the acoustic's jump can be decided.
  expect tab.texts(css(".summary h2")) == ["5 faults found"]
  expect tab.value("Fault 4: Sensor") == "acoustic" and tab.value("Fault 4: Onset") == "1010"
  tab.click("Undo my changes")
  expect tab.value("Fault 4: Kind") == "dropout" and tab.is_disabled("Undo my changes")
}

test "planted faults are still there after a look at another log" {
  tab = open_tab("/")
  tab.click("Simulation")
  tab.click("Plant a fault")
  tab.type("Log", "The frozen wire")
  expect tab.count(css("li.fields")) == 1
  tab.type("Log", "One bad night")
  expect tab.count(css("li.fields")) == 6 and tab.is_visible("Simulated, with your changes.")
}
