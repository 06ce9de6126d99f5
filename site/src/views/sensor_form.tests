import test_tabs { BrowserTab, css, open_tab }
import ../rules/helpers { mounted_apart, north }
import ./page_helpers { enter, open_log }

with test_tabs

fn headline(tab: BrowserTab) -> Text { tab.texts(css(".summary h2")).join("") }

test "two receivers only outvote the acoustic if they're marked as independent" {
  tab = open_tab("/")
  tab.type("Log", "Only two sources left")
  tab.click("Sensors")
  expect headline(tab) == "No sensor is blamed, and 1 stretch can't be decided"
  tab.type("GPS 2: Source", "D, by itself")
  expect headline(tab) == "1 fault found"
    and tab.texts(css(".verdict h3")) == ["Acoustic is outvoted"]
  tab.type("GPS 2: Source", "A, shared with GPS 1")
  expect headline(tab) == "No sensor is blamed, and 1 stretch can't be decided"
  expect tab.is_disabled("Restore the log's settings")
}

test "a wrong mounting place shows, until it's restored, and only in its own log" {
  tab = open_tab("/")
  tab.type("Log", "A turn on the spot")
  tab.click("Sensors")
  enter(tab, "Taut wire: Starboard", "9")
  expect tab.texts(css(".verdict h3")) == ["Taut wire is outvoted"]
    and tab.value("Taut wire: Forward") == "-29"
  tab.click("Restore the log's settings")
  expect headline(tab) == "No faults found" and tab.value("Taut wire: Starboard") == "-9"
  enter(tab, "GPS 1: Forward", "0")
  tab.type("Log", "The frozen wire")
  expect tab.value("GPS 1: Forward") == "26"
}

test "a log of your own keeps its changed settings until another replaces it" {
  log = mounted_apart(20, (_, _) => north(0.0))
  tab = open_tab("/")
  open_log(tab, log)
  tab.click("Sensors")
  enter(tab, "GPS: Forward", "0")
  tab.type("Log", "The frozen wire")
  expect tab.is_disabled("Restore the log's settings")
  tab.type("Log", "log.csv")
  expect tab.value("GPS: Forward") == "0" and headline(tab) == "1 fault found"
  open_log(tab, log)
  expect tab.value("GPS: Forward") == "30" and tab.is_disabled("Restore the log's settings")
}

test "a setting that's changed back by hand is no work to lose" {
  tab = open_tab("/")
  tab.click("Sensors")
  for text in ["0", "26"] { enter(tab, "GPS 1: Forward", text) }
  tab.reload()
  expect tab.browser_messages().is_empty()
}

test "a wider tolerance lets the smaller faults pass" {
  tab = open_tab("/")
  enter(tab, "Tolerance", "8")
  expect headline(tab) == "3 faults found" and tab.is_visible("Tolerance 8.0 m")
}

test "a setting that makes no sense changes nothing" {
  tab = open_tab("/")
  tab.click("Sensors")
  for text in ["", "-1", "1e9"] { enter(tab, "Tolerance", text) }
  for text in ["", "9000"] { enter(tab, "GPS 1: Forward", text) }
  expect tab.is_visible("Tolerance 3.0 m") and tab.is_disabled("Restore the log's settings")
}
