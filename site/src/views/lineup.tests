// Lining up, as it's done on the page.
import test_tabs { BrowserTab, css, open_tab }
import ../rules/recorded { degrees_header, metres_header, text_of, three_lines }
import ./page_helpers { enter, open_text }

with test_tabs

// `sonar` is its metres north.
fn open_sonar(origins: Str, sonar: fn(Int) -> Int) -> BrowserTab {
  tab = open_tab("/")
  open_text(
    tab,
    text_of(
      "{three_lines}\n{origins}\n{metres_header}",
      at => "0, 6512000, 431000, {sonar(at)}, -40, 5, 12",
    ),
  )
  tab
}

const both = "origin, Sonar\norigin, Wire"

fn table(tab: BrowserTab) -> Text {
  tab.texts(css(".onset, .details .label, .details .sensors, .size, .lasted")).join(" | ")
}

test "the switches line sensors up, as origin lines do" {
  tab = open_sonar("", at => if at == 10 { 130 } else if at >= 100 { 88 } else { 80 })
  expect tab.texts(css(".details .label")) == ["Undecided"]
  expect tab.count(css(".minute, .details .warning")) == 0 and not tab.is_visible("Line up here")
  tab.click("Sensors")
  tab.click("Sonar: Own origin")
  tab.click("Wire: Own origin")
  tab.click("Report")
  expect table(tab)
    == "00:00:10 | Jumped | Sonar | 50.0 m | 1 s | 00:01:40 | Jumped | Sonar | 8.0 m | 1 min 19 s"
  expect tab.is_visible("Sonar is shifted 6511920 m north and 431040 m east.")
  expect tab.is_visible("Trusted minute") and tab.is_visible("Line up here")
  for choice in ["At one point", "As logged"] {
    tab.click(choice)
    expect tab.texts(css(".position .tick")).all(tick => (tick.to_float() else 99.0).abs() <= 60.0)
  }
}

test "Line up here moves the minute, which a download and a look at another log both keep" {
  tab = open_sonar(both, at => if at >= 20 { 88 } else { 80 })
  expect table(tab) == "00:00:00 | Not lined up | Sonar | – | 2 min 59 s"
  expect tab.texts(css(".member strong")) == ["Agrees", "Not lined up", "Agrees"]
  expect tab.texts(css(".sensor-lane .caption")) == ["Not lined up"]
  for _ in 0..6 { tab.press_in("Instant", "shift+right") }
  tab.click("Line up here")
  expect tab.texts(css(".instant h2")) == ["00:01:00"]
  warnings = tab.texts(css(".details .warning"))
  expect warnings[0].starts_with("Sonar and Wire were lined up in the minute from 00:01:00")
  tab.type("Log", "The frozen wire")
  tab.type("Log", "log.csv")
  tab.click("Download this log")
  for _ in 0..2 {
    expect table(tab) == "00:00:00 | Strayed | Sonar | 8.0 m | 20 s"
    expect tab.texts(css(".details .warning")) == warnings
    expect tab.attribute(css(".minute"), "style")?.contains("left: 33.5") == true
    open_text(tab, tab.downloads()[0].text())
  }
}

test "a change of tolerance or mount lines them up afresh" {
  tab = open_sonar(both, at => if at >= 20 { 88 } else { 80 })
  enter(tab, "Tolerance", "9")
  expect tab.is_visible("Sonar is shifted 6511912 m north and 431040 m east.")
  tab.click("Sensors")
  enter(tab, "Sonar: Forward", "10")
  tab.click("Report")
  expect tab.is_visible("Sonar is shifted 6511922 m north and 431040 m east.")
}

test "a simulation's minute is work to lose, until the log's settings are restored" {
  is_restored = each(false, true)
  tab = open_tab("/")
  tab.click("Sensors")
  tab.click("Acoustic: Own origin")
  tab.click("Line up here")
  tab.click("Acoustic: Own origin")
  if is_restored { tab.click("Restore the log's settings") }
  tab.reload()
  expect tab.browser_messages().size == if is_restored { 0 } else { 1 }
}

test "a log in degrees opens on North, is lined up in both reports, and has no switch to change" {
  tab = open_tab("/")
  open_text(
    tab,
    text_of(
      "{three_lines}\n{degrees_header}",
      at => "0, {if at < 100 { "58.5" } else { "58.5001" }}, 1.9, 80, -40, 5, 12",
    ),
  )
  expect table(tab) == "00:01:40 | Jumped | GPS | 11.1 m | 1 min 19 s"
  expect tab.has_text(css(".charts"), "metres north of the start")
  warnings = tab.texts(css(".details .warning"))
  expect warnings[0].starts_with("Sonar and Wire were lined up in the minute from 00:00:00")
  tab.click("Download report")
  expect tab.downloads()[0].text().contains(warnings.join("\n"))
  tab.click("Sensors")
  switches = ["GPS", "Sonar", "Wire"].map(name => "{name}: Own origin")
  expect switches.map(it => tab.is_checked(it)) == [false, true, true]
  expect switches.all(it => tab.is_disabled(it))
}
