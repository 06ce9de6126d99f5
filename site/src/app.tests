import test_tabs { BrowserTab, css, open_tab, wait }
import ./views/page_helpers { enter }

with test_tabs

test "the page opens on a simulated incident, with a line for each sensor" {
  tab = open_tab("/")
  expect tab.count(css(".disagreement path:not(.disputed)")) == 4
  expect tab.texts(css(".time-axis span"))
    == ["02:10:00", "02:15:00", "02:20:00", "02:25:00", "02:30:00"]
}

test "a turn swings the readings as they were logged, but not once they're moved to one point" {
  tab = open_tab("/")
  tab.type("Log", "A turn on the spot")
  expect tab.texts(css(".position .tick")).all(tick => (tick.to_float() else 99.0).abs() <= 3.0)
  tab.click("As logged")
  expect tab.texts(css(".position .tick")) == ["-40", "-20", "0", "20", "40"]
}

fn picked(tab: BrowserTab) -> Text { tab.texts(css(".instant h2")).join("") }

test "playing follows the log's own clock when zoomed in, and stops when it's paused" {
  tab = open_tab("/")
  tab.set_frame_rate(5)
  tab.click("Each vote")
  tab.click("Play")
  wait(3200ms)
  tab.click("Pause")
  wait(2s)
  expect picked(tab) == "02:13:23"
}

test "playing stops at the end, starts over from there, and doesn't run on into another log" {
  tab = open_tab("/")
  tab.set_frame_rate(5)
  tab.press_in("Instant", "end")
  tab.click("One instant back")
  tab.click("Play")
  wait(1s)
  expect picked(tab) == "02:30:00" and tab.is_disabled("One instant forward")
  tab.click("Play")
  expect picked(tab) == "02:10:00"
  tab.type("Log", "A turn on the spot")
  wait(1s)
  expect picked(tab) == "02:10:00" and tab.is_visible("Play")
}

test "the keys go from finding to finding, but not while a log is being typed" {
  tab = open_tab("/")
  tab.press("n")
  expect tab.is_visible("Taut wire is outvoted")
  tab.press("p")
  expect picked(tab) == "02:13:20" and tab.is_disabled("Previous finding")
  tab.press("o")
  tab.press_in("Readings", "n")
  tab.click("Cancel")
  expect picked(tab) == "02:13:20"
  tab.press("?")
  expect tab.is_visible("How the vote works")
}

test "random clicks and typing never make the page panic" {
  set_time_limit(120s)
  tab = open_tab("/")
  tab.set_frame_rate(2)
  tab.run_random_steps(60)
}

type Work = nothing | draft | own_log | planted | mount | source

test "any work outlasts a look at another log, and the browser asks just when there's some to lose" {
  work = each(Work.nothing, Work.draft, Work.own_log, Work.planted, Work.mount, Work.source)
  tab = open_tab("/")
  tab.click(if work == :planted { "Simulation" } else { "Sensors" })
  if work is :draft | :own_log {
    tab.click("Paste a log")
    tab.click("Fill in an example")
    tab.click(if work == :draft { "Cancel" } else { "Open" })
  }

  if work == :planted { tab.click("Remove fault 1") }
  if work == :source { tab.type("GPS 2: Source", "D, by itself") }
  if work == :mount { enter(tab, "Acoustic: Forward", "9") }

  before = tab.texts(css(".summary, .sources, .sensor-lane .caption"))
  tab.type("Log", "The frozen wire")
  tab.type("Log", if work == :own_log { "Pasted log" } else { "One bad night" })
  expect tab.texts(css(".summary, .sources, .sensor-lane .caption")) == before
  tab.type("Log", "The frozen wire")
  tab.reload()
  expect tab.browser_messages().size == if work == :nothing { 0 } else { 1 }
}

test "each dialog opens with its first heading in view, on a phone either way up or a desktop" {
  (width, height) = each((320, 480), (700, 390), (1280, 720))
  tab = open_tab("/")
  tab.resize(width, height)
  for opener in ["Help", "Paste a log"] {
    tab.click(opener)
    (frame, heading) = (tab.bounding_box(css("dialog")), tab.bounding_boxes(css("dialog h2"))[0])
    expect 0.0 <= frame.y <= heading.y and heading.y + heading.height <= F64(height)
    tab.press("escape")
  }
}
