import test_tabs { BrowserTab, css, open_blank_tab, open_tab }
import ../rules/units { clock }
import ./page_helpers { enter }

with test_tabs

fn picked(tab: BrowserTab) -> Text { tab.attribute("Instant", "aria-valuetext") else "" }

fn in_view(tab: BrowserTab) -> Text { tab.texts(css(".in-view")).join("") }

fn lane(sensor: Int, part: Str) -> Text { ".sensor-lane[data-sensor='{sensor}'] {part}" }

test "each lane shows its own sensor's faults, where they were planted" {
  tab = open_tab("/")
  expect tab.texts(css(lane(1, ".caption"))) == ["Jumped", "Drifted"]
  expect tab.texts(css(lane(2, ".caption"))).is_empty()
  expect tab.texts(css(lane(3, ".caption"))) == ["Froze", "Silent"]
  expect tab.texts(css(".vote-lane .caption")) == ["Undecided"]

  // Of 1200 seconds, GPS 2 is off from 200 to 279, and two sources disagree from 1010 to 1119.
  expect tab.attribute(css(lane(1, "path.tone-outvoted")), "d")
      ?.starts_with("M166.3 0V100H232.9V0Z")
    == true
  expect tab.attribute(css(lane(2, "path.tone-outvoted")), "d") == ""
  expect tab.attribute(css(".vote-lane path.tone-undecided"), "d")
      ?.ends_with("M841.3 0V100H932.9V0Z")
    == true
}

test "zooming in shows the vote at each instant" {
  tab = open_tab("/")
  expect picked(tab) == "02:13:20" and tab.count(css(".cell")) == 0
  tab.click("Each vote")
  expect tab.texts(css(".vote-lane .cell"))
    == List.filled(6, Text("3/3")) + List.filled(7, Text("2/3"))
  tab.click("Whole log")
  expect in_view(tab) == "20 min in view" and tab.is_disabled("Zoom out")
}

test "zooming stops at eight instants" {
  tab = open_tab("/")
  for _ in 0..8 { tab.click("Zoom in") }
  expect in_view(tab) == "8 s in view" and tab.is_disabled("Zoom in") and picked(tab) == "02:13:20"
}

test "the keys move the instant, and the view follows it to the ends" {
  tab = open_tab("/")
  tab.click("Each vote")
  tab.press_in("Instant", "left")
  tab.press_in("Instant", "shift+right")
  expect picked(tab) == "02:13:29"
  tab.press_in("Instant", "end")
  tab.press_in("Instant", "right")
  expect picked(tab) == "02:30:00" and tab.texts(css(".time-axis span")).last() == "02:30:00"
}

test "another log opens on the whole of it" {
  tab = open_tab("/")
  tab.click("Each vote")
  tab.type("Log", "A turn on the spot")
  expect in_view(tab) == "20 min in view" and picked(tab) == "02:10:00"
}

test "dragging picks an instant until it's let go, and a double click zooms" {
  tab = open_tab("/")
  width = tab.bounding_box("Instant").width
  tab.point_at("Instant", width * 0.1, 50.0)
  tab.pointer_down()
  tab.point_at("Instant", width * 0.5, 50.0)
  tab.pointer_up()
  tab.point_at("Instant", width * 0.9, 50.0)
  expect "02:19:58" <= picked(tab) <= "02:20:02"
  tab.double_click("Instant")
  expect in_view(tab) == "5 min in view"
}

test "pressing the overview moves the view there" {
  tab = open_tab("/")
  tab.click("Each vote")
  tab.point_at(css(".strip"), tab.bounding_box(css(".strip")).width * 0.9, 8.0)
  tab.pointer_down()
  tab.pointer_up()
  expect tab.texts(css(".vote-lane .cell")).all(tally => tally == "?")
  expect tab.texts(css(".time-axis span")).has("02:28:00")
}

test "a zoomed view keeps its instant when the findings change" {
  tab = open_tab("/")
  tab.click("Each vote")
  enter(tab, "Tolerance", "8")
  expect picked(tab) == "02:13:20"
    and tab.texts(css(".vote-lane .cell")).all(tally => tally == "3/3")
}

test "the page fits a phone, where a pinch zooms" {
  tab = open_blank_tab()
  tab.add_touch_screen()
  tab.resize(390, 800)
  tab.visit("/")
  for detail in ["Simulation", "Sensors", "Report"] {
    tab.click(detail)
    expect not tab.overflows_horizontally(css("html"))
  }

  tab.finger_down("Instant", 100.0, 50.0)
  tab.finger_down("Instant", 150.0, 50.0, finger: 2)
  tab.finger_move("Instant", 200.0, 50.0, finger: 2)
  tab.finger_up(finger: 2)
  tab.finger_up()
  expect in_view(tab) == "10 min in view" and picked(tab) == "02:13:20"
}

test "scrolling sideways slides the view the same way" {
  tab = open_tab("/")
  tab.click("Each vote")
  tab.scroll_by("Instant", tab.bounding_box("Instant").width, 0.0)
  expect tab.texts(css(".time-axis span")) == ["02:13:30", "02:13:35"]
}

test "while two sources disagree, the chart and the lanes single out neither" {
  tab = open_tab("/")
  tab.click("Paste a log")
  tab.paste(
    "Readings",
    """
      sensor,A,satellite,0,0
      sensor,B,acoustic,0,0
      sensor,C,wire,0,0
      time,heading,A north,A east,B north,B east,C north,C east
      0,0,0,0,0,0,0,0
      1,0,0,0,0,0,0,0
      2,0,0,0,8,0,,
      3,0,0,0,8,0,,
      4,0,0,0,8,0,0,0
      """,
  )
  tab.click("Open")
  expect tab.texts(css(".vote-lane .cell")) == ["3/3", "3/3", "?", "?", "2/3"]
  for line in [".disputed:nth-of-type(4)", ".disputed:nth-of-type(5)"] {
    expect tab.attribute(css(".disagreement {line}"), "d") == "M500 0h0L750 0"
  }

  // The report traces B's jump to second 2, but its caption starts only when C is back.
  expect tab.texts(css(".details .label")) == ["Jumped", "Undecided"]
  expect tab.attribute(css(lane(1, ".caption")), "style")?.contains("left: 87.5%") == true
}

// Opens a log with rows at these seconds, in which C jumps at the row `jump`.
fn open_rows(tab: BrowserTab, seconds: [Int], jump: Int) {
  var text = "sensor,A,wire,0,0\nsensor,B,wire,0,0\nsensor,C,wire,0,0\n"
  text.add("time,heading,A north,A east,B north,B east,C north,C east")
  for row, at in seconds {
    text.add("\n{at},0,0,0,0,0,{if row >= jump { 9 } else { 0 }},0")
  }

  tab.add_file("rows.csv", "text/csv", text.bytes)
  tab.click("Paste a log")
  tab.drop_files("Readings", ["rows.csv"])
}

test "each vote can be seen where a slow log speeds up for an incident" {
  tab = open_tab("/")
  open_rows(tab, List.filled_by(100, row => 60 * row) + List.filled_by(90, row => 6000 + row), 130)
  tab.click("Each vote")
  expect tab.texts(css(".vote-lane .cell"))
    == List.filled(6, Text("3/3")) + List.filled(7, Text("2/3"))
}

test "and at any instant, however unevenly the rows are spaced" {
  set_time_limit(120s)
  waits = each([600, 1, 600], [1, 600, 1], [30, 1, 600])
  var seconds: List<Int> = [0]
  for wait in waits {
    for _ in 0..60 { seconds.push(seconds[seconds.size - 1] + wait) }
  }

  tab = open_tab("/")
  for jump in [1, 59, 90, 121, 180] {
    open_rows(tab, seconds, jump)
    tab.click("Each vote")
    cells = tab.texts(css(".vote-lane .cell"))
    expect picked(tab) == clock(seconds[jump] * 1000) and cells.has("2/3") and cells.size <= 15
  }
}
