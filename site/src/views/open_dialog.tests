import test_tabs { BrowserTab, css, open_tab, role }
import ../rules/recorded { metres_header, three_bad_rows, three_lines }

with test_tabs

fn open_example() -> BrowserTab {
  tab = open_tab("/")
  tab.click("Paste a log")
  tab.click("Fill in an example")
  tab.click("Open")
  tab
}

test "the example's report, ballot and charts are as worked out by hand" {
  tab = open_example()
  expect tab.texts(css(".onset")) == ["14:02:00", "14:03:00", "14:03:00"]
  expect tab.texts(css(".details .label")) == ["Jumped", "Silent", "Undecided"]
  expect tab.texts(css(".details .size")) == ["6.0 m", "–", "6.1 m"]
  expect tab.texts(css(".details .lasted")) == ["1 min", "30 s", "30 s"]
  expect tab.texts(css(".instant header > :not(div)")) == ["14:02:00", "Heading 090°"]
  expect tab.texts(css(".member .distance")) == ["0.1 m", "0.1 m", "0.1 m", "6.0 m"]

  // The fifth of eight rows is 571.4 across, and 6.0 m is 14.3 down an axis of 7 m.
  expect tab.attribute(css(".disagreement path.sensor-3"), "d")?.contains("L571.4 14.3L") == true
  tab.click("North")
  expect tab.texts(css(".position .tick")) == ["-2", "0", "2", "4", "6", "8"]
  expect tab.texts(css(".heading .tick")) == ["000°", "045°", "090°"]
}

const readme: [u8] = embed "../../../README.md"

test "README.md's log opens as it's shown, and gives the finding that it says" {
  [_, log, _, finding, ..] = readme.utf8_lossy().split_text("```\n").list().map(it => Text(it))
    else panic("README.md should begin with a log and its finding")
  tab = open_tab("/")
  tab.click("Paste a log")
  tab.paste("Readings", log)
  tab.click("Open")
  expect tab.texts(css(".summary h2")) == ["1 fault found"]
  expect tab.texts(css(".onset, .details .label, .details .size"))
    == ["14:00:30", "Jumped", "6.0 m"]
  tab.click("Download report")
  expect tab.downloads().last()?.text().ends_with("1 fault found.\n\n{finding}") == true
}

test "the overhead view has the bow to the east, and the wire's reading 11 m north" {
  tab = open_example()
  expect tab.attribute(css(".ship"), "transform") == "translate(134 172) rotate(90)"

  // A metre is 3 units long on the ship, and 9.2 in the close-up, whose middle is (340, 250).
  expect tab.attribute(css(".arm.sensor-3 .mark"), "transform") == "translate(134.2 139)"
  expect tab.attribute(css(".arm.sensor-2 .mark"), "transform") == "translate(103.9 172)"
  expect tab.texts(css(".across")) == ["20 m across"]
  expect tab.attribute(css(".close-up .sensor-3 .mark"), "transform") == "translate(340.5 194.8)"
  radius = tab.attribute(css(".sensor-3 .ring"), "r")?.to_float() else 0.0
  expect radius.is_near(1.5 * 9.2, 0.01)
  expect tab.count(css(".platform")) == 0
}

test "a mistake is shown by its line, and leaves the open log and the draft alone" {
  tab = open_tab("/")
  tab.click("Paste a log")
  tab.click("Open")
  expect tab.texts(css(".alert")) == ["Line 1: There's nothing to read yet."]
  typed = "sensor,A,wire,0,0\ntime,heading,A north,A east\n0,north,1,2"
  tab.type("Readings", typed)
  expect tab.count(css(".alert")) == 0
  tab.click("Open")
  expect tab.texts(css(".alert")) == ["Line 3: “north” should be a number, for a heading."]
  tab.click("Cancel")
  expect tab.value("Log") == "bad_night"
  tab.click("Paste a log")
  expect tab.value("Readings") == typed
}

test "a pasted log keeps its changed sensors while a simulation is open" {
  tab = open_example()
  tab.click("Sensors")
  tab.type("Sonar: Source", "A, shared with GPS 1 and GPS 2")
  tab.type("Log", "The frozen wire")
  expect tab.count(css(".platform")) == 1
  tab.type("Log", "Pasted log")
  expect tab.value("Sonar: Source") == "0"
  expect tab.texts(css(".summary h2")) == ["No sensor is blamed, and 1 stretch can't be decided"]
}

test "the smallest log opens, even from a zoomed view, and even with no readings in it" {
  tab = open_tab("/")
  tab.click("Each vote")
  tab.click("Sensors")
  tab.click("Paste a log")
  tab.type("Readings", "sensor,A,wire,0,0\ntime,heading,A north,A east\n0,0,,\n0.001,0,,")
  tab.click("Open")
  tab.click("Each vote")
  expect tab.is_visible("There's no second source to compare with")
    and tab.is_visible("No readings")
}

test "a downloaded log opens as a file with the same findings, and a bad file is refused" {
  tab = open_tab("/")
  onsets = tab.texts(css(".onset"))
  tab.click("Download this log")
  tab.add_file("night.csv", "text/csv", tab.downloads()[0].text().bytes)
  tab.add_file("notes.txt", "text/plain", "\nhello".bytes)
  tab.click("Paste a log")
  tab.drop_files("Readings", ["notes.txt"])
  expect tab.has_text(role(:alert), "notes.txt, line 2:")
  tab.drop_files("Readings", ["night.csv"])
  expect tab.is_visible("night.csv has 1,201 rows from 4 sensors.")
    and tab.texts(css(".onset")) == onsets
}

test "eight hours of readings open, with each of their faults" {
  set_time_limit(120s)
  var text = "sensor,A,wire,0,0\nsensor,B,wire,0,0\nsensor,C,wire,0,0\n"
  text.add("time,heading,A north,A east,B north,B east,C north,C east")
  for at in 0..28_800 {
    text.add("\n{at},0,0,0,{if at % 1000 == 500 { 9 } else { 0 }},0,0,0")
  }

  tab = open_tab("/")
  tab.add_file("watch.csv", "text/csv", text.bytes)
  tab.click("Paste a log")
  tab.drop_files("Readings", ["watch.csv"])
  expect tab.texts(css(".summary h2")) == ["29 faults found"]
  tab.click("Next page")
  expect tab.texts(css(".onset")) == ["07:05:00", "07:21:40", "07:38:20", "07:55:00"]

  // The table's second page mustn't outlast the log that needed one.
  tab.type("Log", "The frozen wire")
  expect tab.texts(css(".onset")) == ["02:15:00"]
}

test "the browser asks before a pasted log is lost to a reload" {
  tab = open_example()
  tab.reload()
  expect tab.browser_messages() == ["Leave site?"]
}

test "a pasted log or a file opens without its bad rows only when the offer is taken" {
  text = three_bad_rows("{three_lines}\n{metres_header}", "1, 2, 1, 2, 1, 2")
  name = each("Pasted log", "ship.csv")
  tab = open_tab("/")
  tab.add_file("ship.csv", "text/csv", text.bytes)
  tab.click("Paste a log")
  if name == "ship.csv" {
    tab.drop_files("Readings", [name])
  } else {
    tab.paste("Readings", text)
    tab.click("Open")
  }

  expect tab.has_text(role(:alert), "ine 25: Cell 2 is blank") and tab.value("Log") == "bad_night"
  tab.click("Leave out 3 rows")
  expect tab.is_visible("{name} has 178 rows from 3 sensors.")
  expect tab.texts(css(".details .warning")) == ["3 rows were left out, the first at line 25."]
  tab.click("Download report")
  expect tab.downloads()[0].text().contains("3 rows were left out, the first at line 25.")
}

test "the offer goes when the text is changed" {
  tab = open_tab("/")
  tab.click("Paste a log")
  tab.type("Readings", "sensor,A,wire,0,0\ntime,heading,A north,A east\n0,0,1,2\n1,0,1,2\n2")
  tab.click("Open")
  expect tab.is_visible("Leave out 1 row")
  tab.type("Readings", "sensor")
  expect tab.count(css(".offer")) == 0
}
