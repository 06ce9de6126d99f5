import test_tabs { css, open_tab, role }
import ../rules/helpers { north_only }
import ./page_helpers { enter, open_log }

with test_tabs

test "the report lists what was planted in the first incident" {
  tab = open_tab("/")
  expect tab.texts(css(".summary h2")) == ["4 faults found, and 1 stretch can't be decided"]
  expect tab.texts(css(".details .label"))
    == ["Jumped", "Froze", "Drifted", "Drifted", "Silent", "Undecided"]
  onsets = tab.texts(css(".onset"))
  expect onsets[..2] == ["02:13:20", "02:16:10"] and onsets[4..] == ["02:25:50", "02:26:50"]
  expect onsets[2..4].all(onset => "02:20:55" <= onset <= "02:21:05")
}

test "choosing a row zooms to it, and picks the instant when the vote turned" {
  tab = open_tab("/")
  tab.click("Show Taut wire at 02:16:10")
  expect tab.texts(css(".verdict h3")) == ["Taut wire is outvoted"]
  expect tab.texts(css(".in-view")) == ["5 min 29 s in view"]
  tab.press_in("Instant", "left")
  expect tab.texts(css(".verdict h3")) != ["Taut wire is outvoted"]
}

test "a turn on the spot leaves nothing to report" {
  tab = open_tab("/")
  tab.type("Log", "A turn on the spot")
  expect tab.is_visible("No faults found") and tab.is_visible("Nothing to report.")
}

test "the report can be downloaded" {
  tab = open_tab("/")
  tab.click("Download report")
  [file] = tab.downloads() else panic("there should be one download")
  expect file.name == "position-report.txt"
  expect file.text().contains("02:16:10  Taut wire: Froze")
}

test "two frozen sensors that outvote a third are named on the page, in the download and in Help" {
  var text = "sensor,GPS,satellite,0,0\nsensor,Sonar,acoustic,0,0\nsensor,Wire,wire,0,0\n"
  text.add("time,heading,GPS north,GPS east,Sonar north,Sonar east,Wire north,Wire east")
  for at in 0..120 {
    frozen = F64(min(at, 20)) / 10.0
    text.add("\n{at},0,{F64(at) / 10.0},0,{frozen},0,{frozen},0")
  }

  tab = open_tab("/")
  tab.click("Paste a log")
  tab.paste("Readings", text)
  tab.click("Open")
  labels: List<Text> = ["Drifted", "May have frozen", "May have frozen"]
  expect tab.texts(css(".details .label")) == labels
    and tab.texts(css(".sensor-lane .caption")) == labels
  expect tab.texts(css(".details .sensors")) == ["GPS", "Sonar", "Wire"]
  expect tab.texts(css(".onset")) == List.filled(3, Text("00:00:20"))
  expect tab.texts(css(".account"))[0].ends_with("Sonar and Wire may have frozen.")
  tab.click("Download report")
  expect tab.downloads()[0].text().contains("Sonar and Wire may have frozen.")
  tab.click("Help")
  expect tab.has_text(role(:dialog), "exactly the same for 30 seconds or more")
}

test "a log with timestamps has its dates on the page and in the download" {
  var log = north_only(60, (i, at) => if i == 2 and at >= 40 { 9.0 } else { 0.0 })
  log.has_dates = true
  for edit row in log.rows { row.time += 1_798_761_570_000 }
  tab = open_tab("/")
  expect tab.count(css(".dates")) == 0
  open_log(tab, log)
  expect tab.is_visible("The log runs from 2026-12-31 23:59:30 to 2027-01-01 00:00:29 UTC.")
  expect tab.texts(css(".onset")) == ["2027-01-01 00:00:10"]
  tab.click("Download report")
  expect tab.downloads()[0].text().contains("2027-01-01 00:00:10  Wire: Jumped")
}

test "agreement by slack gets a note under the headline, which leads to its widest instant" {
  var log = north_only(120, (i, at) => if i == 1 and at >= 30 { 6.0 } else { 0.0 })
  for at, edit row in log.rows {
    row.heading = if at % 2 == 0 { 357.0 } else { 3.0 }
  }

  tab = open_tab("/")
  open_log(tab, log)
  [note] = tab.texts(css(".summary h2 + .slack-note")) else panic("there should be one note")
  expect ["1 min 29 s", "6.0 m", "00:00:30"].all(figure => note.contains(figure))
  expect tab.is_visible("No faults found") and tab.is_visible("Nothing to report.")
  tab.click(css(".slack-note"))
  expect tab.texts(css(".instant h2")) == ["00:00:30"]
  tab.click("Download report")
  expect tab.downloads()[0].text().ends_with("No faults found.\n{note}\n")
  enter(tab, "Tolerance", "6")
  expect tab.count(css(".slack-note")) == 0
}
