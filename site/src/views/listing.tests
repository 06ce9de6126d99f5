// Shortest listed, as the page shows it.
import test_tabs { BrowserTab, css, open_tab }
import ../rules/helpers { four_jumps, north_only, silence_and_gap }
import ../rules/log { Log }
import ./page_helpers { enter, open_log }

with test_tabs

const onsets: List<Text> = ["00:00:20", "00:01:00", "00:01:50", "00:02:40"]

fn tab_with(log: Log) -> BrowserTab {
  tab = open_tab("/")
  open_log(tab, log)
  tab
}

fn text_of(tab: BrowserTab, selector: Str) -> Text { tab.texts(css(selector)).join(", ") }

// The picked instant, and the position plot's axis.
fn place(tab: BrowserTab) -> Text {
  "{text_of(tab, ".instant h2")} {text_of(tab, "[aria-label=Direction] [aria-pressed=true]")}"
}

fn download(tab: BrowserTab, button: Str) -> Text {
  tab.click(button)
  (tab.downloads().last() else panic("there should be a download")).text()
}

fn expect_both_reports(tab: BrowserTab, headline: Str, rows: [Text]) {
  expect text_of(tab, ".summary h2") == headline and tab.texts(css(".onset")) == rows
  written = download(tab, "Download report")
  expect written.lines().has("{headline}.")
  expect written.lines()[2..].filter(it => it.starts_with("00:")).map(it => Text(it[..8])) == rows
}

test "both reports lose the brief faults at once, and get them back at 0" {
  tab = tab_with(four_jumps())
  expect tab.value("Shortest listed") == "0"
  expect_both_reports(tab, "4 faults found", onsets)
  enter(tab, "Shortest listed", "1")
  expect_both_reports(tab, "4 faults found", onsets)
  enter(tab, "Shortest listed", "5")
  expect_both_reports(tab, "2 faults found", onsets[2..])
  expect text_of(tab, ".size") == "7.0 m, 9.0 m" and text_of(tab, ".lasted") == "5 s, 40 s"
  expect text_of(tab, ".brief-note")
    == "Shortest listed is 5 s, which leaves out 2 faults. Sonar: 2 faults, the largest 20.0 m."
  for text in ["6", "40"] {
    enter(tab, "Shortest listed", text)
    expect_both_reports(tab, "1 fault found", onsets[3..])
  }

  enter(tab, "Shortest listed", "600")
  expect_both_reports(tab, "No faults listed", [])
  expect tab.is_visible("Nothing lasted that long.")
  enter(tab, "Shortest listed", "0")
  expect_both_reports(tab, "4 faults found", onsets)
  expect tab.count(css(".brief-note")) == 0
}

test "a brief undecided stretch loses its row, and a row still leads to its own finding" {
  tab = tab_with(four_jumps(wire_blanks: [(170, 170), (185, 190)]))
  enter(tab, "Shortest listed", "6")
  expect_both_reports(tab, "1 fault found, and 1 stretch can't be decided", [
    "00:02:40", "00:03:05",
  ])
  tab.click("Show GPS and Sonar at 00:03:05")
  expect text_of(tab, ".instant h2") == "00:03:05"
}

test "a short silence and a short gap keep their rows" {
  var log = four_jumps(wire_blanks: [(220, 231)])
  log.rows.remove_range(260, 275)
  tab = tab_with(log)
  enter(tab, "Shortest listed", "30")
  expect text_of(tab, ".details .label") == "Jumped, Silent, No rows"
  expect_both_reports(tab, "1 fault found, and 1 stretch can't be decided", [
    "00:02:40", "00:03:40", "00:04:20",
  ])
}

test "both reports name a sensor whose faults have lost their rows" {
  tab = tab_with(silence_and_gap(true))
  enter(tab, "Shortest listed", "5")
  expect_both_reports(tab, "No faults listed, and 1 stretch can't be decided", [
    "00:03:40", "00:04:20",
  ])
  note = "Shortest listed is 5 s, which leaves out 2 faults. Sonar: 2 faults, the largest 200.0 m."
  expect text_of(tab, ".brief-note") == note and download(tab, "Download report").lines().has(note)

  open_log(tab, silence_and_gap(false))
  expect_both_reports(tab, "No sensor is blamed, and 1 stretch can't be decided", [
    "00:03:40", "00:04:20",
  ])
  expect tab.count(css(".brief-note")) == 0
}

test "an entry that isn't whole seconds from 0 to 600 changes nothing" {
  tab = tab_with(four_jumps())
  enter(tab, "Shortest listed", "5")
  for text in ["-1", "601", "2.5", "abc", ""] {
    enter(tab, "Shortest listed", text)
    expect_both_reports(tab, "2 faults found", onsets[2..])
    expect tab.value("Shortest listed") == "5"
  }
}

test "the field's arrows stop at 0 and at 600" {
  (limit, arrow) = each(("0", "down"), ("600", "up"))
  tab = open_tab("/")
  enter(tab, "Shortest listed", limit)
  tab.press_in("Shortest listed", arrow)
  expect tab.value("Shortest listed") == limit
}

test "a downloaded log doesn't hold the setting" {
  tab = tab_with(four_jumps())
  before = download(tab, "Download this log")
  enter(tab, "Shortest listed", "5")
  expect download(tab, "Download this log") == before
}

test "the one long fault among many blips is shown, even from the table's second page" {
  tab = tab_with(north_only(700, (i, at) => {
    if i == 1 and (at % 20 == 10 or at >= 650) { 9.0 } else { 0.0 }
  }))

  tab.click("Next page")
  enter(tab, "Shortest listed", "2")
  expect_both_reports(tab, "1 fault found", ["00:10:50"])
}

test "the setting outlasts a log, which opens on a finding that has a row and goes only to those" {
  tab = tab_with(four_jumps())
  expect place(tab) == "00:00:20 East"
  enter(tab, "Shortest listed", "5")
  open_log(tab, four_jumps())
  expect tab.value("Shortest listed") == "5" and place(tab) == "00:01:50 North"
  expect tab.is_disabled("Previous finding")
  tab.click("Next finding")
  expect place(tab) == "00:02:40 North"

  tab.press_in("Instant", "home")
  for _ in 0..2 { tab.press_in("Instant", "shift+right") }
  expect place(tab) == "00:00:20 North" and text_of(tab, ".verdict h3") == "Sonar is outvoted"
  tab.click("Next finding")
  expect place(tab) == "00:01:50 North"
}

test "a log in which no finding has a row opens at its start, with nowhere to go" {
  tab = open_tab("/")
  enter(tab, "Shortest listed", "41")
  open_log(tab, four_jumps())
  expect place(tab) == "00:00:00 East" and tab.is_disabled("Next finding")
}

fn drawn(tab: BrowserTab) -> List<Text?> {
  paths = [
    ".sensor-lane[data-sensor='1'] path.tone-outvoted",
    ".vote-lane path.tone-undecided",
    ".position path.sensor-1",
    ".disagreement path.sensor-1:not(.disputed)",
  ]
  paths.map(it => tab.attribute(css(it), "d")).list()
    + [some(place(tab)), some(text_of(tab, ".lanes .caption, .instant"))]
}

test "the lanes, the plots and the vote stay as they are" {
  tab = tab_with(four_jumps(wire_blanks: [(170, 170), (185, 190)]))
  before = drawn(tab)

  // Of 299 seconds, Sonar is first outvoted from 19.5 to 20.5.
  expect before[0]?.starts_with("M65.2 0V100H68.6V0Z") == true
  for text in ["5", "600"] {
    enter(tab, "Shortest listed", text)
    expect drawn(tab) == before
  }
}

test "the field is above the table, and it and the note fit a narrow phone" {
  tab = tab_with(four_jumps(wire_blanks: [(170, 170), (185, 190)]))
  tab.resize(320, 600)
  enter(tab, "Shortest listed", "6")
  field = tab.bounding_box(css(".shortest"))
  expect field.x >= 0.0 and field.x + field.width <= 320.0
  expect field.y + field.height <= tab.bounding_box(css(".details table")).y
  expect tab.count(css(".brief-note")) == 1 and not tab.overflows_horizontally(css("html"))
}
