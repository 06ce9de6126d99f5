import test_tabs { BrowserTab, css, open_tab }
import ../rules/helpers { north_only, with_gap }
import ./page_helpers { open_log }

with test_tabs

// Rows from second 0 to 9, and from 91 to 100. `place` is given a sensor and a row.
fn open_with_gap(place: fn(Int, Int) -> F64?) -> BrowserTab {
  tab = open_tab("/")
  open_log(tab, with_gap(north_only(20, place), 10, 81))
  tab
}

test "the vote and the lines stop at a gap, and start again at its end" {
  tab = open_with_gap((_, _) => 0.0)
  expect tab.attribute(css(".vote-lane path.tone-agreed"), "d")
    == "M0 0V100H95V0ZM910 0V100H1000V0Z"
  expect tab.attribute(css(".heading path"), "d")?.contains("L90 100M910 100") == true
  expect tab.texts(css(".vote-lane .caption")) == ["No rows"]
  expect tab.texts(css(".onset, .details .label, .size, .lasted"))
    == ["00:00:10", "No rows", "–", "1 min 21 s"]
}

// Whether any stroke of a path has points on both sides of the chart's middle.
fn crosses_middle(path: Str) -> Bool {
  path.split('M').list().any(stroke => {
    corners = stroke.replace("H", "L").replace("V", " ")
    across = corners.split('L').list().filter_map(it => it.cut(' ').0.to_float())
    across.any(x => x < 500.0) and across.any(x => x >= 500.0)
  })
}

test "nothing else on the timeline crosses it either, whichever way the vote goes" {
  (sonar, wire) = each((0.0, 9.0), (-9.0, 9.0))
  tab = open_with_gap((i, at) => if at < 5 { 0.0 } else { [0.0, sonar, wire][i] })
  charts: List<Text> = [".disagreement", ".position", ".heading", ".strip"]
  for chart in charts + List.filled_by(4, i => ".lane:nth-child({i + 1}) >") {
    paths = tab.count(css("{chart} svg > path"))
    expect paths > 0
    for nth in 1..=paths {
      expect tab.attribute(css("{chart} svg > path:nth-child({nth})"), "d")
          .map(it => crosses_middle(it))
        == false
    }
  }

  tab.click("Show the gap at 00:00:10")
  lane = tab.bounding_box(css(".vote-lane"))
  for box in tab.bounding_boxes(css(".cell, .sensor-lane .caption, .cursor")) {
    expect box.x + box.width <= lane.x + 0.1 * lane.width or box.x >= lane.x + 0.9 * lane.width
  }
}

test "the close-up's trails and a reading's age leave the gap out" {
  tab = open_with_gap((_, _) => 0.0)
  tab.press_in("Instant", "end")
  expect tab.attribute(css(".sensor-0 .trail"), "d")?.split('L').list().size == 10
  expect tab.texts(css(".member small")) == List.filled(3, Text("same for 19 s"))
}

test "a caption's words are shown whole or not at all" {
  tab = open_tab("/")
  var shown = 0, hidden = 0
  for width in [320, 390, 600, 800, 1280] {
    tab.resize(width, 800)
    captions = tab.bounding_boxes(css(".lane .caption"))
    for i, words in tab.bounding_boxes(css(".lane .caption span")) {
      box = captions[i]
      if words.y >= box.y + box.height - 0.1 {
        hidden += 1
      } else {
        shown += 1
        expect words.x + words.width <= box.x + box.width + 0.1
        expect words.y + words.height <= box.y + box.height + 0.1
      }
    }

    expect not tab.overflows_horizontally(css(".vote-lane .caption span"))
  }

  expect shown > 0 and hidden > 0
}
