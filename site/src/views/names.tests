// Whether each sensor's name can be read, as a real browser lays the page out.
import test_tabs { BoundingBox, BrowserTab, css, open_tab }
import ../rules/geometry { Mount, Point }
import ../rules/helpers { log_of, north }
import ../rules/log { Sensor }
import ../rules/writing { write_log }

with test_tabs

const fitted: List<(Text, Int, Int)> = [
  ("DGNSS 1 (port mast)", 32, -3),
  ("DGNSS 2 (stbd mast)", 32, 3),
  ("DGNSS 3", 31, 0),
  ("HiPAP port", -10, -4),
  ("HiPAP starboard", -10, 4),
  ("Taut wire port", -28, -9),
  ("Taut wire starboard", -28, 9),
  ("CyScan laser", 20, 0),
]

// The sixth sensor freezes at second 5, and the ship moves off by `speed` metres a second.
fn open_with(named: [(Text, Int, Int)], heading: F64, speed: F64) -> BrowserTab {
  sensors = List.filled_by(named.size, source => {
    (name, forward, starboard) = named[source]
    mount = Mount { forward: forward * 1000, starboard: starboard * 1000 }
    Sensor { name, kind: :other, mount, source }
  })

  log = log_of(
    sensors,
    80,
    _ => heading,
    (i, at) => north(speed * F64(if i == 5 { min(at, 5) } else { at })),
  )
  tab = open_tab("/")
  tab.click("Paste a log")
  tab.paste("Readings", write_log(log))
  tab.click("Open")
  tab.press_in("Instant", "end")
  tab
}

fn is_inside(inner: BoundingBox, outer: BoundingBox) -> Bool {
  outer.x <= inner.x
    and inner.x + inner.width <= outer.x + outer.width + 0.1
    and outer.y - 0.1 <= inner.y
    and inner.y + inner.height <= outer.y + outer.height + 0.1
}

// Each name is there in full, within its frame, and clear of the others.
fn expect_readable(tab: BrowserTab, names: [Text], selector: Str, frame: Str) {
  expect tab.texts(css(selector)) == names
  (boxes, outer) = (tab.bounding_boxes(css(selector)), tab.bounding_box(css(frame)))
  for i, box in boxes {
    expect is_inside(box, outer)
    expect boxes[..i].all(other => not box.overlaps(other))
  }
}

fn expect_whole_in_lists(tab: BrowserTab, names: [Text]) {
  expect_readable(tab, names, ".lane-name .name span", ".timeline")
  expect_readable(tab, names, ".member .name span", ".sources")
  for i in 0..names.size {
    expect not tab.overflows_horizontally(css(".lane-name .sensor-{i} span"))
    expect not tab.overflows_horizontally(css(".member .sensor-{i} span"))
  }

  expect not tab.overflows_horizontally(css("html"))
}

test "eight long names can be told apart in the lanes and in the vote" {
  tab = open_with(fitted, 48.0, 0.2)
  expect tab.texts(css(".verdict h3")) == ["Taut wire port is outvoted"]
  for width in [1280, 390] {
    tab.resize(width, 800)
    expect_whole_in_lists(tab, fitted.map(it => it.0))
  }
}

test "eight long names can be read in the overhead view" {
  tab = open_with(fitted, 48.0, 0.2)
  for width in [1280, 390] {
    tab.resize(width, 800)
    expect_readable(tab, fitted.map(it => it.0), ".sensor-name", ".overhead")
  }
}

test "so can the widest names, which differ in one letter, on one mast and far out of the view" {
  set_time_limit(120s)
  for (letter, heading) in [("W", 270.0), ("m", 135.0), ("水", 0.0)] {
    names = List.filled_by(8, i => "{letter.repeat(10)}{i}{letter.repeat(9)}")
    tab = open_with(names.map(name => (name, 30, 0)), heading, 2.0)
    for width in [1280, 1024, 390] {
      tab.resize(width, 800)
      expect_whole_in_lists(tab, names)
      expect_readable(tab, names, ".sensor-name", ".overhead")
    }

    tab.close()
  }
}
