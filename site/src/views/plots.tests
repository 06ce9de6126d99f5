import test_tabs { BrowserTab, css, open_tab }
import ../rules/helpers { mounted_apart, north, north_only }
import ./page_helpers { open_log }

with test_tabs

fn plotted(tab: BrowserTab) -> Text {
  tab.texts(css("[aria-label=Direction] [aria-pressed=true]")).join("")
}

test "opening a log or choosing a fault picks the axis that shows it, and a silence picks none" {
  tab = open_tab("/")
  tab.click("East")
  open_log(tab, mounted_apart(180, (i, at) => match i {
    0 if 20 <= at < 40 => north(-9.0)
    1 if 100 <= at < 120 => Point.from_metres(4.0, -9.0)
    2 if at >= 150 => none
    else => Point {}
  }))

  expect plotted(tab) == "North" and tab.texts(css(".position .tick")).has("-10")
  tab.click("Show Sonar at 00:01:40")
  expect plotted(tab) == "East"
  tab.click("Previous finding")
  expect plotted(tab) == "North"
  tab.click("Show Wire at 00:02:30")
  expect plotted(tab) == "North"
  tab.click("East")
  expect plotted(tab) == "East"
}

test "with no fault it goes by the first dispute" {
  tab = open_tab("/")
  open_log(tab, north_only(20, (i, _) => F64(i) * 9.0))
  expect plotted(tab) == "North"
  open_log(tab, north_only(20, (_, _) => 0.0))
  expect plotted(tab) == "East"
}

test "the disagreement's caption says that slack is taken off" {
  expect open_tab("/").has_text(css(".charts"), "metres from the majority, with slack taken off")
}
