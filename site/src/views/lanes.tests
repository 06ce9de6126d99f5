import test_tabs { BrowserTab, css, open_tab }
import ../rules/helpers { centered_log, with_gap }
import ./page_helpers { open_log }

with test_tabs

// Rows from second 0 to 9, and from 91 to 100. `place` is given a sensor and a row.
fn open_with_gap(place: fn(Int, Int) -> F64?) -> BrowserTab {
  tab = open_tab("/")
  open_log(tab, with_gap(centered_log(20, place), 10, 81))
  tab
}

test "the vote and the lines stop at a gap, and start again at its end" {
  tab = open_with_gap((_, _) => 0.0)
  expect tab.attribute(css(".vote-lane path.tone-agreed"), "d")
    == "M0 0V100H95V0ZM910 0V100H1000V0Z"
  expect tab.attribute(css(".heading path"), "d")?.contains("L90 100M910 100") == true
}
