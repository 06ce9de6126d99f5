import test_tabs { BrowserTab, css, open_tab }

with test_tabs

fn verdict(tab: BrowserTab) -> List<Text> { tab.texts(css(".verdict > *")) }

test "a jumped receiver is outvoted, and its source abstains, but otherwise has just one vote" {
  tab = open_tab("/")
  expect verdict(tab)
    == ["GPS 2 is outvoted", "2 of the 3 sources agree on a position more than 3.0 m from it."]
  expect tab.texts(css(".source small")) == ["abstains", "1 vote", "1 vote"]
  expect tab.texts(css(".member strong")) == ["Agrees", "Outvoted", "Agrees", "Agrees"]
  tab.press_in("Instant", "left")
  expect verdict(tab)[0] == "All 3 sources agree"
  expect tab.texts(css(".source small")) == ["1 vote", "1 vote", "1 vote"]
}

test "with two sources left, both are in dispute and neither is blamed" {
  tab = open_tab("/")
  tab.type("Log", "Only two sources left")
  tab.press_in("Instant", "end")
  expect verdict(tab)[0] == "Can't be decided" and verdict(tab)[1].ends_with("neither is blamed.")
  expect tab.texts(css(".source small")) == ["1 vote", "1 vote", "no vote"]
  expect tab.texts(css(".member strong")) == ["In dispute", "In dispute", "In dispute", "Silent"]
}

test "a reading that has stopped changing says for how long" {
  tab = open_tab("/")
  tab.click("Next finding")
  expect tab.texts(css(".instant h2")) == ["02:17:24"]
  expect tab.texts(css(".member small")).filter(note => note != "") == ["same for 1 min 14 s"]
}

// Two receivers share a source, and the first is at 0. The other sensors are this far north.
fn votes_shown(tab: BrowserTab, partner: Int, sonar: Int, wire: Int) -> List<Text> {
  cells = "0,0,0,{partner},0,{sonar},0,{wire},0"
  tab.click("Paste a log")
  tab.type(
    "Readings",
    """
      sensor,A,satellite,0,0,Sky
      sensor,B,satellite,0,0,Sky
      sensor,C,acoustic,0,0
      sensor,D,wire,0,0
      time,heading,A north,A east,B north,B east,C north,C east,D north,D east
      0,{cells}
      1,{cells}
      """,
  )
  tab.click("Open")
  tab.texts(css(".source small"))
}

test "a split source abstains even if nobody is outvoted, which is why there's no majority" {
  expect votes_shown(open_tab("/"), 9, 0, -9) == ["abstains", "1 vote", "1 vote"]
}

test "wherever the others are, partners that no position could satisfy have no vote" {
  set_time_limit(120s)
  tab = open_tab("/")
  for (partner, expected) in [(0, "1 vote"), (9, "abstains")] {
    for sonar in [0, 9, 20] {
      for wire in [-9, 20] { expect votes_shown(tab, partner, sonar, wire)[0] == expected }
    }
  }
}
