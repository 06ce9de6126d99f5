import test_tabs { css, open_tab }

test "the ship has two outlines while two sources disagree, and one otherwise" with test_tabs {
  tab = open_tab("/")
  expect tab.count(css(".ship")) == 1 and tab.count(css(".ship.undecided")) == 0
  expect tab.count(css(".sensor-1 .halo.tone-outvoted")) == 1 and tab.count(css(".halo")) == 1
  expect tab.count(css(".sensor-1 .ring.tone-outvoted")) == 1
  tab.type("Log", "Only two sources left")
  expect tab.count(css(".ship.undecided")) == 2 and tab.count(css(".halo.tone-outvoted")) == 0
}

// Marks are often near one another, and can be far outside the view.
type Letters = Int where 1 <= it <= 60
type Near = Int where -20 <= it <= 20
type Marks = List<(Near, Near, Letters)> where it.size <= 8
type Across = Int where -600 <= it <= 600

test "wherever the marks are, each name is inside the view and clear of the others" (
  x: Across,
  y: Across,
  spread: u8,
  drawn: Marks,
) {
  spots = drawn.map(((dx, dy, letters)) => Spot {
    x: ship_x + F64(x) + F64(dx * spread) / 10.0,
    y: ship_y + F64(y) + F64(dy * spread) / 10.0,
    name: "W".repeat(letters),
  })

  names = place_names(spots, keep_clear, width, height)
  expect names.size == spots.size
  for i, name in names {
    expect name.half_width <= name.x <= width - name.half_width
    expect name.half_height <= name.y <= height - name.half_height
    expect names[..i].all(
      other => (name.x - other.x).abs() >= name.half_width + other.half_width
        or (name.y - other.y).abs() >= name.half_height + other.half_height
    )
  }
}
