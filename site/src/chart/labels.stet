// Puts each name beside its mark, wherever it covers least.

pub data Spot { x: F64, y: F64, name: Text }

// The middle of a name, or of a mark, and how far it reaches on each side.
pub data Patch { x: F64, y: F64, half_width: F64, half_height: F64 }

const mark_radius = 9.0
const half_letter = 3.2
const half_line = 6.0

// The patches are in the same order as the spots. No name covers `keep_clear`, if it can be helped.
pub fn place_names(spots: [Spot], keep_clear: [Patch]) -> List<Patch> {
  var taken = keep_clear.list(), names = List<Patch>()
  for spot in spots {
    taken.push(Patch { x: spot.x, y: spot.y, half_width: mark_radius, half_height: mark_radius })
  }

  for spot in spots {
    name = choices(spot).min_by(choice => taken.count(other => overlap(choice, other)))
      else panic("there are four choices")
    names.push(name)
    taken.push(name)
  }

  names
}

// Right, left, below and above.
fn choices(spot: Spot) -> List<Patch> {
  half_width = half_letter * F64(spot.name.char_count())
  (across, down) = (half_width + mark_radius + 2.0, half_line + mark_radius + 1.0)
  [(across, 0.0), (-across, 0.0), (0.0, down), (0.0, -down)].map(((dx, dy)) => Patch {
    x: spot.x + dx,
    y: spot.y + dy,
    half_width,
    half_height: half_line,
  })
}

fn overlap(a: Patch, b: Patch) -> Bool {
  (a.x - b.x).abs() < a.half_width + b.half_width
    and (a.y - b.y).abs() < a.half_height + b.half_height
}

test "the names of marks in a row go round one another" {
  spots = [0.0, 30.0, 60.0, 90.0].map(x => Spot { x, y: 0.0, name: "GPS 1" })
  expect place_names(spots, []).map(it => (it.x, it.y))
    == [(-27.0, 0.0), (30.0, 16.0), (60.0, -16.0), (117.0, 0.0)]
}
