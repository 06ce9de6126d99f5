// Puts each name near its mark, inside the picture and clear of the other names.

pub data Spot { x: F64, y: F64, name: Text }

// The middle of a name, or of a mark, and how far it reaches on each side.
pub data Patch { x: F64, y: F64, half_width: F64, half_height: F64 }

const mark_radius = 9.0
const half_line = 7.5

// A name has this much room at each end.
const margin = 2.0

// A name is beside its mark if it's no farther from it than this.
const beside = mark_radius + margin

// A name would sooner move this far than cover something.
const cost_of_covering = 100.0

// The patches are in the same order as the spots. No name covers a mark or `keep_clear`, if it can
// be helped. A name gets in the way of two lines at most, so the picture has to be at least two
// lines high for each.
pub fn place_names(spots: [Spot], keep_clear: [Patch], width: F64, height: F64) -> List<Patch> {
  var taken = keep_clear.list(), names = List<Patch>()
  for spot in spots {
    taken.push(Patch { x: spot.x, y: spot.y, half_width: mark_radius, half_height: mark_radius })
  }

  for spot in spots {
    free = choices(spot, width, height).filter(it => not names.any(other => overlap(it, other)))
    name = free.min_by(
      it => cost_of_covering * F64(taken.count(other => overlap(it, other))) + it.detour(spot)
    ) else panic("there's a free line for each name")
    names.push(name)
  }

  names
}

// Right, left, below and above, and then on every line of the picture. Each is moved inside it.
fn choices(spot: Spot, width: F64, height: F64) -> List<Patch> {
  half_width = min((spot.name.chars.list().sum(letter_width) / 2.0).ceil() + margin, width / 2.0)
  (across, down) = (half_width + beside - margin, half_line + mark_radius)
  var places: List<(F64, F64)> = [
    (across, spot.y),
    (-across, spot.y),
    (0.0, spot.y + down),
    (0.0, spot.y - down),
  ]
  for line in 0..(height / (2.0 * half_line)).floor().to_int_clamped() {
    for dx in [across, -across, 0.0] { places.push((dx, F64(2 * line + 1) * half_line)) }
  }

  places.map(((dx, y)) => Patch {
    x: (spot.x + dx).clamp(half_width, width - half_width),
    y: y.clamp(half_line, height - half_line),
    half_width,
    half_height: half_line,
  })
}

// The font isn't known, so these are guesses, and a name is drawn to fit the length that they give.
table letter_width(letter: Char) -> F64 {
  ' ' or 'i' or 'j' or 'l' or 'I' or '.' or ',' or ':' or '\'' => 3.2
  'f' or 'r' or 't' or '(' or ')' or '-' or '/' => 4.0
  'm' or 'w' or 'M' or 'W' => 9.8
  'A'..='Z'                => 7.7
  '\u{0}'..='\u{1fff}'     => 6.3
  else                     => 11.0
}

pub fn Patch.text_length(self) -> F64 { 2.0 * (@half_width - margin) }

// The point of a patch that's nearest to a mark.
pub fn Patch.nearest_to(self, spot: Spot) -> (F64, F64) {
  (
    spot.x.clamp(@x - @half_width, @x + @half_width),
    spot.y.clamp(@y - @half_height, @y + @half_height),
  )
}

// How much farther a name is from its mark than one that's beside it.
pub fn Patch.detour(self, spot: Spot) -> F64 {
  (x, y) = @nearest_to(spot)
  max(0.0, (x - spot.x).hypot(y - spot.y) - beside)
}

fn overlap(a: Patch, b: Patch) -> Bool {
  (a.x - b.x).abs() < a.half_width + b.half_width
    and (a.y - b.y).abs() < a.half_height + b.half_height
}

test "the names of marks in a row go round one another" {
  spots = [100.0, 130.0, 160.0, 190.0].map(x => Spot { x, y: 100.0, name: "GPS 1" })
  expect place_names(spots, [], 300.0, 200.0).map(it => (it.x, it.y))
    == [(72.0, 100.0), (130.0, 116.5), (160.0, 83.5), (218.0, 100.0)]
}
