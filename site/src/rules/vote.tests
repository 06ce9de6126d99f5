const tolerance = 3000

// Each sensor is its source, and how many metres north it puts the ship.
fn standings(sensors: [(Source, F64)]) -> List<Standing> {
  fixes = sensors.map(((source, north)) => Fix { source, position: Point.from_metres(north, 0.0) })
  fixes.map(fix => standing(fixes, fix, tolerance))
}

test "two sources outvote a third, once it's past the tolerance" {
  expect standings([(0, 0.0), (1, 0.0), (2, 3.0)]) == [:agreed, :agreed, :agreed]
  expect standings([(0, 0.0), (1, 0.0), (2, 3.001)]) == [:agreed, :agreed, :outvoted]
}

test "three sensors on one source don't outvote a fourth" {
  expect standings([(0, 9.0), (0, 9.0), (0, 9.0), (1, 0.0)]).all(it => it == :disputed)
}

test "two sources outvote three sensors that share one" {
  expect standings([(0, 9.0), (0, 9.0), (0, 9.0), (1, 0.0), (2, 0.0)])
    == [:outvoted, :outvoted, :outvoted, :agreed, :agreed]
}

test "one sensor of a shared source can be outvoted without its partner" {
  expect standings([(0, 0.0), (0, 9.0), (1, 0.0), (2, 0.0)])
    == [:agreed, :outvoted, :agreed, :agreed]
}

test "a partner is no independent witness" {
  expect standings([(0, 0.0), (0, 9.0), (1, 0.0)]) == [:disputed, :disputed, :disputed]
}

test "without a majority nobody is blamed" {
  expect standings([(0, 0.0), (1, 9.0), (2, 18.0)]).all(it => it == :disputed)
  expect standings([(0, 0.0), (1, 0.0), (2, 9.0), (3, 9.0)]).all(it => it == :disputed)
}

test "a source in the middle takes neither side" {
  expect standings([(0, 0.0), (1, 2.0), (2, 4.0)]) == [:disputed, :agreed, :disputed]
}

test "a source by itself is unchecked" {
  expect standings([(4, 0.0), (4, 1.0)]) == [:unchecked, :unchecked]
}

test "slack is added to the tolerance" {
  stale = Fix { source: 0, position: Point {}, slack: 500 }
  expect agree(stale, Fix { source: 1, position: Point { east: 3500 } }, tolerance)
  expect not agree(stale, Fix { source: 1, position: Point { east: 3501 } }, tolerance)
}

test "somebody is always left standing" (sensors: List<(Source, u8)>) {
  found = standings(sensors.map(((source, place)) => (source, F64(place % 8))))
  expect found.is_empty() or found.any(it => it != :outvoted)
}

// These are metres on a small grid, so that sensors are often about a tolerance apart.
type Step = Int where -3 <= it <= 3
type Extra = Int where 0 <= it <= 2
data Drawn { source: Source, north: Step, east: Step, slack: Extra }

fn Drawn.agrees_with(self, other: Drawn) -> Bool {
  (@north - other.north).pow(2) + (@east - other.east).pow(2) <= (3 + @slack + other.slack).pow(2)
}

// The sources in any majority against the suspect, by README.md's words.
fn plain_majority(all: [Drawn], suspect: Drawn) -> List<Source> {
  var against = Set<Source>()
  for rival in all {
    var sides = Map<Source, Bool>()
    for it in all {
      sides[it.source] =
        (sides.get(it.source) else true) and it.agrees_with(rival) and not it.agrees_with(suspect)
    }

    voters = sides.keys().filter(source => sides.get(source) == true)
    if 2 * voters.size <= sides.size { continue }
    for source in voters { against.add(source) }
  }

  against.keys().sorted()
}

test "the vote matches a plain count, with partners that differ and with slack" (
  drawn: List<Drawn>,
) {
  all = drawn[..min(drawn.size, most_sensors)]
  fixes = all.map(it => Fix {
    source: it.source,
    position: Point { north: it.north * 1000, east: it.east * 1000 },
    slack: it.slack * 1000,
  })

  for i, it in all {
    against = plain_majority(all, it)
    expected: Standing = if not against.is_empty() {
      :outvoted
    } else if all.any(
      other => not it.agrees_with(other) and plain_majority(all, other).is_empty()
    ) {
      :disputed
    } else if all.all(other => other.source == it.source) {
      :unchecked
    } else {
      :agreed
    }

    expect standing(fixes, fixes[i], tolerance) == expected
    expect sources_against(fixes, fixes[i], tolerance) == against
  }
}
