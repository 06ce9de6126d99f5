// Readings in whole metres seem to move against each other, though the sensors haven't. This says
// how much of a movement may be no more than that.
import ./geometry { Point, metre }
import ./log { Log }
import ./replay { Instant }
import ./vote { Source }

// A sensor is `unknown` if it only ever gives one reading, which is whole, since it may have frozen
// there by chance.
pub type Precision = whole | decimal | unknown

// This goes by the readings as they were recorded, since a shift gives whole ones decimals.
pub fn precision(recorded: Log, sensor: Int) -> Precision {
  readings = recorded.rows.filter_map(row => row.readings[sensor])
  if readings.any(it => it.north % metre != 0 or it.east % metre != 0) { return :decimal }
  if readings.any(it => it != readings[0]) { :whole } else { :unknown }
}

// How far rounding can move a source against a sensor during a run, both north and east. It's a
// metre for each that's rounded. A log with decimals gets this only where the ship turns.
pub fn play(precisions: [Precision], run: [Instant], sensor: Int, source: Source) -> Int {
  if precisions.has(:decimal) and run.all(it => it.heading == run[0].heading) { return 0 }
  is_source_rounded = List
    .filled_by(precisions.size, other => other)
    .any(
      other => precisions[other] != :decimal
        and run.any(it => it.sightings[other]?.fix.source == source)
    )
  metre * rounded_sides(precisions[sensor], is_source_rounded)
}

table rounded_sides(own: Precision, is_source_rounded: Bool) -> Int {
  :whole or :unknown   | true  => 2
  :decimal             | true  => 1
  :whole               | false => 1
  :decimal or :unknown | false => 0
}

// The length of what's left of a step, once that play is taken off.
pub fn beyond(step: Point, allowed: Int) -> Int {
  Point {
    north: max(0, step.north.abs() - allowed),
    east: max(0, step.east.abs() - allowed),
  }.length()
}
