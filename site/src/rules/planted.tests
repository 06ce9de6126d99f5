// Plants faults in a sensor that's less tidy than the simulator's, and expects to find just those.
import ./faults { Fault, faults }
import ./geometry { Point }
import ./helpers { north, steady_log, tolerance }
import ./log { Log }
import ./replay { replay }

type Mishap = jump | drift
type Metres = Int where 8 <= it <= 30

// It lasts for `length` seconds, and a drift reaches its size at the end.
data Planted { mishap: Mishap, size: Metres }

const length = 100

fn Planted.error(self, age: Int) -> Point {
  if not (0 <= age < length) { return Point {} }
  north(F64(@size) * if @mishap == :jump { 1.0 } else { F64(age) / F64(length) })
}

// A healthy sensor's steady error, which is within the tolerance.
type Tenths = Int where 0 <= it <= 28
data Bias { tenths: Tenths, bearing: u8 }

// The wire has each of these faults, from the second that's given with it.
fn wire_log(seconds: Size, bias: Bias, planted: [(Int, Planted)]) -> Log {
  steady_log(seconds, (i, at) => {
    var place = Point { east: at % 2 * 10 }
    if i == 2 {
      place = place.plus(Point.toward(F64(bias.bearing) * 1.5, F64(bias.tenths) / 10.0))
      for (start, fault) in planted { place = place.plus(fault.error(at - start)) }
    }

    some(place)
  })
}

fn wire_faults(log: Log) -> List<Fault> { faults(replay(log, tolerance), 2, tolerance) }

fn expect_found(found: Fault, start: Int, planted: Planted) {
  expect found.last == start + length - 1
  match planted.mishap {
    :jump => {
      expect found.onset == start
      expect found.pattern is :jumped(step) and step.minus(planted.error(0)).is_within(100)
    }
    :drift => expect found.pattern is :drifted(_) and (found.onset - start).abs() <= 1
  }
}

type Rest = Int where 70 <= it <= 200

test "two faults over a minute apart are both listed, whatever the sensor's steady error" (
  bias: Bias,
  first: Planted,
  rest: Rest,
  second: Planted,
) {
  planted = [(40, first), (40 + length + rest, second)]
  found = wire_faults(wire_log(450, bias, planted))
  expect found.size == 2
  for i, (start, fault) in planted { expect_found(found[i], start, fault) }
}
