// Makes up the log of a ship that's holding still, with faults planted in it. The rest of the page
// sees only the log, just as if it had been pasted.
import math { pi }
import random
import ./geometry { Mount, Point }
import ./log { Log, Row, Sensor, second }

// A simulation has a row for each second, and all of its times are seconds from its start.
pub const seconds = 1200
pub const start_time = (2 * 60 + 10) * 60 * second

pub const first_heading = 335.0
const degrees_a_second = 0.75
const home = Point { north: 6_512_400_000, east: 431_200_000 }

pub const sensors: List<Sensor> = [
  Sensor {
    name: "GPS 1",
    kind: :satellite,
    mount: Mount { forward: 26_000, starboard: -4000 },
    source: 0,
  },
  Sensor {
    name: "GPS 2",
    kind: :satellite,
    mount: Mount { forward: 18_000, starboard: 5000 },
    source: 0,
  },
  Sensor {
    name: "Acoustic",
    kind: :acoustic,
    mount: Mount { forward: -13_000, starboard: 2000 },
    source: 1,
  },
  Sensor {
    name: "Taut wire",
    kind: :wire,
    mount: Mount { forward: -29_000, starboard: -9000 },
    source: 2,
  },
]

// Each sensor's scatter, in metres.
const noise = [0.1, 0.12, 0.2, 0.07]

pub table Target | label: Str  | first: Int | last: Int {
  gps_1          | "GPS 1"     | 0          | 0
  gps_2          | "GPS 2"     | 1          | 1
  both_gps       | "Both GPS"  | 0          | 1
  acoustic       | "Acoustic"  | 2          | 2
  wire           | "Taut wire" | 3          | 3
}

pub table Mishap | label: Str    | has_size: Bool {
  jump           | "Jumps"       | true
  drift          | "Drifts"      | true
  freeze         | "Freezes"     | false
  dropout        | "Goes silent" | false
}

// `size` is in metres, and a drift reaches it at its end. After that the sensor is healthy again.
pub data Planted {
  target: Target,
  mishap: Mishap,
  start: Int,
  length: Int,
  size: Int = 8,
  bearing: F64 = 60.0,
}

// The ship turns on the spot by `turn` degrees, and a gust pushes it `gust` metres off and back.
pub data Plan {
  planted: List<Planted> = [],
  turn: Int = 0,
  turn_start: Int = 120,
  gust: Int = 0,
  gust_start: Int = 480,
  seed: Int = 1,
}

const gust_seconds = 200.0
const gust_bearing = 250.0

// The middle of the platform, which is off the starboard side and clear of any turn.
pub fn platform() -> Point { home.plus(Point.toward(first_heading + 90.0, 74.0)) }

pub fn simulate(plan: Plan) -> Log {
  var rng = random.new(plan.seed), rows = List<Row>()
  for at in 0..=seconds {
    heading = heading_at(plan, at)
    var readings = List<Point?>()
    for i, sensor in sensors {
      scatter = Point.from_metres(rng.normal() * noise[i], rng.normal() * noise[i])
      readings.push(ship_at(plan, at).plus(sensor.mount.arm(heading)).plus(scatter))
    }

    rows.push(Row { time: start_time + at * second, heading, readings })
  }

  // A sensor that's frozen or silent shows none of its other errors, so those are planted last.
  for planted in plan.planted.sorted_by(it => Int(it.mishap)) { plant(edit rows, planted) }
  Log { sensors, rows }
}

fn plant(edit rows: List<Row>, planted: Planted) {
  for sensor in planted.target.first..=planted.target.last {
    for at in planted.start..min(planted.start + planted.length, rows.size) {
      share = if planted.mishap == :drift {
        F64(at - planted.start) / F64(planted.length)
      } else {
        1.0
      }

      error = Point.toward(planted.bearing, F64(planted.size) * share)
      rows[at].readings[sensor] = match planted.mishap {
        :jump | :drift => rows[at].readings[sensor]?.plus(error)
        :freeze => rows[planted.start].readings[sensor]
        :dropout => none
      }
    }
  }
}

fn heading_at(plan: Plan, at: Int) -> F64 {
  turn_seconds = max(1.0, F64(plan.turn.abs()) / degrees_a_second)
  progress = (F64(at - plan.turn_start) / turn_seconds).clamp(0.0, 1.0)
  turned = F64(plan.turn) * (1.0 - (pi * progress).cos()) / 2.0
  yaw = 0.4 * (F64(at) / 9.0).sin()
  (first_heading + turned + yaw).round_to(1).floor_mod(360.0).round_to(1)
}

fn ship_at(plan: Plan, at: Int) -> Point {
  time = F64(at)
  wander = Point.from_metres(
    0.5 * (time / 23.0).sin() + 0.3 * (time / 61.0 + 1.0).sin(),
    0.5 * (time / 31.0 + 2.0).sin() + 0.3 * (time / 47.0).sin(),
  )
  progress = (F64(at - plan.gust_start) / gust_seconds).clamp(0.0, 1.0)
  home.plus(wander).plus(Point.toward(gust_bearing, F64(plan.gust) * (pi * progress).sin().powi(2)))
}
