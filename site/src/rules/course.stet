// Where the ship was between two times at which its place is known.
import ./geometry { Point, metres, turn_between }

// This is in metres from the reference point.
const farthest_pivot = 100.0

// The ship's heading at some time.
pub data Course { time: Int, heading: F64 }

// The ship makes a step between the times of `first` and `last`, and this is how much it has made
// by that of `at`. If a turn on the spot can explain the step, it follows that circle. Any other is
// taken to be steady travel.
pub fn part_of(step: Point, first: Course, at: Course, last: Course) -> Point {
  (so_far, whole) =
    (turn_between(first.heading, at.heading), turn_between(first.heading, last.heading))
  length = metres(step.length())

  // Where the bow swings out and nearly back, the step is too short to show the circle through
  // noise.
  is_shown = chord(so_far).abs() <= 2.0 * chord(whole).abs()
  if is_shown and length < farthest_pivot * chord(whole).abs() {
    return Point.toward(
      step.bearing() + (so_far - whole) / 2.0,
      length * chord(so_far) / chord(whole),
    )
  }

  Point.toward(step.bearing(), length * F64(at.time - first.time) / F64(last.time - first.time))
}

// How far a turn moves a point that's a metre from the pivot.
fn chord(turn: F64) -> F64 { 2.0 * (turn / 2.0).to_radians().sin() }
