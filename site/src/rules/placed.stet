// One sensor's reading as it stands in one row, moved to the reference point.
//
// A sensor may repeat a reading, and may have blanks after it. So a reading has four rows:
// - Its first row is where the sensor began to give this very reading.
// - Its stated row is the latest that gave it. That's this row, unless this one is blank.
// - Its taken row is where the vote believes that it's from, and gives it its heading. That's the
//   first row of a short run of repeats, and the stated row of a long one (runs.stet).
// - Its measured row is where a fault's account measures its error. That's the first row if it was
//   taken there or is up to 10 seconds old, and otherwise this row (faults/trace.stet).
//
// With a row each second, and a reading that first comes in row 100:
//
//     repeated until   this row     first   stated   taken   measured
//     104              103          100     103      100     100
//     104              106, blank   100     104      100     100
//     160              103          100     103      103     100
//     160              130          100     130      130     130
import ./geometry { Point }
import ./vote { Fix }

// `has_changed` says that the sensor gave another reading before this one. The fix is where the
// reference point was in the taken row.
pub data Placed {
  reading: Point,
  has_changed: Bool,
  first_row: Int,
  stated_row: Int,
  taken_row: Int,
  fix: Fix,
}
