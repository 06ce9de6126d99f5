// Adds up the agreement that rests on slack. Healthy turns have it, so it's no finding, but a fault
// could be hidden in it.
import ./findings { duration }
import ./replay { Instant }
import ./stretches { Stretch }
import ./vote { Margin }

// `length` is the total time. The sensors were first `widest` apart in the row `row`.
pub data SlackNote { length: Int, widest: Int, row: Int }

pub fn slack_note(instants: [Instant], tolerance: Margin) -> SlackNote? {
  claim (result is not none) == any instant in instants { instant.rests_on_slack(tolerance) }

  rows =
    List.filled_by(instants.size, row => row).filter(row => instants[row].rests_on_slack(tolerance))
  widest_row = try rows.max_by(row => instants[row].spread())
  SlackNote {
    length: rows.sum(row => duration(instants, Stretch { first: row, last: row })),
    widest: instants[widest_row].spread(),
    row: widest_row,
  }
}
