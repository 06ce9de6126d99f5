// Finds blame that rests on the word of stuck sensors alone. On a ship that holds still, any two
// frozen sensors agree, so they outvote a healthy third as soon as the ship moves.
import ./faults/fault { Fault }
import ./log { second }
import ./placed { Placed }
import ./replay { Instant }
import ./vote { Margin }

const shortest_stick = 30 * second

// At `row` this sensor voted with a reading that it had given ever since the row `since`.
pub data StuckVote { sensor: Int, row: Int, since: Int }

// The votes against a faulty sensor at each instant when all who cast them were stuck.
pub fn stuck_votes(instants: [Instant], fault: Fault, tolerance: Margin) -> List<StuckVote> {
  claim every it in result {
    0 <= it.row < instants.size and instants[it.row].has(:outvoted)
  }

  var found = List<StuckVote>()
  for row in fault.caught..=fault.last {
    // Blame takes two voters, so in most logs this saves counting the vote again.
    stuck =
      instants[row].sightings.count(each => each is some(it) and is_stuck(instants, row, it.placed))
    if stuck < 2 { continue }
    voters = instants[row].voters_against(fault.sensor, tolerance)
    votes = voters.filter_map(sensor => stuck_vote(instants, sensor, row))
    if votes.size == voters.size { found += votes }
  }

  found
}

fn stuck_vote(instants: [Instant], sensor: Int, row: Int) -> StuckVote? {
  placed = try instants[row].placed(sensor)
  if not is_stuck(instants, row, placed) { return none }
  StuckVote { sensor, row, since: placed.first_row }
}

// A sensor is stuck if its reading has long been exactly the same, and was once different.
fn is_stuck(instants: [Instant], row: Int, placed: Placed) -> Bool {
  placed.has_changed and instants[row].seen_since(instants[placed.first_row]) >= shortest_stick
}
