// Which findings have a row in the report. Brief ones are only set aside once all have been found,
// so the setting can't reach a vote, or change another finding.
import ./findings { Finding }
import ./log { second }
import ./replay { Instant }
import ./units { rounded_period }

// The setting "Shortest listed", in seconds.
pub type Shortest = Int where 0 <= it <= 600, "Enter whole seconds from 0 to 600."

pub fn listed(found: [Finding], instants: [Instant], shortest: Shortest) -> List<Finding> {
  claim result == found.filter(it => keeps_row(it, instants, shortest))
  claim if shortest == 0 { result == found }

  // Nothing that lasted long enough is lost, and nothing is changed or made up.
  claim every it in found { result.has(it) or it.length(instants) < shortest * 1000 }
  claim every it in result { found.has(it) }

  found.filter(it => not is_brief(it, instants, shortest))
}

// It goes by the length as it's shown, so a row that says "5 s" is never taken away at 5.
pub fn is_brief(finding: Finding, instants: [Instant], shortest: Shortest) -> Bool {
  shortest > 0
    and finding.event is :fault(_) | :undecided(..)
    and rounded_period(finding.length(instants)) < shortest * second
}

// A length is shown in whole seconds once it reaches one, with a half rounded up.
spec fn keeps_row(finding: Finding, instants: [Instant], shortest: Shortest) -> Bool {
  shortest == 0
    or finding.event is :maybe_frozen | :voted_stuck(_) | :silent | :no_rows(_) | :not_lined_up(_)
    or finding.length(instants) >= max(1000, shortest * 1000 - 500)
}
