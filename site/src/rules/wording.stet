// What the page says about a vote or a finding.
import ./findings { Finding }
import ./replay { Instant }
import ./vote { Margin }

pub fn label(finding: Finding) -> Str {
  match finding.event {
    :fault(fault) => match fault.pattern {
      :froze => "Froze"
      :jumped(_) => "Jumped"
      :drifted(_) => "Drifted"
      :strayed => "Strayed"
    }
    :undecided(..) => "Can't be decided"
    :maybe_frozen => "May have frozen"
    :silent => "Silent"
  }
}

// The class of color that a finding is shown in.
pub fn tone(finding: Finding) -> Literal {
  match finding.event {
    :fault(_) => "tone-outvoted"
    :undecided(..) | :maybe_frozen => "tone-undecided"
    :silent => "tone-silent"
  }
}

// The size of the majority, out of the sources that are reporting.
pub fn tally(instant: Instant, tolerance: Margin) -> Text {
  sources = instant.source_count()
  match instant.verdict() {
    :agreed => "{sources}/{sources}"
    :outvoted => "{instant.majority(tolerance)}/{sources}"
    :undecided => "?"
    :unchecked => "–"
  }
}
