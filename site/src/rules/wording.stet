// What the page says about a vote or a finding.
import ./findings { Impasse, Finding, impasse_at }
import ./lineup { Lineup }
import ./log { Sensor }
import ./replay { Instant }
import ./units { distance, listed }
import ./vote { Margin, Standing }

pub fn label(finding: Finding) -> Str {
  match finding.event {
    :fault(fault) => match fault.pattern {
      :froze => "Froze"
      :jumped(_) => "Jumped"
      :drifted(_) => "Drifted"
      :strayed => "Strayed"
    }
    :undecided(..) => "Undecided"
    :maybe_frozen | :voted_stuck(_) => "May have frozen"
    :silent => "Silent"
    :no_rows(_) => "No rows"
    :not_lined_up(_) => "Not lined up"
  }
}

// The class of color that a finding is shown in.
pub fn tone(finding: Finding) -> Literal {
  match finding.event {
    :fault(_) => "tone-outvoted"
    :undecided(..) | :maybe_frozen | :voted_stuck(_) | :no_rows(_) | :not_lined_up(_) =>
      "tone-undecided"
    :silent => "tone-silent"
  }
}

// The size of the majority, out of the sources that are reporting.
pub fn tally(instant: Instant, tolerance: Margin) -> Text {
  sources = instant.source_count()
  match instant.verdict() {
    :agreed => "{sources}/{sources}"
    :outvoted => "{instant.majority(tolerance)}/{sources}"
    :undecided => "?"
    :unchecked => "–"
  }
}

pub fn names(sensors: [Sensor], chosen: [Int]) -> Text {
  listed(chosen.map(at => sensors[at].name))
}

pub table standing_word(standing: Standing) -> Str {
  :agreed    => "Agrees"
  :unchecked => "Unchecked"
  :disputed  => "In dispute"
  :outvoted  => "Outvoted"
}

// A heading and a sentence that say how one vote went.
pub fn verdict(instant: Instant, lined: Lineup, tolerance: Margin) -> (Text, Text) {
  sources = instant.source_count()
  if impasse_at(instant) is some(impasse) {
    return ("Can't be decided", reason(impasse, instant.spread()))
  }

  match instant.verdict() {
    :outvoted => {
      blamed = instant.sensors_that_are(:outvoted)
      (verb, pronoun) = if blamed.size == 1 { ("is", "it") } else { ("are", "them") }
      (
        "{names(lined.log.sensors, blamed)} {verb} outvoted",
        "{instant.majority(tolerance)} of the {sources} sources agree on a position more than {distance(tolerance)} from {pronoun}.",
      )
    }
    :agreed => (
      if sources == 2 { "Both sources agree" } else { "All {sources} sources agree" },
      agreement(instant, tolerance),
    )
    _ if sources == 1 => ("Only one source", "There's nothing independent to check it against.")
    _ if lined.linings.any(it => it is :refused(_)) =>
      ("No votes", "Every sensor is either silent or not lined up.")
    else => ("No readings", "Every sensor is silent.")
  }
}

fn agreement(instant: Instant, tolerance: Margin) -> Text {
  if instant.rests_on_slack(tolerance) {
    return "Readings are up to {distance(instant.spread())} apart, but some may be out of date by enough to explain that."
  }

  if instant.source_count() == 2 {
    return "If they part, there's no third to say which is right."
  }

  "No two sensors disagree by more than {distance(tolerance)}."
}

pub fn reason(impasse: Impasse, spread: Int) -> Text {
  apart = distance(spread)
  match impasse {
    :one_source => "Sensors on the only source are up to {apart} apart, and nothing independent can say which is right."
    :two_sources => "Only two independent sources remain, with readings up to {apart} apart. Either could be wrong, so neither is blamed."
    :no_majority => "Readings are up to {apart} apart, and no majority of the sources agrees on a position. Nobody is blamed."
    :borderline => "Readings are up to {apart} apart, but a sensor between them agrees with both sides. Nobody is blamed."
  }
}
