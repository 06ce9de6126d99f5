// Makes a fault of a stretch in which a sensor is outvoted, by saying how and when it went wrong.
import ../stretches { Stretch }
import ./fault { Fault }
import ./freeze { frozen_run }
import ./jumps { Jump }
import ./onset { find_onset }
import ./trace { Trace }

// `jump` is the second jump that began the stretch, if one did. No onset is looked for in the
// `previous` fault.
pub fn explain(trace: Trace, stretch: Stretch, jump: Jump?, previous: Fault?) -> Fault {
  claim result.sensor == trace.sensor
    and result.caught == stretch.first
    and result.last >= stretch.last

  fault = unexplained(trace, stretch)
  if jump is some(it) {
    is_after_gap = trace.has_gap_between(it.row - 1, it.row)
    return Fault {
      ..fault,
      pattern: if is_after_gap { :strayed } else { :jumped(it.step) },
      onset: it.row,
    }
  }

  if frozen_run(trace, fault.caught) is some(frozen) {
    return Fault {
      ..fault,
      pattern: :froze,
      onset: frozen.first,
      last: max(frozen.last, fault.last),
    }
  }

  onset = find_onset(trace, fault, previous) else return fault
  Fault { ..fault, pattern: onset.pattern, onset: onset.row }
}

// The stretch as a fault that strayed. Its size doesn't count what the others' old readings could
// account for.
pub fn unexplained(trace: Trace, stretch: Stretch) -> Fault {
  worst = trace.outvoted_errors(stretch)
      .max_by(((_, it)) => it.offset.length() - it.slack)?.1.offset
    else panic("a sensor is only outvoted while other sources report")
  Fault {
    sensor: trace.sensor,
    pattern: :strayed,
    onset: stretch.first,
    caught: stretch.first,
    last: stretch.last,
    worst,
  }
}
