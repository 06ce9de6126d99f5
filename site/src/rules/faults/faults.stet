// Says how an outvoted sensor went wrong, and when. Only the vote blames a sensor: this explains
// what the vote has found, by looking back at what led up to it. These are the stages:
// 1. trace.stet measures the sensor's error in each row.
// 2. wild.stet finds its wild fixes, and sets them aside.
// 3. attribution.stet sets aside the errors that may be another sensor's.
// 4. bouts.stet cuts its trouble into bouts, by recovery.stet and jumps.stet.
// 5. explain.stet says how each began, by freeze.stet and onset.stet.
// 6. lasting.stet joins the bouts that have no recovery between them.
// 7. wild_faults.stet lists the wild fixes, after the lasting faults.
import ../replay { Instant }
import ../vote { Margin }
import ./attribution { attributed }
import ./fault { Fault, covers, is_founded }
import ./lasting { lasting_faults }
import ./trace { Present, trace_of }
import ./wild { tamed_instants, tamed_trace, wild_fixes }
import ./wild_faults { wild_faults, wildest }

pub fn faults(
  instants: [Instant],
  present: Present,
  sensor: Int,
  tolerance: Margin,
) -> List<Fault> {
  // Only a sensor that was outvoted has a fault, and each instant at which it was is in one.
  claim every fault in result { fault.sensor == sensor and is_founded(fault, instants) }
  claim covers(result, instants, sensor, 0, instants.size)

  if instants.all(it => it.standing(sensor) != :outvoted) { return [] }
  trace = trace_of(instants, present, sensor, tolerance)
  wild = wild_fixes(trace)
  if wild.is_empty() { return lasting_faults(attributed(trace)) }
  tamed = tamed_instants(instants, sensor, wild)
  lasting = lasting_faults(attributed(tamed_trace(trace, tamed, wild)))
  lasting.map(fault => Fault { ..fault, wildest: wildest(fault, wild) })
    + wild_faults(trace, wild, lasting)
}
