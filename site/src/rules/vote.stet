// The vote at one instant. It has no memory, and it's the only place where a sensor is blamed.
import ./geometry { Point }

pub const most_sensors = 8

// Sensors that can fail together have the same source.
pub type Source = Int where 0 <= it < most_sensors

pub const every_source: List<Source> = [0, 1, 2, 3, 4, 5, 6, 7]

// These limits are far beyond any real log's. They keep the vote's arithmetic from overflowing.
pub const widest_margin = 1_000_000
const farthest = 1_000_000_000_000

pub type Margin = Int where 0 <= it <= widest_margin

// Where one sensor says that the reference point is. `slack` is how far that may be out of date.
pub data Fix { source: Source, position: Point, slack: Margin = 0 }
  where -farthest <= position.north <= farthest and -farthest <= position.east <= farthest

// What the vote says of one sensor. It's `unchecked` if no other source is reporting, and
// `disputed` if it disagrees with another sensor, and the vote can't say which is wrong.
pub type Standing = agreed | unchecked | disputed | outvoted

pub fn agree(a: Fix, b: Fix, tolerance: Margin) -> Bool {
  a.position.minus(b.position).is_within(tolerance + a.slack + b.slack)
}

pub fn is_reporting(fixes: [Fix], source: Source) -> Bool { fixes.any(fix => fix.source == source) }

pub fn source_count(fixes: [Fix]) -> Int {
  every_source.count(source => is_reporting(fixes, source))
}

// A source speaks with one voice, so one whose sensors give different answers abstains.
pub fn prefers(fixes: [Fix], source: Source, rival: Fix, suspect: Fix, tolerance: Margin) -> Bool {
  is_reporting(fixes, source)
    and fixes.all(
      fix => fix.source != source
        or (agree(fix, rival, tolerance) and not agree(fix, suspect, tolerance))
    )
}

// How many sources agree with the rival and not with the suspect.
pub fn votes_for(fixes: [Fix], rival: Fix, suspect: Fix, tolerance: Margin) -> Int {
  every_source.count(source => prefers(fixes, source, rival, suspect, tolerance))
}

// A sensor is outvoted when more than half of the reporting sources prefer one other position.
pub fn is_outvoted(fixes: [Fix], suspect: Fix, tolerance: Margin) -> Bool {
  fixes.any(rival => 2 * votes_for(fixes, rival, suspect, tolerance) > source_count(fixes))
}

// Whether more than half of the reporting sources agree with some one sensor.
pub fn has_majority(fixes: [Fix], tolerance: Margin) -> Bool {
  fixes.any(rival => {
    backers = every_source.count(source => backs(fixes, source, rival, tolerance))
    2 * backers > source_count(fixes)
  })
}

// Whether all of a source's sensors agree with this one.
pub fn backs(fixes: [Fix], source: Source, rival: Fix, tolerance: Margin) -> Bool {
  is_reporting(fixes, source)
    and fixes.all(fix => fix.source != source or agree(fix, rival, tolerance))
}

// The sources that are in a majority against the suspect.
pub fn sources_against(fixes: [Fix], suspect: Fix, tolerance: Margin) -> List<Source> {
  winners =
    fixes.filter(rival => 2 * votes_for(fixes, rival, suspect, tolerance) > source_count(fixes))
  every_source.filter(
    source => winners.any(rival => prefers(fixes, source, rival, suspect, tolerance))
  )
}

pub fn standing(fixes: [Fix], fix: Fix, tolerance: Margin) -> Standing {
  if fixes.all(other => agree(fix, other, tolerance)) {
    return if fixes.any(other => other.source != fix.source) { :agreed } else { :unchecked }
  }

  if is_outvoted(fixes, fix, tolerance) { return :outvoted }
  is_settled =
    fixes.all(other => agree(fix, other, tolerance) or is_outvoted(fixes, other, tolerance))
  if is_settled { :agreed } else { :disputed }
}
