// What the vote promises, for any number of sensors in any positions.
import ./geometry { Mount, Point, bow }
import ./vote {
  Fix, Margin, Source, agree, every_source, is_outvoted, is_reporting, prefers, source_count,
  sources_against, standing, votes_for,
}

// With two sources or fewer nobody is blamed, however many sensors each source has.
pub proof fn two_sources_blame_nobody(fixes: [Fix], a: Source, b: Source, tolerance: Margin) {
  require every fix in fixes { fix.source == a or fix.source == b }
  claim every fix in fixes { standing(fixes, fix, tolerance) != :outvoted }

  prove every fix in fixes { not is_outvoted(fixes, fix, tolerance) } by {
    witnesses(fixes, fix, tolerance)
  }
}

// Nor is a disagreement between them passed over.
pub proof fn two_sources_leave_it_open(fixes: [Fix], a: Fix, b: Fix, tolerance: Margin) {
  require fixes.has(a), fixes.has(b), not agree(a, b, tolerance)
  require every fix in fixes { fix.source == a.source or fix.source == b.source }
  claim standing(fixes, a, tolerance) == :disputed and standing(fixes, b, tolerance) == :disputed

  witnesses(fixes, a, tolerance)
  witnesses(fixes, b, tolerance)
}

// Blame takes the word of two sources that are independent of the sensor and of each other.
pub proof fn blame_needs_two_witnesses(fixes: [Fix], suspect: Fix, tolerance: Margin) {
  require fixes.has(suspect), standing(fixes, suspect, tolerance) == :outvoted
  claim has_two_witnesses(fixes, suspect, tolerance)

  witnesses(fixes, suspect, tolerance)
}

// There's someone to answer for all blame, and it's never a source with a sensor that agrees.
pub proof fn blame_has_its_voters(fixes: [Fix], suspect: Fix, tolerance: Margin) {
  spec against = sources_against(fixes, suspect, tolerance)
  claim is_outvoted(fixes, suspect, tolerance) == not against.is_empty()
  claim every source in against { is_reporting(fixes, source) }
  claim every fix in fixes {
    not (against.has(fix.source) and agree(fix, suspect, tolerance))
  }
}

// Sensors that echo others on their own source change nobody's standing, however many there are.
pub proof fn echoes_have_no_vote(fixes: [Fix], echoed: [Fix], fix: Fix, tolerance: Margin) {
  require has_same_fixes(fixes, echoed)
  claim standing(echoed, fix, tolerance) == standing(fixes, fix, tolerance)

  same_blame(fixes, echoed, fix, tolerance)
}

// A source that strays from two or more others, which all agree, is outvoted.
pub proof fn a_stray_is_outvoted(fixes: [Fix], stray: Fix, a: Fix, b: Fix, tolerance: Margin) {
  require fixes.has(stray), fixes.has(a), fixes.has(b)
  require a.source != b.source, a.source != stray.source, b.source != stray.source
  require every fix in fixes {
    fix.source == stray.source or (agree(fix, a, tolerance) and not agree(fix, stray, tolerance))
  }

  claim standing(fixes, stray, tolerance) == :outvoted

  prove every source in every_source {
    prefers(fixes, source, a, stray, tolerance)
      == (is_reporting(fixes, source) and source != stray.source)
  }

  prove source_count(fixes) >= 3
  prove every_source[stray.source] == stray.source

  count_differs_at(
    every_source,
    stray.source,
    source => is_reporting(fixes, source),
    source => prefers(fixes, source, a, stray, tolerance),
  )
  prove votes_for(fixes, a, stray, tolerance) == source_count(fixes) - 1
}

// If each sensor is within half the tolerance of the truth, none is blamed or doubted.
pub proof fn healthy_sensors_agree(fixes: [Fix], truth: Point, tolerance: Margin) {
  require every fix in fixes { fix.position.minus(truth).is_within(tolerance / 2) }
  claim every fix in fixes { standing(fixes, fix, tolerance) is :agreed | :unchecked }

  prove every a in fixes {
    every b in fixes { agree(a, b, tolerance) }
  } by {
    near_fixes_agree(a, b, truth, tolerance)
  }
}

// Moving a reading to the reference point leaves only its own error, whatever the heading. What
// it takes off is the sensor's mounting place, as the ship then lies.
pub proof fn heading_cancels_out(
  mount: Mount,
  heading: F64,
  truth: Point,
  error: Point,
  reading: Point,
) {
  claim mount.to_reference(truth.plus(mount.arm(heading)).plus(error), heading) == truth.plus(error)
  claim if bow(heading).is_unit() {
    mount.is_at(reading.minus(mount.to_reference(reading, heading)), bow(heading))
  }
}

spec fn has_two_witnesses(fixes: [Fix], suspect: Fix, tolerance: Margin) -> Bool {
  any a in fixes {
    any b in fixes {
      a.source != b.source
        and a.source != suspect.source
        and b.source != suspect.source
        and not agree(a, suspect, tolerance)
        and not agree(b, suspect, tolerance)
    }
  }
}

proof fn witnesses(fixes: [Fix], suspect: Fix, tolerance: Margin) {
  require fixes.has(suspect)
  claim if is_outvoted(fixes, suspect, tolerance) { has_two_witnesses(fixes, suspect, tolerance) }

  prove every rival in fixes {
    if 2 * votes_for(fixes, rival, suspect, tolerance) > source_count(fixes) {
      has_two_witnesses(fixes, suspect, tolerance)
    }
  } by {
    witnesses_for(fixes, rival, suspect, tolerance)
  }
}

// The suspect's own source is counted and never votes against it, so a majority takes two others.
proof fn witnesses_for(fixes: [Fix], rival: Fix, suspect: Fix, tolerance: Margin) {
  require fixes.has(suspect)
  claim if 2 * votes_for(fixes, rival, suspect, tolerance) > source_count(fixes) {
    has_two_witnesses(fixes, suspect, tolerance)
  }

  if 2 * votes_for(fixes, rival, suspect, tolerance) <= source_count(fixes) { return }
  prove is_reporting(fixes, suspect.source)
  prove not prefers(fixes, suspect.source, rival, suspect, tolerance)
  prove source_count(fixes) > votes_for(fixes, rival, suspect, tolerance)
  prove votes_for(fixes, rival, suspect, tolerance) >= 2
  prove any a in every_source {
    any b in every_source {
      a != b
        and prefers(fixes, a, rival, suspect, tolerance)
        and prefers(fixes, b, rival, suspect, tolerance)
    }
  }
}

spec fn has_same_fixes(a: [Fix], b: [Fix]) -> Bool {
  (every fix in a { b.has(fix) }) and (every fix in b { a.has(fix) })
}

proof fn same_blame(a: [Fix], b: [Fix], suspect: Fix, tolerance: Margin) {
  require has_same_fixes(a, b)
  claim is_outvoted(a, suspect, tolerance) == is_outvoted(b, suspect, tolerance)

  prove every source in every_source { is_reporting(a, source) == is_reporting(b, source) }
  prove source_count(a) == source_count(b)
  prove every rival in a {
    votes_for(a, rival, suspect, tolerance) == votes_for(b, rival, suspect, tolerance)
  } by {
    same_votes(a, b, rival, suspect, tolerance)
  }
}

proof fn same_votes(a: [Fix], b: [Fix], rival: Fix, suspect: Fix, tolerance: Margin) {
  require has_same_fixes(a, b)
  claim votes_for(a, rival, suspect, tolerance) == votes_for(b, rival, suspect, tolerance)

  prove every source in every_source {
    prefers(a, source, rival, suspect, tolerance) == prefers(b, source, rival, suspect, tolerance)
  }
}

// This is the triangle inequality.
proof fn near_fixes_agree(a: Fix, b: Fix, truth: Point, tolerance: Margin) {
  require a.position.minus(truth).is_within(tolerance / 2)
  require b.position.minus(truth).is_within(tolerance / 2)
  claim agree(a, b, tolerance)

  (p, q) = (a.position.minus(truth), b.position.minus(truth))
  squares(p.north, q.north)
  squares(p.east, q.east)
  limit = tolerance + a.slack + b.slack
  prove 4 * (tolerance / 2) * (tolerance / 2) <= limit * limit
}

proof fn squares(a: Int, b: Int) { claim (a - b) * (a - b) <= 2 * a * a + 2 * b * b }
