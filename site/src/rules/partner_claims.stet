// What the vote promises about sensors that share a source, and whose positions differ.
import ./vote {
  Fix, Margin, Source, agree, every_source, is_outvoted, is_reporting, prefers, source_count,
  standing, votes_for,
}

// Wherever partners put the ship, they add no vote for any position, and none to the total.
pub proof fn partners_add_no_vote(
  few: [Fix],
  many: [Fix],
  rival: Fix,
  suspect: Fix,
  tolerance: Margin,
) {
  require adds_partners(few, many)
  claim source_count(many) == source_count(few)
  claim votes_for(many, rival, suspect, tolerance) <= votes_for(few, rival, suspect, tolerance)

  same_sources(few, many)
  prove every source in every_source {
    not prefers(many, source, rival, suspect, tolerance)
      or prefers(few, source, rival, suspect, tolerance)
  }
}

// So a sensor is only outvoted if most sources would disagree with it, whichever partners were
// taken away.
pub proof fn blame_never_rests_on_partners(
  few: [Fix],
  many: [Fix],
  suspect: Fix,
  tolerance: Margin,
) {
  require adds_partners(few, many), standing(many, suspect, tolerance) == :outvoted

  spec against = every_source.count(source => differs(few, source, suspect, tolerance))
  claim 2 * against > source_count(few)

  same_sources(few, many)
  prove every rival in many { votes_for(many, rival, suspect, tolerance) <= against } by {
    prove every source in every_source {
      not prefers(many, source, rival, suspect, tolerance)
        or differs(few, source, suspect, tolerance)
    }
  }
}

// Partners that differ by noise change nobody's standing, unless the noise decides whether some two
// sensors agree.
pub proof fn noisy_partners_change_nothing(few: [Fix], many: [Fix], fix: Fix, tolerance: Margin) {
  require has_twins(few, many, tolerance), many.has(fix)
  claim standing(many, fix, tolerance) == standing(few, fix, tolerance)

  prove every each in many {
    is_outvoted(many, each, tolerance) == is_outvoted(few, each, tolerance)
  } by {
    same_blame(few, many, each, tolerance)
  }

  prove every each in many {
    every twin in few {
      if are_twins(each, twin, many, tolerance) {
        is_outvoted(few, each, tolerance) == is_outvoted(few, twin, tolerance)
          and agree(fix, each, tolerance) == agree(fix, twin, tolerance)
      }
    }
  } by {
    twins_are_blamed_alike(few, many, each, twin, tolerance)
  }
}

// `many` has all of `few`, and more sensors on the same sources.
spec fn adds_partners(few: [Fix], many: [Fix]) -> Bool {
  (every fix in few { many.has(fix) }) and every fix in many {
    any other in few { other.source == fix.source }
  }
}

spec fn differs(fixes: [Fix], source: Source, suspect: Fix, tolerance: Margin) -> Bool {
  (any fix in fixes { fix.source == source })
    and every fix in fixes { fix.source != source or not agree(fix, suspect, tolerance) }
}

spec fn has_twins(few: [Fix], many: [Fix], tolerance: Margin) -> Bool {
  (every fix in few { many.has(fix) }) and every fix in many {
    any twin in few { are_twins(fix, twin, many, tolerance) }
  }
}

// They share a source, and agree with just the same sensors.
spec fn are_twins(a: Fix, b: Fix, fixes: [Fix], tolerance: Margin) -> Bool {
  a.source == b.source
    and every other in fixes { agree(other, a, tolerance) == agree(other, b, tolerance) }
}

proof fn same_sources(few: [Fix], many: [Fix]) {
  require adds_partners(few, many)
  claim every source in every_source { is_reporting(few, source) == is_reporting(many, source) }
  claim source_count(many) == source_count(few)
}

proof fn same_blame(few: [Fix], many: [Fix], suspect: Fix, tolerance: Margin) {
  require has_twins(few, many, tolerance), many.has(suspect)
  claim is_outvoted(many, suspect, tolerance) == is_outvoted(few, suspect, tolerance)

  same_sources(few, many)
  prove every rival in many {
    votes_for(many, rival, suspect, tolerance) == votes_for(few, rival, suspect, tolerance)
  } by {
    same_votes(few, many, rival, suspect, tolerance)
  }

  prove every rival in many {
    every twin in few {
      if are_twins(rival, twin, many, tolerance) {
        votes_for(few, rival, suspect, tolerance) == votes_for(few, twin, suspect, tolerance)
      }
    }
  } by {
    twins_get_the_same_votes(few, many, rival, twin, suspect, tolerance)
  }
}

proof fn same_votes(few: [Fix], many: [Fix], rival: Fix, suspect: Fix, tolerance: Margin) {
  require has_twins(few, many, tolerance), many.has(rival), many.has(suspect)
  claim votes_for(many, rival, suspect, tolerance) == votes_for(few, rival, suspect, tolerance)

  prove every fix in many {
    agree(fix, rival, tolerance) == agree(rival, fix, tolerance)
      and agree(fix, suspect, tolerance) == agree(suspect, fix, tolerance)
  }

  prove every source in every_source {
    prefers(many, source, rival, suspect, tolerance)
      == prefers(few, source, rival, suspect, tolerance)
  }
}

proof fn twins_get_the_same_votes(
  few: [Fix],
  many: [Fix],
  a: Fix,
  b: Fix,
  other: Fix,
  tolerance: Margin,
) {
  require (every fix in few { many.has(fix) }), are_twins(a, b, many, tolerance)
  claim votes_for(few, a, other, tolerance) == votes_for(few, b, other, tolerance)
  claim votes_for(few, other, a, tolerance) == votes_for(few, other, b, tolerance)

  prove every source in every_source {
    prefers(few, source, a, other, tolerance) == prefers(few, source, b, other, tolerance)
      and prefers(few, source, other, a, tolerance) == prefers(few, source, other, b, tolerance)
  }
}

proof fn twins_are_blamed_alike(few: [Fix], many: [Fix], a: Fix, b: Fix, tolerance: Margin) {
  require (every fix in few { many.has(fix) }), are_twins(a, b, many, tolerance)
  claim is_outvoted(few, a, tolerance) == is_outvoted(few, b, tolerance)

  prove every rival in few {
    votes_for(few, rival, a, tolerance) == votes_for(few, rival, b, tolerance)
  } by {
    twins_get_the_same_votes(few, many, a, b, rival, tolerance)
  }
}
