// A lane for each sensor's standing, and one for the vote as a whole.
import ../chart/shapes
import ../rules/findings { Finding }
import ../rules/replay { Verdict }
import ../rules/stretches { Stretch }
import ../rules/vote { Standing }
import ../rules/wording
import ../session
import ../viewport
import ./marks { SensorName }

// This is a share of the view's width.
const narrowest_caption = 0.005

pub view Lanes() {
  <div class="lanes">
    for sensor in 0..session.sensors.size { <SensorLane sensor={sensor}/> }
    <VoteLane/>
  </div>
}

view SensorLane(sensor: Int) {
  live standings = viewport.instants.map(instant => instant.standing(sensor))
  live own = session.found.filter(it => it.sensors == [sensor] and it.event is not :undecided(..))
  live captions = @own.map(it => (it, it.witnessed_rows(session.instants)))

  <div class="lane sensor-lane" data-sensor="{sensor}">
    <div class="lane-name"><SensorName index={sensor} is_whole={true}/></div>
    <svg viewBox="0 0 {shapes.width} {shapes.height}" preserveAspectRatio="none" aria-hidden="true">
      for standing in Standing.all {
        <path
          class="tone-{standing.name}"
          d={shapes.bands(
            viewport.times,
            session.gaps,
            viewport.span,
            row => @standings[row] == standing,
          )}
        />
      }
    </svg>
    if viewport.shows_cells { <Cells has_tallies={false}/> }
    for i, caption in @captions key i { <Caption finding={caption.0} rows={caption.1}/> }
  </div>
}

view VoteLane() {
  live verdicts = viewport.instants.map(instant => instant.verdict())
  live open = session.found.filter(it => it.event is :undecided(..))

  <div class="lane vote-lane">
    <div class="lane-name">"Vote"</div>
    <svg viewBox="0 0 {shapes.width} {shapes.height}" preserveAspectRatio="none" aria-hidden="true">
      for verdict in Verdict.all {
        <path
          class="tone-{verdict.name}"
          d={shapes.bands(
            viewport.times,
            session.gaps,
            viewport.span,
            row => @verdicts[row] == verdict,
          )}
        />
      }
    </svg>
    if viewport.shows_cells {
      <Cells has_tallies={true}/>
    } else {
      for i, finding in @open key i { <Caption finding={finding} rows={finding.rows}/> }
    }
    <GapCaptions/>
  </div>
}

view Cells(has_tallies: Bool) {
  for row, instant in viewport.instants key instant.time {
    (left, right) = shapes.cell(viewport.times, session.gaps, row, viewport.span)
    if right <= left { continue }
    <div class="cell" style.left="{100.0 * left}%" style.width="{100.0 * (right - left)}%">
      if has_tallies { <span>{wording.tally(instant, session.tolerance)}</span> }
    </div>
  }
}

// A caption runs from a finding's onset, which for a drift or a freeze is before the vote turns.
view Caption(finding: Finding, rows: Stretch) {
  left = shapes.cell(session.times, session.gaps, rows.first, viewport.span).0
  right = shapes.cell(session.times, session.gaps, rows.last, viewport.span).1

  for i, (from, to) in shapes.outside_gaps(session.gaps, left, right, viewport.span) key i {
    if to - from < narrowest_caption { continue }
    <div
      class="caption {wording.tone(finding)}"
      style.left="{100.0 * from}%"
      style.width="{100.0 * (to - from)}%"
    >
      <span>{wording.label(finding)}</span>
    </div>
  }
}

view GapCaptions() {
  for gap in session.gaps key gap.from {
    (left, right) = (max(0.0, viewport.span.share(gap.from)), min(1.0, viewport.span.share(gap.to)))
    if right - left < narrowest_caption { continue }
    <div
      class="caption tone-silent"
      style.left="{100.0 * left}%"
      style.width="{100.0 * (right - left)}%"
    >
      <span>"No rows"</span>
    </div>
  }
}

pub view Legend() {
  <ul class="legend" aria-label="Colors in the lanes">
    <li class="tone-agreed">"Agrees"</li>
    <li class="tone-outvoted">"Outvoted"</li>
    <li class="tone-undecided">"Undecided"</li>
    <li class="tone-unchecked">"Unchecked"</li>
  </ul>
}
