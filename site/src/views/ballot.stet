// How the vote went at the picked instant, source by source.
import ../rules/log { source_letter }
import ../rules/due { longest_hold }
import ../rules/units
import ../rules/vote { Source, every_source, is_reporting }
import ../rules/wording
import ../session
import ../viewport
import ./marks { SensorName }

pub view Ballot() {
  live verdict = wording.verdict(viewport.instant, session.lined, session.tolerance)
  live sources = every_source.filter(source => session.sensors.any(it => it.source == source))

  <div class="verdict tone-{viewport.instant.verdict().name}">
    <h3>{@verdict.0}</h3>
    <p>{@verdict.1}</p>
  </div>
  <ul class="sources" aria-label="Sources">
    for source in @sources { <Voter source={source}/> }
  </ul>
}

view Voter(source: Source) {
  live is_silent = not is_reporting(viewport.instant.fixes(), source)
  live is_split = viewport.instant.is_split(source, session.tolerance)

  <li>
    <div class="source">
      "Source {source_letter(source)}"
      <small>
        if @is_silent { "no vote" } else if @is_split { "abstains" } else { "1 vote" }
      </small>
    </div>
    <div class="members">
      for index, sensor in session.sensors key index {
        if sensor.source == source { <Member sensor={index}/> }
      }
    </div>
  </li>
}

view Member(sensor: Int) {
  <div class="member">
    <div class="who">
      <SensorName index={sensor} is_whole={true}/>
      if viewport.instant.sightings[sensor] is some(sighting) {
        unchanged = viewport.instant.seen_since(session.instants[sighting.placed.first_row])
        if unchanged > longest_hold { <small>"same for {units.period(unchanged)}"</small> }
      }
    </div>
    if viewport.instant.sightings[sensor] is some(sighting) {
      <span class="distance">{sighting.distance.map(units.distance) else ""}</span>
      <strong class="tone-{sighting.standing.name}">
        {wording.standing_word(sighting.standing)}
      </strong>
    } else if session.lined.is_refused(sensor) {
      <strong class="tone-undecided refused">"Not lined up"</strong>
    } else {
      <strong class="tone-silent">"Silent"</strong>
    }
  </div>
}
