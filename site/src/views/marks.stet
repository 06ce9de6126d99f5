// Each sensor has a color, and each kind has a shape, so that color isn't the only clue.
import ../rules/log { Kind }
import ../session

pub table outline(kind: Kind) -> Str {
  :satellite => "M-4.5 0a4.5 4.5 0 1 0 9 0a4.5 4.5 0 1 0-9 0Z"
  :acoustic  => "M0-5.2L5.2 4H-5.2Z"
  :wire      => "M-4-4h8v8h-8Z"
  :other     => "M0-5.5L5.5 0L0 5.5L-5.5 0Z"
}

pub view SensorName(index: Int, is_whole: Bool = false) {
  sensor = session.sensors.get(index) else return

  <span class="name sensor-{index}" class.whole={is_whole}>
    <svg viewBox="-6 -6 12 12" aria-hidden="true"><path d={outline(sensor.kind)}/></svg>
    <span>{sensor.name}</span>
  </span>
}
