// Chooses round numbers to mark a chart's axes with.
import ../rules/log { second }
import ./span { Span }

pub data Axis { low: F64, high: F64, step: F64 }

// The least of 1, 2, 5, 10, 20 and so on, or of their tenths, that's at least this large.
pub fn round_up(value: F64) -> F64 {
  power = (10.0).pow(value.log10().floor())
  power * ([1.0, 2.0, 5.0].first_where(digit => digit * power >= value) else 10.0)
}

// An axis that has room for both values, and is at least `least` long.
pub fn Axis.around(low: F64, high: F64, least: F64, steps: F64) -> Axis {
  padding = max(0.0, least - (high - low)) / 2.0
  step = round_up(max(least, high - low) / steps)
  Axis {
    low: ((low - padding) / step).floor() * step,
    high: ((high + padding) / step).ceil() * step,
    step,
  }
}

// An axis of headings, which has three marks, each a multiple of five degrees.
pub fn Axis.around_compass(low: F64, high: F64) -> Axis {
  start = 5.0 * (low / 5.0).floor()
  step = 5.0 * max(1.0, ((high - start) / 10.0).ceil())
  Axis { low: start, high: start + 2.0 * step, step }
}

// How far down the chart a value is, from 0 to 1.
pub fn Axis.depth(self, value: F64) -> F64 { (@high - value) / (@high - @low) }

pub fn Axis.ticks(self) -> List<F64> {
  count = ((@high - @low) / @step).round().to_int_clamped(0, 100)
  List.filled_by(count + 1, i => @low + F64(i) * @step)
}

const round_seconds = [
  1, 2, 5, 10, 15, 30, 60, 120, 300, 600, 900, 1800, 3600, 7200, 10_800, 21_600,
]

// Up to seven round times within a span.
pub fn time_ticks(span: Span) -> List<Int> {
  least = span.length().ceil_div(6 * second)
  step = second
    * (round_seconds.first_where(seconds => seconds >= least) else least.ceil_div(43_200) * 43_200)
  first = span.from.ceil_div(step)
  List.filled_by(span.to / step - first + 1, i => (first + i) * step)
}

expect [0.3, 1.0, 1.1, 42.0, 600.0].map(round_up) == [0.5, 1.0, 2.0, 50.0, 1000.0]
expect Axis.around(0.0, 11.2, 1.0, 4.0).ticks() == [0.0, 5.0, 10.0, 15.0]
expect Axis.around(7.0, 7.0, 4.0, 2.0).ticks() == [4.0, 6.0, 8.0, 10.0]
expect Axis.around_compass(335.0, 385.0).ticks() == [335.0, 360.0, 385.0]
expect time_ticks(Span { from: 7000, to: 31_000 }) == [10_000, 15_000, 20_000, 25_000, 30_000]
expect time_ticks(Span { from: 100, to: 900 }).is_empty()
