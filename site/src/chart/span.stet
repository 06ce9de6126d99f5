// The stretch of time that the timeline shows, in milliseconds.

pub data Span { from: Int, to: Int } where from < to

pub fn Span.length(self) -> Int { @to - @from }

pub fn Span.has(self, time: Int) -> Bool { @from <= time <= @to }

// How far across the span a time is, from 0 to 1, and the other way round.
pub fn Span.share(self, time: Int) -> F64 { F64(time - @from) / F64(@length()) }

pub fn Span.time_at(self, share: F64) -> Int { @from + scaled(@length(), share) }

fn scaled(length: Int, factor: F64) -> Int { (F64(length) * factor).round().to_int_clamped() }

// What a view may show: any part of the whole log that's at least `shortest` long.
pub data Bounds { whole: Span, shortest: Int } where 1 <= shortest <= whole.to - whole.from

// The allowed span that's nearest to the one asked for.
pub fn Bounds.fit(self, from: Int, length: Int) -> Span {
  claim @whole.from <= result.from and result.to <= @whole.to and result.length() >= @shortest
  claim if @shortest <= length <= @whole.length() { result.length() == length }
  claim if length >= @shortest and @whole.has(from) and from + length <= @whole.to {
    result.from == from
  }

  kept = length.clamp(@shortest, @whole.length())
  start = from.clamp(@whole.from, @whole.to - kept)
  Span { from: start, to: start + kept }
}

// Magnifies a span, so that the time `anchor` stays where it's drawn.
pub fn Bounds.zoom(self, span: Span, anchor: Int, factor: F64) -> Span {
  length = scaled(span.length(), 1.0 / factor).clamp(@shortest, @whole.length())
  @fit(anchor - scaled(length, span.share(anchor)), length)
}

// Slides a span just far enough to show a time.
pub fn Bounds.reach(self, span: Span, time: Int) -> Span {
  @fit(span.from.clamp(time - span.length(), time), span.length())
}

const minute = Bounds { whole: Span { from: 0, to: 60 }, shortest: 4 }

expect minute.zoom(minute.whole, 15, 3.0) == Span { from: 10, to: 30 }
expect minute.zoom(Span { from: 10, to: 14 }, 11, 9.0) == Span { from: 10, to: 14 }
expect minute.zoom(Span { from: 50, to: 60 }, 55, 0.5) == Span { from: 40, to: 60 }
expect minute.reach(Span { from: 10, to: 20 }, 25) == Span { from: 15, to: 25 }
expect minute.reach(Span { from: 10, to: 20 }, 12) == Span { from: 10, to: 20 }
