// Which part of the log is in view.
import ./chart/shapes
import ./chart/span { Span }
import ./session

pub live span = Span { from: session.times[0], to: session.times[session.times.size - 1] }

live rows = shapes.visible_rows(session.times, @span)
pub live times = session.times[@rows.0..@rows.1].list()
pub live instants = session.instants[@rows.0..@rows.1].list()
