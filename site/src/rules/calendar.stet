// Says which day a time is on, where its time of day wouldn't be enough.
import time
import ./log { Log }
import ./units { clock, day }

// `start` and `end` are the times of a log's first and last rows.
pub data Calendar { has_dates: Bool, start: Int, end: Int }

pub fn calendar_of(log: Log) -> Calendar {
  Calendar {
    has_dates: log.has_dates,
    start: log.rows[0].time,
    end: log.rows[log.rows.size - 1].time,
  }
}

// When the log starts and ends.
pub fn Calendar.extent(self) -> Text {
  if not @has_dates { return "{clock(@start)} to {clock(@end)}" }
  "{date(@start)} {clock(@start)} to {date(@end)} {clock(@end)} UTC"
}

// A time in the log, such as an onset.
pub fn Calendar.when(self, at: Int) -> Text {
  if @has_dates and @start / day != @end / day { return "{date(at)} {clock(at)}" }
  if @end - @start >= day { "day {at / day - @start / day + 1} {clock(at)}" } else { clock(at) }
}

// The date in UTC of a time in a log that has dates.
pub fn date(at: Int) -> Text {
  moment = Moment.checked_from_ms(at) else panic("no log that can be read reaches that far")
  "{time.date(moment)}"
}
