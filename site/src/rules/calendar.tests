import ./helpers { report_on, written_report }
import ./reading { read_log }
import ./writing { write_log }

// A log with these cells for its times, in which the wire jumps at the row `jump`.
fn timed(times: [Text], jump: Int) -> Log {
  var text = "sensor,GPS,satellite,0,0\nsensor,Sonar,acoustic,0,0\nsensor,Wire,wire,0,0\n"
  text.add("time,heading,GPS north,GPS east,Sonar north,Sonar east,Wire north,Wire east")
  for row, cell in times {
    text.add("\n{cell},0,0,0,0,0,{if row >= jump { 9 } else { 0 }},0")
  }

  read_log(text)
}

// What the written report gives as the log's start and end, and as the jump's onset.
fn times_given(log: Log) -> (Text, Text) {
  (
    Text(written_report(log).lines()[1].cut(',').0),
    Text(report_on(log)[1].cut_text("  Wire: Jumped").0),
  )
}

const over_midnight = List.filled_by(60, row => clock((row - 30) * 1000))

const new_year = List.filled_by(
  60,
  row => "{if row < 30 { "2026-12-31" } else { "2027-01-01" }}T{over_midnight[row]}Z",
)

test "timestamps give the report its dates, and each onset's if the log passes midnight" {
  expect times_given(timed(new_year, 40))
    == ("2026-12-31 23:59:30 to 2027-01-01 00:00:29 UTC", "2027-01-01 00:00:10")
  expect times_given(timed(new_year[30..], 10))
    == ("2027-01-01 00:00:00 to 2027-01-01 00:00:29 UTC", "00:00:10")
}

test "the dates are those in UTC" {
  expect times_given(timed(new_year.map(it => it.replace("Z", "+01:00")), 40))
    == ("2026-12-31 22:59:30 to 2026-12-31 23:00:29 UTC", "23:00:10")
}

test "clock times alone give none" {
  expect times_given(timed(over_midnight, 40)) == ("23:59:30 to 00:00:29", "00:00:10")
}

test "a log of 24 hours or more numbers its days from the first row's, changing at midnight" {
  // There's a row an hour from 22:00, as a clock time, or as seconds that don't start from 0.
  is_clock = each(true, false)
  hours = List
    .filled_by(52, row => (70 + row) * 3600)
    .map(seconds => if is_clock { clock(seconds * 1000) } else { "{seconds}" })
  expect times_given(timed(hours[..24], 2)).1 == "00:00:00"
  expect times_given(timed(hours[..25], 1)).1 == "day 1 23:00:00"
  expect times_given(timed(hours[..25], 2)).1 == "day 2 00:00:00"
  expect times_given(timed(hours, 50)).1 == "day 4 00:00:00"
}

test "a log keeps its dates when it's downloaded" {
  log = timed(new_year + ["2027-01-01 00:00:30.25"], 40)
  expect read_log(write_log(log)) == log
}
