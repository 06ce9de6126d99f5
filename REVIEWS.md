# Reviews

## 2027-01-09, at c39133d

I ran the built page in Chromium, and found six bugs. None is fixed.

**What I tried.** Faults that meet wild fixes, missed pings, silences, gaps and each other. The edges of
Shortest listed, with a sorted table and on its last page. Editing, switching and replacing logs, a
phone's width, and most of the limits that README.md names. These found nothing:
- 900 drawn votes against a plain count, with partners, in a turn.
- 600 healthy turns with no rows missing, with slow sensors, own origins and degrees.
- 1,123 drawn logs with odd times and huge errors, for panics. A quarter were downloaded and reopened.
- Large logs. A day of eight sensors opens in 3 s, and an hour of three at 50 rows a second in 5 s.

Unless it says otherwise, each log below has GPS, Sonar and Wire, independent and mounted at 0, 0.
There's a row each second from 0, the heading is 0, and every reading is 0, 0. Times are in seconds.

### Bugs, worst first

**1. Wild fixes turn a drift into a jump, or give it a late onset, with no warning.**
- Input: 900 rows. From 200 on, Sonar is (t − 200) / 60 m north, to three decimals. At 250 and at 350
  it's also 20 m east, for one row each.
- Right: Sonar Drifted north from about 00:03:20, as the page says without the wild fixes, or with only
  the one at 350. SPEC.md asks which source drifted, and for each fault's onset and size.
- Got: "00:04:10 Jumped, 20.0 m, for 1 s" and "00:05:50 Jumped, 3.4 m, for 9 min 9 s. It stepped 3.4 m
  east". No row says Drifted or north, though Sonar ends 11.7 m north. It never stepped 3.4 m.
- With just one wild fix, at 300, the drift's onset is 00:05:01. It began at 00:03:20, and the row
  doesn't say that it may be earlier.
- This is common. With 0.1 m of noise and one wild fix in a hundred, as in TICKET.md, 26 of 100 such logs
  had no lasting drift listed, and 32 more had its onset over 30 s out. Without wild fixes, none did.

**2. Two wild readings close together get a size that the sensor never stepped.**
- Input: 300 rows. Sonar is 20 m north at 100 and at 108.
- Right: Jumped, 20.0 m. They may be one fault, but README.md says "A jump's size is its step".
- Got: "Jumped, 4.4 m, for 9 s. It stepped 4.4 m north, and was up to 20.0 m out."
- If Sonar is instead 20 m east at 100, and 7 m north from 108 to 199, the only row is "Jumped, 2.4 m,
  for 1 min 40 s. It stepped 2.4 m east". That's under the tolerance, and is neither of the two steps.

**3. A turn on the spot gets a healthy slow sensor blamed, if some rows are missing.**
- Input: 300 rows, with the heading at t degrees. Wire is mounted 30 m aft. It takes a true reading at
  each multiple of 8, and repeats it between. Delete the rows from 100 to 110.
- Right: "No rows" alone. SPEC.md says that a turn never makes a healthy sensor look wrong, and the whole
  log gives "No faults found". README.md has a limit for late readings, but this sensor isn't late.
- Got: "1 fault found", with "00:01:51 Wire: Strayed, 3.7 m".
- Deleting only 104 to 110 makes no gap, and the only row is then "00:01:51 Wire: Jumped, 3.7 m".

**4. One missed ping loses a second, larger jump.**
- Input: 600 rows. Sonar is 5 m north from 200 to 299, and 25 m north from 300 to 399. Blank it at 299.
- Right: two jumps, of 5.0 m at 00:03:20 and 20.0 m at 00:05:00, as the page says without the blank.
  README.md lists a second fault if it's "a jump that the vote sees".
- Got: one row, "00:03:20 Jumped, 5.0 m, for 3 min 20 s", which adds "up to 25.0 m out". The 20 m jump
  has no onset or size anywhere. With noise, I saw the same if Wire is blank at 299 in Sonar's place, or
  if Sonar reads every 15 s.

**5. A freeze is called a drift, if it begins while two sources are in dispute.**
- Input: 900 rows. Every sensor is t / 30 m north, to three decimals. Wire repeats its reading of 200
  until 799. GPS is blank from 150 to 249, and Sonar is also 8 m east from 180 to 229.
- Right: Wire Froze at 00:03:20, as the page says without Sonar's error. Its reading is the same for ten
  minutes. README.md would also allow "Strayed".
- Got: "00:03:39 Wire: Drifted, 20.0 m. It slid south-east, at first by 2.77 m a minute". Nothing in the
  report says that it froze, and its error is due south.
- One row is enough. With GPS blank and Sonar 20 m east at 200 alone, Wire "Drifted" from 00:03:31.

**6. A downloaded log can be refused when it's reopened.** This one is rare.
- Input: rows at 0 to 99 and 83000 to 83099, which opens. Choose Download this log, and open that.
- Right: README.md says "A downloaded log reopens with the same findings".
- Got: "line 106: This row's time isn't later than the one before it", and an offer to leave out 100 rows.

### For the owner to decide

README.md or a claim allows each of these, and I saw each. The first six come with no warning.

- **Two sensors that are frozen from the first row** get the healthy one blamed. With the ship moving
  1 m a minute, the only row is "GPS: Drifted, 10.0 m".
- **A lone row between two long waits counts as seen.** Rows at 0 to 99, 3700, and 7300 to 7399 give "No
  faults found", with nothing about the two missing hours. One wild fix in that row lasts "1 h 0 min".
- **One time of 00:00:00 in an afternoon's log adds a day.** A 100 s jump around it lasts "24 h 1 min".
- **A dispute isn't listed while any sensor is outvoted.** With two GPS on one source, one 20 m out and
  one between Sonar and Wire, those two were 5 m apart and "In dispute" for 11 minutes. No row says so.
- **Healthy sensors can still be blamed in a turn,** which SPEC.md rules out: one that repeats for 25 s,
  one that's 4 s late, and a slow one if the turn stops as the log begins. Whole metres at a tolerance
  of 1 m give Undecided rows.
- **A second log replaces the first,** and any mounts and sources that were entered for it.
- **Two slow sensors' last readings outvote a healthy third** as the ship sets off. GPS "Drifted, 5.4 m".
- **A fault's length can count time in which the sensor wasn't wrong.** A wild fix on each side of a
  ten-minute silence is one jump of "10 min 1 s", which no Shortest listed takes away. Where gaps come
  under 30 s apart, two drifts that were over 11 minutes apart are one.
- **Slack can hide a jump in a sensor whose own readings are new.** In a turn of 2° a second, beside two
  sensors that read every 10 s, a 6 m jump of 7 s gives "No faults found", with the note about slack.
- **An error in the trusted minute turns the finding round.** A sensor that's 9 m out until 200, and
  right after that, "Jumped" at 200. The report does warn that such an error can't be seen.
- **One time that's five hours ahead** makes every later row bad. The offer was to leave out 249 of 300
  rows, with the fault among them, and not the one row.
- **A fault in the log's last row lasts "0 s",** so Shortest listed takes it away at 1.
