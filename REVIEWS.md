# Reviews

## 2027-01-09, at c39133d

I ran the built page in Chromium, and found six bugs. None is fixed.

**What I tried.** Faults that meet wild fixes, missed pings, silences, gaps and each other. The edges of
Shortest listed, with a sorted table and on its last page. Editing, switching and replacing logs, a
phone's width, and most of the limits that README.md names. These found nothing:
- 900 drawn votes against a plain count, with partners, in a turn.
- 600 healthy turns with no rows missing, with slow sensors, own origins and degrees.
- 1,123 drawn logs with odd times and huge errors, for panics. A quarter were downloaded and reopened.
- Large logs. A day of eight sensors opens in 3 s, and an hour of three at 50 rows a second in 5 s.

Unless it says otherwise, each log below has GPS, Sonar and Wire, independent and mounted at 0, 0.
There's a row each second from 0, the heading is 0, and every reading is 0, 0. Times are in seconds.

### Bugs, worst first

**1. Wild fixes turn a drift into a jump, or give it a late onset, with no warning.**
- Input: 900 rows. From 200 on, Sonar is (t − 200) / 60 m north, to three decimals. At 250 and at 350
  it's also 20 m east, for one row each.
- Right: Sonar Drifted north from about 00:03:20, as the page says without the wild fixes, or with only
  the one at 350. SPEC.md asks which source drifted, and for each fault's onset and size.
- Got: "00:04:10 Jumped, 20.0 m, for 1 s" and "00:05:50 Jumped, 3.4 m, for 9 min 9 s. It stepped 3.4 m
  east". No row says Drifted or north, though Sonar ends 11.7 m north. It never stepped 3.4 m.
- With just one wild fix, at 300, the drift's onset is 00:05:01. It began at 00:03:20, and the row
  doesn't say that it may be earlier.
- This is common. With 0.1 m of noise and one wild fix in a hundred, as in TICKET.md, 26 of 100 such logs
  had no lasting drift listed, and 32 more had its onset over 30 s out. Without wild fixes, none did.

**2. Two wild readings close together get a size that the sensor never stepped.**
- Input: 300 rows. Sonar is 20 m north at 100 and at 108.
- Right: Jumped, 20.0 m. They may be one fault, but README.md says "A jump's size is its step".
- Got: "Jumped, 4.4 m, for 9 s. It stepped 4.4 m north, and was up to 20.0 m out."
- If Sonar is instead 20 m east at 100, and 7 m north from 108 to 199, the only row is "Jumped, 2.4 m,
  for 1 min 40 s. It stepped 2.4 m east". That's under the tolerance, and is neither of the two steps.

**3. A turn on the spot gets a healthy slow sensor blamed, if some rows are missing.**
- Input: 300 rows, with the heading at t degrees. Wire is mounted 30 m aft. It takes a true reading at
  each multiple of 8, and repeats it between. Delete the rows from 100 to 110.
- Right: "No rows" alone. SPEC.md says that a turn never makes a healthy sensor look wrong, and the whole
  log gives "No faults found". README.md has a limit for late readings, but this sensor isn't late.
- Got: "1 fault found", with "00:01:51 Wire: Strayed, 3.7 m".
- Deleting only 104 to 110 makes no gap, and the only row is then "00:01:51 Wire: Jumped, 3.7 m".

**4. One missed ping loses a second, larger jump.**
- Input: 600 rows. Sonar is 5 m north from 200 to 299, and 25 m north from 300 to 399. Blank it at 299.
- Right: two jumps, of 5.0 m at 00:03:20 and 20.0 m at 00:05:00, as the page says without the blank.
  README.md lists a second fault if it's "a jump that the vote sees".
- Got: one row, "00:03:20 Jumped, 5.0 m, for 3 min 20 s", which adds "up to 25.0 m out". The 20 m jump
  has no onset or size anywhere. With noise, I saw the same if Wire is blank at 299 in Sonar's place, or
  if Sonar reads every 15 s.

**5. A freeze is called a drift, if it begins while two sources are in dispute.**
- Input: 900 rows. Every sensor is t / 30 m north, to three decimals. Wire repeats its reading of 200
  until 799. GPS is blank from 150 to 249, and Sonar is also 8 m east from 180 to 229.
- Right: Wire Froze at 00:03:20, as the page says without Sonar's error. Its reading is the same for ten
  minutes. README.md would also allow "Strayed".
- Got: "00:03:39 Wire: Drifted, 20.0 m. It slid south-east, at first by 2.77 m a minute". Nothing in the
  report says that it froze, and its error is due south.
- One row is enough. With GPS blank and Sonar 20 m east at 200 alone, Wire "Drifted" from 00:03:31.

**6. A downloaded log can be refused when it's reopened.** This one is rare.
- Input: rows at 0 to 99 and 83000 to 83099, which opens. Choose Download this log, and open that.
- Right: README.md says "A downloaded log reopens with the same findings".
- Got: "line 106: This row's time isn't later than the one before it", and an offer to leave out 100 rows.

### For the owner to decide

README.md or a claim allows each of these, and I saw each. The first six come with no warning.

- **Two sensors that are frozen from the first row** get the healthy one blamed. With the ship moving
  1 m a minute, the only row is "GPS: Drifted, 10.0 m".
- **A lone row between two long waits counts as seen.** Rows at 0 to 99, 3700, and 7300 to 7399 give "No
  faults found", with nothing about the two missing hours. One wild fix in that row lasts "1 h 0 min".
- **One time of 00:00:00 in an afternoon's log adds a day.** A 100 s jump around it lasts "24 h 1 min".
- **A dispute isn't listed while any sensor is outvoted.** With two GPS on one source, one 20 m out and
  one between Sonar and Wire, those two were 5 m apart and "In dispute" for 11 minutes. No row says so.
- **Healthy sensors can still be blamed in a turn,** which SPEC.md rules out: one that repeats for 25 s,
  one that's 4 s late, and a slow one if the turn stops as the log begins. Whole metres at a tolerance
  of 1 m give Undecided rows.
- **A second log replaces the first,** and any mounts and sources that were entered for it.
- **Two slow sensors' last readings outvote a healthy third** as the ship sets off. GPS "Drifted, 5.4 m".
- **A fault's length can count time in which the sensor wasn't wrong.** A wild fix on each side of a
  ten-minute silence is one jump of "10 min 1 s", which no Shortest listed takes away. Where gaps come
  under 30 s apart, two drifts that were over 11 minutes apart are one.
- **Slack can hide a jump in a sensor whose own readings are new.** In a turn of 2° a second, beside two
  sensors that read every 10 s, a 6 m jump of 7 s gives "No faults found", with the note about slack.
- **An error in the trusted minute turns the finding round.** A sensor that's 9 m out until 200, and
  right after that, "Jumped" at 200. The report does warn that such an error can't be seen.
- **One time that's five hours ahead** makes every later row bad. The offer was to leave out 249 of 300
  rows, with the fault among them, and not the one row.
- **A fault in the log's last row lasts "0 s",** so Shortest listed takes it away at 1.

## 2027-01-09, a second look, at b38c7c7

I ran the built page in Chromium, looked where the review above didn't, and found five more bugs. None
is fixed.

**What I tried.** A fault beside a slow sensor on a ship that moves, faults that aren't one clean step or
slope, and two faults during a silence. Joined and cut files, forms of time, odd names and separators,
and faults in the trusted minute. Of 750 drawn logs with at most one fault, four showed bug 1, two showed
the limit on readings repeated for over 20 s, and three called a drift a jump or a freeze, where its
sensor read every 15 s or in whole metres. These found nothing:
- 350 faults planted under Simulation, in turns and gusts. Each that was listed had the right kind, and
  an onset as close as README.md says.
- 800 healthy turns with rows 0.2 to 10 s apart, slow sensors out of step, silences and own origins.
- Degrees across 180°, at the pole, and with a wild fix on the far side of the earth.
- Bad numbers typed into Tolerance and Forward, and 2,500 random actions on odd logs, for panics.
- Twelve-hour logs with up to 14,400 findings. Each opened in under a second.

The logs are as above: GPS, Sonar and Wire, independent and mounted at 0, 0, with a row each second, a
heading of 0, and readings of 0, 0 unless it says otherwise. Bugs 1, 2, 3 and 5 also came in each of
20 logs with 0.1 m of noise.

### Bugs, worst first

**1. One jump is listed as dozens that never happened, if another sensor is slow and the ship moves.**
- Input: 600 rows. Every sensor is t m north. Sonar is healthy, but blank unless t is a multiple of 8.
  GPS is also 20 m east from 200 to 499.
- Right: one row, "00:03:20 GPS: Jumped, 20.0 m, for 5 min", as the page says if Sonar reads in every
  row. GPS's error never changes in that time.
- Got: "38 faults found". The real jump lasts "8 s", and 37 more rows each say that GPS "stepped 3.5 m
  south". With Shortest listed at 10, the five-minute fault has no row: "No faults listed".
- A turn on the spot does it too. With the heading at 2t degrees, and the ship turning about a point
  30 m forward in place of travelling, it's "21 faults found".
- So does 0.5 m a second, if Sonar repeats each reading for 15 s. A drift gets the same false jumps.

**2. One sensor's jump is charged to another, if the third was silent.**
- Input: 600 rows. Wire is blank from 150 to 399. GPS is 20 m north from 200 to 349. Sonar is 6 m east
  from 300 on.
- Right: Sonar Jumped 6.0 m east at 00:05:00, as the page says without GPS's error, or else "Strayed".
  Sonar is right until 300, and never moves north or south. SPEC.md blames neither of two sources, and
  nothing in the log shows that the step at 200 was Sonar's.
- Got: "00:03:20 Sonar: Jumped, 14.9 m. It stepped 14.9 m south, and was up to 6.0 m out". The row does
  say that the vote blamed neither for part of the time, but gives that onset and size as Sonar's.
- If Sonar instead drifts east by (t − 200) / 30 m, and GPS is 9 m north from 300 to 394, the only fault
  is "00:05:00 Sonar: Jumped, 9.1 m". No row says Drifted.

**3. A clean jump is called a drift, if the sensor had shifted a little before.**
- Input: 600 rows. Sonar is 2 m north from 100, and 8 m north from 200.
- Right: Jumped, 6.0 m, at 00:03:20, as the page says without the harmless 2 m. README.md would also
  allow the shift, at 00:01:40, to be taken for the onset.
- Got: "00:01:08 Sonar: Drifted, 8.0 m. It slid north, at first by 1.58 m a minute". It never slid, and
  it was exactly right until 32 s after that onset. No row has the jump.
- With 6 m in place of 8, the only row is "00:01:40 Jumped, 2.2 m", and the 4 m step is lost.

**4. Two logs in one file get a healthy sensor blamed, if their columns differ.**
- Input: a log of the rows 0 to 299, and below it one of 300 to 599, with its own sensor lines and
  header. The second has Wire's columns before Sonar's. Sonar is 9 m north from 400. The file is refused
  at line 305, as "This row has 5 cells, and the header has 8". Choose "Leave out 4 rows".
- Right: Sonar Jumped at 00:06:40, or a refusal with no such offer. The file says whose columns they are.
- Got: "00:06:40 Wire: Jumped, 9.0 m". The only warning is "4 rows were left out".

**5. A jump that takes two rows is called a drift, and starts before anything moved.**
- Input: 600 rows. Sonar is 6 m north at 200, and 12 m north from 201 on, as from a sensor that averages
  its last two readings.
- Right: Jumped, 12.0 m, at 00:03:20. It's over in two rows, and then steady for over six minutes.
- Got: "00:03:17 Sonar: Drifted, 12.0 m. It slid north, at first by 111.42 m a minute". At ten rows a
  second the step takes 0.2 s, and is still "Drifted", by "1114.20 m a minute".
- Without noise, 10 m north from 200 and 30 m from 210 is also one drift, from 00:03:16. With noise,
  that's rightly two jumps.

### For the owner to decide

README.md allows each of these, and I saw each. The first five come with no warning.

- **If all the sensors freeze at once,** as when the logger's feed sticks, it's "No faults found". I
  froze all three for over eight minutes. It's the same if two freeze while the third wanders by 2 m.
- **A sensor that freezes on a wrong reading is never said to have frozen.** One that stepped 5 m and
  then didn't change for 11 minutes, while the ship moved 23 m, is only "Jumped, 5.0 m".
- **A file that's cut inside its last number gets a sensor blamed.** With 431185.4 cut to 431, Wire
  "Jumped, 430754.4 m".
- **Naming a partner as the source doesn't pair them.** With `sensor, GPS 2, satellite, 0, 0, GPS 1`,
  and no source on GPS 1's line, they get two votes. When both jumped, the healthy Sonar was blamed.
- **Times such as 140240, as NMEA writes 14:02:40, are read as seconds.** That onset is given as
  14:57:20, and each minute gets a "No rows" of 40 s.
- **One row is enough to line a sensor up.** If its only reading in the trusted minute is a wild fix of
  20 m, the healthy sensor has "Jumped" for the rest of the log. The warning about the minute is the
  usual one, and doesn't say that it rests on one row.
- **A drift of 5 m during the trusted minute passes the nine-in-ten check.** The sensor is shifted by
  half of it, stays 5 m out, and gets "No faults found", with the usual warning.
- **One row with a second source is enough for "No faults found".** With Sonar and Wire blank after the
  first of 600 rows, that's the headline, above their two Silent rows.
