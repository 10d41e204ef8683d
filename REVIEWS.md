# Reviews

## 2027-01-09, at 3fe4929

One bug was found. Everything here was seen on the page in Chromium, with files loaded through its dialog.

**Tried:** `seen`, `absent` and locks at the season's end, at a depot, during a journey and with docks. Files that were loaded twice, joined, cut short, replaced or removed, and ones with other separators, stray quotes, odd names and odd times. Filling in the crew's download, loading it, and getting the season back after the sample. 122 random seasons with ties, overlaps, incomplete rows and logs, each clicked about at random, then loaded again with the rows shuffled and the log doubled: none panicked, put a bike in a rack twice or changed its figures. 300,000 trips with 50,000 entries loaded in 7 to 8 s, even with a third of the trips incomplete, and in 42 s with 1,000 bikes at just two stations.

Below, times are on 2026-04-01. *B's rides* are ten-minute rides from Pier to Pier, one every 20 minutes from 00:10.

### Bug: where trips have docks, two or three bikes that are seen at one station clear each other

**Input.** Load the loader's three sample files, and these two:

    bike,start_time,from_station,end_time,to_station
    X1,2026-04-01 06:40,Hospital,2026-04-01 06:50,Ropewalk
    X2,2026-04-01 06:40,Hospital,2026-04-01 06:50,Ropewalk
    X3,2026-04-01 06:40,Hospital,2026-04-01 06:50,Ropewalk

    bike,time,event,station
    X1,2026-06-01 10:00,seen,Lido
    X2,2026-06-01 10:00,seen,Lido
    X3,2026-06-01 10:00,seen,Lido

**The right answer.** All three are suspects, still out at Lido. Each stands there for a month, is passed over 455 times and is never taken. These are the bikes that SPEC.md asks for, and that `seen` was added to count. README.md allows for missing a bike in an unpopular dock, but nothing puts these in one.

**What it did.** It gave no warning, and:

| Bikes in the two files | Passes each | Points each | Listed | Hours that only looked stocked |
|-|-|-|-|-|
| None | | | | 256.7 |
| X1 | 455 | 92 | Yes | 273.8 |
| X1 and X2 | 455 | 15 | No | 209.2 |
| All three | 455 | 2 | No | 209.2 |

With all three, the rack gives each a 0% chance of being picked "if all were sound". They count as good stock, so Lido also loses the hours that it had in June.

- They needn't be there together. If X2 is instead seen on May 2 and locked on May 16, X1 has 16 points and X2 has 8. So a bike from May takes June's suspect off the list.
- It happens with no log too, if the trips have docks and the van moves don't. Say that B makes 500 rides, all at dock 1, and a van leaves three other bikes at Pier at 01:00. Each is passed over 497 times. Left in docks 2, 3 and 4, they have 56 points each and are listed, with 83.3 hours. Left with no dock, they have 2 points each, and there are no suspects and no hours.

### For the owner to decide

These follow README.md, or it doesn't say, but each could mislead. Unless it says otherwise, A reaches Pier at 00:05, and B makes 25 rides, so A is still out with 24 points.

1. **Finding a suspect elsewhere takes it off the list.** If A is `seen` at Mill on April 5, after the season's end, its whole stay is a gap, and it has no passes. If it was also `seen` at Pier earlier that day, it's still out at Mill with 24 points. An `absent`, or an unrecorded move, erases the stay in the same way. So does one ride from its dock: with docks and 500 passes, a ride in the last minutes took it from 134 points to none.
2. **A sighting can end a lock,** though the ticket and "How it works" say that the bike keeps it. A is at Lido, is locked at 00:10, reaches a depot at 00:30, and is `seen` at Pier at 01:00. It's accused, with 22 points. If it's locked at 00:40 instead, it stays locked and isn't listed.
3. **An `absent` at a misspelled station does nothing, with no warning.** One at "pier" is listed among the entries, and A stays "Still out". A `seen` there is left out, with its reason.
4. **A suspect that's ridden off just after the season's end is "Still out".** The season ends at 08:20. With a trip of A's that starts at 08:21 and has no end, A is listed at Pier. If that trip starts at 08:19, A isn't listed at all.
5. **One van move with the wrong year gives no warning.** A move dated 2062 stretches the season, and the crew's file is then `suspect-bikes-2062-04-01.csv`, so each round's file would replace the last.
6. **Damaged rows can be read as good ones.** A file that's cut off inside its last station's name made a station "Pi", and turned a quick return into "Ridden again". An unquoted `Hyde Park, North` made two stations. Two ditto marks (`"`) in a log's extra column hid the second row's `locked`. None was listed as left out.
7. **README.md's other limits are as it says.** One trip of B's that stayed open for ten hours displaced its 25 rides and cleared A. A test ride at the workshop left a collected suspect "Still out" there. A sound bike that was at Pier during a gap didn't reduce Pier's hours.

## 2027-01-09, a second review, at f66e869

Two more bugs were found. Everything here was seen on the page in Chromium, with files loaded through its dialog. *B's rides* are as above.

**Tried:** quick returns together with docks. The sample cut to weeks and months, with a dock column missing, with rounded times, and with van moves that outlast its trips. 29 ways to write a time, 12 shapes of file, and names that the crew's download marks, there and back. A town of 400 stations, 5,000 bikes and 585,000 trips loaded in 19 to 30 s. There, clicks on the scrolled timeline chose the right station, the hours' download matched the main figure, and zooming, the tables and the choice of points each took about a second at most. A season loaded twice, one rounded to the hour, and one with a fifth of its trips on a bike "0" loaded in 20 s or less, at 300,000 trips each. Nothing panicked.

### Bug 1: where trips have docks, a quick return takes points away, and can clear a suspect

**Input.** One file of trips. B makes 100 rides, all at dock 1, and A has these two. The second is a rider who puts A straight back in its dock.

    bike,start_time,from_station,from_dock,end_time,to_station,to_dock
    A,2026-04-01 00:00,Mill,1,2026-04-01 00:05,Pier,2
    A,2026-04-01 16:42,Pier,2,2026-04-01 16:43,Pier,2

**The right answer.** A is still out, with about 33 points. Without the second row it's listed with 28, and the row only adds to the case against it. SPEC.md says that the page "adds in quick returns", and README.md that one "adds 5 points". No other bike ever stood in dock 2, so nothing but A itself says that the dock is unpopular.

**What it did.** A has 17 points, there are no suspects and no hours, and there's no warning.

| A's second row | Passes | Points | Listed | Hours that only looked stocked | Points if B makes 500 rides, with the return halfway |
|-|-|-|-|-|-|
| None | 100 | 28 | Yes | 16.8 | 134 |
| Back to dock 2 | 100 | 17 | No | 0.0 | 57 |
| Back to dock 3 | 100 | 33 | Yes | 16.8 | 131 |

It happens in the sample town too. Load just the trips and van moves that start from June 10 to June 23. Bike 361 is passed over 204 times and brought straight back twice, and has 35 points. Delete those two returns (June 17 at 17:33 and June 20 at 09:42), and it has 76. So the returns take it off the list at "Cautious".

Unlike the first review's bug, this needs just one bike, with every dock recorded and no log or van.

### Bug 2: a log can't name a station that starts with an apostrophe and has a digit

**Input.** The ticket's case 1, with Pier named `'s-Gravendijkwal 12` in both the trips and the log. `'t Zand 2` does the same, while `'t Zand` works.

**The right answer.** As in case 1: A is still out there, with 22 points. The name is the same in both files, and README.md takes a `'` off only where the crew's download added it.

**What it did.** There's no suspect. The `seen` is left out, because "No trip that was kept uses “s-Gravendijkwal 12”". An `absent` there is worse, since it's listed among the entries and does nothing: if A's ride ends at that station, A stays "Still out", with no warning. The same `absent` works if it's filled into the crew's download.

### More on the first review's bug

It also happens if the files have `from_dock` and no `to_dock`, and then it falls on the bikes that are still out. With that column taken from the sample's files, bikes 247 and 103 aren't listed, and 241 falls from 94 points to 25.

### For the owner to decide

These follow README.md, or it doesn't say, but each could mislead. Unless it says otherwise, A reaches Pier at 00:05, B makes 25 rides, and there are no docks.

1. **Van moves that outlast the trips can clear suspects, with no notice of the missing trips.** The sample's trips and van moves for May give bike 295, still out with 91 points, and 31.0 hours. With May's trips and the whole file of van moves, 295 isn't listed, and there are 5.7 hours and 374 gaps. There's no silence, since the missing trips are at the ends.
2. **A trip that's listed as left out still stops a depot from being one.** A van takes A to Workshop at 10:00, so it's "Collected". If the trips list that move too, that row is left out, yet A is "Still out" at Workshop, which only looked stocked for the rest of the season. With the sample's van moves copied into its trips, all four collected suspects become "Ridden again".
3. **A station that's renamed or closed goes on only looking stocked.** If B then makes 500 more rides at "Pier North", A stands alone at Pier for that week. The hours go from 4.3 to 170.9.
4. **A bike that's broken from the first day is never listed.** If A's only record is the van that collects it from Pier after B's 500 rides, there's no suspect. The crew can't mend that, since a `seen` from before the first record is left out. README.md's list of what the method can miss doesn't have this.
5. **Docks `3` and `3.0` are two docks.** pandas writes the second in a column that has an empty cell. With the sample's trips' `to_dock` written so, there are 17,624 gaps and no suspect is still out. Only the gaps give it away.
6. **A copy of the trips with the seconds cut off counts some quick returns twice.** Loaded beside the sample, nearly all of it is left out, but there are 8 more rides, and bikes 397, 271 and 403 each gain a quick return.
