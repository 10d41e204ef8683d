# Reviews

## 2027-01-09, at 3fe4929

One bug was found. Everything here was seen on the page in Chromium, with files loaded through its dialog.

**Tried:** `seen`, `absent` and locks at the season's end, at a depot, during a journey and with docks. Files that were loaded twice, joined, cut short, replaced or removed, and ones with other separators, stray quotes, odd names and odd times. Filling in the crew's download, loading it, and getting the season back after the sample. 122 random seasons with ties, overlaps, incomplete rows and logs, each clicked about at random, then loaded again with the rows shuffled and the log doubled: none panicked, put a bike in a rack twice or changed its figures. 300,000 trips with 50,000 entries loaded in 7 to 8 s, even with a third of the trips incomplete, and in 42 s with 1,000 bikes at just two stations.

Below, times are on 2026-04-01. *B's rides* are ten-minute rides from Pier to Pier, one every 20 minutes from 00:10.

### Bug: where trips have docks, two or three bikes that are seen at one station clear each other

**Input.** Load the loader's three sample files, and these two:

    bike,start_time,from_station,end_time,to_station
    X1,2026-04-01 06:40,Hospital,2026-04-01 06:50,Ropewalk
    X2,2026-04-01 06:40,Hospital,2026-04-01 06:50,Ropewalk
    X3,2026-04-01 06:40,Hospital,2026-04-01 06:50,Ropewalk

    bike,time,event,station
    X1,2026-06-01 10:00,seen,Lido
    X2,2026-06-01 10:00,seen,Lido
    X3,2026-06-01 10:00,seen,Lido

**The right answer.** All three are suspects, still out at Lido. Each stands there for a month, is passed over 455 times and is never taken. These are the bikes that SPEC.md asks for, and that `seen` was added to count. README.md allows for missing a bike in an unpopular dock, but nothing puts these in one.

**What it did.** It gave no warning, and:

| Bikes in the two files | Passes each | Points each | Listed | Hours that only looked stocked |
|-|-|-|-|-|
| None | | | | 256.7 |
| X1 | 455 | 92 | Yes | 273.8 |
| X1 and X2 | 455 | 15 | No | 209.2 |
| All three | 455 | 2 | No | 209.2 |

With all three, the rack gives each a 0% chance of being picked "if all were sound". They count as good stock, so Lido also loses the hours that it had in June.

- They needn't be there together. If X2 is instead seen on May 2 and locked on May 16, X1 has 16 points and X2 has 8. So a bike from May takes June's suspect off the list.
- It happens with no log too, if the trips have docks and the van moves don't. Say that B makes 500 rides, all at dock 1, and a van leaves three other bikes at Pier at 01:00. Each is passed over 497 times. Left in docks 2, 3 and 4, they have 56 points each and are listed, with 83.3 hours. Left with no dock, they have 2 points each, and there are no suspects and no hours.

### For the owner to decide

These follow README.md, or it doesn't say, but each could mislead. Unless it says otherwise, A reaches Pier at 00:05, and B makes 25 rides, so A is still out with 24 points.

1. **Finding a suspect elsewhere takes it off the list.** If A is `seen` at Mill on April 5, after the season's end, its whole stay is a gap, and it has no passes. If it was also `seen` at Pier earlier that day, it's still out at Mill with 24 points. An `absent`, or an unrecorded move, erases the stay in the same way. So does one ride from its dock: with docks and 500 passes, a ride in the last minutes took it from 134 points to none.
2. **A sighting can end a lock,** though the ticket and "How it works" say that the bike keeps it. A is at Lido, is locked at 00:10, reaches a depot at 00:30, and is `seen` at Pier at 01:00. It's accused, with 22 points. If it's locked at 00:40 instead, it stays locked and isn't listed.
3. **An `absent` at a misspelled station does nothing, with no warning.** One at "pier" is listed among the entries, and A stays "Still out". A `seen` there is left out, with its reason.
4. **A suspect that's ridden off just after the season's end is "Still out".** The season ends at 08:20. With a trip of A's that starts at 08:21 and has no end, A is listed at Pier. If that trip starts at 08:19, A isn't listed at all.
5. **One van move with the wrong year gives no warning.** A move dated 2062 stretches the season, and the crew's file is then `suspect-bikes-2062-04-01.csv`, so each round's file would replace the last.
6. **Damaged rows can be read as good ones.** A file that's cut off inside its last station's name made a station "Pi", and turned a quick return into "Ridden again". An unquoted `Hyde Park, North` made two stations. Two ditto marks (`"`) in a log's extra column hid the second row's `locked`. None was listed as left out.
7. **README.md's other limits are as it says.** One trip of B's that stayed open for ten hours displaced its 25 rides and cleared A. A test ride at the workshop left a collected suspect "Still out" there. A sound bike that was at Pier during a gap didn't reduce Pier's hours.
