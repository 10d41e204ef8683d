# The Bike Nobody Takes

Riders rarely report a flat tire. They just take the next bike. This page reads a season of bike-share trips and van moves, rebuilds which bikes stood at each station, and lists the ones that riders kept passing over or bringing straight back, with the hours when a station only looked stocked.

It's written in Stet, whose pages are experimental, and has been tried only in Chromium. There's no server. Your files are never sent or saved, so a reload forgets them.

    stet run --watch    # serves it at http://127.0.0.1:8080, and needs Node 22.15 or later
    stet prove          # proves the claims
    stet test           # runs the tests, which need Chromium

## Using it

It opens on three simulated months in a made-up town, with its crew's log, which has every event but `seen`.

- **Choose a suspect** to see its station dock by dock. **Replay** shows one rider after another passing it over.
- **Click the timeline** to see a rack at that moment. Drag to move, and pinch, double-click or Ctrl-scroll to zoom, down to five minutes. The keys are Left, Right, +, - and 0, and Enter chooses the moment in the middle. Stations go by name, with S2 before S10.
- **Click a bike** to follow it through its stays, rides, van moves, gaps and locks, and to see the crew's entries for it.
- **A notice** above the suspects gives the start and end of each silence, longest first, since it may mean a missing file or a wrong year. Another warns when the van moves run more than a day beyond the trips.
- **The tables** list the hours, every bike, the gaps, the depots, the crew's entries and any rows that were left out. The suspects and the hours download as CSV.
- **Load your data** takes any number of UTF-8 CSV files, each of trips, of van moves or of the crew's entries. One with the same name as an earlier file replaces it.

      bike,start_time,from_station,from_dock,end_time,to_station,to_dock
      241,2026-04-01 08:15:05,Mill Lane,3,2026-04-01 08:31:40,Lido,6

  Docks are optional, and common headings such as `started_at` and `Bike ID` work too. A cell such as `NULL`, `NA` or `NaN` counts as empty. Dates are written as above, from 1990 to 2098. Times with offsets from UTC are all shown at the first offset in the files, with no change for daylight saving.

  You don't name a time zone. A time with no offset is given its own file's first offset, or else the first in any file. If the files have both sorts of time, the loader names each file that has one with no offset, and the offset that it will be given, and you can still go on. That counts the times in incomplete rows, unless the row has no bike.

## The crew's log

A file with the columns `bike`, `time` and `event`, and without all of a trip's, is a *log*. It may have `station`, and you can load several. **Download for the crew** ends with empty `time` and `event` columns, so it can be filled in and loaded as one. It's named by the day on which the season ends, as in `suspect-bikes-2026-04-01.csv`.

    bike,time,event,station
    241,2026-04-03 10:00,locked,
    187,2026-04-03 10:20,absent,Lido
    187,2026-04-05 14:00,seen,Mill Lane

| Event, in capitals or not | What it does |
|-|-|
| `locked` | Riders can't take the bike until its next `unlocked`, `mended` or `sound`, or until it starts a trip or leaves a depot. It holds its dock and keeps its points. But it isn't passed over, isn't a choice, says nothing of which docks riders like, and isn't stock. A suspect that's standing locked when the season ends is "Locked", and isn't still out |
| `unlocked` | Ends a lock, and leaves the points as they are |
| `mended` | Its points start over. A suspect stays listed, as "Mended", and counts in the hours until then |
| `sound` | Its points start over. A suspect stays listed, as "Found sound", but is counted and drawn as a sound bike for that whole spell |
| `absent` | If the bike is standing at `station` at that time, locked or not, that whole stay is a gap, back to when it was last `seen`. Otherwise nothing changes |
| `seen` | From then on the bike stands at `station`, as if it had just arrived, though that's no ride or van move. It keeps its points and any lock. If it was in a gap, the gap ends there and keeps its reason, and the entry gives no dock. If it was already standing there, it keeps its dock |

- An entry after the season's end takes effect at its end. One made during a journey, or as it starts, takes effect as it ends, except for `absent`.
- A bike's entries apply in order of their own times, and at one time in the order `absent`, `seen`, `mended`, `sound`, `unlocked`, `locked`. Locking a locked bike, or unlocking a free one, changes nothing.
- A ride at the very instant when a bike is locked, freed, checked or seen doesn't pass it over. The bike is among that rider's choices if it was standing free just before.
- A ride on a locked bike is like one on a bike that wasn't known to be there.
- A row is listed as left out if its time or event can't be read, its bike has no trip or van move, or it's `absent` or `seen` with no station. So is a `seen` at a place that no trip uses, or from before the bike's first record. One with neither time nor event is ignored.
- Entries never lengthen the season, end a silence or make a station or depot. No entry but `absent` or `seen` changes where a bike was, or any gap, and the order of a log's rows changes nothing.

These rules settle what the ticket for the log left open:

- A log's times are read as in other files, with the same warning, but for two things that keep that last rule true. A log's first offset is that of its earliest time that has one, wherever the row is. And the logs come after the trips and van moves when the first offset in any file is looked for.
- A lock lasts through a gap, and through a van move between stations. One from before a bike's first record counts too. A row that's left out or incomplete doesn't end a lock. A gap that leads away from a depot does, unless the lock was made during that gap.
- A check during a gap ends the spell at its own time. One that comes after a proper ride or a depot has ended the spell doesn't change how that's listed.
- A log's name for a bike or a station matches the same name in the other files, whatever it starts with. One that the crew's download marked with a `'`, so that a spreadsheet wouldn't run it, is read back without the mark. If the other files have the name both with and without that `'`, or neither way, it's a mark only in a log that has the download's `passed_over` column.
- A wait that's already a gap keeps its reason, and a bike that's `absent` doesn't undo another's gap for a shared dock.

And these settle what the ticket for `seen` left open:

- If the bike was standing at another station, that's an unexplained move. Its stay there is a gap, back to when it arrived or was last seen. That holds for an entry after the season's end too.
- The stay that a `seen` begins is judged like any other. It's a gap if the bike next leaves from another station, or if a row that's incomplete or left out has it away during that stay. After the season's end, sightings and incomplete rows go by their own times, so a `seen` outweighs an incomplete row only if it's later. If the stay has no dock, it takes the one that the bike next leaves from, and is a gap if another bike's records have that dock in use during it. A further `seen` at that station confirms the stay so far, so what comes later can't make that a gap. If the dock is in doubt, that part has none.
- A wait that the records make a gap stays one until the bike is first seen, even at the station where it was left.
- A `seen` during a journey, or as it starts, changes nothing if the journey ends at that station, where the bike has then just arrived. Otherwise it's left out, since the journey's end is the later word on where the bike is.
- If a bike is seen at two stations at one time, both entries are left out. So is one at a place that only a left-out trip names, which would otherwise become a station.
- A locked bike that's at a depot and is then seen at a station has left the depot. It's that gap that ends the lock, as above.
- A `seen` never changes where another bike was.

## How a bike is judged

Each pass counts for how surprising it was: `-log2(1 - p)` points, up to 5, where `p` is the chance that a sound bike in that dock would have been taken. That falls with the number of choices, and in docks that riders avoid, which are learned from the trips. The choices are the bikes that stood there just before, including any that leave in the same instant. If the bike that was taken isn't one of them, as after a gap or at its first record, nobody knows how many there were, and the pass is worth no points. Nor does such a ride say anything about which docks riders like. It still shows that a dock was used, and where its bike stands next, just as a van move would. A ride that's back at the same station within three minutes adds 5 points. Points start over at a proper ride, a check by the crew, or a van move to or from a depot, which is any place that no trip uses. A bike is suspect at 20 points, or at 15 or 40 if you choose.

A broken bike mustn't make its own dock look unpopular, so one stay counts against a dock for at most three missed chances. However often a bike is put straight back in its dock, it counts just as if it had stood there untouched: the return adds its 5 points, and says nothing of which docks riders like. The same goes for a return to any dock that it has stood in with only quick returns since. A return to a new dock is a move, which begins a new stay there, so it can lower what the bike's passes are worth.

A stay's dock is the one that the bike arrived at, or else the one that it next left from. Sometimes neither is recorded, as with many van moves and every `seen`. Nobody can know which dock such a bike is in, so it's weighed as if it stood in the station's average dock, among those where a bike is known to have stood free. It's one of the choices, but says nothing of which docks riders like. Where no file has docks, every choice is equally likely. If a later ride shows its dock, that stay is weighed by it, and its points can fall.

Depots are guessed, so the main figures count the depots, and a table gives each one's van moves, most first and then by name, whatever its case. A move counts once for each depot that it touches. One that's left out doesn't count, so a place that only such a move names isn't a depot.

A station *only looked stocked* while it had bikes that weren't locked and all were suspects, going by those that are known to have stood there, and only from the first trip to the last. That's in hindsight: a suspect counts from when it arrived. If it was ridden again, it counts only until its last refusal. A bike that's in a gap isn't stock, even if it may have been there.

A *silence* is more than 24 hours in which no trip starts or ends anywhere in town, from the start or end before it to the one after. Every whole trip counts, even one that's left out, and van moves and incomplete rows don't. No part of a silence only looked stocked, so a stretch that spans one becomes two. It changes no history, gap, points or suspect.

Trips may be missing at either end too, and the page can't tell that from a town that was closed. So a notice says that trips may be missing or a date may be wrong, if a van move that's kept starts more than 24 hours before the first trip starts, or ends more than 24 hours after the last trip ends. For each such end, it gives the time of that trip and of the furthest van move. Here too every whole trip counts, even one that's left out, and incomplete rows don't. This isn't a silence, and it changes no figure.

These rules settle what the brief leaves open:

- A bike that arrives or leaves at the very instant of another's ride isn't passed over.
- If a bike next leaves from a different station or dock, the whole wait is a gap. So is a stay during which another bike used its dock, and both stays if two bikes arrive at one dock together. So too is a stay in which it has a row that's incomplete. Such a row is placed by its start, or else by its end, and one with neither time is only listed. If it falls in the middle of a journey, the stay after that is the gap. If it's at the season's end or later, as for a trip that was under way when the file was made, the bike's last stay is the gap, even if that took no time. It never lengthens the season.
- A wait that's a gap accuses nobody.
- The order of the rows changes no history. Of a bike's records with the same times, the first is the one that leaves from where the last ended, then the one that stays in its dock or its station, and then a van's.
- Of two records that overlap, the one that starts first is kept, and the other is listed as left out. A stay is a gap if the one that's left out has the bike away for any of it, not counting that record's last minute. If they were the bike's last and end in different places, it's in a gap from then on.
- Otherwise a bike stays where it last arrived until the season ends. A suspect that's never seen again is "Still out", even if it was stolen or retired, unless it has a later incomplete row, another bike uses its dock or the crew's log says otherwise.
- A suspect is listed where it was last seen, even if a van took it there after it was refused.

## The rules, and what's proved

The proofs run from the rows that were read to the lists of suspects, gaps, silences and depots, and the notice of missing trips. Reading and writing files, weighing a pass, and all that the page shows are only tested. So it's proved that a listed bike was really refused, but not that a bike that's often refused gets listed. [Limits](#limits) says when it may not be. The proofs say nothing of a call that panics.

Here a *record* is a whole trip or van move, and a bike's *history* says where it was. A *wait* is the time after one of its journeys, until the next, and is a *stay* at one place or a *gap*. A *spell* runs from one proper ride, check by the crew or depot to the next, and has its own points.

| Rule | Proved | Only tested |
|-|-|-|
| A bike is never in two places | No two parts of a history overlap (but see below the table). Each record is in its own bike's history or is reported as left out, and a history has no other journey. A record is left out only if it repeats another, or starts during another of that bike's | That one of two repeats, or the earlier of two that overlap, is kept. That the order of the rows changes no history |
| Unexplained moves are gaps | Each change of place is a record or a gap (but see below the table). The wait before a journey starts out as a gap just when its two places don't match. A bike is never standing during one of its records, even one that was left out, apart from that record's last minute. Nor is it standing at the time of one of its incomplete rows, or at the end of a journey that has one in the middle. Nor is it left standing if one comes after the season's end, unless it's `seen` later still. The list of gaps has every gap, and nothing else | The gaps for a shared dock, for last records that disagree, and for an incomplete row after the season's end that a `seen` follows. That no stay is later turned into a gap without cause |
| It's passed over only when someone takes another from the same station while it's available | Each pass is a ride on another bike that left the station while this one stood there unlocked. Vans and gaps don't count, nor does a ride in the instant that it arrives or leaves. For a bike with no entries, every other such ride is counted, in just one spell | That the same goes for a bike with entries, apart from rides in the instant that it's locked, freed, checked or seen |
| Quiet hours alone never make it suspect | Riders passed over each listed suspect, or brought it straight back, at least three times in that spell. A stay in which no rider comes, a lock, a gap and a van move each add no points | That a quiet month in the middle of a season changes nobody's points |
| A locked bike is never passed over, a choice or stock | A standing bike is free just when no lock holds by the rules above, and it's passed over only while it's free | That it's no choice and no stock, and says nothing of which docks riders like |
| No entry but `absent` or `seen` changes where a bike was, or any gap | A bike that's never `seen` has the history that it would have with no log, except that the stays in which it was `absent` are gaps. A bike that's `seen` keeps its journeys, and each wait in which it's neither `absent` nor `seen`. The log doesn't change the season's start, end or silences | That locks and checks don't change a wait in which it's `absent` or `seen`, if it's ever `seen`. That the order of a log's rows changes nothing. That a log makes no station or depot, and doesn't move the times in other files |
| A bike stands where it's seen | A bike stands only where its records have it, or at a station where it has been seen since its last journey. A `seen` that's used, and isn't during a journey, begins a stay or a gap at its time and station, though that could be of any length, or none | That the bike really goes on standing there, and for how long. That `absent` still makes a gap for a bike that's ever `seen`. The reason for each gap. The stay's dock, and that no other bike has it |

Two things that those proofs rest on are checked on every call, and aren't proved. If either check failed, the season wouldn't load.

- Where the crew's entries cut up a bike's wait, each piece starts when and where the last one ended. So for a bike that's `absent` or `seen`, it's this check that rules out an overlap or a jump.
- Only a wait is ever turned into a gap, and never a journey.

These are proved too:

- **Rows.** Once a file is read, none of its records, incomplete rows or entries is lost on the way to the analysis, and the files' clocks are brought into line with the first. A record counts as a trip or a van move, as its file is said to hold. Matching an entry's names to those in the other files is only tested. Each entry is used or is left out, just as the rules above say, though the reason that's given is only tested.
- **Spells.** A spell's quick returns are exactly its rides that were back at the same station within three minutes. The station given for it is where its last stay or gap began. It's only tested that the checks which end spells are the log's, at the right times, and that a suspect with entries is rightly called "Still out", "Locked" or "Missing".
- **Suspects.** They're exactly the spells with enough points. Those still out come first, and then those with the most points. A spell's passes are worth from 0 to 5 points each, on average.
- **Silences and hours.** The silences are exactly the stretches of more than 24 hours from one trip's start or end to the next, and no moment of one only looked stocked. At any other moment from the first trip to the last, a station only looked stocked just when its counts show bikes, all of them suspects. Making those counts, and finding the first and last trips, are only tested.
- **Missing trips.** The notice is given an end just when a van move that's kept runs more than 24 hours beyond every trip there, and the times are those of the furthest trip and van move. That it changes no figure is only tested.
- **Depots.** No place that a trip uses is a depot. The table lists each depot once, with the number of van moves that were kept and start or end there. That the depots are just the other places that those moves name is only tested, as is the table's order.
- **The timeline** never shows less than five minutes.

These are only tested too: which docks riders like, a suspect's dock, the time that its spell ends, when the season ends, and the warning of mixed clocks. Tests check that sound bikes run up points no more often than chance allows, even with unlogged vans, rounded times, unpopular docks and missing dock columns, apart from the limit above for a bike with no recorded dock. They check that putting a bike back in its dock, or adding bikes with no dock, changes no dock's popularity. They compare the hours with a minute-by-minute model. They also compare the histories, spells, points and suspects with a plain version, on random seasons that have depots, incomplete rows and logs with sightings. That version takes the docks' popularity from the real one, so it can't catch a mistake there.

## Limits

The method has been checked against simulated seasons whose breakdowns are known, and not against a real fleet. The simulated riders choose much as the method supposes.

**It can miss a broken bike.**

- A bike gets few points if it stands in an unpopular dock, or among bikes that nearly all came with no record. It gets too few if its dock is a favorite and isn't recorded.
- A bike that's refused for weeks isn't listed if that wait turns out to be a gap. That happens if it's then moved with no record, if the crew logs it as `absent` or as `seen` elsewhere, or if another bike uses its dock, even for a second.
- A bike that's broken from the first day, with no record before it's collected, is never listed.
- A trip that stayed open for days displaces that bike's rides during it, along with the passes that they made.

**It can accuse a sound bike.**

- A bike looks broken if it was locked out or removed with no record, or is of a kind that riders like less. One that was stolen or retired can be "Still out" for the rest of the season.
- A bike with no recorded dock gets too many points if it's really in an unpopular one.

**The hours can be too high.**

- A sound bike may really have been at a station during its gap, which is common when there's no file of van moves.
- A station that's renamed or closed can go on only looking stocked.

**Names are matched exactly, and depots are guessed.**

- Bikes `007` and `7` are two bikes, and docks `3` and `3.0` are two docks.
- An `absent` at a misspelled station does nothing.
- A van move to "mill" in place of "Mill" makes a depot, and shows a suspect as collected. The table of depots helps you spot that.
- One test ride makes a workshop a station. Even a trip that's left out stops a depot from being one, as when the trips list the van moves too.

**Some damaged files aren't noticed.**

- A file that's cut off inside a name, an unquoted comma or a pair of ditto marks can be read as good rows.
- A second copy of the trips with the seconds cut off can count a quick return twice.

**A large season is slow to load.** One of 300,000 trips took about six seconds, and one of 1.9 million about forty, during which the page doesn't respond.

## The code

In site/src, rules/ has the analysis and most of the claims, with the claims' words defined in terms.stet and the plain version in model.tests. A bike's *history* says where it was, going by its records (fleet.stet) and then by the crew (whereabouts.stet), and its *course* is that history cut at the crew's locks and checks. chart/ turns it into shapes, files/ reads and writes CSV, and sample/ simulates the town. study.stet and focus.stet hold the state, and views/ draws it.

The page uses Stet's look, data_table, gestures, uploads, icons, dialog, tabs, tooltips and combobox. It leaves these parts:

- extra/zoomable magnifies a picture both ways, while the timeline stretches only time and is redrawn at each scale. So it uses extra/gestures, as zoomable's guide suggests for other canvases.
- widgets/shortcuts is for keys that work across a page. The timeline's keys apply only while it has the focus, and extra/gestures reads them.
- widgets/toasts would take a file's problem away from the list of files, where it's needed.
- extra/panes and widgets/menus: the suspects' column has nothing to gain from resizing, and the two choices are plain selects.
- extra/data_table isn't used for the silences or the missing trips, which are plain lists in notices, with nothing to search or sort. Nor is it for a followed bike's entries, which are a few lines under its row. All the entries are in a data_table.
