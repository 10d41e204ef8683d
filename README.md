# The Bike Nobody Takes

Riders rarely report a flat tire. They just take the next bike. This page helps a bike-share operator find those bikes. It reads a season of trips and van moves, and rebuilds which bikes stood at each station. Then it lists the ones that riders kept passing over or bringing straight back, with the hours when a station only looked stocked.

The page runs in your browser, with no server. Your files are never sent or saved, so a reload forgets them. It's written in Stet, whose pages are experimental, and has been tried only in Chromium.

## Try it

1. Run `stet run --watch`, which needs Node 22.15 or later, and open http://127.0.0.1:8080. The page opens on three simulated months in a made-up town, whose crew's log has every event but `seen`.
2. Save these lines as `trips.csv`.

   ```
   bike,start_time,from_station,end_time,to_station
   241,2026-04-01 08:00,Mill Lane,2026-04-01 08:10,Lido
   187,2026-04-01 08:00,Mill Lane,2026-04-01 08:15,Lido
   187,2026-04-01 09:00,Lido,2026-04-01 10:00,Lido
   241,2026-04-01 10:20,Lido,2026-04-01 10:22,Lido
   241,2026-04-01 10:40,Lido,2026-04-01 10:41,Lido
   187,2026-04-01 11:00,Lido,2026-04-01 12:00,Lido
   241,2026-04-01 12:20,Lido,2026-04-01 12:22,Lido
   241,2026-04-01 12:40,Lido,2026-04-01 12:41,Lido
   187,2026-04-01 13:00,Lido,2026-04-01 14:00,Mill Lane
   ```

3. Click **Load your data**, then **Choose files**, and pick that file. Then click **Show this season**.

One suspect appears: **Bike 241, Still out, 23 points**, at Lido. Three riders passed it over for the only other bike, which is 1 point each, and four brought it straight back, which is 5 points each. Lido only looked stocked for 3.1 hours, while 241 stood there alone. **Download for the crew** saves the list of suspects.

There's more to explore from there.

- **Choose a suspect** to see its station dock by dock. **Replay** shows one rider after another passing it over.
- **Click the timeline** to see a rack at that moment. Drag to move, and pinch, double-click or Ctrl-scroll to zoom, down to five minutes. The keys are Left, Right, +, - and 0, and Enter chooses the moment in the middle. Stations go by name, with S2 before S10.
- **Click a bike** to follow it through its stays, rides, van moves, gaps and locks, and to see the crew's entries for it.
- **The tables** list the hours, every bike, the gaps, the depots, the crew's entries and any rows that were left out. The hours download as CSV too.

## What's proved, and what's only tested

Stet proves a claim for every input, though it says nothing of a call that panics. Here the proofs run from the rows that were read to the lists of suspects, gaps, silences and depots, and the notice of missing trips. Reading and writing files, weighing a pass, and all that the page shows are only tested. So it's proved that a listed bike was really refused, but not that a bike that's often refused gets listed. [Limits](#limits) says when it may not be.

A *record* is a whole trip or van move, and a bike's *history* says where it was. A *wait* runs from one of its journeys to the next, and is either a *stay* at one place or a *gap*, in which nobody knows where it was. An *entry* is a row of the crew's log. A *spell* is a stretch in which a bike's points add up without starting over.

**A bike is never in two places.** It's proved that no two parts of a history overlap. Each record is in its own bike's history or is reported as left out, and a history has no other journey. A record is left out only if it repeats another, or starts during another of that bike's. It's only tested which of the two is kept, and that the order of the rows changes no history.

**Unexplained moves are gaps.** It's proved that each change of place is a record or a gap, and that the wait before a journey starts out as a gap just when its two places don't match. A bike is never standing during one of its records, even one that was left out, apart from that record's last minute. It isn't standing at the time of one of its incomplete rows, or at the end of a journey that has one in the middle. It isn't left standing if one comes after the season's end, unless it's `seen` later still. The list of gaps has every gap, and nothing else. The gaps for a shared dock, for last records that disagree, and for an incomplete row after the season's end that a `seen` follows are only tested. So is the rule that no stay is later turned into a gap without cause.

Those two proofs rest on checks that are made on every call, and aren't proved. If either failed, the season wouldn't load. One is that each piece of a wait that the crew's entries cut up starts when and where the last one ended, which is what rules out an overlap or a jump for a bike that's `absent` or `seen`. The other is that only a wait is ever turned into a gap, and never a journey.

**A bike is passed over only when someone takes another from the same station while it's available.** It's proved that each pass is a ride on another bike that left while this one stood there unlocked, and not in the instant that it arrived or left. For a bike with no entries, every such ride is counted, in just one spell. For a bike with entries, that's only tested, and leaves out a ride in the instant that it's locked, freed, checked or seen.

**Quiet hours alone never make a bike suspect.** It's proved that riders passed over each listed suspect, or brought it straight back, at least three times in that spell. A stay in which no rider comes, a lock, a gap and a van move each add no points. It's only tested that a quiet month in the middle of a season changes nobody's points.

**A locked bike is never passed over.** It's proved that a standing bike is free just when no lock holds, and is passed over only while it's free. It's only tested that a locked bike is no choice and no stock, and says nothing of which docks riders like.

**No entry but `absent` or `seen` changes where a bike was, or any gap.** It's proved that a bike that's never `seen` has the history that it would have with no log, except that the stays in which it was `absent` are gaps. A bike that's `seen` keeps its journeys, and each wait in which it's neither `absent` nor `seen`. That locks and checks don't change its other waits is only tested. It's proved that a log doesn't change the season's start, end or silences. It's only tested that a log makes no station or depot, that it moves no time in another file, and that the order of its rows changes nothing.

**A bike stands where it's seen.** It's proved that a bike stands only where its records have it, or at a station where it has been seen since its last journey. A `seen` that's used, and isn't during a journey, begins a stay or a gap at its time and station, though that could be of any length, or none. It's only tested that the bike really goes on standing there, for how long and in which dock, and that no other bike has that dock. So are the reason for each gap, and that `absent` still makes one for a bike that's ever `seen`.

These are proved too, apart from what each says is only tested.

- **Rows.** Once a file is read, none of its records, incomplete rows or entries is lost on the way to the analysis, and the files' clocks are brought into line with the first. A record counts as a trip or a van move, as its file is said to hold. Each entry is then used or left out just as the rules below say. Matching its names to those in the other files, and the reason that's given for leaving it out, are only tested.
- **Spells.** A spell's quick returns are exactly its rides that were back at the same station within three minutes. The station given for it is where its last stay or gap began. It's only tested that the checks which end spells are the log's, at the right times, and that a suspect with entries is rightly called "Still out", "Locked" or "Missing".
- **Suspects.** They're exactly the spells with enough points. Those still out come first, and then those with the most points. A spell's passes are worth from 0 to 5 points each, on average.
- **Silences and hours.** The silences are exactly the stretches of more than 24 hours from one trip's start or end to the next, and no moment of one only looked stocked. At any other moment from the first trip to the last, a station only looked stocked just when its counts show bikes, all of them suspects. Making those counts, and finding the first and last trips, are only tested.
- **Missing trips.** The notice is given an end just when a van move that's kept runs more than 24 hours beyond every trip there, and the times are those of the furthest trip and van move. That it changes no figure is only tested.
- **Depots.** No place that a trip uses is a depot. The table lists each depot once, with the number of van moves that were kept and start or end there. That the depots are just the other places that those moves name is only tested, as is the table's order.
- **The timeline** never shows less than five minutes.

Which docks riders like, a suspect's dock, the time that its spell ends, when the season ends, and the warning of mixed clocks are only tested. Tests check that sound bikes run up points no more often than chance allows, even with unlogged vans, rounded times, unpopular docks and missing dock columns, apart from a bike that's in an unpopular dock that isn't recorded. They check that putting a bike back in its dock, or adding bikes with no dock, changes no dock's popularity. On random seasons, they compare the hours with a minute-by-minute model, and the histories, spells, points and suspects with a plain version of the analysis. That version takes the docks' popularity from the real one, so it can't catch a mistake there.

## The rules

### Files and times

You can load any number of UTF-8 CSV files, each of trips, of van moves or of the crew's entries. A file with the same name as an earlier one replaces it. A cell such as `NULL`, `NA` or `NaN` counts as empty.

Trips and van moves need the columns in the example, and may add `from_dock` and `to_dock`. Common headings such as `started_at` and `Bike ID` work too. The page guesses from a file's name which of the two it holds, and you can correct that.

Times are written as in the example, with or without seconds, from 1990 to 2098. They may have an offset from UTC. They're all shown at the first offset in the files, with no change for daylight saving, and a time with no offset is given its own file's first offset, or else that one. The logs come after the other files in that search, so that they never move a trip. A log's own first offset is that of its earliest time that has one, wherever the row is.

If some times have an offset and some don't, the loader names each file that has one without, and the offset that it will be given. You can still go on. The times in incomplete rows count for this, unless the row has no bike.

### Where a bike was

A bike stays where it last arrived until its next journey, or until the season ends. A stay's dock is the one that the bike arrived at, or else the one that it next left from.

The order of the rows changes no history. Of a bike's records with the same times, the first is the one that leaves from where the last ended, then the one that stays in its dock or its station, and then a van's. A repeated record is listed as left out, and so is a record that starts during an earlier one that's kept.

In these cases the whole wait is a gap, and a gap accuses nobody.

- The bike next leaves from a different station or dock.
- Another bike uses its dock during the stay. If two bikes arrive at one dock together, both stays are gaps.
- A record that was left out has the bike away for any of the stay, not counting that record's last minute.
- The bike's last records overlap, and end in different places. It's in a gap from then on.
- The bike has an incomplete row during the stay. Such a row is placed by its start, or else by its end, and one with neither time is only listed. If it falls in the middle of a journey, the stay after that is the gap. It never lengthens the season, so if it's at the season's end or later, the bike's last stay is the gap, even if that took no time. That happens with a trip that was under way when the file was made.

A *depot* is any place that a van move uses and no trip does. The main figures count the depots, and a table gives each one's van moves, most first and then by name, whatever its case. A move counts once for each depot that it touches. One that's left out doesn't count, so a place that only such a move names isn't a depot.

### Points and suspects

A bike is *passed over* when a rider takes another from the station where it stands free. A ride doesn't count at the very instant when the bike arrives or leaves, or is locked, freed, checked or seen.

Each pass counts for how surprising it was: `-log2(1 - p)` points, up to 5, where `p` is the chance that a sound bike in that dock would have been taken. That chance falls with the number of choices, and in docks that riders avoid. The choices are the bikes that stood there free just before the ride, including any that leave in the same instant.

The bike that was taken may not be among the choices, as after a gap, at its first record or while it's locked. Then nobody knows how many there were, so the pass is worth no points, and the ride says nothing of which docks riders like. It still shows that a dock was used, and where its bike stands next, just as a van move would.

A *quick return* is a ride that's back at the same station within three minutes, and it adds 5 points. Points start over at any other ride, at a check by the crew, and at a van move to or from a depot. A bike is suspect at 20 points, or at 15 or 40 if you choose.

A suspect is listed where it was last seen, even if a van took it there after it was refused. It's "Still out" if it's standing free when the season ends, and "Missing" if it's in a gap then. A spell that a ride ends is "Ridden again", and one that a depot ends is "Collected".

### Which docks riders like

The page learns this from the trips. A broken bike mustn't make its own dock look unpopular, so one stay counts against a dock for at most three missed chances.

However often a bike is put straight back in its dock, it counts just as if it had stood there untouched, and the return says nothing of which docks riders like. The same goes for a return to any dock that it has stood in with only quick returns since. A return to a new dock is a move, which begins a new stay there, so it can lower what the bike's passes are worth.

A stay may have no recorded dock, as after many van moves and sightings. Such a bike is weighed as if it stood in the station's average dock, among those where a bike is known to have stood free. It's one of the choices, but says nothing of which docks riders like. If a later ride shows its dock, that stay is weighed by it, and its points can fall. Where no file has docks, every choice is equally likely.

### The hours that only looked stocked

A station *only looked stocked* while it had bikes that weren't locked, and all of those were suspects. A bike that's in a gap isn't stock, even if it may have been there. This is judged in hindsight, so a suspect counts from when it arrived. If it was ridden again, it counts only until its last refusal. The hours run only from the first trip to the last, and leave out every silence, so a stretch that spans one becomes two.

### Notices of missing trips

Two notices can appear above the suspects. For both, every whole trip counts, even one that's left out, and incomplete rows don't.

A *silence* is more than 24 hours in which no trip starts or ends anywhere in town, from the start or end before it to the one after. Van moves and entries don't break one, and it affects only the hours. It may mean a missing file or a wrong year, so a notice gives the start and end of each silence, longest first.

Trips may be missing at either end too, and the page can't tell that from a town that was closed. So the other notice, which is only a warning, says that trips may be missing or a date may be wrong. It appears if a van move that's kept starts more than 24 hours before the first trip starts, or ends more than 24 hours after the last trip ends. For each such end, it gives the time of that trip and of the furthest van move.

### The crew's log

A file with the columns `bike`, `time` and `event`, and without all of a trip's, is a *log*. It may have `station` too. The crew's download ends with empty `time` and `event` columns, so it can be filled in and loaded as a log. It's named by the day on which the season ends, as in `suspect-bikes-2026-04-01.csv`.

```
bike,time,event,station
241,2026-04-01 13:30,locked,
187,2026-04-01 15:00,absent,Mill Lane
187,2026-04-01 16:00,seen,Lido
```

A log's name for a bike or a station matches the same name in the other files, whatever it starts with. The download marks some names with a `'`, so that a spreadsheet won't run them, and those are read back without the mark. If the other files have the name both with and without that `'`, or neither way, it's a mark only in a log that has the download's `passed_over` column.

A row is listed as left out if its time or event can't be read, if its bike has no trip or van move, or if it's `absent` or `seen` with no station. One with neither time nor event is ignored. An event may be in capitals or not.

A bike's entries apply in order of their own times, whatever the order of the rows. At one time, the order is `absent`, `seen`, `mended`, `sound`, `unlocked`, `locked`. An entry that's made during a journey, or as it starts, takes effect as it ends, except for `absent`. One from after the season's end takes effect at its end. No entry lengthens the season, or makes a station or a depot.

**`locked`** means that riders can't take the bike. It holds its dock and keeps its points, but it isn't passed over, isn't a choice, isn't stock, and says nothing of which docks riders like. A suspect that's standing locked when the season ends is listed as "Locked". A lock from before the bike's first record counts too, and locking a locked bike changes nothing.

A lock ends at the bike's next `unlocked`, `mended` or `sound`, or when it starts a trip or leaves a depot. It lasts through a van move between stations, and through a row that's left out or incomplete. It also lasts through a gap or a sighting, unless that takes the bike away from a depot. Such a gap ends the lock, unless the lock was made during that gap.

**`unlocked`** ends a lock, and leaves the points as they are. It changes nothing for a bike that's free.

**`mended`** and **`sound`** are the crew's *checks*, and the bike's points start over at each. A suspect stays listed. If it's "Mended", it counts in the hours until then. If it's "Found sound", it's counted and drawn as a sound bike for that whole spell. A check during a gap ends the spell at its own time. One that comes after a ride or a depot has ended the spell doesn't change how that's listed.

**`absent`** makes a gap of the whole stay, back to when the bike was last `seen`, if it's standing at `station` at that time, locked or not. Otherwise it changes nothing, so a wait that's already a gap keeps its reason. It doesn't undo another bike's gap for a shared dock.

**`seen`** has the bike stand at `station` from then on, as if it had just arrived, though that's no ride or van move. The bike keeps its points. A sighting never changes where another bike was.

- If the bike was already standing there, it keeps its dock, and the sighting confirms the stay so far. What comes later can't make that part a gap.
- If it was standing at another station, that's an unexplained move, even after the season's end. Its stay there is a gap, back to when it arrived or was last seen.
- If it was in a gap, the gap ends at the sighting and keeps its reason, and the entry gives no dock. The wait is a gap until then, even if the bike is seen at the station where it was left.
- The stay that a sighting begins is a gap if the bike next leaves from another station, or if a row that's incomplete or left out has it away during that stay. A sighting outweighs an incomplete row only if it's later, going by their own times even after the season's end.
- If that stay has no dock, it takes the one that the bike next leaves from, and is a gap if another bike's records have that dock in use during it. A part that a further sighting confirms then has no dock.
- A sighting during a journey, or as it starts, changes nothing if the journey ends at that station. Otherwise it's left out, since the journey's end is the later word on where the bike is.
- A sighting is also left out if it's from before the bike's first record, or at a place that no trip uses, or that only a left-out trip names. If a bike is seen at two stations at one time, both entries are left out.

## Limits

The method has been checked against simulated seasons whose breakdowns are known, and not against a real fleet. The simulated riders choose much as the method supposes.

**It can miss a broken bike.**

- A bike gets few points if it stands in an unpopular dock, or among bikes that nearly all came with no record. It gets too few if its dock is a favorite and isn't recorded.
- A bike that's refused for weeks isn't listed if that wait turns out to be a gap. That happens if it's then moved with no record, if the crew logs it as `absent` or as `seen` elsewhere, or if another bike uses its dock, even for a second.
- A bike that's broken from the first day, with no record before it's collected, is never listed.
- A trip that stayed open for days displaces that bike's rides during it, along with the passes that they made.

**It can accuse a sound bike.**

- A bike looks broken if it was locked out or removed with no record, or is of a kind that riders like less. One that was stolen or retired can be "Still out" for the rest of the season.
- A bike with no recorded dock gets too many points if it's really in an unpopular one.

**The hours can be too high.**

- A sound bike may really have been at a station during its gap, which is common when there's no file of van moves.
- A station that's renamed or closed can go on only looking stocked.

**Names are matched exactly, and depots are guessed.**

- Bikes `007` and `7` are two bikes, and docks `3` and `3.0` are two docks.
- An `absent` at a misspelled station does nothing.
- A van move to "mill" in place of "Mill" makes a depot, and shows a suspect as collected. The table of depots helps you spot that.
- One test ride makes a workshop a station. Even a trip that's left out stops a depot from being one, as when the trips list the van moves too.

**Some damaged files aren't noticed.**

- A file that's cut off inside a name, an unquoted comma or a pair of ditto marks can be read as good rows.
- A second copy of the trips with the seconds cut off can count a quick return twice.

**A large season is slow to load.** One of 300,000 trips took about six seconds, and one of 1.9 million about forty, during which the page doesn't respond.

## The code

`stet prove` proves the claims, and `stet test` runs the tests, which need Chromium. The code is in site/src.

- **files/** reads and writes CSV. reading.stet hands a file to trips.stet or log.stet, and combining.stet puts the results on one clock.
- **rules/** has the analysis and most of the claims, and `analyze` in season.stet runs it. A bike's history comes from its records in fleet.stet, and is corrected by the crew's log in whereabouts.stet. Its *course* is that history cut at the crew's locks and checks. tenures.stet says which stays count against a dock, and appeal.stet learns from them which docks riders like.
- **study.stet** and **focus.stet** hold the state, **chart/** turns it into shapes, and **views/** draws it. **sample/** simulates the town.
- **The checks** stay apart from the code that they check. rules/terms.stet defines the claims' words, and rules/model.tests is the plain version of the analysis. Tests build their seasons with rules/fixtures.tests, and drive the page with page_steps.tests.

The page uses Stet's look, data_table, gestures, uploads, icons, dialog, tabs, tooltips and combobox. It leaves these parts:

- extra/zoomable magnifies a picture both ways, while the timeline stretches only time and is redrawn at each scale. So it uses extra/gestures, as zoomable's guide suggests for other canvases.
- widgets/shortcuts is for keys that work across a page. The timeline's keys apply only while it has the focus, and extra/gestures reads them.
- widgets/toasts would take a file's problem away from the list of files, where it's needed.
- extra/panes and widgets/menus: the suspects' column has nothing to gain from resizing, and the two choices are plain selects.
- extra/data_table isn't used for the silences or the missing trips, which are plain lists in notices, with nothing to search or sort. Nor is it for a followed bike's entries, which are a few lines under its row. All the entries are in a data_table.
