# The Bike Nobody Takes

Riders rarely report a flat tire. They just take the next bike. This page reads a season of bike-share trips and van moves, rebuilds which bikes stood at each station, and lists the ones that riders kept passing over or bringing straight back, with the hours when a station only looked stocked.

It's written in Stet, whose pages are experimental, and has been tried only in Chromium. There's no server. Your files are never sent or saved, so a reload forgets them.

    stet run --watch    # serves it at http://127.0.0.1:8080, and needs Node 22.15 or later
    stet prove          # proves the claims
    stet test           # runs the tests, which need Chromium

## Using it

It opens on three simulated months in a made-up town.

- **Choose a suspect** to see its station dock by dock. **Replay** shows one rider after another passing it over.
- **Click the timeline** to see a rack at that moment. Drag to move, and pinch, double-click or Ctrl-scroll to zoom, down to five minutes. The keys are Left, Right, +, - and 0.
- **Click a bike** to follow it through its stays, rides, van moves and gaps.
- **The tables** list the hours, every bike, the gaps and any rows that were left out. The suspects and the hours download as CSV.
- **Load your data** takes any number of UTF-8 CSV files, each of trips or of van moves:

      bike,start_time,from_station,from_dock,end_time,to_station,to_dock
      241,2026-04-01 08:15:05,Mill Lane,3,2026-04-01 08:31:40,Lido,6

  Docks are optional, and common headings such as `started_at` and `Bike ID` work too. Dates are year first, from 1990 to 2098. Times with offsets from UTC are all shown at the first offset in the files, with no change for daylight saving.

## How a bike is judged

Each pass counts for how surprising it was: `-log2(1 - p)` points, up to 5, where `p` is the chance that a sound bike in that dock would have been taken. That falls with the number of choices, and in docks that riders avoid, which are learned from the trips. A ride that's back at the same station within three minutes adds 5 points. Points start over at a proper ride, or a van move to or from a depot, which is any place that no trip uses. A bike is suspect at 20 points, or at 15 or 40 if you choose.

A station *only looked stocked* while it had bikes and all were suspects. That's in hindsight: a suspect counts from when it arrived. If it was ridden again, it counts only until its last refusal.

Where the brief is silent, the page decides:

- A bike that arrives or leaves at the very instant of another's ride isn't passed over.
- If a bike next leaves from a different station or dock, the whole wait is a gap. So is a stay in which another bike arrived at its dock or left from it, or in which it has a row that's incomplete. Such a row is placed by its start, or else by its end, and one with neither time is only listed.
- Of two records that overlap, the one that starts first is kept, and the other is listed as left out. If they were the bike's last and end in different places, it's in a gap from then on.
- Otherwise a bike stays where it last arrived until the season ends.

## The rules, and what's proved

| Rule | Proved | Only tested |
|-|-|-|
| A bike is never in two places | No two parts of a bike's history overlap, and a journey is refused just when it starts before the history's end | That each record goes to its own bike's history or is reported, and that the racks are drawn from those histories |
| Unexplained moves are gaps | A history never jumps and a parked bike never moves. The wait before a journey is added as a gap just when the two places don't match | The other kinds of gap, and drawing them |
| It's passed over only when someone takes another from the same station while it's available | Given a station's pickups, a stay's passes are exactly those strictly inside it, and only a parked bike gets any. A bike's own ride can't start inside its stay | Gathering each station's pickups, without the vans, and judging each stay by the right station |
| Quiet hours alone never make it suspect | A stay with no pickups, a gap and a van move each add nothing to a bike's evidence. The evidence for every listed suspect has at least three passes or quick returns | That a quiet month in the middle of a season changes nobody's points |

It's also proved that the timeline's frame stays within the bounds that it holds, and is at least five minutes long.

These are only tested: the weighing of choices and docks, what counts as a quick return, where points start over, that every bike with enough points is listed, the hours that only looked stocked (against a minute-by-minute model), reading and writing files, and all that the page shows.

The method has been checked against simulated seasons whose breakdowns are known, and not against a real fleet. The simulated riders choose much as the method supposes. It can miss a broken bike that stands in an unpopular dock or is in a gap. It can accuse a sound one that was locked out, was removed with no record, or is of a kind that riders like less. A season of 300,000 trips took under four seconds to load, during which the page doesn't respond.

## The code

In site/src, rules/ has the analysis and most of the claims, chart/ turns it into shapes, files/ reads and writes CSV, and sample/ simulates the town. study.stet and focus.stet hold the state, and views/ draws it.

The page uses Stet's look, data_table, gestures, uploads, icons, dialog, tabs, tooltips and combobox. It leaves these parts:

- extra/zoomable magnifies a picture both ways, while the timeline stretches only time and is redrawn at each scale. So it uses extra/gestures, as zoomable's guide suggests for other canvases.
- widgets/shortcuts is for keys that work across a page. The timeline's keys apply only while it has the focus, and extra/gestures reads them.
- widgets/toasts would take a file's problem away from the list of files, where it's needed.
- extra/panes and widgets/menus: the suspects' column has nothing to gain from resizing, and the two choices are plain selects.
