// The findings in full. Where a row is on the timeline, its first cell shows it there.
import icons { Icon }
import extra/data_table { DataTable, column }
import widgets/tabs
import ../files/download { download_csv }
import ../files/writing { hollows_csv }
import ../findings {
  LeftOutRow, bike_row, clash_row, depot_rows, entry_row, gap_row, hollow_rows, stray_row,
}
import ../focus
import ../study
import ../words

table Topic | label: Str {
  hollows   | "Only looked stocked"
  bikes     | "All bikes"
  gaps      | "Gaps"
  depots    | "Depots"
  entries   | "Crew's log"
  left_out  | "Left out"
}

pub view Tables() {
  var topic = Topic.hollows

  <section class="panel tables" aria-label="Findings">
    <tabs.Tabs
      id="topics"
      aria-label="Findings"
      items={Topic.all}
      selected={@topic}
      on.select={@topic = value}
    >
      view label(one) { {one.label} }
    </tabs.Tabs>
    <tabs.Panel id="topics">
      match @topic {
        :hollows => <Hollows/>
        :bikes => <Bikes/>
        :gaps => <Gaps/>
        :depots => <Depots/>
        :entries => <Entries/>
        :left_out => <LeftOut/>
      }
    </tabs.Panel>
  </section>
}

view Hollows() {
  live rows = hollow_rows(study.stocks)
  live table = data_table.table(
    @rows,
    row => "{row.start} {row.station}",
    [
      column("station", "Station", filter: true),
      column("start", "From", searchable: false),
      column("length", "For", searchable: false),
      column("bikes", "Bikes standing there"),
    ],
    default_sort: "-length",
  )

  <p class="muted">"The times when a station had bikes, but every one of them was a suspect."</p>
  <DataTable table={@table} label="Times" empty="No station was ever left with only suspect bikes.">
    view buttons() {
      <button
        class="ghost"
        disabled={@rows.is_empty()}
        on.click={download_csv("only-looked-stocked.csv", hollows_csv(@table.matching_rows()))}
      >
        <Icon name={icons.download}/>"Download these hours"
      </button>
    }
    view cell(row, field) {
      match field {
        "station" => <button
          class="link"
          on.click={focus.show_hollow(row.station, row.start, row.start + row.length)}
        >
          {row.station}
        </button>
        "start" => "{words.moment(row.start)}"
        "length" => "{words.duration(row.length)}"
        else => "{row.bikes}"
      }
    }
  </DataTable>
}

view Bikes() {
  live rows = study.current.bikes.map((_, bike) => bike_row(bike))
  live table = data_table.table(
    @rows,
    row => row.name,
    [
      column("name", "Bike"),
      column("rides", "Rides", searchable: false),
      column("passes", "Passed over", searchable: false),
      column("quick_returns", "Quick returns", searchable: false),
      column("gaps", "Gaps", searchable: false),
      column("points", "Most points", searchable: false),
    ],
    default_sort: "-points",
  )

  <p class="muted">
    "Every bike is passed over all season long. What marks a suspect is how many points it runs up between two proper rides."
  </p>
  <DataTable table={@table} label="Bikes">
    view cell(row, field) {
      match field {
        "name" => <button class="link" on.click={focus.show_bike(row.name)}>{row.name}</button>
        else => "{@table.cell_text(row, field)}"
      }
    }
  </DataTable>
}

view Gaps() {
  live rows = List.filled_by(study.gaps.size, i => gap_row(i, study.gaps[i]))
  live table = data_table.table(
    @rows,
    row => "{row.position}",
    [
      column("bike", "Bike"),
      column("start", "From", searchable: false),
      column("length", "For", searchable: false),
      column("from", "Last seen"),
      column("to", "Turned up"),
      column("reason", "Why it's a gap"),
    ],
    default_sort: "start",
  )

  <p class="muted">
    "Moves that no trip or van explains. During a gap a bike is at no station, and nothing counts against it."
  </p>
  <DataTable table={@table} label="Gaps" empty="Every move is explained by a trip or a van.">
    view cell(row, field) {
      match field {
        "bike" => <button class="link" on.click={focus.show_gap(study.gaps[row.position])}>
          {row.bike}
        </button>
        "start" => "{words.moment(row.start)}"
        "length" => "{words.duration(row.length)}"
        else => "{@table.cell_text(row, field)}"
      }
    }
  </DataTable>
}

view Depots() {
  live rows = depot_rows(study.current.value)
  live table = data_table.table(
    @rows,
    row => row.name,
    [column("name", "Depot"), column("moves", "Van moves", searchable: false)],
    default_sort: "-moves,name",
  )

  <p class="muted">
    "The places that vans use and no trip does. A move to or from one starts a bike's points over, so check that none is a station under another spelling."
  </p>
  <DataTable table={@table} label="Depots" empty="No place was taken to be a depot."/>
}

view Entries() {
  live rows =
    List.filled_by(study.current.entries.size, i => entry_row(i, study.current.entries[i]))
  live table = data_table.table(
    @rows,
    row => "{row.position}",
    [
      column("bike", "Bike"),
      column("at", "Time", searchable: false),
      column("event", "Event", filter: true),
      column("station", "Station"),
    ],
    default_sort: "at",
  )

  <p class="muted">
    "The locks, checks and sightings in the crew's logs, at the times that the crew gave."
  </p>
  <DataTable
    table={@table}
    label="Entries"
    empty="There are no entries. You can load a log with your trips."
  >
    view cell(row, field) {
      match field {
        "bike" => <button
          class="link"
          on.click={focus.show_entry(study.current.entries[row.position])}
        >
          {row.bike}
        </button>
        "at" => "{words.full_moment(row.at)}"
        else => "{@table.cell_text(row, field)}"
      }
    }
  </DataTable>
}

view LeftOut() {
  live rows = left_out_rows()
  live table = data_table.table(@rows, row => "{row.position}", [
    column("record", "Row"), column("reason", "Why"),
  ])

  <p class="muted">
    "Rows that couldn't be read, would have put a bike in two places, or are entries that fit no bike or station."
  </p>
  <DataTable table={@table} label="Rows left out" empty="Every row was used."/>
}

fn left_out_rows() -> List<LeftOutRow> {
  var rows = List<LeftOutRow>()
  for source in study.sources {
    for skipped in source.skipped {
      record = "{source.name}, line {skipped.line}"
      rows.push(LeftOutRow { position: rows.size, record, reason: skipped.reason })
    }
  }

  for clash in study.current.clashes { rows.push(clash_row(rows.size, clash)) }
  for stray in study.current.strays { rows.push(stray_row(rows.size, stray)) }
  rows
}
