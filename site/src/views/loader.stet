// The dialog in which an operator gathers their files, checks them and opens them as a season.
import icons { Icon }
import uploads
import widgets/dialog
import ../files/combining { clock_guesses }
import ../files/download { download_csv }
import ../files/reading { read_sheet }
import ../files/sheet { Sheet }
import ../files/writing { entries_csv, journeys_csv }
import ../focus
import ../rules/entry { in_order }
import ../rules/journey { Carrier }
import ../sample/simulation
import ../study
import ../words

var is_open = false
var sheets: List<Sheet> = []
var refusals: List<Text> = []
var replaced: List<Text> = []

// What the person has said that each file holds, by its name. That outlasts the file's being
// replaced.
var carriers = Map<Text, Carrier>()

live has_trips = @sheets.any(one => one.has_a_trip())

pub fn open_with(files: [File]) {
  @is_open = true
  @refusals = []
  @replaced = []
  for file in files { read_file(file) }
}

// A file replaces one of the same name, so that it can be corrected and chosen again.
action read_file(file: File) {
  queue if running

  name = Files.name(file)
  text = await Files.read_text(file) else {
    @refusals.push("{name} wasn't added. It isn't UTF-8 text.")
    return
  }

  added = read_sheet(name, text) catch problem {
    @refusals.push("{name} wasn't added. {problem.reason}")
    return
  }

  if @sheets.find_where(one => one.name == name) is some(position) {
    @sheets[position] = added
    if @carriers.get(name) is some(carrier) { set_carrier(position, carrier) }
    @replaced.push(name)
  } else {
    @sheets.push(added)
  }
}

fn set_carrier(position: Int, carrier: Carrier) {
  @carriers[@sheets[position].name] = carrier
  if edit @sheets[position].rows is :trips(trips) { trips.carrier = carrier }
}

fn remove_sheet(name: Str) {
  @sheets.retain(one => one.name != name)
  _ = @carriers.swap_remove(name)
}

action show_sheets() {
  skip if running

  // A large season takes seconds, so let the button say so first.
  await sleep(50ms)
  if not @is_open or not @has_trips { return }
  study.open_sheets(@sheets)
  finish()
}

fn finish() {
  focus.start_over()
  @is_open = false
}

fn download_sample(carrier: Carrier, name: Str) {
  journeys = simulation.run_season(simulation.usual_seed).journeys
  download_csv(name, journeys_csv(journeys.filter(one => one.carrier == carrier)))
}

fn download_sample_log() {
  entries = simulation.run_season(simulation.usual_seed).entries
  download_csv("crew-log.csv", entries_csv(in_order(entries)))
}

pub view Loader() {
  if @is_open {
    <dialog.Dialog class="loader stack" aria-label="Load your season" on.close={@is_open = false}>
      <h2>"Load your season"</h2>
      <Instructions/>
      <uploads.DropZone class="empty" on.files={open_with(value)}>
        <uploads.FileButton autofocus accept=".csv,.tsv,.txt" on.files={open_with(value)}>
          "Choose files"
        </uploads.FileButton>
        <small>"or drop them here. They never leave this browser."</small>
      </uploads.DropZone>
      for i, refusal in @refusals key i { <p class="alert danger" role="alert">{refusal}</p> }
      for i, name in @replaced key i {
        <p class="alert" role="status">
          "{name} replaced the earlier file of that name. To use both, rename one."
        </p>
      }
      if not @sheets.is_empty() { <SheetList/> }
      <ClockWarning/>
      <footer class="row">
        if not study.is_sample {
          <button
            class="ghost"
            on.click={
              study.open_sample()
              finish()
            }
          >
            "Back to the sample"
          </button>
        }
        <button class="end" on.click={@is_open = false}>"Cancel"</button>
        <button
          class="primary"
          disabled={not @has_trips or read_file.running}
          on.click={show_sheets()}
        >
          if read_file.running or show_sheets.running { "Working…" } else { "Show this season" }
        </button>
      </footer>
    </dialog.Dialog>
  }
}

view Instructions() {
  <p>
    "Add CSV files of trips, and of van moves if you have them. Each needs the columns "
    <code>"bike, start_time, from_station, end_time, to_station"</code>
    ", or the usual names for them. With " <code>"from_dock, to_dock"</code>
    " too, unpopular docks are allowed for. The crew's logs need "
    <code>"bike, time, event"</code>
    " and perhaps "
    <code>"station"</code> ". An event is locked, unlocked, mended, sound, absent or seen."
  </p>
  <p class="row">
    <span class="muted">"To see the format:"</span>
    <button class="link" on.click={download_sample(:rider, "trips.csv")}>"Sample trips"</button>
    <button class="link" on.click={download_sample(:van, "van-moves.csv")}>
      "Sample van moves"
    </button>
    <button class="link" on.click={download_sample_log()}>"Sample log"</button>
  </p>
}

view SheetList() {
  <ul class="list sheets" tabindex="-1">
    for i, one in @sheets key one.name {
      <li>
        <div>
          {one.name}
          <small>
            "{one.rows_read().with_noun("row", "rows")} read"
            if one.skipped.first() is some(first) {
              ", {one.skipped.size.with_commas()} skipped. Line {first.line}: {first.reason}"
            }
          </small>
        </div>
        match one.rows {
          :log(_) => <span class="badge">"Crew's log"</span>
          :trips(trips) => <select
            aria-label="What {one.name} holds"
            value={trips.carrier}
            on.change={set_carrier(i, value)}
          >
            <option value="rider">"Trips"</option>
            <option value="van">"Van moves"</option>
          </select>
        }
        <button class="ghost icon" aria-label="Remove {one.name}" on.click={remove_sheet(one.name)}>
          <Icon name={icons.x}/>
        </button>
      </li>
    }
  </ul>
  if not @has_trips { <p class="muted">"Add a file of trips to go on."</p> }
}

view ClockWarning() {
  live guesses = clock_guesses(@sheets)

  if not @guesses.is_empty() {
    <div class="alert warning clocks" role="alert">
      <p>
        <b>"Some times have an offset from UTC, and some don't. "</b>
        "If they're on different clocks, the records will be hours apart."
      </p>
      <ul>
        for guess in @guesses {
          <li>
            "{guess.file} has times with no offset, which will be taken as "
            "{words.utc_offset(guess.offset)}."
          </li>
        }
      </ul>
    </div>
  }
}
