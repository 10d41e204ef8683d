// Goes to a station or a bike by name, since a large city has hundreds of each.
import text_search
import widgets/combobox
import ../focus
import ../study

const most_offered = 12

type Found = station(Text) | bike(Text)

fn Found.label(self) -> Text {
  match self {
    :station(name) => name
    :bike(name) => "Bike {name}"
  }
}

// Short numbers come first, so that bike 1 isn't crowded out by bikes 10 to 19.
live bike_names = study.current.bikes.keys().sorted_by(name => (name.size, name[..]))

live everything =
  study.station_names.map(name => Found.station(name)) + @bike_names.map(name => Found.bike(name))

pub view Finder() {
  var typed = ""
  live matches = @everything.filter(one => text_search.contains(one.label(), @typed.trim()))

  fn go_to(found: Found) {
    @typed = ""
    match found {
      :station(name) => focus.show_station(name)
      :bike(name) => focus.show_bike(name)
    }
  }

  <div class="finder">
    <combobox.Combobox
      aria-label="Find a station or a bike"
      placeholder="Find a station or a bike"
      text={@typed}
      options={@matches[..min(@matches.size, most_offered)]}
      mode={:auto_highlight}
      no_options="No station or bike has that name."
      on.input={@typed = value}
      on.pick={go_to(value)}
    >
      view row(found) { {found.label()} }
    </combobox.Combobox>
  </div>
}
