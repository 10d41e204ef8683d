import icons { Icon }
import uploads
import widgets/tooltips
import ./study
import ./views/finder { Finder }
import ./views/loader { Loader }
import ./views/method { Method }
import ./views/overhang_notice { OverhangNotice }
import ./views/rack { Rack }
import ./views/silence_notice { SilenceNotice }
import ./views/summary { Summary }
import ./views/suspects { Suspects }
import ./views/tables { Tables }
import ./views/timeline { Timeline }

view Page() {
  <uploads.DropZone class="page" on.files={loader.open_with(value)}>
    <Masthead/>
    <main>
      <div class="row"><Summary/><Finder/></div>
      <OverhangNotice/>
      <SilenceNotice key={study.seasons_opened}/>
      <div class="desk">
        <Suspects/>
        <div class="scene" id="scene"><Rack/><Timeline/></div>
      </div>
      <Tables key={study.seasons_opened}/>
    </main>
  </uploads.DropZone>
  <Loader/>
  <tooltips.Tooltips/>
}

view Masthead() {
  <header class="masthead">
    <hgroup>
      <h1>"The Bike Nobody Takes"</h1>
      <p>"Riders don't report a flat tire. They take the next bike."</p>
    </hgroup>
    <span class="source">
      if study.is_sample {
        "Sample: Port Alder, a made-up town"
      } else {
        {study.sources.map(source => source.name).join(", ")}
      }
    </span>
    <Method/>
    <button class="primary" on.click={loader.open_with([])}>
      <Icon name={icons.upload}/>"Load your data"
    </button>
  </header>
}
