import ./views/timeline { Timeline }

view Page() {
  <div class="page">
    <header class="masthead">
      <h1>"The Bike Nobody Takes"</h1>
    </header>
    <main>
      <Timeline/>
    </main>
  </div>
}
