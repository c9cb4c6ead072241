import ./views/occasions { Occasions }

view Page() {
  <div class="app">
    <aside>
      <h1>"Find That Old Photo"</h1>
    </aside>
    <main>
      <Occasions/>
    </main>
  </div>
}
