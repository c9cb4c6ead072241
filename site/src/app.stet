import widgets/tooltips { Tooltips }
import ./results
import ./views/occasions { Occasions }
import ./views/recall { Recall }

view Page() {
  <div class="app">
    <aside aria-label="What you remember">
      <hgroup>
        <h1>"Find That Old Photo"</h1>
        <p>"Answer only what you half remember."</p>
      </hgroup>
      <Recall/>
    </aside>
    <main>
      <h2 id="headline">"{results.likely.size.with_noun("photo", "photos")} could be the one"</h2>
      <div id="results"><Occasions/></div>
    </main>
    <Tooltips/>
  </div>
}
