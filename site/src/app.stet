import widgets/toasts { ToastList }
import widgets/tooltips { Tooltips }
import ./results
import ./views/dead_end { DeadEnd }
import ./views/headline { Headline }
import ./views/naming { Naming }
import ./views/occasions { Occasions }
import ./views/recall { Recall }
import ./views/timeline { Timeline }
import ./views/viewer { Viewer }

view Page() {
  <div class="app">
    <aside aria-label="What you remember">
      <hgroup>
        <h1>"Find That Old Photo"</h1>
        <p>"Answer only what you half remember."</p>
      </hgroup>
      <Recall/>
    </aside>
    <main>
      <Headline/>
      <Timeline/>
      <DeadEnd/>
      <div id="results">
        if not results.likely.is_empty() { <Occasions/> }
      </div>
    </main>
    <Viewer/>
    <Naming/>
    <ToastList/>
    <Tooltips/>
  </div>
}
